// Gathers the changes between two versions into findings, one for each kind and pair of rules.
import ./changes { Change, Heading, Observation, Versions, changes_at, changes_from_nothing }
import ./families { Family }
import ./limits { Depth, Limits }
import ./routes { Route, route_of }

// A family, and where its example goes in each version.
pub data Evidence { family: Family, was: Route, now: Route }

pub data Difference {
  heading: Heading,
  evidence: List<Evidence>,  // the widest families
  families_left_out: Size,
  also_from: List<Size> = [],  // the old rules of the addresses that follow its pages
}

// Returns the differences by kind, then by old rule and then by new rule.
pub fn compare(versions: Versions, limits: Limits) -> List<Difference> {
  var found = List<Difference>(), followers = Map<Heading, Set<Size>>()
  for index in 0..versions.was.rules.size {
    seen = changes_at(versions, index, limits.depth)
    found.append(gather(versions, seen, limits))
    for each in seen {
      if each is :follower(page) { followers.get_or_insert(page, Set()).add(index) }
    }
  }

  for index in 0..versions.now.rules.size {
    found.append(gather(versions, changes_from_nothing(versions, index, limits.depth), limits))
  }

  for edit difference in found {
    if followers.get(difference.heading) is some(rules) { difference.also_from = rules.keys() }
  }

  found.sort_by(each => (Int(each.heading.kind), rank(each.heading.was), rank(each.heading.now)))
  found
}

// Having no rule comes after every rule.
fn rank(rule: Size?) -> Int { rule else Int.max_value() }

// True if a release shouldn't go ahead without a look at the differences.
pub fn is_harmful(found: [Difference]) -> Bool { found.any(each => each.heading.kind.is_harmful) }

fn gather(versions: Versions, seen: [Observation], limits: Limits) -> List<Difference> {
  changes = seen.filter_map(each => if each is :change(change) { change } else { none })
  changes.group_by(change => change.heading).map((heading, group) => {
    widest = group.sorted_by(change => change.family.narrowness())
    Difference {
      heading,
      evidence: widest.first_items(limits.families)
        .map(each => evidence_of(versions, each, limits.depth)),
      families_left_out: max(group.size - limits.families, 0),
    }
  })
}

fn evidence_of(versions: Versions, change: Change, depth: Depth) -> Evidence {
  Evidence {
    family: change.family,
    was: route_of(versions.was, change.example, depth),
    now: route_of(versions.now, change.example, depth),
  }
}
