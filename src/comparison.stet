// Gathers the changes between two versions into findings, one for each kind and pair of rules.
import ./changes {
  Change, Observation, changes_from_rule, changes_from_no_rule, is_observed, is_real_change,
}
import ./families { Address, Family }
import ./limits { Depth, Limits }
import ./routes { Route, is_sound, route_of }
import ./routing { first_match, location_after }
import ./verdicts {
  Heading, Versions, accounts_for, change_to, has_page, is_follower, is_led_astray, is_true_of,
}
import ./widths { is_kept_or_narrow, is_widest_first, widest }

part proofs/comparison

// A family, and where its example goes in each version.
pub data Evidence { family: Family, was: Route, now: Route }

pub data Difference {
  heading: Heading,
  evidence: List<Evidence>,  // the widest families
  families_left_out: Size,
  also_from: List<Size> = [],  // the old rules of the addresses that follow its pages
}

// True if the example is in its family, has the change, and follows exactly the two chains.
pub spec fn is_evidence(versions: Versions, depth: Int, heading: Heading, each: Evidence) -> Bool {
  example = each.was.example
  each.now.example == example
    and each.family.contains(example)
    and is_true_of(versions, depth, example, heading)
    and is_sound(versions.was.rules, each.was, depth)
    and is_sound(versions.now.rules, each.now, depth)
}

pub spec fn has_follower(versions: Versions, depth: Int, rule: Size, page: Heading) -> Bool {
  any address: Address { is_follower(versions, depth, address, rule, page) }
}

// True if all that the difference says is so.
pub spec fn is_real(versions: Versions, limits: Limits, difference: Difference) -> Bool {
  1 <= difference.evidence.size <= limits.families
    and (every each in difference.evidence {
      is_evidence(versions, limits.depth, difference.heading, each)
    })
    and every rule in difference.also_from {
      has_follower(versions, limits.depth, rule, difference.heading)
    }
}

// True if the address has no change, or a difference with its two rules, of its kind or unresolved.
pub spec fn is_reported(
  versions: Versions,
  depth: Int,
  found: [Difference],
  address: [Int],
) -> Bool {
  change_to(versions, depth, address) is none
    or any difference in found { accounts_for(versions, depth, address, difference.heading) }
}

// Returns the differences by kind, then by old rule and then by new rule.
pub fn compare(versions: Versions, limits: Limits) -> List<Difference> {
  claim every difference in result { is_real(versions, limits, difference) }
  claim every address: Address { is_reported(versions, limits.depth, result, address) }

  // No link that worked is broken by a version that passes.
  claim every address: Address {
    if not is_harmful(result) and has_page(versions.was.rules, limits.depth, address) {
      has_page(versions.now.rules, limits.depth, address)
    }
  }

  // Nor does it redirect anyone to nowhere, unless the old version did too.
  claim every address: Address {
    if not is_harmful(result) and is_led_astray(versions.now.rules, limits.depth, address) {
      is_led_astray(versions.was.rules, limits.depth, address)
    }
  }

  depth = limits.depth
  var found = List<Difference>(), followers = Map<Heading, List<Size>>()
  for index in 0..versions.was.rules.size {
    invariant every address: Address {
      if first_match(versions.was.rules, address) is some(rule) and rule < index {
        is_reported(versions, depth, found, address)
      }
    }

    seen = changes_from_rule(versions, index, depth)
    found.append(gather(versions, seen, limits))
    note_followers(versions, depth, edit followers, seen)
  }

  for index in 0..versions.now.rules.size {
    invariant every difference in found { is_real(versions, limits, difference) }
    invariant every address: Address {
      if first_match(versions.was.rules, address) is not none
          or (first_match(versions.now.rules, address) is some(rule) and rule < index) {
        is_reported(versions, depth, found, address)
      }
    }

    found.append(gather(versions, changes_from_no_rule(versions, index, depth), limits))
  }

  var complete =
    found.map(each => Difference { ..each, also_from: followers.get(each.heading) else [] })
  complete.sort_by(each => (Int(each.heading.kind), rank(each.heading.was), rank(each.heading.now)))
  proof passing_keeps_pages(versions, depth, complete)
  complete
}

// Having no rule comes after every rule.
fn rank(rule: Size?) -> Int { rule else Int.max_value() }

// True if a release shouldn't go ahead without a look at the differences.
pub fn is_harmful(found: [Difference]) -> Bool { found.any(each => each.heading.kind.is_harmful) }

// The rules have to come in order. The versions and the depth are only for the claims.
fn note_followers(
  versions: Versions,
  depth: Depth,
  edit followers: Map<Heading, List<Size>>,
  seen: [Observation],
) {
  proved require are_followers(versions, depth, followers)
  proved require every each in seen { changes.is_real(versions, depth, each) }
  claim are_followers(versions, depth, followers)

  for each in seen {
    if each is :follower(follower) and follower.rule is some(rule) {
      edit rules = followers.get_or_insert(follower.page, [])
      if rules.last() != rule { rules.push(rule) }
    }
  }
}

fn gather(versions: Versions, seen: [Observation], limits: Limits) -> List<Difference> {
  proved require every each in seen { changes.is_real(versions, limits.depth, each) }
  claim every difference in result { is_real(versions, limits, difference) }
  claim every address: Address {
    if is_observed(versions, limits.depth, seen, address) {
      is_reported(versions, limits.depth, result, address)
    }
  }

  var groups = Map<Heading, List<Change>>()
  for at, each in seen {
    invariant every heading, group in groups { is_group(versions, limits.depth, heading, group) }
    invariant every done in seen[..at] { done is not :change(change) or groups.has(change.heading) }

    if each is :change(change) { groups.get_or_insert(change.heading, []).push(change) }
  }

  found = groups.map((heading, group) => summarize(versions, heading, group, limits))
  prove every heading, _ in groups {
    any difference in found { difference.heading == heading }
  }

  found
}

spec fn families_of(evidence: [Evidence]) -> [Family] { evidence.map(each => each.family) }

fn summarize(versions: Versions, heading: Heading, group: [Change], limits: Limits) -> Difference {
  proved require is_group(versions, limits.depth, heading, group)
  claim result.heading == heading and is_real(versions, limits, result)
  claim is_widest_first(families_of(result.evidence))
  claim every change in group {
    is_kept_or_narrow(change.family, families_of(result.evidence))
  }

  evidence = widest(group, limits.families, change => change.family).map(change => Evidence {
    family: change.family,
    was: route_of(versions.was, change.example, limits.depth),
    now: route_of(versions.now, change.example, limits.depth),
  })

  Difference { heading, evidence, families_left_out: max(group.size - limits.families, 0) }
}
