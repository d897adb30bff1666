// Why the trails that an address takes say how it has changed.
part of changes

spec fn takes_both(versions: Versions, depth: Int, was: Trail, now: Trail, address: [Int]) -> Bool {
  is_taken(versions.was.rules, depth, was, address, address)
    and is_taken(versions.now.rules, depth, now, address, address)
}

// True if the arrivals in the family take the two trails.
spec fn are_taken(
  versions: Versions,
  depth: Int,
  family: Family,
  was: Trail,
  now: Trail,
  arrivals: [Family],
) -> Bool {
  was.is_for(family.slots.size) and now.is_for(family.slots.size) and every address: Address {
    if family.contains(address) and is_in_any(arrivals, address) {
      takes_both(versions, depth, was, now, address)
    }
  }
}

// True if they also take the third trail from their old page, which the change depends on.
spec fn are_all_taken(
  versions: Versions,
  depth: Int,
  family: Family,
  was: Trail,
  now: Trail,
  page: Trail,
  arrivals: [Family],
) -> Bool {
  are_taken(versions, depth, family, was, now, arrivals)
    and needs_page(was, now)
    and page.is_for(family.slots.size)
    and every address: Address {
      if family.contains(address) and is_in_any(arrivals, address) {
        is_taken(versions.now.rules, depth, page, address, filled(was.end(), address))
      }
    }
}

spec fn is_pair(versions: Versions, depth: Int, pair: Pair, arrivals: [Family]) -> Bool {
  pair.family.contains(pair.example)
    and is_in_any(arrivals, pair.example)
    and stops_in_time(pair.was, pair.example)
    and stops_in_time(pair.now, pair.example)
    and are_taken(versions, depth, pair.family, pair.was, pair.now, arrivals)
}

spec fn is_triple(versions: Versions, depth: Int, triple: Triple, arrivals: [Family]) -> Bool {
  Triple { pair, page } = triple
  is_pair(versions, depth, pair, arrivals)
    and stops_in_time(page, pair.example)
    and are_all_taken(versions, depth, pair.family, pair.was, pair.now, page, arrivals)
}

spec fn has_triple(triples: [Triple], address: [Int]) -> Bool {
  any triple in triples { triple.pair.family.contains(address) }
}

spec fn Pair.is_made_of(self, bundle: Bundle) -> Bool {
  @family == bundle.family
    and @example == bundle.example
    and bundle.trails is [was, now]
    and @was == was
    and @now == now
}

spec fn Triple.is_made_of(self, bundle: Bundle) -> Bool {
  @pair.family == bundle.family
    and @pair.example == bundle.example
    and bundle.trails is [was, now, page]
    and @pair.was == was
    and @pair.now == now
    and @page == page
}

// True if the change depends on where the old page has gone.
spec fn needs_page(was: Trail, now: Trail) -> Bool {
  standing(was) is :redirected and standing(now) is not :cut_off
}

spec fn has_first_rules(versions: Versions, was: Trail, now: Trail, address: [Int]) -> Bool {
  first_match(versions.was.rules, address) == was.first_rule
    and first_match(versions.now.rules, address) == now.first_rule
}

spec fn is_judged_by_two(
  versions: Versions,
  depth: Int,
  was: Trail,
  now: Trail,
  address: [Int],
) -> Bool {
  change = change_to(versions, depth, address)
  has_first_rules(versions, was, now, address)
    and if was.ending is :unresolved(_) {
      not never_comes_round(was, address) or change is some(:unresolved)
    } else if now.ending is :unresolved(_) {
      not never_comes_round(now, address) or change is some(:unresolved)
    } else if was.ending is :page(_)
        and now.ending is :page(_)
        and filled(was.end(), address) == filled(now.end(), address) {
          change is none and (standing(was) is :redirected or standing(now) is :served)
        } else {
          needs_page(was, now) or change == kind_of(standing(was), standing(now))
        }
}

spec fn is_judged_by_three(
  versions: Versions,
  depth: Int,
  was: Trail,
  now: Trail,
  page: Trail,
  address: [Int],
) -> Bool {
  change = change_to(versions, depth, address)
  has_first_rules(versions, was, now, address)
    and if page.ending is :unresolved(_) {
      not never_comes_round(page, address) or change is some(:unresolved)
    } else if ends_with_page(now, page, address) {
      change is none
    } else {
      change == kind_of(:redirected, standing(now))
    }
}

// True if the address and its old page end at the same page, or both have none.
spec fn ends_with_page(now: Trail, page: Trail, address: [Int]) -> Bool {
  if now.ending is :page(_) {
    page.ending is :page(_) and filled(now.end(), address) == filled(page.end(), address)
  } else {
    page.ending is :not_found | :loop(_)
  }
}

proof fn two_trails_judge(versions: Versions, depth: Int, was: Trail, now: Trail, address: [Int]) {
  require takes_both(versions, depth, was, now, address)
  claim is_judged_by_two(versions, depth, was, now, address)

  trails.ending_is_met(versions.was.rules, depth, was, address, address)
  trails.ending_is_met(versions.now.rules, depth, now, address, address)
}

proof fn three_trails_judge(
  versions: Versions,
  depth: Int,
  was: Trail,
  now: Trail,
  page: Trail,
  address: [Int],
) {
  require takes_both(versions, depth, was, now, address), needs_page(was, now)
  require is_taken(versions.now.rules, depth, page, address, filled(was.end(), address))
  claim is_judged_by_three(versions, depth, was, now, page, address)
  claim if ends_with_page(now, page, address)
      and was.ending is :page(rule)
      and kind_of(:served, standing(page)) is some(kind) {
    is_follower(versions, depth, address, was.first_rule, Heading {
      kind,
      was: rule,
      now: page.first_rule,
    })
  }

  trails.ending_is_met(versions.was.rules, depth, was, address, address)
  trails.ending_is_met(versions.now.rules, depth, now, address, address)
  trails.ending_is_met(versions.now.rules, depth, page, address, filled(was.end(), address))
}

// A bundle's trails are taken wherever those that it was made from are.
proof fn part_is_pair(
  versions: Versions,
  depth: Int,
  pair: Pair,
  bundle: Bundle,
  whole: Family,
  was: Trail,
  now: Trail,
  arrivals: [Family],
) {
  require is_part(bundle.family, bundle.trails, whole, [was, now]), has_example(bundle, arrivals)
  require pair.is_made_of(bundle), are_taken(versions, depth, whole, was, now, arrivals)
  claim is_pair(versions, depth, pair, arrivals)

  prove every address: Address {
    if pair.family.contains(address) and is_in_any(arrivals, address) {
      takes_both(versions, depth, pair.was, pair.now, address)
    }
  }
}

proof fn part_is_triple(
  versions: Versions,
  depth: Int,
  triple: Triple,
  bundle: Bundle,
  whole: Family,
  was: Trail,
  now: Trail,
  page: Trail,
  arrivals: [Family],
) {
  require is_part(bundle.family, bundle.trails, whole, [was, now, page])
  require has_example(bundle, arrivals), triple.is_made_of(bundle)
  require are_all_taken(versions, depth, whole, was, now, page, arrivals)
  claim is_triple(versions, depth, triple, arrivals)

  prove every address: Address {
    if triple.pair.family.contains(address) and is_in_any(arrivals, address) {
      takes_both(versions, depth, triple.pair.was, triple.pair.now, address)
    }
  }
}

spec fn is_among(versions: Versions, depth: Int, changes: [Change], address: [Int]) -> Bool {
  change_to(versions, depth, address) is none
    or any change in changes { accounts_for(versions, depth, address, change.heading) }
}
