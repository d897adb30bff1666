// Why the trails that an address takes say how it has changed.
part of changes

spec fn takes_both(versions: Versions, depth: Int, was: Trail, now: Trail, address: [Int]) -> Bool {
  is_taken(versions.was.rules, depth, was, address, address)
    and is_taken(versions.now.rules, depth, now, address, address)
}

// True if the arrivals in the family take the two trails.
spec fn are_taken(
  versions: Versions,
  depth: Int,
  family: Family,
  was: Trail,
  now: Trail,
  arrivals: [Family],
) -> Bool {
  was.is_for(family.slots.size) and now.is_for(family.slots.size) and every address: Address {
    if family.contains(address) and is_in_any(arrivals, address) {
      takes_both(versions, depth, was, now, address)
    }
  }
}

spec fn is_pair(versions: Versions, depth: Int, pair: Bundle, arrivals: [Family]) -> Bool {
  pair.trails.size >= 2
    and has_example(pair, arrivals)
    and are_taken(versions, depth, pair.family, pair.trails[0], pair.trails[1], arrivals)
}

spec fn is_triple(versions: Versions, depth: Int, triple: Bundle, arrivals: [Family]) -> Bool {
  triple.trails.size == 3
    and is_pair(versions, depth, triple, arrivals)
    and needs_page(triple.trails[0], triple.trails[1])
    and triple.trails[2].is_for(triple.family.slots.size)
    and every address: Address {
      if triple.family.contains(address) and is_in_any(arrivals, address) {
        is_taken(
          versions.now.rules,
          depth,
          triple.trails[2],
          address,
          filled(triple.trails[0].end(), address),
        )
      }
    }
}

// True if the change depends on where the old page has gone.
spec fn needs_page(was: Trail, now: Trail) -> Bool {
  standing(was) is :redirected and standing(now) is not :cut_off
}

spec fn has_first_rules(versions: Versions, was: Trail, now: Trail, address: [Int]) -> Bool {
  first_match(versions.was.rules, address) == was.first_rule
    and first_match(versions.now.rules, address) == now.first_rule
}

spec fn is_judged_by_two(
  versions: Versions,
  depth: Int,
  was: Trail,
  now: Trail,
  address: [Int],
) -> Bool {
  change = change_to(versions, depth, address)
  has_first_rules(versions, was, now, address)
    and if was.ending is :unresolved(_) {
      not never_comes_round(was, address) or change is some(:unresolved)
    } else if now.ending is :unresolved(_) {
      not never_comes_round(now, address) or change is some(:unresolved)
    } else if was.ending is :page(_)
        and now.ending is :page(_)
        and filled(was.end(), address) == filled(now.end(), address) {
          change is none and (standing(was) is :redirected or standing(now) is :served)
        } else {
          needs_page(was, now) or change == kind_of(standing(was), standing(now))
        }
}

spec fn is_judged_by_three(
  versions: Versions,
  depth: Int,
  was: Trail,
  now: Trail,
  page: Trail,
  address: [Int],
) -> Bool {
  change = change_to(versions, depth, address)
  has_first_rules(versions, was, now, address)
    and if page.ending is :unresolved(_) {
      not never_comes_round(page, address) or change is some(:unresolved)
    } else if ends_with_page(now, page, address) {
      change is none
    } else {
      change == kind_of(:redirected, standing(now))
    }
}

// True if the address and its old page end at the same page, or both have none.
spec fn ends_with_page(now: Trail, page: Trail, address: [Int]) -> Bool {
  if now.ending is :page(_) {
    page.ending is :page(_) and filled(now.end(), address) == filled(page.end(), address)
  } else {
    page.ending is :not_found | :loop(_)
  }
}

proof fn two_trails_judge(versions: Versions, depth: Int, was: Trail, now: Trail, address: [Int]) {
  require takes_both(versions, depth, was, now, address)
  claim is_judged_by_two(versions, depth, was, now, address)

  trails.ending_is_met(versions.was.rules, depth, was, address, address)
  trails.ending_is_met(versions.now.rules, depth, now, address, address)
}

proof fn three_trails_judge(
  versions: Versions,
  depth: Int,
  was: Trail,
  now: Trail,
  page: Trail,
  address: [Int],
) {
  require takes_both(versions, depth, was, now, address), needs_page(was, now)
  require is_taken(versions.now.rules, depth, page, address, filled(was.end(), address))
  claim is_judged_by_three(versions, depth, was, now, page, address)
  claim if ends_with_page(now, page, address)
      and was.ending is :page(rule)
      and kind_of(:served, standing(page)) is some(kind) {
    is_follower(versions, depth, address, was.first_rule, Heading {
      kind,
      was: rule,
      now: page.first_rule,
    })
  }

  trails.ending_is_met(versions.was.rules, depth, was, address, address)
  trails.ending_is_met(versions.now.rules, depth, now, address, address)
  trails.ending_is_met(versions.now.rules, depth, page, address, filled(was.end(), address))
}

// A bundle's trails are taken wherever those that it was made from are.
proof fn part_is_pair(
  versions: Versions,
  depth: Int,
  pair: Bundle,
  whole: Family,
  longer: [Trail],
  arrivals: [Family],
) {
  require longer.size >= 2,
    is_part(pair.family, pair.trails, whole, longer),
    has_example(pair, arrivals)
  require are_taken(versions, depth, whole, longer[0], longer[1], arrivals)
  claim is_pair(versions, depth, pair, arrivals)

  prove every address: Address {
    if pair.family.contains(address) and is_in_any(arrivals, address) {
      takes_both(versions, depth, pair.trails[0], pair.trails[1], address)
    }
  }
}

proof fn part_is_triple(
  versions: Versions,
  depth: Int,
  triple: Bundle,
  whole: Family,
  longer: [Trail],
  arrivals: [Family],
) {
  require longer.size == 3,
    is_part(triple.family, triple.trails, whole, longer),
    has_example(triple, arrivals)
  require are_taken(versions, depth, whole, longer[0], longer[1], arrivals),
    needs_page(longer[0], longer[1])
  require longer[2].is_for(whole.slots.size),
    every address: Address {
      if whole.contains(address) and is_in_any(arrivals, address) {
        is_taken(versions.now.rules, depth, longer[2], address, filled(longer[0].end(), address))
      }
    }

  claim is_triple(versions, depth, triple, arrivals)

  part_is_pair(versions, depth, triple, whole, longer, arrivals)
}

spec fn is_among(versions: Versions, depth: Int, changes: [Change], address: [Int]) -> Bool {
  change_to(versions, depth, address) is none
    or any change in changes { accounts_for(versions, depth, address, change.heading) }
}
