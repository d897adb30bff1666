// Why shortcuts don't change any destination.
part of shortcuts

// True if the edited rules answer as before, or skip ahead to where the old ones would have ended.
spec fn keeps_or_skips(rules: [Rule], edited: [Rule], address: [Int]) -> Bool {
  response(edited, address) == response(rules, address)
    or (response(rules, address) is :moved(_)
      and response(edited, address) is :moved(next)
      and ends_at(rules, address, next))
}

spec fn is_edited_up_to(rules: [Rule], count: Int, edited: [Rule], address: [Int]) -> Bool {
  if first_match(rules, address) is some(index) and index < count {
    first_match(edited, address) is not none and keeps_or_skips(rules, edited, address)
  } else {
    first_match(edited, address) is none
  }
}

proof fn shortcut_is_safe(rules: [Rule], index: Size, route: Route, depth: Depth, shortcut: Rule) {
  require starts_at(rules, index, route, depth), shortcut_for(route) == shortcut
  require route.chain.ending is :page(_), route.chain.hops.size > 0
  claim is_shortcut(rules, index, shortcut)

  chain = route.chain
  :redirect(target) = shortcut.action else return
  prove every address: Address {
    if chain.family.contains(address) {
      filled(target, address) == address_after(chain.hops, chain.hops.size, address)
    }
  }

  prove every address: Address {
    if follows(rules, chain, address) {
      ends_at(rules, address, address_after(chain.hops, chain.hops.size, address))
    }
  } by {
    hops_are_redirects(rules, chain.hops, address, chain.hops.size)
  }

  // The example shows that the rule redirects.
  prove response(rules, address_after(chain.hops, 0, route.example)) is :moved(_)
}

proof fn stops_there(rules: [Rule], address: [Int], redirects: Redirects) {
  require response(rules, location_after(rules, address, redirects.count)) is not :moved(_)
  claim ends_at(rules, address, location_after(rules, address, redirects.count))
}

proof fn stops_in_one_place(rules: [Rule], address: [Int], first: Int, second: Int) {
  require response(rules, location_after(rules, address, first)) is not :moved(_)
  require response(rules, location_after(rules, address, second)) is not :moved(_)
  claim location_after(rules, address, first) == location_after(rules, address, second)

  if first > 0 and second > 0 and response(rules, address) is :moved(next) {
    stops_in_one_place(rules, next, first - 1, second - 1)
  }
}

proof fn old_end_is_reached(rules: [Rule], edited: [Rule], address: Address, count: Int) {
  require every each: Address { keeps_or_skips(rules, edited, each) }
  require response(rules, location_after(rules, address, count)) is not :moved(_)
  claim location_after(edited, address, count) == location_after(rules, address, count)
  claim response(edited, location_after(edited, address, count)) is not :moved(_)

  if count > 0 and response(edited, address) is :moved(next) {
    if response(edited, address) == response(rules, address) {
      old_end_is_reached(rules, edited, next, count - 1)
    } else {
      prove every redirects: Redirects {
        if location_after(rules, address, redirects.count) == next {
          location_after(rules, address, count) == next
        }
      } by {
        stops_in_one_place(rules, address, count, redirects.count)
      }
    }
  }
}

proof fn new_end_was_reached(rules: [Rule], edited: [Rule], address: Address, count: Int) {
  require every each: Address { keeps_or_skips(rules, edited, each) }
  require response(edited, location_after(edited, address, count)) is not :moved(_)
  claim ends_at(rules, address, location_after(edited, address, count))

  if count > 0 and response(edited, address) is :moved(next) {
    if response(edited, address) == response(rules, address) {
      new_end_was_reached(rules, edited, next, count - 1)
      prove every redirects: Redirects {
        if location_after(rules, next, redirects.count) == location_after(edited, address, count) {
          ends_at(rules, address, location_after(edited, address, count))
        }
      } by {
        stops_there(rules, address, Redirects { count: max(redirects.count, 0) + 1 })
      }
    }
  }
}

proof fn skipping_keeps_destinations(rules: [Rule], edited: [Rule]) {
  require every each: Address { keeps_or_skips(rules, edited, each) }
  claim has_same_destinations(rules, edited)

  prove every address: Address {
    every redirects: Redirects {
      if response(rules, location_after(rules, address, redirects.count)) is not :moved(_) {
        ends_at(edited, address, location_after(rules, address, redirects.count))
      }
    }
  } by {
    old_end_is_reached(rules, edited, address, redirects.count)
  }

  prove every address: Address {
    every redirects: Redirects {
      if response(edited, location_after(edited, address, redirects.count)) is not :moved(_) {
        ends_at(rules, address, location_after(edited, address, redirects.count))
      }
    }
  } by {
    new_end_was_reached(rules, edited, address, redirects.count)
  }
}

// Rules that are tried before the site is asked act as if they were at the top of its list.
pub proof fn can_go_in_front(rules: [Rule], front: [Rule]) {
  require every shortcut in front { stands_alone(rules, shortcut) }
  claim has_same_destinations(rules, front + rules)

  skipping_keeps_destinations(rules, front + rules)
}
