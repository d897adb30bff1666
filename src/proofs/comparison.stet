// Why gathering changes into differences neither loses one nor makes one up.
part of comparison

spec fn are_followers(versions: Versions, depth: Int, followers: Map<Heading, List<Size>>) -> Bool {
  every page, rules in followers {
    every rule in rules { has_follower(versions, depth, rule, page) }
  }
}

spec fn is_group(versions: Versions, depth: Int, heading: Heading, group: [Change]) -> Bool {
  group.size > 0 and every change in group {
    change.heading == heading and is_real_change(versions, depth, change)
  }
}

// An address that has lost its page is lost itself, or follows a page that is.
proof fn passing_keeps_pages(versions: Versions, depth: Depth, found: [Difference]) {
  require every address: Address { is_reported(versions, depth, found, address) }
  claim every address: Address {
    if not found.any(each => each.heading.kind.is_harmful)
        and has_page(versions.was.rules, depth, address) {
      has_page(versions.now.rules, depth, address)
    }
  } by {
    prove is_reported(versions, depth, found, location_after(versions.was.rules, address, depth))
  }
}
