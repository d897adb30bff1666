// Why a chain's hops are the redirects that a visitor takes.
part of chains

pub proof fn hops_are_redirects(rules: [Rule], hops: [Hop], address: [Int], count: Int) {
  require takes_hops(rules, hops, address), 0 <= count <= hops.size
  claim location_after(rules, address, count) == address_after(hops, count, address)

  if count > 0 {
    hops_are_redirects(rules, hops, address, count - 1)
    one_more_redirect(rules, address, count - 1)
  }
}

proof fn one_more_redirect(rules: [Rule], address: [Int], count: Int) {
  require count >= 0
  claim location_after(rules, address, count + 1)
    == location_after(rules, location_after(rules, address, count), 1)
}

// A visitor goes where the chain says, and stays at its end unless it's a loop.
pub proof fn visitor_follows(rules: [Rule], chain: Chain, address: [Int], depth: Int) {
  require follows(rules, chain, address), is_finished(chain, depth)
  claim every count in 0..=chain.hops.size {
    location_after(rules, address, count) == address_after(chain.hops, count, address)
  } by {
    hops_are_redirects(rules, chain.hops, address, count)
  }

  claim every count in chain.hops.size..=depth {
    if chain.ending is not :loop(_) {
      location_after(rules, address, count) == address_after(chain.hops, chain.hops.size, address)
    }
  } by {
    if chain.ending is :page(_) | :not_found { stays_there(rules, address, chain.hops.size, count) }
  }
}

pub proof fn stays_there(rules: [Rule], address: [Int], count: Int, later: Int) {
  require 0 <= count <= later,
    response(rules, location_after(rules, address, count)) is not :moved(_)
  claim location_after(rules, address, later) == location_after(rules, address, count)
}

pub proof fn redirects_add_up(rules: [Rule], start: [Int], first: Int, more: Int) {
  require first >= 0, more >= 0
  claim location_after(rules, start, first + more)
    == location_after(rules, location_after(rules, start, first), more)
}
