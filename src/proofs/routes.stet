// Why a bundle of a chain's one trail makes a sound route.
part of routes

spec fn is_route_in(route: Route, bundle: Bundle, chain: Chain) -> Bool {
  bundle.trails is [trail]
    and route.example == bundle.example
    and route.chain.family == bundle.family
    and route.chain.ending == trail.ending
    and route.chain.hops.size == trail.stops.size - 1
    and route.chain.hops.size <= chain.hops.size
    and every at, hop in route.chain.hops {
      hop.rule == chain.hops[at].rule and hop.to == trail.stops[at + 1]
    }
}

proof fn bundle_is_route(
  rules: [Rule],
  whole: Family,
  arrivals: [Family],
  chain: Chain,
  depth: Depth,
  trail: Trail,
  bundle: Bundle,
  route: Route,
) {
  require is_well_formed(rules, chain), is_finished(chain, depth)
  require is_right_for(rules, whole, arrivals, chain), is_trail_of(trail, chain)
  require is_part(bundle.family, bundle.trails, chain.family, [trail])
  require has_example(bundle, arrivals), is_route_in(route, bundle, chain)
  claim is_sound(rules, route, depth) and is_right_for(rules, whole, arrivals, route.chain)

  own = bundle.trails[0]
  prove every address: Address {
    if bundle.family.contains(address) {
      every at in 0..own.stops.size {
        filled(own.stops[at], address) == address_after(route.chain.hops, at, address)
          and address_after(chain.hops, at, address) == address_after(route.chain.hops, at, address)
      }
    }
  }

  prove is_right_for(rules, whole, arrivals, route.chain)
  if route.chain.ending is :page(_) | :not_found {
    prove every later in 0..=route.chain.hops.size {
      every earlier in 0..later {
        address_after(route.chain.hops, earlier, route.example)
          != address_after(route.chain.hops, later, route.example)
      }
    } by {
      ended_without_coming_round(rules, route.chain, route.example, earlier, later)
    }
  }
}

// A visitor who had come round would be at the chain's end sooner too, and be redirected from
// there.
proof fn ended_without_coming_round(
  rules: [Rule],
  chain: Chain,
  address: [Int],
  earlier: Int,
  later: Int,
) {
  require follows(rules, chain, address), chain.ending is :page(_) | :not_found
  require 0 <= earlier < later <= chain.hops.size
  claim address_after(chain.hops, earlier, address) != address_after(chain.hops, later, address)

  // Both addresses are where a visitor is, and so are those that lie `rest` redirects on.
  rest = chain.hops.size - later
  hops_are_redirects(rules, chain.hops, address, earlier)
  hops_are_redirects(rules, chain.hops, address, later)
  hops_are_redirects(rules, chain.hops, address, earlier + rest)
  hops_are_redirects(rules, chain.hops, address, later + rest)
  redirects_add_up(rules, address, earlier, rest)
  redirects_add_up(rules, address, later, rest)
}
