// Works out what becomes of the addresses that reach a rule, with an example of each outcome.
import ./bundles { Bundle, bundles, fixed_segments, has_example, is_bundled, is_part }
import ./chains {
  Chain, Hop, address_after, follows, hops_are_redirects, is_covered, is_finished, is_well_formed,
  redirects_add_up,
}
import ./families { Address, Family, fill, filled, identity, is_in_any }
import ./limits { Depth }
import ./routing { Rule, first_match, split, unclaimed }
import ./rulebook { Rulebook }
import ./segments { Segment, Segments }
import ./trails { Trail, is_trail_of }

part proofs/routes

// A chain, and one address that follows it.
pub data Route { chain: Chain, example: Address } where example.size == chain.family.slots.size

// Returns the example, and then each address that it's redirected to.
pub fn Route.visits(self) -> List<Address> {
  claim result.size == @chain.hops.size + 1
  claim every at, address in result { address == address_after(@chain.hops, at, @example) }

  List.filled_by(@chain.hops.size + 1, at => fill(@chain.form_after(at), @example))
}

// True if the example is never at one address twice, except where a loop ends.
pub spec fn stops_on_coming_round(route: Route) -> Bool {
  hops = route.chain.hops
  every later in 0..=hops.size {
    every earlier in 0..later {
      if address_after(hops, earlier, route.example) == address_after(hops, later, route.example) {
        later == hops.size and route.chain.ending is :loop(_)
      }
    }
  }
}

pub spec fn is_sound(rules: [Rule], route: Route, depth: Int) -> Bool {
  is_well_formed(rules, route.chain)
    and is_finished(route.chain, depth)
    and route.chain.family.contains(route.example)
    and follows(rules, route.chain, route.example)
    and stops_on_coming_round(route)
}

pub spec fn has_route(routes: [Route], address: [Int]) -> Bool {
  any route in routes { route.chain.family.contains(address) }
}

// Returns the routes that the family's members take, whichever rules they start at.
pub fn routes_of_family(book: Rulebook, family: Family, depth: Depth) -> List<Route> {
  claim every route in result {
    is_sound(book.rules, route, depth)
      and chains.is_traced(book.rules, route.chain, family, depth, :everything)
  }

  claim every address: Address {
    if family.contains(address) { has_route(result, address) }
  }

  traced = chains.trace_family(book, family, depth)
  spec all = traced
  arrivals = [family]
  var routes = List<Route>()
  for at, chain in take traced {
    invariant every address: Address {
      if family.contains(address) and is_covered(all[..at], address) { has_route(routes, address) }
    }

    routes.append(with_examples(book.rules, family, arrivals, chain, depth))
  }

  routes
}

pub fn route_of(book: Rulebook, address: [Segment], depth: Depth) -> Route {
  claim is_sound(book.rules, result, depth) and result.example == address

  alone = Family { slots: address.map(segment => Segments.only(segment)) }
  routes_of_family(book, alone, depth)[0]
}

// True if the route is right for its example, and for all its other members that reach the rule.
pub spec fn starts_at(rules: [Rule], index: Size, route: Route, depth: Int) -> Bool {
  is_sound(rules, route, depth)
    and first_match(rules, route.example) == index
    and every address: Address {
      if route.chain.family.contains(address) {
        rules.get(index) is some(rule)
          and rule.pattern.contains(address)
          and (first_match(rules, address) != index or follows(rules, route.chain, address))
      }
    }
}

// True if the chain is about part of the whole, and is right for its members that are arrivals.
pub spec fn is_right_for(rules: [Rule], whole: Family, arrivals: [Family], chain: Chain) -> Bool {
  every address: Address {
    if chain.family.contains(address) {
      whole.contains(address)
        and (not is_in_any(arrivals, address) or follows(rules, chain, address))
    }
  }
}

// Gives a chain an example from among the arrivals. That makes one route, or none if no member is
// an arrival, or several if an example comes round early.
pub fn with_examples(
  rules: [Rule],
  whole: Family,
  arrivals: [Family],
  chain: Chain,
  depth: Depth,
) -> List<Route> {
  proved require is_well_formed(rules, chain), is_finished(chain, depth)
  proved require is_right_for(rules, whole, arrivals, chain)
  claim every route in result {
    is_sound(rules, route, depth)
      and is_in_any(arrivals, route.example)
      and is_right_for(rules, whole, arrivals, route.chain)
  }

  claim every address: Address {
    if is_in_any(arrivals, address) and chain.family.contains(address) {
      has_route(result, address)
    }
  }

  avoid = fixed_segments(chain.hops.flat_map(hop => hop.to))
  own = Trail.of(chain)
  spec trail = own
  found = bundles(chain.family, [own], arrivals, avoid)
  var routes = List<Route>()
  for bundle in take found {
    spec before = bundle
    route = route_in(bundle, chain)
    proof bundle_is_route(rules, whole, arrivals, chain, depth, trail, before, route)
    routes.push(route)
  }

  routes
}

// Returns the chain for just the bundle's members, and only as far as its one trail goes.
fn route_in(take bundle: Bundle, chain: Chain) -> Route {
  require bundle.trails.size == 1
  claim is_route_in(result, old bundle, chain)

  var trail = bundle.trails.pop() else panic("there is one")

  // The trail's forms are the chain's, and moving them saves a copy of each.
  hops = List.filled_by(trail.stops.size - 1, at => {
    Hop { rule: chain.hops[at].rule, to: replace(edit trail.stops[at + 1], []) }
  })

  shorter = Chain { family: take bundle.family, hops, ending: trail.ending }
  Route { chain: shorter, example: take bundle.example }
}

// Returns the parts of a rule's pattern that no earlier rule takes.
pub fn arrivals_at(book: Rulebook, index: Size) -> List<Family> {
  proved require index < book.rules.size
  claim every address: Address {
    is_in_any(result, address) == (first_match(book.rules, address) == index)
  }

  pattern = book.rules[index].pattern
  unclaimed(book, pattern, identity(pattern.slots.size), index)
}

pub spec fn takes_some(rules: [Rule], index: Int, family: Family) -> Bool {
  any address: Address {
    family.contains(address) and first_match(rules, address) == index
  }
}

// Returns the rules before this one that take some of the family, in order.
pub fn earlier_takers(book: Rulebook, index: Size, family: Family) -> List<Size> {
  claim every taker in result { taker < index and takes_some(book.rules, taker, family) }
  claim every taker: Size {
    if taker < index and takes_some(book.rules, taker, family) { result.has(taker) }
  }

  claim every at in 1..result.size { result[at - 1] < result[at] }

  shares = split(book, family, identity(family.slots.size))
  prove every share in shares {
    if share.rule is some(taker) { takes_some(book.rules, taker, family) }
  } by {
    families.has_member(share.family)
  }

  var takers = shares.filter_map(share => share.rule).filter(taker => taker < index).sorted()
  takers.dedup()
  takers
}
