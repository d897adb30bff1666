// Works out what becomes of the addresses that reach a rule, with an example of each outcome.
import ./chains {
  Chain, address_after, continues, follows, is_covered, is_finished, is_well_formed,
}
import ./families { Address, Family, Term, fill, identity, is_in_any }
import ./limits { Depth }
import ./routing { Rule, first_match, split, unclaimed }
import ./rulebook { Rulebook }
import ./segments { Segment, Segments }

// A chain, and one address that follows it.
pub data Route { chain: Chain, example: Address } where example.size == chain.family.slots.size

// Returns the example, and then each address that it's redirected to.
pub fn Route.visits(self) -> List<Address> {
  claim result.size == @chain.hops.size + 1
  claim every at, address in result { address == address_after(@chain.hops, at, @example) }

  List.filled_by(@chain.hops.size + 1, at => fill(@chain.form_after(at), @example))
}

// True if the example is never at one address twice, except where a loop ends.
pub spec fn stops_on_coming_round(route: Route) -> Bool {
  hops = route.chain.hops
  every later in 0..=hops.size {
    every earlier in 0..later {
      if address_after(hops, earlier, route.example) == address_after(hops, later, route.example) {
        later == hops.size and route.chain.ending is :loop(_)
      }
    }
  }
}

pub spec fn is_sound(rules: [Rule], route: Route, depth: Int) -> Bool {
  is_well_formed(rules, route.chain)
    and is_finished(route.chain, depth)
    and route.chain.family.contains(route.example)
    and follows(rules, route.chain, route.example)
    and stops_on_coming_round(route)
}

pub spec fn has_route(routes: [Route], address: [Int]) -> Bool {
  any route in routes { route.chain.family.contains(address) }
}

// Returns the routes that the family's members take, whichever rules they start at.
pub fn routes_of_family(book: Rulebook, family: Family, depth: Depth) -> List<Route> {
  claim every route in result {
    is_sound(book.rules, route, depth)
      and chains.is_traced(book.rules, route.chain, family, depth, :everything)
  }

  claim every address: Address {
    if family.contains(address) { has_route(result, address) }
  }

  with_examples(book.rules, family, [family], chains.trace_family(book, family, depth), depth)
}

pub fn route_of(book: Rulebook, address: [Segment], depth: Depth) -> Route {
  claim is_sound(book.rules, result, depth) and result.example == address

  alone = Family { slots: address.map(segment => Segments.only(segment)) }
  routes_of_family(book, alone, depth)[0]
}

// True if the route is right for its example, and for all its other members that reach the rule.
pub spec fn starts_at(rules: [Rule], index: Size, route: Route, depth: Int) -> Bool {
  is_sound(rules, route, depth)
    and first_match(rules, route.example) == index
    and every address: Address {
      if route.chain.family.contains(address) {
        rules.get(index) is some(rule)
          and rule.pattern.contains(address)
          and (first_match(rules, address) != index or follows(rules, route.chain, address))
      }
    }
}

// True if the chain is about part of the whole, and is right for its members that are arrivals.
pub spec fn is_right_for(rules: [Rule], whole: Family, arrivals: [Family], chain: Chain) -> Bool {
  every address: Address {
    if chain.family.contains(address) {
      whole.contains(address)
        and (not is_in_any(arrivals, address) or follows(rules, chain, address))
    }
  }
}

// Gives each chain an example from among the arrivals, and leaves out those that have none. If an
// example comes round before its chain does, the members like it get a shorter chain of their own.
pub fn with_examples(
  rules: [Rule],
  whole: Family,
  arrivals: [Family],
  take pending: List<Chain>,
  depth: Depth,
) -> List<Route> {
  proved require every chain in pending {
    is_well_formed(rules, chain)
      and is_finished(chain, depth)
      and is_right_for(rules, whole, arrivals, chain)
  }

  claim every route in result {
    is_sound(rules, route, depth)
      and is_in_any(arrivals, route.example)
      and is_right_for(rules, whole, arrivals, route.chain)
  }

  claim every address: Address {
    if is_in_any(arrivals, address) and is_covered(old pending, address) {
      has_route(result, address)
    }
  }

  var routes = List<Route>()
  pending.reverse()
  while not pending.is_empty() {
    invariant every chain in pending {
      is_well_formed(rules, chain)
        and is_finished(chain, depth)
        and is_right_for(rules, whole, arrivals, chain)
    }

    invariant every address: Address {
      if is_in_any(arrivals, address) and is_covered(old pending, address) {
        has_route(routes, address) or is_covered(pending, address)
      }
    }

    chain = pending.pop() else break
    avoid = fixed_segments(chain.hops.flat_map(hop => hop.to))
    example = example_among(arrivals, chain.family, avoid) else continue
    route = Route { chain, example }
    if early_loop(rules, route) is some(looping) {
      others = route.chain.family.without(looping.chain.family)
      pending.append(others.map(family => Chain { ..route.chain, family }))
      routes.push(looping)
    } else {
      routes.push(route)
    }
  }

  routes
}

// If the example comes round before its chain says so, returns its route as far as that.
fn early_loop(rules: [Rule], route: Route) -> Route? {
  proved require is_well_formed(rules, route.chain), route.chain.family.contains(route.example)
  claim if result is none { stops_on_coming_round(route) }
  claim if result is some(looping) {
    looping.example == route.example
      and looping.chain.family.contains(route.example)
      and looping.chain.hops.size <= route.chain.hops.size
      and looping.chain.ending is :loop(_)
      and is_well_formed(rules, looping.chain)
      and continues(rules, looping.chain, route.chain, :everything)
      and stops_on_coming_round(looping)
  }

  Route { chain, example } = route
  (back_to, count) = try first_return(route.visits())
  if count == chain.hops.size and chain.ending is :loop(_) { return none }
  family = chain.family.agreeing_like(example, chain.form_after(back_to), chain.form_after(count))
  Route { chain: Chain { family, hops: chain.hops[..count], ending: :loop(back_to) }, example }
}

// Returns both positions of the first address to come up for a second time.
pub fn first_return(visits: [Address]) -> (Size, Size)? {
  claim if result is some((first, second)) {
    first < second < visits.size and visits[first] == visits[second]
  }

  claim every later in 0..(result?.1 else visits.size) {
    every earlier in 0..later { visits[earlier] != visits[later] }
  }

  for second, address in visits {
    if visits[..second].find(address) is some(first) { return (first, second) }
  }

  none
}

// Returns the parts of a rule's pattern that no earlier rule takes.
pub fn arrivals_at(book: Rulebook, index: Size) -> List<Family> {
  proved require index < book.rules.size
  claim every address: Address {
    is_in_any(result, address) == (first_match(book.rules, address) == index)
  }

  pattern = book.rules[index].pattern
  unclaimed(book, pattern, identity(pattern.slots.size), index)
}

// Returns a member of the family that's also an arrival, if there is one.
pub fn example_among(arrivals: [Family], family: Family, avoid: [Segment]) -> Address? {
  claim match result {
    some(example) => family.contains(example) and is_in_any(arrivals, example)
    none => every address: Address {
      not (family.contains(address) and is_in_any(arrivals, address))
    }
  }

  unchanged = identity(family.slots.size)
  for arrival in arrivals {
    if family.matching(unchanged, arrival) is some(common) { return common.example(avoid) }
  }

  none
}

// An example avoids these, or it might seem to loop sooner than the rest of its family does.
pub fn fixed_segments(targets: [Term]) -> List<Segment> {
  targets.filter_map(term => if term is :fixed(segment) { segment } else { none })
}

pub spec fn takes_some(rules: [Rule], index: Int, family: Family) -> Bool {
  any address: Address {
    family.contains(address) and first_match(rules, address) == index
  }
}

// Returns the rules before this one that take some of the family, in order.
pub fn earlier_takers(book: Rulebook, index: Size, family: Family) -> List<Size> {
  claim every taker in result { taker < index and takes_some(book.rules, taker, family) }
  claim every taker: Size {
    if taker < index and takes_some(book.rules, taker, family) { result.has(taker) }
  }

  claim every at in 1..result.size { result[at - 1] < result[at] }

  shares = split(book, family, identity(family.slots.size))
  prove every share in shares {
    if share.rule is some(taker) { takes_some(book.rules, taker, family) }
  } by {
    families.has_member(share.family)
  }

  var takers = shares.filter_map(share => share.rule).filter(taker => taker < index).sorted()
  takers.dedup()
  takers
}
