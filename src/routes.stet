// Works out what becomes of the addresses that reach a rule, with an example of each outcome.
import ./chains { Chain, address_after, follows, is_finished, is_well_formed }
import ./families { Address, Family, fill, identity, is_in_any }
import ./limits { Depth }
import ./routing { Rule, first_match, split }
import ./segments { Segment }

// A chain, and one address that follows it.
pub data Route { chain: Chain, example: Address } where example.size == chain.family.slots.size

// Returns the example, and then each address that it's redirected to.
pub fn Route.visits(self) -> List<Address> {
  claim result.size == @chain.hops.size + 1
  claim every at, address in result { address == address_after(@chain.hops, at, @example) }

  List.filled_by(@chain.hops.size + 1, at => fill(@chain.form_after(at), @example))
}

pub spec fn is_sound(rules: [Rule], route: Route, depth: Int) -> Bool {
  is_well_formed(rules, route.chain)
    and is_finished(route.chain, depth)
    and route.chain.family.contains(route.example)
    and follows(rules, route.chain, route.example)
}

pub spec fn has_route(routes: [Route], address: [Int]) -> Bool {
  any route in routes { route.chain.family.contains(address) }
}

// Returns the routes that the family's members take, whichever rules they start at.
pub fn routes_of_family(rules: [Rule], family: Family, depth: Depth) -> List<Route> {
  claim every route in result {
    is_sound(rules, route, depth) and chains.is_traced(rules, route.chain, family, depth)
  }

  claim every address: Address {
    if family.contains(address) { has_route(result, address) }
  }

  chains.trace_family(rules, family, depth).map(chain => {
    Route { chain, example: chain.family.example(fixed_segments(chain)) }
  })
}

// True if the route is right for its example, and for all its other members that reach the rule.
pub spec fn starts_at(rules: [Rule], index: Size, route: Route, depth: Int) -> Bool {
  is_sound(rules, route, depth)
    and first_match(rules, route.example) == index
    and every address: Address {
      if route.chain.family.contains(address) {
        rules.get(index) is some(rule)
          and rule.pattern.contains(address)
          and (first_match(rules, address) != index or follows(rules, route.chain, address))
      }
    }
}

// Returns the routes that start at a rule. There are none exactly when it's unreachable.
//
// The rule's whole pattern is followed, so a route's family may include addresses that earlier
// rules take. That keeps the families few and short to write, as one would write a new rule.
pub fn routes_from_rule(rules: [Rule], index: Size, depth: Depth) -> List<Route> {
  require index < rules.size
  claim every route in result { starts_at(rules, index, route, depth) }
  claim every address: Address {
    if first_match(rules, address) == index { has_route(result, address) }
  }

  claim result.is_empty() == every address: Address { first_match(rules, address) != index }

  arrivals = arrivals_at(rules, index)
  if arrivals.is_empty() { return [] }

  start = Chain { family: rules[index].pattern, hops: [], ending: chains.ending_at(rules, index) }
  outcomes = chains.follow(rules, start, depth)
  var routes = List<Route>()
  for at, chain in outcomes {
    invariant every address: Address {
      if first_match(rules, address) == index and chains.is_covered(outcomes[..at], address) {
        has_route(routes, address)
      }
    }

    if example_among(arrivals, chain) is some(example) { routes.push(Route { chain, example }) }
  }

  routes
}

// Returns the parts of a rule's pattern that no earlier rule takes.
fn arrivals_at(rules: [Rule], index: Size) -> List<Family> {
  proved require index < rules.size
  claim every address: Address {
    is_in_any(result, address) == (first_match(rules, address) == index)
  }

  pattern = rules[index].pattern
  split(rules[..=index], pattern, identity(pattern.slots.size))
    .filter(share => share.rule == index)
    .map(share => share.family)
}

// Returns a member of the chain that's also in one of the families, if there is one.
fn example_among(arrivals: [Family], chain: Chain) -> Address? {
  claim match result {
    some(example) => chain.family.contains(example) and is_in_any(arrivals, example)
    none => every address: Address {
      not (chain.family.contains(address) and is_in_any(arrivals, address))
    }
  }

  unchanged = identity(chain.family.slots.size)
  for arrival in arrivals {
    if chain.family.matching(unchanged, arrival) is some(common) {
      return common.example(fixed_segments(chain))
    }
  }

  none
}

// An example avoids these, or it might seem to loop sooner than the rest of its family does.
fn fixed_segments(chain: Chain) -> List<Segment> {
  chain.hops.flat_map(hop => hop.to).filter_map(term => {
    if term is :fixed(segment) { segment } else { none }
  })
}

// Returns the rules before this one that take some of the family.
pub fn earlier_takers(rules: [Rule], index: Size, family: Family) -> List<Size> {
  var takers =
    split(rules[..index], family, identity(family.slots.size)).filter_map(share => share.rule)
  takers.dedup()
  takers
}
