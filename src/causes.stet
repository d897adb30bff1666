// What can go wrong with an address, and which of those things a chain shows.
import ./chains { Chain, address_after, follows, is_finished, visitor_follows }
import ./limits { Limits, Long }
import ./routing { Response, Rule, first_match, location_after, response }

part proofs/causes

pub type Cause =
  | unreachable(rule: Size)
  | loop(rules: List<Size>)  // the rules in the circle, in the file's order
  | dead_end(rule: Size)     // the last redirect
  | unresolved(rule: Size)   // the first redirect
  | long_chain(rule: Size)   // the first redirect

// The next few functions speak only of what a visitor meets, and know nothing of chains.
pub spec fn response_after(rules: [Rule], address: [Int], count: Int) -> Response {
  response(rules, location_after(rules, address, count))
}

pub spec fn rule_after(rules: [Rule], address: [Int], count: Int) -> Int? {
  first_match(rules, location_after(rules, address, count))
}

// True if the address is redirected, and doesn't get to a page soon enough.
pub spec fn goes_wrong(rules: [Rule], limits: Limits, address: [Int]) -> Bool {
  response(rules, address) is :moved(_)
    and (response_after(rules, address, limits.long - 1) is :moved(_)
      or response_after(rules, address, limits.depth) is not :page)
}

// True if this is what goes wrong with the address, within the depth limit.
pub spec fn runs_into(rules: [Rule], limits: Limits, address: [Int], cause: Cause) -> Bool {
  match cause {
    :unreachable(_) => false
    :loop(circle) => any count in 1..=limits.depth {
      any back_to in 0..count { goes_round(rules, address, back_to, count, circle) }
    }
    :dead_end(rule) => any count in 0..limits.depth { leads_nowhere(rules, address, count, rule) }
    :unresolved(rule) => first_match(rules, address) == rule
      and response_after(rules, address, limits.depth) is :moved(_)
    :long_chain(rule) => first_match(rules, address) == rule
      and response_after(rules, address, limits.long - 1) is :moved(_)
      and response_after(rules, address, limits.depth) is :page
  }
}

// True if the redirects from `back_to` up to `count` are a circle through just these rules.
pub spec fn goes_round(
  rules: [Rule],
  address: [Int],
  back_to: Int,
  count: Int,
  circle: [Size],
) -> Bool {
  location_after(rules, address, back_to) == location_after(rules, address, count)
    and response_after(rules, address, back_to) is :moved(_)
    and every rule: Size {
      circle.has(rule) == any at in back_to..count { rule_after(rules, address, at) == rule }
    }
}

// True if after this many redirects, the rule sends the visitor to where no rule matches.
pub spec fn leads_nowhere(rules: [Rule], address: [Int], count: Int, rule: Int) -> Bool {
  rule_after(rules, address, count) == rule
    and response_after(rules, address, count) is :moved(_)
    and response_after(rules, address, count + 1) is :not_found
}

// True if the chain's hops and its ending are those of the cause.
pub spec fn shows(chain: Chain, long: Int, cause: Cause) -> Bool {
  hops = chain.hops
  hops.size > 0 and match cause {
    :unreachable(_) => false
    :loop(circle) => chain.ending is :loop(back_to) and every rule: Size {
      circle.has(rule) == any at in back_to..hops.size { hops[at].rule == rule }
    }
    :dead_end(rule) => chain.ending is :not_found and hops[hops.size - 1].rule == rule
    :unresolved(rule) => chain.ending is :unresolved(_) and hops[0].rule == rule
    :long_chain(rule) => chain.ending is :page(_) and hops.size >= long and hops[0].rule == rule
  }
}

pub spec fn is_harmless(chain: Chain, long: Int) -> Bool {
  chain.hops.size == 0 or (chain.ending is :page(_) and chain.hops.size < long)
}

pub fn cause_of(chain: Chain, long: Long) -> Cause? {
  claim match result {
    some(cause) => shows(chain, long, cause)
    none => is_harmless(chain, long)
  }

  first = try chain.hops.first()
  match chain.ending {
    :page(_) => if chain.hops.size >= long { :long_chain(first.rule) } else { none }
    :not_found => :dead_end(chain.hops[chain.hops.size - 1].rule)
    :unresolved(_) => :unresolved(first.rule)
    :loop(back_to) => :loop(Set.of(chain.hops[back_to..].map(hop => hop.rule)).keys().sorted())
  }
}
