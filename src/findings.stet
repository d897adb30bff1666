// Picks out the routes that are problems, and gathers those with one cause into one finding.
import ./chains { Chain, Depth }
import ./routes { Route }
import ./routing { Rule }
import ./shortcuts { Long }

pub type Cause =
  | unreachable(rule: Size)
  | loop(rules: List<Size>)  // the rules in the circle, in the file's order
  | dead_end(rule: Size)     // the last redirect
  | unresolved(rule: Size)   // the first redirect
  | long_chain(rule: Size)   // the first redirect

// The routes all start at `rule`, unless it's unreachable. Then there's one, which shows where an
// address of its pattern goes instead. `also_from` has the other rules that lead to the same cause.
pub data Finding { cause: Cause, rule: Size, routes: List<Route>, also_from: List<Size> = [] }

// Returns the findings in the order of their rules.
pub fn find_problems(rules: [Rule], depth: Depth, long: Long) -> List<Finding> {
  var findings = List<Finding>(), by_cause = Map<Cause, List<Route>>()
  for index in 0..rules.size {
    found = routes.routes_from_rule(rules, index, depth)
    if found.is_empty() { findings.push(unreachable(rules, index, depth)) }
    for route in take found {
      if cause_of(route.chain, long) is some(cause) {
        by_cause.get_or_insert(cause, []).push(route)
      }
    }
  }

  for cause, found in by_cause { findings.push(gather(cause, found)) }
  findings.sort_by(finding => finding.rule)
  findings
}

fn cause_of(chain: Chain, long: Long) -> Cause? {
  first = try chain.hops.first()
  match chain.ending {
    :page(_) => if chain.hops.size >= long { :long_chain(first.rule) } else { none }
    :not_found => :dead_end(chain.hops[chain.hops.size - 1].rule)
    :unresolved(_) => :unresolved(first.rule)
    :loop(back_to) => :loop(Set.of(chain.hops[back_to..].map(hop => hop.rule)).keys().sorted())
  }
}

fn unreachable(rules: [Rule], index: Size, depth: Depth) -> Finding {
  elsewhere = routes.routes_of_family(rules, rules[index].pattern, depth)
  shortest = elsewhere.min_by(route => route.chain.hops.size) else panic("a family has a member")
  Finding { cause: :unreachable(index), rule: index, routes: [shortest] }
}

// Reports a cause at the rule that's nearest to it. The routes are in the order of their rules.
fn gather(cause: Cause, found: [Route]) -> Finding {
  shortest = found.min_by(route => route.chain.hops.size) else panic("a cause has a route")
  rule = first_rule(shortest)
  var also_from = found.map(first_rule).filter(other => other != rule)
  also_from.dedup()
  Finding { cause, rule, routes: found.filter(route => first_rule(route) == rule), also_from }
}

fn first_rule(route: Route) -> Size { route.chain.hops[0].rule }
