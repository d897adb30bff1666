// Picks out the routes that are problems, and gathers those with one cause into one finding.
import ./causes { Cause, cause_of }
import ./limits { Depth, FamilyCount, Limits }
import ./routes { Route }
import ./routing { Rule }
import ./shortcuts { Proposal }

pub data Finding {
  cause: Cause,
  rule: Size,
  // The widest routes that start at the rule. If it's unreachable there's one, which shows where an
  // address of its pattern goes instead.
  routes: List<Route>,
  routes_left_out: Size,
  fewest_redirects: Size,
  most_redirects: Size,
  proposal: Proposal? = none,  // for a long chain
  also_from: List<Size> = [],  // the other rules that lead to the same cause
}

// Returns the findings in the order of their rules.
pub fn find_problems(rules: [Rule], limits: Limits) -> List<Finding> {
  var by_cause = Map<Cause, Finding>()
  for index in 0..rules.size {
    for finding in take findings_at(rules, index, limits) {
      if edit by_cause.get(finding.cause) is some(known) {
        known.merge(finding)
      } else {
        by_cause[finding.cause] = finding
      }
    }
  }

  by_cause.values().sorted_by(finding => finding.rule)
}

fn findings_at(rules: [Rule], index: Size, limits: Limits) -> List<Finding> {
  found = routes.routes_from_rule(rules, index, limits.depth)
  if found.is_empty() {
    instead = route_instead(rules, index, limits.depth)
    return [summarize(:unreachable(index), index, [instead], limits.families)]
  }

  proposal = shortcuts.propose(rules, index, found, limits)
  var by_cause = Map<Cause, List<Route>>()
  for route in take found {
    if cause_of(route.chain, limits.long) is some(cause) {
      by_cause.get_or_insert(cause, []).push(route)
    }
  }

  var findings = List<Finding>()
  for cause, group in take by_cause {
    finding = summarize(cause, index, group, limits.families)
    findings.push(if cause is :long_chain(_) { Finding { ..finding, proposal } } else { finding })
  }

  findings
}

fn route_instead(rules: [Rule], index: Size, depth: Depth) -> Route {
  elsewhere = routes.routes_of_family(rules, rules[index].pattern, depth)
  elsewhere.min_by(route => route.chain.hops.size) else panic("a family has a member")
}

fn summarize(cause: Cause, rule: Size, take found: List<Route>, shown: FamilyCount) -> Finding {
  lengths = found.map(route => route.chain.hops.size).sorted()
  found.sort_by(route => route.chain.family.narrowness())
  Finding {
    cause,
    rule,
    routes: found.first_items(shown),
    routes_left_out: max(found.size - shown, 0),
    fewest_redirects: lengths[0],
    most_redirects: lengths[lengths.size - 1],
  }
}

// A cause is reported at the rule that's nearest to it, and at the earlier of two that tie.
fn Finding.merge(edit self, take later: Finding) {
  if later.fewest_redirects < @fewest_redirects {
    self = Finding { ..later, also_from: (@also_from + [@rule]).sorted() }
  } else {
    @also_from.push(later.rule)
  }
}
