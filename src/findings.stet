// Picks out the routes that are problems, and gathers those with one cause into one finding.
import big
import ./causes { Cause, cause_of, goes_wrong, is_harmless, runs_into, shows }
import ./families { Address, Family }
import ./limits { Depth, FamilyCount, Limits, Long }
import ./routes { Route, has_route, is_sound, starts_at }
import ./routing { Rule, first_match }
import ./rulebook { Rulebook }
import ./shortcuts { Proposal, is_safe }
import ./surveys { survey }
import ./tallies { Tally, families_of }
import ./widths { is_kept_or_narrow, is_widest_first }

part proofs/findings

pub data Finding {
  cause: Cause,
  rule: Size,
  // The widest routes that start at the rule. If it's unreachable there's one, which shows where an
  // address of its pattern goes instead.
  routes: List<Route>,
  routes_left_out: big.Integer,
  fewest_redirects: Size,
  most_redirects: Size,
  proposal: Proposal? = none,  // for a long chain
  also_from: List<Size> = [],  // the other rules that lead to the same cause
}

pub spec fn is_unreachable(rules: [Rule], index: Int) -> Bool {
  0 <= index < rules.size and every address: Address { first_match(rules, address) != index }
}

// True if some address that starts at the rule runs into the cause.
pub spec fn leads_to(rules: [Rule], limits: Limits, index: Int, cause: Cause) -> Bool {
  any address: Address {
    first_match(rules, address) == index and runs_into(rules, limits, address, cause)
  }
}

// True if the route is an example of the cause, at this rule.
pub spec fn is_evidence(
  rules: [Rule],
  limits: Limits,
  index: Size,
  cause: Cause,
  route: Route,
) -> Bool {
  if cause is :unreachable(rule) {
    rule == index
      and is_unreachable(rules, index)
      and is_sound(rules, route, limits.depth)
      and rules[index].pattern.contains(route.example)
  } else {
    starts_at(rules, index, route, limits.depth)
      and shows(route.chain, limits.long, cause)
      and runs_into(rules, limits, route.example, cause)
  }
}

// True if all that the finding says is so, and it has shortcuts just when it's about a long chain.
pub spec fn is_real(rules: [Rule], limits: Limits, finding: Finding) -> Bool {
  1 <= finding.routes.size <= limits.families
    and (every route in finding.routes {
      is_evidence(rules, limits, finding.rule, finding.cause, route)
    })
    and (every index in finding.also_from {
      index == finding.rule or leads_to(rules, limits, index, finding.cause)
    })
    and (finding.proposal is not none) == (finding.cause is :long_chain(_))
    and (finding.proposal is not some(proposal)
      or (proposal.shortcuts.size > 0 and is_safe(rules, finding.rule, proposal)))
}

// True if the finding is at the rule, or is also reached from it.
pub spec fn names(finding: Finding, index: Int) -> Bool {
  finding.rule == index or any other in finding.also_from { other == index }
}

// True if the findings tell of all that's wrong with the rule and the addresses that start at it.
pub spec fn is_accounted_for(rules: [Rule], limits: Limits, found: [Finding], index: Size) -> Bool {
  (not is_unreachable(rules, index)
      or any finding in found { finding.cause == :unreachable(index) })
    and every address: Address {
      if first_match(rules, address) == index and goes_wrong(rules, limits, address) {
        any finding in found {
          names(finding, index) and runs_into(rules, limits, address, finding.cause)
        }
      }
    }
}

// Returns the findings in the order of their rules.
pub fn find_problems(book: Rulebook, limits: Limits) -> List<Finding> {
  claim every finding in result { is_real(book.rules, limits, finding) }
  claim every index in 0..book.rules.size { is_accounted_for(book.rules, limits, result, index) }

  var by_cause = Map<Cause, Finding>()
  for index in 0..book.rules.size {
    invariant every done in 0..index {
      is_accounted_for(book.rules, limits, by_cause.values(), done)
    }

    spec before = by_cause.values()
    gather(book.rules, limits, edit by_cause, findings_at(book, index, limits))
    prove every done in 0..index {
      is_accounted_for(book.rules, limits, by_cause.values(), done)
    } by {
      stays_accounted_for(book.rules, limits, before, by_cause.values(), done)
    }
  }

  by_cause.values().sorted_by(finding => finding.rule)
}

// Adds findings to those that are known. The rules and the limits are only for the claims.
fn gather(
  rules: [Rule],
  limits: Limits,
  edit by_cause: Map<Cause, Finding>,
  take found: List<Finding>,
) {
  proved require every cause, finding in by_cause {
    finding.cause == cause and is_real(rules, limits, finding)
  }

  proved require every finding in found {
    is_real(rules, limits, finding) and finding.also_from.is_empty()
  }

  claim every cause, finding in by_cause {
    finding.cause == cause and is_real(rules, limits, finding)
  }

  claim is_kept((old by_cause).values(), by_cause.values())
  claim is_kept(old found, by_cause.values())

  for at, finding in take found {
    invariant every cause, each in by_cause { each.cause == cause and is_real(rules, limits, each) }
    invariant every _, each in old by_cause {
      by_cause.get(each.cause) is some(now) and includes(now, each)
    }

    invariant every each in (old found)[..at] {
      by_cause.get(each.cause) is some(now) and includes(now, each)
    }

    if edit by_cause.get(finding.cause) is some(known) {
      spec earlier = known
      spec later = finding
      known.merge(finding)
      proof merged_is_real(rules, limits, earlier, later, known)
    } else {
      by_cause[finding.cause] = finding
    }
  }
}

fn findings_at(book: Rulebook, index: Size, limits: Limits) -> List<Finding> {
  claim every finding in result {
    is_real(book.rules, limits, finding) and finding.also_from.is_empty()
  }

  claim is_accounted_for(book.rules, limits, result, index)

  found = survey(book, index, limits)
  if found.is_empty() {
    instead = route_instead(book, index, limits.depth)
    return [summarize(:unreachable(index), index, Tally(instead, limits.families))]
  }

  prove every cause, tally in found.tallies {
    every route in tally.routes { is_evidence(book.rules, limits, index, cause, route) }
  } by {
    causes.shown_cause_is_met(book.rules, limits, route.chain, route.example, cause)
  }

  proposal = shortcuts.propose(book.rules, index, found, limits)
  var findings = List<Finding>()
  for cause, tally in found.tallies {
    invariant every at in 0..findings.size {
      findings[at].cause == found.tallies.entry_list()[at].key and findings[at].rule == index
    }

    finding = summarize(cause, index, tally)
    prove every route in finding.routes { is_evidence(book.rules, limits, index, cause, route) }

    // Any one route shows that a long chain's cause is this rule, so that the proposal is for it.
    prove cause is not :long_chain(first) or first == index by {
      prove is_evidence(book.rules, limits, index, cause, finding.routes[0])
    }

    findings.push(if cause is :long_chain(_) { Finding { ..finding, proposal } } else { finding })
  }

  findings
}

fn route_instead(book: Rulebook, index: Size, depth: Depth) -> Route {
  claim is_sound(book.rules, result, depth) and book.rules[index].pattern.contains(result.example)

  elsewhere = routes.routes_of_family(book, book.rules[index].pattern, depth)
  elsewhere.min_by(route => route.chain.hops.size) else panic("a family has a member")
}

fn summarize(cause: Cause, rule: Size, tally: Tally) -> Finding {
  claim is_widest_first(families_of(result.routes))
  claim every family: Family {
    if tally.has_weighed(family) { is_kept_or_narrow(family, families_of(result.routes)) }
  }

  Finding {
    cause,
    rule,
    routes: tally.widest(),
    routes_left_out: tally.left_out(),
    fewest_redirects: tally.fewest_redirects,
    most_redirects: tally.most_redirects,
  }
}

// A cause is reported at the rule that's nearest to it, and at the earlier of two that tie.
fn Finding.merge(edit self, take later: Finding) {
  proved require later.also_from.is_empty()
  claim is_merger(self, old self, old later)

  if later.distance() < @distance() {
    self = Finding { ..later, also_from: (@also_from + [@rule]).sorted() }
  } else {
    @also_from.push(later.rule)
  }
}

// A rule in a loop's circle is nearer than one outside it, even if its family takes as long to come
// round.
fn Finding.distance(self) -> (Bool, Size) {
  is_outside = @cause is :loop(circle) and not circle.has(@rule)
  (is_outside, @fewest_redirects)
}
