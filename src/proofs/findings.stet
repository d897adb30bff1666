// Why gathering routes into findings neither loses a problem nor makes one up.
part of findings

// True if the larger finding has the smaller one's cause, and names all its rules.
spec fn includes(larger: Finding, smaller: Finding) -> Bool {
  larger.cause == smaller.cause
    and names(larger, smaller.rule)
    and every index in smaller.also_from { names(larger, index) }
}

spec fn is_kept(before: [Finding], after: [Finding]) -> Bool {
  every smaller in before {
    any larger in after { includes(larger, smaller) }
  }
}

// True if the merged finding is one of the two, and names the rules of both and no others.
spec fn is_merger(merged: Finding, earlier: Finding, later: Finding) -> Bool {
  (identical(merged, Finding { ..earlier, also_from: merged.also_from })
      or identical(merged, Finding { ..later, also_from: merged.also_from }))
    and names(merged, earlier.rule)
    and names(merged, later.rule)
    and (every index in earlier.also_from { names(merged, index) })
    and every index in merged.also_from { names(earlier, index) or index == later.rule }
}

proof fn merged_is_real(
  rules: [Rule],
  limits: Limits,
  earlier: Finding,
  later: Finding,
  merged: Finding,
) {
  require is_real(rules, limits, earlier), is_real(rules, limits, later)
  require earlier.cause == later.cause, is_merger(merged, earlier, later)
  claim is_real(rules, limits, merged)
}

proof fn stays_accounted_for(
  rules: [Rule],
  limits: Limits,
  before: [Finding],
  after: [Finding],
  index: Size,
) {
  require is_accounted_for(rules, limits, before, index), is_kept(before, after)
  claim is_accounted_for(rules, limits, after, index)
}

proof fn routes_account_for_rule(
  rules: [Rule],
  limits: Limits,
  index: Size,
  found: [Route],
  findings: [Finding],
) {
  require not is_unreachable(rules, index)
  require every route in found { starts_at(rules, index, route, limits.depth) }
  require every address: Address {
    if first_match(rules, address) == index { has_route(found, address) }
  }

  require every route in found {
    is_harmless(route.chain, limits.long) or any finding in findings {
      names(finding, index) and shows(route.chain, limits.long, finding.cause)
    }
  }

  claim is_accounted_for(rules, limits, findings, index)

  prove every address: Address {
    every route in found {
      if first_match(rules, address) == index
          and route.chain.family.contains(address)
          and goes_wrong(rules, limits, address) {
        any finding in findings {
          names(finding, index) and runs_into(rules, limits, address, finding.cause)
        }
      }
    }
  } by {
    if is_harmless(route.chain, limits.long) {
      causes.harmless_chain_is_right(rules, limits, route.chain, address)
    } else if findings.first_where(
      each => names(each, index) and shows(route.chain, limits.long, each.cause)
    ) is some(finding) {
      causes.shown_cause_is_met(rules, limits, route.chain, address, finding.cause)
    }
  }
}
