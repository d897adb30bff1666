// Why gathering routes into findings neither loses a problem nor makes one up.
part of findings

// True if the larger finding has the smaller one's cause, and names all its rules.
spec fn includes(larger: Finding, smaller: Finding) -> Bool {
  larger.cause == smaller.cause
    and names(larger, smaller.rule)
    and every index in smaller.also_from { names(larger, index) }
}

spec fn is_kept(before: [Finding], after: [Finding]) -> Bool {
  every smaller in before {
    any larger in after { includes(larger, smaller) }
  }
}

// True if the merged finding is one of the two, and names the rules of both and no others.
spec fn is_merger(merged: Finding, earlier: Finding, later: Finding) -> Bool {
  (identical(merged, Finding { ..earlier, also_from: merged.also_from })
      or identical(merged, Finding { ..later, also_from: merged.also_from }))
    and names(merged, earlier.rule)
    and names(merged, later.rule)
    and (every index in earlier.also_from { names(merged, index) })
    and every index in merged.also_from { names(earlier, index) or index == later.rule }
}

proof fn merged_is_real(
  rules: [Rule],
  limits: Limits,
  earlier: Finding,
  later: Finding,
  merged: Finding,
) {
  require is_real(rules, limits, earlier), is_real(rules, limits, later)
  require earlier.cause == later.cause, is_merger(merged, earlier, later)
  claim is_real(rules, limits, merged)
}

proof fn stays_accounted_for(
  rules: [Rule],
  limits: Limits,
  before: [Finding],
  after: [Finding],
  index: Size,
) {
  require is_accounted_for(rules, limits, before, index), is_kept(before, after)
  claim is_accounted_for(rules, limits, after, index)
}
