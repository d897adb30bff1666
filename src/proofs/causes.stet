// Why a chain shows what really goes wrong with the addresses that follow it.
part of causes

pub proof fn shown_cause_is_met(
  rules: [Rule],
  limits: Limits,
  chain: Chain,
  address: [Int],
  cause: Cause,
) {
  require follows(rules, chain, address), is_finished(chain, limits.depth)
  require shows(chain, limits.long, cause)
  claim runs_into(rules, limits, address, cause)

  visitor_follows(rules, chain, address, limits.depth)
  size = chain.hops.size
  prove every at in 0..size {
    rule_after(rules, address, at) == chain.hops[at].rule
      and response_after(rules, address, at) is :moved(_)
  }

  if cause is :loop(circle) and chain.ending is :loop(back_to) {
    prove goes_round(rules, address, back_to, size, circle)
  }
}

pub proof fn harmless_chain_is_right(rules: [Rule], limits: Limits, chain: Chain, address: [Int]) {
  require follows(rules, chain, address), is_finished(chain, limits.depth)
  require is_harmless(chain, limits.long)
  claim not goes_wrong(rules, limits, address)

  visitor_follows(rules, chain, address, limits.depth)
  if chain.hops.size > 0 { visitor_follows(rules, chain, address, limits.long - 1) }
}
