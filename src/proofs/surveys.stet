// What a survey knows of the chains that it walks.
part of surveys

// True if the chain starts at the origin, and is right for its members that get there.
spec fn is_from(rules: [Rule], limits: Limits, origin: Origin, chain: Chain) -> Bool {
  rules.get(origin.index) is some(rule)
    and rule.pattern == origin.pattern
    and (every address: Address {
      is_in_any(origin.arrivals, address) == (first_match(rules, address) == origin.index)
    })
    and is_well_formed(rules, chain)
    and chain.hops.size <= limits.depth
    and is_right_for(rules, origin.pattern, origin.arrivals, chain)
}

// True if the survey is an earlier one with the chain's arrivals added.
spec fn Survey.adds(
  self,
  earlier: Survey,
  rules: [Rule],
  limits: Limits,
  origin: Origin,
  chain: Chain,
) -> Bool {
  @is_true(rules, limits, origin.index) and every address: Address {
    if earlier.covers(rules, limits, address)
        or (chain.family.contains(address) and is_in_any(origin.arrivals, address)) {
      @covers(rules, limits, address)
    }
  }
}

spec fn has_pages(rules: [Rule], limits: Limits, origin: Origin, chain: Chain) -> Bool {
  every address: Address {
    if chain.family.contains(address) and is_in_any(origin.arrivals, address) {
      has_page(rules, limits.depth, address)
    }
  }
}

spec fn Survey.long_chain_count(self, origin: Origin) -> Int {
  if @tallies.get(:long_chain(origin.index)) is some(tally) { tally.count.value() } else { 0 }
}

// True if the long chains that a walk reports are just those that were tallied during it.
spec fn Survey.has_counted(self, earlier: Survey, origin: Origin, walked: Walked) -> Bool {
  walked is not :outranked(count)
    or @long_chain_count(origin) == earlier.long_chain_count(origin) + count.value()
}
