import ./helpers { family_of, redirect, serve }

// Returns each chain's family, the rules that redirect it and its ending, with the shortest first.
fn outline(
  rules: [Rule],
  ranges: [(Int, Int)],
  depth: Depth,
) -> List<(Family, List<Size>, Ending)> {
  trace_family(Rulebook(rules), family_of(ranges), depth)
    .sorted_by(chain => chain.hops.size)
    .map(chain => (chain.family, chain.hops.map(hop => hop.rule), chain.ending))
}

test "a family splits after a redirect, where only part of it has a page" {
  rules = [redirect([(0, 9)], [:fixed(1), :slot(0)]), serve([(1, 1), (0, 4)])]
  chains = outline(rules, [(0, 9)], 20)
  expect chains.size == 2
  expect chains.has((family_of([(0, 4)]), [0], :page(1)))
  expect chains.has((family_of([(5, 9)]), [0], :not_found))
}

test "swapping two segments loops after two redirects" {
  rules = [redirect([(0, 9), (0, 9)], [:slot(1), :slot(0)])]
  expect outline(rules, [(0, 9), (0, 9)], 20) == [(family_of([(0, 9), (0, 9)]), [0, 0], :loop(0))]
  expect outline(rules, [(3, 3), (3, 3)], 20) == [(family_of([(3, 3), (3, 3)]), [0], :loop(0))]
}

test "the part of a family that comes straight back is a loop at once" {
  rules = [redirect([(1, 1), (0, 9)], [:slot(1), :slot(1)])]
  expect outline(rules, [(1, 1), (0, 9)], 1).has((family_of([(1, 1), (1, 1)]), [0], :loop(0)))
}

test "meeting a rule twice isn't a loop if the address has changed" {
  rules = [serve([(0, 0), (0, 0)]), redirect([(0, 9), (0, 9)], [:slot(1), :fixed(0)])]
  expect outline(rules, [(1, 9), (1, 9)], 20) == [(family_of([(1, 9), (1, 9)]), [1, 1], :page(0))]
}

test "a chain is unresolved only if it needs more redirects than the limit" {
  rules = [redirect([(0, 0)], [:fixed(1)]), redirect([(1, 1)], [:fixed(2)]), serve([(2, 2)])]
  expect outline(rules, [(0, 0)], 1) == [(family_of([(0, 0)]), [0], :unresolved(1))]
  expect outline(rules, [(0, 0)], 2) == [(family_of([(0, 0)]), [0, 1], :page(2))]
}

test "a loop that's longer than the limit is unresolved" {
  rules = [redirect([(0, 0)], [:fixed(1)]), redirect([(1, 1)], [:fixed(0)])]
  expect outline(rules, [(0, 0)], 1) == [(family_of([(0, 0)]), [0], :unresolved(1))]
  expect outline(rules, [(0, 0)], 2) == [(family_of([(0, 0)]), [0, 1], :loop(0))]
}

test "the scope holds after a redirect too" {
  rules = [redirect([(0, 9)], [:fixed(1), :slot(0)]), serve([(1, 1), (0, 4)])]
  family = family_of([(0, 9)])
  expect trace_family(Rulebook(rules), family, 20, scopes.scope_of(family, [family_of([(5, 9)])]))
      .map(chain => (chain.family, chain.ending))
    == [(family, :not_found)]
}
