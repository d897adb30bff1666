import ./helpers { family_of, redirect, routes_from_rule, serve }

test "a rule is unreachable when earlier ones take all of it between them" {
  rules = [serve([(0, 4), (0, 9)]), serve([(5, 9), (0, 8)]), serve([(0, 9), (3, 8)])]
  expect routes_from_rule(Rulebook(rules), 2, 20).is_empty()
  expect earlier_takers(Rulebook(rules), 2, rules[2].pattern) == [0, 1]
}

test "one address is enough to reach a rule, and it's the example" {
  rules = [serve([(0, 8), (0, 9)]), serve([(0, 9), (0, 8)]), serve([(0, 9), (0, 9)])]
  expect routes_from_rule(Rulebook(rules), 2, 20).map(route => route.example) == [[9, 9]]
}

test "a dead end that only hidden addresses would meet isn't a route" {
  rules = [serve([(5, 9)]), redirect([(0, 9)], [:fixed(20), :slot(0)]), serve([(20, 20), (0, 4)])]
  [route] = routes_from_rule(Rulebook(rules), 1, 20) else panic("expected one route")
  expect route.chain.ending == :page(2)
  expect route.visits() == [[0], [20, 0]]
}

test "an example doesn't loop sooner than its family" {
  rules = [redirect([(0, 9)], [:fixed(0)])]
  [route] =
    routes_of_family(Rulebook(rules), family_of([(0, 9)]), 20) else panic("expected one route")
  expect route.visits() == [[1], [0], [0]]
}

test "a chain stops where its example comes round, whatever the depth limit" {
  rules = [serve([(1, 1)]), redirect([(0, 1)], [:fixed(0)])]
  [route] = routes_from_rule(Rulebook(rules), 1, each(1, 2, 20)) else panic("expected one route")
  expect route.visits() == [[0], [0]]
  expect route.chain.family == family_of([(0, 0)]) and route.chain.ending == :loop(0)
}

test "an example that comes round early takes only the members like it out of its family" {
  rules = [redirect([(0, 1), (0, 0), (2, 9)], [:slot(1), :slot(1), :slot(2)])]
  found = routes_of_family(Rulebook(rules), rules[0].pattern, 1)
  expect found.map(route => (route.chain.family, route.chain.ending)) == [
    (family_of([(0, 0), (0, 0), (2, 9)]), :loop(0)),
    (family_of([(1, 1), (0, 0), (2, 9)]), :unresolved(0)),
  ]
}
