import ./helpers { redirect, serve }

// Addresses with one segment move to section 1, and then to section 2, where these have pages.
fn two_moves(served: (Int, Int)) -> List<Rule> {
  [
    redirect([(0, 9)], [:fixed(1), :slot(0)]),
    redirect([(1, 1), (0, 9)], [:fixed(2), :slot(1)]),
    serve([(2, 2), served]),
  ]
}

test "a shortcut replaces a rule whose every address takes the long way to a page" {
  expect propose(two_moves((0, 9)), 0, 20, 2)
    == Proposal { shortcuts: [redirect([(0, 9)], [:fixed(2), :slot(0)])], replaces_rule: true }
}

test "a shortcut leaves out the addresses that meet a dead end" {
  expect propose(two_moves((0, 4)), 0, 20, 2)
    == Proposal { shortcuts: [redirect([(0, 4)], [:fixed(2), :slot(0)])], replaces_rule: false }
}

test "there's no shortcut for a chain that's short, unresolved or unreachable" {
  nothing = Proposal { shortcuts: [], replaces_rule: false }
  rules = two_moves((0, 9))
  expect propose(rules, 0, depth: 20, long: 3) == nothing
  expect propose(rules, 0, depth: 1, long: 2) == nothing
  expect propose(rules + rules, 3, depth: 20, long: 2) == nothing
}

test "shortcuts go just above their rule" {
  rules = two_moves((0, 4))
  proposals = List.filled_by(rules.size, index => propose(rules, index, 20, 2))
  expect apply(rules, proposals) == [redirect([(0, 4)], [:fixed(2), :slot(0)])] + rules
}
