import ./helpers { redirect, serve }

fn proposal_for(rules: [Rule], index: Size, depth: Depth = 20, long: Long = 2) -> Proposal {
  limits = Limits { depth, long, families: 3 }
  propose(rules, index, survey(Rulebook(rules), index, limits), limits)
}

// Addresses with one segment move to section 1, and then to section 2, where these have pages.
fn two_moves(served: (Int, Int)) -> List<Rule> {
  [
    redirect([(0, 9)], [:fixed(1), :slot(0)]),
    redirect([(1, 1), (0, 9)], [:fixed(2), :slot(1)]),
    serve([(2, 2), served]),
  ]
}

test "a shortcut replaces a rule whose every address takes the long way to a page" {
  expect proposal_for(two_moves((0, 9)), 0)
    == Proposal { shortcuts: [redirect([(0, 9)], [:fixed(2), :slot(0)])], replaces_rule: true }
}

test "a shortcut leaves out the addresses that meet a dead end" {
  expect proposal_for(two_moves((0, 4)), 0)
    == Proposal { shortcuts: [redirect([(0, 4)], [:fixed(2), :slot(0)])], replaces_rule: false }
}

test "there's no shortcut for a chain that's short, unresolved or unreachable" {
  nothing = Proposal { shortcuts: [], replaces_rule: false }
  rules = two_moves((0, 9))
  expect proposal_for(rules, 0, long: 3) == nothing
  expect proposal_for(rules, 0, depth: 1) == nothing
  expect proposal_for(rules + rules, 3) == nothing
}

test "shortcuts go just above their rule" {
  rules = two_moves((0, 4))
  proposals = List.filled_by(rules.size, index => proposal_for(rules, index))
  expect apply(rules, proposals) == [redirect([(0, 4)], [:fixed(2), :slot(0)])] + rules
}

fn alone(rules: [Rule], index: Size) -> List<Rule> {
  standing_alone(Rulebook(rules), index, proposal_for(rules, index))
}

test "a shortcut that stands alone leaves out what earlier rules take, and not what later ones do" {
  rules = [serve([(0, 2)])] + two_moves((0, 9)) + [serve([(9, 9)])]
  expect alone(rules, 1) == [redirect([(3, 9)], [:fixed(2), :slot(0)])]
}

test "a slot that's cut down to one member is fixed in the target too" {
  expect alone([serve([(0, 8)])] + two_moves((0, 9)), 1)
    == [redirect([(9, 9)], [:fixed(2), :fixed(9)])]
}

test "the pieces of a shortcut come widest first" {
  rules = [
    serve([(1, 9), (0, 1)]),
    redirect([(0, 9), (0, 9)], [:slot(1)]),
    redirect([(0, 9)], [:fixed(10)]),
    serve([(10, 10)]),
  ]

  expect alone(rules, 1)
    == [redirect([(1, 9), (2, 9)], [:fixed(10)]), redirect([(0, 0), (0, 9)], [:fixed(10)])]
}
