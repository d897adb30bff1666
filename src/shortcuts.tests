import ./helpers { redirect, serve }
import ./rulebook { Rulebook }

fn proposal_for(rules: [Rule], index: Size, depth: Depth = 20, long: Long = 2) -> Proposal {
  found = routes.routes_from_rule(Rulebook(rules), index, depth)
  propose(rules, index, found, Limits { depth, long, families: 3 })
}

// Addresses with one segment move to section 1, and then to section 2, where these have pages.
fn two_moves(served: (Int, Int)) -> List<Rule> {
  [
    redirect([(0, 9)], [:fixed(1), :slot(0)]),
    redirect([(1, 1), (0, 9)], [:fixed(2), :slot(1)]),
    serve([(2, 2), served]),
  ]
}

test "a shortcut replaces a rule whose every address takes the long way to a page" {
  expect proposal_for(two_moves((0, 9)), 0)
    == Proposal { shortcuts: [redirect([(0, 9)], [:fixed(2), :slot(0)])], replaces_rule: true }
}

test "a shortcut leaves out the addresses that meet a dead end" {
  expect proposal_for(two_moves((0, 4)), 0)
    == Proposal { shortcuts: [redirect([(0, 4)], [:fixed(2), :slot(0)])], replaces_rule: false }
}

test "there's no shortcut for a chain that's short, unresolved or unreachable" {
  nothing = Proposal { shortcuts: [], replaces_rule: false }
  rules = two_moves((0, 9))
  expect proposal_for(rules, 0, long: 3) == nothing
  expect proposal_for(rules, 0, depth: 1) == nothing
  expect proposal_for(rules + rules, 3) == nothing
}

test "shortcuts go just above their rule" {
  rules = two_moves((0, 4))
  proposals = List.filled_by(rules.size, index => proposal_for(rules, index))
  expect apply(rules, proposals) == [redirect([(0, 4)], [:fixed(2), :slot(0)])] + rules
}
