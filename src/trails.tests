import ./helpers { family_of, redirect, serve }

test "a trail starts where the form sends a member, and splits the family by what comes next" {
  book = Rulebook([redirect([(1, 1), (0, 4)], [:slot(1)]), serve([(0, 9)])])
  family = family_of([(0, 9)])
  start: Form = [:fixed(1), :slot(0)]
  expect trails_from(book, family, [family], start, 20) == [
    (family_of([(0, 4)]), Trail { stops: [start, [:slot(0)]], first_rule: 0, ending: :page(1) }),
    (family_of([(5, 9)]), Trail { stops: [start], first_rule: none, ending: :not_found }),
  ]
  expect trails_from(book, family, [family_of([(5, 9)])], start, 20).map(each => each.0) == [family]
}
