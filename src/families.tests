import ./helpers { family_of }

test "matching narrows the slots that the form uses" {
  family = family_of([(0, 9), (0, 9)])
  expect family.matching([:fixed(7), :slot(1)], family_of([(7, 7), (3, 20)]))
    == family_of([(0, 9), (3, 9)])
  expect family.matching([:fixed(6), :slot(1)], family_of([(7, 7), (3, 20)])) is none
  expect family.matching([:slot(0)], family) is none
}

test "a slot that's used twice has to match in both places" {
  family = family_of([(0, 9)])
  expect family.matching([:slot(0), :slot(0)], family_of([(0, 5), (4, 9)])) == family_of([(4, 5)])
  expect family.matching([:slot(0), :slot(0)], family_of([(0, 3), (4, 9)])) is none
}

test "taking a corner away leaves pieces that don't overlap" {
  square = family_of([(0, 9), (0, 9)])
  expect square.without(family_of([(0, 4), (0, 4)]))
    == [family_of([(5, 9), (0, 9)]), family_of([(0, 4), (5, 9)])]
  expect square.without(square).is_empty()
}

test "an example's segments differ where they can" {
  expect family_of([(0, 9), (0, 9), (0, 1)]).example([1]) == [0, 2, 0]
}

test "composing forms is the same as filling one after the other" {
  first: Form = [:slot(1), :fixed(7), :slot(0)]
  second: Form = [:slot(2), :slot(1), :fixed(8)]
  expect fill(compose(first, second), [4, 5]) == [4, 7, 8]
  expect fill(second, fill(first, [4, 5])) == [4, 7, 8]
}
