import ./helpers { family_of }

test "a scope's hull has just the segments that some part has" {
  whole = family_of([(0, 9), (0, 9)])
  parts: List<Family> = [family_of([(0, 4), (2, 3)]), family_of([(5, 9), (3, 6)])]
  expect scope_of(whole, parts) == :only(parts, family_of([(0, 9), (2, 6)]))
  expect scope_of(whole, [whole]) == :everything
}
