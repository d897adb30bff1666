import ./helpers { family_of }

test "matching narrows the slots that the form uses" {
  family = family_of([(0, 9), (0, 9)])
  expect family.matching([:fixed(7), :slot(1)], family_of([(7, 7), (3, 20)]))
    == family_of([(0, 9), (3, 9)])
  expect family.matching([:fixed(6), :slot(1)], family_of([(7, 7), (3, 20)])) is none
  expect family.matching([:slot(0)], family) is none
}

test "a slot that's used twice has to match in both places" {
  family = family_of([(0, 9)])
  expect family.matching([:slot(0), :slot(0)], family_of([(0, 5), (4, 9)])) == family_of([(4, 5)])
  expect family.matching([:slot(0), :slot(0)], family_of([(0, 3), (4, 9)])) is none
}

test "an intersection is what matching gives for addresses as they are" (
  ours: List<(Small, Small)>,
  theirs: List<(Small, Small)>,
) {
  (one, other) = (family_between(ours), family_between(theirs))
  expect one.intersection(other) == one.matching(identity(ours.size), other)
}

test "taking a corner away leaves pieces that don't overlap" {
  square = family_of([(0, 9), (0, 9)])
  expect square.without(family_of([(0, 4), (0, 4)]))
    == [family_of([(5, 9), (0, 9)]), family_of([(0, 4), (5, 9)])]
  expect square.without(square).is_empty()
}

test "an example's segments differ where they can" {
  expect family_of([(0, 9), (0, 9), (0, 1)]).example([1]) == [0, 2, 0]
}

test "composing forms is the same as filling one after the other" {
  first: Form = [:slot(1), :fixed(7), :slot(0)]
  second: Form = [:slot(2), :slot(1), :fixed(8)]
  expect fill(compose(first, second), [4, 5]) == [4, 7, 8]
  expect fill(second, fill(first, [4, 5])) == [4, 7, 8]
}

type Small = Int where 0 <= it < 3
type Choice = fixed(Small) | slot(Small)

fn family_between(ends: [(Small, Small)]) -> Family {
  family_of(ends.map(((one, other)) => (Int(min(one, other)), Int(max(one, other)))))
}

fn term_of(choice: Choice) -> Term {
  match choice {
    :fixed(segment) => :fixed(segment)
    :slot(at) => :slot(at)
  }
}

test "a member on which two forms agree, or differ, is found if there is one" (
  ends: [(Small, Small); 3],
  pairs: [(Choice, Choice); 3],
  avoid: Small,
) {
  family = family_between(ends)
  (left, right) = (pairs.map(pair => term_of(pair.0)), pairs.map(pair => term_of(pair.1)))
  members = List
    .filled_by(27, at => List<Int>.filled_by(3, place => at / Int(3).pow(place) % 3))
    .filter(address => every at, slot in family.slots { slot.has(address[at]) })
  agreeing = members.filter(member => fill(left, member) == fill(right, member))
  expect match family.agreeing_member(left, right) {
    some(member) => agreeing.has(member)
    none => agreeing.is_empty()
  }

  expect match family.differing_member(left, right, [family], [avoid]) {
    some(member) => members.has(member) and not agreeing.has(member)
    none => agreeing == members
  }
}
