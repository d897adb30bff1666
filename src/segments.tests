type Small = Int where 0 <= it < 8

// Returns the set of the listed segments, each given on its own.
fn set_of(members: [Int]) -> Segments? {
  if members.is_empty() { none } else { union(members.map(member => Segments.only(member))) }
}

// Returns the small numbers whose bits are set in the mask.
fn members_of(mask: Int) -> List<Int> {
  List.filled_by(6, bit => bit).filter(bit => ((mask >> bit) & 1) == 1)
}

test "the operations agree with bit masks, and equal sets have equal spans" {
  for left in 1..64 {
    for right in 1..64 {
      ours = set_of(members_of(left)) else panic("the mask isn't 0")
      theirs = set_of(members_of(right)) else panic("the mask isn't 0")
      expect ours.members() == members_of(left)
      expect ours.intersection(theirs) == set_of(members_of(left & right))
      expect ours.without(theirs) == set_of(members_of(left & ~right))
      expect union([theirs, ours]) == set_of(members_of(left | right))
      expect ours.overlaps(theirs) == ((left & right) != 0)
      if ours.is_plainly_in(theirs) { expect (left & ~right) == 0 }
    }
  }
}

test "a union has the members of its parts, in any order" (first: Small, others: List<Small>) {
  members = (others + [first]).map(member => Segment(member))
  set = union(members.map(member => Segments.only(member)))
  for segment in -1..9 { expect set.has(segment) == members.has(segment) }
  expect set.first() == members.min()
  expect (set.sole_member() is not none) == members.all(member => member == first)
}

test "a span inside another adds nothing to a union" {
  expect union([Segments.between(0, 9), Segments.between(2, 3)]) == Segments.between(0, 9)
}
