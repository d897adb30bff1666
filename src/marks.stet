// Sums up many sets of segments, to tell quickly that none of them has just one of two segments.
import ./segments { Segment, Segments }

// The sets that have one member, and where the spans of all the others start and end.
pub type Marks { literals: Set<Segment>, edges: List<Segment> }
  claim @edges.is_sorted()

pub spec fn Marks.outline(self, set: Segments) -> Bool {
  (set.sole_member() is some(literal) and @literals.has(literal))
    or every span in set.spans() { @edges.has(span.start) and @edges.has(span.end) }
}

pub fn Marks.new(sets: [Segments]) -> Marks {
  claim every set in sets { result.outline(set) }

  var literals = Set<Segment>(), edges = Set<Segment>()
  for at, set in sets {
    invariant every done in sets[..at] {
      (done.sole_member() is some(literal) and literals.has(literal))
        or every span in done.spans() { edges.has(span.start) and edges.has(span.end) }
    }

    if set.sole_member() is some(literal) {
      literals.add(literal)
    } else {
      edges.extend(set.spans().map(span => span.start))
      edges.extend(set.spans().map(span => span.end))
    }
  }

  Marks { literals, edges: edges.keys().sorted() }
}

pub fn Marks.separate(self, one: Segment, other: Segment) -> Bool {
  claim every set: Segments {
    if @outline(set) and set.contains(one) != set.contains(other) { result }
  }

  if one == other { return false }
  @literals.has(one)
    or @literals.has(other)
    or @edges.partition_point(edge => edge <= one) != @edges.partition_point(edge => edge <= other)
}
