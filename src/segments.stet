// Sets of path segments, such as "any word but these two" or "the years from 1998 to 2004".

// A segment is a number here, so that even a huge set is a few spans. The vocabulary module
// translates to and from text.
pub type Segment = Int

// The segments from `start` up to, but not including, `end`.
pub data Span { start: Segment, end: Segment } where start < end

// A set is never empty, so it always has an example. An operation that could leave nothing returns
// an optional.
pub data Segments { spans: List<Span> } where spans.size > 0

pub fn Segments.between(start: Segment, end: Segment) -> Segments {
  require start < end

  Segments { spans: [Span { start, end }] }
}

pub fn Segments.only(segment: Segment) -> Segments {
  claim every other: Segment { result.contains(other) == (other == segment) }

  Segments.between(segment, segment + 1)
}

fn Segments.of(take spans: List<Span>) -> Segments? {
  if spans.is_empty() { none } else { Segments { spans } }
}

spec fn covers(spans: [Span], segment: Int) -> Bool {
  any span in spans { span.start <= segment < span.end }
}

// The claims' version of `has`, since a claim's numbers can be of any size.
pub spec fn Segments.contains(self, segment: Int) -> Bool { covers(@spans, segment) }

pub fn Segments.has(self, segment: Segment) -> Bool {
  claim result == @contains(segment)

  @spans.any(span => span.start <= segment < span.end)
}

pub fn Segments.first(self) -> Segment {
  claim @contains(result)

  @spans[0].start
}

// Returns the first member that isn't to be avoided, or just the first if they all are.
pub fn Segments.first_except(self, avoid: [Segment]) -> Segment {
  claim @contains(result)

  if avoid.is_empty() { return @first() }
  others = @without(union(avoid.map(segment => Segments.only(segment)))) else return @first()
  others.first()
}

// Returns the set's one member, or none if it has more.
pub fn Segments.sole_member(self) -> Segment? {
  claim if result is some(member) {
    every other: Segment { @contains(other) == (other == member) }
  }

  [span] = @spans else return none
  if span.end - 1 == span.start { span.start } else { none }
}

pub fn Segments.overlaps(self, other: Segments) -> Bool {
  claim if not result {
    every segment: Segment { not (@contains(segment) and other.contains(segment)) }
  }

  @spans.any(ours => other.spans.any(theirs => ours.start < theirs.end and theirs.start < ours.end))
}

pub fn Segments.intersection(self, other: Segments) -> Segments? {
  claim every segment: Segment {
    (result is some(shared) and shared.contains(segment))
      == (@contains(segment) and other.contains(segment))
  }

  var spans = List<Span>()
  for span in @spans { spans.append(inside(other.spans, span)) }

  Segments.of(spans)
}

pub fn Segments.without(self, other: Segments) -> Segments? {
  claim every segment: Segment {
    (result is some(rest) and rest.contains(segment))
      == (@contains(segment) and not other.contains(segment))
  }

  var spans = copy @spans
  for gap in other.spans { spans = outside(spans, gap) }

  Segments.of(spans)
}

// Returns the parts of the spans that lie inside the window.
fn inside(spans: [Span], window: Span) -> List<Span> {
  claim every segment: Segment {
    covers(result, segment) == (covers(spans, segment) and window.start <= segment < window.end)
  }

  var parts = List<Span>()
  for span in spans {
    start = max(span.start, window.start)
    end = min(span.end, window.end)
    if start < end { parts.push(Span { start, end }) }
  }

  parts
}

// Returns the parts of the spans that lie outside the gap.
fn outside(spans: [Span], gap: Span) -> List<Span> {
  claim every segment: Segment {
    covers(result, segment) == (covers(spans, segment) and not gap.start <= segment < gap.end)
  }

  var parts = List<Span>()
  for span in spans {
    if span.start < gap.start { parts.push(Span { ..span, end: min(span.end, gap.start) }) }
    if gap.end < span.end { parts.push(Span { ..span, start: max(span.start, gap.end) }) }
  }

  parts
}

// Returns the members of all the sets, as spans that are in order and don't touch. Intersections
// and differences keep that form, so two sets with the same members are `==`.
pub fn union(sets: [Segments]) -> Segments {
  require sets.size > 0
  claim every segment: Segment {
    result.contains(segment) == any set in sets { set.contains(segment) }
  }

  sorted = sets.flat_map(set => set.spans).sorted_by(each => each.start)
  var spans = List<Span>()
  for at, span in sorted {
    invariant every segment: Segment { covers(spans, segment) == covers(sorted[..at], segment) }
    invariant if spans.last() is some(last) {
      every later in sorted[at..] { last.start <= later.start }
    }

    if edit spans.last() is some(last) and span.start <= last.end {
      last.end = max(last.end, span.end)
    } else {
      spans.push(span)
    }
  }

  Segments { spans }
}
