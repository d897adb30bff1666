// Sets of path segments, such as "any word but these two" or "the years from 1998 to 2004".

// A segment is a number here, so that even a huge set is a few spans. The vocabulary module
// translates to and from text.
pub type Segment = Int

// The segments from `start` up to, but not including, `end`.
pub data Span { start: Segment, end: Segment } where start < end

// A set is never empty, so it always has an example. An operation that could leave nothing returns
// an optional.
pub type Segments { store: Store }
  claim is_in_order(@spans())
  claim if @store is :many(spans) { spans.size > 1 }

// Families are copied far more often than they're changed, so copying a set never allocates.
type Store = one([Span; 1]) | many(Frozen<List<Span>>)

pub fn Segments.spans(self) -> [Span] {
  match @store {
    :one(spans) => spans[..]
    :many(spans) => spans[..]
  }
}

// True if the spans rise and don't touch. So they can be searched, and two sets with the same
// members are `==`.
pub spec fn is_in_order(spans: [Span]) -> Bool {
  every later in 0..spans.size {
    every earlier in 0..later { spans[earlier].end < spans[later].start }
  }
}

pub fn Segments.between(start: Segment, end: Segment) -> Segments {
  require start < end

  Segments { store: :one([Span { start, end }]) }
}

pub fn Segments.only(segment: Segment) -> Segments {
  claim every other: Segment { result.contains(other) == (other == segment) }

  Segments.between(segment, segment + 1)
}

fn Segments.of(take spans: List<Span>) -> Segments? {
  proved require is_in_order(spans)
  claim match result {
    some(set) => set.spans() == old spans
    none => (old spans).is_empty()
  }

  match spans {
    [] => none
    [span] => Segments { store: :one([span]) }
    else => Segments { store: :many(Frozen.of(spans)) }
  }
}

spec fn covers(spans: [Span], segment: Int) -> Bool {
  any span in spans { span.start <= segment < span.end }
}

// The claims' version of `has`, since a claim's numbers can be of any size.
pub spec fn Segments.contains(self, segment: Int) -> Bool { covers(@spans(), segment) }

pub fn Segments.has(self, segment: Segment) -> Bool {
  claim result == @contains(segment)

  @spans().get(count_below(@spans(), segment)) is some(span) and span.start <= segment
}

pub fn Segments.first(self) -> Segment {
  claim @contains(result)

  @spans()[0].start
}

pub fn Segments.members(self) -> List<Segment> {
  claim every segment: Segment { result.has(segment) == @contains(segment) }

  var members = List<Segment>()
  for at, span in @spans() {
    for member in span.start..span.end {
      invariant every segment: Segment {
        members.has(segment) == (covers(@spans()[..at], segment) or span.start <= segment < member)
      }

      members.push(member)
    }
  }

  members
}

// Returns the first member that isn't to be avoided, or just the first if they all are.
pub fn Segments.first_except(self, avoid: [Segment]) -> Segment {
  claim @contains(result)

  if avoid.is_empty() { return @first() }
  others = @without(union(avoid.map(segment => Segments.only(segment)))) else return @first()
  others.first()
}

// Returns the set's one member, or none if it has more.
pub fn Segments.sole_member(self) -> Segment? {
  claim if result is some(member) {
    every other: Segment { @contains(other) == (other == member) }
  }

  [span] = @spans() else return none
  if span.end - 1 == span.start { span.start } else { none }
}

pub fn Segments.overlaps(self, other: Segments) -> Bool {
  claim if not result {
    every segment: Segment { not (@contains(segment) and other.contains(segment)) }
  }

  if @store is :one([ours]) and other.store is :one([theirs]) {
    ours.start < theirs.end and theirs.start < ours.end
  } else if @spans().size <= other.spans().size {
    @spans().any(span => meets(other.spans(), span))
  } else {
    other.spans().any(span => meets(@spans(), span))
  }
}

// A quick test, which only says yes if the sets are the same, or one span has all the members.
pub fn Segments.is_plainly_in(self, other: Segments) -> Bool {
  claim if result {
    every segment: Segment {
      if @contains(segment) { other.contains(segment) }
    }
  }

  if @store is :one([span]) and other.store is :one([around]) {
    return around.start <= span.start and span.end <= around.end
  }

  (ours, theirs) = (@spans(), other.spans())
  if ours == theirs { return true }
  theirs.get(count_below(theirs, ours[0].start)) is some(span)
    and span.start <= ours[0].start
    and ours[ours.size - 1].end <= span.end
}

pub fn Segments.intersection(self, other: Segments) -> Segments? {
  claim every segment: Segment {
    (result is some(shared) and shared.contains(segment))
      == (@contains(segment) and other.contains(segment))
  }

  if @is_plainly_in(other) { return self }
  if other.is_plainly_in(self) { return other }
  Segments.of(inside(@spans(), other.spans()))
}

pub fn Segments.without(take self, other: Segments) -> Segments? {
  claim every segment: Segment {
    (result is some(rest) and rest.contains(segment))
      == ((old self).contains(segment) and not other.contains(segment))
  }

  // The spans below the other set stay where they are.
  var spans: List<Span> = match take @store {
    :one([span]) => [span]
    :many(shared) => shared.into_owned()
  }

  affected = spans.split_off(count_below(spans, other.first()))
  kept = inside(affected, gaps(other.spans()))
  prove every part in kept { covers(kept, part.start) and covers(affected, part.start) }
  spans.append(kept)

  Segments.of(spans)
}

// Counts the spans that are wholly below the segment.
fn count_below(spans: [Span], segment: Segment) -> Size {
  proved require is_in_order(spans)
  claim result <= spans.size
  claim every at, span in spans { (at < result) == (span.end <= segment) }

  // Words are numbered as they're met, so a set's next exception is usually in its last span.
  if spans.last() is some(last) and last.start <= segment < last.end { return spans.size - 1 }
  spans.partition_point(span => span.end <= segment)
}

fn meets(spans: [Span], window: Span) -> Bool {
  proved require is_in_order(spans)
  claim if not result {
    every span in spans { span.end <= window.start or window.end <= span.start }
  }

  spans.get(count_below(spans, window.start)) is some(span) and span.start < window.end
}

// Returns the parts of the spans that lie inside the windows. It goes through both lists together.
fn inside(spans: [Span], windows: [Span]) -> List<Span> {
  proved require is_in_order(spans), is_in_order(windows)
  claim is_in_order(result)
  claim every segment: Segment {
    covers(result, segment) == (covers(spans, segment) and covers(windows, segment))
  }

  var parts = List<Span>(), at = 0, next = 0
  while at < spans.size and next < windows.size {
    invariant every part in parts {
      (at > 0 and part.end <= spans[at - 1].end) or (next > 0 and part.end <= windows[next - 1].end)
    }

    invariant every segment: Segment {
      (covers(spans, segment) and covers(windows, segment))
        == (covers(parts, segment)
          or (covers(spans[at..], segment) and covers(windows[next..], segment)))
    }

    (span, window) = (spans[at], windows[next])
    if span.end <= window.start {
      at = skip_below(spans, at, window.start)
    } else if window.end <= span.start {
      next = skip_below(windows, next, span.start)
    } else {
      parts.push(Span { start: max(span.start, window.start), end: min(span.end, window.end) })
      if span.end <= window.end { at += 1 } else { next += 1 }
    }
  }

  parts
}

// Counts the spans below the segment, given one of them. That's often the last, which saves a
// search.
inline fn skip_below(spans: [Span], at: Size, segment: Segment) -> Size {
  proved require is_in_order(spans), at < spans.size, spans[at].end <= segment
  claim at < result <= spans.size and every span in spans[..result] { span.end <= segment }

  is_last = spans.get(at + 1) is not some(span) or segment < span.end
  if is_last { at + 1 } else { count_below(spans, segment) }
}

// Returns all that the spans leave out.
fn gaps(spans: [Span]) -> List<Span> {
  proved require is_in_order(spans)
  claim is_in_order(result)
  claim every segment: Segment {
    covers(result, segment) == (segment < Int.max_value() and not covers(spans, segment))
  }

  var found = List<Span>(), start = Int.min_value()
  for span in spans {
    if start < span.start { found.push(Span { start, end: span.start }) }
    start = span.end
  }

  if start < Int.max_value() { found.push(Span { start, end: Int.max_value() }) }
  found
}

// Returns the members of all the sets.
pub fn union(sets: [Segments]) -> Segments {
  require sets.size > 0
  claim every segment: Segment {
    result.contains(segment) == any set in sets { set.contains(segment) }
  }

  sorted = sets.flat_map(set => set.spans()).sorted_by(each => each.start)
  var spans = List<Span>()
  for at, span in sorted {
    invariant every segment: Segment { covers(spans, segment) == covers(sorted[..at], segment) }
    invariant if spans.last() is some(last) {
      every later in sorted[at..] { last.start <= later.start }
    }

    if edit spans.last() is some(last) and span.start <= last.end {
      last.end = max(last.end, span.end)
    } else {
      spans.push(span)
    }
  }

  Segments.of(spans) else panic("a set is never empty")
}
