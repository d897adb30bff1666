// Translates between the text of a segment and the number that stands for it.
//
// From lowest to highest, the numbers stand for:
// - words that no rule names. They come first so that examples prefer them.
// - words that the rules name, in the order that they were met
// - runs of digits, from the shortest to the longest, so that "7" and "07" are different
// - the empty segment after a final slash, which no capture matches
import ./segments { Segment, Segments }

pub const max_digits = 18  // Any more wouldn't fit in a Segment.

const first_unnamed: Segment = -(1 << 56)
const first_number: Segment = 1 << 56
const after_slash: Segment = first_of_width(max_digits + 1)

pub const anything = Segments.between(first_unnamed, after_slash)
pub const all_words = Segments.between(first_unnamed, first_number)
pub const all_numbers = Segments.between(first_number, after_slash)

pub type Vocabulary { words: List<Text> = [], segments: Map<Text, Segment> = Map() }

pub fn Vocabulary.new() -> Vocabulary { Vocabulary {} }

// Returns the segment for this text, and remembers the text if it's a new word.
pub fn Vocabulary.learn(edit self, text: Str) -> Segment {
  if text.is_empty() { return after_slash }
  if number_value(text) is some(value) { return first_of_width(text.size) + value }
  if @segments.get(text) is some(known) { return known }

  @segments[text] = @words.size
  @words.push(text)
  @words.size - 1
}

pub fn Vocabulary.spell(self, segment: Segment) -> Text {
  if segment < 0 { return @unnamed_word(segment - first_unnamed) }
  if segment < first_number { return @words[segment] }
  if segment == after_slash { return "" }

  width = width_of(segment)
  (segment - first_of_width(width)).zero_pad(width)
}

// Counts through "example", "example-2" and so on, leaving out any that a rule names.
fn Vocabulary.unnamed_word(self, position: Int) -> Text {
  var to_skip = position, attempt = 1
  loop {
    word = if attempt == 1 { "example" } else { "example-{attempt}" }
    if not @segments.has(word) {
      if to_skip == 0 { return word }
      to_skip -= 1
    }

    attempt += 1
  }
}

// True if the set has all words but a few, and false if it has only a few.
pub fn has_unnamed_words(set: Segments) -> Bool { set.has(first_unnamed) }

pub fn has_longest_number(set: Segments) -> Bool { set.has(after_slash - 1) }

// Returns the numbers from `low` to `high`. Ends of one width give numbers of that width, as in
// 01..12. Otherwise the numbers have no leading zeros, as in 1..12, and nor may the ends.
pub fn number_range(low: Str, high: Str) -> Segments? {
  from = try number_value(low)
  to = try number_value(high)
  is_padded = [low, high].any(end => end.size > 1 and end.starts_with("0"))
  if from > to or (is_padded and low.size != high.size) { return none }

  var parts = List<Segments>()
  for width in low.size..=high.size {
    smallest = if width == low.size { from } else { Int(10).pow(width - 1) }
    largest = min(to, Int(10).pow(width) - 1)
    zero = first_of_width(width)
    parts.push(Segments.between(zero + smallest, zero + largest + 1))
  }

  segments.union(parts)
}

// Returns the first and last of each run of numbers in the set that have one width.
pub fn number_runs(set: Segments) -> List<(Segment, Segment)> {
  numbers = set.intersection(all_numbers) else return []
  var runs = List<(Segment, Segment)>()
  for span in numbers.spans {
    for width in width_of(span.start)..=width_of(span.end - 1) {
      runs.push(
        (max(span.start, first_of_width(width)), min(span.end, first_of_width(width + 1)) - 1)
      )
    }
  }

  runs
}

fn number_value(text: Str) -> Int? {
  if text.size > max_digits { none } else { text.parse_digits(10) }
}

// Returns the segment that's this many zeros. It comes after all the shorter runs of digits.
fn first_of_width(width: Int) -> Segment {
  var segment = first_number
  for shorter in 1..width { segment += Int(10).pow(shorter) }
  segment
}

fn width_of(number: Segment) -> Int {
  var width = 1
  while first_of_width(width + 1) <= number { width += 1 }
  width
}
