// Translates between the text of a segment and the number that stands for it.
//
// From lowest to highest, the numbers stand for:
// - words that no rule names. They come first so that examples prefer them.
// - words that the rules name, in the order that they were met
// - runs of digits, from the shortest to the longest, so that "7" and "07" are different
// - the empty segment after a final slash, which no capture matches
import ./segments { Segment, Segments }

part proofs/vocabulary

pub const max_digits = 18  // Any more wouldn't fit in a Segment.

const first_unnamed: Segment = -(1 << 56)
const first_number: Segment = 1 << 56
const after_slash: Segment = first_of_width(max_digits + 1)

pub const anything = Segments.between(first_unnamed, after_slash)
pub const all_words = Segments.between(first_unnamed, first_number)
pub const all_numbers = Segments.between(first_number, after_slash)

pub type Vocabulary { words: List<Text> = [], segments: Map<Text, Segment> = Map() }
  claim every at, word in @words { is_word(word) and @segments.get(word) == at }
  claim every word, at in @segments { 0 <= at < @words.size and @words[at] == word }

pub spec fn is_number(text: [u8]) -> Bool {
  1 <= text.size <= max_digits and every byte in text { '0' <= byte <= '9' }
}

spec fn is_word(text: [u8]) -> Bool { text.size > 0 and not is_number(text) and not text.has('/') }

// The segment that's this many zeros.
pub spec fn zeros(width: Int) -> Int {
  claim result >= first_number

  if width <= 1 { first_number } else { zeros(width - 1) + Int(10).power(width - 1) }
}

pub spec fn stand_in(attempt: Int) -> [u8] {
  if attempt == 1 { "example".bytes } else { "example-".bytes + signed_decimal(attempt) }
}

pub spec fn Vocabulary.is_named(self, text: [u8]) -> Bool {
  any word in @words { word.bytes == text }
}

// Counts the stand-ins before this one that no rule names.
pub spec fn Vocabulary.free_before(self, attempt: Int) -> Int {
  if attempt <= 1 { return 0 }
  @free_before(attempt - 1) + if @is_named(stand_in(attempt - 1)) { 0 } else { 1 }
}

// True if the text is read as the segment. The words that no rule names are all alike to the rules,
// so only the stand-ins that examples use are given a number.
pub spec fn Vocabulary.means(self, text: [u8], segment: Int) -> Bool {
  if text.size == 0 {
    segment == after_slash
  } else if is_number(text) {
    segment == zeros(text.size) + value_of_digits(text, 10)
  } else if @is_named(text) {
    0 <= segment < @words.size and @words[segment].bytes == text
  } else {
    segment < 0 and any attempt: Int {
      attempt >= 1
        and text == stand_in(attempt)
        and segment == first_unnamed + @free_before(attempt)
    }
  }
}

// No text is read in two ways, and no two texts are read alike.
pub proof fn is_one_to_one(
  vocabulary: Vocabulary,
  text: [u8],
  segment: Int,
  other_text: [u8],
  other: Int,
) {
  require vocabulary.means(text, segment), vocabulary.means(other_text, other)
  claim (text == other_text) == (segment == other)

  if is_number(text) { number_is_in_its_width(text) }
  if is_number(other_text) { number_is_in_its_width(other_text) }
  if is_number(text) and is_number(other_text) { numbers_differ(text, other_text) }
}

pub fn Vocabulary.new() -> Vocabulary { Vocabulary {} }

// Returns the segment for this text, and remembers the text if it's a new word.
pub fn Vocabulary.learn(edit self, text: Str) -> Segment {
  proved require not text.has('/')
  claim result >= 0 and @means(text, result)
  claim every known: Text {
    every segment: Segment {
      if segment >= 0 and (old self).means(known, segment) { @means(known, segment) }
    }
  }

  if text.is_empty() { return after_slash }
  if number_value(text) is some(value) { return first_of_width(text.size) + value }
  if @segments.get(text) is some(known) { return known }

  @segments[text] = @words.size
  @words.push(text)
  @words.size - 1
}

pub fn Vocabulary.spell(self, segment: Segment) -> Text {
  claim @means(result, segment) and not result.has('/')

  if segment < 0 { return @unnamed_word(segment - first_unnamed) }
  if segment < first_number { return @words[segment] }
  if segment == after_slash { return "" }

  width = width_of(segment)
  (segment - first_of_width(width)).zero_pad(width)
}

// Counts through "example", "example-2" and so on, leaving out any that a rule names.
fn Vocabulary.unnamed_word(self, position: Int) -> Text {
  claim is_word(result) and not @is_named(result)
  claim any attempt: Int {
    attempt >= 1 and result == stand_in(attempt) and position == @free_before(attempt)
  }

  var to_skip = position, attempt = 1
  loop {
    invariant attempt >= 1 and to_skip == position - @free_before(attempt)

    word = if attempt == 1 { "example" } else { "example-{attempt}" }
    if not @segments.has(word) {
      if to_skip == 0 { return word }
      to_skip -= 1
    }

    attempt += 1
  }
}

// True if the set has all words but a few, and false if it has only a few.
pub fn has_unnamed_words(set: Segments) -> Bool { set.has(first_unnamed) }

pub fn has_longest_number(set: Segments) -> Bool { set.has(after_slash - 1) }

// Returns the numbers from `low` to `high`. Ends of one width give numbers of that width, as in
// 01..12. Otherwise the numbers have no leading zeros, as in 1..12, and nor may the ends.
pub fn number_range(low: Str, high: Str) -> Segments? {
  from = try number_value(low)
  to = try number_value(high)
  is_padded = [low, high].any(end => end.size > 1 and end.starts_with("0"))
  if from > to or (is_padded and low.size != high.size) { return none }

  var parts = List<Segments>()
  for width in low.size..=high.size {
    smallest = if width == low.size { from } else { Int(10).pow(width - 1) }
    largest = min(to, Int(10).pow(width) - 1)
    zero = first_of_width(width)
    parts.push(Segments.between(zero + smallest, zero + largest + 1))
  }

  segments.union(parts)
}

// Returns the first and last of each run of numbers in the set, as `number_range` would read them.
// A run goes on from 9 to 10, from 99 to 100 and so on, unless it begins with a leading zero.
pub fn number_runs(set: Segments) -> List<(Segment, Segment)> {
  numbers = set.intersection(all_numbers) else return []
  var runs = List<(Segment, Segment)>()
  var last_unpadded: Size? = none  // Runs such as 05 can come between it and the rest of it.
  for span in numbers.spans() {
    for width in width_of(span.start)..=width_of(span.end - 1) {
      zero = first_of_width(width)
      first = max(span.start, zero)
      last = min(span.end, first_of_width(width + 1)) - 1
      first_unpadded = if width == 1 { zero } else { zero + Int(10).pow(width - 1) }
      if first == first_unpadded and last_unpadded is some(at) and runs[at].1 == zero - 1 {
        runs[at].1 = last
      } else {
        if first >= first_unpadded { last_unpadded = runs.size }
        runs.push((first, last))
      }
    }
  }

  runs
}

fn number_value(text: Str) -> Int? {
  claim (result is not none) == is_number(text)
  claim if result is some(value) { value == value_of_digits(text, 10) }

  prove if is_number(text) { value_of_digits(text, 10) < after_slash }
  if text.size > max_digits { none } else { text.parse_digits(10) }
}

// Returns the segment that's this many zeros. It comes after all the shorter runs of digits.
fn first_of_width(width: Int) -> Segment {
  claim result == zeros(width)

  var segment = first_number
  for shorter in 1..width { segment += Int(10).pow(shorter) }

  segment
}

fn width_of(number: Segment) -> Int {
  require first_number <= number < after_slash
  claim 1 <= result <= max_digits and zeros(result) <= number < zeros(result + 1)

  var width = 1
  while first_of_width(width + 1) <= number { width += 1 }

  width
}
