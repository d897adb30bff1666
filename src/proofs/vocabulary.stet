// Why each segment has one spelling, and each spelling one segment.
part of vocabulary

proof fn zeros_end_at_slash() {
  claim zeros(max_digits + 1) == after_slash by { unfold zeros(max_digits + 1) 20 }
}

proof fn zeros_rise(width: Int, wider: Int) {
  require 1 <= width <= wider
  claim zeros(width) <= zeros(wider)
}

proof fn digits_are_below_power(text: [u8]) {
  require every byte in text { '0' <= byte <= '9' }
  claim value_of_digits(text, 10) < Int(10).power(text.size)

  if text.size > 0 { digits_are_below_power(text[..text.size - 1]) }
}

proof fn number_is_in_its_width(text: [u8]) {
  require is_number(text)
  claim zeros(text.size) + value_of_digits(text, 10) < zeros(text.size + 1) <= after_slash

  digits_are_below_power(text)
  zeros_rise(text.size + 1, max_digits + 1)
  zeros_end_at_slash()
}

proof fn same_value_same_digits(text: [u8], other: [u8]) {
  require every byte in text { '0' <= byte <= '9' }, every byte in other { '0' <= byte <= '9' }
  require text.size == other.size, value_of_digits(text, 10) == value_of_digits(other, 10)
  claim text == other

  if text.size > 0 {
    same_value_same_digits(text[..text.size - 1], other[..text.size - 1])
  }
}

proof fn numbers_differ(text: [u8], other: [u8]) {
  require is_number(text), is_number(other)
  claim (text == other)
    == (zeros(text.size) + value_of_digits(text, 10)
      == zeros(other.size) + value_of_digits(other, 10))

  number_is_in_its_width(text)
  number_is_in_its_width(other)
  if text.size < other.size {
    zeros_rise(text.size + 1, other.size)
  } else if text.size > other.size {
    zeros_rise(other.size + 1, text.size)
  } else if value_of_digits(text, 10) == value_of_digits(other, 10) {
    same_value_same_digits(text, other)
  }
}

proof fn decimal_fits(value: Int, width: Int) {
  require width >= 1, 0 <= value < Int(10).power(width)
  claim decimal(value).size <= width

  if value >= 10 { decimal_fits(value / 10, width - 1) }
}

proof fn padded_number_is_read_back(value: Int, width: Int) {
  require 1 <= width <= max_digits, 0 <= value < zeros(width + 1) - zeros(width)
  claim zero_padded(value, width).size == width and is_number(zero_padded(value, width))
  claim value_of_digits(zero_padded(value, width), 10) == value

  zeros_rise(width + 1, max_digits + 1)
  zeros_end_at_slash()
  decimal_fits(value, width)
  number_reads_back(value, width)
}

proof fn stand_in_is_word(attempt: Int) {
  require attempt >= 1
  claim is_word(stand_in(attempt))

  prove stand_in(attempt)[0] == 'e'
}

proof fn stand_ins_differ(first: Int, second: Int) {
  claim (stand_in(first) == stand_in(second)) == (first == second)

  distinct_ints_print_differently(first, second)
  if first != 1 { prove stand_in(first)[8..] == signed_decimal(first) }
  if second != 1 { prove stand_in(second)[8..] == signed_decimal(second) }
}

proof fn free_stand_in_counts(vocabulary: Vocabulary, attempt: Int, later: Int) {
  require 1 <= attempt < later, not vocabulary.is_named(stand_in(attempt))
  claim vocabulary.free_before(attempt) < vocabulary.free_before(later)

  if attempt + 1 < later { free_stand_in_counts(vocabulary, attempt, later - 1) }
}

proof fn free_stand_ins_differ(vocabulary: Vocabulary) {
  claim every first: Int {
    every second: Int {
      if first >= 1
          and second >= 1
          and not vocabulary.is_named(stand_in(first))
          and not vocabulary.is_named(stand_in(second)) {
        (stand_in(first) == stand_in(second))
          == (vocabulary.free_before(first) == vocabulary.free_before(second))
      }
    }
  } by {
    stand_ins_differ(first, second)
    if first < second { free_stand_in_counts(vocabulary, first, second) }
    if second < first { free_stand_in_counts(vocabulary, second, first) }
  }
}
