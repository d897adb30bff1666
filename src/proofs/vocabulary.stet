// Why each segment has one spelling, and each spelling one segment.
part of vocabulary

proof fn number_is_in_its_width(text: [u8]) {
  require is_number(text)
  claim zeros(text.size) + value_of_digits(text, 10) < zeros(text.size + 1) <= after_slash
}

proof fn same_value_same_digits(text: [u8], other: [u8]) {
  require every byte in text { '0' <= byte <= '9' }, every byte in other { '0' <= byte <= '9' }
  require text.size == other.size, value_of_digits(text, 10) == value_of_digits(other, 10)
  claim text == other

  if text.size > 0 {
    same_value_same_digits(text[..text.size - 1], other[..text.size - 1])
  }
}

proof fn numbers_differ(text: [u8], other: [u8]) {
  require is_number(text), is_number(other)
  claim (text == other)
    == (zeros(text.size) + value_of_digits(text, 10)
      == zeros(other.size) + value_of_digits(other, 10))

  number_is_in_its_width(text)
  if text.size == other.size and value_of_digits(text, 10) == value_of_digits(other, 10) {
    same_value_same_digits(text, other)
  }
}
