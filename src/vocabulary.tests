test "any texts are spelled back as they were" (texts: List<Text>) {
  var vocabulary = Vocabulary.new()
  learned = texts.map(text => vocabulary.learn(text))
  expect learned.map(segment => vocabulary.spell(segment)) == texts
}

test "a number is 1 to 18 digits, and keeps its leading zeros" {
  var vocabulary = Vocabulary.new()
  for text in ["0", "7", "07", "99", "000", "0".repeat(18), "9".repeat(18)] {
    segment = vocabulary.learn(text)
    expect all_numbers.has(segment) and vocabulary.spell(segment) == text
  }

  for text in ["1".repeat(19), "-1", "+1", "1_0", "1.5"] {
    expect all_words.has(vocabulary.learn(text))
  }

  expect not anything.has(vocabulary.learn(""))
}

test "an example word is never one that a rule names" {
  var vocabulary = Vocabulary.new()
  _ = vocabulary.learn("example-2")
  expect vocabulary.spell(anything.first()) == "example"
  expect vocabulary.spell(anything.first() + 1) == "example-3"
}

fn runs_of(low: Str, high: Str) -> Text? {
  vocabulary = Vocabulary.new()
  number_runs(try number_range(low, high))
    .map(((first, last)) => "{vocabulary.spell(first)}-{vocabulary.spell(last)}")
    .join(" ")
}

expect runs_of("01", "12") == "01-12"
expect runs_of("0", "120") == "0-120"
expect runs_of("2004", "2004") == "2004-2004"
expect runs_of("12", "1") is none
expect runs_of("01", "120") is none
expect runs_of("1", "012") is none
expect runs_of("1", "") is none
expect number_runs(all_numbers).size == 18

test "stand-ins differ from each other, from the named words and from the numbers" {
  var vocabulary = Vocabulary.new()
  named = ["example", "example-3", "example-4", "7", "07", ""].map(text => vocabulary.learn(text))
  stand_ins = List.filled_by(4, at => anything.first() + at)
  expect Set.of((named + stand_ins).map(segment => vocabulary.spell(segment))).size == 10
}
