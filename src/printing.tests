import ./site { read_site }

// Reads a rule and writes it again.
fn rewritten(line: Str) -> Text {
  site = read_site("set section = \"news\" | \"sport\"\n{line}")
  rule_text(site.notation, site.book.rules[0], site.sources[0].names)
}

test "a rule that's written plainly comes back as it was" {
  line = each(
    "/ serve",
    `/a/{x}/ -> /{x}/007/{x}`,
    `/{s: section}/{y: year}/{n: number}/{w: word} serve`,
    `/{x: any except "a" | 01..12} serve`,
    `/{x: word | 2004 except "news"} serve`,
    `/{x: "a" | number except 5} serve`,
  )

  expect rewritten(line) == line
}

expect rewritten(`/{x:"sport"|"news"} serve`) == `/{x: section} serve`
expect rewritten(`/{x: year except 2005..2099} serve`) == `/{x: 1900..2004} serve`
expect rewritten(`/{x: section except "news"} -> /a/{x}`) == "/sport -> /a/sport"

table Choice | text: Str {
  a          | `"a"`
  b          | `"b"`
  words      | "word"
  numbers    | "number"
  everything | "any"
  months     | "01..12"
  small      | "5..150"
  longest    | "999999999999999999"
}

test "any set reads back as itself" (first: Choice, others: List<Choice>, excluded: List<Choice>) {
  var set = ([first] + others).map(choice => choice.text).join("|")
  if not excluded.is_empty() {
    set += " except " + excluded.map(choice => choice.text).join("|")
  }

  site = read_site("/\{x: {set}} serve") catch e {
    expect e.message == "`except` leaves nothing"
    return
  }

  written = rule_text(site.notation, site.book.rules[0], site.sources[0].names)
  expect read_site(written, site.notation.vocabulary).book.rules == site.book.rules
}

test "a description cuts a long list short" {
  site = read_site(`/{x: any except 1|3|5|7|9|11|13} serve`)
  expect pattern_text(site.notation, site.book.rules[0].pattern, site.sources[0].names, :brief)
    == `/{x: any except 1 | 3 | 5 | 7 | 9 | ...2 more}`
}
