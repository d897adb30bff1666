import ./helpers { routes_from_rule }
import ./samples { for_each_sample }
import ./site { read_site }

// Reads a rule and writes it again.
fn rewritten(line: Str) -> Text {
  site = read_site("set section = \"news\" | \"sport\"\n{line}")
  rule_text(site.notation, site.book.rules[0], site.sources[0].names)
}

test "a rule that's written plainly comes back as it was" {
  line = each(
    "/ serve",
    `/a/{x}/ -> /{x}/007/{x}`,
    `/{s: section}/{y: year}/{n: number}/{w: word} serve`,
    `/{x: any except "a" | 01..12} serve`,
    `/{x: word | 2004 except "news"} serve`,
    `/{x: "a" | number except 5} serve`,
  )

  expect rewritten(line) == line
}

expect rewritten(`/{x:"sport"|"news"} serve`) == `/{x: section} serve`
expect rewritten(`/{x: year except 2005..2099} serve`) == `/{x: 1900..2004} serve`
expect rewritten(`/{x: section except "news"} -> /a/{x}`) == "/sport -> /a/sport"

table Choice | text: Str {
  a          | `"a"`
  b          | `"b"`
  words      | "word"
  numbers    | "number"
  everything | "any"
  months     | "01..12"
  small      | "5..150"
  longest    | "999999999999999999"
}

test "any set reads back as itself" (first: Choice, others: List<Choice>, excluded: List<Choice>) {
  var set = ([first] + others).map(choice => choice.text).join("|")
  if not excluded.is_empty() {
    set += " except " + excluded.map(choice => choice.text).join("|")
  }

  site = read_site("/\{x: {set}} serve") catch e {
    expect e.message == "`except` leaves nothing"
    return
  }

  written = rule_text(site.notation, site.book.rules[0], site.sources[0].names)
  expect read_site(written, site.notation.vocabulary).book.rules == site.book.rules
}

test "a description cuts a long list short" {
  site = read_site(`/{x: any except 1|3|5|7|9|11|13} serve`)
  expect pattern_text(site.notation, site.book.rules[0].pattern, site.sources[0].names, :brief)
    == `/{x: any except 1 | 3 | 5 | 7 | 9 | ...2 more}`
}

// Returns a description of the set.
fn described(set: Str) -> Text {
  site = read_site("/\{x: {set}} serve")
  text = pattern_text(site.notation, site.book.rules[0].pattern, site.sources[0].names, :brief)
  text.trim_prefix("/\{x: ").trim_suffix("}")
}

expect described("9 | 10") == "9..10"
expect described("1..9 | 05 | 10..20") == "1..20 | 05"
expect described("01..99 | 100..200") == "01..99 | 100..200"

test "a range is described as it was written, however many digits its ends have" {
  ends = List
    .filled_by(17, at => Int(10).pow(at + 1))
    .flat_map(ten => { List.filled_by(3, at => ten - 1 + at) })

  for low in [0, 1] + ends {
    for high in (ends + [999_999_999_999_999_998]).filter(end => end > low) {
      for set in ["{low}..{high}", "any except {low}..{high}"] { expect described(set) == set }
    }
  }
}

data Range { low: Text, high: Text }

// These lie at and around the places where a number gets another digit.
const pieces: List<Text> = [
  "0", "1..8", "9", "00..04", "09", "10", "11..98", "99", "005", "099", "100", "101..999", "1000",
  "5000",
]

// Joins one pair at a time, for as long as there's one that can be joined.
fn joined(take ranges: List<Range>, can_join: fn(Range, Range) -> Bool) -> List<Range> {
  for at, first in ranges {
    next = ranges.find_where(second => can_join(first, second)) else continue
    var rest = copy ranges
    rest[at].high = ranges[next].high
    rest.remove(next)
    return joined(rest, can_join)
  }

  ranges
}

// Returns the members that a list of the pieces is to be written with.
fn members_for(chosen: [Text]) -> List<Text> {
  given = chosen.map(piece => {
    (low, high) = piece.cut_text("..")
    Range { low, high: high else low }
  })

  runs = joined(given, (first, second) => {
    first.high.size == second.low.size
      and second.low.to_int() == first.high.to_int().map(n => n + 1)
  })

  joined(runs, (first, second) => {
    first.high == "9".repeat(first.high.size)
      and second.low == "1" + "0".repeat(first.high.size)
      and (first.low == "0" or not first.low.starts_with("0"))
  }).map(range => if range.low == range.high { range.low } else { "{range.low}..{range.high}" })
}

test "ranges are joined just where the numbers run on, and then count as one member" {
  set_time_limit(120s)
  for mask in 1..(1 << pieces.size) {
    chosen = List
      .filled_by(pieces.size, at => at)
      .filter(at => ((mask >> at) & 1) == 1)
      .map(at => pieces[at])
    members = members_for(chosen)
    shown = if members.size <= 6 { members } else { members[..5] + ["...{members.size - 5} more"] }
    set = chosen.join(" | ")
    for start in ["", "number except "] {
      if (start + set).to_int() is not none { continue }  // One number is written as a literal.
      line = "/\{x: {start}{members.join(" | ")}} serve"
      expect described(start + set) == start + shown.join(" | ")
      expect rewritten("/\{x: {start}{set}} serve") == line
      expect read_site(line).book.rules == read_site("/\{x: {start}{set}} serve").book.rules
    }
  }
}

test "a family that isn't cut short reads back as itself" {
  set_time_limit(120s)
  for_each_sample(sample => {
    site = read_site(sample.text)
    var reader = copy site.notation
    for index, source in site.sources {
      for route in routes_from_rule(site.book, index, sample.limits.depth) {
        text = pattern_text(site.notation, route.chain.family, source.names, :brief)
        expect text.contains("...") or reader.read_pattern(text).family == route.chain.family
      }
    }
  })
}
