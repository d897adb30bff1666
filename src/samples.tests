// Random files of rules, for the tests that hold the program against the model.
import random
import ./limits { Limits }
import ./model { Router }

pub data Sample {
  text: Text,
  limits: Limits,
  router: Router,
  segments: List<Text>,   // one or more of each kind that the rules can tell apart
  addresses: List<Text>,  // one of each kind that the rules match, and some that they don't
}

pub fn for_each_sample(check: fn(Sample)) {
  for seed in 0..2000 {
    check(crowded_sample(seed))
    check(layered_sample(seed))
  }
}

// Checks that each of the sample's addresses ends where it did, and in the same way.
pub fn expect_same_destinations(sample: Sample, edited: Router) {
  for address in sample.addresses {
    (before, after) = (sample.router.visit(address), edited.visit(address))
    expect after.fate == before.fate and after.last == before.last
  }
}

// A file, and the same file after a few edits. Both have the addresses that matter to either.
pub data Edit { was: Sample, now: Sample }

pub fn for_each_edit(check: fn(Edit)) {
  for seed in 0..1500 {
    check(edit_of(crowded_sample(seed), crowded_sample(seed + 2000), seed))
    if seed < 500 {
      check(edit_of(layered_sample(seed), layered_sample(seed + 2000), seed))
    }
  }
}

// Deletes, moves and retargets rules, brings in the donor's, moves pages and changes a set.
fn edit_of(sample: Sample, donor: Sample, seed: Int) -> Edit {
  var rng = random.new(seed), lines = model.spelled(sample.text).lines().map(line => Text(line))
  patterns = (sample.router.patterns() + donor.router.patterns()).map(pattern => pattern.text)
  for _ in 0..rng.between(1, 4) {
    at = rng.below(lines.size)
    line = Text(lines[at].cut('#').0.trim())
    if not line.starts_with("/") {
      lines[at] = line.replace(`"example" | 12`, `"serve" | 12`)
      continue
    }

    pattern = line.trim_suffix(" serve").cut_text(" -> ").0
    aim = pick(edit rng, patterns)
    match rng.below(6) {
      0 => lines[at] = ""
      1 => lines.insert(rng.below(lines.size), replace(edit lines[at], ""))
      2 => lines[at] = "{pattern} -> {random_target(edit rng, pattern, aim)}"
      3 => lines.insert(at, "{aim} -> {random_target(edit rng, aim, pick(edit rng, patterns))}")
      4 => lines.insert(at, "{aim} serve")
      else => {
        pieces = pattern.split('/').map(piece => {
          if piece.starts_with("\{") { piece[..2] + "}" } else { Text(piece) }
        })

        lines[at] = "{pattern} -> /new{pieces.join("/")}"
        lines.push("/new{pattern} serve")
      }
    }
  }

  text = respelled(edit rng, lines.join("\n"))
  router = Router(text)
  both = Router {
    ..router,
    rules: router.rules + sample.router.rules + literal_rules(sample.text + "\n" + text),
  }

  segments = Set.of(sample.segments + words + ["new", "other", "01", "0", "4"]).keys()
  addresses = both.addresses(router.patterns() + sample.router.patterns(), segments)
  was = Sample { ..sample, segments, addresses }
  Edit { was, now: Sample { ..was, text, router } }
}

// An address can coincide with a target, so a target's literals are kinds of their own.
fn literal_rules(text: Str) -> List<model.Rule> {
  targets = text.lines().filter_map(line => line.cut('#').0.trim().cut_text(" -> ").1)
  pieces =
    targets.flat_map(target => target.split('/').filter(piece => not piece.starts_with("\{")))
  Router(pieces.map(piece => "/{piece} serve\n").join("")).rules
}

// Short rules over a few segments, which often hide each other or go in circles.
fn crowded_sample(seed: Int) -> Sample {
  text = random_rules(seed).join("\n") + "\n"
  limits = Limits { depth: [1, 2, 3, 20][seed % 4], long: 2, families: 1000 }
  Sample {
    text,
    limits,
    router: Router(text),
    segments: crowded_segments,
    addresses: all_addresses(),
  }
}

const literals: List<Text> = ["a", "b", "1", "2", "3"]
const crowded_segments: List<Text> = literals + ["other", "01"]

const sets: List<Text> = [
  "",
  "",
  ": word",
  ": number",
  `: "a" | "b"`,
  ": 1..2",
  `: "b" | 2..3`,
  `: any except "a" | 3`,
]

fn all_addresses() -> List<Text> {
  ones = crowded_segments.map(segment => "/{segment}")
  ones + ones.flat_map(first => ones.map(second => first + second) + ["{first}/"])
}

fn random_rules(seed: Int) -> List<Text> {
  var rng = random.new(seed)
  List.filled_by(rng.between(2, 10), _ => random_rule(edit rng))
}

fn random_rule(edit rng: random.Rng) -> Text {
  var pattern = "", parts = copy literals
  for name in ["x", "y"].first_items(1 + rng.below(2)) {
    if rng.chance(0.4) {
      pattern.add("/{pick(edit rng, literals)}")
    } else {
      pattern.add("/\{{name}{pick(edit rng, sets)}}")
      parts.grow_by(3, "\{{name}}")
    }
  }

  if pattern.count("/") == 1 and rng.chance(0.1) { pattern.add("/") }
  if rng.chance(0.35) { return "{pattern} serve" }
  second = if rng.chance(0.1) {
    "/"
  } else if rng.chance(0.5) {
    "/{pick(edit rng, parts)}"
  } else {
    ""
  }

  "{pattern} -> /{pick(edit rng, parts)}{second}"
}

// Rules that use all of the notation. Most redirect to an earlier layer of the site, as a redesign
// would, so long chains are common.
fn layered_sample(seed: Int) -> Sample {
  var rng = random.new(seed)
  patterns = List.filled_by(rng.between(3, 10), _ => random_pattern(edit rng))
  var lines = List<Text>()
  for at, pattern in patterns {
    if at == 0 or rng.chance(0.1) {
      lines.push("{pattern} serve")
    } else {
      aim = if rng.chance(0.15) { rng.below(patterns.size) } else { max(at - 1 - rng.below(2), 0) }
      lines.push("{pattern} -> {random_target(edit rng, pattern, patterns[aim])}")
    }
  }

  rng.shuffle(edit lines)
  for _ in 0..rng.below(3) { add_exceptions(edit rng, edit lines) }

  tidy = with_trimmings(edit rng, lines)
  limits = Limits {
    depth: [1, 2, 3, 4, 20, 20][rng.below(6)],
    long: [2, 2, 3, 4][rng.below(4)],
    families: [1, 2, 3, 3, 1000][rng.below(5)],
  }

  segments = shuffled_segments(edit rng)
  text = respelled(edit rng, tidy)
  router = Router(text)
  Sample {
    text,
    limits,
    router,
    segments,
    addresses: router.addresses(router.patterns(), segments),
  }
}

// The program's own examples are called "example", "example-2" and so on.
const words: List<Text> = ["a", "é%2F", "example", "example-2", "serve", "1", "07", "12", "2004"]
const definitions: List<Text> = [`set few = "a" | "example" | 12`, "set most = any except few | 1"]

const wide_sets: List<Text> = [
  "any",
  "word",
  "number",
  "year",
  "few",
  "most",
  "01..12",
  "0..120",
  "9..10",
  "year except 2004",
  `"a" | "é%2F"`,
  `"example-2" | 07 | 1`,
  `word except "example"`,
  `few | number except 01..09`,
]

// Between them, these have a member of every kind that `words` and `wide_sets` can tell apart.
fn shuffled_segments(edit rng: random.Rng) -> List<Text> {
  var segments = words + ["other", "example-3", "9".repeat(19), "9".repeat(18), "007", "00"]
  segments.extend(["0", "8", "9", "10", "11", "13", "120", "121", "01", "09"])
  segments.extend(["1899", "1900", "2099", "2100"])
  rng.shuffle(edit segments)
  segments
}

fn random_pattern(edit rng: random.Rng) -> Text {
  var pattern = ""
  for name in ["x", "y", "z"].first_items([1, 2, 2, 3, 3][rng.below(5)]) {
    if rng.chance(if name == "x" { 0.7 } else { 0.2 }) {
      pattern.add("/{pick(edit rng, words)}")
    } else if rng.chance(0.6) {
      pattern.add("/\{{name}}")
    } else {
      pattern.add("/\{{name}: {pick(edit rng, wide_sets)}}")
    }
  }

  if pattern.count("/") < 3 and rng.chance(0.1) { pattern + "/" } else { pattern }
}

// Returns a target that has the literal segments of `aim`, and so is likely to match it.
fn random_target(edit rng: random.Rng, pattern: Str, aim: Str) -> Text {
  captures = ["x", "y", "z"].filter(name => pattern.contains("\{{name}")).map(name => "\{{name}}")
  var target = ""
  for piece in aim[1..].split('/') {
    if not piece.starts_with("\{") {
      target.add("/{piece}")
    } else if captures.is_empty() or rng.chance(0.15) {
      target.add("/{pick(edit rng, words)}")
    } else {
      target.add("/{pick(edit rng, captures)}")
    }
  }

  target
}

// Puts special cases of one rule above it, which split up the families that are sent there.
fn add_exceptions(edit rng: random.Rng, edit lines: List<Text>) {
  at = rng.below(lines.size)
  general = copy lines[at]
  name = pick(edit rng, ["x", "y", "z"])
  (before, some(rest)) = general.cut_text("\{{name}") else return
  (_, some(after)) = rest.cut('}') else return
  for _ in 0..rng.between(2, 5) {
    word = pick(edit rng, words)
    lines.insert(at, before + word + after.replace("\{{name}}", word))
  }
}

// Adds the sets' definitions, comments, indents and blank lines, so that no rule's line follows
// from its position.
fn with_trimmings(edit rng: random.Rng, take lines: List<Text>) -> Text {
  var at = 0
  for definition in definitions {
    at = rng.between(at, lines.size)
    lines.insert(at, definition)
    at = min(at + 1, lines.size)
  }

  newline = if rng.chance(0.2) { "\r\n" } else { "\n" }
  var text = ""
  for line in lines {
    if rng.chance(0.2) { text.add(pick(edit rng, ["", "  ", "# /a -> /b"]) + newline) }
    if rng.chance(0.1) { text.add("\t") }
    text.add(line)
    if rng.chance(0.1) { text.add("  # /b serve") }
    text.add(newline)
  }

  text
}

// Writes the segments of a file or a pattern in other ways that count as the same. It escapes some
// of their characters, and draws the case of every hex digit.
pub fn respelled(edit rng: random.Rng, text: Str) -> Text {
  var output = "", is_in_segment = false, hex_digits_left = 0
  for char in text.chars {
    plain = "{char}"
    if hex_digits_left > 0 {
      output.add(in_any_case(edit rng, plain))
      hex_digits_left -= 1
    } else if char == '%' {
      output.add(plain)
      hex_digits_left = 2
    } else if char is '/' | '"' | '{' | '}' or char.is_space() {
      output.add(plain)
      is_in_segment = char is '/' | '"'
    } else if is_in_segment and rng.chance(0.25) {
      for byte in plain.bytes { output.add(in_any_case(edit rng, "%{Int(byte).hex(2)}")) }
    } else {
      output.add(plain)
    }
  }

  output
}

fn in_any_case(edit rng: random.Rng, text: Str) -> Text {
  text.char_list()
    .map(char => if rng.chance(0.5) { "{char}".lower_ascii() } else { "{char}".upper_ascii() })
    .join("")
}

fn pick(edit rng: random.Rng, choices: [Text]) -> Text { choices[rng.below(choices.size)] }
