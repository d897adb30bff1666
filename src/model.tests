// A slow and obvious router that works on text, one address at a time. It shares no code with the
// program. It reads files with one rule on each line, whose sets use no names of their own.
import random

pub type Answer = page(line: Int) | moved(line: Int, to: Text) | missing

pub fn ask(rules: [Str], address: Str) -> Answer {
  for index, rule in rules {
    (pattern, target) = rule.trim_suffix(" serve").cut_text(" -> ")
    captured = captures(pattern, address) else continue
    template = target else return :page(index + 1)
    var to = Text(template)
    for name, value in captured { to = to.replace("\{{name}}", value) }
    return :moved(index + 1, to)
  }

  :missing
}

// Returns what the pattern captures, if it matches the address.
pub fn captures(pattern: Str, address: Str) -> Map<Text, Text>? {
  pieces = pattern.split('/').list()
  segments = address.split('/').list()
  if pieces.size != segments.size { return none }

  var captured = Map<Text, Text>()
  for at, piece in pieces {
    if piece.starts_with("\{") {
      (name, set) = piece[1..piece.size - 1].cut_text(": ")
      (included, excluded) = (set else "any").cut_text(" except ")
      if segments[at].is_empty() or not is_listed(included, segments[at]) { return none }
      if excluded is some(list) and is_listed(list, segments[at]) { return none }
      captured[name] = segments[at]
    } else if piece != segments[at] {
      return none
    }
  }

  captured
}

// The generated ranges have one digit at each end.
fn is_listed(choices: Str, segment: Str) -> Bool {
  is_number = segment.bytes.all(byte => byte.is_digit())
  choices.split_text(" | ").any(choice => match choice.cut_text("..") {
    ("any", _) => true
    ("word", _) => not is_number
    ("number", _) => is_number
    (low, some(high)) => segment.size == 1 and low <= segment <= high
    (one, none) => one.trim_chars("\"") == segment
  })
}

pub type Fate = page | missing | loop

// `lines` has the line of each redirect. A visit stops when an address comes up for a second time.
pub data Visit { lines: List<Int>, last: Text, fate: Fate }

pub fn visit(rules: [Str], start: Str) -> Visit {
  var lines = List<Int>(), seen = Set<Text>(), last = Text(start)
  while not seen.has(last) {
    seen.add(last)
    match ask(rules, last) {
      :page(_) => return Visit { lines, last, fate: :page }
      :missing => return Visit { lines, last, fate: :missing }
      :moved(line, to) => {
        lines.push(line)
        last = to
      }
    }
  }

  Visit { lines, last, fate: :loop }
}

const literals: List<Text> = ["a", "b", "1", "2", "3"]

const sets: List<Text> = [
  "",
  "",
  ": word",
  ": number",
  `: "a" | "b"`,
  ": 1..2",
  `: "b" | 2..3`,
  `: any except "a" | 3`,
]

// Returns an address of each kind that the generated rules can tell apart.
pub fn all_addresses() -> List<Text> {
  segments = literals + ["other", "01"]
  ones = segments.map(segment => "/{segment}")
  ones + ones.flat_map(first => ones.map(second => first + second) + ["{first}/"])
}

pub fn random_rules(seed: Int) -> List<Text> {
  var rng = random.new(seed)
  List.filled_by(rng.between(2, 10), _ => random_rule(edit rng))
}

fn random_rule(edit rng: random.Rng) -> Text {
  var pattern = "", parts = copy literals
  for name in ["x", "y"].first_items(1 + rng.below(2)) {
    if rng.chance(0.4) {
      pattern.add("/{pick(edit rng, literals)}")
    } else {
      pattern.add("/\{{name}{pick(edit rng, sets)}}")
      parts.grow_by(3, "\{{name}}")
    }
  }

  if pattern.count("/") == 1 and rng.chance(0.1) { pattern.add("/") }
  if rng.chance(0.35) { return "{pattern} serve" }
  second = if rng.chance(0.1) {
    "/"
  } else if rng.chance(0.5) {
    "/{pick(edit rng, parts)}"
  } else {
    ""
  }

  "{pattern} -> /{pick(edit rng, parts)}{second}"
}

fn pick(edit rng: random.Rng, choices: [Text]) -> Text { choices[rng.below(choices.size)] }
