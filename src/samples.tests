// Random files of rules, for the tests that hold the program against the model.
import random
import ./limits { Limits }
import ./model { Router }

// `addresses` has one of each kind that the file's rules can tell apart.
pub data Sample { text: Text, limits: Limits, router: Router, addresses: List<Text> }

pub fn for_each_sample(check: fn(Sample)) {
  for seed in 0..2000 {
    text = random_rules(seed).join("\n") + "\n"
    limits = Limits { depth: [1, 2, 3, 20][seed % 4], long: 2, families: 1000 }
    check(Sample { text, limits, router: Router(text), addresses: all_addresses() })
  }
}

const literals: List<Text> = ["a", "b", "1", "2", "3"]

const sets: List<Text> = [
  "",
  "",
  ": word",
  ": number",
  `: "a" | "b"`,
  ": 1..2",
  `: "b" | 2..3`,
  `: any except "a" | 3`,
]

fn all_addresses() -> List<Text> {
  segments = literals + ["other", "01"]
  ones = segments.map(segment => "/{segment}")
  ones + ones.flat_map(first => ones.map(second => first + second) + ["{first}/"])
}

fn random_rules(seed: Int) -> List<Text> {
  var rng = random.new(seed)
  List.filled_by(rng.between(2, 10), _ => random_rule(edit rng))
}

fn random_rule(edit rng: random.Rng) -> Text {
  var pattern = "", parts = copy literals
  for name in ["x", "y"].first_items(1 + rng.below(2)) {
    if rng.chance(0.4) {
      pattern.add("/{pick(edit rng, literals)}")
    } else {
      pattern.add("/\{{name}{pick(edit rng, sets)}}")
      parts.grow_by(3, "\{{name}}")
    }
  }

  if pattern.count("/") == 1 and rng.chance(0.1) { pattern.add("/") }
  if rng.chance(0.35) { return "{pattern} serve" }
  second = if rng.chance(0.1) {
    "/"
  } else if rng.chance(0.5) {
    "/{pick(edit rng, parts)}"
  } else {
    ""
  }

  "{pattern} -> /{pick(edit rng, parts)}{second}"
}

fn pick(edit rng: random.Rng, choices: [Text]) -> Text { choices[rng.below(choices.size)] }
