import random
import ./helpers { routes_from_rule }
import ./samples { for_each_sample }
import ./site { read_site }
import ./widths { widest }

// Holds each rule's survey against the list of all its routes.
fn expect_plain_answers(text: Str, limits: Limits) {
  book = read_site(text).book
  for index in 0..book.rules.size {
    found = survey(book, index, limits)
    groups = routes_from_rule(book, index, limits.depth)
      .group_by(route => cause_of(route.chain, limits.long))
    expect found.has_harmless_route == groups.has(none)
    expect found.tallies.keys() == groups.filter_map((cause, _) => cause)
    for cause, tally in found.tallies {
      all = groups[cause]
      lengths = all.map(route => route.chain.hops.size)
      expect tally.widest() == widest(all, limits.families, route => route.chain.family)
      expect tally.left_out().to_int() == all.size - tally.widest().size
      expect tally.fewest_redirects == lengths.min() and tally.most_redirects == lengths.max()
    }
  }
}

test "a survey says just what listing every route would" {
  set_time_limit(120s)
  for_each_sample(sample => expect_plain_answers(sample.text, sample.limits))
}

// Runs of rules that each respell one segment make many twins. The other rules spoil some of them,
// by hiding addresses, singling out a new spelling, or leading to loops and dead ends.
fn site_with_twins(edit rng: random.Rng) -> Text {
  path = `/{a}/{b}/{c}`
  var lines: List<Text> = ["{path}/ -> {path}"]
  for capture in path[1..].split('/') {
    for digit in 1..=rng.between(2, 6) {
      lines.push("{path.replace(capture, "{digit}")} -> {path.replace(capture, "0{digit}")}")
    }
  }

  for _ in 0..rng.below(4) {
    digit = rng.between(1, 6)
    pattern = [
      `/N/{b: 1..2}/{c}/`,
      `/0N/{b}/{c}`,
      `/{b}/0N/{c: 1..N}`,
      `/{a: 01..0N}/{b}/{c}`,
      `/N/{b: word}/{c}`,
      `/N/{b}/{c}`,
    ][rng.below(6)]
    action = ["serve", "-> /gone", `-> /N/{b}/{c}`, `-> /x/{c}/{b}`, `-> /x/{b}/{b}`][rng.below(5)]
    lines.insert(rng.below(2) * rng.below(lines.size), "{pattern} {action}".replace("N", "{digit}"))
  }

  lines.push(if rng.chance(0.8) { "{path} serve" } else { `/{a: any except 04}/{b}/{c} serve` })
  lines.join("\n")
}

test "counting a twin's routes gives just what listing them would" {
  set_time_limit(120s)
  var rng = random.new(1)
  for _ in 0..500 {
    limits = Limits {
      depth: [3, 4, 20][rng.below(3)],
      long: 2 + rng.below(2),
      families: 1 + rng.below(3),
    }

    expect_plain_answers(site_with_twins(edit rng), limits)
  }
}
