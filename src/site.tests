import ./samples { for_each_sample }

test "rules keep their order and their lines" {
  site = read_site("# Old pages\r\n/a/\{x} -> /\{x}  # since 2009\r\n\r\n\t/serve\tserve\r\n")
  expect site.rules.map(rule => rule.action) == [:redirect([:slot(1)]), :serve]
  expect site.sources == [Source { line: 2, names: [none, "x"] }, Source { line: 4, names: [none] }]
}

test "a set can be used above its definition" {
  expect read_site("/\{s: late} serve\nset late = 1..3").rules
    == read_site(`/{s: 1..3} serve`).rules
}

const no_rule = "expected `PATTERN serve`, `PATTERN -> TARGET` or `set NAME = MEMBERS`"

expect read_site("").rules.is_empty()
expect read_site("/a serve\n/serve") fails BadLine { line: 2, message: no_rule }
expect read_site("/a /b") fails BadLine { line: 1, message: no_rule }
expect read_site("/a ->") fails BadLine { line: 1, message: "a path has to start with `/`" }

expect read_site("/a -> /b#top") fails BadLine {
  line: 1,
  message: "a segment can't contain `#`, as `b#top` does",
}

expect read_site("set a") fails BadLine { line: 1, message: "expected `set NAME = MEMBERS`" }

expect read_site("\nset year = 1") fails BadLine {
  line: 2,
  message: "there's already a set called `year`",
}

test "a line reads as a rule only if it says just the same" {
  Site { notation, rules, .. } = read_site("set few = 1..3\n/\{x: few} -> /a/\{x}")
  var reader = copy notation
  expect reads_as(edit reader, `  /{y: 1..3} -> /a/{y}  # why`, rules[0])
  wrong = each(`/{x: 1..4} -> /a/{x}`, `/{x: few} -> /b/{x}`, `/{x: few} -> /a/{y}`, "# /a", "")
  expect not reads_as(edit reader, wrong, rules[0])
}

// These are the characters at which Unicode says that a line has to be broken.
test "a rule that an editor shows on a line of its own is read, or else the file is refused" {
  set_time_limit(120s)
  ends = ["\n", "\r\n", "\r", "\u{b}", "\u{c}", "\u{85}", "\u{2028}", "\u{2029}"]
  var turn = 0
  for_each_sample(sample => {
    turn += 1
    lines = sample.text.lines()
    at = turn % lines.size
    end = ends[(turn / 2) % ends.size]
    site = read_site(lines[..at].join("\n") + end + lines[at..].join("\n")) catch e {
      expect not end.ends_with("\n") and e.line == max(at, 1)
      return
    }

    expect site.rules == read_site(sample.text).rules
  })
}
