import random
import unicode
import ./samples { for_each_sample, respelled }

test "rules keep their order and their lines" {
  site = read_site("# Old pages\r\n/a/\{x} -> /\{x}  # since 2009\r\n\r\n\t/serve\tserve\r\n")
  expect site.book.rules.map(rule => rule.action) == [:redirect([:slot(1)]), :serve]
  expect site.sources == [Source { line: 2, names: [none, "x"] }, Source { line: 4, names: [none] }]
}

test "a set can be used above its definition" {
  expect read_site("/\{s: late} serve\nset late = 1..3").book.rules
    == read_site(`/{s: 1..3} serve`).book.rules
}

const no_rule = "expected `PATTERN serve`, `PATTERN -> TARGET` or `set NAME = MEMBERS`"

expect read_site("").book.rules.is_empty()
expect read_site("/a serve\n/serve") fails BadLine { line: 2, message: no_rule }
expect read_site("/a /b") fails BadLine { line: 1, message: no_rule }
expect read_site("/a ->") fails BadLine { line: 1, message: "a path has to start with `/`" }

expect read_site("/a -> /b#top") fails BadLine {
  line: 1,
  message: "a segment can't contain `#`, as `b#top` does",
}

expect read_site("set a") fails BadLine { line: 1, message: "expected `set NAME = MEMBERS`" }

expect read_site("\nset year = 1") fails BadLine {
  line: 2,
  message: "there's already a set called `year`",
}

test "a line reads as a rule only if it says just the same" {
  Site { notation, book, .. } = read_site("set few = 1..3\n/\{x: few} -> /a/\{x}")
  var reader = copy notation
  expect reads_as(edit reader, `  /{y: 1..3} -> /a/{y}  # why`, book.rules[0])
  wrong = each(`/{x: 1..4} -> /a/{x}`, `/{x: few} -> /b/{x}`, `/{x: few} -> /a/{y}`, "# /a", "")
  expect not reads_as(edit reader, wrong, book.rules[0])
}

// These are the characters at which Unicode says that a line has to be broken.
test "a rule that an editor shows on a line of its own is read, or else the file is refused" {
  set_time_limit(120s)
  ends = ["\n", "\r\n", "\r", "\u{b}", "\u{c}", "\u{85}", "\u{2028}", "\u{2029}"]
  var turn = 0
  for_each_sample(sample => {
    turn += 1
    lines = sample.text.lines()
    at = turn % lines.size
    end = ends[(turn / 2) % ends.size]
    site = read_site(lines[..at].join("\n") + end + lines[at..].join("\n")) catch e {
      expect not end.ends_with("\n") and e.line == max(at, 1)
      return
    }

    expect site.book.rules == read_site(sample.text).book.rules
  })
}

test "a capture that's written as on another server is refused, with how to write it here" {
  set_time_limit(120s)
  starts = [":", "$"]
  var rng = random.new(1), tried = 0
  for_each_sample(sample => {
    // A file's first capture is in a pattern, and its last is often in a target.
    text = sample.text
    open = (if rng.chance(0.5) { text.find('{') } else { text.find_last('{') }) else return
    (_, some(after)) = text[open..].cut('}') else panic("a brace isn't closed")
    start = starts[rng.below(2)]
    ends = if start == "$" { ["0", "1", "12"] } else { ["x", "Slug", "id.html"] }
    placeholder = start + respelled(edit rng, "/{ends[rng.below(3)]}")[1..]
    expect read_site(text[..open] + placeholder + after) fails BadLine { line, message }
      and line == text[..open].count("\n") + 1
      and message.contains("\{name}")
    tried += 1
  })

  expect tried > 3000
}

test "a `;` after any segment, or a `-` before any arrow, is refused unless it's in a comment" {
  set_time_limit(120s)
  var rng = random.new(1), refused = Map<Text, Int>()
  for_each_sample(sample => {
    lines = sample.text.lines()
    index = rng.below(lines.size)
    line = lines[index]
    for (at, slip) in slips_in(line) {
      var edited = lines.map(each => Text(each))
      edited[index].insert(at, slip)
      if line[..at].has('#') {
        expect read_site(edited.join("\n")).book.rules == read_site(sample.text).book.rules
      } else {
        expect read_site(edited.join("\n")) fails BadLine { line: number, .. }
          and number == index + 1
        refused.increment(slip)
      }
    }
  })

  expect refused[";"] > 3000 and refused["-"] > 1000
}

// Returns each place where a segment ends or an arrow starts, with the slip that could be there.
fn slips_in(line: Str) -> List<(Size, Text)> {
  var slips = List<(Size, Text)>()
  for at in 1..=line.size {
    (before, after) = (line.bytes[..at], line.bytes[at..])
    if after.starts_with("->") { slips.push((at, "-")) }
    ends_piece =
      after.is_empty() or ["/", " ->", " serve", "  #"].any(end => after.starts_with(end))
    ends_member = after.starts_with("\"") and before.count(byte => byte == '"') % 2 == 1
    if (before.has('/') and ends_piece) or ends_member { slips.push((at, ";")) }
  }

  slips
}

test "a pattern may end with a `-` that's apart from the arrow" {
  expect read_site(each("/a-\t->/a-", "/a%2D->/a-")).book.rules == read_site("/a->/a").book.rules
}

fn chars_with(property: Str) -> List<Char> {
  ranges = unicode.property_ranges(property) else panic("Unicode has this property")
  ranges.chunks(2).list().flat_map(range => {
    List
      .filled_by(range[1] - range[0] + 1, at => range[0] + at)
      .filter_map(code => Char.of(u32(code)))
  })
}

// Some scripts, and emoji, need the joiners and the variation selectors for their spelling.
test "a character that can't be seen never changes what a rule means, wherever it's put" {
  set_time_limit(120s)
  spelling = Set.of(chars_with("Join_Control") + chars_with("Variation_Selector"))
  unseen = (chars_with("White_Space") + chars_with("Default_Ignorable_Code_Point")).filter(
    char => not spelling.has(char)
  )

  text = "set s=\"a\"\n/b/\{x:s|\"c\"}->/d/\{x}/"
  plain = read_site(text)
  for char in unseen {
    for at in 0..=text.size {
      site = read_site("{text[..at]}{char}{text[at..]}", plain.notation.vocabulary) catch _ {
        continue
      }

      expect site.book.rules == plain.book.rules
    }
  }
}

test "a segment may be in any script, with the joiners and selectors that it's spelled with" {
  word = each("café", "新聞", "کتاب\u{200c}ها", "👩\u{200d}💻", "❤\u{fe0f}", "葛\u{e0100}")
  expect read_site("/{word} serve").book.rules.size == 1
}
