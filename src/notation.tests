import ./model

// True if the address, which is read as a pattern with no captures, is in the pattern's family.
fn matches(pattern: Str, address: Str) -> Bool {
  var notation = Notation.new()
  notation.define_set(`section = "news" | "sport"`)
  family = notation.read_pattern(pattern).family
  wanted = notation.read_pattern(address).family
  wanted.intersection(family) is not none
}

test "a pattern matches whole segments, and the case of letters matters" {
  expect matches("/", "/") and not matches(`/{page}`, "/")
  expect matches(`/news/{slug}`, "/news/café") and not matches(`/news/{slug}`, "/News/a")
  expect not matches(`/news/{slug}`, "/news/a/b") and not matches("/news", "/news/")
}

test "an escape is its character only if that's a letter, a digit, `-._~` or beyond ASCII" {
  expect matches("/café", "/caf%c3%A9") and matches(`/{y: year}`, "/%32004")
  expect matches("/a%2fb", "/a%2Fb") and not matches("/a/b", "/a%2Fb")
  expect not matches("/a+b", "/a%2Bb") and not matches("/é", each("/%E9", "/e\u{301}", "/É"))
  expect not matches("/%2541", each("/%41", "/A"))
}

test "a capture matches the members of its set" {
  expect matches(`/{s: section}`, "/sport") and not matches(`/{s: section}`, "/section")
  expect matches(`/{y: year}`, "/2099") and not matches(`/{y: year}`, "/2100")
  expect matches(`/{m: 01..12}`, "/07") and not matches(`/{m: 01..12}`, "/7")
  expect matches(`/{w: word | 7}`, "/7") and not matches(`/{w: word | 7}`, "/8")
  expect matches(`/{n: number}`, "/007") and matches(`/{n: "007"}`, "/007")
  expect matches(`/{s:any except section|"a:b"}`, "/art")
  expect not matches(`/{s:any except section|"a:b"}`, "/a:b")
}

test "a target names the pattern's captures" {
  var notation = Notation.new()
  pattern = notation.read_pattern(`/a/{x}/{y}`)
  expect notation.read_target(`/{y}/a/{x}`, pattern) == [:slot(2), :fixed(0), :slot(1)]
  expect notation.read_target(`/{z}`, pattern) fails mistake("the pattern doesn't capture `z`")
}

fn mistake_in(pattern: Str) -> Text? {
  var notation = Notation.new()
  _ = notation.read_pattern(pattern) catch e { return e.message }
  none
}

expect mistake_in("news") == "a path has to start with `/`"
expect mistake_in("/a//b") == "a path can't contain `//`"
expect mistake_in("/old/*") == "a segment can't contain `*`, as `*` does"
expect mistake_in(`/{id}.html`) == "a segment can't contain `\{`, as `\{id}.html` does"
expect mistake_in("/a/../b") == "a browser never sends `..` as a segment"
expect mistake_in("/a/%2e%2E/b") == "a browser never sends `..` as a segment"
expect mistake_in(each("/:path*", "/:id?", "/$" + "1".repeat(30)))?.contains(`{name}`) == true
expect mistake_in("/a:b/$5-off/%3Aslug/%241/:1/:é/$") is none
expect mistake_in("/a\u{1b}") == "a segment can't contain a control character"
expect mistake_in(`/{x}/{x}`) == "`x` is captured twice"
expect mistake_in(`/{}`) == "`` can't be a name"
expect mistake_in(`/{x: news}`) == "there's no set called `news`, and a word needs quotes"
expect mistake_in(`/{x: year |}`) == "expected a set's name, a number or a word in quotes"
expect mistake_in(`/{x: "news}`) == "a quote isn't closed"
expect mistake_in(`/{x: ""}`) == "there's nothing between the quotes"
expect mistake_in(`/{x: year word}`) == "didn't expect `word` after a set"
expect mistake_in(`/{x: year except number}`) == "`except` leaves nothing"

expect mistake_in(`/{x: 9..1}`)
  == "expected a rising range such as 1..12 or 01..12, of up to 18 digits"

// Returns how a segment is printed, or none if it's refused. That has to be the same wherever it's
// written, and has to read back as the same segment.
fn printed_as(edit notation: Notation, text: Str) -> Text? {
  segment = read_everywhere(edit notation, text) else return none
  spelling = notation.vocabulary.spell(segment)
  expect read_everywhere(edit notation, spelling) == segment
  spelling
}

fn read_everywhere(edit notation: Notation, text: Str) -> Segment? {
  literal: Segment? = notation.read_pattern("/{text}").family.slots[0].sole_member() catch _ {
    none
  }

  member: Segment? = notation.read_pattern("/\{x: \"{text}\"}").family.slots[0]
      .sole_member() catch _ {
    none
  }

  target: Form? = notation.read_target("/{text}", notation.read_pattern("/")) catch _ { none }
  expect member == literal and target == literal.map(segment => Form.filled(1, :fixed(segment)))
  literal
}

// Joined together, these make whole and broken escapes, placeholders, slips and their near misses,
// and whole, cut off, overlong and stray UTF-8.
const scraps: List<Text> = [
  "a", "4", "1", ".", "+", "é", ":", "$", "%", "%4", "%25", "%41", "%31", "%2e", "%2b", "%2F",
  "%3a", "%24", "%c3", "%C2", "%c0", "%A9", "%a0", "%Ad", "%e9", "%eF%Bb%bF", "%ED%A0", "%F0%9f%93",
  ";", "%3b",
]

test "a segment is refused or printed as the model says, however it's spelled" {
  var notation = Notation.new()
  for first in scraps {
    for second in scraps + [""] {
      for third in scraps + [""] {
        text = first + second + third
        expect printed_as(edit notation, text) == model.segment(text)
      }
    }
  }
}

test "each character's escape is that character, or else stays apart from it in upper case" {
  set_time_limit(120s)
  var notation = Notation.new()
  for code in 0..=0x10ffff {
    char = Char.of(u32(code)) else continue
    plain = "a{char}b"
    escaped = "a" + "{char}".bytes.map(byte => "%{Int(byte).hex(2)}").join("") + "b"
    is_same = code > 127 or char is 'a'..='z' | 'A'..='Z' | '0'..='9' | '-' | '.' | '_' | '~'
    is_plain = is_same and mistake_in("/{plain}") is none
    expect printed_as(edit notation, escaped)
      == if is_plain { plain } else { "a{escaped[1..escaped.size - 1].upper_ascii()}b" }
  }
}
