// A slow and obvious router that works on text, one address at a time. It's written from README.md,
// and shares no code with the program. It expects a valid file, with its spaces as they're printed.

type Choice = anything | word | number | exactly(Text) | range(Text, Text) | named(Members)
data Members { included: List<Choice>, excluded: List<Choice> }
data Piece { name: Text?, members: Members }
pub data Pattern { text: Text, pieces: List<Piece> }
pub data Rule { line: Int, pattern: Pattern, target: Text? }
pub data Router { sets: Map<Text, Members>, rules: List<Rule> }

pub fn Router.new(text: Str) -> Router {
  lines = text.lines().map(line => spelled(line.cut('#').0.trim()))
  var router = Router { sets: Map(), rules: [] }
  for line in lines {
    if line.strip_prefix("set ")?.cut_text(" = ") is some((name, some(members))) {
      router.sets[name] = router.members(members)
    }
  }

  for index, line in lines {
    if not line.starts_with("/") { continue }
    (pattern, target) = line.trim_suffix(" serve").cut_text(" -> ")
    router.rules.push(Rule { line: index + 1, pattern: router.pattern(pattern), target })
  }

  router
}

// Of the characters that the tests escape, these are the ones that can't be written plainly.
const unseen = "\u{80}\u{a0}\u{ad}\u{feff}"

// Returns the text with each escape as it's printed.
pub fn spelled(text: Str) -> Text {
  (before, some(after)) = text.cut('%') else return text
  rest = "%{after}"
  for size in 1..=4 {
    if rest.bytes.slice(0, 3 * size)?.percent_decode()?.into_text() is some(char)
        and char.size == size
        and is_printed_plainly(char) {
      return before + char + spelled(rest[3 * size..])
    }
  }

  before + rest[..3].upper_ascii() + spelled(rest[3..])
}

fn is_printed_plainly(text: Str) -> Bool {
  [char] = text.char_list() else return false
  if text.size == 1 {
    text[0].is_letter() or text[0].is_digit() or "-._~".contains(text)
  } else {
    not unseen.contains("{char}")
  }
}

// Returns the segment as it's printed, or none if it's a mistake. It expects only characters that a
// segment may hold.
pub fn segment(text: Str) -> Text? {
  _ = try text.bytes.percent_decode()
  spelling = spelled(text)
  if text.ends_with(";") { return none }
  match spelling.char_list() {
    ['.'] | ['.', '.'] | [':', 'a'..='z' | 'A'..='Z', ..] => none
    ['$', _, ..] if spelling[1..].bytes.all(byte => byte.is_digit()) => none
    else => spelling
  }
}

// A set whose list has been cut short could hold any segment.
pub fn Router.pattern(self, text: Str) -> Pattern {
  pieces = text[1..].split('/').map(piece => {
    if piece.starts_with("\{") {
      (name, set) = piece[1..piece.size - 1].cut_text(": ")
      Piece { name, members: @members(if piece.contains("...") { "any" } else { set else "any" }) }
    } else {
      Piece { name: none, members: Members { included: [:exactly(piece)], excluded: [] } }
    }
  })

  Pattern { text, pieces }
}

fn Router.members(self, text: Str) -> Members {
  (included, excluded) = text.cut_text(" except ")
  Members { included: @choices(included), excluded: excluded.map(list => @choices(list)) else [] }
}

fn Router.choices(self, text: Str) -> List<Choice> {
  text.split_text(" | ").map(choice => match choice.cut_text("..") {
    ("any", _) => Choice.anything
    ("word", _) => :word
    ("number", _) => :number
    ("year", _) => :range("1900", "2099")
    (low, some(high)) => :range(low, high)
    (one, none) if one.starts_with("\"") or is_number(one) => :exactly(one.trim_chars("\""))
    (name, none) => :named(@sets[name])
  })
}

fn is_number(segment: Str) -> Bool {
  1 <= segment.size <= 18 and segment.bytes.all(byte => byte.is_digit())
}

fn Members.has(self, segment: Str) -> Bool {
  @included.any(choice => choice.has(segment)) and not @excluded.any(choice => choice.has(segment))
}

fn Choice.has(self, segment: Str) -> Bool {
  match self {
    :anything => not segment.is_empty()
    :word => not segment.is_empty() and not is_number(segment)
    :number => is_number(segment)
    :exactly(text) => segment == text
    :range(low, high) => is_number(segment)
      and (low.size, low[..]) <= (segment.size, segment)
      and (segment.size, segment) <= (high.size, high[..])
      and (low.size == high.size or segment.size == 1 or not segment.starts_with("0"))
    :named(members) => members.has(segment)
  }
}

// It expects a set with `any`, `word` or `number` to have just a few exceptions.
fn Members.size(self) -> Int {
  listed = @listed() else return 1_000_000
  min(Set.of(listed.filter(segment => @has(segment))).size, 1_000_000)
}

// Returns the segments to the left of `except`, or none if there are too many to list.
fn Members.listed(self) -> List<Text>? {
  var listed = List<Text>()
  for choice in @included {
    match choice {
      :anything | :word | :number => return none
      :exactly(text) => listed.push(text)
      :range(low, high) => for number in (try low.to_int())..=(try high.to_int()) {
        listed.push(number.zero_pad(low.size))
      }
      :named(members) => listed.append(try members.listed())
    }
  }

  listed
}

pub fn Pattern.width(self) -> Int {
  var width = 1
  for piece in @pieces { width *= piece.members.size() }

  width
}

// True if the widest family is first, and of two that tie, the one with more captures.
pub fn Router.is_widest_first(self, families: [Text]) -> Bool {
  families.map(family => (@pattern(family).width(), family.count("\{"))).reversed().is_sorted()
}

pub fn Pattern.matches(self, address: Str) -> Bool { @takes(address[1..].split('/').list()) }

fn Pattern.takes(self, segments: [Str]) -> Bool {
  segments.size == @pieces.size and every at, piece in @pieces { piece.members.has(segments[at]) }
}

pub type Answer = page(line: Int) | moved(line: Int, to: Text) | missing

pub fn Router.ask(self, address: Str) -> Answer {
  segments = address[1..].split('/').list()
  rule = @rules.first_where(each => each.pattern.takes(segments)) else return :missing
  var to = Text(rule.target else return :page(rule.line))
  for at, piece in rule.pattern.pieces {
    if piece.name is some(name) { to = to.replace("\{{name}}", segments[at]) }
  }

  :moved(rule.line, to)
}

// Returns the line of the rule that handles the address.
pub fn Router.first_line(self, address: Str) -> Int? {
  segments = address[1..].split('/').list()
  @rules.first_where(rule => rule.pattern.takes(segments))?.line
}

// Returns an address of each kind that the patterns match, and some that just miss, if the segments
// include every kind. A redirect can move a segment anywhere, so every piece of every rule counts.
pub fn Router.addresses(self, patterns: [Pattern], segments: [Text]) -> List<Text> {
  pieces = (@patterns() + patterns).flat_map(pattern => pattern.pieces)
  kinds = (segments + [""])
    .group_by(segment => pieces.map(piece => piece.members.has(segment)))
    .map((_, alike) => alike[0])

  Set.of(patterns.flat_map(pattern => pattern.addresses(kinds))).keys()
}

pub fn Router.patterns(self) -> List<Pattern> { @rules.map(rule => rule.pattern) }

fn Pattern.addresses(self, segments: [Text]) -> List<Text> {
  var members: List<Text> = [""], near_misses = List<Text>()
  for piece in @pieces {
    fitting = segments.filter(segment => piece.members.has(segment))
    near_misses = near_misses.map(start => "{start}/{fitting[0]}")
      + segments.filter(other => not fitting.has(other)).map(other => "{members[0]}/{other}")
    members = members.flat_map(start => fitting.map(segment => "{start}/{segment}"))
  }

  members + near_misses
}

pub type Fate = page | missing | loop

// `lines` has the line of each redirect. A visit stops when an address comes up for a second time.
// `circle` has the lines since that address first came up.
pub data Visit { lines: List<Int>, last: Text, fate: Fate, circle: List<Int> = [] }

pub fn Router.visit(self, start: Str) -> Visit {
  var lines = List<Int>(), seen = List<Text>(), last = Text(start)
  while not seen.has(last) {
    match @ask(last) {
      :page(_) => return Visit { lines, last, fate: :page }
      :missing => return Visit { lines, last, fate: :missing }
      :moved(line, to) => {
        lines.push(line)
        seen.push(replace(edit last, to))
      }
    }
  }

  circle = Set.of(lines[seen.find(last) else panic("it has been seen")..]).keys().sorted()
  Visit { lines, last, fate: :loop, circle }
}

// What has become of an address, in the words of `compare`. `page` is the address of its old page.
pub type Verdict = same | follows(page: Text) | changed(kind: Text)

pub fn verdict(was: Router, now: Router, depth: Int, address: Str) -> Verdict {
  (before, after) = (was.visit(address), now.visit(address))
  if before.lines.size > depth or after.lines.size > depth { return :changed("unresolved") }
  if was.first_line(address) is none and not after.lines.is_empty() and after.fate is not :page {
    return :changed("broken")
  }

  page = before.page() else return if after.page() is none { :same } else { :changed("gained") }

  onward = now.visit(page)
  is_redirected = not before.lines.is_empty()
  if onward.lines.size > depth { return :changed("unresolved") }
  if is_redirected and after.page() == onward.page() { return :follows(page) }
  if after.page() is none { return :changed("lost") }
  if is_redirected { return :changed("diverted") }
  if after.lines.is_empty() { :same } else { :changed("moved") }
}

fn Visit.page(self) -> Text? {
  if @fate is :page { @last } else { none }
}

test "the model reads sets, ranges and comments as README.md describes them" {
  router = Router("""
    # Months, and then days
    /\{x: late except 12}/ -> /\{x}  # a comment

    /\{x: 0..31} serve
    set month = 01..12
    set late = month except 01..06
    """)

  expect router.visit("/11/") == Visit { lines: [2], last: "/11", fate: :page }
  expect router.visit("/07/") == Visit { lines: [2], last: "/07", fate: :missing }
  expect router.first_line(each("/0", "/9", "/31")) == 4
  expect router.first_line(each("/12/", "/06/", "/7/", "/32", "/00", "/", "/1a")) is none
}

test "the model measures families as README.md describes them" {
  router = Router("set month = 01..12")
  expect router.pattern("/news/").width() == 1
  expect router.pattern(`/{y: year}/{m: month except 02 | 2}`).width() == 200 * 11
  expect router.pattern(`/{x: 8..11 | 09 | 9 | "a"}`).width() == 6
  expect router.pattern(`/{x}/{y: word except "a"}/{z: number}`).width() == Int(10).pow(18)
}

expect spelled("/%32004/%41%2fb%c2%a0%2541/caf%c3%A9%e9") == "/2004/A%2Fb%C2%A0%2541/café%E9"
expect segment(each("%2e%2E", "50%-off", ":slug", "$%31", "a;")) is none
expect segment(each("a:b", "$5-off", "%3Aslug", "$", ":", "a;b", "a%3B")) is not none
