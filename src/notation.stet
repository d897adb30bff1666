// Reads the notation for sets, patterns and targets.
import scan
import unicode
import ./families { Family, Form, Term }
import ./segments { Segment, Segments }
import ./vocabulary { Vocabulary, all_numbers, all_words, anything, number_range }

// The words and the named sets that a file has used so far.
pub type Notation { pub readonly vocabulary: Vocabulary, pub readonly sets: Map<Text, Segments> }

// A family, and the name of each slot that's a capture.
pub data Pattern { family: Family, names: List<Text?> }

pub data Mistake { message: Text }

const digits = ascii_set("0123456789")
const name_bytes = ascii_set_where(c => c is 'a'..='z' | 'A'..='Z' | '0'..='9' | '_' | '-')

// The notation is made of characters that a URL's path can't hold, so nothing needs escaping. A
// `*` is refused too, since whoever writes one expects a wildcard.
const reserved = ascii_set(" \"#*/<>?\\\{|}")

pub fn Notation.new(take vocabulary: Vocabulary = Vocabulary.new()) -> Notation {
  years = number_range("1900", "2099") else panic("the years are a valid range")
  sets = Map<Text, Segments>.of_pairs([
    ("any", anything),
    ("word", all_words),
    ("number", all_numbers),
    ("year", years),
  ])

  Notation { vocabulary, sets }
}

// Returns the notation that means the same in this file and in one that was read with its
// vocabulary.
pub fn Notation.shared_with(self, later: Notation) -> Notation {
  var sets = copy @sets
  sets.retain((name, members) => later.sets.get(name) == members)
  Notation { vocabulary: later.vocabulary, sets }
}

// Reads a definition such as `section = "news" | "sport"`.
pub fn Notation.define_set(edit self, text: Str) {
  (before, some(members)) = text.cut('=') else fail mistake("expected `set NAME = MEMBERS`")
  name = read_name(before)
  if @sets.has(name) { fail mistake("there's already a set called `{name}`") }
  @sets[name] = @read_set(members)
}

// Reads a pattern such as `/news/{when: year}/{slug}`.
pub fn Notation.read_pattern(edit self, text: Str) -> Pattern {
  var slots = List<Segments>(), names = List<Text?>()
  for piece in split_path(text) {
    capture = between_braces(piece) else {
      slots.push(Segments.only(@read_literal(piece)))
      names.push(none)
      continue
    }

    (before, members) = capture.cut(':')
    name = read_name(before)
    if names.has(name) { fail mistake("`{name}` is captured twice") }
    slots.push(if members is some(set) { @read_set(set) } else { anything })
    names.push(name)
  }

  Pattern { family: Family { slots }, names }
}

// Reads a target such as `/stories/{slug}`, which may use the pattern's captures.
pub fn Notation.read_target(edit self, text: Str, pattern: Pattern) -> Form {
  var target = Form()
  for piece in split_path(text) {
    if between_braces(piece) is some(capture) {
      name = read_name(capture)
      at = pattern.names.find(name) else fail mistake("the pattern doesn't capture `{name}`")
      target.push(:slot(at))
    } else {
      target.push(:fixed(@read_literal(piece)))
    }
  }

  target
}

// Reads a set such as `year except 2001 | 2008..2010`.
fn Notation.read_set(edit self, text: Str) -> Segments {
  var input = scan.new(text)
  var set = @read_choices(edit input)
  if input.eat_keyword("except", name_bytes) {
    set = set.without(@read_choices(edit input)) else fail mistake("`except` leaves nothing")
  }

  if input.skip_to_token() is not none {
    fail mistake("didn't expect `{text[input.offset()..].trim()}` after a set")
  }

  set
}

fn Notation.read_choices(edit self, edit input: scan.Scanner) -> Segments {
  var choices: List<Segments> = [@read_choice(edit input)]
  while input.eat_token("|") { choices.push(@read_choice(edit input)) }
  segments.union(choices)
}

fn Notation.read_choice(edit self, edit input: scan.Scanner) -> Segments {
  if input.eat_token("\"") {
    word = input.eat_until('"')
    if not input.eat("\"") { fail mistake("a quote isn't closed") }
    if word.is_empty() { fail mistake("there's nothing between the quotes") }
    return Segments.only(@read_literal(word))
  }

  low = input.eat_word(digits)
  if not low.is_empty() {
    high = if input.eat_token("..") { input.eat_word(digits) } else { low }
    return number_range(low, high) else fail mistake(
      "expected a rising range such as 1..12 or 01..12, of up to {vocabulary.max_digits} digits"
    )
  }

  name = input.eat_word(name_bytes)
  if name.is_empty() {
    fail mistake("expected a set's name, a number or a word in quotes")
  }

  @sets.get(name) else fail mistake("there's no set called `{name}`, and a word needs quotes")
}

fn Notation.read_literal(edit self, text: Str) -> Segment {
  spelling = one_spelling(text) else fail mistake(
    "a `%` needs two hex digits after it, so write a percent sign in `{text}` as `%25`"
  )

  if spelling == "." or spelling == ".." {
    fail mistake("a browser never sends `{spelling}` as a segment")
  }

  // This comes before the check of its characters, so that `:path*` gets the advice too.
  if is_placeholder(spelling) {
    fail mistake(
      "`{text}` looks like another server's placeholder, and here a capture is written as `\{name}`"
    )
  }

  if text.find_in(reserved) is some(at) {
    fail mistake("a segment can't contain `{Char(text[at])}`, as `{text}` does")
  }

  for char in text.chars {
    if char.is_unsafe_to_print() { fail mistake("a segment can't contain a control character") }
    if is_unseen(char) {
      fail mistake("a segment can't contain {code_point(char)}, which is a space or is invisible")
    }
  }

  if spelling.ends_with(";") {
    fail mistake("a segment can't end with `;`, so remove it from `{text}` or write it as `%3B`")
  }

  @vocabulary.learn(spelling)
}

// True of `:slug` and `$1`, which are how other servers write a capture.
fn is_placeholder(spelling: Str) -> Bool {
  if spelling.strip_prefix(":")?.get(0) is some(first) { return first.is_letter() }
  spelling.starts_with("$") and spelling.size > 1 and spelling.skip(1, digits) == spelling.size
}

// Returns the spelling by which a segment is compared and printed, or none if an escape is broken.
fn one_spelling(text: Str) -> Text? {
  claim if result is some(spelling) and not text.has('/') { not spelling.has('/') }

  var spelling = "", rest = text
  while rest.find('%') is some(at) {
    spelling.add(rest[..at])
    rest = rest[at..]

    // One character can take several escapes.
    var escaped = List<u8>()
    while rest.starts_with("%") {
      escaped.push(u8(try (try rest.slice(1, 3)).parse_digits(16)))
      rest = rest[3..]
    }

    spelling.add(spell_escaped(escaped))
  }

  spelling + rest
}

fn spell_escaped(bytes: [u8]) -> Text {
  claim not result.has('/')

  var spelling = "", at = 0
  while at < bytes.size {
    if bytes.decode_char(at) is some((char, size)) and needs_no_escape(char) {
      spelling.push_char(char)
      at += size
    } else {
      spelling.add("%{Int(bytes[at]).hex(2).upper_ascii()}")
      at += 1
    }
  }

  spelling
}

// True if the character is the same as its escape, and a segment may hold it plainly.
fn needs_no_escape(char: Char) -> Bool {
  char is 'a'..='z' | 'A'..='Z' | '0'..='9' | '-' | '.' | '_' | '~'
    or (char.utf8_size() > 1 and not char.is_unsafe_to_print() and not is_unseen(char))
}

// Such a character would make two different segments look alike. Joiners and variation selectors
// are let through, since some scripts and emoji are spelled with them.
fn is_unseen(char: Char) -> Bool {
  is_joiner = char is '\u{200c}' | '\u{200d}'
  is_selector = char is '\u{180b}'..='\u{180d}' | '\u{180f}' | '\u{fe00}'..='\u{fe0f}'
    | '\u{e0100}'..='\u{e01ef}'
  char.is_space() or (unicode.is_default_ignorable(char) and not is_joiner and not is_selector)
}

fn read_name(text: Str) -> Text {
  name = text.trim()
  is_name =
    name.get(0) is some(first) and first.is_letter() and name.skip(0, name_bytes) == name.size
  if not is_name or name == "except" { fail mistake("`{name}` can't be a name") }
  name
}

// Returns a path's pieces. The last is empty if the path ends with a slash.
fn split_path(text: Str) -> List<Str> {
  rest = text.trim().strip_prefix("/") else fail mistake("a path has to start with `/`")
  if text.contains("//") { fail mistake("a path can't contain `//`") }
  rest.split('/').list()
}

fn between_braces(piece: Str) -> Str? { (try piece.strip_prefix("\{")).strip_suffix("}") }

// Names a character that can't be shown.
pub fn code_point(char: Char) -> Text { "U+{Int(char).hex(4).upper_ascii()}" }

pub fn mistake(take message: Text) -> Mistake { Mistake { message } }
