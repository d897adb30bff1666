// Reads a file of rules.
import ./notation { Mistake, Notation, code_point, mistake }
import ./routing { Action, Rule }
import ./rulebook { Rulebook }
import ./vocabulary { Vocabulary }

// Where a rule was written, and what it calls its captures. Lines count from 1.
pub data Source { line: Size, names: List<Text?> }

pub data Site { notation: Notation, book: Rulebook, sources: List<Source> }
  where sources.size == book.rules.size

pub data BadLine { line: Size, message: Text }

// A file can be read with the vocabulary of an earlier one, so that their words get the same
// segments.
pub fn read_site(text: Str, take vocabulary: Vocabulary = Vocabulary.new()) -> Site {
  var notation = Notation.new(vocabulary)
  lines = split_lines(text).map(line => without_comment(line))

  // Sets are read first, so that a shortcut can use any of them wherever it's put.
  for index, line in lines {
    if set_definition(line) is some(definition) {
      notation.define_set(definition) catch e { fail bad_line(index, e) }
    }
  }

  var rules = List<Rule>(), sources = List<Source>()
  for index, line in lines {
    if line.is_empty() or set_definition(line) is not none { continue }
    (rule, names) = read_rule(edit notation, line) catch e { fail bad_line(index, e) }
    rules.push(rule)
    sources.push(Source { line: index + 1, names })
  }

  Site { notation, book: Rulebook(rules), sources }
}

// True if a file that has this notation would read the line as the rule.
pub fn reads_as(edit notation: Notation, line: Str, rule: Rule) -> Bool {
  (written, _) = read_rule(edit notation, without_comment(line)) catch _ { return false }
  written == rule
}

// An editor may start a new line at other characters too. They're refused, or a comment would
// swallow the rules after them.
fn split_lines(text: Str) -> List<Str> {
  lines = text.lines()
  for index, line in lines {
    for char in line.trim().chars {
      if char is '\r' | '\u{b}' | '\u{c}' | '\u{85}' | '\u{2028}' | '\u{2029}' {
        fail bad_line(
          index,
          mistake("a line has to end with LF or CR LF, and not with {code_point(char)}"),
        )
      }
    }
  }

  lines
}

fn without_comment(line: Str) -> Str { split_comment(line).0.trim() }

// Returns what's before a line's comment, and the comment. A `#` inside a word doesn't start one,
// so that a target's fragment is refused and not silently dropped.
pub fn split_comment(line: Str) -> (Str, Str) {
  for at, byte in line.bytes {
    if byte == '#' and (at == 0 or line[at - 1].is_space()) { return (line[..at], line[at..]) }
  }

  (line, "")
}

fn set_definition(line: Str) -> Str? {
  if line.words().first() == "set" { line.strip_prefix("set") } else { none }
}

fn read_rule(edit notation: Notation, line: Str) -> (Rule, List<Text?>) {
  (pattern_text, target_text) = split_rule(line)
  pattern = notation.read_pattern(pattern_text)
  action: Action = match target_text {
    some(target) => :redirect(notation.read_target(target, pattern))
    none => :serve
  }

  // allow(slow-guard): this runs once for each rule, over a few segments.
  (Rule { pattern: pattern.family, action }, pattern.names)
}

// Returns a rule's pattern, and its target if it redirects.
fn split_rule(line: Str) -> (Str, Str?) {
  if line.cut_text("->") is (pattern, some(target)) {
    if pattern.ends_with("-") {
      fail mistake("the arrow is `->`, and needs a space before it if the pattern ends with `-`")
    }

    return (pattern, target)
  }

  if line.words().last() == "serve" { return (line.trim_suffix("serve"), none) }
  fail mistake("expected `PATTERN serve`, `PATTERN -> TARGET` or `set NAME = MEMBERS`")
}

fn bad_line(index: Size, cause: Mistake) -> BadLine {
  BadLine { line: index + 1, message: cause.message }
}
