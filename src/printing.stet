// Writes addresses, patterns and rules in the notation that they're read in.
import ./families { Family, Term }
import ./notation { Notation }
import ./routing { Rule }
import ./segments { Segment, Segments }
import ./vocabulary { Vocabulary, all_numbers, all_words }

// A description may leave out the end of a long list. A rule that's to be read back never does.
pub type Detail = exact | brief

const brief_list_size = 6

// True if cutting the text at its slashes, and reading each piece, gives the address.
pub spec fn is_text_of(words: Vocabulary, text: [u8], address: [Int]) -> Bool {
  pieces = text.parts('/')
  pieces.size == address.size + 1
    and pieces[0].size == 0
    and every at, segment in address { words.means(pieces[at + 1], segment) }
}

// No text is read as two addresses, and no address is written in two ways.
pub proof fn texts_match_addresses(
  words: Vocabulary,
  text: [u8],
  address: [Int],
  other_text: [u8],
  other: [Int],
) {
  require is_text_of(words, text, address), is_text_of(words, other_text, other)
  claim (text == other_text) == (address == other)

  if address.size == other.size {
    prove every at in 0..address.size {
      (text.parts('/')[at + 1] == other_text.parts('/')[at + 1]) == (address[at] == other[at])
    } by {
      vocabulary.is_one_to_one(
        words,
        text.parts('/')[at + 1],
        address[at],
        other_text.parts('/')[at + 1],
        other[at],
      )
    }
  }

  if address == other {
    prove every at in 1..=address.size { text.parts('/')[at] == other_text.parts('/')[at] }

    parts_rejoin(text, text.parts('/'), "/")
    parts_rejoin(other_text, other_text.parts('/'), "/")
  }
}

// Every address that a file can name has a segment, since `/` has an empty one.
pub fn address_text(notation: Notation, address: [Segment]) -> Text {
  claim if address.size > 0 { is_text_of(notation.vocabulary, result, address) }

  path(address.map(segment => notation.vocabulary.spell(segment)))
}

// A slot that has been narrowed to one member is written as that member.
pub fn pattern_text(notation: Notation, family: Family, names: [Text?], detail: Detail) -> Text {
  var pieces = List<Text>()
  for at, slot in family.slots {
    pieces.push(
      if slot.sole_member() is some(member) {
        notation.vocabulary.spell(member)
      } else if slot == vocabulary.anything {
        "\{{capture_name(names, at)}}"
      } else {
        "\{{capture_name(names, at)}: {set_text(notation, slot, detail)}}"
      }
    )
  }

  path(pieces)
}

pub fn rule_text(notation: Notation, rule: Rule, names: [Text?]) -> Text {
  pattern = pattern_text(notation, rule.pattern, names, :exact)
  match rule.action {
    :serve => "{pattern} serve"
    :redirect(target) => "{pattern} -> {target_text(notation, rule.pattern, target, names)}"
  }
}

fn target_text(notation: Notation, family: Family, target: [Term], names: [Text?]) -> Text {
  path(target.map(term => match family.resolve(term) {
    :fixed(segment) => notation.vocabulary.spell(segment)
    :slot(at) => "\{{capture_name(names, at)}}"
  }))
}

fn path(pieces: [Text]) -> Text {
  claim if pieces.size > 0 and every piece in pieces { not piece.has('/') } {
    result.bytes.parts('/').size == pieces.size + 1
      and result.bytes.parts('/')[0].size == 0
      and every at, piece in pieces { result.bytes.parts('/')[at + 1] == piece }
  }

  "/" + pieces.join("/")
}

fn capture_name(names: [Text?], at: Size) -> Text {
  names[at] else panic("only a capture has more than one member")
}

// Words are listed by those that the set has or those that it lacks, and so are numbers.
fn set_text(notation: Notation, set: Segments, detail: Detail) -> Text {
  for name, members in notation.sets {
    if members == set { return name }
  }

  var included = List<Text>(), excluded = List<Text>()
  if vocabulary.has_unnamed_words(set) {
    included.push("word")
    excluded.append(word_texts(notation.vocabulary, all_words.without(set)))
  } else {
    included.append(word_texts(notation.vocabulary, all_words.intersection(set)))
  }

  if vocabulary.has_longest_number(set) {
    included.push("number")
    excluded.append(number_texts(notation.vocabulary, all_numbers.without(set)))
  } else {
    included.append(number_texts(notation.vocabulary, set))
  }

  members = if included == ["word", "number"] { "any" } else { list_text(included, " | ", detail) }
  if excluded.is_empty() {
    members
  } else {
    "{members} except {list_text(excluded, " | ", detail)}"
  }
}

fn word_texts(words: Vocabulary, set: Segments?) -> List<Text> {
  members = set else return []
  var texts = List<Text>()
  for span in members.spans() {
    for segment in span.start..span.end { texts.push("\"{words.spell(segment)}\"") }
  }

  texts
}

fn number_texts(words: Vocabulary, set: Segments?) -> List<Text> {
  members = set else return []
  vocabulary.number_runs(members).map(((first, last)) => {
    if first == last { words.spell(first) } else { "{words.spell(first)}..{words.spell(last)}" }
  })
}

pub fn list_text(items: [Text], separator: Str, detail: Detail) -> Text {
  if detail is :exact or items.size <= brief_list_size { return items.join(separator) }
  shown = items[..brief_list_size - 1]
  "{shown.join(separator)}{separator}...{(items.size - shown.size).with_commas()} more"
}
