// Writes a file of rules again with its shortcuts in place.
import ./limits { Limits }
import ./printing { rule_text }
import ./shortcuts { Proposal, has_same_destinations }
import ./site { Site, read_site, split_comment }

// `site` is what was read from `text`. Comments, and lines that need no shortcut, stay as they are.
pub fn shorten(text: Str, site: Site, limits: Limits) -> Text {
  claim read_site(result, site.notation.vocabulary) returns edited
    and has_same_destinations(site.book.rules, edited.book.rules)

  proposals = shortcuts.propose_all(site.book, limits)
  output = with_proposals(text, site, proposals)

  // The proof is about rules and not their text, so check that the text says the same.
  written = read_site(output, site.notation.vocabulary) catch e {
    panic("a shortcut can't be read back: {e.message}")
  }

  if written.book.rules != shortcuts.apply(site.book.rules, proposals) {
    panic("a shortcut reads back differently")
  }

  output
}

fn with_proposals(text: Str, site: Site, proposals: [Proposal]) -> Text {
  newline = if text.contains("\r\n") { "\r\n" } else { "\n" }
  var output = "", next_rule = 0
  for index, line in text.lines() {
    var lines: List<Text> = [line]
    if site.sources.get(next_rule) is some(source) and source.line == index + 1 {
      proposal = proposals[next_rule]
      added = proposal.shortcuts.map(shortcut => rule_text(site.notation, shortcut, source.names))
      lines = edited_line(line, added, proposal.replaces_rule)
      next_rule += 1
    }

    for each in lines { output.add("{each}{newline}") }
  }

  output
}

// Shortcuts get their rule's indent. If they replace it, the last one gets its comment too.
fn edited_line(line: Str, shortcuts: [Text], is_replaced: Bool) -> List<Text> {
  indent = line[..line.size - line.trim_start().size]
  var lines = shortcuts.map(shortcut => "{indent}{shortcut}")
  (_, comment) = split_comment(line)
  if not is_replaced {
    lines.push(line)
  } else if not comment.is_empty() {
    lines[lines.size - 1] += "  {comment}"
  }

  lines
}
