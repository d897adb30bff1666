// Writes just the shortcuts, as a file for a CDN that tries them before it asks the site.
import ./limits { Limits }
import ./notation { Notation }
import ./printing { rule_text }
import ./routing { Rule }
import ./shortcuts { propose_all, standing_alone }
import ./site { Site, read_site }

pub fn shortcuts_file(site: Site, limits: Limits) -> Text {
  notation = Notation.new(site.notation.vocabulary)  // The CDN only knows the built-in sets.
  var output = "", rules = List<Rule>()
  for index, proposal in propose_all(site.book, limits) {
    source = site.sources[index]
    added = standing_alone(site.book, index, proposal)
    for shortcut in added {
      output.add("{rule_text(notation, shortcut, source.names)}  # line {source.line}\n")
    }

    rules.append(added)
  }

  // Check that the text says the same as the rules, with no help from the site's file.
  written = read_site(output, site.notation.vocabulary) catch e {
    panic("a shortcut can't be read back: {e.message}")
  }

  if written.book.rules != rules { panic("a shortcut reads back differently") }
  output
}
