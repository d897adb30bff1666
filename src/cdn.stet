// Writes just the shortcuts, as a file for a CDN that tries them before it asks the site.
import ./families { Address }
import ./limits { Limits }
import ./notation { Notation }
import ./printing { rule_text }
import ./routing { Rule }
import ./shortcuts {
  any_matches, gets_shortcut, has_same_destinations, propose_all, standing_alone,
}
import ./site { Site, read_site }

pub fn shortcuts_file(site: Site, limits: Limits) -> Text {
  // With the file in front of the site's rules, every address ends where it did.
  claim read_site(result, site.notation.vocabulary) returns cdn
    and has_same_destinations(site.book.rules, cdn.book.rules + site.book.rules)

  // It takes just the addresses that `shorten` gives a shortcut, and passes on the rest.
  claim read_site(result, site.notation.vocabulary) returns cdn and every address: Address {
    any_matches(cdn.book.rules, address)
      == gets_shortcut(site.book.rules, propose_all(site.book, limits), address)
  }

  notation = Notation.new(site.notation.vocabulary)  // The CDN only knows the built-in sets.
  var output = "", rules = List<Rule>()
  proposals = propose_all(site.book, limits)
  for index, proposal in proposals {
    invariant every address: Address {
      any_matches(rules, address) == gets_shortcut(site.book.rules, proposals[..index], address)
    }

    source = site.sources[index]
    added = standing_alone(site.book, index, proposal)
    for shortcut in added {
      output.add("{rule_text(notation, shortcut, source.names)}  # line {source.line}\n")
    }

    rules.append(added)
  }

  proof shortcuts.can_go_in_front(site.book.rules, rules)

  // The proof is about rules and not their text, so check that the text says the same by itself.
  written = read_site(output, site.notation.vocabulary) catch e {
    panic("a shortcut can't be read back: {e.message}")
  }

  if written.book.rules != rules { panic("a shortcut reads back differently") }
  output
}
