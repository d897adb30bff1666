// Writes what the analysis found, for people to read.
import big
import ./causes { Cause }
import ./comparison { Difference }
import ./families { Family }
import ./findings { Finding }
import ./limits { Depth }
import ./notation { Notation, Pattern }
import ./printing { address_text, list_text, pattern_text, rule_text }
import ./routes { Route }
import ./shortcuts { Proposal }
import ./site { Site, Source, reads_as }
import ./verdicts { Kind }

// Returns each finding under the name of its file and line, and then how many there are.
pub fn check_report(file_name: Str, site: Site, found: [Finding], depth: Depth) -> Text {
  var text = "", reader = copy site.notation
  for finding in found {
    text.add("{file_name}:{site.sources[finding.rule].line}: {headline(site, finding, depth)}\n")
    for route in finding.routes {
      if finding.cause is not :unreachable(_) {
        takers = takers_text(site, finding.rule, route.chain.family)
        text.add(family_text(site.notation, site.sources[finding.rule], route.chain.family, takers))
      }

      text.add(example_text(site.notation, site, route))
    }

    text.add(left_out_text(finding.routes_left_out))
    if not finding.also_from.is_empty() {
      text.add("  also reached from {lines_text(site, finding.also_from)}\n")
    }

    if finding.proposal is some(proposal) {
      text.add(proposal_text(site, finding.rule, proposal, edit reader))
    }

    text.add("\n")
  }

  text + summary(site, found)
}

fn headline(site: Site, finding: Finding, depth: Depth) -> Text {
  match finding.cause {
    :unreachable(rule) => {
      takers = routes.earlier_takers(site.book, rule, site.book.rules[rule].pattern)
      "unreachable: all that it matches is taken by {lines_text(site, takers)}"
    }
    :loop(rules) => "loop: the redirects go in a circle through {lines_text(site, rules)}"
    :dead_end(_) => "dead end: it redirects to where no rule matches"
    :unresolved(_) => "unresolved: still redirecting after {depth.with_noun("redirect")}"
    :long_chain(_) =>
      "long chain: it takes up to {finding.most_redirects} redirects to get to a page"
  }
}

fn family_text(notation: Notation, source: Source, family: Family, takers: Str) -> Text {
  "  family:   {pattern_text(notation, family, source.names, :brief)}{takers}\n"
}

// A family can include addresses that never reach its rule, so this says who takes those.
fn takers_text(site: Site, rule: Size, family: Family, version: Str = "") -> Text {
  takers = routes.earlier_takers(site.book, rule, family)
  if takers.is_empty() { "" } else { "  (unless taken by {version}{lines_text(site, takers)})" }
}

fn left_out_text(count: big.Integer) -> Text {
  match count.to_int() {
    some(0) => ""
    some(1) => "  and 1 more family\n"
    else => "  and {count.decimal().with_commas()} more families\n"
  }
}

// The proof is about rules and not their text, so `reader` checks that each line says the same.
fn proposal_text(site: Site, rule: Size, proposal: Proposal, edit reader: Notation) -> Text {
  source = site.sources[rule]
  var text = if proposal.replaces_rule {
    "  shortcut: replace line {source.line} with\n"
  } else {
    "  shortcut: just above line {source.line}, add\n"
  }

  for shortcut in proposal.shortcuts {
    line = "    {rule_text(site.notation, shortcut, source.names)}"
    if not reads_as(edit reader, line, shortcut) { panic("a shortcut reads back differently") }
    text.add("{line}\n")
  }

  text
}

fn lines_text(site: Site, rules: [Size]) -> Text {
  lines = list_text(rules.map(rule => "{site.sources[rule].line}"), ", ", :brief)
  if rules.size == 1 { "line {lines}" } else { "lines {lines}" }
}

fn summary(site: Site, found: [Finding]) -> Text {
  var counts = Map<Text, Int>()
  for finding in found { counts.increment(noun_for(finding.cause)) }

  problems = if found.is_empty() {
    "no problems"
  } else {
    counts.map((noun, count) => count.with_noun(noun)).join(", ")
  }

  "{site.book.rules.size.with_noun("rule")} checked: {problems}\n"
}

table noun_for(cause: Cause) -> Str {
  :unreachable(_) => "unreachable rule"
  :loop(_)        => "loop"
  :dead_end(_)    => "dead end"
  :unresolved(_)  => "unresolved chain"
  :long_chain(_)  => "long chain"
}

// Returns each way that the pattern's addresses go, in the order of the rules that they meet.
pub fn trace_report(site: Site, pattern: Pattern, depth: Depth) -> Text {
  routes.routes_of_family(site.book, pattern.family, depth)
    .map(route => {
      family = pattern_text(site.notation, route.chain.family, pattern.names, :brief)
      "{family}\n{example_text(site.notation, site, route)}"
    })
    .join("\n")
}

// Returns each difference, and then how many there are of each kind. `now` has to have been read
// with the vocabulary of `was`.
pub fn compare_report(was: Site, now: Site, found: [Difference]) -> Text {
  notation = was.notation.shared_with(now.notation)
  var text = ""
  for difference in found {
    heading = difference.heading
    text.add("{heading.kind.name}: was {first_line_text(was, heading.was)}, ")
    text.add("now {first_line_text(now, heading.now)}\n")
    for evidence in difference.evidence {
      family = evidence.family
      text.add(match (heading.was, heading.now) {
        (some(rule), _) =>
          family_text(notation, was.sources[rule], family, takers_text(was, rule, family, "old "))
        (none, some(rule)) => family_text(notation, now.sources[rule], family, "")
        (none, none) => panic("an address that no rule ever matches has no change")
      })

      text.add(example_text(notation, was, evidence.was, "old:"))
      text.add(example_text(notation, now, evidence.now, "new:"))
    }

    text.add(left_out_text(big.Integer.from_int(difference.families_left_out)))
    if not difference.also_from.is_empty() {
      text.add("  also reached from old {lines_text(was, difference.also_from)}\n")
    }

    text.add("\n")
  }

  text + comparison_summary(found)
}

fn first_line_text(site: Site, rule: Size?) -> Text {
  if rule is some(index) { lines_text(site, [index]) } else { "no rule" }
}

fn comparison_summary(found: [Difference]) -> Text {
  if found.is_empty() { return "compared: no changes\n" }
  var counts = Map<Kind, Int>()
  for difference in found { counts.increment(difference.heading.kind) }

  "compared: {counts.map((kind, count) => "{count.with_commas()} {kind.name}").join(", ")}\n"
}

// Returns the example, each address that it's sent to, and how that ends.
fn example_text(notation: Notation, site: Site, route: Route, label: Str = "example:") -> Text {
  visits = route.visits().map(address => address_text(notation, address))
  var text = "  {label.pad_end(10)}{visits[0]}\n"
  for at, hop in route.chain.hops {
    text.add("         -> {visits[at + 1]}  (line {site.sources[hop.rule].line})\n")
  }

  ending = match route.chain.ending {
    :page(rule) => "served by line {site.sources[rule].line}"
    :not_found if route.chain.hops.is_empty() => "no rule matches"
    :not_found => "dead end: no rule matches"
    :loop(_) => "loop: it has been here before"
    :unresolved(rule) =>
      "unresolved: line {site.sources[rule].line} redirects it again, past the depth limit"
  }

  text + "            {ending}\n"
}
