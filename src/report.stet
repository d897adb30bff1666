// Writes what the analysis found, for people to read.
import ./causes { Cause }
import ./findings { Finding }
import ./limits { Depth }
import ./notation { Notation, Pattern }
import ./printing { address_text, list_text, pattern_text, rule_text }
import ./routes { Route }
import ./shortcuts { Proposal }
import ./site { Site, reads_as }

// Returns each finding under the name of its file and line, and then how many there are.
pub fn check_report(file_name: Str, site: Site, found: [Finding], depth: Depth) -> Text {
  var text = "", reader = copy site.notation
  for finding in found {
    text.add("{file_name}:{site.sources[finding.rule].line}: {headline(site, finding, depth)}\n")
    for route in finding.routes {
      if finding.cause is not :unreachable(_) { text.add(family_text(site, finding.rule, route)) }
      text.add(example_text(site, route))
    }

    if finding.routes_left_out > 0 {
      text.add("  and {finding.routes_left_out.with_noun("more family", "more families")}\n")
    }

    if not finding.also_from.is_empty() {
      text.add("  also reached from {lines_text(site, finding.also_from)}\n")
    }

    if finding.proposal is some(proposal) {
      text.add(proposal_text(site, finding.rule, proposal, edit reader))
    }

    text.add("\n")
  }

  text + summary(site, found)
}

fn headline(site: Site, finding: Finding, depth: Depth) -> Text {
  match finding.cause {
    :unreachable(rule) => {
      takers = routes.earlier_takers(site.book, rule, site.book.rules[rule].pattern)
      "unreachable: all that it matches is taken by {lines_text(site, takers)}"
    }
    :loop(rules) => "loop: the redirects go in a circle through {lines_text(site, rules)}"
    :dead_end(_) => "dead end: it redirects to where no rule matches"
    :unresolved(_) => "unresolved: still redirecting after {depth.with_noun("redirect")}"
    :long_chain(_) =>
      "long chain: it takes up to {finding.most_redirects} redirects to get to a page"
  }
}

// A route's family can include addresses that never reach its rule, so this says who takes those.
fn family_text(site: Site, rule: Size, route: Route) -> Text {
  family = route.chain.family
  text = "  family:   {pattern_text(site.notation, family, site.sources[rule].names, :brief)}"
  takers = routes.earlier_takers(site.book, rule, family)
  if takers.is_empty() {
    "{text}\n"
  } else {
    "{text}  (unless taken by {lines_text(site, takers)})\n"
  }
}

// The proof is about rules and not their text, so `reader` checks that each line says the same.
fn proposal_text(site: Site, rule: Size, proposal: Proposal, edit reader: Notation) -> Text {
  source = site.sources[rule]
  var text = if proposal.replaces_rule {
    "  shortcut: replace line {source.line} with\n"
  } else {
    "  shortcut: just above line {source.line}, add\n"
  }

  for shortcut in proposal.shortcuts {
    line = "    {rule_text(site.notation, shortcut, source.names)}"
    if not reads_as(edit reader, line, shortcut) { panic("a shortcut reads back differently") }
    text.add("{line}\n")
  }

  text
}

fn lines_text(site: Site, rules: [Size]) -> Text {
  lines = list_text(rules.map(rule => "{site.sources[rule].line}"), ", ", :brief)
  if rules.size == 1 { "line {lines}" } else { "lines {lines}" }
}

fn summary(site: Site, found: [Finding]) -> Text {
  var counts = Map<Text, Int>()
  for finding in found { counts.increment(noun_for(finding.cause)) }

  problems = if found.is_empty() {
    "no problems"
  } else {
    counts.map((noun, count) => count.with_noun(noun)).join(", ")
  }

  "{site.book.rules.size.with_noun("rule")} checked: {problems}\n"
}

table noun_for(cause: Cause) -> Str {
  :unreachable(_) => "unreachable rule"
  :loop(_)        => "loop"
  :dead_end(_)    => "dead end"
  :unresolved(_)  => "unresolved chain"
  :long_chain(_)  => "long chain"
}

// Returns each way that the pattern's addresses go, in the order of the rules that they meet.
pub fn trace_report(site: Site, pattern: Pattern, depth: Depth) -> Text {
  routes.routes_of_family(site.book, pattern.family, depth)
    .map(route => {
      family = pattern_text(site.notation, route.chain.family, pattern.names, :brief)
      "{family}\n{example_text(site, route)}"
    })
    .join("\n")
}

// Returns the example, each address that it's sent to, and how that ends.
fn example_text(site: Site, route: Route) -> Text {
  visits = route.visits().map(address => address_text(site.notation, address))
  var text = "  example:  {visits[0]}\n"
  for at, hop in route.chain.hops {
    text.add("         -> {visits[at + 1]}  (line {site.sources[hop.rule].line})\n")
  }

  ending = match route.chain.ending {
    :page(rule) => "served by line {site.sources[rule].line}"
    :not_found if route.chain.hops.is_empty() => "no rule matches"
    :not_found => "dead end: no rule matches"
    :loop(_) => "loop: it has been here before"
    :unresolved(rule) =>
      "unresolved: line {site.sources[rule].line} redirects it again, past the depth limit"
  }

  text + "            {ending}\n"
}
