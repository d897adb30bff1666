// Writes what the analysis found, for people to read.
import ./notation { Pattern }
import ./printing { address_text, pattern_text }
import ./routes { Route }
import ./site { Site }

// Returns each way that the pattern's addresses go, in the order of the rules that they meet.
pub fn trace_report(site: Site, pattern: Pattern, depth: Size) -> Text {
  routes.routes_of_family(site.rules, pattern.family, depth)
    .sorted_by(route => rules_met(site, route))
    .map(route => {
      family = pattern_text(site.notation, route.chain.family, pattern.names, :brief)
      "{family}\n{example_text(site, route)}"
    })
    .join("\n")
}

// The end of the list stands for no rule, so that it sorts last.
fn rules_met(site: Site, route: Route) -> List<Size> {
  last = match route.chain.ending {
    :page(rule) | :unresolved(rule) => rule
    :not_found | :loop(_) => site.rules.size
  }

  route.chain.hops.map(hop => hop.rule) + [last]
}

// Returns the example, each address that it's sent to, and how that ends.
fn example_text(site: Site, route: Route) -> Text {
  visits = route.visits().map(address => address_text(site.notation, address))
  var text = "  example:  {visits[0]}\n"
  for at, hop in route.chain.hops {
    text.add("         -> {visits[at + 1]}  (line {site.sources[hop.rule].line})\n")
  }

  ending = match route.chain.ending {
    :page(rule) => "served by line {site.sources[rule].line}"
    :not_found if route.chain.hops.is_empty() => "no rule matches"
    :not_found => "dead end: no rule matches"
    :loop(_) => "loop: it has been here before"
    :unresolved(rule) =>
      "unresolved: line {site.sources[rule].line} redirects it again, past the depth limit"
  }

  text + "            {ending}\n"
}
