// Short ways to write families and rules in the tests of the core, where a segment is a number.
import ./chains { Chain }
import ./families { Family, Form }
import ./limits { Depth }
import ./routes { Route }
import ./routing { Rule }
import ./rulebook { Rulebook }
import ./segments { Segments }

// Returns the family whose slots hold these inclusive ranges.
pub fn family_of(ranges: [(Int, Int)]) -> Family {
  Family { slots: ranges.map(((low, high)) => Segments.between(low, high + 1)) }
}

pub fn serve(ranges: [(Int, Int)]) -> Rule { Rule { pattern: family_of(ranges), action: :serve } }

pub fn redirect(ranges: [(Int, Int)], target: Form) -> Rule {
  Rule { pattern: family_of(ranges), action: :redirect(target) }
}

// The plain version of a survey, which follows every chain to its end and keeps every route.
pub fn routes_from_rule(book: Rulebook, index: Size, depth: Depth) -> List<Route> {
  pattern = book.rules[index].pattern
  start = Chain { family: pattern, hops: [], ending: chains.ending_at(book.rules, index) }
  arrivals = routes.arrivals_at(book, index)
  chains.follow(book, start, depth)
    .flat_map(chain => routes.with_examples(book.rules, pattern, arrivals, chain, depth))
}
