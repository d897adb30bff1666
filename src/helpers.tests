// Short ways to write families and rules in the tests of the core, where a segment is a number.
import ./families { Family, Form }
import ./routing { Rule }
import ./segments { Segments }

// Returns the family whose slots hold these inclusive ranges.
pub fn family_of(ranges: [(Int, Int)]) -> Family {
  Family { slots: ranges.map(((low, high)) => Segments.between(low, high + 1)) }
}

pub fn serve(ranges: [(Int, Int)]) -> Rule { Rule { pattern: family_of(ranges), action: :serve } }

pub fn redirect(ranges: [(Int, Int)], target: Form) -> Rule {
  Rule { pattern: family_of(ranges), action: :redirect(target) }
}
