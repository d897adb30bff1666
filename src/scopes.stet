// Says which members of a family matter, so that it isn't cut up for the sake of the others.
import ./families { Address, Family, is_in_any }

pub type Scope = everything | only(List<Family>)

pub spec fn Scope.has(self, address: [Int]) -> Bool {
  match self {
    :everything => true
    :only(parts) => is_in_any(parts, address)
  }
}

// Returns the scope in which just these parts of the family matter.
pub fn scope_of(family: Family, parts: [Family]) -> Scope {
  claim every address: Address {
    if is_in_any(parts, address) { result.has(address) }
  }

  if parts is [whole] and whole == family { :everything } else { :only(parts) }
}

pub fn Scope.meets(self, family: Family) -> Bool {
  claim if not result {
    every address: Address { not (@has(address) and family.contains(address)) }
  }

  self is not :only(parts) or parts.any(part => family.overlaps(part))
}

// A quick test, which can wrongly say no.
pub fn Scope.has_all(self, family: Family) -> Bool {
  self is not :only(parts) or parts.any(part => family.is_plainly_in(part))
}
