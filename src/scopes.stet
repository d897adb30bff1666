// Says which members of a family matter, so that it isn't cut up for the sake of the others.
import ./families { Address, Family, identity, is_in_any }

pub type Scope = everything | only(List<Family>)

pub spec fn Scope.has(self, address: [Int]) -> Bool {
  match self {
    :everything => true
    :only(parts) => is_in_any(parts, address)
  }
}

// Returns the scope in which just these parts of the family matter.
pub fn scope_of(family: Family, parts: [Family]) -> Scope {
  claim every address: Address {
    if is_in_any(parts, address) { result.has(address) }
  }

  if parts is [whole] and whole == family { :everything } else { :only(parts) }
}

pub fn Scope.meets(self, family: Family) -> Bool {
  claim if not result {
    every address: Address { not (@has(address) and family.contains(address)) }
  }

  :only(parts) = self else return true
  unchanged = identity(family.slots.size)
  parts.any(part => family.may_match(unchanged, part))
}
