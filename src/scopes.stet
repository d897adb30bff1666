// Says which members of a family matter, so that it isn't cut up for the sake of the others.
import ./families { Address, Family, is_in_any }
import ./segments { Segment, Segments }

// The hull is one family that has all the parts. It rules out most rules without a look at each
// part.
pub type Scope = everything | only(parts: List<Family>, hull: Family)

pub spec fn Scope.has(self, address: [Int]) -> Bool {
  match self {
    :everything => true
    :only(parts, hull) => hull.contains(address) and is_in_any(parts, address)
  }
}

// Returns the scope in which just these parts of the family matter.
pub fn scope_of(family: Family, parts: [Family]) -> Scope {
  claim every address: Address {
    if family.contains(address) and is_in_any(parts, address) { result.has(address) }
  }

  if parts is [part] {
    return if part == family { :everything } else { :only(parts, part) }
  }

  slots = List.filled_by(family.slots.size, at => used_by(parts, at, family.slots[at]))
  :only(parts, Family { slots })
}

// Leaves out the segments that none of the parts has at this position, unless that's all of them.
fn used_by(parts: [Family], at: Size, slot: Segments) -> Segments {
  claim every address: Address {
    if is_in_any(parts, address) and at < address.size and slot.contains(address[at]) {
      result.contains(address[at])
    }
  }

  var unused = slot
  for done, part in parts {
    invariant every address: Address {
      if is_in_any(parts[..done], address) and at < address.size {
        not unused.contains(address[at])
      }
    }

    unused = unused.without(part.slots[at]) else return slot
  }

  slot.without(unused) else slot
}

pub fn Scope.meets(self, family: Family) -> Bool {
  claim if not result {
    every address: Address { not (@has(address) and family.contains(address)) }
  }

  self is not :only(parts, _) or parts.any(part => family.overlaps(part))
}

// A quick test, which can wrongly say no.
pub fn Scope.plainly_has_all(self, family: Family) -> Bool {
  self is not :only(parts, _) or parts.any(part => family.is_plainly_in(part))
}
