// What's left of a family, as one rule after another takes its part.
import ./families { Address, Family, is_in_any }
import ./scopes { Scope }

// What's left is the part of each piece that's within the bounds. A rule such as `/{year}/budget`
// takes the same segment from every piece, so it only has to take it from the bounds.
pub type Remainder { bounds: Family, pieces: List<Family> }
  claim every piece in @pieces { piece.slots.size == @bounds.slots.size }

pub spec fn Remainder.contains(self, address: [Int]) -> Bool {
  @bounds.contains(address) and is_in_any(@pieces, address)
}

pub spec fn Remainder.slot_count(self) -> Int { @bounds.slots.size }

pub fn Remainder.new(family: Family) -> Remainder {
  claim result.slot_count() == family.slots.size
  claim every address: Address { result.contains(address) == family.contains(address) }

  Remainder { bounds: family, pieces: [family] }
}

// It can wrongly say no, since a piece may lie outside the bounds.
pub fn Remainder.is_used_up(self) -> Bool {
  claim if result {
    every address: Address { not @contains(address) }
  }

  @pieces.is_empty()
}

pub fn Remainder.families(self) -> List<Family> {
  claim every family in result { family.slots.size == @slot_count() }
  claim every address: Address { is_in_any(result, address) == @contains(address) }

  @pieces.filter_map(piece => piece.intersection(@bounds))
}

// True if some piece has a part in the family that's in scope.
pub fn Remainder.meets(self, family: Family, scope: Scope) -> Bool {
  claim every address: Address {
    if @contains(address) and family.contains(address) and scope.has(address) { result }
  }

  bounded = @bounds.intersection(family) else return false
  @pieces.any(piece => piece.intersection(bounded) is some(part) and scope.meets(part))
}

// Returns each piece's part in the family, or none as soon as there are more than `most`.
pub fn Remainder.few_pieces_in(self, family: Family, most: Int) -> List<Family>? {
  claim if result is some(parts) {
    every part in parts { part.slots.size == @slot_count() }
  }

  claim every address: Address {
    if result is some(parts) {
      is_in_any(parts, address) == (@contains(address) and family.contains(address))
    }
  }

  var parts = List<Family>()
  bounded = @bounds.intersection(family) else return parts
  for at, piece in @pieces {
    invariant every address: Address {
      is_in_any(parts, address) == (is_in_any(@pieces[..at], address) and bounded.contains(address))
    }

    if piece.intersection(bounded) is some(part) {
      if parts.size == most { return none }
      parts.push(part)
    }
  }

  parts
}

// Takes the family away. A piece stays whole if its part in the family is out of scope.
pub fn Remainder.without(take self, family: Family, scope: Scope) -> Remainder {
  proved require family.slots.size == @slot_count()
  claim result.slot_count() == family.slots.size
  claim every address: Address {
    if result.contains(address) { (old self).contains(address) }
  }

  claim every address: Address {
    if (old self).contains(address) and scope.has(address) {
      result.contains(address) != family.contains(address)
    }
  }

  Remainder { bounds, pieces } = take self
  is_in_scope = scope.plainly_has_all(family)
  if is_in_scope and bounds.sole_slot_outside(family) is some(at) {
    return match bounds.dropping(at, family.slots[at]) {
      some(narrower) => Remainder { bounds: narrower, pieces }
      none => Remainder { bounds: family, pieces: [] }
    }
  }

  bounded = bounds.intersection(family) else return Remainder { bounds, pieces }
  spec before = pieces
  var rest = List<Family>()
  for at, piece in take pieces {
    invariant every address: Address {
      if is_in_any(rest, address) { is_in_any(before[..at], address) }
    }

    invariant every address: Address {
      if is_in_any(before[..at], address) and bounds.contains(address) and scope.has(address) {
        is_in_any(rest, address) != family.contains(address)
      }
    }

    is_cut = piece.overlaps(bounded)
      and (is_in_scope or (piece.intersection(bounded) is some(part) and scope.meets(part)))
    if not is_cut {
      rest.push(piece)
    } else if piece.sole_slot_outside(family) is some(slot) {
      if piece.dropping(slot, family.slots[slot]) is some(narrower) { rest.push(narrower) }
    } else {
      rest.append(piece.without(family))
    }
  }

  Remainder { bounds, pieces: rest }
}
