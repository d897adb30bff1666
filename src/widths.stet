// Measures families, so that the widest are listed first and are the last to be left out.
import big
import ./families { Family }
import ./limits { FamilyCount }
import ./segments { Segments }

pub spec fn size_of(set: Segments) -> Int {
  min(set.spans().sum(span => span.end - span.start), 1_000_000)
}

// The width of a family that has these slots.
pub spec fn width(slots: [Segments]) -> Int {
  last = slots.last() else return 1
  width(slots[..slots.size - 1]) * size_of(last)
}

pub spec fn is_widest_first(families: [Family]) -> Bool {
  every later in 0..families.size {
    every earlier in 0..later {
      width(families[earlier].slots) >= width(families[later].slots)
    }
  }
}

// True if the family is among those that are kept, or is no wider than any of them.
pub spec fn is_kept_or_narrow(family: Family, kept: [Family]) -> Bool {
  kept.has(family) or every each in kept { width(each.slots) >= width(family.slots) }
}

// A slot counts for this much at most, so that `any`, `word` and `number` are all as large.
const max_size = 1_000_000

// Four captures are already too wide for an Int.
fn measure(family: Family) -> big.Integer {
  claim result.value() == width(family.slots)

  var product = big.Integer.from_int(1)
  for at, slot in family.slots {
    invariant product.value() == width(family.slots[..at])

    size = min(slot.spans().sum(span => span.end - span.start), max_size)
    if size != 1 { product = product.mul_int(size) }  // Each product allocates.
  }

  product
}

// What families are sorted by, so that each is measured just once.
pub data Rank { width: big.Integer, fixed_slots: Size }

pub fn Rank.of(family: Family) -> Rank {
  claim result.width.value() == width(family.slots)

  fixed_slots = family.slots.count(slot => slot.sole_member() is not none)
  Rank { width: measure(family), fixed_slots }
}

pub fn Rank.is_before(self, other: Rank) -> Bool {
  order = @width.compare(other.width)
  order > 0 or (order == 0 and @fixed_slots < other.fixed_slots)
}

// Returns up to `count` items, with the widest families first. Of two that are as wide, the one
// with fewer fixed segments comes first, and otherwise they keep their order.
pub fn widest<T: Copy>(items: [T], count: FamilyCount, family_of: fn(T) -> read Family) -> List<T> {
  claim result.size == min(count, items.size)
  claim every kept in result {
    any item in items { identical(kept, item) }
  }

  claim every item in items {
    items.size > count or any kept in result { identical(kept, item) }
  }

  claim is_widest_first(result.map(kept => family_of(kept)))
  claim every item in items {
    is_kept_or_narrow(family_of(item), result.map(kept => family_of(kept)))
  }

  var ranked = List.filled_by(items.size, at => (at, Rank.of(family_of(items[at]))))
  ranked.sort_with((one, other) => one.1.is_before(other.1))
  ranked.first_items(count).map(each => items[each.0])
}
