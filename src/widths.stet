// Measures families, so that the widest are listed first and are the last to be left out.
import ./families { Family }
import ./segments { Segments }

pub spec fn size_of(set: Segments) -> Int {
  min(set.spans.sum(span => span.end - span.start), 1_000_000)
}

// The width of a family that has these slots.
pub spec fn width(slots: [Segments]) -> Int {
  last = slots.last() else return 1
  width(slots[..slots.size - 1]) * size_of(last)
}

pub spec fn is_widest_first(families: [Family]) -> Bool {
  every later in 0..families.size {
    every earlier in 0..later {
      width(families[earlier].slots) >= width(families[later].slots)
    }
  }
}

// True if the family is among those that are kept, or is no wider than any of them.
pub spec fn is_kept_or_narrow(family: Family, kept: [Family]) -> Bool {
  kept.has(family) or every each in kept { width(each.slots) >= width(family.slots) }
}
