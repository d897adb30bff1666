// Finds chains that have the same future, such as those of two renamed stories whose new titles no
// pattern mentions.
import ./chains { Chain, follows, hops_are_redirects, is_well_formed, redirects_add_up }
import ./families { Address, Family, Term, filled, fits, value_of }
import ./routing { Rule, first_match, location_after, response }
import ./rulebook { Rulebook, is_alike }
import ./verdicts { has_page }

part proofs/twins

// True if both chains are about to be redirected, to addresses that the rules can't tell apart, and
// their families differ only in fixed segments. From there on they split alike, into families of
// the same widths.
pub fn are_twins(book: Rulebook, one: Chain, other: Chain) -> Bool {
  proved require is_well_formed(book.rules, one), is_well_formed(book.rules, other)
  claim if result { is_twin(book.rules, one, other) }

  if one.ending is not :unresolved(_) or other.ending is not :unresolved(_) { return false }
  if one.hops.size != other.hops.size or not has_same_captures(one.family, other.family) {
    return false
  }

  (ours, theirs) = (one.next_hop(book.rules).to, other.next_hop(book.rules).to)
  ours.size == theirs.size and every at in 0..ours.size {
    match (one.family.resolve(ours[at]), other.family.resolve(theirs[at])) {
      (:fixed(segment), :fixed(another)) => book.treats_alike(segment, another)
      (term, another) => term == another
    }
  }
}

fn has_same_captures(one: Family, other: Family) -> Bool {
  claim every address: Address {
    if result and other.contains(address) { one.contains(counterpart(one, address)) }
  }

  one.slots.size == other.slots.size and every at, slot in one.slots {
    slot == other.slots[at]
      or (slot.sole_member() is not none and other.slots[at].sole_member() is not none)
  }
}
