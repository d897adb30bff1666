// Follows one family along several chains at once, such as its chains in two files.
import ./chains {
  Chain, Ending, address_after, follows, is_covered, is_finished, redirects_add_up, stays_there,
  visitor_follows,
}
import ./families { Address, Family, Form, Term, compose, filled, fits, is_in_any }
import ./limits { Depth }
import ./routing { Rule, first_match, location_after, response }
import ./rulebook { Rulebook }
import ./scopes { scope_of }
import ./verdicts { has_page, is_cut_off }

part proofs/trails

// The addresses that a family's members lead to, in order. Unlike a chain, it needn't start at the
// member itself.
pub data Trail { stops: List<Form>, first_rule: Size?, ending: Ending } where stops.size > 0

// True if a visitor who begins at `start` goes as the trail says for this member of its family.
pub spec fn is_taken(rules: [Rule], depth: Int, trail: Trail, member: [Int], start: [Int]) -> Bool {
  last = trail.stops.size - 1
  end = filled(trail.stops[last], member)
  last <= depth
    and first_match(rules, start) == trail.first_rule
    and (every at, stop in trail.stops {
      location_after(rules, start, at) == filled(stop, member)
        and (at == last or response(rules, filled(stop, member)) is :moved(_))
    })
    and match trail.ending {
      :page(rule) => first_match(rules, end) == rule and response(rules, end) is :page
      :not_found => response(rules, end) is :not_found
      :loop(back_to) => back_to < last and filled(trail.stops[back_to], member) == end
      :unresolved(_) => last == depth and response(rules, end) is :moved(_)
    }
}

pub spec fn never_comes_round(trail: Trail, member: [Int]) -> Bool {
  every later in 0..trail.stops.size {
    every earlier in 0..later {
      filled(trail.stops[earlier], member) != filled(trail.stops[later], member)
    }
  }
}

pub spec fn Trail.is_for(self, size: Int) -> Bool {
  every stop in @stops { fits(stop, size) }
}

pub fn Trail.of(chain: Chain) -> Trail {
  proved require every hop in chain.hops { fits(hop.to, chain.family.slots.size) }
  claim result.is_for(chain.family.slots.size)
  claim is_trail_of(result, chain)

  stops = List.filled_by(chain.hops.size + 1, at => chain.form_after(at))
  Trail { stops, first_rule: chain.first_rule(), ending: chain.ending }
}

pub spec fn is_trail_of(trail: Trail, chain: Chain) -> Bool {
  trail.stops.size == chain.hops.size + 1
    and trail.ending == chain.ending
    and trail.first_rule == chain.first_rule()
    and trail.stops[0].size == chain.family.slots.size
    and (every at, term in trail.stops[0] { term is :slot(slot) and slot == at })
    and every at, hop in chain.hops { trail.stops[at + 1] == hop.to }
}

// Returns the same trail for another family, from whose members `start` builds this one's.
fn Trail.after(self, start: [Term]) -> Trail {
  proved require @is_for(start.size)
  claim every size: Size {
    if fits(start, size) { result.is_for(size) }
  }

  claim result.stops.size == @stops.size
    and result.first_rule == @first_rule
    and result.ending == @ending
  claim every address: Address {
    every at, stop in result.stops {
      filled(stop, address) == filled(@stops[at], filled(start, address))
    }
  }

  Trail { ..self, stops: @stops.map(stop => compose(start, stop)) }
}

pub fn Trail.end(self) -> read Form { @stops[@stops.size - 1] }

pub fn Trail.terms(self) -> List<Term> { @stops.flat_map(stop => stop) }

// True if the part is in the family, and its arrivals take the trail from where `start` sends them.
pub spec fn leads(
  rules: [Rule],
  depth: Int,
  part: Family,
  trail: Trail,
  family: Family,
  arrivals: [Family],
  start: [Term],
) -> Bool {
  part.slots.size == family.slots.size
    and trail.is_for(family.slots.size)
    and every address: Address {
      if part.contains(address) {
        family.contains(address)
          and (not is_in_any(arrivals, address)
            or is_taken(rules, depth, trail, address, filled(start, address)))
      }
    }
}

// Splits the family by the trails that begin where `start` sends its members. Only the arrivals,
// which are parts of the family, matter.
pub fn trails_from(
  book: Rulebook,
  family: Family,
  arrivals: [Family],
  start: Form,
  depth: Depth,
) -> List<(Family, Trail)> {
  proved require fits(start, family.slots.size)
  claim every (part, trail) in result {
    leads(book.rules, depth, part, trail, family, arrivals, start)
  }

  claim every address: Address {
    if family.contains(address) and is_in_any(arrivals, address) {
      any (part, _) in result { part.contains(address) }
    }
  }

  image = family.image(start)
  scope = scope_of(image, arrivals.map(arrival => arrival.image(start)))
  traced = chains.trace_family(book, image, depth, scope)
  prove every address: Address {
    if family.contains(address) and is_in_any(arrivals, address) {
      scope.has(filled(start, address))
    }
  }

  var found = List<(Family, Trail)>()
  for at, chain in traced {
    invariant every address: Address {
      if family.contains(address) and is_covered(traced[..at], filled(start, address)) {
        any (part, _) in found { part.contains(address) }
      }
    }

    part = family.matching(start, chain.family) else continue
    own = Trail.of(chain)
    trail = own.after(start)
    prove every address: Address {
      if part.contains(address) and is_in_any(arrivals, address) {
        is_taken(book.rules, depth, trail, address, filled(start, address))
      }
    } by {
      chain_is_trail(book.rules, depth, chain, own, filled(start, address))
    }

    found.push((part, trail))
  }

  found
}
