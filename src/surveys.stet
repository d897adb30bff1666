// Goes through the routes that start at a rule one at a time, and tallies them by their causes.
import big
import ./causes { Cause, cause_of, goes_wrong, runs_into, shows }
import ./chains { Chain, follows, is_covered, is_finished, is_well_formed }
import ./families { Address, Family, is_in_any }
import ./limits { Limits }
import ./routes { Route, arrivals_at, has_route, is_right_for, starts_at, with_examples }
import ./routing { Rule, first_match }
import ./rulebook { Rulebook }
import ./tallies { Tally }
import ./twins { are_twins }
import ./verdicts { has_page }

part proofs/surveys

pub data Survey { tallies: Map<Cause, Tally> = Map(), has_harmless_route: Bool = false }

pub fn Survey.is_empty(self) -> Bool { @tallies.is_empty() and not @has_harmless_route }

// True if every route starts at the rule, and shows the cause that it's tallied under.
pub spec fn Survey.is_true(self, rules: [Rule], limits: Limits, index: Size) -> Bool {
  (not @has_harmless_route or any address: Address { first_match(rules, address) == index })
    and every cause, tally in @tallies {
      tally.limit == limits.families and every route in tally.routes {
        starts_at(rules, index, route, limits.depth) and shows(route.chain, limits.long, cause)
      }
    }
}

// True if the address has been counted, and whatever goes wrong with it has a tally.
pub spec fn Survey.covers(self, rules: [Rule], limits: Limits, address: [Int]) -> Bool {
  (@has_harmless_route or any _, tally in @tallies { tally.may_have(address) })
    and (not goes_wrong(rules, limits, address)
      or any cause, _ in @tallies { runs_into(rules, limits, address, cause) })
}

// The rule's whole pattern is followed, so a route's family may include addresses that earlier
// rules take. That keeps the families few and short to write, as one would write a new rule.
pub fn survey(book: Rulebook, index: Size, limits: Limits) -> Survey {
  require index < book.rules.size
  claim result.is_true(book.rules, limits, index)
  claim every address: Address {
    if first_match(book.rules, address) == index { result.covers(book.rules, limits, address) }
  }

  claim result.is_empty() == every address: Address { first_match(book.rules, address) != index }

  pattern = book.rules[index].pattern
  origin = Origin { index, pattern, arrivals: arrivals_at(book, index) }
  start = Chain { family: pattern, hops: [], ending: chains.ending_at(book.rules, index) }
  var found = Survey {}
  _ = found.walk(book, limits, origin, start)
  found
}

// A rule, and the parts of its pattern that no earlier rule takes.
data Origin { index: Size, pattern: Family, arrivals: List<Family> }

// Adds every route that the chain leads to, in the order that `chains.follow` would list them.
// Returns true if all of them are long chains that were left out.
fn Survey.walk(edit self, book: Rulebook, limits: Limits, origin: Origin, start: Chain) -> Bool {
  proved require @is_true(book.rules, limits, origin.index),
    is_from(book.rules, limits, origin, start)
  claim @adds(old self, book.rules, limits, origin, start)
  claim if result { has_pages(book.rules, limits, origin, start) }

  var pending: List<Chain> = [start], is_all_left_out = true
  while not pending.is_empty() {
    invariant @is_true(book.rules, limits, origin.index)
    invariant every chain in pending { is_from(book.rules, limits, origin, chain) }
    invariant every address: Address {
      if (old self).covers(book.rules, limits, address) { @covers(book.rules, limits, address) }
    }

    invariant every address: Address {
      if start.family.contains(address) and is_in_any(origin.arrivals, address) {
        @covers(book.rules, limits, address) or is_covered(pending, address)
      }
    }

    invariant every address: Address {
      if is_all_left_out
          and start.family.contains(address)
          and is_in_any(origin.arrivals, address) {
        has_page(book.rules, limits.depth, address) or is_covered(pending, address)
      }
    }

    chain = pending.pop() else break
    if not origin.arrivals.any(arrival => chain.family.overlaps(arrival)) { continue }
    if chain.ending is not :unresolved(_) or chain.hops.size == limits.depth {
      if not @add_chain(book.rules, limits, origin, chain) { is_all_left_out = false }
    } else if is_twin_next(book, origin, chain, pending) {
      if not @walk_twins(book, limits, origin, chain, edit pending) { is_all_left_out = false }
    } else {
      var next = chains.advance(book, chain, :everything)
      next.reverse()
      pending.append(next)
    }
  }

  is_all_left_out
}

// Twins only have as many routes as each other if no earlier rule takes any of their members.
fn is_twin_next(book: Rulebook, origin: Origin, chain: Chain, pending: [Chain]) -> Bool {
  proved require is_well_formed(book.rules, chain)
  proved require every each in pending { is_well_formed(book.rules, each) }
  claim if result {
    pending.last() is some(next)
      and twins.is_twin(book.rules, chain, next)
      and every address: Address {
        if chain.family.contains(address) { is_in_any(origin.arrivals, address) }
      }
  }

  pending.last() is some(next)
    and are_twins(book, chain, next)
    and origin.arrivals.any(arrival => chain.family.is_plainly_in(arrival))
    and origin.arrivals.any(arrival => next.family.is_plainly_in(arrival))
}

// Walks the chain. If all its routes are long chains that are left out, then each of the twins that
// come next has as many, so theirs are counted without being listed.
//
// Twins differ in a segment that their parent didn't fix, so this can't recurse more times than the
// pattern has captures.
fn Survey.walk_twins(
  edit self,
  book: Rulebook,
  limits: Limits,
  origin: Origin,
  chain: Chain,
  edit pending: List<Chain>,
) -> Bool {
  proved require @is_true(book.rules, limits, origin.index),
    is_from(book.rules, limits, origin, chain)
  proved require chain.hops.size < limits.depth
  proved require every each in pending { is_from(book.rules, limits, origin, each) }
  claim @adds(old self, book.rules, limits, origin, chain)
  claim if result { has_pages(book.rules, limits, origin, chain) }
  claim every each in pending { is_from(book.rules, limits, origin, each) }
  claim every address: Address {
    if is_covered(old pending, address) and is_in_any(origin.arrivals, address) {
      is_covered(pending, address)
        or (@covers(book.rules, limits, address) and has_page(book.rules, limits.depth, address))
    }
  }

  long = Cause.long_chain(origin.index)
  before = @tallies.get(long)?.left_out() else big.Integer.from_int(0)
  if not @walk(book, limits, origin, chain) { return false }

  twin_count = drop_twins(book, limits, origin, chain, edit pending)
  edit tally = @tallies.get(long) else panic("a long chain was left out")
  tally.leave_out(tally.left_out().sub(before).mul_int(twin_count))
  true
}

// Returns how many there were. The limits are only for the claims.
fn drop_twins(
  book: Rulebook,
  limits: Limits,
  origin: Origin,
  chain: Chain,
  edit pending: List<Chain>,
) -> Int {
  proved require is_from(book.rules, limits, origin, chain), chain.hops.size < limits.depth
  proved require has_pages(book.rules, limits, origin, chain)
  proved require every each in pending { is_from(book.rules, limits, origin, each) }
  claim every each in pending { is_from(book.rules, limits, origin, each) }
  claim every address: Address {
    if is_covered(old pending, address) and is_in_any(origin.arrivals, address) {
      is_covered(pending, address) or has_page(book.rules, limits.depth, address)
    }
  }

  var count = 0
  while is_twin_next(book, origin, chain, pending) {
    invariant every each in pending { is_from(book.rules, limits, origin, each) }

    twin = pending.pop() else break
    prove every address: Address {
      if twin.family.contains(address) and is_in_any(origin.arrivals, address) {
        has_page(book.rules, limits.depth, address)
      }
    } by {
      twins.twin_has_page(book.rules, limits.depth, chain, twin, address)
    }

    count += 1
  }

  count
}

// Returns true if it's a long chain, and is left out.
fn Survey.add_chain(
  edit self,
  rules: [Rule],
  limits: Limits,
  origin: Origin,
  chain: Chain,
) -> Bool {
  proved require @is_true(rules, limits, origin.index), is_from(rules, limits, origin, chain)
  proved require is_finished(chain, limits.depth)
  claim @adds(old self, rules, limits, origin, chain)
  claim if result { has_pages(rules, limits, origin, chain) }

  // A chain that's left out needs no example, unless one could come round and split it.
  if chain.ending is :page(_) | :not_found
      and cause_of(chain, limits.long) is some(cause)
      and edit @tallies.get(cause) is some(tally)
      and tally.outranks(chain.family) {
    prove every address: Address {
      if follows(rules, chain, address) { runs_into(rules, limits, address, cause) }
    } by {
      causes.shown_cause_is_met(rules, limits, chain, address, cause)
    }

    tally.note(chain.hops.size)
    return cause is :long_chain(_)
  }

  found = with_examples(rules, origin.pattern, origin.arrivals, [chain], limits.depth)
  for at, route in found {
    invariant @is_true(rules, limits, origin.index)
    invariant every address: Address {
      if (old self).covers(rules, limits, address)
          or (has_route(found[..at], address) and is_in_any(origin.arrivals, address)) {
        @covers(rules, limits, address)
      }
    }

    @add_route(rules, limits, origin, route)
  }

  false
}

// The rules and the origin are only for the claims.
fn Survey.add_route(edit self, rules: [Rule], limits: Limits, origin: Origin, route: Route) {
  proved require @is_true(rules, limits, origin.index), is_from(rules, limits, origin, route.chain)
  proved require starts_at(rules, origin.index, route, limits.depth)
  claim @adds(old self, rules, limits, origin, route.chain)

  cause = cause_of(route.chain, limits.long) else {
    prove every address: Address {
      if follows(rules, route.chain, address) { not goes_wrong(rules, limits, address) }
    } by {
      causes.harmless_chain_is_right(rules, limits, route.chain, address)
    }

    @has_harmless_route = true
    return
  }

  prove every address: Address {
    if follows(rules, route.chain, address) { runs_into(rules, limits, address, cause) }
  } by {
    causes.shown_cause_is_met(rules, limits, route.chain, address, cause)
  }

  if edit @tallies.get(cause) is some(tally) {
    tally.add(route)
  } else {
    @tallies[cause] = Tally(route, limits.families)
  }
}
