// Goes through the routes that start at a rule one at a time, and tallies them by their causes.
//
// A rule can have millions of long chains, so most of those are never listed. Twins are chains that
// go on alike (see twins.stet), so each has as many routes as the other, of the same widths and
// lengths. If all of one chain's routes were long chains too narrow to be shown, then so are all of
// its twins', and a multiplication counts them. In any other case the twins are walked too.
import ./causes { Cause, cause_of, goes_wrong, runs_into, shows }
import ./chains { Chain, follows, is_covered, is_finished, is_well_formed }
import ./counts { Count }
import ./families { Address, Family, is_in_any }
import ./limits { Limits }
import ./routes { Route, arrivals_at, has_route, is_right_for, starts_at, with_examples }
import ./routing { Rule, first_match }
import ./rulebook { Rulebook }
import ./tallies { Tally }
import ./twins { are_twins }
import ./verdicts { has_page }

part proofs/surveys

pub data Survey { tallies: Map<Cause, Tally> = Map(), has_harmless_route: Bool = false }

pub fn Survey.is_empty(self) -> Bool { @tallies.is_empty() and not @has_harmless_route }

// True if every route starts at the rule, and shows the cause that it's tallied under.
pub spec fn Survey.is_true(self, rules: [Rule], limits: Limits, index: Size) -> Bool {
  (not @has_harmless_route or any address: Address { first_match(rules, address) == index })
    and every cause, tally in @tallies {
      tally.limit == limits.families and every route in tally.routes {
        starts_at(rules, index, route, limits.depth) and shows(route.chain, limits.long, cause)
      }
    }
}

// True if the address has been counted, and whatever goes wrong with it has a tally.
pub spec fn Survey.covers(self, rules: [Rule], limits: Limits, address: [Int]) -> Bool {
  (@has_harmless_route or any _, tally in @tallies { tally.may_have(address) })
    and (not goes_wrong(rules, limits, address)
      or any cause, _ in @tallies { runs_into(rules, limits, address, cause) })
}

// The rule's whole pattern is followed, so a route's family may include addresses that earlier
// rules take. That keeps the families few and short to write, as one would write a new rule.
pub fn survey(book: Rulebook, index: Size, limits: Limits) -> Survey {
  require index < book.rules.size
  claim result.is_true(book.rules, limits, index)
  claim every address: Address {
    if first_match(book.rules, address) == index { result.covers(book.rules, limits, address) }
  }

  claim result.is_empty() == every address: Address { first_match(book.rules, address) != index }

  pattern = book.rules[index].pattern
  origin = Origin { index, pattern, arrivals: arrivals_at(book, index) }
  start = Chain { family: pattern, hops: [], ending: chains.ending_at(book.rules, index) }
  var found = Survey {}
  _ = found.walk(book, limits, origin, start)
  found
}

// A rule, and the parts of its pattern that no earlier rule takes.
data Origin { index: Size, pattern: Family, arrivals: List<Family> }

// What the routes of a chain turned out to be, which decides whether its twins have to be walked.
type Walked =
  | outranked(long_chains: Count)  // they're all long chains that are too narrow to be shown
  | worth_listing                  // one of them may be shown, or isn't a long chain

fn Walked.add(edit self, other: Walked) {
  if other is :outranked(more) {
    if edit self is :outranked(count) { count.add(more) }
  } else {
    self = :worth_listing
  }
}

// Adds every route that the chain leads to, in the order that `chains.follow` would list them.
fn Survey.walk(edit self, book: Rulebook, limits: Limits, origin: Origin, start: Chain) -> Walked {
  proved require @is_true(book.rules, limits, origin.index),
    is_from(book.rules, limits, origin, start)
  claim @adds(old self, book.rules, limits, origin, start)
  claim if result is :outranked(_) { has_pages(book.rules, limits, origin, start) }
  claim @has_counted(old self, origin, result)

  var pending: List<Chain> = [start], walked = Walked.outranked(Count(0))
  while not pending.is_empty() {
    // So long as every route has been outranked, `walked` has counted just what the tally has.
    invariant @has_counted(old self, origin, walked)
    invariant @is_true(book.rules, limits, origin.index)
    invariant every chain in pending { is_from(book.rules, limits, origin, chain) }
    invariant every address: Address {
      if (old self).covers(book.rules, limits, address) { @covers(book.rules, limits, address) }
    }

    invariant every address: Address {
      if start.family.contains(address) and is_in_any(origin.arrivals, address) {
        @covers(book.rules, limits, address) or is_covered(pending, address)
      }
    }

    invariant every address: Address {
      if walked is :outranked(_)
          and start.family.contains(address)
          and is_in_any(origin.arrivals, address) {
        has_page(book.rules, limits.depth, address) or is_covered(pending, address)
      }
    }

    chain = pending.pop() else break
    if not origin.arrivals.any(arrival => chain.family.overlaps(arrival)) { continue }
    if chain.ending is not :unresolved(_) or chain.hops.size == limits.depth {
      walked.add(@add_chain(book.rules, limits, origin, chain))
    } else if is_twin_next(book, origin, chain, pending) {
      walked.add(@walk_twins(book, limits, origin, chain, edit pending))
    } else {
      var next = chains.advance(book, chain, :everything)
      next.reverse()
      pending.append(next)
    }
  }

  walked
}

// Twins only have as many routes as each other if no earlier rule takes any of their members.
fn is_twin_next(book: Rulebook, origin: Origin, chain: Chain, pending: [Chain]) -> Bool {
  proved require is_well_formed(book.rules, chain)
  proved require every each in pending { is_well_formed(book.rules, each) }
  claim if result {
    pending.last() is some(next)
      and twins.is_twin(book.rules, chain, next)
      and every address: Address {
        if chain.family.contains(address) { is_in_any(origin.arrivals, address) }
      }
  }

  pending.last() is some(next)
    and are_twins(book, chain, next)
    and origin.arrivals.any(arrival => chain.family.is_plainly_in(arrival))
    and origin.arrivals.any(arrival => next.family.is_plainly_in(arrival))
}

// Walks the chain, and if all its routes are outranked, counts as many again for each of the twins
// that come next. Otherwise the twins stay pending.
//
// Twins differ in a segment that their parent didn't fix, so this can't recurse more times than the
// pattern has captures.
fn Survey.walk_twins(
  edit self,
  book: Rulebook,
  limits: Limits,
  origin: Origin,
  chain: Chain,
  edit pending: List<Chain>,
) -> Walked {
  proved require @is_true(book.rules, limits, origin.index),
    is_from(book.rules, limits, origin, chain)
  proved require chain.hops.size < limits.depth
  proved require every each in pending { is_from(book.rules, limits, origin, each) }
  claim @adds(old self, book.rules, limits, origin, chain)
  claim if result is :outranked(_) { has_pages(book.rules, limits, origin, chain) }
  claim @has_counted(old self, origin, result)
  claim every each in pending { is_from(book.rules, limits, origin, each) }
  claim every address: Address {
    if is_covered(old pending, address) and is_in_any(origin.arrivals, address) {
      is_covered(pending, address)
        or (@covers(book.rules, limits, address) and has_page(book.rules, limits.depth, address))
    }
  }

  var walked = @walk(book, limits, origin, chain)
  if edit walked is :outranked(count) {
    for_twins = count.times(drop_twins(book, limits, origin, chain, edit pending))
    edit tally = @tallies.get(:long_chain(origin.index)) else panic("a long chain was outranked")
    tally.count_in_bulk(for_twins)
    count.add(for_twins)
  }

  walked
}

// Takes the chain's twins off the end of the list, and returns how many there were. The limits are
// only for the claims.
fn drop_twins(
  book: Rulebook,
  limits: Limits,
  origin: Origin,
  chain: Chain,
  edit pending: List<Chain>,
) -> Size {
  proved require is_from(book.rules, limits, origin, chain), chain.hops.size < limits.depth
  proved require has_pages(book.rules, limits, origin, chain)
  proved require every each in pending { is_from(book.rules, limits, origin, each) }
  claim every each in pending { is_from(book.rules, limits, origin, each) }
  claim every address: Address {
    if is_covered(old pending, address) and is_in_any(origin.arrivals, address) {
      is_covered(pending, address) or has_page(book.rules, limits.depth, address)
    }
  }

  var count = 0
  while is_twin_next(book, origin, chain, pending) {
    invariant every each in pending { is_from(book.rules, limits, origin, each) }

    twin = pending.pop() else break
    prove every address: Address {
      if twin.family.contains(address) and is_in_any(origin.arrivals, address) {
        has_page(book.rules, limits.depth, address)
      }
    } by {
      twins.twin_has_page(book.rules, limits.depth, chain, twin, address)
    }

    count += 1
  }

  count
}

// Adds a finished chain, which is one route unless its example comes round early.
fn Survey.add_chain(
  edit self,
  rules: [Rule],
  limits: Limits,
  origin: Origin,
  chain: Chain,
) -> Walked {
  proved require @is_true(rules, limits, origin.index), is_from(rules, limits, origin, chain)
  proved require is_finished(chain, limits.depth)
  claim @adds(old self, rules, limits, origin, chain)
  claim if result is :outranked(_) { has_pages(rules, limits, origin, chain) }
  claim @has_counted(old self, origin, result)

  // A chain that's outranked needs no example, unless one could come round and split it.
  if chain.ending is :page(_) | :not_found
      and cause_of(chain, limits.long) is some(cause)
      and edit @tallies.get(cause) is some(tally)
      and tally.outranks(chain.family) {
    prove every address: Address {
      if follows(rules, chain, address) { runs_into(rules, limits, address, cause) }
    } by {
      causes.shown_cause_is_met(rules, limits, chain, address, cause)
    }

    tally.count_outranked(chain)
    is_long = cause == :long_chain(origin.index)
    return if is_long { :outranked(Count(1)) } else { :worth_listing }
  }

  found = with_examples(rules, origin.pattern, origin.arrivals, chain, limits.depth)
  for at, route in found {
    invariant every address: Address {
      if (old self).covers(rules, limits, address)
          or (has_route(found[..at], address) and is_in_any(origin.arrivals, address)) {
        @covers(rules, limits, address)
      }
    }

    @add_route(rules, limits, origin, route)
  }

  :worth_listing
}

// The rules and the origin are only for the claims.
fn Survey.add_route(edit self, rules: [Rule], limits: Limits, origin: Origin, route: Route) {
  proved require @is_true(rules, limits, origin.index), is_from(rules, limits, origin, route.chain)
  proved require starts_at(rules, origin.index, route, limits.depth)
  claim @adds(old self, rules, limits, origin, route.chain)

  cause = cause_of(route.chain, limits.long) else {
    prove every address: Address {
      if follows(rules, route.chain, address) { not goes_wrong(rules, limits, address) }
    } by {
      causes.harmless_chain_is_right(rules, limits, route.chain, address)
    }

    @has_harmless_route = true
    return
  }

  prove every address: Address {
    if follows(rules, route.chain, address) { runs_into(rules, limits, address, cause) }
  } by {
    causes.shown_cause_is_met(rules, limits, route.chain, address, cause)
  }

  if edit @tallies.get(cause) is some(tally) {
    tally.count_and_rank(route)
  } else {
    @tallies[cause] = Tally(route, limits.families)
  }
}
