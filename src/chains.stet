// Pushes families of addresses through the redirects, splitting them wherever they part ways.
import ./families { Address, Family, Form, Term, compose, filled, fits, identity }
import ./limits { Depth }
import ./routing { Rule, Share, first_match, location_after, response, split }
import ./rulebook { Rulebook }
import ./scopes { Scope }

part proofs/chains

// One redirect. `to` builds the new address from the one at the start of the chain.
pub data Hop { rule: Size, to: Form }

pub type Ending =
  | page(rule: Size)
  | not_found
  | loop(back_to: Size)     // the last address is the same as the one after this many hops
  | unresolved(rule: Size)  // this rule would redirect the last address again

// A family whose members all take the same redirects, and end in the same way.
pub data Chain { family: Family, hops: List<Hop>, ending: Ending }

// Where an address has got to after some of the hops.
pub spec fn address_after(hops: [Hop], count: Int, start: [Int]) -> [Int] {
  hop = hops.get(count - 1) else return start
  filled(hop.to, start)
}

pub spec fn takes_hops(rules: [Rule], hops: [Hop], start: [Int]) -> Bool {
  every at, hop in hops {
    first_match(rules, address_after(hops, at, start)) == hop.rule
      and response(rules, address_after(hops, at, start)) is :moved(next)
      and next == filled(hop.to, start)
  }
}

// True if a request for the address really goes as the chain says.
pub spec fn follows(rules: [Rule], chain: Chain, start: [Int]) -> Bool {
  last = address_after(chain.hops, chain.hops.size, start)
  takes_hops(rules, chain.hops, start) and match chain.ending {
    :page(rule) => first_match(rules, last) == rule and response(rules, last) is :page
    :not_found => response(rules, last) is :not_found
    :loop(back_to) =>
      back_to < chain.hops.size and address_after(chain.hops, back_to, start) == last
    :unresolved(rule) => first_match(rules, last) == rule and response(rules, last) is :moved(_)
  }
}

pub spec fn is_covered(chains: [Chain], address: [Int]) -> Bool {
  any chain in chains { chain.family.contains(address) }
}

// True if the chain keeps to the depth limit, and is only unresolved because of it.
pub spec fn is_finished(chain: Chain, depth: Int) -> Bool {
  chain.hops.size <= depth and (chain.ending is not :unresolved(_) or chain.hops.size == depth)
}

// True if the chain is about some of its parent's members, and within the scope is right wherever
// its parent is.
pub spec fn continues(rules: [Rule], chain: Chain, parent: Chain, scope: Scope) -> Bool {
  chain.family.slots.size == parent.family.slots.size and every address: Address {
    if chain.family.contains(address) {
      parent.family.contains(address)
        and (not (scope.has(address) and follows(rules, parent, address))
          or follows(rules, chain, address))
    }
  }
}

// True if the chain's forms can be filled in, and its next rule can be applied.
pub spec fn is_well_formed(rules: [Rule], chain: Chain) -> Bool {
  size = chain.family.slots.size
  last_size = if chain.hops.last() is some(hop) { hop.to.size } else { size }
  (every hop in chain.hops { fits(hop.to, size) })
    and (chain.ending is not :unresolved(index)
      or (rules.get(index) is some(rule)
        and rule.action is :redirect(_)
        and rule.pattern.slots.size == last_size))
}

// Follows the chain's members for up to `depth` redirects in all. Where they part ways, those that
// meet the earlier rule come first.
pub fn follow(
  book: Rulebook,
  start: Chain,
  depth: Depth,
  scope: Scope = :everything,
) -> List<Chain> {
  proved require is_well_formed(book.rules, start), start.hops.size <= depth
  claim every chain in result {
    is_well_formed(book.rules, chain)
      and is_finished(chain, depth)
      and continues(book.rules, chain, start, scope)
  }

  claim every address: Address {
    if start.family.contains(address) and scope.has(address) { is_covered(result, address) }
  }

  var finished = List<Chain>(), pending: List<Chain> = [start]
  while not pending.is_empty() {
    invariant every chain in pending {
      is_well_formed(book.rules, chain)
        and chain.hops.size <= depth
        and continues(book.rules, chain, start, scope)
    }

    invariant every address: Address {
      if start.family.contains(address) and scope.has(address) {
        is_covered(finished, address) or is_covered(pending, address)
      }
    }

    next = pending.pop() else break
    if next.ending is :unresolved(_) and next.hops.size < depth {
      pending.append(advance(book, next, scope).reversed())
    } else {
      finished.push(next)
    }
  }

  finished
}

// Takes the redirect that an unresolved chain has stopped at.
pub fn advance(book: Rulebook, parent: Chain, scope: Scope) -> List<Chain> {
  proved require is_well_formed(book.rules, parent), parent.ending is :unresolved(_)
  claim every chain in result {
    is_well_formed(book.rules, chain)
      and chain.hops.size == parent.hops.size + 1
      and continues(book.rules, chain, parent, scope)
  }

  claim every address: Address {
    if parent.family.contains(address) and scope.has(address) { is_covered(result, address) }
  }

  hop = parent.next_hop(book.rules)
  hops = parent.hops + [hop]
  prove every address: Address {
    if parent.family.contains(address) and follows(book.rules, parent, address) {
      takes_hops(book.rules, hops, address)
    }
  }

  if shared_loop_start(parent.family, hops) is some(back_to) {
    return [Chain { family: parent.family, hops, ending: :loop(back_to) }]
  }

  // A share may loop where the whole family doesn't, if a slot has been narrowed to one member.
  split(book, parent.family, hop.to, scope).map(share => {
    ending: Ending = match shared_loop_start(share.family, hops) {
      some(back_to) => :loop(back_to)
      none => ending_at(book.rules, share.rule)
    }

    Chain { family: share.family, hops, ending }
  })
}

// Returns how many hops it took to first get to the last address, if every member has been there
// before. A loop that only some members make is left to bundles.stet.
fn shared_loop_start(family: Family, hops: [Hop]) -> Size? {
  proved require every hop in hops { fits(hop.to, family.slots.size) }
  claim if result is some(back_to) {
    back_to < hops.size and every address: Address {
      if family.contains(address) {
        address_after(hops, back_to, address) == address_after(hops, hops.size, address)
      }
    }
  }

  last = try hops.last()
  if family.agrees_on(identity(family.slots.size), last.to) { return 0 }
  hops[..hops.size - 1].find_where(hop => family.agrees_on(hop.to, last.to)).map(at => at + 1)
}

// How a chain stands when this rule handles its last address.
pub fn ending_at(rules: [Rule], rule: Size?) -> Ending {
  index = rule else return :not_found
  match rules[index].action {
    :serve => :page(index)
    :redirect(_) => :unresolved(index)
  }
}

pub fn Chain.form_after(self, count: Size) -> Form {
  if count == 0 { identity(@family.slots.size) } else { @hops[count - 1].to }
}

// Where a member is sent by the redirect that an unresolved chain has stopped at.
pub spec fn Chain.next_address(self, rules: [Rule], start: [Int]) -> [Int] {
  last = address_after(@hops, @hops.size, start)
  if @ending is :unresolved(rule) and rules.get(rule)?.action is some(:redirect(target)) {
    filled(target, last)
  } else {
    last
  }
}

pub fn Chain.next_hop(self, rules: [Rule]) -> Hop {
  proved require is_well_formed(rules, self), @ending is :unresolved(_)
  claim @ending == :unresolved(result.rule) and fits(result.to, @family.slots.size)
  claim every address: Address {
    if @family.contains(address) { filled(result.to, address) == @next_address(rules, address) }
  }

  :unresolved(rule) = @ending else panic("the chain has ended")
  :redirect(target) = rules[rule].action else panic("the rule doesn't redirect")
  Hop { rule, to: compose(@form_after(@hops.size), target) }
}

// Returns the rule that handles the chain's members themselves.
pub fn Chain.first_rule(self) -> Size? {
  if @hops.first() is some(hop) { return hop.rule }
  match @ending {
    :page(rule) | :unresolved(rule) => rule
    :not_found | :loop(_) => none
  }
}

// Returns what happens to every member of the family that's in scope.
pub fn trace_family(
  book: Rulebook,
  family: Family,
  depth: Depth,
  scope: Scope = :everything,
) -> List<Chain> {
  claim every chain in result { is_traced(book.rules, chain, family, depth, scope) }
  claim every address: Address {
    if family.contains(address) and scope.has(address) { is_covered(result, address) }
  }

  var chains = List<Chain>()
  shares = split(book, family, identity(family.slots.size), scope)
  for at, share in shares {
    invariant every address: Address {
      if routing.is_shared_out(shares[..at], address) and scope.has(address) {
        is_covered(chains, address)
      }
    }

    start = Chain { family: share.family, hops: [], ending: ending_at(book.rules, share.rule) }
    chains.append(follow(book, start, depth, scope))
  }

  chains
}

pub spec fn is_traced(
  rules: [Rule],
  chain: Chain,
  family: Family,
  depth: Int,
  scope: Scope,
) -> Bool {
  is_well_formed(rules, chain) and is_finished(chain, depth) and every address: Address {
    if chain.family.contains(address) {
      family.contains(address) and (not scope.has(address) or follows(rules, chain, address))
    }
  }
}
