// Why a chain's addresses all get to pages if its twin's do.
part of twins

spec fn look_alike(rules: [Rule], one: [Int], other: [Int]) -> Bool {
  one.size == other.size and every at in 0..one.size { is_alike(rules, one[at], other[at]) }
}

// The address with the family's fixed segments in place of its own.
spec fn counterpart(family: Family, address: [Int]) -> [Int] {
  claim result.size == family.slots.size
  claim every at, slot in family.slots {
    result[at] == (slot.sole_member() else address.get(at) else 0)
  }

  range_list(0, family.slots.size)
    .map(at => family.slots[at].sole_member() else address.get(at) else 0)
}

// True if each of the other chain's members has one in this chain that's next sent somewhere alike.
pub spec fn is_twin(rules: [Rule], one: Chain, other: Chain) -> Bool {
  one.ending is :unresolved(_)
    and other.ending is :unresolved(_)
    and one.hops.size == other.hops.size
    and every address: Address {
      if other.family.contains(address) {
        one.family.contains(counterpart(one.family, address))
          and look_alike(
            rules,
            one.next_address(rules, counterpart(one.family, address)),
            other.next_address(rules, address),
          )
      }
    }
}

proof fn alike_end_alike(rules: [Rule], one: [Int], other: [Int], count: Int) {
  require look_alike(rules, one, other)
  claim has_page(rules, count, one) == has_page(rules, count, other)

  prove every rule in rules { rule.pattern.contains(one) == rule.pattern.contains(other) }

  if count > 0
      and response(rules, one) is :moved(next)
      and response(rules, other) is :moved(another) {
    alike_end_alike(rules, next, another, count - 1)
  }
}

proof fn page_lies_ahead(rules: [Rule], depth: Int, chain: Chain, address: [Int]) {
  require follows(rules, chain, address), chain.ending is :unresolved(_), chain.hops.size < depth
  claim has_page(rules, depth, address)
    == has_page(rules, depth - chain.hops.size - 1, chain.next_address(rules, address))

  hops_are_redirects(rules, chain.hops, address, chain.hops.size)
  redirects_add_up(rules, address, chain.hops.size, depth - chain.hops.size)
}

pub proof fn twin_has_page(rules: [Rule], depth: Int, one: Chain, other: Chain, address: Address) {
  require is_twin(rules, one, other), one.hops.size < depth
  require every member: Address {
    if one.family.contains(member) {
      follows(rules, one, member) and has_page(rules, depth, member)
    }
  }

  require other.family.contains(address), follows(rules, other, address)
  claim has_page(rules, depth, address)

  twin = counterpart(one.family, address)
  page_lies_ahead(rules, depth, one, twin)
  page_lies_ahead(rules, depth, other, address)
  alike_end_alike(
    rules,
    one.next_address(rules, twin),
    other.next_address(rules, address),
    depth - one.hops.size - 1,
  )
}
