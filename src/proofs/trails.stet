// Why a trail's ending is what becomes of a visitor who takes it.
part of trails

pub proof fn chain_is_trail(rules: [Rule], depth: Int, chain: Chain, trail: Trail, address: [Int]) {
  require follows(rules, chain, address), is_finished(chain, depth), depth >= 1
  require is_trail_of(trail, chain), address.size == chain.family.slots.size
  claim is_taken(rules, depth, trail, address, address)

  visitor_follows(rules, chain, address, depth)
  prove filled(trail.stops[0], address) == address
}

pub proof fn ending_is_met(rules: [Rule], depth: Int, trail: Trail, member: [Int], start: [Int]) {
  require is_taken(rules, depth, trail, member, start)
  claim first_match(rules, start) == trail.first_rule
  claim if trail.ending is not :unresolved(_) {
    (response(rules, start) is :moved(_)) == (trail.stops.size > 1)
  }

  claim if trail.ending is :page(rule) {
    has_page(rules, depth, start)
      and location_after(rules, start, depth) == filled(trail.end(), member)
      and first_match(rules, location_after(rules, start, depth)) == rule
  }

  claim if trail.ending is not :page(_) { not has_page(rules, depth, start) }
  claim if trail.ending is not :unresolved(_) { not is_cut_off(rules, depth, start) }
  claim if trail.ending is :unresolved(_) and never_comes_round(trail, member) {
    is_cut_off(rules, depth, start)
  }

  last = trail.stops.size - 1
  match trail.ending {
    :page(_) | :not_found => stays_there(rules, start, last, depth)
    :loop(back_to) => never_stops(rules, start, back_to, last, depth)
    :unresolved(_) => {}
  }
}

// A visitor who has come round is ever after at one of the addresses so far.
proof fn never_stops(rules: [Rule], start: [Int], back_to: Int, last: Int, count: Int) {
  require 0 <= back_to < last, count >= 0
  require location_after(rules, start, back_to) == location_after(rules, start, last)
  claim any at in 0..last {
    location_after(rules, start, count) == location_after(rules, start, at)
  }

  if count >= last {
    never_stops(rules, start, back_to, last, count - (last - back_to))
    redirects_add_up(rules, start, back_to, count - last)
    redirects_add_up(rules, start, last, count - last)
  }
}
