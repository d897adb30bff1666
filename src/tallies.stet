// Counts a finding's routes, of which there can be millions, and holds on to just the widest.
//
// Each route is counted once, in one of three ways. `count_and_rank` takes one that may be shown,
// `count_outranked` one that's known to be too narrow, and `count_in_bulk` many of those at once.
import big
import ./chains { Chain }
import ./counts { Count }
import ./families { Address, Family }
import ./limits { FamilyCount }
import ./routes { Route, has_route }
import ./widths { Rank, is_kept_or_narrow, is_widest_first, widest, width }

pub type Tally {
  pub readonly limit: FamilyCount,
  pub readonly routes: List<Route>,  // cut back to the limit whenever there are twice as many
  floor: Rank?,                      // of the last route that made the latest cut
  pub readonly count: Count,         // of all the routes, however they were counted
  pub readonly fewest_redirects: Size,
  pub readonly most_redirects: Size,
}
  claim 1 <= @routes.size <= @count.value() and @routes.size < 2 * @limit
  claim if @floor is some(floor) {
    @count.value() > @limit
      and every route in @routes { width(route.chain.family.slots) >= floor.width.value() }
  }

// True if the family is still in the running, or is no wider than any that is.
pub spec fn Tally.has_weighed(self, family: Family) -> Bool {
  (any route in @routes { route.chain.family == family })
    or (@floor is some(floor) and width(family.slots) <= floor.width.value())
}

// True if the address is in one of the routes, or some routes will be left out.
pub spec fn Tally.may_have(self, address: [Int]) -> Bool {
  @count.value() > @limit or has_route(@routes, address)
}

// True if the tally has forgotten nothing that matters of an earlier one.
pub spec fn Tally.includes(self, earlier: Tally) -> Bool {
  @limit == earlier.limit
    and (every family: Family { not earlier.has_weighed(family) or @has_weighed(family) })
    and every address: Address { not earlier.may_have(address) or @may_have(address) }
}

pub fn Tally.new(route: Route, limit: FamilyCount) -> Tally {
  claim result.limit == limit and result.routes == [route] and result.count.value() == 1

  redirects = route.chain.hops.size
  Tally {
    limit,
    routes: [route],
    floor: none,
    count: Count(1),
    fewest_redirects: redirects,
    most_redirects: redirects,
  }
}

// True if a route with this family would be left out, whatever comes later.
pub fn Tally.outranks(self, family: Family) -> Bool {
  claim if result {
    @count.value() > @limit and @has_weighed(family)
  } else {
    @floor is not some(floor) or width(family.slots) >= floor.width.value()
  }

  @floor is some(floor) and not Rank.of(family).is_before(floor)
}

// Counts a route, and holds on to it for as long as it may be among the widest.
pub fn Tally.count_and_rank(edit self, route: Route) {
  claim @count.value() == (old @count).value() + 1
  claim @includes(old self) and @has_weighed(route.chain.family)
  claim every each in @routes { each == route or (old @routes).has(each) }
  claim every address: Address {
    if route.chain.family.contains(address) { @may_have(address) }
  }

  @count_one(route.chain.hops.size)
  if @outranks(route.chain.family) { return }
  @routes.push(route)
  if @routes.size / 2 >= @limit {
    @routes = widest(@routes, @limit, each => each.chain.family)
    @floor = Rank.of(@routes[@routes.size - 1].chain.family)
  }
}

// Counts a chain that can't be among the widest, so nobody has to find an example for it.
pub fn Tally.count_outranked(edit self, chain: Chain) {
  proved require @has_weighed(chain.family), @count.value() > @limit
  claim @includes(old self) and @routes == old @routes
  claim @count.value() == (old @count).value() + 1

  @count_one(chain.hops.size)
}

// Counts routes that are as narrow and as long as some that were outranked, so that they can change
// nothing but the count.
pub fn Tally.count_in_bulk(edit self, more: Count) {
  require @is_over_limit()
  claim @includes(old self) and @routes == old @routes and @count.value() > @limit
  claim @count.value() == (old @count).value() + more.value()

  @count.add(more)
}

fn Tally.count_one(edit self, redirects: Size) {
  claim @includes(old self) and @routes == old @routes
  claim @count.value() == (old @count).value() + 1

  @count.add(Count(1))
  @fewest_redirects = min(@fewest_redirects, redirects)
  @most_redirects = max(@most_redirects, redirects)
}

// True if `widest` leaves some of the routes out.
pub fn Tally.is_over_limit(self) -> Bool {
  claim result == (@count.value() > @limit)

  @count.is_more_than(@limit)
}

pub fn Tally.left_out(self) -> big.Integer {
  claim result.value() == max(@count.value() - @limit, 0)

  if @is_over_limit() { @count.total().sub_int(@limit) } else { big.Integer.from_int(0) }
}

pub spec fn families_of(found: [Route]) -> [Family] { found.map(route => route.chain.family) }

pub fn Tally.widest(self) -> List<Route> {
  claim 1 <= result.size <= @limit and every route in result { @routes.has(route) }
  claim is_widest_first(families_of(result))
  claim every family: Family {
    if @has_weighed(family) { is_kept_or_narrow(family, families_of(result)) }
  }

  claim every address: Address {
    if @count.value() <= @limit and @may_have(address) { has_route(result, address) }
  }

  widest(@routes, @limit, route => route.chain.family)
}
