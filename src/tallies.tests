import ./chains { Hop }
import ./helpers { family_of }

type Small = Int where 1 <= it <= 4

test "a tally keeps what ranking all the routes at once would" (
  first: [Small; 3],
  others: List<[Small; 3]>,
  limit: Small,
) {
  var found = List<Route>()
  for at, [wide, high, redirects] in List.filled(1, first) + others {
    family = family_of([(at, at), (1, wide), (1, high)])
    hops = List.filled(redirects, Hop { rule: 0, to: [] })
    found.push(Route { chain: Chain { family, hops, ending: :not_found }, example: [at, 1, 1] })
  }

  var tally = Tally(found[0], limit)
  for route in found[1..] { tally.count_and_rank(route) }

  lengths = found.map(route => route.chain.hops.size)
  expect tally.widest() == widest(found, limit, route => route.chain.family)
  expect tally.count.total().to_int() == found.size
  expect tally.fewest_redirects == lengths.min() and tally.most_redirects == lengths.max()
}
