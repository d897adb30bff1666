import ./helpers { routes_from_rule }
import ./samples { for_each_sample }
import ./site { read_site }
import ./widths { widest }

// Holds each rule's survey against the list of all its routes.
fn expect_plain_answers(text: Str, limits: Limits) {
  book = read_site(text).book
  for index in 0..book.rules.size {
    found = survey(book, index, limits)
    groups = routes_from_rule(book, index, limits.depth)
      .group_by(route => cause_of(route.chain, limits.long))
    expect found.has_harmless_route == groups.has(none)
    expect found.tallies.keys() == groups.filter_map((cause, _) => cause)
    for cause, tally in found.tallies {
      all = groups[cause]
      lengths = all.map(route => route.chain.hops.size)
      expect tally.widest() == widest(all, limits.families, route => route.chain.family)
      expect tally.count == all.size
      expect tally.fewest_redirects == lengths.min() and tally.most_redirects == lengths.max()
    }
  }
}

test "a survey says just what listing every route would" {
  set_time_limit(120s)
  for_each_sample(sample => expect_plain_answers(sample.text, sample.limits))
}
