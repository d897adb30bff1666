import ./families { identity }
import ./helpers { family_of, redirect }
import ./rulebook { Rulebook }
import ./trails { trails_from }

const swap_rule = redirect([(0, 9), (0, 9)], [:slot(1), :slot(0)])

test "a family that's sent only to where a swap changes nothing loops as a whole" {
  family = family_of([(0, 9)])
  [(_, trail)] = trails_from(
    Rulebook([swap_rule]),
    family,
    [family],
    [:slot(0), :slot(0)],
    1,
  ) else {
    panic("expected one trail")
  }

  expect trail.ending == :unresolved(0)
  expect bundles(family, [trail], [family], []).map(each => (each.family, each.trails[0].ending))
    == [(family, :loop(0))]
}

test "an example that comes round early on any trail takes the members like it out of its family" {
  family = family_of([(0, 1), (0, 0)])
  served = Trail { stops: [identity(2)], first_rule: 0, ending: :page(0) }
  swapped = Trail {
    stops: [identity(2), [:slot(1), :slot(0)]],
    first_rule: 0,
    ending: :unresolved(0),
  }

  found = bundles(family, [served, swapped], [family], [])
  expect found.map(each => (each.family, each.example, each.trails)) == [
    (family_of([(0, 0), (0, 0)]), [0, 0], [served, Trail { ..swapped, ending: :loop(0) }]),
    (family_of([(1, 1), (0, 0)]), [1, 0], [served, swapped]),
  ]
}

test "a family with no arrivals has no bundle" {
  expect bundles(family_of([(0, 4)]), [], [family_of([(5, 9)])], []).is_empty()
}

test "an example that comes round early on two trails has both cut short" {
  family = family_of([(0, 1), (0, 1)])
  trails = [[Term.fixed(0), :slot(1)], [Term.slot(0), :fixed(1)]].map(form => Trail {
    stops: [identity(2), form],
    first_rule: 0,
    ending: :unresolved(0),
  })

  expect bundles(family, trails, [family], [])
      .map(each => (each.family, each.trails.map(trail => trail.ending is :loop(_))))
    == [
      (family_of([(0, 0), (1, 1)]), [true, true]),
      (family_of([(0, 0), (0, 0)]), [true, false]),
      (family_of([(1, 1), (0, 1)]), [false, false]),
    ]
}
