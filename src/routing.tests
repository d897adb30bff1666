import ./families { identity }
import ./helpers { family_of, serve }

test "an earlier rule takes its part of a family away from a later one" {
  rules = [serve([(3, 4)]), serve([(0, 7)]), serve([(4, 4)])]
  expect split(Rulebook(rules), family_of([(3, 9)]), identity(1)) == [
    Share { family: family_of([(3, 4)]), rule: 0 },
    Share { family: family_of([(5, 7)]), rule: 1 },
    Share { family: family_of([(8, 9)]), rule: none },
  ]
}

test "a family is split by where the form sends it" {
  rules = [serve([(0, 9)]), serve([(1, 1), (0, 4)])]
  expect split(Rulebook(rules), family_of([(0, 9)]), [:fixed(1), :slot(0)]) == [
    Share { family: family_of([(0, 4)]), rule: 1 },
    Share { family: family_of([(5, 9)]), rule: none },
  ]
}

test "with no rules, nothing is taken" {
  family = family_of([(0, 9)])
  expect split(Rulebook([]), family, identity(1)) == [Share { family, rule: none }]
}

type Small = Int where 0 <= it < 4
data Corners { first: (Small, Small), second: (Small, Small) }

fn Corners.rule(self) -> Rule {
  serve([@first, @second].map(((one, other)) => (Int(min(one, other)), Int(max(one, other)))))
}

// Otherwise each kind of exception would multiply the families of every other.
test "a rule that the earlier ones take nothing from has one share" (patterns: List<Corners>) {
  rules = patterns.map(corners => corners.rule())
  shares = split(Rulebook(rules), family_of([(0, 3), (0, 3)]), identity(2))
  for index, rule in rules {
    if rules[..index].all(earlier => earlier.pattern.intersection(rule.pattern) is none) {
      expect shares.filter(share => share.rule == index).map(share => share.family)
        == [rule.pattern]
    }
  }
}

// The last rule has one rival and two segments, so it keeps up to two pieces. Each dot above it
// takes nothing from it, but cuts what's left once more.
fn last_shares(dots: Size, scope: Scope) -> List<Family> {
  rules = List.filled_by(dots, at => serve([(at, at), (at, at)]))
    + [serve([(0, 9), (9, 9)]), serve([(0, 9), (5, 9)])]
  split(Rulebook(rules), family_of([(0, 9), (0, 9)]), identity(2), scope)
    .filter(share => share.rule == dots + 1)
    .map(share => share.family)
}

test "a share stays in up to one piece for each rival and segment, and otherwise is cut afresh" {
  expect last_shares(1, :everything) == [family_of([(1, 9), (5, 8)]), family_of([(0, 0), (5, 8)])]
  expect last_shares(2, :everything) == [family_of([(0, 9), (5, 8)])]
}

test "within a scope, a share is always cut afresh, and there's none if nothing in scope is left" {
  family = family_of([(0, 9), (0, 9)])
  expect last_shares(1, scopes.scope_of(family, [family_of([(0, 9), (0, 8)])]))
    == [family_of([(0, 9), (5, 9)])]
  expect last_shares(1, scopes.scope_of(family, [family_of([(0, 9), (9, 9)])])).is_empty()
}

test "a rule that takes only members that are out of scope doesn't cut the family" {
  book = Rulebook([serve([(3, 3)]), serve([(9, 9)]), serve([(0, 9)])])
  expect split(
    book,
    family_of([(0, 9)]),
    identity(1),
    scopes.scope_of(family_of([(0, 9)]), [family_of([(4, 9)])]),
  )
    == [
      Share { family: family_of([(9, 9)]), rule: 1 },
      Share { family: family_of([(0, 8)]), rule: 2 },
    ]
}

test "a share isn't cut where it crosses an earlier one out of scope" {
  book = Rulebook([serve([(0, 0), (0, 9)]), serve([(0, 9), (0, 0)])])
  family = family_of([(0, 9), (0, 9)])
  scope = scopes.scope_of(family, family.without(family_of([(0, 0), (0, 0)])))
  expect split(book, family, identity(2), scope).map(share => share.family)
    == [book.rules[0].pattern, book.rules[1].pattern, family_of([(1, 9), (1, 9)])]
}
