import ./helpers { family_of, redirect, serve }
import ./routing { Rule }
import ./rulebook { Rulebook }

fn versions(was: [Rule], now: [Rule]) -> Versions {
  Versions { was: Rulebook(was), now: Rulebook(now) }
}

// Returns the kind, the family and the example of each change at the old version's first rule.
fn outline(was: [Rule], now: [Rule], depth: Depth = 20) -> List<(Kind, Family, Address)> {
  changes_from_rule(versions(was, now), 0, depth)
    .filter_map(seen => if seen is :change(each) { each } else { none })
    .map(each => (each.heading.kind, each.family, each.example))
}

fn page(at: Int) -> Rule { serve([(at, at)]) }
fn sends(from: Int, to: Int) -> Rule { redirect([(from, from)], [:fixed(to)]) }

fn kinds(was: [Rule], now: [Rule], depth: Depth = 20) -> List<Kind> {
  outline(was, now, depth).map(each => each.0)
}

test "a page is kept, moved or lost" {
  expect kinds([page(0)], [serve([(0, 9)])]).is_empty()
  expect kinds([page(0)], [sends(0, 1), page(1)]) == [:moved]
  expect kinds([page(0)], each<List<Rule>>([], [sends(0, 1)], [sends(0, 0)])) == [:lost]
}

test "an address that looped or met a dead end changes only if it gains a page" {
  expect kinds([sends(0, 1)], each<List<Rule>>([], [sends(0, 0)])).is_empty()
  expect kinds([sends(0, each(0, 1))], [page(0)]) == [:gained]
}

test "a redirected address follows its page, wherever that goes" {
  was = [sends(0, 1), page(1)]
  expect kinds(was, [sends(0, 2), sends(1, 2), page(2)]).is_empty()
  expect kinds(was, [sends(1, 0), page(0)]).is_empty()
  expect kinds(was, []).is_empty()
  expect kinds(was, [page(1)]) == [:lost]
  expect kinds(was, [page(0), page(each(1, 2))]) == [:diverted]
}

test "an address is unresolved if either of its chains is cut off, or its old page's new one" {
  long = [sends(0, 1), sends(1, 2), page(2)]
  expect kinds(long, long, depth: 1) == [:unresolved]
  expect kinds(long, [], depth: 1) == [:unresolved]
  expect kinds([page(0)], long, depth: 1) == [:unresolved]
  expect kinds([sends(3, 0), page(0)], long + [sends(3, 2)], depth: 1) == [:unresolved]
}

test "a diverted family's example isn't one whose ends coincide" {
  pages = serve([(5, 5), (0, 9), (0, 9)])
  ranges = [(0, 1), (0, 0)]
  was = [redirect(ranges, [:fixed(5), :slot(0), :slot(1)]), pages]
  now = [redirect(ranges, [:fixed(5), :slot(1), :slot(0)]), pages]
  expect outline(was, now) == [(:diverted, family_of(ranges), [1, 0])]
}

test "an address that matched no rule belongs to the new rule that first matches it" {
  both = versions([page(0)], [page(9), serve([(0, 9)])])
  heading = Heading { kind: :gained, was: none, now: 1 }
  expect changes_from_no_rule(both, 1, 20)
    == [:change(Change { heading, family: family_of([(1, 8)]), example: [1] })]
}

test "an address that matched no rule is broken by a loop or a dead end, unless it's cut off" {
  both = versions([page(9)], [sends(0, 1), sends(1, each(0, 2))])
  (depth, kind) = each<(Depth, Kind)>((2, :broken), (1, :unresolved))
  heading = Heading { kind, was: none, now: 0 }
  expect changes_from_no_rule(both, 0, depth)
    == [:change(Change { heading, family: family_of([(0, 0)]), example: [0] })]
}

fn followed(was: [Rule], now: [Rule]) -> List<Heading> {
  changes_from_rule(versions(was, now), 0, 20)
    .filter_map(seen => if seen is :follower(each) { each.page } else { none })
}

test "an address is noted as a follower if its page is lost or moved, and it goes the same way" {
  was = [sends(0, 1), page(1)]
  expect followed(was, []) == [Heading { kind: :lost, was: 1, now: none }]
  expect followed(was, [sends(1, 0), page(0)]) == [Heading { kind: :moved, was: 1, now: 0 }]
  expect followed(was, each<List<Rule>>(was, [page(0)], [sends(1, 2), page(2), page(0)])).is_empty()
}

test "an address whose ends only happen to coincide follows its page" {
  was = [redirect([(0, 4)], [:fixed(1), :slot(0)]), serve([(1, 1), (0, 9)])]
  rest: List<Rule> = [redirect([(1, 1), (0, 9)], [:fixed(2), :slot(1)]), serve([(2, 2), (0, 9)])]
  expect followed(was, rest + [redirect([(0, 4)], [:fixed(2), :fixed(4)])]).size == 1
  expect followed(was, rest + [redirect([(0, 4)], [:fixed(2), :fixed(5)])]).is_empty()
}

test "where the old pages go splits a family only if its parts change differently" {
  pages = serve([(1, 1), (0, 9)])
  was = [redirect([(0, 9)], [:fixed(1), :slot(0)]), pages]
  renamed = redirect([(1, 1), (5, 5)], [:fixed(1), :fixed(6)])
  dropped = redirect([(1, 1), (5, 5)], [:fixed(20)])
  expect outline(was, [renamed, pages]) == [(:lost, family_of([(0, 9)]), [0])]
  expect outline(was, [dropped, pages]).map(each => each.1)
    == family_of([(0, 9)]).without(family_of([(5, 5)]))
}
