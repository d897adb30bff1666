// Works out which families of addresses fare differently under two versions of the rules.
import ./chains { Chain }
import ./families { Address, Family, identity }
import ./limits { Depth }
import ./routes { arrivals_at, fixed_segments }
import ./routing { unclaimed }
import ./rulebook { Rulebook }
import ./scopes { scope_of }
import ./segments { Segment }
import ./trails { Bundle, Trail, bundles, trails_from }

// The two files have to be read with one vocabulary.
pub data Versions { was: Rulebook, now: Rulebook }

// In the order of the report.
pub table Kind | is_harmful: Bool {
  lost         | true
  diverted     | true
  unresolved   | true
  moved        | false
  gained       | false
}

// A kind of change, and the rule that first matches in each version.
pub data Heading { kind: Kind, was: Size?, now: Size? }

// The example has the change. So does the rest of the family, apart from what earlier old rules
// take, and from members that happen to come round or whose ends happen to coincide.
pub data Change { heading: Heading, family: Family, example: Address }

pub type Observation =
  | change(Change)
  | follower(page: Heading)  // an address follows a page that has this change

type Standing = served | redirected | no_page | cut_off

fn standing(trail: Trail) -> Standing {
  match trail.ending {
    :page(_) => if trail.stops.size == 1 { :served } else { :redirected }
    :not_found | :loop(_) => :no_page
    :unresolved(_) => :cut_off
  }
}

// The change to an address that doesn't follow its old page.
table kind_of(was: Standing, now: Standing) -> Kind? {
  :cut_off    | _           => :unresolved
  _           | :cut_off    => :unresolved
  :no_page    | :no_page    => none
  :no_page    | _           => :gained
  _           | :no_page    => :lost
  :redirected | _           => :diverted
  :served     | :redirected => :moved
  :served     | :served     => none
}

// Returns the changes to the addresses that start at a rule of the old version, and those that they
// follow.
pub fn changes_at(versions: Versions, index: Size, depth: Depth) -> List<Observation> {
  pattern = versions.was.rules[index].pattern
  arrivals = arrivals_at(versions.was, index)
  start = Chain { family: pattern, hops: [], ending: chains.ending_at(versions.was.rules, index) }
  chains.follow(versions.was, start, depth, scope_of(pattern, arrivals))
    .flat_map(chain => changes_along(versions.now, chain, arrivals, depth))
}

// Returns the changes to the addresses that matched no rule, and now start at this one.
pub fn changes_from_nothing(versions: Versions, index: Size, depth: Depth) -> List<Observation> {
  pattern = versions.now.rules[index].pattern
  unchanged = identity(pattern.slots.size)
  unclaimed(versions.was, pattern, unchanged, versions.was.rules.size)
    .flat_map(unmatched => unclaimed(versions.now, unmatched, unchanged, index))
    .flat_map(family => {
      changes_along(versions.now, Chain { family, hops: [], ending: :not_found }, [family], depth)
    })
}

// Returns the changes to those of the arrivals that took this chain in the old version.
fn changes_along(
  book: Rulebook,
  chain: Chain,
  arrivals: [Family],
  depth: Depth,
) -> List<Observation> {
  var changes = List<Observation>()
  was = Trail.of(chain)
  members = chain.family.parts_in(arrivals)
  for part in chains.trace_family(book, chain.family, depth, scope_of(chain.family, members)) {
    now = Trail.of(part)
    if ends_alike(part.family, was, now) { continue }
    avoid = fixed_segments(was.terms() + now.terms())
    for pair in bundles(part.family, [copy was, now], members, avoid) {
      changes.append(changes_in(book, pair, members, avoid, depth))
    }
  }

  changes
}

// A quick test for most families of most edits, which have no change and follow none.
fn ends_alike(family: Family, was: Trail, now: Trail) -> Bool {
  match (standing(was), standing(now)) {
    (:no_page, :no_page) => true
    (:served | :redirected, :served | :redirected) => family.agrees_on(was.end(), now.end())
    else => false
  }
}

// The pair has the trails that its family takes in the old version and in the new.
fn changes_in(
  book: Rulebook,
  pair: Bundle,
  arrivals: [Family],
  avoid: [Segment],
  depth: Depth,
) -> List<Observation> {
  (was, now) = (pair.trails[0], pair.trails[1])
  if standing(was) is not :redirected or standing(now) is :cut_off {
    kind = kind_of(standing(was), standing(now)) else return []
    return [:change(change(kind, pair, pair.example))]
  }

  members = pair.family.parts_in(arrivals)
  triples = trails_from(book, pair.family, members, was.end(), depth)
    .flat_map(((family, page)) => bundles(family, [copy was, copy now, copy page], members, avoid))
  var changes = triples.filter_map(triple => redirected_change(triple, members, avoid))
  if changes.size == triples.size { changes = rejoined(changes, pair) }

  changes.map(each => Observation.change(each))
    + triples
      .filter_map(triple => followed_change(triple, members))
      .map(page => Observation.follower(page))
}

// The old page's trail isn't printed, so it doesn't split a family that changes in one way
// throughout.
fn rejoined(take parts: List<Change>, pair: Bundle) -> List<Change> {
  first = parts.first_where(part => part.example == pair.example) else parts.first() else return []
  if parts.any(part => part.heading != first.heading) { return parts }
  [Change { ..first, family: pair.family }]
}

// The triple's third trail is that of its old page in the new version.
fn redirected_change(triple: Bundle, arrivals: [Family], avoid: [Segment]) -> Change? {
  (now, page) = (triple.trails[1], triple.trails[2])
  match (standing(now), standing(page)) {
    (_, :cut_off) => change(:unresolved, triple, triple.example)
    (:no_page, :no_page) => none
    (:no_page, _) => change(:lost, triple, triple.example)
    (_, :no_page) => change(:diverted, triple, triple.example)
    else => {
      for part in triple.family.parts_in(arrivals) {
        if part.differing_member(now.end(), page.end(), avoid) is some(example) {
          return change(:diverted, triple, example)
        }
      }

      none
    }
  }
}

// Returns the change to the triple's old page, if it has one and some arrival follows it.
fn followed_change(triple: Bundle, arrivals: [Family]) -> Heading? {
  (was, now, page) = (triple.trails[0], triple.trails[1], triple.trails[2])
  :page(rule) = was.ending else panic("the triple had a page")
  kind: Kind = match (standing(now), standing(page)) {
    (:no_page, :no_page) => :lost
    (:served | :redirected, :redirected) => {
      parts = triple.family.parts_in(arrivals)
      if parts.all(part => part.agreeing_member(now.end(), page.end()) is none) { return none }
      :moved
    }
    else => return none
  }

  Heading { kind, was: rule, now: page.first_rule }
}

fn change(kind: Kind, bundle: Bundle, example: Address) -> Change {
  heading = Heading { kind, was: bundle.trails[0].first_rule, now: bundle.trails[1].first_rule }
  Change { heading, family: bundle.family, example }
}
