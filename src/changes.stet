// Works out which families of addresses fare differently under two versions of the rules.
//
// Each step narrows a family down, and hands the parts to the next:
// 1. `changes_from_rule` splits an old rule's addresses by their chains in the old version, and
//    `changes_from_no_rule` does the same for those that no old rule matched.
// 2. `follow_in_new` splits those by their chains in the new version.
// 3. `pick_examples` drops what plainly hasn't changed, and gives the rest examples.
// 4. `judge_pair` reads the change from the two trails, if they're enough to tell.
// 5. `judge_by_old_page` takes those that were redirected to a page, and asks where that page went.
import ./bundles {
  Bundle, bundles, fixed_segments, has_example, is_bundled, is_part, stops_in_time,
}
import ./chains { Chain, follows, is_covered, is_finished, is_well_formed }
import ./families { Address, Family, Term, filled, fits, identity, is_in_any }
import ./limits { Depth }
import ./routes { arrivals_at }
import ./routing { first_match, gets_past, location_after, unclaimed }
import ./scopes { scope_of }
import ./segments { Segment }
import ./trails { Trail, is_taken, never_comes_round, trails_from }
import ./verdicts { Heading, Kind, Versions, accounts_for, change_to, is_follower, is_true_of }

part proofs/changes

// The example has the change. So does the rest of the family, apart from what earlier old rules
// take, and from members that happen to come round or whose ends happen to coincide.
pub data Change { heading: Heading, family: Family, example: Address }

// An address that starts at the old rule, and follows a page that has this change.
pub data Follower { rule: Size?, example: Address, page: Heading }

pub type Observation = change(Change) | follower(Follower)

pub spec fn is_real_change(versions: Versions, depth: Int, change: Change) -> Bool {
  change.family.contains(change.example)
    and is_true_of(versions, depth, change.example, change.heading)
}

pub spec fn is_real(versions: Versions, depth: Int, seen: Observation) -> Bool {
  match seen {
    :change(change) => is_real_change(versions, depth, change)
    :follower(each) => is_follower(versions, depth, each.example, each.rule, each.page)
  }
}

// True if the address has no change, or one that's among the observations.
pub spec fn is_observed(
  versions: Versions,
  depth: Int,
  seen: [Observation],
  address: [Int],
) -> Bool {
  change_to(versions, depth, address) is none or any each in seen {
    each is :change(change) and accounts_for(versions, depth, address, change.heading)
  }
}

type Standing = served | redirected | no_page(Lack) | cut_off

// An address is stranded if it's redirected into a loop or a dead end.
type Lack = unmatched | stranded

fn standing(trail: Trail) -> Standing {
  match trail.ending {
    :page(_) => if trail.stops.size == 1 { :served } else { :redirected }
    :not_found | :loop(_) => :no_page(if trail.stops.size == 1 { :unmatched } else { :stranded })
    :unresolved(_) => :cut_off
  }
}

// The change to an address that doesn't follow its old page.
table kind_of(was: Standing, now: Standing) -> Kind? {
  :cut_off             | _                   => :unresolved
  _                    | :cut_off            => :unresolved
  :no_page(:unmatched) | :no_page(:stranded) => :broken
  :no_page(_)          | :no_page(_)         => none
  :no_page(_)          | _                   => :gained
  _                    | :no_page(_)         => :lost
  :redirected          | _                   => :diverted
  :served              | :redirected         => :moved
  :served              | :served             => none
}

// A family whose members take one trail in the old version and one in the new, and its example.
data Pair { family: Family, example: Address, was: Trail, now: Trail }

// A pair that was redirected to a page, and the trail that the page's address takes in the new
// version.
data Triple { pair: Pair, page: Trail }

// A bundle has its trails in the order that they were given in: old, new, and then the page's.
fn Pair.of(take bundle: Bundle) -> Pair {
  require bundle.trails.size == 2
  claim result.is_made_of(old bundle)

  now = bundle.trails.pop() else panic("there are two")
  was = bundle.trails.pop() else panic("there are two")
  Pair { family: take bundle.family, example: take bundle.example, was, now }
}

fn Triple.of(take bundle: Bundle) -> Triple {
  require bundle.trails.size == 3
  claim result.is_made_of(old bundle)

  page = bundle.trails.pop() else panic("there are three")
  Triple { pair: Pair.of(bundle), page }
}

fn Pair.change(self, kind: Kind, example: Address) -> Change {
  heading = Heading { kind, was: @was.first_rule, now: @now.first_rule }
  Change { heading, family: @family, example }
}

// Step 1. Returns the changes to the addresses that start at a rule of the old version, and those
// that they follow.
pub fn changes_from_rule(versions: Versions, index: Size, depth: Depth) -> List<Observation> {
  claim every each in result { is_real(versions, depth, each) }
  claim every address: Address {
    if first_match(versions.was.rules, address) == index {
      is_observed(versions, depth, result, address)
    }
  }

  pattern = versions.was.rules[index].pattern
  arrivals = arrivals_at(versions.was, index)
  start = Chain { family: pattern, hops: [], ending: chains.ending_at(versions.was.rules, index) }
  followed = chains.follow(versions.was, start, depth, scope_of(pattern, arrivals))
  var seen = List<Observation>()
  for at, chain in followed {
    invariant every address: Address {
      if is_covered(followed[..at], address) and is_in_any(arrivals, address) {
        is_observed(versions, depth, seen, address)
      }
    }

    seen.append(follow_in_new(versions, chain, arrivals, depth))
  }

  seen
}

// Step 1. Returns the changes to the addresses that matched no rule, and now start at this one.
pub fn changes_from_no_rule(versions: Versions, index: Size, depth: Depth) -> List<Observation> {
  claim every each in result { is_real(versions, depth, each) }
  claim every address: Address {
    if first_match(versions.was.rules, address) is none
        and first_match(versions.now.rules, address) == index {
      is_observed(versions, depth, result, address)
    }
  }

  fresh = newly_matched(versions, index)
  var seen = List<Observation>()
  for at, family in fresh {
    invariant every address: Address {
      if is_in_any(fresh[..at], address) { is_observed(versions, depth, seen, address) }
    }

    unmatched = Chain { family, hops: [], ending: :not_found }
    seen.append(follow_in_new(versions, unmatched, [family], depth))
  }

  seen
}

fn newly_matched(versions: Versions, index: Size) -> List<Family> {
  claim every address: Address {
    is_in_any(result, address)
      == (first_match(versions.was.rules, address) is none
        and first_match(versions.now.rules, address) == index)
  }

  pattern = versions.now.rules[index].pattern
  unchanged = identity(pattern.slots.size)
  unmatched = unclaimed(versions.was, pattern, unchanged, versions.was.rules.size)
  var found = List<Family>()
  for at, family in unmatched {
    invariant every address: Address {
      is_in_any(found, address)
        == (is_in_any(unmatched[..at], address) and gets_past(versions.now.rules, index, address))
    }

    found.append(unclaimed(versions.now, family, unchanged, index))
  }

  found
}

// Step 2. Returns the changes to those of the arrivals that took this chain in the old version.
fn follow_in_new(
  versions: Versions,
  chain: Chain,
  arrivals: [Family],
  depth: Depth,
) -> List<Observation> {
  proved require is_well_formed(versions.was.rules, chain), is_finished(chain, depth)
  proved require every address: Address {
    if chain.family.contains(address) and is_in_any(arrivals, address) {
      follows(versions.was.rules, chain, address)
    }
  }

  claim every each in result { is_real(versions, depth, each) }
  claim every address: Address {
    if chain.family.contains(address) and is_in_any(arrivals, address) {
      is_observed(versions, depth, result, address)
    }
  }

  was = Trail.of(chain)
  members = chain.family.parts_in(arrivals)
  parts = chains.trace_family(versions.now, chain.family, depth, scope_of(chain.family, members))
  var seen = List<Observation>()
  for at, part in parts {
    invariant every address: Address {
      if is_covered(parts[..at], address) and is_in_any(members, address) {
        is_observed(versions, depth, seen, address)
      }
    }

    now = Trail.of(part)
    prove every address: Address {
      if part.family.contains(address) and is_in_any(members, address) {
        takes_both(versions, depth, was, now, address)
      }
    } by {
      // Each version's chain is right for the address, and so is the trail that's made from it.
      trails.chain_is_trail(versions.was.rules, depth, chain, was, address)
      trails.chain_is_trail(versions.now.rules, depth, part, now, address)
    }

    proof families.has_member(part.family)
    seen.append(pick_examples(versions, part.family, was, now, members, depth))
  }

  seen
}

// Step 3. Returns the changes to those of the arrivals that are in the family, given their two
// trails.
fn pick_examples(
  versions: Versions,
  family: Family,
  was: Trail,
  now: Trail,
  arrivals: [Family],
  depth: Depth,
) -> List<Observation> {
  proved require are_taken(versions, depth, family, was, now, arrivals)
  claim every each in result { is_real(versions, depth, each) }
  claim every address: Address {
    if family.contains(address) and is_in_any(arrivals, address) {
      is_observed(versions, depth, result, address)
    }
  }

  if is_plainly_unchanged(family, was, now) {
    prove every address: Address {
      if family.contains(address) and is_in_any(arrivals, address) {
        change_to(versions, depth, address) is none
      }
    } by {
      two_trails_judge(versions, depth, was, now, address)
    }

    return []
  }

  avoid = fixed_segments(was.terms() + now.terms())
  found = bundles(family, [was, now], arrivals, avoid)
  spec all = found
  var seen = List<Observation>()
  for at, bundle in take found {
    invariant every address: Address {
      if is_bundled(all[..at], address) and is_in_any(arrivals, address) {
        is_observed(versions, depth, seen, address)
      }
    }

    pair = Pair.of(bundle)
    proof part_is_pair(versions, depth, pair, all[at], family, was, now, arrivals)
    seen.append(judge_pair(versions, pair, arrivals, avoid, depth))
  }

  seen
}

// A quick test for most families of most edits, which have no change and follow none.
fn is_plainly_unchanged(family: Family, was: Trail, now: Trail) -> Bool {
  proved require was.is_for(family.slots.size), now.is_for(family.slots.size)

  if was.ending is :page(_) and now.ending is :page(_) {
    family.agrees_on(was.end(), now.end())
  } else {
    kind_of(standing(was), standing(now)) is none
  }
}

// Step 4. Returns the changes to those of the arrivals that are in the pair.
fn judge_pair(
  versions: Versions,
  pair: Pair,
  arrivals: [Family],
  avoid: [Segment],
  depth: Depth,
) -> List<Observation> {
  proved require is_pair(versions, depth, pair, arrivals)
  claim every each in result { is_real(versions, depth, each) }
  claim every address: Address {
    if pair.family.contains(address) and is_in_any(arrivals, address) {
      is_observed(versions, depth, result, address)
    }
  }

  Pair { was, now, .. } = pair
  if standing(was) is not :redirected or standing(now) is :cut_off {
    prove every address: Address {
      if pair.family.contains(address) and is_in_any(arrivals, address) {
        is_judged_by_two(versions, depth, was, now, address)
      }
    } by {
      two_trails_judge(versions, depth, was, now, address)
    }

    kind = kind_of(standing(was), standing(now)) else return []
    return [:change(pair.change(kind, pair.example))]
  }

  judge_by_old_page(versions, pair, arrivals, avoid, depth)
}

// Step 5. An address that was redirected to a page has no change of its own if it follows that
// page.
fn judge_by_old_page(
  versions: Versions,
  pair: Pair,
  arrivals: [Family],
  avoid: [Segment],
  depth: Depth,
) -> List<Observation> {
  proved require is_pair(versions, depth, pair, arrivals), needs_page(pair.was, pair.now)
  claim every each in result { is_real(versions, depth, each) }
  claim every address: Address {
    if pair.family.contains(address) and is_in_any(arrivals, address) {
      is_observed(versions, depth, result, address)
    }
  }

  members = pair.family.parts_in(arrivals)
  triples = with_page_trails(versions, pair, members, avoid, depth)
  var changes = List<Change>(), followers = List<Observation>()
  for at, triple in triples {
    invariant every each in changes {
      is_real_change(versions, depth, each) and pair.family.contains(each.example)
    }

    invariant every each in followers { is_real(versions, depth, each) }
    invariant every address: Address {
      if has_triple(triples[..at], address) and is_in_any(members, address) {
        is_among(versions, depth, changes, address)
      }
    }

    if redirected_change(versions, depth, triple, members, avoid) is some(found) {
      changes.push(found)
    }

    if follower_in(versions, depth, triple, members) is some(found) {
      followers.push(:follower(found))
    }
  }

  if changes.size == triples.size { changes = rejoined(changes, pair) }

  changes.map(each => Observation.change(each)) + followers
}

// Splits a pair by where its old pages go in the new version.
fn with_page_trails(
  versions: Versions,
  pair: Pair,
  arrivals: [Family],
  avoid: [Segment],
  depth: Depth,
) -> List<Triple> {
  proved require is_pair(versions, depth, pair, arrivals), needs_page(pair.was, pair.now)
  claim every triple in result {
    is_triple(versions, depth, triple, arrivals) and every address: Address {
      if triple.pair.family.contains(address) { pair.family.contains(address) }
    }
  }

  claim every address: Address {
    if pair.family.contains(address) and is_in_any(arrivals, address) {
      has_triple(result, address)
    }
  }

  parts = trails_from(versions.now, pair.family, arrivals, pair.was.end(), depth)
  var found = List<Triple>()
  for at, (family, page) in parts {
    invariant every address: Address {
      if is_in_any(arrivals, address) and any (part, _) in parts[..at] { part.contains(address) } {
        has_triple(found, address)
      }
    }

    found.append(triples_in(versions, family, pair, page, arrivals, avoid, depth))
  }

  found
}

// Picks examples for a part of the pair whose old pages take one trail. The versions and the depth
// are only for the claims.
fn triples_in(
  versions: Versions,
  part: Family,
  pair: Pair,
  page: Trail,
  arrivals: [Family],
  avoid: [Segment],
  depth: Depth,
) -> List<Triple> {
  proved require are_all_taken(versions, depth, part, pair.was, pair.now, page, arrivals)
  claim every triple in result {
    is_triple(versions, depth, triple, arrivals) and every address: Address {
      if triple.pair.family.contains(address) { part.contains(address) }
    }
  }

  claim every address: Address {
    if part.contains(address) and is_in_any(arrivals, address) { has_triple(result, address) }
  }

  found = bundles(part, [pair.was, pair.now, page], arrivals, avoid)
  spec all = found
  var triples = List<Triple>()
  for at, bundle in take found {
    triple = Triple.of(bundle)
    proof part_is_triple(versions, depth, triple, all[at], part, pair.was, pair.now, page, arrivals)
    triples.push(triple)
  }

  triples
}

// The old page's trail isn't printed, so it doesn't split a family that changes in one way
// throughout.
fn rejoined(take parts: List<Change>, pair: Pair) -> List<Change> {
  claim every part in old parts {
    any each in result { each.heading == part.heading }
  }

  claim every each in result {
    any part in old parts {
      each.heading == part.heading
        and each.example == part.example
        and (each.family == part.family or each.family == pair.family)
    }
  }

  first = parts.first_where(part => part.example == pair.example) else parts.first() else return []
  if parts.any(part => part.heading != first.heading) { return parts }
  [Change { ..first, family: pair.family }]
}

// Here and in `follower_in`, the versions and the depth are only for the claims.
fn redirected_change(
  versions: Versions,
  depth: Depth,
  triple: Triple,
  arrivals: [Family],
  avoid: [Segment],
) -> Change? {
  proved require is_triple(versions, depth, triple, arrivals)
  claim if result is some(found) {
    found.family == triple.pair.family and is_real_change(versions, depth, found)
  }

  claim every address: Address {
    if triple.pair.family.contains(address) and is_in_any(arrivals, address) {
      change_to(versions, depth, address) is none
        or (result is some(found) and accounts_for(versions, depth, address, found.heading))
    }
  }

  Triple { pair, page } = triple
  Pair { was, now, .. } = pair
  prove every address: Address {
    if triple.pair.family.contains(address) and is_in_any(arrivals, address) {
      is_judged_by_three(versions, depth, was, now, page, address)
    }
  } by {
    three_trails_judge(versions, depth, was, now, page, address)
  }

  match (standing(now), standing(page)) {
    (_, :cut_off) => pair.change(:unresolved, pair.example)
    (:no_page(_), :no_page(_)) => none
    (:no_page(_), _) => pair.change(:lost, pair.example)
    (_, :no_page(_)) => pair.change(:diverted, pair.example)
    else => {
      example = try pair.family.differing_member(now.end(), page.end(), arrivals, avoid)
      pair.change(:diverted, example)
    }
  }
}

// Returns an arrival that follows its old page, if there is one and that page is lost or moved.
fn follower_in(versions: Versions, depth: Depth, triple: Triple, arrivals: [Family]) -> Follower? {
  proved require is_triple(versions, depth, triple, arrivals)
  claim if result is some(each) {
    is_follower(versions, depth, each.example, each.rule, each.page)
  }

  Triple { pair, page } = triple
  Pair { was, now, .. } = pair
  :page(rule) = was.ending else panic("the triple had a page")
  (kind, example): (Kind, Address) = match (standing(now), standing(page)) {
    (:no_page(_), :no_page(_)) => (:lost, pair.example)
    (:served | :redirected, :redirected) =>
      (:moved, try agreeing_arrival(pair.family, now.end(), page.end(), arrivals))
    else => return none
  }

  proof three_trails_judge(versions, depth, was, now, page, example)
  Follower {
    rule: was.first_rule,
    example,
    page: Heading { kind, was: rule, now: page.first_rule },
  }
}

fn agreeing_arrival(family: Family, left: [Term], right: [Term], arrivals: [Family]) -> Address? {
  proved require fits(left, family.slots.size), fits(right, family.slots.size)
  claim if result is some(member) {
    family.contains(member)
      and is_in_any(arrivals, member)
      and filled(left, member) == filled(right, member)
  }

  for part in family.parts_in(arrivals) {
    if part.agreeing_member(left, right) is some(member) { return member }
  }

  none
}
