// Picks examples for a family, and splits off the members that come round before the rest do.
//
// A chain only ends in a loop once all of its members have come round. With `/{a}/{b} -> /{b}/{a}`
// most take two redirects, but `/x/x` takes one, and an example mustn't be shown going on from
// there. `check` and `trace` print one chain for an example, and `compare` judges it by up to
// three, so this takes a list of trails.
import ./families { Address, Family, Term, fill, filled, is_in_any }
import ./segments { Segment }
import ./trails { Trail }

// A family whose members take all of the trails, and an example that comes round on none of them
// before it ends.
pub data Bundle { family: Family, trails: List<Trail>, example: Address }

pub spec fn is_bundled(found: [Bundle], address: [Int]) -> Bool {
  any bundle in found { bundle.family.contains(address) }
}

// True if the trail is the longer one, or is that one up to where the member comes round.
pub spec fn stands_for(trail: Trail, longer: Trail, member: [Int]) -> Bool {
  last = trail.stops.size - 1
  trail == longer
    or (longer.ending is :loop(_) | :unresolved(_)
      and trail.first_rule == longer.first_rule
      and trail.stops.size <= longer.stops.size
      and (every at, stop in trail.stops { stop == longer.stops[at] })
      and trail.ending is :loop(back_to)
      and back_to < last
      and filled(trail.stops[back_to], member) == filled(trail.stops[last], member))
}

// True if the family is part of the whole, and for its members each trail stands for the whole's.
pub spec fn is_part(family: Family, trails: [Trail], whole: Family, longer: [Trail]) -> Bool {
  family.slots.size == whole.slots.size and trails.size == longer.size and every address: Address {
    if family.contains(address) {
      whole.contains(address)
        and every at, trail in trails { stands_for(trail, longer[at], address) }
    }
  }
}

// True if the member is at no address twice, except where a loop ends. It says nothing of a trail
// that ends at a page or at no rule, since a visitor who has come round never gets to either.
pub spec fn stops_in_time(trail: Trail, member: [Int]) -> Bool {
  trail.ending is :page(_) | :not_found or every later in 0..trail.stops.size {
    every earlier in 0..later {
      if filled(trail.stops[earlier], member) == filled(trail.stops[later], member) {
        later == trail.stops.size - 1 and trail.ending is :loop(_)
      }
    }
  }
}

// True if the example is an arrival, and no trail goes on after it has come round.
pub spec fn has_example(bundle: Bundle, arrivals: [Family]) -> Bool {
  bundle.family.contains(bundle.example)
    and is_in_any(arrivals, bundle.example)
    and every trail in bundle.trails { stops_in_time(trail, bundle.example) }
}

// Picks an example from among the arrivals, and leaves out a family that has none. If it comes
// round before a trail does, the members like it get a bundle of their own, in which that trail is
// shorter. Each caller says what to avoid, since that depends on which of the trails it prints.
pub fn bundles(
  whole: Family,
  take trails: List<Trail>,
  arrivals: [Family],
  avoid: [Segment],
) -> List<Bundle> {
  claim every bundle in result {
    is_part(bundle.family, bundle.trails, whole, old trails) and has_example(bundle, arrivals)
  }

  claim every address: Address {
    if whole.contains(address) and is_in_any(arrivals, address) { is_bundled(result, address) }
  }

  var found = List<Bundle>(), pending: List<(Family, List<Trail>)> = [(whole, trails)]
  while not pending.is_empty() {
    // What is pending is part of the whole, and each arrival is either bundled or pending.
    invariant every (family, taken) in pending { is_part(family, taken, whole, old trails) }
    invariant every address: Address {
      if whole.contains(address) and is_in_any(arrivals, address) {
        is_bundled(found, address) or any (family, _) in pending { family.contains(address) }
      }
    }

    (family, taken) = pending.pop() else break
    example = example_among(arrivals, family, avoid) else continue
    var bundle = Bundle { family, trails: taken, example }
    while early_loop(bundle) is some(looping) {
      invariant is_part(bundle.family, bundle.trails, whole, old trails)
      invariant bundle.family.contains(bundle.example) and is_in_any(arrivals, bundle.example)
      invariant every (rest, others) in pending { is_part(rest, others, whole, old trails) }
      invariant every address: Address {
        if whole.contains(address) and is_in_any(arrivals, address) {
          is_bundled(found, address)
            or bundle.family.contains(address)
            or any (rest, _) in pending { rest.contains(address) }
        }
      }

      pending.append(bundle.family.without(looping.family).map(rest => (rest, bundle.trails)))
      bundle = looping
    }

    found.push(bundle)
  }

  found
}

// If the example comes round before one of the trails says so, cuts that trail short.
fn early_loop(bundle: Bundle) -> Bundle? {
  proved require bundle.family.contains(bundle.example)
  claim match result {
    some(looping) => is_part(looping.family, looping.trails, bundle.family, bundle.trails)
      and looping.example == bundle.example
      and looping.family.contains(looping.example)
    none => every trail in bundle.trails { stops_in_time(trail, bundle.example) }
  }

  Bundle { family, example, .. } = bundle
  for at, trail in bundle.trails {
    if trail.ending is :page(_) | :not_found { continue }
    (back_to, count) = first_duplicate(trail.stops.map(stop => fill(stop, example))) else continue
    if count == trail.stops.size - 1 and trail.ending is :loop(_) { continue }

    var trails = copy bundle.trails
    trails[at] = Trail { ..trail, stops: trail.stops[..count + 1], ending: :loop(back_to) }
    alike = family.agreeing_like(example, trail.stops[back_to], trail.stops[count])
    return Bundle { family: alike, trails, example }
  }

  none
}

// Returns both positions of the first address to come up for a second time.
fn first_duplicate(visits: [Address]) -> (Size, Size)? {
  claim if result is some((first, second)) {
    first < second < visits.size and visits[first] == visits[second]
  }

  claim every later in 0..(result?.1 else visits.size) {
    every earlier in 0..later { visits[earlier] != visits[later] }
  }

  for second, address in visits {
    if visits[..second].find(address) is some(first) { return (first, second) }
  }

  none
}

// Returns a member of the family that's also an arrival, if there is one.
fn example_among(arrivals: [Family], family: Family, avoid: [Segment]) -> Address? {
  claim match result {
    some(example) => family.contains(example) and is_in_any(arrivals, example)
    none => every address: Address {
      not (family.contains(address) and is_in_any(arrivals, address))
    }
  }

  for arrival in arrivals {
    if family.intersection(arrival) is some(common) { return common.example(avoid) }
  }

  none
}

// An example avoids these, or it might seem to loop sooner than the rest of its family does.
pub fn fixed_segments(targets: [Term]) -> List<Segment> {
  targets.filter_map(term => if term is :fixed(segment) { segment } else { none })
}
