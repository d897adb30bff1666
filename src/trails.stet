// Follows one family along several chains at once, such as its chains in two files.
import ./chains { Chain, Ending }
import ./families { Address, Family, Form, Term, compose, fill }
import ./limits { Depth }
import ./routes { example_among, first_return }
import ./rulebook { Rulebook }
import ./scopes { scope_of }
import ./segments { Segment }

// The addresses that a family's members lead to, in order. Unlike a chain, it needn't start at the
// member itself.
pub data Trail { stops: List<Form>, first_rule: Size?, ending: Ending } where stops.size > 0

pub fn Trail.of(chain: Chain) -> Trail {
  stops = List.filled_by(chain.hops.size + 1, at => chain.form_after(at))
  Trail { stops, first_rule: chain.first_rule(), ending: chain.ending }
}

// Returns the same trail for another family, from whose members `start` builds this one's.
fn Trail.after(self, start: [Term]) -> Trail {
  Trail { ..self, stops: @stops.map(stop => compose(start, stop)) }
}

pub fn Trail.end(self) -> read Form { @stops[@stops.size - 1] }

pub fn Trail.terms(self) -> List<Term> { @stops.flat_map(stop => stop) }

// Splits the family by the trails that begin where `start` sends its members. Only the arrivals,
// which are parts of the family, matter.
pub fn trails_from(
  book: Rulebook,
  family: Family,
  arrivals: [Family],
  start: Form,
  depth: Depth,
) -> List<(Family, Trail)> {
  image = family.image(start)
  scope = scope_of(image, arrivals.map(arrival => arrival.image(start)))
  chains.trace_family(book, image, depth, scope).filter_map(chain => {
    (try family.matching(start, chain.family), Trail.of(chain).after(start))
  })
}

// A family whose members take all of the trails, and an example that comes round on none of them
// before it ends.
pub data Bundle { family: Family, trails: List<Trail>, example: Address }

// Picks an example from among the arrivals, and leaves out a family that has none. If it comes
// round before a trail does, the members like it get a bundle of their own, in which that trail is
// shorter.
pub fn bundles(
  whole: Family,
  trails: List<Trail>,
  arrivals: [Family],
  avoid: [Segment],
) -> List<Bundle> {
  var found = List<Bundle>(), pending: List<(Family, List<Trail>)> = [(whole, trails)]
  while not pending.is_empty() {
    (family, taken) = pending.pop() else break
    example = example_among(arrivals, family, avoid) else continue
    bundle = Bundle { family, trails: taken, example }
    if early_loop(bundle) is some(looping) {
      pending.append(bundle.family.without(looping.family).map(rest => (rest, bundle.trails)))
      pending.push((looping.family, looping.trails))
    } else {
      found.push(bundle)
    }
  }

  found
}

// If the example comes round before one of the trails says so, cuts that trail short.
fn early_loop(bundle: Bundle) -> Bundle? {
  Bundle { family, example, .. } = bundle
  for at, trail in bundle.trails {
    if trail.ending is :page(_) | :not_found { continue }
    (back_to, count) = first_return(trail.stops.map(stop => fill(stop, example))) else continue
    if count == trail.stops.size - 1 and trail.ending is :loop(_) { continue }

    var trails = copy bundle.trails
    trails[at] = Trail { ..trail, stops: trail.stops[..count + 1], ending: :loop(back_to) }
    alike = family.agreeing_like(example, trail.stops[back_to], trail.stops[count])
    return Bundle { family: alike, trails, example }
  }

  none
}
