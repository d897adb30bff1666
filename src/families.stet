// Families of addresses, and the symbolic paths that they turn into as they're redirected.
import ./segments { Segment, Segments }

pub type Address = List<Segment>

// The addresses that have one segment from each slot. A rule's pattern is a family too.
pub data Family { slots: List<Segments> }

// A form is a symbolic path: it says how to build an address from another one, segment by segment.
pub type Form = List<Term>
pub type Term = fixed(Segment) | slot(Size)

pub spec fn Family.contains(self, address: [Int]) -> Bool {
  address.size == @slots.size and every at, slot in @slots { slot.contains(address[at]) }
}

pub proof fn has_member(family: Family) {
  claim any address: Address { family.contains(address) }

  prove family.contains(first_member(family))
}

fn first_member(family: Family) -> Address { family.slots.map(slot => slot.first()) }

// True if the form can be filled in from an address that has this many segments.
pub spec fn fits(form: [Term], size: Int) -> Bool {
  every term in form {
    if term is :slot(at) { at < size }
  }
}

pub spec fn value_of(term: Term, address: [Int]) -> Int {
  match term {
    :fixed(segment) => segment
    :slot(at) => address.get(at) else 0
  }
}

// The address that the form builds from this one.
pub spec fn filled(form: [Term], address: [Int]) -> [Int] {
  claim result.size == form.size
  claim every at, term in form { result[at] == value_of(term, address) }

  form.map(term => value_of(term, address))
}

pub fn fill(form: [Term], address: [Segment]) -> Address {
  claim result == filled(form, address)

  form.map(term => match term {
    :fixed(segment) => segment
    :slot(at) => address[at]
  })
}

// Returns the form that leaves an address as it is.
pub fn identity(size: Size) -> Form {
  claim fits(result, size)
  claim every address: Address {
    if address.size == size { filled(result, address) == address }
  }

  List.filled_by(size, at => Term.slot(at))
}

// Returns the form that has the effect of `first` followed by `second`.
pub fn compose(first: [Term], second: [Term]) -> Form {
  proved require fits(second, first.size)
  claim every size: Size {
    if fits(first, size) { fits(result, size) }
  }

  claim every address: Address {
    filled(result, address) == filled(second, filled(first, address))
  }

  second.map(term => if term is :slot(at) { first[at] } else { term })
}

// Returns the members that the form turns into addresses of the pattern.
pub fn Family.matching(self, form: [Term], pattern: Family) -> Family? {
  proved require fits(form, @slots.size)
  claim if result is some(part) {
    part.slots.size == @slots.size and form.size == pattern.slots.size
  }

  claim every address: Address {
    (result is some(part) and part.contains(address))
      == (@contains(address) and pattern.contains(filled(form, address)))
  }

  if not @may_match(form, pattern) { return none }
  var part = copy self
  for at, term in form {
    invariant every address: Address {
      part.contains(address)
        == (@contains(address)
          and every done in 0..at { pattern.slots[done].contains(value_of(form[done], address)) })
    }

    match term {
      :fixed(segment) => if not pattern.slots[at].has(segment) { return none }
      :slot(index) => part = try part.keeping(index, pattern.slots[at])
    }
  }

  part
}

// Returns a family that has all that the form builds from the members. It has more if the form uses
// a slot twice.
pub fn Family.image(self, form: [Term]) -> Family {
  claim result.slots.size == form.size
  claim every address: Address {
    if @contains(address) { result.contains(filled(form, address)) }
  }

  slots = form.map(term => match term {
    :fixed(segment) => Segments.only(segment)
    :slot(at) => @slots[at]
  })

  Family { slots }
}

// A quick test that allocates nothing, since most rules have nothing to do with most families. It
// can wrongly say yes when the form uses a slot twice.
pub fn Family.may_match(self, form: [Term], pattern: Family) -> Bool {
  proved require fits(form, @slots.size)
  claim if result { form.size == pattern.slots.size }
  claim if not result {
    every address: Address {
      not (@contains(address) and pattern.contains(filled(form, address)))
    }
  }

  if form.size != pattern.slots.size { return false }
  for at, term in form {
    is_possible = match term {
      :fixed(segment) => pattern.slots[at].has(segment)
      :slot(index) => pattern.slots[at].overlaps(@slots[index])
    }

    if not is_possible { return false }
  }

  true
}

// Returns the members that the other family has too. It's `matching` for addresses as they are.
pub fn Family.intersection(self, other: Family) -> Family? {
  claim if result is some(part) { part.slots.size == @slots.size }
  claim every address: Address {
    (result is some(part) and part.contains(address))
      == (@contains(address) and other.contains(address))
  }

  if not @overlaps(other) { return none }
  var slots = copy @slots
  for at, slot in other.slots {
    invariant every index, each in slots {
      every segment: Segment {
        each.contains(segment)
          == (@slots[index].contains(segment)
            and (index >= at or other.slots[index].contains(segment)))
      }
    }

    if not slots[at].is_plainly_in(slot) { slots[at] = try slots[at].intersection(slot) }
  }

  Family { slots }
}

// Most families have nothing in common, and this finds that out without allocating.
pub fn Family.overlaps(self, other: Family) -> Bool {
  claim if not result {
    every address: Address { not (@contains(address) and other.contains(address)) }
  }

  @slots.size == other.slots.size and every at, slot in @slots { slot.overlaps(other.slots[at]) }
}

// A quick test, which can wrongly say no.
pub fn Family.is_plainly_in(self, other: Family) -> Bool {
  claim if result {
    every address: Address {
      if @contains(address) { other.contains(address) }
    }
  }

  @slots.size == other.slots.size
    and every at, slot in @slots { slot.is_plainly_in(other.slots[at]) }
}

// Returns the members that are in any of the others, as one family for each of those.
pub fn Family.parts_in(self, others: [Family]) -> List<Family> {
  claim every part in result { part.slots.size == @slots.size }
  claim every address: Address {
    is_in_any(result, address) == (@contains(address) and is_in_any(others, address))
  }

  others.filter_map(other => @intersection(other))
}

// Returns the members that the other family lacks, as families that don't overlap.
pub fn Family.without(take self, other: Family) -> List<Family> {
  proved require other.slots.size == @slots.size
  claim every piece in result { piece.slots.size == (old self).slots.size }
  claim every address: Address {
    is_in_any(result, address) == ((old self).contains(address) and not other.contains(address))
  }

  // Each piece agrees with the other family up to some slot, and differs there.
  var pieces = List<Family>(), agreeing = take self
  for at, slot in other.slots {
    invariant every address: Address {
      agreeing.contains(address)
        == ((old self).contains(address)
          and every done in 0..at { other.slots[done].contains(address[done]) })
    }

    invariant every address: Address {
      is_in_any(pieces, address)
        == ((old self).contains(address) and not agreeing.contains(address))
    }

    shared = agreeing.slots[at].intersection(slot) else return pieces + [agreeing]

    // A slot can have thousands of exceptions, so it's moved into the piece and not copied.
    if replace(edit agreeing.slots[at], shared).without(slot) is some(rest) {
      var piece = copy agreeing
      piece.slots[at] = rest
      pieces.push(piece)
    }
  }

  pieces
}

// Returns the one slot that has segments which the other family lacks, if that's plain to see.
pub fn Family.sole_slot_outside(self, other: Family) -> Size? {
  proved require other.slots.size == @slots.size
  claim if result is some(outside) {
    outside < @slots.size and every address: Address {
      if @contains(address) {
        other.contains(address) == other.slots[outside].contains(address[outside])
      }
    }
  }

  var outside: Size? = none
  for at, slot in @slots {
    invariant every done in 0..at {
      outside == done or every segment: Segment {
        if @slots[done].contains(segment) { other.slots[done].contains(segment) }
      }
    }

    if slot.is_plainly_in(other.slots[at]) { continue }
    if outside is not none { return none }
    outside = at
  }

  outside
}

// Returns the members whose segment at this position isn't in the set.
pub fn Family.dropping(take self, at: Size, set: Segments) -> Family? {
  proved require at < @slots.size
  claim if result is some(part) { part.slots.size == (old self).slots.size }
  claim every address: Address {
    (result is some(part) and part.contains(address))
      == ((old self).contains(address) and not set.contains(address[at]))
  }

  // The slot is moved out, so that its exceptions aren't copied.
  rest = try replace(edit @slots[at], set).without(set)
  @slots[at] = rest
  self
}

pub spec fn is_in_any(families: [Family], address: [Int]) -> Bool {
  any family in families { family.contains(address) }
}

// Returns the members whose segment at this position is in the set.
fn Family.keeping(take self, at: Size, set: Segments) -> Family? {
  proved require at < @slots.size
  claim if result is some(part) { part.slots.size == (old self).slots.size }
  claim every address: Address {
    (result is some(part) and part.contains(address))
      == ((old self).contains(address) and set.contains(address[at]))
  }

  @slots[at] = try @slots[at].intersection(set)
  self
}

// True if the two forms build the same address from every member.
pub fn Family.agrees_on(self, left: [Term], right: [Term]) -> Bool {
  proved require fits(left, @slots.size), fits(right, @slots.size)
  claim if result {
    every address: Address {
      if @contains(address) { filled(left, address) == filled(right, address) }
    }
  }

  left.size == right.size and every at in 0..left.size { @resolve(left[at]) == @resolve(right[at]) }
}

// Given a member on which the two forms agree, returns those that agree for the same reason: they
// have its segments in the slots that the forms use differently.
pub fn Family.agreeing_like(self, member: [Segment], left: [Term], right: [Term]) -> Family {
  proved require @contains(member), filled(left, member) == filled(right, member)
  claim result.contains(member)
  claim every address: Address {
    if result.contains(address) {
      @contains(address) and filled(left, address) == filled(right, address)
    }
  }

  slots = List.filled_by(@slots.size, at => {
    if is_used_differently(at, left, right) { Segments.only(member[at]) } else { @slots[at] }
  })

  Family { slots }
}

fn is_used_differently(slot: Size, left: [Term], right: [Term]) -> Bool {
  any at in 0..left.size {
    left[at] != right[at] and (left[at] == :slot(slot) or right[at] == :slot(slot))
  }
}

// Returns an example from which the two forms build different addresses, if any of the others has
// one.
pub fn Family.differing_member(
  self,
  left: [Term],
  right: [Term],
  others: [Family],
  avoid: [Segment],
) -> Address? {
  proved require fits(left, @slots.size), fits(right, @slots.size)
  claim match result {
    some(member) => @contains(member)
      and is_in_any(others, member)
      and filled(left, member) != filled(right, member)
    none => every address: Address {
      if @contains(address) and is_in_any(others, address) {
        filled(left, address) == filled(right, address)
      }
    }
  }

  var pending = @parts_in(others)
  pending.reverse()
  while not pending.is_empty() {
    invariant every address: Address {
      if is_in_any(pending, address) { @contains(address) and is_in_any(others, address) }
    }

    invariant every address: Address {
      if @contains(address)
          and is_in_any(others, address)
          and filled(left, address) != filled(right, address) {
        is_in_any(pending, address)
      }
    }

    family = pending.pop() else break
    if family.agrees_on(left, right) { continue }
    member = family.example(avoid)
    if fill(left, member) != fill(right, member) { return member }
    pending.append(family.without(family.agreeing_like(member, left, right)))
  }

  none
}

// Returns a member from which the two forms build the same address, if there is one.
pub fn Family.agreeing_member(self, left: [Term], right: [Term]) -> Address? {
  proved require fits(left, @slots.size), fits(right, @slots.size)
  claim if result is some(member) {
    @contains(member) and filled(left, member) == filled(right, member)
  }

  if left.size != right.size { return none }

  // Wherever the first member's two addresses differ, both terms are narrowed to what they share.
  var part = copy self
  loop {
    invariant every address: Address {
      if part.contains(address) { @contains(address) }
    }

    member = first_member(part)
    (one, other) = (fill(left, member), fill(right, member))
    if one == other { return member }
    for at in 0..left.size {
      if one[at] == other[at] { continue }
      both = part.image([left[at], right[at]])
      shared = try both.slots[0].intersection(both.slots[1])
      part = try part.matching([left[at], right[at]], Family { slots: [copy shared, shared] })
    }
  }
}

// Replaces a slot that has only one member with that member.
pub fn Family.resolve(self, term: Term) -> Term {
  claim every address: Address {
    if @contains(address) { value_of(result, address) == value_of(term, address) }
  }

  if term is :slot(at) and @slots[at].sole_member() is some(member) { :fixed(member) } else { term }
}

// Returns a member. Where there's a choice, its segments differ from each other and from those to
// avoid, so that a reader can tell where each one goes.
pub fn Family.example(self, avoid: [Segment]) -> Address {
  claim @contains(result)

  var address = Address(), used = copy avoid
  for slot in @slots {
    segment = slot.first_except(used)
    address.push(segment)
    used.push(segment)
  }

  address
}
