// Ordered routing rules, and how they divide a family among themselves.
import ./families { Address, Family, Form, Term, filled, fits, is_in_any }
import ./remainders { Remainder }
import ./rulebook { Rulebook }
import ./scopes { Scope }

pub type Action = serve | redirect(Form)

pub data Rule { pattern: Family, action: Action }
  where if action is :redirect(target) {
    target.all(term => term is not :slot(at) or at < pattern.slots.size)
  }

// What the site does with one request. A page is known by its address.
pub spec type Response = page | not_found | moved(List<Int>)

// These two functions define what a list of rules means. All the claims are stated in their terms.
pub spec fn first_match(rules: [Rule], address: [Int]) -> Int? {
  rules.find_where(rule => rule.pattern.contains(address))
}

pub spec fn response(rules: [Rule], address: [Int]) -> Response {
  index = first_match(rules, address) else return :not_found
  match rules[index].action {
    :serve => :page
    :redirect(target) => :moved(filled(target, address))
  }
}

// Where a visitor is after this many redirects, or as many as there are.
pub spec fn location_after(rules: [Rule], address: [Int], count: Int) -> [Int] {
  if count <= 0 { return address }
  :moved(next) = response(rules, address) else return address
  location_after(rules, next, count - 1)
}

// The part of a family that one rule takes, or that no rule does.
pub data Share { family: Family, rule: Size? }

// Splits a family by the rule that handles each member, after the form has rewritten it. A member
// that's out of scope may be left in any share.
pub fn split(
  book: Rulebook,
  family: Family,
  form: [Term],
  scope: Scope = :everything,
) -> List<Share> {
  proved require fits(form, family.slots.size)
  claim every share in result { is_right(share, book.rules, family, form, scope) }
  claim every address: Address {
    if family.contains(address) and scope.has(address) { is_shared_out(result, address) }
  }

  var shares = List<Share>(), left = Remainder(family)
  candidates = candidates_in(book, family, form, scope)
  for at, index in candidates {
    invariant left.slot_count() == family.slots.size
    invariant every share in shares { is_right(share, book.rules, family, form, scope) }
    invariant every address: Address {
      if left.contains(address) { family.contains(address) }
    }

    invariant every address: Address {
      if scope.has(address) {
        left.contains(address)
          == (family.contains(address)
            and misses(book.rules, candidates[..at], filled(form, address)))
      }
    }

    invariant every address: Address {
      if family.contains(address) and scope.has(address) {
        is_shared_out(shares, address) or left.contains(address)
      }
    }

    if left.is_used_up() { break }
    matched = family.matching(form, book.rules[index].pattern) else continue
    if not scope.meets(matched) { continue }

    // Most families go to one rule whole.
    if shares.is_empty() and matched == family { return [Share { family: matched, rule: index }] }

    pieces = pieces_taken(book, left, matched, form, index, scope)
    shares.append(pieces.map(piece => Share { family: piece, rule: index }))
    left = left.without(matched, scope)
  }

  shares + left.families().map(piece => Share { family: piece, rule: none })
}

// Returns, in order, the rules that could match a member that's in scope.
fn candidates_in(book: Rulebook, family: Family, form: [Term], scope: Scope) -> List<Size> {
  claim result.is_sorted()
  claim every address: Address {
    every index, rule in book.rules {
      if family.contains(address)
          and scope.has(address)
          and rule.pattern.contains(filled(form, address)) {
        result.has(index)
      }
    }
  }

  :only(_, hull) = scope else return book.candidates(family, form)
  part = family.intersection(hull) else return []
  book.candidates(part, form)
}

// True if none of the first `count` rules matches the address.
pub spec fn gets_past(rules: [Rule], count: Int, address: [Int]) -> Bool {
  every index in 0..min(count, rules.size) { not rules[index].pattern.contains(address) }
}

spec fn misses(rules: [Rule], indexes: [Size], address: [Int]) -> Bool {
  every index in indexes {
    not (rules.get(index) is some(rule) and rule.pattern.contains(address))
  }
}

// Returns what's left of the members that a rule matches, in one of two shapes. `left` has it in
// pieces that all the rules above have cut, even those that take nothing from this one. `unclaimed`
// cuts it afresh, by just its rivals, which are the rules above that do.
//
// The pieces become the families and shortcuts that are printed, so the choice isn't mere tuning.
// Any change to when each shape is used changes what a user sees.
fn pieces_taken(
  book: Rulebook,
  left: Remainder,
  matched: Family,
  form: [Term],
  index: Size,
  scope: Scope,
) -> List<Family> {
  proved require fits(form, matched.slots.size), left.slot_count() == matched.slots.size
  proved require every address: Address {
    if left.contains(address) and scope.has(address) {
      gets_past(book.rules, index, filled(form, address))
    }
  }

  claim every piece in result { piece.slots.size == matched.slots.size }
  claim every address: Address {
    if is_in_any(result, address) {
      matched.contains(address)
        and (not scope.has(address) or gets_past(book.rules, index, filled(form, address)))
    }
  }

  claim every address: Address {
    if left.contains(address) and matched.contains(address) and scope.has(address) {
      is_in_any(result, address)
    }
  }

  kept: List<Family>? = match scope {
    :everything => pieces_unless_shredded(book, left, matched, form, index)
    // A rival that had to be cut out of `left` may have none of this rule's members that are in
    // scope, so `left` is only trusted to say that the rule gets nothing.
    :only(_, _) => if left.meets(matched, scope) { none } else { [] }
  }

  kept else unclaimed(book, matched, form, index, scope)
}

// Returns the matched members in the pieces that they're in already, unless those are more than the
// rivals would make. Each rival makes about one piece for each segment.
fn pieces_unless_shredded(
  book: Rulebook,
  left: Remainder,
  matched: Family,
  form: [Term],
  index: Size,
) -> List<Family>? {
  proved require fits(form, matched.slots.size), left.slot_count() == matched.slots.size

  // One piece is never too many, even with no rivals, and then they needn't be counted.
  left.few_pieces_in(matched, most: 1)
    else left.few_pieces_in(matched, most: count_rivals(book, matched, form, index) * form.size)
}

// Counts the earlier rules that may take some of the members that this one matches.
fn count_rivals(book: Rulebook, matched: Family, form: [Term], index: Size) -> Size {
  proved require fits(form, matched.slots.size)

  book.candidates(matched, form)
    .count(other => other < index and matched.may_match(form, book.rules[other].pattern))
}

// Returns the members that get past the first `count` rules, after the form has rewritten them.
// Members that are out of scope may be among them.
pub fn unclaimed(
  book: Rulebook,
  family: Family,
  form: [Term],
  count: Size,
  scope: Scope = :everything,
) -> List<Family> {
  proved require fits(form, family.slots.size)
  claim every piece in result { piece.slots.size == family.slots.size }
  claim every address: Address {
    if is_in_any(result, address) { family.contains(address) }
  }

  claim every address: Address {
    if scope.has(address) {
      is_in_any(result, address)
        == (family.contains(address) and gets_past(book.rules, count, filled(form, address)))
    }
  }

  var left = Remainder(family)
  candidates = candidates_in(book, family, form, scope).filter(index => index < count)
  for at, index in candidates {
    invariant every address: Address {
      if left.contains(address) { family.contains(address) }
    }

    invariant every address: Address {
      if scope.has(address) {
        left.contains(address)
          == (family.contains(address)
            and misses(book.rules, candidates[..at], filled(form, address)))
      }
    }

    if left.is_used_up() { break }
    matched = family.matching(form, book.rules[index].pattern) else continue
    if scope.meets(matched) { left = left.without(matched, scope) }
  }

  left.families()
}

pub spec fn is_right(
  share: Share,
  rules: [Rule],
  family: Family,
  form: [Term],
  scope: Scope,
) -> Bool {
  share.family.slots.size == family.slots.size
    and (share.rule is not some(index)
      or (index < rules.size and rules[index].pattern.slots.size == form.size))
    and every address: Address {
      if share.family.contains(address) {
        family.contains(address)
          and (not scope.has(address) or first_match(rules, filled(form, address)) == share.rule)
      }
    }
}

pub spec fn is_shared_out(shares: [Share], address: [Int]) -> Bool {
  any share in shares { share.family.contains(address) }
}
