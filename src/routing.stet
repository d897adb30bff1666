// Ordered routing rules, and how they divide a family among themselves.
import ./families { Address, Family, Form, Term, filled, fits, is_in_any }
import ./rulebook { Rulebook }
import ./scopes { Scope }

pub type Action = serve | redirect(Form)

pub data Rule { pattern: Family, action: Action }
  where if action is :redirect(target) {
    target.all(term => term is not :slot(at) or at < pattern.slots.size)
  }

// What the site does with one request. A page is known by its address.
pub spec type Response = page | not_found | moved(List<Int>)

// These two functions define what a list of rules means. All the claims are stated in their terms.
pub spec fn first_match(rules: [Rule], address: [Int]) -> Int? {
  rules.find_where(rule => rule.pattern.contains(address))
}

pub spec fn response(rules: [Rule], address: [Int]) -> Response {
  index = first_match(rules, address) else return :not_found
  match rules[index].action {
    :serve => :page
    :redirect(target) => :moved(filled(target, address))
  }
}

// Where a visitor is after this many redirects, or as many as there are.
pub spec fn location_after(rules: [Rule], address: [Int], count: Int) -> [Int] {
  if count <= 0 { return address }
  :moved(next) = response(rules, address) else return address
  location_after(rules, next, count - 1)
}

// The part of a family that one rule takes, or that no rule does.
pub data Share { family: Family, rule: Size? }

// Splits a family by the rule that handles each member, after the form has rewritten it. A member
// that's out of scope may be left in any share.
pub fn split(
  book: Rulebook,
  family: Family,
  form: [Term],
  scope: Scope = :everything,
) -> List<Share> {
  proved require fits(form, family.slots.size)
  claim every share in result { is_right(share, book.rules, family, form, scope) }
  claim every address: Address {
    if family.contains(address) and scope.has(address) { is_shared_out(result, address) }
  }

  var shares = List<Share>(), left: List<Family> = [family]
  candidates = book.candidates(family, form)
  for at, index in candidates {
    invariant every share in shares { is_right(share, book.rules, family, form, scope) }
    invariant every address: Address {
      if is_in_any(left, address) { family.contains(address) }
    }

    invariant every address: Address {
      if scope.has(address) {
        is_in_any(left, address)
          == (family.contains(address)
            and misses(book.rules, candidates[..at], filled(form, address)))
      }
    }

    invariant every address: Address {
      if family.contains(address) and scope.has(address) {
        is_shared_out(shares, address) or is_in_any(left, address)
      }
    }

    if left.is_empty() { break }
    matched = family.matching(form, book.rules[index].pattern) else continue
    (taken, rest) = divide(left, matched, scope)

    // An earlier rule that had to be cut out may have none of this rule's members that are in
    // scope.
    is_in_shreds = (scope is :only(_) and not taken.is_empty())
      or is_worth_cutting_again(book, matched, form, index, taken.size)
    pieces = if is_in_shreds { unclaimed(book, matched, form, index, scope) } else { taken }
    shares.append(pieces.map(piece => Share { family: piece, rule: index }))
    left = rest
  }

  shares + left.map(piece => Share { family: piece, rule: none })
}

// True if none of the first `count` rules matches the address.
pub spec fn gets_past(rules: [Rule], count: Int, address: [Int]) -> Bool {
  every index in 0..min(count, rules.size) { not rules[index].pattern.contains(address) }
}

spec fn misses(rules: [Rule], indexes: [Size], address: [Int]) -> Bool {
  every index in indexes {
    not (rules.get(index) is some(rule) and rule.pattern.contains(address))
  }
}

// A rule's pieces have been cut by all the rules above it, even those that take nothing from it.
// Each one that does take something makes about one piece for each segment.
fn is_worth_cutting_again(
  book: Rulebook,
  matched: Family,
  form: [Term],
  index: Size,
  pieces: Size,
) -> Bool {
  proved require fits(form, matched.slots.size)

  if pieces <= 1 { return false }
  rivals = book.candidates(matched, form)
    .count(other => other < index and matched.may_match(form, book.rules[other].pattern))
  rivals * form.size < pieces
}

// Returns the members that get past the first `count` rules, after the form has rewritten them.
// Members that are out of scope may be among them.
pub fn unclaimed(
  book: Rulebook,
  family: Family,
  form: [Term],
  count: Size,
  scope: Scope = :everything,
) -> List<Family> {
  proved require fits(form, family.slots.size)
  claim every piece in result { piece.slots.size == family.slots.size }
  claim every address: Address {
    if is_in_any(result, address) { family.contains(address) }
  }

  claim every address: Address {
    if scope.has(address) {
      is_in_any(result, address)
        == (family.contains(address) and gets_past(book.rules, count, filled(form, address)))
    }
  }

  var left: List<Family> = [family]
  candidates = book.candidates(family, form).filter(index => index < count)
  for at, index in candidates {
    invariant every address: Address {
      if is_in_any(left, address) { family.contains(address) }
    }

    invariant every address: Address {
      if scope.has(address) {
        is_in_any(left, address)
          == (family.contains(address)
            and misses(book.rules, candidates[..at], filled(form, address)))
      }
    }

    if left.is_empty() { break }
    matched = family.matching(form, book.rules[index].pattern) else continue
    left = divide(left, matched, scope).1
  }

  left
}

pub spec fn is_right(
  share: Share,
  rules: [Rule],
  family: Family,
  form: [Term],
  scope: Scope,
) -> Bool {
  share.family.slots.size == family.slots.size
    and (share.rule is not some(index)
      or (index < rules.size and rules[index].pattern.slots.size == form.size))
    and every address: Address {
      if share.family.contains(address) {
        family.contains(address)
          and (not scope.has(address) or first_match(rules, filled(form, address)) == share.rule)
      }
    }
}

pub spec fn is_shared_out(shares: [Share], address: [Int]) -> Bool {
  any share in shares { share.family.contains(address) }
}

// Returns the parts of the pieces that are in the family, and the parts that aren't. A piece stays
// whole, among the latter, if its part in the family is out of scope.
fn divide(take pieces: List<Family>, family: Family, scope: Scope) -> (List<Family>, List<Family>) {
  proved require every piece in pieces { piece.slots.size == family.slots.size }
  claim every piece in result.0 { piece.slots.size == family.slots.size }
  claim every piece in result.1 { piece.slots.size == family.slots.size }
  claim every address: Address {
    (is_in_any(result.0, address) or is_in_any(result.1, address)) == is_in_any(old pieces, address)
  }

  claim every address: Address {
    if is_in_any(result.0, address) { family.contains(address) }
  }

  claim every address: Address {
    if is_in_any(result.1, address) and scope.has(address) { not family.contains(address) }
  }

  var taken = List<Family>(), rest = List<Family>()
  for at, piece in take pieces {
    invariant every each in taken { each.slots.size == family.slots.size }
    invariant every each in rest { each.slots.size == family.slots.size }
    invariant every address: Address {
      (is_in_any(taken, address) or is_in_any(rest, address))
        == is_in_any((old pieces)[..at], address)
    }

    if piece.intersection(family) is some(part) and scope.meets(part) {
      rest.append(piece.without(part))
      taken.push(part)
    } else {
      rest.push(piece)
    }
  }

  (taken, rest)
}
