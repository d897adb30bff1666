// Ordered routing rules, and how they divide a family among themselves.
import ./families { Address, Family, Form, Term, filled, fits, is_in_any }

pub type Action = serve | redirect(Form)

pub data Rule { pattern: Family, action: Action }
  where if action is :redirect(target) {
    target.all(term => term is not :slot(at) or at < pattern.slots.size)
  }

// What the site does with one request. A page is known by its address.
pub spec type Response = page | not_found | moved(List<Int>)

// These two functions define what a list of rules means. All the claims are stated in their terms.
pub spec fn first_match(rules: [Rule], address: [Int]) -> Int? {
  rules.find_where(rule => rule.pattern.contains(address))
}

pub spec fn response(rules: [Rule], address: [Int]) -> Response {
  index = first_match(rules, address) else return :not_found
  match rules[index].action {
    :serve => :page
    :redirect(target) => :moved(filled(target, address))
  }
}

// Where a visitor is after this many redirects, or as many as there are.
pub spec fn location_after(rules: [Rule], address: [Int], count: Int) -> [Int] {
  if count <= 0 { return address }
  :moved(next) = response(rules, address) else return address
  location_after(rules, next, count - 1)
}

// The part of a family that one rule takes, or that no rule does.
pub data Share { family: Family, rule: Size? }

// Splits a family by the rule that handles each member, after the form has rewritten it.
pub fn split(rules: [Rule], family: Family, form: [Term]) -> List<Share> {
  proved require fits(form, family.slots.size)
  claim every share in result { is_right(share, rules, family, form) }
  claim every address: Address {
    if family.contains(address) { is_shared_out(result, address) }
  }

  var shares = List<Share>(), left: List<Family> = [family]
  for index, rule in rules {
    invariant every share in shares { is_right(share, rules, family, form) }
    invariant every address: Address {
      is_in_any(left, address)
        == (family.contains(address) and every earlier in 0..index {
          not rules[earlier].pattern.contains(filled(form, address))
        })
    }

    invariant every address: Address {
      if family.contains(address) { is_shared_out(shares, address) or is_in_any(left, address) }
    }

    if left.is_empty() { break }
    if not family.may_match(form, rule.pattern) { continue }
    (taken, rest) = divide(left, form, rule.pattern, family.slots.size)
    shares.append(taken.map(piece => Share { family: piece, rule: index }))
    left = rest
  }

  shares + left.map(piece => Share { family: piece, rule: none })
}

pub spec fn is_right(share: Share, rules: [Rule], family: Family, form: [Term]) -> Bool {
  share.family.slots.size == family.slots.size
    and (share.rule is not some(index)
      or (index < rules.size and rules[index].pattern.slots.size == form.size))
    and every address: Address {
      if share.family.contains(address) {
        family.contains(address) and first_match(rules, filled(form, address)) == share.rule
      }
    }
}

pub spec fn is_shared_out(shares: [Share], address: [Int]) -> Bool {
  any share in shares { share.family.contains(address) }
}

// Returns the parts of the pieces that the pattern matches, and the parts that it doesn't.
fn divide(
  take pieces: List<Family>,
  form: [Term],
  pattern: Family,
  size: Size,
) -> (List<Family>, List<Family>) {
  proved require fits(form, size), every piece in pieces { piece.slots.size == size }
  claim every piece in result.0 { piece.slots.size == size }
  claim every piece in result.1 { piece.slots.size == size }
  claim every address: Address {
    is_in_any(result.0, address)
      == (is_in_any(old pieces, address) and pattern.contains(filled(form, address)))
  }

  claim every address: Address {
    is_in_any(result.1, address)
      == (is_in_any(old pieces, address) and not pattern.contains(filled(form, address)))
  }

  var taken = List<Family>(), rest = List<Family>()
  for at, piece in take pieces {
    invariant every each in taken { each.slots.size == size }
    invariant every each in rest { each.slots.size == size }
    invariant every address: Address {
      is_in_any(taken, address)
        == (is_in_any((old pieces)[..at], address) and pattern.contains(filled(form, address)))
    }

    if piece.matching(form, pattern) is some(part) {
      rest.append(piece.without(part))
      taken.push(part)
    } else {
      rest.push(piece)
    }
  }

  (taken, rest)
}
