// Proposes rules that send a long chain's addresses straight to their page.
import ./chains { Chain, address_after, follows, hops_are_redirects }
import ./families { Address, Family, Term, filled, identity }
import ./limits { Depth, Limits, Long }
import ./routes { Route, has_route, starts_at }
import ./routing { Rule, first_match, location_after, response, unclaimed }
import ./rulebook { Rulebook }
import ./surveys { Survey, survey }
import ./tallies { families_of }
import ./widths { is_kept_or_narrow, is_widest_first, widest }

part proofs/shortcuts

// The shortcuts go just above the rule that they speed up. There the earlier rules still win, and
// a shortcut only matches what that rule did, so it takes nothing from any other.
pub data Proposal { shortcuts: List<Rule>, replaces_rule: Bool }

pub spec data Redirects { count: Int }

// True if the address's redirects stop at the destination, however many there are.
pub spec fn ends_at(rules: [Rule], address: [Int], destination: [Int]) -> Bool {
  response(rules, destination) is not :moved(_) and any redirects: Redirects {
    location_after(rules, address, redirects.count) == destination
  }
}

// True if each address ends at the same place under both lists, or under neither, and the same
// addresses have pages.
pub spec fn has_same_destinations(rules: [Rule], edited: [Rule]) -> Bool {
  every address: Address {
    (response(edited, address) is :page) == (response(rules, address) is :page)
      and every destination: Address {
        ends_at(edited, address, destination) == ends_at(rules, address, destination)
      }
  }
}

pub spec fn is_shortcut(rules: [Rule], index: Size, shortcut: Rule) -> Bool {
  rules.get(index) is some(rule)
    and rule.action is :redirect(_)
    and shortcut.action is :redirect(target)
    and every address: Address {
      if shortcut.pattern.contains(address) {
        rule.pattern.contains(address)
          and (first_match(rules, address) != index
            or ends_at(rules, address, filled(target, address)))
      }
    }
}

// Each shortcut is safe by itself, so a user may pick just some of them and keep the rule.
pub spec fn is_safe(rules: [Rule], index: Size, proposal: Proposal) -> Bool {
  (every shortcut in proposal.shortcuts { is_shortcut(rules, index, shortcut) })
    and (not proposal.replaces_rule or every address: Address {
      if first_match(rules, address) == index {
        first_match(proposal.shortcuts, address) is not none
      }
    })
}

// True if the shortcut is safe wherever it's put, since it doesn't count on any rule to come first.
pub spec fn stands_alone(rules: [Rule], shortcut: Rule) -> Bool {
  shortcut.action is :redirect(target) and every address: Address {
    if shortcut.pattern.contains(address) {
      response(rules, address) is :moved(_) and ends_at(rules, address, filled(target, address))
    }
  }
}

pub spec fn any_matches(rules: [Rule], address: [Int]) -> Bool {
  any rule in rules { rule.pattern.contains(address) }
}

// True if the address meets a shortcut, once these proposals for the first few rules are applied.
pub spec fn gets_shortcut(rules: [Rule], proposals: [Proposal], address: [Int]) -> Bool {
  first_match(rules, address) is some(index)
    and proposals.get(index) is some(proposal)
    and any_matches(proposal.shortcuts, address)
}

spec fn patterns_of(rules: [Rule]) -> [Family] { rules.map(rule => rule.pattern) }

// Returns a rule that skips the route's redirects.
fn shortcut_for(route: Route) -> Rule {
  claim result.pattern == route.chain.family

  redirect_to(route.chain.family, route.chain.form_after(route.chain.hops.size))
}

// A slot that has just one member is written as that member, so the target can't name it.
fn redirect_to(pattern: Family, target: [Term]) -> Rule {
  Rule { pattern, action: :redirect(target.map(term => pattern.resolve(term))) }
}

// Returns the widest shortcuts for a rule, given its survey. If they leave it nothing to do, they
// replace it.
pub fn propose(rules: [Rule], index: Size, found: Survey, limits: Limits) -> Proposal {
  proved require found.is_true(rules, limits, index)
  proved require every address: Address {
    if first_match(rules, address) == index { found.covers(rules, limits, address) }
  }

  claim is_safe(rules, index, result)
  claim (result.shortcuts.size > 0) == found.tallies.has(:long_chain(index))
  claim is_widest_first(patterns_of(result.shortcuts))
  claim every family: Family {
    if found.tallies.get(:long_chain(index)) is some(long) and long.has_weighed(family) {
      is_kept_or_narrow(family, patterns_of(result.shortcuts))
    }
  }

  tally = found.tallies.get(:long_chain(index))
    else return Proposal { shortcuts: [], replaces_rule: false }
  kept = tally.widest()
  shortcuts = kept.map(route => shortcut_for(route))
  prove patterns_of(shortcuts) == families_of(kept)
  prove every at, shortcut in shortcuts { is_shortcut(rules, index, shortcut) } by {
    shortcut_is_safe(rules, index, kept[at], limits.depth, shortcut)
  }

  is_all_long = found.tallies.size == 1 and not found.has_harmless_route
  Proposal { shortcuts, replaces_rule: is_all_long and not tally.is_over_limit() }
}

// Returns a proposal for each rule.
pub fn propose_all(book: Rulebook, limits: Limits) -> List<Proposal> {
  claim result.size == book.rules.size
  claim every index, proposal in result { is_safe(book.rules, index, proposal) }

  List.filled_by(book.rules.size, index => {
    propose(book.rules, index, survey(book, index, limits), limits)
  })
}

// Returns a rule's shortcuts without the addresses that earlier rules take, so that they can be
// tried before all of the rules. One shortcut can fall into many pieces, and the widest come first.
pub fn standing_alone(book: Rulebook, index: Size, proposal: Proposal) -> List<Rule> {
  proved require is_safe(book.rules, index, proposal)
  claim every piece in result { stands_alone(book.rules, piece) }
  claim every address: Address {
    any_matches(result, address)
      == (first_match(book.rules, address) == index and any_matches(proposal.shortcuts, address))
  }

  claim is_widest_first(patterns_of(result))

  pieces = proposal.shortcuts.flat_map(shortcut => unclaimed_pieces(book, index, shortcut))
  widest(pieces, Int.max_value(), piece => piece.pattern)
}

fn unclaimed_pieces(book: Rulebook, index: Size, shortcut: Rule) -> List<Rule> {
  proved require is_shortcut(book.rules, index, shortcut)
  claim every piece in result { stands_alone(book.rules, piece) }
  claim every address: Address {
    any_matches(result, address)
      == (first_match(book.rules, address) == index and shortcut.pattern.contains(address))
  }

  :redirect(target) = shortcut.action else panic("a shortcut redirects")
  unclaimed(book, shortcut.pattern, identity(shortcut.pattern.slots.size), index)
    .map(piece => redirect_to(piece, target))
}

// Returns the rules with a proposal applied to each.
pub fn apply(rules: [Rule], proposals: [Proposal]) -> List<Rule> {
  proved require proposals.size == rules.size
  proved require every index, proposal in proposals { is_safe(rules, index, proposal) }
  claim has_same_destinations(rules, result)

  var edited = List<Rule>()
  for index, proposal in proposals {
    invariant every address: Address { is_edited_up_to(rules, index, edited, address) }

    edited.extend(proposal.shortcuts)
    if not proposal.replaces_rule { edited.push(rules[index]) }
  }

  proof skipping_keeps_destinations(rules, edited)
  edited
}
