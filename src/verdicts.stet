// What becomes of one address when the rules change. This speaks only of what a visitor meets, and
// knows nothing of chains. The claims of `compare` are stated in its terms.
import ./causes { response_after }
import ./routing { Rule, first_match, location_after, response }
import ./rulebook { Rulebook }

// The two files have to be read with one vocabulary.
pub data Versions { was: Rulebook, now: Rulebook }

// In the order of the report.
pub table Kind | is_harmful: Bool {
  lost         | true
  diverted     | true
  broken       | true
  unresolved   | true
  moved        | false
  gained       | false
}

// A kind of change, and the rule that first matches in each version.
pub data Heading { kind: Kind, was: Size?, now: Size? }

pub spec fn has_page(rules: [Rule], depth: Int, address: [Int]) -> Bool {
  response_after(rules, address, depth) is :page
}

// True if a visitor is redirected, and has no page to show for it at the depth limit.
pub spec fn is_led_astray(rules: [Rule], depth: Int, address: [Int]) -> Bool {
  response(rules, address) is :moved(_) and not has_page(rules, depth, address)
}

// True if the address is still being redirected at the depth limit, and hasn't come round.
pub spec fn is_cut_off(rules: [Rule], depth: Int, address: [Int]) -> Bool {
  response_after(rules, address, depth) is :moved(_) and every later in 0..=depth {
    every earlier in 0..later {
      location_after(rules, address, earlier) != location_after(rules, address, later)
    }
  }
}

pub spec fn is_unresolved(versions: Versions, depth: Int, address: [Int]) -> Bool {
  (was, now) = (versions.was.rules, versions.now.rules)
  is_cut_off(was, depth, address)
    or is_cut_off(now, depth, address)
    or (has_page(was, depth, address)
      and is_cut_off(now, depth, location_after(was, address, depth)))
}

pub spec fn follows_its_page(versions: Versions, depth: Int, address: [Int]) -> Bool {
  (was, now) = (versions.was.rules, versions.now.rules)
  page = location_after(was, address, depth)
  response(was, address) is :moved(_)
    and has_page(was, depth, address)
    and not is_unresolved(versions, depth, address)
    and has_page(now, depth, address) == has_page(now, depth, page)
    and (not has_page(now, depth, page)
      or location_after(now, address, depth) == location_after(now, page, depth))
}

pub spec fn change_to(versions: Versions, depth: Int, address: [Int]) -> Kind? {
  (was, now) = (versions.was.rules, versions.now.rules)
  if is_unresolved(versions, depth, address) { return :unresolved }
  if follows_its_page(versions, depth, address) { return none }
  if not has_page(was, depth, address) {
    if has_page(now, depth, address) { return :gained }
    is_new = first_match(was, address) is none and response(now, address) is :moved(_)
    return if is_new { :broken } else { none }
  }

  if not has_page(now, depth, address) { return :lost }
  if response(was, address) is :moved(_) { return :diverted }
  if response(now, address) is :moved(_) { :moved } else { none }
}

pub spec fn has_rules(versions: Versions, address: [Int], heading: Heading) -> Bool {
  first_match(versions.was.rules, address) == heading.was
    and first_match(versions.now.rules, address) == heading.now
}

pub spec fn is_true_of(versions: Versions, depth: Int, address: [Int], heading: Heading) -> Bool {
  has_rules(versions, address, heading) and change_to(versions, depth, address) == heading.kind
}

// An address that loops is counted as unresolved if its family is cut off first.
pub spec fn accounts_for(versions: Versions, depth: Int, address: [Int], heading: Heading) -> Bool {
  has_rules(versions, address, heading)
    and (heading.kind is :unresolved or change_to(versions, depth, address) == heading.kind)
}

// True if the address starts at the old rule, and follows a page that the heading is true of.
pub spec fn is_follower(
  versions: Versions,
  depth: Int,
  address: [Int],
  rule: Size?,
  heading: Heading,
) -> Bool {
  first_match(versions.was.rules, address) == rule
    and follows_its_page(versions, depth, address)
    and is_true_of(versions, depth, location_after(versions.was.rules, address, depth), heading)
}
