// Facts about a visitor that the proofs of `compare` use.
part of verdicts

// The address that another ends at has itself as its page.
pub proof fn page_stays(rules: [Rule], depth: Int, address: [Int]) {
  require has_page(rules, depth, address), depth >= 0
  claim location_after(rules, location_after(rules, address, depth), depth)
    == location_after(rules, address, depth)
  claim has_page(rules, depth, location_after(rules, address, depth))
  claim not is_cut_off(rules, depth, location_after(rules, address, depth))
}

pub proof fn stays_an_address(rules: [Rule], address: Address, count: Int) {
  claim any other: Address { other == location_after(rules, address, count) }

  if count > 0 and response(rules, address) is :moved(next) {
    stays_an_address(rules, next, count - 1)
  }
}

pub proof fn unmatched_is_unchanged(versions: Versions, depth: Int, address: [Int]) {
  require first_match(versions.was.rules, address) is none,
    first_match(versions.now.rules, address) is none
  claim change_to(versions, depth, address) is none
}
