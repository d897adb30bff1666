// These tests read what `compare` prints for random edits, and hold it against the model.
import ./model { Verdict }
import ./printed { Lines, expect_alike, expect_chain }
import ./samples { Edit, for_each_edit }

fn for_each_comparison(check: fn(Edit, [printed.Difference])) {
  for_each_edit(files => check(files, printed.compare(files).differences))
}

fn verdict(files: Edit, address: Str) -> Verdict {
  model.verdict(files.was.router, files.now.router, files.was.limits.depth, address)
}

fn is_at(files: Edit, difference: printed.Difference, address: Str) -> Bool {
  difference.was == files.was.router.first_line(address)
    and difference.now == files.now.router.first_line(address)
}

// True if one of the address's chains loops. Its family may be cut off before it comes round.
fn meets_loop(files: Edit, address: Str) -> Bool {
  before = files.was.router.visit(address)
  before.fate is :loop
    or files.now.router.visit(address).fate is :loop
    or (before.fate is :page and files.now.router.visit(before.last).fate is :loop)
}

fn may_hold(files: Edit, difference: printed.Difference, address: Str) -> Bool {
  is_at(files, difference, address)
    and (difference.left_out > 0
      or difference.routes.any(
        ((route, _)) => files.was.router.pattern(route.family).matches(address)
      ))
}

fn is_called(files: Edit, found: [printed.Difference], kind: Str, address: Str) -> Bool {
  found.any(each => each.kind == kind and may_hold(files, each, address))
}

test "no change is overlooked" {
  set_time_limit(120s)
  var counts = Map<Text, Int>()
  for_each_comparison((files, found) => {
    for address in files.was.addresses {
      :changed(kind) = verdict(files, address) else continue
      expect is_called(files, found, kind, address)
        or (meets_loop(files, address) and is_called(files, found, "unresolved", address))
    }

    for difference in found { counts.increment(difference.kind) }
  })

  expect counts.size == 5 and counts.all((_, count) => count > 100)
}

test "every finding is true of its examples, which follow exactly the two chains printed" {
  set_time_limit(120s)
  for_each_comparison((files, found) => {
    for difference in found {
      expect 1 <= difference.routes.size <= files.was.limits.families
      for (before, after) in difference.routes {
        expect_chain(files.was, before)
        expect_chain(files.now, after)
        expect before.example == after.example and is_at(files, difference, before.example)
        expect verdict(files, before.example) == :changed(difference.kind)
        expect files.was.router.pattern(before.family).matches(before.example)
      }
    }
  })
}

test "a page is also reached from the lines of the addresses that follow it, and from no others" {
  set_time_limit(120s)
  var reached = 0
  for_each_comparison((files, found) => {
    followers = files.was.addresses.filter_map(address => {
      if verdict(files, address) is :follows(page) { (address, page) } else { none }
    })

    for difference in found {
      var lines = List<Int>(), certain = List<Int>()
      for (address, page) in followers {
        if is_at(files, difference, page) and verdict(files, page) == :changed(difference.kind) {
          line = files.was.router.first_line(address) else panic("{address} isn't redirected")
          lines.push(line)
          if not (meets_loop(files, address) and is_called(files, found, "unresolved", address)) {
            certain.push(line)
          }
        }
      }

      expect difference.also_from.shown.all(line => lines.has(line))
      expect certain.all(line => difference.also_from.may_have(line))
      if certain == lines { expect difference.also_from == Lines.of(lines) }
      if not lines.is_empty() { reached += 1 }
    }
  })

  expect reached > 100
}

test "a family goes as its example does, apart from what the old lines beside it take" {
  set_time_limit(120s)
  for_each_comparison((files, found) => {
    for difference in found {
      for (before, after) in difference.routes.filter(each => not each.0.is_cut_short()) {
        family = files.was.router.pattern(before.family)
        expect family == files.now.router.pattern(before.family)

        var takers = List<Int>()
        for member in files.was.addresses.filter(address => family.matches(address)) {
          if files.was.router.first_line(member) is some(line) and difference.was != line {
            takers.push(line)
            continue
          }

          expect_alike(files.was.router, before, member)
          expect_alike(files.now.router, after, member)
          actual = verdict(files, member)
          expect actual == :changed(difference.kind)
            or (difference.kind == "diverted" and actual is :follows(_))
            or (difference.kind == "unresolved" and meets_loop(files, member))
        }

        expect before.takers == Lines.of(takers)
        expect takers.all(taker => difference.was is some(line) and taker < line)
      }
    }
  })
}
