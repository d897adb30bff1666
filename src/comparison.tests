// These tests read what `compare` prints for random edits, and hold it against the model.
import random
import ./limits { Limits }
import ./model { Verdict }
import ./printed { Lines, expect_alike, expect_chain }
import ./rewrite
import ./samples { Edit, Sample, for_each_edit, respelled }
import ./site { read_site }

fn for_each_comparison(check: fn(Edit, [printed.Difference])) {
  for_each_edit(files => check(files, printed.compare(files).differences))
}

fn verdict(files: Edit, address: Str) -> Verdict {
  model.verdict(files.was.router, files.now.router, files.was.limits.depth, address)
}

fn is_at(files: Edit, difference: printed.Difference, address: Str) -> Bool {
  difference.was == files.was.router.first_line(address)
    and difference.now == files.now.router.first_line(address)
}

// True if one of the address's chains loops. Its family may be cut off before it comes round.
fn meets_loop(files: Edit, address: Str) -> Bool {
  before = files.was.router.visit(address)
  before.fate is :loop
    or files.now.router.visit(address).fate is :loop
    or (before.fate is :page and files.now.router.visit(before.last).fate is :loop)
}

fn may_hold(files: Edit, difference: printed.Difference, address: Str) -> Bool {
  is_at(files, difference, address)
    and (difference.left_out > 0
      or difference.routes.any(
        ((route, _)) => files.was.router.pattern(route.family).matches(address)
      ))
}

fn is_called(files: Edit, found: [printed.Difference], kind: Str, address: Str) -> Bool {
  found.any(each => each.kind == kind and may_hold(files, each, address))
}

test "no change is overlooked" {
  set_time_limit(120s)
  var counts = Map<Text, Int>()
  for_each_comparison((files, found) => {
    for address in files.was.addresses {
      :changed(kind) = verdict(files, address) else continue
      expect is_called(files, found, kind, address)
        or (meets_loop(files, address) and is_called(files, found, "unresolved", address))
    }

    for difference in found { counts.increment(difference.kind) }
  })

  expect counts.size == 6 and counts.all((_, count) => count > 100)
}

test "every finding is true of its examples, which follow exactly the two chains printed" {
  set_time_limit(120s)
  for_each_comparison((files, found) => {
    for difference in found {
      expect 1 <= difference.routes.size <= files.was.limits.families
      for (before, after) in difference.routes {
        expect_chain(files.was, before)
        expect_chain(files.now, after)
        expect before.example == after.example and is_at(files, difference, before.example)
        expect verdict(files, before.example) == :changed(difference.kind)
        expect files.was.router.pattern(before.family).matches(before.example)
      }
    }
  })
}

test "a page is also reached from the lines of the addresses that follow it, and from no others" {
  set_time_limit(120s)
  var reached = 0
  for_each_comparison((files, found) => {
    followers = files.was.addresses.filter_map(address => {
      if verdict(files, address) is :follows(page) { (address, page) } else { none }
    })

    for difference in found {
      var lines = List<Int>(), certain = List<Int>()
      for (address, page) in followers {
        if is_at(files, difference, page) and verdict(files, page) == :changed(difference.kind) {
          line = files.was.router.first_line(address) else panic("{address} isn't redirected")
          lines.push(line)
          if not (meets_loop(files, address) and is_called(files, found, "unresolved", address)) {
            certain.push(line)
          }
        }
      }

      expect difference.also_from.shown.all(line => lines.has(line))
      expect certain.all(line => difference.also_from.may_have(line))
      if certain == lines { expect difference.also_from == Lines.of(lines) }
      if not lines.is_empty() { reached += 1 }
    }
  })

  expect reached > 100
}

test "a family goes as its example does, apart from what the old lines beside it take" {
  set_time_limit(120s)
  for_each_comparison((files, found) => {
    for difference in found {
      for (before, after) in difference.routes.filter(each => not each.0.is_cut_short()) {
        family = files.was.router.pattern(before.family)
        expect family == files.now.router.pattern(before.family)

        var takers = List<Int>()
        for member in files.was.addresses.filter(address => family.matches(address)) {
          if files.was.router.first_line(member) is some(line) and difference.was != line {
            takers.push(line)
            continue
          }

          expect_alike(files.was.router, before, member)
          expect_alike(files.now.router, after, member)
          actual = verdict(files, member)
          expect actual == :changed(difference.kind)
            or (difference.kind == "diverted" and actual is :follows(_))
            or (difference.kind == "unresolved" and meets_loop(files, member))
        }

        expect before.takers == Lines.of(takers)
        expect takers.all(taker => difference.was is some(line) and taker < line)
      }
    }
  })
}

// The lines that an address meets in each file, up to those that serve it.
fn lines_met(files: Edit, address: Str) -> List<(List<Int>, Int?)> {
  [files.was.router, files.now.router].map(router => {
    visit = router.visit(address)
    (visit.lines, router.first_line(visit.last))
  })
}

test "an old line whose addresses all change alike has one family, whatever the lines above take" {
  set_time_limit(120s)
  var with_takers = 0
  for_each_comparison((files, found) => {
    for difference in found.filter(each => each.was is not none) {
      example = difference.routes[0].0.example
      is_uniform = files.was.addresses.all(address => {
        files.was.router.first_line(address) != difference.was
          or (lines_met(files, address) == lines_met(files, example)
            and verdict(files, address) == :changed(difference.kind)
            and not meets_loop(files, address))
      })

      if is_uniform {
        expect difference.routes.size + difference.left_out == 1
        if difference.routes[0].0.takers != Lines {} { with_takers += 1 }
      }
    }
  })

  expect with_takers > 100
}

const kinds: List<Text> = ["lost", "diverted", "broken", "unresolved", "moved", "gained"]

test "findings come once each and in order, and the last line and the exit code sum them up" {
  set_time_limit(120s)
  for_each_edit(files => {
    printed.Comparison { differences, summary, is_harmful } = printed.compare(files)
    keys =
      differences.map(each => (kinds.find(each.kind) else -1, each.was else 99, each.now else 99))
    expect every at in 1..keys.size { keys[at - 1] < keys[at] }
    expect is_harmful == differences.any(each => kinds[..4].has(each.kind))

    counts = kinds.filter_map(kind => {
      count = differences.count(each => each.kind == kind)
      if count == 0 { none } else { "{count} {kind}" }
    })

    expect summary
      == "compared: {if counts.is_empty() { "no changes" } else { counts.join(", ") }}\n"
  })
}

fn with_limits(files: Edit, limits: Limits) -> Edit {
  Edit { ..files, was: Sample { ..files.was, limits } }
}

test "--families keeps the widest families, and counts the rest" {
  set_time_limit(120s)
  for_each_edit(files => {
    unlimited = with_limits(files, Limits { ..files.was.limits, families: 1000 })
    (all, families) = (printed.compare(unlimited).differences, printed.whole_changes(unlimited))
    for at, difference in all {
      expect files.was.router.is_widest_first(families[at])
      expect printed.are_families_of(families[at], difference.routes.map(((route, _)) => route))
    }

    expect printed.compare(with_limits(files, Limits {
      ..files.was.limits,
      families: 1,
    })).differences
      == all.map(each => printed.Difference {
        ..each,
        routes: each.routes[..1],
        left_out: each.routes.size - 1,
      })
  })
}

test "respelling either file changes nothing that compare prints" {
  set_time_limit(120s)
  var rng = random.new(1)
  for_each_edit(files => {
    was = Sample { ..files.was, text: respelled(edit rng, files.was.text) }
    now = Sample { ..files.now, text: respelled(edit rng, files.now.text) }
    expect printed.compare(Edit { was, now }) == printed.compare(files)
  })
}

test "a file's shortcuts change nothing, and only what was cut off is reported" {
  set_time_limit(120s)
  for_each_edit(files => {
    was = files.was
    now = Sample { ..was, text: rewrite.shorten(was.text, read_site(was.text), was.limits) }
    for difference in printed.compare(Edit { was, now }).differences {
      expect difference.kind == "unresolved"
      expect difference.routes.all(((before, _)) => before.steps.size > was.limits.depth)
    }
  })
}
