// These tests read the printed report of random rules, and hold it against the model.
import random
import ./limits { Limits }
import ./model { Router, Visit }
import ./printed { expect_alike, expect_chain }
import ./rewrite
import ./samples { Sample, expect_same_destinations, for_each_sample, respelled }
import ./site { read_site }

fn for_each_report(check: fn(Sample, [printed.Finding])) {
  for_each_sample(sample => check(sample, printed.check(sample).findings))
}

// True if the finding's headline says what goes wrong on this visit. A visit that loops within the
// depth limit may belong to a family that's unresolved.
fn describes(finding: printed.Finding, visit: Visit, limits: Limits) -> Bool {
  count = visit.lines.size
  match finding.kind {
    "loop" =>
      visit.fate is :loop and printed.Lines(finding.headline) == printed.Lines.of(visit.circle)
    "dead end" =>
      visit.fate is :missing and count <= limits.depth and visit.lines.last() == finding.line
    "unresolved" => (count > limits.depth or visit.fate is :loop) and visit.lines[0] == finding.line
    "long chain" => visit.fate is :page
      and limits.long <= count <= limits.depth
      and visit.lines[0] == finding.line
    else => false
  }
}

fn is_reported(found: [printed.Finding], kind: Str, visit: Visit, limits: Limits) -> Bool {
  found.any(finding => {
    finding.kind == kind
      and describes(finding, visit, limits)
      and (finding.line == visit.lines[0] or finding.also_from.may_have(visit.lines[0]))
  })
}

fn is_called_unresolved(router: Router, found: [printed.Finding], address: Str) -> Bool {
  found.any(finding => {
    finding.kind == "unresolved"
      and finding.line == router.first_line(address)
      and (finding.left_out > 0
        or finding.routes.any(route => router.pattern(route.family).matches(address)))
  })
}

test "every example follows exactly the chain that's printed beside it" {
  set_time_limit(120s)
  for_each_report((sample, found) => {
    for finding in found {
      for route in finding.routes {
        expect_chain(sample, route)
        if finding.kind != "unreachable" {
          expect sample.router.pattern(route.family).matches(route.example)
          expect sample.router.first_line(route.example) == finding.line
        }
      }
    }
  })
}

test "an example that's given to trace is read as the same address" {
  set_time_limit(120s)
  for_each_report((sample, found) => {
    for route in found.flat_map(finding => finding.routes) {
      expect printed.trace(sample, route.example)
        == [printed.Route { ..route, family: route.example, takers: printed.Lines {} }]
    }
  })
}

test "respelling a file's segments, or a pattern's, changes nothing that check or trace prints" {
  set_time_limit(120s)
  var rng = random.new(1)
  for_each_sample(sample => {
    tidy = Sample { ..sample, text: model.spelled(sample.text) }
    other = Sample { ..sample, text: respelled(edit rng, sample.text) }
    expect printed.check(other) == printed.check(tidy)

    pattern = sample.router.rules[0].pattern.text
    expect printed.trace(other, respelled(edit rng, pattern)) == printed.trace(tidy, pattern)
  })
}

// Returns an address of each kind in a route's family.
fn members(sample: Sample, route: printed.Route) -> List<Text> {
  family = sample.router.pattern(route.family)
  segments = sample.segments + route.example.split('/').map(segment => Text(segment))
  sample.router.addresses([family], segments).filter(address => family.matches(address))
}

test "a family goes as its example does, apart from what the lines beside it take" {
  set_time_limit(120s)
  for_each_report((sample, found) => {
    for finding in found.filter(each => each.kind != "unreachable") {
      for route in finding.routes.filter(each => not each.is_cut_short()) {
        var takers = List<Int>()
        for member in members(sample, route) {
          line = sample.router.first_line(member) else panic("{member} isn't matched")
          expect line <= finding.line
          if line < finding.line {
            takers.push(line)
          } else {
            expect_alike(sample.router, route, member)
          }
        }

        expect route.takers == printed.Lines.of(takers)
      }
    }
  })
}

test "an unreachable rule names the lines that take its addresses, and shows one of those" {
  set_time_limit(120s)
  for_each_report((sample, found) => {
    for finding in found.filter(each => each.kind == "unreachable") {
      rule =
        sample.router.rules.first_where(each => each.line == finding.line) else panic("no rule")
      takers = sample.addresses
        .filter(address => rule.pattern.matches(address))
        .filter_map(address => sample.router.first_line(address))

      expect printed.Lines(finding.headline) == printed.Lines.of(takers)
      expect finding.routes.size == 1 and rule.pattern.matches(finding.routes[0].example)
    }
  })
}

test "trace puts each address of a pattern in one family, which goes as its example does" {
  set_time_limit(120s)
  for_each_sample(sample => {
    Sample { router, addresses, .. } = sample
    turn = sample.text.size
    general = [`/{p}`, `/{p}/{q}`, `/{p: word}/{q}/`, `/{p: 0..12}/example/{r}`][turn % 4]
    for text in [general, router.rules[0].pattern.text, addresses[turn % addresses.size]] {
      if text.contains("//") { continue }  // trace refuses these
      pattern = router.pattern(text)
      traced = printed.trace(sample, text)
      for route in traced {
        expect_chain(sample, route)
        expect router.pattern(route.family).matches(route.example)
          and pattern.matches(route.example)
      }

      families = traced.map(route => router.pattern(route.family))
      segments = sample.segments + ["example", "0", "4", "12", "13"]
      for address in router.addresses([pattern], segments) {
        holders = List.filled_by(traced.size, at => at).filter(at => families[at].matches(address))
        exact = holders.filter(at => not traced[at].is_cut_short())
        if pattern.matches(address) {
          expect holders.size >= 1 and exact.size <= 1
          for at in exact { expect_alike(router, traced[at], address) }
        } else {
          expect exact.is_empty()
        }
      }
    }
  })
}

test "the unreachable rules are those that no address gets to" {
  set_time_limit(120s)
  for_each_report((sample, found) => {
    reached = sample.addresses.filter_map(address => sample.router.first_line(address))
    expect found.filter(finding => finding.kind == "unreachable").map(finding => finding.line)
      == sample.router.rules.map(rule => rule.line).filter(line => not reached.has(line))
  })
}

test "each address that goes wrong is reported, at the rule where it starts" {
  set_time_limit(120s)
  for_each_report((sample, found) => {
    depth = sample.limits.depth
    for address in sample.addresses {
      real = sample.router.visit(address)
      if real.lines.is_empty() { continue }
      kind = match real.fate {
        _ if real.lines.size > depth => "unresolved"
        :loop => "loop"
        :missing => "dead end"
        :page if real.lines.size >= sample.limits.long => "long chain"
        :page => continue
      }

      // One member can come round by chance while its family is still on the move at the limit.
      if real.fate is :loop and depth < 20 and is_called_unresolved(sample.router, found, address) {
        continue
      }

      expect is_reported(found, kind, real, sample.limits)
    }
  })
}

test "each finding is true of its examples, and of an address from each line that it names" {
  set_time_limit(120s)
  for_each_report((sample, found) => {
    visits = sample.addresses
      .map(address => sample.router.visit(address))
      .filter(visit => visit.lines.size > 0)
    for finding in found.filter(each => each.kind != "unreachable") {
      for route in finding.routes {
        expect describes(finding, sample.router.visit(route.example), sample.limits)
      }

      described = visits.filter(visit => describes(finding, visit, sample.limits))
      for line in finding.also_from.shown {
        expect line != finding.line and described.any(visit => visit.lines[0] == line)
      }

      expect finding.also_from.shown == printed.Lines.of(finding.also_from.shown).shown
      if finding.kind == "long chain" {
        most = described.map(visit => visit.lines.size).max() else 0
        expect finding.headline == "it takes up to {most} redirects to get to a page"
      }
    }
  })
}

test "a loop is reported at a line in its circle, unless all of those are unresolved" {
  set_time_limit(120s)
  for_each_report((_, found) => {
    for finding in found.filter(each => each.kind == "loop") {
      circle = printed.Lines(finding.headline)
      expect circle.may_have(finding.line)
        or not finding.also_from.shown.any(line => circle.shown.has(line))
    }
  })
}

test "findings come once each, in the order of their lines, and the summary counts them" {
  set_time_limit(120s)
  for_each_sample(sample => {
    printed.Report { findings: found, summary } = printed.check(sample)
    expect found.map(finding => finding.line).is_sorted()
    causes =
      found.map(each => if each.kind == "loop" { each.headline } else { "{each.kind} {each.line}" })
    expect Set.of(causes).size == found.size

    counts = found.group_by(finding => finding.kind).map((kind, alike) => {
      noun = match kind {
        "unreachable" => "unreachable rule"
        "unresolved" => "unresolved chain"
        else => kind[..]
      }

      alike.size.with_noun(noun)
    })

    problems = if found.is_empty() { "no problems" } else { counts.join(", ") }
    expect summary == "{sample.router.rules.size} rules checked: {problems}\n"
  })
}

test "--families keeps the widest of a finding's families and shortcuts, and counts the rest" {
  set_time_limit(120s)
  for_each_report((sample, found) => {
    limit = sample.limits.families
    unlimited = Sample { ..sample, limits: Limits { ..sample.limits, families: 1_000_000 } }
    (uncut, families) = (printed.check(unlimited), printed.whole_families(unlimited))
    expect found.size == uncut.findings.size
    for at, whole in uncut.findings {
      expect whole.left_out == 0 and sample.router.is_widest_first(families[at])
      expect whole.kind == "unreachable" or printed.are_families_of(families[at], whole.routes)
      if whole.kind == "long chain" {
        expect whole.shortcuts.map(rule => Text(rule.cut_text(" -> ").0)) == families[at]
      }

      is_cut = whole.routes.size > limit
      expect found[at] == printed.Finding {
        ..whole,
        routes: whole.routes.first_items(limit),
        left_out: max(whole.routes.size - limit, 0),
        shortcuts: whole.shortcuts.first_items(limit),
        placement: if is_cut and whole.kind == "long chain" {
          "just above line {whole.line}, add"
        } else {
          whole.placement
        },
      }
    }
  })
}

test "any one shortcut, added above its rule, keeps every destination" {
  set_time_limit(120s)
  var tried = 0
  for_each_report((sample, found) => {
    for finding in found {
      for shortcut in finding.shortcuts {
        var lines = sample.text.lines()
        lines.insert(finding.line - 1, shortcut)
        expect_same_destinations(sample, Router(lines.join("\n")))
        tried += 1
      }
    }
  })

  expect tried > 1000
}

test "doing what one finding says keeps every destination, and shortens its examples" {
  set_time_limit(120s)
  var replaced = 0
  for_each_report((sample, found) => {
    for finding in found.filter(each => each.kind == "long chain") {
      edited = Router(printed.carry_out(sample.text, [finding]))
      expect_same_destinations(sample, edited)
      for route in finding.routes { expect edited.visit(route.example).lines.size == 1 }

      // A rule is replaced exactly when its shortcuts would leave it nothing to do.
      added = printed.Finding { ..finding, placement: "just above line {finding.line}, add" }
      with_both = Router(printed.carry_out(sample.text, [added]))
      moved_to = finding.line + finding.shortcuts.size
      is_needed = sample.addresses.any(address => with_both.first_line(address) == moved_to)
      expect finding.placement.starts_with("replace") == not is_needed
      if not is_needed { replaced += 1 }
    }
  })

  expect replaced > 500
}

test "doing what all the findings say keeps every destination, and is what shorten does" {
  set_time_limit(120s)
  for_each_report((sample, found) => {
    edited = Router(printed.carry_out(sample.text, found))
    expect_same_destinations(sample, edited)
    site = read_site(sample.text)
    expect Router(rewrite.shorten(sample.text, site, sample.limits)) == edited
  })
}

test "the samples have plenty of each finding, and some that the default cuts to three families" {
  set_time_limit(120s)
  var counts = Map<Text, Int>(), cut_to_three = Set<Text>()
  for_each_report((sample, found) => {
    for finding in found {
      counts.increment(finding.kind)
      if sample.limits.families == 3 and finding.left_out > 0 { cut_to_three.add(finding.kind) }
    }
  })

  expect counts.size == 5 and counts.all((_, count) => count > 1000)
  expect cut_to_three == Set<Text>.of(["loop", "dead end", "unresolved", "long chain"])
}
