// These tests read the printed report of random rules, and hold it against the model.
import ./model { Router }
import ./printed
import ./rewrite
import ./samples { Sample, for_each_sample }
import ./site { read_site }

fn for_each_report(check: fn(Sample, [printed.Finding])) {
  for_each_sample(sample => check(sample, printed.check(sample).findings))
}

fn is_reported(found: [printed.Finding], kind: Str, line: Int) -> Bool {
  found.any(finding => {
    finding.kind == kind and (finding.line == line or finding.also_from.may_have(line))
  })
}

fn is_called_unresolved(router: Router, found: [printed.Finding], address: Str) -> Bool {
  found.any(finding => {
    finding.kind == "unresolved"
      and finding.line == router.first_line(address)
      and (finding.left_out > 0
        or finding.routes.any(route => router.pattern(route.family).matches(address)))
  })
}

// Checks the lines that follow an example, up to the one that says how it ends.
fn expect_chain(sample: Sample, route: printed.Route) {
  var seen = List<Text>(), address = copy route.example
  for step in route.steps[..route.steps.size - 1] {
    :moved(line, to) = sample.router.ask(address) else panic("{address} isn't redirected")
    expect step == "-> {to}  (line {line})" and not seen.has(address)
    seen.push(replace(edit address, to))
  }

  expect seen.size <= sample.limits.depth
  ending = route.steps[seen.size]
  match sample.router.ask(address) {
    :page(line) => expect ending == "served by line {line}"
    :missing => expect ending == "dead end: no rule matches"
    :moved(_, _) if ending == "loop: it has been here before" => expect seen.has(address)
    :moved(line, _) => {
      expect ending == "unresolved: line {line} redirects it again, past the depth limit"
      expect seen.size == sample.limits.depth and not seen.has(address)
    }
  }
}

test "every example follows exactly the chain that's printed beside it" {
  for_each_report((sample, found) => {
    for finding in found {
      for route in finding.routes {
        expect_chain(sample, route)
        if finding.kind != "unreachable" {
          expect sample.router.pattern(route.family).matches(route.example)
          expect sample.router.first_line(route.example) == finding.line
        }
      }
    }
  })
}

test "the unreachable rules are those that no address gets to" {
  for_each_report((sample, found) => {
    reached = sample.addresses.filter_map(address => sample.router.first_line(address))
    expect found.filter(finding => finding.kind == "unreachable").map(finding => finding.line)
      == sample.router.rules.map(rule => rule.line).filter(line => not reached.has(line))
  })
}

test "each address that goes wrong is reported, at the rule where it starts" {
  for_each_report((sample, found) => {
    depth = sample.limits.depth
    for address in sample.addresses {
      real = sample.router.visit(address)
      line = real.lines.first() else continue
      kind = match real.fate {
        _ if real.lines.size > depth => "unresolved"
        :loop => "loop"
        :missing => "dead end"
        :page if real.lines.size >= sample.limits.long => "long chain"
        :page => continue
      }

      // One member can come round by chance while its family is still on the move at the limit.
      if real.fate is :loop and depth < 20 and is_called_unresolved(sample.router, found, address) {
        continue
      }

      expect is_reported(found, kind, line)
    }
  })
}

fn expect_same_destinations(sample: Sample, edited: Router) {
  for address in sample.addresses {
    (before, after) = (sample.router.visit(address), edited.visit(address))
    expect after.fate == before.fate and after.last == before.last
  }
}

test "any one shortcut, added above its rule, keeps every destination" {
  var tried = 0
  for_each_report((sample, found) => {
    for finding in found {
      for shortcut in finding.shortcuts {
        var lines = sample.text.lines()
        lines.insert(finding.line - 1, shortcut)
        expect_same_destinations(sample, Router(lines.join("\n")))
        tried += 1
      }
    }
  })

  expect tried > 1000
}

test "doing what one finding says keeps every destination, and shortens its examples" {
  var replaced = 0
  for_each_report((sample, found) => {
    for finding in found.filter(each => each.kind == "long chain") {
      edited = Router(printed.carry_out(sample.text, [finding]))
      expect_same_destinations(sample, edited)
      for route in finding.routes { expect edited.visit(route.example).lines.size == 1 }

      // A rule is replaced exactly when its shortcuts would leave it nothing to do.
      added = printed.Finding { ..finding, placement: "just above line {finding.line}, add" }
      with_both = Router(printed.carry_out(sample.text, [added]))
      moved_to = finding.line + finding.shortcuts.size
      is_needed = sample.addresses.any(address => with_both.first_line(address) == moved_to)
      expect finding.placement.starts_with("replace") == not is_needed
      if not is_needed { replaced += 1 }
    }
  })

  expect replaced > 500
}

test "doing what all the findings say keeps every destination, and is what shorten does" {
  for_each_report((sample, found) => {
    edited = Router(printed.carry_out(sample.text, found))
    expect_same_destinations(sample, edited)
    site = read_site(sample.text)
    expect Router(rewrite.shorten(sample.text, site, sample.limits)) == edited
  })
}

test "the samples have plenty of each finding, and some that the default cuts to three families" {
  var counts = Map<Text, Int>(), cut_to_three = Set<Text>()
  for_each_report((sample, found) => {
    for finding in found {
      counts.increment(finding.kind)
      if sample.limits.families == 3 and finding.left_out > 0 { cut_to_three.add(finding.kind) }
    }
  })

  expect counts.size == 5 and counts.all((_, count) => count > 1000)
  expect cut_to_three == Set<Text>.of(["loop", "dead end", "unresolved", "long chain"])
}
