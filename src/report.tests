// These tests read the printed report of random rules, and hold it against the model.
import ./model { Router }
import ./printed
import ./samples { Sample, for_each_sample }

fn for_each_report(check: fn(Sample, [printed.Finding])) {
  for_each_sample(sample => check(sample, printed.check(sample).findings))
}

fn is_reported(found: [printed.Finding], kind: Str, line: Int) -> Bool {
  found.any(finding => {
    finding.kind == kind and (finding.line == line or finding.also_from.may_have(line))
  })
}

fn is_called_unresolved(router: Router, found: [printed.Finding], address: Str) -> Bool {
  found.any(finding => {
    finding.kind == "unresolved"
      and finding.line == router.first_line(address)
      and (finding.left_out > 0
        or finding.routes.any(route => router.pattern(route.family).matches(address)))
  })
}

// Checks the lines that follow an example, up to the one that says how it ends.
fn expect_chain(sample: Sample, route: printed.Route) {
  var seen = List<Text>(), address = copy route.example
  for step in route.steps[..route.steps.size - 1] {
    :moved(line, to) = sample.router.ask(address) else panic("{address} isn't redirected")
    expect step == "-> {to}  (line {line})" and not seen.has(address)
    seen.push(replace(edit address, to))
  }

  expect seen.size <= sample.limits.depth
  ending = route.steps[seen.size]
  match sample.router.ask(address) {
    :page(line) => expect ending == "served by line {line}"
    :missing => expect ending == "dead end: no rule matches"
    :moved(_, _) if ending == "loop: it has been here before" => expect seen.has(address)
    :moved(line, _) => {
      expect ending == "unresolved: line {line} redirects it again, past the depth limit"
      expect seen.size == sample.limits.depth and not seen.has(address)
    }
  }
}

test "every example follows exactly the chain that's printed beside it" {
  for_each_report((sample, found) => {
    for finding in found {
      for route in finding.routes {
        expect_chain(sample, route)
        if finding.kind != "unreachable" {
          expect sample.router.pattern(route.family).matches(route.example)
          expect sample.router.first_line(route.example) == finding.line
        }
      }
    }
  })
}

test "the unreachable rules are those that no address gets to" {
  for_each_report((sample, found) => {
    reached = sample.addresses.filter_map(address => sample.router.first_line(address))
    expect found.filter(finding => finding.kind == "unreachable").map(finding => finding.line)
      == sample.router.rules.map(rule => rule.line).filter(line => not reached.has(line))
  })
}

test "each address that goes wrong is reported, at the rule where it starts" {
  for_each_report((sample, found) => {
    depth = sample.limits.depth
    for address in sample.addresses {
      real = sample.router.visit(address)
      line = real.lines.first() else continue
      kind = match real.fate {
        _ if real.lines.size > depth => "unresolved"
        :loop => "loop"
        :missing => "dead end"
        :page if real.lines.size >= sample.limits.long => "long chain"
        :page => continue
      }

      // One member can come round by chance while its family is still on the move at the limit.
      if real.fate is :loop and depth < 20 and is_called_unresolved(sample.router, found, address) {
        continue
      }

      expect is_reported(found, kind, line)
    }
  })
}

test "any one shortcut, added where the report says, keeps every destination" {
  var tried = 0
  for_each_report((sample, found) => {
    for finding in found {
      for shortcut in finding.shortcuts {
        var lines = sample.text.lines()
        lines.insert(finding.line - 1, shortcut)
        edited = Router(lines.join("\n"))
        for address in sample.addresses {
          (before, after) = (sample.router.visit(address), edited.visit(address))
          expect after.fate == before.fate and after.last == before.last
        }

        tried += 1
      }
    }
  })

  expect tried > 1000
}

test "the samples have plenty of each finding, and some that the default cuts to three families" {
  var counts = Map<Text, Int>(), cut_to_three = Set<Text>()
  for_each_report((sample, found) => {
    for finding in found {
      counts.increment(finding.kind)
      if sample.limits.families == 3 and finding.left_out > 0 { cut_to_three.add(finding.kind) }
    }
  })

  expect counts.size == 5 and counts.all((_, count) => count > 1000)
  expect cut_to_three == Set<Text>.of(["loop", "dead end", "unresolved", "long chain"])
}
