// These tests read the printed report of random rules, and hold it against the model.
import ./model { Router }
import ./samples { Sample, for_each_sample }
import ./site { read_site }

// Calls `check` with each sample, and the text of each of its findings.
fn for_each_report(check: fn(Sample, [Str])) {
  for_each_sample(sample => {
    site = read_site(sample.text)
    found = findings.find_problems(site.rules, sample.limits)
    report = check_report("f", site, found, sample.limits.depth)
    blocks = report.split_text("\n\n").list()
    check(sample, blocks[..blocks.size - 1])
  })
}

fn line_of(finding: Str) -> Int {
  finding.split(':').get(1)?.to_int() else panic("no line number")
}

fn is_kind(finding: Str, kind: Str) -> Bool { finding.split(':').get(2) == " {kind}" }

// Returns the lines that the findings of one kind are at, or are also reached from.
fn lines_with(found: [Str], kind: Str) -> List<Int> {
  found.filter(finding => is_kind(finding, kind)).flat_map(finding => {
    others = finding.cut_text("also reached from").1 else ""
    others.words().filter_map(word => word.trim_suffix(",").to_int()) + [line_of(finding)]
  })
}

fn is_called_unresolved(router: Router, found: [Str], line: Int, address: Str) -> Bool {
  found
    .filter(finding => is_kind(finding, "unresolved") and line_of(finding) == line)
    .any(finding => finding.lines().any(text => is_in_family(router, text.trim(), address)))
}

fn is_in_family(router: Router, line: Str, address: Str) -> Bool {
  line.strip_prefix("family:   ") is some(family)
    and router.pattern(family.cut_text("  (").0).matches(address)
}

// Checks the lines that follow an example, up to the one that says how it ends.
fn expect_chain(router: Router, example: Str, printed: [Str], depth: Int) {
  var seen = List<Text>(), address = Text(example)
  while printed[seen.size].starts_with("->") {
    :moved(line, to) = router.ask(address) else panic("{address} isn't redirected")
    expect printed[seen.size] == "-> {to}  (line {line})"
    seen.push(replace(edit address, to))
  }

  expect seen.size <= depth
  ending = printed[seen.size]
  match router.ask(address) {
    :page(line) => expect ending == "served by line {line}"
    :missing => expect ending == "dead end: no rule matches"
    :moved(_, _) if ending == "loop: it has been here before" => expect seen.has(address)
    :moved(line, _) => {
      expect ending == "unresolved: line {line} redirects it again, past the depth limit"
      expect seen.size == depth
    }
  }
}

test "every example follows exactly the chain that's printed beside it" {
  for_each_report((sample, found) => {
    for finding in found {
      lines = finding.lines().map(line => line.trim())
      for at, line in lines {
        example = line.strip_prefix("example:  ") else continue
        expect_chain(sample.router, example, lines[at + 1..], sample.limits.depth)
        if not is_kind(finding, "unreachable") {
          expect is_in_family(sample.router, lines[at - 1], example)
          expect sample.router.first_line(example) == line_of(finding)
        }
      }
    }
  })
}

test "the unreachable rules are those that no address gets to" {
  for_each_report((sample, found) => {
    reached = sample.addresses.filter_map(address => sample.router.first_line(address))
    expect lines_with(found, "unreachable")
      == sample.router.rules.map(rule => rule.line).filter(line => not reached.has(line))
  })
}

test "each address that goes wrong is reported, at the rule where it starts" {
  for_each_report((sample, found) => {
    depth = sample.limits.depth
    for address in sample.addresses {
      real = sample.router.visit(address)
      line = real.lines.first() else continue
      kind = match real.fate {
        _ if real.lines.size > depth => "unresolved"
        :loop => "loop"
        :missing => "dead end"
        :page if real.lines.size > 1 => "long chain"
        :page => continue
      }

      // One member can come round by chance while its family is still on the move at the limit.
      if real.fate is :loop
          and depth < 20
          and is_called_unresolved(sample.router, found, line, address) {
        continue
      }

      expect lines_with(found, kind).has(line)
    }
  })
}

test "any one shortcut, added where the report says, keeps every destination" {
  var tried = 0
  for_each_report((sample, found) => {
    for finding in found {
      proposal = finding.cut_text("  shortcut: ").1 else continue
      for shortcut in proposal.lines()[1..] {
        var lines = sample.text.lines()
        lines.insert(line_of(finding) - 1, shortcut.trim())
        edited = Router(lines.join("\n"))
        for address in sample.addresses {
          (before, after) = (sample.router.visit(address), edited.visit(address))
          expect after.fate == before.fate and after.last == before.last
        }

        tried += 1
      }
    }
  })

  expect tried > 50
}
