// These tests read the printed report of random rules, and hold it against the model.
import ./limits { Limits }
import ./model { all_addresses, ask, captures, random_rules, visit }
import ./site { read_site }

const files_tried = 2000

// Calls `check` with each file's rules, a depth limit, and the text of each finding.
fn for_each_report(check: fn([Str], Depth, [Str])) {
  for seed in 0..files_tried {
    text = random_rules(seed).join("\n")
    depth = [1, 2, 3, 20][seed % 4]
    site = read_site(text)
    limits = Limits { depth, long: 2, families: 1000 }
    report = check_report("f", site, findings.find_problems(site.rules, limits), depth)
    blocks = report.split_text("\n\n").list()
    check(text.lines(), depth, blocks[..blocks.size - 1])
  }
}

fn line_of(finding: Str) -> Int {
  finding.split(':').get(1)?.to_int() else panic("no line number")
}

fn is_kind(finding: Str, kind: Str) -> Bool { finding.split(':').get(2) == " {kind}" }

// Returns the lines that the findings of one kind are at, or are also reached from.
fn lines_with(found: [Str], kind: Str) -> List<Int> {
  found.filter(finding => is_kind(finding, kind)).flat_map(finding => {
    others = finding.cut_text("also reached from").1 else ""
    others.words().filter_map(word => word.trim_suffix(",").to_int()) + [line_of(finding)]
  })
}

fn is_called_unresolved(found: [Str], line: Int, address: Str) -> Bool {
  found
    .filter(finding => is_kind(finding, "unresolved") and line_of(finding) == line)
    .any(finding => finding.lines().any(text => is_in_family(text.trim(), address)))
}

fn is_in_family(line: Str, address: Str) -> Bool {
  line.strip_prefix("family:   ") is some(family)
    and captures(family.cut_text("  (").0, address) is not none
}

fn first_line(rules: [Str], address: Str) -> Int? {
  match ask(rules, address) {
    :page(line) | :moved(line, _) => line
    :missing => none
  }
}

// Checks the lines that follow an example, up to the one that says how it ends.
fn expect_chain(rules: [Str], example: Str, printed: [Str], depth: Int) {
  var seen = List<Text>(), address = Text(example)
  while printed[seen.size].starts_with("->") {
    :moved(line, to) = ask(rules, address) else panic("{address} isn't redirected")
    expect printed[seen.size] == "-> {to}  (line {line})"
    seen.push(replace(edit address, to))
  }

  expect seen.size <= depth
  ending = printed[seen.size]
  match ask(rules, address) {
    :page(line) => expect ending == "served by line {line}"
    :missing => expect ending == "dead end: no rule matches"
    :moved(_, _) if ending == "loop: it has been here before" => expect seen.has(address)
    :moved(line, _) => {
      expect ending == "unresolved: line {line} redirects it again, past the depth limit"
      expect seen.size == depth
    }
  }
}

test "every example follows exactly the chain that's printed beside it" {
  for_each_report((rules, depth, found) => {
    for finding in found {
      lines = finding.lines().map(line => line.trim())
      for at, line in lines {
        example = line.strip_prefix("example:  ") else continue
        expect_chain(rules, example, lines[at + 1..], depth)
        if not is_kind(finding, "unreachable") {
          expect is_in_family(lines[at - 1], example)
          expect first_line(rules, example) == line_of(finding)
        }
      }
    }
  })
}

test "the unreachable rules are those that no address gets to" {
  for_each_report((rules, _, found) => {
    reached = all_addresses().filter_map(address => first_line(rules, address))
    expect lines_with(found, "unreachable")
      == List.filled_by(rules.size, index => index + 1).filter(line => not reached.has(line))
  })
}

test "each address that goes wrong is reported, at the rule where it starts" {
  for_each_report((rules, depth, found) => {
    for address in all_addresses() {
      real = visit(rules, address)
      line = real.lines.first() else continue
      kind = match real.fate {
        _ if real.lines.size > depth => "unresolved"
        :loop => "loop"
        :missing => "dead end"
        :page if real.lines.size > 1 => "long chain"
        :page => continue
      }

      // One member can come round by chance while its family is still on the move at the limit.
      if real.fate is :loop and depth < 20 and is_called_unresolved(found, line, address) {
        continue
      }

      expect lines_with(found, kind).has(line)
    }
  })
}

test "any one shortcut, added where the report says, keeps every destination" {
  var tried = 0
  for_each_report((rules, _, found) => {
    for finding in found {
      proposal = finding.cut_text("  shortcut: ").1 else continue
      for shortcut in proposal.lines()[1..] {
        var edited = copy rules
        edited.insert(line_of(finding) - 1, shortcut.trim())
        for address in all_addresses() {
          (before, after) = (visit(rules, address), visit(edited, address))
          expect after.fate == before.fate and after.last == before.last
        }

        tried += 1
      }
    }
  })

  expect tried > 50
}
