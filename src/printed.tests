// Takes a printed report apart, so that tests can hold what a user reads against the model.
import ./comparison
import ./findings
import ./model { Router }
import ./printing { pattern_text }
import ./report
import ./samples { Edit, Sample }
import ./site { read_site }
import ./verdicts { Versions }

// A list of lines, such as "lines 1, 2, 3, 4, 5, ...2 more".
pub data Lines { shown: List<Int> = [], more: Int = 0 }

pub fn Lines.new(text: Str) -> Lines {
  (listed, cut) = text.cut_text(", ...")
  shown = listed.words().filter_map(word => word.trim_chars(ascii_set(",)")).to_int())
  Lines { shown, more: cut?.cut(' ').0.to_int() else 0 }
}

// How a report has to write these lines.
pub fn Lines.of(lines: [Int]) -> Lines {
  all = Set.of(lines).keys().sorted()
  if all.size <= 6 { Lines { shown: all } } else { Lines { shown: all[..5], more: all.size - 5 } }
}

pub fn Lines.may_have(self, line: Int) -> Bool {
  @shown.has(line) or (@more > 0 and @shown.all(shown => shown < line))
}

// `steps` has the lines below the example, down to the one that says how it ends.
pub data Route { family: Text, takers: Lines, example: Text, steps: List<Text> }

pub fn Route.is_cut_short(self) -> Bool { @family.contains("...") }

// True if these are the routes' families, as far as the report shows them.
pub fn are_families_of(families: [Text], routes: [Route]) -> Bool {
  families.size == routes.size and every at, route in routes {
    families[at].starts_with(route.family.cut_text("...").0)
      and (route.is_cut_short() or families[at] == route.family)
  }
}

pub data Finding {
  line: Int,
  kind: Text,
  headline: Text,
  routes: List<Route> = [],
  left_out: Int = 0,
  also_from: Lines = Lines {},
  placement: Text = "",
  shortcuts: List<Text> = [],
}

pub data Report { findings: List<Finding>, summary: Text }

pub fn check(sample: Sample) -> Report {
  site = read_site(sample.text)
  found = findings.find_problems(site.book, sample.limits)
  text = report.check_report("f", site, found, sample.limits.depth)
  blocks = text.split_text("\n\n").list()
  Report { findings: blocks[..blocks.size - 1].map(read_finding), summary: blocks[blocks.size - 1] }
}

// Returns the families of each of `check`'s findings, with no list cut short.
pub fn whole_families(sample: Sample) -> List<List<Text>> {
  site = read_site(sample.text)
  findings.find_problems(site.book, sample.limits).map(finding => {
    if finding.cause is :unreachable(_) { return [] }
    names = site.sources[finding.rule].names
    finding.routes.map(route => pattern_text(site.notation, route.chain.family, names, :exact))
  })
}

pub fn trace(sample: Sample, pattern: Str) -> List<Route> {
  var site = read_site(sample.text)
  family = site.notation.read_pattern(pattern)
  report.trace_report(site, family, sample.limits.depth).split_text("\n\n").map(block => {
    lines = block.lines()
    read_route(lines[0], lines[1..])
  })
}

fn read_finding(block: Str) -> Finding {
  lines = block.lines()
  ["f", place, kind, headline] = lines[0].split(':').list() else panic("there's no headline")
  line = place.to_int() else panic("there's no line number")
  var finding = Finding { line, kind: kind.trim(), headline: headline.trim() }, family = ""
  for at in 1..lines.size {
    match lines[at].trim().cut(' ') {
      ("family:", some(rest)) => family = rest.trim()
      ("example:", _) => finding.routes.push(read_route(family, lines[at..]))
      ("and", some(rest)) => finding.left_out = rest.cut(' ').0.to_int() else panic("no count")
      ("also", some(rest)) => finding.also_from = Lines(rest)
      ("shortcut:", some(rest)) => {
        finding.placement = rest
        finding.shortcuts = lines[at + 1..].map(shortcut => Text(shortcut.trim()))
      }
      else => {}
    }
  }

  finding
}

// `lines` starts with the example.
fn read_route(heading: Str, lines: [Str], label: Str = "example:  ") -> Route {
  (family, takers) = heading.cut_text("  (unless taken by ")
  example = lines[0].strip_prefix("  {label}") else panic("there's no example")
  hops = lines[1..].find_where(line => not line.contains("-> ")) else panic("there's no ending")
  steps = lines[1..hops + 2].map(line => Text(line.trim()))
  Route { family, takers: Lines(takers else ""), example, steps }
}

// A finding of `compare`. Each family has a route in the old file, and one in the new.
pub data Difference {
  kind: Text,
  was: Int?,
  now: Int?,
  routes: List<(Route, Route)> = [],
  left_out: Int = 0,
  also_from: Lines = Lines {},
}

pub data Comparison { differences: List<Difference>, summary: Text, is_harmful: Bool }

pub fn compare(files: Edit) -> Comparison {
  was = read_site(files.was.text)
  now = read_site(files.now.text, was.notation.vocabulary)
  found = comparison.compare(Versions { was: was.book, now: now.book }, files.was.limits)
  text = report.compare_report(was, now, found)
  blocks = text.split_text("\n\n").list()
  Comparison {
    differences: blocks[..blocks.size - 1].map(read_difference),
    summary: blocks[blocks.size - 1],
    is_harmful: comparison.is_harmful(found),
  }
}

// Returns the families of each of `compare`'s findings, with no list cut short.
pub fn whole_changes(files: Edit) -> List<List<Text>> {
  was = read_site(files.was.text)
  now = read_site(files.now.text, was.notation.vocabulary)
  notation = was.notation.shared_with(now.notation)
  comparison.compare(Versions { was: was.book, now: now.book }, files.was.limits).map(found => {
    names = match (found.heading.was, found.heading.now) {
      (some(rule), _) => was.sources[rule].names
      (none, rule) => now.sources[rule else panic("there's no rule")].names
    }

    found.evidence.map(each => pattern_text(notation, each.family, names, :exact))
  })
}

fn read_difference(block: Str) -> Difference {
  lines = block.lines()
  (kind, some(places)) = lines[0].cut_text(": was ") else panic("there's no headline")
  [was, now] = places.split_text(", now ").map(place => Lines(place).shown.first())
    else panic("expected two lines")
  var difference = Difference { kind, was, now }
  for at in 1..lines.size {
    match lines[at].trim().cut(' ') {
      ("family:", some(family)) => {
        before = read_route(family.trim(), lines[at + 1..], "old:      ")
        after = read_route(family.trim(), lines[at + 2 + before.steps.size..], "new:      ")
        difference.routes.push((before, after))
      }
      ("and", some(rest)) => difference.left_out = rest.cut(' ').0.to_int() else panic("no count")
      ("also", some(rest)) => difference.also_from = Lines(rest)
      else => {}
    }
  }

  difference
}

// Edits the file as the findings' shortcuts say, from the bottom up so that no line number changes.
pub fn carry_out(text: Str, found: [Finding]) -> Text {
  var lines = text.lines().map(line => Text(line))
  for finding in reverse found {
    if finding.placement == "replace line {finding.line} with" {
      lines.remove(finding.line - 1)
    } else if not finding.shortcuts.is_empty() {
      expect finding.placement == "just above line {finding.line}, add"
    }

    for shortcut in reverse finding.shortcuts { lines.insert(finding.line - 1, shortcut) }
  }

  lines.join("\n")
}

// Checks the lines that follow an example, up to the one that says how it ends.
pub fn expect_chain(sample: Sample, route: Route) {
  var seen = List<Text>(), address = copy route.example
  for step in route.steps[..route.steps.size - 1] {
    :moved(line, to) = sample.router.ask(address) else panic("{address} isn't redirected")
    expect step == "-> {to}  (line {line})" and not seen.has(address)
    seen.push(replace(edit address, to))
  }

  expect seen.size <= sample.limits.depth
  ending = route.steps[seen.size]
  match sample.router.ask(address) {
    :page(line) => expect ending == "served by line {line}"
    :missing if seen.is_empty() => expect ending == "no rule matches"
    :missing => expect ending == "dead end: no rule matches"
    :moved(_, _) if ending == "loop: it has been here before" => expect seen.has(address)
    :moved(line, _) => {
      expect ending == "unresolved: line {line} redirects it again, past the depth limit"
      expect seen.size == sample.limits.depth and not seen.has(address)
    }
  }
}

// Checks that the address meets the same rules as the example, and loops if the example does.
pub fn expect_alike(router: Router, route: Route, member: Str) {
  var seen = List<Text>(), ours = Text(member), theirs = copy route.example
  for _ in 1..route.steps.size {
    (:moved(line, to), :moved(same, next)) = (router.ask(ours), router.ask(theirs)) else {
      panic("{ours} isn't redirected")
    }

    expect line == same
    seen.push(replace(edit ours, to))
    theirs = next
  }

  if route.steps.last() == "loop: it has been here before" {
    expect seen.has(ours)
  } else {
    expect router.first_line(ours) == router.first_line(theirs)
  }
}
