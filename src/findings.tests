import tasks
import ./site { read_site }

// Returns each finding's cause, its rule and the other rules that lead there.
fn outline(lines: [Str], depth: Depth = 20, long: Long = 2) -> List<(Cause, Size, List<Size>)> {
  find_problems(read_site(lines.join("\n")).book, Limits { depth, long, families: 3 })
    .map(finding => (finding.cause, finding.rule, finding.also_from))
}

test "a single redirect to a page is no problem" {
  expect outline(["/a -> /b", "/b serve"]).is_empty()
}

test "a loop is reported once, at a rule that's part of it" {
  expect outline(["/in -> /b", "/a -> /b", "/b -> /a"]) == [(:loop([1, 2]), 1, [0, 2])]
}

test "a rule in the circle gets the loop, even if one outside it comes round as soon" {
  expect outline(["/in -> /a", `/{x} -> /a`]) == [(:loop([1]), 1, [0])]
}

test "a dead end is reported once, at its last redirect" {
  expect outline(["/a -> /b", "/b -> /c", "/d -> /c"])
    == [(:dead_end(1), 1, [0]), (:dead_end(2), 2, [])]
}

test "an unreachable rule isn't blamed for where it would lead" {
  expect outline([`/{x} serve`, "/a -> /b/c"]) == [(:unreachable(1), 1, [])]
}

test "the limits say which chains are long, and which are unresolved" {
  lines = ["/a -> /b", "/b -> /c", "/c -> /d", "/d serve"]
  expect outline(lines) == [(:long_chain(0), 0, []), (:long_chain(1), 1, [])]
  expect outline(lines, long: 3) == [(:long_chain(0), 0, [])]
  expect outline(lines, depth: 2) == [(:unresolved(0), 0, []), (:long_chain(1), 1, [])]
}

// Each of four segments has nine old spellings, so the first rule has 10,000 families.
fn respellings(last_line: Str) -> Rulebook {
  path = `/{a}/{b}/{c}/{d}`
  var text = "{path}/ -> {path}\n"
  for capture in path[1..].split('/') {
    for digit in 1..=9 {
      text.add("{path.replace(capture, "{digit}")} -> {path.replace(capture, "0{digit}")}\n")
    }
  }

  read_site(text + last_line).book
}

test "the families that are left out take no memory, however their chains end" {
  set_time_limit(120s)
  book = respellings(each(`/{a}/{b}/{c}/{d} serve`, `/{a}/{b}/{c}/{d} -> /{a}/{b}/{c}/{d}`, ""))
  limits = Limits { depth: each(4, 20), long: 2, families: 3 }
  tasks.isolated(limits: tasks.Limits { memory: 4_000_000 }, () => {
    expect not find_problems(book, limits).is_empty()
    expect shortcuts.propose_all(book, limits).size == book.rules.size
  })
}
