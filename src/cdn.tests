// These tests read what's printed for random rules, and hold it against the model.
import ./model { Router }
import ./rewrite
import ./samples { Sample, expect_same_destinations, for_each_sample }

fn file_for(text: Str, limits: Limits) -> Text { shortcuts_file(read_site(text), limits) }

fn for_each_file(check: fn(Sample, Str)) {
  for_each_sample(sample => check(sample, file_for(sample.text, sample.limits)))
}

fn line_sped_up(shortcut: Str) -> Int {
  shortcut.cut_text("  # line ").1?.to_int() else panic("{shortcut} names no line")
}

test "with the CDN in front of the site, every address ends where it did" {
  set_time_limit(120s)
  for_each_file((sample, file) => expect_same_destinations(sample, Router(file + sample.text)))
}

test "an address that shorten speeds up has one line, which names its rule, and no other has any" {
  set_time_limit(120s)
  var sped_up = 0, cut = 0
  for_each_file((sample, file) => {
    shortened = Router(rewrite.shorten(sample.text, read_site(sample.text), sample.limits))
    (cdn, lines) = (Router(file), file.lines())
    for address in sample.addresses {
      before = sample.router.visit(address)
      matches = cdn.rules.filter(rule => rule.pattern.matches(address))
      if before.lines.size > 1 and shortened.visit(address).lines.size == 1 {
        expect matches.size == 1 and cdn.ask(address) == :moved(matches[0].line, before.last)
        expect line_sped_up(lines[matches[0].line - 1]) == before.lines[0]
        sped_up += 1
      } else {
        expect matches.is_empty()
      }
    }

    patterns = shortened.patterns()
    if cdn.patterns().any(pattern => not patterns.any(each => each.pieces == pattern.pieces)) {
      cut += 1
    }
  })

  expect sped_up > 1000 and cut > 200
}

test "the file is valid by itself, and has only redirects, by their lines and then widest first" {
  set_time_limit(120s)
  for_each_file((_, file) => {
    (cdn, lines) = (Router(file), file.lines())
    expect read_site(file).book.rules.size == lines.size
    expect file
      == cdn.rules
        .map(rule => {
          target = rule.target else panic("it doesn't redirect")
          "{rule.pattern.text} -> {target}  # line {line_sped_up(lines[rule.line - 1])}\n"
        })
        .join("")

    expect lines.map(line_sped_up).is_sorted()
    for _, alike in lines.group_by(line_sped_up) {
      expect cdn.is_widest_first(alike.map(line => Text(line.cut_text(" -> ").0)))
    }
  })
}

test "respelling a site's segments changes nothing in the file" {
  set_time_limit(120s)
  for_each_file((sample, file) => {
    expect file == file_for(model.spelled(sample.text), sample.limits)
  })
}
