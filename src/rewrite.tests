import ./model { Router }
import ./samples { expect_same_destinations, for_each_sample }

fn shortened(text: Str) -> Text {
  shorten(text, read_site(text), Limits { depth: 20, long: 2, families: 1000 })
}

test "a replaced rule leaves its indent and its comment, and other lines don't change" {
  expect shortened("# Old\r\n  /a  ->  /b # why\r\n\r\n/b->/c\r\n/c serve")
    == "# Old\r\n  /a -> /c  # why\r\n\r\n/b->/c\r\n/c serve\r\n"
}

test "a rule stays below its shortcuts if some addresses still need it" {
  rest = """
    /b/old -> /c/new
    /b/kept serve
    /b/\{x: word} -> /c/\{x}
    /c/\{x} serve

    """
  expect shortened("/a/\{slug} -> /b/\{slug}\n{rest}") == """
    /a/\{slug: word except "old" | "kept"} -> /c/\{slug}
    /a/old -> /c/new
    /a/\{slug} -> /b/\{slug}
    {rest}
    """
}

test "a shortcut may use a set that's defined further down" {
  rest = "/b/\{x} -> /c/\{x}\nset few = 1..3\n/c/\{x: few} serve\n"
  expect shortened("/a/\{x: 1..3} -> /b/\{x}\n{rest}") == "/a/\{x: few} -> /c/\{x}\n{rest}"
}

expect shortened("") == ""
expect shortened("\u{feff}/a -> /b\n/b -> /c\n/c serve\n") == "/a -> /c\n/b -> /c\n/c serve\n"

test "in the model, every address ends where it did, and no page is two redirects away" {
  set_time_limit(120s)
  var changed = 0
  for_each_sample(sample => {
    output = shortened(sample.text)
    if output != sample.text { changed += 1 }
    edited = Router(output)
    expect_same_destinations(sample, edited)
    for address in sample.addresses {
      (before, after) = (sample.router.visit(address), edited.visit(address))
      expect after.lines.size
        == if after.fate is :page { min(before.lines.size, 1) } else { before.lines.size }
    }
  })

  expect changed > 500
}
