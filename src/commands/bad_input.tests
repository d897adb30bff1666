// What every command refuses, and what only looks as if it should be refused.
import server/scenarios { CommandResult, run_command }
import ../cdn
import ../findings
import ../limits { Limits }
import ../report
import ../rewrite
import ../site
import ./harness { newspaper, printed, refused, with_files }

test "bad input is refused, with where it went wrong" with scenarios {
  with_files([("rules", newspaper)], () => {
    expect run_command("trace x /") == refused("\"x\": no such file or folder")
    expect run_command("trace - /", input: "\na serve")
      == refused("-:2: a path has to start with `/`")
    expect run_command("trace - /", input: [0xff]) == refused("-: it isn't UTF-8 text")
    expect run_command("trace rules a") == refused("in the pattern: a path has to start with `/`")
    expect run_command("trace rules / --depth 0").exit_code == 2
    expect run_command("check rules --long 1").exit_code == 2
    expect run_command("--help").stdout.contains("usage")
  })
}

test "shortcuts refuses bad input as shorten does" with scenarios {
  with_files([("site.rules", "/a -> /b\n/b -> /c\n/c\n")], () => {
    expect run_command("shortcuts site.rules") == refused(
      "site.rules:3: expected `PATTERN serve`, `PATTERN -> TARGET` or `set NAME = MEMBERS`"
    )

    file = each("site.rules", "missing", "-")
    expect run_command("shortcuts {file}", input: [0xff])
      == run_command("shorten {file}", input: [0xff])
  })
}

test "a file whose lines end with a bare CR isn't passed as one long comment" with scenarios {
  with_files([], () => {
    expect run_command("check -", input: "# Routes\r/a -> /b\r/b -> /a\r")
      == refused("-:1: a line has to end with LF or CR LF, and not with U+000D")
  })
}

test "a no-break space after a target doesn't hide a loop" with scenarios {
  with_files([], () => {
    expect run_command("shorten -", input: "/a -> /b\u{a0}\n/b -> /a\n/\{x} serve\n")
      == refused("-:1: a segment can't contain U+00A0, which is a space or is invisible")
  })
}

test "a percent sign that starts no escape is refused" with scenarios {
  with_files([], () => {
    expect run_command("check -", input: "/offers serve\n/50%-off -> /offers\n") == refused(
      "-:2: a `%` needs two hex digits after it, so write a percent sign in `50%-off` as `%25`"
    )
  })
}

test "another server's placeholder doesn't pass for a plain word" with scenarios {
  hiding = "/old/:slug -> /new/:slug\n/new/\{slug} serve\n/old/budget -> /new/budget-2004\n"
  advice = "looks like another server's placeholder, and here a capture is written as `\{name}`"
  with_files([("rules", newspaper)], () => {
    expect run_command("check -", input: hiding) == refused("-:1: `:slug` {advice}")
    expect run_command("check -", input: "/new/\{slug} serve\n/old/\{slug} -> /new/$1\n")
      == refused("-:2: `$1` {advice}")
    expect run_command("trace rules /comment/:%73lug")
      == refused("in the pattern: `:%73lug` {advice}")
  })
}

test "a slip at the end of a path doesn't hide a loop" with scenarios {
  with_files([], () => {
    expect run_command("check -", input: "/a -> /b\n/b -> /a;\n/\{x} serve\n")
      == refused("-:2: a segment can't end with `;`, so remove it from `a;` or write it as `%3B`")
    expect run_command("check -", input: "/a->/b\n/b-->/a\n/\{x} serve\n")
      == refused("-:2: the arrow is `->`, and needs a space before it if the pattern ends with `-`")
  })
}

test "what only looks like such a slip is read as it's written" with scenarios {
  rules = "/a- -> /b;v=1  # was --> /b;\n/b;v=1->/c%3b\n/\{x} serve\n"
  with_files([], () => {
    expect run_command("shortcuts -", input: rules) == printed("/a- -> /c%3B  # line 1")
  })
}

test "compare names the file that has a mistake, and takes `-` for either but not both"
    with scenarios {
  good = "/news/\{slug} serve\n"
  mistake =
    "2: `:slug` looks like another server's placeholder, and here a capture is written as `\{name}`"
  with_files([("old.rules", good), ("new.rules", good + "/old/:slug -> /news/:slug\n")], () => {
    expect run_command(each("compare old.rules new.rules", "compare new.rules old.rules"))
      == refused("new.rules:{mistake}")
    expect run_command("compare - new.rules", input: "a serve")
      == refused("-:1: a path has to start with `/`")
    expect run_command("compare old.rules x") == refused("\"x\": no such file or folder")
    expect run_command("compare - old.rules", input: good) == printed("compared: no changes")
    expect run_command("compare - -", input: good)
      == refused("only one of the two files can be `-`")
  })
}

const no_rules = "it has no rules, so there's nothing to compare with"

test "compare refuses an empty OLD, as when `git show` has failed" with scenarios {
  with_files([("rules", newspaper)], () => {
    expect run_command("compare - rules", input: "") == refused("-: {no_rules}")
  })
}

test "an OLD with no rules is refused whatever else it holds, and whatever is wrong with NEW"
    with scenarios {
  was = each("", "\u{feff}") + each("", " \r\n", "# /a serve\n") + each("", "set few = 1..3")
  with_files([("old.rules", was), ("new.rules", each("/a serve", "", "a serve"))], () => {
    expect run_command("compare old.rules new.rules") == refused("old.rules: {no_rules}")
    expect run_command("compare old.rules missing") == refused("old.rules: {no_rules}")
  })
}

test "an empty file is valid as NEW, and for the other commands" with scenarios {
  with_files([("old.rules", "/a serve"), ("new.rules", "")], () => {
    expect run_command("compare old.rules new.rules").stdout.ends_with("compared: 1 lost\n")
    expect run_command("check new.rules") == printed("0 rules checked: no problems")
    expect run_command("trace new.rules /a").exit_code == 0
    expect run_command("shorten new.rules") == CommandResult {}
    expect run_command("shortcuts new.rules") == CommandResult {}
  })
}

test "a damaged file is refused or analyzed, and never causes a panic" {
  limits = Limits { depth: 20, long: 2, families: 3 }
  var analyzed = 0
  for at in 0..newspaper.size {
    for byte in "/\{}|\"#:. 0a\r\n".bytes {
      var damaged = copy newspaper.bytes
      damaged[at] = byte
      text = damaged.into_text() else panic("the file is ASCII")
      site = site.read_site(text) catch _ { continue }
      _ = report.check_report("f", site, findings.find_problems(site.book, limits), limits.depth)
      _ = rewrite.shorten(text, site, limits)
      _ = cdn.shortcuts_file(site, limits)
      analyzed += 1
    }
  }

  expect analyzed > 1000
}
