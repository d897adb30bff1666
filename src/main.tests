// These tests run the real main on a simulated machine.
import server/scenarios { CommandResult, run_command, start_command }
import ./commands/harness { archive, newspaper, printed, refused, with_files }

test "check shows the widest families, and keeps a rule whose shortcuts it doesn't all list"
    with scenarios {
  rules = """
    /a/\{x} -> /b/\{x}
    /b/old -> /c/new
    /b/\{x} -> /c/\{x}
    /c/\{x} serve
    """

  with_files([], () => {
    expect run_command("check - --families 1", input: rules) == printed(
      """
        -:1: long chain: it takes up to 2 redirects to get to a page
          family:   /a/\{x: any except "old"}
          example:  /a/example
                 -> /b/example  (line 1)
                 -> /c/example  (line 3)
                    served by line 4
          and 1 more family
          shortcut: just above line 1, add
            /a/\{x: any except "old"} -> /c/\{x}

        4 rules checked: 1 long chain
        """,
      exit_code: 1,
    )
    expect run_command("check -", input: rules).stdout.contains("""
        shortcut: replace line 1 with
          /a/\{x: any except "old"} -> /c/\{x}
          /a/old -> /c/new
      """)
  })
}

test "shorten prints the rules with their shortcuts" with scenarios {
  with_files([], () => {
    expect run_command("shorten -", input: "/a -> /b\n/b -> /c\n/c serve\n")
      == printed("/a -> /c\n/b -> /c\n/c serve")
  })
}

test "every command follows 20 redirects, unless --depth says otherwise" with scenarios {
  rules = List.filled_by(21, at => "/{at} -> /{at + 1}\n").join("") + "/21 serve\n"
  with_files([], () => {
    expect run_command("check -", input: rules).stdout
      .ends_with(": 1 unresolved chain, 19 long chains\n")
    expect run_command("check - --depth 21", input: rules).stdout.ends_with(": 20 long chains\n")
    expect run_command("trace - /0", input: rules).stdout.ends_with(" past the depth limit\n")
    expect run_command("trace - /1", input: rules).stdout.ends_with(" served by line 22\n")
    expect run_command("shorten -", input: rules).stdout.starts_with("/0 -> /1\n/1 -> /21\n")
    expect run_command("shorten - --depth 21", input: rules).stdout.starts_with("/0 -> /21\n")
  })
}

test "a rule gets three shortcuts, unless --families or --long says otherwise" with scenarios {
  rule = "/a/\{x} -> /b/\{x}\n"
  rest = List.filled_by(4, at => "/b/{at} -> /c\n").join("") + "/\{x: any}/\{y} serve\n/c serve\n"
  shortcuts = List.filled_by(4, at => "/a/{at} -> /c\n")
  with_files([], () => {
    expect run_command("check -", input: rule + rest).stdout.contains("""
        and 1 more family
        shortcut: just above line 1, add
          {shortcuts[..3].join("    ")}
      """)
    expect run_command("shorten -", input: rule + rest).stdout
      == shortcuts[..3].join("") + rule + rest
    expect run_command("shorten - --families 4", input: rule + rest).stdout
      == shortcuts.join("") + rule + rest
    expect run_command("shorten - --long 3", input: rule + rest).stdout == rule + rest
  })
}

test "bad input is refused, with where it went wrong" with scenarios {
  with_files([("rules", newspaper)], () => {
    expect run_command("trace x /") == refused("\"x\": no such file or folder")
    expect run_command("trace - /", input: "\na serve")
      == refused("-:2: a path has to start with `/`")
    expect run_command("trace - /", input: [0xff]) == refused("-: it isn't UTF-8 text")
    expect run_command("trace rules a") == refused("in the pattern: a path has to start with `/`")
    expect run_command("trace rules / --depth 0").exit_code == 2
    expect run_command("check rules --long 1").exit_code == 2
    expect run_command("--help").stdout.contains("usage")
  })
}

test "a file whose lines end with a bare CR isn't passed as one long comment" with scenarios {
  with_files([], () => {
    expect run_command("check -", input: "# Routes\r/a -> /b\r/b -> /a\r")
      == refused("-:1: a line has to end with LF or CR LF, and not with U+000D")
  })
}

test "a no-break space after a target doesn't hide a loop" with scenarios {
  with_files([], () => {
    expect run_command("shorten -", input: "/a -> /b\u{a0}\n/b -> /a\n/\{x} serve\n")
      == refused("-:1: a segment can't contain U+00A0, which is a space or is invisible")
  })
}

test "an escaped accent doesn't hide a loop" with scenarios {
  rules = "/a -> /café\n/caf%C3%A9 -> /a\n/\{x} serve\n"
  with_files([], () => {
    expect run_command("check -", input: rules) == printed(
      """
        -:1: loop: the redirects go in a circle through lines 1, 2
          family:   /a
          example:  /a
                 -> /café  (line 1)
                 -> /a  (line 2)
                    loop: it has been here before
          also reached from line 2

        3 rules checked: 1 loop
        """,
      exit_code: 1,
    )
    expect run_command("shorten -", input: rules).stdout == rules
  })
}

test "check compares and prints each segment in one spelling" with scenarios {
  rules = """
    set desk = "caf%c3%a9" | "%7Eann"
    /\{d: desk} serve
    /old -> /café
    /~ann -> /old
    /latin -> /caf%e9
    /a+b serve
    /a%2bb serve
    /a:b/$5-off/%3Aslug serve
    """

  with_files([], () => {
    expect run_command("check -", input: rules) == printed(
      """
        -:4: unreachable: all that it matches is taken by line 2
          example:  /~ann
                    served by line 2

        -:5: dead end: it redirects to where no rule matches
          family:   /latin
          example:  /latin
                 -> /caf%E9  (line 5)
                    dead end: no rule matches

        7 rules checked: 1 unreachable rule, 1 dead end
        """,
      exit_code: 1,
    )
  })
}

test "trace reads the escapes in its pattern" with scenarios {
  rules = "/\{y: year}/\{slug} -> /news/\{y}/\{slug}\n/news/\{y}/\{slug} serve\n"
  with_files([], () => {
    expect run_command("trace - /%32004/%41%2fb%c2%a0%2541", input: rules) == printed("""
      /2004/A%2Fb%C2%A0%2541
        example:  /2004/A%2Fb%C2%A0%2541
               -> /news/2004/A%2Fb%C2%A0%2541  (line 1)
                  served by line 2
      """)
  })
}

test "shorten respells only the lines that it replaces" with scenarios {
  rest = "/food -> /caf%c3%a9/hot%20drinks  # from the log\n/café/\{page} serve"
  with_files([], () => {
    expect run_command("shorten -", input: "/men%c3%bc -> /food\n{rest}\n")
      == printed("/menü -> /café/hot%20drinks\n{rest}")
  })
}

test "a percent sign that starts no escape is refused" with scenarios {
  with_files([], () => {
    expect run_command("check -", input: "/offers serve\n/50%-off -> /offers\n") == refused(
      "-:2: a `%` needs two hex digits after it, so write a percent sign in `50%-off` as `%25`"
    )
  })
}

test "another server's placeholder doesn't pass for a plain word" with scenarios {
  hiding = "/old/:slug -> /new/:slug\n/new/\{slug} serve\n/old/budget -> /new/budget-2004\n"
  advice = "looks like another server's placeholder, and here a capture is written as `\{name}`"
  with_files([("rules", newspaper)], () => {
    expect run_command("check -", input: hiding) == refused("-:1: `:slug` {advice}")
    expect run_command("check -", input: "/new/\{slug} serve\n/old/\{slug} -> /new/$1\n")
      == refused("-:2: `$1` {advice}")
    expect run_command("trace rules /comment/:%73lug")
      == refused("in the pattern: `:%73lug` {advice}")
  })
}

test "a slip at the end of a path doesn't hide a loop" with scenarios {
  with_files([], () => {
    expect run_command("check -", input: "/a -> /b\n/b -> /a;\n/\{x} serve\n")
      == refused("-:2: a segment can't end with `;`, so remove it from `a;` or write it as `%3B`")
    expect run_command("check -", input: "/a->/b\n/b-->/a\n/\{x} serve\n")
      == refused("-:2: the arrow is `->`, and needs a space before it if the pattern ends with `-`")
  })
}

test "what only looks like such a slip is read as it's written" with scenarios {
  rules = "/a- -> /b;v=1  # was --> /b;\n/b;v=1->/c%3b\n/\{x} serve\n"
  with_files([], () => {
    expect run_command("shortcuts -", input: rules) == printed("/a- -> /c%3B  # line 1")
  })
}

test "a reader that goes away ends the tool with 141" with scenarios {
  with_files([("rules", newspaper)], () => {
    process = start_command("trace rules /")
    process.close_output()
    expect process.wait_for_exit(1m) == 141
  })
}

test "a damaged file is refused or analyzed, and never causes a panic" {
  limits = Limits { depth: 20, long: 2, families: 3 }
  var analyzed = 0
  for at in 0..newspaper.size {
    for byte in "/\{}|\"#:. 0a\r\n".bytes {
      var damaged = copy newspaper.bytes
      damaged[at] = byte
      text = damaged.into_text() else panic("the file is ASCII")
      site = site.read_site(text) catch _ { continue }
      _ = report.check_report("f", site, findings.find_problems(site.book, limits), limits.depth)
      _ = rewrite.shorten(text, site, limits)
      _ = cdn.shortcuts_file(site, limits)
      analyzed += 1
    }
  }

  expect analyzed > 1000
}

test "compare finds the links that a deleted redirect kept alive" with scenarios {
  was = """
    /news/\{slug} serve
    /comment/\{slug} -> /news/\{slug}
    """
  now = """
    /news/\{slug} serve
    """

  with_files([("old.rules", was), ("new.rules", now)], () => {
    expect run_command("compare old.rules new.rules") == printed(
      """
        lost: was line 2, now no rule
          family:   /comment/\{slug}
          old:      /comment/example
                 -> /news/example  (line 2)
                    served by line 1
          new:      /comment/example
                    no rule matches

        compared: 1 lost
        """,
      exit_code: 1,
    )
  })
}

test "compare finds swapped captures, and its example isn't one that coincides" with scenarios {
  was = """
    set month = 01..12
    set day = 01..31
    /\{m: month}/\{d: day} -> /diary/\{m}/\{d}
    /diary/\{a}/\{b} serve
    """
  now = """
    set month = 01..12
    set day = 01..31 | "today"
    /\{m: month}/\{d: day} -> /diary/\{d}/\{m}
    /diary/\{a}/\{b} serve
    """

  with_files([("old.rules", was), ("new.rules", now)], () => {
    expect run_command("compare old.rules new.rules") == printed(
      """
        diverted: was line 3, now line 3
          family:   /\{m: month}/\{d: 01..31}
          old:      /01/02
                 -> /diary/01/02  (line 3)
                    served by line 4
          new:      /01/02
                 -> /diary/02/01  (line 3)
                    served by line 4

        gained: was no rule, now line 3
          family:   /\{m: month}/today
          old:      /01/today
                    no rule matches
          new:      /01/today
                 -> /diary/today/01  (line 3)
                    served by line 4

        compared: 1 diverted, 1 gained
        """,
      exit_code: 1,
    )
  })
}

test "compare doesn't mind which lines serve a page, or how many redirects it takes"
    with scenarios {
  was = """
    /a/\{x} -> /b/\{x}
    /b/\{x} -> /caf%C3%A9/\{x}
    /caf%c3%a9/\{x} serve
    /gone -> /nowhere
    """
  now = """
    /café/\{n: number} serve
    /café/\{w: word} serve
    /b/\{y} -> /café/\{y}
    /a/\{y} -> /café/\{y}
    /gone -> /gone
    """

  with_files([("old.rules", was), ("new.rules", now)], () => {
    expect run_command("compare old.rules -", input: now) == printed("compared: no changes")
  })
}

test "compare calls a loop lost, and a chain that's cut off unresolved" with scenarios {
  was = """
    /a -> /home
    /b -> /home
    /home serve
    """
  now = """
    /a -> /x
    /b -> /b
    /home serve
    /x -> /y
    /y -> /home
    """

  with_files([("old.rules", was), ("new.rules", now)], () => {
    expect run_command("compare old.rules new.rules --depth 2") == printed(
      """
        lost: was line 2, now line 2
          family:   /b
          old:      /b
                 -> /home  (line 2)
                    served by line 3
          new:      /b
                 -> /b  (line 2)
                    loop: it has been here before

        unresolved: was line 1, now line 1
          family:   /a
          old:      /a
                 -> /home  (line 1)
                    served by line 3
          new:      /a
                 -> /x  (line 1)
                 -> /y  (line 4)
                    unresolved: line 5 redirects it again, past the depth limit

        gained: was no rule, now line 4
          family:   /x
          old:      /x
                    no rule matches
          new:      /x
                 -> /y  (line 4)
                 -> /home  (line 5)
                    served by line 3

        gained: was no rule, now line 5
          family:   /y
          old:      /y
                    no rule matches
          new:      /y
                 -> /home  (line 5)
                    served by line 3

        compared: 1 lost, 1 unresolved, 2 gained
        """,
      exit_code: 1,
    )
  })
}

test "compare names the file that has a mistake, and takes `-` for either but not both"
    with scenarios {
  good = "/news/\{slug} serve\n"
  mistake =
    "2: `:slug` looks like another server's placeholder, and here a capture is written as `\{name}`"
  with_files([("old.rules", good), ("new.rules", good + "/old/:slug -> /news/:slug\n")], () => {
    expect run_command(each("compare old.rules new.rules", "compare new.rules old.rules"))
      == refused("new.rules:{mistake}")
    expect run_command("compare - new.rules", input: "a serve")
      == refused("-:1: a path has to start with `/`")
    expect run_command("compare old.rules x") == refused("\"x\": no such file or folder")
    expect run_command("compare - old.rules", input: good) == printed("compared: no changes")
    expect run_command("compare - -", input: good)
      == refused("only one of the two files can be `-`")
  })
}

const no_rules = "it has no rules, so there's nothing to compare with"

test "compare refuses an empty OLD, as when `git show` has failed" with scenarios {
  with_files([("rules", newspaper)], () => {
    expect run_command("compare - rules", input: "") == refused("-: {no_rules}")
  })
}

test "an OLD with no rules is refused whatever else it holds, and whatever is wrong with NEW"
    with scenarios {
  was = each("", "\u{feff}") + each("", " \r\n", "# /a serve\n") + each("", "set few = 1..3")
  with_files([("old.rules", was), ("new.rules", each("/a serve", "", "a serve"))], () => {
    expect run_command("compare old.rules new.rules") == refused("old.rules: {no_rules}")
    expect run_command("compare old.rules missing") == refused("old.rules: {no_rules}")
  })
}

test "an empty file is valid as NEW, and for the other commands" with scenarios {
  with_files([("old.rules", "/a serve"), ("new.rules", "")], () => {
    expect run_command("compare old.rules new.rules").stdout.ends_with("compared: 1 lost\n")
    expect run_command("check new.rules") == printed("0 rules checked: no problems")
    expect run_command("trace new.rules /a").exit_code == 0
    expect run_command("shorten new.rules") == CommandResult {}
    expect run_command("shortcuts new.rules") == CommandResult {}
  })
}

test "a clean redesign passes, and its old links follow their pages" with scenarios {
  was = """
    /news/budget -> /news/budget-2004
    /news/\{slug} serve
    /n/\{slug} -> /news/\{slug}
    """
  now = """
    /news/budget -> /news/budget-2004
    /news/\{name} -> /story/\{name}
    /n/\{slug} -> /news/\{slug}
    /story/\{id} serve
    """

  with_files([("old.rules", was), ("new.rules", now)], () => {
    expect run_command("compare old.rules new.rules") == printed("""
      moved: was line 2, now line 2
        family:   /news/\{slug}  (unless taken by old line 1)
        old:      /news/example
                  served by line 2
        new:      /news/example
               -> /story/example  (line 2)
                  served by line 4
        also reached from old lines 1, 3

      gained: was no rule, now line 4
        family:   /story/\{id}
        old:      /story/example
                  no rule matches
        new:      /story/example
                  served by line 4

      compared: 1 moved, 1 gained
      """)
  })
}

test "compare writes a set out if its members have changed" with scenarios {
  was = """
    set section = "news" | "sport" | "food" | "travel"
    /\{s: section}/\{y: year}/\{slug} serve
    /stories/\{s: section}/\{y: year}/\{slug} -> /\{s}/\{y}/\{slug}
    """
  now = """
    set section = "news" | "sport"
    /\{s: section}/\{y: year}/\{slug} serve
    /stories/\{s: section}/\{y: year}/\{slug} -> /\{s}/\{y}/\{slug}
    """

  with_files([("old.rules", was), ("new.rules", now)], () => {
    expect run_command("compare old.rules new.rules") == printed(
      """
        lost: was line 2, now no rule
          family:   /\{s: "food" | "travel"}/\{y: year}/\{slug}
          old:      /food/1900/example
                    served by line 2
          new:      /food/1900/example
                    no rule matches
          also reached from old line 3

        compared: 1 lost
        """,
      exit_code: 1,
    )
  })
}

test "compare tells a link that follows its page from one that's diverted" with scenarios {
  was = """
    /about serve
    /contact serve
    /info -> /about
    /team -> /about
    /help -> /faq
    """
  now = """
    /company serve
    /about -> /company
    /contact serve
    /info -> /company
    /team -> /contact
    /help -> /contact
    """

  with_files([("old.rules", was), ("new.rules", now)], () => {
    expect run_command("compare old.rules new.rules") == printed(
      """
        diverted: was line 4, now line 5
          family:   /team
          old:      /team
                 -> /about  (line 4)
                    served by line 1
          new:      /team
                 -> /contact  (line 5)
                    served by line 3

        moved: was line 1, now line 2
          family:   /about
          old:      /about
                    served by line 1
          new:      /about
                 -> /company  (line 2)
                    served by line 1
          also reached from old line 3

        gained: was line 5, now line 6
          family:   /help
          old:      /help
                 -> /faq  (line 5)
                    dead end: no rule matches
          new:      /help
                 -> /contact  (line 6)
                    served by line 3

        gained: was no rule, now line 1
          family:   /company
          old:      /company
                    no rule matches
          new:      /company
                    served by line 1

        compared: 1 diverted, 1 moved, 2 gained
        """,
      exit_code: 1,
    )
  })
}

test "compare names captures as the old line does, and only the sets that both files share"
    with scenarios {
  was = "set desk = \"a\" | \"b\"\nset only = 1..5\n/\{d: desk}/\{n: only} serve"
  now = "set desk = \"b\" | \"a\"\nset fresh = 6..9\n/\{x: desk}/\{y: fresh} serve"
  with_files([("old.rules", was), ("new.rules", now)], () => {
    expect run_command("compare old.rules new.rules").stdout
        .lines()
        .filter(line => line.contains("family:"))
      == [`  family:   /{d: desk}/{n: 1..5}`, `  family:   /{x: desk}/{y: 6..9}`]
  })
}

test "compare leaves a family whole where only what an earlier old line takes would part"
    with scenarios {
  was = "/news/a -> /gone\n/news/b -> /gone\n/news/\{slug} serve"
  now = "/news/a -> /gone\n/news/\{slug} -> /story/\{slug}\n/story/b -> /gone\n/story/\{id} serve"
  with_files([("old.rules", was), ("new.rules", now)], () => {
    expect run_command("compare old.rules new.rules").stdout.starts_with("""
      broken: was no rule, now line 3
        family:   /story/b
        old:      /story/b
                  no rule matches
        new:      /story/b
               -> /gone  (line 3)
                  dead end: no rule matches

      moved: was line 3, now line 2
        family:   /news/\{slug}  (unless taken by old lines 1, 2)
        old:      /news/example
                  served by line 3
        new:      /news/example
               -> /story/example  (line 2)
                  served by line 4

      gained:
      """)
  })
}

test "compare finds new redirects that loop or meet a dead end" with scenarios {
  was = """
    /news/\{slug} serve
    """
  now = """
    /news/\{slug} serve
    /sale -> /nwes/sale
    /a -> /b
    /b -> /a
    """

  with_files([("old.rules", was), ("new.rules", now)], () => {
    expect run_command("compare old.rules new.rules") == printed(
      """
        broken: was no rule, now line 2
          family:   /sale
          old:      /sale
                    no rule matches
          new:      /sale
                 -> /nwes/sale  (line 2)
                    dead end: no rule matches

        broken: was no rule, now line 3
          family:   /a
          old:      /a
                    no rule matches
          new:      /a
                 -> /b  (line 3)
                 -> /a  (line 4)
                    loop: it has been here before

        broken: was no rule, now line 4
          family:   /b
          old:      /b
                    no rule matches
          new:      /b
                 -> /a  (line 4)
                 -> /b  (line 3)
                    loop: it has been here before

        compared: 3 broken
        """,
      exit_code: 1,
    )
  })
}

test "compare tells the broken part of a widened rule from the gained part" with scenarios {
  was = """
    /news/\{y: 2005..2030}/\{slug} serve
    /old/\{y: 2003..2024}/\{slug} -> /news/\{y}/\{slug}
    """
  now = """
    /news/\{y: 2005..2030}/\{slug} serve
    /old/\{y: 1998..2026}/\{name} -> /news/\{y}/\{name}
    """

  with_files([("old.rules", was), ("new.rules", now)], () => {
    expect run_command("compare old.rules new.rules") == printed(
      """
        broken: was no rule, now line 2
          family:   /old/\{y: 1998..2002}/\{name}
          old:      /old/1998/example
                    no rule matches
          new:      /old/1998/example
                 -> /news/1998/example  (line 2)
                    dead end: no rule matches

        gained: was no rule, now line 2
          family:   /old/\{y: 2025..2026}/\{name}
          old:      /old/2025/example
                    no rule matches
          new:      /old/2025/example
                 -> /news/2025/example  (line 2)
                    served by line 1

        compared: 1 broken, 1 gained
        """,
      exit_code: 1,
    )
  })
}

test "broken comes between diverted and unresolved, and an old dead end isn't broken"
    with scenarios {
  was = """
    /about serve
    /staff serve
    /team -> /about
    /gone -> /y
    """
  now = """
    /x -> /y
    /y -> /z
    /about serve
    /staff serve
    /team -> /staff
    /gone -> /nowhere
    """

  with_files([("old.rules", was), ("new.rules", now)], () => {
    expect run_command("compare old.rules new.rules --depth 1") == printed(
      """
        diverted: was line 3, now line 5
          family:   /team
          old:      /team
                 -> /about  (line 3)
                    served by line 1
          new:      /team
                 -> /staff  (line 5)
                    served by line 4

        broken: was no rule, now line 2
          family:   /y
          old:      /y
                    no rule matches
          new:      /y
                 -> /z  (line 2)
                    dead end: no rule matches

        unresolved: was no rule, now line 1
          family:   /x
          old:      /x
                    no rule matches
          new:      /x
                 -> /y  (line 1)
                    unresolved: line 2 redirects it again, past the depth limit

        compared: 1 diverted, 1 broken, 1 unresolved
        """,
      exit_code: 1,
    )
  })
}

test "check lists 21 years of an archive before any two" with scenarios {
  with_files([], () => {
    expect run_command("check -", input: archive) == printed(
      """
        -:1: long chain: it takes up to 2 redirects to get to a page
          family:   /old/\{y: 2004..2024}/\{slug}
          example:  /old/2004/example
                 -> /mid/2004/example  (line 1)
                 -> /news/2004/example  (line 5)
                    served by line 6
          family:   /old/\{y: 1998..1999}/\{slug}
          example:  /old/1998/example
                 -> /mid/1998/example  (line 1)
                 -> /a/1998/example  (line 2)
                    served by line 6
          family:   /old/\{y: 2000..2001}/\{slug}
          example:  /old/2000/example
                 -> /mid/2000/example  (line 1)
                 -> /b/2000/example  (line 3)
                    served by line 6
          and 1 more family
          shortcut: just above line 1, add
            /old/\{y: 2004..2024}/\{slug} -> /news/\{y}/\{slug}
            /old/\{y: 1998..1999}/\{slug} -> /a/\{y}/\{slug}
            /old/\{y: 2000..2001}/\{slug} -> /b/\{y}/\{slug}

        6 rules checked: 1 long chain
        """,
      exit_code: 1,
    )
  })
}

test "shorten speeds up as much of an archive as three shortcuts can" with scenarios {
  with_files([], () => {
    expect run_command("shorten -", input: archive) == printed("""
      /old/\{y: 2004..2024}/\{slug} -> /news/\{y}/\{slug}
      /old/\{y: 1998..1999}/\{slug} -> /a/\{y}/\{slug}
      /old/\{y: 2000..2001}/\{slug} -> /b/\{y}/\{slug}
      {archive}
      """)
  })
}

test "compare shows the biggest loss" with scenarios {
  with_files([("old.rules", archive), ("new.rules", archive.lines()[1..].join("\n"))], () => {
    expect run_command("compare old.rules new.rules --families 1") == printed(
      """
        lost: was line 1, now no rule
          family:   /old/\{y: 2004..2024}/\{slug}
          old:      /old/2004/example
                 -> /mid/2004/example  (line 1)
                 -> /news/2004/example  (line 5)
                    served by line 6
          new:      /old/2004/example
                    no rule matches
          and 3 more families

        compared: 1 lost
        """,
      exit_code: 1,
    )
  })
}

test "a family with fewer captures can be the wider one" with scenarios {
  rules = """
    /old/\{y: 2000..2019}/\{s: "a" | "b"} -> /mid/\{y}/\{s}
    /mid/\{y: 2002..2019}/a serve
    """

  with_files([], () => {
    expect run_command("check -", input: rules) == printed(
      """
        -:1: dead end: it redirects to where no rule matches
          family:   /old/\{y: 2002..2019}/b
          example:  /old/2002/b
                 -> /mid/2002/b  (line 1)
                    dead end: no rule matches
          family:   /old/\{y: 2000..2001}/\{s: "a" | "b"}
          example:  /old/2000/a
                 -> /mid/2000/a  (line 1)
                    dead end: no rule matches

        2 rules checked: 1 dead end
        """,
      exit_code: 1,
    )
  })
}

test "a segment counts for a million at most" with scenarios {
  rules = """
    /old/\{y: 2000..2024}/\{id} -> /mid/\{y}/\{id}
    /mid/\{y: 2000..2001}/\{id: word} -> /live/\{id}
    /mid/\{y: 2002..2004}/\{id: 1..2000000} -> /story/\{id}
    /mid/\{y: 2005..2024}/\{id: 1..9999} -> /brief/\{id}
    /\{s: "live" | "story" | "brief"}/\{id} serve
    """

  with_files([], () => {
    expect run_command("shorten -", input: rules) == printed("""
      /old/\{y: 2002..2004}/\{id: 1..2000000} -> /story/\{id}
      /old/\{y: 2000..2001}/\{id: word} -> /live/\{id}
      /old/\{y: 2005..2024}/\{id: 1..9999} -> /brief/\{id}
      {rules}
      """)
  })
}

test "widths are told apart beyond 64 bits" with scenarios {
  rest = `{a}/{b}/{c}/{d}`
  rules = """
    /old/{rest}/\{n: 1..7} -> /mid/\{n}/{rest}
    /mid/\{n: 1..2}/{rest} -> /x/{rest}
    /mid/\{n: 3..4}/{rest} -> /y/{rest}
    /mid/\{n: 5..7}/{rest} -> /z/{rest}
    /\{s: "x" | "y" | "z"}/{rest} serve
    """

  with_files([], () => {
    expect run_command("shorten -", input: rules) == printed("""
      /old/{rest}/\{n: 5..7} -> /z/{rest}
      /old/{rest}/\{n: 1..2} -> /x/{rest}
      /old/{rest}/\{n: 3..4} -> /y/{rest}
      {rules.lines()[1..].join("\n")}
      """)
  })
}

test "a family is measured whole, though it's printed cut short or earlier lines take most of it"
    with scenarios {
  rules = """
    /old/\{n: 12 | 14 | 16 | 18 | 20 | 22} serve
    /old/\{n: 1..7 | 10 | 12 | 14 | 16 | 18 | 20 | 22 | 24} -> /mid/\{n}
    /mid/\{n: 1..7} -> /a
    /mid/\{n} -> /b
    /\{s: "a" | "b"} serve
    """

  with_files([("old.rules", rules), ("new.rules", rules.replace(rules.lines()[1], ""))], () => {
    family = `family:   /old/{n: 10 | 12 | 14 | 16 | 18 | ...3 more}`
    expect run_command("check old.rules --families 1").stdout.contains(family)
    expect run_command("compare old.rules new.rules --families 1").stdout.contains(family)
    expect run_command("shorten old.rules --families 1").stdout.lines()[1]
      == `/old/{n: 10 | 12 | 14 | 16 | 18 | 20 | 22 | 24} -> /b`
  })
}

test "--families may be as large as any number" with scenarios {
  with_files([("old.rules", archive), ("new.rules", archive.lines()[1..].join("\n"))], () => {
    command = each("check old.rules", "shorten old.rules", "compare old.rules new.rules")
    count = each(92337203685477580, Int.max_value())
    expect run_command("{command} --families {count}") == run_command("{command} --families 4")
  })
}

test "the families that are left out are counted beyond 64 bits" with scenarios {
  set_time_limit(120s)
  var rules = "", path = ""
  for size in 1..=11 {
    path.add("/\{p{size}}")
    for prefix in 0..(if size < 11 { 100 } else { 1 }) { rules.add("/v{prefix}{path} -> {path}\n") }
    rules.add("{path} serve\n")
  }

  with_files([], () => {
    expect run_command("check - --families 1", input: rules).stdout
      .contains("  and 101,010,101,010,101,010,099 more families\n")
  })
}

test "shortcuts prints just the shortcuts, for the chains that --long and --depth choose"
    with scenarios {
  with_files([("site.rules", "/a -> /b\n/b -> /c\n/c -> /d\n/d serve\n")], () => {
    expect run_command("shortcuts site.rules") == printed("/a -> /d  # line 1\n/b -> /d  # line 2")
    expect run_command("shortcuts site.rules --long 3") == printed("/a -> /d  # line 1")
    expect run_command("shortcuts site.rules --depth 2") == printed("/b -> /d  # line 2")
    expect run_command("--help").stdout.contains("\n  shortcuts RULES ")
  })
}

test "shortcuts writes the site's sets out, and drops indents and comments" with scenarios {
  rules = """
    # Today's site
    set section = "news" | "sport"
    /\{s: section}/\{y: year}/\{slug} serve

    /stories/\{s: section}/\{y: year}/\{slug} -> /\{s}/\{y}/\{slug}
      /archive/\{y: year}/\{s: section}/\{slug} -> /stories/\{s}/\{y}/\{slug}  # from 2009

    """

  with_files([], () => {
    expect run_command("shortcuts -", input: rules)
      == printed(`/archive/{y: year}/{s: "news" | "sport"}/{slug} -> /{s}/{y}/{slug}  # line 6`)
  })
}

test "shortcuts puts a line's widest first, and --families keeps those" with scenarios {
  rules = """
    /old/\{y: 2000..2019}/\{slug} -> /mid/\{y}/\{slug}
    /mid/\{y: 2005..2009}/\{slug} -> /vault/\{y}/\{slug}
    /mid/\{y: 2010..2019}/\{slug} -> /news/\{y}/\{slug}
    /vault/\{y: year}/\{slug} serve
    /news/\{y: year}/\{slug} serve

    """

  wide = `/old/{y: 2010..2019}/{slug} -> /news/{y}/{slug}  # line 1`
  narrow = `/old/{y: 2005..2009}/{slug} -> /vault/{y}/{slug}  # line 1`
  with_files([("site.rules", rules)], () => {
    expect run_command("shortcuts site.rules") == printed("{wide}\n{narrow}")
    expect run_command("shortcuts site.rules --families 1") == printed(wide)
  })
}

test "shortcuts prints one spelling, and ends its lines with LF" with scenarios {
  rules = "/caf%c3%a9 -> /food\r\n/food -> /eat%20out\r\n/eat%20out serve\r\n"
  with_files([("site.rules", rules)], () => {
    expect run_command("shortcuts site.rules") == printed("/café -> /eat%20out  # line 1")
  })
}

test "shortcuts prints nothing if no chain is long, whatever else is wrong" with scenarios {
  rules = "/a -> /b\n/b -> /a\n/c -> /d\n/d -> /nowhere\n/e -> /f\n/f serve\n"
  with_files([("site.rules", rules)], () => {
    expect run_command("shortcuts site.rules") == CommandResult { exit_code: 0 }
    expect run_command("shortcuts -", input: "") == CommandResult { exit_code: 0 }
  })
}

test "shortcuts refuses bad input as shorten does" with scenarios {
  with_files([("site.rules", "/a -> /b\n/b -> /c\n/c\n")], () => {
    expect run_command("shortcuts site.rules") == refused(
      "site.rules:3: expected `PATTERN serve`, `PATTERN -> TARGET` or `set NAME = MEMBERS`"
    )

    file = each("site.rules", "missing", "-")
    expect run_command("shortcuts {file}", input: [0xff])
      == run_command("shorten {file}", input: [0xff])
  })
}

test "the CDN passes on what an earlier line serves or sends elsewhere" with scenarios {
  rules = """
    /old/kept serve
    /old/near -> /new/by
    /old/gone -> /nowhere
    /old/far -> /mid/away
    /old/\{slug} -> /mid/\{slug}
    /mid/\{slug} -> /new/\{slug}
    /new/\{slug} serve
    """

  with_files([("site.rules", rules)], () => {
    expect run_command("shortcuts site.rules") == printed("""
      /old/far -> /new/away  # line 4
      /old/\{slug: any except "kept" | "near" | "gone" | "far"} -> /new/\{slug}  # line 5
      """)
  })
}

test "--families counts a line's shortcuts before they're cut, and all the pieces are ranked"
    with scenarios {
  rules = """
    /old/\{y: 2011..2019}/\{m: 2..12} serve
    /old/\{y: 2005..2019}/\{m: 1..12} -> /mid/\{y}/\{m}
    /mid/\{y: 2005..2009}/\{m} -> /vault/\{y}/\{m}
    /mid/\{y}/\{m} -> /news/\{y}/\{m}
    /\{s: "vault" | "news"}/\{y}/\{m} serve
    """

  pieces = """
    /old/2010/\{m: 1..12} -> /news/2010/\{m}  # line 2
    /old/\{y: 2011..2019}/1 -> /news/\{y}/1  # line 2
    """

  with_files([("site.rules", rules)], () => {
    expect run_command("shortcuts site.rules --families 1") == printed(pieces)
    expect run_command("shortcuts site.rules")
      == printed(`/old/{y: 2005..2009}/{m: 1..12} -> /vault/{y}/{m}  # line 2` + "\n{pieces}")
  })
}
