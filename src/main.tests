// These tests run the real main on a simulated machine.
import server/scenarios { CommandResult, run_command, start_command }
import ./commands/harness { archive, newspaper, printed, refused, with_files }

test "check shows the widest families, and keeps a rule whose shortcuts it doesn't all list"
    with scenarios {
  rules = """
    /a/\{x} -> /b/\{x}
    /b/old -> /c/new
    /b/\{x} -> /c/\{x}
    /c/\{x} serve
    """

  with_files([], () => {
    expect run_command("check - --families 1", input: rules) == printed(
      """
        -:1: long chain: it takes up to 2 redirects to get to a page
          family:   /a/\{x: any except "old"}
          example:  /a/example
                 -> /b/example  (line 1)
                 -> /c/example  (line 3)
                    served by line 4
          and 1 more family
          shortcut: just above line 1, add
            /a/\{x: any except "old"} -> /c/\{x}

        4 rules checked: 1 long chain
        """,
      exit_code: 1,
    )
    expect run_command("check -", input: rules).stdout.contains("""
        shortcut: replace line 1 with
          /a/\{x: any except "old"} -> /c/\{x}
          /a/old -> /c/new
      """)
  })
}

test "every command follows 20 redirects, unless --depth says otherwise" with scenarios {
  rules = List.filled_by(21, at => "/{at} -> /{at + 1}\n").join("") + "/21 serve\n"
  with_files([], () => {
    expect run_command("check -", input: rules).stdout
      .ends_with(": 1 unresolved chain, 19 long chains\n")
    expect run_command("check - --depth 21", input: rules).stdout.ends_with(": 20 long chains\n")
    expect run_command("trace - /0", input: rules).stdout.ends_with(" past the depth limit\n")
    expect run_command("trace - /1", input: rules).stdout.ends_with(" served by line 22\n")
    expect run_command("shorten -", input: rules).stdout.starts_with("/0 -> /1\n/1 -> /21\n")
    expect run_command("shorten - --depth 21", input: rules).stdout.starts_with("/0 -> /21\n")
  })
}

test "a rule gets three shortcuts, unless --families or --long says otherwise" with scenarios {
  rule = "/a/\{x} -> /b/\{x}\n"
  rest = List.filled_by(4, at => "/b/{at} -> /c\n").join("") + "/\{x: any}/\{y} serve\n/c serve\n"
  shortcuts = List.filled_by(4, at => "/a/{at} -> /c\n")
  with_files([], () => {
    expect run_command("check -", input: rule + rest).stdout.contains("""
        and 1 more family
        shortcut: just above line 1, add
          {shortcuts[..3].join("    ")}
      """)
    expect run_command("shorten -", input: rule + rest).stdout
      == shortcuts[..3].join("") + rule + rest
    expect run_command("shorten - --families 4", input: rule + rest).stdout
      == shortcuts.join("") + rule + rest
    expect run_command("shorten - --long 3", input: rule + rest).stdout == rule + rest
  })
}

test "an escaped accent doesn't hide a loop" with scenarios {
  rules = "/a -> /café\n/caf%C3%A9 -> /a\n/\{x} serve\n"
  with_files([], () => {
    expect run_command("check -", input: rules) == printed(
      """
        -:1: loop: the redirects go in a circle through lines 1, 2
          family:   /a
          example:  /a
                 -> /café  (line 1)
                 -> /a  (line 2)
                    loop: it has been here before
          also reached from line 2

        3 rules checked: 1 loop
        """,
      exit_code: 1,
    )
    expect run_command("shorten -", input: rules).stdout == rules
  })
}

test "check compares and prints each segment in one spelling" with scenarios {
  rules = """
    set desk = "caf%c3%a9" | "%7Eann"
    /\{d: desk} serve
    /old -> /café
    /~ann -> /old
    /latin -> /caf%e9
    /a+b serve
    /a%2bb serve
    /a:b/$5-off/%3Aslug serve
    """

  with_files([], () => {
    expect run_command("check -", input: rules) == printed(
      """
        -:4: unreachable: all that it matches is taken by line 2
          example:  /~ann
                    served by line 2

        -:5: dead end: it redirects to where no rule matches
          family:   /latin
          example:  /latin
                 -> /caf%E9  (line 5)
                    dead end: no rule matches

        7 rules checked: 1 unreachable rule, 1 dead end
        """,
      exit_code: 1,
    )
  })
}

test "trace reads the escapes in its pattern" with scenarios {
  rules = "/\{y: year}/\{slug} -> /news/\{y}/\{slug}\n/news/\{y}/\{slug} serve\n"
  with_files([], () => {
    expect run_command("trace - /%32004/%41%2fb%c2%a0%2541", input: rules) == printed("""
      /2004/A%2Fb%C2%A0%2541
        example:  /2004/A%2Fb%C2%A0%2541
               -> /news/2004/A%2Fb%C2%A0%2541  (line 1)
                  served by line 2
      """)
  })
}

test "a reader that goes away ends the tool with 141" with scenarios {
  with_files([("rules", newspaper)], () => {
    process = start_command("trace rules /")
    process.close_output()
    expect process.wait_for_exit(1m) == 141
  })
}

test "compare finds the links that a deleted redirect kept alive" with scenarios {
  was = """
    /news/\{slug} serve
    /comment/\{slug} -> /news/\{slug}
    """
  now = """
    /news/\{slug} serve
    """

  with_files([("old.rules", was), ("new.rules", now)], () => {
    expect run_command("compare old.rules new.rules") == printed(
      """
        lost: was line 2, now no rule
          family:   /comment/\{slug}
          old:      /comment/example
                 -> /news/example  (line 2)
                    served by line 1
          new:      /comment/example
                    no rule matches

        compared: 1 lost
        """,
      exit_code: 1,
    )
  })
}

test "compare finds swapped captures, and its example isn't one that coincides" with scenarios {
  was = """
    set month = 01..12
    set day = 01..31
    /\{m: month}/\{d: day} -> /diary/\{m}/\{d}
    /diary/\{a}/\{b} serve
    """
  now = """
    set month = 01..12
    set day = 01..31 | "today"
    /\{m: month}/\{d: day} -> /diary/\{d}/\{m}
    /diary/\{a}/\{b} serve
    """

  with_files([("old.rules", was), ("new.rules", now)], () => {
    expect run_command("compare old.rules new.rules") == printed(
      """
        diverted: was line 3, now line 3
          family:   /\{m: month}/\{d: 01..31}
          old:      /01/02
                 -> /diary/01/02  (line 3)
                    served by line 4
          new:      /01/02
                 -> /diary/02/01  (line 3)
                    served by line 4

        gained: was no rule, now line 3
          family:   /\{m: month}/today
          old:      /01/today
                    no rule matches
          new:      /01/today
                 -> /diary/today/01  (line 3)
                    served by line 4

        compared: 1 diverted, 1 gained
        """,
      exit_code: 1,
    )
  })
}

test "compare doesn't mind which lines serve a page, or how many redirects it takes"
    with scenarios {
  was = """
    /a/\{x} -> /b/\{x}
    /b/\{x} -> /caf%C3%A9/\{x}
    /caf%c3%a9/\{x} serve
    /gone -> /nowhere
    """
  now = """
    /café/\{n: number} serve
    /café/\{w: word} serve
    /b/\{y} -> /café/\{y}
    /a/\{y} -> /café/\{y}
    /gone -> /gone
    """

  with_files([("old.rules", was), ("new.rules", now)], () => {
    expect run_command("compare old.rules -", input: now) == printed("compared: no changes")
  })
}

test "compare calls a loop lost, and a chain that's cut off unresolved" with scenarios {
  was = """
    /a -> /home
    /b -> /home
    /home serve
    """
  now = """
    /a -> /x
    /b -> /b
    /home serve
    /x -> /y
    /y -> /home
    """

  with_files([("old.rules", was), ("new.rules", now)], () => {
    expect run_command("compare old.rules new.rules --depth 2") == printed(
      """
        lost: was line 2, now line 2
          family:   /b
          old:      /b
                 -> /home  (line 2)
                    served by line 3
          new:      /b
                 -> /b  (line 2)
                    loop: it has been here before

        unresolved: was line 1, now line 1
          family:   /a
          old:      /a
                 -> /home  (line 1)
                    served by line 3
          new:      /a
                 -> /x  (line 1)
                 -> /y  (line 4)
                    unresolved: line 5 redirects it again, past the depth limit

        gained: was no rule, now line 4
          family:   /x
          old:      /x
                    no rule matches
          new:      /x
                 -> /y  (line 4)
                 -> /home  (line 5)
                    served by line 3

        gained: was no rule, now line 5
          family:   /y
          old:      /y
                    no rule matches
          new:      /y
                 -> /home  (line 5)
                    served by line 3

        compared: 1 lost, 1 unresolved, 2 gained
        """,
      exit_code: 1,
    )
  })
}

test "a clean redesign passes, and its old links follow their pages" with scenarios {
  was = """
    /news/budget -> /news/budget-2004
    /news/\{slug} serve
    /n/\{slug} -> /news/\{slug}
    """
  now = """
    /news/budget -> /news/budget-2004
    /news/\{name} -> /story/\{name}
    /n/\{slug} -> /news/\{slug}
    /story/\{id} serve
    """

  with_files([("old.rules", was), ("new.rules", now)], () => {
    expect run_command("compare old.rules new.rules") == printed("""
      moved: was line 2, now line 2
        family:   /news/\{slug}  (unless taken by old line 1)
        old:      /news/example
                  served by line 2
        new:      /news/example
               -> /story/example  (line 2)
                  served by line 4
        also reached from old lines 1, 3

      gained: was no rule, now line 4
        family:   /story/\{id}
        old:      /story/example
                  no rule matches
        new:      /story/example
                  served by line 4

      compared: 1 moved, 1 gained
      """)
  })
}

test "compare writes a set out if its members have changed" with scenarios {
  was = """
    set section = "news" | "sport" | "food" | "travel"
    /\{s: section}/\{y: year}/\{slug} serve
    /stories/\{s: section}/\{y: year}/\{slug} -> /\{s}/\{y}/\{slug}
    """
  now = """
    set section = "news" | "sport"
    /\{s: section}/\{y: year}/\{slug} serve
    /stories/\{s: section}/\{y: year}/\{slug} -> /\{s}/\{y}/\{slug}
    """

  with_files([("old.rules", was), ("new.rules", now)], () => {
    expect run_command("compare old.rules new.rules") == printed(
      """
        lost: was line 2, now no rule
          family:   /\{s: "food" | "travel"}/\{y: year}/\{slug}
          old:      /food/1900/example
                    served by line 2
          new:      /food/1900/example
                    no rule matches
          also reached from old line 3

        compared: 1 lost
        """,
      exit_code: 1,
    )
  })
}

test "compare tells a link that follows its page from one that's diverted" with scenarios {
  was = """
    /about serve
    /contact serve
    /info -> /about
    /team -> /about
    /help -> /faq
    """
  now = """
    /company serve
    /about -> /company
    /contact serve
    /info -> /company
    /team -> /contact
    /help -> /contact
    """

  with_files([("old.rules", was), ("new.rules", now)], () => {
    expect run_command("compare old.rules new.rules") == printed(
      """
        diverted: was line 4, now line 5
          family:   /team
          old:      /team
                 -> /about  (line 4)
                    served by line 1
          new:      /team
                 -> /contact  (line 5)
                    served by line 3

        moved: was line 1, now line 2
          family:   /about
          old:      /about
                    served by line 1
          new:      /about
                 -> /company  (line 2)
                    served by line 1
          also reached from old line 3

        gained: was line 5, now line 6
          family:   /help
          old:      /help
                 -> /faq  (line 5)
                    dead end: no rule matches
          new:      /help
                 -> /contact  (line 6)
                    served by line 3

        gained: was no rule, now line 1
          family:   /company
          old:      /company
                    no rule matches
          new:      /company
                    served by line 1

        compared: 1 diverted, 1 moved, 2 gained
        """,
      exit_code: 1,
    )
  })
}

test "compare names captures as the old line does, and only the sets that both files share"
    with scenarios {
  was = "set desk = \"a\" | \"b\"\nset only = 1..5\n/\{d: desk}/\{n: only} serve"
  now = "set desk = \"b\" | \"a\"\nset fresh = 6..9\n/\{x: desk}/\{y: fresh} serve"
  with_files([("old.rules", was), ("new.rules", now)], () => {
    expect run_command("compare old.rules new.rules").stdout
        .lines()
        .filter(line => line.contains("family:"))
      == [`  family:   /{d: desk}/{n: 1..5}`, `  family:   /{x: desk}/{y: 6..9}`]
  })
}

test "compare leaves a family whole where only what an earlier old line takes would part"
    with scenarios {
  was = "/news/a -> /gone\n/news/b -> /gone\n/news/\{slug} serve"
  now = "/news/a -> /gone\n/news/\{slug} -> /story/\{slug}\n/story/b -> /gone\n/story/\{id} serve"
  with_files([("old.rules", was), ("new.rules", now)], () => {
    expect run_command("compare old.rules new.rules").stdout.starts_with("""
      broken: was no rule, now line 3
        family:   /story/b
        old:      /story/b
                  no rule matches
        new:      /story/b
               -> /gone  (line 3)
                  dead end: no rule matches

      moved: was line 3, now line 2
        family:   /news/\{slug}  (unless taken by old lines 1, 2)
        old:      /news/example
                  served by line 3
        new:      /news/example
               -> /story/example  (line 2)
                  served by line 4

      gained:
      """)
  })
}

test "compare finds new redirects that loop or meet a dead end" with scenarios {
  was = """
    /news/\{slug} serve
    """
  now = """
    /news/\{slug} serve
    /sale -> /nwes/sale
    /a -> /b
    /b -> /a
    """

  with_files([("old.rules", was), ("new.rules", now)], () => {
    expect run_command("compare old.rules new.rules") == printed(
      """
        broken: was no rule, now line 2
          family:   /sale
          old:      /sale
                    no rule matches
          new:      /sale
                 -> /nwes/sale  (line 2)
                    dead end: no rule matches

        broken: was no rule, now line 3
          family:   /a
          old:      /a
                    no rule matches
          new:      /a
                 -> /b  (line 3)
                 -> /a  (line 4)
                    loop: it has been here before

        broken: was no rule, now line 4
          family:   /b
          old:      /b
                    no rule matches
          new:      /b
                 -> /a  (line 4)
                 -> /b  (line 3)
                    loop: it has been here before

        compared: 3 broken
        """,
      exit_code: 1,
    )
  })
}

test "compare tells the broken part of a widened rule from the gained part" with scenarios {
  was = """
    /news/\{y: 2005..2030}/\{slug} serve
    /old/\{y: 2003..2024}/\{slug} -> /news/\{y}/\{slug}
    """
  now = """
    /news/\{y: 2005..2030}/\{slug} serve
    /old/\{y: 1998..2026}/\{name} -> /news/\{y}/\{name}
    """

  with_files([("old.rules", was), ("new.rules", now)], () => {
    expect run_command("compare old.rules new.rules") == printed(
      """
        broken: was no rule, now line 2
          family:   /old/\{y: 1998..2002}/\{name}
          old:      /old/1998/example
                    no rule matches
          new:      /old/1998/example
                 -> /news/1998/example  (line 2)
                    dead end: no rule matches

        gained: was no rule, now line 2
          family:   /old/\{y: 2025..2026}/\{name}
          old:      /old/2025/example
                    no rule matches
          new:      /old/2025/example
                 -> /news/2025/example  (line 2)
                    served by line 1

        compared: 1 broken, 1 gained
        """,
      exit_code: 1,
    )
  })
}

test "broken comes between diverted and unresolved, and an old dead end isn't broken"
    with scenarios {
  was = """
    /about serve
    /staff serve
    /team -> /about
    /gone -> /y
    """
  now = """
    /x -> /y
    /y -> /z
    /about serve
    /staff serve
    /team -> /staff
    /gone -> /nowhere
    """

  with_files([("old.rules", was), ("new.rules", now)], () => {
    expect run_command("compare old.rules new.rules --depth 1") == printed(
      """
        diverted: was line 3, now line 5
          family:   /team
          old:      /team
                 -> /about  (line 3)
                    served by line 1
          new:      /team
                 -> /staff  (line 5)
                    served by line 4

        broken: was no rule, now line 2
          family:   /y
          old:      /y
                    no rule matches
          new:      /y
                 -> /z  (line 2)
                    dead end: no rule matches

        unresolved: was no rule, now line 1
          family:   /x
          old:      /x
                    no rule matches
          new:      /x
                 -> /y  (line 1)
                    unresolved: line 2 redirects it again, past the depth limit

        compared: 1 diverted, 1 broken, 1 unresolved
        """,
      exit_code: 1,
    )
  })
}

test "check lists 21 years of an archive before any two" with scenarios {
  with_files([], () => {
    expect run_command("check -", input: archive) == printed(
      """
        -:1: long chain: it takes up to 2 redirects to get to a page
          family:   /old/\{y: 2004..2024}/\{slug}
          example:  /old/2004/example
                 -> /mid/2004/example  (line 1)
                 -> /news/2004/example  (line 5)
                    served by line 6
          family:   /old/\{y: 1998..1999}/\{slug}
          example:  /old/1998/example
                 -> /mid/1998/example  (line 1)
                 -> /a/1998/example  (line 2)
                    served by line 6
          family:   /old/\{y: 2000..2001}/\{slug}
          example:  /old/2000/example
                 -> /mid/2000/example  (line 1)
                 -> /b/2000/example  (line 3)
                    served by line 6
          and 1 more family
          shortcut: just above line 1, add
            /old/\{y: 2004..2024}/\{slug} -> /news/\{y}/\{slug}
            /old/\{y: 1998..1999}/\{slug} -> /a/\{y}/\{slug}
            /old/\{y: 2000..2001}/\{slug} -> /b/\{y}/\{slug}

        6 rules checked: 1 long chain
        """,
      exit_code: 1,
    )
  })
}

test "shorten speeds up as much of an archive as three shortcuts can" with scenarios {
  with_files([], () => {
    expect run_command("shorten -", input: archive) == printed("""
      /old/\{y: 2004..2024}/\{slug} -> /news/\{y}/\{slug}
      /old/\{y: 1998..1999}/\{slug} -> /a/\{y}/\{slug}
      /old/\{y: 2000..2001}/\{slug} -> /b/\{y}/\{slug}
      {archive}
      """)
  })
}

test "compare shows the biggest loss" with scenarios {
  with_files([("old.rules", archive), ("new.rules", archive.lines()[1..].join("\n"))], () => {
    expect run_command("compare old.rules new.rules --families 1") == printed(
      """
        lost: was line 1, now no rule
          family:   /old/\{y: 2004..2024}/\{slug}
          old:      /old/2004/example
                 -> /mid/2004/example  (line 1)
                 -> /news/2004/example  (line 5)
                    served by line 6
          new:      /old/2004/example
                    no rule matches
          and 3 more families

        compared: 1 lost
        """,
      exit_code: 1,
    )
  })
}

test "a family with fewer captures can be the wider one" with scenarios {
  rules = """
    /old/\{y: 2000..2019}/\{s: "a" | "b"} -> /mid/\{y}/\{s}
    /mid/\{y: 2002..2019}/a serve
    """

  with_files([], () => {
    expect run_command("check -", input: rules) == printed(
      """
        -:1: dead end: it redirects to where no rule matches
          family:   /old/\{y: 2002..2019}/b
          example:  /old/2002/b
                 -> /mid/2002/b  (line 1)
                    dead end: no rule matches
          family:   /old/\{y: 2000..2001}/\{s: "a" | "b"}
          example:  /old/2000/a
                 -> /mid/2000/a  (line 1)
                    dead end: no rule matches

        2 rules checked: 1 dead end
        """,
      exit_code: 1,
    )
  })
}

test "a segment counts for a million at most" with scenarios {
  rules = """
    /old/\{y: 2000..2024}/\{id} -> /mid/\{y}/\{id}
    /mid/\{y: 2000..2001}/\{id: word} -> /live/\{id}
    /mid/\{y: 2002..2004}/\{id: 1..2000000} -> /story/\{id}
    /mid/\{y: 2005..2024}/\{id: 1..9999} -> /brief/\{id}
    /\{s: "live" | "story" | "brief"}/\{id} serve
    """

  with_files([], () => {
    expect run_command("shorten -", input: rules) == printed("""
      /old/\{y: 2002..2004}/\{id: 1..2000000} -> /story/\{id}
      /old/\{y: 2000..2001}/\{id: word} -> /live/\{id}
      /old/\{y: 2005..2024}/\{id: 1..9999} -> /brief/\{id}
      {rules}
      """)
  })
}

test "widths are told apart beyond 64 bits" with scenarios {
  rest = `{a}/{b}/{c}/{d}`
  rules = """
    /old/{rest}/\{n: 1..7} -> /mid/\{n}/{rest}
    /mid/\{n: 1..2}/{rest} -> /x/{rest}
    /mid/\{n: 3..4}/{rest} -> /y/{rest}
    /mid/\{n: 5..7}/{rest} -> /z/{rest}
    /\{s: "x" | "y" | "z"}/{rest} serve
    """

  with_files([], () => {
    expect run_command("shorten -", input: rules) == printed("""
      /old/{rest}/\{n: 5..7} -> /z/{rest}
      /old/{rest}/\{n: 1..2} -> /x/{rest}
      /old/{rest}/\{n: 3..4} -> /y/{rest}
      {rules.lines()[1..].join("\n")}
      """)
  })
}

test "a family is measured whole, though it's printed cut short or earlier lines take most of it"
    with scenarios {
  rules = """
    /old/\{n: 12 | 14 | 16 | 18 | 20 | 22} serve
    /old/\{n: 1..7 | 10 | 12 | 14 | 16 | 18 | 20 | 22 | 24} -> /mid/\{n}
    /mid/\{n: 1..7} -> /a
    /mid/\{n} -> /b
    /\{s: "a" | "b"} serve
    """

  with_files([("old.rules", rules), ("new.rules", rules.replace(rules.lines()[1], ""))], () => {
    family = `family:   /old/{n: 10 | 12 | 14 | 16 | 18 | ...3 more}`
    expect run_command("check old.rules --families 1").stdout.contains(family)
    expect run_command("compare old.rules new.rules --families 1").stdout.contains(family)
    expect run_command("shorten old.rules --families 1").stdout.lines()[1]
      == `/old/{n: 10 | 12 | 14 | 16 | 18 | 20 | 22 | 24} -> /b`
  })
}

test "--families may be as large as any number" with scenarios {
  with_files([("old.rules", archive), ("new.rules", archive.lines()[1..].join("\n"))], () => {
    command = each("check old.rules", "shorten old.rules", "compare old.rules new.rules")
    count = each(92337203685477580, Int.max_value())
    expect run_command("{command} --families {count}") == run_command("{command} --families 4")
  })
}

test "the families that are left out are counted beyond 64 bits" with scenarios {
  set_time_limit(120s)
  var rules = "", path = ""
  for size in 1..=11 {
    path.add("/\{p{size}}")
    for prefix in 0..(if size < 11 { 100 } else { 1 }) { rules.add("/v{prefix}{path} -> {path}\n") }
    rules.add("{path} serve\n")
  }

  with_files([], () => {
    expect run_command("check - --families 1", input: rules).stdout
      .contains("  and 101,010,101,010,101,010,099 more families\n")
  })
}
