// What `check` reports.
import server/scenarios { run_command }
import ./harness { newspaper, printed, refused, with_files }

test "check reports the newspaper's problems" with scenarios {
  with_files([("rules", newspaper)], () => {
    expect run_command("check rules") == printed(
      lines: """
        rules:8: unreachable: all that it matches is taken by line 7
          example:  /sport/2012/olympics
                    served by line 7

        rules:11: dead end: it redirects to where no rule matches
          family:   /stories/\{section: section}/\{year: 1900..2004}/\{slug}
          example:  /stories/news/1900/example
                 -> /news/1900/example  (line 11)
                    dead end: no rule matches

        rules:12: loop: the redirects go in a circle through lines 12, 16
          family:   /comment/\{slug: word}
          example:  /comment/example
                 -> /opinion/example  (line 12)
                 -> /comment/example  (line 16)
                    loop: it has been here before
          also reached from lines 16, 18

        rules:15: long chain: it takes up to 2 redirects to get to a page
          family:   /archive/\{year: 2005..2009}/\{section: section}/\{slug}
          example:  /archive/2005/news/example
                 -> /stories/news/2005/example  (line 15)
                 -> /news/2005/example  (line 11)
                    served by line 7
          shortcut: replace line 15 with
            /archive/\{year: 2005..2009}/\{section: section}/\{slug} -> /\{section}/\{year}/\{slug}

        10 rules checked: 1 unreachable rule, 1 dead end, 1 loop, 1 long chain
        """,
      exit_code: 1,
    )
  })
}

test "check says what earlier rules take from a family, and where to add a shortcut"
    with scenarios {
  rules = """
    /a/1 serve
    /a/\{x} -> /b/\{x}
    /b/\{x: number} -> /c/\{x}
    /\{y: "b" | "c"}/\{x} serve
    """
  with_files([], () => {
    expect run_command("check -", input: rules) == printed(
      lines: """
        -:2: long chain: it takes up to 2 redirects to get to a page
          family:   /a/\{x: number}  (unless taken by line 1)
          example:  /a/0
                 -> /b/0  (line 2)
                 -> /c/0  (line 3)
                    served by line 4
          shortcut: just above line 2, add
            /a/\{x: number} -> /c/\{x}

        4 rules checked: 1 long chain
        """,
      exit_code: 1,
    )
    expect run_command("check - --long 3", input: rules) == printed("4 rules checked: no problems")
    expect run_command("check - --depth 1", input: rules) == printed(
      lines: """
        -:2: unresolved: still redirecting after 1 redirect
          family:   /a/\{x: number}  (unless taken by line 1)
          example:  /a/0
                 -> /b/0  (line 2)
                    unresolved: line 3 redirects it again, past the depth limit

        4 rules checked: 1 unresolved chain
        """,
      exit_code: 1,
    )
  })
}

test "a rule whose only visitor comes straight back is a loop, even at depth 1" with scenarios {
  rules = "/b serve\n/\{x: \"a\" | \"b\"} -> /a"
  with_files([], () => {
    expect run_command(each("check -", "check - --depth 1"), input: rules) == printed(
      """
        -:2: loop: the redirects go in a circle through line 2
          family:   /a
          example:  /a
                 -> /a  (line 2)
                    loop: it has been here before

        2 rules checked: 1 loop
        """,
      exit_code: 1,
    )
  })
}

test "a wide range is printed with both of its ends" with scenarios {
  rules = """
    /story/\{id: 1..2500000} -> /article/\{id}
    /article/\{id: 1..1999999} -> /a/\{id}
    /a/\{id} serve
    /p/\{n: 1..20 | 05} -> /gone
    /q/\{n: 01..99 | 100..200} -> /lost
    """

  with_files([], () => {
    expect run_command("check -", input: rules.lines()[0]).stdout
      .contains("  family:   /story/\{id: 1..2500000}\n")
    expect run_command("check -", input: rules) == printed(
      """
        -:1: long chain: it takes up to 2 redirects to get to a page
          family:   /story/\{id: 1..1999999}
          example:  /story/1
                 -> /article/1  (line 1)
                 -> /a/1  (line 2)
                    served by line 3
          shortcut: just above line 1, add
            /story/\{id: 1..1999999} -> /a/\{id}

        -:1: dead end: it redirects to where no rule matches
          family:   /story/\{id: 2000000..2500000}
          example:  /story/2000000
                 -> /article/2000000  (line 1)
                    dead end: no rule matches

        -:4: dead end: it redirects to where no rule matches
          family:   /p/\{n: 1..20 | 05}
          example:  /p/1
                 -> /gone  (line 4)
                    dead end: no rule matches

        -:5: dead end: it redirects to where no rule matches
          family:   /q/\{n: 01..99 | 100..200}
          example:  /q/01
                 -> /lost  (line 5)
                    dead end: no rule matches

        5 rules checked: 1 long chain, 3 dead ends
        """,
      exit_code: 1,
    )
  })
}

test "check writes a file's name just as an error message does" with scenarios {
  (name, shown) = each<(Str, Str)>(
    ("café\u{1b}[31m\ny.rules", `café\x1b[31m\x0ay.rules`),
    ("café.rules", "café.rules"),
    (`"old \ new"`, `"old \ new"`),
  )

  with_files([], () => {
    scenarios.write_file(name, "/a -> /b\n")
    expect run_command("check '{name}'") == printed(
      """
        {shown}:1: dead end: it redirects to where no rule matches
          family:   /a
          example:  /a
                 -> /b  (line 1)
                    dead end: no rule matches

        1 rule checked: 1 dead end
        """,
      exit_code: 1,
    )

    scenarios.write_file(name, "a serve")
    expect run_command("check '{name}'") == refused("{shown}:1: a path has to start with `/`")
  })
}

test "an unresolved family says what an earlier line takes from it" with scenarios {
  rules = """
    /old/kept serve
    /old/\{slug} -> /mid/\{slug}
    /mid/\{slug} -> /new/\{slug}
    /new/\{slug} serve
    """

  with_files([("site.rules", rules)], () => {
    expect run_command("check site.rules --depth 1") == printed(
      """
        site.rules:2: unresolved: still redirecting after 1 redirect
          family:   /old/\{slug}  (unless taken by line 1)
          example:  /old/example
                 -> /mid/example  (line 2)
                    unresolved: line 3 redirects it again, past the depth limit

        4 rules checked: 1 unresolved chain
        """,
      exit_code: 1,
    )
  })
}
