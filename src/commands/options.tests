// What `--depth`, `--long` and `--families` do in each command, and which families are the widest.
import server/scenarios { run_command }
import ./harness { archive, printed, with_files }

test "every command follows 20 redirects, unless --depth says otherwise" with scenarios {
  rules = List.filled_by(21, at => "/{at} -> /{at + 1}\n").join("") + "/21 serve\n"
  with_files([], () => {
    expect run_command("check -", input: rules).stdout
      .ends_with(": 1 unresolved chain, 19 long chains\n")
    expect run_command("check - --depth 21", input: rules).stdout.ends_with(": 20 long chains\n")
    expect run_command("trace - /0", input: rules).stdout.ends_with(" past the depth limit\n")
    expect run_command("trace - /1", input: rules).stdout.ends_with(" served by line 22\n")
    expect run_command("shorten -", input: rules).stdout.starts_with("/0 -> /1\n/1 -> /21\n")
    expect run_command("shorten - --depth 21", input: rules).stdout.starts_with("/0 -> /21\n")
  })
}

test "a rule gets three shortcuts, unless --families or --long says otherwise" with scenarios {
  rule = "/a/\{x} -> /b/\{x}\n"
  rest = List.filled_by(4, at => "/b/{at} -> /c\n").join("") + "/\{x: any}/\{y} serve\n/c serve\n"
  shortcuts = List.filled_by(4, at => "/a/{at} -> /c\n")
  with_files([], () => {
    expect run_command("check -", input: rule + rest).stdout.contains("""
        and 1 more family
        shortcut: just above line 1, add
          {shortcuts[..3].join("    ")}
      """)
    expect run_command("shorten -", input: rule + rest).stdout
      == shortcuts[..3].join("") + rule + rest
    expect run_command("shorten - --families 4", input: rule + rest).stdout
      == shortcuts.join("") + rule + rest
    expect run_command("shorten - --long 3", input: rule + rest).stdout == rule + rest
  })
}

test "--families may be as large as any number" with scenarios {
  with_files([("old.rules", archive), ("new.rules", archive.lines()[1..].join("\n"))], () => {
    command = each("check old.rules", "shorten old.rules", "compare old.rules new.rules")
    count = each(92337203685477580, Int.max_value())
    expect run_command("{command} --families {count}") == run_command("{command} --families 4")
  })
}

test "check shows the widest families, and keeps a rule whose shortcuts it doesn't all list"
    with scenarios {
  rules = """
    /a/\{x} -> /b/\{x}
    /b/old -> /c/new
    /b/\{x} -> /c/\{x}
    /c/\{x} serve
    """

  with_files([], () => {
    expect run_command("check - --families 1", input: rules) == printed(
      """
        -:1: long chain: it takes up to 2 redirects to get to a page
          family:   /a/\{x: any except "old"}
          example:  /a/example
                 -> /b/example  (line 1)
                 -> /c/example  (line 3)
                    served by line 4
          and 1 more family
          shortcut: just above line 1, add
            /a/\{x: any except "old"} -> /c/\{x}

        4 rules checked: 1 long chain
        """,
      exit_code: 1,
    )
    expect run_command("check -", input: rules).stdout.contains("""
        shortcut: replace line 1 with
          /a/\{x: any except "old"} -> /c/\{x}
          /a/old -> /c/new
      """)
  })
}

test "check lists 21 years of an archive before any two" with scenarios {
  with_files([], () => {
    expect run_command("check -", input: archive) == printed(
      """
        -:1: long chain: it takes up to 2 redirects to get to a page
          family:   /old/\{y: 2004..2024}/\{slug}
          example:  /old/2004/example
                 -> /mid/2004/example  (line 1)
                 -> /news/2004/example  (line 5)
                    served by line 6
          family:   /old/\{y: 1998..1999}/\{slug}
          example:  /old/1998/example
                 -> /mid/1998/example  (line 1)
                 -> /a/1998/example  (line 2)
                    served by line 6
          family:   /old/\{y: 2000..2001}/\{slug}
          example:  /old/2000/example
                 -> /mid/2000/example  (line 1)
                 -> /b/2000/example  (line 3)
                    served by line 6
          and 1 more family
          shortcut: just above line 1, add
            /old/\{y: 2004..2024}/\{slug} -> /news/\{y}/\{slug}
            /old/\{y: 1998..1999}/\{slug} -> /a/\{y}/\{slug}
            /old/\{y: 2000..2001}/\{slug} -> /b/\{y}/\{slug}

        6 rules checked: 1 long chain
        """,
      exit_code: 1,
    )
  })
}

test "shorten speeds up as much of an archive as three shortcuts can" with scenarios {
  with_files([], () => {
    expect run_command("shorten -", input: archive) == printed("""
      /old/\{y: 2004..2024}/\{slug} -> /news/\{y}/\{slug}
      /old/\{y: 1998..1999}/\{slug} -> /a/\{y}/\{slug}
      /old/\{y: 2000..2001}/\{slug} -> /b/\{y}/\{slug}
      {archive}
      """)
  })
}

test "compare shows the biggest loss" with scenarios {
  with_files([("old.rules", archive), ("new.rules", archive.lines()[1..].join("\n"))], () => {
    expect run_command("compare old.rules new.rules --families 1") == printed(
      """
        lost: was line 1, now no rule
          family:   /old/\{y: 2004..2024}/\{slug}
          old:      /old/2004/example
                 -> /mid/2004/example  (line 1)
                 -> /news/2004/example  (line 5)
                    served by line 6
          new:      /old/2004/example
                    no rule matches
          and 3 more families

        compared: 1 lost
        """,
      exit_code: 1,
    )
  })
}

test "a family with fewer captures can be the wider one" with scenarios {
  rules = """
    /old/\{y: 2000..2019}/\{s: "a" | "b"} -> /mid/\{y}/\{s}
    /mid/\{y: 2002..2019}/a serve
    """

  with_files([], () => {
    expect run_command("check -", input: rules) == printed(
      """
        -:1: dead end: it redirects to where no rule matches
          family:   /old/\{y: 2002..2019}/b
          example:  /old/2002/b
                 -> /mid/2002/b  (line 1)
                    dead end: no rule matches
          family:   /old/\{y: 2000..2001}/\{s: "a" | "b"}
          example:  /old/2000/a
                 -> /mid/2000/a  (line 1)
                    dead end: no rule matches

        2 rules checked: 1 dead end
        """,
      exit_code: 1,
    )
  })
}

test "a segment counts for a million at most" with scenarios {
  rules = """
    /old/\{y: 2000..2024}/\{id} -> /mid/\{y}/\{id}
    /mid/\{y: 2000..2001}/\{id: word} -> /live/\{id}
    /mid/\{y: 2002..2004}/\{id: 1..2000000} -> /story/\{id}
    /mid/\{y: 2005..2024}/\{id: 1..9999} -> /brief/\{id}
    /\{s: "live" | "story" | "brief"}/\{id} serve
    """

  with_files([], () => {
    expect run_command("shorten -", input: rules) == printed("""
      /old/\{y: 2002..2004}/\{id: 1..2000000} -> /story/\{id}
      /old/\{y: 2000..2001}/\{id: word} -> /live/\{id}
      /old/\{y: 2005..2024}/\{id: 1..9999} -> /brief/\{id}
      {rules}
      """)
  })
}

test "widths are told apart beyond 64 bits" with scenarios {
  rest = `{a}/{b}/{c}/{d}`
  rules = """
    /old/{rest}/\{n: 1..7} -> /mid/\{n}/{rest}
    /mid/\{n: 1..2}/{rest} -> /x/{rest}
    /mid/\{n: 3..4}/{rest} -> /y/{rest}
    /mid/\{n: 5..7}/{rest} -> /z/{rest}
    /\{s: "x" | "y" | "z"}/{rest} serve
    """

  with_files([], () => {
    expect run_command("shorten -", input: rules) == printed("""
      /old/{rest}/\{n: 5..7} -> /z/{rest}
      /old/{rest}/\{n: 1..2} -> /x/{rest}
      /old/{rest}/\{n: 3..4} -> /y/{rest}
      {rules.lines()[1..].join("\n")}
      """)
  })
}

test "a family is measured whole, though it's printed cut short or earlier lines take most of it"
    with scenarios {
  rules = """
    /old/\{n: 12 | 14 | 16 | 18 | 20 | 22} serve
    /old/\{n: 1..7 | 10 | 12 | 14 | 16 | 18 | 20 | 22 | 24} -> /mid/\{n}
    /mid/\{n: 1..7} -> /a
    /mid/\{n} -> /b
    /\{s: "a" | "b"} serve
    """

  with_files([("old.rules", rules), ("new.rules", rules.replace(rules.lines()[1], ""))], () => {
    family = `family:   /old/{n: 10 | 12 | 14 | 16 | 18 | ...3 more}`
    expect run_command("check old.rules --families 1").stdout.contains(family)
    expect run_command("compare old.rules new.rules --families 1").stdout.contains(family)
    expect run_command("shorten old.rules --families 1").stdout.lines()[1]
      == `/old/{n: 10 | 12 | 14 | 16 | 18 | 20 | 22 | 24} -> /b`
  })
}

test "the families that are left out are counted beyond 64 bits" with scenarios {
  set_time_limit(120s)
  var rules = "", path = ""
  for size in 1..=11 {
    path.add("/\{p{size}}")
    for prefix in 0..(if size < 11 { 100 } else { 1 }) { rules.add("/v{prefix}{path} -> {path}\n") }
    rules.add("{path} serve\n")
  }

  with_files([], () => {
    expect run_command("check - --families 1", input: rules).stdout
      .contains("  and 101,010,101,010,101,010,099 more families\n")
  })
}

test "families that are counted in bulk are among those that a finding leaves out" with scenarios {
  rules = """
    /\{m}/\{d}/ -> /\{m}/\{d}
    /1/\{d} -> /01/\{d}
    /2/\{d} -> /02/\{d}
    /3/\{d} -> /03/\{d}
    /\{m}/1 -> /\{m}/01
    /\{m}/2 -> /\{m}/02
    /\{m}/\{d} serve
    """

  with_files([("site.rules", rules)], () => {
    expect run_command("check site.rules --families 1") == printed(
      """
        site.rules:1: long chain: it takes up to 3 redirects to get to a page
          family:   /1/\{d: any except 1..2}/
          example:  /1/example/
                 -> /1/example  (line 1)
                 -> /01/example  (line 2)
                    served by line 7
          and 10 more families
          shortcut: just above line 1, add
            /1/\{d: any except 1..2}/ -> /01/\{d}

        site.rules:2: long chain: it takes up to 2 redirects to get to a page
          family:   /1/1
          example:  /1/1
                 -> /01/1  (line 2)
                 -> /01/01  (line 5)
                    served by line 7
          and 1 more family
          shortcut: just above line 2, add
            /1/1 -> /01/01

        site.rules:3: long chain: it takes up to 2 redirects to get to a page
          family:   /2/1
          example:  /2/1
                 -> /02/1  (line 3)
                 -> /02/01  (line 5)
                    served by line 7
          and 1 more family
          shortcut: just above line 3, add
            /2/1 -> /02/01

        site.rules:4: long chain: it takes up to 2 redirects to get to a page
          family:   /3/1
          example:  /3/1
                 -> /03/1  (line 4)
                 -> /03/01  (line 5)
                    served by line 7
          and 1 more family
          shortcut: just above line 4, add
            /3/1 -> /03/01

        7 rules checked: 4 long chains
        """,
      exit_code: 1,
    )
  })
}
