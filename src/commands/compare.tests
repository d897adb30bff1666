// What `compare` reports.
import server/scenarios { run_command }
import ./harness { printed, with_files }

test "compare finds the links that a deleted redirect kept alive" with scenarios {
  was = """
    /news/\{slug} serve
    /comment/\{slug} -> /news/\{slug}
    """
  now = """
    /news/\{slug} serve
    """

  with_files([("old.rules", was), ("new.rules", now)], () => {
    expect run_command("compare old.rules new.rules") == printed(
      """
        lost: was line 2, now no rule
          family:   /comment/\{slug}
          old:      /comment/example
                 -> /news/example  (line 2)
                    served by line 1
          new:      /comment/example
                    no rule matches

        compared: 1 lost
        """,
      exit_code: 1,
    )
  })
}

test "compare doesn't mind which lines serve a page, or how many redirects it takes"
    with scenarios {
  was = """
    /a/\{x} -> /b/\{x}
    /b/\{x} -> /caf%C3%A9/\{x}
    /caf%c3%a9/\{x} serve
    /gone -> /nowhere
    """
  now = """
    /café/\{n: number} serve
    /café/\{w: word} serve
    /b/\{y} -> /café/\{y}
    /a/\{y} -> /café/\{y}
    /gone -> /gone
    """

  with_files([("old.rules", was), ("new.rules", now)], () => {
    expect run_command("compare old.rules -", input: now) == printed("compared: no changes")
  })
}

test "a clean redesign passes, and its old links follow their pages" with scenarios {
  was = """
    /news/budget -> /news/budget-2004
    /news/\{slug} serve
    /n/\{slug} -> /news/\{slug}
    """
  now = """
    /news/budget -> /news/budget-2004
    /news/\{name} -> /story/\{name}
    /n/\{slug} -> /news/\{slug}
    /story/\{id} serve
    """

  with_files([("old.rules", was), ("new.rules", now)], () => {
    expect run_command("compare old.rules new.rules") == printed("""
      moved: was line 2, now line 2
        family:   /news/\{slug}  (unless taken by old line 1)
        old:      /news/example
                  served by line 2
        new:      /news/example
               -> /story/example  (line 2)
                  served by line 4
        also reached from old lines 1, 3

      gained: was no rule, now line 4
        family:   /story/\{id}
        old:      /story/example
                  no rule matches
        new:      /story/example
                  served by line 4

      compared: 1 moved, 1 gained
      """)
  })
}

test "compare tells a link that follows its page from one that's diverted" with scenarios {
  was = """
    /about serve
    /contact serve
    /info -> /about
    /team -> /about
    /help -> /faq
    """
  now = """
    /company serve
    /about -> /company
    /contact serve
    /info -> /company
    /team -> /contact
    /help -> /contact
    """

  with_files([("old.rules", was), ("new.rules", now)], () => {
    expect run_command("compare old.rules new.rules") == printed(
      """
        diverted: was line 4, now line 5
          family:   /team
          old:      /team
                 -> /about  (line 4)
                    served by line 1
          new:      /team
                 -> /contact  (line 5)
                    served by line 3

        moved: was line 1, now line 2
          family:   /about
          old:      /about
                    served by line 1
          new:      /about
                 -> /company  (line 2)
                    served by line 1
          also reached from old line 3

        gained: was line 5, now line 6
          family:   /help
          old:      /help
                 -> /faq  (line 5)
                    dead end: no rule matches
          new:      /help
                 -> /contact  (line 6)
                    served by line 3

        gained: was no rule, now line 1
          family:   /company
          old:      /company
                    no rule matches
          new:      /company
                    served by line 1

        compared: 1 diverted, 1 moved, 2 gained
        """,
      exit_code: 1,
    )
  })
}

test "compare finds swapped captures, and its example isn't one that coincides" with scenarios {
  was = """
    set month = 01..12
    set day = 01..31
    /\{m: month}/\{d: day} -> /diary/\{m}/\{d}
    /diary/\{a}/\{b} serve
    """
  now = """
    set month = 01..12
    set day = 01..31 | "today"
    /\{m: month}/\{d: day} -> /diary/\{d}/\{m}
    /diary/\{a}/\{b} serve
    """

  with_files([("old.rules", was), ("new.rules", now)], () => {
    expect run_command("compare old.rules new.rules") == printed(
      """
        diverted: was line 3, now line 3
          family:   /\{m: month}/\{d: 01..31}
          old:      /01/02
                 -> /diary/01/02  (line 3)
                    served by line 4
          new:      /01/02
                 -> /diary/02/01  (line 3)
                    served by line 4

        gained: was no rule, now line 3
          family:   /\{m: month}/today
          old:      /01/today
                    no rule matches
          new:      /01/today
                 -> /diary/today/01  (line 3)
                    served by line 4

        compared: 1 diverted, 1 gained
        """,
      exit_code: 1,
    )
  })
}

test "compare calls a loop lost, and a chain that's cut off unresolved" with scenarios {
  was = """
    /a -> /home
    /b -> /home
    /home serve
    """
  now = """
    /a -> /x
    /b -> /b
    /home serve
    /x -> /y
    /y -> /home
    """

  with_files([("old.rules", was), ("new.rules", now)], () => {
    expect run_command("compare old.rules new.rules --depth 2") == printed(
      """
        lost: was line 2, now line 2
          family:   /b
          old:      /b
                 -> /home  (line 2)
                    served by line 3
          new:      /b
                 -> /b  (line 2)
                    loop: it has been here before

        unresolved: was line 1, now line 1
          family:   /a
          old:      /a
                 -> /home  (line 1)
                    served by line 3
          new:      /a
                 -> /x  (line 1)
                 -> /y  (line 4)
                    unresolved: line 5 redirects it again, past the depth limit

        gained: was no rule, now line 4
          family:   /x
          old:      /x
                    no rule matches
          new:      /x
                 -> /y  (line 4)
                 -> /home  (line 5)
                    served by line 3

        gained: was no rule, now line 5
          family:   /y
          old:      /y
                    no rule matches
          new:      /y
                 -> /home  (line 5)
                    served by line 3

        compared: 1 lost, 1 unresolved, 2 gained
        """,
      exit_code: 1,
    )
  })
}

test "compare finds new redirects that loop or meet a dead end" with scenarios {
  was = """
    /news/\{slug} serve
    """
  now = """
    /news/\{slug} serve
    /sale -> /nwes/sale
    /a -> /b
    /b -> /a
    """

  with_files([("old.rules", was), ("new.rules", now)], () => {
    expect run_command("compare old.rules new.rules") == printed(
      """
        broken: was no rule, now line 2
          family:   /sale
          old:      /sale
                    no rule matches
          new:      /sale
                 -> /nwes/sale  (line 2)
                    dead end: no rule matches

        broken: was no rule, now line 3
          family:   /a
          old:      /a
                    no rule matches
          new:      /a
                 -> /b  (line 3)
                 -> /a  (line 4)
                    loop: it has been here before

        broken: was no rule, now line 4
          family:   /b
          old:      /b
                    no rule matches
          new:      /b
                 -> /a  (line 4)
                 -> /b  (line 3)
                    loop: it has been here before

        compared: 3 broken
        """,
      exit_code: 1,
    )
  })
}

test "compare tells the broken part of a widened rule from the gained part" with scenarios {
  was = """
    /news/\{y: 2005..2030}/\{slug} serve
    /old/\{y: 2003..2024}/\{slug} -> /news/\{y}/\{slug}
    """
  now = """
    /news/\{y: 2005..2030}/\{slug} serve
    /old/\{y: 1998..2026}/\{name} -> /news/\{y}/\{name}
    """

  with_files([("old.rules", was), ("new.rules", now)], () => {
    expect run_command("compare old.rules new.rules") == printed(
      """
        broken: was no rule, now line 2
          family:   /old/\{y: 1998..2002}/\{name}
          old:      /old/1998/example
                    no rule matches
          new:      /old/1998/example
                 -> /news/1998/example  (line 2)
                    dead end: no rule matches

        gained: was no rule, now line 2
          family:   /old/\{y: 2025..2026}/\{name}
          old:      /old/2025/example
                    no rule matches
          new:      /old/2025/example
                 -> /news/2025/example  (line 2)
                    served by line 1

        compared: 1 broken, 1 gained
        """,
      exit_code: 1,
    )
  })
}

test "broken comes between diverted and unresolved, and an old dead end isn't broken"
    with scenarios {
  was = """
    /about serve
    /staff serve
    /team -> /about
    /gone -> /y
    """
  now = """
    /x -> /y
    /y -> /z
    /about serve
    /staff serve
    /team -> /staff
    /gone -> /nowhere
    """

  with_files([("old.rules", was), ("new.rules", now)], () => {
    expect run_command("compare old.rules new.rules --depth 1") == printed(
      """
        diverted: was line 3, now line 5
          family:   /team
          old:      /team
                 -> /about  (line 3)
                    served by line 1
          new:      /team
                 -> /staff  (line 5)
                    served by line 4

        broken: was no rule, now line 2
          family:   /y
          old:      /y
                    no rule matches
          new:      /y
                 -> /z  (line 2)
                    dead end: no rule matches

        unresolved: was no rule, now line 1
          family:   /x
          old:      /x
                    no rule matches
          new:      /x
                 -> /y  (line 1)
                    unresolved: line 2 redirects it again, past the depth limit

        compared: 1 diverted, 1 broken, 1 unresolved
        """,
      exit_code: 1,
    )
  })
}

test "compare writes a set out if its members have changed" with scenarios {
  was = """
    set section = "news" | "sport" | "food" | "travel"
    /\{s: section}/\{y: year}/\{slug} serve
    /stories/\{s: section}/\{y: year}/\{slug} -> /\{s}/\{y}/\{slug}
    """
  now = """
    set section = "news" | "sport"
    /\{s: section}/\{y: year}/\{slug} serve
    /stories/\{s: section}/\{y: year}/\{slug} -> /\{s}/\{y}/\{slug}
    """

  with_files([("old.rules", was), ("new.rules", now)], () => {
    expect run_command("compare old.rules new.rules") == printed(
      """
        lost: was line 2, now no rule
          family:   /\{s: "food" | "travel"}/\{y: year}/\{slug}
          old:      /food/1900/example
                    served by line 2
          new:      /food/1900/example
                    no rule matches
          also reached from old line 3

        compared: 1 lost
        """,
      exit_code: 1,
    )
  })
}

test "compare names captures as the old line does, and only the sets that both files share"
    with scenarios {
  was = "set desk = \"a\" | \"b\"\nset only = 1..5\n/\{d: desk}/\{n: only} serve"
  now = "set desk = \"b\" | \"a\"\nset fresh = 6..9\n/\{x: desk}/\{y: fresh} serve"
  with_files([("old.rules", was), ("new.rules", now)], () => {
    expect run_command("compare old.rules new.rules").stdout
        .lines()
        .filter(line => line.contains("family:"))
      == [`  family:   /{d: desk}/{n: 1..5}`, `  family:   /{x: desk}/{y: 6..9}`]
  })
}

test "compare leaves a family whole where only what an earlier old line takes would part"
    with scenarios {
  was = "/news/a -> /gone\n/news/b -> /gone\n/news/\{slug} serve"
  now = "/news/a -> /gone\n/news/\{slug} -> /story/\{slug}\n/story/b -> /gone\n/story/\{id} serve"
  with_files([("old.rules", was), ("new.rules", now)], () => {
    expect run_command("compare old.rules new.rules").stdout.starts_with("""
      broken: was no rule, now line 3
        family:   /story/b
        old:      /story/b
                  no rule matches
        new:      /story/b
               -> /gone  (line 3)
                  dead end: no rule matches

      moved: was line 3, now line 2
        family:   /news/\{slug}  (unless taken by old lines 1, 2)
        old:      /news/example
                  served by line 3
        new:      /news/example
               -> /story/example  (line 2)
                  served by line 4

      gained:
      """)
  })
}

test "compare splits off the addresses that come round before the depth limit" with scenarios {
  was = "/\{x: 1..2}/1/\{slug} serve\n"
  now = "/\{x: 1..2}/\{y: 1}/\{slug} -> /\{y}/\{y}/\{slug}\n"

  with_files([("old.rules", was), ("new.rules", now)], () => {
    expect run_command("compare old.rules new.rules --depth 1") == printed(
      """
        lost: was line 1, now line 1
          family:   /1/1/\{slug}
          old:      /1/1/example
                    served by line 1
          new:      /1/1/example
                 -> /1/1/example  (line 1)
                    loop: it has been here before

        unresolved: was line 1, now line 1
          family:   /2/1/\{slug}
          old:      /2/1/example
                    served by line 1
          new:      /2/1/example
                 -> /1/1/example  (line 1)
                    unresolved: line 1 redirects it again, past the depth limit

        compared: 1 lost, 1 unresolved
        """,
      exit_code: 1,
    )
  })
}

test "an address is unresolved if its old page's chain is cut off, though its own are complete"
    with scenarios {
  was = """
    /a -> /p
    /p serve
    /q -> /r
    /r serve
    """
  now = """
    /a -> /r
    /p -> /q
    /q -> /r
    /r serve
    """

  with_files([("old.rules", was), ("new.rules", now)], () => {
    expect run_command("compare old.rules new.rules --depth 1") == printed(
      """
        unresolved: was line 1, now line 1
          family:   /a
          old:      /a
                 -> /p  (line 1)
                    served by line 2
          new:      /a
                 -> /r  (line 1)
                    served by line 4

        unresolved: was line 2, now line 2
          family:   /p
          old:      /p
                    served by line 2
          new:      /p
                 -> /q  (line 2)
                    unresolved: line 3 redirects it again, past the depth limit

        compared: 2 unresolved
        """,
      exit_code: 1,
    )
  })
}

test "a link to a lost page is listed under that page's finding" with scenarios {
  was = """
    /news/\{slug} serve
    /n/\{slug} -> /news/\{slug}
    """
  now = ""

  with_files([("old.rules", was), ("new.rules", now)], () => {
    expect run_command("compare old.rules new.rules") == printed(
      """
        lost: was line 1, now no rule
          family:   /news/\{slug}
          old:      /news/example
                    served by line 1
          new:      /news/example
                    no rule matches
          also reached from old line 2

        compared: 1 lost
        """,
      exit_code: 1,
    )
  })
}
