// What `shortcuts` prints for a CDN.
import server/scenarios { CommandResult, run_command }
import ./harness { printed, with_files }

test "shortcuts prints just the shortcuts, for the chains that --long and --depth choose"
    with scenarios {
  with_files([("site.rules", "/a -> /b\n/b -> /c\n/c -> /d\n/d serve\n")], () => {
    expect run_command("shortcuts site.rules") == printed("/a -> /d  # line 1\n/b -> /d  # line 2")
    expect run_command("shortcuts site.rules --long 3") == printed("/a -> /d  # line 1")
    expect run_command("shortcuts site.rules --depth 2") == printed("/b -> /d  # line 2")
    expect run_command("--help").stdout.contains("\n  shortcuts RULES ")
  })
}

test "shortcuts writes the site's sets out, and drops indents and comments" with scenarios {
  rules = """
    # Today's site
    set section = "news" | "sport"
    /\{s: section}/\{y: year}/\{slug} serve

    /stories/\{s: section}/\{y: year}/\{slug} -> /\{s}/\{y}/\{slug}
      /archive/\{y: year}/\{s: section}/\{slug} -> /stories/\{s}/\{y}/\{slug}  # from 2009

    """

  with_files([], () => {
    expect run_command("shortcuts -", input: rules)
      == printed(`/archive/{y: year}/{s: "news" | "sport"}/{slug} -> /{s}/{y}/{slug}  # line 6`)
  })
}

test "shortcuts prints one spelling, and ends its lines with LF" with scenarios {
  rules = "/caf%c3%a9 -> /food\r\n/food -> /eat%20out\r\n/eat%20out serve\r\n"
  with_files([("site.rules", rules)], () => {
    expect run_command("shortcuts site.rules") == printed("/café -> /eat%20out  # line 1")
  })
}

test "shortcuts prints nothing if no chain is long, whatever else is wrong" with scenarios {
  rules = "/a -> /b\n/b -> /a\n/c -> /d\n/d -> /nowhere\n/e -> /f\n/f serve\n"
  with_files([("site.rules", rules)], () => {
    expect run_command("shortcuts site.rules") == CommandResult { exit_code: 0 }
    expect run_command("shortcuts -", input: "") == CommandResult { exit_code: 0 }
  })
}

test "the CDN passes on what an earlier line serves or sends elsewhere" with scenarios {
  rules = """
    /old/kept serve
    /old/near -> /new/by
    /old/gone -> /nowhere
    /old/far -> /mid/away
    /old/\{slug} -> /mid/\{slug}
    /mid/\{slug} -> /new/\{slug}
    /new/\{slug} serve
    """

  with_files([("site.rules", rules)], () => {
    expect run_command("shortcuts site.rules") == printed("""
      /old/far -> /new/away  # line 4
      /old/\{slug: any except "kept" | "near" | "gone" | "far"} -> /new/\{slug}  # line 5
      """)
  })
}

test "shortcuts puts a line's widest first, and --families keeps those" with scenarios {
  rules = """
    /old/\{y: 2000..2019}/\{slug} -> /mid/\{y}/\{slug}
    /mid/\{y: 2005..2009}/\{slug} -> /vault/\{y}/\{slug}
    /mid/\{y: 2010..2019}/\{slug} -> /news/\{y}/\{slug}
    /vault/\{y: year}/\{slug} serve
    /news/\{y: year}/\{slug} serve

    """

  wide = `/old/{y: 2010..2019}/{slug} -> /news/{y}/{slug}  # line 1`
  narrow = `/old/{y: 2005..2009}/{slug} -> /vault/{y}/{slug}  # line 1`
  with_files([("site.rules", rules)], () => {
    expect run_command("shortcuts site.rules") == printed("{wide}\n{narrow}")
    expect run_command("shortcuts site.rules --families 1") == printed(wide)
  })
}

test "--families counts a line's shortcuts before they're cut, and all the pieces are ranked"
    with scenarios {
  rules = """
    /old/\{y: 2011..2019}/\{m: 2..12} serve
    /old/\{y: 2005..2019}/\{m: 1..12} -> /mid/\{y}/\{m}
    /mid/\{y: 2005..2009}/\{m} -> /vault/\{y}/\{m}
    /mid/\{y}/\{m} -> /news/\{y}/\{m}
    /\{s: "vault" | "news"}/\{y}/\{m} serve
    """

  pieces = """
    /old/2010/\{m: 1..12} -> /news/2010/\{m}  # line 2
    /old/\{y: 2011..2019}/1 -> /news/\{y}/1  # line 2
    """

  with_files([("site.rules", rules)], () => {
    expect run_command("shortcuts site.rules --families 1") == printed(pieces)
    expect run_command("shortcuts site.rules")
      == printed(`/old/{y: 2005..2009}/{m: 1..12} -> /vault/{y}/{m}  # line 2` + "\n{pieces}")
  })
}

test "a shortcut that an earlier line crosses is cut into pieces" with scenarios {
  rules = """
    /old/\{y: 2001..2009}/budget serve
    /old/\{y: 2000..2009}/\{slug} -> /mid/\{y}/\{slug}
    /mid/\{y}/\{slug} -> /news/\{y}/\{slug}
    /news/\{y}/\{slug} serve
    """

  with_files([("site.rules", rules)], () => {
    expect run_command("shortcuts site.rules") == printed("""
      /old/\{y: 2001..2009}/\{slug: any except "budget"} -> /news/\{y}/\{slug}  # line 2
      /old/2000/\{slug} -> /news/2000/\{slug}  # line 2
      """)
  })
}
