// What `trace` prints.
import server/scenarios { run_command }
import ./harness { newspaper, printed, with_files }

test "trace follows one address" with scenarios {
  with_files([("rules", newspaper)], () => {
    expect run_command("trace rules /archive/2007/sport/final") == printed("""
      /archive/2007/sport/final
        example:  /archive/2007/sport/final
               -> /stories/sport/2007/final  (line 15)
               -> /sport/2007/final  (line 11)
                  served by line 7
      """)
  })
}

test "trace splits a pattern wherever its addresses part ways" with scenarios {
  with_files([("rules", newspaper)], () => {
    expect run_command(`trace rules /comment/{x}`) == printed("""
      /comment/\{x: word}
        example:  /comment/example
               -> /opinion/example  (line 12)
               -> /comment/example  (line 16)
                  loop: it has been here before

      /comment/\{x: number}
        example:  /comment/0
               -> /opinion/0  (line 12)
                  served by line 17
      """)
  })
}

test "trace tells a missing page, a dead end and an unresolved chain apart" with scenarios {
  with_files([("rules", newspaper)], () => {
    expect run_command("trace rules /x").stdout.ends_with(" /x\n            no rule matches\n")
    expect run_command("trace rules /stories/news/1999/a").stdout
      .ends_with(" dead end: no rule matches\n")
    expect run_command("trace rules /comment/a --depth 1").stdout
      .ends_with(" unresolved: line 16 redirects it again, past the depth limit\n")
  })
}

test "trace splits off the addresses that come round before the depth limit" with scenarios {
  rules = "/\{x: 1..2}/\{y: 1}/\{slug} -> /\{y}/\{y}/\{slug}\n"

  with_files([("site.rules", rules)], () => {
    expect run_command(`trace site.rules '/{x: 1..3}/1/{slug}' --depth 1`) == printed("""
      /1/1/\{slug}
        example:  /1/1/example
               -> /1/1/example  (line 1)
                  loop: it has been here before

      /2/1/\{slug}
        example:  /2/1/example
               -> /1/1/example  (line 1)
                  unresolved: line 1 redirects it again, past the depth limit

      /3/1/\{slug}
        example:  /3/1/example
                  no rule matches
      """)
  })
}
