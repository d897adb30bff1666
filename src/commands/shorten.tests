// What `shorten` prints.
import server/scenarios { run_command }
import ./harness { printed, with_files }

test "shorten prints the rules with their shortcuts" with scenarios {
  with_files([], () => {
    expect run_command("shorten -", input: "/a -> /b\n/b -> /c\n/c serve\n")
      == printed("/a -> /c\n/b -> /c\n/c serve")
  })
}

test "shorten respells only the lines that it replaces" with scenarios {
  rest = "/food -> /caf%c3%a9/hot%20drinks  # from the log\n/café/\{page} serve"
  with_files([], () => {
    expect run_command("shorten -", input: "/men%c3%bc -> /food\n{rest}\n")
      == printed("/menü -> /café/hot%20drinks\n{rest}")
  })
}

test "shorten drops a byte order mark, and ends every line with CR LF if any had one"
    with scenarios {
  rules = "\u{feff}# Old links\r\n  /a  ->  /b # since 2009\n/b->/c\n/c serve"

  with_files([("site.rules", rules)], () => {
    expect run_command("shorten site.rules")
      == printed("# Old links\r\n  /a -> /c  # since 2009\r\n/b->/c\r\n/c serve\r")
  })
}
