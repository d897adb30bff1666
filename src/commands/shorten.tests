// What `shorten` prints.
import server/scenarios { run_command }
import ./harness { printed, with_files }

test "shorten prints the rules with their shortcuts" with scenarios {
  with_files([], () => {
    expect run_command("shorten -", input: "/a -> /b\n/b -> /c\n/c serve\n")
      == printed("/a -> /c\n/b -> /c\n/c serve")
  })
}

test "shorten respells only the lines that it replaces" with scenarios {
  rest = "/food -> /caf%c3%a9/hot%20drinks  # from the log\n/café/\{page} serve"
  with_files([], () => {
    expect run_command("shorten -", input: "/men%c3%bc -> /food\n{rest}\n")
      == printed("/menü -> /café/hot%20drinks\n{rest}")
  })
}
