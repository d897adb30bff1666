// These tests run the real main on a simulated machine.
import server/scenarios { CommandResult, run_command, start_command }

const newspaper: [u8] = embed "../examples/newspaper.rules"

fn with_tool(scene: fn()) {
  scenarios.run(main, autostart: false, files: [("rules", newspaper)], scene)
}

fn printed(lines: Str, exit_code: u8 = 0) -> CommandResult {
  CommandResult { exit_code, stdout: "{lines}\n" }
}

fn refused(message: Str) -> CommandResult {
  CommandResult { exit_code: 2, stderr: "redirects: {message}\n" }
}

test "trace follows one address" with scenarios {
  with_tool(() => {
    expect run_command("trace rules /archive/2007/sport/final") == printed("""
      /archive/2007/sport/final
        example:  /archive/2007/sport/final
               -> /stories/sport/2007/final  (line 15)
               -> /sport/2007/final  (line 11)
                  served by line 7
      """)
  })
}

test "trace splits a pattern wherever its addresses part ways" with scenarios {
  with_tool(() => {
    expect run_command(`trace rules /comment/{x}`) == printed("""
      /comment/\{x: word}
        example:  /comment/example
               -> /opinion/example  (line 12)
               -> /comment/example  (line 16)
                  loop: it has been here before

      /comment/\{x: number}
        example:  /comment/0
               -> /opinion/0  (line 12)
                  served by line 17
      """)
  })
}

test "trace tells a missing page, a dead end and an unresolved chain apart" with scenarios {
  with_tool(() => {
    expect run_command("trace rules /x").stdout.ends_with(" /x\n            no rule matches\n")
    expect run_command("trace rules /stories/news/1999/a").stdout
      .ends_with(" dead end: no rule matches\n")
    expect run_command("trace rules /comment/a --depth 1").stdout
      .ends_with(" unresolved: line 16 redirects it again, past the depth limit\n")
  })
}

test "bad input is refused, with where it went wrong" with scenarios {
  with_tool(() => {
    expect run_command("trace x /") == refused("\"x\": no such file or folder")
    expect run_command("trace - /", input: "\na serve")
      == refused("-:2: a path has to start with `/`")
    expect run_command("trace - /", input: [0xff]) == refused("-: it isn't UTF-8 text")
    expect run_command("trace rules a") == refused("in the pattern: a path has to start with `/`")
    expect run_command("trace rules / --depth 0").exit_code == 2
    expect run_command("--help").stdout.contains("usage")
  })
}

test "a reader that goes away ends the tool with 141" with scenarios {
  with_tool(() => {
    process = start_command("trace rules /")
    process.close_output()
    expect process.wait_for_exit(1m) == 141
  })
}
