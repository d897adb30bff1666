// Spellings of a segment that count as the same, in the rules and in what is printed.
import server/scenarios { run_command }
import ./harness { printed, with_files }

test "an escaped accent doesn't hide a loop" with scenarios {
  rules = "/a -> /café\n/caf%C3%A9 -> /a\n/\{x} serve\n"
  with_files([], () => {
    expect run_command("check -", input: rules) == printed(
      """
        -:1: loop: the redirects go in a circle through lines 1, 2
          family:   /a
          example:  /a
                 -> /café  (line 1)
                 -> /a  (line 2)
                    loop: it has been here before
          also reached from line 2

        3 rules checked: 1 loop
        """,
      exit_code: 1,
    )
    expect run_command("shorten -", input: rules).stdout == rules
  })
}

test "check compares and prints each segment in one spelling" with scenarios {
  rules = """
    set desk = "caf%c3%a9" | "%7Eann"
    /\{d: desk} serve
    /old -> /café
    /~ann -> /old
    /latin -> /caf%e9
    /a+b serve
    /a%2bb serve
    /a:b/$5-off/%3Aslug serve
    """

  with_files([], () => {
    expect run_command("check -", input: rules) == printed(
      """
        -:4: unreachable: all that it matches is taken by line 2
          example:  /~ann
                    served by line 2

        -:5: dead end: it redirects to where no rule matches
          family:   /latin
          example:  /latin
                 -> /caf%E9  (line 5)
                    dead end: no rule matches

        7 rules checked: 1 unreachable rule, 1 dead end
        """,
      exit_code: 1,
    )
  })
}

test "trace reads the escapes in its pattern" with scenarios {
  rules = "/\{y: year}/\{slug} -> /news/\{y}/\{slug}\n/news/\{y}/\{slug} serve\n"
  with_files([], () => {
    expect run_command("trace - /%32004/%41%2fb%c2%a0%2541", input: rules) == printed("""
      /2004/A%2Fb%C2%A0%2541
        example:  /2004/A%2Fb%C2%A0%2541
               -> /news/2004/A%2Fb%C2%A0%2541  (line 1)
                  served by line 2
      """)
  })
}
