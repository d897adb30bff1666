// How the process itself behaves. The tests of each command, and of bad input, are in commands/.
import server/scenarios { start_command }
import ./commands/harness { newspaper, with_files }

test "a reader that goes away ends the tool with 141" with scenarios {
  with_files([("rules", newspaper)], () => {
    process = start_command("trace rules /")
    process.close_output()
    expect process.wait_for_exit(1m) == 141
  })
}
