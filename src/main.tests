// These tests run the real main on a simulated machine.
import server/scenarios { CommandResult, run_command, start_command, write_file }

const drift = "box 0 0 1 1\nmove 1/3 0.5\nmove 2/3 -1\n"

const drift_report = """
  start at (0, 0)
  move 1 by (1/3, 1/2)
    ends at (1/3, 1/2)
  move 2 by (2/3, -1)
    ends at (1, -1/2)

  """

fn with_tool(steps: fn()) {
  scenarios.run(main, autostart: false, files: [("drift", drift)], steps)
}

fn refusal(message: Str) -> CommandResult {
  CommandResult { exit_code: 2, stderr: "slide: {message}\n" }
}

test "a scene comes from a file or from standard input" with scenarios {
  with_tool(() => {
    expect run_command("drift") == CommandResult { stdout: drift_report }
    expect run_command("", input: drift) == CommandResult { stdout: drift_report }
    expect run_command("--help").stdout.contains("usage")
  })
}

test "every contact is printed" with scenarios {
  input = "wall -9 0 2 0\nwall 2 0 9 0\nwall 8 0 8 9\nbox -1 1 2 2\nmove 9 -3\n"
  stdout = """
    start at (-1, 1)
    move 1 by (9, -3)
      t=1/3 at (2, 0) hits wall 2 facing (0, 1), with (6, 0) left
      t=7/9 at (6, 0) hits wall 3 facing (-1, 0), with (0, 0) left
      ends at (6, 0)

    """

  with_tool(() => {
    expect run_command("", input: input) == CommandResult { stdout }
  })
}

test "bad input is refused before anything is printed" with scenarios {
  with_tool(() => {
    expect run_command("x") == refusal("\"x\": no such file or folder")
    expect run_command("", input: "")
      == refusal("standard input: there's no line box X Y WIDTH HEIGHT")
    write_file("bad", "{drift}move 1\n")
    expect run_command("bad") == refusal("bad: line 4: expected move DX DY")
  })
}

test "a reader that goes away ends the tool with 141" with scenarios {
  with_tool(() => {
    process = start_command("drift")
    process.close_output()
    expect process.wait_for_exit(1m) == 141
  })
}
