// These tests run the real main on a simulated machine.
import server/scenarios { CommandResult, run_command, start_command, write_file }

const drift = "box 0 0 1 1\nmove 1/3 0.5\nmove 2/3 -1\n"

const drift_report = """
  start at (0, 0)
  move 1 by (1/3, 1/2)
    ends at (1/3, 1/2)
  move 2 by (2/3, -1)
    ends at (1, -1/2)

  """

fn with_tool(steps: fn()) {
  scenarios.run(main, autostart: false, files: [("drift", drift)], steps)
}

fn refusal(message: Str) -> CommandResult {
  CommandResult { exit_code: 2, stderr: "slide: {message}\n" }
}

test "a scene comes from a file or from standard input" with scenarios {
  with_tool(() => {
    expect run_command("drift") == CommandResult { stdout: drift_report }
    expect run_command("", input: drift) == CommandResult { stdout: drift_report }
    expect run_command("--help").stdout.contains("usage")
  })
}

test "every contact is printed" with scenarios {
  input = "wall -9 0 2 0\nwall 2 0 9 0\nwall 8 0 8 9\nbox -1 1 2 2\nmove 9 -3\n"
  stdout = """
    start at (-1, 1)
    move 1 by (9, -3)
      t=1/3 at (2, 0) hits wall 2 facing (0, 1), with (6, 0) left
      t=7/9 at (6, 0) hits wall 3 facing (-1, 0), with (0, 0) left
      ends at (6, 0)

    """

  with_tool(() => {
    expect run_command("", input: input) == CommandResult { stdout }
  })
}

test "bad input is refused before anything is printed" with scenarios {
  with_tool(() => {
    expect run_command("x") == refusal("\"x\": no such file or folder")
    expect run_command("", input: "")
      == refusal("standard input: there's no line box X Y WIDTH HEIGHT")
    write_file("bad", "{drift}move 1\n")
    expect run_command("bad") == refusal("bad: line 4: expected move DX DY")
  })
}

fn check_log(log: Str, flags: Str = "") -> CommandResult {
  write_file("log", log)
  run_command("drift --log log {flags}")
}

test "a log that agrees exits with 0" with scenarios {
  with_tool(() => {
    agreed = CommandResult { stdout: "{drift_report}the log agrees with every move\n" }
    expect check_log("1/3 0.5\n1 -0.5\n") == agreed
    expect check_log("0.333 0.5\n1 -0.5\n", "--tolerance 1e-3") == agreed
  })
}

test "--decimals rounds what's printed, and nothing else" with scenarios {
  stdout = """
    start at (0.00, 0.00)
    move 1 by (0.33, 0.50)
      ends at (0.33, 0.50)
    move 2 by (0.67, -1.00)
      t=0.50 at (0.67, 0.00) hits platform 4 facing (0, 1), with (0.33, 0.00) left
      ends at (1.00, 0.00)
    the log agrees with every move

    """

  with_tool(() => {
    write_file("drift", "{drift}platform -9 0 9 0\n")
    expect check_log("1/3 0.5\n1 0\n", "--decimals 2") == CommandResult { stdout }
  })
}

test "only the first disagreement is flagged, and the run goes on" with scenarios {
  stdout = """
    start at (0, 0)
    move 1 by (1/3, 1/2)
      ends at (1/3, 1/2)
      LOG DISAGREES: its line 2 has (1/3, 0.25), which is off by about (0, -0.25)
    move 2 by (2/3, -1)
      ends at (1, -1/2)
    the log first disagrees at move 1

    """

  with_tool(() => {
    expect check_log("# x y\n1/3 0.25\n9 9\n9 9\n") == CommandResult { exit_code: 1, stdout }
  })
}

test "a log that's too short or too long disagrees" with scenarios {
  with_tool(() => {
    short = "  LOG DISAGREES: it has no position for this move\nthe log first disagrees at move 2\n"
    expect check_log("1/3 0.5\n") == CommandResult { exit_code: 1, stdout: drift_report + short }
    long = "the log first disagrees at its line 3, which is after the last move\n"
    expect check_log("1/3 0.5\n1 -0.5\n1 -0.5\n")
      == CommandResult { exit_code: 1, stdout: drift_report + long }
  })
}

test "a bad log or tolerance is refused" with scenarios {
  with_tool(() => {
    expect check_log("1/3 0.5\n1\n") == refusal("log: line 2: expected X Y")
    expect check_log("", "--tolerance wide") == refusal("--tolerance isn't a number")
    expect check_log("", "--tolerance=-1") == refusal("--tolerance is below 0")
    expect run_command("drift --tolerance 1").exit_code == 2
  })
}

// Changes one byte of a scene and its log, or cuts them off there.
test "damaged input is played or refused, and never crashes the tool" (position: u16, new_byte: u8?)
    with scenarios {
  var input =
    copy "wall -9 0 9 1\nplatform 0 3 4 5 # x\nbox 1/2 6 1 1.5\nmove 2 -9e0\n|3 2.5\n".bytes
  index = Int(position) % input.size
  if new_byte is some(byte) { input[index] = byte } else { input.truncate(index) }
  (scene_bytes, log_bytes) = input.cut('|')
  with_tool(() => {
    write_file("scene", scene_bytes)
    write_file("log", log_bytes else "".bytes)
    result = run_command("scene --log log")
    if result.exit_code == 2 {
      expect result.stdout == "" and result.stderr.starts_with("slide: ")
    } else {
      expect result.stderr == ""
      expect result.exit_code == if result.stdout.contains("first disagrees") { 1 } else { 0 }
    }
  })
}

test "a reader that goes away ends the tool with 141" with scenarios {
  with_tool(() => {
    process = start_command("drift")
    process.close_output()
    expect process.wait_for_exit(1m) == 141
  })
}
