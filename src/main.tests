// These tests run the real main on a simulated machine.
import server/scenarios { CommandResult, run_command, start_command, write_file }

const drift = "box 0 0 1 1\nmove 1/3 0.5\nmove 2/3 -1\n"

const drift_report = """
  start at (0, 0)
  move 1 by (1/3, 1/2)
    ends at (1/3, 1/2)
  move 2 by (2/3, -1)
    ends at (1, -1/2)

  """

fn with_tool(steps: fn()) {
  scenarios.run(main, autostart: false, files: [("drift", drift)], steps)
}

fn refusal(message: Str) -> CommandResult {
  CommandResult { exit_code: 2, stderr: "slide: {message}\n" }
}

test "a scene comes from a file or from standard input" with scenarios {
  with_tool(() => {
    expect run_command("drift") == CommandResult { stdout: drift_report }
    expect run_command("", input: drift) == CommandResult { stdout: drift_report }
    expect run_command("--help").stdout.contains("usage")
  })
}

test "every contact is printed" with scenarios {
  input = "wall -9 0 2 0\nwall 2 0 9 0\nwall 8 0 8 9\nbox -1 1 2 2\nmove 9 -3\n"
  stdout = """
    start at (-1, 1)
    move 1 by (9, -3)
      t=1/3 at (2, 0) hits wall 2 facing (0, 1), with (6, 0) left
      t=7/9 at (6, 0) hits wall 3 facing (-1, 0), with (0, 0) left
      ends at (6, 0)

    """

  with_tool(() => {
    expect run_command("", input: input) == CommandResult { stdout }
  })
}

test "a contact prints each segment that holds the box, with its kind and facing" with scenarios {
  input = "platform 0 0 9 0\nwall 0 6 12 0\nbox 0 0 2 2\nmove 12 0\n"
  stdout = """
    start at (0, 0)
    move 1 by (12, 0)
      t=1/2 at (6, 0) hits platform 1 facing (0, 1) and wall 2 facing (-1, -2), with (0, 0) left
      ends at (6, 0)

    """

  with_tool(() => {
    expect run_command("", input: input) == CommandResult { stdout }
  })
}

test "bad input is refused before anything is printed" with scenarios {
  with_tool(() => {
    expect run_command("x") == refusal("\"x\": no such file or folder")
    expect run_command("", input: "")
      == refusal("standard input: there's no line box X Y WIDTH HEIGHT")
    write_file("bad", "{drift}move 1\n")
    expect run_command("bad") == refusal("bad: line 4: expected move DX DY")
  })
}

fn check_log(log: Str, flags: Str = "") -> CommandResult {
  write_file("log", log)
  run_command("drift --log log {flags}")
}

test "a log that agrees exits with 0" with scenarios {
  with_tool(() => {
    agreed = CommandResult { stdout: "{drift_report}the log agrees with every move\n" }
    expect check_log("1/3 0.5\n1 -0.5\n") == agreed
    expect check_log("0.333 0.5\n1 -0.5\n", "--tolerance 1e-3") == agreed
  })
}

test "--decimals rounds what's printed, and nothing else" with scenarios {
  stdout = """
    start at (0.00, 0.00)
    move 1 by (0.33, 0.50)
      ends at (0.33, 0.50)
    move 2 by (0.67, -1.00)
      t=0.50 at (0.67, 0.00) hits platform 4 facing (0, 1), with (0.33, 0.00) left
      ends at (1.00, 0.00)
    the log agrees with every move

    """

  with_tool(() => {
    write_file("drift", "{drift}platform -9 0 9 0\n")
    expect check_log("1/3 0.5\n1 0\n", "--decimals 2") == CommandResult { stdout }
  })
}

test "only the first disagreement is flagged, and the run goes on" with scenarios {
  stdout = """
    start at (0, 0)
    move 1 by (1/3, 1/2)
      ends at (1/3, 1/2)
      LOG DISAGREES: its line 2 has (1/3, 0.25), which is off by about (0, -0.25)
    move 2 by (2/3, -1)
      ends at (1, -1/2)
    the log first disagrees at move 1

    """

  with_tool(() => {
    expect check_log("# x y\n1/3 0.25\n9 9\n9 9\n") == CommandResult { exit_code: 1, stdout }
  })
}

test "a log that's too short or too long disagrees" with scenarios {
  with_tool(() => {
    short = "  LOG DISAGREES: it has no position for this move\nthe log first disagrees at move 2\n"
    expect check_log("1/3 0.5\n") == CommandResult { exit_code: 1, stdout: drift_report + short }
    long = "the log first disagrees at its line 3, which is after the last move\n"
    expect check_log("1/3 0.5\n1 -0.5\n1 -0.5\n")
      == CommandResult { exit_code: 1, stdout: drift_report + long }
  })
}

// What a game logs for one move. The tolerance is 1/2.
type Logged = exact | just_within | x_too_low | x_too_high | y_too_low | y_too_high | not_finite
type Logs = List<Logged> where it.size <= 6
type MoveCount = Int where 0 <= it <= 5

// The box slides along a floor, so it's at (move, 0) after each move.
table log_line(logged: Logged, move: Int) -> Text {
  :exact       | _ => "{move} 0"
  :just_within | _ => "{move}.5 -1/2"
  :x_too_low   | _ => "{move - 1}.499 0"
  :x_too_high  | _ => "{move}.501 0"
  :y_too_low   | _ => "{move} -0.501"
  :y_too_high  | _ => "{move} 0.501"
  :not_finite  | _ => "{move} nan"
}

test "the flag, the last line and the exit code all name the first disagreement" (
  good_count: MoveCount,
  rest: Logs,
  move_count: MoveCount,
) with scenarios {
  logs = List.filled(good_count, Logged.just_within) + rest
  first_bad = logs.find_where(logged => logged is not :exact | :just_within) else logs.size
  with_tool(() => {
    write_file("drift", "wall 0 0 9 0\nbox 0 0 1 1\n" + "move 1 -1\n".repeat(move_count))
    var log = ""
    for index, logged in logs { log.add("{log_line(logged, index + 1)}\n") }
    result = check_log(log, "--tolerance 1/2")

    var flagged = List<Int>(), move = 0
    for line in result.stdout.lines() {
      if line.starts_with("move ") { move += 1 }
      if line.contains("LOG DISAGREES") { flagged.push(move) }
    }

    expect move == move_count
    ending = (result.exit_code, result.stdout.lines().last() else "")
    if first_bad < move_count {
      expect flagged == [first_bad + 1]
      expect ending == (1, "the log first disagrees at move {first_bad + 1}")
    } else if logs.size > move_count {
      expect flagged.is_empty()
      expect ending
        == (1, "the log first disagrees at its line {move_count + 1}, which is after the last move")
    } else {
      expect flagged.is_empty()
      expect ending == (0, "the log agrees with every move")
    }
  })
}

test "a bad log or tolerance is refused" with scenarios {
  with_tool(() => {
    expect check_log("1/3 0.5\n1\n") == refusal("log: line 2: expected X Y")
    expect check_log("", "--tolerance wide") == refusal("--tolerance isn't a number")
    expect check_log("", "--tolerance=-1") == refusal("--tolerance is below 0")
    expect run_command("drift --tolerance 1").exit_code == 2
  })
}

// Changes one byte of a scene and its log, or cuts them off there.
test "damaged input is played or refused, and never crashes the tool" (position: u16, new_byte: u8?)
    with scenarios {
  var input =
    copy "wall -9 0 9 1\nplatform 0 3 4 5 # x\nbox 1/2 6 1 1.5\nmove 2 -9e0\n|3 2.5\n".bytes
  index = Int(position) % input.size
  if new_byte is some(byte) { input[index] = byte } else { input.truncate(index) }
  (scene_bytes, log_bytes) = input.cut('|')
  with_tool(() => {
    write_file("scene", scene_bytes)
    write_file("log", log_bytes else "".bytes)
    result = run_command("scene --log log")
    if result.exit_code == 2 {
      expect result.stdout == "" and result.stderr.starts_with("slide: ")
    } else {
      expect result.stderr == ""
      expect result.exit_code == if result.stdout.contains("first disagrees") { 1 } else { 0 }
    }
  })
}

test "a reader that goes away ends the tool with 141" with scenarios {
  with_tool(() => {
    process = start_command("drift")
    process.close_output()
    expect process.wait_for_exit(1m) == 141
  })
}
