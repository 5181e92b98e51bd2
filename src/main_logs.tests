// How the command judges a log without --audit, and when it reads one.
import tasks
import server/scenarios { CommandResult, run_command, start_command, write_file }
import ./main { drift, drift_report, refusal, run_with_log, with_tool }

test "a log that agrees exits with 0" with scenarios {
  with_tool(() => {
    agreed = CommandResult { stdout: "{drift_report}the log agrees with every move\n" }
    expect run_with_log(drift, "1/3 0.5\n1 -0.5\n") == agreed
    expect run_with_log(drift, "0.333 0.5\n1 -0.5\n", "--tolerance 1e-3") == agreed

    write_file("scene", drift)
    expect run_command("scene --log log --tolerance 1e-3") == agreed
  })
}

test "--decimals rounds what's printed, and nothing else" with scenarios {
  stdout = """
    start at (0.00, 0.00)
    move 1 by (0.33, 0.50)
      ends at (0.33, 0.50)
    move 2 by (0.67, -1.00)
      t=0.50 at (0.67, 0.00) hits platform 4 facing (0, 1), with (0.33, 0.00) left
      ends at (1.00, 0.00)
    the log agrees with every move

    """

  with_tool(() => {
    expect run_with_log("{drift}platform -9 0 9 0\n", "1/3 0.5\n1 0\n", "--decimals 2")
      == CommandResult { stdout }
  })
}

test "only the first disagreement is flagged, and the run goes on" with scenarios {
  stdout = """
    start at (0, 0)
    move 1 by (1/3, 1/2)
      ends at (1/3, 1/2)
      LOG DISAGREES: its line 2 has (1/3, 0.25), which is off by about (0, -0.25)
    move 2 by (2/3, -1)
      ends at (1, -1/2)
    the log first disagrees at move 1

    """

  with_tool(() => {
    expect run_with_log(drift, "# x y\n1/3 0.25\n9 9\n9 9\n")
      == CommandResult { exit_code: 1, stdout }
  })
}

test "a log that's too short or too long disagrees" with scenarios {
  with_tool(() => {
    short = "  LOG DISAGREES: it has no position for this move\nthe log first disagrees at move 2\n"
    expect run_with_log(drift, "1/3 0.5\n")
      == CommandResult { exit_code: 1, stdout: drift_report + short }
    long = "the log first disagrees at its line 3, which is after the last move\n"
    expect run_with_log(drift, "1/3 0.5\n1 -0.5\n1 -0.5\n")
      == CommandResult { exit_code: 1, stdout: drift_report + long }
  })
}

test "a position at the very edge of the tolerance agrees, and a blank line counts" with scenarios {
  input = "wall 0 0 9 0\nbox 0 0 1 1\nmove 1/3 -1\n"
  stdout = """
    start at (0, 0)
    move 1 by (1/3, -1)
      t=0 at (0, 0) hits wall 1 facing (0, 1), with (1/3, 0) left
      ends at (1/3, 0)
    the log first disagrees at its line 3, which is after the last move

    """

  with_tool(() => {
    expect run_with_log(input, "7/12 -25e-2\n\n1 0\n", "--tolerance 1/4")
      == CommandResult { exit_code: 1, stdout }
  })
}

// What a game logs for one move. The tolerance is 1/2.
type Logged = exact | just_within | x_too_low | x_too_high | y_too_low | y_too_high | not_finite
type Logs = List<Logged> where it.size <= 6
type MoveCount = Int where 0 <= it <= 5

// The box slides along a floor, so it's at (move, 0) after each move.
table log_line(logged: Logged, move: Int) -> Text {
  :exact       | _ => "{move} 0"
  :just_within | _ => "{move}.5 -1/2"
  :x_too_low   | _ => "{move - 1}.499 0"
  :x_too_high  | _ => "{move}.501 0"
  :y_too_low   | _ => "{move} -0.501"
  :y_too_high  | _ => "{move} 0.501"
  :not_finite  | _ => "{move} nan"
}

test "the flag, the last line and the exit code all name the first disagreement" (
  good_count: MoveCount,
  rest: Logs,
  move_count: MoveCount,
) with scenarios {
  logs = List.filled(good_count, Logged.just_within) + rest
  first_bad = logs.find_where(logged => logged is not :exact | :just_within) else logs.size
  input = "wall 0 0 9 0\nbox 0 0 1 1\n" + "move 1 -1\n".repeat(move_count)
  with_tool(() => {
    var log = ""
    for index, logged in logs { log.add("{log_line(logged, index + 1)}\n") }
    result = run_with_log(input, log, "--tolerance 1/2")

    var flagged = List<Int>(), move = 0
    for line in result.stdout.lines() {
      if line.starts_with("move ") { move += 1 }
      if line.contains("LOG DISAGREES") { flagged.push(move) }
    }

    expect move == move_count
    ending = (result.exit_code, result.stdout.lines().last() else "")
    if first_bad < move_count {
      expect flagged == [first_bad + 1]
      expect ending == (1, "the log first disagrees at move {first_bad + 1}")
    } else if logs.size > move_count {
      expect flagged.is_empty()
      expect ending
        == (1, "the log first disagrees at its line {move_count + 1}, which is after the last move")
    } else {
      expect flagged.is_empty()
      expect ending == (0, "the log agrees with every move")
    }
  })
}

test "a bad log or tolerance is refused" with scenarios {
  with_tool(() => {
    expect run_with_log(drift, "1/3 0.5\n1\n") == refusal("log: line 2: expected X Y")
    expect run_with_log(drift, "", "--tolerance wide") == refusal("--tolerance isn't a number")
    expect run_with_log(drift, "", "--tolerance=-1") == refusal("--tolerance is below 0")
    expect run_command("--tolerance 1", input: drift).exit_code == 2
  })
}

test "if both files are at fault, the log is the one that's named" with scenarios {
  with_tool(() => {
    write_file("bad", "1\n")
    for scene_file in ["bad", "missing"] {
      expect run_command("{scene_file} --log bad") == refusal("bad: line 1: expected X Y")
      expect run_command("{scene_file} --log x") == refusal("\"x\": no such file or folder")
    }
  })
}

test "a piped game is judged by the log that it wrote, and not by its last run's" with scenarios {
  stdout = """
    start at (0, 0)
    move 1 by (1, 0)
      ends at (1, 0)
      LOG DISAGREES: its line 1 has (5, 0), which is off by about (4, 0)
    the log first disagrees at move 1

    """

  with_tool(() => {
    write_file("game.log", "1 0\n")
    process = start_command("--log game.log")
    _ = tasks.sleep(1s)
    write_file("game.log", "5 0\n")
    process.type_text("box 0 0 2 2\nmove 1 0\n")
    process.close_input()
    expect process.wait_for_exit(1m) == 1 and process.stdout() == stdout
  })
}

table LogFile | contents: Str {
  right       | "1/3 0.5\n1 -0.5\n"
  wrong       | "1/3 0.5\n9 9\n"
  empty       | ""
  damaged     | "1/3"
}

test "only the log as it is at the scene's end counts, whenever it was written" (
  at_start: LogFile?,
  at_end: LogFile,
  bytes_before_rewrite: u8,
  is_audit: Bool,
) with scenarios {
  command = if is_audit { "--log log --audit" } else { "--log log" }
  cut = Int(bytes_before_rewrite) % (drift.size + 1)
  with_tool(() => {
    if at_start is some(log) { write_file("log", log.contents) }
    process = start_command(command)
    process.type_text(drift[..cut])
    _ = tasks.sleep(1s)
    write_file("log", at_end.contents)
    process.type_text(drift[cut..])
    process.close_input()
    exit_code = process.wait_for_exit(1m)

    at_rest = run_command(command, input: drift)
    expect exit_code == at_rest.exit_code
    expect (process.stdout(), process.stderr()) == (at_rest.stdout, at_rest.stderr)
  })
}
