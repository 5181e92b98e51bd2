// These tests run the real main on a simulated machine.
import tasks
import server/scenarios { CommandResult, run_command, start_command, write_file }

const drift = "box 0 0 1 1\nmove 1/3 0.5\nmove 2/3 -1\n"

const drift_report = """
  start at (0, 0)
  move 1 by (1/3, 1/2)
    ends at (1/3, 1/2)
  move 2 by (2/3, -1)
    ends at (1, -1/2)

  """

fn with_tool(steps: fn()) { scenarios.run(main, autostart: false, steps) }

// Gives the tool a scene as its input, and a log in the file `log`.
fn run_with_log(input: Str, log: Str, flags: Str = "") -> CommandResult {
  write_file("log", log)
  run_command("--log log {flags}", input: input)
}

fn refusal(message: Str) -> CommandResult {
  CommandResult { exit_code: 2, stderr: "slide: {message}\n" }
}

test "a scene comes from a file or from standard input" with scenarios {
  with_tool(() => {
    write_file("scene", drift)
    expect run_command("scene") == CommandResult { stdout: drift_report }
    expect run_command("", input: drift) == CommandResult { stdout: drift_report }
    expect run_command("--help").stdout.contains("usage")
  })
}

test "every contact is printed" with scenarios {
  input = "wall -9 0 2 0\nwall 2 0 9 0\nwall 8 0 8 9\nbox -1 1 2 2\nmove 9 -3\n"
  stdout = """
    start at (-1, 1)
    move 1 by (9, -3)
      t=1/3 at (2, 0) hits wall 2 facing (0, 1), with (6, 0) left
      t=7/9 at (6, 0) hits wall 3 facing (-1, 0), with (0, 0) left
      ends at (6, 0)

    """

  with_tool(() => {
    expect run_command("", input: input) == CommandResult { stdout }
  })
}

test "a contact prints each segment that holds the box, with its kind and facing" with scenarios {
  input = "platform 0 0 9 0\nwall 0 6 12 0\nbox 0 0 2 2\nmove 12 0\n"
  stdout = """
    start at (0, 0)
    move 1 by (12, 0)
      t=1/2 at (6, 0) hits platform 1 facing (0, 1) and wall 2 facing (-1, -2), with (0, 0) left
      ends at (6, 0)

    """

  with_tool(() => {
    expect run_command("", input: input) == CommandResult { stdout }
  })
}

test "a box lands where a wall meets a platform, and slides on into a wedge" with scenarios {
  input = "wall 0 0 4 0\nplatform 4 0 30 0\nwall 8 6 20 0\nbox 0 1 2 2\nmove 18 -6\n"
  stdout = """
    start at (0, 1)
    move 1 by (18, -6)
      t=1/6 at (3, 0) hits wall 1 facing (0, 1) and platform 2 facing (0, 1), with (15, 0) left
      t=7/9 at (14, 0) hits platform 2 facing (0, 1) and wall 3 facing (-1, -2), with (0, 0) left
      ends at (14, 0)

    """

  with_tool(() => {
    expect run_command("", input: input) == CommandResult { stdout }
  })
}

test "a box lands corner to corner on a ledge, and meets a wall as its move ends" with scenarios {
  input = "wall 4 0 12 0\nwall 4 0 4 -9\nwall 9 0 9 9\nbox 0 2 2 2\nmove 4 -4\nmove 3 0\n"
  stdout = """
    start at (0, 2)
    move 1 by (4, -4)
      t=1/2 at (2, 0) hits wall 1 facing (0, 1), with (2, 0) left
      ends at (4, 0)
    move 2 by (3, 0)
      t=1 at (7, 0) hits wall 3 facing (-1, 0), with (0, 0) left
      ends at (7, 0)

    """

  with_tool(() => {
    expect run_command("", input: input) == CommandResult { stdout }
  })
}

test "a ramp's top holds a box that jumped through it, and a steep tip stops it" with scenarios {
  input = "platform 0 0 8 4\nplatform 14 5 16 15\nbox 7 -6 2 2\nmove 0 12\nmove 0 -8\nmove 10 0\n"
  stdout = """
    start at (7, -6)
    move 1 by (0, 12)
      ends at (7, 6)
    move 2 by (0, -8)
      t=1/4 at (7, 4) hits platform 1 facing (0, 1), with (0, 0) left
      ends at (7, 4)
    move 3 by (10, 0)
      t=1/2 at (12, 4) hits platform 2 facing (-1, 0), with (0, 0) left
      ends at (12, 4)

    """

  with_tool(() => {
    expect run_command("", input: input) == CommandResult { stdout }
  })
}

test "a box slides down the longest wall that there can be, at any speed" with scenarios {
  input = """
    wall -9223372036854775808 -9223372036854775808 9223372036854775807 9223372036854775807
    wall -20 -99 -20 99
    box 0 3 1 1
    move 0 -1e30

    """

  stdout = """
    start at (0, 3)
    move 1 by (0, -1000000000000000000000000000000)
      t=1/500000000000000000000000000000 at (0, 1) hits wall 1 facing (-1, 1), with (-499999999999999999999999999999, -499999999999999999999999999999) left
      t=21/500000000000000000000000000000 at (-20, -19) hits wall 1 facing (-1, 1) and wall 2 facing (1, 0), with (0, 0) left
      ends at (-20, -19)

    """

  with_tool(() => {
    expect run_command("", input: input) == CommandResult { stdout }
  })
}

test "bad input is refused before anything is printed" with scenarios {
  with_tool(() => {
    expect run_command("x") == refusal("\"x\": no such file or folder")
    expect run_command("", input: "")
      == refusal("standard input: there's no line box X Y WIDTH HEIGHT")
    write_file("bad", "{drift}move 1\n")
    expect run_command("bad") == refusal("bad: line 4: expected move DX DY")
  })
}

test "of the walls that the box starts across, the one on the lowest line is named" with scenarios {
  input = "platform 0 1 9 1\nwall 0 0 9 0\nbox 0 0 2 2\nwall 1 -9 1 9\nwall -9 1 9 1\nmove 1 0\n"
  with_tool(() => {
    expect run_command("", input: input)
      == refusal("standard input: line 4: the box starts with this wall inside it")
  })
}

test "a log that agrees exits with 0" with scenarios {
  with_tool(() => {
    agreed = CommandResult { stdout: "{drift_report}the log agrees with every move\n" }
    expect run_with_log(drift, "1/3 0.5\n1 -0.5\n") == agreed
    expect run_with_log(drift, "0.333 0.5\n1 -0.5\n", "--tolerance 1e-3") == agreed

    write_file("scene", drift)
    expect run_command("scene --log log --tolerance 1e-3") == agreed
  })
}

test "--decimals rounds what's printed, and nothing else" with scenarios {
  stdout = """
    start at (0.00, 0.00)
    move 1 by (0.33, 0.50)
      ends at (0.33, 0.50)
    move 2 by (0.67, -1.00)
      t=0.50 at (0.67, 0.00) hits platform 4 facing (0, 1), with (0.33, 0.00) left
      ends at (1.00, 0.00)
    the log agrees with every move

    """

  with_tool(() => {
    expect run_with_log("{drift}platform -9 0 9 0\n", "1/3 0.5\n1 0\n", "--decimals 2")
      == CommandResult { stdout }
  })
}

test "only the first disagreement is flagged, and the run goes on" with scenarios {
  stdout = """
    start at (0, 0)
    move 1 by (1/3, 1/2)
      ends at (1/3, 1/2)
      LOG DISAGREES: its line 2 has (1/3, 0.25), which is off by about (0, -0.25)
    move 2 by (2/3, -1)
      ends at (1, -1/2)
    the log first disagrees at move 1

    """

  with_tool(() => {
    expect run_with_log(drift, "# x y\n1/3 0.25\n9 9\n9 9\n")
      == CommandResult { exit_code: 1, stdout }
  })
}

test "a log that's too short or too long disagrees" with scenarios {
  with_tool(() => {
    short = "  LOG DISAGREES: it has no position for this move\nthe log first disagrees at move 2\n"
    expect run_with_log(drift, "1/3 0.5\n")
      == CommandResult { exit_code: 1, stdout: drift_report + short }
    long = "the log first disagrees at its line 3, which is after the last move\n"
    expect run_with_log(drift, "1/3 0.5\n1 -0.5\n1 -0.5\n")
      == CommandResult { exit_code: 1, stdout: drift_report + long }
  })
}

test "a position at the very edge of the tolerance agrees, and a blank line counts" with scenarios {
  input = "wall 0 0 9 0\nbox 0 0 1 1\nmove 1/3 -1\n"
  stdout = """
    start at (0, 0)
    move 1 by (1/3, -1)
      t=0 at (0, 0) hits wall 1 facing (0, 1), with (1/3, 0) left
      ends at (1/3, 0)
    the log first disagrees at its line 3, which is after the last move

    """

  with_tool(() => {
    expect run_with_log(input, "7/12 -25e-2\n\n1 0\n", "--tolerance 1/4")
      == CommandResult { exit_code: 1, stdout }
  })
}

// What a game logs for one move. The tolerance is 1/2.
type Logged = exact | just_within | x_too_low | x_too_high | y_too_low | y_too_high | not_finite
type Logs = List<Logged> where it.size <= 6
type MoveCount = Int where 0 <= it <= 5

// The box slides along a floor, so it's at (move, 0) after each move.
table log_line(logged: Logged, move: Int) -> Text {
  :exact       | _ => "{move} 0"
  :just_within | _ => "{move}.5 -1/2"
  :x_too_low   | _ => "{move - 1}.499 0"
  :x_too_high  | _ => "{move}.501 0"
  :y_too_low   | _ => "{move} -0.501"
  :y_too_high  | _ => "{move} 0.501"
  :not_finite  | _ => "{move} nan"
}

test "the flag, the last line and the exit code all name the first disagreement" (
  good_count: MoveCount,
  rest: Logs,
  move_count: MoveCount,
) with scenarios {
  logs = List.filled(good_count, Logged.just_within) + rest
  first_bad = logs.find_where(logged => logged is not :exact | :just_within) else logs.size
  input = "wall 0 0 9 0\nbox 0 0 1 1\n" + "move 1 -1\n".repeat(move_count)
  with_tool(() => {
    var log = ""
    for index, logged in logs { log.add("{log_line(logged, index + 1)}\n") }
    result = run_with_log(input, log, "--tolerance 1/2")

    var flagged = List<Int>(), move = 0
    for line in result.stdout.lines() {
      if line.starts_with("move ") { move += 1 }
      if line.contains("LOG DISAGREES") { flagged.push(move) }
    }

    expect move == move_count
    ending = (result.exit_code, result.stdout.lines().last() else "")
    if first_bad < move_count {
      expect flagged == [first_bad + 1]
      expect ending == (1, "the log first disagrees at move {first_bad + 1}")
    } else if logs.size > move_count {
      expect flagged.is_empty()
      expect ending
        == (1, "the log first disagrees at its line {move_count + 1}, which is after the last move")
    } else {
      expect flagged.is_empty()
      expect ending == (0, "the log agrees with every move")
    }
  })
}

test "a bad log or tolerance is refused" with scenarios {
  with_tool(() => {
    expect run_with_log(drift, "1/3 0.5\n1\n") == refusal("log: line 2: expected X Y")
    expect run_with_log(drift, "", "--tolerance wide") == refusal("--tolerance isn't a number")
    expect run_with_log(drift, "", "--tolerance=-1") == refusal("--tolerance is below 0")
    expect run_command("--tolerance 1", input: drift).exit_code == 2
  })
}

// Changes one byte of a text, or cuts it off there.
data Damage { position: u16, new_byte: u8? }

fn Damage.done_to(self, text: Str) -> List<u8> {
  var bytes = copy text.bytes
  index = Int(@position) % bytes.size
  if @new_byte is some(byte) { bytes[index] = byte } else { bytes.truncate(index) }
  bytes
}

// Expects a refusal with no report, for which it returns none, or else a report with no error.
fn run_unless_refused(scene_bytes: [u8], log: [u8], flags: Str = "") -> CommandResult? {
  write_file("scene", scene_bytes)
  write_file("log", log)
  result = run_command("scene --log log {flags}")
  if result.exit_code == 2 {
    expect result.stdout == "" and result.stderr.starts_with("slide: ")
    return none
  }

  expect result.stderr == ""
  result
}

test "damaged input is played or refused, and never crashes the tool" (damage: Damage)
    with scenarios {
  both =
    damage.done_to("wall -9 0 9 1\nplatform 0 3 4 5 # x\nbox 1/2 6 1 1.5\nmove 2 -9e0\n|3 2.5\n")
  (scene_bytes, log) = both.cut('|')
  with_tool(() => {
    result = run_unless_refused(scene_bytes, log else "".bytes) else return
    expect result.exit_code == if result.stdout.contains("first disagrees") { 1 } else { 0 }
  })
}

test "a damaged log is audited or refused, and never crashes the tool" (damage: Damage)
    with scenarios {
  input = "wall -9 0 9 1\nplatform 0 3 4 5\nbox 1/2 6 1 1.5\n" + "move 2 -9\n".repeat(4)
  log = damage.done_to("1e19 -9e99\n1.5 0.55\n-1 0.4\n3 4.45\n")
  with_tool(() => {
    result = run_unless_refused(input, log, "--audit --tolerance 0.1") else return
    expect result.exit_code == 1 and result.stdout.ends_with(" unchecked\n")
  })
}

test "a reader that goes away ends the tool with 141" with scenarios {
  with_tool(() => {
    write_file("scene", drift)
    process = start_command("scene")
    process.close_output()
    expect process.wait_for_exit(1m) == 141
  })
}

test "audit: rounding doesn't pile up, or sink the box into a platform" with scenarios {
  input = "platform 0 0 40 0\nbox 0 0 2 2\nmove 3 -1\nmove 3 -1\nmove 3 -1\nmove 3 -1\n"
  log = "3.008 -0.001\n6.016 -0.001\n9.026 0\n12.03 -0.01\n"
  stdout = "4 good, 0 bad, 0 unchecked\n"
  with_tool(() => {
    expect run_with_log(input, log, "--audit --tolerance 0.01") == CommandResult { stdout }
  })
}

test "audit: each bad move is listed, and so is an extra position" with scenarios {
  input = """
    wall 0 0 8 0
    wall 8 0 30 0
    platform 8 6 20 6
    box 0 1 2 2
    move 9 -3
    move 4 -1
    move 0 9
    move 0 -6
    move 1 -4

    """

  log = "# frame by frame\n6 0\n10 0\n10 9\n10 3\n11 0\n11 0\n"
  stdout = """
    move 1 by (9, -3) from (0, 1)
      t=1/3 at (3, 0) hits wall 1 facing (0, 1), with (6, 0) left
      ends at (9, 0)
      LOG DISAGREES (stopped short): its line 2 has (6, 0), which is off by about (-3, 0)
    move 4 by (0, -6) from (10, 9)
      t=1/2 at (10, 6) hits platform 3 facing (0, 1), with (0, 0) left
      ends at (10, 6)
      LOG DISAGREES (past platform 3): its line 5 has (10, 3), which is off by about (0, -3)
    the log goes on at its line 7
    3 good, 2 bad, 0 unchecked

    """

  with_tool(() => {
    expect run_with_log(input, log, "--audit") == CommandResult { exit_code: 1, stdout }
  })
}

test "audit: a game that creeps into a wall is caught, and isn't replayed from inside it"
    with scenarios {
  input = """
    wall 10 -5 10 5
    box 0 0 2 2
    move 9 0
    move 1 0
    move 1 0
    move -3 0
    move -3 0

    """

  log = "8.06 0\n8.12 0\n8.18 0\n5.18 0\n2.18 0\n"
  stdout = """
    move 2 by (1, 0) from (8, 0)
      t=0 at (8, 0) hits wall 1 facing (-1, 0), with (0, 0) left
      ends at (8, 0)
      LOG DISAGREES (inside wall 1): its line 2 has (8.12, 0), which is off by about (0.12, 0)
    2 good, 1 bad, 2 unchecked

    """

  with_tool(() => {
    expect run_with_log(input, log, "--audit --tolerance 0.1")
      == CommandResult { exit_code: 1, stdout }
  })
}

test "audit: a replay goes on from the far side of a wall that the game went through"
    with scenarios {
  input = "wall 10 -5 10 5\nbox 0 0 2 2\nmove 20 0\nmove -30 3\nmove 2 0\n"
  log = "20 0\n10 3\n12 4\n"
  stdout = """
    move 1 by (20, 0) from (0, 0)
      t=2/5 at (8, 0) hits wall 1 facing (-1, 0), with (0, 0) left
      ends at (8, 0)
      LOG DISAGREES (past wall 1): its line 1 has (20, 0), which is off by about (12, 0)
    move 3 by (2, 0) from (10, 3)
      ends at (12, 3)
      LOG DISAGREES (off course): its line 3 has (12, 4), which is off by about (0, 1)
    1 good, 2 bad, 0 unchecked

    """

  with_tool(() => {
    expect run_with_log(input, log, "--audit") == CommandResult { exit_code: 1, stdout }
  })
}

test "audit: a replay after a bad move starts on the slope, and not in it" with scenarios {
  input = "platform 0 0 20 10\nbox 2 2 2 2\nmove 5 0\nmove 5 0\nmove 5 0\n"
  log = "4 2.95\n3.98 2.99\n7.98 4.99\n"
  stdout = """
    move 1 by (5, 0) from (2, 2)
      t=0 at (2, 2) hits platform 1 facing (-1, 2), with (4, 2) left
      ends at (6, 4)
      LOG DISAGREES (stopped short): its line 1 has (4, 2.95), which is off by about (-2, -1.05)
    move 2 by (5, 0) from (199/50, 299/100)
      t=0 at (199/50, 299/100) hits platform 1 facing (-1, 2), with (4, 2) left
      ends at (399/50, 499/100)
      LOG DISAGREES (stopped short): its line 2 has (3.98, 2.99), which is off by about (-4, -2)
    1 good, 2 bad, 0 unchecked

    """

  with_tool(() => {
    expect run_with_log(input, log, "--audit --tolerance 0.1")
      == CommandResult { exit_code: 1, stdout }
  })
}

test "audit: a replay starts across a platform if there's no room beside it" with scenarios {
  input = """
    platform 0 4 10 4
    platform 0 5 10 5
    wall 20 0 30 0
    box 2 0 2 2
    move 5 3
    move 0 -4
    move 0 0
    move 1 0

    """

  log = "2 3.5\n2 -0.5\n24 -1\n24 9\n"
  stdout = """
    move 1 by (5, 3) from (2, 0)
      ends at (7, 3)
      LOG DISAGREES (off course): its line 1 has (2, 3.5), which is off by about (-5, 0.5)
    move 3 by (0, 0) from (2, -1/2)
      ends at (2, -1/2)
      LOG DISAGREES (off course): its line 3 has (24, -1), which is off by about (22, -0.5)
    move 4 by (1, 0) from (24, 0)
      ends at (25, 0)
      LOG DISAGREES (off course): its line 4 has (24, 9), which is off by about (-1, 9)
    1 good, 3 bad, 0 unchecked

    """

  with_tool(() => {
    expect run_with_log(input, log, "--audit --tolerance 1")
      == CommandResult { exit_code: 1, stdout }
  })
}

test "audit: the move after a missing position is unchecked, and --decimals rounds the report"
    with scenarios {
  input = "wall 0 0 20 0\nbox 0 1 2 2\nmove 1 -3\nmove 1 0\nmove 1 0\nmove 1 0\nmove 1 0\n"
  log = "nan 0\n2 0\n3 0\n"
  stdout = """
    move 1 by (1.00, -3.00) from (0.00, 1.00)
      t=0.33 at (0.33, 0.00) hits wall 1 facing (0, 1), with (0.67, 0.00) left
      ends at (1.00, 0.00)
      LOG DISAGREES (no position): its line 1 has (nan, 0)
    move 4 by (1.00, 0.00) from (3.00, 0.00)
      ends at (4.00, 0.00)
      LOG DISAGREES (no position): it has no position for this move
    1 good, 2 bad, 2 unchecked

    """

  with_tool(() => {
    expect run_with_log(input, log, "--audit --decimals 2")
      == CommandResult { exit_code: 1, stdout }
  })
}

test "audit: an unchecked move restarts the box clear of the walls that it's across"
    with scenarios {
  input = "wall -9 0 9 0\nwall 0 -9 0 9\nbox 3 3 2 2\nmove 1 0\nmove 1 0\nmove -3 -1\n"
  log = "-1.#IND 3 # lost\n-1 -1\n-5 -4\n"
  stdout = """
    move 1 by (1, 0) from (3, 3)
      ends at (4, 3)
      LOG DISAGREES (no position): its line 1 has (-1.#IND, 3)
    move 3 by (-3, -1) from (-2, 0)
      t=0 at (-2, 0) hits wall 1 facing (0, 1), with (-3, 0) left
      ends at (-5, 0)
      LOG DISAGREES (past wall 1): its line 3 has (-5, -4), which is off by about (0, -4)
    0 good, 2 bad, 1 unchecked

    """

  with_tool(() => {
    expect run_with_log(input, log, "--audit --tolerance 1")
      == CommandResult { exit_code: 1, stdout }
  })
}

test "audit: an extra position is enough to exit with 1, even with no moves" with scenarios {
  with_tool(() => {
    counts = "0 good, 0 bad, 0 unchecked\n"
    expect run_with_log("box 0 0 1 1", "", "--audit") == CommandResult { stdout: counts }
    expect run_with_log("box 0 0 1 1", "\nnan 0\n1 1\n", "--audit")
      == CommandResult { exit_code: 1, stdout: "the log goes on at its line 2\n{counts}" }
  })
}

test "audit: it needs a log, and refuses what a plain run does" with scenarios {
  with_tool(() => {
    result = run_command("--audit", input: "box 0 0 1 1\nmove 1 0\n")
    expect result.exit_code == 2 and result.stdout == ""
    expect result.stderr.contains("--audit needs --log")
    expect run_with_log(drift, "9 9\n1\n", "--audit") == refusal("log: line 2: expected X Y")
    expect run_with_log(drift, "", "--audit --tolerance=-1") == refusal("--tolerance is below 0")
    expect run_with_log("wall 0 1 2 1\nbox 0 0 2 2", "", "--audit")
      == refusal("standard input: line 1: the box starts with this wall inside it")
  })
}

const tunnel = """
  wall 0 0 30 0
  wall 8 3 14 3
  box 0 0 2 4
  move 9 0
  resize 2 2
  move 10 -1
  resize 2 4
  move -5 0

  """

const tunnel_report = """
  start at (0, 0)
  move 1 by (9, 0)
    t=2/3 at (6, 0) hits wall 2 facing (-1, 0), with (0, 0) left
    ends at (6, 0)
  resize to (2, 2) at (6, 0)
  move 2 by (10, -1)
    t=0 at (6, 0) hits wall 1 facing (0, 1), with (10, 0) left
    ends at (16, 0)
  resize to (2, 4) at (16, 0)
  move 3 by (-5, 0)
    t=2/5 at (14, 0) hits wall 2 facing (1, 0), with (0, 0) left
    ends at (14, 0)

  """

test "resize: the box crouches through a tunnel, and stands on the far side" with scenarios {
  with_tool(() => {
    expect run_command("", input: tunnel) == CommandResult { stdout: tunnel_report }
  })
}

test "resize: the corner stays put, so a narrower box can fall off a ledge" with scenarios {
  input =
    "platform 4 0 10 0\nwall -10 -6 20 -6\nbox 2 0 3 3\nmove 0 -1\nresize 3/2 2.5\nmove 0 -8\n"
  stdout = """
    start at (2, 0)
    move 1 by (0, -1)
      t=0 at (2, 0) hits platform 1 facing (0, 1), with (0, 0) left
      ends at (2, 0)
    resize to (3/2, 5/2) at (2, 0)
    move 2 by (0, -8)
      t=3/4 at (2, -6) hits wall 2 facing (0, 1), with (0, 0) left
      ends at (2, -6)

    """

  with_tool(() => {
    expect run_command("", input: input) == CommandResult { stdout }
  })
}

test "resize: each prints in its turn, wherever the box is, and --decimals rounds it"
    with scenarios {
  input = "resize 1 1\nresize 4/3 2\nwall 5 -9 5 9\nbox 0 0 3 3\nmove 6 0\nresize 1/3 1/8\n"
  stdout = """
    start at (0.00, 0.00)
    resize to (1.00, 1.00) at (0.00, 0.00)
    resize to (1.33, 2.00) at (0.00, 0.00)
    move 1 by (6.00, 0.00)
      t=0.61 at (3.67, 0.00) hits wall 3 facing (-1, 0), with (0.00, 0.00) left
      ends at (3.67, 0.00)
    resize to (0.33, 0.12) at (3.67, 0.00)

    """

  with_tool(() => {
    expect run_command("--decimals 2", input: input) == CommandResult { stdout }
  })
}

test "resize: it has no position in the log, and comes before the verdict" with scenarios {
  flag = "  LOG DISAGREES: its line 3 has (11, 0), which is off by about (-3, 0)\n"
  with_tool(() => {
    expect run_with_log(tunnel, "6 0\n16 0\n11 0\n") == CommandResult {
      exit_code: 1,
      stdout: "{tunnel_report}{flag}the log first disagrees at move 3\n",
    }

    input = "{tunnel}resize 1 1\n"
    report = "{tunnel_report}resize to (1, 1) at (14, 0)\n"
    expect run_with_log(input, "6 0\n16 0\n14 0\n")
      == CommandResult { stdout: "{report}the log agrees with every move\n" }
    extra = "the log first disagrees at its line 4, which is after the last move\n"
    expect run_with_log(input, "6 0\n16 0\n14 0\n14 0\n")
      == CommandResult { exit_code: 1, stdout: report + extra }
  })
}

test "resize: a bad one is refused before anything is printed" with scenarios {
  with_tool(() => {
    expect run_command("", input: "box 0 0 2 4\nmove 1 0\nresize 2 0\n")
      == refusal("standard input: line 3: the box's width and height have to be above 0")
    expect run_command("", input: "box 0 0 2 4\nresize 2\nmove 1 0\n")
      == refusal("standard input: line 2: expected resize WIDTH HEIGHT")
  })
}

test "resize: with no room the box keeps its size, and an audit keeps it too" with scenarios {
  input = "wall 8 3 14 3\nbox 9 0 2 2\nresize 3 4\nmove 7 0\nmove -9 0\n"
  stdout = """
    start at (9, 0)
    resize to (3, 4) at (9, 0) is blocked by wall 1, so the size stays (2, 2)
    move 1 by (7, 0)
      ends at (16, 0)
    move 2 by (-9, 0)
      ends at (7, 0)

    """

  with_tool(() => {
    expect run_command("", input: input) == CommandResult { stdout }
    blocked = "resize to (3, 4) at (9, 0) is blocked by wall 1, so the size stays (2, 2)\n"
    expect run_with_log(input, "16 0\n7 0\n", "--audit")
      == CommandResult { stdout: "{blocked}2 good, 0 bad, 0 unchecked\n" }
  })
}

test "resize: a ramp's face or a wall blocks it, and a platform's open side doesn't"
    with scenarios {
  input = """
    wall 0 12 9 12
    platform 0 0 20 10
    platform 0 6 9 6
    box 2 2 2 2
    resize 3 1
    resize 3 11
    resize 2 7
    move 0 9

    """

  stdout = """
    start at (2, 2)
    resize to (3, 1) at (2, 2) is blocked by platform 2, so the size stays (2, 2)
    resize to (3, 11) at (2, 2) is blocked by wall 1, so the size stays (2, 2)
    resize to (2, 7) at (2, 2)
    move 1 by (0, 9)
      t=1/3 at (2, 5) hits wall 1 facing (0, -1), with (0, 0) left
      ends at (2, 5)

    """

  with_tool(() => {
    expect run_command("", input: input) == CommandResult { stdout }
  })
}

test "resize: an audit judges each move at the size that the box then has" with scenarios {
  log = "6.004 -0.001\n16.003 0\n11.003 0\n"
  stdout = """
    move 3 by (-5, 0) from (16003/1000, 0)
      t=2003/5000 at (14, 0) hits wall 2 facing (1, 0), with (0, 0) left
      ends at (14, 0)
      LOG DISAGREES (inside wall 2): its line 3 has (11.003, 0), which is off by about (-2.997, 0)
    2 good, 1 bad, 0 unchecked

    """

  with_tool(() => {
    expect run_with_log(tunnel, log, "--audit --tolerance 0.01")
      == CommandResult { exit_code: 1, stdout }
  })
}

test "resize: it counts in an audit when the moves around it are unchecked" with scenarios {
  input = """
    wall 0 0 30 0
    wall 8 3 14 3
    box 0 0 2 4
    move 2 0
    resize 2 2
    move 8 0
    move 2 0
    move 0 5

    """

  log = "nan 0\n10 0\n12 0\n12 1\n"
  stdout = """
    move 1 by (2, 0) from (0, 0)
      ends at (2, 0)
      LOG DISAGREES (no position): its line 1 has (nan, 0)
    2 good, 1 bad, 1 unchecked

    """

  with_tool(() => {
    expect run_with_log(input, log, "--audit") == CommandResult { exit_code: 1, stdout }
  })
}

test "a lone CR ends a scene's line, and its comment" with scenarios {
  input = "box 0 1 2 2 # hero\rwall 0 0 8 0\r\r\nwall 4 0 4 9 # door\r\rwall -9 -1 -9 9\r\n"
    + "move 0 -4\rmove -20 0\r"
  stdout = """
    start at (0, 1)
    move 1 by (0, -4)
      t=1/4 at (0, 0) hits wall 2 facing (0, 1), with (0, 0) left
      ends at (0, 0)
    move 2 by (-20, 0)
      t=9/20 at (-9, 0) hits wall 5 facing (1, 0), with (0, 0) left
      ends at (-9, 0)

    """

  with_tool(() => {
    expect run_command("", input: input) == CommandResult { stdout }
  })
}

test "a lone CR ends a log's line, and counts in its line numbers" with scenarios {
  stdout = """
    move 2 by (1, 0) from (1, 0)
      ends at (2, 0)
      LOG DISAGREES (off course): its line 4 has (3, 0), which is off by about (1, 0)
    1 good, 1 bad, 0 unchecked

    """

  with_tool(() => {
    expect run_with_log(
      "box 0 0 2 2\nmove 1 0\nmove 1 0\n",
      "# frames\r1 0 # first\r\r3 0\r",
      "--audit",
    ) == CommandResult { exit_code: 1, stdout }
  })
}

test "a piped game is judged by the log that it wrote, and not by its last run's" with scenarios {
  stdout = """
    start at (0, 0)
    move 1 by (1, 0)
      ends at (1, 0)
      LOG DISAGREES: its line 1 has (5, 0), which is off by about (4, 0)
    the log first disagrees at move 1

    """

  with_tool(() => {
    write_file("game.log", "1 0\n")
    process = start_command("--log game.log")
    _ = tasks.sleep(1s)
    write_file("game.log", "5 0\n")
    process.type_text("box 0 0 2 2\nmove 1 0\n")
    process.close_input()
    expect process.wait_for_exit(1m) == 1 and process.stdout() == stdout
  })
}

table LogFile | contents: Str {
  right       | "1/3 0.5\n1 -0.5\n"
  wrong       | "1/3 0.5\n9 9\n"
  empty       | ""
  damaged     | "1/3"
}

test "only the log as it is at the scene's end counts, whenever it was written" (
  at_start: LogFile?,
  at_end: LogFile,
  bytes_before_rewrite: u8,
  is_audit: Bool,
) with scenarios {
  command = if is_audit { "--log log --audit" } else { "--log log" }
  cut = Int(bytes_before_rewrite) % (drift.size + 1)
  with_tool(() => {
    if at_start is some(log) { write_file("log", log.contents) }
    process = start_command(command)
    process.type_text(drift[..cut])
    _ = tasks.sleep(1s)
    write_file("log", at_end.contents)
    process.type_text(drift[cut..])
    process.close_input()
    exit_code = process.wait_for_exit(1m)

    at_rest = run_command(command, input: drift)
    expect exit_code == at_rest.exit_code
    expect (process.stdout(), process.stderr()) == (at_rest.stdout, at_rest.stderr)
  })
}

test "if both files are at fault, the log is the one that's named" with scenarios {
  with_tool(() => {
    write_file("bad", "1\n")
    for scene_file in ["bad", "missing"] {
      expect run_command("{scene_file} --log bad") == refusal("bad: line 1: expected X Y")
      expect run_command("{scene_file} --log x") == refusal("\"x\": no such file or folder")
    }
  })
}

test "audit: one snag under a second platform is one bad move" with scenarios {
  input = "platform 0 0 99 0\nplatform 0 3 99 3\nbox 0 0 2 4\n" + "move 2 -1\n".repeat(4)
  log = "1 -0.000001\n3 -0.000001\n5 -0.000001\n7 -0.000001\n"
  stdout = """
    move 1 by (2, -1) from (0, 0)
      t=0 at (0, 0) hits platform 1 facing (0, 1), with (2, 0) left
      ends at (2, 0)
      LOG DISAGREES (stopped short): its line 1 has (1, -0.000001), which is off by about (-1, -0.000001)
    3 good, 1 bad, 0 unchecked

    """

  with_tool(() => {
    expect run_with_log(input, log, "--audit --tolerance 0.001")
      == CommandResult { exit_code: 1, stdout }
  })
}

test "audit: a fall through the floor is bad, under a second platform's seam" with scenarios {
  input = "platform 0 0 99 0\nplatform 0 3 1 3\nplatform 1 3 99 3\nbox 0 0 2 4\n"
    + "move 2 -1\n".repeat(2)
  stdout = """
    move 1 by (2, -1) from (0, 0)
      t=0 at (0, 0) hits platform 1 facing (0, 1), with (2, 0) left
      ends at (2, 0)
      LOG DISAGREES (stopped short): its line 1 has (0.9995, -0.000001), which is off by about (-1.0005, -0.000001)
    move 2 by (2, -1) from (1999/2000, 0)
      t=0 at (1999/2000, 0) hits platform 1 facing (0, 1), with (2, 0) left
      ends at (5999/2000, 0)
      LOG DISAGREES (past platform 1): its line 2 has (3, -1), which is off by about (0.0005, -1)
    0 good, 2 bad, 0 unchecked

    """

  with_tool(() => {
    expect run_with_log(input, "0.9995 -0.000001\n3 -1\n", "--audit --tolerance 0.001")
      == CommandResult { exit_code: 1, stdout }
  })
}

test "resize: rounding under a roof doesn't let a game through a head-high wall" with scenarios {
  input = """
    wall 0 0 30 0
    wall 0 4 10 4
    wall 14 2 14 9
    box 0 0 2 1
    move 2 0
    resize 2 4
    move 20 0

    """

  stdout = """
    move 2 by (20, 0) from (2, 0)
      t=1/2 at (12, 0) hits wall 3 facing (-1, 0), with (0, 0) left
      ends at (12, 0)
      LOG DISAGREES (past wall 3): its line 2 has (22, 0), which is off by about (10, 0)
    1 good, 1 bad, 0 unchecked

    """

  with_tool(() => {
    expect run_with_log(input, "2 0.000001\n22 0\n", "--audit --tolerance 0.001")
      == CommandResult { exit_code: 1, stdout }
  })
}

test "resize: rounding under a roof doesn't flag a game that stops at the wall" with scenarios {
  input = """
    wall 0 0 30 0
    wall 0 4 14 4
    wall 16 3 16 9
    box 9 0 2 2
    move 1 -1
    resize 2 4
    move 9 -1

    """

  with_tool(() => {
    expect run_with_log(input, "10 0.00001\n14 0\n", "--audit --tolerance 0.001")
      == CommandResult { stdout: "2 good, 0 bad, 0 unchecked\n" }
  })
}

const low_roof = "wall 0 0 30 0\nwall 8 3 14 3\nbox 0 0 2 2\n"

test "resize: an audit prints one that has no room within the tolerance" with scenarios {
  input = "{low_roof}move 10 0\nresize 2 4\nmove 1 0\nmove 9 0\nresize 2 4\nmove -20 0\n"
  stdout = """
    resize to (2, 4) at (20001/2000, 0) is blocked by wall 2, so the size stays (2, 2)
    4 good, 0 bad, 0 unchecked

    """

  with_tool(() => {
    expect run_with_log(input, "10.0005 0\n11 0\n20 0\n14 0\n", "--audit --tolerance 0.001")
      == CommandResult { stdout }
  })
}

test "resize: an audit looks for room only once the log has been inexact" with scenarios {
  input = "{low_roof}move 6.25 0\nresize 2 4\nmove 9 0\nresize 2 4\n"
    + "resize 2 2\nmove -2 0\nresize 2 4\n"
  stdout = """
    resize to (2, 4) at (25/4, 0) is blocked by wall 2, so the size stays (2, 2)
    3 good, 0 bad, 0 unchecked

    """

  with_tool(() => {
    expect run_with_log(input, "6.25 0\n15.25 0\n13.75 0\n", "--audit --tolerance 0.5")
      == CommandResult { stdout }
  })
}

test "resize: an audit prints one after the last move, and --decimals rounds it" with scenarios {
  stdout = """
    resize to (2.0, 4.0) at (10.0, 0.0) is blocked by wall 2, so the size stays (2.0, 2.0)
    the log goes on at its line 2
    1 good, 0 bad, 0 unchecked

    """

  with_tool(() => {
    input = "{low_roof}move 10 0\nresize 2 4\n"
    expect run_with_log(input, "10.01 0\n0 0\n", "--audit --tolerance 0.1 --decimals 1")
      == CommandResult { exit_code: 1, stdout }
  })
}
