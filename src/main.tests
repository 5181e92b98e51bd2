// These tests run the real main on a simulated machine. This file has the helpers, and the tests of
// how input is read or refused. What's reported is tested in main_moves.tests, main_logs.tests,
// main_audits.tests and main_resizes.tests.
import server/scenarios { CommandResult, run_command, start_command, write_file }

pub const drift = "box 0 0 1 1\nmove 1/3 0.5\nmove 2/3 -1\n"

pub const drift_report = """
  start at (0, 0)
  move 1 by (1/3, 1/2)
    ends at (1/3, 1/2)
  move 2 by (2/3, -1)
    ends at (1, -1/2)

  """

pub fn with_tool(steps: fn()) { scenarios.run(main, autostart: false, steps) }

// Gives the tool a scene as its input, and a log in the file `log`.
pub fn run_with_log(input: Str, log: Str, flags: Str = "") -> CommandResult {
  write_file("log", log)
  run_command("--log log {flags}", input: input)
}

pub fn refusal(message: Str) -> CommandResult {
  CommandResult { exit_code: 2, stderr: "slide: {message}\n" }
}

test "a scene comes from a file or from standard input" with scenarios {
  with_tool(() => {
    write_file("scene", drift)
    expect run_command("scene") == CommandResult { stdout: drift_report }
    expect run_command("", input: drift) == CommandResult { stdout: drift_report }
    expect run_command("--help").stdout.contains("usage")
  })
}

test "a lone CR ends a scene's line, and its comment" with scenarios {
  input = "box 0 1 2 2 # hero\rwall 0 0 8 0\r\r\nwall 4 0 4 9 # door\r\rwall -9 -1 -9 9\r\n"
    + "move 0 -4\rmove -20 0\r"
  stdout = """
    start at (0, 1)
    move 1 by (0, -4)
      t=1/4 at (0, 0) hits wall 2 facing (0, 1), with (0, 0) left
      ends at (0, 0)
    move 2 by (-20, 0)
      t=9/20 at (-9, 0) hits wall 5 facing (1, 0), with (0, 0) left
      ends at (-9, 0)

    """

  with_tool(() => {
    expect run_command("", input: input) == CommandResult { stdout }
  })
}

test "a lone CR ends a log's line, and counts in its line numbers" with scenarios {
  stdout = """
    move 2 by (1, 0) from (1, 0)
      ends at (2, 0)
      LOG DISAGREES (off course): its line 4 has (3, 0), which is off by about (1, 0)
    1 good, 1 bad, 0 unchecked

    """

  with_tool(() => {
    expect run_with_log(
      "box 0 0 2 2\nmove 1 0\nmove 1 0\n",
      "# frames\r1 0 # first\r\r3 0\r",
      "--audit",
    ) == CommandResult { exit_code: 1, stdout }
  })
}

test "a reader that goes away ends the tool with 141" with scenarios {
  with_tool(() => {
    write_file("scene", drift)
    process = start_command("scene")
    process.close_output()
    expect process.wait_for_exit(1m) == 141
  })
}

test "bad input is refused before anything is printed" with scenarios {
  with_tool(() => {
    expect run_command("x") == refusal("\"x\": no such file or folder")
    expect run_command("", input: "")
      == refusal("standard input: there's no line box X Y WIDTH HEIGHT")
    write_file("bad", "{drift}move 1\n")
    expect run_command("bad") == refusal("bad: line 4: expected move DX DY")
  })
}

test "of the walls that the box starts across, the one on the lowest line is named" with scenarios {
  input = "platform 0 1 9 1\nwall 0 0 9 0\nbox 0 0 2 2\nwall 1 -9 1 9\nwall -9 1 9 1\nmove 1 0\n"
  with_tool(() => {
    expect run_command("", input: input)
      == refusal("standard input: line 4: the box starts with this wall inside it")
  })
}

// Changes one byte of a text, or cuts it off there.
data Damage { position: u16, new_byte: u8? }

fn Damage.done_to(self, text: Str) -> List<u8> {
  var bytes = copy text.bytes
  index = Int(@position) % bytes.size
  if @new_byte is some(byte) { bytes[index] = byte } else { bytes.truncate(index) }
  bytes
}

// Expects a refusal with no report, for which it returns none, or else a report with no error.
fn run_unless_refused(scene_bytes: [u8], log: [u8], flags: Str = "") -> CommandResult? {
  write_file("scene", scene_bytes)
  write_file("log", log)
  result = run_command("scene --log log {flags}")
  if result.exit_code == 2 {
    expect result.stdout == "" and result.stderr.starts_with("slide: ")
    return none
  }

  expect result.stderr == ""
  result
}

test "damaged input is played or refused, and never crashes the tool" (damage: Damage)
    with scenarios {
  both =
    damage.done_to("wall -9 0 9 1\nplatform 0 3 4 5 # x\nbox 1/2 6 1 1.5\nmove 2 -9e0\n|3 2.5\n")
  (scene_bytes, log) = both.cut('|')
  with_tool(() => {
    result = run_unless_refused(scene_bytes, log else "".bytes) else return
    expect result.exit_code == if result.stdout.contains("first disagrees") { 1 } else { 0 }
  })
}

test "a damaged log is audited or refused, and never crashes the tool" (damage: Damage)
    with scenarios {
  input = "wall -9 0 9 1\nplatform 0 3 4 5\nbox 1/2 6 1 1.5\n" + "move 2 -9\n".repeat(4)
  log = damage.done_to("1e19 -9e99\n1.5 0.55\n-1 0.4\n3 4.45\n")
  with_tool(() => {
    result = run_unless_refused(input, log, "--audit --tolerance 0.1") else return
    expect result.exit_code == 1 and result.stdout.ends_with(" unchecked\n")
  })
}
