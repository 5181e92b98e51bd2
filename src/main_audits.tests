// What the command prints with --audit, for a scene that has no resize.
import server/scenarios { CommandResult, run_command }
import ./main { drift, refusal, run_with_log, with_tool }

test "audit: rounding doesn't pile up, or sink the box into a platform" with scenarios {
  input = "platform 0 0 40 0\nbox 0 0 2 2\nmove 3 -1\nmove 3 -1\nmove 3 -1\nmove 3 -1\n"
  log = "3.008 -0.001\n6.016 -0.001\n9.026 0\n12.03 -0.01\n"
  stdout = "4 good, 0 bad, 0 unchecked\n"
  with_tool(() => {
    expect run_with_log(input, log, "--audit --tolerance 0.01") == CommandResult { stdout }
  })
}

test "audit: each bad move is listed, and so is an extra position" with scenarios {
  input = """
    wall 0 0 8 0
    wall 8 0 30 0
    platform 8 6 20 6
    box 0 1 2 2
    move 9 -3
    move 4 -1
    move 0 9
    move 0 -6
    move 1 -4

    """

  log = "# frame by frame\n6 0\n10 0\n10 9\n10 3\n11 0\n11 0\n"
  stdout = """
    move 1 by (9, -3) from (0, 1)
      t=1/3 at (3, 0) hits wall 1 facing (0, 1), with (6, 0) left
      ends at (9, 0)
      LOG DISAGREES (stopped short): its line 2 has (6, 0), which is off by about (-3, 0)
    move 4 by (0, -6) from (10, 9)
      t=1/2 at (10, 6) hits platform 3 facing (0, 1), with (0, 0) left
      ends at (10, 6)
      LOG DISAGREES (past platform 3): its line 5 has (10, 3), which is off by about (0, -3)
    the log goes on at its line 7
    3 good, 2 bad, 0 unchecked

    """

  with_tool(() => {
    expect run_with_log(input, log, "--audit") == CommandResult { exit_code: 1, stdout }
  })
}

test "audit: an extra position is enough to exit with 1, even with no moves" with scenarios {
  with_tool(() => {
    counts = "0 good, 0 bad, 0 unchecked\n"
    expect run_with_log("box 0 0 1 1", "", "--audit") == CommandResult { stdout: counts }
    expect run_with_log("box 0 0 1 1", "\nnan 0\n1 1\n", "--audit")
      == CommandResult { exit_code: 1, stdout: "the log goes on at its line 2\n{counts}" }
  })
}

test "audit: it needs a log, and refuses what a plain run does" with scenarios {
  with_tool(() => {
    result = run_command("--audit", input: "box 0 0 1 1\nmove 1 0\n")
    expect result.exit_code == 2 and result.stdout == ""
    expect result.stderr.contains("--audit needs --log")
    expect run_with_log(drift, "9 9\n1\n", "--audit") == refusal("log: line 2: expected X Y")
    expect run_with_log(drift, "", "--audit --tolerance=-1") == refusal("--tolerance is below 0")
    expect run_with_log("wall 0 1 2 1\nbox 0 0 2 2", "", "--audit")
      == refusal("standard input: line 1: the box starts with this wall inside it")
  })
}

test "audit: a game that creeps into a wall is caught, and isn't replayed from inside it"
    with scenarios {
  input = """
    wall 10 -5 10 5
    box 0 0 2 2
    move 9 0
    move 1 0
    move 1 0
    move -3 0
    move -3 0

    """

  log = "8.06 0\n8.12 0\n8.18 0\n5.18 0\n2.18 0\n"
  stdout = """
    move 2 by (1, 0) from (8, 0)
      t=0 at (8, 0) hits wall 1 facing (-1, 0), with (0, 0) left
      ends at (8, 0)
      LOG DISAGREES (inside wall 1): its line 2 has (8.12, 0), which is off by about (0.12, 0)
    2 good, 1 bad, 2 unchecked

    """

  with_tool(() => {
    expect run_with_log(input, log, "--audit --tolerance 0.1")
      == CommandResult { exit_code: 1, stdout }
  })
}

test "audit: a replay goes on from the far side of a wall that the game went through"
    with scenarios {
  input = "wall 10 -5 10 5\nbox 0 0 2 2\nmove 20 0\nmove -30 3\nmove 2 0\n"
  log = "20 0\n10 3\n12 4\n"
  stdout = """
    move 1 by (20, 0) from (0, 0)
      t=2/5 at (8, 0) hits wall 1 facing (-1, 0), with (0, 0) left
      ends at (8, 0)
      LOG DISAGREES (past wall 1): its line 1 has (20, 0), which is off by about (12, 0)
    move 3 by (2, 0) from (10, 3)
      ends at (12, 3)
      LOG DISAGREES (off course): its line 3 has (12, 4), which is off by about (0, 1)
    1 good, 2 bad, 0 unchecked

    """

  with_tool(() => {
    expect run_with_log(input, log, "--audit") == CommandResult { exit_code: 1, stdout }
  })
}

test "audit: a replay after a bad move starts on the slope, and not in it" with scenarios {
  input = "platform 0 0 20 10\nbox 2 2 2 2\nmove 5 0\nmove 5 0\nmove 5 0\n"
  log = "4 2.95\n3.98 2.99\n7.98 4.99\n"
  stdout = """
    move 1 by (5, 0) from (2, 2)
      t=0 at (2, 2) hits platform 1 facing (-1, 2), with (4, 2) left
      ends at (6, 4)
      LOG DISAGREES (stopped short): its line 1 has (4, 2.95), which is off by about (-2, -1.05)
    move 2 by (5, 0) from (199/50, 299/100)
      t=0 at (199/50, 299/100) hits platform 1 facing (-1, 2), with (4, 2) left
      ends at (399/50, 499/100)
      LOG DISAGREES (stopped short): its line 2 has (3.98, 2.99), which is off by about (-4, -2)
    1 good, 2 bad, 0 unchecked

    """

  with_tool(() => {
    expect run_with_log(input, log, "--audit --tolerance 0.1")
      == CommandResult { exit_code: 1, stdout }
  })
}

test "audit: a replay starts across a platform if there's no room beside it" with scenarios {
  input = """
    platform 0 4 10 4
    platform 0 5 10 5
    wall 20 0 30 0
    box 2 0 2 2
    move 5 3
    move 0 -4
    move 0 0
    move 1 0

    """

  log = "2 3.5\n2 -0.5\n24 -1\n24 9\n"
  stdout = """
    move 1 by (5, 3) from (2, 0)
      ends at (7, 3)
      LOG DISAGREES (off course): its line 1 has (2, 3.5), which is off by about (-5, 0.5)
    move 3 by (0, 0) from (2, -1/2)
      ends at (2, -1/2)
      LOG DISAGREES (off course): its line 3 has (24, -1), which is off by about (22, -0.5)
    move 4 by (1, 0) from (24, 0)
      ends at (25, 0)
      LOG DISAGREES (off course): its line 4 has (24, 9), which is off by about (-1, 9)
    1 good, 3 bad, 0 unchecked

    """

  with_tool(() => {
    expect run_with_log(input, log, "--audit --tolerance 1")
      == CommandResult { exit_code: 1, stdout }
  })
}

test "audit: one snag under a second platform is one bad move" with scenarios {
  input = "platform 0 0 99 0\nplatform 0 3 99 3\nbox 0 0 2 4\n" + "move 2 -1\n".repeat(4)
  log = "1 -0.000001\n3 -0.000001\n5 -0.000001\n7 -0.000001\n"
  stdout = """
    move 1 by (2, -1) from (0, 0)
      t=0 at (0, 0) hits platform 1 facing (0, 1), with (2, 0) left
      ends at (2, 0)
      LOG DISAGREES (stopped short): its line 1 has (1, -0.000001), which is off by about (-1, -0.000001)
    3 good, 1 bad, 0 unchecked

    """

  with_tool(() => {
    expect run_with_log(input, log, "--audit --tolerance 0.001")
      == CommandResult { exit_code: 1, stdout }
  })
}

test "audit: a fall through the floor is bad, under a second platform's seam" with scenarios {
  input = "platform 0 0 99 0\nplatform 0 3 1 3\nplatform 1 3 99 3\nbox 0 0 2 4\n"
    + "move 2 -1\n".repeat(2)
  stdout = """
    move 1 by (2, -1) from (0, 0)
      t=0 at (0, 0) hits platform 1 facing (0, 1), with (2, 0) left
      ends at (2, 0)
      LOG DISAGREES (stopped short): its line 1 has (0.9995, -0.000001), which is off by about (-1.0005, -0.000001)
    move 2 by (2, -1) from (1999/2000, 0)
      t=0 at (1999/2000, 0) hits platform 1 facing (0, 1), with (2, 0) left
      ends at (5999/2000, 0)
      LOG DISAGREES (past platform 1): its line 2 has (3, -1), which is off by about (0.0005, -1)
    0 good, 2 bad, 0 unchecked

    """

  with_tool(() => {
    expect run_with_log(input, "0.9995 -0.000001\n3 -1\n", "--audit --tolerance 0.001")
      == CommandResult { exit_code: 1, stdout }
  })
}

test "audit: the move after a missing position is unchecked, and --decimals rounds the report"
    with scenarios {
  input = "wall 0 0 20 0\nbox 0 1 2 2\nmove 1 -3\nmove 1 0\nmove 1 0\nmove 1 0\nmove 1 0\n"
  log = "nan 0\n2 0\n3 0\n"
  stdout = """
    move 1 by (1.00, -3.00) from (0.00, 1.00)
      t=0.33 at (0.33, 0.00) hits wall 1 facing (0, 1), with (0.67, 0.00) left
      ends at (1.00, 0.00)
      LOG DISAGREES (no position): its line 1 has (nan, 0)
    move 4 by (1.00, 0.00) from (3.00, 0.00)
      ends at (4.00, 0.00)
      LOG DISAGREES (no position): it has no position for this move
    1 good, 2 bad, 2 unchecked

    """

  with_tool(() => {
    expect run_with_log(input, log, "--audit --decimals 2")
      == CommandResult { exit_code: 1, stdout }
  })
}

test "audit: an unchecked move restarts the box clear of the walls that it's across"
    with scenarios {
  input = "wall -9 0 9 0\nwall 0 -9 0 9\nbox 3 3 2 2\nmove 1 0\nmove 1 0\nmove -3 -1\n"
  log = "-1.#IND 3 # lost\n-1 -1\n-5 -4\n"
  stdout = """
    move 1 by (1, 0) from (3, 3)
      ends at (4, 3)
      LOG DISAGREES (no position): its line 1 has (-1.#IND, 3)
    move 3 by (-3, -1) from (-2, 0)
      t=0 at (-2, 0) hits wall 1 facing (0, 1), with (-3, 0) left
      ends at (-5, 0)
      LOG DISAGREES (past wall 1): its line 3 has (-5, -4), which is off by about (0, -4)
    0 good, 2 bad, 1 unchecked

    """

  with_tool(() => {
    expect run_with_log(input, log, "--audit --tolerance 1")
      == CommandResult { exit_code: 1, stdout }
  })
}
