// What the command does with a resize, first in a plain run and then in an audit.
import server/scenarios { CommandResult, run_command }
import ./main { refusal, run_with_log, with_tool }

const tunnel = """
  wall 0 0 30 0
  wall 8 3 14 3
  box 0 0 2 4
  move 9 0
  resize 2 2
  move 10 -1
  resize 2 4
  move -5 0

  """

const tunnel_report = """
  start at (0, 0)
  move 1 by (9, 0)
    t=2/3 at (6, 0) hits wall 2 facing (-1, 0), with (0, 0) left
    ends at (6, 0)
  resize to (2, 2) at (6, 0)
  move 2 by (10, -1)
    t=0 at (6, 0) hits wall 1 facing (0, 1), with (10, 0) left
    ends at (16, 0)
  resize to (2, 4) at (16, 0)
  move 3 by (-5, 0)
    t=2/5 at (14, 0) hits wall 2 facing (1, 0), with (0, 0) left
    ends at (14, 0)

  """

test "resize: the box crouches through a tunnel, and stands on the far side" with scenarios {
  with_tool(() => {
    expect run_command("", input: tunnel) == CommandResult { stdout: tunnel_report }
  })
}

test "resize: the corner stays put, so a narrower box can fall off a ledge" with scenarios {
  input =
    "platform 4 0 10 0\nwall -10 -6 20 -6\nbox 2 0 3 3\nmove 0 -1\nresize 3/2 2.5\nmove 0 -8\n"
  stdout = """
    start at (2, 0)
    move 1 by (0, -1)
      t=0 at (2, 0) hits platform 1 facing (0, 1), with (0, 0) left
      ends at (2, 0)
    resize to (3/2, 5/2) at (2, 0)
    move 2 by (0, -8)
      t=3/4 at (2, -6) hits wall 2 facing (0, 1), with (0, 0) left
      ends at (2, -6)

    """

  with_tool(() => {
    expect run_command("", input: input) == CommandResult { stdout }
  })
}

test "resize: each prints in its turn, wherever the box is, and --decimals rounds it"
    with scenarios {
  input = "resize 1 1\nresize 4/3 2\nwall 5 -9 5 9\nbox 0 0 3 3\nmove 6 0\nresize 1/3 1/8\n"
  stdout = """
    start at (0.00, 0.00)
    resize to (1.00, 1.00) at (0.00, 0.00)
    resize to (1.33, 2.00) at (0.00, 0.00)
    move 1 by (6.00, 0.00)
      t=0.61 at (3.67, 0.00) hits wall 3 facing (-1, 0), with (0.00, 0.00) left
      ends at (3.67, 0.00)
    resize to (0.33, 0.12) at (3.67, 0.00)

    """

  with_tool(() => {
    expect run_command("--decimals 2", input: input) == CommandResult { stdout }
  })
}

test "resize: a ramp's face or a wall blocks it, and a platform's open side doesn't"
    with scenarios {
  input = """
    wall 0 12 9 12
    platform 0 0 20 10
    platform 0 6 9 6
    box 2 2 2 2
    resize 3 1
    resize 3 11
    resize 2 7
    move 0 9

    """

  stdout = """
    start at (2, 2)
    resize to (3, 1) at (2, 2) is blocked by platform 2, so the size stays (2, 2)
    resize to (3, 11) at (2, 2) is blocked by wall 1, so the size stays (2, 2)
    resize to (2, 7) at (2, 2)
    move 1 by (0, 9)
      t=1/3 at (2, 5) hits wall 1 facing (0, -1), with (0, 0) left
      ends at (2, 5)

    """

  with_tool(() => {
    expect run_command("", input: input) == CommandResult { stdout }
  })
}

test "resize: a bad one is refused before anything is printed" with scenarios {
  with_tool(() => {
    expect run_command("", input: "box 0 0 2 4\nmove 1 0\nresize 2 0\n")
      == refusal("standard input: line 3: the box's width and height have to be above 0")
    expect run_command("", input: "box 0 0 2 4\nresize 2\nmove 1 0\n")
      == refusal("standard input: line 2: expected resize WIDTH HEIGHT")
  })
}

test "resize: it has no position in the log, and comes before the verdict" with scenarios {
  flag = "  LOG DISAGREES: its line 3 has (11, 0), which is off by about (-3, 0)\n"
  with_tool(() => {
    expect run_with_log(tunnel, "6 0\n16 0\n11 0\n") == CommandResult {
      exit_code: 1,
      stdout: "{tunnel_report}{flag}the log first disagrees at move 3\n",
    }

    input = "{tunnel}resize 1 1\n"
    report = "{tunnel_report}resize to (1, 1) at (14, 0)\n"
    expect run_with_log(input, "6 0\n16 0\n14 0\n")
      == CommandResult { stdout: "{report}the log agrees with every move\n" }
    extra = "the log first disagrees at its line 4, which is after the last move\n"
    expect run_with_log(input, "6 0\n16 0\n14 0\n14 0\n")
      == CommandResult { exit_code: 1, stdout: report + extra }
  })
}

test "resize: with no room the box keeps its size, and an audit keeps it too" with scenarios {
  input = "wall 8 3 14 3\nbox 9 0 2 2\nresize 3 4\nmove 7 0\nmove -9 0\n"
  stdout = """
    start at (9, 0)
    resize to (3, 4) at (9, 0) is blocked by wall 1, so the size stays (2, 2)
    move 1 by (7, 0)
      ends at (16, 0)
    move 2 by (-9, 0)
      ends at (7, 0)

    """

  with_tool(() => {
    expect run_command("", input: input) == CommandResult { stdout }
    blocked = "resize to (3, 4) at (9, 0) is blocked by wall 1, so the size stays (2, 2)\n"
    expect run_with_log(input, "16 0\n7 0\n", "--audit")
      == CommandResult { stdout: "{blocked}2 good, 0 bad, 0 unchecked\n" }
  })
}

test "resize: an audit judges each move at the size that the box then has" with scenarios {
  log = "6.004 -0.001\n16.003 0\n11.003 0\n"
  stdout = """
    move 3 by (-5, 0) from (16003/1000, 0)
      t=2003/5000 at (14, 0) hits wall 2 facing (1, 0), with (0, 0) left
      ends at (14, 0)
      LOG DISAGREES (inside wall 2): its line 3 has (11.003, 0), which is off by about (-2.997, 0)
    2 good, 1 bad, 0 unchecked

    """

  with_tool(() => {
    expect run_with_log(tunnel, log, "--audit --tolerance 0.01")
      == CommandResult { exit_code: 1, stdout }
  })
}

test "resize: it counts in an audit when the moves around it are unchecked" with scenarios {
  input = """
    wall 0 0 30 0
    wall 8 3 14 3
    box 0 0 2 4
    move 2 0
    resize 2 2
    move 8 0
    move 2 0
    move 0 5

    """

  log = "nan 0\n10 0\n12 0\n12 1\n"
  stdout = """
    move 1 by (2, 0) from (0, 0)
      ends at (2, 0)
      LOG DISAGREES (no position): its line 1 has (nan, 0)
    2 good, 1 bad, 1 unchecked

    """

  with_tool(() => {
    expect run_with_log(input, log, "--audit") == CommandResult { exit_code: 1, stdout }
  })
}

test "resize: rounding under a roof doesn't let a game through a head-high wall" with scenarios {
  input = """
    wall 0 0 30 0
    wall 0 4 10 4
    wall 14 2 14 9
    box 0 0 2 1
    move 2 0
    resize 2 4
    move 20 0

    """

  stdout = """
    move 2 by (20, 0) from (2, 0)
      t=1/2 at (12, 0) hits wall 3 facing (-1, 0), with (0, 0) left
      ends at (12, 0)
      LOG DISAGREES (past wall 3): its line 2 has (22, 0), which is off by about (10, 0)
    1 good, 1 bad, 0 unchecked

    """

  with_tool(() => {
    expect run_with_log(input, "2 0.000001\n22 0\n", "--audit --tolerance 0.001")
      == CommandResult { exit_code: 1, stdout }
  })
}

test "resize: rounding under a roof doesn't flag a game that stops at the wall" with scenarios {
  input = """
    wall 0 0 30 0
    wall 0 4 14 4
    wall 16 3 16 9
    box 9 0 2 2
    move 1 -1
    resize 2 4
    move 9 -1

    """

  with_tool(() => {
    expect run_with_log(input, "10 0.00001\n14 0\n", "--audit --tolerance 0.001")
      == CommandResult { stdout: "2 good, 0 bad, 0 unchecked\n" }
  })
}

const low_roof = "wall 0 0 30 0\nwall 8 3 14 3\nbox 0 0 2 2\n"

test "resize: an audit prints one that has no room within the tolerance" with scenarios {
  input = "{low_roof}move 10 0\nresize 2 4\nmove 1 0\nmove 9 0\nresize 2 4\nmove -20 0\n"
  stdout = """
    resize to (2, 4) at (20001/2000, 0) is blocked by wall 2, so the size stays (2, 2)
    4 good, 0 bad, 0 unchecked

    """

  with_tool(() => {
    expect run_with_log(input, "10.0005 0\n11 0\n20 0\n14 0\n", "--audit --tolerance 0.001")
      == CommandResult { stdout }
  })
}

test "resize: an audit looks for room only once the log has been inexact" with scenarios {
  input = "{low_roof}move 6.25 0\nresize 2 4\nmove 9 0\nresize 2 4\n"
    + "resize 2 2\nmove -2 0\nresize 2 4\n"
  stdout = """
    resize to (2, 4) at (25/4, 0) is blocked by wall 2, so the size stays (2, 2)
    3 good, 0 bad, 0 unchecked

    """

  with_tool(() => {
    expect run_with_log(input, "6.25 0\n15.25 0\n13.75 0\n", "--audit --tolerance 0.5")
      == CommandResult { stdout }
  })
}

test "resize: an audit prints one after the last move, and --decimals rounds it" with scenarios {
  stdout = """
    resize to (2.0, 4.0) at (10.0, 0.0) is blocked by wall 2, so the size stays (2.0, 2.0)
    the log goes on at its line 2
    1 good, 0 bad, 0 unchecked

    """

  with_tool(() => {
    input = "{low_roof}move 10 0\nresize 2 4\n"
    expect run_with_log(input, "10.01 0\n0 0\n", "--audit --tolerance 0.1 --decimals 1")
      == CommandResult { exit_code: 1, stdout }
  })
}
