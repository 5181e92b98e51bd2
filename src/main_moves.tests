// What the command prints for a move.
import server/scenarios { CommandResult, run_command }
import ./main { with_tool }

test "every contact is printed" with scenarios {
  input = "wall -9 0 2 0\nwall 2 0 9 0\nwall 8 0 8 9\nbox -1 1 2 2\nmove 9 -3\n"
  stdout = """
    start at (-1, 1)
    move 1 by (9, -3)
      t=1/3 at (2, 0) hits wall 2 facing (0, 1), with (6, 0) left
      t=7/9 at (6, 0) hits wall 3 facing (-1, 0), with (0, 0) left
      ends at (6, 0)

    """

  with_tool(() => {
    expect run_command("", input: input) == CommandResult { stdout }
  })
}

test "a contact prints each segment that holds the box, with its kind and facing" with scenarios {
  input = "platform 0 0 9 0\nwall 0 6 12 0\nbox 0 0 2 2\nmove 12 0\n"
  stdout = """
    start at (0, 0)
    move 1 by (12, 0)
      t=1/2 at (6, 0) hits platform 1 facing (0, 1) and wall 2 facing (-1, -2), with (0, 0) left
      ends at (6, 0)

    """

  with_tool(() => {
    expect run_command("", input: input) == CommandResult { stdout }
  })
}

test "a box lands where a wall meets a platform, and slides on into a wedge" with scenarios {
  input = "wall 0 0 4 0\nplatform 4 0 30 0\nwall 8 6 20 0\nbox 0 1 2 2\nmove 18 -6\n"
  stdout = """
    start at (0, 1)
    move 1 by (18, -6)
      t=1/6 at (3, 0) hits wall 1 facing (0, 1) and platform 2 facing (0, 1), with (15, 0) left
      t=7/9 at (14, 0) hits platform 2 facing (0, 1) and wall 3 facing (-1, -2), with (0, 0) left
      ends at (14, 0)

    """

  with_tool(() => {
    expect run_command("", input: input) == CommandResult { stdout }
  })
}

test "a box lands corner to corner on a ledge, and meets a wall as its move ends" with scenarios {
  input = "wall 4 0 12 0\nwall 4 0 4 -9\nwall 9 0 9 9\nbox 0 2 2 2\nmove 4 -4\nmove 3 0\n"
  stdout = """
    start at (0, 2)
    move 1 by (4, -4)
      t=1/2 at (2, 0) hits wall 1 facing (0, 1), with (2, 0) left
      ends at (4, 0)
    move 2 by (3, 0)
      t=1 at (7, 0) hits wall 3 facing (-1, 0), with (0, 0) left
      ends at (7, 0)

    """

  with_tool(() => {
    expect run_command("", input: input) == CommandResult { stdout }
  })
}

test "a ramp's top holds a box that jumped through it, and a steep tip stops it" with scenarios {
  input = "platform 0 0 8 4\nplatform 14 5 16 15\nbox 7 -6 2 2\nmove 0 12\nmove 0 -8\nmove 10 0\n"
  stdout = """
    start at (7, -6)
    move 1 by (0, 12)
      ends at (7, 6)
    move 2 by (0, -8)
      t=1/4 at (7, 4) hits platform 1 facing (0, 1), with (0, 0) left
      ends at (7, 4)
    move 3 by (10, 0)
      t=1/2 at (12, 4) hits platform 2 facing (-1, 0), with (0, 0) left
      ends at (12, 4)

    """

  with_tool(() => {
    expect run_command("", input: input) == CommandResult { stdout }
  })
}

test "a box slides down the longest wall that there can be, at any speed" with scenarios {
  input = """
    wall -9223372036854775808 -9223372036854775808 9223372036854775807 9223372036854775807
    wall -20 -99 -20 99
    box 0 3 1 1
    move 0 -1e30

    """

  stdout = """
    start at (0, 3)
    move 1 by (0, -1000000000000000000000000000000)
      t=1/500000000000000000000000000000 at (0, 1) hits wall 1 facing (-1, 1), with (-499999999999999999999999999999, -499999999999999999999999999999) left
      t=21/500000000000000000000000000000 at (-20, -19) hits wall 1 facing (-1, 1) and wall 2 facing (1, 0), with (0, 0) left
      ends at (-20, -19)

    """

  with_tool(() => {
    expect run_command("", input: input) == CommandResult { stdout }
  })
}
