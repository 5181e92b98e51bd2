import ./scene

// Returns the size that the box ends with, and the line of what blocked it. Segments start on 3.
fn resized(box: Str, size: Str, segments: Str) -> Text {
  given = scene.parse("box {box}\nmove {size}\n{segments}")
  outcome = attempt(given.level, given.body, given.moves[0])
  expect "{outcome.end.position()}" == "{given.body.position()}"
  blocker = outcome.blocker else return "{outcome.end.extent()}"
  "{outcome.end.extent()} by {blocker.line}"
}

test "a box can shrink, or grow until it's touching a wall" {
  cell = "wall -9 0 9 0\nwall 0 -9 0 9\nwall -9 3 9 3\nwall 5 -9 5 9"
  expect resized("0 0 2 2", "1/3 0.5", cell) == "(1/3, 1/2)"
  expect resized("0 0 2 2", "5 3", cell) == "(5, 3)"
  expect resized("1/3 1/7 2 2", "14/3 1", cell) == "(14/3, 1)"
}

test "a box that would have a wall inside it keeps its whole size" {
  expect resized("0 0 2 2", each("2 3.001", "1 4", "1e30 1e30"), "wall -9 3 9 3") == "(2, 2) by 3"
  expect resized("0 0 2 2", "9 9", "wall 4 4 5 5") == "(2, 2) by 3"
  expect resized("0 0 2 2", "3 1", "wall 2 0 12 1") == "(2, 2) by 3"
}

test "a roll fits a gap that's too low for its old height" {
  expect resized("0 0 2 4", "4 2", "wall 2 2 9 2") == "(4, 2)"
}

test "the lowest line that blocks a resize is named" {
  expect resized("0 0 2 2", "9 9", "wall 0 0 9 0\nwall 0 8 9 8\nwall 0 3 9 3") == "(2, 2) by 4"
}
