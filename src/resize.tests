import ./scene
import ./slide

// Returns the size that the box ends with, and the line of what blocked it. Segments start on 3.
fn resized(box: Str, size: Str, segments: Str) -> Text {
  given = scene.parse("box {box}\nresize {size}\n{segments}")
  [:resize(wanted)] = given.actions else panic("it has one resize")
  outcome = attempt(given.level, given.body, wanted)
  expect "{outcome.end.position()}" == "{given.body.position()}"
  blocker = outcome.blocker else return "{outcome.end.extent()}"
  "{outcome.end.extent()} by {blocker.line}"
}

test "a box can shrink, or grow until it's touching a wall" {
  cell = "wall -9 0 9 0\nwall 0 -9 0 9\nwall -9 3 9 3\nwall 5 -9 5 9"
  expect resized("0 0 2 2", "1/3 0.5", cell) == "(1/3, 1/2)"
  expect resized("0 0 2 2", "5 3", cell) == "(5, 3)"
  expect resized("1/3 1/7 2 2", "14/3 1", cell) == "(14/3, 1)"
}

test "a box that would have a wall inside it keeps its whole size" {
  expect resized("0 0 2 2", each("2 3.001", "1 4", "1e30 1e30"), "wall -9 3 9 3") == "(2, 2) by 3"
  expect resized("0 0 2 2", "9 9", "wall 4 4 5 5") == "(2, 2) by 3"
  expect resized("0 0 2 2", "3 1", "wall 2 0 12 1") == "(2, 2) by 3"
}

test "a roll fits a gap that's too low for its old height" {
  expect resized("0 0 2 4", "4 2", "wall 2 2 9 2") == "(4, 2)"
}

test "the lowest line that blocks a resize is named" {
  expect resized("0 0 2 2", "9 9", "wall 0 0 9 0\nwall 0 8 9 8\nwall 0 3 9 3") == "(2, 2) by 4"
}

test "a box can't grow into a platform's solid face, seams and all" {
  ramp = each("platform 0 0 20 10", "platform 0 0 4 2\nplatform 4 2 20 10")
  expect resized("2 2 2 2", "3 2", ramp).starts_with("(2, 2) by ")
  expect resized("2 2 2 2", "2 9", ramp) == "(2, 9)"
  expect resized("0 0 2 2", "2 4", "platform 9 3 -9 3") == "(2, 2) by 3"
  expect resized("0 0 2 2", "2 3", "platform 9 3 -9 3") == "(2, 3)"
  expect resized("0 0 2 2", "4 1", "platform 3 -9 3 9") == "(2, 2) by 3"
}

test "a box can't grow into the top of a ramp that's upside down, but a seam isn't a top" {
  expect resized("0 0 4 2", "4 4", "platform 6 7 2 3") == "(4, 2) by 3"
  expect resized("0 0 4 2", "4 4", "platform 6 7 2 3\nplatform 2 3 0 1") == "(4, 4)"
}

test "a box grows through a platform from its open side, or if it's partway through" {
  expect resized("0 0 2 2", "2 4", "platform -9 3 9 3") == "(2, 4)"
  expect resized("0 0 2 2", "4 2", "platform 3 9 3 -9") == "(4, 2)"
  expect resized("0 0 2 2", "9 9", "platform 3 1 -9 1\nplatform 20 1 3 1") == "(9, 9)"
}

test "a box grows over a platform's end" {
  expect resized("0 1.9 2 4", "6 4", "platform 4 2 14 7") == "(6, 4)"
  expect resized("0 0 2 4", "6 4", "platform 4 2 5 9") == "(6, 4)"
}

test "width and height grow together, and a corner that meets a face's very end has hit it" {
  expect resized("0 0 2 2", "6 6", "platform 9 4 3 4") == "(2, 2) by 3"
  expect resized("0 0 2 2", "6 6", "platform 9 4 4 4") == "(2, 2) by 3"
  expect resized("0 0 2 2", "6 6", "platform 9 4 5 4") == "(6, 6)"
}

test "a box that shrinks out of a platform on its solid side can't grow back into it" {
  expect resized("0 0 2 4", "5 2", "platform 9 -4 0 5") == "(2, 4) by 3"
}

test "a box that has run into a platform's face never gets past it by resizing" {
  (x, y) = each((1, 0), (2, 1), (1, 1), (1, 3), (0, 1), (-1, 2), (-3, 1))
  turn = each(1, -1)
  (run, rise) = (x * turn * 99, y * turn * 99)
  given = scene.parse("""
    platform {-run} {-rise} {run} {rise}
    box {-rise} {run} 2 2
    move {2 * rise} {-2 * run}
    resize {each(1, 2, 5)} {each(1, 2, 5)}
    """)

  [:move(step), :resize(size)] = given.actions else panic("it has those two")
  landed = slide.move(given.level, given.body, step).end
  end = attempt(given.level, landed, size).end
  expect not slide.move(given.level, end, step).contacts.is_empty()
}
