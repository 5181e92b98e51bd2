import ./scene
import ./worlds { moves_of }

fn outcome_of(box: Str, step: Str, segments: Str) -> Outcome {
  given = scene.parse("box {box}\nmove {step}\n{segments}")
  move(given.level, given.body, moves_of(given)[0])
}

// Lists each contact's time, position and normals, and then the final position.
fn path(box: Str, step: Str, segments: Str) -> Text {
  outcome = outcome_of(box, step, segments)
  var text = ""
  for contact in outcome.contacts {
    normals = contact.surfaces.map(surface => surface.normal())
    text.add("{contact.time} {contact.body.position()} {normals} ")
  }

  text + "{outcome.end.position()}"
}

test "the box keeps its motion along a floor or a slope" {
  expect path("0 1 2 2", "6 -3", "wall -9 0 9 0") == "1/3 (2, 0) [(0, 1)] (6, 0)"
  expect path("0 0 2 2", "8 0", "wall 4 0 24 10") == "1/4 (2, 0) [(-1, 2)] (34/5, 12/5)"
}

test "a later contact's time is a fraction of the whole move" {
  expect path("0 1 2 2", "8 -4", "wall -9 0 9 0\nwall 8 0 8 9")
    == "1/4 (2, 0) [(0, 1)] 3/4 (6, 0) [(-1, 0)] (6, 0)"
}

test "a seam doesn't stop a slide, even if the box lands corner first on it" {
  floor = each("wall -9 0 2 0\nwall 2 0 9 0", "wall 9 0 2 0\nwall 2 0 -9 0")
  expect path("-3 0 2 2", "8 -1", floor) == "0 (-3, 0) [(0, 1)] (5, 0)"
  expect path("0 0 2 2", "1 -9", floor) == "0 (0, 0) [(0, 1), (0, 1)] (1, 0)"
  expect path("-1 9 2 2", "2 -18", floor) == "1/2 (0, 0) [(0, 1), (0, 1)] (1, 0)"
}

test "nor does a seam in a slope, or the hidden side of a tile" {
  slope = "wall 0 0 2 2\nwall 2 2 9 9"
  expect path("0 2 2 2", "4 0", slope) == "0 (0, 2) [(-1, 1)] (2, 4)"
  expect path("0 2 2 2", "4 -2", slope) == "0 (0, 2) [(-1, 1), (-1, 1)] (1, 3)"
  expect path("0 0 2 2", "1 -9", "wall -9 0 2 0\nwall 2 0 2 -2\nwall 2 0 9 0")
    == "0 (0, 0) [(0, 1), (0, 1)] (1, 0)"
}

test "corner to corner, the box takes the way that loses less, and lands in a tie" {
  ledge = "wall 2 0 9 0\nwall 2 0 2 -9"
  expect path("0 0 2 2", "1 -2", ledge) == "0 (0, 0) [(-1, 0)] (0, -2)"
  expect path("0 0 2 2", "2 -1", ledge) == "0 (0, 0) [(0, 1)] (2, 0)"
  expect path("0 0 2 2", "1 -1", ledge) == "0 (0, 0) [(0, 1)] (1, 0)"
}

test "a wedge stops the box, and both of its sides are reported" {
  wedge = "wall -9 0 9 0\nwall 0 3 6 0"
  expect path("0 0 2 2", "1 -5", wedge) == "0 (0, 0) [(0, 1), (-1, -2)] (0, 0)"
  expect path("-1 0 2 2", "4 0", wedge) == "1/4 (0, 0) [(0, 1), (-1, -2)] (0, 0)"
}

test "a box at rest in a valley stays there" {
  expect path("-1 1 2 2", "0 -3", "wall -9 9 0 0\nwall 0 0 9 9")
    == "0 (-1, 1) [(1, 1), (-1, 1)] (-1, 1)"
}

test "the box fits through a gap of its own width" {
  expect path("0 0 2 2", "0 -5", "wall -9 0 0 0\nwall 2 0 9 0") == "(0, -5)"
}

test "a fast box goes round a room as often as it takes" {
  room = """
    wall 10 0 20 0
    wall 20 0 30 10
    wall 30 10 30 20
    wall 30 20 20 30
    wall 20 30 10 30
    wall 10 30 0 20
    wall 0 20 0 10
    wall 0 10 10 0
    """

  // Each turn of 45 degrees divides the motion by the square root of 2.
  outcome = outcome_of("12 0 2 2", "1e30 0", room)
  expect 180 < outcome.contacts.size < 200
}

test "a platform holds a box from its solid side, at any speed" {
  expect path("0 1 2 2", "3 -1e9", "platform -9 0 9 0")
    == "1/1000000000 (3/1000000000, 0) [(0, 1)] (3, 0)"
  expect path("0 -3 2 2", "0 4", "platform 9 0 -9 0") == "1/4 (0, -2) [(0, -1)] (0, -2)"
  expect path("0 0 2 2", "4 0", "platform 3 -9 3 9") == "1/4 (1, 0) [(-1, 0)] (1, 0)"
}

test "a platform lets a box through from behind, from its end, or from partway through" {
  expect path("0 -3 2 2", "0 9", "platform -9 0 9 0") == "(0, 6)"
  expect path("0 -1 2 2", "9 0", "platform 3 0 9 0") == "(9, -1)"
  expect path("0 -1e-9 2 2", "0 -1", "platform -9 0 9 0") == "(0, -1000000001/1000000000)"
  expect path("0 1 2 2", "4 -4", "platform 4 0 9 0") == "(4, -3)"
}

test "a platform's corner never pushes the box down its side" {
  expect path("0 0 2 2", "1 -5", "platform 2 0 9 0") == "0 (0, 0) [(0, 1)] (1, 0)"
}

test "the top of a one-way ramp holds the box" {
  expect path("2 6 4 2", "0 -4", "platform 0 0 4 4\nplatform 4 4 8 0")
    == "1/2 (2, 4) [(0, 1), (0, 1)] (2, 4)"
}

test "a box that lands on a ramp's top never falls through, whichever way it's heading" {
  ramp = each("platform -9 -1 0 0", "platform -1 -9 0 0", "platform 0 0 4 -4", "platform 0 0 1 -9")
  across = each(-6..=6)

  // It lands halfway through the move, and is wide enough to stay over the top.
  outcome = outcome_of("-10 2 20 1", "{across} -4", ramp)
  expect "{outcome.end.position()}" == "({across - 10}, 0)"
}

test "a tip pushes sideways only if its platform is steep" {
  expect path("0 0 2 4", "3 0", each("platform 4 2 14 3", "platform 4 2 14 12")) == "(3, 0)"
  expect path("0 0 2 4", "3 0", "platform 5 0 4 3") == "2/3 (2, 0) [(-1, 0)] (2, 0)"
}

test "a steep platform's tip doesn't snag a box that passes through from its open side" {
  expect path("-3 -10 2 2", "2 18", "platform 0 0 2 3") == "(-1, 8)"
  expect path("1 -10 2 2", "-2 18", "platform -2 3 0 0") == "(-1, 8)"
  expect path("-3 8 2 2", "2 -18", "platform 2 -3 0 0") == "(-1, -10)"

  // This is one short step of the first jump, and then a move along the platform's own line.
  expect path("-2 -1 2 2", "1/9 1", "platform 0 0 2 3") == "(-17/9, 0)"
  expect path("-4 -4 2 2", "4 6", "platform 0 0 2 3") == "(0, 2)"
}

test "the point where two steep platforms meet holds a box that comes at any angle" {
  rise = each(-6..=6)
  outcome = outcome_of("-2 -10 2 20", "1 {rise}", "platform 2 -3 0 0\nplatform 0 0 2 3")
  expect "{outcome.end.position()}" == "(-2, {rise - 10})"
}

test "a seam in a one-way ramp doesn't catch a box that's dropping through it" {
  ramp = each("platform 0 0 4 4\nplatform 4 4 9 9", "platform 2 2 9 9\nplatform 0 0 4 4")
  expect path("3 5 3 3", "0 -9", ramp) == "(3, -4)"
}

test "a tip stays solid if what goes on from it isn't the same ramp" {
  next = each("platform 9 9 4 4", "platform 5 5 9 9", "platform 4 4 9 8", "platform 3 2 9 8")
  expect path("3 9/2 3 3", "0 -1", "platform 0 0 4 4\n{next}") == "1/2 (3, 4) [(0, 1)] (3, 4)"
}

test "a seam doesn't offer a way out that the whole wall lacks" {
  wall = each("wall 0 -4 2 0", "wall 0 -4 1 -2\nwall 1 -2 2 0")
  expect path("0 -2 1 1", "3 2", "platform 4 -1 1 -1\n{wall}")
    == "0 (0, -2) [(0, -1), (-2, 1)] (0, -2)"
}
