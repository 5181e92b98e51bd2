import ./written

// Returns the line of the first obstacle that's inside a 2 by 2 box at the origin.
fn line_inside(segments: Str, obstacles: Obstacles) -> Int? {
  first_inside(written.level(segments), written.body("0 0", "2 2"), obstacles)?.line
}

test "a segment that only touches the box isn't inside it" {
  segment = each("wall -9 0 9 0", "wall 2 1 9 1", "wall 1 3 3 1", "platform 2 -9 2 9")
  expect line_inside(segment, :all_but(Set())) is none
}

test "of the obstacles that are inside the box, the one on the lowest line is found" {
  segments = "platform 0 1 9 1\nplatform 0 0 2 2\nwall 1 -9 1 9\nwall -9 1 9 1"
  expect line_inside(segments, :all_but(Set())) == 1
  expect line_inside(segments, :all_but(Set.of([1]))) == 2
  expect line_inside(segments, :walls) == 3
}
