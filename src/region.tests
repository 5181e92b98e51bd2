fn point(x: Int, y: Int) -> Offset { Offset(fraction.whole(x), fraction.whole(y)) }

// The points with a * x + b * y >= least.
fn half(a: Int, b: Int, least: Int) -> HalfPlane {
  HalfPlane { normal: vector(a, b), least: fraction.whole(least) }
}

fn square(distance: Int) -> Region { Region.square(fraction.whole(distance)) }

fn nearest(region: Region) -> Text { "{region.nearest_edge_point() else return "empty"}" }

test "a clipped square keeps its corners in order" {
  expect "{square(2).clipped(half(1, 2, 3)).corners}" == "[(2, 2), (-1, 2), (2, 1/2)]"
  expect square(2).clipped(half(1, 0, -2)) == square(2)
}

test "an edge belongs to both halves, so a region can shrink to a line or a point" {
  edge = half(1, 0, 1)
  expect "{square(2).clipped(edge).clipped(edge.flipped()).corners}" == "[(1, 2), (1, -2)]"
  expect "{square(2).clipped(half(1, 1, 4)).corners}" == "[(2, 2)]"
  expect square(2).clipped(half(1, 1, 5)).is_empty()
  expect "{square(0).clipped(half(1, 1, 0)).corners}" == "[(0, 0)]"
}

test "a line is cut where it crosses the edge" {
  line = Region.line(point(0, 0), point(3, 1))
  expect "{line.clipped(HalfPlane.through(point(1, 9), vector(1, 0))).corners}"
    == "[(1, 1/3), (3, 1)]"
}

test "the nearest point is on an edge or at a corner" {
  expect nearest(square(2).clipped(half(1, 2, 3))) == "(3/5, 6/5)"
  expect nearest(square(2).clipped(half(1, 4, 9))) == "(1, 2)"
  expect nearest(square(2).clipped(half(1, 1, 4))) == "(2, 2)"
  expect nearest(square(2).clipped(half(1, 1, 5))) == "empty"
}
