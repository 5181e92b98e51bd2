// Convex sets of positions, such as all those that are within the tolerance of a logged one.
import big { Integer }
import ./fraction { Fraction }
import ./geometry { Offset, Vector, vector }

// The positions whose dot product with `normal` is `least` or more.
pub data HalfPlane { normal: Vector, least: Fraction }

// Returns the half-plane that has `point` on its edge, and that `normal` points into.
pub fn HalfPlane.through(point: Offset, normal: Vector) -> HalfPlane {
  HalfPlane { normal, least: Fraction { top: normal.dot(point.vector), bottom: point.scale } }
}

// Returns the other half, which has the same edge.
pub fn HalfPlane.flipped(self) -> HalfPlane {
  HalfPlane { normal: @normal.negated(), least: @least.negated() }
}

// Returns true if some point of the half-plane is within `distance` of the origin on each axis.
pub fn HalfPlane.comes_within(self, distance: Fraction) -> Bool {
  furthest = distance.top.mul(@normal.grid_length())
  Fraction { top: furthest, bottom: distance.bottom }.compare(@least) >= 0
}

// This is 0 on the edge and above 0 inside. It's multiplied by the point's scale.
fn HalfPlane.depth(self, point: Offset) -> Integer {
  @normal.dot(point.vector).mul(@least.bottom).sub(@least.top.mul(point.scale))
}

// A convex polygon, including its edges. It may be just a line or a point, or be empty.
pub type Region { corners: List<Offset> }

pub fn Region.line(from: Offset, to: Offset) -> Region { Region { corners: [from, to] } }

// Returns the points that are within `distance` of the origin on each axis.
pub fn Region.square(distance: Fraction) -> Region {
  signs = [vector(1, 1), vector(-1, 1), vector(-1, -1), vector(1, -1)]
  Region {
    corners: signs[..].map(sign => Offset {
      vector: sign.times(distance.top),
      scale: distance.bottom,
    }),
  }
}

pub fn Region.is_empty(self) -> Bool { @corners.is_empty() }

// Returns the part that's in the half-plane.
pub fn Region.clipped(self, half: HalfPlane) -> Region {
  depths = @corners.map(corner => half.depth(corner))
  var corners = List<Offset>()
  for index, corner in @corners {
    next = (index + 1) % @corners.size
    if depths[index].sign() >= 0 { corners.push_unique(corner) }
    if depths[index].sign() * depths[next].sign() < 0 {
      corners.push_unique(crossing(corner, depths[index].abs(), @corners[next], depths[next].abs()))
    }
  }

  Region { corners }
}

// Returns true if some point of the region is within `distance` of the origin on each axis.
pub fn Region.comes_within(self, distance: Fraction) -> Bool {
  var inside = copy self
  for normal in [vector(1, 0), vector(-1, 0), vector(0, 1), vector(0, -1)] {
    inside = inside.clipped(HalfPlane { normal, least: distance.negated() })
  }

  not inside.is_empty()
}

// Returns where the line between two points crosses an edge that they're on opposite sides of.
fn crossing(a: Offset, a_depth: Integer, b: Offset, b_depth: Integer) -> Offset {
  Offset {
    vector: a.vector.times(b_depth).plus(b.vector.times(a_depth)),
    scale: a.scale.mul(b_depth).add(b.scale.mul(a_depth)),
  }.reduced()
}

// Returns the point of the region's edges that's nearest the origin, or none if it's empty.
pub fn Region.nearest_edge_point(self) -> Offset? {
  var nearest: Offset? = none
  for index, corner in @corners {
    point = nearest_on_line(corner, @corners[(index + 1) % @corners.size])
    if nearest is some(other) and point.length_squared().compare(other.length_squared()) >= 0 {
      continue
    }

    nearest = point
  }

  nearest
}

fn nearest_on_line(from: Offset, to: Offset) -> Offset {
  along = to.minus(from).vector
  if along.dot(from.vector).sign() >= 0 { return from }
  if along.dot(to.vector).sign() <= 0 { to } else { from.without(along) }
}
