// The segments of a level, and the directions in which they can push a box.
import big { Integer }
import ./geometry { Area, Vector }

pub data Point { x: Int, y: Int }

pub fn Point.vector(self) -> Vector { geometry.vector(@x, @y) }

// A wall is solid all round. A platform is one-way, and its solid side is its front.
pub type Kind = wall | platform

// `line` is where the scene declares it.
pub data Segment { kind: Kind, from: Point, to: Point, line: Int } where from != to

// Where a box can be in relation to a segment. A box that doesn't overlap the segment is wholly on
// at least one of these sides. `front` is to the left of someone who walks from `from` to `to`, if
// y points up. The other four are past the segment's ends, along an axis.
pub type Side = front | back | above | below | left | right

pub spec fn Segment.normal_x(self, side: Side) -> Int {
  match side {
    :front => @from.y - @to.y
    :back => @to.y - @from.y
    :above | :below => 0
    :left => -1
    :right => 1
  }
}

pub spec fn Segment.normal_y(self, side: Side) -> Int {
  match side {
    :front => @to.x - @from.x
    :back => @from.x - @to.x
    :above => 1
    :below => -1
    :left | :right => 0
  }
}

// Returns a vector that points away from the segment, into that side.
pub fn Segment.normal(self, side: Side) -> Vector {
  claim result.x.value() == @normal_x(side) and result.y.value() == @normal_y(side)

  match side {
    :front => Vector { x: difference(@from.y, @to.y), y: difference(@to.x, @from.x) }
    :back => Vector { x: difference(@to.y, @from.y), y: difference(@from.x, @to.x) }
    :above => geometry.vector(0, 1)
    :below => geometry.vector(0, -1)
    :left => geometry.vector(-1, 0)
    :right => geometry.vector(1, 0)
  }
}

fn difference(a: Int, b: Int) -> Integer { Integer.from_int(a).sub_int(b) }

pub spec fn Segment.reach_along(self, x: Int, y: Int) -> Int {
  max(x * @from.x + y * @from.y, x * @to.x + y * @to.y)
}

// Returns how far the segment extends along `direction`, times the length of that vector.
pub fn Segment.reach(self, direction: Vector) -> Integer {
  claim result.value() == @reach_along(direction.x.value(), direction.y.value())

  at_from = direction.dot(@from.vector())
  at_to = direction.dot(@to.vector())
  if at_from.compare(at_to) > 0 { at_from } else { at_to }
}

pub fn Segment.is_outside(self, area: Area) -> Bool {
  max(@from.x, @to.x) < area.left
    or min(@from.x, @to.x) > area.right
    or max(@from.y, @to.y) < area.bottom
    or min(@from.y, @to.y) > area.top
}

// Says that a push into that side is at less than a right angle to a push from the front.
pub spec fn Segment.faces_front(self, side: Side) -> Bool {
  @normal_x(side) * @normal_x(:front) + @normal_y(side) * @normal_y(:front) > 0
}

// Returns true if the segment, which is one of the level's, stops a box that comes from that side.
pub fn is_solid(level: [Segment], segment: Segment, side: Side) -> Bool {
  claim if segment.kind is :wall or side is :front { result }
  claim if segment.kind is :platform and result { segment.faces_front(side) }

  if segment.kind is :wall or side is :front { return true }

  // A tip that another platform carries on from is only a seam. If it were solid, it would snag a
  // box that's partway through the other.
  tip = segment.solid_tip(side) else return false
  not level.any(other => other.carries_on(segment, tip, side))
}

// A tilted platform has an end that sticks out toward its solid side, such as the top of a ramp.
// Returns that end if it holds a box on this side. A gentle slope's never pushes sideways, since a
// walker who meets its low end is mostly underneath it.
fn Segment.solid_tip(self, side: Side) -> Point? {
  if @from.x == @to.x or @from.y == @to.y { return none }

  is_steep = difference(@to.y, @from.y).abs().compare(difference(@to.x, @from.x).abs()) > 0
  match side {
    :above if @to.x > @from.x => if @to.y > @from.y { @to } else { @from }
    :below if @to.x < @from.x => if @to.y < @from.y { @to } else { @from }
    :left if is_steep and @to.y > @from.y => if @to.x < @from.x { @to } else { @from }
    :right if is_steep and @to.y < @from.y => if @to.x > @from.x { @to } else { @from }
    else => none
  }
}

// Returns true if this platform is in line with `other`, faces the same way, and goes on past the
// tip that `other` has on that side.
fn Segment.carries_on(self, other: Segment, tip: Point, side: Side) -> Bool {
  if @kind is not :platform or not min(@from.x, @to.x) <= tip.x <= max(@from.x, @to.x) {
    return false
  }

  front = @normal(:front).direction()
  outward = @normal(side)
  front == other.normal(:front).direction()
    and @reach(front) == other.reach(front)
    and @reach(outward).compare(other.reach(outward)) > 0
}
