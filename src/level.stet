// The segments of a level, and the directions in which they can push a box.
import big { Integer }
import ./clearance { heading }
import ./fraction { Ratio, one }
import ./geometry { Area, Body, Offset, Vector }
import ./search { Search }
import ./touch { has_no_gap, touches }
import ./tree { Tree }

part proofs/level

pub data Point { x: Int, y: Int }

pub fn Point.vector(self) -> Vector { geometry.vector(@x, @y) }

// A wall is solid all round. A platform is one-way, and its solid side is its front.
pub type Kind = wall | platform

// `line` is where the scene declares it.
pub data Segment { kind: Kind, from: Point, to: Point, line: Int } where from != to

pub type Level { pub readonly segments: List<Segment>, tree: Tree }
  claim @tree.is_bounded()
  claim every segment: Segment { @tree.has(segment) == @segments.has(segment) }

pub fn Level.new(segments: [Segment]) -> Level { Level { segments, tree: Tree(segments) } }

// Returns a list that has every segment that touches the area. It's in the scene's order, since
// of several that block a resize or are inside the box, the one on the lowest line is named.
pub fn Level.near(self, area: Area) -> List<Segment> {
  claim every segment in result { @segments.has(segment) }
  claim every segment in @segments {
    if touches(segment, area.place()) { result.has(segment) }
  }

  @tree.near(area).sorted_by(segment => segment.line)
}

// Returns what's near the box where it stands. Any other segment has a gap from the box, so it's
// neither inside it nor in its way.
pub fn Level.near_box(self, body: Body) -> List<Segment> {
  claim every segment in result { @segments.has(segment) }
  claim every segment in @segments { result.has(segment) or not has_no_gap(segment, body.place()) }

  area = body.area()
  prove every segment in @segments {
    if not touches(segment, area.place()) { not has_no_gap(segment, body.place()) }
  } by {
    touch.covered_has_gap(segment, area, body.place())
  }

  @near(area)
}

// Starts a search of all the segments, for a box that makes that step.
pub fn Level.search(self, body: Body, step: Offset) -> Search {
  from self
  claim every segment: Segment { result.has(segment) == @segments.has(segment) }

  Search(@tree, body, step)
}

// Where a box can be in relation to a segment. A box that doesn't overlap the segment is wholly on
// at least one of these sides. `front` is to the left of someone who walks from `from` to `to`, if
// y points up. The other four are past the segment's ends, along an axis.
pub type Side = front | back | above | below | left | right

pub spec fn Segment.normal_x(self, side: Side) -> Int {
  match side {
    :front => @from.y - @to.y
    :back => @to.y - @from.y
    :above | :below => 0
    :left => -1
    :right => 1
  }
}

pub spec fn Segment.normal_y(self, side: Side) -> Int {
  match side {
    :front => @to.x - @from.x
    :back => @from.x - @to.x
    :above => 1
    :below => -1
    :left | :right => 0
  }
}

// Returns a vector that points away from the segment, into that side.
pub fn Segment.normal(self, side: Side) -> Vector {
  claim result.x.value() == @normal_x(side) and result.y.value() == @normal_y(side)

  match side {
    :front => Vector { x: difference(@from.y, @to.y), y: difference(@to.x, @from.x) }
    :back => Vector { x: difference(@to.y, @from.y), y: difference(@from.x, @to.x) }
    :above => geometry.vector(0, 1)
    :below => geometry.vector(0, -1)
    :left => geometry.vector(-1, 0)
    :right => geometry.vector(1, 0)
  }
}

fn difference(a: Int, b: Int) -> Integer { Integer.from_int(a).sub_int(b) }

pub fn goes_into(step: Offset, segment: Segment, side: Side) -> Bool {
  claim result == (heading(segment, side, step) < 0)

  segment.normal(side).dot(step.vector).sign() < 0
}

pub spec fn Segment.reach_along(self, x: Int, y: Int) -> Int {
  max(x * @from.x + y * @from.y, x * @to.x + y * @to.y)
}

// Returns how far the segment extends along `direction`, times the length of that vector.
pub fn Segment.reach(self, direction: Vector) -> Integer {
  claim result.value() == @reach_along(direction.x.value(), direction.y.value())

  at_from = direction.dot(@from.vector())
  at_to = direction.dot(@to.vector())
  if at_from.compare(at_to) > 0 { at_from } else { at_to }
}

pub fn Segment.is_outside(self, area: Area) -> Bool {
  max(@from.x, @to.x) < area.left
    or min(@from.x, @to.x) > area.right
    or max(@from.y, @to.y) < area.bottom
    or min(@from.y, @to.y) > area.top
}

pub spec fn Segment.is_within(self, area: Area) -> Bool {
  area.left <= min(@from.x, @to.x)
    and max(@from.x, @to.x) <= area.right
    and area.bottom <= min(@from.y, @to.y)
    and max(@from.y, @to.y) <= area.top
}

// Says that a push into that side is at less than a right angle to a push from the front.
pub spec fn Segment.faces_front(self, side: Side) -> Bool {
  @normal_x(side) * @normal_x(:front) + @normal_y(side) * @normal_y(:front) > 0
}

// Says that the point is on this segment's line, though it may be past an end.
spec fn Segment.lines_up_with(self, point: Point) -> Bool {
  @normal_x(:front) * (point.x - @from.x) + @normal_y(:front) * (point.y - @from.y) == 0
}

pub spec fn Segment.is_aligned_with(self, other: Segment) -> Bool {
  @lines_up_with(other.from) and @lines_up_with(other.to)
}

// The end that's furthest into that side, of the four that are along an axis.
spec fn Segment.tip(self, side: Side) -> Point {
  if @normal_x(side) * (@to.x - @from.x) + @normal_y(side) * (@to.y - @from.y) > 0 {
    @to
  } else {
    @from
  }
}

// Says that the segment is tilted, and that its end on that side pushes toward its front. One at 45
// degrees or less never pushes sideways.
spec fn Segment.has_solid_tip(self, side: Side) -> Bool {
  run = max(@to.x - @from.x, @from.x - @to.x)
  rise = max(@to.y - @from.y, @from.y - @to.y)
  run > 0
    and rise > 0
    and @faces_front(side)
    and (side is :above | :below or (side is :left | :right and rise > run))
}

// Says that this is a platform that has the same line and front as `other`, covers its tip on that
// side, and goes further.
spec fn Segment.continues(self, other: Segment, side: Side) -> Bool {
  opaque
  x = @normal_x(side)
  y = @normal_y(side)
  @kind is :platform
    and other.is_aligned_with(self)
    and @normal_x(:front) * other.normal_x(:front) + @normal_y(:front) * other.normal_y(:front) > 0
    and min(@from.x, @to.x) <= other.tip(side).x <= max(@from.x, @to.x)
    and @reach_along(x, y) > other.reach_along(x, y)
}

// Says that the segment is tilted and solid from above, that no platform carries on from its upper
// end, and that the side is the one over that end. The same goes upside down.
pub spec fn is_ramp_top(level: [Segment], segment: Segment, side: Side) -> Bool {
  segment.from.y != segment.to.y
    and ((side is :above and segment.from.x < segment.to.x)
      or (side is :below and segment.from.x > segment.to.x))
    and not any other in level { other.continues(segment, side) }
}

// A wall is solid on every side. A platform is on its front, and at a tip that isn't a seam. A tip
// pushes sideways only against a step that the front would stop too.
pub spec fn has_solid_side(level: [Segment], segment: Segment, side: Side, step: Offset) -> Bool {
  opaque
  segment.kind is :wall
    or side is :front
    or (segment.has_solid_tip(side)
      and (side is :above | :below or heading(segment, :front, step) < 0)
      and not any other in level { other.continues(segment, side) })
}

// Returns true if the segment, which is one of the level's, stops a step from that side.
pub fn is_solid(level: Level, segment: Segment, side: Side, step: Offset) -> Bool {
  claim result == has_solid_side(level.segments, segment, side, step)
  claim if segment.kind is :wall or side is :front { result }
  claim if segment.kind is :platform and result { segment.faces_front(side) }

  if segment.kind is :wall or side is :front { return true }

  // A box that jumps up through a steep ramp can clip its low end, which mustn't snag it.
  if side is :left | :right and not goes_into(step, segment, :front) { return false }

  // A tip that another platform carries on from is only a seam. If it were solid, it would snag a
  // box that's partway through the other.
  tip = segment.solid_tip(side) else return false
  at_tip = Area { left: tip.x, right: tip.x, bottom: tip.y, top: tip.y }
  prove every other in level.segments {
    if other.continues(segment, side) { touches(other, at_tip.place()) }
  } by {
    tip_is_covered(other, segment, side, at_tip)
  }

  not level.near(at_tip).any(other => other.carries_on(segment, tip, side))
}

// A tilted platform has an end that sticks out toward its solid side, such as the top of a ramp.
// Returns that end if it holds a box on this side. A gentle slope's never pushes sideways, since a
// walker who meets its low end is mostly underneath it.
fn Segment.solid_tip(self, side: Side) -> Point? {
  claim if @has_solid_tip(side) { result == @tip(side) } else { result is none }

  if @from.x == @to.x or @from.y == @to.y { return none }

  is_steep = difference(@to.y, @from.y).abs().compare(difference(@to.x, @from.x).abs()) > 0
  match side {
    :above if @to.x > @from.x => if @to.y > @from.y { @to } else { @from }
    :below if @to.x < @from.x => if @to.y < @from.y { @to } else { @from }
    :left if is_steep and @to.y > @from.y => if @to.x < @from.x { @to } else { @from }
    :right if is_steep and @to.y < @from.y => if @to.x > @from.x { @to } else { @from }
    else => none
  }
}

// Returns true if this platform is in line with `other`, faces the same way, and goes on past the
// tip that `other` has on that side.
fn Segment.carries_on(self, other: Segment, tip: Point, side: Side) -> Bool {
  claim if tip == other.tip(side) { result == @continues(other, side) }

  if @kind is not :platform or not min(@from.x, @to.x) <= tip.x <= max(@from.x, @to.x) {
    return false
  }

  outward = @normal(side)
  other.has_on_its_line(@from)
    and other.has_on_its_line(@to)
    and @normal(:front).dot(other.normal(:front)).sign() > 0
    and @reach(outward).compare(other.reach(outward)) > 0
}

fn Segment.has_on_its_line(self, point: Point) -> Bool {
  claim result == @lines_up_with(point)

  @normal(:front)
    .dot(Vector { x: difference(point.x, @from.x), y: difference(point.y, @from.y) })
    .is_zero()
}
