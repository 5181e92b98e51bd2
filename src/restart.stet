// Chooses where an audit goes on from, once it has only the game's word for where the box is.
import ./clearance { is_outside_walls }
import ./fraction { Fraction, one }
import ./geometry { Body, Offset }
import ./level { Level, Segment, Side }
import ./overlap { Obstacles }
import ./region { HalfPlane, Region }
import ./stretch

// Returns the nearest box within the tolerance that has no segment inside it, or failing that, no
// wall. A platform that it can't get clear of doesn't count, or the box would be left in its floor.
pub fn choose(level: Level, logged: Body, tolerance: Fraction) -> Body? {
  claim if result is some(body) {
    is_outside_walls(level.segments, body) and body.place().has_size_of(logged.place())
  }

  nearest_clear(level, logged, tolerance, :all_but(unavoidable(level, logged, tolerance)))
    else nearest_clear(level, logged, tolerance, :walls)
}

// Returns the lines of the platforms that are inside the box at every position within the
// tolerance, where those that join at a seam are one.
fn unavoidable(level: Level, logged: Body, tolerance: Fraction) -> Set<Int> {
  // A wide tolerance can take in the whole level, so first see if any is at the box itself.
  if not level.near_box(logged).any(segment => is_always_across(segment, logged, tolerance)) {
    return Set()
  }

  diagonal = Offset(tolerance, tolerance)
  area = logged.moved(diagonal, fraction.whole(-1)).swept_area(diagonal.times(fraction.whole(2)))
  platforms = level.near(area).filter(segment => is_always_across(segment, logged, tolerance))
  var lines = Set<Int>()
  for joined in stretch.join(platforms) {
    if not Side.all.any(side => can_get_to(side, joined.whole, logged, tolerance)) {
      lines.extend(joined.pieces.map(piece => piece.line))
    }
  }

  lines
}

// Returns true for a platform whose line goes through the box wherever the tolerance lets it be.
fn is_always_across(segment: Segment, logged: Body, tolerance: Fraction) -> Bool {
  segment.kind is :platform
    and not can_get_to(:front, segment, logged, tolerance)
    and not can_get_to(:back, segment, logged, tolerance)
}

fn can_get_to(side: Side, segment: Segment, logged: Body, tolerance: Fraction) -> Bool {
  shifts_to_side(side, segment, logged).comes_within(tolerance)
}

// Shifts from the logged position that are still to be searched, and the shortest of them.
data Part { shifts: Region, shortest: Offset }

// Tries the shortest shift that's left. If that puts a segment inside the box, its part is split
// into the pieces that are on each side of that segment. So only the segments that are in the way
// are looked at, however large the tolerance is.
fn nearest_clear(level: Level, logged: Body, tolerance: Fraction, obstacles: Obstacles) -> Body? {
  claim if result is some(body) {
    is_outside_walls(level.segments, body) and body.place().has_size_of(logged.place())
  }

  var parts = Heap<Part>()
  parts.push(Part { shifts: Region.square(tolerance), shortest: Offset.zero() }, comes_first)
  while parts.pop(comes_first) is some(tried) {
    body = logged.moved(tried.shortest, fraction.whole(1))
    proof geometry.size_is_kept(logged.place(), tried.shortest, one(), body.place())
    segment = overlap.first_inside(level, body, obstacles) else return body
    var rest = tried.shifts
    for side in Side.all {
      clear = shifts_to_side(side, segment, logged)
      shifts = rest.clipped(clear)

      // No piece has the shift of 0, which was tried first, so its shortest is on an edge.
      if shifts.nearest_edge_point() is some(shortest) {
        parts.push(Part { shifts, shortest }, comes_first)
      }

      rest = rest.clipped(clear.flipped())
    }
  }

  none
}

// Returns the shifts that put the box wholly on that side of the segment.
fn shifts_to_side(side: Side, segment: Segment, body: Body) -> HalfPlane {
  HalfPlane {
    normal: segment.normal(side),
    least: Fraction { top: overlap.margin_on(side, segment, body).neg(), bottom: body.scale },
  }
}

fn comes_first(first: Part, second: Part) -> Bool {
  a = first.shortest
  b = second.shortest
  by_length = a.length_squared().compare(b.length_squared())
  if by_length != 0 { return by_length < 0 }

  by_height = a.y().compare(b.y())
  if by_height != 0 { by_height > 0 } else { a.x().compare(b.x()) < 0 }
}
