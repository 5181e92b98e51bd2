// The segments of a level, and the directions in which they can push a box.
import big { Integer }
import ./geometry { Vector }

pub data Point { x: Int, y: Int }

pub fn Point.vector(self) -> Vector { geometry.vector(@x, @y) }

// `line` is where the scene declares it.
pub data Segment { from: Point, to: Point, line: Int } where from != to

// Where a box can be in relation to a segment. A box that doesn't overlap the segment is wholly on
// at least one of these sides. `front` is to the left of someone who walks from `from` to `to`, if
// y points up. The other four are past the segment's ends, along an axis.
pub type Side = front | back | above | below | left | right

// Returns a vector that points away from the segment, into that side.
pub fn Segment.normal(self, side: Side) -> Vector {
  match side {
    :front => Vector { x: difference(@from.y, @to.y), y: difference(@to.x, @from.x) }
    :back => Vector { x: difference(@to.y, @from.y), y: difference(@from.x, @to.x) }
    :above => geometry.vector(0, 1)
    :below => geometry.vector(0, -1)
    :left => geometry.vector(-1, 0)
    :right => geometry.vector(1, 0)
  }
}

fn difference(a: Int, b: Int) -> Integer { Integer.from_int(a).sub_int(b) }

// Returns how far the segment extends along `direction`, times the length of that vector.
pub fn Segment.reach(self, direction: Vector) -> Integer {
  at_from = direction.dot(@from.vector())
  at_to = direction.dot(@to.vector())
  if at_from.compare(at_to) > 0 { at_from } else { at_to }
}
