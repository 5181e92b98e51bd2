// Guesses how soon a moving box gets to a part of the level. That only chooses what's looked at
// first, so it can use floats, and no answer depends on it.
import big { Integer }
import ./band { Band }
import ./geometry { Area, Body, Vector }

// (x, y) is the way that the box is going, and neither is beyond 1.
pub type Approach { start: Area, x: F64, y: F64 }

// `length` is the direction's grid length, which mustn't be 0.
pub fn Approach.new(body: Body, direction: Vector, length: Integer) -> Approach {
  Approach {
    start: body.area(),
    x: direction.x.divide_to_float(length) else panic("it's from -1 to 1"),
    y: direction.y.divide_to_float(length) else panic("it's from -1 to 1"),
  }
}

// Returns how long it takes the box to reach both the rectangle and the band, or none if it's
// already at both.
pub fn Approach.time_to(self, bounds: Area, band: Band) -> F64? {
  along_x = time_to_range((@start.left, @start.right), (bounds.left, bounds.right), @x)
  along_y = time_to_range((@start.bottom, @start.top), (bounds.bottom, bounds.top), @y)
  speed = F64(band.x) * @x + F64(band.y) * @y
  across = time_to_range(band.dot_range(@start), (band.low, band.high), speed)
  time = max(along_x, max(along_y, across))
  if time > 0.0 { time } else { none }
}

// Each range is its low end and its high end.
fn time_to_range(box: (i128, i128), target: (i128, i128), speed: F64) -> F64 {
  if target.0 <= box.1 and box.0 <= target.1 { return 0.0 }

  gap = if target.0 > box.1 { target.0 - box.1 } else { target.1 - box.0 }
  time = F64(gap) / speed
  if time > 0.0 { time } else { F64.infinity() }
}
