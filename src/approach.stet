// Guesses how soon a moving box gets to a part of the level. That only chooses what's looked at
// first, so it can use floats, and no answer depends on it.
import ./band { Band }
import ./geometry { Area, Body, Offset }

// (x, y) is the way that the box is going, and neither is beyond 1.
pub type Approach { start: Area, x: F64, y: F64 }

// A step of up to this many units has nothing far off, so it's quicker to take it all as reached.
const short_step = 32

// `swept` is the area of the whole step.
pub fn Approach.new(body: Body, step: Offset, swept: Area) -> Approach {
  x = step.vector.x
  y = step.vector.y
  length = x.abs().add(y.abs())
  if length.compare(step.scale.mul_int(short_step)) <= 0 {
    return Approach { start: swept, x: 0.0, y: 0.0 }
  }

  Approach {
    start: body.area(),
    x: x.divide_to_float(length) else panic("it's from -1 to 1"),
    y: y.divide_to_float(length) else panic("it's from -1 to 1"),
  }
}

// Returns how long it takes the box to reach both the rectangle and the band.
pub fn Approach.time_to(self, bounds: Area, band: Band) -> F64 {
  along_x = time_to_range((@start.left, @start.right), (bounds.left, bounds.right), @x)
  along_y = time_to_range((@start.bottom, @start.top), (bounds.bottom, bounds.top), @y)
  speed = F64(band.x) * @x + F64(band.y) * @y
  across = time_to_range(band.levels_of(@start), (band.low, band.high), speed)
  max(along_x, max(along_y, across))
}

// Each range is its low end and its high end.
fn time_to_range(box: (i128, i128), target: (i128, i128), speed: F64) -> F64 {
  if target.0 <= box.1 and box.0 <= target.1 { return 0.0 }

  gap = if target.0 > box.1 { target.0 - box.1 } else { target.1 - box.0 }
  time = F64(gap) / speed
  if time > 0.0 { time } else { F64.infinity() }
}
