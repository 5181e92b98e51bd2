// A strip at any angle that holds some segments. A long slope's rectangle is mostly empty, and can
// cover much of a level, but its band is thin.
import ./geometry { Area }
import ./level { Segment }
import ./touch { touches }

// This is small enough for a dot product with any point to fit in an i128.
type Factor = Int where -(1 << 62) <= it <= 1 << 62

// The points whose dot product with (x, y) is from `low` to `high`.
pub data Band { x: Factor, y: Factor, low: i128, high: i128 }

fn Band.dot(self, x: Int, y: Int) -> i128 { i128(@x) * x + i128(@y) * y }

pub spec fn Band.holds(self, segment: Segment) -> Bool {
  opaque
  @low <= @x * segment.from.x + @y * segment.from.y <= @high
    and @low <= @x * segment.to.x + @y * segment.to.y <= @high
}

// Returns the thinnest band that holds all of the segments, and runs along the first.
pub fn Band.around(segments: [Segment]) -> Band {
  claim every segment in segments { result.holds(segment) }

  first = segments.first() else return Band { x: 0, y: 0, low: 0, high: 0 }
  run = i128(first.to.x) - first.from.x
  rise = i128(first.to.y) - first.from.y

  // A band at any angle is right, and one that's a little off is only wider.
  shrink: i128 = if max(run.abs(), rise.abs()) <= 1 << 62 { 1 } else { 4 }
  var band = Band {
    x: Factor(-rise / shrink),
    y: Factor(run / shrink),
    low: i128.max_value(),
    high: i128.min_value(),
  }

  for segment in segments {
    at_from = band.dot(segment.from.x, segment.from.y)
    at_to = band.dot(segment.to.x, segment.to.y)
    band.low = min(band.low, min(at_from, at_to))
    band.high = max(band.high, max(at_from, at_to))
  }

  band
}

pub fn Band.misses(self, area: Area) -> Bool {
  claim every segment: Segment {
    if result and @holds(segment) { not touches(segment, area.place()) }
  } by {
    touch.gap_is_a_miss(segment, @x, @y, area.place())
    touch.gap_is_a_miss(segment, -@x, -@y, area.place())
  }

  (least, most) = @dot_range(area)
  least > @high or most < @low
}

// Returns the least and the greatest dot product of (x, y) with a point of the area.
pub fn Band.dot_range(self, area: Area) -> (i128, i128) {
  (low_x, high_x) = if @x < 0 { (area.right, area.left) } else { (area.left, area.right) }
  (low_y, high_y) = if @y < 0 { (area.top, area.bottom) } else { (area.bottom, area.top) }
  (@dot(low_x, low_y), @dot(high_x, high_y))
}
