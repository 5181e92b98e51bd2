// Finds when a box that moves in a straight line first runs into a segment.
//
// The box is clear of a segment for as long as it's wholly on one of the segment's six sides. Its
// gap on each side changes at a steady rate, so the time at which that closes is one fraction. No
// position along the way is sampled, which is why speed makes no difference.
import big { Integer }
import ./fraction { Fraction }
import ./geometry { Body, Offset, Vector }
import ./level { Segment, Side, is_solid }

// After the fraction t of a step, the gap is a positive multiple of `size + rate * t`.
data Gap { side: Side, size: Integer, rate: Integer }

fn gap_on(side: Side, segment: Segment, body: Body, step: Offset) -> Gap {
  Gap {
    side,
    size: clearance(side, segment, body).mul(step.scale),
    rate: segment.normal(side).dot(step.vector).mul(body.scale),
  }
}

// This is 0 or more if the box is wholly on that side of the segment.
fn clearance(side: Side, segment: Segment, body: Body) -> Integer {
  normal = segment.normal(side)
  normal.dot(body.rearmost_corner(normal)).sub(segment.reach(normal).mul(body.scale))
}

fn Gap.sign_at(self, time: Fraction) -> Int {
  @size.mul(time.bottom).add(@rate.mul(time.top)).sign()
}

// A box that only touches a segment doesn't overlap it.
pub fn overlaps(segment: Segment, body: Body) -> Bool {
  Side.all.all(side => clearance(side, segment, body).sign() < 0)
}

// `sides` has the one that the box comes from, or two if an end pokes at the box's corner.
data Impact { time: Fraction, sides: List<Side> }

// Returns the moment after which the box would overlap the segment, if that's within the step. A
// box that's already partway through a platform has no such moment.
fn impact(segment: Segment, body: Body, step: Offset) -> Impact? {
  gaps = Side.all.map(side => gap_on(side, segment, body, step))
  if gaps.any(gap => gap.size.sign() >= 0 and gap.rate.sign() >= 0) { return none }

  time = try last_to_close(gaps)
  if time.compare(fraction.whole(1)) > 0 { return none }

  // If another gap has opened by then, the box goes past the segment's end.
  if gaps.any(gap => gap.rate.sign() >= 0 and gap.sign_at(time) >= 0) { return none }

  // A box that touches the segment's face hits only that, even at the very end. So the ends that
  // meet at a seam are never surfaces.
  touching = gaps.filter(gap => gap.sign_at(time) == 0).map(gap => gap.side)
  faces = touching.filter(side => side is :front | :back)
  Impact { time, sides: if faces.is_empty() { touching } else { faces } }
}

// Returns when the last of the gaps that are open and shrinking closes, or none if there are none.
fn last_to_close(gaps: [Gap]) -> Fraction? {
  var latest: Fraction? = none
  for gap in gaps {
    if gap.size.sign() < 0 or gap.rate.sign() >= 0 { continue }
    time = Fraction { top: gap.size, bottom: gap.rate.neg() }
    if latest is some(other) and time.compare(other) <= 0 { continue }
    latest = time
  }

  latest
}

pub data Surface { segment: Segment, side: Side }

pub fn Surface.normal(self) -> Vector { @segment.normal(@side).direction() }

// All that the box runs into at one moment, in the level's order.
pub data Hit { time: Fraction, surfaces: List<Surface> }

pub fn first_hit(level: [Segment], body: Body, step: Offset) -> Hit? {
  area = body.swept_area(step)
  var first: Hit? = none
  for segment in level {
    if segment.is_outside(area) { continue }  // This spares most segments the exact arithmetic.

    found = impact(segment, body, step) else continue
    solid_sides = found.sides.filter(side => is_solid(level, segment, side))
    if solid_sides.is_empty() { continue }

    surfaces = solid_sides.map(side => Surface { segment, side })
    if edit first is some(hit) and found.time.compare(hit.time) >= 0 {
      if found.time.compare(hit.time) == 0 { hit.surfaces.append(surfaces) }
    } else {
      first = Hit { time: found.time, surfaces }
    }
  }

  first
}
