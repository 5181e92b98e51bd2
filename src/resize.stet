// Gives the box a new size where it stands, if there's room.
import ./clearance { is_outside_walls }
import ./fraction { Fraction }
import ./geometry { Body, Extent, Offset }
import ./level { Level, Segment, Side, is_solid }
import ./sweep { margin_on }

// If there's a `blocker`, then `end` is the box as it was.
pub data Resized { end: Body, blocker: Segment? }

// The box can't be pushed clear, since its position has to stay. So it keeps its size instead.
pub fn attempt(level: Level, start: Body, size: Extent) -> Resized {
  proved require is_outside_walls(level.segments, start)
  claim is_outside_walls(level.segments, result.end)
  claim result.end.place().corner().is_same(start.place().corner())

  // It shrinks before it grows, so that it's never anywhere that it neither starts nor ends.
  had = start.extent()
  shrunk = Body(start.position(), Offset(lesser(had.x(), size.x()), lesser(had.y(), size.y())))
  grown = Body(start.position(), size)
  nearby = level.near(grown.swept_area(Offset.zero()))
  blocker = nearby.first_where(segment => stops_growth(level, segment, shrunk, grown))
  Resized { end: if blocker is none { grown } else { start }, blocker }
}

fn lesser(a: Fraction, b: Fraction) -> Fraction {
  if a.compare(b) <= 0 { a } else { b }
}

// With no step, a platform's solid sides are just its face and a ramp's top.
fn stops_growth(level: Level, segment: Segment, from: Body, to: Body) -> Bool {
  if not sweep.overlaps(segment, to) { return false }

  segment.kind is :wall
    or Side.all.any(
      side => is_solid(level, segment, side, Offset.zero()) and enters_by(side, segment, from, to)
    )
}

// Every gap closes at a steady rate as the box grows over the segment. It enters by the last.
fn enters_by(side: Side, segment: Segment, from: Body, to: Body) -> Bool {
  gap = margin_on(side, segment, from)
  depth = margin_on(side, segment, to).neg()
  gap.sign() >= 0 and Side.all.all(other => {
    margin_on(other, segment, from).mul(depth).add(margin_on(other, segment, to).mul(gap)).sign()
      <= 0
  })
}
