// Gives the box a new size where it stands, if there's room.
import ./clearance { between, is_apart, is_box, is_outside_walls, margin }
import ./fraction { Fraction, Ratio, one }
import ./geometry { Body, Extent, Offset, Place }
import ./level { Level, Segment, Side, has_solid_side, is_solid }
import ./overlap { margin_on, overlaps }
import ./touch { cuts, is_landing_side, touches }

part proofs/resize

// If there's a `blocker`, then `end` is the box as it was.
pub data Resized { end: Body, blocker: Segment? }

// Says that a box that grows steadily is at some time touching the segment, from wholly on that
// side.
spec fn meets_from(side: Side, segment: Segment, from: Place, to: Place) -> Bool {
  opaque
  any time: Ratio {
    time.is_up_to(one())
      and margin(segment, side, between(from, to, time)) >= 0
      and touches(segment, between(from, to, time))
  }
}

// Says that the box would grow over a wall, or into a platform's solid face or a ramp's top.
spec fn is_in_the_way(level: [Segment], segment: Segment, from: Body, to: Body) -> Bool {
  cuts(segment, to.place())
    and (segment.kind is :wall or any side: Side {
      is_landing_side(level, segment, side) and meets_from(side, segment, from.place(), to.place())
    })
}

spec fn is_lesser(least: Ratio, a: Ratio, b: Ratio) -> Bool {
  least.is_same(if b.is_below(a) { b } else { a })
}

// Says that the box is where `start` is, and has the lesser of the two widths and of the two
// heights.
spec fn is_shrunk(body: Body, start: Body, size: Offset) -> Bool {
  opaque
  body.place().corner().is_same(start.place().corner())
    and is_lesser(body.extent().x_ratio(), start.extent().x_ratio(), size.x_ratio())
    and is_lesser(body.extent().y_ratio(), start.extent().y_ratio(), size.y_ratio())
}

// Says that the box gets the size if nothing is in the way, and is otherwise left as it was.
pub spec fn is_resize(level: [Segment], start: Body, size: Offset, resized: Resized) -> Bool {
  opaque
  any shrunk: Body {
    any grown: Body {
      is_shrunk(shrunk, start, size)
        and grown.place().corner().is_same(start.place().corner())
        and grown.place().size().is_same(size.motion())
        and if resized.blocker is some(blocker) {
          resized.end == start
            and level.has(blocker)
            and is_in_the_way(level, blocker, shrunk, grown)
        } else {
          resized.end == grown
            and not any segment in level { is_in_the_way(level, segment, shrunk, grown) }
        }
    }
  }
}

// The box can't be pushed clear, since its position has to stay. So it keeps its size instead.
pub fn attempt(level: Level, start: Body, size: Extent) -> Resized {
  proved require is_outside_walls(level.segments, start)
  claim is_resize(level.segments, start, size, result)

  // These say what must never happen, without that rule.
  claim is_outside_walls(level.segments, result.end)
  claim result.end.place().corner().is_same(start.place().corner())

  shrunk = shrink(start, size)
  grown = Body(start.position(), size)
  prove every segment in level.segments {
    cuts(segment, grown.place()) == not is_apart(segment, grown.place())
  } by {
    touch.cuts_unless_apart(segment, grown.place())
  }

  blocker =
    level.near_box(grown).first_where(segment => stops_growth(level, segment, shrunk, grown))
  Resized { end: if blocker is none { grown } else { start }, blocker }
}

// A box shrinks before it grows, so that it's never anywhere that it neither starts nor ends.
fn shrink(start: Body, size: Extent) -> Body {
  claim is_shrunk(result, start, size)

  had = start.extent()
  width = lesser(had.x(), size.x())
  height = lesser(had.y(), size.y())
  least = Offset(width, height)
  spec both = least
  shrunk = Body(start.position(), least)
  proof same_ratio(shrunk.extent().x_ratio(), both.x_ratio(), width.ratio())
  proof same_ratio(shrunk.extent().y_ratio(), both.y_ratio(), height.ratio())
  shrunk
}

fn lesser(a: Fraction, b: Fraction) -> Fraction {
  if a.compare(b) <= 0 { a } else { b }
}

// With no step, a platform's solid sides are just its face and a ramp's top.
fn stops_growth(level: Level, segment: Segment, from: Body, to: Body) -> Bool {
  claim result == is_in_the_way(level.segments, segment, from, to)

  prove every side: Side {
    segment.kind is :wall
      or has_solid_side(level.segments, segment, side, Offset.zero())
        == is_landing_side(level.segments, segment, side)
  }

  if not overlaps(segment, to) { return false }

  prove every side: Side {
    meets_from(side, segment, from.place(), to.place())
      == closes_last(side, segment, from.place(), to.place())
  } by {
    last_gap_is_met(side, segment, from.place(), to.place())
  }

  segment.kind is :wall
    or Side.all.any(
      side => is_solid(level, segment, side, Offset.zero()) and enters_by(side, segment, from, to)
    )
}

// Every gap closes at a steady rate as the box grows over the segment. It enters by the last.
fn enters_by(side: Side, segment: Segment, from: Body, to: Body) -> Bool {
  claim result == closes_last(side, segment, from.place(), to.place())

  prove every other: Side { Side.all.has(other) }
  margin_on(side, segment, from).sign() >= 0
    and Side.all.all(other => closes_by(other, side, segment, from, to))
}

// Returns true if the gap on the `other` side has closed by the time that the one on `side` does.
fn closes_by(other: Side, side: Side, segment: Segment, from: Body, to: Body) -> Bool {
  claim result == is_closed_by(other, side, segment, from.place(), to.place())

  early = margin_on(other, segment, from).mul(margin_on(side, segment, to))
  late = margin_on(other, segment, to).mul(margin_on(side, segment, from))
  late.compare(early) <= 0
}
