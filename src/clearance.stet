// What it means for a box to be clear of a segment, for claims to use. None of this is built.
import ./fraction { Ratio, one }
import ./geometry { Body, Offset, Place }
import ./level { Segment, Side, has_solid_side }

part proofs/clearance

// Says that the point at the fraction `along` of the segment is strictly inside the box.
pub spec fn is_inside(segment: Segment, along: Ratio, box: Place) -> Bool {
  x = (segment.from.x * (along.bottom - along.top) + segment.to.x * along.top) * box.scale
  y = (segment.from.y * (along.bottom - along.top) + segment.to.y * along.top) * box.scale
  box.x * along.bottom < x < (box.x + box.width) * along.bottom
    and box.y * along.bottom < y < (box.y + box.height) * along.bottom
}

// The box at the fraction `time` of the straight line from `start` to `end`.
pub spec fn between(start: Place, end: Place, time: Ratio) -> Place {
  a = start.rescaled(end.scale * (time.bottom - time.top))
  b = end.rescaled(start.scale * time.top)
  Place {
    x: a.x + b.x,
    y: a.y + b.y,
    width: a.width + b.width,
    height: a.height + b.height,
    scale: a.scale + b.scale,
  }
}

// Says that no point of the segment is ever inside a box that goes straight from `start` to `end`.
pub spec fn never_cuts(segment: Segment, start: Place, end: Place) -> Bool {
  opaque
  every time: Ratio {
    every along: Ratio {
      if time.is_up_to(one()) and along.is_up_to(one()) {
        not is_inside(segment, along, between(start, end, time))
      }
    }
  }
}

// How far the whole box is past the whole segment in the direction (x, y), times a positive number.
pub spec fn margin_along(segment: Segment, x: Int, y: Int, box: Place) -> Int {
  rear_x = if x < 0 { box.x + box.width } else { box.x }
  rear_y = if y < 0 { box.y + box.height } else { box.y }
  x * rear_x + y * rear_y - segment.reach_along(x, y) * box.scale
}

// This is 0 or more if the box is wholly on that side of the segment.
pub spec fn margin(segment: Segment, side: Side, box: Place) -> Int {
  opaque
  margin_along(segment, segment.normal_x(side), segment.normal_y(side), box)
}

pub spec fn is_apart(segment: Segment, box: Place) -> Bool {
  margin(segment, :front, box) >= 0
    or margin(segment, :back, box) >= 0
    or margin(segment, :above, box) >= 0
    or margin(segment, :below, box) >= 0
    or margin(segment, :left, box) >= 0
    or margin(segment, :right, box) >= 0
}

pub spec fn is_outside_walls(level: [Segment], body: Body) -> Bool {
  every wall in level {
    if wall.kind is :wall { is_apart(wall, body.place()) }
  }
}

// This is below 0 if the step goes toward the segment from that side.
pub spec fn heading(segment: Segment, side: Side, step: Offset) -> Int {
  segment.normal_x(side) * step.vector.x.value() + segment.normal_y(side) * step.vector.y.value()
}

// Says that the box is wholly on that side of the segment, and that the step is toward it.
pub spec fn arrives_from(side: Side, segment: Segment, body: Body, step: Offset) -> Bool {
  margin(segment, side, body.place()) >= 0 and heading(segment, side, step) < 0
}

// Says that the step crosses the platform's line from the solid side toward the open one, or else
// that it's a landing. That's a fall from wholly above a platform that's solid from above, or the
// same upside down.
pub spec fn comes_from_solid_side(platform: Segment, body: Body, step: Offset) -> Bool {
  heading(platform, :front, step) < 0
    or (platform.from.x < platform.to.x and arrives_from(:above, platform, body, step))
    or (platform.from.x > platform.to.x and arrives_from(:below, platform, body, step))
}

// Says that the box is wholly on one face of the segment's line, and that the step is along that
// line or away from it.
pub spec fn skims(segment: Segment, body: Body, step: Offset) -> Bool {
  (margin(segment, :front, body.place()) >= 0 and heading(segment, :front, step) >= 0)
    or (margin(segment, :back, body.place()) >= 0 and heading(segment, :back, step) >= 0)
}

// Says that the box is apart from the segment for the whole step, up to the fraction `until`.
pub spec fn stays_apart(segment: Segment, body: Body, step: Offset, until: Ratio) -> Bool {
  opaque
  every time: Ratio {
    if time.is_up_to(until) { is_apart(segment, body.place().after(step, time)) }
  }
}

// Says that the box isn't wholly on that side of the segment, or that the step takes it off that
// side at once.
pub spec fn is_shut(side: Side, segment: Segment, box: Place, step: Offset) -> Bool {
  margin(segment, side, box) < 0
    or (margin(segment, side, box) == 0 and heading(segment, side, step) < 0)
}

// Says that the box is apart from the segment, but wouldn't be after any of the step.
pub spec fn runs_into(segment: Segment, box: Place, step: Offset) -> Bool {
  opaque
  is_apart(segment, box) and every side: Side { is_shut(side, segment, box, step) }
}

// Says that the box is right against that side of the segment. If it's against a face, even at the
// very end, then it isn't against the end too.
pub spec fn is_against(side: Side, segment: Segment, box: Place) -> Bool {
  margin(segment, side, box) == 0
    and (side is :front | :back
      or (margin(segment, :front, box) != 0 and margin(segment, :back, box) != 0))
}

// Says that this side of the segment, which is one of the level's, holds the box back from the
// step.
pub spec fn blocks(
  level: [Segment],
  segment: Segment,
  side: Side,
  box: Place,
  step: Offset,
) -> Bool {
  opaque
  runs_into(segment, box, step)
    and is_against(side, segment, box)
    and has_solid_side(level, segment, side, step)
}

pub spec fn is_blocked(level: [Segment], box: Place, step: Offset) -> Bool {
  opaque
  any segment in level {
    any side: Side { blocks(level, segment, side, box, step) }
  }
}

// Says that nothing blocks the step at any time before the fraction `until` of it.
pub spec fn is_free_before(level: [Segment], body: Body, step: Offset, until: Ratio) -> Bool {
  opaque
  every time: Ratio {
    if time.is_up_to(one()) and time.is_below(until) {
      not is_blocked(level, body.place().after(step, time), step)
    }
  }
}

// Says that nothing blocks the step, up to and including its very end.
pub spec fn is_free(level: [Segment], body: Body, step: Offset) -> Bool {
  opaque
  every time: Ratio {
    if time.is_up_to(one()) { not is_blocked(level, body.place().after(step, time), step) }
  }
}
