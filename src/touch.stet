// Ties the margins and sides that the other claims use to plain points, for claims to use. None of
// this is built.
import ./clearance {
  between, is_blocked, is_box, is_free_before, blocks, heading, is_apart, is_inside, is_shut,
  margin, margin_along, runs_into,
}
import ./fraction { Ratio, one }
import ./geometry { Area, Body, Offset, Place }
import ./level { Segment, Side, has_solid_side, is_ramp_top }

part proofs/touch

// Says that the point at the fraction `along` of the segment is in the box or on its edge.
pub spec fn is_on(segment: Segment, along: Ratio, box: Place) -> Bool {
  x = (segment.from.x * (along.bottom - along.top) + segment.to.x * along.top) * box.scale
  y = (segment.from.y * (along.bottom - along.top) + segment.to.y * along.top) * box.scale
  box.x * along.bottom <= x <= (box.x + box.width) * along.bottom
    and box.y * along.bottom <= y <= (box.y + box.height) * along.bottom
}

// Says that the segment and the box have a point in common.
pub spec fn touches(segment: Segment, box: Place) -> Bool {
  opaque
  any along: Ratio { along.is_up_to(one()) and is_on(segment, along, box) }
}

// Says that a point of the segment is strictly inside the box.
pub spec fn cuts(segment: Segment, box: Place) -> Bool {
  opaque
  any along: Ratio { along.is_up_to(one()) and is_inside(segment, along, box) }
}

// Says that the segment would be inside the box if it went on with the step at all, however little.
pub spec fn would_cut(segment: Segment, box: Place, step: Offset) -> Bool {
  opaque
  any soon: Ratio {
    soon.top > 0 and soon.bottom > 0 and every time: Ratio {
      if time.top > 0 and time.is_up_to(soon) { cuts(segment, box.after(step, time)) }
    }
  }
}

// Says that a box can land on this side, which is the segment's front or the top of a ramp.
pub spec fn is_landing_side(level: [Segment], segment: Segment, side: Side) -> Bool {
  side is :front or is_ramp_top(level, segment, side)
}

// Says that a box that goes straight from `start` to `end`, and touches the segment from wholly on
// that side of it, doesn't go on into it.
pub spec fn holds_from(side: Side, segment: Segment, start: Place, end: Place) -> Bool {
  opaque
  every landing: Ratio {
    every later: Ratio {
      box = between(start, end, landing)
      if landing.is_up_to(later)
          and later.is_up_to(one())
          and margin(segment, side, box) >= 0
          and touches(segment, box) {
        not cuts(segment, between(start, end, later))
      }
    }
  }
}

// Whatever blocks the box is touching it, with no gap, and has to hold it to stay outside it.
pub proof fn block_is_real(
  level: [Segment],
  segment: Segment,
  side: Side,
  body: Body,
  step: Offset,
) {
  require blocks(level, segment, side, body.place(), step)
  claim touches(segment, body.place()) and not cuts(segment, body.place())
  claim would_cut(segment, body.place(), step)

  unfold blocks
  touches_if_no_gap(segment, body.place())
  cuts_unless_apart(segment, body.place())
  shut_box_is_cut(segment, body.place(), step)
}
