part of clearance

// A margin changes at a steady rate during a step.
pub proof fn margin_after(segment: Segment, side: Side, box: Place, step: Offset, time: Ratio) {
  claim margin(segment, side, box.after(step, time))
    == margin(segment, side, box) * step.scale.value() * time.bottom
      + heading(segment, side, step) * box.scale * time.top

  margin_along_after(segment, segment.normal_x(side), segment.normal_y(side), box, step, time)
}

proof fn margin_along_after(
  segment: Segment,
  x: Int,
  y: Int,
  box: Place,
  step: Offset,
  time: Ratio,
) {
  claim margin_along(segment, x, y, box.after(step, time))
    == margin_along(segment, x, y, box) * step.scale.value() * time.bottom
      + (x * step.vector.x.value() + y * step.vector.y.value()) * box.scale * time.top
}

proof fn margin_rescaled(segment: Segment, side: Side, box: Place, factor: Int) {
  claim margin(segment, side, box.rescaled(factor)) == margin(segment, side, box) * factor
}

pub proof fn margin_between(segment: Segment, side: Side, start: Place, end: Place, time: Ratio) {
  claim margin(segment, side, between(start, end, time))
    == margin(segment, side, start) * (end.scale * (time.bottom - time.top))
      + margin(segment, side, end) * (start.scale * time.top)

  unfold margin
}

pub proof fn same_margin(segment: Segment, side: Side, a: Place, b: Place) {
  require a.is_same(b)
  claim margin(segment, side, a) * b.scale == margin(segment, side, b) * a.scale

  margin_rescaled(segment, side, a, b.scale)
  margin_rescaled(segment, side, b, a.scale)
}

// A box that's wholly on one side of a segment has no point of it inside.
pub proof fn nothing_inside(segment: Segment, side: Side, along: Ratio, box: Place) {
  require margin(segment, side, box) >= 0, along.is_up_to(one()), box.scale > 0
  claim not is_inside(segment, along, box)

  nothing_inside_along(segment, segment.normal_x(side), segment.normal_y(side), along, box)
}

proof fn nothing_inside_along(segment: Segment, x: Int, y: Int, along: Ratio, box: Place) {
  require margin_along(segment, x, y, box) >= 0,
    x != 0 or y != 0,
    along.is_up_to(one()),
    box.scale > 0
  claim not is_inside(segment, along, box)

  if is_inside(segment, along, box) {
    point_x = (segment.from.x * (along.bottom - along.top) + segment.to.x * along.top) * box.scale
    point_y = (segment.from.y * (along.bottom - along.top) + segment.to.y * along.top) * box.scale
    rear_x = if x < 0 { box.x + box.width } else { box.x }
    rear_y = if y < 0 { box.y + box.height } else { box.y }
    reach = segment.reach_along(x, y)
    prove x * point_x + y * point_y > (x * rear_x + y * rear_y) * along.bottom
    at_from = x * segment.from.x + y * segment.from.y
    at_to = x * segment.to.x + y * segment.to.y
    mul_monotonic(at_from, reach, along.bottom - along.top)
    mul_monotonic(
      at_from * (along.bottom - along.top) + at_to * along.top,
      reach * along.bottom,
      box.scale,
    )
  }
}

pub spec fn is_box(box: Place) -> Bool { box.width > 0 and box.height > 0 and box.scale > 0 }

// A place between the two ends of a leg is where the step puts the box at some time during the leg.
pub proof fn between_is_after(
  segment: Segment,
  start: Body,
  step: Offset,
  until: Ratio,
  end: Body,
  time: Ratio,
) {
  spec box = between(start.place(), end.place(), time)

  require end.place().is_same(start.place().after(step, until)),
    until.is_up_to(one()),
    time.is_up_to(one())

  claim is_box(box) and is_alike(segment, box, start.place().after(step, until.times(time)))

  prove box.scale == start.scale.value() * end.scale.value() * time.bottom
  prove is_box(box)
  prove every side: Side {
    (margin(segment, side, box) < 0)
        == (margin(segment, side, start.place().after(step, until.times(time))) < 0)
      and (margin(segment, side, box) == 0)
        == (margin(segment, side, start.place().after(step, until.times(time))) == 0)
  } by {
    margin_after(segment, side, start.place(), step, until.times(time))
    margin_after(segment, side, start.place(), step, until)
    same_margin(segment, side, end.place(), start.place().after(step, until))
    margin_between(segment, side, start.place(), end.place(), time)
    blend(
      margin(segment, side, start.place()),
      margin(segment, side, end.place()),
      heading(segment, side, step),
      start.scale.value(),
      end.scale.value(),
      step.scale.value(),
      until,
      time,
    )
  }
}

proof fn blend(
  first: Int,
  last: Int,
  rate: Int,
  start_scale: Int,
  end_scale: Int,
  step_scale: Int,
  until: Ratio,
  time: Ratio,
) {
  spec blended = first * (end_scale * (time.bottom - time.top)) + last * (start_scale * time.top)
  spec at_moment =
    first * step_scale * (until.bottom * time.bottom) + rate * start_scale * (until.top * time.top)

  require start_scale > 0, end_scale > 0, step_scale > 0, until.bottom > 0
  require last * (start_scale * (step_scale * until.bottom))
    == (first * step_scale * until.bottom + rate * start_scale * until.top) * end_scale

  claim (blended < 0) == (at_moment < 0) and (blended == 0) == (at_moment == 0)

  prove blended * (step_scale * until.bottom) == at_moment * end_scale
  scaling_keeps_order(blended, 0, step_scale * until.bottom)
}

proof fn apart_between(
  segment: Segment,
  start: Body,
  step: Offset,
  until: Ratio,
  end: Body,
  time: Ratio,
) {
  require stays_apart(segment, start, step, until), until.is_up_to(one()), time.is_up_to(one())
  require end.place().is_same(start.place().after(step, until))
  claim is_apart(segment, between(start.place(), end.place(), time))

  unfold stays_apart
  prove until.times(time).is_up_to(until)
  between_is_after(segment, start, step, until, end, time)
}

// A leg during which the box stays apart from a segment never cuts it, and ends apart from it.
pub proof fn leg_is_clear(segment: Segment, start: Body, step: Offset, until: Ratio, end: Body) {
  require stays_apart(segment, start, step, until), until.is_up_to(one())
  require end.place().is_same(start.place().after(step, until))
  claim never_cuts(segment, start.place(), end.place())
  claim is_apart(segment, end.place())

  prove never_cuts(segment, start.place(), end.place()) by {
    prove every time: Ratio {
      every along: Ratio {
        if time.is_up_to(one()) and along.is_up_to(one()) {
          not is_inside(segment, along, between(start.place(), end.place(), time))
        }
      }
    } by {
      apart_between(segment, start, step, until, end, time)
      box = between(start.place(), end.place(), time)
      prove box.scale == start.scale.value() * end.scale.value() * time.bottom
      prove every side: Side {
        if margin(segment, side, box) >= 0 { not is_inside(segment, along, box) }
      } by {
        nothing_inside(segment, side, along, box)
      }
    }
  }

  reached = start.place().after(step, until)
  prove reached.scale > 0
  prove every side: Side {
    if margin(segment, side, reached) >= 0 { margin(segment, side, end.place()) >= 0 }
  } by {
    same_margin(segment, side, end.place(), reached)
  }
}

// A box that's on one side at both ends of a stretch of time is on that side all through it.
pub proof fn side_holds(segment: Segment, side: Side, body: Body, step: Offset, until: Ratio) {
  require until.bottom > 0, margin(segment, side, body.place()) >= 0
  require margin(segment, side, body.place().after(step, until)) >= 0
  claim stays_apart(segment, body, step, until)

  margin_after(segment, side, body.place(), step, until)
  prove every time: Ratio {
    if time.is_up_to(until) { margin(segment, side, body.place().after(step, time)) >= 0 }
  } by {
    margin_after(segment, side, body.place(), step, time)
    line_stays_up(
      margin(segment, side, body.place()) * step.scale.value(),
      heading(segment, side, step) * body.scale.value(),
      time,
      until,
    )
  }
}

pub proof fn line_stays_up(start: Int, rate: Int, time: Ratio, until: Ratio) {
  require start >= 0,
    until.bottom > 0,
    start * until.bottom + rate * until.top >= 0,
    time.is_up_to(until)
  claim start * time.bottom + rate * time.top >= 0
}

// Says that each of the segment's margins has the same sign for both boxes.
pub spec fn is_alike(segment: Segment, a: Place, b: Place) -> Bool {
  every side: Side {
    (margin(segment, side, a) < 0) == (margin(segment, side, b) < 0)
      and (margin(segment, side, a) == 0) == (margin(segment, side, b) == 0)
  }
}

// How a box is written makes no difference to what it runs into.
pub proof fn same_place(segment: Segment, a: Place, b: Place, step: Offset) {
  require a.is_same(b), a.scale > 0, b.scale > 0
  claim is_alike(segment, a, b)
  claim runs_into(segment, a, step) == runs_into(segment, b, step)

  prove is_alike(segment, a, b) by {
    prove every side: Side {
      (margin(segment, side, a) < 0) == (margin(segment, side, b) < 0)
        and (margin(segment, side, a) == 0) == (margin(segment, side, b) == 0)
    } by {
      same_margin(segment, side, a, b)
    }
  }
}

pub proof fn same_moment(segment: Segment, body: Body, step: Offset, a: Ratio, b: Ratio) {
  require a.is_same(b), a.bottom > 0, b.bottom > 0
  claim is_alike(segment, body.place().after(step, a), body.place().after(step, b))
  claim runs_into(segment, body.place().after(step, a), step)
    == runs_into(segment, body.place().after(step, b), step)

  prove body.place().after(step, a).is_same(body.place().after(step, b))

  same_place(segment, body.place().after(step, a), body.place().after(step, b), step)
}

pub proof fn blocks_in_same_place(
  level: [Segment],
  segment: Segment,
  side: Side,
  a: Place,
  b: Place,
  step: Offset,
) {
  require a.is_same(b), a.scale > 0, b.scale > 0
  claim blocks(level, segment, side, a, step) == blocks(level, segment, side, b, step)

  same_place(segment, a, b, step)
}

pub proof fn blocks_at_same_moment(
  level: [Segment],
  segment: Segment,
  side: Side,
  body: Body,
  step: Offset,
  a: Ratio,
  b: Ratio,
) {
  require a.is_same(b), a.bottom > 0, b.bottom > 0
  claim blocks(level, segment, side, body.place().after(step, a), step)
    == blocks(level, segment, side, body.place().after(step, b), step)

  same_moment(segment, body, step, a, b)
}

// How a step is written makes no difference to what blocks it.
pub proof fn blocks_same_step(
  level: [Segment],
  segment: Segment,
  side: Side,
  box: Place,
  a: Offset,
  b: Offset,
) {
  require a.motion().is_same(b.motion())
  claim blocks(level, segment, side, box, a) == blocks(level, segment, side, box, b)

  prove every each_side: Side {
    (heading(segment, each_side, a) < 0) == (heading(segment, each_side, b) < 0)
  } by {
    geometry.same_along(
      a.motion(),
      b.motion(),
      segment.normal_x(each_side),
      segment.normal_y(each_side),
    )
  }

  unfold blocks
  unfold runs_into
}

// Only a solid side that the step heads into can block it.
pub proof fn blocker_is_ahead(
  level: [Segment],
  segment: Segment,
  side: Side,
  box: Place,
  step: Offset,
) {
  require blocks(level, segment, side, box, step)
  claim margin(segment, side, box) == 0 and heading(segment, side, step) < 0
  claim segment.kind is :wall or segment.faces_front(side)
}

pub proof fn nothing_blocks_rest(level: [Segment], box: Place, step: Offset) {
  require step.is_zero()
  claim not is_blocked(level, box, step)
}
