part of touch

pub spec fn has_no_gap(segment: Segment, box: Place) -> Bool {
  every side: Side { margin(segment, side, box) <= 0 }
}

// On one axis, the fraction u of the segment is within the box if `low <= u * run <= high`.
spec data Span { run: Int, low: Int, high: Int }

spec fn span(from: Int, to: Int, start: Int, size: Int, scale: Int) -> Span {
  low = start - from * scale
  if to >= from {
    Span { run: (to - from) * scale, low, high: low + size }
  } else {
    Span { run: (from - to) * scale, low: -low - size, high: -low }
  }
}

spec fn Span.has(self, along: Ratio) -> Bool {
  @low * along.bottom <= along.top * @run <= @high * along.bottom
}

spec fn Span.is_reached(self) -> Bool {
  @run >= 0 and @low <= @high and @low <= @run and @high >= 0
}

// The first fraction of the segment that's in both spans, if any is.
spec fn first_in_both(a: Span, b: Span) -> Ratio {
  if a.low <= 0 and b.low <= 0 { return Ratio { top: 0, bottom: 1 } }
  if b.low <= 0 or (a.low > 0 and a.low * b.run >= b.low * a.run) {
    Ratio { top: a.low, bottom: a.run }
  } else {
    Ratio { top: b.low, bottom: b.run }
  }
}

proof fn spans_meet(a: Span, b: Span) {
  spec along = first_in_both(a, b)

  require a.is_reached(),
    b.is_reached(),
    a.low * b.run <= b.high * a.run,
    b.low * a.run <= a.high * b.run

  claim along.is_up_to(one()) and a.has(along) and b.has(along)
}

pub proof fn touches_if_no_gap(segment: Segment, box: Place) {
  require is_box(box), has_no_gap(segment, box)
  claim touches(segment, box)

  x = span(segment.from.x, segment.to.x, box.x, box.width, box.scale)
  y = span(segment.from.y, segment.to.y, box.y, box.height, box.scale)
  unfold margin
  prove x.is_reached()
  prove y.is_reached()
  faces_are_spans(segment, box, x, y)
  spans_meet(x, y)
  prove is_on(segment, first_in_both(x, y), box)
}

proof fn faces_are_spans(segment: Segment, box: Place, x: Span, y: Span) {
  require x == span(segment.from.x, segment.to.x, box.x, box.width, box.scale)
  require y == span(segment.from.y, segment.to.y, box.y, box.height, box.scale)
  require is_box(box), margin(segment, :front, box) <= 0, margin(segment, :back, box) <= 0
  claim x.low * y.run <= y.high * x.run and y.low * x.run <= x.high * y.run

  run = max(segment.to.x - segment.from.x, segment.from.x - segment.to.x)
  rise = max(segment.to.y - segment.from.y, segment.from.y - segment.to.y)
  prove x.low * rise <= y.high * run and y.low * run <= x.high * rise

  mul_monotonic(x.low * rise, y.high * run, box.scale)
  mul_monotonic(y.low * run, x.high * rise, box.scale)
}

// A box that isn't apart from a segment still has no gap once it's a little smaller all round.
pub proof fn cuts_unless_apart(segment: Segment, box: Place) {
  require is_box(box)
  claim cuts(segment, box) == not is_apart(segment, box)

  if is_apart(segment, box) {
    prove every along: Ratio {
      every side: Side {
        if along.is_up_to(one()) and margin(segment, side, box) >= 0 {
          not is_inside(segment, along, box)
        }
      }
    } by {
      clearance.nothing_inside(segment, side, along, box)
    }
  } else {
    large = box.rescaled(1 << 66)
    core = Place {
      ..large,
      x: large.x + 1,
      y: large.y + 1,
      width: large.width - 2,
      height: large.height - 2,
    }

    prove every side: Side { margin(segment, side, core) <= 0 } by {
      prove margin(segment, side, core) <= margin(segment, side, box) * (1 << 66) + (1 << 66)
    }

    touches_if_no_gap(segment, core)
    prove every along: Ratio {
      if along.is_up_to(one()) and is_on(segment, along, core) { is_inside(segment, along, box) }
    }
  }
}

proof fn shut_box_is_cut(segment: Segment, box: Place, step: Offset) {
  require is_box(box), every side: Side { is_shut(side, segment, box, step) }
  claim would_cut(segment, box, step)

  // No margin opens faster than this, and one that's below 0 is at most -1.
  fastest = max(
    max(heading(segment, :front, step), heading(segment, :back, step)),
    max(
      max(heading(segment, :above, step), heading(segment, :below, step)),
      max(heading(segment, :left, step), heading(segment, :right, step)),
    ),
  )
  soon = Ratio { top: 1, bottom: fastest * box.scale + 1 }
  prove fastest >= 0 and soon.bottom > 0
  prove every time: Ratio {
    if time.top > 0 and time.is_up_to(soon) { cuts(segment, box.after(step, time)) }
  } by {
    prove every side: Side { margin(segment, side, box.after(step, time)) < 0 } by {
      clearance.margin_after(segment, side, box, step, time)
      prove is_shut(side, segment, box, step)
      mul_monotonic(heading(segment, side, step), fastest, box.scale * time.top)
      stays_shut(
        margin(segment, side, box),
        heading(segment, side, step),
        box.scale,
        step.scale.value(),
        time,
      )
    }

    prove is_box(box.after(step, time))
    cuts_unless_apart(segment, box.after(step, time))
  }
}

proof fn stays_shut(size: Int, rate: Int, box_scale: Int, step_scale: Int, time: Ratio) {
  require box_scale > 0, step_scale > 0, time.top > 0, time.bottom > 0
  require size < 0 or (size == 0 and rate < 0), rate * box_scale * time.top < time.bottom
  claim size * step_scale * time.bottom + rate * box_scale * time.top < 0
}

pub proof fn no_gap_if_touching(segment: Segment, box: Place) {
  require touches(segment, box), box.scale > 0
  claim has_no_gap(segment, box)

  prove every along: Ratio {
    every side: Side {
      if along.is_up_to(one()) and is_on(segment, along, box) { margin(segment, side, box) <= 0 }
    }
  } by {
    no_gap_along(segment, segment.normal_x(side), segment.normal_y(side), along, box)
  }
}

// A gap in any direction will do, and not only on one of the six sides.
pub proof fn gap_is_a_miss(segment: Segment, x: Int, y: Int, box: Place) {
  require box.scale > 0
  claim if touches(segment, box) { margin_along(segment, x, y, box) <= 0 }

  prove every along: Ratio {
    if along.is_up_to(one()) and is_on(segment, along, box) {
      margin_along(segment, x, y, box) <= 0
    }
  } by {
    no_gap_along(segment, x, y, along, box)
  }
}

pub proof fn outside_is_a_miss(segment: Segment, area: Area) {
  claim if segment.is_outside(area) { not touches(segment, area.place()) }

  gap_is_a_miss(segment, 1, 0, area.place())
  gap_is_a_miss(segment, -1, 0, area.place())
  gap_is_a_miss(segment, 0, 1, area.place())
  gap_is_a_miss(segment, 0, -1, area.place())
}

// A segment that misses an area has a gap from any box that the area covers.
pub proof fn covered_has_gap(segment: Segment, area: Area, box: Place) {
  require not touches(segment, area.place()), area.covers(box), is_box(box)
  claim not has_no_gap(segment, box)

  prove every along: Ratio {
    if along.is_up_to(one()) and is_on(segment, along, box) { is_on(segment, along, area.place()) }
  } by {
    is_in_range(
      segment.from.x, segment.to.x, along, area.left, area.right, box.x, box.width, box.scale,
    )
    is_in_range(
      segment.from.y, segment.to.y, along, area.bottom, area.top, box.y, box.height, box.scale,
    )
  }

  if has_no_gap(segment, box) { touches_if_no_gap(segment, box) }
}

// An area's edge may have been cut back to the range of an Int, but a segment is in that range.
proof fn is_in_range(
  from: Int,
  to: Int,
  along: Ratio,
  low: Int,
  high: Int,
  start: Int,
  size: Int,
  scale: Int,
) {
  spec point = from * (along.bottom - along.top) + to * along.top

  require along.is_up_to(one()), scale > 0, geometry.covers(low, high, start, size, scale)
  require Int.min_value() <= min(from, to), max(from, to) <= Int.max_value()
  require start * along.bottom <= point * scale <= (start + size) * along.bottom

  claim low * along.bottom <= point <= high * along.bottom
}

proof fn no_gap_along(segment: Segment, x: Int, y: Int, along: Ratio, box: Place) {
  require is_on(segment, along, box), along.is_up_to(one()), box.scale > 0
  claim margin_along(segment, x, y, box) <= 0

  point_x = (segment.from.x * (along.bottom - along.top) + segment.to.x * along.top) * box.scale
  point_y = (segment.from.y * (along.bottom - along.top) + segment.to.y * along.top) * box.scale
  rear = x * (if x < 0 { box.x + box.width } else { box.x })
    + y * (if y < 0 { box.y + box.height } else { box.y })
  reach = segment.reach_along(x, y)
  prove x * point_x + y * point_y >= rear * along.bottom
  at_from = x * segment.from.x + y * segment.from.y
  at_to = x * segment.to.x + y * segment.to.y
  mul_monotonic(at_from, reach, along.bottom - along.top)
  mul_monotonic(
    at_from * (along.bottom - along.top) + at_to * along.top,
    reach * along.bottom,
    box.scale,
  )
}

// A margin that goes from 0 to below 0 is shrinking, and takes some time to do so.
proof fn margin_falls(
  segment: Segment,
  side: Side,
  body: Body,
  step: Offset,
  first: Ratio,
  second: Ratio,
) {
  require first.is_up_to(second), second.bottom > 0
  require margin(segment, side, body.place().after(step, first)) == 0,
    margin(segment, side, body.place().after(step, second)) < 0
  claim heading(segment, side, step) < 0 and first.is_below(second)

  clearance.margin_after(segment, side, body.place(), step, first)
  clearance.margin_after(segment, side, body.place(), step, second)
  line_falls(
    margin(segment, side, body.place()) * step.scale.value(),
    heading(segment, side, step) * body.scale.value(),
    first,
    second,
  )
}

proof fn line_falls(start: Int, rate: Int, first: Ratio, second: Ratio) {
  require first.is_up_to(second), second.bottom > 0
  require start * first.bottom + rate * first.top == 0,
    start * second.bottom + rate * second.top < 0
  claim rate < 0 and first.is_below(second)
}

// A box that's standing on a ramp's top isn't against its back too.
proof fn top_is_not_back(level: [Segment], segment: Segment, side: Side, box: Place) {
  require is_ramp_top(level, segment, side), is_box(box), margin(segment, side, box) == 0
  require margin(segment, :left, box) <= 0, margin(segment, :right, box) <= 0
  claim margin(segment, :back, box) < 0

  x = segment.normal_x(:back)
  y = segment.normal_y(:back)
  top = if (side is :above) == (segment.to.y > segment.from.y) { segment.to } else { segment.from }
  across = (if x < 0 { box.x + box.width } else { box.x }) - top.x * box.scale
  up = (if y < 0 { box.y + box.height } else { box.y }) - top.y * box.scale

  // The margin runs from the top to the box's rearmost corner, and neither axis adds to it.
  prove margin(segment, :back, box) == x * across + y * up
  prove if x < 0 { across >= 0 } else { across <= 0 }
  prove if y < 0 { up > 0 } else { y > 0 and up < 0 }
}

// To get from against a segment's front or top to across it, the box has to ignore a block.
proof fn sinking_is_blocked(
  level: [Segment],
  segment: Segment,
  landing_side: Side,
  body: Body,
  step: Offset,
  first: Ratio,
  second: Ratio,
) {
  spec landed = body.place().after(step, first)

  require level.has(segment), is_landing_side(level, segment, landing_side)
  require first.is_up_to(second), second.bottom > 0
  require has_no_gap(segment, landed), margin(segment, landing_side, landed) == 0
  require not is_apart(segment, body.place().after(step, second))

  claim is_blocked(level, landed, step) and first.is_below(second)

  margin_falls(segment, landing_side, body, step, first, second)
  prove every side: Side { is_shut(side, segment, landed, step) } by {
    if margin(segment, side, landed) == 0 { margin_falls(segment, side, body, step, first, second) }
  }

  if margin(segment, :front, landed) == 0 {
    prove blocks(level, segment, :front, landed, step)
  } else {
    top_is_not_back(level, segment, landing_side, landed)
    prove blocks(level, segment, landing_side, landed, step)
  }
}

pub proof fn landing_holds(
  level: [Segment],
  segment: Segment,
  side: Side,
  start: Body,
  step: Offset,
  until: Ratio,
  end: Body,
) {
  require level.has(segment), is_landing_side(level, segment, side)
  require is_free_before(level, start, step, until), until.is_up_to(one())
  require end.place().is_same(start.place().after(step, until))
  claim holds_from(side, segment, start.place(), end.place())

  prove every landing: Ratio {
    every later: Ratio {
      if landing.is_up_to(later)
          and later.is_up_to(one())
          and margin(segment, side, between(start.place(), end.place(), landing)) >= 0
          and touches(segment, between(start.place(), end.place(), landing)) {
        not cuts(segment, between(start.place(), end.place(), later))
      }
    }
  } by {
    first = until.times(landing)
    second = until.times(later)
    clearance.between_is_after(segment, start, step, until, end, landing)
    clearance.between_is_after(segment, start, step, until, end, later)
    no_gap_if_touching(segment, between(start.place(), end.place(), landing))
    cuts_unless_apart(segment, between(start.place(), end.place(), later))
    if not is_apart(segment, start.place().after(step, second)) {
      parts_keep_order(until, later, one())
      sinking_is_blocked(level, segment, side, start, step, first, second)
      fraction.order_carries(first, second, until)
      fraction.order_carries(first, until, one())
    }
  }
}

proof fn parts_keep_order(whole: Ratio, a: Ratio, b: Ratio) {
  require whole.is_up_to(one()), a.is_up_to(b)
  claim whole.times(a).is_up_to(whole.times(b))
}
