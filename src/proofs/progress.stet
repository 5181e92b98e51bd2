part of progress

proof fn slide_is_sliding(bump: Bump, slide: Offset) {
  require bump.has_best_slide(slide)
  claim is_sliding(bump.level, bump.box, slide)

  unfold Bump.has_best_slide
}

proof fn slide_is_no_longer(bump: Bump, slide: Offset) {
  require bump.has_best_slide(slide), bump.wanted.scale > 0
  claim not length_squared(bump.wanted).is_below(length_squared(slide.motion()))

  prove every segment in bump.level {
    every side: Side {
      if slide.motion().is_slide_of(bump.wanted, segment.normal_x(side), segment.normal_y(side)) {
        not length_squared(bump.wanted).is_below(length_squared(slide.motion()))
      }
    }
  } by {
    projection_is_no_longer(
      slide.motion(),
      bump.wanted,
      segment.normal_x(side),
      segment.normal_y(side),
    )
  }
}

// Pythagoras, for a motion's parts along and across (x, y).
proof fn parts_add_up(motion: Motion, x: Int, y: Int) {
  spec along = motion.along(x, y).top
  spec across = motion.along(y, -x).top
  claim along * along + across * across == (x * x + y * y) * length_squared(motion).top
}

proof fn projection_is_no_longer(slide: Motion, wanted: Motion, x: Int, y: Int) {
  require slide.is_slide_of(wanted, x, y), x != 0 or y != 0
  claim not length_squared(wanted).is_below(length_squared(slide))

  shorter_by_parts(
    x * x + y * y,
    slide.along(y, -x),
    wanted.along(y, -x),
    wanted.along(x, y).top,
    length_squared(slide),
    length_squared(wanted),
  )
}

proof fn shorter_by_parts(
  square: Int,
  kept: Ratio,
  across: Ratio,
  lost: Int,
  short: Ratio,
  long: Ratio,
) {
  require square > 0, kept.is_same(across)
  require kept.top * kept.top == square * short.top, short.bottom == kept.bottom * kept.bottom
  require lost * lost + across.top * across.top == square * long.top,
    long.bottom == across.bottom * across.bottom
  claim not long.is_below(short)

  scaling_keeps_order(long.top * short.bottom, short.top * long.bottom, square)
}

proof fn slide_gets_somewhere(level: [Segment], body: Body, step: Offset, share: Ratio, to: Place) {
  require is_sliding(level, body.place(), step), is_blocked(level, to, step), share.is_up_to(one())
  require to.is_same(body.place().after(step, share)), to.scale > 0
  claim share.top > 0

  if share.top == 0 {
    scaling_keeps_order(
      to.x * body.scale.value(),
      body.place().x * to.scale,
      step.scale.value() * share.bottom,
    )
    scaling_keeps_order(
      to.y * body.scale.value(),
      body.place().y * to.scale,
      step.scale.value() * share.bottom,
    )
    geometry.size_is_kept(body.place(), step, share, to)
    prove to.is_same(body.place())
    prove every segment in level {
      every side: Side {
        blocks(level, segment, side, to, step) == blocks(level, segment, side, body.place(), step)
      }
    } by {
      clearance.blocks_in_same_place(level, segment, side, to, body.place(), step)
    }
  }
}

proof fn margin_is_zero_after(
  segment: Segment,
  side: Side,
  from: Place,
  step: Offset,
  share: Ratio,
  to: Place,
) {
  require to.is_same(from.after(step, share)), from.scale > 0, to.scale > 0, share.bottom > 0
  claim (margin(segment, side, to) == 0)
    == (margin(segment, side, from) * step.scale.value() * share.bottom
        + heading(segment, side, step) * from.scale * share.top
      == 0)

  clearance.margin_after(segment, side, from, step, share)
  clearance.same_place(segment, to, from.after(step, share), step)
}

proof fn slide_ends_on_grid(
  level: [Segment],
  start: Place,
  from: Place,
  step: Offset,
  share: Ratio,
  to: Place,
) {
  require is_sliding(level, from, step), is_blocked(level, to, step), share.bottom > 0
  require to.is_same(from.after(step, share)),
    to.has_size_of(start),
    start.scale > 0,
    from.scale > 0,
    to.scale > 0
  claim is_on_grid(start, to)

  if step.is_zero() { clearance.nothing_blocks_rest(level, to, step) }
  prove every floor in level {
    every floor_side: Side {
      if margin(floor, floor_side, from) == 0 and heading(floor, floor_side, step) == 0 {
        is_on_grid(start, to)
      }
    }
  } by {
    margin_is_zero_after(floor, floor_side, from, step, share, to)
    prove every wall in level {
      every side: Side {
        if blocks(level, wall, side, to, step) { is_on_grid(start, to) }
      }
    } by {
      clearance.blocker_is_ahead(level, wall, side, to, step)
      crossing_is_on_grid(start, to, step, floor, floor_side, wall, side)
    }
  }
}

// A box that's against the surface has this position along its normal, times the start's scale.
spec fn level_with(segment: Segment, side: Side, start: Place) -> Int {
  x = segment.normal_x(side)
  y = segment.normal_y(side)
  segment.reach_along(x, y) * start.scale - min(x, 0) * start.width - min(y, 0) * start.height
}

proof fn is_level_with(segment: Segment, side: Side, start: Place, box: Place) {
  require margin(segment, side, box) == 0, box.has_size_of(start)
  claim box.corner().along(segment.normal_x(side), segment.normal_y(side)).top * start.scale
    == level_with(segment, side, start) * box.scale

  rear_is_level(
    segment.normal_x(side),
    segment.normal_y(side),
    segment.reach_along(segment.normal_x(side), segment.normal_y(side)),
    start,
    box,
  )
}

proof fn rear_is_level(x: Int, y: Int, reach: Int, start: Place, box: Place) {
  require x * box.x + y * box.y + min(x, 0) * box.width + min(y, 0) * box.height
      == reach * box.scale,
    box.has_size_of(start)
  claim (x * box.x + y * box.y) * start.scale
    == (reach * start.scale - min(x, 0) * start.width - min(y, 0) * start.height) * box.scale
}

spec fn is_normal(x: Int, y: Int) -> Bool {
  (x != 0 or y != 0) and -(1 << 64) <= x <= 1 << 64 and -(1 << 64) <= y <= 1 << 64
}

proof fn crossing_is_on_grid(
  start: Place,
  box: Place,
  step: Offset,
  floor: Segment,
  floor_side: Side,
  wall: Segment,
  side: Side,
) {
  require box.has_size_of(start), start.scale > 0
  require margin(floor, floor_side, box) == 0, heading(floor, floor_side, step) == 0
  require margin(wall, side, box) == 0, heading(wall, side, step) < 0
  claim is_on_grid(start, box)

  a = Line {
    x: floor.normal_x(floor_side),
    y: floor.normal_y(floor_side),
    level: level_with(floor, floor_side, start),
  }

  b = Line { x: wall.normal_x(side), y: wall.normal_y(side), level: level_with(wall, side, start) }
  is_level_with(floor, floor_side, start, box)
  is_level_with(wall, side, start, box)
  lines_cross(a, b, step.motion())
  if a.cross(b) > 0 { solve_crossing(start, box, a, b) } else { solve_crossing(start, box, b, a) }
}

// The positions that are `level` along the normal (x, y).
spec data Line { x: Int, y: Int, level: Int }

spec fn Line.cross(self, other: Line) -> Int { @x * other.y - other.x * @y }

spec fn Line.holds(self, start: Place, box: Place) -> Bool {
  is_normal(@x, @y) and (@x * box.x + @y * box.y) * start.scale == @level * box.scale
}

proof fn lines_cross(a: Line, b: Line, step: Motion) {
  require a.x != 0 or a.y != 0, step.along(a.x, a.y).top == 0, step.along(b.x, b.y).top < 0
  claim a.cross(b) != 0

  prove a.x * step.along(b.x, b.y).top == b.x * step.along(a.x, a.y).top + a.cross(b) * step.y
}

// This is Cramer's rule.
proof fn solve_crossing(start: Place, box: Place, a: Line, b: Line) {
  require box.has_size_of(start),
    start.scale > 0,
    a.holds(start, box),
    b.holds(start, box),
    a.cross(b) > 0
  claim is_on_grid(start, box)

  coarse = Place {
    ..start.rescaled(a.cross(b)),
    x: a.level * b.y - b.level * a.y,
    y: b.level * a.x - a.level * b.x,
  }

  at_a = (a.x * box.x + a.y * box.y) * start.scale
  at_b = (b.x * box.x + b.y * box.y) * start.scale
  prove coarse.x * box.scale == at_a * b.y - at_b * a.y
  prove coarse.is_same(box) and 0 < coarse.scale <= finest_scale(start)
}

// Says that the fraction `share` of the step is at least the shortest leg.
spec fn is_long(start: Place, step: Offset, share: Ratio) -> Bool {
  opaque
  length = length_squared(step.motion())
  resolution(start) * length.top * (share.top * share.top)
    >= length.bottom * (share.bottom * share.bottom)
}

proof fn leg_is_long(
  level: [Segment],
  start: Place,
  from: Place,
  step: Offset,
  share: Ratio,
  to: Place,
) {
  require is_on_grid(start, from), is_blocked(level, to, step), share.top > 0, share.bottom > 0
  require to.is_same(from.after(step, share)), from.scale > 0, to.scale > 0
  claim is_long(start, step, share)

  prove every wall in level {
    every side: Side {
      if blocks(level, wall, side, to, step) { is_long(start, step, share) }
    }
  } by {
    clearance.blocker_is_ahead(level, wall, side, to, step)
    margin_is_zero_after(wall, side, from, step, share, to)
    prove every coarse: Place {
      if coarse.is_same(from) and 0 < coarse.scale <= finest_scale(start) {
        is_long(start, step, share)
      }
    } by {
      wall_is_far(wall, side, start, from, coarse, step, share)
    }
  }
}

proof fn wall_is_far(
  wall: Segment,
  side: Side,
  start: Place,
  from: Place,
  coarse: Place,
  step: Offset,
  share: Ratio,
) {
  require coarse.is_same(from), 0 < coarse.scale <= finest_scale(start), from.scale > 0
  require heading(wall, side, step) < 0, share.top > 0, share.bottom > 0
  require margin(wall, side, from) * step.scale.value() * share.bottom
      + heading(wall, side, step) * from.scale * share.top
    == 0
  claim is_long(start, step, share)

  speed = -heading(wall, side, step)
  clearance.same_margin(wall, side, coarse, from)
  whole_margin(
    margin(wall, side, from),
    margin(wall, side, coarse),
    from.scale,
    coarse.scale,
    step.scale.value() * share.bottom,
    speed * share.top,
  )
  heading_is_limited(step.motion(), wall.normal_x(side), wall.normal_y(side))
  square_both(
    step.scale.value() * share.bottom,
    speed,
    share.top,
    coarse.scale,
    finest_scale(start),
    normal_limit() * length_squared(step.motion()).top,
  )
}

// A margin on the grid is a whole number, so one that's above 0 is at least 1.
proof fn whole_margin(
  fine: Int,
  coarse: Int,
  fine_scale: Int,
  coarse_scale: Int,
  unit: Int,
  closed: Int,
) {
  require fine_scale > 0, coarse_scale > 0, unit > 0, closed > 0
  require coarse * fine_scale == fine * coarse_scale, fine * unit == closed * fine_scale
  claim unit <= closed * coarse_scale
}

proof fn heading_is_limited(step: Motion, x: Int, y: Int) {
  require is_normal(x, y)
  claim step.along(x, y).top * step.along(x, y).top <= normal_limit() * length_squared(step).top

  parts_add_up(step, x, y)
  mul_monotonic(x * x + y * y, normal_limit(), length_squared(step).top)
}

proof fn square_both(unit: Int, speed: Int, share: Int, scale: Int, finest: Int, limit: Int) {
  require 0 < unit <= speed * share * scale,
    speed > 0,
    share > 0,
    scale <= finest,
    speed * speed <= limit
  claim unit * unit <= limit * ((share * finest) * (share * finest))

  far = speed * (share * finest)
  mul_monotonic(unit, far, far)
}

proof fn fuel_is_used(start: Place, step: Offset, share: Ratio, slide: Offset) {
  require is_long(start, step, share), share.is_up_to(one())
  require not length_squared(step.motion().times(one().minus(share)))
    .is_below(length_squared(slide.motion()))
  claim 0 <= fuel(start, slide) < fuel(start, step)

  unfold is_long
  unfold fuel
  before = length_squared(step.motion())
  after = length_squared(slide.motion())
  scaled = Ratio { top: resolution(start), bottom: 1 }
  left = length_squared(step.motion().times(one().minus(share)))
  mul_monotonic(after.top * left.bottom, left.top * after.bottom, scaled.top)
  rest_is_shorter(scaled.times(before), share, scaled.times(left))
  fraction.order_carries(scaled.times(after), scaled.times(left), scaled.times(before).minus(one()))
  mul_nonnegative(scaled.top, after.top)
  floor_falls(scaled.times(after), scaled.times(before))
}

// The squares of two parts of a length add up to no more than the square of the whole.
proof fn rest_is_shorter(whole: Ratio, share: Ratio, rest: Ratio) {
  spec kept = share.bottom - share.top

  require share.is_up_to(one()), whole.top >= 0, whole.bottom > 0
  require whole.top * (share.top * share.top) >= whole.bottom * (share.bottom * share.bottom)
  require rest.top == whole.top * (kept * kept),
    rest.bottom == whole.bottom * (share.bottom * share.bottom)

  claim not whole.minus(one()).is_below(rest)

  mul_nonnegative(share.top, kept)
}

proof fn floor_falls(low: Ratio, high: Ratio) {
  require low.top >= 0, low.bottom > 0, high.bottom > 0, not high.minus(one()).is_below(low)
  claim 0 <= low.top / low.bottom < high.top / high.bottom

  whole = Ratio { top: low.top / low.bottom, bottom: 1 }
  fraction.order_carries(whole, low, high.minus(one()))
}

proof fn time_left_shrinks(before: Ratio, share: Ratio, after: Ratio) {
  spec product = before.times(one().minus(share))

  require before.is_up_to(one()),
    before.top > 0,
    share.is_up_to(one()),
    after.bottom > 0,
    after.is_same(product)

  claim after.is_up_to(one()) and (after.top > 0 or share.top == share.bottom)
  claim if share.top > 0 { after.is_below(before) }

  scaling_keeps_order(0, share.top, before.top * before.bottom)
  fraction.order_carries(after, product, before)
}
