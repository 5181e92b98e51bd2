part of sweep

proof fn gap_is_margin(segment: Segment, body: Body, step: Offset, gap: Gap, time: Ratio) {
  require gap.measures(segment, body, step)
  claim gap.at(time) == margin(segment, gap.side, body.place().after(step, time))

  clearance.margin_after(segment, gap.side, body.place(), step, time)
}

// A gap that's open at both ends of a stretch of time is open all through it.
proof fn one_gap_holds(segment: Segment, body: Body, step: Offset, gap: Gap, until: Ratio) {
  require gap.measures(segment, body, step),
    until.bottom > 0,
    gap.size.value() >= 0,
    gap.at(until) >= 0
  claim stays_apart(segment, body, step, until)

  gap_is_margin(segment, body, step, gap, until)
  clearance.side_holds(segment, gap.side, body, step, until)
}

// Once a gap that isn't shrinking has opened, it stays open.
proof fn next_gap_takes_over(
  segment: Segment,
  body: Body,
  step: Offset,
  gap: Gap,
  handover: Ratio,
) {
  require gap.measures(segment, body, step),
    handover.bottom > 0,
    stays_apart(segment, body, step, handover)
  require gap.rate.value() >= 0, gap.at(handover) >= 0
  claim stays_apart(segment, body, step, one())

  prove every time: Ratio {
    if time.is_up_to(one()) and not time.is_up_to(handover) {
      margin(segment, gap.side, body.place().after(step, time)) >= 0
    }
  } by {
    gap_is_margin(segment, body, step, gap, time)
    mul_monotonic(handover.top * time.bottom, time.top * handover.bottom, gap.rate.value())
    mul_nonnegative(gap.at(handover), time.bottom)
    prove gap.at(time) * handover.bottom >= 0
  }
}

spec fn Gap.closing_ratio(self) -> Ratio { Ratio { top: @size.value(), bottom: -@rate.value() } }

// Says that if this gap is closing, it has closed by the time that `last` does.
spec fn Gap.closes_by(self, last: Gap) -> Bool {
  if @is_closing() { @at(last.closing_ratio()) <= 0 } else { true }
}

spec fn are_gaps(gaps: [Gap], segment: Segment, body: Body, step: Offset) -> Bool {
  gaps.size == 6
    and (every gap in gaps { gap.measures(segment, body, step) })
    and every side: Side { gaps[Int(side)].side == side }
}

spec fn are_sides_hit(sides: [Side], gaps: [Gap], time: Ratio) -> Bool {
  is_on_face = any gap in gaps { gap.side is :front | :back and gap.at(time) == 0 }
  every side: Side {
    sides.has(side)
      == ((side is :front | :back or not is_on_face)
        and any gap in gaps { gap.side == side and gap.at(time) == 0 })
  }
}

proof fn later_still(gaps: [Gap], other: Gap, last: Gap) {
  require other.is_closing(), last.is_closing(), other.closes_by(last)
  require every gap in gaps { gap.closes_by(other) }
  claim every gap in gaps { gap.closes_by(last) }

  prove every gap in gaps {
    if gap.is_closing() { gap.at(last.closing_ratio()) <= 0 }
  } by {
    fraction.order_carries(gap.closing_ratio(), other.closing_ratio(), last.closing_ratio())
  }
}

proof fn open_gap_lets_by(segment: Segment, body: Body, step: Offset, gap: Gap) {
  require gap.measures(segment, body, step), gap.size.value() >= 0, gap.rate.value() >= 0
  claim every time: Ratio {
    if time.is_up_to(one()) { not runs_into(segment, body.place().after(step, time), step) }
  } by {
    gap_is_margin(segment, body, step, gap, time)
    prove not is_shut(gap.side, segment, body.place().after(step, time), step)
  }
}

spec fn touching_side(segment: Segment, box: Place) -> Side {
  claim if is_apart(segment, box) { margin(segment, result, box) >= 0 }

  if margin(segment, :front, box) >= 0 { return :front }
  if margin(segment, :back, box) >= 0 { return :back }
  if margin(segment, :above, box) >= 0 { return :above }
  if margin(segment, :below, box) >= 0 { return :below }
  if margin(segment, :left, box) >= 0 { :left } else { :right }
}

// When the box runs into a segment, one of the gaps has just closed.
proof fn gap_just_closed(segment: Segment, body: Body, step: Offset, gaps: [Gap], time: Ratio) {
  require are_gaps(gaps, segment, body, step), time.is_up_to(one())
  require runs_into(segment, body.place().after(step, time), step)

  spec gap = gaps[Int(touching_side(segment, body.place().after(step, time)))]
  claim gap.is_closing() and gap.at(time) == 0

  unfold runs_into
  gap_is_margin(segment, body, step, gap, time)
  prove is_shut(gap.side, segment, body.place().after(step, time), step)
}

proof fn some_gap_closes(segment: Segment, body: Body, step: Offset, gaps: [Gap]) {
  require are_gaps(gaps, segment, body, step)
  claim every time: Ratio {
    if time.is_up_to(one()) and runs_into(segment, body.place().after(step, time), step) {
      any gap in gaps { gap.is_closing() }
    }
  } by {
    gap_just_closed(segment, body, step, gaps, time)
  }
}

// The box can run into a segment only at the moment when the last gap closes.
proof fn only_as_last_closes(segment: Segment, body: Body, step: Offset, gaps: [Gap], last: Gap) {
  require are_gaps(gaps, segment, body, step), gaps.has(last), last.is_closing()
  require every gap in gaps { gap.closes_by(last) }
  claim every time: Ratio {
    if time.is_up_to(one()) and runs_into(segment, body.place().after(step, time), step) {
      last.closing_ratio().is_same(time)
        and last.closing_ratio().is_up_to(one())
        and runs_into(segment, body.place().after(step, last.closing_ratio()), step)
    }
  } by {
    gap_just_closed(segment, body, step, gaps, time)
    gap = gaps[Int(touching_side(segment, body.place().after(step, time)))]
    fraction.order_carries(time, gap.closing_ratio(), last.closing_ratio())
    gap_is_margin(segment, body, step, last, time)
    prove is_shut(last.side, segment, body.place().after(step, time), step)
    clearance.same_moment(segment, body, step, last.closing_ratio(), time)
  }
}

// If no other gap is open as the last one closes, the box runs into the segment then.
proof fn all_gaps_shut(
  segment: Segment,
  body: Body,
  step: Offset,
  gaps: [Gap],
  last: Gap,
  sides: [Side],
) {
  spec time = last.closing_ratio()
  spec box = body.place().after(step, time)

  require are_gaps(gaps, segment, body, step), gaps.has(last), last.is_closing()
  require every gap in gaps { gap.closes_by(last) }
  require every gap in gaps { gap.rate.value() < 0 or gap.at(time) < 0 }
  require are_sides_hit(sides, gaps, time)

  claim runs_into(segment, box, step)
  claim every side: Side { sides.has(side) == is_against(side, segment, box) }

  prove every gap in gaps { gap.at(time) == margin(segment, gap.side, box) } by {
    gap_is_margin(segment, body, step, gap, time)
  }

  prove every side: Side { gaps[Int(side)].at(time) == margin(segment, side, box) }
  prove every side: Side { is_shut(side, segment, box, step) } by {
    gap = gaps[Int(side)]
    prove gap.at(time) < 0 or (gap.at(time) == 0 and gap.rate.value() < 0)
  }
}

spec fn Hit.is_real(self, level: [Segment], body: Body, step: Offset) -> Bool {
  every surface in @surfaces {
    level.has(surface.segment)
      and blocks(
        level,
        surface.segment,
        surface.side,
        body.place().after(step, @time.ratio()),
        step,
      )
  }
}

// Says that the hit is before `time`, or else is at that time and has this surface.
spec fn is_hit_by(first: Hit?, time: Ratio, surface: Surface) -> Bool {
  first is some(hit)
    and not time.is_below(hit.time.ratio())
    and (hit.time.ratio().is_below(time) or hit.surfaces.has(surface))
}

// Says that `first` misses no moment at which the segment blocks the step.
spec fn accounts_for(
  first: Hit?,
  level: [Segment],
  segment: Segment,
  body: Body,
  step: Offset,
) -> Bool {
  opaque
  every time: Ratio {
    every side: Side {
      if time.is_up_to(one())
          and blocks(level, segment, side, body.place().after(step, time), step) {
        is_hit_by(first, time, Surface { segment, side })
      }
    }
  }
}

proof fn blocks_only_then(
  level: [Segment],
  segment: Segment,
  body: Body,
  step: Offset,
  moment: Ratio,
) {
  require moment.bottom > 0
  require every time: Ratio {
    if time.is_up_to(one()) and runs_into(segment, body.place().after(step, time), step) {
      moment.is_same(time)
    }
  }

  claim every time: Ratio {
    every side: Side {
      if time.is_up_to(one())
          and blocks(level, segment, side, body.place().after(step, time), step) {
        moment.is_same(time)
          and blocks(level, segment, side, body.place().after(step, moment), step)
      }
    }
  } by {
    clearance.blocks_at_same_moment(level, segment, side, body, step, moment, time)
  }
}

// An area that covers the box at both ends of a step covers it all the way.
proof fn covered_all_along(area: Area, body: Body, step: Offset, time: Ratio) {
  require area.covers(body.place()), area.covers(body.place().after(step, one()))
  require time.is_up_to(one())
  claim area.covers(body.place().after(step, time))

  box = body.place()
  scale = step.scale.value()
  range_is_covered(
    area.left,
    area.right,
    box.x,
    box.width,
    box.scale,
    step.vector.x.value(),
    scale,
    time,
  )
  range_is_covered(
    area.bottom,
    area.top,
    box.y,
    box.height,
    box.scale,
    step.vector.y.value(),
    scale,
    time,
  )
}

proof fn range_is_covered(
  low: Int,
  high: Int,
  start: Int,
  size: Int,
  scale: Int,
  step: Int,
  step_scale: Int,
  time: Ratio,
) {
  spec factor = step_scale * time.bottom

  require step_scale > 0, time.is_up_to(one()), geometry.covers(low, high, start, size, scale)
  require geometry.covers(
    low,
    high,
    start * step_scale + step * scale,
    size * step_scale,
    scale * step_scale,
  )

  claim geometry.covers(
    low,
    high,
    start * factor + step * (scale * time.top),
    size * factor,
    scale * factor,
  )
}

proof fn outside_never_blocks(
  first: Hit?,
  level: [Segment],
  segment: Segment,
  body: Body,
  step: Offset,
  area: Area,
) {
  require not touch.touches(segment, area.place()),
    area.covers(body.place()),
    area.covers(body.place().after(step, one()))
  claim stays_apart(segment, body, step, one())
  claim accounts_for(first, level, segment, body, step)

  prove every time: Ratio {
    if time.is_up_to(one()) {
      is_apart(segment, body.place().after(step, time))
        and not runs_into(segment, body.place().after(step, time), step)
    }
  } by {
    covered_all_along(area, body, step, time)
    touch.covered_has_gap(segment, area, body.place().after(step, time))
  }
}

// What's known of the nearby segments holds for the whole level, as the rest are outside the area.
proof fn far_ones_are_missed(
  first: Hit?,
  level: [Segment],
  nearby: [Segment],
  body: Body,
  step: Offset,
  area: Area,
) {
  require area.covers(body.place()), area.covers(body.place().after(step, one()))
  require every segment in level {
    if touch.touches(segment, area.place()) { nearby.has(segment) }
  }

  require free_time(first).is_up_to(one())
  require every segment in nearby {
    is_respected(segment, body, step, free_time(first))
      and accounts_for(first, level, segment, body, step)
  }

  claim every segment in level {
    is_respected(segment, body, step, free_time(first))
      and accounts_for(first, level, segment, body, step)
  } by {
    if not touch.touches(segment, area.place()) {
      outside_never_blocks(first, level, segment, body, step, area)
    }
  }
}

// Says that this is earlier than `other`, or is at the same time and has all its surfaces.
spec fn Hit.stands_for(self, other: Hit) -> Bool {
  not other.time.ratio().is_below(@time.ratio())
    and (@time.ratio().is_below(other.time.ratio())
      or every surface in other.surfaces { @surfaces.has(surface) })
}

proof fn still_accounts_for(
  before: Hit?,
  after: Hit,
  level: [Segment],
  segment: Segment,
  body: Body,
  step: Offset,
) {
  require accounts_for(before, level, segment, body, step)
  require if before is some(hit) { after.stands_for(hit) }
  claim accounts_for(after, level, segment, body, step)

  prove every time: Ratio {
    every side: Side {
      if time.is_up_to(one())
          and blocks(level, segment, side, body.place().after(step, time), step) {
        is_hit_by(after, time, Surface { segment, side })
      }
    }
  } by {
    prove is_hit_by(before, time, Surface { segment, side })
    if before is some(hit) {
      fraction.order_carries(after.time.ratio(), hit.time.ratio(), time)
    }
  }
}

proof fn earlier_hit_is_kept(
  level: [Segment],
  nearby: [Segment],
  index: Int,
  body: Body,
  step: Offset,
  before: Hit?,
  found: Hit,
  after: Hit?,
) {
  require 0 <= index < nearby.size
  require every earlier in nearby[..index] { accounts_for(before, level, earlier, body, step) }
  require accounts_for(found, level, nearby[index], body, step)
  require after is some(hit)
    and hit.stands_for(found)
    and if before is some(other) { hit.stands_for(other) } else { true }
  claim every earlier in nearby[..index + 1] { accounts_for(after, level, earlier, body, step) }

  if after is some(hit) {
    prove every earlier in nearby[..index] { accounts_for(hit, level, earlier, body, step) } by {
      still_accounts_for(before, hit, level, earlier, body, step)
    }

    still_accounts_for(found, hit, level, nearby[index], body, step)
  }
}

proof fn tie_is_real(level: [Segment], body: Body, step: Offset, hit: Hit, found: Hit) {
  require found.is_real(level, body, step), hit.time.ratio().is_same(found.time.ratio())
  claim every surface in found.surfaces {
    blocks(level, surface.segment, surface.side, body.place().after(step, hit.time.ratio()), step)
  } by {
    clearance.blocks_at_same_moment(
      level,
      surface.segment,
      surface.side,
      body,
      step,
      hit.time.ratio(),
      found.time.ratio(),
    )
  }
}

proof fn all_accounted_for(first: Hit?, level: [Segment], body: Body, step: Offset) {
  require every segment in level { accounts_for(first, level, segment, body, step) }
  require if first is some(hit) {
    hit.time.ratio().is_up_to(one()) and hit.is_real(level, body, step)
  }

  claim if first is some(hit) {
    is_free_before(level, body, step, hit.time.ratio())
      and are_blockers(hit.surfaces, level, body.place().after(step, hit.time.ratio()), step)
  } else {
    is_free(level, body, step)
  }
}

pub proof fn blockers_in_same_place(
  surfaces: [Surface],
  level: [Segment],
  a: Place,
  b: Place,
  step: Offset,
) {
  require a.is_same(b), a.scale > 0, b.scale > 0, are_blockers(surfaces, level, a, step)
  claim are_blockers(surfaces, level, b, step)

  prove every segment: Segment {
    every side: Side {
      blocks(level, segment, side, a, step) == blocks(level, segment, side, b, step)
    }
  } by {
    clearance.blocks_in_same_place(level, segment, side, a, b, step)
  }
}

pub proof fn blocked_if_any(surfaces: [Surface], level: [Segment], box: Place, step: Offset) {
  require are_blockers(surfaces, level, box, step)
  claim is_blocked(level, box, step) == (surfaces.size > 0)
}

proof fn free_at_start(level: [Segment], body: Body, step: Offset, until: Ratio) {
  require is_free(level, body, step) or (until.top > 0 and is_free_before(level, body, step, until))
  claim are_blockers([], level, body.place(), step)

  now = Ratio { top: 0, bottom: 1 }
  prove not is_blocked(level, body.place().after(step, now), step)
  blockers_in_same_place([], level, body.place().after(step, now), body.place(), step)
}
