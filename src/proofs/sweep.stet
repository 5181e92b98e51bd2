part of sweep

proof fn gap_is_margin(segment: Segment, body: Body, step: Offset, gap: Gap, time: Ratio) {
  require gap.measures(segment, body, step)
  claim gap.at(time) == margin(segment, gap.side, body.place().after(step, time))

  clearance.margin_after(segment, gap.side, body.place(), step, time)
}

// A gap that's open at both ends of a stretch of time is open all through it.
proof fn one_gap_holds(segment: Segment, body: Body, step: Offset, gap: Gap, until: Ratio) {
  require gap.measures(segment, body, step),
    until.bottom > 0,
    gap.size.value() >= 0,
    gap.at(until) >= 0
  claim stays_apart(segment, body, step, until)

  gap_is_margin(segment, body, step, gap, until)
  clearance.side_holds(segment, gap.side, body, step, until)
}

// Once a gap that isn't shrinking has opened, it stays open.
proof fn next_gap_takes_over(
  segment: Segment,
  body: Body,
  step: Offset,
  gap: Gap,
  handover: Ratio,
) {
  require gap.measures(segment, body, step),
    handover.bottom > 0,
    stays_apart(segment, body, step, handover)
  require gap.rate.value() >= 0, gap.at(handover) >= 0
  claim stays_apart(segment, body, step, one())

  prove every time: Ratio {
    if time.is_up_to(one()) and not time.is_up_to(handover) {
      margin(segment, gap.side, body.place().after(step, time)) >= 0
    }
  } by {
    gap_is_margin(segment, body, step, gap, time)
    mul_monotonic(handover.top * time.bottom, time.top * handover.bottom, gap.rate.value())
    mul_nonnegative(gap.at(handover), time.bottom)
    prove gap.at(time) * handover.bottom >= 0
  }
}

spec fn Gap.closing_ratio(self) -> Ratio { Ratio { top: @size.value(), bottom: -@rate.value() } }

// Says that if this gap is closing, it has closed by the time that `last` does.
spec fn Gap.closes_no_later_than(self, last: Gap) -> Bool {
  if @is_closing() { @at(last.closing_ratio()) <= 0 } else { true }
}

spec fn are_gaps(gaps: [Gap], segment: Segment, body: Body, step: Offset) -> Bool {
  gaps.size == 6
    and (every gap in gaps { gap.measures(segment, body, step) })
    and every side: Side { gaps[Int(side)].side == side }
}

spec fn are_sides_hit(sides: [Side], gaps: [Gap], time: Ratio) -> Bool {
  is_on_face = any gap in gaps { gap.side is :front | :back and gap.at(time) == 0 }
  every side: Side {
    sides.has(side)
      == ((side is :front | :back or not is_on_face)
        and any gap in gaps { gap.side == side and gap.at(time) == 0 })
  }
}

proof fn later_still(gaps: [Gap], other: Gap, last: Gap) {
  require other.is_closing(), last.is_closing(), other.closes_no_later_than(last)
  require every gap in gaps { gap.closes_no_later_than(other) }
  claim every gap in gaps { gap.closes_no_later_than(last) }

  prove every gap in gaps {
    if gap.is_closing() { gap.at(last.closing_ratio()) <= 0 }
  } by {
    fraction.order_carries(gap.closing_ratio(), other.closing_ratio(), last.closing_ratio())
  }
}

proof fn open_gap_lets_by(segment: Segment, body: Body, step: Offset, gap: Gap) {
  require gap.measures(segment, body, step), gap.size.value() >= 0, gap.rate.value() >= 0
  claim every time: Ratio {
    if time.is_up_to(one()) { not runs_into(segment, body.place().after(step, time), step) }
  } by {
    gap_is_margin(segment, body, step, gap, time)
    prove not is_shut(gap.side, segment, body.place().after(step, time), step)
  }
}

spec fn touching_side(segment: Segment, box: Place) -> Side {
  claim if is_apart(segment, box) { margin(segment, result, box) >= 0 }

  if margin(segment, :front, box) >= 0 { return :front }
  if margin(segment, :back, box) >= 0 { return :back }
  if margin(segment, :above, box) >= 0 { return :above }
  if margin(segment, :below, box) >= 0 { return :below }
  if margin(segment, :left, box) >= 0 { :left } else { :right }
}

// When the box runs into a segment, one of the gaps has just closed.
proof fn gap_just_closed(segment: Segment, body: Body, step: Offset, gaps: [Gap], time: Ratio) {
  require are_gaps(gaps, segment, body, step), time.is_up_to(one())
  require runs_into(segment, body.place().after(step, time), step)

  spec gap = gaps[Int(touching_side(segment, body.place().after(step, time)))]
  claim gap.is_closing() and gap.at(time) == 0

  unfold runs_into
  gap_is_margin(segment, body, step, gap, time)
  prove is_shut(gap.side, segment, body.place().after(step, time), step)
}

proof fn some_gap_closes(segment: Segment, body: Body, step: Offset, gaps: [Gap]) {
  require are_gaps(gaps, segment, body, step)
  claim every time: Ratio {
    if time.is_up_to(one()) and runs_into(segment, body.place().after(step, time), step) {
      any gap in gaps { gap.is_closing() }
    }
  } by {
    gap_just_closed(segment, body, step, gaps, time)
  }
}

// The box can run into a segment only at the moment when the last gap closes.
proof fn only_as_last_closes(segment: Segment, body: Body, step: Offset, gaps: [Gap], last: Gap) {
  require are_gaps(gaps, segment, body, step), gaps.has(last), last.is_closing()
  require every gap in gaps { gap.closes_no_later_than(last) }
  claim every time: Ratio {
    if time.is_up_to(one()) and runs_into(segment, body.place().after(step, time), step) {
      last.closing_ratio().is_same(time)
        and last.closing_ratio().is_up_to(one())
        and runs_into(segment, body.place().after(step, last.closing_ratio()), step)
    }
  } by {
    gap_just_closed(segment, body, step, gaps, time)
    gap = gaps[Int(touching_side(segment, body.place().after(step, time)))]
    fraction.order_carries(time, gap.closing_ratio(), last.closing_ratio())
    gap_is_margin(segment, body, step, last, time)
    prove is_shut(last.side, segment, body.place().after(step, time), step)
    clearance.same_moment(segment, body, step, last.closing_ratio(), time)
  }
}

// If no other gap is open as the last one closes, the box runs into the segment then.
proof fn all_gaps_shut(
  segment: Segment,
  body: Body,
  step: Offset,
  gaps: [Gap],
  last: Gap,
  sides: [Side],
) {
  spec time = last.closing_ratio()
  spec box = body.place().after(step, time)

  require are_gaps(gaps, segment, body, step), gaps.has(last), last.is_closing()
  require every gap in gaps { gap.closes_no_later_than(last) }
  require every gap in gaps { gap.rate.value() < 0 or gap.at(time) < 0 }
  require are_sides_hit(sides, gaps, time)

  claim runs_into(segment, box, step)
  claim every side: Side { sides.has(side) == is_against(side, segment, box) }

  prove every gap in gaps { gap.at(time) == margin(segment, gap.side, box) } by {
    gap_is_margin(segment, body, step, gap, time)
  }

  prove every side: Side { gaps[Int(side)].at(time) == margin(segment, side, box) }
  prove every side: Side { is_shut(side, segment, box, step) } by {
    gap = gaps[Int(side)]
    prove gap.at(time) < 0 or (gap.at(time) == 0 and gap.rate.value() < 0)
  }
}

spec fn Hit.is_real(self, level: [Segment], body: Body, step: Offset) -> Bool {
  every surface in @surfaces {
    level.has(surface.segment)
      and blocks(
        level,
        surface.segment,
        surface.side,
        body.place().after(step, @time.ratio()),
        step,
      )
  }
}

// Says that the hit is before `time`, or else is at that time and has this surface.
spec fn is_hit_by(first: Hit?, time: Ratio, surface: Surface) -> Bool {
  first is some(hit)
    and not time.is_below(hit.time.ratio())
    and (hit.time.ratio().is_below(time) or hit.surfaces.has(surface))
}

// Says that `first` misses no moment at which the segment blocks the step.
spec fn accounts_for(
  first: Hit?,
  level: [Segment],
  segment: Segment,
  body: Body,
  step: Offset,
) -> Bool {
  opaque
  every time: Ratio {
    every side: Side {
      if time.is_up_to(one())
          and blocks(level, segment, side, body.place().after(step, time), step) {
        is_hit_by(first, time, Surface { segment, side })
      }
    }
  }
}

proof fn blocks_only_then(
  level: [Segment],
  segment: Segment,
  body: Body,
  step: Offset,
  moment: Ratio,
) {
  require moment.bottom > 0
  require every time: Ratio {
    if time.is_up_to(one()) and runs_into(segment, body.place().after(step, time), step) {
      moment.is_same(time)
    }
  }

  claim every time: Ratio {
    every side: Side {
      if time.is_up_to(one())
          and blocks(level, segment, side, body.place().after(step, time), step) {
        moment.is_same(time)
          and blocks(level, segment, side, body.place().after(step, moment), step)
      }
    }
  } by {
    clearance.blocks_at_same_moment(level, segment, side, body, step, moment, time)
  }
}

// Says that the area covers the box at the start of the step, and after the fraction `until` of it.
spec fn covers_way(area: Area, body: Body, step: Offset, until: Ratio) -> Bool {
  opaque
  area.covers(body.place()) and area.covers(body.place().after(step, until))
}

// An area that covers the box at two times covers it all the way between them.
proof fn covered_all_along(area: Area, body: Body, step: Offset, until: Ratio, time: Ratio) {
  require covers_way(area, body, step, until), until.bottom > 0, time.is_up_to(until)
  claim area.covers(body.place().after(step, time))

  box = body.place()
  x = step.vector.x.value()
  y = step.vector.y.value()
  scale = step.scale.value()
  range_is_covered(area.left, area.right, box.x, box.width, box.scale, x, scale, until, time)
  range_is_covered(area.bottom, area.top, box.y, box.height, box.scale, y, scale, until, time)
}

proof fn range_is_covered(
  low: Int,
  high: Int,
  start: Int,
  size: Int,
  scale: Int,
  step: Int,
  step_scale: Int,
  until: Ratio,
  time: Ratio,
) {
  spec at_end = step_scale * until.bottom
  spec factor = step_scale * time.bottom

  require step_scale > 0, until.bottom > 0, time.is_up_to(until)
  require geometry.covers(low, high, start, size, scale)
  require geometry.covers(
    low,
    high,
    start * at_end + step * (scale * until.top),
    size * at_end,
    scale * at_end,
  )

  claim geometry.covers(
    low,
    high,
    start * factor + step * (scale * time.top),
    size * factor,
    scale * factor,
  )

  // The room that's left at each end changes at a steady rate.
  if low != Int.min_value() {
    clearance.line_stays_up((start - low * scale) * step_scale, step * scale, time, until)
  }

  if high != Int.max_value() {
    clearance.line_stays_up((high * scale - start - size) * step_scale, -step * scale, time, until)
  }
}

// Says that the segment needn't be looked at, given the hit so far.
spec fn is_settled(
  first: Hit?,
  level: [Segment],
  segment: Segment,
  body: Body,
  step: Offset,
) -> Bool {
  is_respected(segment, body, step, free_time(first))
    and accounts_for(first, level, segment, body, step)
}

proof fn outside_is_settled(
  first: Hit?,
  level: [Segment],
  segment: Segment,
  body: Body,
  step: Offset,
  area: Area,
) {
  require not touch.touches(segment, area.place()), covers_way(area, body, step, free_time(first))
  claim stays_apart(segment, body, step, free_time(first))
  claim accounts_for(first, level, segment, body, step)

  prove every time: Ratio {
    if time.is_up_to(free_time(first)) {
      is_apart(segment, body.place().after(step, time))
        and not runs_into(segment, body.place().after(step, time), step)
    }
  } by {
    covered_all_along(area, body, step, free_time(first), time)
    touch.covered_has_gap(segment, area, body.place().after(step, time))
  }
}

proof fn far_ones_are_settled(first: Hit?, level: [Segment], body: Body, step: Offset, area: Area) {
  require covers_way(area, body, step, free_time(first))
  claim every segment in level {
    if not touch.touches(segment, area.place()) { is_settled(first, level, segment, body, step) }
  } by {
    outside_is_settled(first, level, segment, body, step, area)
  }
}

// Says that this is earlier than `other`, or is at the same time and has all its surfaces.
spec fn Hit.stands_for(self, other: Hit) -> Bool {
  not other.time.ratio().is_below(@time.ratio())
    and (@time.ratio().is_below(other.time.ratio())
      or every surface in other.surfaces { @surfaces.has(surface) })
}

proof fn still_accounts_for(
  before: Hit?,
  after: Hit,
  level: [Segment],
  segment: Segment,
  body: Body,
  step: Offset,
) {
  require accounts_for(before, level, segment, body, step)
  require if before is some(hit) { after.stands_for(hit) }
  claim accounts_for(after, level, segment, body, step)

  prove every time: Ratio {
    every side: Side {
      if time.is_up_to(one())
          and blocks(level, segment, side, body.place().after(step, time), step) {
        is_hit_by(after, time, Surface { segment, side })
      }
    }
  } by {
    prove is_hit_by(before, time, Surface { segment, side })
    if before is some(hit) {
      fraction.order_carries(after.time.ratio(), hit.time.ratio(), time)
    }
  }
}

// A sooner hit leaves nothing to look at again.
proof fn still_settled(before: Hit?, after: Hit?, level: [Segment], body: Body, step: Offset) {
  require free_time(after).is_up_to(one())
  require if before is some(other) { after is some(hit) and hit.stands_for(other) }
  claim every segment in level {
    if is_settled(before, level, segment, body, step) {
      is_settled(after, level, segment, body, step)
    }
  } by {
    if after is some(hit) { still_accounts_for(before, hit, level, segment, body, step) }
  }
}

proof fn tie_is_real(level: [Segment], body: Body, step: Offset, hit: Hit, found: Hit) {
  require found.is_real(level, body, step), hit.time.ratio().is_same(found.time.ratio())
  claim every surface in found.surfaces {
    blocks(level, surface.segment, surface.side, body.place().after(step, hit.time.ratio()), step)
  } by {
    clearance.blocks_at_same_moment(
      level,
      surface.segment,
      surface.side,
      body,
      step,
      hit.time.ratio(),
      found.time.ratio(),
    )
  }
}

proof fn all_accounted_for(first: Hit?, level: [Segment], body: Body, step: Offset) {
  require every segment in level { accounts_for(first, level, segment, body, step) }
  require if first is some(hit) {
    hit.time.ratio().is_up_to(one()) and hit.is_real(level, body, step)
  }

  claim if first is some(hit) {
    is_free_before(level, body, step, hit.time.ratio())
      and are_blockers(hit.surfaces, level, body.place().after(step, hit.time.ratio()), step)
  } else {
    is_free(level, body, step)
  }
}

pub proof fn blockers_in_same_place(
  surfaces: [Surface],
  level: [Segment],
  a: Place,
  b: Place,
  step: Offset,
) {
  require a.is_same(b), a.scale > 0, b.scale > 0, are_blockers(surfaces, level, a, step)
  claim are_blockers(surfaces, level, b, step)

  prove every segment: Segment {
    every side: Side {
      blocks(level, segment, side, a, step) == blocks(level, segment, side, b, step)
    }
  } by {
    clearance.blocks_in_same_place(level, segment, side, a, b, step)
  }
}

pub proof fn blocked_if_any(surfaces: [Surface], level: [Segment], box: Place, step: Offset) {
  require are_blockers(surfaces, level, box, step)
  claim is_blocked(level, box, step) == (surfaces.size > 0)
}

// Says that the surfaces include each side of the segment that blocks the step where the box is.
spec fn has_blocking_sides(
  surfaces: [Surface],
  level: [Segment],
  segment: Segment,
  body: Body,
  step: Offset,
) -> Bool {
  every side: Side {
    if blocks(level, segment, side, body.place(), step) { surfaces.has(Surface { segment, side }) }
  }
}

proof fn blocks_at_once(found: Hit?, level: [Segment], segment: Segment, body: Body, step: Offset) {
  require accounts_for(found, level, segment, body, step), free_time(found).is_up_to(one())
  require if found is some(hit) { hit.is_real(level, body, step) }
  claim if found is some(hit) and hit.time.ratio().top == 0 {
    has_blocking_sides(hit.surfaces, level, segment, body, step) and every surface in hit.surfaces {
      blocks(level, surface.segment, surface.side, body.place(), step)
    }
  } else {
    has_blocking_sides([], level, segment, body, step)
  }

  now = Ratio { top: 0, bottom: 1 }
  prove every side: Side {
    if blocks(level, segment, side, body.place(), step) {
      is_hit_by(found, now, Surface { segment, side })
    }
  } by {
    start = body.place()
    clearance.blocks_in_same_place(level, segment, side, start.after(step, now), start, step)
  }

  if found is some(hit) and hit.time.ratio().top == 0 {
    box = body.place().after(step, hit.time.ratio())
    prove every surface in hit.surfaces {
      blocks(level, surface.segment, surface.side, body.place(), step)
    } by {
      clearance.blocks_in_same_place(level, surface.segment, surface.side, box, body.place(), step)
    }
  }
}
