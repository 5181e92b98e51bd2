part of sweep

proof fn gap_is_margin(segment: Segment, body: Body, step: Offset, gap: Gap, time: Ratio) {
  require gap.measures(segment, body, step)
  claim gap.at(time) == margin(segment, gap.side, body.place().after(step, time))

  clearance.margin_after(segment, gap.side, body.place(), step, time)
}

// A gap that's open at both ends of a stretch of time is open all through it.
proof fn one_gap_holds(segment: Segment, body: Body, step: Offset, gap: Gap, until: Ratio) {
  require gap.measures(segment, body, step),
    until.bottom > 0,
    gap.size.value() >= 0,
    gap.at(until) >= 0
  claim stays_apart(segment, body, step, until)

  gap_is_margin(segment, body, step, gap, until)
  clearance.side_holds(segment, gap.side, body, step, until)
}

// Once a gap that isn't shrinking has opened, it stays open.
proof fn next_gap_takes_over(
  segment: Segment,
  body: Body,
  step: Offset,
  gap: Gap,
  handover: Ratio,
) {
  require gap.measures(segment, body, step),
    handover.bottom > 0,
    stays_apart(segment, body, step, handover)
  require gap.rate.value() >= 0, gap.at(handover) >= 0
  claim stays_apart(segment, body, step, one())

  prove every time: Ratio {
    if time.is_up_to(one()) and not time.is_up_to(handover) {
      margin(segment, gap.side, body.place().after(step, time)) >= 0
    }
  } by {
    gap_is_margin(segment, body, step, gap, time)
    mul_monotonic(handover.top * time.bottom, time.top * handover.bottom, gap.rate.value())
    mul_nonnegative(gap.at(handover), time.bottom)
    prove gap.at(time) * handover.bottom >= 0
  }
}

proof fn outside_stays_apart(segment: Segment, body: Body, step: Offset, area: Area) {
  require segment.is_outside(area),
    area.covers(body.place()),
    area.covers(body.place().after(step, one()))
  claim stays_apart(segment, body, step, one())

  side = side_of(segment, area)
  covered_is_on_side(segment, area, body.place())
  clearance.side_holds(segment, side, body, step, one())
}

spec fn side_of(segment: Segment, area: Area) -> Side {
  if max(segment.from.x, segment.to.x) < area.left { return :right }
  if min(segment.from.x, segment.to.x) > area.right { return :left }
  if max(segment.from.y, segment.to.y) < area.bottom { :above } else { :below }
}

proof fn covered_is_on_side(segment: Segment, area: Area, box: Place) {
  require segment.is_outside(area), area.covers(box), box.scale > 0
  claim margin(segment, side_of(segment, area), box) >= 0

  unfold margin
  scaling_keeps_order(max(segment.from.x, segment.to.x), area.left, box.scale)
  scaling_keeps_order(area.right, min(segment.from.x, segment.to.x), box.scale)
}

proof fn apart_on_a_side(segment: Segment, box: Place) {
  claim is_apart(segment, box) == any index in 0..6 { margin(segment, Side.all[index], box) >= 0 }
}

spec fn Gap.closing_ratio(self) -> Ratio { Ratio { top: @size.value(), bottom: -@rate.value() } }

// Says that if this gap is closing, it has closed by the time that `last` does.
spec fn Gap.closes_by(self, last: Gap) -> Bool {
  if @is_closing() { @at(last.closing_ratio()) <= 0 } else { true }
}

spec fn are_gaps(gaps: [Gap], segment: Segment, body: Body, step: Offset) -> Bool {
  gaps.size == 6
    and (every gap in gaps { gap.measures(segment, body, step) })
    and every side: Side { gaps[Int(side)].side == side }
}

spec fn are_sides_hit(sides: [Side], gaps: [Gap], time: Ratio) -> Bool {
  is_on_face = any gap in gaps { gap.side is :front | :back and gap.at(time) == 0 }
  every side: Side {
    sides.has(side)
      == ((side is :front | :back or not is_on_face)
        and any gap in gaps { gap.side == side and gap.at(time) == 0 })
  }
}

proof fn later_still(gaps: [Gap], other: Gap, last: Gap) {
  require other.is_closing(), last.is_closing(), other.closes_by(last)
  require every gap in gaps { gap.closes_by(other) }
  claim every gap in gaps { gap.closes_by(last) }

  prove every gap in gaps {
    if gap.is_closing() { gap.at(last.closing_ratio()) <= 0 }
  } by {
    fraction.order_carries(gap.closing_ratio(), other.closing_ratio(), last.closing_ratio())
  }
}

proof fn open_gap_lets_by(segment: Segment, body: Body, step: Offset, gap: Gap) {
  require gap.measures(segment, body, step), gap.size.value() >= 0, gap.rate.value() >= 0
  claim every time: Ratio {
    if time.is_up_to(one()) { not runs_into(segment, body.place().after(step, time), step) }
  } by {
    gap_is_margin(segment, body, step, gap, time)
    prove not is_shut(gap.side, segment, body.place().after(step, time), step)
  }
}

spec fn touching_side(segment: Segment, box: Place) -> Side {
  claim if is_apart(segment, box) { margin(segment, result, box) >= 0 }

  if margin(segment, :front, box) >= 0 { return :front }
  if margin(segment, :back, box) >= 0 { return :back }
  if margin(segment, :above, box) >= 0 { return :above }
  if margin(segment, :below, box) >= 0 { return :below }
  if margin(segment, :left, box) >= 0 { :left } else { :right }
}

// When the box runs into a segment, one of the gaps has just closed.
proof fn gap_just_closed(segment: Segment, body: Body, step: Offset, gaps: [Gap], time: Ratio) {
  require are_gaps(gaps, segment, body, step), time.is_up_to(one())
  require runs_into(segment, body.place().after(step, time), step)

  spec gap = gaps[Int(touching_side(segment, body.place().after(step, time)))]
  claim gap.is_closing() and gap.at(time) == 0

  unfold runs_into
  gap_is_margin(segment, body, step, gap, time)
  prove is_shut(gap.side, segment, body.place().after(step, time), step)
}

proof fn some_gap_closes(segment: Segment, body: Body, step: Offset, gaps: [Gap]) {
  require are_gaps(gaps, segment, body, step)
  claim every time: Ratio {
    if time.is_up_to(one()) and runs_into(segment, body.place().after(step, time), step) {
      any gap in gaps { gap.is_closing() }
    }
  } by {
    gap_just_closed(segment, body, step, gaps, time)
  }
}

// The box can run into a segment only at the moment when the last gap closes.
proof fn only_as_last_closes(segment: Segment, body: Body, step: Offset, gaps: [Gap], last: Gap) {
  require are_gaps(gaps, segment, body, step), gaps.has(last), last.is_closing()
  require every gap in gaps { gap.closes_by(last) }
  claim every time: Ratio {
    if time.is_up_to(one()) and runs_into(segment, body.place().after(step, time), step) {
      last.closing_ratio().is_same(time)
        and last.closing_ratio().is_up_to(one())
        and runs_into(segment, body.place().after(step, last.closing_ratio()), step)
    }
  } by {
    gap_just_closed(segment, body, step, gaps, time)
    gap = gaps[Int(touching_side(segment, body.place().after(step, time)))]
    prove gap.closes_by(last)
    fraction.order_carries(time, gap.closing_ratio(), last.closing_ratio())
    gap_is_margin(segment, body, step, last, time)
    prove is_shut(last.side, segment, body.place().after(step, time), step)
    prove last.closing_ratio().is_same(time)
    fraction.order_carries(last.closing_ratio(), time, one())
    clearance.same_moment(segment, body, step, last.closing_ratio(), time)
  }
}

// If no other gap is open as the last one closes, the box runs into the segment then.
proof fn all_gaps_shut(
  segment: Segment,
  body: Body,
  step: Offset,
  gaps: [Gap],
  last: Gap,
  sides: [Side],
) {
  spec time = last.closing_ratio()
  spec box = body.place().after(step, time)

  require are_gaps(gaps, segment, body, step), gaps.has(last), last.is_closing()
  require every gap in gaps { gap.closes_by(last) }
  require every gap in gaps { gap.rate.value() < 0 or gap.at(time) < 0 }
  require are_sides_hit(sides, gaps, time)

  claim runs_into(segment, box, step)
  claim every side: Side { sides.has(side) == is_against(side, segment, box) }

  prove every gap in gaps { gap.at(time) == margin(segment, gap.side, box) } by {
    gap_is_margin(segment, body, step, gap, time)
  }

  prove every side: Side { gaps[Int(side)].at(time) == margin(segment, side, box) }
  prove every side: Side { is_shut(side, segment, box, step) } by {
    gap = gaps[Int(side)]
    prove gap.closes_by(last)
    prove gap.at(time) < 0 or (gap.at(time) == 0 and gap.rate.value() < 0)
  }

  prove margin(segment, last.side, box) == 0
  prove is_apart(segment, box) by { cases last.side }
}
