part of sweep

proof fn gap_is_margin(segment: Segment, body: Body, step: Offset, gap: Gap, time: Ratio) {
  require gap.measures(segment, body, step)
  claim gap.at(time) == margin(segment, gap.side, body.place().after(step, time))

  clearance.margin_after(segment, gap.side, body.place(), step, time)
}

// A gap that's open at both ends of a stretch of time is open all through it.
proof fn one_gap_holds(segment: Segment, body: Body, step: Offset, gap: Gap, until: Ratio) {
  require gap.measures(segment, body, step),
    until.bottom > 0,
    gap.size.value() >= 0,
    gap.at(until) >= 0
  claim stays_apart(segment, body, step, until)

  gap_is_margin(segment, body, step, gap, until)
  clearance.side_holds(segment, gap.side, body, step, until)
}

// Once a gap that isn't shrinking has opened, it stays open.
proof fn next_gap_takes_over(
  segment: Segment,
  body: Body,
  step: Offset,
  gap: Gap,
  handover: Ratio,
) {
  require gap.measures(segment, body, step),
    handover.bottom > 0,
    stays_apart(segment, body, step, handover)
  require gap.rate.value() >= 0, gap.at(handover) >= 0
  claim stays_apart(segment, body, step, one())

  prove every time: Ratio {
    if time.is_up_to(one()) and not time.is_up_to(handover) {
      margin(segment, gap.side, body.place().after(step, time)) >= 0
    }
  } by {
    gap_is_margin(segment, body, step, gap, time)
    mul_monotonic(handover.top * time.bottom, time.top * handover.bottom, gap.rate.value())
    mul_nonnegative(gap.at(handover), time.bottom)
    prove gap.at(time) * handover.bottom >= 0
  }
}

proof fn outside_stays_apart(segment: Segment, body: Body, step: Offset, area: Area) {
  require segment.is_outside(area),
    area.covers(body.place()),
    area.covers(body.place().after(step, one()))
  claim stays_apart(segment, body, step, one())

  side = side_of(segment, area)
  covered_is_on_side(segment, area, body.place())
  clearance.side_holds(segment, side, body, step, one())
}

spec fn side_of(segment: Segment, area: Area) -> Side {
  if max(segment.from.x, segment.to.x) < area.left { return :right }
  if min(segment.from.x, segment.to.x) > area.right { return :left }
  if max(segment.from.y, segment.to.y) < area.bottom { :above } else { :below }
}

proof fn covered_is_on_side(segment: Segment, area: Area, box: Place) {
  require segment.is_outside(area), area.covers(box), box.scale > 0
  claim margin(segment, side_of(segment, area), box) >= 0

  unfold margin
  scaling_keeps_order(max(segment.from.x, segment.to.x), area.left, box.scale)
  scaling_keeps_order(area.right, min(segment.from.x, segment.to.x), box.scale)
}

proof fn apart_on_a_side(segment: Segment, box: Place) {
  claim is_apart(segment, box) == any index in 0..6 { margin(segment, Side.all[index], box) >= 0 }
}
