part of resize

proof fn same_ratio(a: Ratio, b: Ratio, c: Ratio) {
  require a.is_same(b), b.is_same(c), b.bottom > 0
  claim a.is_same(c)
}

spec fn is_closed_by(other: Side, side: Side, segment: Segment, from: Place, to: Place) -> Bool {
  opaque
  margin(segment, other, to) * margin(segment, side, from)
    <= margin(segment, other, from) * margin(segment, side, to)
}

spec fn closes_last(side: Side, segment: Segment, from: Place, to: Place) -> Bool {
  margin(segment, side, from) >= 0
    and every other: Side { is_closed_by(other, side, segment, from, to) }
}

// A box that grows over a segment first touches it as the last of its gaps closes.
proof fn last_gap_is_met(side: Side, segment: Segment, from: Place, to: Place) {
  require is_box(from), is_box(to), not is_apart(segment, to)
  claim meets_from(side, segment, from, to) == closes_last(side, segment, from, to)

  if closes_last(side, segment, from, to) { touches_as_it_closes(side, segment, from, to) }
  prove every time: Ratio {
    if time.is_up_to(one())
        and margin(segment, side, between(from, to, time)) >= 0
        and touches(segment, between(from, to, time)) {
      closes_last(side, segment, from, to)
    }
  } by {
    no_gap_outlasts_a_touch(side, segment, from, to, time)
  }
}

proof fn touches_as_it_closes(side: Side, segment: Segment, from: Place, to: Place) {
  require is_box(from), is_box(to), margin(segment, side, to) < 0
  require closes_last(side, segment, from, to)
  claim meets_from(side, segment, from, to)

  gap = margin(segment, side, from) * to.scale
  time = Ratio { top: gap, bottom: gap - margin(segment, side, to) * from.scale }
  box = between(from, to, time)
  clearance.margin_between(segment, side, from, to, time)
  prove every other: Side { margin(segment, other, box) <= 0 } by {
    prove is_closed_by(other, side, segment, from, to)
    mul_monotonic(
      margin(segment, other, to) * margin(segment, side, from),
      margin(segment, other, from) * margin(segment, side, to),
      from.scale * to.scale,
    )
  }

  touch.touches_if_no_gap(segment, box)
}

proof fn no_gap_outlasts_a_touch(
  side: Side,
  segment: Segment,
  from: Place,
  to: Place,
  time: Ratio,
) {
  spec box = between(from, to, time)

  require is_box(from), is_box(to), margin(segment, side, to) < 0, time.is_up_to(one())
  require margin(segment, side, box) >= 0, touches(segment, box)

  claim closes_last(side, segment, from, to)

  touch.no_gap_if_touching(segment, box)
  clearance.margin_between(segment, side, from, to, time)
  prove every other: Side {
    margin(segment, side, from) >= 0 and is_closed_by(other, side, segment, from, to)
  } by {
    clearance.margin_between(segment, other, from, to, time)
    closes_no_later(
      margin(segment, side, from),
      margin(segment, side, to),
      margin(segment, other, from),
      margin(segment, other, to),
      to.scale * (time.bottom - time.top),
      from.scale * time.top,
    )
  }
}

// Two gaps are blended from their first and last sizes, with the weights `early` and `late`.
proof fn closes_no_later(
  first: Int,
  last: Int,
  other_first: Int,
  other_last: Int,
  early: Int,
  late: Int,
) {
  require last < 0, early >= 0, late >= 0, early + late > 0
  require first * early + last * late == 0, other_first * early + other_last * late <= 0
  claim first >= 0 and other_last * first <= other_first * last
}
