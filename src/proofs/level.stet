part of level

// A platform that carries on from a tip goes through it.
proof fn tip_is_covered(next: Segment, ramp: Segment, side: Side, at_tip: Area) {
  spec tip = ramp.tip(side)

  require ramp.from.x != ramp.to.x, next.continues(ramp, side)
  require at_tip == Area { left: tip.x, right: tip.x, bottom: tip.y, top: tip.y }

  claim touches(next, at_tip.place())

  run = ramp.to.x - ramp.from.x
  rise = ramp.to.y - ramp.from.y

  // Both of its ends are on the ramp's line, which goes through the tip.
  prove run * (next.from.y - tip.y) == rise * (next.from.x - tip.x)
    and run * (next.to.y - tip.y) == rise * (next.to.x - tip.x)
  either_side(
    run,
    rise,
    next.from.x - tip.x,
    next.from.y - tip.y,
    next.to.x - tip.x,
    next.to.y - tip.y,
  )
}

// The fraction of the way from x1 to x2 at which 0 is.
spec fn through_origin(x1: Int, x2: Int) -> Ratio {
  if x1 < x2 { Ratio { top: -x1, bottom: x2 - x1 } } else { Ratio { top: x1, bottom: x1 - x2 } }
}

// If two points on a line through the origin are on either side of it, it's between them.
proof fn either_side(run: Int, rise: Int, x1: Int, y1: Int, x2: Int, y2: Int) {
  spec along = through_origin(x1, x2)

  require run != 0, run * y1 == rise * x1, run * y2 == rise * x2, min(x1, x2) <= 0 <= max(x1, x2)
  require x1 != x2 or y1 != y2

  claim along.is_up_to(one())
  claim x1 * (along.bottom - along.top) + x2 * along.top == 0
  claim y1 * (along.bottom - along.top) + y2 * along.top == 0
}
