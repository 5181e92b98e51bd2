part of level

// A platform that carries on from a tip is level with it somewhere, as well as in line with it.
proof fn tip_is_covered(next: Segment, ramp: Segment, side: Side) {
  require ramp.from.x != ramp.to.x, next.continues(ramp, side)
  claim min(next.from.x, next.to.x) <= ramp.tip(side).x <= max(next.from.x, next.to.x)
  claim min(next.from.y, next.to.y) <= ramp.tip(side).y <= max(next.from.y, next.to.y)

  tip = ramp.tip(side)
  run = ramp.to.x - ramp.from.x
  rise = ramp.to.y - ramp.from.y

  // Both of its ends are on the ramp's line, which goes through the tip.
  prove run * (next.from.y - tip.y) == rise * (next.from.x - tip.x)
  prove run * (next.to.y - tip.y) == rise * (next.to.x - tip.x)
  either_side(
    run,
    rise,
    next.from.x - tip.x,
    next.from.y - tip.y,
    next.to.x - tip.x,
    next.to.y - tip.y,
  )
}

// Two points on a line through the origin that are on either side of it in x are so in y too.
proof fn either_side(run: Int, rise: Int, x1: Int, y1: Int, x2: Int, y2: Int) {
  require run != 0, run * y1 == rise * x1, run * y2 == rise * x2, min(x1, x2) <= 0 <= max(x1, x2)
  claim min(y1, y2) <= 0 <= max(y1, y2)
}
