part of touch

pub spec fn is_box(box: Place) -> Bool { box.width > 0 and box.height > 0 and box.scale > 0 }

pub spec fn has_no_gap(segment: Segment, box: Place) -> Bool {
  every side: Side { margin(segment, side, box) <= 0 }
}

// On one axis, the fraction u of the segment is within the box if `low <= u * run <= high`.
spec data Span { run: Int, low: Int, high: Int }

spec fn span(from: Int, to: Int, start: Int, size: Int, scale: Int) -> Span {
  low = start - from * scale
  if to >= from {
    Span { run: (to - from) * scale, low, high: low + size }
  } else {
    Span { run: (from - to) * scale, low: -low - size, high: -low }
  }
}

spec fn Span.has(self, along: Ratio) -> Bool {
  @low * along.bottom <= along.top * @run <= @high * along.bottom
}

spec fn Span.is_reached(self) -> Bool {
  @run >= 0 and @low <= @high and @low <= @run and @high >= 0
}

// The first fraction of the segment that's in both spans, if any is.
spec fn first_in_both(a: Span, b: Span) -> Ratio {
  if a.low <= 0 and b.low <= 0 { return Ratio { top: 0, bottom: 1 } }
  if b.low <= 0 or (a.low > 0 and a.low * b.run >= b.low * a.run) {
    Ratio { top: a.low, bottom: a.run }
  } else {
    Ratio { top: b.low, bottom: b.run }
  }
}

proof fn spans_meet(a: Span, b: Span) {
  spec along = first_in_both(a, b)

  require a.is_reached(),
    b.is_reached(),
    a.low * b.run <= b.high * a.run,
    b.low * a.run <= a.high * b.run

  claim along.is_up_to(one()) and a.has(along) and b.has(along)
}

proof fn touches_if_no_gap(segment: Segment, box: Place) {
  require is_box(box), has_no_gap(segment, box)
  claim touches(segment, box)

  x = span(segment.from.x, segment.to.x, box.x, box.width, box.scale)
  y = span(segment.from.y, segment.to.y, box.y, box.height, box.scale)
  unfold margin
  prove margin(segment, :left, box) <= 0 and margin(segment, :right, box) <= 0
  prove margin(segment, :above, box) <= 0 and margin(segment, :below, box) <= 0
  prove margin(segment, :front, box) <= 0 and margin(segment, :back, box) <= 0
  prove x.is_reached()
  prove y.is_reached()
  faces_are_spans(segment, box, x, y)
  spans_meet(x, y)
  prove is_on(segment, first_in_both(x, y), box)
}

proof fn faces_are_spans(segment: Segment, box: Place, x: Span, y: Span) {
  require x == span(segment.from.x, segment.to.x, box.x, box.width, box.scale)
  require y == span(segment.from.y, segment.to.y, box.y, box.height, box.scale)
  require is_box(box), margin(segment, :front, box) <= 0, margin(segment, :back, box) <= 0
  claim x.low * y.run <= y.high * x.run and y.low * x.run <= x.high * y.run

  unfold margin
  run = max(segment.to.x - segment.from.x, segment.from.x - segment.to.x)
  rise = max(segment.to.y - segment.from.y, segment.from.y - segment.to.y)
  prove x.low * rise <= y.high * run and y.low * run <= x.high * rise by {
    cases segment.to.x >= segment.from.x
    cases segment.to.y >= segment.from.y
  }

  mul_monotonic(x.low * rise, y.high * run, box.scale)
  mul_monotonic(y.low * run, x.high * rise, box.scale)
}

// A box that isn't apart from a segment still has no gap once it's a little smaller all round.
pub proof fn cuts_unless_apart(segment: Segment, box: Place) {
  require is_box(box)
  claim cuts(segment, box) == not is_apart(segment, box)

  if is_apart(segment, box) {
    prove every along: Ratio {
      every side: Side {
        if along.is_up_to(one()) and margin(segment, side, box) >= 0 {
          not is_inside(segment, along, box)
        }
      }
    } by {
      clearance.nothing_inside(segment, side, along, box)
    }
  } else {
    large = box.rescaled(1 << 66)
    core = Place {
      ..large,
      x: large.x + 1,
      y: large.y + 1,
      width: large.width - 2,
      height: large.height - 2,
    }

    prove every side: Side { margin(segment, side, core) <= 0 } by {
      prove margin(segment, side, box) < 0
      prove margin(segment, side, core) <= margin(segment, side, box) * (1 << 66) + (1 << 66) by {
        unfold margin
      }
    }

    touches_if_no_gap(segment, core)
    prove every along: Ratio {
      if along.is_up_to(one()) and is_on(segment, along, core) { is_inside(segment, along, box) }
    }
  }
}

proof fn shut_box_is_cut(segment: Segment, box: Place, step: Offset) {
  require is_box(box), every side: Side { is_shut(side, segment, box, step) }
  claim would_cut(segment, box, step)

  // No margin opens faster than this, and one that's below 0 is at most -1.
  fastest = max(
    max(heading(segment, :front, step), heading(segment, :back, step)),
    max(
      max(heading(segment, :above, step), heading(segment, :below, step)),
      max(heading(segment, :left, step), heading(segment, :right, step)),
    ),
  )
  soon = Ratio { top: 1, bottom: fastest * box.scale + 1 }
  prove fastest >= 0 and soon.bottom > 0
  prove every time: Ratio {
    if time.top > 0 and time.is_up_to(soon) { cuts(segment, box.after(step, time)) }
  } by {
    prove every side: Side { margin(segment, side, box.after(step, time)) < 0 } by {
      clearance.margin_after(segment, side, box, step, time)
      prove is_shut(side, segment, box, step)
      mul_monotonic(heading(segment, side, step), fastest, box.scale * time.top)
      stays_shut(
        margin(segment, side, box),
        heading(segment, side, step),
        box.scale,
        step.scale.value(),
        time,
      )
    }

    prove is_box(box.after(step, time))
    cuts_unless_apart(segment, box.after(step, time))
  }
}

proof fn stays_shut(size: Int, rate: Int, box_scale: Int, step_scale: Int, time: Ratio) {
  require box_scale > 0, step_scale > 0, time.top > 0, time.bottom > 0
  require size < 0 or (size == 0 and rate < 0), rate * box_scale * time.top < time.bottom
  claim size * step_scale * time.bottom + rate * box_scale * time.top < 0
}
