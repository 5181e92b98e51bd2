part of geometry

// A range from `low` to `high` that's stretched by `back` and `forward` covers both ends of a step.
proof fn edges_cover(
  least: Int,
  most: Int,
  low: Int,
  high: Int,
  back: Int,
  forward: Int,
  start: Int,
  size: Int,
  scale: Int,
  step: Ratio,
) {
  require scale > 0, step.bottom > 0, low * scale <= start, start + size <= high * scale
  require back <= 0 <= forward, back * step.bottom <= step.top <= forward * step.bottom
  require least == Int.min_value() or least <= low + back
  require most == Int.max_value() or most >= high + forward
  claim covers(least, most, start, size, scale)
  claim covers(
    least,
    most,
    start * step.bottom + step.top * scale,
    size * step.bottom,
    scale * step.bottom,
  )
}

pub proof fn same_motion(a: Motion, b: Motion, c: Motion) {
  require a.is_same(b), b.is_same(c), b.scale > 0
  claim a.is_same(c)
}

pub proof fn same_along(a: Motion, b: Motion, x: Int, y: Int) {
  require a.is_same(b)
  claim a.along(x, y).is_same(b.along(x, y))
}

proof fn same_slide(a: Motion, b: Motion, wanted: Motion, x: Int, y: Int) {
  require a.is_same(b), b.is_slide_of(wanted, x, y), b.scale > 0
  claim a.is_slide_of(wanted, x, y)
}

// There's only one slide along a surface.
pub proof fn slide_is_unique(a: Motion, b: Motion, wanted: Motion, x: Int, y: Int) {
  require a.is_slide_of(wanted, x, y),
    b.is_slide_of(wanted, x, y),
    wanted.scale > 0,
    x != 0 or y != 0
  claim a.is_same(b)

  no_part_is_zero(a.x * b.scale - b.x * a.scale, a.y * b.scale - b.y * a.scale, x, y)
}

proof fn no_part_is_zero(u: Int, v: Int, x: Int, y: Int) {
  require x * u + y * v == 0, y * u - x * v == 0, x != 0 or y != 0
  claim u == 0 and v == 0
}

// A normal's length makes no difference.
pub proof fn same_normal(normal: Vector, x: Int, y: Int, slide: Motion, wanted: Motion) {
  require normal.points_along(x, y)
  claim slide.is_slide_of(wanted, x, y)
    == slide.is_slide_of(wanted, normal.x.value(), normal.y.value())

  prove every factor: Positive {
    if normal.x.value() * factor.value() == x and normal.y.value() * factor.value() == y {
      slide.is_slide_of(wanted, x, y)
        == slide.is_slide_of(wanted, normal.x.value(), normal.y.value())
    }
  } by {
    longer_normal(normal.x.value(), normal.y.value(), factor.value(), slide, wanted)
  }
}

pub proof fn longer_normal(x: Int, y: Int, factor: Int, slide: Motion, wanted: Motion) {
  require factor > 0
  claim slide.is_slide_of(wanted, x * factor, y * factor) == slide.is_slide_of(wanted, x, y)

  scaling_keeps_order(
    slide.along(y, -x).top * wanted.scale,
    wanted.along(y, -x).top * slide.scale,
    factor,
  )
}

pub proof fn size_is_kept(from: Place, step: Offset, until: Ratio, to: Place) {
  require until.bottom > 0, to.is_same(from.after(step, until))
  claim to.has_size_of(from)

  factor = step.scale.value() * until.bottom
  scaling_keeps_order(to.width * from.scale, from.width * to.scale, factor)
  scaling_keeps_order(to.height * from.scale, from.height * to.scale, factor)
}
