part of geometry

// A range from `low` to `high` that's stretched by `back` and `forward` covers both ends of a step.
proof fn edges_cover(
  least: Int,
  most: Int,
  low: Int,
  high: Int,
  back: Int,
  forward: Int,
  start: Int,
  size: Int,
  scale: Int,
  step: Ratio,
) {
  require scale > 0, step.bottom > 0, low * scale <= start, start + size <= high * scale
  require back <= 0 <= forward, back * step.bottom <= step.top <= forward * step.bottom
  require least == Int.min_value() or least <= low + back
  require most == Int.max_value() or most >= high + forward
  claim covers(least, most, start, size, scale)
  claim covers(
    least,
    most,
    start * step.bottom + step.top * scale,
    size * step.bottom,
    scale * step.bottom,
  )
}
