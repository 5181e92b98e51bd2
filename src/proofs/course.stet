part of course

pub proof fn rank_carries(a: Motion, b: Motion, c: Motion) {
  require a.scale > 0, b.scale > 0, c.scale > 0, not beats(a, b), not beats(b, c)
  claim not beats(a, c)

  unfold beats
  fraction.order_carries(length_squared(a), length_squared(b), length_squared(c))
  if not length_squared(a).is_below(length_squared(c)) {
    fraction.order_carries(width(a), width(b), width(c))
  }
}

pub proof fn same_rank(a: Motion, b: Motion) {
  require a.scale > 0, b.scale > 0, a.is_same(b)
  claim not beats(a, b)

  unfold beats
  prove (a.x * b.scale) * (a.x * b.scale) == (b.x * a.scale) * (b.x * a.scale)
  prove (a.y * b.scale) * (a.y * b.scale) == (b.y * a.scale) * (b.y * a.scale)
  prove length_squared(a).is_same(length_squared(b))
}

pub proof fn no_longer_than_zero(slide: Motion, zero: Motion) {
  require zero.x == 0, zero.y == 0, zero.scale > 0
  require not beats(slide, zero) or not length_squared(zero).is_below(length_squared(slide))
  claim slide.x == 0 and slide.y == 0

  unfold beats
  scaling_keeps_order(length_squared(slide).top, 0, zero.scale * zero.scale)
}
