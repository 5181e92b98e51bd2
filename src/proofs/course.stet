part of course

pub proof fn rank_carries(a: Motion, b: Motion, c: Motion) {
  require a.scale > 0, b.scale > 0, c.scale > 0, not beats(a, b), not beats(b, c)
  claim not beats(a, c)

  unfold beats
  fraction.order_carries(length_squared(a), length_squared(b), length_squared(c))
  if not length_squared(a).is_below(length_squared(c)) {
    fraction.order_carries(width(a), width(b), width(c))
  }
}

pub proof fn same_rank(a: Motion, b: Motion) {
  require a.scale > 0, b.scale > 0, a.is_same(b)
  claim not beats(a, b)

  unfold beats
  prove (a.x * b.scale) * (a.x * b.scale) == (b.x * a.scale) * (b.x * a.scale)
  prove (a.y * b.scale) * (a.y * b.scale) == (b.y * a.scale) * (b.y * a.scale)
  prove length_squared(a).is_same(length_squared(b))
}
