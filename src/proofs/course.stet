part of course

pub proof fn rank_carries(a: Motion, b: Motion, c: Motion) {
  require a.scale > 0, b.scale > 0, c.scale > 0, not beats(a, b), not beats(b, c)
  claim not beats(a, c)
}

pub proof fn no_longer_than_zero(slide: Motion, zero: Motion) {
  require zero.x == 0, zero.y == 0, zero.scale > 0
  require not beats(slide, zero) or not length_squared(zero).is_below(length_squared(slide))
  claim slide.x == 0 and slide.y == 0
}
