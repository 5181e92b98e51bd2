part of fraction

pub proof fn order_carries(a: Ratio, b: Ratio, c: Ratio) {
  require a.bottom > 0, b.bottom > 0, c.bottom > 0, not b.is_below(a), not c.is_below(b)
  claim not c.is_below(a)
  claim if a.is_below(b) or b.is_below(c) { a.is_below(c) }
}
