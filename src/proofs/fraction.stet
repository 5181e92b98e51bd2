part of fraction

pub proof fn order_carries(a: Ratio, b: Ratio, c: Ratio) {
  require a.bottom > 0, b.bottom > 0, c.bottom > 0, not b.is_below(a), not c.is_below(b)
  claim not c.is_below(a)
  claim if a.is_below(b) or b.is_below(c) { a.is_below(c) }

  scaling_keeps_order(a.top * b.bottom, b.top * a.bottom, c.bottom)
  scaling_keeps_order(b.top * c.bottom, c.top * b.bottom, a.bottom)
  scaling_keeps_order(a.top * c.bottom, c.top * a.bottom, b.bottom)
}

pub proof fn same_ratio(a: Ratio, b: Ratio, c: Ratio) {
  require a.is_same(b), b.is_same(c), b.bottom > 0
  claim a.is_same(c)

  scaling_keeps_order(a.top * c.bottom, c.top * a.bottom, b.bottom)
}
