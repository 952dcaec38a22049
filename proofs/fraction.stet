part of fraction

// If a/b = c/d and c/d = e/f, then a/b = e/f.
pub proof fn equal_through(a: Int, b: Int, c: Int, d: Int, e: Int, f: Int) {
  require d > 0, a * d == c * b, c * f == e * d

  claim a * f == e * b

  prove a * f * d == e * b * d
}

// Adds a/b both to n/d, over the denominator d * sum_scale, and to top/bottom, by the school rule.
proof fn sum_step(
  n: Int,
  d: Int,
  top: Int,
  bottom: Int,
  a: Int,
  b: Int,
  term_scale: Int,
  sum_scale: Int,
) {
  require n * bottom == top * d, term_scale * b == d * sum_scale

  claim (n * sum_scale + a * term_scale) * (bottom * b) == (top * b + a * bottom) * (d * sum_scale)
}
