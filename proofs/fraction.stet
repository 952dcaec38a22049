part of fraction

// If a/b = c/d and c/d = e/f, then a/b = e/f.
pub proof fn equal_through(a: Int, b: Int, c: Int, d: Int, e: Int, f: Int) {
  require d > 0, a * d == c * b, c * f == e * d

  claim a * f == e * b

  prove a * f * d == e * b * d
}

// Adds a/b both to n/d, over the denominator d * sum_scale, and to top/bottom, by the school rule.
proof fn sum_step(
  n: Int,
  d: Int,
  top: Int,
  bottom: Int,
  a: Int,
  b: Int,
  term_scale: Int,
  sum_scale: Int,
) {
  require n * bottom == top * d, term_scale * b == d * sum_scale

  claim (n * sum_scale + a * term_scale) * (bottom * b) == (top * b + a * bottom) * (d * sum_scale)
}

pub proof fn is_between(a: Fraction, b: Fraction, c: Fraction) {
  claim if a.is_below(c) { a.is_below(b) or b.is_below(c) }

  if not a.is_below(b) and not b.is_below(c) {
    at_most_through(c.top(), c.bottom(), b.top(), b.bottom(), a.top(), a.bottom())
  }
}

// If a/b <= c/d and c/d <= e/f, then a/b <= e/f.
pub proof fn at_most_through(a: Int, b: Int, c: Int, d: Int, e: Int, f: Int) {
  require b > 0, d > 0, f > 0, a * d <= c * b, c * f <= e * d

  claim a * f <= e * b

  prove a * d * f <= c * b * f
  prove c * f * b <= e * d * b
  prove a * f * d <= e * b * d
}

pub proof fn product_equals(
  product: Fraction,
  x: Fraction,
  y: Fraction,
  a: Int,
  b: Int,
  c: Int,
  d: Int,
) {
  require product.equals(x.top() * y.top(), x.bottom() * y.bottom()), x.equals(a, b), y.equals(c, d)

  claim product.equals(a * c, b * d)

  equal_through(
    product.top(),
    product.bottom(),
    x.top() * y.top(),
    x.bottom() * y.bottom(),
    a * c,
    b * d,
  )
}
