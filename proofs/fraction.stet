part of fraction

// If a/b = c/d and c/d = e/f, then a/b = e/f.
proof fn equal_through(a: Int, b: Int, c: Int, d: Int, e: Int, f: Int) {
  require d > 0, a * d == c * b, c * f == e * d

  claim a * f == e * b
}

pub proof fn also_equals(x: Fraction, a: Int, b: Int, c: Int, d: Int) {
  require b > 0, x.equals(a, b), a * d == c * b

  claim x.equals(c, d)
}

pub proof fn product_equals(
  product: Fraction,
  x: Fraction,
  y: Fraction,
  a: Int,
  b: Int,
  c: Int,
  d: Int,
) {
  require product.equals(x.top() * y.top(), x.bottom() * y.bottom()), x.equals(a, b), y.equals(c, d)

  claim product.equals(a * c, b * d)

  equal_through(
    product.top(),
    product.bottom(),
    x.top() * y.top(),
    x.bottom() * y.bottom(),
    a * c,
    b * d,
  )
}

// Fractions compare in the same way however they're written.
pub proof fn compare_as(x: Fraction, a: Int, b: Int, y: Fraction, c: Int, d: Int) {
  require b > 0, d > 0, x.equals(a, b), y.equals(c, d), a * d < c * b

  claim x.is_below(y)
}

pub proof fn sums_compare(xs: [Fraction], ys: [Fraction]) {
  require xs.size == ys.size, every i in 0..xs.size { not ys[i].is_below(xs[i]) }
  decreases xs.size

  claim sum_top(xs) * sum_bottom(ys) <= sum_top(ys) * sum_bottom(xs)
  claim if any i in 0..xs.size { xs[i].is_below(ys[i]) } {
    sum_top(xs) * sum_bottom(ys) < sum_top(ys) * sum_bottom(xs)
  }

  if xs.size > 0 {
    spec n = xs.size - 1
    sums_compare(xs[..n], ys[..n])
    additions_compare(
      sum_top(xs[..n]),
      sum_bottom(xs[..n]),
      sum_top(ys[..n]),
      sum_bottom(ys[..n]),
      xs[n].top(),
      xs[n].bottom(),
      ys[n].top(),
      ys[n].bottom(),
    )
  }
}

// If a/b <= c/d and e/f <= g/h, then a/b + e/f <= c/d + g/h, and strictly so if either of those is.
proof fn additions_compare(a: Int, b: Int, c: Int, d: Int, e: Int, f: Int, g: Int, h: Int) {
  require b > 0, d > 0, f > 0, h > 0, a * d <= c * b, e * h <= g * f

  claim (a * f + e * b) * (d * h) <= (c * h + g * d) * (b * f)
  claim if a * d < c * b or e * h < g * f { (a * f + e * b) * (d * h) < (c * h + g * d) * (b * f) }
}

// Fractions that can be written over one denominator add up as their numerators do.
pub proof fn sum_over(terms: [Fraction], tops: [Int], bottom: Int, total: Fraction) {
  require bottom > 0,
    tops.size == terms.size,
    every i, term in terms { term.equals(tops[i], bottom) }

  claim total.is_sum_of(terms) == total.equals(tops.sum(), bottom)

  tops_add(terms, tops, bottom)
}

proof fn tops_add(terms: [Fraction], tops: [Int], bottom: Int) {
  require tops.size == terms.size, every i, term in terms { term.equals(tops[i], bottom) }
  decreases terms.size

  claim sum_top(terms) * bottom == tops.sum() * sum_bottom(terms)

  if terms.size > 0 {
    spec n = terms.size - 1
    tops_add(terms[..n], tops[..n], bottom)
    prove tops.sum() == tops[..n].sum() + tops[n]
  }
}

pub proof fn term_adds(terms: [Fraction], top: Int, term: Fraction, more: Int, bottom: Int) {
  require sum_top(terms) * bottom == top * sum_bottom(terms), term.equals(more, bottom)

  claim sum_top(terms + [term]) * bottom == (top + more) * sum_bottom(terms + [term])
}

pub proof fn same_over(x: Fraction, y: Fraction, top: Int, bottom: Int) {
  require bottom > 0, x.equals(top, bottom), y.equals(top, bottom)

  claim x.is_same_as(y)
}

// The same values in another order have the same sum.
pub proof fn sum_reordered(xs: [Fraction], order: [Int], ys: [Fraction], x: Fraction, y: Fraction) {
  require is_permutation(order, range_list(0, xs.size)), order.size == xs.size, ys.size == xs.size
  require every at, from in order { 0 <= from < xs.size and xs[from].is_same_as(ys[at]) }
  require x.is_sum_of(xs), y.is_sum_of(ys)

  claim x.is_same_as(y)

  if xs.size > 0 {
    spec moved = order.map(from => xs.get(from) else xs[0])
    prove range_list(0, xs.size).map(from => xs.get(from) else xs[0]) == xs
    sums_commute(moved, xs)
    sums_compare(moved, ys)
    sums_compare(ys, moved)
  }
}

proof fn sums_commute(xs: [Fraction], ys: [Fraction]) {
  require is_permutation(xs, ys)
  decreases xs.size

  claim sum_top(xs) == sum_top(ys) and sum_bottom(xs) == sum_bottom(ys)

  if xs.last() is some(last) {
    if ys.find_where(term => identical(term, last)) is some(at) {
      sums_commute(xs[..xs.size - 1], ys.without(at))
      term_goes_last(ys, at)
    }
  }
}

proof fn term_goes_last(terms: [Fraction], at: Int) {
  require 0 <= at < terms.size
  decreases terms.size

  spec rest = terms.without(at)

  claim sum_top(terms) == sum_top(rest) * terms[at].bottom() + terms[at].top() * sum_bottom(rest)
  claim sum_bottom(terms) == sum_bottom(rest) * terms[at].bottom()

  spec n = terms.size - 1
  if at < n {
    term_goes_last(terms[..n], at)
    prove rest[..n - 1] == terms[..n].without(at) and rest[n - 1] == terms[n]
  }
}
