type Denominator = u16 where it > 0

expect "{Fraction(14, 4)}" == "7/2"
expect "{Fraction(12, 4)}" == "3"
expect Fraction(0, 9) == Fraction(0)
expect Fraction(7, 2).to_float() == 3.5
expect Fraction.sum([]).is_zero()
expect Fraction.sum([Fraction(1, 10), Fraction(2, 10)]) == Fraction(3, 10)

test "arithmetic agrees with the school rules" (a: u16, b: Denominator, c: u16, d: Denominator) {
  x = Fraction(a, b)
  y = Fraction(c, d)
  expect Fraction.sum([x, y]) == Fraction(Int(a) * d + Int(c) * b, Int(b) * d)
  expect x.times(y) == Fraction(Int(a) * c, Int(b) * d)
  expect x.is_less_than(y) == (Int(a) * d < Int(c) * b)
  expect (x == y) == (Int(a) * d == Int(c) * b)
}

test "a sum can outgrow every built-in integer" {
  var terms = List<Fraction>()
  for n in 1..=100 { terms.push(Fraction(1, n)) }
  expect "{Fraction.sum(terms)}"
    == "14466636279520351160221518043104131447711/2788815009188499086581352357412492142272"
}

test "fractions that round to one float are still told apart" {
  smaller = Fraction(i128.max_value() - 2, i128.max_value() - 1)
  larger = Fraction(i128.max_value() - 1, i128.max_value())
  expect smaller.to_float() == larger.to_float()
  expect smaller.is_less_than(larger) and not larger.is_less_than(smaller)
}

// The proofs speak only of a fraction's value, and big's gcd isn't proved.
test "a fraction of long numbers is in lowest terms" (seeds: [u64; 6]) {
  factors = seeds.map(seed => Fraction(i128(seed) + 1, i128(seed) + 2))
  inverses = seeds.map(seed => Fraction(i128(seed) + 2, i128(seed) + 1))
  var product = Fraction(1)
  for factor in factors + inverses {
    product = product.times(factor)
    expect have_no_common_factor(product.numerator, product.denominator)
  }

  expect product == Fraction(1)
  total = Fraction.sum(factors + inverses + factors)
  expect have_no_common_factor(total.numerator, total.denominator)
}

// Euclid's algorithm.
fn have_no_common_factor(a: Nat, b: Nat) -> Bool {
  var larger = copy a, smaller = copy b
  while larger.div_rem(smaller) is some(division) {
    larger = replace(edit smaller, division.remainder)
  }

  larger.to_u64() == 1
}
