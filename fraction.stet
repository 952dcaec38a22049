// Exact fractions, so that rounding can neither make a tie nor break one.

part proofs/fraction

import big { Integer, Nat }

// A number that's 0 or more. It's always in lowest terms, so `==` compares values.
pub type Fraction { pub readonly numerator: Nat, pub readonly denominator: Nat }
  where not denominator.is_zero()

Fraction is Equal

// Prints as "7/2", or as "3" if it's whole.
Fraction is Shown {
  fn text(self) -> Text {
    if @denominator.to_u64() == 1 { "{@numerator}" } else { "{@numerator}/{@denominator}" }
  }
}

pub fn Fraction.new(numerator: i128, denominator: i128 = 1) -> Fraction {
  require numerator >= 0 and denominator > 0
  claim result.equals(numerator, denominator)

  in_lowest_terms(natural(numerator), natural(denominator))
}

// Adds over the least common denominator, and reduces only once, since finding the common factor
// of two long numbers is the slow step.
pub fn Fraction.sum(terms: [Fraction]) -> Fraction {
  claim result.is_sum_of(terms)

  var numerator = Nat.zero(), denominator = Nat.from_u64(1)
  for at, term in terms {
    invariant numerator.value() * sum_bottom(terms[..at])
      == sum_top(terms[..at]) * denominator.value()

    (term_scale, sum_scale) = cancel(denominator, term.denominator)
    numerator = numerator.mul(sum_scale).add(term.numerator.mul(term_scale))
    denominator = denominator.mul(sum_scale)
  }

  in_lowest_terms(numerator, denominator)
}

pub fn Fraction.times(self, other: Fraction) -> Fraction {
  claim result.equals(@top() * other.top(), @bottom() * other.bottom())

  in_lowest_terms(@numerator.mul(other.numerator), @denominator.mul(other.denominator))
}

pub fn Fraction.is_less_than(self, other: Fraction) -> Bool {
  claim result == @is_below(other)

  @numerator.mul(other.denominator).compare(other.numerator.mul(@denominator)) < 0
}

pub fn Fraction.is_zero(self) -> Bool {
  claim result == (@top() == 0)

  @numerator.is_zero()
}

// The nearest float, for display. A value that's too large for one becomes infinity.
pub fn Fraction.to_float(self) -> F64 {
  @numerator.to_integer().divide_to_float(@denominator.to_integer()) else F64.infinity()
}

fn natural(number: i128) -> Nat {
  require number >= 0
  claim result.value() == number

  Integer.from_i128(number).magnitude
}

fn in_lowest_terms(numerator: Nat, denominator: Nat) -> Fraction {
  proved require denominator.value() > 0
  claim result.equals(numerator.value(), denominator.value())

  (top, bottom) = cancel(numerator, denominator)
  Fraction { numerator: top, denominator: bottom }
}

// Divides both numbers by their greatest common factor.
fn cancel(a: Nat, b: Nat) -> (Nat, Nat) {
  claim result.0.value() * b.value() == a.value() * result.1.value()
  claim if b.value() > 0 { result.1.value() > 0 }

  factor = a.gcd(b)
  if factor.to_u64() == 1 { return (a, b) }
  (divide_exactly(a, factor), divide_exactly(b, factor))
}

fn divide_exactly(number: Nat, factor: Nat) -> Nat {
  claim result.value() * factor.value() == number.value() and factor.value() > 0

  division = number.div_rem(factor) else panic("a denominator has no factor of 0")
  if not division.remainder.is_zero() { panic("a common factor leaves no remainder") }
  division.quotient
}

// The claims are written in terms of these definitions, which are never compiled.

pub spec fn Fraction.top(self) -> Int {
  claim result >= 0

  @numerator.value()
}

pub spec fn Fraction.bottom(self) -> Int {
  claim result > 0

  @denominator.value()
}

pub spec fn Fraction.equals(self, top: Int, bottom: Int) -> Bool {
  @top() * bottom == top * @bottom()
}

// Equal in value. That a fraction is in lowest terms, so that `==` agrees, is only tested.
pub spec fn Fraction.is_same_as(self, other: Fraction) -> Bool {
  @equals(other.top(), other.bottom())
}

pub spec fn Fraction.is_below(self, other: Fraction) -> Bool {
  @top() * other.bottom() < other.top() * @bottom()
}

pub spec fn Fraction.is_sum_of(self, terms: [Fraction]) -> Bool {
  @equals(sum_top(terms), sum_bottom(terms))
}

// A sum by the school rule, with nothing canceled.
pub spec fn sum_top(terms: [Fraction]) -> Int {
  last = terms.last() else return 0
  rest = terms[..terms.size - 1]
  sum_top(rest) * last.bottom() + last.top() * sum_bottom(rest)
}

pub spec fn sum_bottom(terms: [Fraction]) -> Int {
  claim result > 0

  last = terms.last() else return 1
  sum_bottom(terms[..terms.size - 1]) * last.bottom()
}
