// Exact fractions, so that rounding can neither make a tie nor break one.

import big { Integer, Nat }

// A number that's 0 or more. It's always in lowest terms, so `==` compares values.
pub type Fraction { pub readonly numerator: Nat, pub readonly denominator: Nat }
  where not denominator.is_zero()

Fraction is Equal

// Prints as "7/2", or as "3" if it's whole.
Fraction is Shown {
  fn text(self) -> Text {
    if @denominator.to_u64() == 1 { "{@numerator}" } else { "{@numerator}/{@denominator}" }
  }
}

pub fn Fraction.new(numerator: i128, denominator: i128 = 1) -> Fraction {
  require numerator >= 0 and denominator > 0

  in_lowest_terms(natural(numerator), natural(denominator))
}

// Adds over the least common denominator, and reduces only once, since finding the common factor
// of two long numbers is the slow step.
pub fn Fraction.sum(terms: [Fraction]) -> Fraction {
  var numerator = Nat.zero(), denominator = Nat.from_u64(1)
  for term in terms {
    (term_scale, sum_scale) = cancel(denominator, term.denominator)
    numerator = numerator.mul(sum_scale).add(term.numerator.mul(term_scale))
    denominator = denominator.mul(sum_scale)
  }

  in_lowest_terms(numerator, denominator)
}

pub fn Fraction.times(self, other: Fraction) -> Fraction {
  in_lowest_terms(@numerator.mul(other.numerator), @denominator.mul(other.denominator))
}

pub fn Fraction.is_less_than(self, other: Fraction) -> Bool {
  @numerator.mul(other.denominator).compare(other.numerator.mul(@denominator)) < 0
}

pub fn Fraction.is_zero(self) -> Bool { @numerator.is_zero() }

// The nearest float, for display. A value that's too large for one becomes infinity.
pub fn Fraction.to_float(self) -> F64 {
  @numerator.to_integer().divide_to_float(@denominator.to_integer()) else F64.infinity()
}

fn natural(number: i128) -> Nat {
  require number >= 0

  Integer.from_i128(number).magnitude
}

fn in_lowest_terms(numerator: Nat, denominator: Nat) -> Fraction {
  (top, bottom) = cancel(numerator, denominator)
  Fraction { numerator: top, denominator: bottom }
}

// Divides both numbers by their greatest common factor.
fn cancel(a: Nat, b: Nat) -> (Nat, Nat) {
  factor = a.gcd(b)
  if factor.to_u64() == 1 { return (a, b) }
  (divide_exactly(a, factor), divide_exactly(b, factor))
}

fn divide_exactly(number: Nat, factor: Nat) -> Nat {
  division = number.div_rem(factor) else panic("a denominator has no factor of 0")
  if not division.remainder.is_zero() { panic("a common factor leaves no remainder") }
  division.quotient
}
