// Exact ratios of polynomials: the values of blocks.
import ./divisors { cancel, gcd }
import ./polynomial { Polynomial }

// It's in lowest terms, with a positive leading coefficient below the bar, so `==` compares values.
pub type Fraction { pub readonly numerator: Polynomial, pub readonly denominator: Polynomial }

pub Fraction is Equal

pub fn whole(take numerator: Polynomial) -> Fraction {
  Fraction { numerator, denominator: polynomial.one() }
}

pub fn zero() -> Fraction { whole(polynomial.zero()) }

pub fn one() -> Fraction { whole(polynomial.one()) }

pub fn Fraction.is_zero(self) -> Bool { @numerator.is_zero() }

pub fn Fraction.negated(self) -> Fraction {
  Fraction { numerator: @numerator.negated(), denominator: @denominator }
}

// Returns the two without their common factor, and then that factor.
fn without_common_factor(a: Polynomial, b: Polynomial) -> (Polynomial, Polynomial, Polynomial) {
  common = gcd(a, b)
  (cancel(a, common), cancel(b, common), common)
}

pub fn Fraction.plus(self, other: Fraction) -> Fraction {
  (left, right, common) = without_common_factor(@denominator, other.denominator)
  sum = @numerator.times(right).plus(other.numerator.times(left))

  // Both were in lowest terms, so only what their denominators shared can cancel now.
  (numerator, rest, _) = without_common_factor(sum, common)
  Fraction { numerator, denominator: left.times(right).times(rest) }
}

pub fn Fraction.minus(self, other: Fraction) -> Fraction { @plus(other.negated()) }

pub fn Fraction.times(self, other: Fraction) -> Fraction {
  (top_left, bottom_right, _) = without_common_factor(@numerator, other.denominator)
  (top_right, bottom_left, _) = without_common_factor(other.numerator, @denominator)
  Fraction { numerator: top_left.times(top_right), denominator: bottom_left.times(bottom_right) }
}

// Returns none if `divisor` is zero.
pub fn Fraction.divided_by(self, divisor: Fraction) -> Fraction? {
  if divisor.is_zero() { return none }
  reciprocal = if divisor.numerator.leads_with_minus() {
    Fraction { numerator: divisor.denominator.negated(), denominator: divisor.numerator.negated() }
  } else {
    Fraction { numerator: divisor.denominator, denominator: divisor.numerator }
  }

  @times(reciprocal)
}
