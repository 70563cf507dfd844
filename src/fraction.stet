// Exact ratios of polynomials: the values of blocks.
import ./divisors { cancel, gcd }
import ./polynomial { Polynomial }

// It's in lowest terms, with a positive leading coefficient below the bar, so `==` compares values.
pub type Fraction { pub readonly numerator: Polynomial, pub readonly denominator: Polynomial }
  where not denominator.is_zero()

pub Fraction is Equal

// Reports whether it equals top / bottom at `point`, by cross-multiplying. The claims below use
// this to say that each operation gives what the school rule does.
pub spec fn Fraction.is_ratio(self, point: [Int], top: Int, bottom: Int) -> Bool {
  @top(point) * bottom == top * @bottom(point)
}

pub spec fn Fraction.top(self, point: [Int]) -> Int { @numerator.at(point) }

pub spec fn Fraction.bottom(self, point: [Int]) -> Int { @denominator.at(point) }

pub fn whole(take numerator: Polynomial) -> Fraction {
  Fraction { numerator, denominator: polynomial.one() }
}

pub fn zero() -> Fraction { whole(polynomial.zero()) }

pub fn one() -> Fraction { whole(polynomial.one()) }

pub fn Fraction.is_zero(self) -> Bool { @numerator.is_zero() }

pub fn Fraction.negated(self) -> Fraction {
  claim every p: [Int] { result.top(p) == -@top(p) and result.bottom(p) == @bottom(p) }

  Fraction { numerator: @numerator.negated(), denominator: @denominator }
}

// Returns the two without their common factor, and then that factor.
fn without_common_factor(a: Polynomial, b: Polynomial) -> (Polynomial, Polynomial, Polynomial) {
  claim every p: [Int] {
    a.at(p) == result.0.at(p) * result.2.at(p) and b.at(p) == result.1.at(p) * result.2.at(p)
  }

  common = gcd(a, b)
  (cancel(a, common), cancel(b, common), common)
}

pub fn Fraction.plus(self, other: Fraction) -> Fraction {
  claim every p: [Int] {
    result.is_ratio(
      p,
      @top(p) * other.bottom(p) + other.top(p) * @bottom(p),
      @bottom(p) * other.bottom(p),
    )
  }

  (left, right, common) = without_common_factor(@denominator, other.denominator)
  sum = @numerator.times(right).plus(other.numerator.times(left))

  // Both were in lowest terms, so only what their denominators shared can cancel now.
  (numerator, rest, _) = without_common_factor(sum, common)
  Fraction { numerator, denominator: left.times(right).times(rest) }
}

pub fn Fraction.minus(self, other: Fraction) -> Fraction {
  claim every p: [Int] {
    result.is_ratio(
      p,
      @top(p) * other.bottom(p) - other.top(p) * @bottom(p),
      @bottom(p) * other.bottom(p),
    )
  }

  @plus(other.negated())
}

pub fn Fraction.times(self, other: Fraction) -> Fraction {
  claim every p: [Int] {
    result.is_ratio(p, @top(p) * other.top(p), @bottom(p) * other.bottom(p))
  }

  (top_left, bottom_right, _) = without_common_factor(@numerator, other.denominator)
  (top_right, bottom_left, _) = without_common_factor(other.numerator, @denominator)
  Fraction { numerator: top_left.times(top_right), denominator: bottom_left.times(bottom_right) }
}

// Returns none if `divisor` is zero.
pub fn Fraction.divided_by(self, divisor: Fraction) -> Fraction? {
  claim (result is none) == divisor.is_zero()
  claim if result is some(quotient) {
    every p: [Int] {
      quotient.is_ratio(p, @top(p) * divisor.bottom(p), @bottom(p) * divisor.top(p))
    }
  }

  if divisor.is_zero() { return none }
  reciprocal = if divisor.numerator.leads_with_minus() {
    Fraction { numerator: divisor.denominator.negated(), denominator: divisor.numerator.negated() }
  } else {
    Fraction { numerator: divisor.denominator, denominator: divisor.numerator }
  }

  @times(reciprocal)
}
