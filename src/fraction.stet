// Exact ratios of polynomials: the values of blocks.
import ./divisors { cancel, gcd }
import ./polynomial { Polynomial }
import ./rational { Rational }

// It's in lowest terms, with a positive leading coefficient below the bar, so `==` compares values.
pub type Fraction { pub readonly numerator: Polynomial, pub readonly denominator: Polynomial }
  where not denominator.is_zero()

pub Fraction is Equal

// Reports whether it equals top / bottom at `point`, by cross-multiplying. The claims below use
// this to say that each operation gives what the school rule does.
pub spec fn Fraction.is_ratio(self, point: [Int], top: Int, bottom: Int) -> Bool {
  @top(point) * bottom == top * @bottom(point)
}

pub spec fn Fraction.top(self, point: [Int]) -> Int { @numerator.at(point) }

pub spec fn Fraction.bottom(self, point: [Int]) -> Int { @denominator.at(point) }

pub spec fn Fraction.is_defined(self, point: [Int]) -> Bool {
  opaque
  @bottom(point) != 0
}

pub spec fn Fraction.at(self, point: [Int]) -> Rational {
  opaque
  rational.ratio(@top(point), @bottom(point))
}

// Reports whether it has this value at `point`, and so doesn't divide by zero there.
pub spec fn Fraction.equals_at(self, point: [Int], value: Rational) -> Bool {
  @is_defined(point) and @at(point) == value
}

pub fn whole(take numerator: Polynomial) -> Fraction {
  claim every p: [Int] { result.equals_at(p, rational.whole((old numerator).at(p))) }

  Fraction { numerator, denominator: polynomial.one() }
}

pub fn zero() -> Fraction {
  claim every p: [Int] { result.equals_at(p, rational.zero()) }

  whole(polynomial.zero())
}

pub fn one() -> Fraction {
  claim every p: [Int] { result.equals_at(p, rational.one()) }

  whole(polynomial.one())
}

pub fn Fraction.is_zero(self) -> Bool { @numerator.is_zero() }

pub fn Fraction.negated(self) -> Fraction {
  claim every p: [Int] { result.top(p) == -@top(p) and result.bottom(p) == @bottom(p) }
  claim every p: [Int] {
    if @is_defined(p) { result.equals_at(p, @at(p).negated()) }
  } by {
    rational.product_of_ratios(-1, 1, @top(p), @bottom(p))
  }

  Fraction { numerator: @numerator.negated(), denominator: @denominator }
}

// Returns the two without their common factor, and then that factor.
fn without_common_factor(a: Polynomial, b: Polynomial) -> (Polynomial, Polynomial, Polynomial) {
  claim every p: [Int] {
    a.at(p) == result.0.at(p) * result.2.at(p) and b.at(p) == result.1.at(p) * result.2.at(p)
  }

  common = gcd(a, b)
  (cancel(a, common), cancel(b, common), common)
}

pub fn Fraction.plus(self, other: Fraction) -> Fraction {
  claim every p: [Int] {
    result.is_ratio(
      p,
      @top(p) * other.bottom(p) + other.top(p) * @bottom(p),
      @bottom(p) * other.bottom(p),
    )
  }

  claim every p: [Int] {
    if @is_defined(p) and other.is_defined(p) { result.equals_at(p, @at(p).plus(other.at(p))) }
  } by {
    is_sum(result, self, other, p)
  }

  (left, right, common) = without_common_factor(@denominator, other.denominator)
  sum = @numerator.times(right).plus(other.numerator.times(left))

  // Both were in lowest terms, so only what their denominators shared can cancel now.
  (numerator, rest, _) = without_common_factor(sum, common)
  denominator = left.times(right).times(rest)
  prove every p: [Int] {
    if @is_defined(p) and other.is_defined(p) { denominator.at(p) != 0 }
  } by {
    prove left.at(p) != 0 and right.at(p) != 0 and common.at(p) != 0
    prove rest.at(p) != 0
  }

  Fraction { numerator, denominator }
}

pub fn Fraction.minus(self, other: Fraction) -> Fraction {
  claim every p: [Int] {
    result.is_ratio(
      p,
      @top(p) * other.bottom(p) - other.top(p) * @bottom(p),
      @bottom(p) * other.bottom(p),
    )
  }

  claim every p: [Int] {
    if @is_defined(p) and other.is_defined(p) { result.equals_at(p, @at(p).minus(other.at(p))) }
  }

  @plus(other.negated())
}

pub fn Fraction.times(self, other: Fraction) -> Fraction {
  claim every p: [Int] {
    result.is_ratio(p, @top(p) * other.top(p), @bottom(p) * other.bottom(p))
  }

  claim every p: [Int] {
    if @is_defined(p) and other.is_defined(p) { result.equals_at(p, @at(p).times(other.at(p))) }
  } by {
    is_product(result, self, other, p)
  }

  (top_left, bottom_right, _) = without_common_factor(@numerator, other.denominator)
  (top_right, bottom_left, _) = without_common_factor(other.numerator, @denominator)
  Fraction { numerator: top_left.times(top_right), denominator: bottom_left.times(bottom_right) }
}

pub fn Fraction.raised(self, power: Size) -> Fraction {
  claim every p: [Int] {
    if @is_defined(p) { result.equals_at(p, @at(p).power(power)) }
  }

  var product = one()
  for done in 0..power {
    invariant every p: [Int] {
      if @is_defined(p) { product.equals_at(p, @at(p).power(done)) }
    }

    product = product.times(self)
  }

  product
}

// Returns none if `divisor` is zero.
pub fn Fraction.divided_by(self, divisor: Fraction) -> Fraction? {
  claim (result is none) == divisor.is_zero()
  claim if result is some(quotient) {
    every p: [Int] {
      quotient.is_ratio(p, @top(p) * divisor.bottom(p), @bottom(p) * divisor.top(p))
    }
  }

  claim if result is some(quotient) {
    every p: [Int] {
      if @is_defined(p) and divisor.is_defined(p) and divisor.at(p) != rational.zero() {
        quotient.equals_at(p, @at(p).over(divisor.at(p)))
      }
    }
  }

  if divisor.is_zero() { return none }
  reciprocal = if divisor.numerator.leads_with_minus() {
    Fraction { numerator: divisor.denominator.negated(), denominator: divisor.numerator.negated() }
  } else {
    Fraction { numerator: divisor.denominator, denominator: divisor.numerator }
  }

  prove every p: [Int] {
    if divisor.is_defined(p) and divisor.at(p) != rational.zero() {
      reciprocal.equals_at(p, divisor.at(p).inverse())
    }
  } by {
    is_inverse(reciprocal, divisor, p)
  }

  @times(reciprocal)
}

proof fn is_sum(sum: Fraction, a: Fraction, b: Fraction, p: [Int]) {
  require a.is_defined(p), b.is_defined(p), sum.bottom(p) != 0
  require sum.is_ratio(
    p,
    a.top(p) * b.bottom(p) + b.top(p) * a.bottom(p),
    a.bottom(p) * b.bottom(p),
  )
  claim sum.equals_at(p, a.at(p).plus(b.at(p)))

  rational.sum_of_ratios(a.top(p), a.bottom(p), b.top(p), b.bottom(p))
  rational.equal_ratios(
    sum.top(p),
    sum.bottom(p),
    a.top(p) * b.bottom(p) + b.top(p) * a.bottom(p),
    a.bottom(p) * b.bottom(p),
  )
}

proof fn is_product(product: Fraction, a: Fraction, b: Fraction, p: [Int]) {
  require a.is_defined(p), b.is_defined(p), product.bottom(p) != 0
  require product.is_ratio(p, a.top(p) * b.top(p), a.bottom(p) * b.bottom(p))
  claim product.equals_at(p, a.at(p).times(b.at(p)))

  rational.product_of_ratios(a.top(p), a.bottom(p), b.top(p), b.bottom(p))
  rational.equal_ratios(
    product.top(p),
    product.bottom(p),
    a.top(p) * b.top(p),
    a.bottom(p) * b.bottom(p),
  )
}

proof fn is_inverse(inverse: Fraction, a: Fraction, p: [Int]) {
  require a.is_defined(p), a.at(p) != rational.zero()
  require (inverse.top(p) == a.bottom(p) and inverse.bottom(p) == a.top(p))
    or (inverse.top(p) == -a.bottom(p) and inverse.bottom(p) == -a.top(p))
  claim inverse.equals_at(p, a.at(p).inverse())

  rational.inverse_of_ratio(a.top(p), a.bottom(p))
  rational.equal_ratios(inverse.top(p), inverse.bottom(p), a.bottom(p), a.top(p))
}

pub proof fn zero_is_zero(a: Fraction, p: [Int]) {
  require a.is_zero(), a.is_defined(p)
  claim a.at(p) == rational.zero()

  rational.equal_ratios(0, a.bottom(p), 0, 1)
}
