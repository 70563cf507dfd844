// Rational numbers of any size, for claims to use. None of this is built into the program.

// It's in lowest terms, so `==` compares values.
pub spec type Rational { top: Int, bottom: Int }
  where bottom > 0 and lowest_terms(top, bottom) == (top, bottom)

pub spec fn Rational.is_ratio(self, top: Int, bottom: Int) -> Bool {
  bottom != 0 and @top * bottom == top * @bottom
}

// Dividing by zero gives zero, so a claim that divides has to rule that out for itself.
pub spec fn ratio(top: Int, bottom: Int) -> Rational {
  opaque

  claim if bottom != 0 { result.is_ratio(top, bottom) }

  (above, below) = if bottom == 0 {
    (0, 1)
  } else if bottom > 0 {
    (top, bottom)
  } else {
    (-top, -bottom)
  }

  (reduced_top, reduced_bottom) = lowest_terms(above, below)
  proof lowest_terms_are_unique(above, below, reduced_top, reduced_bottom)
  Rational { top: reduced_top, bottom: reduced_bottom }
}

pub spec fn whole(number: Int) -> Rational { ratio(number, 1) }

pub spec fn zero() -> Rational { whole(0) }

pub spec fn one() -> Rational { whole(1) }

pub spec fn Rational.plus(self, other: Rational) -> Rational {
  opaque
  ratio(@top * other.bottom + other.top * @bottom, @bottom * other.bottom)
}

pub spec fn Rational.times(self, other: Rational) -> Rational {
  opaque
  ratio(@top * other.top, @bottom * other.bottom)
}

pub spec fn Rational.negated(self) -> Rational { whole(-1).times(self) }

pub spec fn Rational.minus(self, other: Rational) -> Rational { @plus(other.negated()) }

pub spec fn Rational.inverse(self) -> Rational {
  opaque
  ratio(@bottom, @top)
}

pub spec fn Rational.over(self, divisor: Rational) -> Rational { @times(divisor.inverse()) }

pub spec fn Rational.power(self, count: Int) -> Rational {
  decreases count

  if count <= 0 { one() } else { @power(count - 1).times(self) }
}

// Euclid's algorithm, as a continued fraction.
spec fn lowest_terms(top: Int, bottom: Int) -> (Int, Int) {
  opaque

  require bottom > 0
  decreases bottom
  claim result.1 > 0 and result.0 * bottom == top * result.1

  (quotient, rest) = (top.floor_div(bottom), top.floor_mod(bottom))
  if rest == 0 { return (quotient, 1) }
  (above, below) = lowest_terms(bottom, rest)
  (quotient * above + below, above)
}

// The rest are the laws of arithmetic, each proved from those of whole numbers.

proof fn lowest_terms_are_unique(a: Int, b: Int, c: Int, d: Int) {
  require b > 0, d > 0, a * d == c * b
  claim lowest_terms(a, b) == lowest_terms(c, d)
  decreases b

  (p, q, r, s) = (a.floor_div(b), c.floor_div(d), a.floor_mod(b), c.floor_mod(d))
  prove (p - q) * (b * d) == s * b - r * d
  prove p == q
  if r != 0 { lowest_terms_are_unique(b, r, d, s) }
}

proof fn cancel(a: Int, b: Int, factor: Int) {
  require factor != 0, a * factor == b * factor
  claim a == b
}

pub proof fn equal_ratios(a: Int, b: Int, c: Int, d: Int) {
  require b != 0, d != 0
  claim (ratio(a, b) == ratio(c, d)) == (a * d == c * b)

  (x, y) = (ratio(a, b), ratio(c, d))
  if a * d == c * b { lowest_terms_are_unique(x.top, x.bottom, y.top, y.bottom) }

  if x == y { cancel(a * d, c * b, x.bottom) }
}

proof fn is_own_ratio(x: Rational) { claim x == ratio(x.top, x.bottom) }

pub proof fn sum_of_ratios(a: Int, b: Int, c: Int, d: Int) {
  require b != 0, d != 0
  claim ratio(a, b).plus(ratio(c, d)) == ratio(a * d + c * b, b * d)

  (x, y) = (ratio(a, b), ratio(c, d))
  equal_ratios(x.top * y.bottom + y.top * x.bottom, x.bottom * y.bottom, a * d + c * b, b * d)
}

pub proof fn product_of_ratios(a: Int, b: Int, c: Int, d: Int) {
  require b != 0, d != 0
  claim ratio(a, b).times(ratio(c, d)) == ratio(a * c, b * d)

  (x, y) = (ratio(a, b), ratio(c, d))
  equal_ratios(x.top * y.top, x.bottom * y.bottom, a * c, b * d)
}

pub proof fn inverse_of_ratio(a: Int, b: Int) {
  require a != 0, b != 0
  claim ratio(a, b).inverse() == ratio(b, a)

  x = ratio(a, b)
  equal_ratios(x.bottom, x.top, b, a)
}

pub proof fn addition_commutes(x: Rational, y: Rational) { claim x.plus(y) == y.plus(x) }

pub proof fn multiplication_commutes(x: Rational, y: Rational) { claim x.times(y) == y.times(x) }

pub proof fn addition_associates(x: Rational, y: Rational, z: Rational) {
  claim x.plus(y).plus(z) == x.plus(y.plus(z))

  is_own_ratio(x)
  sum_of_ratios(x.top * y.bottom + y.top * x.bottom, x.bottom * y.bottom, z.top, z.bottom)
  sum_of_ratios(x.top, x.bottom, y.top * z.bottom + z.top * y.bottom, y.bottom * z.bottom)
}

pub proof fn multiplication_associates(x: Rational, y: Rational, z: Rational) {
  claim x.times(y).times(z) == x.times(y.times(z))

  is_own_ratio(x)
  product_of_ratios(x.top * y.top, x.bottom * y.bottom, z.top, z.bottom)
  product_of_ratios(x.top, x.bottom, y.top * z.top, y.bottom * z.bottom)
}

pub proof fn multiplication_distributes(x: Rational, y: Rational, z: Rational) {
  claim x.times(y.plus(z)) == x.times(y).plus(x.times(z))

  (top, bottom) = (y.top * z.bottom + z.top * y.bottom, y.bottom * z.bottom)
  (a, b, c, d) = (x.top * y.top, x.bottom * y.bottom, x.top * z.top, x.bottom * z.bottom)
  is_own_ratio(x)
  product_of_ratios(x.top, x.bottom, top, bottom)
  sum_of_ratios(a, b, c, d)
  equal_ratios(x.top * top, x.bottom * bottom, a * d + c * b, b * d)
}

pub proof fn zero_and_one(x: Rational) {
  claim x.plus(zero()) == x and zero().plus(x) == x
  claim x.times(one()) == x and one().times(x) == x
  claim x.times(zero()) == zero() and zero().times(x) == zero()

  is_own_ratio(x)
  sum_of_ratios(x.top, x.bottom, 0, 1)
  product_of_ratios(x.top, x.bottom, 1, 1)
  product_of_ratios(x.top, x.bottom, 0, 1)
  equal_ratios(0, x.bottom, 0, 1)
}

pub proof fn negation_cancels(x: Rational) {
  claim x.minus(x) == zero() and x.negated().negated() == x

  is_own_ratio(x)
  product_of_ratios(-1, 1, x.top, x.bottom)
  product_of_ratios(-1, 1, -x.top, x.bottom)
  sum_of_ratios(x.top, x.bottom, -x.top, x.bottom)
  equal_ratios(0, x.bottom * x.bottom, 0, 1)
}

pub proof fn inverse_cancels(x: Rational) {
  require x != zero()
  claim x.over(x) == one()

  product_of_ratios(x.top, x.bottom, x.bottom, x.top)
  equal_ratios(x.top * x.bottom, x.bottom * x.top, 1, 1)
}

pub proof fn addends_swap(x: Rational, y: Rational, z: Rational) {
  claim x.plus(y).plus(z) == x.plus(z).plus(y)

  addition_associates(x, y, z)
  addition_associates(x, z, y)
}

pub proof fn factors_swap(x: Rational, y: Rational, z: Rational) {
  claim x.times(y).times(z) == x.times(z).times(y)

  multiplication_associates(x, y, z)
  multiplication_associates(x, z, y)
}

pub proof fn products_regroup(a: Rational, b: Rational, c: Rational, d: Rational) {
  claim a.times(b).times(c.times(d)) == a.times(c).times(b.times(d))

  multiplication_associates(a.times(b), c, d)
  factors_swap(a, b, c)
}

pub proof fn addend_moves(x: Rational, y: Rational, z: Rational) {
  claim (x == y.plus(z)) == (x.minus(z) == y)

  addition_associates(y, z, z.negated())
  addends_swap(x, z.negated(), z)
  negation_cancels(z)
  zero_and_one(x)
  zero_and_one(y)
}

pub proof fn factor_moves(x: Rational, y: Rational, factor: Rational) {
  require factor != zero()
  claim (factor.times(x) == y) == (x == factor.inverse().times(y))

  multiplication_associates(factor.inverse(), factor, x)
  multiplication_associates(factor, factor.inverse(), y)
  inverse_cancels(factor)
  zero_and_one(x)
  zero_and_one(y)
}

pub proof fn sum_distributes(x: Rational, y: Rational, z: Rational) {
  claim x.plus(y).times(z) == x.times(z).plus(y.times(z))

  multiplication_distributes(z, x, y)
}

// One more term of a sum, whose signal has two parts: (a + b*x) + g*(c + d*x).
pub proof fn sums_are_linear(
  a: Rational,
  b: Rational,
  g: Rational,
  c: Rational,
  d: Rational,
  x: Rational,
) {
  claim a.plus(b.times(x)).plus(g.times(c.plus(d.times(x))))
    == a.plus(g.times(c)).plus(b.plus(g.times(d)).times(x))

  multiplication_distributes(g, c, d.times(x))
  multiplication_associates(g, d, x)
  sum_distributes(b, g.times(d), x)
  addition_associates(a.plus(b.times(x)), g.times(c), g.times(d).times(x))
  addends_swap(a, b.times(x), g.times(c))
  addition_associates(a.plus(g.times(c)), b.times(x), g.times(d).times(x))
}

pub proof fn difference_is_zero(x: Rational, y: Rational) {
  claim (x.minus(y) == zero()) == (x == y)

  addend_moves(x, zero(), y)
}

// The textbook's rule for a loop: x = t + g*x just when x = t/(1 - g).
pub proof fn loop_closes(x: Rational, t: Rational, g: Rational) {
  require g != one()
  claim (x == t.plus(g.times(x))) == (x == one().minus(g).inverse().times(t))

  addend_moves(x, t, g.times(x))
  sum_distributes(one(), g.negated(), x)
  multiplication_associates(whole(-1), g, x)
  zero_and_one(x)
  difference_is_zero(one(), g)
  factor_moves(x, t, one().minus(g))
}

pub proof fn whole_over_whole(top: Int, bottom: Int) {
  require bottom != 0
  claim whole(bottom) != zero() and whole(top).over(whole(bottom)) == ratio(top, bottom)

  product_of_ratios(top, 1, 1, bottom)
}
