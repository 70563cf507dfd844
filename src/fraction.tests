import big { Integer }
import ./testing/samples { Sample }

fn ratio(top: Polynomial, bottom: Polynomial) -> Fraction? { whole(top).divided_by(whole(bottom)) }

fn number(value: Int) -> Polynomial { polynomial.constant(Integer.from_int(value)) }

test "a common factor always cancels" (a: Sample, b: Sample, factor: Sample) {
  common = factor.polynomial()
  if common.is_zero() { return }
  expect ratio(a.polynomial().times(common), b.polynomial().times(common))
    == ratio(a.polynomial(), b.polynomial())
}

test "arithmetic agrees with the school rules" (a: Sample, b: Sample, c: Sample, d: Sample) {
  (p, q, r, s) = (a.polynomial(), b.polynomial(), c.polynomial(), d.polynomial())
  left = ratio(p, q) else return
  right = ratio(r, s) else return
  expect left.plus(right) == ratio(p.times(s).plus(r.times(q)), q.times(s))
  expect left.times(right) == ratio(p.times(r), q.times(s))
  expect left.divided_by(right) == ratio(p.times(s), q.times(r))
  expect left.plus(right).minus(right) == left
}

test "a pole cancels a zero" {
  s = polynomial.symbol_power(0, 1)
  (first, second) = (s.plus(number(1)), s.plus(number(2)))
  reduced = ratio(first.times(number(6)), first.times(second).times(number(-4))) else panic("not 0")
  expect reduced.numerator == number(-3) and reduced.denominator == second.times(number(2))
}

test "nothing is divided by zero" { expect one().divided_by(zero()) is none }

fn sum_of(monomials: [(Int, [Size; 3])]) -> Polynomial {
  var sum = polynomial.zero()
  for (coefficient, powers) in monomials {
    sum = sum.plus(polynomial.single(Integer.from_int(coefficient), copy powers[..]))
  }

  sum
}

// Euclid's algorithm took over half a minute on this.
test "fractions with high powers of three symbols are added and divided quickly" {
  p = sum_of([(1, [0, 2, 0]), (3, [2, 2, 0]), (2, [1, 2, 2])])
  q = sum_of([(2, [1, 0, 2]), (-1, [2, 2, 2])])
  r = sum_of([(3, [2, 0, 2]), (4, [1, 2, 2]), (2, [0, 1, 1])])
  s = sum_of([(3, [0, 2, 1]), (2, [1, 1, 0]), (3, [2, 1, 2])])
  (some(left), some(right)) = (ratio(p, q), ratio(r, s)) else panic("neither divides by zero")
  expect left.plus(right) == ratio(p.times(s).plus(r.times(q)), q.times(s))
  expect left.divided_by(right) == ratio(p.times(s), q.times(r))
}
