import ./testing/samples { Sample, Small }

fn Polynomial.value(self, point: [Small; 3]) -> Int {
  @monomials.sum(monomial => {
    var product = monomial.coefficient.to_int() else panic("samples are small")
    for symbol, power in monomial.powers { product *= point[symbol].pow(power) }
    product
  })
}

test "sums and products agree with plain numbers" (a: Sample, b: Sample, point: [Small; 3]) {
  expect a.polynomial().plus(b.polynomial()).value(point) == a.value(point) + b.value(point)
  expect a.polynomial().minus(b.polynomial()).value(point) == a.value(point) - b.value(point)
  expect a.polynomial().times(b.polynomial()).value(point) == a.value(point) * b.value(point)
}

test "equal polynomials are written the same way" (a: Sample, b: Sample, c: Sample) {
  (x, y, z) = (a.polynomial(), b.polynomial(), c.polynomial())
  expect x.times(y.plus(z)) == z.times(x).plus(y.times(x))
  expect x.minus(x).is_zero()
}

test "division undoes multiplication" (a: Sample, b: Sample) {
  quotient = a.polynomial().times(b.polynomial()).divided_by(b.polynomial())
  if b.polynomial().is_zero() { expect quotient is none } else { expect quotient == a.polynomial() }
}

test "a division that leaves something over is refused" {
  x = symbol_power(0, 1)
  expect x.plus(one()).divided_by(x) is none
  expect x.divided_by(constant(Integer.from_int(2))) is none
  expect x.divided_by(symbol_power(1, 1)) is none
}

test "a divisor of two monomials or more doesn't divide its multiple plus a monomial" (
  a: Sample,
  b: Sample,
) {
  (divisor, multiple) = (b.polynomial(), a.polynomial().times(b.polynomial()))
  if divisor.monomials.size < 2 { return }
  expect divisor.divides(multiple)
  expect not divisor.divides(multiple.plus(symbol_power(each(0..3), each(0, 1, 5))))
}

test "the coefficients of a symbol add back up" (a: Sample) {
  symbol = each(0..4)
  var sum = zero()
  for power, coefficient in a.polynomial().coefficients_of(symbol) {
    expect power_of(coefficient.degrees(), symbol) == 0
    sum = sum.plus(coefficient.times(symbol_power(symbol, power)))
  }

  expect sum == a.polynomial()
}

test "the coefficients within some symbols are those of the other symbol" (a: Sample) {
  outer = each(0..3)
  inner: Powers = List.filled_by(3, symbol => if symbol == outer { 0 } else { 1 })
  expect a.polynomial().coefficients_within(inner) == a.polynomial().coefficients_of(outer).values()
}
