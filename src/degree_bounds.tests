import big { Integer }
import ./divisors
import ./testing/samples { Sample }

fn number(value: Int) -> Polynomial { polynomial.constant(Integer.from_int(value)) }

test "a common factor's degrees are within the bounds" (a: Sample, b: Sample, factor: Sample) {
  common = factor.polynomial().times(number(each(1, residues.prime, Int.max_value())))
  (left, right) = (a.polynomial().times(common), b.polynomial().times(common))
  if left.is_zero() or right.is_zero() { return }
  bounds = common_degrees(left, right)
  for symbol, degree in common.degrees() { expect degree <= power_of(bounds, symbol) }
}

test "a factor that vanishes, or only seems to be shared, doesn't change the divisor" {
  (x, y) = (polynomial.symbol_power(0, 1), polynomial.symbol_power(1, each(1, 2)))
  common = each(x.times(number(residues.prime)), x.times(x.minus(number(scrambled(0)))).times(y), x)
    .plus(number(1))
  (left, right) = (y.plus(number(1)), y.plus(number(each(2, residues.prime + 1))))
  expect divisors.gcd(left.times(common), right.times(common)) == common
}
