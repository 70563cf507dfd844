import ./testing/samples { Sample, Small }

// Gives symbol 3 a power that follows symbol 0's, and multiplies by symbol 0 to the power `shift`.
fn tied(sample: Sample, rate: Int, shift: Size) -> Polynomial {
  var sum = polynomial.zero()
  for monomial in sample.monomials {
    (x, y) = (monomial.powers[0], monomial.powers[1])
    powers: List<Size> = [x + shift, 2 * y, 0, rate * x + 2 * rate.abs()]
    sum = sum.plus(polynomial.single(Integer.from_int(monomial.coefficient), powers))
  }

  sum
}

test "symbols that only come together give the divisor that evaluation does" (
  a: Sample,
  b: Sample,
  factor: Sample,
  rate: Small,
) {
  common = tied(factor, rate, each(0, 2))
  (left, right) = (tied(a, rate, 1).times(common), tied(b, rate, 0).times(common))
  tie = Tie { leader: 0, follower: 3, rate }
  if left.is_zero() or right.is_zero() { return }
  expected = gcd_by_evaluation(left, right, 3)
  expect gcd_with_tie(left, right, tie) == expected and gcd(left, right) == expected
}
