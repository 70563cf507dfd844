// Polynomials in any number of symbols, with whole coefficients of any size. Symbols are numbered
// from 0.
import big { Integer }

// The power of each symbol, without the zeros at the end.
pub type Powers = List<Size>

pub data Monomial { coefficient: Integer, powers: Powers }

// The monomials are in rising order of their powers, and none is zero, so `==` compares values.
pub type Polynomial { pub readonly monomials: List<Monomial> }

pub Polynomial is Equal

// Returns the power of `symbol`, which is 0 past the end of the list.
pub fn power_of(powers: [Size], symbol: Int) -> Size { powers.get(symbol) else 0 }

fn without_last_zeros(take powers: Powers) -> Powers {
  while powers.last() == 0 { _ = powers.pop() }
  powers
}

fn Monomial.times(self, other: Monomial) -> Monomial {
  size = max(@powers.size, other.powers.size)
  powers: Powers = List.filled_by(size, at => power_of(@powers, at) + power_of(other.powers, at))
  Monomial { coefficient: @coefficient.mul(other.coefficient), powers }
}

// Returns none unless the division is exact.
fn Monomial.divided_by(self, divisor: Monomial) -> Monomial? {
  if divisor.powers.size > @powers.size { return none }
  var powers = Powers()
  for symbol, power in @powers {
    powers.push(try Size.of(power - power_of(divisor.powers, symbol)))
  }

  division = try @coefficient.div_rem_truncated(divisor.coefficient)
  if not division.remainder.is_zero() { return none }
  Monomial { coefficient: division.quotient, powers: without_last_zeros(powers) }
}

pub fn zero() -> Polynomial { Polynomial { monomials: [] } }

pub fn one() -> Polynomial { constant(Integer.from_int(1)) }

pub fn constant(number: Integer) -> Polynomial { single(number, []) }

pub fn symbol_power(symbol: Size, power: Size) -> Polynomial {
  single(
    Integer.from_int(1),
    List.filled_by(symbol + 1, at => if at == symbol { power } else { 0 }),
  )
}

pub fn single(coefficient: Integer, take powers: Powers) -> Polynomial {
  of(Monomial { coefficient, powers: without_last_zeros(powers) })
}

fn of(take monomial: Monomial) -> Polynomial {
  if monomial.coefficient.is_zero() { zero() } else { Polynomial { monomials: [monomial] } }
}

pub fn Polynomial.is_zero(self) -> Bool { @monomials.is_empty() }

pub fn Polynomial.leads_with_minus(self) -> Bool {
  @monomials.last() is some(highest) and highest.coefficient.negative
}

pub fn Polynomial.negated(self) -> Polynomial {
  Polynomial {
    monomials: @monomials.map(it => Monomial { ..it, coefficient: it.coefficient.neg() }),
  }
}

pub fn Polynomial.plus(self, other: Polynomial) -> Polynomial {
  var monomials = List<Monomial>(), next = 0
  for left in @monomials {
    while next < other.monomials.size and other.monomials[next].powers < left.powers {
      monomials.push(other.monomials[next])
      next += 1
    }

    if next < other.monomials.size and other.monomials[next].powers == left.powers {
      coefficient = left.coefficient.add(other.monomials[next].coefficient)
      if not coefficient.is_zero() { monomials.push(Monomial { ..left, coefficient }) }
      next += 1
    } else {
      monomials.push(left)
    }
  }

  monomials.extend(other.monomials[next..])
  Polynomial { monomials }
}

pub fn Polynomial.minus(self, other: Polynomial) -> Polynomial { @plus(other.negated()) }

pub fn Polynomial.times(self, other: Polynomial) -> Polynomial { @times_all(other.monomials) }

// Halving the list keeps the sums that are merged about the same size.
fn Polynomial.times_all(self, factors: [Monomial]) -> Polynomial {
  match factors {
    [] => zero()
    [factor] => Polynomial { monomials: @monomials.map(it => it.times(factor)) }
    else => {
      half = factors.size / 2
      @times_all(factors[..half]).plus(@times_all(factors[half..]))
    }
  }
}

// Returns none unless the division is exact.
pub fn Polynomial.divided_by(self, divisor: Polynomial) -> Polynomial? {
  quotient = try @long_division(divisor)
  if divisor.times(quotient) != self { panic("long division is exact") }
  quotient
}

// The remainder is a heap, since rewriting it as a list for each monomial would be quadratic.
fn Polynomial.long_division(self, divisor: Polynomial) -> Polynomial? {
  leading = try divisor.monomials.last()
  lower = Polynomial { monomials: divisor.monomials[..divisor.monomials.size - 1] }.negated()
  var remainder = Heap<Monomial>(), quotient = List<Monomial>()
  for monomial in reverse @monomials { remainder.push(monomial, is_higher) }
  while remainder.pop(is_higher) is some(first) {
    var highest = first
    while remainder.peek() is some(next) and next.powers == highest.powers {
      highest.coefficient = highest.coefficient.add(next.coefficient)
      _ = remainder.pop(is_higher)
    }

    if highest.coefficient.is_zero() { continue }
    part = try highest.divided_by(leading)
    for monomial in lower.monomials { remainder.push(monomial.times(part), is_higher) }
    quotient.push(part)
  }

  quotient.reverse()
  Polynomial { monomials: quotient }
}

fn is_higher(a: Monomial, b: Monomial) -> Bool { a.powers > b.powers }

// Returns the highest power of each symbol.
pub fn Polynomial.degrees(self) -> Powers {
  var degrees = Powers()
  for monomial in @monomials {
    degrees.grow_to(monomial.powers.size, 0)
    for symbol, power in monomial.powers { degrees[symbol] = max(degrees[symbol], power) }
  }

  degrees
}

// Treats this as a polynomial in one symbol, and returns what multiplies each power that it has.
pub fn Polynomial.coefficients_of(self, symbol: Size) -> Map<Size, Polynomial> {
  var coefficients = Map<Size, Polynomial>()
  for monomial in @monomials {
    var powers = copy monomial.powers
    if symbol < powers.size { powers[symbol] = 0 }
    edit coefficient = coefficients.get_or_insert(power_of(monomial.powers, symbol), zero())
    coefficient.monomials.push(Monomial { ..monomial, powers: without_last_zeros(powers) })
  }

  coefficients
}
