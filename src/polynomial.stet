// Polynomials in any number of symbols, with whole coefficients of any size. Symbols are numbered
// from 0.
import big { Integer }

// The power of each symbol, without the zeros at the end.
pub type Powers = List<Size>

pub data Monomial { coefficient: Integer, powers: Powers }

// The monomials are in rising order of their powers, and none is zero, so `==` compares values.
pub type Polynomial { pub readonly monomials: List<Monomial> }

pub Polynomial is Equal

// The claims below say that the arithmetic is right at every `point`, which gives each symbol a
// whole number. Polynomials that agree at every point are the same.
pub spec fn Polynomial.at(self, point: [Int]) -> Int { total(@monomials, point) }

pub spec fn total(monomials: [Monomial], point: [Int]) -> Int { monomials.sum(it => it.at(point)) }

pub spec fn Monomial.at(self, point: [Int]) -> Int {
  @coefficient.value() * raised(point, @powers, @powers.size)
}

// Multiplies the first `count` symbols, each to its power.
pub spec fn raised(point: [Int], powers: [Size], count: Int) -> Int {
  if count <= 0 { return 1 }
  raised(point, powers, count - 1)
    * (point.get(count - 1) else 0).power(powers.get(count - 1) else 0)
}

// Returns the power of `symbol`, which is 0 past the end of the list.
pub fn power_of(powers: [Size], symbol: Int) -> Size { powers.get(symbol) else 0 }

// Returns the symbols whose powers aren't 0.
pub fn symbols_in(powers: [Size]) -> List<Size> {
  List<Size>.filled_by(powers.size, symbol => symbol).filter(symbol => powers[symbol] > 0)
}

pub fn without_last_zeros(take powers: Powers) -> Powers {
  claim if (old powers).last() != 0 { result == old powers }

  while powers.last() == 0 { _ = powers.pop() }
  powers
}

fn Monomial.times(self, other: Monomial) -> Monomial {
  claim every point: [Int] { result.at(point) == @at(point) * other.at(point) }

  size = max(@powers.size, other.powers.size)
  powers: Powers = List.filled_by(size, at => power_of(@powers, at) + power_of(other.powers, at))
  product = Monomial { coefficient: @coefficient.mul(other.coefficient), powers }
  prove every point: [Int] { product.at(point) == @at(point) * other.at(point) } by {
    powers_add(point, @powers, other.powers, product.powers, size)

    // Either list may be the shorter one.
    last_zeros_are_ignored(point, @powers, size)
    last_zeros_are_ignored(point, other.powers, size)
  }

  product
}

// Returns none unless the division is exact.
fn Monomial.divided_by(self, divisor: Monomial) -> Monomial? {
  if divisor.powers.size > @powers.size { return none }
  var powers = Powers()
  for symbol, power in @powers {
    powers.push(try Size.of(power - power_of(divisor.powers, symbol)))
  }

  division = try @coefficient.div_rem_truncated(divisor.coefficient)
  if not division.remainder.is_zero() { return none }
  Monomial { coefficient: division.quotient, powers: without_last_zeros(powers) }
}

pub fn zero() -> Polynomial { Polynomial { monomials: [] } }

pub fn one() -> Polynomial { constant(Integer.from_int(1)) }

pub fn constant(number: Integer) -> Polynomial {
  claim every point: [Int] { result.at(point) == number.value() }

  single(number, [])
}

pub fn symbol_power(symbol: Size, power: Size) -> Polynomial {
  claim every point: [Int] {
    if power == 1 { result.at(point) == (point.get(symbol) else 0) }
  } by {
    zero_powers_give_one(point, result.monomials[0].powers, symbol)
  }

  single(
    Integer.from_int(1),
    List.filled_by(symbol + 1, at => if at == symbol { power } else { 0 }),
  )
}

pub fn single(coefficient: Integer, take powers: Powers) -> Polynomial {
  of(Monomial { coefficient, powers: without_last_zeros(powers) })
}

fn of(take monomial: Monomial) -> Polynomial {
  if monomial.coefficient.is_zero() { zero() } else { Polynomial { monomials: [monomial] } }
}

pub fn Polynomial.is_zero(self) -> Bool { @monomials.is_empty() }

pub fn Polynomial.leads_with_minus(self) -> Bool {
  @monomials.last() is some(highest) and highest.coefficient.negative
}

pub fn Polynomial.negated(self) -> Polynomial {
  claim every point: [Int] { result.at(point) == -@at(point) }

  Polynomial {
    monomials: @monomials.map(it => Monomial { ..it, coefficient: it.coefficient.neg() }),
  }
}

pub fn Polynomial.plus(self, other: Polynomial) -> Polynomial {
  claim every point: [Int] { result.at(point) == @at(point) + other.at(point) }

  var monomials = List<Monomial>(), next = 0
  for done, left in @monomials {
    invariant every point: [Int] {
      total(monomials, point)
        == total(@monomials[..done], point) + total(other.monomials[..next], point)
    }

    while next < other.monomials.size and other.monomials[next].powers < left.powers {
      invariant every point: [Int] {
        total(monomials, point)
          == total(@monomials[..done], point) + total(other.monomials[..next], point)
      }

      monomials.push(other.monomials[next])
      next += 1
    }

    if next < other.monomials.size and other.monomials[next].powers == left.powers {
      coefficient = left.coefficient.add(other.monomials[next].coefficient)
      if not coefficient.is_zero() { monomials.push(Monomial { ..left, coefficient }) }
      next += 1
    } else {
      monomials.push(left)
    }
  }

  monomials.extend(other.monomials[next..])
  Polynomial { monomials }
}

pub fn Polynomial.minus(self, other: Polynomial) -> Polynomial { @plus(other.negated()) }

pub fn Polynomial.times(self, other: Polynomial) -> Polynomial {
  claim every point: [Int] { result.at(point) == @at(point) * other.at(point) }

  if @monomials.size < other.monomials.size {
    other.times_all(@monomials)
  } else {
    @times_all(other.monomials)
  }
}

// Halving the list keeps the sums that are merged about the same size.
fn Polynomial.times_all(self, factors: [Monomial]) -> Polynomial {
  claim every point: [Int] { result.at(point) == @at(point) * total(factors, point) }

  match factors {
    [] => zero()
    [factor] => @times_one(factor)
    else => {
      half = factors.size / 2
      @times_all(factors[..half]).plus(@times_all(factors[half..]))
    }
  }
}

fn Polynomial.times_one(self, factor: Monomial) -> Polynomial {
  claim every point: [Int] { result.at(point) == @at(point) * factor.at(point) }

  var monomials = List<Monomial>()
  for done, monomial in @monomials {
    invariant every point: [Int] {
      total(monomials, point) == total(@monomials[..done], point) * factor.at(point)
    }

    monomials.push(monomial.times(factor))
  }

  Polynomial { monomials }
}

// Returns none unless the division is exact.
pub fn Polynomial.divided_by(self, divisor: Polynomial) -> Polynomial? {
  // This holds because the quotient is multiplied back on every call.
  claim if result is some(quotient) {
    every point: [Int] { divisor.at(point) * quotient.at(point) == @at(point) }
  }

  quotient = try @long_division(divisor)
  if divisor.times(quotient) != self { panic("long division is exact") }
  quotient
}

pub fn Polynomial.divides(self, dividend: Polynomial) -> Bool {
  dividend.long_division(self) is not none
}

// What a long division has yet to subtract for one `part` of its quotient: that part times each of
// the divisor's monomials from `factor` down. `highest` is the first of those.
data Debt { highest: Monomial, part: Size, factor: Size }

// The remainder is never written out, since doing so for each monomial would be quadratic. It's the
// first `left` monomials of the dividend, less the debts.
fn Polynomial.long_division(self, divisor: Polynomial) -> Polynomial? {
  leading = try divisor.monomials.last()
  var left = @monomials.size, debts = Heap<Debt>(), quotient = List<Monomial>()
  while left > 0 or not debts.is_empty() {
    var highest = if debts.peek() is some(debt)
        and (left == 0 or debt.highest.powers > @monomials[left - 1].powers) {
      Monomial { coefficient: Integer.from_int(0), powers: debt.highest.powers }
    } else {
      left -= 1
      copy @monomials[left]
    }

    while debts.peek() is some(debt) and debt.highest.powers == highest.powers {
      highest.coefficient = highest.coefficient.sub(debt.highest.coefficient)
      if divisor.debt_below(debt.factor, quotient, debt.part) is some(rest) {
        debts.replace_first(rest, is_higher)
      } else {
        debts.pop(is_higher)
      }
    }

    if highest.coefficient.is_zero() { continue }
    quotient.push(try highest.divided_by(leading))
    if divisor.debt_below(divisor.monomials.size - 1, quotient, quotient.size - 1) is some(debt) {
      debts.push(debt, is_higher)
    }
  }

  quotient.reverse()
  Polynomial { monomials: quotient }
}

// Returns what a part owes once the divisor's monomials from `paid` up have been subtracted.
fn Polynomial.debt_below(self, paid: Size, quotient: [Monomial], part: Size) -> Debt? {
  factor = try Size.of(paid - 1)
  Debt { highest: quotient[part].times(@monomials[factor]), part, factor }
}

fn is_higher(a: Debt, b: Debt) -> Bool { a.highest.powers > b.highest.powers }

// Returns the highest power of each symbol.
pub fn Polynomial.degrees(self) -> Powers {
  var degrees = Powers()
  for monomial in @monomials {
    degrees.grow_to(monomial.powers.size, 0)
    for symbol, power in monomial.powers { degrees[symbol] = max(degrees[symbol], power) }
  }

  degrees
}

// Treats this as a polynomial in one symbol, and returns what multiplies each power that it has.
pub fn Polynomial.coefficients_of(self, symbol: Size) -> Map<Size, Polynomial> {
  @coefficients_by(it => it == symbol, powers => power_of(powers, symbol))
}

// Treats this as a polynomial in the symbols that `inner` has no power of, and returns its
// coefficients, which have only the others.
pub fn Polynomial.coefficients_within(self, inner: Powers) -> List<Polynomial> {
  @coefficients_by(
    it => power_of(inner, it) == 0,
    powers => without_symbols(powers, it => power_of(inner, it) > 0),
  ).values()
}

// Treats this as a polynomial in the outer symbols. `key_of` picks their powers out of a
// monomial's.
fn Polynomial.coefficients_by<K: Key + Copy>(
  self,
  is_outer: fn(Size) -> Bool,
  key_of: fn(Powers) -> K,
) -> Map<K, Polynomial> {
  var coefficients = Map<K, Polynomial>()
  for monomial in @monomials {
    edit coefficient = coefficients.get_or_insert(key_of(monomial.powers), zero())
    coefficient.monomials.push(Monomial {
      ..monomial,
      powers: without_symbols(monomial.powers, is_outer),
    })
  }

  coefficients
}

fn without_symbols(take powers: Powers, is_dropped: fn(Size) -> Bool) -> Powers {
  for symbol in 0..powers.size {
    if is_dropped(symbol) { powers[symbol] = 0 }
  }

  without_last_zeros(powers)
}

proof fn last_zeros_are_ignored(point: [Int], powers: [Size], count: Int) {
  require count >= powers.size
  claim raised(point, powers, count) == raised(point, powers, powers.size)
  decreases count

  if count > powers.size { last_zeros_are_ignored(point, powers, count - 1) }
}

proof fn powers_add(point: [Int], a: [Size], b: [Size], sum: [Size], count: Int) {
  require count <= sum.size
  require every at in 0..sum.size { sum[at] == (a.get(at) else 0) + (b.get(at) else 0) }
  claim raised(point, sum, count) == raised(point, a, count) * raised(point, b, count)
  decreases count

  if count > 0 {
    powers_add(point, a, b, sum, count - 1)
    power_of_sum(point.get(count - 1) else 0, a.get(count - 1) else 0, b.get(count - 1) else 0)
  }
}

proof fn zero_powers_give_one(point: [Int], powers: [Size], count: Int) {
  require count <= powers.size, every at in 0..count { powers[at] == 0 }
  claim raised(point, powers, count) == 1
  decreases count

  if count > 0 { zero_powers_give_one(point, powers, count - 1) }
}
