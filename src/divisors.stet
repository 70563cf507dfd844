// Greatest common divisors of polynomials, which put fractions in lowest terms.
import big { Integer, Nat }
import ./degree_bounds
import ./polynomial { Polynomial, power_of, symbols_in }

// Returns the greatest common divisor, with a positive coefficient on its highest monomial.
pub fn gcd(a: Polynomial, b: Polynomial) -> Polynomial {
  if a.is_zero() or a == b { return made_positive(b) }
  if b.is_zero() { return made_positive(a) }
  if a == polynomial.one() or b == polynomial.one() { return polynomial.one() }
  if a.monomials.size == 1 or b.monomials.size == 1 { return common_monomial(a, b) }

  // Most often their only common factor is a number, or one divides the other.
  bounds = degree_bounds.common_degrees(a, b)
  if bounds.is_empty() { return shared_number(a, b) }
  (a_degrees, b_degrees) = (a.degrees(), b.degrees())
  if a_degrees == bounds and a.divides(b) { return made_positive(a) }
  if b_degrees == bounds and b.divides(a) { return made_positive(b) }

  // If the divisor lacks some of their symbols, it has to divide each coefficient of those.
  shared_symbols = symbols_in(bounds)
  if symbols_in(a_degrees) != shared_symbols or symbols_in(b_degrees) != shared_symbols {
    return gcd_of_all(a.coefficients_within(bounds) + b.coefficients_within(bounds))
  }

  symbol = shared_symbols.min_by(it => min(a_degrees[it], b_degrees[it]))
    else panic("a polynomial with two monomials has a symbol")
  if a_degrees[symbol] == 1 { return gcd_with_linear(a, b, symbol) }
  if b_degrees[symbol] == 1 { return gcd_with_linear(b, a, symbol) }
  if find_tie(a, b, shared_symbols) is some(tie) { return gcd_with_tie(a, b, tie) }
  gcd_by_evaluation(a, b, symbol)
}

// Divides by something that's known to be a divisor.
pub fn cancel(dividend: Polynomial, divisor: Polynomial) -> Polynomial {
  claim every point: [Int] { divisor.at(point) * result.at(point) == dividend.at(point) }

  if divisor == polynomial.one() { return dividend }
  if divisor == dividend { return polynomial.one() }
  dividend.divided_by(divisor) else panic("a common divisor divides exactly")
}

fn made_positive(value: Polynomial) -> Polynomial {
  if value.leads_with_minus() { value.negated() } else { value }
}

fn common_monomial(a: Polynomial, b: Polynomial) -> Polynomial {
  var powers = copy a.monomials[0].powers
  for monomial in a.monomials + b.monomials {
    for symbol in 0..powers.size {
      powers[symbol] = min(powers[symbol], power_of(monomial.powers, symbol))
    }
  }

  polynomial.single(common_number(a).gcd(common_number(b)).to_integer(), powers)
}

fn gcd_of_all(take all: List<Polynomial>) -> Polynomial {
  all.sort_by(it => it.monomials.size)
  var divisor = made_positive(all[0])
  for value in all[1..] {
    if divisor == polynomial.one() { break }
    if not divisor.divides(value) { divisor = gcd(divisor, value) }
  }

  divisor
}

// Without its factors that lack `symbol`, `linear` can't be factored. So that part divides `other`
// either whole or not at all.
fn gcd_with_linear(linear: Polynomial, other: Polynomial, symbol: Size) -> Polynomial {
  content = gcd_of_all(linear.coefficients_of(symbol).values())
  prime = made_positive(cancel(linear, content))
  rest = gcd(content, other)
  if prime.divides(other) { prime.times(rest) } else { rest }
}

// Two symbols that only come together, as k and s do if every block is k/s. From one monomial to
// another, the follower's power changes by `rate` times as much as the leader's.
data Tie { leader: Size, follower: Size, rate: Int }

fn find_tie(a: Polynomial, b: Polynomial, symbols: [Size]) -> Tie? {
  for leader in symbols {
    for follower in symbols.filter(it => it != leader) {
      rate = rate_in(a, leader, follower) else continue
      if rate_in(b, leader, follower) == rate { return Tie { leader, follower, rate } }
    }
  }

  none
}

fn rate_in(value: Polynomial, leader: Size, follower: Size) -> Int? {
  pairs = value.monomials.map(it => (power_of(it.powers, leader), power_of(it.powers, follower)))
  (x, y) = pairs[0]
  other = try pairs.first_where(it => it.0 != x)
  rate = (other.1 - y) / (other.0 - x)
  if pairs.all(it => it.1 - y == rate * (it.0 - x)) { rate } else { none }
}

// Each symbol multiplies the digits that `gcd_by_evaluation` needs by its degree. A follower can be
// set to 1 instead, since its powers in the divisor follow from the leader's.
fn gcd_with_tie(a: Polynomial, b: Polynomial, tie: Tie) -> Polynomial {
  coefficients = gcd(untied(a, tie), untied(b, tie)).coefficients_of(tie.leader)
  least = coefficients.keys().map(it => tie.rate * it).min() else panic("the divisor isn't zero")
  var sum = polynomial.zero()
  for power, coefficient in coefficients {
    following = polynomial.symbol_power(tie.follower, tie.rate * power - least)
    sum = sum.plus(coefficient.times(polynomial.symbol_power(tie.leader, power).times(following)))
  }

  made_positive(sum).times(common_monomial(a, b))
}

fn untied(value: Polynomial, tie: Tie) -> Polynomial {
  evaluated(cancel(value, common_monomial(value, value)), tie.follower, Integer.from_int(1))
}

// The method of Char, Geddes and Gonnet: put a large number in place of `symbol`, take the divisor
// of what's left, and read its digits in that base as coefficients. If the base is well over twice
// the coefficients of either side, a result that divides both is the greatest. Euclid's algorithm
// is simpler, but its remainders grow too fast with several symbols.
fn gcd_by_evaluation(a: Polynomial, b: Polynomial, symbol: Size) -> Polynomial {
  number = shared_number(a, b)
  (left, right) = (without_common_number(a), without_common_number(b))
  var bits = min(coefficient_bits(left), coefficient_bits(right)) + 4
  loop {
    base = Integer.from_int(1).shl(bits).add_int(1)
    image = gcd(evaluated(left, symbol, base), evaluated(right, symbol, base))
    guess = made_positive(without_common_number(from_digits(image, symbol, base)))
    if guess.divides(left) and guess.divides(right) { return guess.times(number) }

    bits += bits / 2
  }
}

fn common_number(value: Polynomial) -> Nat {
  var number = Nat.zero()
  for monomial in value.monomials {
    number = number.gcd(monomial.coefficient.magnitude)
    if number.to_u64() == 1 { break }
  }

  number
}

fn shared_number(a: Polynomial, b: Polynomial) -> Polynomial {
  polynomial.constant(common_number(a).gcd(common_number(b)).to_integer())
}

fn without_common_number(value: Polynomial) -> Polynomial {
  cancel(value, polynomial.constant(common_number(value).to_integer()))
}

fn coefficient_bits(value: Polynomial) -> Int {
  value.monomials.map(it => it.coefficient.magnitude.bit_length()).max() else 0
}

fn evaluated(value: Polynomial, symbol: Size, number: Integer) -> Polynomial {
  var sum = polynomial.zero(), raised = Integer.from_int(1), power = 0
  for entry in value.coefficients_of(symbol).entry_list().sorted_by(it => it.key) {
    (raised, power) = (raised.mul(number.pow(entry.key - power)), entry.key)
    sum = sum.plus(entry.value.times(polynomial.constant(raised)))
  }

  sum
}

// Undoes `evaluated`, for coefficients that are less than half of `base`, whatever their signs.
fn from_digits(image: Polynomial, symbol: Size, base: Integer) -> Polynomial {
  var sum = polynomial.zero()
  for monomial in image.monomials {
    var rest = copy monomial.coefficient, power = 0
    while not rest.is_zero() {
      higher = rest.div_rounded(base, :half_even) else panic("the base isn't zero")
      digit = polynomial.single(rest.sub(higher.mul(base)), copy monomial.powers)
      sum = sum.plus(digit.times(polynomial.symbol_power(symbol, power)))
      rest = higher
      power += 1
    }
  }

  sum
}
