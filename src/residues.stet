// Arithmetic modulo a prime, with an arbitrary number for each symbol. It's quick, and what isn't
// zero here can't be zero exactly. A zero here only means that it may be.
import big { Integer }
import ./formula { Formula }
import ./polynomial { Polynomial, Powers, power_of }

const prime = 2_147_483_647

pub type Residue = Int where 0 <= it < prime

fn sum(a: Residue, b: Residue) -> Residue { (a + b) % prime }

pub fn difference(a: Residue, b: Residue) -> Residue { (a - b + prime) % prime }

fn product(a: Residue, b: Residue) -> Residue { a * b % prime }

fn raised(base: Residue, power: Size) -> Residue {
  if power == 0 { return 1 }
  if power == 1 { return base }
  half = raised(product(base, base), power / 2)
  if power % 2 == 0 { half } else { product(half, base) }
}

fn quotient(top: Residue, bottom: Residue) -> Residue {
  require bottom != 0

  product(top, raised(bottom, prime - 2))
}

pub fn signed(sign: formula.Sign, number: Residue) -> Residue {
  if sign is :plus { number } else { difference(0, number) }
}

// Returns a number that has nothing to do with that of the next seed.
fn scrambled(seed: Size) -> Residue { raised((seed + 12_345) % prime, 1_000_003) }

// Returns none if the formula may divide by zero.
pub fn of_formula(written: Formula) -> Residue? {
  var number: Residue = 0
  match written {
    :number(text) => {
      (whole, after_point) = text.bytes.cut('.')
      places = after_point else []
      for digit in concat([whole, places]) { number = sum(product(number, 10), digit - '0') }
      number = quotient(number, raised(10, places.size))
    }
    :name(name) => for byte in name.bytes { number = scrambled(number + byte) }
    :sum(addends) => for addend in addends {
      number = sum(number, signed(addend.sign, try of_formula(addend.formula)))
    }
    :product(factors) => {
      number = 1
      for factor in factors { number = product(number, try of_formula(factor)) }
    }
    :quotient(top, bottom) => {
      below = try of_formula(bottom)
      if below == 0 { return none }
      number = quotient(try of_formula(top), below)
    }
    :power(base, power) => number = raised(try of_formula(base), power)
  }

  number
}

fn subtract_multiple(edit row: [Residue], factor: Residue, other: [Residue]) {
  for at, number in other { row[at] = difference(row[at], product(factor, number)) }
}

// Reports whether a square matrix has a determinant that isn't zero, by Gaussian elimination.
pub fn is_invertible(take rows: List<List<Residue>>) -> Bool {
  for column in 0..rows.size {
    pivot = rows.remove(rows.find_where(row => row[column] != 0) else return false)
    for edit row in rows {
      if row[column] != 0 {
        subtract_multiple(edit row, quotient(row[column], pivot[column]), pivot)
      }
    }
  }

  true
}

fn of_integer(number: Integer) -> Residue {
  var rest: Residue = 0
  for limb in reverse number.magnitude.limbs {
    rest = sum(product(rest, raised(2, 64)), Int(limb % prime))
  }

  signed(if number.negative { :minus } else { :plus }, rest)
}

// A polynomial in one unknown, as its coefficients from the lowest power up.
type Image = List<Residue>

// Returns, for each of `symbols`, what's left when it's an unknown times its number, and every
// other symbol is just its number.
fn images(value: Polynomial, degrees: Powers, symbols: [Size]) -> List<Image> {
  point = List.filled_by(degrees.size, symbol => scrambled(symbol))
  var all = symbols.map(symbol => List<Residue>.filled(degrees[symbol] + 1, 0))
  for monomial in value.monomials {
    var number = of_integer(monomial.coefficient)
    for symbol, power in monomial.powers {
      if power > 0 { number = product(number, raised(point[symbol], power)) }
    }

    for at, symbol in symbols {
      edit coefficient = all[at][power_of(monomial.powers, symbol)]
      coefficient = sum(coefficient, number)
    }
  }

  all
}

// Returns the degree of their greatest common divisor, by Euclid's algorithm.
fn common_degree(take a: Image, take b: Image) -> Size {
  loop {
    while b.last() == 0 { _ = b.pop() }
    leading = b.last() else return a.size - 1
    scale = quotient(1, leading)
    while a.size >= b.size {
      factor = product(a[a.size - 1], scale)
      if factor != 0 { subtract_multiple(edit a[a.size - b.size..], factor, b) }
      _ = a.pop()
    }

    swap(edit a, edit b)
  }
}

// Returns, for each symbol, a power that no common divisor's degree is above. It's nearly always
// the degree of the greatest.
pub fn common_degrees(a: Polynomial, b: Polynomial) -> Powers {
  (a_degrees, b_degrees) = (a.degrees(), b.degrees())
  var bounds: Powers =
    List.filled_by(a_degrees.size, symbol => min(a_degrees[symbol], power_of(b_degrees, symbol)))
  symbols = polynomial.symbols_in(bounds)
  (left, right) = (images(a, a_degrees, symbols), images(b, b_degrees, symbols))
  for at, symbol in symbols {
    // If an image keeps its degree, then so does that of each of its factors.
    if left[at].last() != 0 { bounds[symbol] = common_degree(left[at], right[at]) }
  }

  polynomial.without_last_zeros(bounds)
}
