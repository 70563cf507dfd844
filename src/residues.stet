// Arithmetic modulo a prime, with an arbitrary number for each symbol. It's quick, and what isn't
// zero here can't be zero exactly. A zero here only means that it may be.
import ./formula { Formula }

const prime = 2_147_483_647

pub type Residue = Int where 0 <= it < prime

fn sum(a: Residue, b: Residue) -> Residue { (a + b) % prime }

pub fn difference(a: Residue, b: Residue) -> Residue { (a - b + prime) % prime }

fn product(a: Residue, b: Residue) -> Residue { a * b % prime }

fn raised(base: Residue, power: Size) -> Residue {
  if power == 0 { return 1 }
  if power == 1 { return base }
  half = raised(product(base, base), power / 2)
  if power % 2 == 0 { half } else { product(half, base) }
}

fn quotient(top: Residue, bottom: Residue) -> Residue {
  require bottom != 0

  product(top, raised(bottom, prime - 2))
}

pub fn signed(sign: formula.Sign, number: Residue) -> Residue {
  if sign is :plus { number } else { difference(0, number) }
}

// Returns a number that has nothing to do with that of the next seed.
fn scrambled(seed: Size) -> Residue { raised((seed + 12_345) % prime, 1_000_003) }

// Returns none if the formula may divide by zero.
pub fn of_formula(written: Formula) -> Residue? {
  var number: Residue = 0
  match written {
    :number(text) => {
      (whole, after_point) = text.bytes.cut('.')
      places = after_point else []
      for digit in concat([whole, places]) { number = sum(product(number, 10), digit - '0') }
      number = quotient(number, raised(10, places.size))
    }
    :name(name) => for byte in name.bytes { number = scrambled(number + byte) }
    :sum(addends) => for addend in addends {
      number = sum(number, signed(addend.sign, try of_formula(addend.formula)))
    }
    :product(factors) => {
      number = 1
      for factor in factors { number = product(number, try of_formula(factor)) }
    }
    :quotient(top, bottom) => {
      below = try of_formula(bottom)
      if below == 0 { return none }
      number = quotient(try of_formula(top), below)
    }
    :power(base, power) => number = raised(try of_formula(base), power)
  }

  number
}

fn subtract_multiple(edit row: [Residue], factor: Residue, other: [Residue]) {
  for at, number in other { row[at] = difference(row[at], product(factor, number)) }
}

// Reports whether a square matrix has a determinant that isn't zero, by Gaussian elimination.
pub fn is_invertible(take rows: List<List<Residue>>) -> Bool {
  for column in 0..rows.size {
    pivot = rows.remove(rows.find_where(row => row[column] != 0) else return false)
    for edit row in rows {
      if row[column] != 0 {
        subtract_multiple(edit row, quotient(row[column], pivot[column]), pivot)
      }
    }
  }

  true
}
