// Arithmetic modulo a prime. It's quick, and what isn't zero here can't be zero exactly. A zero
// here only means that it may be.
import big { Integer }

pub const prime = 2_147_483_647

pub type Residue = Int where 0 <= it < prime

pub fn sum(a: Residue, b: Residue) -> Residue { (a + b) % prime }

pub fn difference(a: Residue, b: Residue) -> Residue { (a - b + prime) % prime }

pub fn negated(number: Residue) -> Residue { difference(0, number) }

pub fn product(a: Residue, b: Residue) -> Residue { a * b % prime }

pub fn raised(base: Residue, power: Size) -> Residue {
  if power == 0 { return 1 }
  if power == 1 { return base }
  half = raised(product(base, base), power / 2)
  if power % 2 == 0 { half } else { product(half, base) }
}

pub fn quotient(top: Residue, bottom: Residue) -> Residue {
  require bottom != 0

  product(top, raised(bottom, prime - 2))
}

// Returns an arbitrary number for a symbol, which has nothing to do with that of the next seed.
pub fn scrambled(seed: Size) -> Residue { raised((seed + 12_345) % prime, 1_000_003) }

pub fn subtract_multiple(edit row: [Residue], factor: Residue, other: [Residue]) {
  for at, number in other { row[at] = difference(row[at], product(factor, number)) }
}

pub fn of_integer(number: Integer) -> Residue {
  var rest: Residue = 0
  for limb in reverse number.magnitude.limbs {
    rest = sum(product(rest, raised(2, 64)), Int(limb % prime))
  }

  if number.negative { negated(rest) } else { rest }
}
