// Clears most values quickly, by giving each symbol an arbitrary residue. What it doesn't clear may
// still be fine, so feasibility.stet then decides exactly.
import ./diagram { Diagram }
import ./formula { Formula }
import ./residues {
  Residue, difference, negated, product, quotient, raised, scrambled, subtract_multiple, sum,
}
import ./substitution { Replacements, replaced }

// Returns true only if the formula doesn't divide by zero.
pub fn is_surely_defined(written: Formula) -> Bool { residue_of(written) is not none }

// Returns true only if the group's equations have a single solution with these values.
pub fn is_surely_solvable(group: Set<Text>, whole: Diagram, values: Replacements) -> Bool {
  signals = group.keys()
  var rows = List<List<Residue>>()
  for at, signal in signals {
    var row: List<Residue> = List.filled(signals.size, 0)
    row[at] = 1
    for term in whole.equations[signal] {
      column = signals.find(term.from) else continue
      gain = residue_of(replaced(term.label(), values)) else return false
      row[column] = difference(row[column], signed(term.sign, gain))
    }

    rows.push(row)
  }

  is_invertible(rows)
}

// Returns none if the formula may divide by zero.
fn residue_of(written: Formula) -> Residue? {
  var number: Residue = 0
  match written {
    :number(text) => {
      (whole, after_point) = text.bytes.cut('.')
      places = after_point else []
      for digit in concat([whole, places]) { number = sum(product(number, 10), digit - '0') }
      number = quotient(number, raised(10, places.size))
    }
    :name(name) => for byte in name.bytes { number = scrambled(number + byte) }
    :sum(addends) => for addend in addends {
      number = sum(number, signed(addend.sign, try residue_of(addend.formula)))
    }
    :product(factors) => {
      number = 1
      for factor in factors { number = product(number, try residue_of(factor)) }
    }
    :quotient(top, bottom) => {
      below = try residue_of(bottom)
      if below == 0 { return none }
      number = quotient(try residue_of(top), below)
    }
    :power(base, power) => number = raised(try residue_of(base), power)
  }

  number
}

fn signed(sign: formula.Sign, number: Residue) -> Residue {
  if sign is :plus { number } else { negated(number) }
}

// Reports whether a square matrix has a determinant that isn't zero, by Gaussian elimination.
fn is_invertible(take rows: List<List<Residue>>) -> Bool {
  for column in 0..rows.size {
    pivot = rows.remove(rows.find_where(row => row[column] != 0) else return false)
    for edit row in rows {
      if row[column] != 0 {
        subtract_multiple(edit row, quotient(row[column], pivot[column]), pivot)
      }
    }
  }

  true
}
