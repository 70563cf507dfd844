// A plain model that works out formulas and solves equations. It works modulo a prime, with a fixed
// number for each symbol, and shares no algebra with the program.
import ../formula { Formula }

const prime = 2_147_483_647

pub fn reduced(number: Int) -> Int { number.floor_mod(prime) }

pub fn raised(base: Int, power: Int) -> Int {
  if power == 0 { return 1 }
  half = raised(reduced(base * base), power / 2)
  if power % 2 == 0 { half } else { reduced(half * base) }
}

pub fn inverse(number: Int) -> Int { raised(number, prime - 2) }

pub fn symbol_value(name: Str) -> Int {
  var value = 12_345
  for byte in name.bytes { value = raised(value + byte, 65_537) }
  value
}

fn number_value(digits: Str) -> Int {
  var whole = 0
  for digit in digits.replace(".", "").bytes { whole = reduced(10 * whole + Int(digit - '0')) }
  reduced(whole * inverse(raised(10, (digits.cut('.').1 else "").size)))
}

// A name has its value in `known`, or else it's a symbol.
pub fn value_of(written: Formula, known: Map<Text, Int>) -> Int {
  match written {
    :number(digits) => number_value(digits)
    :name(name) => known.get(name) else symbol_value(name)
    :sum(addends) => reduced(
      addends.sum(it => value_of(it.formula, known) * if it.sign is :plus { 1 } else { -1 })
    )
    :product(factors) => {
      var product = 1
      for factor in factors { product = reduced(product * value_of(factor, known)) }
      product
    }
    :quotient(top, bottom) => reduced(value_of(top, known) * inverse(value_of(bottom, known)))
    :power(base, power) => raised(value_of(base, known), power)
  }
}

// A term of a model's equation: `to` gets `from` times `gain`.
pub data Flow { from: Text, to: Text, gain: Int }

// Returns each signal's value when the others that it reads are 1, by Gaussian elimination. Returns
// none unless there's exactly one solution.
pub fn solve(flows: [Flow]) -> Map<Text, Int>? {
  signals = Set.of(flows.map(it => it.to)).keys()
  size = signals.size
  var rows = List.filled_by(size, row => List.filled_by(size + 1, column => if row == column {
    1
  } else {
    0
  }))

  for flow in flows {
    edit row = rows[signals.find(flow.to) else panic("it's listed")]
    if signals.find(flow.from) is some(column) {
      row[column] = reduced(row[column] - flow.gain)
    } else {
      row[size] = reduced(row[size] + flow.gain)
    }
  }

  for column in 0..size {
    rows.swap(column, column + try rows[column..].find_where(row => row[column] != 0))
    scale = inverse(rows[column][column])
    pivot = rows[column].map(it => reduced(it * scale))
    for edit row in rows {
      factor = row[column]
      for at in 0..=size { row[at] = reduced(row[at] - factor * pivot[at]) }
    }

    rows[column] = pivot
  }

  Map.of(List.filled_by(size, at => at), at => (copy signals[at], rows[at][size]))
}

// Adds each new block and primed signal, which is defined by the first identity for it.
pub fn with_definitions(take known: Map<Text, Int>, identities: [List<Formula>]) -> Map<Text, Int> {
  for identity in identities {
    if identity[0] is :name(name) and not known.has(name) {
      known[name] = value_of(identity[1], known)
    }
  }

  known
}
