// Generated systems of equations, and a plain model that solves them. The model works modulo a
// prime, with a fixed number for each symbol, and shares no algebra with the program.
import ./formula { Formula }

pub const signal_count = 6
const prime = 2_147_483_647

type Index = Int where 0 <= it < 6
pub type Gain = wire | own_symbol | common_symbol | half | integrator | lag
pub data Link { from: Index, to: Index, is_negative: Bool, gain: Gain }

// Signal x0 is the input. Each of `feeds` gives the next signal a term from an earlier one, so that
// the input reaches them all. `extras` are any other terms.
pub data Generated {
  feeds: [Link; 6],
  extras: [Link?; 6],
  output: Index,
  kept: [Index?; 2],
  is_chain: Bool,
  has_plain_loops: Bool,  // which makes a loop gain of exactly 1 likely
}

pub data Edge { from: Int, to: Int, is_negative: Bool, gain: Gain }

pub fn Generated.edges(self) -> List<Edge> {
  var edges = List<Edge>()
  for at, link in @feeds {
    from = if @is_chain { at } else { at - link.from % (at + 1) }
    edges.push(Edge { from, to: at + 1, is_negative: link.is_negative, gain: link.gain })
  }

  for extra in @extras {
    link = extra else continue
    from = if link.from == link.to and link.is_negative { 0 } else { link.from + 1 }
    gain: Gain = if @has_plain_loops { :wire } else { link.gain }
    edges.push(Edge { from, to: link.to + 1, is_negative: link.is_negative, gain })
  }

  edges
}

pub fn Generated.kept_signals(self) -> List<Text> {
  @kept.filter_map(it => it.map(at => "x{at + 1}"))
}

pub fn Generated.file(self) -> Text {
  var text = "input: x0\noutput: x{@output + 1}\n"
  for signal in @kept_signals() { text.add("keep: {signal}\n") }
  for signal in 1..=signal_count {
    text.add("x{signal} =")
    for at, edge in @edges() {
      if edge.to != signal { continue }
      coefficient = match edge.gain {
        :wire => ""
        :own_symbol => "A{at}*"
        :common_symbol => "G*"
        :half => "0.5*"
        :integrator => "1/s*"
        :lag => "K/(s + 2)*"
      }

      text.add(" {if edge.is_negative { "-" } else { "+" }} {coefficient}x{edge.from}")
    }

    text.add("\n")
  }

  text
}

pub fn reduced(number: Int) -> Int { number.floor_mod(prime) }

fn raised(base: Int, power: Int) -> Int {
  if power == 0 { return 1 }
  half = raised(reduced(base * base), power / 2)
  if power % 2 == 0 { half } else { reduced(half * base) }
}

fn inverse(number: Int) -> Int { raised(number, prime - 2) }

fn symbol_value(name: Str) -> Int {
  var value = 12_345
  for byte in name.bytes { value = raised(value + byte, 65_537) }
  value
}

// A name has its value in `known`, or else it's a symbol.
pub fn value_of(written: Formula, known: Map<Text, Int>) -> Int {
  match written {
    :number("0.5") => inverse(2)
    :number(digits) => reduced(digits.to_int() else panic("a small whole number"))
    :name(name) => known.get(name) else symbol_value(name)
    :sum(addends) => reduced(
      addends.sum(it => value_of(it.formula, known) * if it.sign is :plus { 1 } else { -1 })
    )
    :product(factors) => {
      var product = 1
      for factor in factors { product = reduced(product * value_of(factor, known)) }
      product
    }
    :quotient(top, bottom) => reduced(value_of(top, known) * inverse(value_of(bottom, known)))
    :power(base, power) => raised(value_of(base, known), power)
  }
}

// A term of a model's equation: `to` gets `from` times `gain`.
pub data Flow { from: Text, to: Text, gain: Int }

pub fn Generated.flows(self) -> List<Flow> {
  var flows = List<Flow>()
  for at, edge in @edges() {
    gain = match edge.gain {
      :wire => 1
      :own_symbol => symbol_value("A{at}")
      :common_symbol => symbol_value("G")
      :half => inverse(2)
      :integrator => inverse(symbol_value("s"))
      :lag => reduced(symbol_value("K") * inverse(symbol_value("s") + 2))
    }

    flows.push(Flow {
      from: "x{edge.from}",
      to: "x{edge.to}",
      gain: if edge.is_negative { -gain } else { gain },
    })
  }

  flows
}

// Returns each signal's value when the others that it reads are 1, by Gaussian elimination. Returns
// none unless there's exactly one solution.
pub fn solve(flows: [Flow]) -> Map<Text, Int>? {
  signals = Set.of(flows.map(it => it.to)).keys()
  size = signals.size
  var rows = List.filled_by(size, row => List.filled_by(size + 1, column => if row == column {
    1
  } else {
    0
  }))

  for flow in flows {
    edit row = rows[signals.find(flow.to) else panic("it's listed")]
    if signals.find(flow.from) is some(column) {
      row[column] = reduced(row[column] - flow.gain)
    } else {
      row[size] = reduced(row[size] + flow.gain)
    }
  }

  for column in 0..size {
    rows.swap(column, column + try rows[column..].find_where(row => row[column] != 0))
    scale = inverse(rows[column][column])
    pivot = rows[column].map(it => reduced(it * scale))
    for edit row in rows {
      factor = row[column]
      for at in 0..=size { row[at] = reduced(row[at] - factor * pivot[at]) }
    }

    rows[column] = pivot
  }

  Map.of(List.filled_by(size, at => at), at => (copy signals[at], rows[at][size]))
}

// Reports whether some group of the signals has no single solution when it's taken by itself.
pub fn has_singular_part(flows: [Flow]) -> Bool {
  for group in 1..(1 << signal_count) {
    members = List
      .filled_by(signal_count, at => at)
      .filter(at => ((group >> at) & 1) == 1)
      .map(at => "x{at + 1}")
    if solve(flows.filter(it => members.has(it.to))) is none { return true }
  }

  false
}
