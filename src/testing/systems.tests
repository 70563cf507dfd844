// Generated systems of equations, and a plain model that solves them. The model works modulo a
// prime, with a fixed number for each symbol, and shares no algebra with the program.
import ../formula { Formula }

const signal_count = 6
const prime = 2_147_483_647

type Index = Int where 0 <= it < 6

// `own_symbol` gets a number that no other term has.
pub table Gain  | text: Str {
  wire          | ""
  own_symbol    | "A"
  common_symbol | "G"
  half          | "0.5"
  integrator    | "1/s"
  lag           | "K/(s + 2)"
  word          | "motor"
  negative      | "(-1.05)"
  cube          | "G^3"
  double_lag    | "3/(s + 2)^2"
  controller    | "(K_p - 2/s)"
}

// Where a term's coefficient and its minus sign go, as in G*x, x*G, G*-x, (-x)*G and 2*G*x/2.
pub type Form = before | after | minus_inside | minus_in_brackets | around
pub type Spelling = symbols | words | typography
pub data Link { from: Index, to: Index, is_negative: Bool, gain: Gain, form: Form }

// Passes over `skip` terms, and puts a sum in brackets in place of the next one's signal. That
// signal is the first term of the sum. A later pair of brackets may lie inside an earlier one.
pub data Brackets { skip: Index, first: Link, second: Link }

// Signal x0 is the input. Each of `feeds` gives the next signal a term from an earlier one, so that
// the input reaches them all. `extras` are any other terms.
pub data Generated {
  feeds: [Link; 6],
  extras: [Link?; 6],
  brackets: [Brackets?; 2],
  spellings: [Spelling; 6],
  output: Index,
  kept: [Index?; 2],
  is_chain: Bool,
  has_plain_loops: Bool,  // which makes a loop gain of exactly 1 likely
  knot: Knot?,
}

// Two signals that read each other, and that each read themselves with a gain of exactly 1.
pub data Knot { first: Link, second: Link }

// `is_negative` is the sign that the term's summing circle has to show.
pub data Edge { from: Text, to: Text, is_negative: Bool, gain: Gain, form: Form }

fn Link.edge(self, from: Str, to: Str) -> Edge {
  Edge { from, to, is_negative: @is_negative, gain: @gain, form: @form }
}

// Returns the terms in the order that they're written. A sum in brackets is a signal called Σ1 or
// Σ2.
pub fn Generated.edges(self) -> List<Edge> {
  var edges = List<Edge>()
  for at, link in @feeds {
    from = if @is_chain { at } else { at - link.from % (at + 1) }
    edges.push(link.edge("x{from}", "x{at + 1}"))
  }

  for extra in @extras {
    link = extra else continue
    from = if link.from == link.to and link.is_negative { 0 } else { link.from + 1 }
    gain: Gain = if @has_plain_loops { :wire } else { link.gain }
    edges.push(Edge { ..link.edge("x{from}", "x{link.to + 1}"), gain })
  }

  if @has_plain_loops and @knot is some(knot) {
    (one, other) = ("x{knot.first.to + 1}", "x{knot.second.to + 1}")
    edges.extend([knot.first.edge(other, one), knot.second.edge(one, other)])
    for signal in [one, other] {
      edges.push(Edge { from: signal, to: signal, is_negative: false, gain: :wire, form: :before })
    }
  }

  edges.sort_by(it => copy it.to)
  var next = 0
  for number, brackets in @brackets.filter_map(it => it) {
    at = (next + brackets.skip).clamp(0, edges.size - 1)
    (outer, sum) = (copy edges[at], "Σ{number + 1}")

    // Brackets around a whole right side don't make a signal, so these get a coefficient.
    is_alone = edges.count(it => it.to == outer.to) == 1
    gain: Gain = if is_alone and outer.gain is :wire { :common_symbol } else { outer.gain }
    edges[at] = Edge { ..outer, from: sum, gain }
    edges.insert(at + 1, brackets.first.edge(outer.from, sum))
    edges.insert(at + 2, brackets.second.edge("x{brackets.second.from}", sum))
    next = at + 1
  }

  edges
}

pub fn Generated.output_signal(self) -> Text { "x{@output + 1}" }

pub fn Generated.kept_signals(self) -> List<Text> {
  @kept.filter_map(it => it.map(at => "x{at + 1}"))
}

pub fn Generated.file(self) -> Text { @file_with(["x0"], @edges()) }

fn Generated.file_with(self, inputs: [Text], edges: [Edge]) -> Text {
  var text = "input: {inputs.join(", ")}\noutput: {@output_signal()}\n"
  for signal in @kept_signals() { text.add("keep: {signal}\n") }
  for at in 0..signal_count {
    signal = "x{at + 1}"
    text.add(spelled("{signal} = {right_side(edges, signal)}\n", @spellings[at]))
  }

  text
}

// A term that reads one of three inputs. If it `takes_over`, it's a term that the system already
// has, so that x0 may no longer reach every signal.
pub data Disturbance { link: Link, takes_over: Bool }

// A system with further inputs, d1 and perhaps d2. Any of its inputs may be listed first.
pub data Disturbed {
  system: Generated,
  first: Disturbance,
  others: [Disturbance?; 4],
  rotation: Index,
}

fn Disturbed.disturbances(self) -> List<(Text, Disturbance)> {
  names: List<Text> = ["d1", "d2", "d2", "d1", "x0", "d2"]
  [("d1", @first)] + @others.filter_map(it => it).map(it => (copy names[it.link.from], it))
}

pub fn Disturbed.inputs(self) -> List<Text> {
  names = Set.of(["x0"] + @disturbances().map(it => it.0)).keys()
  names[@rotation % names.size..] + names[..@rotation % names.size]
}

// An input that would miss the output gets a term there.
pub fn Disturbed.edges(self) -> List<Edge> {
  var edges = @system.edges()
  for (input, disturbance) in @disturbances() {
    edge = disturbance.link.edge(input, "x{disturbance.link.to + 1}")
    if disturbance.takes_over
        and edges.find_where(it => it.to == edge.to and it.from.starts_with("x")) is some(at) {
      edges[at].from = input
    } else {
      edges.push(edge)
    }
  }

  output = @system.output_signal()
  for input in @inputs() {
    if not reached(edges, input).has(output) { edges.push(@first.link.edge(input, output)) }
  }

  edges
}

pub fn Disturbed.file(self) -> Text { @system.file_with(@inputs(), @edges()) }

pub fn Disturbed.flows(self) -> List<Flow> { flows_along(@edges()) }

// Returns the value of every signal when some inputs have these values, and the others are zero.
pub fn Disturbed.solution(self, given: [(Text, Int)]) -> Map<Text, Int> {
  var inputs = Map.of(@inputs(), it => (copy it, 0))
  for (input, value) in given { inputs[input] = value }

  scaled = @flows().map(it => Flow { ..it, gain: reduced(it.gain * (inputs.get(it.from) else 1)) })
  var all = solve(scaled) else panic("equations with no solution were reduced")
  for input, value in inputs { all[input] = value }
  all
}

// `opposite`, `zero` and `lead` make it likely that something cancels or divides by zero.
pub table Value | text: Str {
  zero          | "0"
  unit          | "1"
  opposite      | "-1"
  decimal       | "0.25"
  new_symbol    | "b"
  difference    | "b - J"
  lag           | "10/(s + 1)"
  lead          | "s + 2"
  controller    | "b + 3/s"
  resonance     | "J^2/(s^2 + 0.5*s + J^2)"
}

// Gives a value to one of the symbols that the system has.
pub data Choice { symbol: u8, value: Value }
pub data Valued { disturbed: Disturbed, first: Choice, others: [Choice?; 3] }

// Returns each name and its value, in the order that they're written.
pub fn Valued.values(self) -> Map<Text, Text> {
  var names = List<Text>(), values = Map<Text, Text>()
  for at, edge in @disturbed.edges() {
    match edge.gain {
      :own_symbol => names.push("A{at}")
      :common_symbol | :cube => names.push_unique("G")
      :lag => names.push_unique("K")
      :word => names.push_unique("motor")
      :controller => names.push_unique("K_p")
      :wire | :half | :integrator | :negative | :double_lag => {}
    }
  }

  if names.is_empty() { return values }
  for choice in [@first] + @others.filter_map(it => it) {
    values[names[choice.symbol % names.size]] = choice.value.text
  }

  values
}

pub fn Valued.file(self) -> Text { with_values(@disturbed.file(), @values()) }

pub fn with_values(equations: Str, values: Map<Text, Text>) -> Text {
  values.map((name, value) => "values: {name} = {value}\n").join("") + equations
}

// Returns an input and every signal that it leads to.
pub fn reached(edges: [Edge], input: Str) -> Set<Text> {
  var found = Set.of([Text(input)])
  while edges.first_where(it => found.has(it.from) and not found.has(it.to)) is some(edge) {
    found.add(edge.to)
  }

  found
}

fn right_side(edges: [Edge], signal: Str) -> Text {
  var text = ""
  for at, edge in edges {
    if edge.to != signal { continue }
    from = if edge.from.starts_with("Σ") {
      "({right_side(edges, edge.from)})"
    } else {
      copy edge.from
    }

    number = if edge.gain is :own_symbol { "{at}" } else { "" }
    (before, after) = if edge.gain is :wire {
      ("", "")
    } else {
      ("{edge.gain.text}{number}*", "*{edge.gain.text}{number}")
    }

    term = match edge.form {
      :before => "{before}{from}"
      :after => "{from}{after}"
      :minus_inside => "{before}-{from}"
      :minus_in_brackets => "(-{from}){after}"
      :around => "2*{before}{from}/2"
    }

    has_inner_minus = edge.form is :minus_inside | :minus_in_brackets
    text.add(" {if edge.is_negative == has_inner_minus { "+" } else { "-" }} {term}")
  }

  text.trim_prefix(" + ")
}

pub fn spelled(line: Str, spelling: Spelling) -> Text {
  match spelling {
    :symbols => line
    :typography => line.replace("-", "−").replace("*x", "·x").replace("*", "×")
    :words => line
      .replace("=", "equals")
      .replace("+", "plus")
      .replace("-", "minus ")
      .replace("*", " times ")
      .replace("/", " over ")
  }
}

pub fn reduced(number: Int) -> Int { number.floor_mod(prime) }

fn raised(base: Int, power: Int) -> Int {
  if power == 0 { return 1 }
  half = raised(reduced(base * base), power / 2)
  if power % 2 == 0 { half } else { reduced(half * base) }
}

fn inverse(number: Int) -> Int { raised(number, prime - 2) }

fn symbol_value(name: Str) -> Int {
  var value = 12_345
  for byte in name.bytes { value = raised(value + byte, 65_537) }
  value
}

fn number_value(digits: Str) -> Int {
  var whole = 0
  for digit in digits.replace(".", "").bytes { whole = reduced(10 * whole + Int(digit - '0')) }
  reduced(whole * inverse(raised(10, (digits.cut('.').1 else "").size)))
}

// A name has its value in `known`, or else it's a symbol.
pub fn value_of(written: Formula, known: Map<Text, Int>) -> Int {
  match written {
    :number(digits) => number_value(digits)
    :name(name) => known.get(name) else symbol_value(name)
    :sum(addends) => reduced(
      addends.sum(it => value_of(it.formula, known) * if it.sign is :plus { 1 } else { -1 })
    )
    :product(factors) => {
      var product = 1
      for factor in factors { product = reduced(product * value_of(factor, known)) }
      product
    }
    :quotient(top, bottom) => reduced(value_of(top, known) * inverse(value_of(bottom, known)))
    :power(base, power) => raised(value_of(base, known), power)
  }
}

// A term of a model's equation: `to` gets `from` times `gain`.
pub data Flow { from: Text, to: Text, gain: Int }

pub fn Generated.flows(self) -> List<Flow> { flows_along(@edges()) }

// Returns a flow for each edge.
pub fn flows_along(edges: [Edge]) -> List<Flow> {
  s = symbol_value("s")
  var flows = List<Flow>()
  for at, edge in edges {
    gain = match edge.gain {
      :wire => 1
      :own_symbol => symbol_value("A{at}")
      :common_symbol => symbol_value("G")
      :half => inverse(2)
      :integrator => inverse(s)
      :lag => symbol_value("K") * inverse(s + 2)
      :word => symbol_value("motor")
      :negative => -21 * inverse(20)
      :cube => raised(symbol_value("G"), 3)
      :double_lag => 3 * inverse(raised(s + 2, 2))
      :controller => symbol_value("K_p") - 2 * inverse(s)
    }

    flows.push(Flow {
      from: edge.from,
      to: edge.to,
      gain: reduced(if edge.is_negative { -gain } else { gain }),
    })
  }

  flows
}

// Returns each signal's value when the others that it reads are 1, by Gaussian elimination. Returns
// none unless there's exactly one solution.
pub fn solve(flows: [Flow]) -> Map<Text, Int>? {
  signals = Set.of(flows.map(it => it.to)).keys()
  size = signals.size
  var rows = List.filled_by(size, row => List.filled_by(size + 1, column => if row == column {
    1
  } else {
    0
  }))

  for flow in flows {
    edit row = rows[signals.find(flow.to) else panic("it's listed")]
    if signals.find(flow.from) is some(column) {
      row[column] = reduced(row[column] - flow.gain)
    } else {
      row[size] = reduced(row[size] + flow.gain)
    }
  }

  for column in 0..size {
    rows.swap(column, column + try rows[column..].find_where(row => row[column] != 0))
    scale = inverse(rows[column][column])
    pivot = rows[column].map(it => reduced(it * scale))
    for edit row in rows {
      factor = row[column]
      for at in 0..=size { row[at] = reduced(row[at] - factor * pivot[at]) }
    }

    rows[column] = pivot
  }

  Map.of(List.filled_by(size, at => at), at => (copy signals[at], rows[at][size]))
}

// Returns the value of each signal when the input is 1.
pub fn Generated.known_values(self, identities: [List<Formula>]) -> Map<Text, Int> {
  var known = solve(@flows()) else panic("equations with no solution were reduced")
  known["x0"] = 1
  with_definitions(known, identities)
}

// Adds each new block and primed signal, which is defined by the first identity for it.
pub fn with_definitions(take known: Map<Text, Int>, identities: [List<Formula>]) -> Map<Text, Int> {
  for identity in identities {
    if identity[0] is :name(name) and not known.has(name) {
      known[name] = value_of(identity[1], known)
    }
  }

  known
}
