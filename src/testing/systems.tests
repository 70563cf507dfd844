// Generates systems of equations with one input, as a file for the program and as flows for the
// model.
import ../formula { Formula }
import ./model { Flow, inverse, raised, reduced, symbol_value }

const signal_count = 6

pub type Index = Int where 0 <= it < 6

// `own_symbol` gets a number that no other term has.
pub table Gain  | text: Str {
  wire          | ""
  own_symbol    | "A"
  common_symbol | "G"
  half          | "0.5"
  integrator    | "1/s"
  lag           | "K/(s + 2)"
  word          | "motor"
  negative      | "(-1.05)"
  cube          | "G^3"
  double_lag    | "3/(s + 2)^2"
  controller    | "(K_p - 2/s)"
}

// Where a term's coefficient and its minus sign go, as in G*x, x*G, G*-x, (-x)*G and 2*G*x/2.
pub type Form = before | after | minus_inside | minus_in_brackets | around
pub type Spelling = symbols | words | typography
pub data Link { from: Index, to: Index, is_negative: Bool, gain: Gain, form: Form }

// Passes over `skip` terms, and puts a sum in brackets in place of the next one's signal. That
// signal is the first term of the sum. A later pair of brackets may lie inside an earlier one.
pub data Brackets { skip: Index, first: Link, second: Link }

// Signal x0 is the input. Each of `feeds` gives the next signal a term from an earlier one, so that
// the input reaches them all. `extras` are any other terms.
pub data Generated {
  feeds: [Link; 6],
  extras: [Link?; 6],
  brackets: [Brackets?; 2],
  spellings: [Spelling; 6],
  output: Index,
  kept: [Index?; 2],
  is_chain: Bool,
  has_plain_loops: Bool,  // which makes a loop gain of exactly 1 likely
  knot: Knot?,
}

// Two signals that read each other, and that each read themselves with a gain of exactly 1.
pub data Knot { first: Link, second: Link }

// `is_negative` is the sign that the term's summing circle has to show.
pub data Edge { from: Text, to: Text, is_negative: Bool, gain: Gain, form: Form }

pub fn Link.edge(self, from: Str, to: Str) -> Edge {
  Edge { from, to, is_negative: @is_negative, gain: @gain, form: @form }
}

// Returns the terms in the order that they're written. A sum in brackets is a signal called Σ1 or
// Σ2.
pub fn Generated.edges(self) -> List<Edge> {
  var edges = List<Edge>()
  for at, link in @feeds {
    from = if @is_chain { at } else { at - link.from % (at + 1) }
    edges.push(link.edge("x{from}", "x{at + 1}"))
  }

  for extra in @extras {
    link = extra else continue
    from = if link.from == link.to and link.is_negative { 0 } else { link.from + 1 }
    gain: Gain = if @has_plain_loops { :wire } else { link.gain }
    edges.push(Edge { ..link.edge("x{from}", "x{link.to + 1}"), gain })
  }

  if @has_plain_loops and @knot is some(knot) {
    (one, other) = ("x{knot.first.to + 1}", "x{knot.second.to + 1}")
    edges.extend([knot.first.edge(other, one), knot.second.edge(one, other)])
    for signal in [one, other] {
      edges.push(Edge { from: signal, to: signal, is_negative: false, gain: :wire, form: :before })
    }
  }

  edges.sort_by(it => copy it.to)
  var next = 0
  for number, brackets in @brackets.filter_map(it => it) {
    at = (next + brackets.skip).clamp(0, edges.size - 1)
    (outer, sum) = (copy edges[at], "Σ{number + 1}")

    // Brackets around a whole right side don't make a signal, so these get a coefficient.
    is_alone = edges.count(it => it.to == outer.to) == 1
    gain: Gain = if is_alone and outer.gain is :wire { :common_symbol } else { outer.gain }
    edges[at] = Edge { ..outer, from: sum, gain }
    edges.insert(at + 1, brackets.first.edge(outer.from, sum))
    edges.insert(at + 2, brackets.second.edge("x{brackets.second.from}", sum))
    next = at + 1
  }

  edges
}

pub fn Generated.output_signal(self) -> Text { "x{@output + 1}" }

pub fn Generated.kept_signals(self) -> List<Text> {
  @kept.filter_map(it => it.map(at => "x{at + 1}"))
}

pub fn Generated.file(self) -> Text { @file_with(["x0"], @edges()) }

pub fn Generated.file_with(self, inputs: [Text], edges: [Edge]) -> Text {
  var text = "input: {inputs.join(", ")}\noutput: {@output_signal()}\n"
  for signal in @kept_signals() { text.add("keep: {signal}\n") }
  for at in 0..signal_count {
    signal = "x{at + 1}"
    text.add(spelled("{signal} = {right_side(edges, signal)}\n", @spellings[at]))
  }

  text
}

fn right_side(edges: [Edge], signal: Str) -> Text {
  var text = ""
  for at, edge in edges {
    if edge.to != signal { continue }
    from = if edge.from.starts_with("Σ") {
      "({right_side(edges, edge.from)})"
    } else {
      copy edge.from
    }

    number = if edge.gain is :own_symbol { "{at}" } else { "" }
    (before, after) = if edge.gain is :wire {
      ("", "")
    } else {
      ("{edge.gain.text}{number}*", "*{edge.gain.text}{number}")
    }

    term = match edge.form {
      :before => "{before}{from}"
      :after => "{from}{after}"
      :minus_inside => "{before}-{from}"
      :minus_in_brackets => "(-{from}){after}"
      :around => "2*{before}{from}/2"
    }

    has_inner_minus = edge.form is :minus_inside | :minus_in_brackets
    text.add(" {if edge.is_negative == has_inner_minus { "+" } else { "-" }} {term}")
  }

  text.trim_prefix(" + ")
}

pub fn spelled(line: Str, spelling: Spelling) -> Text {
  match spelling {
    :symbols => line
    :typography => line.replace("-", "−").replace("*x", "·x").replace("*", "×")
    :words => line
      .replace("=", "equals")
      .replace("+", "plus")
      .replace("-", "minus ")
      .replace("*", " times ")
      .replace("/", " over ")
  }
}

pub fn Generated.flows(self) -> List<Flow> { flows_along(@edges()) }

// Returns a flow for each edge.
pub fn flows_along(edges: [Edge]) -> List<Flow> {
  s = symbol_value("s")
  var flows = List<Flow>()
  for at, edge in edges {
    gain = match edge.gain {
      :wire => 1
      :own_symbol => symbol_value("A{at}")
      :common_symbol => symbol_value("G")
      :half => inverse(2)
      :integrator => inverse(s)
      :lag => symbol_value("K") * inverse(s + 2)
      :word => symbol_value("motor")
      :negative => -21 * inverse(20)
      :cube => raised(symbol_value("G"), 3)
      :double_lag => 3 * inverse(raised(s + 2, 2))
      :controller => symbol_value("K_p") - 2 * inverse(s)
    }

    flows.push(Flow {
      from: edge.from,
      to: edge.to,
      gain: reduced(if edge.is_negative { -gain } else { gain }),
    })
  }

  flows
}

// Returns the value of each signal when the input is 1.
pub fn Generated.known_values(self, identities: [List<Formula>]) -> Map<Text, Int> {
  var known = model.solve(@flows()) else panic("equations with no solution were reduced")
  known["x0"] = 1
  model.with_definitions(known, identities)
}
