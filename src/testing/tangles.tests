// Small systems in which any signal may read any other, with gains that often make a loop's exactly
// 1. The plain model solves them.
import ../formula { Formula }
import ./model { Flow }
import ./reading
import ./valuations { Value }

type Index = Int where 0 <= it < 4

pub table Coefficient | text: Str {
  unit                | "1"
  opposite            | "(-1)"
  zero                | "0"
  double              | "2"
  first               | "a"
  second              | "b"
  rest                | "(1 - a)"
  ratio               | "a/b"
  canceled            | "b/b"
  lag                 | "1/(a*s + b)"
  controller          | "(1 + 1/(a*s))"
}

// The equation of one signal. `feed` multiplies the signal before it, so that the input, x0,
// reaches them all. `others` multiply x1 to x4, but for its own signal, which `own` does.
pub data Row {
  feed: Coefficient,
  others: [Coefficient?; 4],
  own: Coefficient?,
  has_unit_loop: Bool,
  place: Index,  // among the file's equations
  is_kept: Bool,
}

pub data Tangle { rows: [Row; 4], output: Index }

// Values for the symbols of a tangle.
pub data Choices { a: Value?, b: Value? }

pub data Term { from: Text, to: Text, coefficient: Coefficient }

pub fn Tangle.terms(self) -> List<Term> {
  var terms = List<Term>()
  for at, row in @rows {
    to = "x{at + 1}"
    terms.push(Term { from: "x{at}", to, coefficient: row.feed })
    own: Coefficient? = if row.has_unit_loop { :unit } else { row.own }
    for other, entry in row.others {
      coefficient = (if other == at { own } else { entry }) else continue
      terms.push(Term { from: "x{other + 1}", to, coefficient })
    }
  }

  terms
}

pub fn Tangle.file(self) -> Text {
  var text = "input: x0\noutput: x{@output + 1}\n"
  for at in [0, 1, 2, 3].sorted_by(it => @rows[it].place) {
    signal = "x{at + 1}"
    terms = @terms().filter(it => it.to == signal).map(it => "{it.coefficient.text}*{it.from}")
    text.add("{signal} = {terms.join(" + ")}\n")
    if @rows[at].is_kept { text.add("keep: {signal}\n") }
  }

  text
}

pub fn Coefficient.formula(self) -> Formula { reading.plain_identity(@text)[0] }

// Returns each signal's value when the input is 1, or none unless there's exactly one solution.
pub fn Tangle.solution(self, known: Map<Text, Int> = Map()) -> Map<Text, Int>? {
  model.solve(@terms().map(it => Flow {
    from: it.from,
    to: it.to,
    gain: model.value_of(it.coefficient.formula(), known),
  }))
}

// Returns the values of those symbols that the tangle has.
pub fn Tangle.values(self, choices: Choices) -> Map<Text, Text> {
  names = @terms().flat_map(it => it.coefficient.formula().names())
  var values = Map<Text, Text>()
  if names.has("a") and choices.a is some(value) { values["a"] = value.text.replace("b", "c") }
  if names.has("b") and choices.b is some(value) { values["b"] = value.text.replace("b", "c") }
  values
}
