// A block diagram, as one equation for each signal. A signal with several terms is a summing
// circle, and one that several terms read is a branch point.
import ./formula { Addend, Formula, Sign }
import ./fraction { Fraction }

pub data Block {
  id: Int,
  label: Formula,  // what formulas call it: the instructor's words, or a name such as T1
  gain: Fraction,
  is_derived: Bool,  // whether a step made it
}

// One input of a signal. Without a block, it's a plain wire.
pub data Term { sign: Sign, block: Frozen<Block>?, from: Text }

pub type Diagram {
  pub readonly input: Text,
  pub readonly output: Text,
  pub readonly kept: List<Text>,
  pub readonly equations: Map<Text, List<Term>>,
}
  // The output and the kept signals always have their equations.
  claim @equations.has(@output)
  claim every signal in @kept { @equations.has(signal) }

pub fn Diagram.new(
  input: Str,
  output: Str,
  take kept: List<Text>,
  take equations: Map<Text, List<Term>>,
) -> Diagram {
  require equations.has(output), kept.all(signal => equations.has(signal))

  Diagram { input, output, kept, equations }
}

pub fn Term.label(self) -> Formula {
  if @block is some(block) { block.label } else { formula.one() }
}

// The block's gain, without the term's sign.
pub fn Term.gain(self) -> Fraction {
  if @block is some(block) { block.gain } else { fraction.one() }
}

pub fn Term.signed_gain(self) -> Fraction {
  if @sign is :plus { @gain() } else { @gain().negated() }
}

// Returns the right side of a signal's equation.
pub fn Diagram.formula_for(self, signal: Str) -> Formula {
  formula.sum(@equations[signal].map(term => {
    Addend { sign: term.sign, formula: formula.product([term.label(), :name(term.from)]) }
  }))
}

// Where a signal is read: by the term at `at` in the equation of `reader`.
pub data Use { reader: Text, at: Size }

// Returns the uses of every signal, including the input.
pub fn Diagram.all_uses(self) -> Map<Text, List<Use>> {
  var found = Map<Text, List<Use>>()
  found[@input] = []
  for signal, _ in @equations { found[signal] = [] }
  for reader, terms in @equations {
    for at, term in terms { found[term.from].push(Use { reader, at }) }
  }

  found
}

pub fn Diagram.term(self, use: Use) -> read Term { @equations[use.reader][use.at] }

// A term that's alone in its equation has no summing circle, so its block has to show a minus sign.
pub fn Diagram.is_negation(self, use: Use) -> Bool {
  @equations[use.reader] is [Term { sign: :minus, .. }]
}

// Returns the signals that `signal` reads.
pub fn Diagram.sources(self, signal: Str) -> List<Text> {
  if signal == @input { [] } else { @equations[signal].map(it => it.from) }
}

pub fn Diagram.is_protected(self, signal: Str) -> Bool { signal == @output or @kept.has(signal) }

// Reports whether two diagrams have the same input, output and kept signals.
pub spec fn Diagram.has_same_marks(self, other: Diagram) -> Bool {
  @input == other.input and @output == other.output and @kept == other.kept
}

pub fn Diagram.set(edit self, signal: Str, take terms: List<Term>) { @equations[signal] = terms }

// This is the only way for a signal to leave a diagram.
pub fn Diagram.remove(edit self, signal: Str) {
  proved require not @is_protected(signal)

  @equations.retain((name, _) => name != signal)
}
