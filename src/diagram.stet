// A block diagram, as one equation for each signal. A signal with several terms is a summing
// circle, and one that several terms read is a branch point. One with no terms is zero.
import ./formula { Addend, Formula, Sign }
import ./fraction { Fraction }
import ./meaning
import ./rational

// Where a block comes from. The numbers tell blocks apart, and a block's copies share its number.
pub type Origin =
  | written(Int)  // It's a coefficient in the instructor's equations.
  | made(Int)     // A step made it.
  | total         // It's one input's share of a total in the Result.

pub data Block {
  origin: Origin,
  label: Formula,  // what formulas call it: the instructor's words, or a name such as T1 or y/d
  gain: Fraction,
}

// One input of a signal. Without a block, it's a plain wire.
pub data Term { sign: Sign, block: Frozen<Block>?, from: Text }

pub type Diagram {
  pub readonly inputs: List<Text>,
  pub readonly output: Text,
  pub readonly kept: List<Text>,
  pub readonly equations: Map<Text, List<Term>>,
}
  // The output and the kept signals always have their equations.
  claim @equations.has(@output)
  claim every signal in @kept { @equations.has(signal) }

  // There's an input, and nothing determines one.
  claim not @inputs.is_empty()
  claim every input in @inputs { not @equations.has(input) }

pub fn Diagram.new(
  take inputs: List<Text>,
  output: Str,
  take kept: List<Text>,
  take equations: Map<Text, List<Term>>,
) -> Diagram {
  require equations.has(output), kept.all(signal => equations.has(signal))
  require not inputs.is_empty(), inputs.all(input => not equations.has(input))

  Diagram { inputs, output, kept, equations }
}

pub fn Term.label(self) -> Formula {
  if @block is some(block) { block.label } else { formula.one() }
}

// The block's gain, without the term's sign.
pub fn Term.gain(self) -> Fraction {
  claim every p: [Int] {
    if meaning.has_gain(self, p) { result.equals_at(p, meaning.gain(self, p)) }
  }

  if @block is some(block) { block.gain } else { fraction.one() }
}

pub fn Term.signed_gain(self) -> Fraction {
  claim every p: [Int] {
    if meaning.has_gain(self, p) { result.equals_at(p, meaning.signed_gain(self, p)) }
  } by {
    rational.zero_and_one(meaning.gain(self, p))
  }

  if @sign is :plus { @gain() } else { @gain().negated() }
}

// Returns the right side of a signal's equation.
pub fn Diagram.formula_for(self, signal: Str) -> Formula {
  require @equations.has(signal)

  formula.sum(@equations[signal].map(term => {
    Addend { sign: term.sign, formula: formula.product([term.label(), :name(term.from)]) }
  }))
}

// Where a signal is read: by the term at `at` in the equation of `reader`.
pub data Use { reader: Text, at: Size }

// Where each signal is read.
pub type Uses = Map<Text, List<Use>>

// Returns the uses of every signal, including the inputs.
pub fn Diagram.all_uses(self) -> Uses {
  claim @has_uses(result)
  claim every reader, terms in @equations {
    every at, term in terms { is_listed(result, term.from, reader, at) }
  }

  var found = Uses()
  for input in @inputs { found[input] = [] }
  for signal, _ in @equations { found[signal] = [] }
  for reader, terms in @equations {
    invariant @has_uses(found)
    invariant every name, done in @equations {
      _rest.has(name) or every at, term in done { is_listed(found, term.from, name, at) }
    }

    spec earlier = found
    for at, term in terms {
      invariant @has_uses(found)
      invariant every signal, listed in earlier {
        found.get(signal) is some(now) and listed.is_prefix_of(now)
      }

      invariant every i in 0..at { is_listed(found, terms[i].from, reader, i) }

      found[term.from].push(Use { reader, at })
    }
  }

  found
}

// Reports whether each use that's listed is a real one.
pub spec fn Diagram.has_uses(self, all_uses: Uses) -> Bool {
  every signal, listed in all_uses {
    every use in listed { @reads_at(use.reader, use.at, signal) }
  }
}

pub spec fn Diagram.reads_at(self, reader: Str, at: Int, signal: Str) -> Bool {
  @equations.get(reader) is some(terms) and 0 <= at < terms.size and terms[at].from == signal
}

pub spec fn is_listed(all_uses: Uses, signal: Str, reader: Str, at: Int) -> Bool {
  all_uses.get(signal) is some(listed)
    and any use in listed { use.reader == reader and use.at == at }
}

pub fn Diagram.term(self, use: Use) -> read Term { @equations[use.reader][use.at] }

// A term that's alone in its equation has no summing circle, so its block has to show a minus sign.
pub fn Diagram.is_negation(self, use: Use) -> Bool {
  @equations[use.reader] is [Term { sign: :minus, .. }]
}

// Returns the signals that `signal` reads.
pub fn Diagram.sources(self, signal: Str) -> List<Text> {
  if @inputs.has(signal) { [] } else { @equations[signal].map(it => it.from) }
}

pub fn Diagram.mentions(self, signal: Str) -> Bool {
  claim result or every _, terms in @equations {
    every term in terms { term.from != signal }
  }

  @inputs.has(signal)
    or @equations.has(signal)
    or @equations.any((_, terms) => terms.any(it => it.from == signal))
}

pub fn Diagram.is_protected(self, signal: Str) -> Bool { signal == @output or @kept.has(signal) }

// Reports whether two diagrams have the same inputs, output and kept signals.
pub spec fn Diagram.has_same_marks(self, other: Diagram) -> Bool {
  @inputs == other.inputs and @output == other.output and @kept == other.kept
}

pub fn Diagram.set(edit self, signal: Str, take terms: List<Term>) {
  proved require not @inputs.has(signal)

  @equations[signal] = terms
}

// This is the only way for a signal to leave a diagram.
pub fn Diagram.remove(edit self, signal: Str) {
  proved require not @is_protected(signal)

  @equations.retain((name, _) => name != signal)
}
