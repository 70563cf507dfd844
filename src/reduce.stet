// Simplifies a diagram, one move at a time.
import ./build { System }
import ./diagram { Block, Diagram, Term }
import ./formula { Addend, Formula }
import ./fraction { Fraction }
import ./moves { Move }
import ./source { Mistake }
import ./symbols

// A new block, with the rule that gives it and the ids of the blocks that went into it.
pub data Definition { block: Frozen<Block>, rule: Formula, parts: List<Int> }

pub data Step { move: Move, definitions: List<Definition>, diagram: Diagram }

// Makes the blocks of one step after another, and names them T1, T2 and so on.
type Workshop { letter: Text, made: Int = 0, definitions: List<Definition> = [] }

// Ends at a diagram with no loops, and no signals but the input, the output and the kept ones.
pub fn steps(system: System) -> List<Step> {
  // No step eliminates the output or a kept signal.
  claim if succeeds {
    every step in result {
      step.diagram.equations.has(system.diagram.output)
        and every signal in system.diagram.kept { step.diagram.equations.has(signal) }
    }
  }

  claim if succeeds {
    every step in result { step.diagram.has_same_marks(system.diagram) }
  }

  var workshop = Workshop { letter: free_letter(system.names) }
  var diagram = copy system.diagram, taken = List<Step>()
  while moves.next(diagram) is some(move) {
    workshop.apply(edit diagram, move)
    taken.push(Step { move, definitions: replace(edit workshop.definitions, []), diagram })
  }

  for signal, _ in diagram.equations {
    if moves.reads(diagram, signal, signal) {
      name = signal.replace("′", "")
      message =
        "the loop through {name} has a gain of exactly 1, so closing it would divide by zero"
      fail Mistake { line: none, message }
    }
  }

  taken
}

// Finds a letter for new blocks that the instructor hasn't used, even with a number after it.
fn free_letter(names: Set<Text>) -> Text {
  stems = Set.of(names.map(it => symbols.stem(it)))
  for letter in ["T", "W", "M", "B", "Q"] {
    if not stems.has(letter) { return letter }
  }

  var word = "block"
  while stems.has(word) { word.add("_") }
  word
}

fn Workshop.apply(edit self, edit diagram: Diagram, move: Move) {
  proved require move.is_allowed(diagram)
  claim diagram.has_same_marks(old diagram)

  match move {
    :rename(signal) | :drop(signal) | :series(signal) | :eliminate(signal) => {
      @substitute(edit diagram, signal, diagram.equations.keys())
      diagram.remove(signal)
    }
    :bypass(signal, readers) => @substitute(edit diagram, signal, readers)
    :parallel(signal, first, second) => {
      var terms = copy diagram.equations[signal]
      removed = terms.remove(second)
      terms[first] = @in_parallel(terms[first], removed)
      diagram.set(signal, terms)
    }
    :feedback(sum, after, at) => {
      var others = copy diagram.equations[sum]
      back = others.remove(at)
      forward = diagram.equations[after][0]
      rest = rest_of(sum)
      diagram.set(after, [Term { ..@around_loop(forward, [forward, back]), from: rest }])
      diagram.set(rest, others)
      diagram.remove(sum)
    }
    :self_loop(signal, at) => {
      var others = copy diagram.equations[signal]
      back = others.remove(at)
      diagram.set(signal, others.map(term => @around_loop(term, [back])))
    }
  }
}

// Without its loop, what's left of a sum is a different signal. No name in a file can have a prime.
pub fn rest_of(sum: Str) -> Text { "{sum}′" }

// Puts the equation of `signal` in its place, wherever one of `readers` reads it.
fn Workshop.substitute(edit self, edit diagram: Diagram, signal: Str, readers: [Text]) {
  replacements = copy diagram.equations[signal]
  for reader in readers {
    if not moves.reads(diagram, reader, signal) { continue }
    var terms = List<Term>()
    for term in diagram.equations[reader] {
      if term.from == signal {
        terms.append(replacements.map(it => @in_series(it, term)))
      } else {
        terms.push(term)
      }
    }

    diagram.set(reader, terms)
  }
}

fn Workshop.in_series(edit self, first: Term, second: Term) -> Term {
  block = if first.block is none or second.block is none {
    first.block else second.block
  } else {
    rule = formula.product([first.label(), second.label()])
    @define(rule, first.gain().times(second.gain()), [first, second])
  }

  Term { sign: first.sign.times(second.sign), block, from: first.from }
}

fn Workshop.in_parallel(edit self, first: Term, second: Term) -> Term {
  // Putting a plus first gives A - B and not -(B - A).
  if first.sign is :minus and second.sign is :plus { return @in_parallel(second, first) }

  sign = first.sign.times(second.sign)
  rule = formula.sum([
    Addend { sign: :plus, formula: first.label() },
    Addend { sign, formula: second.label() },
  ])
  gain = if sign is :plus {
    first.gain().plus(second.gain())
  } else {
    first.gain().minus(second.gain())
  }

  Term { ..first, block: @define(rule, gain, [first, second]) }
}

// Divides a term by one minus the gain of the loop that runs through `around`.
fn Workshop.around_loop(edit self, forward: Term, around: [Term]) -> Term {
  var sign = formula.Sign.minus, loop_gain = fraction.one()
  for term in around {
    sign = sign.times(term.sign)
    loop_gain = loop_gain.times(term.signed_gain())
  }

  loop_label = formula.product(around.map(it => it.label()))
  below = formula.sum([
    Addend { sign: :plus, formula: formula.one() },
    Addend { sign, formula: loop_label },
  ])
  gain = forward.gain().divided_by(fraction.one().minus(loop_gain))
    else panic("a loop with a gain of 1 isn't chosen")
  Term {
    ..forward,
    block: @define(formula.quotient(forward.label(), below), gain, [forward] + around),
  }
}

fn Workshop.define(edit self, rule: Formula, gain: Fraction, parts: [Term]) -> Frozen<Block> {
  @made += 1

  // The instructor's blocks have positive ids.
  block = Frozen.of(Block { id: -@made, label: :name("{@letter}{@made}"), gain, is_derived: true })
  @definitions.push(Definition { block, rule, parts: parts.filter_map(it => it.block?.id) })
  block
}
