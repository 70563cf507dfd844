// Simplifies a diagram, one move at a time.
import ./build { System }
import ./diagram { Block, Diagram, Term }
import ./formula { Addend, Formula }
import ./fraction { Fraction }
import ./meaning {
  has_gain, have_gains, is_defined, is_equivalent, is_scaled, path_gain, signed_gain,
}
import ./moves { Move }
import ./rational { Rational }
import ./source { Mistake }
import ./symbols

part proofs/reduce

// A new block, with the rule that gives it.
pub data Definition { block: Frozen<Block>, rule: Formula }

pub data Step { move: Move, definitions: List<Definition>, diagram: Diagram }

// Makes the blocks of one step after another, and names them T1, T2 and so on.
type Workshop { letter: Text, made: Int, definitions: List<Definition> = [] }

// Reports whether the move closes a loop whose gain happens to be exactly 1 at `point`.
spec fn closes_unit_loop(move: Move, diagram: Diagram, point: [Int]) -> Bool {
  match move {
    :feedback(sum, after, at) => diagram.equations.get(after) is some([forward])
      and diagram.equations.get(sum) is some(terms)
      and terms.get(at) is some(back)
      and path_gain([forward, back], point) == rational.one()
    :self_loop(signal, at) => diagram.equations.get(signal) is some(terms)
      and terms.get(at) is some(back)
      and path_gain([back], point) == rational.one()
    else => false
  }
}

pub spec fn are_equivalent(start: Diagram, steps: [Step], point: [Int]) -> Bool {
  every step in steps { is_equivalent(start, step.diagram, point) }
}

spec fn last_diagram(start: Diagram, steps: [Step]) -> Diagram {
  if steps.last() is some(step) { step.diagram } else { start }
}

// Reports whether nothing is divided by zero at `point`, by a block of `start` or by a step.
pub spec fn is_regular(start: Diagram, steps: [Step], point: [Int]) -> Bool {
  step = steps.last() else return is_defined(start, point)
  earlier = steps[..steps.size - 1]
  is_regular(start, earlier, point)
    and not closes_unit_loop(step.move, last_diagram(start, earlier), point)
}

// Ends at a diagram with no loops, and no signals but the input, the output and the kept ones. New
// blocks are numbered on from the `made` that the handout already has.
pub fn steps(system: System, made: Int = 0) -> List<Step> {
  // No step eliminates the output or a kept signal.
  claim if succeeds {
    every step in result {
      step.diagram.equations.has(system.diagram.output)
        and every signal in system.diagram.kept { step.diagram.equations.has(signal) }
    }
  }

  claim if succeeds {
    every step in result { step.diagram.has_same_marks(system.diagram) }
  }

  // Every step keeps the relationship between the input, the output and the kept signals.
  claim if succeeds {
    every p: [Int] {
      if is_regular(system.diagram, result, p) { are_equivalent(system.diagram, result, p) }
    }
  }

  var workshop = Workshop { letter: free_letter(system.names), made }
  var diagram = copy system.diagram, taken = List<Step>()
  while moves.next(diagram) is some(move) {
    invariant identical(diagram, last_diagram(system.diagram, taken))

    // Each move is equivalent to the one before it, and so to the start.
    invariant every p: [Int] {
      if is_regular(system.diagram, taken, p) { are_equivalent(system.diagram, taken, p) }
    }

    spec earlier = taken
    workshop.apply(edit diagram, move)
    taken.push(Step { move, definitions: replace(edit workshop.definitions, []), diagram })
    prove every p: [Int] {
      if is_regular(system.diagram, taken, p) { are_equivalent(system.diagram, taken, p) }
    } by {
      one_more_step(system.diagram, earlier, taken[earlier.size], p)
    }
  }

  for signal, _ in diagram.equations {
    if moves.reads(diagram, signal, signal) {
      name = signal.replace("′", "")
      message =
        "the loop through {name} has a gain of exactly 1, so closing it would divide by zero"
      fail Mistake { line: none, message }
    }
  }

  taken
}

// Finds a letter for new blocks that the instructor hasn't used, even with a number after it.
fn free_letter(names: Set<Text>) -> Text {
  stems = Set.of(names.map(it => symbols.stem(it)))
  for letter in ["T", "W", "M", "B", "Q"] {
    if not stems.has(letter) { return letter }
  }

  var word = "block"
  while stems.has(word) { word.add("_") }
  word
}

fn Workshop.apply(edit self, edit diagram: Diagram, move: Move) {
  proved require move.is_allowed(diagram), move.fits(diagram)
  claim diagram.has_same_marks(old diagram)
  claim every p: [Int] {
    if is_defined(old diagram, p) and not closes_unit_loop(move, old diagram, p) {
      is_equivalent(old diagram, diagram, p)
    }
  }

  spec before = diagram
  match move {
    :rename(signal) | :drop(signal) | :series(signal) | :eliminate(signal) => {
      @substitute(edit diagram, signal, diagram.equations.keys())
      spec between = diagram
      diagram.remove(signal)
      prove every p: [Int] {
        if is_defined(before, p) { is_equivalent(before, diagram, p) }
      } by {
        removal_is_equivalent(before, between, diagram, signal, p)
      }
    }
    :bypass(signal, readers) => {
      @substitute(edit diagram, signal, readers)
      prove every p: [Int] {
        if is_defined(before, p) { is_equivalent(before, diagram, p) }
      } by {
        equivalent_if_same_solutions(before, diagram, p)
      }
    }
    :parallel(signal, first, second) => @combine_parallel(edit diagram, signal, first, second)
    :feedback(sum, after, at) => @close_feedback(edit diagram, sum, after, at)
    :self_loop(signal, at) => @close_self_loop(edit diagram, signal, at)
  }
}

fn Workshop.combine_parallel(
  edit self,
  edit diagram: Diagram,
  signal: Str,
  first: Size,
  second: Size,
) {
  proved require Move.parallel(signal, first, second).fits(diagram)
  claim diagram.has_same_marks(old diagram)
  claim every p: [Int] {
    if is_defined(old diagram, p) { is_equivalent(old diagram, diagram, p) }
  } by {
    parallel_is_equivalent(
      old diagram,
      diagram,
      signal,
      first,
      second,
      diagram.equations[signal][first],
      p,
    )
  }

  var terms = copy diagram.equations[signal]
  removed = terms.remove(second)
  terms[first] = @in_parallel(terms[first], removed)
  diagram.set(signal, terms)
}

fn Workshop.close_feedback(edit self, edit diagram: Diagram, sum: Str, after: Str, at: Size) {
  spec move = Move.feedback(sum, after, at)
  proved require move.is_allowed(diagram), move.fits(diagram)
  claim diagram.has_same_marks(old diagram)
  claim every p: [Int] {
    if is_defined(old diagram, p) and not closes_unit_loop(move, old diagram, p) {
      is_equivalent(old diagram, diagram, p)
    }
  } by {
    feedback_is_equivalent(
      old diagram,
      diagram,
      sum,
      after,
      at,
      diagram.equations[after][0].from,
      p,
    )
  }

  rest = rest_of(sum)
  if diagram.mentions(rest) { panic("a sum only loses its loop once under each name") }

  var others = copy diagram.equations[sum]
  back = others.remove(at)
  forward = diagram.equations[after][0]
  around: List<Term> = [forward, back]
  closed = Term { ..@around_loop(forward, around), from: rest }
  prove every p: [Int] {
    if is_defined(diagram, p) and not closes_unit_loop(move, diagram, p) {
      is_closed(closed, around[0], around[1], p)
    }
  } by {
    prove have_gains(around, p) and around == [around[0], around[1]]
  }

  spec before = diagram
  diagram.set(after, [closed])
  diagram.set(rest, others)
  diagram.remove(sum)
  prove is_rewired(before, diagram, sum, after, at, rest)
}

fn Workshop.close_self_loop(edit self, edit diagram: Diagram, signal: Str, at: Size) {
  spec move = Move.self_loop(signal, at)
  proved require move.fits(diagram)
  claim diagram.has_same_marks(old diagram)
  claim every p: [Int] {
    if is_defined(old diagram, p) and not closes_unit_loop(move, old diagram, p) {
      is_equivalent(old diagram, diagram, p)
    }
  } by {
    self_loop_is_equivalent(old diagram, diagram, signal, at, diagram.equations[signal], p)
  }

  var others = copy diagram.equations[signal]
  back = others.remove(at)
  diagram.set(signal, @all_around_loop(others, back))
}

// Without its loop, what's left of a sum is a different signal. No name in a file can have a prime.
pub fn rest_of(sum: Str) -> Text { "{sum}′" }

// Puts the equation of `signal` in its place, wherever one of `readers` reads it.
fn Workshop.substitute(edit self, edit diagram: Diagram, signal: Str, readers: [Text]) {
  proved require not (readers.has(signal) and moves.reads(diagram, signal, signal))

  spec has_loop = moves.reads(old diagram, signal, signal)
  claim has_same_signals(old diagram, diagram)
  claim has_loop or every reader in readers { not moves.reads(diagram, reader, signal) }
  claim every p: [Int] {
    if is_defined(old diagram, p) { has_same_solutions(old diagram, diagram, p) }
  }

  spec start = diagram
  replacements = copy diagram.equations[signal]
  for done, reader in readers {
    invariant has_same_signals(start, diagram)
    invariant diagram.equations.get(signal) == replacements
    invariant has_loop
      or every earlier in readers[..done] { not moves.reads(diagram, earlier, signal) }
    invariant every p: [Int] {
      if is_defined(start, p) { has_same_solutions(start, diagram, p) }
    }

    if not moves.reads(diagram, reader, signal) { continue }
    spec before = diagram
    diagram.set(reader, @substituted(diagram.equations[reader], signal, replacements))
    prove every p: [Int] {
      if is_defined(start, p) { has_same_solutions(start, diagram, p) }
    } by {
      substitution_keeps_solutions(
        start,
        before,
        diagram,
        signal,
        reader,
        diagram.equations[reader],
        p,
      )
    }
  }
}

fn Workshop.substituted(edit self, terms: [Term], signal: Str, replacements: [Term]) -> List<Term> {
  spec has_loop = replacements.any(it => it.from == signal)
  claim has_loop or every term in result { term.from != signal }
  claim every p: [Int] {
    if have_gains(terms, p) and have_gains(replacements, p) {
      is_substituted(result, terms, signal, replacements, p)
    }
  }

  var all = List<Term>()
  for done, term in terms {
    invariant every p: [Int] {
      if have_gains(terms, p) and have_gains(replacements, p) {
        is_substituted(all, terms[..done], signal, replacements, p)
      }
    }

    spec before = all
    paths: List<Term> = if term.from == signal {
      @all_in_series(replacements, term)
    } else {
      [term]
    }

    spec added = paths
    all.append(paths)
    prove every p: [Int] {
      if have_gains(terms, p) and have_gains(replacements, p) {
        is_substituted(all, terms[..done + 1], signal, replacements, p)
      }
    } by {
      substitution_grows(before, added, terms, done, signal, replacements, p)
    }
  }

  all
}

fn Workshop.all_in_series(edit self, firsts: [Term], second: Term) -> List<Term> {
  claim result.size == firsts.size and every at, term in result { term.from == firsts[at].from }
  claim every p: [Int] {
    if have_gains(firsts, p) and has_gain(second, p) {
      is_scaled(result, firsts, signed_gain(second, p), p)
    }
  }

  firsts.map(it => @in_series(it, second))
}

fn Workshop.all_around_loop(edit self, forwards: [Term], back: Term) -> List<Term> {
  claim every p: [Int] {
    if have_gains(forwards, p) and has_gain(back, p) and path_gain([back], p) != rational.one() {
      is_scaled(result, forwards, loop_factor([back], p), p)
    }
  }

  forwards.map(it => @around_loop(it, [back]))
}

fn Workshop.in_series(edit self, first: Term, second: Term) -> Term {
  claim result.from == first.from
  claim every p: [Int] {
    if has_gain(first, p) and has_gain(second, p) {
      has_gain(result, p)
        and signed_gain(result, p) == signed_gain(second, p).times(signed_gain(first, p))
    }
  } by {
    gains_multiply(result, first, second, p)
  }

  block = if first.block is none or second.block is none {
    first.block else second.block
  } else {
    rule = formula.product([first.label(), second.label()])
    @define(rule, first.gain().times(second.gain()))
  }

  Term { sign: first.sign.times(second.sign), block, from: first.from }
}

fn Workshop.in_parallel(edit self, first: Term, second: Term) -> Term {
  proved require first.from == second.from
  claim result.from == first.from
  claim every p: [Int] {
    if has_gain(first, p) and has_gain(second, p) {
      has_gain(result, p)
        and signed_gain(result, p) == signed_gain(first, p).plus(signed_gain(second, p))
    }
  } by {
    gains_add(first, second, p)
  }

  // Putting a plus first gives A - B and not -(B - A).
  if first.sign is :minus and second.sign is :plus { return @in_parallel(second, first) }

  sign = first.sign.times(second.sign)
  rule = formula.sum([
    Addend { sign: :plus, formula: first.label() },
    Addend { sign, formula: second.label() },
  ])
  gain = if sign is :plus {
    first.gain().plus(second.gain())
  } else {
    first.gain().minus(second.gain())
  }

  Term { ..first, block: @define(rule, gain) }
}

spec fn loop_factor(around: [Term], point: [Int]) -> Rational {
  rational.one().minus(path_gain(around, point)).inverse()
}

// Divides a term by one minus the gain of the loop that runs through `around`.
fn Workshop.around_loop(edit self, forward: Term, around: [Term]) -> Term {
  claim result.from == forward.from
  claim every p: [Int] {
    if has_gain(forward, p) and have_gains(around, p) and path_gain(around, p) != rational.one() {
      has_gain(result, p)
        and signed_gain(result, p) == loop_factor(around, p).times(signed_gain(forward, p))
    }
  } by {
    rational.difference_is_zero(rational.one(), path_gain(around, p))
    gain_divides(forward, loop_factor(around, p), p)
  }

  var sign = formula.Sign.minus, loop_gain = fraction.one()
  for done, term in around {
    invariant every p: [Int] {
      if have_gains(around, p) { loop_gain.equals_at(p, path_gain(around[..done], p)) }
    }

    sign = sign.times(term.sign)
    loop_gain = loop_gain.times(term.signed_gain())
  }

  loop_label = formula.product(around.map(it => it.label()))
  below = formula.sum([
    Addend { sign: :plus, formula: formula.one() },
    Addend { sign, formula: loop_label },
  ])
  gain = forward.gain().divided_by(fraction.one().minus(loop_gain))
    else panic("a loop with a gain of 1 isn't chosen")
  Term { ..forward, block: @define(formula.quotient(forward.label(), below), gain) }
}

fn Workshop.define(edit self, rule: Formula, gain: Fraction) -> Frozen<Block> {
  claim result.gain == gain

  @made += 1
  block = Frozen.of(Block { origin: :made(@made), label: :name("{@letter}{@made}"), gain })
  @definitions.push(Definition { block, rule })
  block
}
