// Turns the instructor's equations into a diagram, or says why they aren't one.
import graph
import ./diagram { Block, Diagram, Term }
import ./formula { Addend, Formula, Sign }
import ./meaning { Values, labeled_total, unit, value }
import ./rational
import ./source { Equation, Mistake, Source }
import ./symbols { Symbols }

part proofs/build

pub data System {
  diagram: Diagram,
  symbols: Symbols,
  names: Set<Text>,  // every name in use, whether it's a signal or a symbol
}

type Equations = Map<Text, List<Term>>

type Builder {
  signals: Set<Text>,
  symbols: Symbols,
  names: Set<Text>,
  equations: Equations = Map(),
  block_count: Int = 0,
  line: Int = 0,
}

// A signal times a coefficient.
data Scaled { sign: Sign, coefficient: Formula, signal: Text }

// Reports whether a diagram has the inputs that the file lists, if it lists any.
pub spec fn has_inputs_of(diagram: Diagram, source: Source) -> Bool {
  source.inputs.is_empty() or diagram.inputs == source.inputs.map(it => it.text)
}

// Reports whether a diagram has the output that the file names, and an equation for every signal on
// a `keep:` line. The system's `inputs` need no keeping, since they have no equations.
pub spec fn has_marks_of(diagram: Diagram, source: Source, inputs: [Text]) -> Bool {
  diagram.output == (source.output?.text else "output") and every mention in source.kept {
    inputs.has(mention.text)
      or (diagram.kept.has(mention.text) and diagram.equations.has(mention.text))
  }
}

// Returns the terms of a right side, as they're written.
spec fn written_terms(side: Formula) -> [Addend] {
  if side is :sum(addends) { addends } else { [Addend { sign: :plus, formula: side }] }
}

// Reports whether there's a term for each addend, in order and with its sign.
spec fn has_signs(terms: [Term], addends: [Addend], equations: Equations) -> Bool {
  terms.size == addends.size and every at, addend in addends {
    has_signal_under(addend.formula, terms[at].sign.times(addend.sign), terms[at].from, equations)
  }
}

// Reports whether `signal` is a factor of `part`, under minus signs that multiply to `sign`. A sum
// in brackets stands for a signal whose own terms have that sum's signs.
spec fn has_signal_under(part: Formula, sign: Sign, signal: Str, equations: Equations) -> Bool {
  match part {
    :name(name) => name == signal and sign is :plus
    :sum([only]) => has_signal_under(only.formula, sign.times(only.sign), signal, equations)
    :sum(addends) => sign is :plus
      and equations.get(signal) is some(terms)
      and has_signs(terms, addends, equations)
    :product(factors) => any factor in factors { has_signal_under(factor, sign, signal, equations) }
    :quotient(top, _) => has_signal_under(top, sign, signal, equations)
    :number(_) | :power(_, _) => false
  }
}

// Reports whether every summing input has the sign that its equation gives it.
pub spec fn has_written_signs(diagram: Diagram, source: Source) -> Bool {
  every equation in source.equations {
    diagram.equations.get(equation.signal) is some(terms)
      and has_signs(terms, written_terms(equation.formula), diagram.equations)
  }
}

// Reports whether each signal's terms add up to its right side, whatever numbers the names have.
// Only the signals that stand for brackets aren't free: they have to satisfy their own equations.
pub spec fn has_written_sides(diagram: Diagram, source: Source) -> Bool {
  every equation in source.equations {
    diagram.equations.get(equation.signal) is some(terms) and every values: Values {
      if brackets_are_solved(diagram, source, values) {
        labeled_total(terms, values) == value(equation.formula, values)
      }
    }
  }
}

spec fn brackets_are_solved(diagram: Diagram, source: Source, values: Values) -> Bool {
  every signal, terms in diagram.equations {
    (any equation in source.equations { equation.signal == signal })
      or values.of(signal) == labeled_total(terms, values)
  }
}

// Reports whether each block's gain is what its label says.
pub spec fn has_labeled_gains(equations: Map<Text, List<Term>>, symbols: Symbols) -> Bool {
  every _, terms in equations {
    every term in terms { is_labeled(term.block, symbols) }
  }
}

spec fn is_labeled(block: Frozen<Block>?, symbols: Symbols) -> Bool {
  if block is some(it) { symbols.is_value(it.gain, it.label) } else { true }
}

// Those two together: whatever solves the diagram solves the equations as they're written.
pub proof fn solves_written_equations(
  diagram: Diagram,
  symbols: Symbols,
  source: Source,
  point: [Int],
  values: Values,
) {
  require has_written_sides(diagram, source), has_labeled_gains(diagram.equations, symbols)
  require symbols.are_at(point, values), meaning.solves(values, diagram, point)
  require every _, terms in diagram.equations { have_finite_labels(terms, values) }
  claim every equation in source.equations {
    values.of(equation.signal) == value(equation.formula, values)
  }

  prove every signal, terms in diagram.equations {
    values.of(signal) == labeled_total(terms, values)
  } by {
    labels_give_total(terms, symbols, point, values)
  }
}

spec fn have_finite_labels(terms: [Term], values: Values) -> Bool {
  every term in terms {
    if term.block is some(block) { meaning.is_finite(block.label, values) }
  }
}

pub fn system(source: Source) -> System {
  claim if succeeds {
    has_inputs_of(result.diagram, source) and meaning.are_distinct(result.diagram.inputs)
  }

  claim if succeeds { has_marks_of(result.diagram, source, result.diagram.inputs) }
  claim if succeeds { has_written_signs(result.diagram, source) }
  claim if succeeds { has_written_sides(result.diagram, source) }
  claim if succeeds { has_labeled_gains(result.diagram.equations, result.symbols) }

  defined = defined_signals(source)
  inputs = find_inputs(source, defined)
  output = find_output(source, defined)
  kept = find_kept(source, defined, inputs)
  signals = defined.union(Set.of(inputs))
  mentioned = source.equations.flat_map(it => it.formula.names())
  symbols = Symbols.new(mentioned.filter(name => not signals.has(name)))
  in_values = source.given.flat_map(it => it.formula.names())
  var builder = Builder { signals, symbols, names: signals.union(Set.of(mentioned + in_values)) }
  builder.add_equations(source.equations)
  spec all_signals = builder.signals
  diagram = Diagram.new(inputs, output, kept, builder.equations)
  proof says_what_is_written(diagram, source, all_signals)
  if diagram.inputs.size > 1 { check_inputs_reach_output(diagram, source) }
  check_connected(diagram, source)
  System { diagram, symbols, names: builder.names }
}

fn defined_signals(source: Source) -> Set<Text> {
  claim if succeeds {
    every equation in source.equations { result.has(equation.signal) }
  }

  claim if succeeds { has_distinct_signals(source.equations) }

  if source.equations.is_empty() {
    fail Mistake { line: none, message: "there are no equations" }
  }

  var defined = Set<Text>()
  for equation in source.equations {
    if defined.has(equation.signal) {
      fail Mistake { line: equation.line, message: "{equation.signal} already has an equation" }
    }

    defined.add(equation.signal)
  }

  defined
}

fn find_inputs(source: Source, defined: Set<Text>) -> List<Text> {
  claim if succeeds and not source.inputs.is_empty() { result == source.inputs.map(it => it.text) }
  claim if succeeds { meaning.are_distinct(result) }

  var seen = Set<Text>()
  for done, input in source.inputs {
    invariant every earlier in source.inputs[..done] { seen.has(earlier.text) }
    invariant every later in 0..done {
      every earlier in 0..later { source.inputs[earlier].text != source.inputs[later].text }
    }

    if defined.has(input.text) {
      role = if source.inputs.size == 1 { "the input" } else { "an input" }
      fail Mistake {
        line: input.line,
        message: "{input.text} can't be {role}, since it has an equation",
      }
    }

    if seen.has(input.text) {
      fail Mistake { line: input.line, message: "{input.text} is listed twice as an input" }
    }

    seen.add(input.text)
  }

  if not source.inputs.is_empty() { return source.inputs.map(it => it.text) }

  for equation in source.equations {
    if lone_name(equation.formula, defined) is some(name) { return [name] }
  }

  fail Mistake { line: none, message: "name the input, with a line such as `input: r`" }
}

// Finds a name that has no equation, and is added to a signal or is a whole right side.
fn lone_name(side: Formula, defined: Set<Text>) -> Text? {
  parts: List<Formula> = match side {
    :name(name) => return if defined.has(name) { none } else { name }
    :sum(addends) => addends.map(it => it.formula)
    :product(factors) => factors.filter(it => it.names().any(name => defined.has(name)))
    :quotient(top, _) if top.names().any(name => defined.has(name)) => [top]
    else => []
  }

  for part in parts {
    if lone_name(part, defined) is some(name) { return name }
  }

  none
}

fn find_output(source: Source, defined: Set<Text>) -> Text {
  claim if succeeds { result == (source.output?.text else "output") }

  if source.output is some(output) {
    if defined.has(output.text) { return output.text }
    fail Mistake { line: output.line, message: "the output, {output.text}, has no equation" }
  }

  if defined.has("output") { return "output" }
  fail Mistake { line: none, message: "name the output, with a line such as `output: y`" }
}

fn find_kept(source: Source, defined: Set<Text>, inputs: [Text]) -> List<Text> {
  claim if succeeds {
    every mention in source.kept { inputs.has(mention.text) or result.has(mention.text) }
  }

  var kept = List<Text>()
  for mention in source.kept {
    if inputs.has(mention.text) { continue }
    if not defined.has(mention.text) {
      fail Mistake {
        line: mention.line,
        message: "{mention.text} can't be kept, since it isn't a signal",
      }
    }

    kept.push_unique(mention.text)
  }

  kept
}

// A lone input needs no such check, since it has to reach every signal.
fn check_inputs_reach_output(diagram: Diagram, source: Source) {
  upstream = graph.reachable([diagram.output], it => diagram.sources(it))
  if source.inputs.first_where(it => not upstream.has(it.text)) is some(input) {
    message = "no path leads from the input {input.text} to the output, {diagram.output}"
    fail Mistake { line: input.line, message }
  }
}

fn check_connected(diagram: Diagram, source: Source) {
  all_uses = diagram.all_uses()
  reached = graph.reachable(diagram.inputs, signal => all_uses[signal].map(it => it.reader))
  if source.equations.first_where(it => not reached.has(it.signal)) is some(equation) {
    start = if diagram.inputs is [only] { "the input, {only}," } else { "any input" }
    fail Mistake { line: equation.line, message: "no path leads from {start} to {equation.signal}" }
  }
}

fn Builder.mistake(self, message: Str) -> Mistake { Mistake { line: @line, message } }

fn Builder.has_signal(self, part: Formula) -> Bool { part.names().any(name => @signals.has(name)) }

fn Builder.add_equations(edit self, written: [Equation]) {
  proved require @is_sound(), @equations.is_empty(), has_distinct_signals(written)
  proved require every equation in written { @signals.has(equation.signal) }
  claim if succeeds {
    @is_sound() and identical(@signals, old @signals) and identical(@symbols, old @symbols)
  }

  claim if succeeds {
    every equation in written { has_equation(@equations, @signals, equation) }
  }

  spec start = self
  for done, equation in written {
    invariant @is_sound()
      and identical(@signals, start.signals)
      and identical(@symbols, start.symbols)
    invariant every earlier in written[..done] { has_equation(@equations, @signals, earlier) }
    invariant every later in written[done..] { not @equations.has(later.signal) }

    spec before = @equations
    @line = equation.line
    terms = @terms_of(equation.formula)
    spec between = @equations
    @equations[equation.signal] = terms
    proof terms_still_match(
      @equations[equation.signal],
      written_terms(equation.formula),
      between,
      @equations,
      @signals,
    )
    prove every earlier in written[..done] { has_equation(@equations, @signals, earlier) } by {
      terms_still_match(
        before[earlier.signal],
        written_terms(earlier.formula),
        before,
        @equations,
        @signals,
      )
    }
  }
}

fn Builder.terms_of(edit self, side: Formula) -> List<Term> {
  proved require @is_sound()
  claim if succeeds { @grew_from(old self) }
  claim if succeeds {
    terms_match(result, written_terms(side), @equations, @signals)
  }

  claim if succeeds {
    every term in result { is_labeled(term.block, @symbols) }
  }

  addends: List<Addend> = if side is :sum(parts) {
    parts
  } else {
    [Addend { sign: :plus, formula: side }]
  }

  var terms = List<Term>()
  for done, addend in addends {
    // The terms so far stay right, since brackets only add equations under new names.
    invariant terms_match(terms, addends[..done], @equations, @signals)

    spec (before, earlier) = (@equations, terms)
    scaled = @split(addend.formula)
    spec piece = scaled
    block = @block(scaled.coefficient)
    terms.push(Term { sign: addend.sign.times(scaled.sign), block, from: scaled.signal })
    proof terms_still_match(earlier, addends[..done], before, @equations, @signals)
    proof one_more_term(earlier, terms[done], addends, done, piece, @equations, @signals)
  }

  terms
}

fn Builder.block(edit self, label: Formula) -> Frozen<Block>? {
  claim if succeeds {
    identical(self, Builder { ..old self, block_count: @block_count })
  }

  claim if succeeds { is_labeled(result, @symbols) }
  claim if succeeds { (result?.label else formula.one()) == label }

  if label == formula.one() { return none }
  gain = @symbols.value_of(label) else fail @mistake("`{label.plain()}` divides by zero")
  @block_count += 1
  Frozen.of(Block { origin: :written(@block_count), label, gain })
}

fn Builder.split(edit self, part: Formula) -> Scaled {
  proved require @is_sound()
  claim if succeeds { @grew_from(old self) }
  claim if succeeds { is_split(part, result, @equations, @signals) }

  if not @has_signal(part) {
    hint = if bare_name(part) is some(name) {
      ". Give {name} an equation, or list it after `input:`"
    } else {
      ""
    }

    fail @mistake(
      "`{part.plain()}` has no signal in it: only the input and the names with equations are signals{hint}"
    )
  }

  match part {
    :name(signal) => {
      proof name_splits(part, signal, @equations, @signals)
      Scaled { sign: :plus, coefficient: formula.one(), signal }
    }
    :sum([only]) => {
      inner = @split(only.formula)
      proof negation_splits(part, only, inner, @equations, @signals)
      Scaled { ..inner, sign: only.sign.times(inner.sign) }
    }
    :sum(_) => {
      signal = @add_bracketed_sum(part)
      Scaled { sign: :plus, coefficient: formula.one(), signal }
    }
    :product(factors) if factors.count(it => @has_signal(it)) == 1 => {
      at = factors.find_where(it => @has_signal(it)) else panic("one factor has a signal")
      inner = @split(factors[at])
      spec piece = inner
      var others = copy factors
      others[at] = inner.coefficient
      coefficient = formula.product(others)
      proof product_splits(part, factors, at, piece, coefficient, @equations, @signals)
      Scaled { ..inner, coefficient }
    }
    :quotient(top, bottom) if not @has_signal(bottom) => {
      inner = @split(top)
      spec piece = inner
      coefficient = formula.quotient(inner.coefficient, bottom)
      proof quotient_splits(part, top, bottom, piece, coefficient, @equations, @signals)
      Scaled { ..inner, coefficient }
    }
    else => fail @mistake(
      "`{part.plain()}` isn't linear: a signal can only be multiplied by a coefficient"
    )
  }
}

// Returns the name, if there's nothing else but minus signs.
fn bare_name(part: Formula) -> Text? {
  match part {
    :name(name) => name
    :sum([only]) => bare_name(only.formula)
    else => none
  }
}

// A sum of signals in brackets gets its own summing circle, so that it keeps its signs.
fn Builder.add_bracketed_sum(edit self, sum: Formula) -> Text {
  proved require @is_sound()
  claim if succeeds { @grew_from(old self) and not @signals.has(result) }
  claim if succeeds {
    @equations.get(result) is some(terms)
      and terms_match(terms, written_terms(sum), @equations, @signals)
  }

  var number = 1
  while @names.has("Σ{number}") { number += 1 }
  signal = "Σ{number}"
  @names.add(signal)
  terms = @terms_of(sum)
  spec before = @equations
  @equations[signal] = terms
  proof terms_still_match(@equations[signal], written_terms(sum), before, @equations, @signals)
  signal
}
