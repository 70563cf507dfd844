// Turns the instructor's equations into a diagram, or says why they aren't one.
import graph
import ./diagram { Block, Diagram, Term }
import ./formula { Formula, Sign }
import ./source { Mistake, Source }
import ./symbols { Symbols }

pub data System {
  diagram: Diagram,
  symbols: Symbols,
  names: Set<Text>,  // every name in use, whether it's a signal or a symbol
}

type Builder {
  signals: Set<Text>,
  symbols: Symbols,
  names: Set<Text>,
  equations: Map<Text, List<Term>> = Map(),
  block_count: Int = 0,
  line: Int = 0,
}

// A signal times a coefficient.
data Scaled { sign: Sign, coefficient: Formula, signal: Text }

// Reports whether a diagram has the input and the output that the file names, and an equation for
// every signal on a `keep:` line. The input needs no keeping, since it has no equation.
pub spec fn has_marks_of(diagram: Diagram, source: Source) -> Bool {
  (if source.input is some(input) { diagram.input == input.text } else { true })
    and diagram.output == (source.output?.text else "output")
    and every mention in source.kept {
      mention.text == diagram.input
        or (diagram.kept.has(mention.text) and diagram.equations.has(mention.text))
    }
}

pub fn system(source: Source) -> System {
  claim if succeeds { has_marks_of(result.diagram, source) }

  defined = defined_signals(source)
  input = find_input(source, defined)
  output = find_output(source, defined)
  kept = find_kept(source, defined, input)
  signals = defined.union(Set.of([input]))
  mentioned = source.equations.flat_map(it => it.formula.names())
  symbols = Symbols.new(mentioned.filter(name => not signals.has(name)))
  var builder = Builder { signals, symbols, names: signals.union(Set.of(mentioned)) }
  for equation in source.equations {
    builder.line = equation.line
    builder.add_equation(equation.signal, equation.formula)
  }

  diagram = Diagram.new(input, output, kept, builder.equations)
  prove has_marks_of(diagram, source)
  check_connected(diagram, source)
  System { diagram, symbols, names: builder.names }
}

fn defined_signals(source: Source) -> Set<Text> {
  if source.equations.is_empty() {
    fail Mistake { line: none, message: "there are no equations" }
  }

  var defined = Set<Text>()
  for equation in source.equations {
    if defined.has(equation.signal) {
      fail Mistake { line: equation.line, message: "{equation.signal} already has an equation" }
    }

    defined.add(equation.signal)
  }

  defined
}

fn find_input(source: Source, defined: Set<Text>) -> Text {
  claim if succeeds and source.input is some(input) { result == input.text }

  if source.input is some(input) {
    if not defined.has(input.text) { return input.text }
    fail Mistake {
      line: input.line,
      message: "{input.text} can't be the input, since it has an equation",
    }
  }

  for equation in source.equations {
    if lone_name(equation.formula, defined) is some(name) { return name }
  }

  fail Mistake { line: none, message: "name the input, with a line such as `input: r`" }
}

// Finds a name that has no equation, and is added to a signal or is a whole right side.
fn lone_name(side: Formula, defined: Set<Text>) -> Text? {
  parts: List<Formula> = match side {
    :name(name) => return if defined.has(name) { none } else { name }
    :sum(addends) => addends.map(it => it.formula)
    :product(factors) => factors.filter(it => it.names().any(name => defined.has(name)))
    :quotient(top, _) if top.names().any(name => defined.has(name)) => [top]
    else => []
  }

  for part in parts {
    if lone_name(part, defined) is some(name) { return name }
  }

  none
}

fn find_output(source: Source, defined: Set<Text>) -> Text {
  claim if succeeds { result == (source.output?.text else "output") }

  if source.output is some(output) {
    if defined.has(output.text) { return output.text }
    fail Mistake { line: output.line, message: "the output, {output.text}, has no equation" }
  }

  if defined.has("output") { return "output" }
  fail Mistake { line: none, message: "name the output, with a line such as `output: y`" }
}

fn find_kept(source: Source, defined: Set<Text>, input: Str) -> List<Text> {
  claim if succeeds {
    every mention in source.kept { mention.text == input or result.has(mention.text) }
  }

  var kept = List<Text>()
  for mention in source.kept {
    if mention.text == input { continue }
    if not defined.has(mention.text) {
      fail Mistake {
        line: mention.line,
        message: "{mention.text} can't be kept, since it isn't a signal",
      }
    }

    kept.push_unique(mention.text)
  }

  kept
}

fn check_connected(diagram: Diagram, source: Source) {
  all_uses = diagram.all_uses()
  reached = graph.reachable([diagram.input], signal => all_uses[signal].map(it => it.reader))
  if source.equations.first_where(it => not reached.has(it.signal)) is some(equation) {
    message = "no path leads from the input, {diagram.input}, to {equation.signal}"
    fail Mistake { line: equation.line, message }
  }
}

fn Builder.mistake(self, message: Str) -> Mistake { Mistake { line: @line, message } }

fn Builder.has_signal(self, part: Formula) -> Bool { part.names().any(name => @signals.has(name)) }

fn Builder.add_equation(edit self, signal: Str, side: Formula) {
  addends: List<formula.Addend> = if side is :sum(parts) {
    parts
  } else {
    [formula.Addend { sign: :plus, formula: side }]
  }

  var terms = List<Term>()
  for addend in addends {
    scaled = @split(addend.formula)
    block = @block(scaled.coefficient)
    terms.push(Term { sign: addend.sign.times(scaled.sign), block, from: scaled.signal })
  }

  @equations[signal] = terms
}

fn Builder.block(edit self, label: Formula) -> Frozen<Block>? {
  if label == formula.one() { return none }
  gain = @symbols.value_of(label) else fail @mistake("`{label.plain()}` divides by zero")
  @block_count += 1
  Frozen.of(Block { id: @block_count, label, gain, is_derived: false })
}

fn Builder.split(edit self, part: Formula) -> Scaled {
  if not @has_signal(part) {
    fail @mistake(
      "`{part.plain()}` has no signal in it: only the input and the names with equations are signals"
    )
  }

  match part {
    :name(signal) => Scaled { sign: :plus, coefficient: formula.one(), signal }
    :sum([only]) => {
      inner = @split(only.formula)
      Scaled { ..inner, sign: only.sign.times(inner.sign) }
    }
    :sum(_) => Scaled { sign: :plus, coefficient: formula.one(), signal: @add_bracketed_sum(part) }
    :product(factors) if factors.count(it => @has_signal(it)) == 1 => {
      at = factors.find_where(it => @has_signal(it)) else panic("one factor has a signal")
      inner = @split(factors[at])
      var others = copy factors
      others[at] = inner.coefficient
      Scaled { ..inner, coefficient: formula.product(others) }
    }
    :quotient(top, bottom) if not @has_signal(bottom) => {
      inner = @split(top)
      Scaled { ..inner, coefficient: formula.quotient(inner.coefficient, bottom) }
    }
    else => fail @mistake(
      "`{part.plain()}` isn't linear: a signal can only be multiplied by a coefficient"
    )
  }
}

// A sum of signals in brackets gets its own summing circle, so that it keeps its signs.
fn Builder.add_bracketed_sum(edit self, sum: Formula) -> Text {
  var number = 1
  while @names.has("Σ{number}") { number += 1 }
  signal = "Σ{number}"
  @names.add(signal)
  @add_equation(signal, sum)
  signal
}
