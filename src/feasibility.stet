// Refuses values that the equations can't have. The Result doesn't show them, since what they make
// zero may have canceled from it.
import graph
import ./build { System }
import ./diagram { Block, Diagram, Term }
import ./reduce
import ./screening
import ./source { Given, Mistake }
import ./substitution { Replacements, replaced, values_in }
import ./symbols { Symbols }

// Fails if the values make a written coefficient divide by zero, or leave the equations with no
// single solution. Most files are cleared by screening, and only exact arithmetic refuses one.
pub fn check(system: System, all: [Given]) {
  // A value for s asks for the gain at one frequency, and isn't part of the system.
  given = all.filter(it => it.name != symbols.laplace)
  values = substitution.replacements_of(given)
  whole = system.diagram
  var edges = List<(Text, Text)>()
  for signal, terms in whole.equations {
    for term in terms {
      check_coefficient(term, values, given)
      if whole.equations.has(term.from) { edges.push((signal, term.from)) }
    }
  }

  // There's one solution just if there is for each group of signals that all lead to each other.
  for members in graph.strongly_connected_components(whole.equations.keys(), edges) {
    group = Set.of(members)
    if screening.is_surely_solvable(group, whole, values) or is_solvable(group, system, values) {
      continue
    }

    names = inner_terms(group, whole).flat_map(it => it.label().names())
    message = "the equations have no single solution with {values_in(names, given)}"
    fail Mistake { line: none, message }
  }
}

fn check_coefficient(term: Term, values: Replacements, given: [Given]) {
  written = term.label()
  filled = replaced(written, values)
  if screening.is_surely_defined(filled) { return }
  if Symbols.new(filled.names()).value_of(filled) is none {
    message = "`{written.plain()}` divides by zero with {values_in(written.names(), given)}"
    fail Mistake { line: none, message }
  }
}

// Returns the terms that lead from one of the group to another.
fn inner_terms(group: Set<Text>, whole: Diagram) -> List<Term> {
  group.keys().flat_map(signal => whole.equations[signal].filter(it => group.has(it.from)))
}

// Reduces the group by itself, with the values in its blocks, and an input for whatever feeds it.
fn is_solvable(group: Set<Text>, system: System, values: Replacements) -> Bool {
  whole = system.diagram
  input = whole.inputs[0]
  symbols =
    Symbols.new(inner_terms(group, whole).flat_map(it => replaced(it.label(), values).names()))
  equations = Map.of(group.keys(), signal => {
    terms = whole.equations[signal].filter(it => group.has(it.from))
    feed = Term { sign: :plus, block: none, from: input }
    (copy signal, terms.map(it => with_values(it, symbols, values)) + [feed])
  })

  diagram = Diagram.new([input], group.keys()[0], [], equations)
  _ = reduce.steps(System { ..system, diagram, symbols }) catch _ { return false }
  true
}

fn with_values(term: Term, symbols: Symbols, values: Replacements) -> Term {
  block = term.block else return term
  label = replaced(block.label, values)
  gain = symbols.value_of(label) else panic("the coefficients were checked first")
  Term { ..term, block: Frozen.of(Block { origin: block.origin, label, gain }) }
}
