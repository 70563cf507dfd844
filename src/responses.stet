// Takes a system one input at a time, by superposition.
import graph
import ./diagram { Diagram, Term }

// Returns what remains when every other input is zero. A signal that `input` doesn't reach is zero
// too, so it goes, unless it's kept. Then it stays, with no terms.
pub fn alone(whole: Diagram, input: Str) -> Diagram {
  require whole.inputs.has(input)

  all_uses = whole.all_uses()
  reached = graph.reachable([Text(input)], signal => all_uses[signal].map(it => it.reader))
  var equations = Map<Text, List<Term>>()
  for signal, terms in whole.equations {
    if reached.has(signal) or whole.is_protected(signal) {
      equations[signal] = terms.filter(it => reached.has(it.from))
    }
  }

  Diagram.new([input], whole.output, whole.kept, equations)
}
