// Takes a system one input at a time, by superposition.
import graph
import ./build { System }
import ./diagram { Block, Diagram, Term }
import ./formula { Formula }
import ./fraction
import ./meaning { Values }
import ./rational
import ./reduce { Step }
import ./solution { Solution }

part proofs/responses

// What one input does while the others are zero. `ratios` has every signal of the whole system.
pub data Response { start: Diagram, steps: List<Step>, ratios: Solution }

// Reports whether every name is zero, but for a part's input and the signals that have terms there.
spec fn has_zeros_of(start: Diagram, values: Values) -> Bool {
  every name: Text {
    start.inputs.has(name)
      or (start.equations.get(name) is some(terms) and not terms.is_empty())
      or values.of(name) == rational.zero()
  }
}

// Reports whether a part has the same solutions as the whole system, when all that it leaves out is
// zero.
pub spec fn is_part_of(start: Diagram, whole: Diagram) -> Bool {
  every p: [Int] {
    every values: Values {
      if has_zeros_of(start, values) {
        meaning.solves(values, start, p) == meaning.solves(values, whole, p)
      }
    }
  }
}

// Reports whether `start` is the system with just this input, and each step is true to `start`.
pub spec fn is_response(response: Response, input: Str, whole: Diagram) -> Bool {
  start = response.start
  start.inputs == [input]
    and start.output == whole.output
    and start.kept == whole.kept
    and (if whole.inputs.size == 1 { identical(start, whole) } else { is_part_of(start, whole) })
    and (every step in response.steps { step.diagram.has_same_marks(start) })
    and every p: [Int] {
      if reduce.is_regular(start, response.steps, p) {
        reduce.are_equivalent(start, response.steps, p)
      }
    }
}

// Returns a response for each input, in order.
pub fn of(system: System) -> List<Response> {
  claim if succeeds {
    result.size == system.diagram.inputs.size and every at, response in result {
      is_response(response, system.diagram.inputs[at], system.diagram)
    }
  }

  claim if succeeds { solution.verified returned some(_) }

  var all = List<Response>(), made = 0
  for done, input in system.diagram.inputs {
    invariant all.size == done
    invariant every at, earlier in all {
      is_response(earlier, system.diagram.inputs[at], system.diagram)
    }

    response = response_to(input, system, made)
    made += response.steps.sum(it => it.definitions.size)
    all.push(response)
  }

  all
}

fn response_to(input: Str, system: System, made: Int) -> Response {
  proved require system.diagram.inputs.has(input)
  claim if succeeds { is_response(result, input, system.diagram) }

  // No response is given without the check of its answer.
  claim if succeeds { solution.verified returned some(_) }

  whole = system.diagram
  start = if whole.inputs.size == 1 { copy whole } else { alone(whole, input) }
  steps = reduce.steps(System { ..system, diagram: start }, made)
  var ratios = solution.verified([start] + steps.map(it => it.diagram))
    else panic("a step changed what the equations mean")

  if whole.inputs.size > 1 {
    for signal in whole.inputs + whole.equations.keys() {
      if not ratios.has(signal) { ratios[signal] = fraction.zero() }
    }

    if not solution.satisfies(ratios, whole) { panic("a part left out something that isn't zero") }
  }

  Response { start, steps, ratios }
}

// Returns what remains when every other input is zero. A signal that `input` doesn't reach is zero
// too, so it goes, unless it's kept. Then it stays, with no terms.
pub fn alone(whole: Diagram, input: Str) -> Diagram {
  require whole.inputs.has(input)
  claim result.inputs == [input] and result.output == whole.output and result.kept == whole.kept
  claim is_part_of(result, whole)

  all_uses = whole.all_uses()
  reached = graph.reachable([Text(input)], signal => all_uses[signal].map(it => it.reader))
  prove is_closed(reached, whole)

  var equations = Map<Text, List<Term>>()
  for signal, terms in whole.equations {
    invariant every name, _ in equations { whole.equations.has(name) and not _rest.has(name) }
    invariant every name, done in whole.equations {
      _rest.has(name) or is_cut(name, done, equations, reached)
    }

    if reached.has(signal) or whole.is_protected(signal) {
      left = terms.filter(it => reached.has(it.from))
      prove are_reached_terms(left, terms, reached)
      equations[signal] = left
    }
  }

  start = Diagram.new([input], whole.output, whole.kept, equations)
  prove is_cut_to(start, whole, reached)
  prove every p: [Int] {
    every values: Values {
      if has_zeros_of(start, values) {
        meaning.solves(values, start, p) == meaning.solves(values, whole, p)
      }
    }
  } by {
    cut_keeps_solutions(start, whole, reached, p, values)
  }

  start
}

// Returns a diagram that adds up a signal from its responses, with one block from each input. A
// block is named by its ratio, as in y/d.
pub fn total(signal: Str, whole: Diagram, all: [Response]) -> Diagram {
  terms = all.map(response => {
    from = response.start.inputs[0]
    label: Formula = :quotient(:name(signal), :name(from))
    block = Block { id: 0, label, gain: response.ratios[signal], is_derived: true }
    Term { sign: :plus, block: Frozen.of(block), from }
  })

  var equations = Map<Text, List<Term>>()
  equations[signal] = terms
  Diagram.new(whole.inputs, signal, whole.kept.filter(it => it == signal), equations)
}
