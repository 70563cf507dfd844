// Takes a system one input at a time, by superposition.
import graph
import ./build { System }
import ./diagram { Block, Diagram, Term }
import ./formula { Formula }
import ./fraction
import ./reduce { Step }
import ./solution { Solution }

// What one input does while the others are zero. `ratios` has every signal of the whole system.
pub data Response { start: Diagram, steps: List<Step>, ratios: Solution }

// Reports whether `start` is the system with just this input, and each step is true to `start`.
pub spec fn is_response(response: Response, input: Str, whole: Diagram) -> Bool {
  start = response.start
  start.inputs == [input]
    and start.output == whole.output
    and start.kept == whole.kept
    and (whole.inputs.size > 1 or identical(start, whole))
    and (every step in response.steps { step.diagram.has_same_marks(start) })
    and every p: [Int] {
      if reduce.is_regular(start, response.steps, p) {
        reduce.are_equivalent(start, response.steps, p)
      }
    }
}

// Returns a response for each input, in order.
pub fn of(system: System) -> List<Response> {
  claim if succeeds {
    result.size == system.diagram.inputs.size and every at, response in result {
      is_response(response, system.diagram.inputs[at], system.diagram)
    }
  }

  claim if succeeds { solution.verified returned some(_) }

  var all = List<Response>(), made = 0
  for done, input in system.diagram.inputs {
    invariant all.size == done
    invariant every at, earlier in all {
      is_response(earlier, system.diagram.inputs[at], system.diagram)
    }

    response = response_to(input, system, made)
    made += response.steps.sum(it => it.definitions.size)
    all.push(response)
  }

  all
}

fn response_to(input: Str, system: System, made: Int) -> Response {
  proved require system.diagram.inputs.has(input)
  claim if succeeds { is_response(result, input, system.diagram) }

  // No response is given without the check of its answer.
  claim if succeeds { solution.verified returned some(_) }

  whole = system.diagram
  start = if whole.inputs.size == 1 { copy whole } else { alone(whole, input) }
  steps = reduce.steps(System { ..system, diagram: start }, made)
  var ratios = solution.verified([start] + steps.map(it => it.diagram))
    else panic("a step changed what the equations mean")

  if whole.inputs.size > 1 {
    for signal in whole.inputs + whole.equations.keys() {
      if not ratios.has(signal) { ratios[signal] = fraction.zero() }
    }

    if not solution.satisfies(ratios, whole) { panic("a part left out something that isn't zero") }
  }

  Response { start, steps, ratios }
}

// Returns what remains when every other input is zero. A signal that `input` doesn't reach is zero
// too, so it goes, unless it's kept. Then it stays, with no terms.
pub fn alone(whole: Diagram, input: Str) -> Diagram {
  require whole.inputs.has(input)
  claim result.inputs == [input] and result.output == whole.output and result.kept == whole.kept

  all_uses = whole.all_uses()
  reached = graph.reachable([Text(input)], signal => all_uses[signal].map(it => it.reader))
  var equations = Map<Text, List<Term>>()
  for signal, terms in whole.equations {
    if reached.has(signal) or whole.is_protected(signal) {
      equations[signal] = terms.filter(it => reached.has(it.from))
    }
  }

  Diagram.new([input], whole.output, whole.kept, equations)
}

// Returns a diagram that adds up a signal from its responses, with one block from each input. A
// block is named by its ratio, as in y/d.
pub fn total(signal: Str, whole: Diagram, all: [Response]) -> Diagram {
  terms = all.map(response => {
    from = response.start.inputs[0]
    label: Formula = :quotient(:name(signal), :name(from))
    block = Block { id: 0, label, gain: response.ratios[signal], is_derived: true }
    Term { sign: :plus, block: Frozen.of(block), from }
  })

  var equations = Map<Text, List<Term>>()
  equations[signal] = terms
  Diagram.new(whole.inputs, signal, whole.kept.filter(it => it == signal), equations)
}
