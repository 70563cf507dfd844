// Takes a system one input at a time, by superposition.
import graph
import ./build { System }
import ./diagram { Block, Diagram, Term }
import ./formula { Formula }
import ./fraction
import ./meaning { Values }
import ./rational { Rational }
import ./reduce { Step }
import ./solution { Solution }

part proofs/responses

// What one input does while the others are zero. `ratios` has every signal of the whole system.
pub data Response { start: Diagram, steps: List<Step>, ratios: Solution }

// Reports whether every name is zero, but for a part's input and the signals that have terms there.
spec fn has_zeros_of(start: Diagram, values: Values) -> Bool {
  every name: Text {
    start.inputs.has(name)
      or (start.equations.get(name) is some(terms) and not terms.is_empty())
      or values.of(name) == rational.zero()
  }
}

// Reports whether a part has the same solutions as the whole system, when all that it leaves out is
// zero.
spec fn is_part_of(start: Diagram, whole: Diagram) -> Bool {
  every p: [Int] {
    every values: Values {
      if has_zeros_of(start, values) {
        meaning.solves(values, start, p) == meaning.solves(values, whole, p)
      }
    }
  }
}

// Reports whether no response of any signal divides by zero.
pub spec fn are_defined(all: [Response], point: [Int]) -> Bool {
  every response in all { solution.is_defined(response.ratios, point) }
}

pub spec fn are_responses(all: [Response], whole: Diagram) -> Bool {
  all.size == whole.inputs.size
    and every at, response in all { is_response(response, whole.inputs[at], whole) }
}

// Reports whether `start` is the system with just this input, and each step is true to `start`.
// With several inputs, its ratios also have to solve the whole system.
pub spec fn is_response(response: Response, input: Str, whole: Diagram) -> Bool {
  start = response.start
  start.inputs == [input]
    and start.output == whole.output
    and start.kept == whole.kept
    and (if whole.inputs.size == 1 {
      identical(start, whole)
    } else {
      is_part_of(start, whole) and is_answer(response.ratios, input, whole)
    })
    and (every step in response.steps { step.diagram.has_same_marks(start) })
    and every p: [Int] {
      if reduce.is_regular(start, response.steps, p) {
        reduce.are_equivalent(start, response.steps, p)
      }
    }
}

// Returns a response for each input, in order.
pub fn of(system: System) -> List<Response> {
  claim if succeeds { are_responses(result, system.diagram) }
  claim if succeeds { solution.verified returned some(_) }

  var all = List<Response>(), made = 0
  for done, input in system.diagram.inputs {
    invariant all.size == done

    response = response_to(input, system, made)
    made += response.steps.sum(it => it.definitions.size)
    all.push(response)
  }

  all
}

fn response_to(input: Str, system: System, made: Int) -> Response {
  proved require system.diagram.inputs.has(input)
  claim if succeeds { is_response(result, input, system.diagram) }

  // No response is given without the check of its answer.
  claim if succeeds { solution.verified returned some(_) }

  whole = system.diagram
  start = if whole.inputs.size == 1 { copy whole } else { alone(whole, input) }
  steps = reduce.steps(System { ..system, diagram: start }, made)
  var ratios = solution.verified([start] + steps.map(it => it.diagram))
    else panic("a step changed what the equations mean")

  if whole.inputs.size > 1 {
    ratios = with_zeros(ratios, input, whole)
    if not solution.satisfies(ratios, whole) { panic("a part left out something that isn't zero") }
  }

  Response { start, steps, ratios }
}

// Extends a part's solution to the whole system. What the part left out is zero.
fn with_zeros(solved: Solution, input: Str, whole: Diagram) -> Solution {
  claim has_unit_input(result, input, whole)

  var ratios = Solution()
  for signal, _ in whole.equations { ratios[signal] = solved.get(signal) else fraction.zero() }
  for name in whole.inputs {
    ratios[name] = if name == input { fraction.one() } else { fraction.zero() }
  }

  ratios
}

// Returns what remains when every other input is zero. A signal that `input` doesn't reach is zero
// too, so it goes, unless it's kept. Then it stays, with no terms.
pub fn alone(whole: Diagram, input: Str) -> Diagram {
  require whole.inputs.has(input)
  claim result.inputs == [input] and result.output == whole.output and result.kept == whole.kept
  claim is_part_of(result, whole)

  all_uses = whole.all_uses()
  reached = graph.reachable([Text(input)], signal => all_uses[signal].map(it => it.reader))
  prove is_closed(reached, whole)

  var equations = Map<Text, List<Term>>()
  for signal, terms in whole.equations {
    invariant every name, _ in equations { whole.equations.has(name) and not _rest.has(name) }
    invariant every name, done in whole.equations {
      _rest.has(name) or is_cut(name, done, equations, reached)
    }

    if reached.has(signal) or whole.is_protected(signal) {
      left = terms.filter(it => reached.has(it.from))
      prove are_reached_terms(left, terms, reached)
      equations[signal] = left
    }
  }

  start = Diagram.new([input], whole.output, whole.kept, equations)
  prove is_cut_to(start, whole, reached)
  prove every p: [Int] {
    every values: Values {
      if has_zeros_of(start, values) {
        meaning.solves(values, start, p) == meaning.solves(values, whole, p)
      }
    }
  } by {
    cut_keeps_solutions(start, whole, reached, p, values)
  }

  start
}

// Reports whether it has a term from each input, and they add up to what the whole system gives.
pub spec fn is_total(sum: Diagram, whole: Diagram, all: [Response]) -> Bool {
  opaque
  sum.equations[sum.output].map(it => it.from) == whole.inputs and every p: [Int] {
    if whole.inputs.size > 1 and meaning.is_defined(whole, p) and are_defined(all, p) {
      meaning.adds_up(sum, whole, p)
    }
  }
}

// Returns a diagram that adds up a signal from its responses, with one block from each input. A
// block is named by its ratio, as in y/d.
pub fn total(signal: Str, whole: Diagram, all: [Response]) -> Diagram {
  proved require are_responses(all, whole),
    meaning.are_distinct(whole.inputs),
    whole.equations.has(signal)
  claim result.output == signal and is_total(result, whole, all)

  terms = all.map(response => {
    from = response.start.inputs[0]
    label: Formula = :quotient(:name(signal), :name(from))
    block = Block { origin: :total, label, gain: response.ratios[signal] }
    Term { sign: :plus, block: Frozen.of(block), from }
  })

  var equations = Map<Text, List<Term>>()
  equations[signal] = terms
  sum = Diagram.new(whole.inputs, signal, whole.kept.filter(it => it == signal), equations)
  proof is_a_total(sum, whole, all)
  sum
}
