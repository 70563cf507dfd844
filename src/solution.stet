// Solves a reduced diagram, and checks the answer against every stage that led to it.
import graph
import ./diagram { Diagram, Term }
import ./fraction { Fraction }

// Each signal, as a multiple of the input.
pub type Solution = Map<Text, Fraction>

// Returns the one solution of the last stage, which has no loops, along with the signals that were
// eliminated on the way. Returns none unless it satisfies every equation of every stage exactly.
pub fn verified(stages: [Diagram]) -> Solution? {
  var solution = Solution()
  for at, stage in reverse stages {
    solution[stage.inputs[0]] = fraction.one()
    for signal in try unsolved_in_order(stage, solution) {
      solution[signal] = total(stage.equations[signal], solution)
    }

    for signal, terms in stage.equations {
      was_checked = stages.get(at + 1) is some(later) and later.equations.get(signal) == terms
      if not was_checked and total(terms, solution) != solution[signal] { return none }
    }
  }

  solution
}

// Reports whether it satisfies every equation exactly.
pub fn satisfies(solution: Solution, diagram: Diagram) -> Bool {
  diagram.equations.all((signal, terms) => total(terms, solution) == solution[signal])
}

// Puts each signal after those that it reads. Returns none if they form a loop.
fn unsolved_in_order(stage: Diagram, solution: Solution) -> List<Text>? {
  unsolved = stage.equations.keys().filter(it => not solution.has(it))
  edges = unsolved.flat_map(signal => {
    stage.equations[signal]
      .filter(it => not solution.has(it.from))
      .map(it => (copy signal, copy it.from))
  })

  :sorted(order) = graph.dependency_order(unsolved, edges) else return none
  order
}

fn total(terms: [Term], solution: Solution) -> Fraction {
  var sum = fraction.zero()
  for term in terms {
    sum = sum.plus(term.signed_gain().times(solution[term.from]))
  }

  sum
}
