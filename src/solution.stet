// Solves a reduced diagram, and checks the answer against every stage that led to it.
import graph
import ./diagram { Diagram, Term }
import ./fraction { Fraction }
import ./meaning
import ./rational { Rational }

part proofs/solution

// Each signal, as a multiple of the input.
pub type Solution = Map<Text, Fraction>

// A block with more monomials than this below its bar is large. This only affects the speed.
const most_in_small_block = 16

// Reports whether no signal's ratio divides by zero.
pub spec fn is_defined(solution: Solution, point: [Int]) -> Bool {
  every _, ratio in solution { ratio.is_defined(point) }
}

pub spec fn ratio_at(solution: Solution, signal: Str, point: [Int]) -> Rational {
  if solution.get(signal) is some(ratio) { ratio.at(point) } else { rational.zero() }
}

// What the terms add up to, as a multiple of the input.
pub spec fn total_at(terms: [Term], solution: Solution, point: [Int]) -> Rational {
  last = terms.last() else return rational.zero()
  total_at(terms[..terms.size - 1], solution, point)
    .plus(meaning.signed_gain(last, point).times(ratio_at(solution, last.from, point)))
}

pub spec fn solves(solution: Solution, diagram: Diagram) -> Bool {
  every signal, terms in diagram.equations { solves_equation(solution, signal, terms) }
}

pub spec fn solves_equation(solution: Solution, signal: Str, terms: [Term]) -> Bool {
  (every term in terms { solution.has(term.from) }) and every p: [Int] {
    if meaning.have_gains(terms, p) and is_defined(solution, p) {
      ratio_at(solution, signal, p) == total_at(terms, solution, p)
    }
  }
}

// Reports whether `sum` is what the terms add up to, wherever dividing by their signals is safe.
spec fn is_total_where_divisible(sum: Fraction, terms: [Term], solution: Solution) -> Bool {
  every p: [Int] {
    if meaning.have_gains(terms, p)
        and is_defined(solution, p)
        and are_divisors(terms, solution, p) {
      sum.equals_at(p, total_at(terms, solution, p))
    }
  }
}

// Reports whether each signal that the terms read is only zero at `point` if it's zero everywhere.
spec fn are_divisors(terms: [Term], solution: Solution, point: [Int]) -> Bool {
  every term in terms {
    if solution.get(term.from) is some(ratio) and not ratio.is_zero() {
      ratio.at(point) != rational.zero()
    }
  }
}

// Returns the one solution of the last stage, which has no loops, along with the signals that were
// eliminated on the way. Returns none unless it satisfies every equation of every stage exactly.
pub fn verified(stages: [Diagram]) -> Solution? {
  var solution = Solution()
  for at, stage in reverse stages {
    solution[stage.inputs[0]] = fraction.one()
    for signal in try unsolved_in_order(stage, solution) {
      solution[signal] = quick_total(stage.equations[signal], solution)
    }

    for signal, terms in stage.equations {
      was_checked = stages.get(at + 1) is some(later) and later.equations.get(signal) == terms
      if not was_checked and quick_total(terms, solution) != solution[signal] { return none }
    }
  }

  solution
}

// Reports whether it satisfies every equation exactly.
pub fn satisfies(solution: Solution, diagram: Diagram) -> Bool {
  claim if result { solves(solution, diagram) }

  for signal, terms in diagram.equations {
    if total(terms, solution) != solution[signal] { return false }
  }

  true
}

// Puts each signal after those that it reads. Returns none if they form a loop.
fn unsolved_in_order(stage: Diagram, solution: Solution) -> List<Text>? {
  unsolved = stage.equations.keys().filter(it => not solution.has(it))
  edges = unsolved.flat_map(signal => {
    stage.equations[signal]
      .filter(it => not solution.has(it.from))
      .map(it => (copy signal, copy it.from))
  })

  :sorted(order) = graph.dependency_order(unsolved, edges) else return none
  order
}

// Adds up the terms in whichever of the two ways below is quicker.
fn quick_total(terms: [Term], solution: Solution) -> Fraction {
  claim is_total_where_divisible(result, terms, solution)

  if terms.size > 1 and terms.any(it => size_below(it.gain()) > most_in_small_block) {
    total_by_shares(terms, solution)
  } else {
    total(terms, solution)
  }
}

fn total(terms: [Term], solution: Solution) -> Fraction {
  claim every term in terms { solution.has(term.from) }
  claim every p: [Int] {
    if meaning.have_gains(terms, p) and is_defined(solution, p) {
      result.equals_at(p, total_at(terms, solution, p))
    }
  }

  var sum = fraction.zero()
  for done, term in terms {
    invariant every p: [Int] {
      if meaning.have_gains(terms, p) and is_defined(solution, p) {
        sum.equals_at(p, total_at(terms[..done], solution, p))
      }
    }

    sum = sum.plus(term.signed_gain().times(solution[term.from]))
  }

  sum
}

// The same as `total`, which would multiply each block's denominator by its signal's, only to
// cancel it again. Signals mostly share theirs, so this takes one of them outside the sum. It
// starts with the largest blocks, whose denominators tend to cancel once they're added.
fn total_by_shares(terms: [Term], solution: Solution) -> Fraction {
  claim is_total_where_divisible(result, terms, solution)

  ratios = terms.map(it => solution[it.from]).filter(it => not it.is_zero())
  unit = ratios.max_by(it => (size_below(it), -it.numerator.monomials.size)) else {
    proof zeros_add_up(terms, solution)
    return fraction.zero()
  }

  shares = shares_of(unit, terms, solution)
  largest_first = terms.sorted_by(it => -size_below(it.gain()))
  sum = total(largest_first, shares).times(unit)
  prove every p: [Int] {
    if meaning.have_gains(terms, p)
        and is_defined(solution, p)
        and are_divisors(terms, solution, p) {
      sum.equals_at(p, total_at(terms, solution, p))
    }
  } by {
    prove unit.is_defined(p) and unit.at(p) != rational.zero()
    order_is_ignored(largest_first, terms, shares, p)
    shares_add_up(terms, shares, solution, unit.at(p), p)
  }

  sum
}

// Divides each signal that the terms read by `unit`.
fn shares_of(unit: Fraction, terms: [Term], solution: Solution) -> Solution {
  claim every term in terms { result.has(term.from) }
  claim every p: [Int] {
    if is_defined(solution, p) and unit.is_defined(p) and unit.at(p) != rational.zero() {
      every signal, share in result {
        share.equals_at(p, ratio_at(solution, signal, p).over(unit.at(p)))
      }
    }
  }

  var shares = Solution()
  for term in terms {
    shares[term.from] = solution[term.from].divided_by(unit) else panic("the unit isn't zero")
  }

  shares
}

fn size_below(ratio: Fraction) -> Int { ratio.denominator.monomials.size }
