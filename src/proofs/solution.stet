// Why a total stays the same when its terms are reordered, and a factor is taken outside it.
part of solution

proof fn zeros_add_up(terms: [Term], solution: Solution) {
  require every term in terms { solution.get(term.from) is some(ratio) and ratio.is_zero() }
  claim every p: [Int] {
    if is_defined(solution, p) { total_at(terms, solution, p) == rational.zero() }
  } by {
    if terms.last() is some(last) {
      zeros_add_up(terms[..terms.size - 1], solution)
      fraction.zero_is_zero(solution[last.from], p)
      rational.zero_and_one(meaning.signed_gain(last, p))
    }
  }

  decreases terms.size
}

proof fn shares_add_up(
  terms: [Term],
  shares: Solution,
  solution: Solution,
  unit: Rational,
  p: [Int],
) {
  require unit != rational.zero()
  require every term in terms {
    ratio_at(shares, term.from, p) == ratio_at(solution, term.from, p).over(unit)
  }

  claim total_at(terms, shares, p).times(unit) == total_at(terms, solution, p)
  decreases terms.size

  if terms.last() is some(last) {
    (earlier, gain) = (terms[..terms.size - 1], meaning.signed_gain(last, p))
    (share, ratio) = (ratio_at(shares, last.from, p), ratio_at(solution, last.from, p))
    shares_add_up(earlier, shares, solution, unit, p)
    rational.sum_distributes(total_at(earlier, shares, p), gain.times(share), unit)
    rational.multiplication_associates(gain, share, unit)
    rational.factor_moves(share, ratio, unit)
    rational.multiplication_commutes(ratio, unit.inverse())
  }
}

proof fn order_is_ignored(a: [Term], b: [Term], solution: Solution, p: [Int]) {
  require is_permutation(a, b)
  claim total_at(a, solution, p) == total_at(b, solution, p)
  decreases a.size

  if a.last() is some(last) {
    at = position_of(last, b)
    others = b[..at] + b[at + 1..]  // a permutation of the rest of a

    order_is_ignored(a[..a.size - 1], others, solution, p)
    term_moves_last(b, at, solution, p)
  }
}

spec fn position_of(term: Term, terms: [Term]) -> Int {
  claim if terms.count_of(term) > 0 { 0 <= result < terms.size and identical(terms[result], term) }
  decreases terms.size

  last = terms.last() else return 0
  if identical(last, term) { terms.size - 1 } else { position_of(term, terms[..terms.size - 1]) }
}

proof fn term_moves_last(terms: [Term], at: Int, solution: Solution, p: [Int]) {
  require 0 <= at < terms.size
  claim total_at(terms, solution, p)
    == total_at(terms[..at] + terms[at + 1..], solution, p).plus(flow_at(terms[at], solution, p))
  decreases terms.size

  earlier = terms[..terms.size - 1]
  if at < earlier.size {
    others = earlier[..at] + earlier[at + 1..]
    term_moves_last(earlier, at, solution, p)
    rational.addends_swap(
      total_at(others, solution, p),
      flow_at(terms[at], solution, p),
      flow_at(terms[earlier.size], solution, p),
    )
  }
}

spec fn flow_at(term: Term, solution: Solution, p: [Int]) -> Rational {
  meaning.signed_gain(term, p).times(ratio_at(solution, term.from, p))
}
