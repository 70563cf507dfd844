// Lemmas about signs, sums of terms and equivalent diagrams.
part of meaning

pub proof fn signs_multiply(a: Sign, b: Sign) {
  claim unit(a.times(b)) == unit(a).times(unit(b))

  rational.product_of_ratios(if a is :plus { 1 } else { -1 }, 1, if b is :plus { 1 } else { -1 }, 1)
}

pub proof fn total_of_one(term: Term, point: [Int], values: Values) {
  claim total([term], point, values) == flow(term, point, values)

  rational.zero_and_one(flow(term, point, values))
}

pub proof fn total_of_join(a: [Term], b: [Term], point: [Int], values: Values) {
  claim total(a + b, point, values) == total(a, point, values).plus(total(b, point, values))
  decreases b.size

  if b.last() is some(last) {
    rest = b[..b.size - 1]
    total_of_join(a, rest, point, values)
    rational.addition_associates(
      total(a, point, values),
      total(rest, point, values),
      flow(last, point, values),
    )
  } else {
    rational.zero_and_one(total(a, point, values))
  }
}

pub proof fn total_without(terms: [Term], at: Int, point: [Int], values: Values) {
  require 0 <= at < terms.size
  claim total(terms, point, values)
    == total(terms.without(at), point, values).plus(flow(terms[at], point, values))

  (left, right) = (terms[..at], terms[at + 1..])
  total_of_join(terms[..at + 1], right, point, values)
  rational.addends_swap(
    total(left, point, values),
    flow(terms[at], point, values),
    total(right, point, values),
  )
}

// Reports whether `after` is `before`, with each gain multiplied by `factor`.
pub spec fn is_scaled(after: [Term], before: [Term], factor: Rational, point: [Int]) -> Bool {
  after.size == before.size and every at in 0..after.size {
    after[at].from == before[at].from
      and has_gain(after[at], point)
      and signed_gain(after[at], point) == factor.times(signed_gain(before[at], point))
  }
}

pub proof fn total_scales(
  after: [Term],
  before: [Term],
  factor: Rational,
  point: [Int],
  values: Values,
) {
  require is_scaled(after, before, factor, point)
  claim total(after, point, values) == factor.times(total(before, point, values))
  decreases before.size

  if before.last() is some(last) {
    rest = before[..before.size - 1]
    total_scales(after[..after.size - 1], rest, factor, point, values)
    rational.multiplication_associates(factor, signed_gain(last, point), values.of(last.from))
    rational.multiplication_distributes(
      factor,
      total(rest, point, values),
      flow(last, point, values),
    )
  } else {
    rational.zero_and_one(factor)
  }
}

// A sum depends only on the signals that it reads.
pub proof fn same_total(terms: [Term], point: [Int], a: Values, b: Values) {
  require every term in terms { a.of(term.from) == b.of(term.from) }
  claim total(terms, point, a) == total(terms, point, b)
  decreases terms.size

  if terms.size > 0 { same_total(terms[..terms.size - 1], point, a, b) }
}

// Reports whether each solution of `from` gives one of `to`.
pub spec fn leads_to(from: Diagram, to: Diagram, point: [Int]) -> Bool {
  every values: Values {
    if solves(values, from, point) { allows(to, values, point) }
  }
}

pub proof fn solution_is_allowed(diagram: Diagram, solution: Values, values: Values, point: [Int]) {
  require solves(solution, diagram, point), agree(solution, values, diagram)
  claim allows(diagram, values, point)
}

proof fn still_allowed(from: Diagram, to: Diagram, values: Values, point: [Int]) {
  require to.has_same_marks(from), leads_to(from, to, point), allows(from, values, point)
  claim allows(to, values, point)

  prove every solution: Values {
    if solves(solution, from, point) and agree(solution, values, from) { allows(to, values, point) }
  }
}

pub proof fn equivalent_both_ways(before: Diagram, after: Diagram, point: [Int]) {
  require after.has_same_marks(before), is_defined(after, point)
  require leads_to(before, after, point), leads_to(after, before, point)
  claim is_equivalent(before, after, point)

  prove every values: Values {
    allows(before, values, point) == allows(after, values, point)
  } by {
    if allows(before, values, point) { still_allowed(before, after, values, point) }
  }
}

pub proof fn equivalent_by_solutions(before: Diagram, after: Diagram, point: [Int]) {
  require after.has_same_marks(before), is_defined(after, point)
  require every values: Values {
    solves(values, before, point) == solves(values, after, point)
  }

  claim is_equivalent(before, after, point)
}

pub proof fn equivalence_chains(a: Diagram, b: Diagram, c: Diagram, point: [Int]) {
  require is_equivalent(a, b, point), is_equivalent(b, c, point)
  claim is_equivalent(a, c, point)
}

pub proof fn one_changes_nothing(x: Rational, values: Values) {
  claim value(formula.one(), values) == rational.one()
  claim x.times(rational.one()) == x and x.over(rational.one()) == x

  prove value_of_digits("1".bytes, 10) == 1

  rational.zero_and_one(x)
}

pub proof fn product_of_one(factor: Formula, values: Values) {
  claim product_of([factor], values) == value(factor, values)

  rational.zero_and_one(value(factor, values))
}

pub proof fn product_of_join(a: [Formula], b: [Formula], values: Values) {
  claim product_of(a + b, values) == product_of(a, values).times(product_of(b, values))
  decreases b.size

  if b.last() is some(last) {
    rest = b[..b.size - 1]
    product_of_join(a, rest, values)
    rational.multiplication_associates(
      product_of(a, values),
      product_of(rest, values),
      value(last, values),
    )
  } else {
    rational.zero_and_one(product_of(a, values))
  }
}

pub proof fn product_without(factors: [Formula], at: Int, values: Values) {
  require 0 <= at < factors.size
  claim product_of(factors, values)
    == product_of(factors.without(at), values).times(value(factors[at], values))

  (left, right) = (factors[..at], factors[at + 1..])
  product_of_join(factors[..at + 1], right, values)
  rational.factors_swap(
    product_of(left, values),
    value(factors[at], values),
    product_of(right, values),
  )
}
