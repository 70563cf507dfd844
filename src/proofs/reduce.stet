// Why each kind of move leaves a diagram equivalent.
part of reduce

import /src/meaning { Values, flow, solves, total, unit }

proof fn gains_multiply(product: Term, first: Term, second: Term, p: [Int]) {
  require product.sign == first.sign.times(second.sign)

  spec (a, b, both) = (meaning.gain(first, p), meaning.gain(second, p), meaning.gain(product, p))

  require both == a.times(b)
    or (a == rational.one() and both == b)
    or (b == rational.one() and both == a)

  claim signed_gain(product, p) == signed_gain(second, p).times(signed_gain(first, p))

  rational.zero_and_one(a)
  rational.zero_and_one(b)
  meaning.signs_multiply(first.sign, second.sign)
  rational.products_regroup(unit(first.sign), unit(second.sign), a, b)
}

// The first term's sign can be taken outside of the sum.
proof fn gains_add(first: Term, second: Term, p: [Int]) {
  spec (a, b) = (meaning.gain(first, p), meaning.gain(second, p))
  claim signed_gain(first, p).plus(signed_gain(second, p))
    == unit(first.sign).times(if first.sign == second.sign { a.plus(b) } else { a.minus(b) })

  rational.multiplication_distributes(unit(first.sign), a, b)
  rational.multiplication_distributes(unit(first.sign), a, b.negated())
  rational.negation_cancels(b)
  rational.zero_and_one(b)
  rational.zero_and_one(b.negated())
}

proof fn gain_divides(forward: Term, factor: Rational, p: [Int]) {
  claim unit(forward.sign).times(meaning.gain(forward, p).times(factor))
    == factor.times(signed_gain(forward, p))

  rational.multiplication_associates(unit(forward.sign), meaning.gain(forward, p), factor)
}

spec fn has_same_signals(before: Diagram, after: Diagram) -> Bool {
  after.has_same_marks(before)
    and every name: Text { after.equations.has(name) == before.equations.has(name) }
}

spec fn has_same_solutions(before: Diagram, after: Diagram, p: [Int]) -> Bool {
  is_defined(after, p)
    and every values: Values { solves(values, before, p) == solves(values, after, p) }
}

proof fn equivalent_if_same_solutions(before: Diagram, after: Diagram, p: [Int]) {
  require after.has_same_marks(before), has_same_solutions(before, after, p)
  claim is_equivalent(before, after, p)
}

// Reports whether `after` is `before`, with `terms` as the equation of `signal`.
spec fn is_rewritten(before: Diagram, after: Diagram, signal: Str, terms: [Term]) -> Bool {
  after.has_same_marks(before)
    and before.equations.has(signal)
    and after.equations.get(signal) is some(now)
    and now == terms
    and every name: Text {
      name == signal or after.equations.get(name) == before.equations.get(name)
    }
}

proof fn rewrite_keeps_solution(
  before: Diagram,
  after: Diagram,
  signal: Str,
  terms: [Term],
  p: [Int],
  values: Values,
) {
  require is_rewritten(before, after, signal, terms)
  require (values.of(signal) == total(before.equations[signal], p, values))
    == (values.of(signal) == total(terms, p, values))
  claim solves(values, before, p) == solves(values, after, p)
}

proof fn parallel_keeps_total(
  terms: [Term],
  first: Int,
  second: Int,
  combined: Term,
  p: [Int],
  values: Values,
) {
  require 0 <= first < second < terms.size
  require terms[first].from == combined.from, terms[second].from == combined.from
  require signed_gain(combined, p)
    == signed_gain(terms[first], p).plus(signed_gain(terms[second], p))
  claim total(terms.without(second).with_item_at(first, combined), p, values)
    == total(terms, p, values)

  shorter = terms.without(second)
  changed = shorter.with_item_at(first, combined)
  meaning.total_without(terms, second, p, values)
  meaning.total_without(shorter, first, p, values)
  meaning.total_without(changed, first, p, values)
  prove changed.without(first) == shorter.without(first)
  rational.sum_distributes(
    signed_gain(terms[first], p),
    signed_gain(terms[second], p),
    values.of(combined.from),
  )
  rational.addition_associates(
    total(shorter.without(first), p, values),
    flow(terms[first], p, values),
    flow(terms[second], p, values),
  )
}

proof fn parallel_is_equivalent(
  before: Diagram,
  after: Diagram,
  signal: Str,
  first: Int,
  second: Int,
  combined: Term,
  p: [Int],
) {
  require is_defined(before, p), before.equations.has(signal)

  spec terms = before.equations[signal]

  require 0 <= first < second < terms.size
  require terms[first].from == combined.from, terms[second].from == combined.from
  require has_gain(combined, p),
    signed_gain(combined, p) == signed_gain(terms[first], p).plus(signed_gain(terms[second], p))

  spec changed = terms.without(second).with_item_at(first, combined)

  require is_rewritten(before, after, signal, changed)

  claim is_equivalent(before, after, p)

  prove every values: Values { solves(values, before, p) == solves(values, after, p) } by {
    parallel_keeps_total(terms, first, second, combined, p, values)
    rewrite_keeps_solution(before, after, signal, changed, p, values)
  }

  meaning.equivalent_by_solutions(before, after, p)
}

proof fn self_loop_is_equivalent(
  before: Diagram,
  after: Diagram,
  signal: Str,
  at: Int,
  closed: [Term],
  p: [Int],
) {
  require is_defined(before, p), before.reads_at(signal, at, signal)

  spec terms = before.equations[signal]

  require path_gain([terms[at]], p) != rational.one()
  require is_scaled(closed, terms.without(at), loop_factor([terms[at]], p), p)
  require is_rewritten(before, after, signal, closed)

  claim is_equivalent(before, after, p)

  back = terms[at]
  rational.zero_and_one(signed_gain(back, p))
  prove every values: Values { solves(values, before, p) == solves(values, after, p) } by {
    meaning.total_without(terms, at, p, values)
    meaning.total_scales(closed, terms.without(at), loop_factor([back], p), p, values)
    rational.loop_closes(
      values.of(signal),
      total(terms.without(at), p, values),
      signed_gain(back, p),
    )
    rewrite_keeps_solution(before, after, signal, closed, p, values)
  }

  meaning.equivalent_by_solutions(before, after, p)
}

// Reports whether two sums are equal wherever `signal` is the total of `replacements`.
spec fn is_substituted(
  after: [Term],
  before: [Term],
  signal: Str,
  replacements: [Term],
  p: [Int],
) -> Bool {
  have_gains(after, p) and every values: Values {
    if values.of(signal) == total(replacements, p, values) {
      total(after, p, values) == total(before, p, values)
    }
  }
}

proof fn substitution_grows(
  all: [Term],
  paths: [Term],
  terms: [Term],
  done: Int,
  signal: Str,
  replacements: [Term],
  p: [Int],
) {
  require 0 <= done < terms.size, have_gains(terms, p)
  require is_substituted(all, terms[..done], signal, replacements, p)

  spec term = terms[done]

  require if term.from == signal {
    is_scaled(paths, replacements, signed_gain(term, p), p)
  } else {
    paths == [term]
  }

  claim is_substituted(all + paths, terms[..done + 1], signal, replacements, p)

  prove every values: Values {
    if values.of(signal) == total(replacements, p, values) {
      total(all + paths, p, values) == total(terms[..done + 1], p, values)
    }
  } by {
    meaning.total_of_join(all, paths, p, values)
    if term.from == signal {
      meaning.total_scales(paths, replacements, signed_gain(term, p), p, values)
    }
  }
}

proof fn substitution_keeps_solutions(
  start: Diagram,
  before: Diagram,
  after: Diagram,
  signal: Str,
  reader: Str,
  terms: [Term],
  p: [Int],
) {
  require has_same_solutions(start, before, p), is_rewritten(before, after, reader, terms)
  require reader != signal, before.equations.has(signal)
  require is_substituted(terms, before.equations[reader], signal, before.equations[signal], p)
  claim has_same_solutions(start, after, p)

  prove every values: Values { solves(values, before, p) == solves(values, after, p) } by {
    if values.of(signal) == total(before.equations[signal], p, values) {
      rewrite_keeps_solution(before, after, reader, terms, p, values)
    }
  }
}

// A signal that nothing reads can be given whatever value its equation asks for.
proof fn removal_is_equivalent(
  start: Diagram,
  before: Diagram,
  after: Diagram,
  signal: Str,
  p: [Int],
) {
  require before.has_same_marks(start), has_same_solutions(start, before, p)
  require after.has_same_marks(before),
    before.equations.has(signal),
    not after.equations.has(signal)
  require every name: Text {
    name == signal or after.equations.get(name) == before.equations.get(name)
  }

  require every _, terms in before.equations {
    every term in terms { term.from != signal }
  }

  claim is_equivalent(start, after, p)

  prove every values: Values {
    if solves(values, before, p) { meaning.allows(after, values, p) }
  }

  prove every values: Values {
    if solves(values, after, p) { meaning.allows(before, values, p) }
  } by {
    restored = values.changed(signal, total(before.equations[signal], p, values))
    prove every name, terms in before.equations {
      restored.of(name) == total(terms, p, restored)
    } by {
      meaning.same_total(terms, p, values, restored)
      prove name == signal or after.equations.get(name) == terms
    }

    meaning.solution_is_allowed(before, restored, values, p)
  }

  meaning.equivalent_both_ways(before, after, p)
  equivalent_if_same_solutions(start, before, p)
}

// The two equations of a feedback loop, with their sum put in, say what the closed one does.
proof fn feedback_closes(
  forward: Term,
  back: Term,
  closed: Term,
  rest: Rational,
  end: Rational,
  p: [Int],
) {
  require is_closed(closed, forward, back, p)

  spec (f, b) = (signed_gain(forward, p), signed_gain(back, p))
  claim (end == f.times(rest.plus(b.times(end)))) == (end == signed_gain(closed, p).times(rest))

  rational.zero_and_one(f)
  rational.multiplication_distributes(f, rest, b.times(end))
  rational.loop_closes(end, f.times(rest), f.times(b))
  rational.multiplication_associates(loop_factor([forward, back], p), f, rest)
}

// Reports whether `after` has one term in place of the loop from `end` back to term `at` of `sum`,
// and that term reads a new signal, `rest`, which has the sum's other terms.
spec fn is_rewired(
  before: Diagram,
  after: Diagram,
  sum: Str,
  end: Str,
  at: Int,
  rest: Str,
) -> Bool {
  before.reads_at(sum, at, end)
    and before.equations.get(end) is some([forward])
    and sum != end
    and forward.from == sum
    and not before.inputs.has(rest)
    and not before.equations.has(rest)
    and (every name, others in before.equations {
      every term in others { term.from != rest and (name == end or term.from != sum) }
    })
    and after.has_same_marks(before)
    and not after.equations.has(sum)
    and after.equations.get(end) is some([closed])
    and closed.from == rest
    and after.equations.get(rest) is some(others)
    and others == before.equations[sum].without(at)
    and every name: Text {
      name == sum
        or name == end
        or name == rest
        or after.equations.get(name) == before.equations.get(name)
    }
}

spec fn is_closed(closed: Term, forward: Term, back: Term, p: [Int]) -> Bool {
  opaque
  has_gain(closed, p)
    and path_gain([forward, back], p) != rational.one()
    and signed_gain(closed, p) == loop_factor([forward, back], p).times(signed_gain(forward, p))
}

proof fn loop_gives_closed(
  before: Diagram,
  after: Diagram,
  sum: Str,
  end: Str,
  at: Int,
  rest_name: Str,
  p: [Int],
  values: Values,
) {
  require is_rewired(before, after, sum, end, at, rest_name)

  spec closed = after.equations[end][0]

  require is_closed(closed, before.equations[end][0], before.equations[sum][at], p)
  require solves(values, before, p)

  claim meaning.allows(after, values, p)

  (terms, forward) = (before.equations[sum], before.equations[end][0])
  rest = total(terms.without(at), p, values)
  solution = values.changed(closed.from, rest)
  meaning.total_without(terms, at, p, values)
  prove before.equations[end] == [forward] and after.equations[end] == [closed]
  meaning.total_of_one(forward, p, values)
  meaning.total_of_one(closed, p, solution)
  feedback_closes(forward, terms[at], closed, rest, values.of(end), p)
  prove solution.of(end) == total([closed], p, solution)
  meaning.same_total(terms.without(at), p, values, solution)
  prove every name, others in after.equations {
    solution.of(name) == total(others, p, solution)
  } by {
    if name != end and name != closed.from {
      prove before.equations.get(name) == others
      meaning.same_total(others, p, values, solution)
    }
  }

  meaning.solution_is_allowed(after, solution, values, p)
}

proof fn closed_gives_loop(
  before: Diagram,
  after: Diagram,
  sum: Str,
  end: Str,
  at: Int,
  rest_name: Str,
  p: [Int],
  values: Values,
) {
  require is_rewired(before, after, sum, end, at, rest_name)

  spec closed = after.equations[end][0]

  require is_closed(closed, before.equations[end][0], before.equations[sum][at], p)
  require solves(values, after, p)

  claim meaning.allows(before, values, p)

  (terms, forward) = (before.equations[sum], before.equations[end][0])
  rest = values.of(closed.from)
  solution = values.changed(sum, rest.plus(flow(terms[at], p, values)))
  meaning.total_without(terms, at, p, solution)
  meaning.same_total(terms.without(at), p, values, solution)
  prove before.equations[end] == [forward] and after.equations[end] == [closed]
  meaning.total_of_one(forward, p, solution)
  meaning.total_of_one(closed, p, values)
  feedback_closes(forward, terms[at], closed, rest, values.of(end), p)
  prove solution.of(end) == total([forward], p, solution)
  prove every name, others in before.equations {
    solution.of(name) == total(others, p, solution)
  } by {
    if name != end and name != sum {
      prove after.equations.get(name) == others
      meaning.same_total(others, p, values, solution)
    }
  }

  meaning.solution_is_allowed(before, solution, values, p)
}

proof fn feedback_is_equivalent(
  before: Diagram,
  after: Diagram,
  sum: Str,
  end: Str,
  at: Int,
  rest: Str,
  p: [Int],
) {
  require is_defined(before, p), is_rewired(before, after, sum, end, at, rest)
  require is_closed(after.equations[end][0], before.equations[end][0], before.equations[sum][at], p)
  claim is_equivalent(before, after, p)

  prove every values: Values {
    if solves(values, before, p) { meaning.allows(after, values, p) }
  } by {
    loop_gives_closed(before, after, sum, end, at, rest, p, values)
  }

  prove every values: Values {
    if solves(values, after, p) { meaning.allows(before, values, p) }
  } by {
    closed_gives_loop(before, after, sum, end, at, rest, p, values)
  }

  meaning.equivalent_both_ways(before, after, p)
}

proof fn one_more_step(start: Diagram, steps: [Step], step: Step, p: [Int]) {
  spec before = last_diagram(start, steps)

  require is_regular(start, steps + [step], p)
  require if is_regular(start, steps, p) { are_equivalent(start, steps, p) }
  require if is_defined(before, p) and not closes_unit_loop(step.move, before, p) {
    is_equivalent(before, step.diagram, p)
  }

  claim are_equivalent(start, steps + [step], p)
}

pub proof fn start_is_equivalent(start: Diagram, steps: [Step], p: [Int]) {
  require is_regular(start, steps, p)
  claim is_equivalent(start, start, p)
  decreases steps.size

  if steps.size > 0 { start_is_equivalent(start, steps[..steps.size - 1], p) }
}
