// Why a part says what the whole system says, and why the responses add up.
part of responses

// Terms that read zeros add nothing.
proof fn zeros_add_nothing(terms: [Term], reached: Set<Text>, p: [Int], values: Values) {
  require every term in terms {
    reached.has(term.from) or values.of(term.from) == rational.zero()
  }

  claim meaning.total(terms.filter(it => reached.has(it.from)), p, values)
    == meaning.total(terms, p, values)
  decreases terms.size

  if terms.last() is some(last) {
    rest = terms[..terms.size - 1]
    zeros_add_nothing(rest, reached, p, values)
    rational.zero_and_one(meaning.signed_gain(last, p))
    rational.zero_and_one(meaning.total(rest, p, values))
  }
}

spec fn are_reached_terms(left: [Term], terms: [Term], reached: Set<Text>) -> Bool {
  opaque
  left == terms.filter(it => reached.has(it.from))
}

spec fn is_closed(reached: Set<Text>, whole: Diagram) -> Bool {
  every signal, terms in whole.equations {
    every term in terms { reached.has(signal) or not reached.has(term.from) }
  }
}

spec fn is_cut_to(start: Diagram, whole: Diagram, reached: Set<Text>) -> Bool {
  (every input in start.inputs { reached.has(input) })
    and (every signal, _ in start.equations { whole.equations.has(signal) })
    and every signal, terms in whole.equations { is_cut(signal, terms, start.equations, reached) }
}

spec fn is_cut(
  signal: Str,
  terms: [Term],
  equations: Map<Text, List<Term>>,
  reached: Set<Text>,
) -> Bool {
  if equations.get(signal) is some(left) {
    are_reached_terms(left, terms, reached)
  } else {
    not reached.has(signal)
  }
}

proof fn cut_keeps_solutions(
  start: Diagram,
  whole: Diagram,
  reached: Set<Text>,
  p: [Int],
  values: Values,
) {
  require is_closed(reached, whole), is_cut_to(start, whole, reached), has_zeros_of(start, values)
  claim meaning.solves(values, start, p) == meaning.solves(values, whole, p)

  prove every signal, terms in whole.equations {
    reached.has(signal) or terms.filter(it => reached.has(it.from)).is_empty()
  }

  prove every name: Text { reached.has(name) or values.of(name) == rational.zero() }

  prove every _, terms in whole.equations {
    meaning.total(terms.filter(it => reached.has(it.from)), p, values)
      == meaning.total(terms, p, values)
  } by {
    zeros_add_nothing(terms, reached, p, values)
  }
}

// Reports whether the ratios solve the whole system, when this input is 1 and the others are 0.
spec fn is_answer(ratios: Solution, input: Str, whole: Diagram) -> Bool {
  opaque
  solution.solves(ratios, whole) and has_unit_input(ratios, input, whole)
}

spec fn has_unit_input(ratios: Solution, input: Str, whole: Diagram) -> Bool {
  (every name, _ in ratios { whole.inputs.has(name) or whole.equations.has(name) })
    and every name in whole.inputs {
      every p: [Int] {
        solution.ratio_at(ratios, name, p)
          == if name == input { rational.one() } else { rational.zero() }
      }
    }
}

// The sum of a signal's responses, when the inputs have the `given` values.
spec fn combined(all: [Response], inputs: [Text], name: Str, p: [Int], given: Values) -> Rational {
  last = all.last() else return rational.zero()
  input = inputs.get(all.size - 1) else return rational.zero()
  combined(all[..all.size - 1], inputs, name, p, given)
    .plus(solution.ratio_at(last.ratios, name, p).times(given.of(input)))
}

// What the terms add up to, when each signal is the sum of its responses.
spec fn combined_total(
  terms: [Term],
  all: [Response],
  inputs: [Text],
  p: [Int],
  given: Values,
) -> Rational {
  last = terms.last() else return rational.zero()
  combined_total(terms[..terms.size - 1], all, inputs, p, given)
    .plus(meaning.signed_gain(last, p).times(combined(all, inputs, last.from, p, given)))
}

proof fn no_responses_give_zero(
  terms: [Term],
  all: [Response],
  inputs: [Text],
  p: [Int],
  given: Values,
) {
  require all.is_empty()
  claim combined_total(terms, all, inputs, p, given) == rational.zero()
  decreases terms.size

  if terms.last() is some(last) {
    no_responses_give_zero(terms[..terms.size - 1], all, inputs, p, given)
    rational.zero_and_one(meaning.signed_gain(last, p))
  }
}

// A sum of terms is linear in the signals that it reads.
proof fn last_response_splits_off(
  terms: [Term],
  all: [Response],
  inputs: [Text],
  p: [Int],
  given: Values,
) {
  require 0 < all.size <= inputs.size

  spec (earlier, ratios, size) =
    (all[..all.size - 1], all[all.size - 1].ratios, given.of(inputs[all.size - 1]))

  claim combined_total(terms, all, inputs, p, given)
    == combined_total(terms, earlier, inputs, p, given)
      .plus(solution.total_at(terms, ratios, p).times(size))

  decreases terms.size

  if terms.last() is some(last) {
    rest = terms[..terms.size - 1]
    last_response_splits_off(rest, all, inputs, p, given)
    rational.sums_are_linear(
      combined_total(rest, earlier, inputs, p, given),
      solution.total_at(rest, ratios, p),
      meaning.signed_gain(last, p),
      combined(earlier, inputs, last.from, p, given),
      solution.ratio_at(ratios, last.from, p),
      size,
    )
  } else {
    rational.zero_and_one(size)
    rational.zero_and_one(rational.zero())
  }
}

// If each response satisfies an equation, so does their sum.
proof fn sum_satisfies(
  signal: Str,
  terms: [Term],
  all: [Response],
  inputs: [Text],
  p: [Int],
  given: Values,
) {
  require all.size <= inputs.size
  require every response in all {
    solution.ratio_at(response.ratios, signal, p) == solution.total_at(terms, response.ratios, p)
  }

  claim combined(all, inputs, signal, p, given) == combined_total(terms, all, inputs, p, given)
  decreases all.size

  if all.is_empty() {
    no_responses_give_zero(terms, all, inputs, p, given)
  } else {
    sum_satisfies(signal, terms, all[..all.size - 1], inputs, p, given)
    last_response_splits_off(terms, all, inputs, p, given)
  }
}

proof fn total_is_combined(
  terms: [Term],
  all: [Response],
  inputs: [Text],
  p: [Int],
  given: Values,
  values: Values,
) {
  require every term in terms {
    values.of(term.from) == combined(all, inputs, term.from, p, given)
  }

  claim meaning.total(terms, p, values) == combined_total(terms, all, inputs, p, given)
  decreases terms.size

  if terms.size > 0 {
    total_is_combined(terms[..terms.size - 1], all, inputs, p, given, values)
  }
}

// An input is only in its own response.
proof fn input_is_given(at: Int, all: [Response], inputs: [Text], p: [Int], given: Values) {
  require 0 <= at < inputs.size, all.size <= inputs.size
  require every index, response in all {
    solution.ratio_at(response.ratios, inputs[at], p)
      == if index == at { rational.one() } else { rational.zero() }
  }

  claim combined(all, inputs, inputs[at], p, given)
    == if at < all.size { given.of(inputs[at]) } else { rational.zero() }
  decreases all.size

  if all.size > 0 {
    input_is_given(at, all[..all.size - 1], inputs, p, given)
    rational.zero_and_one(given.of(inputs[all.size - 1]))
    rational.zero_and_one(given.of(inputs[at]))
    rational.zero_and_one(rational.zero())
  }
}

// Gives each of the names the sum of its responses.
spec fn superposed(
  names: [Text],
  all: [Response],
  inputs: [Text],
  p: [Int],
  given: Values,
) -> Values {
  claim every name in names { result.of(name) == combined(all, inputs, name, p, given) }

  last = names.last() else return given
  superposed(names[..names.size - 1], all, inputs, p, given)
    .changed(last, combined(all, inputs, last, p, given))
}

// Reports whether there's a term for each response, which is its input times its ratio.
spec fn has_ratios(terms: [Term], signal: Str, all: [Response], inputs: [Text]) -> Bool {
  terms.size == all.size and all.size <= inputs.size and every at, term in terms {
    term.sign is :plus
      and term.from == inputs[at]
      and term.block is some(block)
      and all[at].ratios.get(signal) == block.gain
  }
}

proof fn blocks_give_sum(
  terms: [Term],
  signal: Str,
  all: [Response],
  inputs: [Text],
  p: [Int],
  given: Values,
  values: Values,
) {
  require has_ratios(terms, signal, all, inputs)
  require every input in inputs { values.of(input) == given.of(input) }
  claim meaning.total(terms, p, values) == combined(all, inputs, signal, p, given)
  decreases terms.size

  if terms.last() is some(last) {
    blocks_give_sum(terms[..terms.size - 1], signal, all[..all.size - 1], inputs, p, given, values)
    rational.zero_and_one(meaning.gain(last, p))
  }
}

spec fn are_answers(all: [Response], whole: Diagram) -> Bool {
  all.size == whole.inputs.size
    and every at, response in all { is_answer(response.ratios, whole.inputs[at], whole) }
}

spec fn is_superposed(
  values: Values,
  whole: Diagram,
  all: [Response],
  p: [Int],
  given: Values,
) -> Bool {
  every name: Text {
    if whole.inputs.has(name) or whole.equations.has(name) {
      values.of(name) == combined(all, whole.inputs, name, p, given)
    }
  }
}

proof fn sum_has_inputs(whole: Diagram, all: [Response], p: [Int], given: Values, values: Values) {
  require are_answers(all, whole),
    meaning.are_distinct(whole.inputs),
    is_superposed(values, whole, all, p, given)
  claim every at, input in whole.inputs { values.of(input) == given.of(input) } by {
    input_is_given(at, all, whole.inputs, p, given)
  }
}

proof fn sum_solves(whole: Diagram, all: [Response], p: [Int], given: Values, values: Values) {
  require are_answers(all, whole), is_superposed(values, whole, all, p, given)
  require meaning.is_defined(whole, p), are_defined(all, p)
  claim meaning.solves(values, whole, p)

  prove is_answer(all[0].ratios, whole.inputs[0], whole)
  prove every signal, terms in whole.equations {
    values.of(signal) == meaning.total(terms, p, values)
  } by {
    sum_satisfies(signal, terms, all, whole.inputs, p, given)
    total_is_combined(terms, all, whole.inputs, p, given, values)
  }
}

spec fn is_sum_of(sum: Diagram, whole: Diagram, all: [Response]) -> Bool {
  whole.equations.has(sum.output)
    and has_ratios(sum.equations[sum.output], sum.output, all, whole.inputs)
    and every signal, _ in sum.equations { signal == sum.output }
}

proof fn responses_add_up(sum: Diagram, whole: Diagram, all: [Response], p: [Int]) {
  require are_answers(all, whole), meaning.are_distinct(whole.inputs), is_sum_of(sum, whole, all)
  require meaning.is_defined(whole, p), are_defined(all, p)
  claim meaning.adds_up(sum, whole, p)

  prove every given: Values { meaning.has_common_solution(sum, whole, p, given) } by {
    values = superposed(whole.inputs + whole.equations.keys(), all, whole.inputs, p, given)
    sum_has_inputs(whole, all, p, given, values)
    sum_solves(whole, all, p, given, values)
    blocks_give_sum(sum.equations[sum.output], sum.output, all, whole.inputs, p, given, values)
  }
}

proof fn is_a_total(sum: Diagram, whole: Diagram, all: [Response]) {
  require are_responses(all, whole), meaning.are_distinct(whole.inputs), is_sum_of(sum, whole, all)
  claim is_total(sum, whole, all)

  prove every p: [Int] {
    if whole.inputs.size > 1 and meaning.is_defined(whole, p) and are_defined(all, p) {
      meaning.adds_up(sum, whole, p)
    }
  } by {
    responses_add_up(sum, whole, all, p)
  }
}
