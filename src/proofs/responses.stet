// Why a part says what the whole system says, and why the responses add up.
part of responses

// Terms that read zeros add nothing.
proof fn zeros_add_nothing(terms: [Term], reached: Set<Text>, p: [Int], values: Values) {
  require every term in terms {
    reached.has(term.from) or values.of(term.from) == rational.zero()
  }

  claim meaning.total(terms.filter(it => reached.has(it.from)), p, values)
    == meaning.total(terms, p, values)
  decreases terms.size

  if terms.last() is some(last) {
    rest = terms[..terms.size - 1]
    zeros_add_nothing(rest, reached, p, values)
    rational.zero_and_one(meaning.signed_gain(last, p))
    rational.zero_and_one(meaning.total(rest, p, values))
    prove terms == rest + [last]
  }
}

spec fn are_reached_terms(left: [Term], terms: [Term], reached: Set<Text>) -> Bool {
  opaque
  left == terms.filter(it => reached.has(it.from))
}

spec fn is_closed(reached: Set<Text>, whole: Diagram) -> Bool {
  every signal, terms in whole.equations {
    every term in terms { reached.has(signal) or not reached.has(term.from) }
  }
}

spec fn is_cut_to(start: Diagram, whole: Diagram, reached: Set<Text>) -> Bool {
  (every input in start.inputs { reached.has(input) })
    and (every signal, _ in start.equations { whole.equations.has(signal) })
    and every signal, terms in whole.equations { is_cut(signal, terms, start.equations, reached) }
}

spec fn is_cut(
  signal: Str,
  terms: [Term],
  equations: Map<Text, List<Term>>,
  reached: Set<Text>,
) -> Bool {
  if equations.get(signal) is some(left) {
    are_reached_terms(left, terms, reached)
  } else {
    not reached.has(signal)
  }
}

proof fn cut_keeps_solutions(
  start: Diagram,
  whole: Diagram,
  reached: Set<Text>,
  p: [Int],
  values: Values,
) {
  require is_closed(reached, whole), is_cut_to(start, whole, reached), has_zeros_of(start, values)
  claim meaning.solves(values, start, p) == meaning.solves(values, whole, p)

  prove every signal, terms in whole.equations {
    reached.has(signal) or terms.filter(it => reached.has(it.from)).is_empty()
  }

  prove every name: Text { reached.has(name) or values.of(name) == rational.zero() }

  prove every _, terms in whole.equations {
    meaning.total(terms.filter(it => reached.has(it.from)), p, values)
      == meaning.total(terms, p, values)
  } by {
    zeros_add_nothing(terms, reached, p, values)
  }
}
