// Why the diagram that's built says what the equations say.
part of build

spec fn has_distinct_signals(written: [Equation]) -> Bool {
  every later in 0..written.size {
    every earlier in 0..later { written[earlier].signal != written[later].signal }
  }
}

spec fn Builder.is_sound(self) -> Bool {
  (every signal in @signals { @names.has(signal) })
    and (every signal, _ in @equations { @names.has(signal) })
    and has_labeled_gains(@equations, @symbols)
}

spec fn has_all(more: Equations, fewer: Equations) -> Bool {
  every signal, terms in fewer { more.get(signal) == terms }
}

// Reports whether it has only gained names, and equations for those.
spec fn Builder.grew_from(self, before: Builder) -> Bool {
  @is_sound()
    and identical(@signals, before.signals)
    and identical(@symbols, before.symbols)
    and (every name in before.names { @names.has(name) })
    and has_all(@equations, before.equations)
    and every signal, _ in @equations {
      before.equations.has(signal) or not before.names.has(signal)
    }
}

spec fn solves_brackets(values: Values, equations: Equations, signals: Set<Text>) -> Bool {
  every signal, terms in equations {
    signals.has(signal) or values.of(signal) == labeled_total(terms, values)
  }
}

spec fn terms_match(
  terms: [Term],
  addends: [Addend],
  equations: Equations,
  signals: Set<Text>,
) -> Bool {
  opaque
  has_signs(terms, addends, equations) and every values: Values {
    if solves_brackets(values, equations, signals) {
      labeled_total(terms, values) == meaning.sum_of(addends, values)
    }
  }
}

spec fn has_equation(equations: Equations, signals: Set<Text>, written: Equation) -> Bool {
  equations.get(written.signal) is some(terms)
    and terms_match(terms, written_terms(written.formula), equations, signals)
}

spec fn scaled_value(
  sign: Sign,
  coefficient: Formula,
  signal: Str,
  values: Values,
) -> rational.Rational {
  unit(sign).times(value(coefficient, values)).times(values.of(signal))
}

spec fn splits_as(
  part: Formula,
  sign: Sign,
  coefficient: Formula,
  signal: Str,
  equations: Equations,
  signals: Set<Text>,
) -> Bool {
  opaque
  has_signal_under(part, sign, signal, equations) and every values: Values {
    if solves_brackets(values, equations, signals) {
      value(part, values) == scaled_value(sign, coefficient, signal, values)
    }
  }
}

spec fn is_split(part: Formula, scaled: Scaled, equations: Equations, signals: Set<Text>) -> Bool {
  splits_as(part, scaled.sign, scaled.coefficient, scaled.signal, equations, signals)
}

proof fn signal_is_still_under(
  part: Formula,
  sign: Sign,
  signal: Str,
  fewer: Equations,
  more: Equations,
) {
  require has_all(more, fewer), has_signal_under(part, sign, signal, fewer)
  claim has_signal_under(part, sign, signal, more)

  if part is :sum([only]) {
    signal_is_still_under(only.formula, sign.times(only.sign), signal, fewer, more)
  } else if part is :sum(addends) {} else if part is :product(factors) {
    prove every factor in factors {
      if has_signal_under(factor, sign, signal, fewer) {
        has_signal_under(factor, sign, signal, more)
      }
    } by {
      signal_is_still_under(factor, sign, signal, fewer, more)
    }
  } else if part is :quotient(top, _) {
    signal_is_still_under(top, sign, signal, fewer, more)
  }
}

proof fn signs_still_match(terms: [Term], addends: [Addend], fewer: Equations, more: Equations) {
  require has_all(more, fewer), has_signs(terms, addends, fewer)
  claim has_signs(terms, addends, more)

  prove every at, addend in addends {
    has_signal_under(addend.formula, terms[at].sign.times(addend.sign), terms[at].from, more)
  } by {
    signal_is_still_under(
      addend.formula,
      terms[at].sign.times(addend.sign),
      terms[at].from,
      fewer,
      more,
    )
  }
}

proof fn terms_still_match(
  terms: [Term],
  addends: [Addend],
  fewer: Equations,
  more: Equations,
  signals: Set<Text>,
) {
  require has_all(more, fewer), terms_match(terms, addends, fewer, signals)
  claim terms_match(terms, addends, more, signals)

  signs_still_match(terms, addends, fewer, more)
  prove every values: Values {
    if solves_brackets(values, more, signals) { solves_brackets(values, fewer, signals) }
  }
}

proof fn signs_combine(
  outer: Sign,
  inner: Sign,
  coefficient: Formula,
  signal: Str,
  values: Values,
) {
  claim scaled_value(outer.times(inner), coefficient, signal, values)
    == unit(outer).times(scaled_value(inner, coefficient, signal, values))

  meaning.signs_multiply(outer, inner)
  rational.multiplication_associates(
    unit(outer),
    unit(inner).times(value(coefficient, values)),
    values.of(signal),
  )
}

proof fn one_more_term(
  terms: [Term],
  term: Term,
  addends: [Addend],
  done: Int,
  scaled: Scaled,
  equations: Equations,
  signals: Set<Text>,
) {
  require 0 <= done < addends.size, terms_match(terms, addends[..done], equations, signals)
  require is_split(addends[done].formula, scaled, equations, signals)
  require term.sign == addends[done].sign.times(scaled.sign), term.from == scaled.signal
  require (term.block?.label else formula.one()) == scaled.coefficient
  claim terms_match(terms + [term], addends[..done + 1], equations, signals)

  prove every values: Values {
    if solves_brackets(values, equations, signals) {
      labeled_total(terms + [term], values) == meaning.sum_of(addends[..done + 1], values)
    }
  } by {
    meaning.one_changes_nothing(rational.one(), values)
    signs_combine(addends[done].sign, scaled.sign, scaled.coefficient, scaled.signal, values)
  }
}

proof fn plain_signal(signal: Str, values: Values) {
  claim scaled_value(:plus, formula.one(), signal, values) == values.of(signal)

  meaning.one_changes_nothing(rational.one(), values)
  rational.zero_and_one(values.of(signal))
}

proof fn sum_of_one(only: Addend, values: Values) {
  claim meaning.sum_of([only], values) == unit(only.sign).times(value(only.formula, values))

  rational.zero_and_one(unit(only.sign).times(value(only.formula, values)))
}

proof fn name_splits(part: Formula, signal: Str, equations: Equations, signals: Set<Text>) {
  require part is :name(name) and name == signal
  claim splits_as(part, :plus, formula.one(), signal, equations, signals)

  prove every values: Values {
    value(part, values) == scaled_value(:plus, formula.one(), signal, values)
  } by {
    plain_signal(signal, values)
  }
}

proof fn negation_splits(
  part: Formula,
  only: Addend,
  inner: Scaled,
  equations: Equations,
  signals: Set<Text>,
) {
  require part is :sum(addends) and addends == [only],
    is_split(only.formula, inner, equations, signals)
  claim splits_as(
    part,
    only.sign.times(inner.sign),
    inner.coefficient,
    inner.signal,
    equations,
    signals,
  )

  prove every values: Values {
    if solves_brackets(values, equations, signals) {
      value(part, values)
        == scaled_value(only.sign.times(inner.sign), inner.coefficient, inner.signal, values)
    }
  } by {
    sum_of_one(only, values)
    signs_combine(only.sign, inner.sign, inner.coefficient, inner.signal, values)
  }
}

// A factor outside of a scaled signal can join its coefficient.
proof fn factor_joins(
  factor: rational.Rational,
  inner: Scaled,
  coefficient: Formula,
  values: Values,
) {
  require value(coefficient, values) == value(inner.coefficient, values).times(factor)
  claim scaled_value(inner.sign, coefficient, inner.signal, values)
    == scaled_value(inner.sign, inner.coefficient, inner.signal, values).times(factor)

  rational.multiplication_associates(unit(inner.sign), value(inner.coefficient, values), factor)
  rational.factors_swap(
    unit(inner.sign).times(value(inner.coefficient, values)),
    factor,
    values.of(inner.signal),
  )
}

proof fn product_splits(
  part: Formula,
  factors: [Formula],
  at: Int,
  inner: Scaled,
  coefficient: Formula,
  equations: Equations,
  signals: Set<Text>,
) {
  require part is :product(all) and all == factors, 0 <= at < factors.size
  require is_split(factors[at], inner, equations, signals)

  spec others = factors.with_item_at(at, inner.coefficient)

  require every values: Values {
    value(coefficient, values) == meaning.product_of(others, values)
  }

  claim splits_as(part, inner.sign, coefficient, inner.signal, equations, signals)

  prove every values: Values {
    if solves_brackets(values, equations, signals) {
      value(part, values) == scaled_value(inner.sign, coefficient, inner.signal, values)
    }
  } by {
    rest = meaning.product_of(factors.without(at), values)
    meaning.product_without(factors, at, values)
    meaning.product_without(others, at, values)
    factor_joins(rest, inner, coefficient, values)
  }
}

proof fn quotient_splits(
  part: Formula,
  top: Formula,
  bottom: Formula,
  inner: Scaled,
  coefficient: Formula,
  equations: Equations,
  signals: Set<Text>,
) {
  require part is :quotient(above, below) and above == top and below == bottom
  require is_split(top, inner, equations, signals)
  require every values: Values {
    value(coefficient, values) == value(inner.coefficient, values).over(value(bottom, values))
  }

  claim splits_as(part, inner.sign, coefficient, inner.signal, equations, signals)

  prove every values: Values {
    if solves_brackets(values, equations, signals) {
      value(part, values) == scaled_value(inner.sign, coefficient, inner.signal, values)
    }
  } by {
    factor_joins(value(bottom, values).inverse(), inner, coefficient, values)
  }
}

proof fn side_is_its_terms(side: Formula, values: Values) {
  claim meaning.sum_of(written_terms(side), values) == value(side, values)

  rational.zero_and_one(value(side, values))
}

proof fn says_what_is_written(diagram: Diagram, written: Source, signals: Set<Text>) {
  require every equation in written.equations {
    signals.has(equation.signal) and has_equation(diagram.equations, signals, equation)
  }

  claim has_written_signs(diagram, written) and has_written_sides(diagram, written)

  prove every equation in written.equations {
    has_signs(
      diagram.equations[equation.signal],
      written_terms(equation.formula),
      diagram.equations,
    )
      and every values: Values {
        if solves_brackets(values, diagram.equations, signals) {
          labeled_total(diagram.equations[equation.signal], values)
            == value(equation.formula, values)
        }
      }
  } by {
    prove every values: Values {
      meaning.sum_of(written_terms(equation.formula), values) == value(equation.formula, values)
    } by {
      side_is_its_terms(equation.formula, values)
    }
  }
}

proof fn labels_give_total(terms: [Term], symbols: Symbols, point: [Int], values: Values) {
  require every term in terms { is_labeled(term.block, symbols) }
  require symbols.are_at(point, values), have_finite_labels(terms, values)
  claim labeled_total(terms, values) == meaning.total(terms, point, values)
  decreases terms.size

  if terms.last() is some(last) {
    labels_give_total(terms[..terms.size - 1], symbols, point, values)
    prove meaning.label_value(last, values) == meaning.gain(last, point)
  }
}
