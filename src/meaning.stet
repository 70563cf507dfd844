// What formulas and diagrams mean, for claims to use. None of this is built into the program.
//
// A `point` gives each symbol a whole number, so that each block's gain is a rational number.
// Ratios of polynomials that agree wherever neither divides by zero are the same.
import big
import ./diagram { Diagram, Term }
import ./formula { Addend, Formula, Sign }
import ./rational { Rational }

part proofs/meaning

// A number for every name.
pub spec data Values { settings: List<Setting> }
pub spec data Setting { name: Text, value: Rational }

pub spec fn Values.of(self, name: Str) -> Rational {
  opaque

  decreases @settings.size

  last = @settings.last() else return rational.zero()
  if last.name == name {
    last.value
  } else {
    Values { settings: @settings[..@settings.size - 1] }.of(name)
  }
}

pub spec fn Values.changed(self, name: Str, number: Rational) -> Values {
  opaque

  claim every other: Text {
    result.of(other) == if other == name { number } else { @of(other) }
  }

  Values { settings: @settings + [Setting { name, value: number }] }
}

pub spec fn unit(sign: Sign) -> Rational {
  if sign is :plus { rational.one() } else { rational.whole(-1) }
}

pub spec fn value(written: Formula, values: Values) -> Rational {
  match written {
    :number(text) => numeral(text)
    :name(name) => values.of(name)
    :sum(addends) => sum_of(addends, values)
    :product(factors) => product_of(factors, values)
    :quotient(top, bottom) => value(top, values).over(value(bottom, values))
    :power(base, power) => value(base, values).power(power)
  }
}

pub spec fn sum_of(addends: [Addend], values: Values) -> Rational {
  last = addends.last() else return rational.zero()
  sum_of(addends[..addends.size - 1], values)
    .plus(unit(last.sign).times(value(last.formula, values)))
}

pub spec fn product_of(factors: [Formula], values: Values) -> Rational {
  last = factors.last() else return rational.one()
  product_of(factors[..factors.size - 1], values).times(value(last, values))
}

// Digits, perhaps with a decimal point.
pub spec fn numeral(text: Str) -> Rational {
  opaque
  (whole, after_point) = text.bytes.cut('.')
  places = after_point else []
  rational.ratio(value_of_digits(whole + places, 10), big.power(10, places.size))
}

// Reports whether a formula avoids dividing by zero.
pub spec fn is_finite(written: Formula, values: Values) -> Bool {
  match written {
    :number(_) | :name(_) => true
    :sum(addends) => every addend in addends { is_finite(addend.formula, values) }
    :product(factors) => every factor in factors { is_finite(factor, values) }
    :quotient(top, bottom) => is_finite(top, values)
      and is_finite(bottom, values)
      and value(bottom, values) != rational.zero()
    :power(base, _) => is_finite(base, values)
  }
}

// What a term's block multiplies by.
pub spec fn gain(term: Term, point: [Int]) -> Rational {
  if term.block is some(block) { block.gain.at(point) } else { rational.one() }
}

pub spec fn signed_gain(term: Term, point: [Int]) -> Rational {
  unit(term.sign).times(gain(term, point))
}

// The gain of a path through all of the terms.
pub spec fn path_gain(terms: [Term], point: [Int]) -> Rational {
  last = terms.last() else return rational.one()
  path_gain(terms[..terms.size - 1], point).times(signed_gain(last, point))
}

// What a term adds to its signal.
pub spec fn flow(term: Term, point: [Int], values: Values) -> Rational {
  signed_gain(term, point).times(values.of(term.from))
}

pub spec fn total(terms: [Term], point: [Int], values: Values) -> Rational {
  last = terms.last() else return rational.zero()
  total(terms[..terms.size - 1], point, values).plus(flow(last, point, values))
}

// What a term's block says that it multiplies by.
pub spec fn label_value(term: Term, values: Values) -> Rational {
  if term.block is some(block) { value(block.label, values) } else { rational.one() }
}

// The same as `total`, but by what the blocks say.
pub spec fn labeled_total(terms: [Term], values: Values) -> Rational {
  last = terms.last() else return rational.zero()
  labeled_total(terms[..terms.size - 1], values)
    .plus(unit(last.sign).times(label_value(last, values)).times(values.of(last.from)))
}

// Reports whether a term's block avoids dividing by zero.
pub spec fn has_gain(term: Term, point: [Int]) -> Bool {
  if term.block is some(block) { block.gain.is_defined(point) } else { true }
}

pub spec fn have_gains(terms: [Term], point: [Int]) -> Bool {
  every term in terms { has_gain(term, point) }
}

pub spec fn is_defined(diagram: Diagram, point: [Int]) -> Bool {
  every _, terms in diagram.equations { have_gains(terms, point) }
}

pub spec fn solves(values: Values, diagram: Diagram, point: [Int]) -> Bool {
  every signal, terms in diagram.equations { values.of(signal) == total(terms, point, values) }
}

// Reports whether the inputs, the output and the kept signals have the same values in both.
pub spec fn agree(a: Values, b: Values, diagram: Diagram) -> Bool {
  (every input in diagram.inputs { a.of(input) == b.of(input) })
    and a.of(diagram.output) == b.of(diagram.output)
    and every signal in diagram.kept { a.of(signal) == b.of(signal) }
}

// Reports whether `diagram` has a solution with these values for its inputs, its output and its
// kept signals.
pub spec fn allows(diagram: Diagram, values: Values, point: [Int]) -> Bool {
  opaque
  any solution: Values {
    solves(solution, diagram, point) and agree(solution, values, diagram)
  }
}

// Reports whether both have the same relationship between inputs, output and kept signals.
pub spec fn is_equivalent(before: Diagram, after: Diagram, point: [Int]) -> Bool {
  opaque
  after.has_same_marks(before) and is_defined(after, point) and every values: Values {
    allows(before, values, point) == allows(after, values, point)
  }
}

pub spec fn are_distinct(names: [Text]) -> Bool {
  every later in 0..names.size {
    every earlier in 0..later { names[earlier] != names[later] }
  }
}

// Reports whether, for any values of all the inputs together, `whole` has a solution that `sum`
// gives the right value for.
pub spec fn adds_up(sum: Diagram, whole: Diagram, point: [Int]) -> Bool {
  opaque
  every given: Values { has_common_solution(sum, whole, point, given) }
}

pub spec fn has_common_solution(sum: Diagram, whole: Diagram, point: [Int], given: Values) -> Bool {
  any solution: Values {
    (every input in whole.inputs { solution.of(input) == given.of(input) })
      and solves(solution, whole, point)
      and solves(solution, sum, point)
  }
}
