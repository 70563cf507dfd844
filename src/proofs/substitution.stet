// Why replacing names by formulas is the same as giving the names those formulas' values.
part of substitution

spec fn are_replacements(replacements: Replacements, all: [Given]) -> Bool {
  (every given in all { replacements.has(given.name) }) and every name, written in replacements {
    any given in all { given.name == name and given.formula == written }
  }
}

spec fn is_replaced(filled: Formula, written: Formula, replacements: Replacements) -> Bool {
  match written {
    :number(_) => filled == written
    :name(name) => filled == (replacements.get(name) else written)
    :sum(addends) => filled is :sum(parts)
      and parts.size == addends.size
      and every at, addend in addends {
        parts[at].sign == addend.sign
          and is_replaced(parts[at].formula, addend.formula, replacements)
      }
    :product(factors) => filled is :product(parts)
      and parts.size == factors.size
      and every at, factor in factors { is_replaced(parts[at], factor, replacements) }
    :quotient(top, bottom) => filled is :quotient(above, below)
      and is_replaced(above, top, replacements)
      and is_replaced(below, bottom, replacements)
    :power(base, power) =>
      filled is :power(inner, count) and count == power and is_replaced(inner, base, replacements)
  }
}

proof fn is_the_answer(
  answer: Answer,
  filled: Formula,
  written: Formula,
  replacements: Replacements,
  all: [Given],
) {
  require answer.symbols.is_value(answer.exact, filled)
  require is_replaced(filled, written, replacements)
  require are_replacements(replacements, all)
  claim answer.is_for(written, all)

  prove every before: Values {
    every after: Values {
      if are_put_in(after, before, all) and is_finite(written, after) {
        is_finite(filled, before) and value(filled, before) == value(written, after)
      }
    }
  } by {
    same_value(filled, written, replacements, all, before, after)
  }
}

proof fn same_value(
  filled: Formula,
  written: Formula,
  replacements: Replacements,
  all: [Given],
  before: Values,
  after: Values,
) {
  require is_replaced(filled, written, replacements), are_replacements(replacements, all)
  require are_put_in(after, before, all), is_finite(written, after)
  claim is_finite(filled, before) and value(filled, before) == value(written, after)

  match written {
    :number(_) | :name(_) => {}
    :sum(addends) => if filled is :sum(parts) {
      prove every at, addend in addends {
        is_finite(parts[at].formula, before)
          and value(parts[at].formula, before) == value(addend.formula, after)
      } by {
        same_value(parts[at].formula, addend.formula, replacements, all, before, after)
      }

      same_sum(parts, addends, before, after)
    }
    :product(factors) => if filled is :product(parts) {
      prove every at, factor in factors {
        is_finite(parts[at], before) and value(parts[at], before) == value(factor, after)
      } by {
        same_value(parts[at], factor, replacements, all, before, after)
      }

      same_product(parts, factors, before, after)
    }
    :quotient(top, bottom) => if filled is :quotient(above, below) {
      same_value(above, top, replacements, all, before, after)
      same_value(below, bottom, replacements, all, before, after)
    }
    :power(base, _) => if filled is :power(inner, _) {
      same_value(inner, base, replacements, all, before, after)
    }
  }
}

proof fn same_sum(parts: [Addend], addends: [Addend], before: Values, after: Values) {
  require parts.size == addends.size
  require every at, addend in addends {
    parts[at].sign == addend.sign
      and value(parts[at].formula, before) == value(addend.formula, after)
  }

  claim meaning.sum_of(parts, before) == meaning.sum_of(addends, after)
  decreases parts.size

  if parts.size > 0 {
    same_sum(parts[..parts.size - 1], addends[..parts.size - 1], before, after)
  }
}

proof fn same_product(parts: [Formula], factors: [Formula], before: Values, after: Values) {
  require parts.size == factors.size
  require every at, factor in factors { value(parts[at], before) == value(factor, after) }
  claim meaning.product_of(parts, before) == meaning.product_of(factors, after)
  decreases parts.size

  if parts.size > 0 {
    same_product(parts[..parts.size - 1], factors[..parts.size - 1], before, after)
  }
}
