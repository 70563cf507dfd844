// Puts the instructor's values in place of their names.
import ./formula { Addend, Formula }
import ./fraction { Fraction }
import ./meaning { Values, is_finite, value }
import ./source { Given, Mistake }
import ./symbols { Symbols }

part proofs/substitution

// What a formula comes to, in the symbols that remain.
pub data Answer { exact: Fraction, symbols: Symbols }

// The value of each name that has one.
pub type Replacements = Map<Text, Formula>

// Reports whether `after` is `before`, except that each name with a value has that value.
pub spec fn are_put_in(after: Values, before: Values, all: [Given]) -> Bool {
  (every given in all {
    is_finite(given.formula, before) and after.of(given.name) == value(given.formula, before)
  })
    and every name: Text {
      (any given in all { given.name == name }) or after.of(name) == before.of(name)
    }
}

// Reports whether it equals a result's right side with the values put in, wherever that doesn't
// divide by zero.
pub spec fn Answer.is_for(self, sides: [Formula], all: [Given]) -> Bool {
  opaque
  sides.get(1) is some(written) and every p: [Int] {
    every before: Values {
      every after: Values {
        if @symbols.are_at(p, before)
            and are_put_in(after, before, all)
            and is_finite(written, after) {
          @exact.equals_at(p, value(written, after))
        }
      }
    }
  }
}

pub fn Answer.formula(self) -> Formula { @symbols.formula_of(@exact) }

// Puts the values into the right side of each result. Fails if one then divides by zero.
pub fn answers(results: [List<Formula>], all: [Given]) -> List<Answer> {
  claim if succeeds {
    result.size == results.size and every at, answer in result { answer.is_for(results[at], all) }
  }

  replacements = replacements_of(all)
  var found = List<Answer>()
  for done, sides in results {
    invariant found.size == done and every at, answer in found { answer.is_for(results[at], all) }

    filled = replaced(sides[1], replacements)
    symbols = Symbols.new(filled.names())
    exact = symbols.value_of(filled) else fail division_by_zero(sides[0], sides[1], all)
    found.push(Answer { exact, symbols })
    proof is_the_answer(found[done], filled, sides, replacements, all)
  }

  found
}

fn division_by_zero(ratio: Formula, written: Formula, all: [Given]) -> Mistake {
  message = "{ratio.plain()} divides by zero with {values_in(written.names(), all)}"
  Mistake { line: none, message }
}

// Lists the values that any of these names have, for a refusal.
pub fn values_in(names: [Text], all: [Given]) -> Text {
  inside = Set.of(names)
  all.filter(it => inside.has(it.name)).map(it => "{it.name} = {it.formula.plain()}").join(", ")
}

pub fn replacements_of(all: [Given]) -> Replacements {
  claim are_replacements(result, all)

  var replacements = Replacements()
  for given in all { replacements[given.name] = given.formula }

  replacements
}

pub fn replaced(written: Formula, replacements: Replacements) -> Formula {
  claim is_replaced(result, written, replacements)

  match written {
    :number(_) => written
    :name(name) => replacements.get(name) else written
    :sum(addends) =>
      :sum(addends.map(it => Addend { ..it, formula: replaced(it.formula, replacements) }))
    :product(factors) => :product(factors.map(it => replaced(it, replacements)))
    :quotient(top, bottom) => :quotient(replaced(top, replacements), replaced(bottom, replacements))
    :power(base, power) => :power(replaced(base, replacements), power)
  }
}
