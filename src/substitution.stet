// Puts the instructor's values in place of their names.
import ./formula { Addend, Formula }
import ./fraction { Fraction }
import ./meaning { Values, is_finite, value }
import ./source { Given }
import ./symbols { Symbols }

part proofs/substitution

// What a formula comes to, in the symbols that remain.
pub data Answer { exact: Fraction, symbols: Symbols }

// The value of each name that has one.
pub type Replacements = Map<Text, Formula>

// Reports whether `after` is `before`, except that each name with a value has that value.
pub spec fn are_put_in(after: Values, before: Values, all: [Given]) -> Bool {
  (every given in all {
    is_finite(given.formula, before) and after.of(given.name) == value(given.formula, before)
  })
    and every name: Text {
      (any given in all { given.name == name }) or after.of(name) == before.of(name)
    }
}

// Reports whether it equals a formula with the values put in, wherever that doesn't
// divide by zero.
pub spec fn Answer.is_for(self, written: Formula, all: [Given]) -> Bool {
  opaque
  every p: [Int] {
    every before: Values {
      every after: Values {
        if @symbols.are_at(p, before)
            and are_put_in(after, before, all)
            and is_finite(written, after) {
          @exact.equals_at(p, value(written, after))
        }
      }
    }
  }
}

pub fn Answer.formula(self) -> Formula { @symbols.formula_of(@exact) }

// Returns none if the values make the formula divide by zero.
pub fn answer(written: Formula, replacements: Replacements) -> Answer? {
  claim every all: [Given] {
    if result is some(found) and are_replacements(replacements, all) { found.is_for(written, all) }
  }

  filled = replaced(written, replacements)
  symbols = Symbols.new(filled.names())
  found = Answer { exact: try symbols.value_of(filled), symbols }
  prove every all: [Given] {
    if are_replacements(replacements, all) { found.is_for(written, all) }
  } by {
    is_the_answer(found, filled, written, replacements, all)
  }

  found
}

// Lists the values that any of these names have, for a refusal.
pub fn values_in(names: [Text], all: [Given]) -> Text {
  inside = Set.of(names)
  all.filter(it => inside.has(it.name)).map(it => "{it.name} = {it.formula.plain()}").join(", ")
}

pub fn replacements_of(all: [Given]) -> Replacements {
  claim are_replacements(result, all)

  var replacements = Replacements()
  for given in all { replacements[given.name] = given.formula }

  replacements
}

pub fn replaced(written: Formula, replacements: Replacements) -> Formula {
  claim is_replaced(result, written, replacements)

  match written {
    :number(_) => written
    :name(name) => replacements.get(name) else written
    :sum(addends) =>
      :sum(addends.map(it => Addend { ..it, formula: replaced(it.formula, replacements) }))
    :product(factors) => :product(factors.map(it => replaced(it, replacements)))
    :quotient(top, bottom) => :quotient(replaced(top, replacements), replaced(bottom, replacements))
    :power(base, power) => :power(replaced(base, replacements), power)
  }
}
