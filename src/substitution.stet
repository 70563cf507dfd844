// Puts the instructor's values in place of their names.
import ./formula { Addend, Formula }
import ./symbols { Symbols }

// The value of each name that has one.
pub type Replacements = Map<Text, Formula>

// Returns the formula with the values put in, in lowest terms, or none if that divides by zero.
pub fn worked_out(written: Formula, replacements: Replacements) -> Formula? {
  filled = replaced(written, replacements)
  symbols = Symbols.new(filled.names())
  symbols.formula_of(try symbols.value_of(filled))
}

fn replaced(written: Formula, replacements: Replacements) -> Formula {
  match written {
    :number(_) => written
    :name(name) => replacements.get(name) else written
    :sum(addends) =>
      :sum(addends.map(it => Addend { ..it, formula: replaced(it.formula, replacements) }))
    :product(factors) => :product(factors.map(it => replaced(it, replacements)))
    :quotient(top, bottom) => :quotient(replaced(top, replacements), replaced(bottom, replacements))
    :power(base, power) => :power(replaced(base, replacements), power)
  }
}
