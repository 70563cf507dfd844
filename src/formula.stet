// Expressions as they're written and shown, before any algebra is done on them.

import ./meaning { Values, product_of, value }

pub table Sign | ascii: Str | glyph: Str {
  plus         | "+"        | "+"
  minus        | "-"        | "−"
}

pub fn Sign.times(self, other: Sign) -> Sign {
  if self == other { :plus } else { :minus }
}

pub fn Sign.opposite(self) -> Sign { @times(:minus) }

pub data Addend { sign: Sign, formula: Formula }

pub type Formula =
  | number(Text)  // digits, perhaps with a decimal point
  | name(Text)
  | sum(List<Addend>)  // A negation is a sum of one addend.
  | product(List<Formula>)
  | quotient(Formula, Formula)
  | power(Formula, Size)

pub fn one() -> Formula { :number("1") }

pub fn sum(take addends: List<Addend>) -> Formula {
  match addends {
    [] => :number("0")
    [Addend { sign: :plus, formula }] => formula
    else => :sum(addends)
  }
}

pub fn signed(sign: Sign, take formula: Formula) -> Formula { sum([Addend { sign, formula }]) }

// Leaves out factors of 1, and opens up factors that are products themselves.
pub fn product(factors: [Formula]) -> Formula {
  claim every values: Values { value(result, values) == product_of(factors, values) }

  var flat = List<Formula>()
  for done, factor in factors {
    invariant every values: Values {
      product_of(flat, values) == product_of(factors[..done], values)
    }

    spec before = flat
    if factor is :product(inner) {
      flat.extend(inner)
    } else if factor != one() {
      flat.push(factor)
    }

    prove every values: Values {
      product_of(flat, values) == product_of(before, values).times(value(factor, values))
    } by {
      meaning.one_changes_nothing(product_of(before, values), values)
      if factor is :product(inner) { meaning.product_of_join(before, inner, values) }
    }
  }

  prove every values: Values { value(one(), values) == product_of([], values) }

  prove every values: Values {
    if flat is [only] { product_of(flat, values) == value(only, values) }
  } by {
    meaning.product_of_one(flat[0], values)
  }

  match flat {
    [] => one()
    [only] => only
    else => :product(flat)
  }
}

pub fn quotient(take top: Formula, take bottom: Formula) -> Formula {
  claim every values: Values {
    value(result, values) == value(old top, values).over(value(old bottom, values))
  } by {
    meaning.one_changes_nothing(value(old top, values), values)
  }

  if bottom == one() { top } else { :quotient(top, bottom) }
}

// Returns every name, from left to right, with repeats.
pub fn Formula.names(self) -> List<Text> {
  match self {
    :number(_) => []
    :name(name) => [name]
    :sum(addends) => addends.flat_map(it => it.formula.names())
    :product(factors) => factors.flat_map(it => it.names())
    :quotient(top, bottom) => top.names() + bottom.names()
    :power(base, _) => base.names()
  }
}

// Writes it on one line, as an equations file would.
pub fn Formula.plain(self) -> Text {
  match self {
    :number(text) | :name(text) => text
    :sum(addends) => {
      var text = ""
      for at, addend in addends {
        if at > 0 {
          text.add(" {addend.sign.ascii} ")
        } else if addend.sign is :minus {
          text.add("-")
        }

        text.add(addend.formula.bracketed_if(addend.formula is :sum(_)))
      }

      text
    }
    :product(factors) =>
      factors.map(it => it.bracketed_if(it is :sum(_) | :quotient(_, _))).join("*")
    :quotient(top, bottom) => {
      above = top.bracketed_if(top is :sum(_) | :quotient(_, _))
      below = bottom.bracketed_if(bottom is :sum(_) | :product(_) | :quotient(_, _))
      "{above}/{below}"
    }
    :power(base, power) => "{base.bracketed_if(not base.is_atom())}^{power}"
  }
}

pub fn Formula.is_atom(self) -> Bool { self is :number(_) | :name(_) }

fn Formula.bracketed_if(self, is_needed: Bool) -> Text {
  if is_needed { "({@plain()})" } else { @plain() }
}
