// Generated formulas, in every shape that the parser and the steps can build.
import ../formula { Addend, Formula, Sign }

pub table Atom | text: Str {
  letter       | "s"
  capital      | "G"
  numbered     | "G12"
  subscripted  | "K_p"
  word         | "motor"
  long_word    | "motor_speed"
  greek        | "Σ1"
  primed       | "e2′"
  digit        | "2"
  decimal      | "0.25"
}

type Power = Int where 0 <= it <= 12

// Each of these changes a stack of formulas. `lengthen` adds to a sum, where `add` nests it.
pub type Action =
  | push(Atom)
  | negate
  | raise(Power)
  | add(Sign)
  | lengthen(Sign)
  | multiply
  | divide

// An action that finds too few formulas on the stack uses the atom beside it.
pub data Recipe { actions: [(Action, Atom); 24] }

fn Atom.formula(self) -> Formula {
  if self is :digit | :decimal { :number(@text) } else { :name(@text) }
}

pub fn Recipe.formula(self) -> Formula {
  var stack = List<Formula>()
  for (action, spare) in @actions {
    if action is :push(atom) {
      stack.push(atom.formula())
      continue
    }

    last = stack.pop() else spare.formula()
    if action is :negate {
      stack.push(formula.signed(:minus, last))
    } else if action is :raise(power) {
      stack.push(:power(last, power))
    } else if stack.pop() is some(first) {
      stack.push(combined(first, action, last))
    } else {
      stack.push(combined(last, action, spare.formula()))
    }
  }

  formula.product(stack)
}

fn combined(left: Formula, action: Action, right: Formula) -> Formula {
  match action {
    :lengthen(sign) if left is :sum(addends) =>
      formula.sum(addends + [Addend { sign, formula: right }])
    :add(sign) | :lengthen(sign) =>
      formula.sum([Addend { sign: :plus, formula: left }, Addend { sign, formula: right }])
    :divide => formula.quotient(left, right)
    else => formula.product([left, right])
  }
}
