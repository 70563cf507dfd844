// Converts between formulas and the exact fractions that they stand for.
import big { Integer }
import ./formula { Addend, Formula }
import ./fraction { Fraction }
import ./meaning { Values }
import ./polynomial { Monomial, Polynomial }
import ./rational

part proofs/symbols

// The names that coefficients are made of, in the order in which a product lists them.
pub type Symbols { names: List<Text>, numbers: Map<Text, Size> }
  // No two symbols share a number.
  claim every name, number in @numbers { @names.get(number) == name }

// The Laplace variable ends a product, and a sum is arranged by its falling powers.
pub const laplace = "s"

pub fn Symbols.new(names: [Text]) -> Symbols {
  // Sizes break ties between stems, so that G2 comes before G10.
  sorted =
    Set.of(names).keys().sorted_by(name => (name == laplace, stem(name), name.size, copy name))
  var numbers = Map<Text, Size>()
  for number, name in sorted { numbers[name] = number }
  Symbols { names: sorted, numbers }
}

// Returns a name without the digits at its end.
pub fn stem(name: Str) -> Text {
  name[..(name.bytes.find_last_where(it => not it.is_digit()) else -1) + 1]
}

// Reports whether `values` gives each symbol the number that `point` has for it.
pub spec fn Symbols.are_at(self, point: [Int], values: Values) -> Bool {
  every name, number in @numbers { values.of(name) == rational.whole(point.get(number) else 0) }
}

// Reports whether `exact` equals the formula, wherever that doesn't divide by zero.
pub spec fn Symbols.is_value(self, exact: Fraction, written: Formula) -> Bool {
  every p: [Int] {
    every values: Values {
      if @are_at(p, values) and meaning.is_finite(written, values) {
        exact.equals_at(p, meaning.value(written, values))
      }
    }
  }
}

// Returns none if the formula divides by zero.
pub fn Symbols.value_of(self, written: Formula) -> Fraction? {
  claim if result is some(exact) { @is_value(exact, written) }

  match written {
    :number(text) => decimal_value(text)
    :name(name) => fraction.whole(polynomial.symbol_power(@numbers[name], 1))
    :sum(addends) => {
      var sum = fraction.zero()
      for done, addend in addends {
        // The sum so far is right wherever none of its addends divides by zero.
        invariant @is_sum(sum, addends[..done])

        value = try @value_of(addend.formula)
        next = if addend.sign is :plus { sum.plus(value) } else { sum.minus(value) }
        proof sum_grows(self, addends, done, sum, value, next)
        sum = next
      }

      sum
    }
    :product(factors) => {
      var product = fraction.one()
      for done, factor in factors {
        invariant @is_product(product, factors[..done])

        product = product.times(try @value_of(factor))
      }

      product
    }
    :quotient(top, bottom) => (try @value_of(top)).divided_by(try @value_of(bottom))
    :power(base, power) => (try @value_of(base)).raised(power)
  }
}

fn whole_number(digits: [u8]) -> Integer {
  claim result.value() == value_of_digits(digits, 10)

  var number = Integer.from_int(0)
  for digit in digits {
    number = number.mul_int(10).add_int(digit.to_digit(10) else panic("a number is digits"))
  }

  number
}

fn decimal_value(text: Str) -> Fraction {
  claim every p: [Int] { result.equals_at(p, meaning.numeral(text)) }

  (whole, after_point) = text.bytes.cut('.')
  places = after_point else []
  digits = whole_number(concat([whole, places]))
  scale = Integer.from_int(10).pow(places.size)
  proof rational.whole_over_whole(digits.value(), scale.value())
  fraction.whole(polynomial.constant(digits)).divided_by(fraction.whole(polynomial.constant(scale)))
    else panic("a power of ten isn't zero")
}

// Writes a fraction as a textbook would, as in G/(1 + G*H) or K/(s^2 + (a + b)*s + K).
pub fn Symbols.formula_of(self, value: Fraction) -> Formula {
  var top = @addends(value.numerator), bottom = @addends(value.denominator)
  if bottom[0].sign is :minus { (top, bottom) = (opposites(top), opposites(bottom)) }
  if top is [Addend { sign: :minus, .. }, Addend { sign: :plus, .. }] { top.reverse() }
  if top.is_empty() or top.any(it => it.sign is :plus) {
    formula.quotient(formula.sum(top), formula.sum(bottom))
  } else {
    formula.signed(:minus, formula.quotient(formula.sum(opposites(top)), formula.sum(bottom)))
  }
}

fn opposites(addends: [Addend]) -> List<Addend> {
  addends.map(it => Addend { ..it, sign: it.sign.opposite() })
}

fn Symbols.addends(self, value: Polynomial) -> List<Addend> {
  s = @numbers.get(laplace) else return @expanded(value)
  var addends = List<Addend>()
  for group in value.coefficients_of(s).entry_list().sorted_by(it => -it.key) {
    parts = @expanded(group.value)
    if group.key == 0 {
      addends.append(parts)
      continue
    }

    sign = parts[0].sign
    coefficient = formula.sum(if sign is :plus { parts } else { opposites(parts) })
    addends.push(Addend {
      sign,
      formula: formula.product([coefficient, raised(laplace, group.key)]),
    })
  }

  addends
}

// Returns the monomials by rising degree, and then alphabetically.
fn Symbols.expanded(self, value: Polynomial) -> List<Addend> {
  value.monomials.reversed()
    .sorted_by(it => it.powers.sum(power => Int(power)))
    .map(it => @addend(it))
}

fn Symbols.addend(self, monomial: Monomial) -> Addend {
  var factors: List<Formula> = [:number(monomial.coefficient.magnitude.decimal())]
  for symbol, power in monomial.powers {
    if power > 0 { factors.push(raised(@names[symbol], power)) }
  }

  sign: formula.Sign = if monomial.coefficient.negative { :minus } else { :plus }
  Addend { sign, formula: formula.product(factors) }
}

fn raised(name: Str, power: Size) -> Formula {
  if power == 1 { :name(name) } else { :power(:name(name), power) }
}
