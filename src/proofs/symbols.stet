// Why a sum or a product that's worked out a part at a time is its formula's value.
part of symbols

spec fn Symbols.is_sum(self, exact: Fraction, addends: [Addend]) -> Bool {
  every p: [Int] {
    every values: Values {
      if @are_at(p, values) and (every it in addends { meaning.is_finite(it.formula, values) }) {
        exact.equals_at(p, meaning.sum_of(addends, values))
      }
    }
  }
}

proof fn sum_grows(
  symbols: Symbols,
  addends: [Addend],
  done: Int,
  sum: Fraction,
  value: Fraction,
  next: Fraction,
) {
  require 0 <= done < addends.size
  require symbols.is_sum(sum, addends[..done]), symbols.is_value(value, addends[done].formula)
  require every p: [Int] {
    if sum.is_defined(p) and value.is_defined(p) {
      next.equals_at(
        p,
        if addends[done].sign is :plus {
          sum.at(p).plus(value.at(p))
        } else {
          sum.at(p).minus(value.at(p))
        },
      )
    }
  }

  claim symbols.is_sum(next, addends[..done + 1])

  prove every p: [Int] { rational.one().times(value.at(p)) == value.at(p) }
}

spec fn Symbols.is_product(self, exact: Fraction, factors: [Formula]) -> Bool {
  every p: [Int] {
    every values: Values {
      if @are_at(p, values) and (every it in factors { meaning.is_finite(it, values) }) {
        exact.equals_at(p, meaning.product_of(factors, values))
      }
    }
  }
}
