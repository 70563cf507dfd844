// Small generated polynomials, for the tests of the algebra.
import big { Integer }
import ../polynomial { Polynomial }

pub type Small = Int where -4 <= it <= 4
type SmallPower = Int where 0 <= it <= 2

pub data SampleMonomial { coefficient: Small, powers: [SmallPower; 3] }
pub data Sample { monomials: [SampleMonomial; 3] }

pub fn Sample.polynomial(self) -> Polynomial {
  var sum = polynomial.zero()
  for monomial in @monomials {
    var product = polynomial.constant(Integer.from_int(monomial.coefficient))
    for symbol, power in monomial.powers {
      product = product.times(polynomial.symbol_power(symbol, power))
    }

    sum = sum.plus(product)
  }

  sum
}

// Works out the value in plain numbers, without the code under test.
pub fn Sample.value(self, point: [Small; 3]) -> Int {
  @monomials.sum(it => {
    Int(it.coefficient) * point[0].pow(it.powers[0]) * point[1].pow(it.powers[1])
      * point[2].pow(it.powers[2])
  })
}
