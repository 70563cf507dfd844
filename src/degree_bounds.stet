// Bounds the degrees of two polynomials' common divisor by residues, which is much quicker than
// finding it.
import ./polynomial { Polynomial, Powers, power_of }
import ./residues {
  Residue, of_integer, product, quotient, raised, scrambled, subtract_multiple, sum,
}

// A polynomial in one unknown, as its coefficients from the lowest power up.
type Image = List<Residue>

// Returns, for each of `symbols`, what's left when it's an unknown times its number, and every
// other symbol is just its number.
fn images(value: Polynomial, degrees: Powers, symbols: [Size]) -> List<Image> {
  point = List.filled_by(degrees.size, symbol => scrambled(symbol))
  var all = symbols.map(symbol => List<Residue>.filled(degrees[symbol] + 1, 0))
  for monomial in value.monomials {
    var number = of_integer(monomial.coefficient)
    for symbol, power in monomial.powers {
      if power > 0 { number = product(number, raised(point[symbol], power)) }
    }

    for at, symbol in symbols {
      edit coefficient = all[at][power_of(monomial.powers, symbol)]
      coefficient = sum(coefficient, number)
    }
  }

  all
}

// Returns the degree of their greatest common divisor, by Euclid's algorithm.
fn common_degree(take a: Image, take b: Image) -> Size {
  loop {
    while b.last() == 0 { _ = b.pop() }
    leading = b.last() else return a.size - 1
    scale = quotient(1, leading)
    while a.size >= b.size {
      factor = product(a[a.size - 1], scale)
      if factor != 0 { subtract_multiple(edit a[a.size - b.size..], factor, b) }
      _ = a.pop()
    }

    swap(edit a, edit b)
  }
}

// Returns, for each symbol, a power that no common divisor's degree is above. It's nearly always
// the degree of the greatest.
pub fn common_degrees(a: Polynomial, b: Polynomial) -> Powers {
  (a_degrees, b_degrees) = (a.degrees(), b.degrees())
  var bounds: Powers =
    List.filled_by(a_degrees.size, symbol => min(a_degrees[symbol], power_of(b_degrees, symbol)))
  symbols = polynomial.symbols_in(bounds)
  (left, right) = (images(a, a_degrees, symbols), images(b, b_degrees, symbols))
  for at, symbol in symbols {
    // If an image keeps its degree, then so does that of each of its factors.
    if left[at].last() != 0 { bounds[symbol] = common_degree(left[at], right[at]) }
  }

  polynomial.without_last_zeros(bounds)
}
