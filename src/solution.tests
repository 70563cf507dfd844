import ./testing/files { system_of }
import ./testing/samples { Sample }
import ./testing/tangles { Tangle }

// Verifies stages that are written by hand, and returns y as a multiple of r.
fn verdict(texts: [Str]) -> Text {
  // The unused signal gives every stage the same symbols.
  systems = texts.map(it => system_of("input: r\noutput: y\nall = G*H*r\n{it}"))
  solution = verified(systems.map(it => it.diagram)) else return "rejected"
  systems[0].symbols.formula_of(solution["y"]).plain()
}

const servo = "e = r - H*y\ny = G*e"

test "a right reduction is solved" {
  expect verdict([servo, "y = G*r - G*H*y", "y = G/(1 + G*H)*r"]) == "G/(1 + G*H)"
  expect verdict(["y = G*e + r\ne = H*r"]) == "1 + G*H"
}

test "a wrong reduction is rejected" {
  expect verdict([servo, "y = G/(1 - G*H)*r"]) == "rejected"
  expect verdict([servo, "y = G*r + G*H*y", "y = G/(1 + G*H)*r"]) == "rejected"
  expect verdict([servo]) == "rejected"

  // The output is right, but e has changed its meaning.
  expect verdict([servo, "e = r\ny = G/(1 + G*H)*e"]) == "rejected"
}

test "a reduction with large blocks is solved if it's right, and rejected if it's wrong" {
  large = "(G + H + 1)^5"
  start = "e = r - H*y\ny = e/{large}"
  (middle, last) = ("y = r/{large} - H/{large}*y", "y = r/({large} + H)")
  expect verdict([start, middle, last]) == verdict([last])
  expect verdict([start, middle.replace("-", "+"), last]) == "rejected"
}

test "a total by shares is the plain total" (tangle: Tangle, ratios: [(Sample, Sample); 2]) {
  var solution = Solution()
  for at in 0..5 {
    (top, bottom) = (ratios[at % 2].0.polynomial(), ratios[at / 3].1.polynomial())
    solution["x{at}"] = fraction.whole(top).divided_by(fraction.whole(bottom)) else fraction.one()
  }

  for _, terms in system_of(tangle.file()).diagram.equations {
    expect total_by_shares(terms, solution) == total(terms, solution)
  }
}

test "a response has to satisfy the whole system" {
  whole = system_of("input: r, d\nf = 2*r\noutput = f + d").diagram
  (zero, one) = (fraction.zero(), fraction.one())
  expect satisfies(Map.of_pairs([("r", zero), ("d", one), ("f", zero), ("output", one)]), whole)
  expect not satisfies(
    Map.of_pairs([("r", one), ("d", zero), ("f", zero), ("output", zero)]),
    whole,
  )
}
