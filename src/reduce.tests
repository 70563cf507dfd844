import ./source

// Returns each step's move, with the rule and the value of each block that it makes.
fn story(text: Str) -> List<Text> {
  system = build.system(source.parse("input: r\noutput: y\n{text}"))
  steps(system).map(step => {
    made = step.definitions.map(it => {
      " {it.block.label.plain()} = {it.rule.plain()} = {system.symbols.formula_of(it.block.gain).plain()};"
    })

    "{step.move}{made.join("")}"
  })
}

fn ending(text: Str) -> List<Text> {
  last = steps(build.system(source.parse("input: r\noutput: y\n{text}"))).pop() else return []
  last.diagram.equations.map((signal, _) => "{signal} = {last.diagram.formula_for(signal).plain()}")
}

test "blocks in series multiply" {
  expect story("a = G1*r\ny = -G2*a") == ["series(\"a\") T1 = G1*G2 = G1*G2;"]
  expect ending("a = G1*r\ny = -G2*a") == ["y = -T1*r"]
}

test "blocks in parallel add, with their signs" {
  expect story("y = -A*r + B*r") == ["parallel(\"y\", 0, 1) T1 = B - A = -A + B;"]
  expect ending("y = -A*r - r") == ["y = -T1*r"]
}

test "a loop divides by one minus its gain" {
  expect story("e = r - H*y\ny = G*e")[0].ends_with("T1 = G/(1 + G*H) = G/(1 + G*H);")
  expect story("e = r + H*y\ny = G*e")[0].ends_with("T1 = G/(1 - G*H) = G/(1 - G*H);")
  expect story("e = r - y\ny = -G*e")[0].ends_with("T1 = G/(1 - G) = G/(1 - G);")
  expect story("y = G*r - H*y")[0].ends_with("T1 = G/(1 + H) = G/(1 + H);")
  expect ending("e = r - m\ny = G*e\nm = H*y") == ["y = T1*r"]
}

test "nested loops close from the inside" {
  told = story("e = r - y\nu = K*e - F*v\nv = u/(s + 1)\ny = v/s")
  expect told[0].starts_with("feedback(\"u\", \"v\", 1)")
  expect told[told.size - 2].ends_with("= K/(s^2 + (1 + F)*s + K);")
}

test "a signal that leads nowhere is dropped" {
  expect story("y = G*r\nmeter = M*y") == ["drop(\"meter\")"]
}

test "a new block doesn't take one of the instructor's names" {
  expect ending("y = T2*r + W*r") == ["y = M1*r"]
}
