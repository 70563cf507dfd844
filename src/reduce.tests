import ./testing/files { system_of }
import ./testing/model { Flow }
import ./testing/systems { Generated }

// Returns each step's move, with the rule and the value of each block that it makes.
fn story(text: Str) -> List<Text> {
  system = system_of("input: r\noutput: y\n{text}")
  steps(system).map(step => {
    made = step.definitions.map(it => {
      " {it.block.label.plain()} = {it.rule.plain()} = {system.symbols.formula_of(it.block.gain).plain()};"
    })

    "{step.move}{made.join("")}"
  })
}

fn ending(text: Str) -> List<Text> {
  last = steps(system_of("input: r\noutput: y\n{text}")).pop() else return []
  last.diagram.equations.map((signal, _) => "{signal} = {last.diagram.formula_for(signal).plain()}")
}

test "blocks in series multiply" {
  expect story("a = G1*r\ny = -G2*a") == ["series(\"a\") T1 = G1*G2 = G1*G2;"]
  expect ending("a = G1*r\ny = -G2*a") == ["y = -T1*r"]
}

test "blocks in parallel add, with their signs" {
  expect story("y = -A*r + B*r") == ["parallel(\"y\", 0, 1) T1 = B - A = B - A;"]
  expect ending("y = -A*r - r") == ["y = -T1*r"]
}

test "a loop divides by one minus its gain" {
  expect story("e = r - H*y\ny = G*e")[0].ends_with("T1 = G/(1 + G*H) = G/(1 + G*H);")
  expect story("e = r + H*y\ny = G*e")[0].ends_with("T1 = G/(1 - G*H) = G/(1 - G*H);")
  expect story("e = r - y\ny = -G*e")[0].ends_with("T1 = G/(1 - G) = G/(1 - G);")
  expect story("y = G*r - H*y")[0].ends_with("T1 = G/(1 + H) = G/(1 + H);")
  expect ending("e = r - m\ny = G*e\nm = H*y") == ["y = T1*r"]
}

test "nested loops close from the inside" {
  told = story("e = r - y\nu = K*e - F*v\nv = u/(s + 1)\ny = v/s")
  expect told[0].starts_with("feedback(\"u\", \"v\", 1)")
  expect told[told.size - 2].ends_with("= K/(s^2 + (1 + F)*s + K);")
}

test "a signal that leads nowhere is dropped" {
  expect story("y = G*r\nmeter = M*y") == ["drop(\"meter\")"]
}

test "a new block doesn't take one of the instructor's names" {
  expect ending("y = T2*r + W*r") == ["y = M1*r"]
}

const interlocked = """
  a = r - y + H1*c
  b = G1*a - H2*y
  c = G2*b
  y = G3*c
  """

test "interlocked loops lose an inner signal, and then close" {
  told = story(interlocked)
  expect told[0].starts_with("eliminate(\"a\")")
  expect told.any(it => it.ends_with("= G1*G2*G3/(1 + G1*G2*G3 - G1*G2*H1 + G2*G3*H2);"))
  expect ending(interlocked).size == 1
}

test "a kept signal stays, and its loop still closes" {
  expect story("keep: e\ne = r - H*y\ny = G*e") == [
    "bypass(\"y\", [\"e\"]) T1 = G*H = G*H;",
    "self_loop(\"e\", 1) T2 = 1/(1 + T1) = 1/(1 + G*H);",
  ]
  expect ending("keep: e\ne = r - H*y\ny = G*e") == ["e = T2*r", "y = G*e"]
  expect ending("keep: meter\ny = G*r\nmeter = M*y") == []
}

test "a loop with a gain of 1 is refused, unless an outer loop changes it" {
  expect story("e = r + y/G\ny = G*e") fails Mistake {
    line: none,
    message: "the loop through y has a gain of exactly 1, so closing it would divide by zero",
  }

  expect story("u = r - H*y + u\ny = G*u").any(it => it.ends_with("= 1/H;"))
}

test "an outer loop is shortened until it joins a loop with a gain of 1" {
  told = story("keep: a, b\na = a + A*b\nb = b + B*y\ny = y + C*a + r")
  expect told[0].starts_with(`bypass("b", ["a"])`)
  expect told.any(it => it.starts_with(`bypass("y", ["a"])`))

  // An outer loop whose paths cancel changes nothing.
  expect story("a = a + y - y + r\ny = y + a") fails Mistake { line: none, .. }
}

fn flows_of(diagram: Diagram, system: System) -> List<Flow> {
  diagram.equations.entry_list().flat_map(entry => entry.value.map(term => {
    gain = model.value_of(system.symbols.formula_of(term.signed_gain()), Map())
    Flow { from: term.from, to: entry.key, gain }
  }))
}

test "every step agrees with a plain solution of the equations" (generated: Generated) {
  system = system_of(generated.file())
  taken = steps(system) catch _ {
    expect model.solve(generated.flows()) is none
    return
  }

  expected = model.solve(generated.flows()) else panic("equations with no solution were reduced")
  protected = Set.of(generated.kept_signals() + [generated.output_signal()])
  var named_blocks = Map<Text, Int>(), last = copy system.diagram
  for step in taken {
    solution = model.solve(flows_of(step.diagram, system)) else panic("a stage has no solution")
    expect protected.all(signal => solution.has(signal))
    for signal, value in solution {
      if not signal.ends_with("′") { expect value == expected[signal] }
    }

    // The rule that's printed for a block gives the value that's printed for it.
    for definition in step.definitions {
      value = model.value_of(system.symbols.formula_of(definition.block.gain), Map())
      expect model.value_of(definition.rule, named_blocks) == value
      named_blocks[definition.block.label.plain()] = value
    }

    last = step.diagram
  }

  expect Set.of(last.equations.keys()) == protected
  if protected.size == 1 {
    expect last.equations[last.output].map(it => it.from) == ["x0"]
  }
}
