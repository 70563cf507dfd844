import ./testing/disturbances { Disturbed }
import ./testing/files { system_of }
import ./testing/model

fn remaining(text: Str, input: Str) -> List<Text> {
  left = alone(system_of("input: r, d\noutput: y\n{text}").diagram, input)
  left.equations.map((signal, _) => "{signal} = {left.formula_for(signal).plain()}")
}

test "the other inputs' terms go, and the rest keep their order and signs" {
  text = "e = r - y\ny = P*(C*e + d) - F*r - H*y"
  expect remaining(text, "r") == ["e = r - y", "Σ1 = C*e", "y = P*Σ1 - F*r - H*y"]
  expect remaining(text, "d") == ["e = -y", "Σ1 = C*e + d", "y = P*Σ1 - H*y"]
}

test "a signal that isn't reached goes, unless it's kept" {
  text = "f = F*(r - f)\ng = G*f\ny = g + d"
  expect remaining(text, "d") == ["y = d"]
  expect remaining("keep: f\n{text}", "d") == ["f = 0", "y = d"]
}

test "what remains has just the terms that the input reaches" (disturbed: Disturbed) {
  whole = system_of(disturbed.file()).diagram
  edges = disturbed.edges()
  for input in disturbed.inputs() {
    (left, reached) = (alone(whole, input), disturbances.reached(edges, input))
    expect Set.of(left.equations.keys() + left.inputs)
      == reached.union(Set.of(disturbed.system.kept_signals()))
    for signal, terms in left.equations {
      meant = edges.filter(it => it.to == signal and reached.has(it.from))
      expect terms.map(it => it.sign is :minus) == meant.map(it => it.is_negative)
      expect terms.map(it => it.from) == meant.map(it => it.from)
    }
  }
}

test "each response is the plain solution with the other inputs at zero" (disturbed: Disturbed) {
  system = system_of(disturbed.file())
  found = of(system) catch _ {
    expect model.solve(disturbed.flows()) is none
    return
  }

  expect found.flat_map(it => it.start.inputs) == disturbed.inputs()
  for response in found {
    expected = disturbed.solution([(response.start.inputs[0], 1)])
    for signal, value in expected {
      expect model.value_of(system.symbols.formula_of(response.ratios[signal]), Map()) == value
    }
  }

  names = found.flat_map(it => it.steps).flat_map(it => it.definitions).map(it => it.block.label)
  expect names.map(it => it.plain()) == List.filled_by(names.size, at => "T{at + 1}")
}

test "a new block's letter is free in every part" {
  found = of(system_of("input: r, d\noutput = A*r + B*r + T*d"))
  expect found[0].steps[0].definitions[0].block.label.plain() == "W1"
}
