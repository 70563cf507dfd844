import ./testing/files { refusal, system_of }
import ./testing/model
import ./testing/systems { Generated }

fn equations_of(text: Str) -> List<Text> {
  built = system_of(text).diagram
  built.equations.map((signal, _) => "{signal} = {built.formula_for(signal).plain()}")
}

test "each term keeps the sign that it's written with" {
  built = system_of("output = -a + r - G*output + (-2)*a - (-a)\na = r").diagram
  terms = built.equations["output"]
  expect terms.map(it => it.sign.ascii).join("") == "-+-++"
  expect terms.map(it => it.label().plain()) == ["1", "1", "G", "-2", "1"]
  expect terms.map(it => it.from) == ["a", "r", "output", "a", "a"]
}

test "each term has its sign, gain and signal, however it's written" (generated: Generated) {
  built = system_of(generated.file())
  (edges, flows) = (generated.edges(), generated.flows())
  expect Set.of(built.diagram.equations.keys()) == Set.of(edges.map(it => it.to))
  for signal, terms in built.diagram.equations {
    expect terms.map(it => it.sign is :minus)
      == edges.filter(it => it.to == signal).map(it => it.is_negative)
    expect flows.filter(it => it.to == signal) == terms.map(term => {
      gain = model.value_of(built.symbols.formula_of(term.signed_gain()), Map())
      model.Flow { from: term.from, to: signal, gain }
    })
  }
}

test "a coefficient can be on either side of its signal" {
  expect equations_of("e = r\noutput = K*e*G/(s + 1) + e/2")
    == ["e = r", "output = (K*G/(s + 1))*e + (1/2)*e"]
}

test "signals in brackets get their own summing circle" {
  expect equations_of("output = (Kp + Ki/s)*(r - (output - Σ1*r))")
    == ["Σ3 = output - Σ1*r", "Σ2 = r - Σ3", "output = (Kp + Ki/s)*Σ2"]
  expect equations_of("output = (r - output)") == ["output = r - output"]
  expect equations_of("output = -(r - output)") == ["Σ1 = r - output", "output = -Σ1"]
}

test "the input and the output can be named or found" {
  named = system_of("input: r\noutput: y\nkeep: r, y, y\ny = G*r").diagram
  expect named.inputs == ["r"] and named.output == "y" and named.kept == ["y"]
  expect system_of("output = (a + b)*e\ne = target - output").diagram.inputs == ["target"]
}

test "several inputs keep their order, and need no keeping" {
  built = system_of("input: d, r\nkeep: r, d\noutput = P*(r + w)\nw = W*d").diagram
  expect built.inputs == ["d", "r"] and built.kept.is_empty()
  expect equations_of(
    "input: target, measurement\nerror = target - measurement\noutput = motor*error"
  ) == ["error = target - measurement", "output = motor*error"]
}

test "an input that's listed twice, has an equation or misses the output is refused by name" {
  expect refusal(system_of, "input: r, load, load\noutput = G*r + load")
    == "line 1: load is listed twice as an input"
  expect refusal(system_of, "input: d1, d_1\noutput = d1")
    == "line 1: d1 is listed twice as an input"
  expect refusal(system_of, "input: r, d\noutput = r + d\nd = r")
    == "line 1: d can't be an input, since it has an equation"
  for inputs in ["r, noise", "noise, r"] {
    for more in ["", "m = y + noise", "x = G*x"] {
      expect refusal(system_of, "input: {inputs}\noutput: y\ny = G*r\n{more}")
        == "line 1: no path leads from the input noise to the output, y"
    }
  }

  expect refusal(system_of, "input: r, d\noutput = r + d - d") == "accepted"
}

test "each signal has to be reached by some input" {
  expect refusal(system_of, "input: r, d\noutput = r + d + x\nx = G*x")
    == "line 3: no path leads from any input to x"
}

test "equations that aren't a diagram are refused" {
  expect refusal(system_of, "") == "there are no equations"
  expect refusal(system_of, "output = r\noutput = r") == "line 2: output already has an equation"
  expect refusal(system_of, "output = G*r") == "name the input, with a line such as `input: r`"
  expect refusal(system_of, "y = r") == "name the output, with a line such as `output: y`"
  expect refusal(system_of, "input: output\noutput = r")
    == "line 1: output can't be the input, since it has an equation"
  expect refusal(system_of, "output: z\ny = r") == "line 1: the output, z, has no equation"
  expect refusal(system_of, "output = r\nkeep: G")
    == "line 2: G can't be kept, since it isn't a signal"
  expect refusal(system_of, "output = r + x\nx = G*x")
    == "line 2: no path leads from the input, r, to x"
  expect refusal(system_of, "output = r + r/(s - s)") == "line 1: `1/(s - s)` divides by zero"
  expect refusal(system_of, "error = target - measurement\noutput = motor*error")
    .starts_with("line 1: `measurement` has no signal in it")
  expect refusal(system_of, "output = r + G*(r + 1)").starts_with("line 1: `1` has no signal in it")
  for part in ["r*output", "G/r", "r^2", "r/output"] {
    expect refusal(system_of, "output = r + {part}").starts_with("line 1: `{part}` isn't linear")
  }
}

test "a lone name that's no signal is refused with the two ways to make it one" {
  reason = "has no signal in it: only the input and the names with equations are signals"
  hint = "Give d an equation, or list it after `input:`"
  for side in ["r + d", "r - d", "P*(r + d)", "d"] {
    expect refusal(system_of, "input: r\noutput = {side}") == "line 2: `d` {reason}. {hint}"
  }

  expect refusal(system_of, "output = r + -d") == "line 1: `-d` {reason}. {hint}"
  expect refusal(system_of, "output = r + G*d") == "line 1: `G*d` {reason}"
  expect refusal(system_of, "output = r + 1") == "line 1: `1` {reason}"
}

test "a sum in brackets avoids the names in the values" {
  expect equations_of("values: G = Σ1 + Σ_2\noutput = G*(r - output)")
    == ["Σ3 = r - output", "output = G*Σ3"]
}
