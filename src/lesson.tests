import ./systems { Generated }

fn headings(text: Str) -> List<Text> {
  of("input: r\noutput: y\n{text}").stages[1..].map(it => it.heading)
}

test "a rename shares a stage with its neighbor" {
  expect headings("a = A*r\nb = B*r\nc = a + b\ny = c") == ["Step 1: Combine blocks in parallel"]
  expect headings("a = A*r\ny = a") == ["Step 1: Tidy the labels"]
  expect headings("y = A*r") == []
}

test "each kept signal has its own result" {
  results = of("keep: e\ne = r - output\noutput = K/s*e").results.map(it => plain(it))
  expect results == ["output/r = K/(s + K)", "e/r = s/(s + K)"]
}

test "every printed formula is true of the plain solution" (generated: Generated) {
  lesson = of(generated.file()) catch _ {
    expect systems.has_singular_part(generated.flows())
    return
  }

  expect lesson.stages.all(it => not it.identities.is_empty())
  var known = systems.solve(generated.flows()) else panic("equations with no solution were reduced")
  known["x0"] = 1
  identities = lesson.stages.flat_map(it => it.identities) + lesson.results

  // A new block or a primed signal is defined by the first formula for it.
  for identity in identities {
    if identity[0] is :name(name) and not known.has(name) {
      known[name] = systems.value_of(identity[1], known)
    }
  }

  for identity in identities {
    values = identity.map(it => systems.value_of(it, known))
    expect values.all(it => it == values[0])
  }
}
