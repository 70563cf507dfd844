import ./reading
import ./systems { Generated }

fn headings(text: Str) -> List<Text> {
  of("input: r\noutput: y\n{text}").stages[1..].map(it => it.heading)
}

test "a rename shares a stage with its neighbor" {
  expect headings("a = A*r\nb = B*r\nc = a + b\ny = c") == ["Step 1: Combine blocks in parallel"]
  expect headings("a = A*r\ny = a") == ["Step 1: Tidy the labels"]
  expect headings("y = A*r") == []
}

fn first_caption(text: Str) -> Text { of("input: r\noutput: y\n{text}").stages[1].caption }

test "each kind of caption names the right signals" {
  expect first_caption("y = A*r\nm = M*y").starts_with("Nothing reads `m`,")
  expect first_caption("a = A*r\ny = B*a") == "The blocks on each side of `a` multiply."
  expect first_caption("a = -r\ny = B*a").starts_with("Only a sign comes between `a` and")
  expect first_caption("y = A*r + B*r").starts_with("The two paths from `r` to `y` add")
  expect first_caption("e = K*r - y\ny = G*e").ends_with("What is left of `e` is called `e′`.")
  expect first_caption("y = r - H*y").starts_with("A loop leads from `y` back to itself")
  expect first_caption("e = r - y\ny = G*e + F*r").contains("the equation for `e` takes its place")
  expect first_caption("keep: e\ne = r - y\ny = G*e")
    .ends_with("`y` cannot be eliminated. It stays, but its equation takes its place in `e`.")
}

test "each kept signal has its own result" {
  results = of("keep: e\ne = r - output\noutput = K/s*e").results.map(it => plain(it))
  expect results == ["output/r = K/(s + K)", "e/r = s/(s + K)"]
}

test "every formula in the plain text is true of the plain solution" (generated: Generated) {
  lesson = of(generated.file()) catch _ {
    expect systems.has_singular_part(generated.flows())
    return
  }

  expect lesson.stages.all(it => not it.identities.is_empty())
  identities = lesson.plain().lines().filter(it => it.starts_with("  ")).map(reading.plain_identity)
  expect identities.size == lesson.stages.sum(it => it.identities.size) + lesson.results.size
  known = generated.known_values(identities)
  for identity in identities {
    values = identity.map(it => systems.value_of(it, known))
    expect values.size >= 2 and values.all(it => it == values[0])
  }

  // It ends with the output and each kept signal, as multiples of the input.
  protected = Set.of([generated.output_signal()] + generated.kept_signals()).keys()
  expect identities.last_items(protected.size).map(it => it[0].plain())
    == protected.map(it => "{it}/x0")
  for result in identities.last_items(protected.size) {
    expect not result[1].names().any(it => known.has(it))
  }
}
