import ./testing/disturbances { Disturbed }
import ./testing/model { value_of }
import ./testing/reading
import ./testing/systems { Generated }
import ./testing/tangles { Choices, Tangle }
import ./testing/valuations { Valued }

fn headings(text: Str) -> List<Text> {
  of("input: r\noutput: y\n{text}").stages[1..].map(it => it.heading)
}

test "a rename shares a stage with its neighbor" {
  expect headings("a = A*r\nb = B*r\nc = a + b\ny = c") == ["Step 1: Combine blocks in parallel"]
  expect headings("a = A*r\ny = a") == ["Step 1: Tidy the labels"]
  expect headings("y = A*r") == []
}

fn first_caption(text: Str) -> Text { of("input: r\noutput: y\n{text}").stages[1].caption }

test "each kind of caption names the right signals" {
  expect first_caption("y = A*r\nm = M*y").starts_with("Nothing reads `m`,")
  expect first_caption("a = A*r\ny = B*a") == "The blocks on each side of `a` multiply."
  expect first_caption("a = -r\ny = B*a").starts_with("Only a sign comes between `a` and")
  expect first_caption("y = A*r + B*r").starts_with("The two paths from `r` to `y` add")
  expect first_caption("e = K*r - y\ny = G*e").ends_with("What is left of `e` is called `e′`.")
  expect first_caption("y = r - H*y").starts_with("A loop leads from `y` back to itself")
  expect first_caption("e = r - y\ny = G*e + F*r").contains("the equation for `e` takes its place")
  expect first_caption("keep: e\ne = r - y\ny = G*e")
    .ends_with("`y` cannot be eliminated. It stays, but its equation takes its place in `e`.")
}

test "each kept signal has its own result" {
  results =
    of("keep: e\ne = r - output\noutput = K/s*e").result_section().identities.map(it => plain(it))
  expect results == ["output/r = K/(s + K)", "e/r = s/(s + K)"]
}

test "a new block avoids the names in the values" {
  steps = of("values: G = K/(T1*s + W)\ne = r - output\noutput = G*e").stages[1..]
  expect steps[0].identities.map(it => plain(it)) == ["M1 = G/(1 + G)", "output = M1*r"]
}

test "every formula in the plain text is true of the plain solution" (generated: Generated) {
  lesson = of(generated.file()) catch _ {
    expect model.solve(generated.flows()) is none
    return
  }

  expect lesson.stages.all(it => not it.identities.is_empty())
  identities = lesson.plain().lines().filter(it => it.starts_with("  ")).map(reading.plain_identity)
  expect identities.size
    == lesson.stages.sum(it => it.identities.size) + lesson.result_section().identities.size
  known = generated.known_values(identities)
  for identity in identities {
    values = identity.map(it => model.value_of(it, known))
    expect values.size >= 2 and values.all(it => it == values[0])
  }

  // It ends with the output and each kept signal, as multiples of the input.
  protected = Set.of([generated.output_signal()] + generated.kept_signals()).keys()
  expect identities.last_items(protected.size).map(it => it[0].plain())
    == protected.map(it => "{it}/x0")
  for result in identities.last_items(protected.size) {
    expect not result[1].names().any(it => known.has(it))
  }
}

// Checks that each formula, such as y/r = G, gives its signal's value.
fn expect_solution(ratios: [Identity], solution: Map<Text, Int>) {
  for ratio in ratios {
    expect value_of(ratio[1], Map()) == solution[ratio[0].names()[0]]
  }
}

test "equations are accepted just if they have one solution, in any order and whatever is kept" (
  tangle: Tangle,
) {
  if tangle.solution() is some(solution) {
    expect_solution(of(tangle.file()).result_section().identities, solution)
  } else {
    expect of(tangle.file()) fails source.Mistake { line: none, .. }
  }
}

// Reads the formulas in some of the plain text.
fn identities_in(text: Str) -> List<Identity> {
  text.lines().filter(it => it.starts_with("  ")).map(reading.plain_identity)
}

// Returns the plain text of the first stage and of each part, and then that of the result.
fn sections(lesson: Lesson) -> (List<Text>, Text) {
  text = lesson.plain()
  (body, some(result)) = text.cut_text("\nResult\n") else panic("there's no result")
  (body.split_text("\nResponse to ").map(it => Text(it)), result)
}

test "every formula in a part is true when the other inputs are zero" (disturbed: Disturbed) {
  lesson = of(disturbed.file()) catch _ {
    expect model.solve(disturbed.flows()) is none
    return
  }

  (inputs, edges, parts) =
    (disturbed.inputs(), disturbed.edges(), sections(lesson).0[1..].map(it => it))
  expect parts.size == inputs.size
  for at, input in inputs {
    identities = identities_in(parts[at])
    known = model.with_definitions(disturbed.solution([(input, 7)]), identities)
    for identity in identities {
      expect identity.all(it => value_of(it, known) == value_of(identity[0], known))
    }

    // The heading names the input, and the caption names just the signals that it doesn't reach.
    lines = parts[at].lines()
    expect lines[0] == "`{input}`"
    named = lines[1].split('`').list().chunks(2).filter_map(pair => pair.get(1).map(it => Text(it)))
    expect Set.of(named)
      == Set.of(edges.map(it => it.to)).difference(disturbances.reached(edges, input))
  }
}

test "the responses add up, for any values of the inputs" (disturbed: Disturbed, sizes: [i32; 3]) {
  lesson = of(disturbed.file()) catch _ { return }
  inputs = disturbed.inputs()
  given = List.filled_by(inputs.size, at => (copy inputs[at], model.reduced(sizes[at])))
  expected = disturbed.solution(given)
  signals = Set.of([disturbed.system.output_signal()] + disturbed.system.kept_signals()).keys()
  results = identities_in(sections(lesson).1)
  expect results.map(it => it[0].plain())
    == signals.flat_map(signal => inputs.map(input => "{signal}/{input}"))
  for at, ratios in results.chunks(inputs.size).list() {
    shares =
      List.filled_by(inputs.size, i => model.reduced(given[i].1 * value_of(ratios[i][1], Map())))
    expect model.reduced(shares.sum()) == expected[signals[at]]
  }
}

// Raises the numbers from 1 to `count` that follow `prefix`.
fn renumbered(text: Str, prefix: Str, count: Int, offset: Int) -> Text {
  var changed = Text(text)
  for number in reverse 1..=count {
    changed = changed.replace("{prefix}{number}", "{prefix}#{number + offset}")
  }

  changed.replace("#", "")
}

test "a part is reduced as its equations are alone, with its numbers running on" (
  disturbed: Disturbed,
) {
  lesson = of(disturbed.file()) catch _ { return }
  var step_count = 0, block_count = 0
  for at, input in disturbed.inputs() {
    told = copy sections(lesson).0[at + 1]
    (opening, _) = told.cut_text("\n\n")
    equations = opening.lines()[2..].filter(it => not it.ends_with(" = 0"))
    var file = "input: {input}\noutput: {disturbed.system.output_signal()}\n{equations.join("\n")}"
    for signal in disturbed.system.kept_signals() {
      if not opening.contains(" {signal} = 0\n") and not opening.ends_with(" {signal} = 0") {
        file.add("\nkeep: {signal}")
      }
    }

    single = of(file)
    (steps, blocks) = (single.stages.size - 1, single.stages.sum(it => it.made.size))
    meant = renumbered(sections(single).0[0], "Step ", steps, step_count)
    expect told.cut_text("\nStep ").1
      == renumbered(meant, "T", blocks, block_count).cut_text("\nStep ").1
    (step_count, block_count) = (step_count + steps, block_count + blocks)
  }
}

fn numbers_of(values: Map<Text, Text>) -> Map<Text, Int> {
  Map.of_pairs(values.map((name, text) => {
    (copy name, value_of(reading.plain_identity(text)[0], Map()))
  }))
}

// Whether the values are possible is judged by typing them into the equations.
fn expect_values_go_in(equations: Str, values: Map<Text, Text>) {
  without = of(equations) catch _ { return }
  results = identities_in(sections(without).1)
  known = numbers_of(values)
  is_possible = {
    _ = of(typed_in(equations, values))
    true
  } catch _ {
    false
  }

  undefined = results.first_where(it => divides_by_zero(it[1], known))
  told = of(valuations.with_values(equations, values)).plain() catch e {
    expect not is_possible
    if undefined is some(first) {
      expect e.message.starts_with("{first[0].plain()} divides by zero")
    }

    return
  }

  expect is_possible and undefined is none
  (before, after) = told.cut_text("\nWith the values\nThe Result, with these values put in.\n")
  expect before == without.plain() and (after is none) == values.is_empty()
  rest = after else return
  expect rest.starts_with(values.map((name, text) => "  {name} = {text}\n").join(""))
  answers = identities_in(rest).split_off(values.size)
  expect answers.map(it => (copy it[0], value_of(it[1], Map())))
    == results.map(it => (copy it[0], value_of(it[1], known)))
}

fn divides_by_zero(written: Formula, known: Map<Text, Int>) -> Bool {
  match written {
    :number(_) | :name(_) => false
    :sum(addends) => addends.any(it => divides_by_zero(it.formula, known))
    :product(factors) => factors.any(it => divides_by_zero(it, known))
    :quotient(top, bottom) =>
      value_of(bottom, known) == 0 or divides_by_zero(top, known) or divides_by_zero(bottom, known)
    :power(base, _) => divides_by_zero(base, known)
  }
}

test "an answer with values is the only solution of the equations with them, or else is refused" (
  tangle: Tangle,
  choices: Choices,
) {
  values = tangle.values(choices)
  if values.is_empty() or tangle.solution() is none { return }
  (file, known) = (valuations.with_values(tangle.file(), values), numbers_of(values))
  is_defined = not tangle.terms().any(it => divides_by_zero(it.coefficient.formula(), known))
  if is_defined and tangle.solution(known) is some(solution) {
    expect_solution(of(file).values_section().identities[values.size..], solution)
  } else {
    reason = {
      _ = of(file)
      ""
    } catch e {
      e.message
    }

    expect values.any((name, text) => reason.contains("{name} = {text}"))
  }
}

test "each formula with the values is the Result's, and the rest is as without them" (
  valued: Valued,
) {
  expect_values_go_in(valued.disturbed.file(), valued.values())
}

test "a loop's values are refused just when they'd be refused in its equations" {
  var values = Map<Text, Text>()
  for name in ["H", "G"] { values[name] = each(valuations.Value.all).text }
  expect_values_go_in("keep: e\ne = r - output/H\noutput = G*e", values)
}

test "the formulas with values are written just as if the values had been in the equations" (
  valued: Valued,
) {
  direct = of(typed_in(valued.disturbed.file(), valued.values())) catch _ { return }
  lesson = of(valued.file())
  if not valued.values().is_empty() {
    expect lesson.values_section().identities[valued.values().size..]
      == direct.result_section().identities
  }
}

fn typed_in(equations: Str, values: Map<Text, Text>) -> Text {
  var file = Text(equations)
  for name, text in values { file = with_word_replaced(file, name, "({text})") }
  file
}

fn with_word_replaced(text: Str, word: Str, replacement: Str) -> Text {
  var changed = ""
  for run in text.char_list().chunks_by(c => c is 'a'..='z' | 'A'..='Z' | '0'..='9' | '_') {
    piece = run.map(c => "{c}").join("")
    changed.add(if piece == word { replacement } else { piece })
  }

  changed
}
