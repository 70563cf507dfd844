import ./testing/files { refusal }
import ./testing/model { value_of }
import ./testing/reading
import ./testing/recipes { Recipe }
import ./testing/systems { Spelling }

fn read_back(line: Str) -> Text {
  equation = parse(line).equations[0]
  "{equation.signal} = {equation.formula.plain()}"
}

test "an equation can be in words or in symbols" {
  expect read_back("error equals target minus measurement") == "error = target - measurement"
  expect read_back("output equals motor times error") == "output = motor*error"
  expect read_back("y equals x over 2 plus z") == "y = x/2 + z"
  expect read_back("θ = ω × 2 − a·b  # a comment") == "θ = ω*2 - a*b"
  expect read_back("overshoot = minus plush times timesheet") == "overshoot = -plush*timesheet"
}

test "operators bind as they do in algebra" {
  expect read_back("y = K / (s*(s + 1)) * e") == "y = (K/(s*(s + 1)))*e"
  expect read_back("y = -s^2*x - (a - b)") == "y = -s^2*x - (a - b)"
  expect read_back("y = a/b/c + 0.25 * -x") == "y = (a/b)/c + 0.25*(-x)"
  expect read_back("y = (s^2)^3*x") == "y = (s^2)^3*x"
  expect read_back("y = a*-s^2/-2^2*x") == "y = (a*(-s^2)/(-2^2))*x"
}

test "any formula is read as algebra reads it, in any spelling" (
  recipe: Recipe,
  spelling: Spelling,
) {
  text = recipe.formula().plain().replace("′", "")
  parsed = parse(systems.spelled("y = {text}", spelling)) catch e {
    expect e.message.ends_with("a power can't be above 1000") and text.count("^") >= 3
    return
  }

  (found, meant) = (parsed.equations[0].formula, reading.plain_identity(text)[0])
  expect value_of(found, Map()) == value_of(meant, Map()) and found.names() == meant.names()
}

test "a numbered name is the same with or without its underscore" {
  expect read_back("x_1 = G_12*K_p*a1_2") == "x1 = G12*K_p*a1_2"
}

test "the title, input, output and keep lines are read, and comments are skipped" {
  source = parse("\u{feff}# note\r\ntitle: Lab #2\n\ninput: r\noutput: y # c\nkeep: a, b\nkeep: c")
  expect source.title?.text == "Lab #2" and source.inputs == [Mention { text: "r", line: 4 }]
  expect source.output?.text == "y" and source.kept.map(it => it.text) == ["a", "b", "c"]
  expect parse("input: r, d_1,n").inputs.map(it => it.text) == ["r", "d1", "n"]
}

test "values can be on several lines, and are written like any coefficient" {
  text = "values: G_1 = 10/(s+1), H = -0.50 # c\ny = r\nvalues: C equals K plus 3 over s"
  expect parse(text).given.map(it => "{it.line}: {it.name} = {it.formula.plain()}")
    == ["1: G1 = 10/(s + 1)", "1: H = -0.50", "3: C = K + 3/s"]
}

test "a mistake in a value is refused, with its place" {
  expect refusal(parse, "values:") == "line 1: column 8: expected a name"
  expect refusal(parse, "values: G") == "line 1: column 10: expected ="
  expect refusal(parse, "values: G =") == "line 1: column 12: expected a name, a number or ("
  expect refusal(parse, "values: G = 0,5") == "line 1: column 15: expected a name"
  expect refusal(parse, "values: G = 1/2s")
    == "line 1: column 16: expected the end of the line (a product needs a *)"
  expect refusal(parse, "values: G = s^1001").ends_with("a power can't be above 1000")
}

test "a mistake is refused, with its place" {
  expect refusal(parse, "\ny = G(s)*e")
    == "line 2: column 6: expected the end of the line (a product needs a *)"
  expect refusal(parse, "output = G(s)*e")
    == "line 1: column 11: expected the end of the line (a product needs a *)"
  expect refusal(parse, "y G") == "line 1: column 3: expected ="
  expect refusal(parse, "y = (a + b") == "line 1: column 11: expected an operator or )"
  expect refusal(parse, "y = a +") == "line 1: column 8: expected a name, a number or ("
  expect refusal(parse, "y = 1.*a") == "line 1: column 5: expected a name, a number or ("
  expect refusal(parse, "y = times") == "line 1: column 5: expected a name"
  expect refusal(parse, "y = s^-1") == "line 1: column 7: expected a whole number as the power"
  expect refusal(parse, "input: a\ninput: b") == "line 2: column 1: there's already an input"
  expect refusal(parse, "input: a b") == "line 1: column 10: expected the end of the line"
  expect refusal(parse, "input: a,") == "line 1: column 10: expected a name"
  expect refusal(parse, "output: a, b") == "line 1: column 10: expected the end of the line"
  expect refusal(parse, "kept: a")
    .ends_with("only title, input, output, keep or values can come before a colon")
  expect refusal(parse, "y = {"(".repeat(500)}") == "line 1: the brackets are nested too deeply"
}

test "a signal that's named like a heading is read like any other" {
  name = each("title", "input", "output", "keep", "values")
  side = each("G*e", "G(s)*e", "2 e", "(a + b", "a, b", "")
  other = "y".repeat(name.size)
  expect refusal(parse, "{name} = {side}") == refusal(parse, "{other} = {side}")
}

test "powers are bounded, even when they're nested" {
  expect refusal(parse, "y = s^1000*(s^10 + 1)^100") == "accepted"
  for power in ["s^1001", "(s^10 + 1)^101", "s^99999999999999999999"] {
    expect refusal(parse, "y = {power}").ends_with("a power can't be above 1000")
  }
}

test "divisions are bounded, since each one nests the formula" {
  expect refusal(parse, "y = r{"/a".repeat(200)}") == "accepted"
  expect refusal(parse, "y = r{"/a".repeat(201)}")
    .ends_with("divisions can't nest more than 200 deep")
}

fn depth(written: Formula) -> Int {
  parts: List<Formula> = match written {
    :number(_) | :name(_) => []
    :sum(addends) => addends.map(it => it.formula)
    :product(factors) => factors
    :quotient(top, bottom) => [top, bottom]
    :power(base, _) => [base]
  }

  1 + (parts.map(depth).max() else 0)
}

test "whatever is repeated, in brackets or not, a formula is refused or stays shallow" {
  piece = each("+a", "-a", "*a", "*-a", "/a", "*a/a", "/(a/a)", "/-a^1")
  (brackets, repeats) = each((1, 1500), (30, 50), (150, 10), (1500, 1))
  text = "{"(".repeat(brackets)}r{"{piece.repeat(repeats)})".repeat(brackets)}"
  parsed = parse("y = {text}") catch e {
    expect brackets >= 200 or piece.has('/')
    expect e.message.contains("nest")
    return
  }

  expect depth(parsed.equations[0].formula) <= 1000
}

test "any text is read or refused" (text: Text) {
  _ = refusal(parse, "y = {text}") + refusal(parse, "values: {text}") + refusal(parse, text)
}
