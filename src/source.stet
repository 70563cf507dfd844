// Reads an equations file. README.md describes its lines.
import scan { Scanner }
import unicode
import ./formula { Addend, Formula, Sign }

pub data Equation { signal: Text, formula: Formula, line: Int }
pub data Mention { text: Text, line: Int }

// A value from a `values:` line.
pub data Given { name: Text, formula: Formula, line: Int }

pub data Source {
  title: Mention? = none,
  inputs: List<Mention> = [],
  output: Mention? = none,
  kept: List<Mention> = [],
  equations: List<Equation> = [],
  given: List<Given> = [],
}

// Why the equations were refused. `line` is none if no one line is at fault.
pub data Mistake { line: Int?, message: Text }

pub Mistake is Shown {
  fn text(self) -> Text {
    if @line is some(line) { "line {line}: {@message}" } else { @message }
  }
}

// Powers multiply when they're nested, and this bounds their product. Without it, a slip such as
// (s + 1)^20000000 would fill the memory.
const max_power = 1000

// Each division puts the formula so far inside a fraction, and deep formulas are slow to work on.
// This is as deep as brackets can go.
const max_divisions = 200

const digits = ascii_set("0123456789")
const operator_words: List<Text> = ["equals", "plus", "minus", "times", "over"]

pub fn parse(text: Str) -> Source {
  var source = Source {}
  for index, whole_line in text.trim_prefix("\u{feff}").lines() {
    line = index + 1
    content = whole_line.trim()
    if content.is_empty() or content.starts_with("#") { continue }
    source.add_line(whole_line, line) catch e {
      message = match e {
        scan.ParseError(error) => "column {error.column}: {error.message}"
        TooDeep(_) => "the brackets are nested too deeply"
      }

      fail Mistake { line, message }
    }
  }

  source
}

fn Source.add_line(edit self, text: Str, line: Int) {
  var input = scan.new(text, scan.Comments { line: "#" })
  first = parse_name(edit input)
  is_equation = not input.eat_token(":")
  if is_equation {
    @equations.push(Equation { signal: first, formula: parse_right_side(edit input), line })
  } else if first == "title" {
    if @title is not none { fail input.error_at(0, "there's already a title") }
    @title = Mention { text: input.eat_chars_while(_ => true).trim(), line }
  } else if first == "input" {
    if not @inputs.is_empty() { fail input.error_at(0, "there's already an input") }
    @inputs = parse_names(edit input, line)
  } else if first == "output" {
    if @output is not none { fail input.error_at(0, "there's already an output") }
    @output = Mention { text: parse_name(edit input), line }
  } else if first == "keep" {
    @kept.append(parse_names(edit input, line))
  } else if first == "values" {
    @given.push(parse_given(edit input, line))
    while input.eat_token(",") { @given.push(parse_given(edit input, line)) }
  } else {
    fail input.error_at(0, "only title, input, output, keep or values can come before a colon")
  }

  if input.skip_to_token() is not none {
    // Reading G(s) or 1/2s as a product would silently give a wrong answer.
    hint = if is_equation or first == "values" { " (a product needs a *)" } else { "" }
    fail input.error("expected the end of the line{hint}")
  }
}

fn parse_right_side(edit input: Scanner) -> Formula {
  if not eat_operator(edit input, ["="], "equals") { fail input.error("expected =") }
  parse_sum(edit input)
}

fn parse_given(edit input: Scanner, line: Int) -> Given {
  name = parse_name(edit input)
  Given { name, formula: parse_right_side(edit input), line }
}

fn parse_names(edit input: Scanner, line: Int) -> List<Mention> {
  var names: List<Mention> = [Mention { text: parse_name(edit input), line }]
  while input.eat_token(",") { names.push(Mention { text: parse_name(edit input), line }) }
  names
}

fn is_name_char(c: Char) -> Bool { unicode.is_letter(c) or c.is_digit() or c == '_' }

// G_1 and G1 are drawn the same, so they're the same name.
fn parse_name(edit input: Scanner) -> Text {
  _ = input.skip_to_token()
  start = input.offset()
  starts_well = input.peek() is some(first) and unicode.is_letter(first)
  name = input.eat_chars_while(is_name_char)
  if not starts_well or operator_words.has(name) { fail input.error_at(start, "expected a name") }

  if name.cut_last('_') is (base, some(index))
      and is_number(index)
      and base.chars.all(unicode.is_letter) {
    return "{base}{index}"
  }

  name
}

fn is_number(text: Str) -> Bool { not text.is_empty() and text.bytes.all(it => it.is_digit()) }

fn eat_operator(edit input: Scanner, symbols: [Str], word: Str) -> Bool {
  for symbol in symbols {
    if input.eat_token(symbol) { return true }
  }

  var ahead = copy input
  if ahead.eat_chars_while(is_name_char) != word { return false }
  input = ahead
  true
}

fn eat_sign(edit input: Scanner) -> Sign? {
  if eat_operator(edit input, ["+"], "plus") { return :plus }
  if eat_operator(edit input, ["-", "−"], "minus") { return :minus }
  none
}

fn parse_sum(edit input: Scanner) -> Formula {
  max_depth 200

  var addends = List<Addend>(), next: Sign? = eat_sign(edit input) else :plus
  while next is some(sign) {
    addends.push(Addend { sign, formula: parse_product(edit input) })
    next = eat_sign(edit input)
  }

  formula.sum(addends)
}

fn parse_product(edit input: Scanner) -> Formula {
  var factors: List<Formula> = [parse_factor(edit input)]
  loop {
    if eat_operator(edit input, ["*", "×", "·"], "times") {
      factors.push(parse_factor(edit input))
    } else if eat_operator(edit input, ["/"], "over") {
      factors = [formula.quotient(formula.product(factors), parse_factor(edit input))]
      if nested_divisions(factors[0]) > max_divisions {
        fail input.error("divisions can't nest more than {max_divisions} deep")
      }
    } else {
      return formula.product(factors)
    }
  }
}

// Returns the most fractions that any part is inside.
fn nested_divisions(outer: Formula) -> Int {
  match outer {
    :number(_) | :name(_) => 0
    :sum(addends) => addends.map(it => nested_divisions(it.formula)).max() else 0
    :product(factors) => factors.map(nested_divisions).max() else 0
    :quotient(top, bottom) => 1 + max(nested_divisions(top), nested_divisions(bottom))
    :power(base, _) => nested_divisions(base)
  }
}

fn parse_factor(edit input: Scanner) -> Formula {
  sign = eat_sign(edit input) else :plus
  base = parse_atom(edit input)
  if not input.eat_token("^") { return formula.signed(sign, base) }

  text = input.eat_word(digits)
  if text.is_empty() { fail input.error("expected a whole number as the power") }
  if text.to_int() is some(power) and power <= max_power / nested_power(base) {
    return formula.signed(sign, :power(base, power))
  }

  fail input.error("a power can't be above {max_power}")
}

// Returns the highest power that any part is raised to, and at least 1.
fn nested_power(outer: Formula) -> Int {
  match outer {
    :number(_) | :name(_) => 1
    :sum(addends) => addends.map(it => nested_power(it.formula)).max() else 1
    :product(factors) => factors.map(nested_power).max() else 1
    :quotient(top, bottom) => max(nested_power(top), nested_power(bottom))
    :power(base, power) => max(power, 1) * nested_power(base)
  }
}

fn parse_atom(edit input: Scanner) -> Formula {
  if input.eat_token("(") {
    inner = parse_sum(edit input)
    if not input.eat_token(")") { fail input.error("expected an operator or )") }
    return inner
  }

  start = input.offset()
  if input.peek() is some(first) and unicode.is_letter(first) {
    return :name(parse_name(edit input))
  }

  has_whole_part = not input.eat_while(digits).is_empty()
  is_complete = if input.eat(".") { not input.eat_while(digits).is_empty() } else { has_whole_part }
  if not is_complete { fail input.error_at(start, "expected a name, a number or (") }
  :number(input.text_since(start))
}
