// tracks.tests has more examples, which also list the branches.
import ./lesson
import ./testing/disturbances { Disturbed }
import ./testing/files { system_of }
import ./tracks

fn signals_on(text: Str) -> List<Text> {
  forward = tracks.of(system_of("input: r\noutput: y\n{text}").diagram)[0]
  [forward.source] + forward.links.map(it => it.reader)
}

// Lists the forward path of a chain whose last term is subtracted, beside a feedforward.
fn beside_feedforward(length: Int) -> Text {
  chain = List.filled_by(length, at => "x{at + 1} = G*x{at}").join("\n").replace("x0", "r")
  signals_on("{chain}\ny = F*r - x{length}").join(" ")
}

test "the forward path only takes a subtracted term on a much longer route" {
  expect beside_feedforward(4) == "r y"
  expect beside_feedforward(5) == "r x1 x2 x3 x4 x5 y"
}

// Takes each order in turn.
fn shuffled(take items: List<Text>) -> List<Text> {
  for at in 1..items.size { items.swap(at, each(0..=at)) }
  items
}

test "the forward path is the same in whatever order the terms are written" {
  error = shuffled(["+ r", "- m", "- F*y"]).join(" ")
  drive = shuffled(["+ K*e", "- L*m"]).join(" ")
  sensor = shuffled(["+ H*y", "+ N*r"]).join(" ")
  expect signals_on("e = {error}\nu = {drive}\ny = G*u\nm = {sensor}").join(" ") == "r e u y"
}

// Tries every route that has nothing subtracted, back from the end of `route` to the first input,
// and returns the most signals that one has.
fn most_signals(diagram: Diagram, route: [Text]) -> Int {
  signal = route[route.size - 1]
  if signal == diagram.inputs[0] { return route.size }
  terms = diagram.equations.get(signal) else return 0
  var most = 0
  for at, term in terms {
    is_added = term.sign is :plus or (at == 0 and terms.all(it => it.sign is :minus))
    if is_added and not route.has(term.from) {
      most = max(most, most_signals(diagram, route + [term.from]))
    }
  }

  most
}

fn expect_long_forward_path(diagram: Diagram) {
  var route: List<Text> = [diagram.inputs[0]]
  for link in tracks.of(diagram)[0].links {
    expect diagram.term(link).from == route.last() and not route.has(link.reader)
    route.push(link.reader)
  }

  expect route.last() == diagram.output and route.size >= most_signals(diagram, [diagram.output])
}

test "in every stage, no route with nothing subtracted has more signals than the forward path" (
  disturbed: Disturbed,
) {
  taught = lesson.of(each(disturbed.system.file(), disturbed.file())) catch _ { return }
  for stage in taught.stages { expect_long_forward_path(stage.diagram) }
}

type Number = Int where 0 <= it < 12

test "in a tangle of 12 signals, no route with nothing subtracted is longer than the forward path" (
  extras: [(Number, Number, Bool); 24],
  output: Number,
) {
  var text = "input: x0\noutput: x{max(output, 1)}\n"
  for number in 1..12 {
    terms = extras.filter(it => it.0 == number).map(it => "{if it.2 { "-" } else { "+" }} x{it.1}")
    text.add("x{number} = {terms.join(" ")} + x{number / 2}\n")
  }

  expect_long_forward_path(system_of(text).diagram)
}

test "the forward path passes every signal in a long row of small tangles" {
  var text = "v0 = r\ny = v40\n"
  for at in 1..=40 {
    before = "v{at - 1}"
    text.add("e{at} = {before} - H*w{at}\nu{at} = C*e{at} + F*{before}\n")
    text.add("w{at} = P*u{at} + Q*v{at}\nv{at} = w{at} + D*e{at}\n")
  }

  expect signals_on(text).size == 3 + 4 * 40
}

test "a diagram with too many routes to compare still gets a long forward path" {
  // Each a reads every b and each b every a, so a route has to take turns, and leave some b out.
  (a, b) = (List.filled_by(12, at => "a{at}"), List.filled_by(20, at => "b{at}"))
  lines = a.map(it => "{it} = r + {b.join(" + ")}") + b.map(it => "{it} = {a.join(" + ")}")
  expect signals_on("y = {b.join(" + ")}\n{lines.join("\n")}").size == 2 + 2 * 12
}
