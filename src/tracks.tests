import ./lesson
import ./testing/disturbances { Disturbed }
import ./testing/files { system_of }
import ./testing/systems { Generated }

// Lists each track's signals, with > before the one that it joins.
fn signals_on(text: Str) -> List<Text> {
  of(system_of("input: r\noutput: y\n{text}").diagram).map(track => {
    signals = [track.source] + track.links.map(it => it.reader)
    if track.join is some(join) { "{signals.join(" ")} > {join.reader}" } else { signals.join(" ") }
  })
}

test "a feedback path with several blocks is one track" {
  expect signals_on("e = r - f\ny = G*e\nm = H*y\nf = F*m") == ["r e y", "y m f > e"]
}

test "the forward path doesn't take a short cut, whatever the order of the equations" {
  lines: List<Text> = ["a = r - H*c", "b = G1*a", "c = F*r + G2*b", "y = G3*c"]
  expect signals_on(lines.join("\n")) == ["r a b c y", "c > a", "r > c"]
  expect signals_on(lines.reversed().join("\n"))[0] == "r a b c y"
}

test "the forward path doesn't go through the sensor" {
  expect signals_on("e = r - m\ny = G*e\nm = H*y + N*r") == ["r e y", "y m > e", "r > m"]
  expect signals_on("e = -m + r\ny = G*e\nm = H*y + N*r") == ["r e y", "y m > e", "r > m"]
  expect signals_on("e = -r - f\ny = G*e\nm = H*y + N*r\nf = F*m")[0] == "r e y"
}

test "the forward path goes through the controller, and not the feedforward" {
  expect signals_on("e = r - H*v\nu = C*e + F*r\nv = P*u\ny = v + D*e")
    == ["r e u v y", "v > e", "e > y", "r > u"]
  expect signals_on("e = r - w\na = G1*e\nb = G2*a\nc = b + F*r\nw = G3*c\ny = G4*w + G5*e")[0]
    == "r e a b c w y"
}

// Takes each order in turn.
fn shuffled(take items: List<Text>) -> List<Text> {
  for at in 1..items.size { items.swap(at, each(0..=at)) }
  items
}

test "the forward path is the same in whatever order the terms are written" {
  error = shuffled(["+ r", "- m", "- F*y"]).join(" ")
  drive = shuffled(["+ K*e", "- L*m"]).join(" ")
  sensor = shuffled(["+ H*y", "+ N*r"]).join(" ")
  expect signals_on("e = {error}\nu = {drive}\ny = G*u\nm = {sensor}")[0] == "r e u y"
}

test "the longest loop gets a shared sensor, and a meter just ends" {
  expect signals_on("e = r - m\nu = K*e - m\ny = G*u\nm = H*y\nmeter = M*m")
    == ["r e u y", "y m > e", "m > u", "m meter"]
}

test "every term is on exactly one track" (generated: Generated) {
  diagram = system_of(generated.file()).diagram
  var drawn = List<Use>()
  for track in of(diagram) {
    drawn.extend(track.links)
    if track.join is some(join) { drawn.push(join) }
  }

  expect drawn.size == generated.edges().size and Set.of(drawn).size == drawn.size
}

// Tries every route that has nothing subtracted, back from the end of `route` to the first input,
// and returns the most signals that one has.
fn most_signals(diagram: Diagram, route: [Text]) -> Int {
  signal = route[route.size - 1]
  if signal == diagram.inputs[0] { return route.size }
  terms = diagram.equations.get(signal) else return 0
  var most = 0
  for at, term in terms {
    is_added = term.sign is :plus or (at == 0 and terms.all(it => it.sign is :minus))
    if is_added and not route.has(term.from) {
      most = max(most, most_signals(diagram, route + [term.from]))
    }
  }

  most
}

fn expect_long_forward_path(diagram: Diagram) {
  var route: List<Text> = [diagram.inputs[0]]
  for link in of(diagram)[0].links {
    expect diagram.term(link).from == route.last() and not route.has(link.reader)
    route.push(link.reader)
  }

  expect route.last() == diagram.output and route.size >= most_signals(diagram, [diagram.output])
}

test "in every stage, no route with nothing subtracted has more signals than the forward path" (
  disturbed: Disturbed,
) {
  taught = lesson.of(each(disturbed.system.file(), disturbed.file())) catch _ { return }
  for stage in taught.stages { expect_long_forward_path(stage.diagram) }
}

type Number = Int where 0 <= it < 12

test "in a tangle of 12 signals, no route with nothing subtracted is longer than the forward path" (
  extras: [(Number, Number, Bool); 24],
  output: Number,
) {
  var text = "input: x0\noutput: x{max(output, 1)}\n"
  for number in 1..12 {
    terms = extras.filter(it => it.0 == number).map(it => "{if it.2 { "-" } else { "+" }} x{it.1}")
    text.add("x{number} = {terms.join(" ")} + x{number / 2}\n")
  }

  expect_long_forward_path(system_of(text).diagram)
}

test "the forward path passes every signal in a long row of small tangles" {
  var text = "v0 = r\ny = v40\n"
  for at in 1..=40 {
    before = "v{at - 1}"
    text.add("e{at} = {before} - H*w{at}\nu{at} = C*e{at} + F*{before}\n")
    text.add("w{at} = P*u{at} + Q*v{at}\nv{at} = w{at} + D*e{at}\n")
  }

  expect signals_on(text)[0].words().count() == 3 + 4 * 40
}

test "a diagram with too many routes to compare still gets a long forward path" {
  // Each a reads every b and each b every a, so a route has to take turns, and leave some b out.
  (a, b) = (List.filled_by(12, at => "a{at}"), List.filled_by(20, at => "b{at}"))
  lines = a.map(it => "{it} = r + {b.join(" + ")}") + b.map(it => "{it} = {a.join(" + ")}")
  expect signals_on("y = {b.join(" + ")}\n{lines.join("\n")}")[0].words().count() == 2 + 2 * 12
}
