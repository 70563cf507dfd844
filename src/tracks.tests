import ./build
import ./source
import ./systems { Generated }

// Lists each track's signals, with > before the one that it joins.
fn routes(text: Str) -> List<Text> {
  of(build.system(source.parse("input: r\noutput: y\n{text}")).diagram).map(track => {
    signals = [track.source] + track.links.map(it => it.reader)
    if track.join is some(join) { "{signals.join(" ")} > {join.reader}" } else { signals.join(" ") }
  })
}

test "a feedback path with several blocks is one track" {
  expect routes("e = r - f\ny = G*e\nm = H*y\nf = F*m") == ["r e y", "y m f > e"]
}

test "the forward path doesn't take a short cut, whatever the order of the equations" {
  lines: List<Text> = ["a = r - H*c", "b = G1*a", "c = F*r + G2*b", "y = G3*c"]
  expect routes(lines.join("\n")) == ["r a b c y", "c > a", "r > c"]
  expect routes(lines.reversed().join("\n"))[0] == "r a b c y"
}

test "the forward path doesn't go through the sensor" {
  expect routes("e = r - m\ny = G*e\nm = H*y + N*r") == ["r e y", "y m > e", "r > m"]
  expect routes("e = -m + r\ny = G*e\nm = H*y + N*r") == ["r e y", "y m > e", "r > m"]
  expect routes("e = -r - f\ny = G*e\nm = H*y + N*r\nf = F*m")[0] == "r e y"
}

test "the forward path goes through the controller, and not the feedforward" {
  expect routes("e = r - H*v\nu = C*e + F*r\nv = P*u\ny = v + D*e")
    == ["r e u v y", "v > e", "e > y", "r > u"]
  expect routes("e = r - w\na = G1*e\nb = G2*a\nc = b + F*r\nw = G3*c\ny = G4*w + G5*e")[0]
    == "r e a b c w y"
}

// Takes each order in turn.
fn shuffled(take items: List<Text>) -> List<Text> {
  for at in 1..items.size { items.swap(at, each(0..=at)) }
  items
}

test "the forward path is the same in whatever order the terms are written" {
  error = shuffled(["+ r", "- m", "- F*y"]).join(" ")
  drive = shuffled(["+ K*e", "- L*m"]).join(" ")
  sensor = shuffled(["+ H*y", "+ N*r"]).join(" ")
  expect routes("e = {error}\nu = {drive}\ny = G*u\nm = {sensor}")[0] == "r e u y"
}

test "the longest loop gets a shared sensor, and a meter just ends" {
  expect routes("e = r - m\nu = K*e - m\ny = G*u\nm = H*y\nmeter = M*m")
    == ["r e u y", "y m > e", "m > u", "m meter"]
}

test "every term is on exactly one track" (generated: Generated) {
  diagram = build.system(source.parse(generated.file())).diagram
  var drawn = List<Use>()
  for track in of(diagram) {
    drawn.extend(track.links)
    if track.join is some(join) { drawn.push(join) }
  }

  expect drawn.size == generated.edges().size and Set.of(drawn).size == drawn.size
}
