import ./testing/files { system_of }
import ./testing/systems { Generated }

// Lists each track's signals, with > before the one that it joins.
fn signals_on(text: Str) -> List<Text> {
  of(system_of("input: r\noutput: y\n{text}").diagram).map(track => {
    signals = [track.source] + track.links.map(it => it.reader)
    if track.join is some(join) { "{signals.join(" ")} > {join.reader}" } else { signals.join(" ") }
  })
}

test "a feedback path with several blocks is one track" {
  expect signals_on("e = r - f\ny = G*e\nm = H*y\nf = F*m") == ["r e y", "y m f > e"]
}

test "the forward path doesn't take a short cut, whatever the order of the equations" {
  lines: List<Text> = ["a = r - H*c", "b = G1*a", "c = F*r + G2*b", "y = G3*c"]
  expect signals_on(lines.join("\n")) == ["r a b c y", "c > a", "r > c"]
  expect signals_on(lines.reversed().join("\n"))[0] == "r a b c y"
}

test "the forward path doesn't go through the sensor" {
  expect signals_on("e = r - m\ny = G*e\nm = H*y + N*r") == ["r e y", "y m > e", "r > m"]
  expect signals_on("e = -m + r\ny = G*e\nm = H*y + N*r") == ["r e y", "y m > e", "r > m"]
  expect signals_on("e = -r - f\ny = G*e\nm = H*y + N*r\nf = F*m")[0] == "r e y"
}

test "the forward path goes through the controller, and not the feedforward" {
  expect signals_on("e = r - H*v\nu = C*e + F*r\nv = P*u\ny = v + D*e")
    == ["r e u v y", "v > e", "e > y", "r > u"]
  expect signals_on("e = r - w\na = G1*e\nb = G2*a\nc = b + F*r\nw = G3*c\ny = G4*w + G5*e")[0]
    == "r e a b c w y"
}

test "the longest loop gets a shared sensor, and a meter just ends" {
  expect signals_on("e = r - m\nu = K*e - m\ny = G*u\nm = H*y\nmeter = M*m")
    == ["r e u y", "y m > e", "m > u", "m meter"]
}

test "every term is on exactly one track" (generated: Generated) {
  diagram = system_of(generated.file()).diagram
  var drawn = List<Use>()
  for track in of(diagram) {
    drawn.extend(track.links)
    if track.join is some(join) { drawn.push(join) }
  }

  expect drawn.size == generated.edges().size and Set.of(drawn).size == drawn.size
}
