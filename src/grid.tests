import ./testing/files { system_of }
import ./testing/systems { Generated }

fn grid_of(text: Str, inputs: Str = "r") -> Grid {
  of(system_of("input: {inputs}\noutput: y\n{text}").diagram)
}

// Spells out the forward path, with each circle and tap followed by the row that it leads to.
fn forward_line(text: Str, inputs: Str = "r") -> Text {
  grid = grid_of(text, inputs)
  grid.items
    .filter(it => it.track == 0)
    .map(item => {
      word: Text = match item.part {
        :label(signal) => signal
        :block(_) => "[]"
        :tap(branch) => ".{grid.lanes[branch].row}"
        :circle(branch, _) => "O{grid.lanes[branch].row}"
        :start | :end => "|"
      }

      word
    })
    .join(" ")
}

test "loops nest beneath the forward path" {
  expect forward_line("e = r - H*y\ny = G*e") == "| r O1 e [] .1 y |"
  expect forward_line("e = r - y\nu = K*e - F*y\ny = G*u") == "| r O2 e [] O1 u [] .1 .2 y |"
  expect forward_line("e = r - y - F*v\nv = G*e\ny = P*v") == "| r O2 O1 e [] v .1 [] .2 y |"
}

test "loops that follow each other share a row, and interlocked ones don't" {
  expect forward_line("a = r - b\nb = G*a\nc = b - y\ny = P*c") == "| r O1 a [] b .1 O1 c [] .1 y |"
  expect forward_line("a = r - c\nb = G*a - y\nc = P*b\ny = Q*c")
    == "| r O2 a [] O1 b [] c .2 [] .1 y |"
}

test "parallel paths nest above the forward path" {
  expect forward_line("y = A*r + B*r + C*r") == "| r .-2 .-1 [] O-1 O-2 y |"
}

test "a parallel path that feeds back is beneath the forward path, along with its feedback" {
  expect forward_line("e = r - H*a\nv = G*e\nw = P*v\na = F*e\ny = w + a")
    == "| r O2 e .1 [] v [] w O1 y |"
}

test "a loop on a parallel path is beneath that path" {
  rows = grid_of("a = r - H*b\nb = G*a\nc = r - F*d\nd = P*c\ny = b + d").lanes.map(it => it.row)
  expect rows == [0, 1, 2, 3]
}

test "further inputs come in from above, in the order that they're listed" {
  expect forward_line("e = r - y\ny = G*e + D*d", "r, d") == "| r O1 e [] O-1 .1 y |"
  expect forward_line("e = r - y\ny = G*e + D*d", "d, r") == "| d [] O1 .1 y |"
  expect grid_of("y = A*r + B*d + C*n", "r, d, n").lanes.map(it => it.row) == [0, -1, -2]
  expect forward_line("y = A*r + B*d + C*n", "r, d, n") == "| r [] O-1 O-2 y |"
}

test "noise on the feedback path comes in from beneath it" {
  expect grid_of("e = r - m\ny = G*e\nm = y + n", "r, n").lanes.map(it => it.row) == [0, 1, 2]
}

test "an input that's read in two places isn't drawn as feedback" {
  lines: List<Text> = ["u = C*r + w", "y = P*u + D*w", "w = {each("d + n", "W*d - n")}"]
  lanes = grid_of(each(lines, lines.reversed()).join("\n"), "r, d, n").lanes
  expect lanes.all(it => it.row <= 0 and not it.runs_left)
}

test "a lone minus sign gets a block" { expect forward_line("y = -r") == "| r [] y |" }

test "a loop on the forward path is always beneath it" (generated: Generated) {
  diagram = system_of(generated.file()).diagram
  grid = of(diagram)
  lanes = grid.lanes
  forward = [diagram.inputs[0]] + lanes[0].track.links.map(it => it.reader)
  expect lanes[0].row == 0 and forward.last() == diagram.output
  for index, lane in lanes {
    if index == 0 { continue }
    expect lane.row != 0
    from = forward.find(lane.track.source) else continue
    to = forward.find((lane.track.join else continue).reader) else continue
    expect lane.runs_left == (to <= from)

    // A feedforward path is only beneath it to stay beside another branch.
    is_alone = grid.items.all(it => it.track != index or it.tracks().size == 1)
    if to <= from or is_alone { expect (lane.row > 0) == (to <= from) }
  }

  for item in grid.items {
    expect item.tracks().all(it => lanes[it].row * lanes[item.track].row >= 0)
  }

  if lanes.all(it => not it.runs_left) and lanes[1..].all(it => it.track.join is not none) {
    expect lanes.all(it => it.row <= 0)
  }
}

test "whatever a side path reads and feeds, nothing above the forward path leads back" {
  signals: List<Text> = ["r", "a", "b", "c", "y", "p"]
  var sides: List<Text> = ["r", "G*a", "G*b", "G*c", signals[each(0..5)]]
  sides[4].add(" + F*{signals[each(0..6)]}")
  sides[each(0..4)].add(" + p")
  sides[each(0..5)].add(" - H*p")
  grid = grid_of(List.filled_by(5, at => "{signals[at + 1]} = {sides[at]}").join("\n"))
  for item in grid.items {
    lanes = item.tracks().map(it => grid.lanes[it])
    if lanes.any(it => it.runs_left) { expect lanes.all(it => it.row >= 0) }
  }
}
