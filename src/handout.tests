import ./build
import ./diagram { Diagram }
import ./responses
import ./testing/disturbances { Disturbed }
import ./testing/files { system_of }
import ./testing/layout {
  expect_no_clutter, expect_textbook_layout, expect_tidy_page, line_from, wire_of,
}
import ./testing/marks
import ./testing/model { value_of }
import ./testing/picture { Picture, pictures_in }
import ./testing/reading
import ./testing/svg as viewer
import ./testing/systems { Generated }
import ./testing/valuations { Valued }
import ./testing/wiring { flows_in, placed_blocks, terms_of, to_show, traced, written_terms }

fn page(text: Str) -> Text { svg(lesson.of("input: r\noutput: y\n{text}")) }

// Returns the text of each element of a class, in order.
fn contents(svg: Str, class: Str) -> List<Text> {
  svg.split_text("class='{class}'").list()[1..].map(it => copy (it.cut('>').1 else "").cut('<').0)
}

test "each stage has its picture and its formulas" {
  drawn = page("e = r - m\nu = K*e\ny = G*u\nm = H*y")
  pictures = drawn.split_text("class='diagram'").list()[1..]
  expect pictures.map(it => it.count("class='block'")) == [3, 2, 1]
  expect pictures.map(it => it.count("class='sum'")) == [1, 1, 0]
  expect pictures.map(it => it.count("class='next'")) == [2, 2, 0]
  expect pictures[0].contains("aria-label='e = r - m'")
  expect pictures[1].contains("aria-label='T1 = K*G = G*K'")
  expect pictures[2].contains("aria-label='T2 = T1/(1 + T1*H) = G*K/(1 + G*H*K)'")
  expect pictures[2].contains("aria-label='y/r = G*K/(1 + G*H*K)'")
}

test "of a block's two copies, only the one that the next step uses is outlined" {
  pictures = page("m = H*y\ne = r - m\nu = K*e - m\ny = G*u").split_text("class='diagram'").list()
  expect pictures[2].contains("aria-label='u = K*r - K*m - m'")
  expect pictures[3].contains("aria-label='u = K*r - T1*m'")
  expect pictures[2].count("class='next'") == 1
}

test "a block is colored only in the stage that makes it" {
  pictures =
    page("a = A*r\nb = B*a\ny = b + C*r + D*r\nkeep: b").split_text("class='diagram'").list()
  expect pictures[1..].map(it => it.count("class='block'")) == [4, 3, 2]
  expect pictures[1..].map(it => it.count(drawing.Role.made.fill)) == [0, 1, 1]
}

test "the signs are drawn as they're written" {
  expect contents(page("e = r - y\ny = G*e"), "sign") == ["+", "−"]
  expect contents(page("e = -r + y\ny = G*e"), "sign") == ["−", "+"]
  expect contents(page("e = -r - y\ny = G*e"), "sign") == ["−", "−"]
}

test "a kept signal is marked in every picture" {
  pictures = page("keep: e\ne = r - H*y\ny = G*e")
    .split_text("class='diagram'")
    .map(it => it.count("class='kept'"))
  expect pictures == [1, 1, 1, 1]  // The first is the legend.
}

test "a wire hops only where it crosses another" {
  expect not page("e = r - y\nu = K*e - F*y\ny = G*u").contains("A5 5")
  interlocked = page("a = r - c\nb = G*a - y\nc = P*b\ny = Q*c")
  expect interlocked.split_text("class='diagram'").list()[1].count("A5 5") == 1
}

test "a part's heading has its input's name in type" {
  drawn = svg(lesson.of("input: r, d_load\noutput = r + d_load"))
  subscript = "<tspan font-size='14' baseline-shift='-3'>load</tspan>"
  expect drawn.contains(
    ">Response to <tspan font-style='italic' fill='{drawing.ink}'>d{subscript}<"
  )
  expect not drawn.contains("`")
}

test "a picture that no step follows directly has no outlines" {
  pictures = svg(lesson.of("input: r, d\ne = r - output\nu = C*e\noutput = P*(u + d)"))
    .split_text("class='diagram'")
    .list()
  expect pictures[1..].map(it => it.count("class='next'")) == [0, 2, 1, 0, 1, 2, 0, 0]
}

test "a title can't break the file" {
  drawn = page("title: <b>R&D</b> \u{1}\ny = G*r")
  expect drawn.contains("<title>&lt;b&gt;R&amp;D&lt;/b&gt; \u{fffd}</title>")
    and not drawn.contains("<b>")
}

// The tests below read the SVG itself, with no help from the scene that it was drawn from.

test "each picture has its equations' signs, blocks and wires, and their solution" (
  generated: Generated,
) {
  taught = lesson.of(generated.file()) catch _ { return }
  known = generated.known_values(taught.stages.flat_map(it => it.identities))
  pictures = pictures_in(viewer.shapes(svg(taught)))
  expect pictures.size == taught.stages.size
  expect traced(pictures[0], known) == to_show(written_terms(generated.edges()))
  for at, drawn in pictures {
    equations = traced(drawn, known)
    expect equations == to_show(terms_of(taught.stages[at].diagram, known))

    solution = model.solve(flows_in(equations)) else panic("the picture has no solution")
    for names, inputs in equations {
      expect names.all(it => known[it] == if inputs.is_empty() { 1 } else { solution[names[0]] })
    }

    for block in drawn.blocks {
      if block.tag is some(tag) {
        expect value_of(tag.formula, known) == value_of(block.content, known)
      }
    }

    expect Set.of(drawn.labels.filter(it => it.is_kept).map(it => it.signal))
      == Set.of(generated.kept_signals())
  }
}

test "a block is outlined if the next step uses it, and not if it's left alone" (
  generated: Generated,
) {
  taught = lesson.of(generated.file()) catch _ { return }
  known = generated.known_values(taught.stages.flat_map(it => it.identities))
  stages = pictures_in(viewer.shapes(svg(taught))).map(it => placed_blocks(it, known))
  expect not stages[stages.size - 1].any(it => it.is_outlined)
  for at in 1..stages.size {
    (before, after, next) = (stages[at - 1], stages[at], taught.stages[at])
    for block in before {
      if block.is_outlined {
        // Moving a branch point copies the blocks into a signal, and they stay too. If that signal
        // is just a second name for a wire, the blocks that read it only move along that wire. If a
        // plain wire leads from it back to itself, they're copied along that one.
        (from, to) = (block.place.from, block.place.to)
        terms = taught.stages[at - 1].diagram.equations.get(from[0]) else []
        has_wire_loop = terms.any(it => it.from == from[0] and it.block is none)
        stays = (if from.size > 1 or has_wire_loop { to + from } else { to }).any(
          it => next.caption.contains("`{it}` cannot be eliminated")
        )
        expect stays
          or after.count(it => it.place == block.place)
            <= before.count(it => it.place == block.place and not it.is_outlined)
      } else if block.place.content != "-1" {
        // Its signals may have been renamed, and a minus sign may have moved in or out of it.
        expect after.any(it => {
          known[it.place.from[0]] == known[block.place.from[0]]
            and (it.gain == block.gain or it.gain == model.reduced(-block.gain))
        })
      }
    }
  }
}

test "each picture is clear, with a straight forward path and its loops beneath" (
  generated: Generated,
) {
  taught = lesson.of(generated.file()) catch _ { return }
  pictures = pictures_in(viewer.shapes(svg(taught)))
  for drawn in pictures {
    expect_no_clutter(drawn)
    expect_textbook_layout(drawn, "x0", generated.output_signal())
  }

  last = pictures[pictures.size - 1]
  if generated.kept_signals().all(it => it == generated.output_signal()) {
    expect last.blocks.size <= 1 and last.circles.is_empty() and last.dots.is_empty()
  }
}

test "nested loops don't cross" {
  equations = "e = r - m\nu = K*e - F*v\nv = G*u\ny = P*v\nm = H*y + N*v"
  drawn = pictures_in(viewer.shapes(page(equations)))[0]
  forward = line_from(wire_of("r", drawn), drawn)
  on_forward_path = drawn.labels.filter(it => forward.has(drawn.wire_under(it)))
  expect on_forward_path.map(it => it.signal) == ["r", "e", "u", "v", "y"]
  beneath = drawn.blocks.filter(it => it.area.top > forward[0].start().y)
  expect beneath.map(it => it.content.plain()).sorted() == ["F", "H", "N"]
  expect_no_clutter(drawn)
  expect drawn.wires.all(it => it.hops.is_empty())
}

fn picture_of(shown: Diagram, system: build.System) -> Picture {
  picture.of(viewer.shapes(drawing.picture(scene.of(shown, system.symbols), shown).xml()))
}

fn whole_picture(text: Str) -> Picture {
  system = system_of(text)
  picture_of(system.diagram, system)
}

test "a kept signal that an input doesn't reach is marked as kept and zero" {
  text = "input: r, d\nkeep: f, e, g_long1\nf = F*r\ng_long1 = f\ne = f - output\noutput = G*e + d"
  system = system_of(text)
  drawn = picture_of(responses.alone(system.diagram, "d"), system)
  expect drawn.zeros.map(it => it.signal) == ["f", "g_long1"] and drawn.zeros.all(it => it.is_kept)
  expect drawn.labels.filter(it => it.is_kept).map(it => it.signal) == ["e"]
  expect_no_clutter(drawn)
}

test "a system with several inputs is drawn whole, with one arrow for each" (disturbed: Disturbed) {
  (inputs, edges) = (disturbed.inputs(), disturbed.edges())
  drawn = whole_picture(disturbed.file())
  expect traced(drawn, Map()) == to_show(written_terms(edges))
  expect_no_clutter(drawn)
  expect_textbook_layout(drawn, inputs[0], disturbed.system.output_signal())

  forward = line_from(wire_of(inputs[0], drawn), drawn)
  for input in inputs[1..] {
    expect drawn.labels.count(it => it.signal == input) == 1
    [edge] = edges.filter(it => it.from == input) else continue
    if not forward.has(wire_of(edge.to, drawn)) { continue }

    // It's read just once, on the forward path, so it comes down into its circle.
    line = line_from(wire_of(input, drawn), drawn)
    tip = line[line.size - 1].tip()
    expect drawn.circles.any(it => {
      it.center().y == forward[0].start().y and viewer.Point { ..it.center(), y: it.top } == tip
    })

    expect line.all(it => it.points.all(point => point.y <= tip.y))
  }
}

test "an input's arrow keeps clear of a dead end in its row" {
  looped = "a = G^3*d\nb = G^3*a\ny = G*(A*b + G^3*y) + (-1.05)*r"
  drawn = whole_picture("input: r, d\noutput: y\n{looped}\nu = r + (-1.05)*r\nv = u\nw = v")
  expect_no_clutter(drawn)
  (end, start) = (wire_of("w", drawn).tip(), wire_of("d", drawn).start())
  expect end.y == start.y and start.x - end.x > 20.0
}

// Returns the pictures of the totals, in a handout with inputs r and d.
fn totals_of(text: Str) -> List<Picture> {
  taught = lesson.of("input: r, d\noutput: y\n{text}")
  pictures_in(viewer.shapes(svg(taught))).split_off(taught.stages.size)
}

// Lists what each block of a total reads and says.
fn blocks_into(signal: Str, drawn: Picture) -> List<Text> {
  drawn.equations()[[signal]].map(it => "{it.from[0]}: {it.sign.ascii} {it.block.plain()}").sorted()
}

test "the output and each kept signal get a picture of their total" {
  [y, f] = totals_of("keep: d, y, f\nf = F*r\ny = G*f - d") else panic("there are two totals")
  expect blocks_into("y", y) == ["d: + -1", "r: + F*G"]
  expect blocks_into("f", f) == ["d: + 0", "r: + F"]
  expect f.labels.filter(it => it.is_kept).map(it => it.signal) == ["f"]
}

test "a total's block shows its ratio's name if its formula is too wide" {
  [y] = totals_of("y = G*r + (a + b + c)^5*d") else panic("there's one total")
  expect blocks_into("y", y) == ["d: + y/d", "r: + G"]
  expect_no_clutter(y)
}

test "a ratio of long names has room above its small block" {
  taught = lesson.of(
    "input: target_position, load_disturbance\noutput = target_position + load_disturbance"
  )
  for drawn in pictures_in(viewer.shapes(svg(taught))) { expect_no_clutter(drawn) }
}

test "every formula on the page is true, and nothing is drawn over it" (generated: Generated) {
  taught = lesson.of(generated.file()) catch _ { return }
  shapes = viewer.shapes(svg(taught))
  expect_tidy_page(shapes)

  formulas = shapes.filter(it => it.groups.formula != 0).chunks_by(it => it.groups.formula)
  on_panels = formulas.filter(it => it[0].groups.picture == 0).map(it => marks.identity(it))
  known = generated.known_values(on_panels)
  meant = taught.stages.flat_map(it => it.identities) + taught.result_section().identities
  expect on_panels.map(it => it.map(side => side.names()))
    == meant.map(it => it.map(side => side.names()))
  for identity in on_panels {
    expect identity.all(it => value_of(it, known) == value_of(identity[0], known))
  }

  // A screen reader says the same.
  for shown in formulas {
    spoken = reading.plain_identity(shown[0].groups.spoken)
    expect spoken.map(it => value_of(it, known))
      == marks.identity(shown).map(it => value_of(it, known))
  }
}

test "each part's pictures are true and clear, and show every kept signal" (disturbed: Disturbed) {
  taught = lesson.of(disturbed.file()) catch _ { return }
  shapes = viewer.shapes(svg(taught))
  expect_tidy_page(shapes)

  (pictures, output) = (pictures_in(shapes), disturbed.system.output_signal())
  kept = Set.of(disturbed.system.kept_signals())
  blocks = model.with_definitions(Map(), taught.stages.flat_map(it => it.identities))
  var parts_begun = 0
  for at, stage in taught.stages {
    drawn = pictures[at]
    is_before_step = taught.stages.get(at + 1) is some(next) and next.heading.starts_with("Step")
    expect is_before_step or drawn.halos.is_empty()
    if at == 0 { continue }

    if stage.heading.starts_with("Response") { parts_begun += 1 }
    input = copy disturbed.inputs()[parts_begun - 1]
    expect_no_clutter(drawn)
    expect_textbook_layout(drawn, input, output)
    equations = traced(drawn, blocks)
    expect equations == to_show(terms_of(stage.diagram, blocks))

    expected = disturbed.solution([(input, 1)])
    solution = model.solve(flows_in(equations)) else panic("the picture has no solution")
    for names, inputs in equations {
      value = if inputs.is_empty() { 1 } else { solution[names[0]] }
      expect names.all(it => it.ends_with("′") or expected[it] == value)
    }

    expect Set.of((drawn.labels + drawn.zeros).filter(it => it.is_kept).map(it => it.signal))
      == kept
    expect Set.of(drawn.zeros.map(it => it.signal))
      == kept.difference(disturbances.reached(disturbed.edges(), input))
  }
}

test "each total's picture adds one true block from each input" (disturbed: Disturbed) {
  taught = lesson.of(disturbed.file()) catch _ { return }
  (inputs, kept) = (disturbed.inputs(), disturbed.system.kept_signals())
  signals = Set.of([disturbed.system.output_signal()] + kept).keys()
  totals = pictures_in(viewer.shapes(svg(taught))).split_off(taught.stages.size)
  expect totals.size == signals.size
  for at, signal in signals {
    drawn = totals[at]
    expect_no_clutter(drawn)
    expect_textbook_layout(drawn, inputs[0], signal)
    expect drawn.halos.is_empty() and drawn.labels.any(it => it.is_kept) == kept.has(signal)

    terms = drawn.equations()[[signal]]
    expect terms.flat_map(it => it.from).sorted() == inputs.sorted()
    for term in terms {
      block = term.drawn else panic("an input has no block")
      (input, name) = (term.from[0], block.tag?.formula else block.content)
      expect term.sign is :plus and name.plain() == "{signal}/{input}"
      if block.tag is not none {
        expect value_of(block.content, Map()) == disturbed.solution([(input, 1)])[signal]
      }
    }
  }
}

test "the values are typeset after the Result, with no picture" (valued: Valued) {
  taught = lesson.of(valued.file()) catch _ { return }
  if valued.values().is_empty() { return }
  shapes = viewer.shapes(svg(taught))
  expect_tidy_page(shapes)

  start = viewer.shapes(svg(lesson.of(valued.disturbed.file()))).size
  section = shapes[start..]
  expect section.all(it => it.groups.picture == 0)
  expect section.filter(it => it.groups.formula == 0).filter_map(it => {
    if it.figure is :text(words, _, _, _) { copy words } else { none }
  }) == ["With the values", "The Result, with these values put in."]

  shown = section
    .filter(it => it.groups.formula != 0)
    .chunks_by(it => it.groups.formula)
    .map(it => marks.identity(it))
  expect shown.map(it => it.map(side => (side.names(), value_of(side, Map()))))
    == taught.values_section().identities
      .map(it => it.map(side => (side.names(), value_of(side, Map()))))
}

test "a value with nowhere to break isn't cut off" {
  expect_tidy_page(viewer.shapes(page("values: G = 10^200\ny = G*r")))
}

test "the mark on a kept output doesn't cover its arrowhead" {
  expect_tidy_page(viewer.shapes(page("keep: y\ny = G*r")))
}

test "a title or a name with nowhere to break isn't cut off" {
  expect_tidy_page(viewer.shapes(page("title: {"速度制御".repeat(10)}\ny = G*r")))
  name = "速度制御".repeat(15)
  expect_tidy_page(viewer.shapes(page("{name} = G*r\ny = H*{name}")))
  expect_tidy_page(viewer.shapes(svg(lesson.of("input: r, {name}\noutput = r + {name}"))))
}
