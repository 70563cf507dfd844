import ./diagram { Diagram }
import ./picture { Names, Picture }
import ./svg as viewer
import ./systems { Flow, Generated, value_of }

fn page(text: Str) -> Text { svg(lesson.of("input: r\noutput: y\n{text}")) }

// Returns the text of each element of a class, in order.
fn contents(svg: Str, class: Str) -> List<Text> {
  svg.split_text("class='{class}'").list()[1..].map(it => copy (it.cut('>').1 else "").cut('<').0)
}

test "each stage has its picture and its formulas" {
  drawn = page("e = r - m\nu = K*e\ny = G*u\nm = H*y")
  pictures = drawn.split_text("class='diagram'").list()[1..]
  expect pictures.map(it => it.count("class='block'")) == [3, 2, 1]
  expect pictures.map(it => it.count("class='sum'")) == [1, 1, 0]
  expect pictures.map(it => it.count("class='next'")) == [2, 2, 0]
  expect pictures[0].contains("aria-label='e = r - m'")
  expect pictures[1].contains("aria-label='T1 = K*G = G*K'")
  expect pictures[2].contains("aria-label='T2 = T1/(1 + T1*H) = G*K/(1 + G*H*K)'")
  expect pictures[2].contains("aria-label='y/r = G*K/(1 + G*H*K)'")
}

test "the signs are drawn as they're written" {
  expect contents(page("e = r - y\ny = G*e"), "sign") == ["+", "−"]
  expect contents(page("e = -r + y\ny = G*e"), "sign") == ["−", "+"]
  expect contents(page("e = -r - y\ny = G*e"), "sign") == ["−", "−"]
}

test "a kept signal is marked in every picture" {
  pictures = page("keep: e\ne = r - H*y\ny = G*e")
    .split_text("class='diagram'")
    .map(it => it.count("class='kept'"))
  expect pictures == [1, 1, 1, 1]  // The first is the legend.
}

test "a wire hops only where it crosses another" {
  expect not page("e = r - y\nu = K*e - F*y\ny = G*u").contains("A5 5")
  interlocked = page("a = r - c\nb = G*a - y\nc = P*b\ny = Q*c")
  expect interlocked.split_text("class='diagram'").list()[1].count("A5 5") == 1
}

test "a title can't break the file" {
  drawn = page("title: <b>R&D</b> \u{1}\ny = G*r")
  expect drawn.contains("<title>&lt;b&gt;R&amp;D&lt;/b&gt; \u{fffd}</title>")
    and not drawn.contains("<b>")
}

// The tests below read the SVG itself, with no help from the scene that it was drawn from.

fn pictures_in(shapes: [viewer.Shape]) -> List<Picture> {
  shapes
    .filter(it => it.groups.picture != 0)
    .chunks_by(it => it.groups.picture)
    .map(it => picture.of(it))
}

// A term, with the value of its block. Without a summing circle, the block has to carry the sign.
data Input { from: Names, is_negative: Bool, gain: Int }

Input is Ordered

type Equations = Map<Names, List<Input>>

fn traced(drawn: Picture, known: Map<Text, Int>) -> Equations {
  Map.of_pairs(drawn.equations().map((names, inputs) => {
    terms = inputs.map(it => Input {
      from: it.from,
      is_negative: it.sign is :minus,
      gain: value_of(it.block, known),
    })

    (copy names, terms.sorted())
  }))
}

// A flow, with the sign that its gain includes.
data SignedFlow { flow: Flow, is_negative: Bool, has_block: Bool }

// Returns what the picture of these terms has to show.
fn to_show(terms: [SignedFlow]) -> Equations {
  var roots = Map<Text, Text>()
  for signal in terms.map(it => it.flow.to) + ["x0"] {
    var root = copy signal
    while terms.filter(it => it.flow.to == root)
        is [SignedFlow { flow, is_negative: false, has_block: false }] {
      root = flow.from
    }

    roots[signal] = root
  }

  names = Map.of(
    roots.keys(),
    signal => (copy signal, roots.keys().filter(it => roots[it] == roots[signal]).sorted()),
  )
  Map.of(roots.values(), root => {
    own = terms.filter(it => it.flow.to == root)
    inputs = own.map(it => {
      is_negative = it.is_negative and own.size > 1
      gain = systems.reduced(if is_negative { -it.flow.gain } else { it.flow.gain })
      Input { from: names[it.flow.from], is_negative, gain }
    })

    (copy names[root], inputs.sorted())
  })
}

fn written_terms(generated: Generated) -> List<SignedFlow> {
  (edges, flows) = (generated.edges(), generated.flows())
  List.filled_by(edges.size, at => SignedFlow {
    flow: flows[at],
    is_negative: edges[at].is_negative,
    has_block: edges[at].gain is not :wire or edges[at].form is :around,
  })
}

fn terms_of(stage: Diagram, known: Map<Text, Int>) -> List<SignedFlow> {
  stage.equations.entry_list().flat_map(entry => entry.value.map(term => {
    gain = value_of(term.label(), known) * if term.sign is :plus { 1 } else { -1 }
    SignedFlow {
      flow: Flow { from: term.from, to: entry.key, gain },
      is_negative: term.sign is :minus,
      has_block: term.block is not none,
    }
  }))
}

fn flows_in(equations: Equations) -> List<Flow> {
  equations.entry_list().flat_map(entry => entry.value.map(it => Flow {
    from: it.from[0],
    to: entry.key[0],
    gain: if it.is_negative { -it.gain } else { it.gain },
  }))
}

test "each picture has its equations' signs, blocks and wires, and their solution" (
  generated: Generated,
) {
  taught = lesson.of(generated.file()) catch _ { return }
  known = generated.known_values(taught.stages.flat_map(it => it.identities))
  pictures = pictures_in(viewer.shapes(svg(taught)))
  expect pictures.size == taught.stages.size
  expect traced(pictures[0], known) == to_show(written_terms(generated))
  for at, drawn in pictures {
    equations = traced(drawn, known)
    expect equations == to_show(terms_of(taught.stages[at].diagram, known))

    solution = systems.solve(flows_in(equations)) else panic("the picture has no solution")
    for names, inputs in equations {
      expect names.all(it => known[it] == if inputs.is_empty() { 1 } else { solution[names[0]] })
    }

    for block in drawn.blocks {
      if block.tag is some(tag) {
        expect value_of(tag.formula, known) == value_of(block.content, known)
      }
    }

    expect Set.of(drawn.labels.filter(it => it.is_kept).map(it => it.signal))
      == Set.of(generated.kept_signals())
  }
}
