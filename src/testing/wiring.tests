// Compares what a picture's wires, signs and blocks say with what its equations say.
import ../diagram { Diagram }
import ./model { Flow, value_of }
import ./picture { Names, Picture }
import ./systems { Edge }

// A term, with the value of its block. Without a summing circle, the block has to carry the sign.
pub data Input { from: Names, is_negative: Bool, gain: Int }

pub Input is Ordered

pub type Equations = Map<Names, List<Input>>

// Returns what the picture does show.
pub fn traced(drawn: Picture, known: Map<Text, Int>) -> Equations {
  Map.of_pairs(drawn.equations().map((names, inputs) => {
    terms = inputs.map(it => Input {
      from: it.from,
      is_negative: it.sign is :minus,
      gain: value_of(it.block, known),
    })

    (copy names, terms.sorted())
  }))
}

// A flow, with the sign that its gain includes.
pub data SignedFlow { flow: Flow, is_negative: Bool, has_block: Bool }

// Returns what the picture of these terms has to show.
pub fn to_show(terms: [SignedFlow]) -> Equations {
  var roots = Map<Text, Text>()
  for signal in terms.map(it => it.flow.to) + terms.map(it => it.flow.from) {
    var root = copy signal
    while terms.filter(it => it.flow.to == root)
        is [SignedFlow { flow, is_negative: false, has_block: false }] {
      root = flow.from
    }

    roots[signal] = root
  }

  names = Map.of(
    roots.keys(),
    signal => (copy signal, roots.keys().filter(it => roots[it] == roots[signal]).sorted()),
  )
  Map.of(roots.values(), root => {
    own = terms.filter(it => it.flow.to == root)
    inputs = own.map(it => {
      is_negative = it.is_negative and own.size > 1
      gain = model.reduced(if is_negative { -it.flow.gain } else { it.flow.gain })
      Input { from: names[it.flow.from], is_negative, gain }
    })

    (copy names[root], inputs.sorted())
  })
}

pub fn written_terms(edges: [Edge]) -> List<SignedFlow> {
  flows = systems.flows_along(edges)
  List.filled_by(edges.size, at => SignedFlow {
    flow: flows[at],
    is_negative: edges[at].is_negative,
    has_block: edges[at].gain is not :wire or edges[at].form is :around,
  })
}

pub fn terms_of(stage: Diagram, known: Map<Text, Int>) -> List<SignedFlow> {
  stage.equations.entry_list().flat_map(entry => entry.value.map(term => {
    gain = value_of(term.label(), known) * if term.sign is :plus { 1 } else { -1 }
    SignedFlow {
      flow: Flow { from: term.from, to: entry.key, gain },
      is_negative: term.sign is :minus,
      has_block: term.block is not none,
    }
  }))
}

pub fn flows_in(equations: Equations) -> List<Flow> {
  equations.entry_list().flat_map(entry => entry.value.map(it => Flow {
    from: it.from[0],
    to: entry.key[0],
    gain: if it.is_negative { -it.gain } else { it.gain },
  }))
}

// A block in its place, which is the same in two pictures if a step leaves it alone.
pub data Place { from: Names, to: Names, content: Text, tag: Text? }
pub data Placed { place: Place, gain: Int, is_outlined: Bool }

pub fn placed_blocks(drawn: Picture, known: Map<Text, Int>) -> List<Placed> {
  var found = List<Placed>()
  for to, inputs in drawn.equations() {
    for input in inputs {
      block = input.drawn else continue
      tag = block.tag.map(it => it.formula.plain())
      found.push(Placed {
        place: Place { from: input.from, to, content: block.content.plain(), tag },
        gain: value_of(block.content, known),
        is_outlined: drawn.halos.any(it => it.holds(block.area)),
      })
    }
  }

  found
}
