// Generates systems with several inputs.
import ./model { Flow, reduced }
import ./systems { Edge, Generated, Index, Link, flows_along }

// A term that reads one of three inputs. If it `takes_over`, it's a term that the system already
// has, so that x0 may no longer reach every signal.
pub data Disturbance { link: Link, takes_over: Bool }

// A system with further inputs, d1 and perhaps d2. Any of its inputs may be listed first.
pub data Disturbed {
  system: Generated,
  first: Disturbance,
  others: [Disturbance?; 4],
  rotation: Index,
}

fn Disturbed.disturbances(self) -> List<(Text, Disturbance)> {
  names: List<Text> = ["d1", "d2", "d2", "d1", "x0", "d2"]
  [("d1", @first)] + @others.filter_map(it => it).map(it => (copy names[it.link.from], it))
}

pub fn Disturbed.inputs(self) -> List<Text> {
  names = Set.of(["x0"] + @disturbances().map(it => it.0)).keys()
  names[@rotation % names.size..] + names[..@rotation % names.size]
}

// An input that would miss the output gets a term there.
pub fn Disturbed.edges(self) -> List<Edge> {
  var edges = @system.edges()
  for (input, disturbance) in @disturbances() {
    edge = disturbance.link.edge(input, "x{disturbance.link.to + 1}")
    if disturbance.takes_over
        and edges.find_where(it => it.to == edge.to and it.from.starts_with("x")) is some(at) {
      edges[at].from = input
    } else {
      edges.push(edge)
    }
  }

  output = @system.output_signal()
  for input in @inputs() {
    if not reached(edges, input).has(output) { edges.push(@first.link.edge(input, output)) }
  }

  edges
}

pub fn Disturbed.file(self) -> Text { @system.file_with(@inputs(), @edges()) }

pub fn Disturbed.flows(self) -> List<Flow> { flows_along(@edges()) }

// Returns the value of every signal when some inputs have these values, and the others are zero.
pub fn Disturbed.solution(self, given: [(Text, Int)]) -> Map<Text, Int> {
  var inputs = Map.of(@inputs(), it => (copy it, 0))
  for (input, value) in given { inputs[input] = value }

  scaled = @flows().map(it => Flow { ..it, gain: reduced(it.gain * (inputs.get(it.from) else 1)) })
  var all = model.solve(scaled) else panic("equations with no solution were reduced")
  for input, value in inputs { all[input] = value }
  all
}

// Returns an input and every signal that it leads to.
pub fn reached(edges: [Edge], input: Str) -> Set<Text> {
  var found = Set.of([Text(input)])
  while edges.first_where(it => found.has(it.from) and not found.has(it.to)) is some(edge) {
    found.add(edge.to)
  }

  found
}
