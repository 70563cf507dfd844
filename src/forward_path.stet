// Chooses the forward path, which is the route from the first input to the output that's drawn as
// one straight line.
import graph
import ./diagram { Diagram, Term, Use, Uses }
import ./routes

// How a term counts for a route. One that's subtracted from others is usually feedback, so it costs
// as much as three other terms earn. That keeps the path out of a sensor, unless it's much longer.
const added_score = 1
const subtracted_score = -3

// The forward path is the downstream route with the best score, unless some route with nothing
// subtracted has more signals. Then it's the longest of those.
//
// Neither search would do alone. Every route may have a subtracted term, or only a short
// feedforward may lack one, and the first search allows for that. But it has to guess which way
// each loop flows, and a wrong guess hides routes that the second one finds.
pub fn of(diagram: Diagram, all_uses: Uses) -> List<Use> {
  downstream = best_downstream_route(diagram, all_uses)
  longest_added_route(diagram, all_uses, to_beat: downstream.size) else downstream
}

// If every term has a minus sign, the others count as subtracted from the first.
fn is_subtracted(terms: [Term], at: Size) -> Bool {
  terms[at].sign is :minus and (at > 0 or terms.any(it => it.sign is :plus))
}

// Considers just the routes that follow `flow_order`.
fn best_downstream_route(diagram: Diagram, all_uses: Uses) -> List<Use> {
  order = flow_order(diagram, all_uses)
  var best = Map<Text, (Int, Use?)>()
  best[diagram.inputs[0]] = (0, none)
  for signal in order[1..] {
    var choice: (Int, Use?)? = none
    terms = diagram.equations[signal]
    for at, term in terms {
      if term.from == diagram.output { continue }
      (before, _) = best.get(term.from) else continue
      score = before + if is_subtracted(terms, at) { subtracted_score } else { added_score }
      if choice is not some((highest, _)) or score > highest {
        choice = (score, Use { reader: signal, at })
      }
    }

    best[signal] = choice else panic("the search reached this signal from an earlier one")
  }

  var path = List<Use>(), signal = copy diagram.output
  while best[signal].1 is some(use) {
    path.push(use)
    signal = diagram.term(use).from
  }

  path.reversed()
}

// Orders the signals so that only feedback leads backward. The search takes the long way to the
// output first, or it would mistake the path that a feedforward skips for feedback.
fn flow_order(diagram: Diagram, all_uses: Uses) -> List<Text> {
  nearest_output_first = graph.reachable([diagram.output], it => diagram.sources(it)).keys()
  var ranks = Map<Text, Int>()
  for rank, signal in nearest_output_first { ranks[signal] = rank }

  var seen = Set<Text>(), finished = List<Text>(), stack: List<Text> = [diagram.inputs[0]]
  seen.add(diagram.inputs[0])
  while stack.last() is some(signal) {
    readers = all_uses[signal].map(it => it.reader).filter(it => ranks.has(it) and not seen.has(it))
    if signal != diagram.output and readers.max_by(it => ranks[it]) is some(next) {
      seen.add(next)
      stack.push(next)
    } else {
      finished.push(signal)
      _ = stack.pop()
    }
  }

  finished.reversed()
}

// Returns the longest route that has nothing subtracted, if it has more than `to_beat` terms.
fn longest_added_route(diagram: Diagram, all_uses: Uses, to_beat: Int) -> List<Use>? {
  signals = all_uses.keys()
  var numbers = Map<Text, Size>()
  for number, signal in signals { numbers[signal] = number }
  added = all_uses.values().map(listed => {
    listed.filter(it => not is_subtracted(diagram.equations[it.reader], it.at))
  })

  ahead = graph.Graph.of_lists(added.map(listed => listed.map(it => Int(numbers[it.reader]))))
  var from = numbers[diagram.inputs[0]], path = List<Use>()
  for to in try routes.longest(ahead, from, numbers[diagram.output], to_beat) {
    path.push(added[from].first_where(it => it.reader == signals[to]) else panic("it's an edge"))
    from = to
  }

  path
}
