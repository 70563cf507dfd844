// Splits a diagram into tracks, which are the chains of terms that are each drawn on one straight
// line. The first is the forward path. Each later one branches from an earlier one, or leads to one
// from another input.
import graph
import ./diagram { Diagram, Term, Use }
import ./routes

pub data Track {
  source: Text,
  links: List<Use>,  // Each leads to a signal that lies on this track.
  join: Use?,  // The last term, which enters a summing circle. Without one, the track just ends.
  is_input: Bool = false,  // whether it's its source's own arrow, and not a branch from that
}

type Uses = Map<Text, List<Use>>

// The tracks so far.
type Survey {
  tracks: List<Track> = [],
  // the signals on them, with how far each is along the forward path
  placed: Map<Text, Int> = Map(),
  drawn: Set<Use> = Set(),
}

// Every term of the diagram is on exactly one of the tracks. Each input's own track is followed by
// the branches that it leads to.
pub fn of(diagram: Diagram) -> List<Track> {
  all_uses = diagram.all_uses()
  var survey = Survey {}
  for at, source in diagram.inputs {
    survey.placed[source] = 0
    track = if at == 0 {
      Track { source, links: forward_path(diagram, all_uses), join: none }
    } else {
      branch(diagram, source, all_uses[source], all_uses, survey.placed)
    }

    survey.add(Track { ..track, is_input: true })

    // Starting from the output lets the longest loop claim a path that several loops share.
    survey.add_branches(diagram, all_uses, [copy source] + track.links.map(it => it.reader))
  }

  survey.tracks
}

fn Survey.add(edit self, take track: Track) {
  for at, link in track.links {
    @placed[link.reader] = if @tracks.is_empty() { at + 1 } else { @placed[track.source] }
  }

  @drawn.extend(track.links)
  if track.join is some(join) { @drawn.add(join) }
  @tracks.push(track)
}

// Adds all that the `waiting` signals lead to, starting from the last of them.
fn Survey.add_branches(edit self, diagram: Diagram, all_uses: Uses, take waiting: List<Text>) {
  while waiting.pop() is some(source) {
    for use in all_uses[source] {
      if @drawn.has(use) { continue }
      track = branch(diagram, source, [use], all_uses, @placed)
      for link in track.links { waiting.insert(0, link.reader) }
      @add(track)
    }
  }
}

// Returns a path from the first input to the output that has many signals. It avoids terms that are
// subtracted from others, since those are usually feedback.
fn forward_path(diagram: Diagram, all_uses: Uses) -> List<Use> {
  path = downstream_path(diagram, all_uses)
  longer_path(diagram, all_uses, path.size) else path
}

// Returns the longest path that has nothing subtracted, if it has more than `to_beat` terms.
fn longer_path(diagram: Diagram, all_uses: Uses, to_beat: Int) -> List<Use>? {
  signals = all_uses.keys()
  var numbers = Map<Text, Size>()
  for number, signal in signals { numbers[signal] = number }
  added = all_uses.values().map(listed => {
    listed.filter(it => not is_subtracted(diagram.equations[it.reader], it.at))
  })

  ahead = graph.Graph.of_lists(added.map(listed => listed.map(it => Int(numbers[it.reader]))))
  var from = numbers[diagram.inputs[0]], path = List<Use>()
  for to in try routes.longest(ahead, from, numbers[diagram.output], to_beat) {
    path.push(added[from].first_where(it => it.reader == signals[to]) else panic("it's an edge"))
    from = to
  }

  path
}

// Returns the best path that follows `flow_order`. That's only a guess at which way the signals of
// a loop flow, so it can miss a longer one.
fn downstream_path(diagram: Diagram, all_uses: Uses) -> List<Use> {
  order = flow_order(diagram, all_uses)
  var best = Map<Text, (Int, Use?)>()
  best[diagram.inputs[0]] = (0, none)
  for signal in order[1..] {
    var choice: (Int, Use?)? = none
    terms = diagram.equations[signal]
    for at, term in terms {
      if term.from == diagram.output { continue }
      (before, _) = best.get(term.from) else continue
      score = before + if is_subtracted(terms, at) { -3 } else { 1 }
      if choice is not some((highest, _)) or score > highest {
        choice = (score, Use { reader: signal, at })
      }
    }

    best[signal] = choice else panic("the search reached this signal from an earlier one")
  }

  var path = List<Use>(), signal = copy diagram.output
  while best[signal].1 is some(use) {
    path.push(use)
    signal = diagram.term(use).from
  }

  path.reversed()
}

// If every term has a minus sign, the others count as subtracted from the first.
fn is_subtracted(terms: [Term], at: Size) -> Bool {
  terms[at].sign is :minus and (at > 0 or terms.any(it => it.sign is :plus))
}

// Orders the signals so that only feedback leads backward. The search takes the long way to the
// output first, or it would mistake the path that a feedforward skips for feedback.
fn flow_order(diagram: Diagram, all_uses: Uses) -> List<Text> {
  nearest_output_first = graph.reachable([diagram.output], it => diagram.sources(it)).keys()
  var distance = Map<Text, Int>()
  for at, signal in nearest_output_first { distance[signal] = at }

  var seen = Set<Text>(), finished = List<Text>(), stack: List<Text> = [diagram.inputs[0]]
  seen.add(diagram.inputs[0])
  while stack.last() is some(signal) {
    readers =
      all_uses[signal].map(it => it.reader).filter(it => distance.has(it) and not seen.has(it))
    if signal != diagram.output and readers.max_by(it => distance[it]) is some(next) {
      seen.add(next)
      stack.push(next)
    } else {
      finished.push(signal)
      _ = stack.pop()
    }
  }

  finished.reversed()
}

// Follows one of `firsts` through signals that aren't placed yet, to the furthest one that is.
fn branch(
  diagram: Diagram,
  source: Str,
  firsts: [Use],
  all_uses: Uses,
  placed: Map<Text, Int>,
) -> Track {
  var reached_by = Map<Text, Use>(), joins = List<Use>(), waiting = Deque<Use>()
  for first in firsts { waiting.push_back(first) }
  while waiting.pop_front() is some(use) {
    if placed.has(use.reader) {
      joins.push(use)
    } else if not reached_by.has(use.reader) {
      reached_by[use.reader] = use
      for next in all_uses[use.reader] { waiting.push_back(next) }
    }
  }

  join: Use? = joins.max_by(it => (placed[it.reader] - placed[source]).abs())
  var signal = if join is some(use) {
    copy diagram.term(use).from
  } else {
    reached_by.keys().pop() else panic("a branch that joins nothing has a signal")
  }

  var links = List<Use>()
  while reached_by.get(signal) is some(link) {
    links.push(link)
    signal = diagram.term(link).from
  }

  Track { source, links: links.reversed(), join }
}
