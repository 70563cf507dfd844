// Splits a diagram into tracks, which are the chains of terms that are each drawn on one straight
// line. The first is the forward path. Each later one branches from an earlier one, or leads to one
// from another input.
import ./diagram { Diagram, Use, Uses }
import ./forward_path

pub data Track {
  source: Text,
  links: List<Use>,  // Each leads to a signal that lies on this track.
  join: Use?,  // The last term, which enters a summing circle. Without one, the track just ends.
  is_input: Bool = false,  // whether it's its source's own arrow, and not a branch from that
}

// The tracks so far.
type Survey {
  tracks: List<Track> = [],
  // the signals on them, with how far each is along the forward path
  placed: Map<Text, Int> = Map(),
  drawn: Set<Use> = Set(),
}

// Every term of the diagram is on exactly one of the tracks. Each input's own track is followed by
// the branches that it leads to.
pub fn of(diagram: Diagram) -> List<Track> {
  all_uses = diagram.all_uses()
  var survey = Survey {}
  for at, source in diagram.inputs {
    survey.placed[source] = 0
    track = if at == 0 {
      Track { source, links: forward_path.of(diagram, all_uses), join: none }
    } else {
      branch(diagram, source, all_uses[source], all_uses, survey.placed)
    }

    survey.add(Track { ..track, is_input: true })

    // Starting from the output lets the longest loop claim a path that several loops share.
    survey.add_branches(diagram, all_uses, [copy source] + track.links.map(it => it.reader))
  }

  survey.tracks
}

fn Survey.add(edit self, take track: Track) {
  for at, link in track.links {
    @placed[link.reader] = if @tracks.is_empty() { at + 1 } else { @placed[track.source] }
  }

  @drawn.extend(track.links)
  if track.join is some(join) { @drawn.add(join) }
  @tracks.push(track)
}

// Adds all that the `waiting` signals lead to, starting from the last of them.
fn Survey.add_branches(edit self, diagram: Diagram, all_uses: Uses, take waiting: List<Text>) {
  while waiting.pop() is some(source) {
    for use in all_uses[source] {
      if @drawn.has(use) { continue }
      track = branch(diagram, source, [use], all_uses, @placed)
      for link in track.links { waiting.insert(0, link.reader) }
      @add(track)
    }
  }
}

// Follows one of `firsts` through signals that aren't placed yet, to the furthest one that is.
fn branch(
  diagram: Diagram,
  source: Str,
  firsts: [Use],
  all_uses: Uses,
  placed: Map<Text, Int>,
) -> Track {
  var reached_by = Map<Text, Use>(), joins = List<Use>(), waiting = Deque<Use>()
  for first in firsts { waiting.push_back(first) }
  while waiting.pop_front() is some(use) {
    if placed.has(use.reader) {
      joins.push(use)
    } else if not reached_by.has(use.reader) {
      reached_by[use.reader] = use
      for next in all_uses[use.reader] { waiting.push_back(next) }
    }
  }

  join: Use? = joins.max_by(it => (placed[it.reader] - placed[source]).abs())
  var signal = if join is some(use) {
    copy diagram.term(use).from
  } else {
    reached_by.keys().pop() else panic("a branch that joins nothing has a signal")
  }

  var links = List<Use>()
  while reached_by.get(signal) is some(link) {
    links.push(link)
    signal = diagram.term(link).from
  }

  Track { source, links: links.reversed(), join }
}
