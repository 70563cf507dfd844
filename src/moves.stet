// Chooses the next simplification. The algebra for each is in reduce.stet.
import graph
import ./diagram { Diagram, Term, Use, Uses }
import ./fraction

pub type Move =
  | rename(Text)  // The signal only labels a wire, so the picture keeps its shape without it.
  | drop(Text)  // Nothing reads the signal.
  | series(Text)  // The signal lies between two blocks.
  | parallel(signal: Text, first: Size, second: Size)  // Two of its terms read the same signal.
  | feedback(sum: Text, after: Text, at: Size)  // A block leads from sum to after, and a term back.
  | self_loop(signal: Text, at: Size)  // One of its terms reads the signal itself.
  | eliminate(Text)  // No pattern fits, so the signal's equation takes its place everywhere.
  | bypass(signal: Text, readers: List<Text>)  // The same for these readers, and the signal stays.

// Reports whether a move leaves the output and the kept signals in the diagram.
pub spec fn Move.is_allowed(self, diagram: Diagram) -> Bool {
  match self {
    :rename(signal)
      | :drop(signal)
      | :series(signal)
      | :eliminate(signal)
      | :feedback(signal, _, _) => signal != diagram.output and not diagram.kept.has(signal)
    :parallel(_, _, _) | :self_loop(_, _) | :bypass(_, _) => true
  }
}

// Reports whether the diagram has the pattern that the move's algebra needs.
pub spec fn Move.fits(self, diagram: Diagram) -> Bool {
  match self {
    :rename(signal) | :drop(signal) | :series(signal) | :eliminate(signal) =>
      not reads(diagram, signal, signal)
    :bypass(signal, readers) => not (readers.has(signal) and reads(diagram, signal, signal))
    :parallel(signal, first, second) => diagram.equations.get(signal) is some(terms)
      and first < second < terms.size
      and terms[first].from == terms[second].from
    :feedback(sum, after, at) => sum != after
      and diagram.reads_at(sum, at, after)
      and diagram.equations.get(after) is some([forward])
      and forward.from == sum
      and every reader, _ in diagram.equations {
        reader == after or not reads(diagram, reader, sum)
      }
    :self_loop(signal, at) => diagram.reads_at(signal, at, signal)
  }
}

// Returns the terms that the move combines, moves or drops.
pub fn Move.terms(self, diagram: Diagram) -> List<Use> {
  match self {
    :rename(_) => []
    :drop(signal) | :series(signal) | :eliminate(signal) =>
      terms_into(diagram, signal) + diagram.all_uses()[signal]
    :bypass(signal, readers) =>
      terms_into(diagram, signal) + diagram.all_uses()[signal].filter(it => readers.has(it.reader))
    :parallel(reader, first, second) => [Use { reader, at: first }, Use { reader, at: second }]
    :feedback(sum, after, at) => [Use { reader: after, at: 0 }, Use { reader: sum, at }]
    :self_loop(signal, _) => terms_into(diagram, signal)
  }
}

fn terms_into(diagram: Diagram, reader: Str) -> List<Use> {
  List.filled_by(diagram.equations[reader].size, at => Use { reader, at })
}

// Returns none if nothing more can be done.
pub fn next(diagram: Diagram) -> Move? {
  claim if result is some(move) { move.is_allowed(diagram) }
  claim if result is some(move) { move.fits(diagram) }

  all_uses = diagram.all_uses()
  inner = diagram.equations.keys()
    .filter(it => not diagram.is_protected(it) and not reads(diagram, it, it))
  if inner.first_where(it => only_labels_wire(diagram, it, all_uses[it])) is some(signal) {
    return :rename(signal)
  }

  if inner.first_where(it => all_uses[it].is_empty()) is some(signal) { return :drop(signal) }

  if inner.first_where(it => diagram.equations[it].size == 1 and all_uses[it].size == 1)
      is some(signal) {
    return :series(signal)
  }

  if find_parallel(diagram) is some(move) { return move }

  for sum in inner {
    if find_feedback(diagram, sum, all_uses[sum]) is some((after, at)) {
      return :feedback(sum, after, at)
    }
  }

  if find_self_loop(diagram) is some(move) { return move }

  if inner.min_by(it => elimination_cost(diagram, it, all_uses[it])) is some(signal) {
    return :eliminate(signal)
  }

  find_bypass(diagram, all_uses) else find_outer_loop(diagram, all_uses)
}

pub fn reads(diagram: Diagram, reader: Str, signal: Str) -> Bool {
  diagram.equations.get(reader) is some(terms) and terms.any(it => it.from == signal)
}

fn is_plain_wire(terms: [Term]) -> Bool { terms is [Term { sign: :plus, block: none, .. }] }

fn only_labels_wire(diagram: Diagram, signal: Str, signal_uses: [Use]) -> Bool {
  terms = diagram.equations[signal]
  if is_plain_wire(terms) { return not signal_uses.is_empty() }

  [use] = signal_uses else return false
  is_plain_wire(diagram.equations[use.reader])
    or (terms is [Term { sign: :plus, .. }] and diagram.term(use).block is none)
}

fn find_parallel(diagram: Diagram) -> Move? {
  claim if result is some(move) { move.is_allowed(diagram) and move.fits(diagram) }

  for signal, terms in diagram.equations {
    for second, term in terms {
      if terms[..second].find_where(it => it.from == term.from) is some(first) {
        return :parallel(signal, first, second)
      }
    }
  }

  none
}

// A loop with a gain of exactly 1 is passed over, here and below, since its formula would divide by
// zero. An outer loop may still change its gain.
fn find_feedback(diagram: Diagram, sum: Str, sum_uses: [Use]) -> (Text, Size)? {
  claim if result is some((after, at)) {
    sum_uses is [use]
      and use.reader == after
      and diagram.reads_at(sum, at, after)
      and diagram.equations.get(after) is some([_])
  }

  [use] = sum_uses else return none
  [forward] = diagram.equations[use.reader] else return none
  at = try diagram.equations[sum].find_where(it => it.from == use.reader)
  loop_gain = forward.signed_gain().times(diagram.equations[sum][at].signed_gain())
  if loop_gain == fraction.one() { none } else { (use.reader, at) }
}

fn find_self_loop(diagram: Diagram) -> Move? {
  claim if result is some(move) { move.is_allowed(diagram) and move.fits(diagram) }

  for signal, terms in diagram.equations {
    if terms.find_where(it => it.from == signal and it.signed_gain() != fraction.one())
        is some(at) {
      return :self_loop(signal, at)
    }
  }

  none
}

// Prefers to add few paths, then to leave a loop or a parallel pair for the next step, and then to
// move a summing point and not a branch point.
fn elimination_cost(diagram: Diagram, signal: Str, signal_uses: [Use]) -> (Int, Bool, Int) {
  terms = diagram.equations[signal]
  opens_pattern = terms.any(term => signal_uses.any(use => {
    term.from == use.reader
      or reads(diagram, use.reader, term.from)
      or reads(diagram, term.from, use.reader)
  }))

  (
    terms.size * signal_uses.size - terms.size - signal_uses.size,
    not opens_pattern,
    signal_uses.size,
  )
}

// Opens a loop whose signals all have to stay. The one furthest from the input is taken out of the
// loop, by giving its equation to the others in the loop.
fn find_bypass(diagram: Diagram, all_uses: Uses) -> Move? {
  claim if result is some(move) { move.is_allowed(diagram) and move.fits(diagram) }

  nearest_first = graph.reachable(diagram.inputs, it => all_uses[it].map(use => use.reader)).keys()
  for signal in reverse nearest_first[diagram.inputs.size..] {
    if reads(diagram, signal, signal) { continue }
    upstream = graph.reachable([copy signal], it => diagram.sources(it))
    readers = all_uses[signal].map(it => it.reader).filter(it => upstream.has(it))
    if not readers.is_empty() { return :bypass(signal, readers) }
  }

  none
}

// By now, each signal on a loop also reads itself with a gain of exactly 1. One that's on a longer
// loop too takes the equation of the signal before it on the shortest. That shortens the loop,
// until it joins the inner one and changes its gain. With no such loop, there's no single solution.
fn find_outer_loop(diagram: Diagram, all_uses: Uses) -> Move? {
  claim if result is some(move) { move.is_allowed(diagram) and move.fits(diagram) }

  for signal, terms in diagram.equations {
    if not reads(diagram, signal, signal) { continue }
    nearest_first = graph
      .reachable([copy signal], from => {
        all_uses[from].filter(it => carries(diagram.term(it))).map(it => it.reader)
      })
      .keys()

    for other in nearest_first {
      if other != signal and terms.any(it => it.from == other and carries(it)) {
        return :bypass(other, [signal])
      }
    }
  }

  none
}

// Paths that cancel leave a block of 0, which can't change a loop's gain.
fn carries(term: Term) -> Bool { not term.gain().is_zero() }
