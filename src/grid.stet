// Arranges the tracks without measuring anything: it gives each a row, and puts all that lies on
// them in one order from left to right.
import graph
import ./diagram { Diagram, Use }
import ./tracks { Track }

pub type Part =
  | label(Text)
  | block(Use)
  | tap(branch: Size)                   // the branch point where another track starts
  | circle(branch: Size, signal: Text)  // the summing circle where another track ends
  | start
  | end

pub data Item { part: Part, track: Size }

// The forward path is row 0, and the rows beneath it are positive.
pub data Lane { track: Track, row: Int, runs_left: Bool }

pub data Grid { lanes: List<Lane>, items: List<Item> }

// Places in the order that hold several items. A signal's entry has its block and its circles, and
// its exit has its label and its taps.
type Slot = entry(Text) | exit(Text) | last(track: Size)

type Plan {
  diagram: read Diagram,
  tracks: List<Track>,
  owners: Map<Text, Size> = Map(),  // the track that each signal lies on
  slots: List<Slot> = [],
  runs_left: List<Bool> = [],
}

pub fn of(diagram: Diagram) -> Grid {
  var plan = Plan { diagram, tracks: tracks.of(diagram) }
  for index in 0..plan.tracks.size {
    if plan.tracks[index].is_input { plan.insert_input(index) }
    plan.insert_track(index)
  }

  items = plan.slots.flat_map(it => plan.items_in(it))
  rows = plan.rows(items)
  lanes = List.filled_by(rows.size, at => Lane {
    track: plan.tracks[at],
    row: rows[at],
    runs_left: plan.runs_left[at],
  })

  Grid { lanes, items }
}

fn Plan.position(self, slot: Slot) -> Size {
  @slots.find(slot) else panic("a track only touches earlier ones")
}

fn Plan.track_of(self, slot: Slot) -> Size {
  match slot {
    :entry(signal) | :exit(signal) => @owners[signal]
    :last(index) => index
  }
}

// Starts an input's arrow to the left of all that it and its branches join, so that none of them
// looks like feedback. It goes around any earlier input that comes in at the same place.
fn Plan.insert_input(edit self, index: Size) {
  later = @tracks[index + 1..]
  family = @tracks[index..=index + (later.find_where(it => it.is_input) else later.size)]
  targets = Set.of(family.filter_map(it => it.join?.reader))
  var at = @slots.find_where(it => it is :entry(signal) and targets.has(signal)) else 0
  while at > 0 and @is_side_input(@track_of(@slots[at - 1])) { at -= 1 }

  input = @tracks[index].source
  @owners[input] = index
  @slots.insert(at, :exit(input))
}

fn Plan.is_side_input(self, track: Size) -> Bool { track > 0 and @tracks[track].is_input }

// Puts a track's slots between its two ends. From a branch's first summing circle on they go near
// its target, which leaves room for the paths that join it.
fn Plan.insert_track(edit self, index: Size) {
  track = @tracks[index]
  var near_source = List<Slot>(), near_target = List<Slot>()
  for link in track.links {
    @owners[link.reader] = index
    is_late = not near_target.is_empty() or @diagram.equations[link.reader].size > 1
    edit group = if is_late and not track.is_input { near_target } else { near_source }
    group.extend([:entry(link.reader), :exit(link.reader)])
  }

  near_target.push(:last(index))
  source = @position(:exit(track.source))
  join = track.join else {
    runs_left = index > 0 and @runs_left[@owners[track.source]]
    @runs_left.push(runs_left)
    return @insert_beside(
      :exit(track.source),
      near_source + near_target,
      runs_left,
      is_downstream: true,
    )
  }

  runs_left = @position(:entry(join.reader)) < source
  @runs_left.push(runs_left)
  @insert_beside(:exit(track.source), near_source, runs_left, is_downstream: true)
  @insert_beside(:entry(join.reader), near_target, runs_left, is_downstream: false)
}

// `slots` are in the order that the signal flows through them.
fn Plan.insert_beside(
  edit self,
  anchor: Slot,
  slots: [Slot],
  runs_left: Bool,
  is_downstream: Bool,
) {
  at = @position(anchor) + if runs_left == is_downstream { 0 } else { 1 }
  for offset, slot in mirrored_if(runs_left, slots) { @slots.insert(at + offset, slot) }
}

fn mirrored_if<T: Copy + Owned>(runs_left: Bool, flow: [T]) -> List<T> {
  if runs_left { flow.reversed() } else { copy flow }
}

// Returns a slot's items from left to right.
fn Plan.items_in(self, slot: Slot) -> List<Item> {
  track = @track_of(slot)
  runs_left = @runs_left[track]
  var flow = List<Part>()
  match slot {
    :entry(signal) => {
      link =
        @tracks[track].links.first_where(it => it.reader == signal) else panic("it's on its owner")
      if @has_block(link) { flow.push(:block(link)) }
      joining = @nested(it => it.join?.reader == signal, it => :exit(@tracks[it].source), slot)
      for branch in mirrored_if(runs_left, joining) { flow.push(:circle(branch, copy signal)) }
    }
    :exit(signal) => {
      if @diagram.inputs.has(signal) { flow.push(:start) }
      if not @ends_at(track, signal) { flow.push(:label(signal)) }
      leaving = @nested(it => it.source == signal and not it.is_input, it => @far_end(it), slot)
      for branch in mirrored_if(runs_left, leaving) { flow.push(:tap(branch)) }
    }
    :last(_) => if @tracks[track].join is some(join) {
      if @has_block(join) { flow.push(:block(join)) }
    } else {
      links = @tracks[track].links
      flow.extend([:label(links[links.size - 1].reader), :end])
    }
  }

  mirrored_if(runs_left, flow).map(part => Item { part, track })
}

// The label of a track's last signal goes by its arrowhead, after any taps.
fn Plan.ends_at(self, track: Size, signal: Str) -> Bool {
  @tracks[track].join is none and @tracks[track].links.last()?.reader == signal
}

fn Plan.has_block(self, use: Use) -> Bool {
  @diagram.term(use).block is not none or @diagram.is_negation(use)
}

fn Plan.far_end(self, branch: Size) -> Slot {
  if @tracks[branch].join is some(join) { :entry(join.reader) } else { :last(branch) }
}

// Orders the branches that meet at one slot from left to right, so that short ones lie inside long
// ones.
fn Plan.nested(
  self,
  meets: fn(Track) -> Bool,
  other_end: fn(Size) -> Slot,
  here: Slot,
) -> List<Size> {
  var branches = List<Size>()
  for index in 1..@tracks.size {
    if meets(@tracks[index]) { branches.push(index) }
  }

  branches.sorted_by(index => {
    far = @position(other_end(index))
    goes_right = far > @position(here)
    (goes_right, -far, if goes_right { -index } else { Int(index) })
  })
}

data Span { low: Int, high: Int }

fn Span.overlaps(self, other: Span) -> Bool { @low <= other.high and other.low <= @high }

// Returns the earlier tracks that a branch starts or ends on, apart from the forward path.
fn Plan.parents(self, branch: Size) -> List<Size> {
  track = @tracks[branch]
  ends = [@owners[track.source], track.join.map(it => @owners[it.reader]) else 0]
  ends.filter(it => it != 0 and it != branch)
}

// Feedback goes beneath the forward path, and so does a dead end that leaves it. Each takes along
// the branches that it's connected to, so that no wire has to cross the forward path.
fn Plan.beneath(self) -> Set<Size> {
  var neighbors = List.filled(@tracks.size, List<Size>()), starts = List<Size>()
  for index in 1..@tracks.size {
    parents = @parents(index)
    for parent in parents {
      neighbors[index].push(parent)
      neighbors[parent].push(index)
    }

    if @runs_left[index] or (@tracks[index].join is none and parents.is_empty()) {
      starts.push(index)
    }
  }

  graph.reachable(starts, it => neighbors[it])
}

// Gives short tracks the rows nearest to the forward path, so that loops nest.
fn Plan.rows(self, items: [Item]) -> List<Int> {
  var spans = List.filled(@tracks.size, Span { low: items.size, high: 0 })
  for at, item in items {
    for index in item.tracks() {
      spans[index] = Span { low: min(spans[index].low, at), high: at }
    }
  }

  var ranks: List<Int> = [0]
  for index in 1..@tracks.size {
    var rank = spans[index].high - spans[index].low
    for parent in @parents(index) {
      // A track goes around its parent if it comes from outside, reaches past an end of it, or is a
      // loop on it.
      if @tracks[index].is_input
          or spans[index].low < spans[parent].low
          or spans[index].high > spans[parent].high
          or (@runs_left[index] and not @runs_left[parent]) {
        rank = max(rank, ranks[parent] + 1)
      }
    }

    ranks.push(rank)
  }

  beneath = @beneath()
  var rows = List.filled(@tracks.size, 0)
  for index in List.filled_by(@tracks.size - 1, at => at + 1).sorted_by(it => ranks[it]) {
    side = if beneath.has(index) { 1 } else { -1 }
    var depth = 1
    for other, row in rows {
      if row.sign() == side and spans[other].overlaps(spans[index]) {
        depth = max(depth, row.abs() + 1)
      }
    }

    rows[index] = side * depth
  }

  rows
}

// Returns the track that it lies on, and then the one that starts or ends at it, if any.
pub fn Item.tracks(self) -> List<Size> {
  if @part is :tap(branch) | :circle(branch, _) { [@track, branch] } else { [@track] }
}
