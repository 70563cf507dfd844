// Measures a diagram's parts and gives each its place on the page, in pixels.
import ./diagram { Diagram, Use }
import ./formula { Formula, Sign }
import ./grid { Grid, Item }
import ./symbols { Symbols }
import ./typeset { Setting }

pub data Point { x: F64, y: F64 }

// A formula, with the left end of its baseline. `spoken` is the same as plain text.
pub data Writing { spoken: Text, setting: Setting, origin: Point }

pub data Box {
  use: Use,  // its term, which has no block if the box only changes a sign
  center: Point,
  width: F64,
  height: F64,
  content: Writing,
  tag: Writing?,  // its name, if that isn't the content
}

pub data SignMark { sign: Sign, center: Point }
pub data Circle { center: Point, signs: List<SignMark> }
pub data Label { signal: Text, writing: Writing }

// A line with square corners, which ends in an arrowhead.
pub data Wire { points: List<Point> }

pub data Scene {
  width: F64,
  height: F64,
  boxes: List<Box> = [],
  circles: List<Circle> = [],
  dots: List<Point> = [],
  labels: List<Label> = [],
  wires: List<Wire> = [],
}

pub const radius = 11.0
const label_lift = 6.0  // so that the mark around a kept signal clears an arrowhead
const row_gap = 18.0

// A formula that's wider than this is left to the text, and its block shows its name.
const widest_in_crowd = 230.0
const widest_alone = 640.0

// What an item shows, and the room that it needs around its middle.
data Measured {
  half_width: F64,
  above: F64,
  below: F64,
  content: Writing? = none,
  tag: Writing? = none,
}

data Layout { grid: Grid, measured: List<Measured>, xs: List<F64>, row_ys: Map<Int, F64> }

pub fn of(diagram: Diagram, symbols: Symbols) -> Scene {
  arranged = grid.of(diagram)
  is_alone = arranged.items.count(it => it.part is :block(_)) == 1
  widest = if is_alone { widest_alone } else { widest_in_crowd }
  measured = arranged.items.map(it => measure(it, diagram, symbols, widest))
  (xs, width) = columns(arranged, measured)
  (row_ys, height) = rows(arranged, measured)
  layout = Layout { grid: arranged, measured, xs, row_ys }
  var scene = Scene { width, height }
  for track in 0..layout.grid.lanes.size { scene.add_track(layout, diagram, track) }
  scene.add_zeros(diagram)
  scene
}

fn writing(written: Formula) -> Writing {
  Writing {
    spoken: written.plain(),
    setting: typeset.set(written, 420.0),
    origin: Point { x: 0.0, y: 0.0 },
  }
}

fn measure(item: Item, diagram: Diagram, symbols: Symbols, widest: F64) -> Measured {
  match item.part {
    :label(signal) => {
      content = writing(:name(signal))
      above = content.setting.height() + label_lift
      Measured { half_width: content.setting.width / 2.0 + 5.0, above, below: 8.0, content }
    }
    :block(use) => {
      (content, tag) = block_writing(diagram, use, symbols, widest)
      (width, height) = box_size(content)
      tag_height = if tag is some(name) { name.setting.height() + 7.0 } else { 0.0 }

      // A ratio of long names can be much wider than its block.
      ratio_width = if diagram.term(use).block?.origin is some(:total) and tag is some(ratio) {
        ratio.setting.width
      } else {
        0.0
      }

      Measured {
        half_width: max(width, ratio_width) / 2.0 + 15.0,
        above: height / 2.0 + tag_height,
        below: height / 2.0,
        content,
        tag,
      }
    }
    :circle(_, _) => Measured {
      half_width: radius + 17.0,
      above: radius + 17.0,
      below: radius + 17.0,
    }
    :tap(_) => Measured { half_width: 10.0, above: 8.0, below: 8.0 }
    // A further input's arrow mustn't seem to go on from what's before it in its row.
    :start if item.track > 0 => Measured { half_width: 18.0, above: 8.0, below: 8.0 }
    :start | :end => Measured { half_width: 4.0, above: 8.0, below: 8.0 }
  }
}

fn box_size(content: Writing) -> (F64, F64) {
  (max(content.setting.width + 20.0, 50.0), max(content.setting.height() + 14.0, 38.0))
}

// Returns what goes in a block, and what goes above it.
fn block_writing(diagram: Diagram, use: Use, symbols: Symbols, widest: F64) -> (Writing, Writing?) {
  term = diagram.term(use)
  is_negation = diagram.is_negation(use)
  label = writing(formula.signed(if is_negation { :minus } else { :plus }, term.label()))

  // Only a block that the program named needs its gain spelled out.
  if term.block?.origin is none | some(:written(_)) { return (label, none) }

  gain = if is_negation { term.signed_gain() } else { term.gain() }
  value = symbols.formula_of(gain)
  setting = typeset.set(value, F64.infinity())
  if setting.width > widest {
    (label, none)
  } else {
    (Writing { ..label, spoken: value.plain(), setting }, label)
  }
}

// Returns the middle of each item, and the whole width. Packing everything to the left is a valid
// layout, and so is packing it to the right. Their average is too, and it centers what has room.
fn columns(arranged: Grid, measured: [Measured]) -> (List<F64>, F64) {
  order = List.filled_by(measured.size, at => at)
  (from_left, width) = packed(arranged, measured, order)
  (from_right, _) = packed(arranged, measured, order.reversed())
  var middles = order.map(at => ((from_left[at] + width - from_right[at]) / 2.0).round())
  shorten_inputs(arranged, measured, edit middles)
  (middles, width)
}

// Nothing holds the start of a further input's arrow, so what's on it moves right, as far as the
// next item in its row.
fn shorten_inputs(arranged: Grid, measured: [Measured], edit middles: List<F64>) {
  var free_until = Map<Int, F64>()
  for at, item in reverse arranged.items {
    (low, high) = rows_crossed(arranged, item)
    if item.track > 0 and arranged.lanes[item.track].track.is_input and low == high {
      middles[at] = max(middles[at], (free_until[low] - measured[at].half_width).floor())
    }

    for row in low..=high { free_until[row] = middles[at] - measured[at].half_width }
  }
}

// Returns the first and the last row of an item, with its upright wire if it has one.
fn rows_crossed(arranged: Grid, item: Item) -> (Int, Int) {
  ends = item.tracks().map(track => arranged.lanes[track].row).sorted()
  (ends[0], ends[ends.size - 1])
}

// An item takes up room on every row that its upright wire crosses, so no wire goes through a
// block.
fn packed(arranged: Grid, measured: [Measured], order: [Int]) -> (List<F64>, F64) {
  var middles = List.filled(measured.size, 0.0), filled = Map<Int, F64>(), width = 0.0
  for at in order {
    (low, high) = rows_crossed(arranged, arranged.items[at])
    var left = 0.0
    for row in low..=high { left = max(left, filled.get(row) else 0.0) }
    middles[at] = left + measured[at].half_width
    right = middles[at] + measured[at].half_width
    for row in low..=high { filled[row] = right }
    width = max(width, right)
  }

  (middles, width)
}

// Returns the height of each row's wire, and the whole height.
fn rows(arranged: Grid, measured: [Measured]) -> (Map<Int, F64>, F64) {
  var extents = Map<Int, (F64, F64)>()
  for lane in arranged.lanes { extents[lane.row] = (8.0, 8.0) }
  for at, item in arranged.items {
    edit extent = extents[arranged.lanes[item.track].row]
    extent = (max(extent.0, measured[at].above), max(extent.1, measured[at].below))
  }

  var ys = Map<Int, F64>(), top = 0.0
  for row in extents.keys().sorted() {
    ys[row] = (top + extents[row].0).ceil()
    top = ys[row] + extents[row].1 + row_gap
  }

  (ys, top - row_gap)
}

fn Layout.y_of(self, track: Size) -> F64 { @row_ys[@grid.lanes[track].row] }

// Returns it centered on x, with its top at `top`.
fn Writing.placed(self, x: F64, top: F64) -> Writing {
  Writing { ..self, origin: Point { x: x - @setting.width / 2.0, y: top + @setting.above } }
}

// Follows a track as its signal flows, and ends a wire at each block and circle.
fn Scene.add_track(edit self, layout: Layout, diagram: Diagram, track: Size) {
  lane = layout.grid.lanes[track]
  y = layout.y_of(track)
  direction = if lane.runs_left { -1.0 } else { 1.0 }
  var stops =
    List.filled_by(layout.xs.size, at => at).filter(at => layout.grid.items[at].tracks().has(track))
  if lane.runs_left { stops.reverse() }

  var points = List<Point>(), last_sum = ""
  for at in stops {
    (item, measured, x) = (layout.grid.items[at], layout.measured[at], layout.xs[at])
    center = Point { x, y: layout.y_of(item.track) }
    match item.part {
      :start => points = [center]
      :end => @wires.push(Wire { points: points + [center] })
      :tap(branch) => if branch == track {
        points = [center, Point { x, y }]
      } else {
        @dots.push(center)
      }
      :label(signal) => {
        content = measured.content else panic("a label is measured with its name")
        @labels.push(Label { signal, writing: content.placed(x, y - measured.above) })
      }
      :block(use) => {
        box = placed_box(use, center, measured)
        @wires.push(Wire { points: points + [Point { x: x - direction * box.width / 2.0, y }] })
        points = [Point { x: x + direction * box.width / 2.0, y }]
        @boxes.push(box)
      }
      :circle(branch, _) if branch == track => {
        rim = Point { x, y: center.y + if y > center.y { radius } else { -radius } }
        @wires.push(Wire { points: points + [Point { x, y }, rim] })
      }
      :circle(branch, signal) => {
        // A long sum is a row of circles, and each passes its total on to the next with a plus.
        link =
          lane.track.links.first_where(it => it.reader == signal) else panic("it's on this track")
        through: Sign = if signal == last_sum { :plus } else { diagram.term(link).sign }
        last_sum = signal
        join = layout.grid.lanes[branch].track.join else panic("a circle ends a track that joins")
        side = if layout.y_of(branch) > y { 1.0 } else { -1.0 }
        signs: List<SignMark> = [
          SignMark {
            sign: through,
            center: Point { x: x - direction * (radius + 7.0), y: y - side * 13.0 },
          },
          SignMark {
            sign: diagram.term(join).sign,
            center: Point { x: x + direction * 13.0, y: y + side * (radius + 8.0) },
          },
        ]
        @circles.push(Circle { center, signs })
        @wires.push(Wire { points: points + [Point { x: x - direction * radius, y }] })
        points = [Point { x: x + direction * radius, y }]
      }
    }
  }
}

// A kept signal that's zero has no wire, so it's written in a row beneath the rest.
fn Scene.add_zeros(edit self, diagram: Diagram) {
  (top, margin) = (@height + row_gap, 8.0)
  var left = 0.0
  for signal in diagram.kept.filter(it => diagram.equations[it].is_empty()) {
    setting = typeset.set_identity([:name(signal), :number("0")], F64.infinity())
    origin = Point { x: left + margin, y: top + setting.above }
    left += setting.width + 2.0 * margin
    (@width, @height) = (max(@width, left), max(@height, top + setting.height() + 2.0))
    @labels.push(Label { signal, writing: Writing { spoken: "{signal} = 0", setting, origin } })
  }
}

fn placed_box(use: Use, center: Point, measured: Measured) -> Box {
  content = measured.content else panic("a block is measured with its formula")
  (width, height) = box_size(content)
  Box {
    use,
    center,
    width,
    height,
    content: content.placed(center.x, center.y - content.setting.height() / 2.0),
    tag: measured.tag.map(it => it.placed(center.x, center.y - measured.above)),
  }
}
