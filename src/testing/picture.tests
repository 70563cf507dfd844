// Reads one stage's picture from its shapes, as a student would: by where they lie and how they
// look.
import ../formula { Formula, Sign }
import ./marks
import ./svg { Area, Point, Shape, is_near }

// `points` has its corners, and ends at the tip of its arrowhead.
pub data Wire { points: List<Point>, hops: List<Point>, head: Area }
pub data Writing { formula: Formula, area: Area }
pub data Block { area: Area, content: Formula, tag: Writing? = none }
pub data SignMark { sign: Sign, area: Area }
pub data Label { signal: Text, area: Area, is_kept: Bool }

pub data Picture {
  wires: List<Wire> = [],
  blocks: List<Block> = [],
  circles: List<Area> = [],
  signs: List<SignMark> = [],
  dots: List<Point> = [],
  labels: List<Label> = [],
  zeros: List<Label> = [],  // the signals that are written as equal to 0
  halos: List<Area> = [],   // the dashed outlines of the blocks that the next step uses
}

// Reads each picture on a page.
pub fn pictures_in(shapes: [Shape]) -> List<Picture> {
  shapes.filter(it => it.groups.picture != 0).chunks_by(it => it.groups.picture).map(it => of(it))
}

// Panics at a shape that means nothing, or that lacks its partner.
pub fn of(shapes: [Shape]) -> Picture {
  var picture = Picture {}, lines = List<Shape>(), heads = List<Shape>()
  var frames = List<Shape>(), pills = List<Shape>()
  for shape in shapes.filter(it => it.groups.formula == 0) {
    match (shape.figure, shape.fill, shape.outline) {
      (:path(_), :nothing, :solid) => lines.push(shape)
      (:path(_), :ink, :nothing) => heads.push(shape)
      (:circle, :ink, :nothing) if 4.0 < shape.area.width() < 10.0 =>
        picture.dots.push(shape.area.center())
      (:circle, :tint, :solid) if shape.area.width() > 16.0 => picture.circles.push(shape.area)
      (:rectangle(false), :tint, :solid) => frames.push(shape)
      (:rectangle(true), :tint, :solid) => pills.push(shape)
      (:rectangle(true), :nothing, :dashed) => picture.halos.push(shape.area)
      (:text(sign, _, _, _), _, _) if sign is "+" | "−" =>
        picture.signs.push(sign_mark(sign, shape.area))
      else => panic("{shape} means nothing")
    }
  }

  picture.wires = lines.map(it => wire(it, heads))
  if heads.size != lines.size { panic("an arrowhead has no wire") }

  var writings = List<Writing>()
  for group in shapes.filter(it => it.groups.formula != 0).chunks_by(it => it.groups.formula) {
    area = svg.bounds(group.map(it => it.area))
    match marks.identity(group) {
      [written] => writings.push(Writing { formula: written, area })
      [:name(signal), :number("0")] =>
        picture.zeros.push(Label { signal, area, is_kept: pills.any(it => it.area.holds(area)) })
      else => panic("a picture has an equation")
    }
  }

  for frame in frames {
    at = writings.find_where(it => frame.area.holds(it.area)) else panic("a block is empty")
    var block = Block { area: frame.area, content: writings.remove(at).formula }
    top = Point { x: frame.area.center().x, y: frame.area.top - 12.0 }
    if writings.find_where(it => it.area.meets(top.area(), 2.0)) is some(tag) {
      block.tag = writings.remove(tag)
    }

    picture.blocks.push(block)
  }

  for writing in writings {
    :name(signal) = writing.formula else panic("{writing.formula.plain()} is outside of any block")
    is_kept = pills.any(it => it.area.holds(writing.area))
    picture.labels.push(Label { signal, area: writing.area, is_kept })
  }

  if pills.size != (picture.labels + picture.zeros).count(it => it.is_kept) {
    panic("a mark for keeping has no signal")
  }

  picture
}

// The glyph is much smaller than its line of text.
fn sign_mark(glyph: Str, line: Area) -> SignMark {
  SignMark {
    sign: if glyph == "+" { :plus } else { :minus },
    area: svg.around(Point { ..line.center(), y: line.center().y - 1.7 }, 9.0, 9.0),
  }
}

fn wire(line: Shape, heads: [Shape]) -> Wire {
  :path(commands) = line.figure else panic("a wire is a path")
  var points = List<Point>(), hops = List<Point>()
  for at, command in commands {
    if (command.letter == 'M') != (at == 0) { panic("a wire has a gap") }
    if command.letter == 'A' {
      start = points.pop() else panic("a wire starts with M")
      if command.bend <= 0.0 or start.y != command.to.y { panic("a hop isn't over a level wire") }
      hops.push(Point { x: (start.x + command.to.x) / 2.0, y: start.y })
    } else {
      points.push(command.to)
    }
  }

  // The arrowhead is a triangle around the end of the line, with its tip straight ahead.
  [.., before, end] = copy points else panic("a wire has one point")
  [head] =
    heads.filter(it => it.area.touches(end)) else panic("the wire to {end} needs one arrowhead")
  :path([a, b, c, _]) = head.figure else panic("an arrowhead isn't a triangle")
  [tip] = [a.to, b.to, c.to].filter(
    it => it.distance(end) > 3.0
      and is_near(before.distance(end) + end.distance(it), before.distance(it))
      and (is_near(it.x, end.x) or is_near(it.y, end.y))
  ) else panic("the arrowhead at {end} doesn't point along its wire")
  if min(head.area.width(), head.area.height()) < 5.0 {
    panic("the arrowhead at {end} is too thin")
  }

  points[points.size - 1] = tip
  Wire { points, hops, head: head.area }
}

pub fn Wire.start(self) -> Point { @points[0] }

pub fn Wire.tip(self) -> Point { @points[@points.size - 1] }

pub fn Wire.segments(self) -> List<Area> {
  List.filled_by(@points.size - 1, at => svg.bounds([@points[at].area(), @points[at + 1].area()]))
}

pub fn Wire.passes(self, point: Point) -> Bool { @segments().any(it => it.touches(point)) }

// Returns the wires whose arrowheads touch a block or a circle.
pub fn Picture.wires_into(self, area: Area) -> List<Wire> {
  @wires.filter(it => area.touches(it.tip()))
}

pub fn Picture.wire_under(self, label: Label) -> Wire {
  below = Area { ..label.area, top: label.area.bottom, bottom: label.area.bottom + 10.0 }
  [wire] = @wires.filter(
    wire => wire.segments()
      .any(it => it.left < below.left and below.right < it.right and it.meets(below, 0.0))
  ) else panic("{label.signal} needs one wire under it")
  wire
}

// Goes back through branch points, to the wire that starts at a block, a circle or the input.
fn Picture.trunk(self, wire: Wire) -> Wire {
  if not @dots.any(it => it.area().touches(wire.start())) { return wire }
  [parent] = @wires.filter(it => it != wire and it.passes(wire.start()))
    else panic("the dot at {wire.start()} needs one wire through it")
  @trunk(parent)
}

// The sign has to be nearer to this arrowhead than to any other, or to the start of any wire.
fn Picture.sign_beside(self, tip: Point) -> Sign {
  ends = @wires.flat_map(it => [it.start(), it.tip()])
  [mark] = @signs.filter(mark => {
    distance = mark.area.center().distance(tip)
    distance < 20.0 and ends.all(it => it == tip or mark.area.center().distance(it) > distance)
  }) else panic("the input at {tip} needs one sign")

  mark.sign
}

// Signals that only plain wires connect are the same in a picture, so they go by all of their
// names.
pub type Names = List<Text>

// One input of a signal: what it reads, what its block says, and the sign at its circle.
pub data Input {
  from: Names,
  block: Formula = formula.one(),
  sign: Sign = :plus,
  drawn: Block? = none,
}

// Returns the inputs of every signal. Only the system's own input has none.
pub fn Picture.equations(self) -> Map<Names, List<Input>> {
  var named = List<(Wire, Text)>(), equations = Map<Names, List<Input>>()
  for label in @labels.sorted_by(it => copy it.signal) {
    named.push((@trunk(@wire_under(label)), label.signal))
  }

  for (trunk, _) in named { equations[names_on(trunk, named)] = @inputs(trunk, named) }
  equations
}

fn names_on(trunk: Wire, named: [(Wire, Text)]) -> Names {
  named.filter(it => it.0 == trunk).map(it => it.1)
}

// Goes upstream from the start of a trunk, as far as the next signals that have names.
fn Picture.inputs(self, trunk: Wire, named: [(Wire, Text)]) -> List<Input> {
  if @blocks.first_where(it => it.area.touches(trunk.start())) is some(block) {
    [wire] = @wires_into(block.area) else panic("a block needs one input")
    from = names_on(@trunk(wire), named)
    if from.is_empty() { panic("a block's input has no name") }
    return [Input { from, block: block.content, drawn: block }]
  }

  circle = @circles.first_where(it => it.touches(trunk.start())) else return []
  @wires_into(circle).flat_map(wire => {
    (sign, from) = (@sign_beside(wire.tip()), names_on(@trunk(wire), named))
    earlier: List<Input> = if from.is_empty() {
      @inputs(@trunk(wire), named)
    } else {
      [Input { from }]
    }

    if earlier.is_empty() { panic("a wire comes from nowhere") }
    if earlier is [only] { return [Input { ..only, sign }] }
    if sign is :minus { panic("a circle passes its total on with a minus") }
    earlier
  })
}
