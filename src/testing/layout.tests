// Checks how a picture or a page looks: that it's clear, and arranged as in a textbook.
import ./picture { Picture, Wire }
import ./svg

pub fn expect_no_clutter(drawn: Picture) {
  bodies = drawn.blocks.map(it => it.area) + drawn.circles
  labels = drawn.labels + drawn.zeros
  var solids = bodies + labels.map(it => it.area) + drawn.signs.map(it => it.area)
  solids.append(drawn.blocks.filter_map(block => block.tag.map(it => it.area)))
  segments = drawn.wires.flat_map(it => it.segments())
  ornaments = drawn.wires.map(it => it.head)
    + drawn.dots.map(it => svg.around(it, 7.0, 7.0))
    + drawn.wires.flat_map(wire => wire.hops.map(it => svg.around(it, 10.0, 10.0)))
  for at, solid in solids {
    expect not (solids[..at] + segments + ornaments).any(it => it.overlaps(solid))
  }

  for at, ornament in ornaments { expect not ornaments[..at].any(it => it.overlaps(ornament)) }

  // A dashed outline has to cross its block's two wires, but it's clear of everything else.
  for halo in drawn.halos {
    expect drawn.blocks.count(it => halo.holds(it.area)) == 1
    expect solids.count(it => it.overlaps(halo)) == 1
      and segments.count(it => it.overlaps(halo)) == 2
  }

  for at, segment in segments {
    is_level = segment.height() == 0.0
    expect is_level != (segment.width() == 0.0)

    // Wires may cross, but two never run along each other.
    expect not segments[..at].any(it => (it.height() == 0.0) == is_level and it.meets(segment, 6.0))
  }

  // Where two wires meet, there's a dot if they join, and a hop if they don't.
  var joins = List<svg.Point>()
  for wire in drawn.wires {
    var crossings = List<svg.Point>()
    for level in wire.segments().filter(it => it.height() == 0.0) {
      for upright in drawn.wires.filter(it => it != wire).flat_map(it => it.segments()) {
        if upright.width() > 0.0 or not upright.meets(level, svg.rounding) { continue }
        point = svg.Point { x: upright.left, y: level.top }
        if drawn.wires.any(it => it.start() == point) {
          joins.push(point)
        } else {
          crossings.push(point)
        }
      }
    }

    expect are_same_points(wire.hops, crossings)
  }

  expect are_same_points(drawn.dots, joins)
  expect drawn.signs.size == 2 * drawn.circles.size
  expect bodies.all(body => drawn.wires.count(it => body.touches(it.start())) == 1)
}

fn are_same_points(a: [svg.Point], b: [svg.Point]) -> Bool {
  a.size == b.size and a.all(point => b.any(it => it.area().touches(point)))
}

// Follows a wire straight on through blocks and circles, and returns the wires that it's made of.
pub fn line_from(first: Wire, drawn: Picture) -> List<Wire> {
  is_level = first.segments().last()?.height() == 0.0
  bodies = drawn.blocks.map(it => it.area) + drawn.circles
  body = bodies.first_where(it => is_level and it.touches(first.tip())) else return [first]
  next = drawn.wires.first_where(it => body.touches(it.start())) else panic("nothing leaves {body}")
  [first] + line_from(next, drawn)
}

pub fn wire_of(signal: Str, drawn: Picture) -> Wire {
  drawn.wire_under(
    drawn.labels.first_where(it => it.signal == signal) else panic("{signal} has no label")
  )
}

pub fn expect_textbook_layout(drawn: Picture, input: Str, output: Str) {
  forward = line_from(wire_of(input, drawn), drawn)
  level = forward[0].start().y
  expect forward.all(it => it.points.all(point => point.y == level) and it.start().x < it.tip().x)
  expect forward.last() == wire_of(output, drawn)

  // No wire crosses it.
  expect forward.all(it => it.hops.is_empty())

  // Every loop has a wire that leads back to the left, and all such wires are beneath the path.
  for wire in drawn.wires.filter(it => it.tip().x < it.start().x) {
    expect wire.points.all(it => it.y >= level)
  }

  // A branch that comes back to the forward path is beneath it if it leads backward. Otherwise it's
  // above, unless another branch starts or ends on it.
  for branch in drawn.wires.filter(it => it.start().y == level and not forward.has(it)) {
    line = line_from(branch, drawn)
    end = line[line.size - 1].tip()
    has_junction = drawn.dots.any(dot => dot.y != level and line.any(it => it.passes(dot)))
      or line[1..].any(wire => drawn.circles.any(it => it.touches(wire.start())))
    if has_junction and end.x > branch.start().x { continue }
    if drawn.circles.any(it => it.touches(end) and it.center().y == level) {
      expect (branch.points[1].y > level) == (end.x < branch.start().x)
    }
  }
}

// Each picture, formula and line of text has a part of the page to itself.
pub fn expect_tidy_page(shapes: [svg.Shape]) {
  paper = shapes[0].area
  pieces = shapes[1..]
    .filter(it => it.fill is :ink or it.groups.picture != 0)
    .chunks_by(it => if it.groups.picture != 0 {
      (it.groups.picture, 0.0, 0.0)
    } else if it.groups.formula != 0 {
      (it.groups.formula, 0.0, 0.0)
    } else {
      (0, it.area.left, it.area.top)
    })
    .map(piece => svg.bounds(piece.map(it => it.area)))
  for at, piece in pieces {
    expect paper.holds(piece) and not pieces[..at].any(it => it.overlaps(piece))
  }

  // A background is painted before what it's behind.
  for at, shape in shapes {
    if shape.fill is :tint {
      expect not shapes[..at].any(it => it.fill is :ink and it.area.overlaps(shape.area))
    }
  }
}
