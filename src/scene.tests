// These tests read the picture as a student would, by its geometry alone.
import ./lesson
import ./systems { Flow, Generated }

data Area { left: F64, top: F64, right: F64, bottom: F64 }

fn around(center: Point, width: F64, height: F64) -> Area {
  (x, y) = (center.x, center.y)
  Area {
    left: x - width / 2.0,
    top: y - height / 2.0,
    right: x + width / 2.0,
    bottom: y + height / 2.0,
  }
}

fn Writing.area(self) -> Area {
  (x, y) = (@origin.x, @origin.y)
  Area { left: x, top: y - @setting.above, right: x + @setting.width, bottom: y + @setting.below }
}

fn Box.area(self) -> Area { around(@center, @width, @height) }

fn Circle.area(self) -> Area { around(@center, 2.0 * radius, 2.0 * radius) }

// A negative margin ignores areas that only touch.
fn Area.meets(self, other: Area, margin: F64) -> Bool {
  @left < other.right + margin
    and other.left < @right + margin
    and @top < other.bottom + margin
    and other.top < @bottom + margin
}

fn Area.touches(self, point: Point) -> Bool { @meets(around(point, 0.0, 0.0), 0.01) }

fn Wire.segments(self) -> List<Area> {
  List.filled_by(@points.size - 1, at => {
    (a, b) = (@points[at], @points[at + 1])
    Area { left: min(a.x, b.x), top: min(a.y, b.y), right: max(a.x, b.x), bottom: max(a.y, b.y) }
  })
}

fn Wire.tip(self) -> Point { @points[@points.size - 1] }

fn distance(a: Point, b: Point) -> F64 { (a.x - b.x).abs() + (a.y - b.y).abs() }

fn Circle.sign_beside(self, tip: Point) -> Sign {
  (@signs.min_by(it => distance(it.center, tip)) else panic("a circle has signs")).sign
}

// Returns what feeds each wire, which is named by its position in the list.
fn traced(scene: Scene, known: Map<Text, Int>) -> List<Flow> {
  var flows = List<Flow>()
  for index, wire in scene.wires {
    (start, to) = (wire.points[0], "{index}")
    if index == 0 { flows.push(Flow { from: "input", to, gain: 1 }) }
    for other_index, other in scene.wires {
      from = "{other_index}"
      if other_index != index
          and scene.dots.has(start)
          and other.segments().any(it => it.touches(start)) {
        flows.push(Flow { from, to, gain: 1 })
      }

      for box in scene.boxes.filter(
        it => it.area().touches(start) and it.area().touches(other.tip())
      ) {
        flows.push(Flow { from, to, gain: systems.value_of(box.content.formula, known) })
      }

      for circle in scene.circles.filter(
        it => it.area().touches(start) and it.area().touches(other.tip())
      ) {
        flows.push(Flow {
          from,
          to,
          gain: if circle.sign_beside(other.tip()) is :plus { 1 } else { -1 },
        })
      }
    }
  }

  flows
}

fn wire_under(scene: Scene, label: Label) -> Int {
  area = label.writing.area()
  foot = Point { x: (area.left + area.right) / 2.0, y: area.bottom + label_lift }
  scene.wires.find_where(wire => wire.segments().any(it => it.touches(foot)))
    else panic("a label floats")
}

fn expect_no_clutter(scene: Scene) {
  var solids = scene.boxes.map(it => it.area()) + scene.circles.map(it => it.area())
  solids.append(scene.labels.map(it => it.writing.area()))
  solids.append(scene.boxes.filter_map(box => box.tag.map(it => it.area())))
  solids.append(
    scene.circles.flat_map(circle => circle.signs.map(it => around(it.center, 9.0, 9.0)))
  )
  segments = scene.wires.flat_map(it => it.segments())
  for area in solids + segments {
    expect area.left >= -0.5
      and area.top >= -0.5
      and area.right <= scene.width + 0.5
      and area.bottom <= scene.height + 0.5
  }

  for at, solid in solids {
    expect not (solids[..at] + segments).any(it => it.meets(solid, -0.01))
  }

  for at, segment in segments {
    is_level = segment.top == segment.bottom
    expect is_level != (segment.left == segment.right)

    // Wires may cross, but two never run along each other.
    expect not segments[..at].any(
      it => (it.top == it.bottom) == is_level and it.meets(segment, 6.0)
    )
  }
}

test "the picture of every stage says what the equations say" (generated: Generated) {
  taught = lesson.of(generated.file()) catch _ { return }
  var known = systems.solve(generated.flows()) else panic("equations with no solution were reduced")
  known["x0"] = 1
  for stage in taught.stages {
    for identity in stage.identities {
      if identity[0] is :name(name) and not known.has(name) {
        known[name] = systems.value_of(identity[1], known)
      }
    }

    scene = of(stage.diagram, taught.symbols)
    expect_no_clutter(scene)
    values = systems.solve(traced(scene, known)) else panic("the picture has no solution")
    for label in scene.labels {
      expect values["{wire_under(scene, label)}"] == known[label.signal]
    }

    for box in scene.boxes {
      if box.tag is some(tag) {
        expect systems.value_of(tag.formula, known) == systems.value_of(box.content.formula, known)
      }
    }

    shown = scene.labels.map(it => it.signal)
    expect shown.sorted() == (stage.diagram.equations.keys() + ["x0"]).sorted()
    expect generated.kept_signals().all(it => shown.has(it))
  }
}

test "the circles of each sum show the signs of its equation" (generated: Generated) {
  taught = lesson.of(generated.file()) catch _ { return }
  scene = of(taught.stages[0].diagram, taught.symbols)
  for label in scene.labels {
    edges = generated.edges().filter(it => it.to == label.signal)
    if edges.size < 2 { continue }

    // Go upstream from the label, through one circle after another.
    var start = scene.wires[wire_under(scene, label)].points[0], minus_signs = 0
    for _ in 1..edges.size {
      circle =
        scene.circles.first_where(it => it.area().touches(start)) else panic("a circle is missing")
      minus_signs += circle.signs.count(it => it.sign is :minus)
      through =
        scene.wires.first_where(it => it.tip().y == start.y and circle.area().touches(it.tip()))
      start = (through else panic("a circle has a level input")).points[0]
    }

    expect minus_signs == edges.count(it => it.is_negative)
  }
}

test "the forward path is level, and nested loops don't cross" {
  taught = lesson.of("e = r - m\nu = K*e - F*v\nv = G*u\noutput = P*v\nm = H*output + N*v")
  scene = of(taught.stages[0].diagram, taught.symbols)
  level = scene.wires[0].points[0].y
  on_level = scene.labels.filter(
    it => scene.wires[wire_under(scene, it)].points
      == scene.wires[wire_under(scene, it)].points.filter(point => point.y == level)
  )
  expect on_level.map(it => it.signal) == ["r", "e", "u", "v", "output"]
  expect scene.boxes
      .filter(it => it.center.y > level)
      .map(it => it.content.formula.plain())
      .sorted()
    == ["F", "H", "N"]

  segments = scene.wires.flat_map(it => it.segments())
  expect not segments.any(
    a => segments.any(b => a.top == a.bottom and b.left == b.right and a.meets(b, -0.01))
  )
}
