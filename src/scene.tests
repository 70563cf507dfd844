// What the picture says is tested in handout.tests, on the SVG.
import ./lesson
import ./testing/systems { Generated }

fn Writing.corners(self) -> List<Point> {
  (x, y) = (@origin.x, @origin.y)
  [Point { x, y: y - @setting.above }, Point { x: x + @setting.width, y: y + @setting.below }]
}

fn corners_around(center: Point, width: F64, height: F64) -> List<Point> {
  [-0.5, 0.5].map(it => Point { x: center.x + it * width, y: center.y + it * height })
}

test "a scene stays inside the room that it asks for" (generated: Generated) {
  taught = lesson.of(generated.file()) catch _ { return }
  for stage in taught.stages {
    scene = of(stage.diagram, taught.symbols)
    var points = scene.wires.flat_map(it => it.points)
    for label in scene.labels { points.append(label.writing.corners()) }
    for box in scene.boxes {
      points.append(corners_around(box.center, box.width, box.height))
      if box.tag is some(tag) { points.append(tag.corners()) }
    }

    for circle in scene.circles {
      points.append(corners_around(circle.center, 2.0 * radius, 2.0 * radius))
      for sign in circle.signs { points.append(corners_around(sign.center, 9.0, 9.0)) }
    }

    expect points.all(
      it => -0.5 <= it.x <= scene.width + 0.5 and -0.5 <= it.y <= scene.height + 0.5
    )
  }
}
