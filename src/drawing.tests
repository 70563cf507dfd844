import ./formula { Formula }
import ./testing/marks
import ./testing/model { value_of }
import ./testing/recipes { Recipe }
import ./testing/svg

fn expect_reads_as(set: Setting, sides: [Formula]) {
  shapes = svg.shapes(setting(set, 0.0, 0.0, "").xml())
  read_back = marks.identity(shapes)
  expect read_back.map(it => value_of(it, Map())) == sides.map(it => value_of(it, Map()))
  expect read_back.map(it => it.names()) == sides.map(it => it.names())

  // The layout relies on a formula staying inside the room that it asks for.
  room = svg.Area { left: 0.0, top: -set.above, right: set.width, bottom: set.below }
  for at, shape in shapes {
    expect room.holds(shape.area) and not shapes[..at].any(it => it.area.overlaps(shape.area))
  }
}

test "a drawn formula says what its tree says, however its rows break" (recipe: Recipe) {
  written = recipe.formula()
  for width in [60.0, 200.0, F64.infinity()] {
    expect_reads_as(typeset.set(written, width), [written])
  }
}

test "each side of a drawn identity says what its tree says" (left: Recipe, right: Recipe) {
  sides: List<Formula> = [:name("T1"), left.formula(), right.formula()]
  for width in [200.0, 724.0] { expect_reads_as(typeset.set_identity(sides, width), sides) }
}

test "a text has just the attributes that it's given" {
  fit = "textLength='30' lengthAdjust='spacingAndGlyphs'>a</text>"
  plain = Lettering { y: 2.0, size: 14.0, length: 30.0 }
  expect xml(fitted_text("a", plain)) == "<text y='2' font-size='14' {fit}"
  expect xml(fitted_text("a", Lettering { ..plain, class: "sign", x: 1.0, weight: "bold" }))
    == "<text class='sign' x='1' y='2' font-size='14' font-weight='bold' {fit}"
}
