// Draws formulas and scenes as SVG.
import markup
import ./diagram { Diagram, Origin, Use }
import ./scene { Box, Circle, Point, Scene, Wire, Writing }
import ./typeset { Mark, Setting }
import ./widths

pub const ink = "#1d2530"
const kept_color = "#0b7a53"

// How a block is colored, by its part in the steps.
pub table Role | fill: Str | stroke: Str {
  plain        | "#ffffff" | "#1d2530"
  made         | "#dcebfb" | "#1f5fa8"
}

const next_color = "#d9730d"
const arrow_length = 10.0
const hop_radius = 5.0

pub fn px(length: F64) -> Text { "{(length * 10.0).round() / 10.0}" }

// The attributes of a `<text>`. One that's none is left out, so it's inherited or has its default.
pub data Lettering {
  class: Str? = none,
  x: F64? = none,
  y: F64,
  size: F64,
  style: Str? = none,
  weight: Str? = none,
  fill: Str? = none,
  anchor: Str? = none,
  length: F64,
}

// Every text is drawn by this, so that it has the same length in any font.
pub fn fitted_text(words: Html, lettering: Lettering) -> Html {
  Lettering { class, x, y, size, style, weight, fill, anchor, length } = lettering
  "<text class='{class}' x='{x.map(px)}' y='{px(y)}' font-size='{px(size)}' font-style='{style}' font-weight='{weight}' fill='{fill}' text-anchor='{anchor}' textLength='{px(length)}' lengthAdjust='spacingAndGlyphs'>{words}</text>"
}

// Html leaves a spare space where a tag's first attribute is none, as it often is in `fitted_text`.
pub fn xml(drawn: Html) -> Text { drawn.xml().replace("<text  ", "<text ") }

// Draws a formula in the current color. `spoken` is what a screen reader says for it.
pub fn setting(drawn: Setting, x: F64, y: F64, spoken: Str) -> Html {
  var marks: Html = ""
  for it in drawn.marks { marks.add(mark(it)) }
  "<g role='img' aria-label='{spoken}' transform='translate({px(x)} {px(y)})' text-anchor='middle'>{marks}</g>\n"
}

fn mark(drawn: Mark) -> Html {
  match drawn {
    :glyphs(center, y, size, is_italic, text) => {
      style = if is_italic { "italic" } else { "normal" }
      length = widths.length_in_room(text, size, if is_italic { :italic } else { :upright })
      fitted_text("{text}", Lettering { x: center, y, size, style, length })
    }
    :bar(left, y, width) =>
      "<rect x='{px(left)}' y='{px(y - 0.5)}' width='{px(width)}' height='1'/>"
    :bracket(tips, belly, top, bottom) => {
      (outer, inner) = (2.0 * belly - tips, 1.5 * belly - 0.5 * tips)
      middle = px((top + bottom) / 2.0)
      path = "M{px(tips)} {px(top)}Q{px(outer)} {middle} {px(tips)} {px(bottom)}Q{px(inner)} {middle} {px(tips)} {px(top)}"
      "<path d='{path}'/>"
    }
  }
}

fn writing(drawn: Writing, color: Str) -> Html {
  formula = setting(drawn.setting, drawn.origin.x, drawn.origin.y, drawn.spoken)
  "<g fill='{color}'>{formula}</g>"
}

// The blocks whose origins are in `made` are colored, and those in `used_next` are outlined.
pub fn picture(drawn: Scene, shown: Diagram, made: [Origin] = [], used_next: [Use] = []) -> Html {
  var parts = drawn.wires.map(it => wire(it, drawn))
  for dot in drawn.dots {
    parts.push("<circle class='branch' cx='{px(dot.x)}' cy='{px(dot.y)}' r='3.4'/>\n")
  }

  for sum in drawn.circles { parts.push(circle(sum)) }
  for block in drawn.boxes {
    is_new = shown.term(block.use).block is some(it) and made.has(it.origin)
    role: Role = if is_new { :made } else { :plain }
    parts.push(box(block, role, is_next: used_next.has(block.use)))
  }

  for label in drawn.labels {
    if shown.kept.has(label.signal) {
      name = label.writing
      center = Point {
        x: name.origin.x + name.setting.width / 2.0,
        y: name.origin.y + (name.setting.below - name.setting.above) / 2.0,
      }

      parts.push(pill(center, name.setting.width + 8.0, name.setting.height() + 3.0))
      parts.push(writing(label.writing, kept_color))
    } else {
      parts.push(writing(label.writing, ink))
    }
  }

  Html.join(parts)
}

// Marks a kept signal, in a way that also shows in a black-and-white copy.
pub fn pill(center: Point, width: F64, height: F64) -> Html {
  (left, top) = (px(center.x - width / 2.0), px(center.y - height / 2.0))
  "<rect class='kept' x='{left}' y='{top}' width='{px(width)}' height='{px(height)}' rx='7' fill='#dff5ea' stroke='{kept_color}' stroke-width='0.8'/>"
}

pub fn frame(center: Point, width: F64, height: F64, role: Role) -> Html {
  (left, top) = (px(center.x - width / 2.0), px(center.y - height / 2.0))
  "<rect class='block' x='{left}' y='{top}' width='{px(width)}' height='{px(height)}' fill='{role.fill}' stroke='{role.stroke}' stroke-width='1.5'/>"
}

pub fn halo(center: Point, width: F64, height: F64) -> Html {
  (left, top) = (px(center.x - width / 2.0 - 4.0), px(center.y - height / 2.0 - 4.0))
  "<rect class='next' x='{left}' y='{top}' width='{px(width + 8.0)}' height='{px(height + 8.0)}' rx='4' fill='none' stroke='{next_color}' stroke-width='1.4' stroke-dasharray='4 3'/>"
}

fn box(block: Box, role: Role, is_next: Bool) -> Html {
  var parts: List<Html> = [
    frame(block.center, block.width, block.height, role),
    writing(block.content, ink),
  ]
  if is_next { parts.push(halo(block.center, block.width, block.height)) }
  if block.tag is some(tag) { parts.push(writing(tag, Role.made.stroke)) }
  Html.join(parts)
}

fn circle(sum: Circle) -> Html {
  signs = sum.signs.map(it => {
    fitted_text("{it.sign.glyph}", Lettering {
      class: "sign",
      x: it.center.x,
      y: it.center.y + 6.0,
      size: 18.0,
      weight: "bold",
      anchor: "middle",
      length: widths.length(it.sign.glyph, 18.0, :bold),
    })
  })

  "<circle class='sum' cx='{px(sum.center.x)}' cy='{px(sum.center.y)}' r='{px(scene.radius)}' fill='#ffffff' stroke='{ink}' stroke-width='1.5'/>{signs}\n"
}

fn wire(drawn: Wire, whole: Scene) -> Html {
  last = drawn.points.size - 1
  (before, tip) = (drawn.points[last - 1], drawn.points[last])
  length = (tip.x - before.x).abs() + (tip.y - before.y).abs()
  (dx, dy) = ((tip.x - before.x) / length, (tip.y - before.y) / length)

  // The line stops inside the arrowhead, so that the tip stays sharp.
  base = Point { x: tip.x - dx * arrow_length, y: tip.y - dy * arrow_length }
  var path = "M{px(drawn.points[0].x)} {px(drawn.points[0].y)}"
  for at in 1..=last {
    path.add(hops(drawn.points[at - 1], drawn.points[at], whole))
    end = if at == last { Point { x: base.x + dx, y: base.y + dy } } else { drawn.points[at] }
    path.add("L{px(end.x)} {px(end.y)}")
  }

  head = "M{px(tip.x)} {px(tip.y)}L{px(base.x - 4.0 * dy)} {px(base.y + 4.0 * dx)}L{px(base.x + 4.0 * dy)} {px(base.y - 4.0 * dx)}Z"
  "<path class='wire' d='{path}' fill='none' stroke='{ink}' stroke-width='1.5'/><path d='{head}'/>\n"
}

// Returns the path commands by which a level wire hops over each upright one that it crosses.
fn hops(from: Point, to: Point, whole: Scene) -> Text {
  var crossings = List<F64>()
  for other in whole.wires {
    for at in 1..other.points.size {
      (a, b) = (other.points[at - 1], other.points[at])
      if min(from.x, to.x) < a.x < max(from.x, to.x) and min(a.y, b.y) < from.y < max(a.y, b.y) {
        crossings.push(a.x)
      }
    }
  }

  (step, sweep) = if from.x < to.x { (hop_radius, 1) } else { (-hop_radius, 0) }
  crossings
    .sorted_by(x => x * step)
    .map(x => {
      "L{px(x - step)} {px(from.y)}A{px(hop_radius)} {px(hop_radius)} 0 0 {sweep} {px(x + step)} {px(from.y)}"
    })
    .join("")
}
