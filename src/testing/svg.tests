// Reads SVG into the shapes that a viewer would show, in page coordinates. It ignores classes, and
// panics at any element or attribute that it doesn't know, since that might hide or move a shape.

pub data Point { x: F64, y: F64 }
pub data Area { left: F64, top: F64, right: F64, bottom: F64 }

// A path command, with the point that it ends at. For a curve, `bend` is how far right of that
// point it bulges, and for an arc, how far above.
pub data Command { letter: Char, to: Point, bend: F64 = 0.0 }

pub type Figure =
  | text(words: Text, baseline: F64, size: F64, is_italic: Bool)
  | rectangle(is_rounded: Bool)
  | circle
  | path(List<Command>)

// Ink is dark enough to read, and a tint is light enough to read on.
pub type Paint = nothing | tint | ink
pub type Outline = nothing | dashed | solid

// A group's number is its position in the file, and 0 stands for no group.
pub data Groups { picture: Int = 0, formula: Int = 0, spoken: Text = "" }
pub data Shape { figure: Figure, area: Area, fill: Paint, outline: Outline, groups: Groups }

pub fn around(center: Point, width: F64, height: F64) -> Area {
  (x, y) = (center.x, center.y)
  Area {
    left: x - width / 2.0,
    top: y - height / 2.0,
    right: x + width / 2.0,
    bottom: y + height / 2.0,
  }
}

pub fn Point.area(self) -> Area { around(self, 0.0, 0.0) }

pub fn Point.distance(self, other: Point) -> F64 {
  ((@x - other.x).powi(2) + (@y - other.y).powi(2)).sqrt()
}

// Coordinates are rounded to a tenth of a pixel, and a shape's edge can add up several of them.
pub const rounding = 0.25

pub fn is_near(a: F64, b: F64) -> Bool { (a - b).abs() < rounding }

pub fn bounds(areas: [Area]) -> Area {
  var all = areas[0]
  for area in areas {
    all = Area {
      left: min(all.left, area.left),
      top: min(all.top, area.top),
      right: max(all.right, area.right),
      bottom: max(all.bottom, area.bottom),
    }
  }

  all
}

pub fn Area.center(self) -> Point {
  Point { x: (@left + @right) / 2.0, y: (@top + @bottom) / 2.0 }
}

pub fn Area.width(self) -> F64 { @right - @left }

pub fn Area.height(self) -> F64 { @bottom - @top }

// A negative margin ignores areas that only touch.
pub fn Area.meets(self, other: Area, margin: F64) -> Bool {
  @left < other.right + margin
    and other.left < @right + margin
    and @top < other.bottom + margin
    and other.top < @bottom + margin
}

pub fn Area.overlaps(self, other: Area) -> Bool { @meets(other, -rounding) }

pub fn Area.touches(self, point: Point) -> Bool { @meets(point.area(), rounding) }

pub fn Area.holds(self, other: Area) -> Bool {
  @touches(Point { x: other.left, y: other.top })
    and @touches(Point { x: other.right, y: other.bottom })
}

// What a group passes on to its children.
data Context {
  origin: Point,
  fill: Paint = :ink,
  is_centered: Bool = false,
  groups: Groups = Groups {},
}

type Attributes = Map<Text, Text>

const known_attributes = """
  class role aria-label xmlns viewBox transform x y width height rx cx cy r d fill stroke stroke-width
  stroke-dasharray font-family font-size font-style font-weight text-anchor baseline-shift
  textLength lengthAdjust
  """

// Returns the shapes in the order that they're painted.
pub fn shapes(document: Str) -> List<Shape> {
  known = Set.of(known_attributes.words().map(it => Text(it)))
  tags = document.split('<').list()[1..].map(it => it.cut('>'))
  var found = List<Shape>(), open: List<Context> = [Context { origin: Point { x: 0.0, y: 0.0 } }]
  for at, (tag, _) in tags {
    (name, rest) = tag.trim_suffix("/").cut(' ')
    var attributes = Attributes()
    for pair in (rest else "").split('\'').list().chunks(2) {
      [key, value] = pair else continue
      attribute = key.trim().trim_suffix("=")
      if not known.has(attribute) { panic("{name} has an unknown attribute, {attribute}") }
      attributes[attribute] = value
    }

    context = open[open.size - 1].entered(attributes, at + 1)
    match name {
      "svg" | "g" => open.push(context)
      "/svg" | "/g" => _ = open.pop()
      "title" | "/title" | "tspan" | "/tspan" | "/text" => {}
      "text" => {
        count = tags[at..].find_where(it => it.0 == "/text") else panic("a text isn't closed")
        found.push(context.text(attributes, tags[at..at + count].map(it => it.1 else "").join("")))
      }
      else => found.push(context.drawing(name, attributes))
    }
  }

  if open.size != 1 { panic("a group isn't closed") }
  found
}

fn numbers(text: Str) -> List<F64> {
  text.words().map(it => it.to_float() else panic("{it} isn't a number"))
}

fn number(attributes: Attributes, name: Str) -> F64 { numbers(attributes.get(name) else "0")[0] }

fn paint(color: Str) -> Paint {
  if color == "none" { return :nothing }
  digits = color.strip_prefix("#") else panic("{color} isn't a color")
  lightness = [0, 2, 4].sum(
    at => Int(digits[at..at + 2].parse_digits(16) else panic("{color} isn't a color"))
  )
  if lightness < 400 { :ink } else { :tint }
}

fn Context.entered(self, attributes: Attributes, position: Int) -> Context {
  var inner = copy self
  if attributes.get("transform") is some(transform) {
    [x, y] = numbers(transform.trim_prefix("translate(").trim_suffix(")"))
      else panic("it isn't a translation")
    inner.origin = @point(x, y)
  }

  if attributes.get("viewBox") is some(view) {
    if view != "0 0 {attributes["width"]} {attributes["height"]}" {
      panic("the page is cut or scaled")
    }
  }

  if attributes.get("fill") is some(color) { inner.fill = paint(color) }
  if attributes.get("text-anchor") is some(anchor) {
    if anchor != "middle" { panic("text is anchored at its {anchor}") }
    inner.is_centered = true
  }

  if attributes.get("class") == "diagram" { inner.groups.picture = position }
  if attributes.get("aria-label") is some(spoken) {
    inner.groups = Groups { ..@groups, formula: position, spoken }
  }

  inner
}

fn Context.point(self, x: F64, y: F64) -> Point { Point { x: @origin.x + x, y: @origin.y + y } }

// The viewer's font could be any, so unless a text is fitted to a length, it's a whole em a letter.
fn Context.text(self, attributes: Attributes, words: Str) -> Shape {
  size = number(attributes, "font-size")
  if size < 12.0 or @fill is not :ink { panic("{words} can't be read") }
  anchor = @point(number(attributes, "x"), number(attributes, "y"))
  is_fitted = attributes.has("textLength") and attributes.get("lengthAdjust") == "spacingAndGlyphs"
  width = if is_fitted { number(attributes, "textLength") } else { F64(words.char_count()) * size }
  left = if @is_centered { anchor.x - width / 2.0 } else { anchor.x }
  Shape {
    figure: :text(words, anchor.y, size, attributes.get("font-style") == "italic"),
    area: Area {
      left,
      top: anchor.y - 0.72 * size,
      right: left + width,
      bottom: anchor.y + 0.24 * size,
    },
    fill: @fill,
    outline: :nothing,
    groups: @groups,
  }
}

fn Context.drawing(self, name: Str, attributes: Attributes) -> Shape {
  is_stroked =
    paint(attributes.get("stroke") else "none") is :ink and number(attributes, "stroke-width") > 0.5
  outline: Outline = if not is_stroked {
    :nothing
  } else if attributes.has("stroke-dasharray") {
    :dashed
  } else {
    :solid
  }

  (figure, area): (Figure, Area) = match name {
    "rect" => {
      corner = @point(number(attributes, "x"), number(attributes, "y"))
      (right, bottom) =
        (corner.x + number(attributes, "width"), corner.y + number(attributes, "height"))
      (:rectangle(attributes.has("rx")), Area { left: corner.x, top: corner.y, right, bottom })
    }
    "circle" => {
      diameter = 2.0 * number(attributes, "r")
      (
        :circle,
        around(@point(number(attributes, "cx"), number(attributes, "cy")), diameter, diameter),
      )
    }
    "path" => {
      commands = @commands(attributes["d"])
      bulges =
        commands.filter(it => it.letter == 'Q').map(it => Point { ..it.to, x: it.to.x + it.bend })
      area = bounds((commands.map(it => it.to) + bulges).map(it => it.area()))
      (:path(commands), area)
    }
    else => panic("{name} is an unknown element")
  }

  Shape { figure, area, fill: @fill, outline, groups: @groups }
}

fn Context.commands(self, path: Str) -> List<Command> {
  var commands = List<Command>(), marked = copy path
  for letter in ["M", "L", "A", "Q", "Z"] { marked = marked.replace(letter, ";{letter}") }
  for piece in marked.split(';').list()[1..] {
    letter = Char(piece[0])
    commands.push(match (letter, numbers(piece[1..])) {
      ('M' | 'L', [x, y]) => Command { letter, to: @point(x, y) }
      ('Q', [control, _, x, y]) => Command { letter, to: @point(x, y), bend: (control - x) / 2.0 }
      ('A', [_, radius, _, _, sweep, x, y]) => {
        runs_right = @point(x, y).x > commands[commands.size - 1].to.x
        Command {
          letter,
          to: @point(x, y),
          bend: if runs_right == (sweep == 1.0) { radius } else { -radius },
        }
      }
      ('Z', []) => Command { letter, to: commands[0].to }
      else => panic("{piece} is an unknown path command")
    })
  }

  commands
}
