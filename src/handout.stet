// Lays a lesson out as one SVG page.
import markup
import unicode/wrapping
import ./drawing { Lettering, px }
import ./lesson { Identity, Lesson, Section, Stage }
import ./scene { Point, Scene }
import ./typeset
import ./widths

const margin = 44.0
const least_width = 760.0  // of the text, which a wider diagram stretches
const muted = "#4a5563"
const stage_tint = "#f4f6f9"
const section_tint = "#fdf6e3"
const caption_size = 16.0

// `y` and `right` are how far the page is filled.
type Page { width: F64, right: F64 = 0.0, y: F64 = 0.0, parts: List<Html> = [] }

pub fn svg(taught: Lesson) -> Text {
  closing = taught.closing()
  stage_scenes = taught.stages.map(it => scene.of(it.diagram, taught.symbols))
  section_scenes = closing.map(section => section.diagrams.map(it => scene.of(it, taught.symbols)))
  var page = Page { width: least_width }
  page.widen_for(stage_scenes)
  for scenes in section_scenes { page.widen_for(scenes) }

  page.add_title(taught.title)
  page.add_legend(taught)
  for at, stage in taught.stages { page.add_stage(stage, stage_scenes[at]) }
  for at, section in closing { page.add_section(section, section_scenes[at]) }
  page.into_file(taught.title)
}

fn Page.widen_for(edit self, scenes: [Scene]) {
  for drawn in scenes { @width = max(@width, drawn.width.ceil()) }
}

fn Page.into_file(take self, title: Str) -> Text {
  (width, height) = (px(@right + 2.0 * margin), px(@y.ceil() + 2.0 * margin))
  opening: Html = """
    <svg xmlns='http://www.w3.org/2000/svg' width='{width}' height='{height}' viewBox='0 0 {width} {height}' font-family='Times New Roman, Times, Liberation Serif, serif' fill='{drawing.ink}'>
    <title>{title}</title>
    <rect width='{width}' height='{height}' fill='#ffffff'/>
    <g transform='translate({px(margin)} {px(margin)})'>

    """
  var file = opening.xml()
  for part in take @parts { file.add(drawing.xml(part)) }
  file.add("</g>\n</svg>\n")
  file
}

// The backticks around a name aren't drawn.
fn row_room(row: Str, size: F64) -> F64 { widths.prose_room(row.replace("`", ""), size) }

// A word with nowhere to break widens the page, so that it isn't cut off.
fn Page.rows_of(edit self, text: Str, size: F64) -> List<Text> {
  rows = wrapping.at_spaces(text, @width, word => row_room(word, size))
  for row in rows { @right = max(@right, row_room(row, size).floor()) }
  rows
}

// A row of wide capitals can be longer than its room. It may run into the margin, and is only
// squeezed to stay on the page.
fn Page.length_on_page(self, length: F64) -> F64 { min(length, max(@width, @right) + margin - 4.0) }

fn Page.add_text(edit self, words: Html, lettering: Lettering) {
  @parts.push("{drawing.fitted_text(words, lettering)}\n")
}

fn Page.add_title(edit self, title: Str) {
  for row in @rows_of(title, 28.0) {
    length = @length_on_page(widths.length(row, 28.0, :bold))
    @add_text("{row}", Lettering { y: @y + 22.0, size: 28.0, weight: "bold", length })
    @y += 34.0
  }
}

fn Page.add_legend(edit self, taught: Lesson) {
  y = @y + 14.0
  var x = 0.0
  if taught.stages.any(it => not it.made.is_empty()) {
    @parts.push(drawing.frame(Point { x: x + 12.0, y }, 22.0, 14.0, :made))
    x = @add_key(x, y, "made in this step")
  }

  if taught.stages.any(it => not it.used_next.is_empty()) {
    @parts.push(drawing.halo(Point { x: x + 12.0, y }, 14.0, 6.0))
    x = @add_key(x, y, "used in the next step")
  }

  if not taught.stages[0].diagram.kept.is_empty() {
    @parts.push(drawing.pill(Point { x: x + 12.0, y }, 22.0, 14.0))
    x = @add_key(x, y, "kept signal")
  }

  if x > 0.0 { @y += 24.0 }
}

// Returns where the next key starts.
fn Page.add_key(edit self, x: F64, y: F64, meaning: Str) -> F64 {
  length = widths.length(meaning, 14.0, :upright)
  @add_text("{meaning}", Lettering { x: x + 30.0, y: y + 4.5, size: 14.0, fill: muted, length })
  x + 56.0 + widths.room(meaning, 14.0)
}

fn Page.add_stage(edit self, stage: Stage, drawn: Scene) {
  @add_heading(stage.heading, stage.caption)
  @add_picture(drawn, drawing.picture(drawn, stage.diagram, stage.made, stage.used_next))
  @add_identities(stage.identities, stage_tint)
}

fn Page.add_section(edit self, section: Section, scenes: [Scene]) {
  @add_heading(section.heading, section.caption)
  for at, drawn in scenes {
    if at > 0 { @y += 24.0 }
    @add_picture(drawn, drawing.picture(drawn, section.diagrams[at]))
  }

  @add_identities(section.identities, section_tint)
}

fn Page.add_picture(edit self, drawn: Scene, picture: Html) {
  @y += 22.0
  left = ((@width - drawn.width) / 2.0).round()
  @parts.push(
    "<g class='diagram' transform='translate({px(left)} {px(@y.ceil())})'>\n{picture}</g>\n"
  )
  @y = @y.ceil() + drawn.height
}

fn Page.add_heading(edit self, heading: Str, caption: Str) {
  for at, row in @rows_of(heading, 20.0) {
    @y += if at == 0 { 46.0 } else { 24.0 }
    (words, length) = spans(row, 20.0, 14.0, is_bold: true)
    @add_text(words, Lettering {
      y: @y,
      size: 20.0,
      weight: "bold",
      length: @length_on_page(length),
    })
  }

  @parts.push("<rect y='{px(@y + 7.0)}' width='{px(@width)}' height='1' fill='#c5ccd6'/>\n")
  @y += 7.0
  for row in @rows_of(caption, caption_size) {
    @y += 21.0
    (words, length) = spans(row, caption_size, 11.0, is_bold: false)
    @add_text(words, Lettering {
      y: @y,
      size: caption_size,
      fill: muted,
      length: @length_on_page(length),
    })
  }
}

// Typesets the names that are in backticks. Also returns the row's length.
fn spans(row: Str, size: F64, script_size: F64, is_bold: Bool) -> (Html, F64) {
  (upright, italic): (widths.Face, widths.Face) = if is_bold {
    (:bold, :bold_italic)
  } else {
    (:upright, :italic)
  }

  var all = List<Html>(), length = 0.0
  for at, text in row.split('`').list() {
    if at % 2 == 0 {
      all.push("{text}")
      length += widths.length(text, size, upright)
    } else {
      name = typeset.Name.new(text)
      all.push(name_span(name, script_size))
      length += widths.length("{name.base}{name.primes}", size, italic)
      length += widths.length(name.subscript, script_size, italic)
    }
  }

  (Html.join(all), length)
}

fn name_span(name: typeset.Name, script_size: F64) -> Html {
  subscript: Html = if name.subscript.is_empty() {
    ""
  } else {
    "<tspan font-size='{px(script_size)}' baseline-shift='-3'>{name.subscript}</tspan>"
  }

  "<tspan font-style='italic' fill='{drawing.ink}'>{name.base}{subscript}{name.primes}</tspan>"
}

// Sets the formulas on a tinted panel, in as many columns as fit.
fn Page.add_identities(edit self, identities: [Identity], tint: Str) {
  if identities.is_empty() { return }

  (padding, gap) = (18.0, 12.0)
  inner_width = @width - 2.0 * padding
  settings = identities.map(it => typeset.set_identity(it, inner_width))
  var widest = 0.0
  for setting in settings { widest = max(widest, setting.width) }
  columns = (inner_width / (widest + 30.0)).floor().to_int_clamped(1, 3)

  top = @y + 18.0
  var formulas = List<Html>(), bottom = top + gap, done = 0
  for row in settings.chunks(columns) {
    var above = 0.0, below = 0.0
    for setting in row {
      (above, below) = (max(above, setting.above), max(below, setting.below))
    }

    for column, setting in row {
      x = padding + F64(column) * inner_width / F64(columns)
      formulas.push(drawing.setting(setting, x, bottom + above, lesson.plain(identities[done])))
      done += 1
    }

    bottom += above + below + gap
  }

  // A formula with nowhere to break widens the page, so that it isn't cut off.
  panel_width = max(@width, widest + 2.0 * padding)
  @right = max(@right, panel_width)
  @parts.push(
    "<rect y='{px(top)}' width='{px(panel_width)}' height='{px(bottom - top)}' rx='6' fill='{tint}'/>\n"
  )
  @parts.append(formulas)
  @y = bottom
}
