// Reads a typeset formula from its shapes, as a student would: by where they lie, and how they
// look.
import ../formula { Formula }
import ./reading { Token }
import ./svg { Area, Shape, is_near }

// Reads formulas with an equals sign between each two.
pub fn identity(marks: [Shape]) -> List<Formula> {
  var reader = Reader { marks }
  reader.read_rows(none)
  reading.identity(reader.tokens)
}

type Reader { marks: [Shape], at: Int = 0, tokens: List<Token> = [] }

// What was read last, which decides how the next mark is taken.
type Last = operator | letter | word | number | bracket | fraction | power

// `area` is that of the last mark or fraction. A tall bracket that starts a row shows no baseline.
data Row { last: Last = :operator, area: Area? = none, baseline: F64? = none }

const axis = 4.6

// Reads marks to the end, or until one leaves the `room` above or below a bar.
fn Reader.read_rows(edit self, room: Area?) {
  var row = Row {}
  while @marks.get(@at) is some(mark) and (room is not some(area) or is_in_fraction(mark, area)) {
    if mark.fill is not :ink { panic("a mark after {@tokens} can't be seen") }
    @at += 1
    match mark.figure {
      :text(text, baseline, size, _) if size < 15.0 =>
        @read_script(edit row, mark.area, text, baseline)
      :text(text, baseline, _, is_italic) => {
        row.advance(mark.area, baseline)
        @read_glyphs(edit row, text, is_italic)
      }
      :path(commands) => {
        row.advance(mark.area, none)
        @read_glyphs(edit row, if commands[1].bend < 0.0 { "(" } else { ")" }, is_italic: false)
      }
      :rectangle(_) => @read_fraction(edit row, mark.area, room)
      :circle => panic("a formula has a circle")
    }
  }
}

// What's above and below a bar starts a little right of its end. A row that starts further left, or
// with an equals sign, goes on with what's around the fraction.
fn is_in_fraction(mark: Shape, room: Area) -> Bool {
  text = if mark.figure is :text(glyphs, _, _, _) { glyphs[..] } else { "" }
  inset = if text is "+" | "−" { 3.0 } else { 2.25 }
  text != "=" and room.holds(mark.area) and mark.area.left > room.left + inset
}

// A mark either follows the last one on its baseline, or starts a row beneath it.
fn Row.advance(edit self, area: Area, baseline: F64?) {
  if @area is some(last) and area.top > last.bottom {
    @baseline = none
  } else if @area is some(last) and area.left < last.right - svg.rounding {
    panic("{area} doesn't follow {last}")
  }

  if @baseline is some(before) and baseline is some(now) and not is_near(before, now) {
    panic("{area} is off its baseline")
  }

  (@area, @baseline) = (area, baseline else @baseline)
}

fn Reader.read_glyphs(edit self, edit row: Row, text: Str, is_italic: Bool) {
  if text.starts_with("′") { return @lengthen_name(row, text) }

  if is_italic {
    @start_factor(edit row, if text.char_count() == 1 { :letter } else { :word })
    @tokens.push(:name(text))
  } else if reading.atom(text) is :number(_) {
    @start_factor(edit row, :number)
    @tokens.push(:number(text))
  } else {
    if text == "(" { @start_factor(edit row, :bracket) }
    @tokens.push(:symbol(symbol_for(text)))
    row.last = if text == ")" { :bracket } else { :operator }
  }
}

table symbol_for(glyph: Str) -> Char {
  "+"  => '+'
  "−"  => '-'
  "·"  => '*'
  "="  => '='
  "("  => '('
  ")"  => ')'
  else => panic("{glyph} isn't an operator")
}

// Factors that stand side by side multiply, unless they'd run together as one word or number.
fn Reader.start_factor(edit self, edit row: Row, next: Last) {
  if row.last is not :operator {
    runs_together = match (row.last, next) {
      (_, :number) | (:number, :fraction) | (:word, :letter | :word) | (:letter, :word) => true
      else => false
    }

    if runs_together { panic("a dot is missing after {@tokens}") }
    @tokens.push(:symbol('*'))
  }

  row.last = next
}

fn Reader.lengthen_name(edit self, row: Row, ending: Str) {
  some(:name(start)) = @tokens.pop() else panic("{ending} doesn't follow a name")
  if row.last is not :letter | :word { panic("{ending} doesn't follow a name") }
  @tokens.push(:name(start + ending))
}

fn Reader.read_script(edit self, edit row: Row, area: Area, text: Str, baseline: F64) {
  (some(last), some(row_baseline)) = (row.area, row.baseline) else panic("{text} starts a row")
  if not (-svg.rounding < area.left - last.right < 3.0) { panic("{text} isn't beside its base") }
  if baseline > row_baseline + 2.0 {
    @lengthen_name(row, if text.to_u64() is none { "_{text}" } else { text })
  } else if baseline < row_baseline - 2.0 and row.last is :letter | :word | :number | :bracket {
    @tokens.push(reading.power(text))
    row.last = :power
  } else {
    panic("{text} is no subscript or power of {@tokens}")
  }

  row.area = Area { ..last, right: area.right }
}

fn Reader.read_fraction(edit self, edit row: Row, bar: Area, room: Area?) {
  if not is_near(bar.height(), 1.0) { panic("a bar is {bar.height()} thick") }
  first = @at - 1
  @start_factor(edit row, :fraction)
  @tokens.extend([:symbol('('), :symbol('(')])
  @read_rows(Area { ..bar, top: room?.top else -F64.infinity(), bottom: bar.top })
  @tokens.extend([:symbol(')'), :symbol('/'), :symbol('(')])
  @read_rows(Area { ..bar, top: bar.bottom, bottom: room?.bottom else F64.infinity() })
  @tokens.extend([:symbol(')'), :symbol(')')])
  row.advance(svg.bounds(@marks[first..@at].map(it => it.area)), bar.center().y + axis)
}
