// Sets formulas in type, with stacked fractions, subscripts and powers.
import ./formula { Addend, Formula }
import ./symbols
import ./widths

// Positions are in pixels from the left end of the baseline, with y downward.
pub type Mark =
  | glyphs(center: F64, y: F64, size: F64, is_italic: Bool, text: Text)
  | bar(left: F64, y: F64, width: F64)
  | bracket(tips: F64, belly: F64, top: F64, bottom: F64)

pub data Setting { width: F64 = 0.0, above: F64 = 0.0, below: F64 = 0.0, marks: List<Mark> = [] }

// Part of a row. A row that's too long can break before an operator.
data Piece { setting: Setting, can_start_row: Bool = false }

const font_size = 18.0
const script_size = 12.5
const axis = 4.6  // how far the bar of a fraction is above the baseline
const row_gap = 7.0

pub fn Setting.height(self) -> F64 { @above + @below }

fn Mark.move(edit self, right: F64, down: F64) {
  match edit self {
    :glyphs(x, y, _, _, _) | :bar(x, y, _) => (x, y) = (x + right, y + down)
    :bracket(tips, belly, top, bottom) =>
      (tips, belly, top, bottom) = (tips + right, belly + right, top + down, bottom + down)
  }
}

fn Setting.place(edit self, take part: Setting, left: F64, down: F64) {
  @width = max(@width, left + part.width)
  @above = max(@above, part.above - down)
  @below = max(@below, part.below + down)
  for edit mark in part.marks { mark.move(left, down) }
  if @marks.is_empty() { @marks = take part.marks } else { @marks.append(take part.marks) }
}

fn Setting.append(edit self, take part: Setting, down: F64 = 0.0) { @place(part, @width, down) }

fn glyphs(text: Str, size: F64 = font_size, is_italic: Bool = false, margin: F64 = 0.0) -> Setting {
  width = widths.room(text, size) + 2.0 * margin
  marks: List<Mark> = [:glyphs(width / 2.0, 0.0, size, is_italic, text)]
  Setting { width, above: 0.72 * size, below: 0.24 * size, marks }
}

// The parts of a name such as G12, K_p or e′. All but the base may be empty.
pub data Name { base: Text, subscript: Text, primes: Text }

pub fn Name.new(text: Str) -> Name {
  var unprimed = text
  while unprimed.strip_suffix("′") is some(shorter) { unprimed = shorter }
  primes = text[unprimed.size..]
  if unprimed.cut('_') is (base, some(subscript)) {
    if base.char_count() == 1 and not subscript.is_empty() {
      return Name { base, subscript, primes }
    }

    return Name { base: unprimed, subscript: "", primes }
  }

  stem = symbols.stem(unprimed)
  Name { base: stem, subscript: unprimed[stem.size..], primes }
}

fn set_name(name: Name) -> Setting {
  var setting = glyphs(name.base, is_italic: true, margin: 0.5)
  if name.subscript.bytes.first() is some(first) {
    setting.append(glyphs(name.subscript, script_size, is_italic: not first.is_digit()), 4.0)
  }

  if not name.primes.is_empty() { setting.append(glyphs(name.primes, margin: 0.5)) }
  setting
}

// Sets a formula, and breaks its long sums and products into rows of about `max_width`.
pub fn set(written: Formula, max_width: F64) -> Setting {
  in_rows(pieces(written, max_width), max_width)
}

// Sets formulas with an equals sign between each two.
pub fn set_identity(sides: [Formula], max_width: F64) -> Setting {
  indent = 30.0
  var all = List<Piece>()
  for at, side in sides {
    var parts = pieces(side, max_width - 2.0 * indent)
    if at > 0 {
      attach_before(edit parts, glyphs("=", margin: 6.0), can_start_row: at > 1)
    }

    all.append(parts)
  }

  in_rows(all, max_width, indent)
}

fn in_rows(take parts: List<Piece>, max_width: F64, indent: F64 = 0.0) -> Setting {
  var words = List<Setting>()
  for part in take parts {
    if part.can_start_row or words.is_empty() { words.push(Setting {}) }
    words[words.size - 1].append(part.setting)
  }

  var rows: List<Setting> = [Setting {}]
  for at, word in take words {
    if at > 0 and rows[rows.size - 1].width + word.width > max_width {
      rows.push(Setting { width: indent })
    }

    rows[rows.size - 1].append(word)
  }

  var whole = Setting {}
  for at, row in take rows {
    down = if at == 0 { 0.0 } else { whole.below + row_gap + row.above }
    whole.place(row, 0.0, down)
  }

  whole
}

fn attach_before(edit parts: List<Piece>, take setting: Setting, can_start_row: Bool = false) {
  parts.insert(0, Piece { setting, can_start_row })
}

fn pieces(written: Formula, max_width: F64) -> List<Piece> {
  match written {
    :number(digits) => [Piece { setting: glyphs(digits) }]
    :name(name) => [Piece { setting: set_name(Name(name)) }]
    :sum(addends) => sum_pieces(addends, max_width)
    :product(factors) => product_pieces(factors, max_width)
    :quotient(top, bottom) => [
      Piece { setting: stacked(set(top, max_width), set(bottom, max_width)) },
    ]
    :power(base, power) => {
      var parts = bracketed_if(not base.is_atom(), pieces(base, max_width))
      edit last = parts[parts.size - 1].setting
      last.append(glyphs("{power}", script_size, margin: 0.5), 6.0 - last.above)
      parts
    }
  }
}

fn sum_pieces(addends: [Addend], max_width: F64) -> List<Piece> {
  var all = List<Piece>()
  for at, addend in addends {
    var parts = bracketed_if(addend.formula is :sum(_), pieces(addend.formula, max_width))
    if at > 0 {
      attach_before(edit parts, glyphs(addend.sign.glyph, margin: 4.0), can_start_row: true)
    } else if addend.sign is :minus {
      attach_before(edit parts, glyphs(addend.sign.glyph, margin: 1.0))
    }

    all.append(parts)
  }

  all
}

fn product_pieces(factors: [Formula], max_width: F64) -> List<Piece> {
  var all = List<Piece>()
  for at, factor in factors {
    var parts = bracketed_if(factor is :sum(_), pieces(factor, max_width))
    if at > 0 {
      gap = if needs_dot(factors[at - 1], factor) {
        glyphs("·", margin: 2.5)
      } else {
        Setting { width: 1.5 }
      }

      // A short product is easier to read whole.
      attach_before(edit parts, gap, can_start_row: at % 8 == 0)
    }

    all.append(parts)
  }

  all
}

// Letters can stand side by side, but words would run together, and 2 beside 1/3 reads as a sum.
fn needs_dot(left: Formula, right: Formula) -> Bool {
  is_word(left) or is_word(right) or right is :number(_) | :power(:number(_), _) | :quotient(_, _)
}

fn is_word(factor: Formula) -> Bool {
  match factor {
    :name(name) => Name(name).base.char_count() > 1
    :power(base, _) => is_word(base)
    else => false
  }
}

fn stacked(take top: Setting, take bottom: Setting) -> Setting {
  width = max(top.width, bottom.width) + 8.0
  var setting = Setting { width, marks: [:bar(1.5, -axis, width - 3.0)] }
  (top_left, top_down) = ((width - top.width) / 2.0, -axis - 2.5 - top.below)
  (bottom_left, bottom_down) = ((width - bottom.width) / 2.0, -axis + 3.5 + bottom.above)
  setting.place(top, top_left, top_down)
  setting.place(bottom, bottom_left, bottom_down)
  setting
}

fn bracketed_if(is_needed: Bool, take parts: List<Piece>) -> List<Piece> {
  if not is_needed { return parts }

  var above = 0.0, below = 0.0
  for part in parts {
    (above, below) = (max(above, part.setting.above), max(below, part.setting.below))
  }

  (opening, closing) = if above + below < 1.6 * font_size {
    (glyphs("("), glyphs(")"))
  } else {
    (
      Setting { width: 9.0, above, below, marks: [:bracket(8.0, 2.0, -above, below)] },
      Setting { width: 9.0, above, below, marks: [:bracket(1.0, 7.0, -above, below)] },
    )
  }

  attach_before(edit parts, opening)
  parts.push(Piece { setting: closing })
  parts
}
