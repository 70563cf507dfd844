// How wide a text is. Each text has two widths, in pixels:
// - Its room is what the layout reserves for it. That's a rough measure, which ignores its face.
// - Its length is what the SVG fits it to. That's its width in Times, so a viewer with Times
//   changes nothing, and one with another font keeps the text in its place.
import unicode

// In the order of the columns in times.txt.
pub type Face = upright | italic | bold | bold_italic

// Each line has a width in each face, in thousandths of the font size, and then the characters that
// have those. They're the widths of Liberation Serif, which has those of Times New Roman.
const listing: Str = embed "times.txt"
const column_size = 5
const times_widths: Map<Char, List<Int>> = read_listing()

// A room is measured for every mark of a formula, so the commonest are worked out in advance.
const ascii_rooms: List<Int> = List.filled_by(128, code => char_room(Char(u8(code))))

fn read_listing() -> Map<Char, List<Int>> {
  var all = Map<Char, List<Int>>()
  end = Face.all.size * column_size
  for line in listing.lines() {
    numbers = line[..end].words().map(it => it.to_int() else panic("a width is a number"))
    for c in line[end..].chars { all[c] = numbers }
  }

  all
}

// A character that isn't listed is as wide as it is without its accents, or else gets a guess.
fn char_length(c: Char, face: Face) -> Int {
  if times_widths.get(c) is some(listed) { return listed[Int(face)] }
  if times_widths.get(unicode.nfd("{c}").char_list()[0]) is some(listed) {
    return listed[Int(face)]
  }

  if unicode.is_upper(c) { 700 } else { 500 * unicode.char_width(c) }
}

// The usual characters of a formula get just their length. Other letters get one of a few rooms,
// which test/letters.py checks are enough.
fn char_room(c: Char) -> Int {
  match c {
    'A'..='Z' | 'a'..='z' | '0'..='9' | '_' | ' ' | '.' | ',' | '(' | ')' | ':' | '-' =>
      char_length(c, :italic)
    '+' | '−' | '=' => 564
    '·' | '′' => 250
    'Ш' | 'Щ' | 'Ю' => 1050
    'Æ' | 'Œ' | 'Љ' | 'Њ' | 'Ж' | 'ж' | 'Ы' => 950
    'Ĳ' | 'Ŵ' | 'Ή' | 'Μ' | 'Φ' | 'Ђ' | 'Ћ' | 'М' | 'Ф' | 'ш' | 'щ' => 840
    'æ' | 'œ' | 'ŵ' | 'ω' | 'ώ' | 'т' | 'ф' | 'ы' | 'ю' | 'љ' | 'њ' => 730
    else => if unicode.char_width(c) == 2 { 1000 } else if unicode.is_upper(c) { 730 } else { 660 }
  }
}

pub fn room(text: Str, size: F64) -> F64 {
  var sum = 0
  for c in text.chars { sum += ascii_rooms.get(Int(c)) else char_room(c) }
  F64(sum) * size / 1000.0
}

// The room for a row of a title, a heading or a caption, whose upright and bold letters are a
// little wider than a formula's italics.
pub fn prose_room(text: Str, size: F64) -> F64 { 1.1 * room(text, size) }

pub fn length(text: Str, size: F64, face: Face) -> F64 {
  var sum = 0
  for c in text.chars { sum += char_length(c, face) }
  F64(sum) * size / 1000.0
}

// The marks of a formula stand side by side, so one that's longer than its room is squeezed, or it
// would run into its neighbors.
pub fn length_in_room(text: Str, size: F64, face: Face) -> F64 {
  min(length(text, size, face), room(text, size))
}
