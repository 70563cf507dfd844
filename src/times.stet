// How wide a text is in Times. The SVG fits each text to that width, so a viewer with Times changes
// nothing, and one with another font keeps it in its place.
import unicode

// In the order of the columns in times.txt.
pub type Face = upright | italic | bold | bold_italic

// Each line has a width in each face, in thousandths of the font size, and then the characters that
// have those. They're the widths of Liberation Serif, which has those of Times New Roman.
const listing: Str = embed "times.txt"
const column_size = 5
const widths: Map<Char, List<Int>> = read_widths()

fn read_widths() -> Map<Char, List<Int>> {
  var all = Map<Char, List<Int>>()
  end = Face.all.size * column_size
  for line in listing.lines() {
    numbers = line[..end].words().map(it => it.to_int() else panic("a width is a number"))
    for c in line[end..].chars { all[c] = numbers }
  }

  all
}

// A character that isn't listed is as wide as it is without its accents, or else gets a guess.
fn char_width(c: Char, face: Face) -> Int {
  if widths.get(c) is some(listed) { return listed[Int(face)] }
  if widths.get(unicode.nfd("{c}").char_list()[0]) is some(listed) { return listed[Int(face)] }
  if unicode.is_upper(c) { 700 } else { 500 * unicode.char_width(c) }
}

pub fn width(text: Str, size: F64, face: Face) -> F64 {
  var sum = 0
  for c in text.chars { sum += char_width(c, face) }
  F64(sum) * size / 1000.0
}
