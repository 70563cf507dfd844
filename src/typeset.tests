import ./source

fn setting_of(text: Str, max_width: F64 = 800.0) -> Setting {
  set(source.parse("x = {text}").equations[0].formula, max_width)
}

// Spells out the marks, with ^ for a raised one, _ for a lowered one and | for a bar.
fn spelled(text: Str) -> Text {
  setting_of(text).marks
    .map(mark => {
      word: Text = match mark {
        :glyphs(_, y, _, _, shown) => if y < 0.0 {
          "^{shown}"
        } else if y > 0.0 {
          "_{shown}"
        } else {
          shown
        }
        :bar(_, _, _) => "|"
        :bracket(tips, belly, _, _) => if belly < tips { "[" } else { "]" }
      }

      word
    })
    .join(" ")
}

test "names get subscripts, and powers are raised" {
  expect spelled("G12*K_p*s^2") == "G _12 K _p s ^2"
  expect spelled("motor_speed") == "motor_speed"
}

test "a dot separates words and numbers, but not letters" {
  expect spelled("2*G*H") == "2 G H"
  expect spelled("motor*G*2") == "motor · G · 2"
  expect spelled("2*(1/3)") == "2 · | ^1 _3"
}

test "brackets appear where they're needed, and grow around a fraction" {
  expect spelled("a - (b - c)") == "a − ( b − c )"
  expect spelled("(a + b)^2*(-c)") == "( a + b ) ^2 ( − c )"
  expect spelled("(a + b)/c") == "| ^a ^+ ^b _c"
  expect spelled("K*(1 + 1/s)") == "K [ 1 + | ^1 _s ]"
}

test "a long formula breaks into rows, and loses nothing" {
  names = List.filled_by(60, at => "G{at}")
  for text in ["1/({names.join(" + ")})", names.join("*"), "({names.join(" - ")})*s"] {
    (narrow, wide) = (setting_of(text, 300.0), setting_of(text, 9000.0))
    expect narrow.width <= 308.0 and narrow.height() > wide.height()
    expect narrow.marks.size == wide.marks.size
  }
}

// These are the widths in Liberation Serif, which has those of Times New Roman.
test "a wide letter gets its room" {
  expect setting_of("ШИМ").width >= 18.0 * (1.043 + 0.722 + 0.833)
}
