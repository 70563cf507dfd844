import ./source
import ./testing/samples { Sample }

fn simplified(text: Str) -> Text {
  written = source.parse("x = {text}").equations[0].formula
  symbols = Symbols.new(written.names())
  value = symbols.value_of(written) else return "undefined"
  symbols.formula_of(value).plain()
}

test "a fraction is written as a textbook would write it" {
  expect simplified("G / (H*G + 1)") == "G/(1 + G*H)"
  expect simplified("G / (G*H - 1)") == "-G/(1 - G*H)"
  expect simplified("G10*G2 + H*G1*G2 + G1*G3 + 1") == "1 + G1*G3 + G2*G10 + G1*G2*H"
  expect simplified("K / ((s + a)*(s + b) + K)") == "K/(s^2 + (a + b)*s + K + a*b)"
  expect simplified("1 - s*z - s*a") == "1 - (a + z)*s"
  expect simplified("(s^2 - 1) / (s + 1)") == "s - 1"
  expect simplified("G - G") == "0"
}

test "numbers are exact" {
  expect simplified("0.1 + 0.2") == "3/10"
  expect simplified("2.5 / (.1*s + 1)") == "25/(s + 10)"
  expect simplified("10^30 + 1/3 - 10^30") == "1/3"
  expect simplified("2^70") == "1180591620717411303424"
  expect simplified("1 / (s - s)") == "undefined"
}

test "a printed fraction reads back as the same value" (top: Sample, bottom: Sample) {
  symbols = Symbols.new(["K", "a", "s"])
  value =
    fraction.whole(top.polynomial()).divided_by(fraction.whole(bottom.polynomial())) else return
  printed = symbols.formula_of(value).plain()
  expect symbols.value_of(source.parse("x = {printed}").equations[0].formula) == value
}
