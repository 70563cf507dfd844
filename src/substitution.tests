import ./source

fn put_in(values: Str, text: Str) -> Text {
  parsed = source.parse("values: {values}\nx = {text}")
  found = answer(parsed.equations[0].formula, replacements_of(parsed.given)) else return "undefined"
  found.formula().plain()
}

test "a value goes in whole, as if it were in brackets" {
  expect put_in("G = a + b", "1 - 2*G") == "1 - 2*a - 2*b"
  expect put_in("G = -a", "G^2 - G") == "a + a^2"
  expect put_in("G = a/b", "1/G") == "b/a"
  expect put_in("G = 2", "G*G1*G_a") == "2*G1*G_a"
}

test "the answer is exact, in lowest terms, and arranged as any other" {
  expect put_in("C = (s + 1)/s, P = 1/(s + 1)", "C*P/(1 + C*P)") == "1/(s + 1)"
  expect put_in("a = 0.1, b = 0.2", "a + b") == "3/10"
  expect put_in("G = 2^35", "G^2") == "1180591620717411303424"
  expect put_in("G = -A/s", "G*K/(1 + G*K)") == "-A*K/(s - A*K)"
  expect put_in("s = 0", "K/(s^2 + s + K)") == "1"
  expect put_in("G = 0", "-G/(1 + G)") == "0"
}

test "values that make a formula divide by zero give no answer, in whatever order" {
  expect put_in("G = -1", "G/(1 + G)") == "undefined"
  expect put_in("G = s/K, H = K/s", "G/(1 - G*H)") == "undefined"
  expect put_in(each("a = 0, b = 0", "b = 0, a = 0"), "a/(a + b)") == "undefined"
}
