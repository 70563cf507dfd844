import ./build
import ./source

fn verdict(values: Str, equations: Str) -> Text {
  parsed = source.parse("output: y\nvalues: {values}\n{equations}")
  check(build.system(parsed), parsed.given) catch e { return e.message }
  "accepted"
}

test "a coefficient is taken as it's written, wherever it is" {
  expect verdict("a = 0", "y = a/a*r\ninput: r") == "`a/a` divides by zero with a = 0"
  expect verdict("a = 0", "y = r\nm = y/(1/a)") == "`1/(1/a)` divides by zero with a = 0"
  expect verdict("G = 2, a = b", "y = G*(r + y/(a - b))")
    == "`1/(a - b)` divides by zero with a = b"
}

test "a refusal names just the values of the loops at fault" {
  expect verdict("K = 2, G = 1/s, H = -s", "e = r - H*v\nv = G*e\ny = K*v")
    == "the equations have no single solution with G = 1/s, H = -s"
}

test "a signal that the output doesn't need still has to have one value" {
  expect verdict("a = 1", "y = r\nm = a*m + y")
    == "the equations have no single solution with a = 1"
  expect verdict("a = 1", "input: r, d\ny = r + (1 - a)*m\nm = a*m + d") != "accepted"
}

test "a value for s isn't judged against the equations, but the others beside it are" {
  expect verdict("s = 0", "y = r + (s + 1)*y + y/s - y/s") == "accepted"
  expect verdict("s = 0, T = 0", "y = r - y/(T*s)") == "`1/(T*s)` divides by zero with T = 0"
}

test "a number that's only zero as a residue is accepted" {
  expect verdict("a = 2147483647", "y = r + y/a") == "accepted"
  expect verdict("a = 2147483648", "y = r + a*y") == "accepted"
  expect verdict("a = 2147483647", "x = x + a*y + r\ny = y + x") == "accepted"
}

test "a value isn't multiplied out just to be checked" {
  expect verdict("G = (a + b + c)^20", "y = r\nm = y + m/G^1000") == "accepted"
}
