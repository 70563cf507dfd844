import ./lesson
import ./testing/files { refusal, system_of }

fn check_file(text: Str) {
  check_as_written(source.parse(text), system_of(text).diagram.inputs)
}

fn refusal_of_values(values: Str) -> Text {
  refusal(check_file, "values: {values}\ne = r - output\noutput = K1*G*(e - r)/s\nunread = M*e")
}

test "a value for anything but a symbol of the equations is refused by name" {
  expect refusal_of_values("G = 2, s = j*w, M = 0, K_1 = j") == "accepted"
  expect refusal_of_values("G = 2, G = 2") == "line 1: G is given a value twice"
  expect refusal_of_values("K1 = 2\nvalues: K_1 = 3") == "line 2: K1 is given a value twice"
  for signal in ["r", "e", "output", "unread"] {
    expect refusal_of_values("{signal} = 2")
      == "line 1: {signal} can't be given a value, since it's a signal"
  }

  // Σ1 and T1 are only the handout's names.
  for name in ["g", "Σ1", "T1"] {
    expect refusal_of_values("{name} = 2")
      == "line 1: {name} is given a value, but it's in no equation"
  }

  expect refusal_of_values("G = a, a = 2") == "line 1: a is given a value, but it's in no equation"
}

test "a signal, or a name with a value, is refused inside a value" {
  for signal in ["r", "e", "output", "unread"] {
    expect refusal_of_values("G = 1/(2 + {signal}^0)")
      == "line 1: {signal} can't be in the value of G, since it's a signal"
  }

  for values in ["G = 1/M, M = 2", "M = 2, G = M", "G = M\nvalues: M = G"] {
    expect refusal_of_values(values)
      == "line 1: M can't be in the value of G, since it's given a value itself"
  }

  expect refusal_of_values("s = 2*s")
    == "line 1: s can't be in the value of s, since it's given a value itself"
}

test "a value that divides by zero is refused, even if the output doesn't need it" {
  expect refusal_of_values("M = 1/(a - a)")
    == "line 1: the value of M, `1/(a - a)`, divides by zero"
}

// Each file mends the fault that the one before it was refused for, and keeps all the others.
test "of several faults in the values, the same one always gives the reason" {
  equations = "e = r - G*output\noutput = e + a/a*r\nm = b*m + output"
  (unit_loop, unused) = ("n = n + r", "values: z = 1")
  reasons = [
    "{unused}, G = -1, a = 0, b = 1\n{unit_loop}\nq = q*q",
    "{unused}, G = -1, a = 0, b = 1\n{unit_loop}",
    "values: G = -1, a = 0, b = 1\n{unit_loop}",
    "values: G = -1, a = 0, b = 1",
    "values: a = 0, b = 1",
    "values: b = 1",
  ].map(faults => refusal(lesson.of, "input: r\n{equations}\n{faults}"))

  expect reasons == [
    "line 7: `q*q` isn't linear: a signal can only be multiplied by a coefficient",
    "line 5: z is given a value, but it's in no equation",
    "the loop through n has a gain of exactly 1, so closing it would divide by zero",
    "output/r divides by zero with G = -1",
    "`a/a` divides by zero with a = 0",
    "the equations have no single solution with b = 1",
  ]
}
