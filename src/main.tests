// These tests run the real main on a simulated machine.
import server/scenarios { CommandResult, check_all_or_nothing, read_file, run_command, write_file }

const servo = """
  title: A servo
  error equals target minus measurement
  output equals motor times error
  measurement equals sensor times output
  """

const servo_steps = """
  A servo

  The equations
  The input is `target`, and the output is `output`.
    error = target - measurement
    output = motor*error
    measurement = sensor*output

  Step 1: Close a feedback loop
  The loop from `output` back to `error` becomes its forward gain over one minus its loop gain. The name `measurement` only labels a wire, so it is left out.
    T1 = motor/(1 + motor*sensor)
    output = T1*target

  Result
  The whole diagram is one block.
    output/target = motor/(1 + motor*sensor)

  """

fn with_tool(scene: fn()) {
  scenarios.run(main, autostart: false, files: [("servo", servo), ("old", "an old handout")], scene)
}

fn refusal(exit_code: u8, message: Str) -> CommandResult {
  CommandResult { exit_code, stderr: "blockdiagram: {message}\n" }
}

test "the spec's example gives the same steps from a file or from standard input" with scenarios {
  with_tool(() => {
    expect run_command("servo --text") == CommandResult { stdout: servo_steps }
    expect run_command("--text", input: servo) == CommandResult { stdout: servo_steps }
    expect run_command("servo -o old") == CommandResult {}
    picture = run_command("servo").stdout
    expect picture.starts_with("<svg ") and read_file("old") == picture
  })
}

test "a refusal gives its reason, and writes nothing" with scenarios {
  with_tool(() => {
    write_file("latin", [0xe9])
    expect run_command("-o old", input: "y =")
      == refusal(1, "line 1: column 4: expected a name, a number or (")
    expect run_command("-o old", input: "output = r + output") == refusal(
      1,
      "the loop through output has a gain of exactly 1, so closing it would divide by zero",
    )
    expect run_command("latin -o old") == refusal(1, "the equations aren't UTF-8")
    expect run_command("x -o old") == refusal(2, "\"x\": no such file or folder")
    expect run_command("old -o old") == refusal(2, "the handout would overwrite the equations")
    expect run_command("servo -o missing/out").exit_code == 3
    expect read_file("old") == "an old handout"
  })
}

fn expect_steps(equations: Str, steps: Str) {
  with_tool(() => {
    expect run_command("--text", input: equations) == CommandResult { stdout: steps }
  })
}

test "a disturbance gets a part of its own" with scenarios {
  steps = """
    Block diagram reduction

    The equations
    The inputs are `r` and `d`, and the output is `y`.
      e = r - y
      u = C*e
      Σ1 = u + d
      y = P*Σ1

    Response to `r`
    Every other input is set to zero.
      e = r - y
      u = C*e
      Σ1 = u
      y = P*Σ1

    Step 1: Combine blocks in series
    The blocks on each side of `Σ1` multiply. The name `u` only labels a wire, so it is left out.
      T1 = C*P
      y = T1*e

    Step 2: Close a feedback loop
    The loop from `y` back to `e` becomes its forward gain over one minus its loop gain.
      T2 = T1/(1 + T1) = C*P/(1 + C*P)
      y = T2*r

    Response to `d`
    Every other input is set to zero.
      e = -y
      u = C*e
      Σ1 = u + d
      y = P*Σ1

    Step 3: Remove a signal in series
    Only a sign comes between `e` and its neighbor, so the signs multiply. The name `u` only labels a wire, so it is left out.
      Σ1 = -C*y + d

    Step 4: Close a feedback loop
    The loop from `y` back to `Σ1` becomes its forward gain over one minus its loop gain.
      T3 = P/(1 + P*C) = P/(1 + C*P)
      y = T3*d

    Result
    Each formula is for one input alone. When the inputs act together, their responses add.
      y/r = C*P/(1 + C*P)
      y/d = P/(1 + C*P)

    """
  expect_steps("input: r, d\noutput: y\ne = r - y\nu = C*e\ny = P*(u + d)\n", steps)
}

test "sensor noise gets a part of its own, after the disturbance's" with scenarios {
  steps = """
    Block diagram reduction

    The equations
    The inputs are `r`, `d` and `n`, and the output is `y`.
      e = r - m
      y = G*e + d
      m = y + n

    Response to `r`
    Every other input is set to zero.
      e = r - m
      y = G*e
      m = y

    Step 1: Close a feedback loop
    The loop from `y` back to `e` becomes its forward gain over one minus its loop gain. The name `m` only labels a wire, so it is left out.
      T1 = G/(1 + G)
      y = T1*r

    Response to `d`
    Every other input is set to zero.
      e = -m
      y = G*e + d
      m = y

    Step 2: Remove a signal in series
    Only a sign comes between `e` and its neighbor, so the signs multiply. The name `m` only labels a wire, so it is left out.
      y = -G*y + d

    Step 3: Close a feedback loop
    A loop leads from `y` back to itself, so each other path into `y` is divided by one minus the loop gain.
      T2 = 1/(1 + G)
      y = T2*d

    Response to `n`
    Every other input is set to zero.
      e = -m
      y = G*e
      m = y + n

    Step 4: Remove a signal in series
    Only a sign comes between `e` and its neighbor, so the signs multiply.
      y = -G*m

    Step 5: Close a feedback loop
    The loop from `y` back to `m` becomes its forward gain over one minus its loop gain.
      T3 = G/(1 + G)
      y = -T3*n

    Result
    Each formula is for one input alone. When the inputs act together, their responses add.
      y/r = G/(1 + G)
      y/d = 1/(1 + G)
      y/n = -G/(1 + G)

    """
  expect_steps("input: r, d, n\noutput: y\ne = r - m\ny = G*e + d\nm = y + n\n", steps)
}

test "a kept signal that an input doesn't reach stays, as zero" with scenarios {
  steps = """
    Block diagram reduction

    The equations
    The inputs are `r` and `d`, and the output is `y`. Every step keeps `f` and `e`.
      f = F*r
      e = f - y
      y = G*e + d

    Response to `r`
    Every other input is set to zero.
      f = F*r
      e = f - y
      y = G*e

    Step 1: Move a branch point
    No pattern fits, and `y` cannot be eliminated. It stays, but its equation takes its place in `e`.
      e = f - G*e

    Step 2: Close a feedback loop
    A loop leads from `e` back to itself, so each other path into `e` is divided by one minus the loop gain.
      T1 = 1/(1 + G)
      e = T1*f

    Response to `d`
    Every other input is set to zero. That makes `f` zero.
      f = 0
      e = -y
      y = G*e + d

    Step 3: Move a branch point
    No pattern fits, and `e` cannot be eliminated. It stays, but its equation takes its place in `y`.
      y = -G*y + d

    Step 4: Close a feedback loop
    A loop leads from `y` back to itself, so each other path into `y` is divided by one minus the loop gain.
      T2 = 1/(1 + G)
      y = T2*d

    Result
    Each formula is for one input alone. When the inputs act together, their responses add.
      y/r = F*G/(1 + G)
      y/d = 1/(1 + G)
      f/r = F
      f/d = 0
      e/r = F/(1 + G)
      e/d = -1/(1 + G)

    """
  expect_steps("input: r, d\noutput: y\nkeep: f, e\nf = F*r\ne = f - y\ny = G*e + d\n", steps)
}

test "paths that cancel give zero" with scenarios {
  steps = """
    Block diagram reduction

    The equations
    The inputs are `d` and `r`, and the output is `y`.
      v = C*r
      u = v - (D/P)*d
      y = P*u + D*d

    Response to `d`
    Every other input is set to zero. That makes `v` zero.
      u = -(D/P)*d
      y = P*u + D*d

    Step 1: Combine blocks in series
    The blocks on each side of `u` multiply.
      T1 = (D/P)*P = D
      y = -T1*d + D*d

    Step 2: Combine blocks in parallel
    The two paths from `d` to `y` add, each with its sign.
      T2 = D - T1 = 0
      y = T2*d

    Response to `r`
    Every other input is set to zero.
      v = C*r
      u = v
      y = P*u

    Step 3: Combine blocks in series
    The blocks on each side of `u` multiply. The name `v` only labels a wire, so it is left out.
      T3 = C*P
      y = T3*r

    Result
    Each formula is for one input alone. When the inputs act together, their responses add.
      y/d = 0
      y/r = C*P

    """
  expect_steps("input: d, r\noutput: y\nv = C*r\nu = v - (D/P)*d\ny = P*u + D*d\n", steps)
}

fn expect_refusal(equations: Str, reason: Str) {
  with_tool(() => {
    expect run_command("--text", input: equations) == refusal(1, reason)
    expect run_command("-o old", input: equations) == refusal(1, reason)
    expect read_file("old") == "an old handout"
  })
}

test "inputs that can't be used are refused, and nothing is written" with scenarios {
  (equations, reason) = each(
    (
      "input: r, noise\noutput: y\ny = G*r\nm = y + noise\n",
      "line 1: no path leads from the input noise to the output, y",
    ),
    (
      "input: r, load, load\noutput: y\ny = G*r + load\n",
      "line 1: load is listed twice as an input",
    ),
    (
      "input: r, d\noutput: y\nw = w + d\ny = G*r + w\n",
      "the loop through w has a gain of exactly 1, so closing it would divide by zero",
    ),
    (
      "error equals target minus measurement\noutput equals motor times error\n",
      "line 1: `measurement` has no signal in it: only the input and the names with equations are signals. Give measurement an equation, or list it after `input:`",
    ),
  )
  expect_refusal(equations, reason)
}

test "values go into the Result, in a section of their own" with scenarios {
  steps = """
    Block diagram reduction

    The equations
    The input is `r`, and the output is `y`.
      e = r - H*y
      y = G*e

    Step 1: Close a feedback loop
    The loop from `y` back to `e` becomes its forward gain over one minus its loop gain.
      T1 = G/(1 + G*H)
      y = T1*r

    Result
    The whole diagram is one block.
      y/r = G/(1 + G*H)

    With the values
    The Result, with these values put in.
      G = 10/(s + 1)
      H = 0.5
      y/r = 10/(s + 6)

    """
  expect_steps(
    "input: r\noutput: y\nvalues: G = 10/(s + 1), H = 0.5\ne = r - H*y\ny = G*e\n",
    steps,
  )
}

test "values on several lines go into every formula of the Result" with scenarios {
  steps = """
    Block diagram reduction

    The equations
    The inputs are `r` and `d`, and the output is `y`. Every step keeps `e`.
      e = r - y
      y = P*C*e + P*d

    Response to `r`
    Every other input is set to zero.
      e = r - y
      y = P*C*e

    Step 1: Move a branch point
    No pattern fits, and `y` cannot be eliminated. It stays, but its equation takes its place in `e`.
      e = r - P*C*e

    Step 2: Close a feedback loop
    A loop leads from `e` back to itself, so each other path into `e` is divided by one minus the loop gain.
      T1 = 1/(1 + P*C) = 1/(1 + C*P)
      e = T1*r

    Response to `d`
    Every other input is set to zero.
      e = -y
      y = P*C*e + P*d

    Step 3: Move a branch point
    No pattern fits, and `e` cannot be eliminated. It stays, but its equation takes its place in `y`.
      y = -P*C*y + P*d

    Step 4: Close a feedback loop
    A loop leads from `y` back to itself, so each other path into `y` is divided by one minus the loop gain.
      T2 = P/(1 + P*C) = P/(1 + C*P)
      y = T2*d

    Result
    Each formula is for one input alone. When the inputs act together, their responses add.
      y/r = C*P/(1 + C*P)
      y/d = P/(1 + C*P)
      e/r = 1/(1 + C*P)
      e/d = -P/(1 + C*P)

    With the values
    The Result, with these values put in.
      P = 1/(s + 2)
      C = K + 3/s
      y/r = (K*s + 3)/(s^2 + (2 + K)*s + 3)
      y/d = s/(s^2 + (2 + K)*s + 3)
      e/r = (s^2 + 2*s)/(s^2 + (2 + K)*s + 3)
      e/d = -s/(s^2 + (2 + K)*s + 3)

    """
  expect_steps(
    "input: r, d\noutput: y\nkeep: e\nvalues: P = 1/(s + 2)\ne = r - y\ny = P*C*e + P*d\nvalues: C = K + 3/s\n",
    steps,
  )
}

test "a time constant in a value isn't also a block" with scenarios {
  steps = """
    Block diagram reduction

    The equations
    The input is `r`, and the output is `y`.
      e = r - y
      y = G*e

    Step 1: Close a feedback loop
    The loop from `y` back to `e` becomes its forward gain over one minus its loop gain.
      W1 = G/(1 + G)
      y = W1*r

    Result
    The whole diagram is one block.
      y/r = G/(1 + G)

    With the values
    The Result, with these values put in.
      G = K/(T1*s + 1)
      y/r = K/(T1*s + 1 + K)

    """
  expect_steps("input: r\noutput: y\ne = r - y\ny = G*e\nvalues: G = K/(T1*s + 1)\n", steps)
}

test "a symbol with no value stays, and decimals are exact" with scenarios {
  steps = """
    Block diagram reduction

    The equations
    The input is `r`, and the output is `y`.
      e = r - y
      y = (K/(J*s + b))*e

    Step 1: Close a feedback loop
    The loop from `y` back to `e` becomes its forward gain over one minus its loop gain.
      T1 = (K/(J*s + b))/(1 + K/(J*s + b)) = K/(J*s + K + b)
      y = T1*r

    Result
    The whole diagram is one block.
      y/r = K/(J*s + K + b)

    With the values
    The Result, with these values put in.
      J = 0.01
      b = 0.1
      y/r = 100*K/(s + 10 + 100*K)

    """
  expect_steps(
    "input: r\noutput: y\nvalues: J = 0.01, b = 0.1\ne = r - y\ny = K/(J*s + b)*e\n",
    steps,
  )
}

test "values that can't be used are refused, and nothing is written" with scenarios {
  (equations, reason) = each(
    (
      "input: r\noutput: y\nvalues: gain = 2\nvalues: gain = 2\ny = gain*r\n",
      "line 4: gain is given a value twice",
    ),
    (
      "input: r\noutput: y\nvalues: plnat = 1/s\ny = plant*r\n",
      "line 3: plnat is given a value, but it's in no equation",
    ),
    (
      "input: r\noutput: y\nvalues: G = 2*drive\ndrive = r - y\ny = G*drive\n",
      "line 3: drive can't be in the value of G, since it's a signal",
    ),
    (
      "input: r\noutput: y\nvalues: G = gain/s, gain = 4\ne = r - y\ny = gain*G*e\n",
      "line 3: gain can't be in the value of G, since it's given a value itself",
    ),
    (
      "input: r\noutput: y\nvalues: G = -2, M = 1, H = 0.5\ne = r - H*y\ny = G*e\nm = M*y\n",
      "y/r divides by zero with G = -2, H = 0.5",
    ),
  )
  expect_refusal(equations, reason)
}

test "values that make the equations impossible are refused by name" with scenarios {
  (equations, reason) = each(
    (
      "x = leak*x + r\ny = (1 - leak)*x\nvalues: leak = 1\n",
      "the equations have no single solution with leak = 1",
    ),
    ("y = a*y + (1 - a)*r\nvalues: a = 1\n", "the equations have no single solution with a = 1"),
    (
      "e = r - y\ny = K*(1 + 1/(T_i*s))*P*e\nvalues: T_i = 0\n",
      "`K*(1 + 1/(T_i*s))*P` divides by zero with T_i = 0",
    ),
  )
  expect_refusal("input: r\noutput: y\n{equations}", reason)
}

test "values may make a step's new block divide by zero" with scenarios {
  steps = """
    Block diagram reduction

    The equations
    The input is `r`, and the output is `y`.
      e = r - y
      x = a*x + e
      y = G*x

    Step 1: Close a feedback loop
    A loop leads from `x` back to itself, so each other path into `x` is divided by one minus the loop gain.
      T1 = 1/(1 - a)
      x = T1*e

    Step 2: Combine blocks in series
    The blocks on each side of `x` multiply.
      T2 = T1*G = G/(1 - a)
      y = T2*e

    Step 3: Close a feedback loop
    The loop from `y` back to `e` becomes its forward gain over one minus its loop gain.
      T3 = T2/(1 + T2) = G/(1 + G - a)
      y = T3*r

    Result
    The whole diagram is one block.
      y/r = G/(1 + G - a)

    With the values
    The Result, with these values put in.
      a = 1
      y/r = 1

    """
  expect_steps("input: r\noutput: y\ne = r - y\nx = a*x + e\ny = G*x\nvalues: a = 1\n", steps)
}

test "s = 0 gives a steady-state gain, even through an integrator" with scenarios {
  steps = """
    Block diagram reduction

    The equations
    The input is `r`, and the output is `y`.
      e = r - H*y
      y = (K/s)*e

    Step 1: Close a feedback loop
    The loop from `y` back to `e` becomes its forward gain over one minus its loop gain.
      T1 = (K/s)/(1 + (K/s)*H) = K/(s + H*K)
      y = T1*r

    Result
    The whole diagram is one block.
      y/r = K/(s + H*K)

    With the values
    The Result, with these values put in.
      s = 0
      H = 0.5
      y/r = 2

    """
  expect_steps("input: r\noutput: y\ne = r - H*y\ny = K/s*e\nvalues: s = 0, H = 0.5\n", steps)
}

fn expect_ending(equations: Str, ending: Str) {
  with_tool(() => {
    run = run_command("--text", input: equations)
    expect run.exit_code == 0 and run.stdout.ends_with(ending)
  })
}

test "loops with a gain of 1 that feed each other are solved" with scenarios {
  (equations, results) = each(
    ("keep: e\ne = r + u\nu = e + y\ny = u\n", ".\n  y/r = -1\n  e/r = 0\n"),
    ("e = r + u\nu = e - y\ny = u - H*e + y\n", ".\n  y/r = 1\n"),
  )
  expect_ending("input: r\noutput: y\n{equations}", results)
}

test "a # starts a comment, except in the title" with scenarios {
  steps = """
    Lab #2 # a servo

    The equations
    The input is `target`, and the output is `output`.
      error = target - measurement
      output = motor*error
      measurement = sensor*output

    Step 1: Close a feedback loop
    The loop from `output` back to `error` becomes its forward gain over one minus its loop gain. The name `measurement` only labels a wire, so it is left out.
      T1 = motor/(1 + motor*sensor)
      output = T1*target

    Result
    The whole diagram is one block.
      output/target = motor/(1 + motor*sensor)

    """
  equations = """
    # Week 4
    title: Lab #2 # a servo
    error equals target minus measurement # the comparator
    output equals motor times error
    measurement equals sensor times output
    """
  expect_steps(equations, steps)
}

test "an inner signal is eliminated when no pattern fits" with scenarios {
  steps = """
    Block diagram reduction

    The equations
    The input is `r`, and the output is `y`.
      e = r - y
      y = G*e + F*r

    Step 1: Eliminate an inner signal
    No series, parallel or loop pattern fits, so the equation for `e` takes its place wherever it is read.
      y = G*r - G*y + F*r

    Step 2: Combine blocks in parallel
    The two paths from `r` to `y` add, each with its sign.
      T1 = G + F = F + G
      y = T1*r - G*y

    Step 3: Close a feedback loop
    A loop leads from `y` back to itself, so each other path into `y` is divided by one minus the loop gain.
      T2 = T1/(1 + G) = (F + G)/(1 + G)
      y = T2*r

    Result
    The whole diagram is one block.
      y/r = (F + G)/(1 + G)

    """
  expect_steps("input: r\noutput: y\ne = r - y\ny = G*e + F*r\n", steps)
}

test "an unused branch is dropped, and what's left of a sum gets a prime" with scenarios {
  steps = """
    Block diagram reduction

    The equations
    The input is `r`, and the output is `y`.
      e = K1*r - y
      y = G*e
      m = K1*y

    Step 1: Drop an unused branch
    Nothing reads `m`, so it has no effect on the output.
      y = G*e

    Step 2: Close a feedback loop
    The loop from `y` back to `e` becomes its forward gain over one minus its loop gain. What is left of `e` is called `e′`.
      T1 = G/(1 + G)
      y = T1*e′
      e′ = K1*r

    Step 3: Combine blocks in series
    The blocks on each side of `e′` multiply.
      T2 = K1*T1 = G*K1/(1 + G)
      y = T2*r

    Result
    The whole diagram is one block.
      y/r = G*K1/(1 + G)

    """
  expect_steps("input: r\noutput: y\ne = K_1×r − y\ny = G·e\nm = K1*y\n", steps)
}

test "s = 0 gives the steady state of a kept error" with scenarios {
  steps = """
    Block diagram reduction

    The equations
    The input is `r`, and the output is `y`. Every step keeps `e`.
      e = r - y
      y = (K/s)*e

    Step 1: Move a branch point
    No pattern fits, and `y` cannot be eliminated. It stays, but its equation takes its place in `e`.
      e = r - (K/s)*e

    Step 2: Close a feedback loop
    A loop leads from `e` back to itself, so each other path into `e` is divided by one minus the loop gain.
      T1 = 1/(1 + K/s) = s/(s + K)
      e = T1*r

    Result
    No loops remain. The diagram stops short of one block, to keep `e`.
      y/r = K/(s + K)
      e/r = s/(s + K)

    With the values
    The Result, with these values put in.
      s = 0
      y/r = 1
      e/r = 0

    """
  expect_steps("input: r\noutput: y\nkeep: e\ne = r - y\ny = K/s*e\nvalues: s = 0\n", steps)
}

test "s = 0 is refused with a kept integral, and accepted without the keep" with scenarios {
  equations = "input: r\noutput: y\ny = K/(s + 1)*r\nangle = y/s\nvalues: s = 0\n"
  expect_refusal("keep: angle\n{equations}", "angle/r divides by zero with s = 0")
  expect_ending(equations, "  s = 0\n  y/r = K\n")
}

test "values that make a loop's gain 1 are refused by the Result's formula" with scenarios {
  expect_refusal(
    "input: r\noutput: y\ne = r - H*y\ny = G*e\nvalues: G = -2, H = 0.5\n",
    "y/r divides by zero with G = -2, H = 0.5",
  )
}

test "G(s) is refused, since a product needs its *" with scenarios {
  expect_refusal(
    "input: r\noutput: y\ne = r - y\ny = G(s)*e\n",
    "line 4: column 6: expected the end of the line (a product needs a *)",
  )
}

test "the equations aren't overwritten by their handout" with scenarios {
  equations = "input: r\noutput: y\ne = r - y\ny = G*e\n"
  with_tool(() => {
    write_file("loop.txt", equations)
    expect run_command("loop.txt -o loop.txt")
      == refusal(2, "the handout would overwrite the equations")
    expect read_file("loop.txt") == equations
  })
}

test "whatever fails, the handout is the old one or the new one" with scenarios {
  with_tool(() => check_all_or_nothing("servo -o old"))
}
