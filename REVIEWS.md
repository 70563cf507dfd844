# Reviews

## 2027-01-09, after values were added
I found no wrong formula, wrong picture or panic. There are two bugs: textbook systems that take
minutes, and solvable equations that are refused.

### What I tried
- 30,000 random files, with up to eight signals and three inputs, and with brackets, kept signals
  and values. In the 20,147 that were accepted, every printed step, Result and formula with values
  matched separate exact arithmetic.
- 11,612 of their pictures, traced from the SVG and solved. None was wrong, and no wire ran through
  a block or a circle, or along another. I looked at two handouts in Chromium.
- Reordering the lines, and adding `keep:`, on systems with loops of gain 1.
- Textbook systems: state space, masses and springs, cascades, a motor, a Smith predictor and plants
  with several inputs and outputs. Most were tried both with `values:` and with the blocks written
  out.
- Odd numbers, names, titles and line endings, the limits on powers and nesting, a file cut at every
  byte, 6,000 damaged files, the same file twice, links, a full disk and the program's own output.

### Bug 1: a few ordinary equations take minutes, where the same answer can take seconds
This is a chain of seven masses, springs and dampers. Run it with `--text`.

    input: f
    output: x7
    x1 = 1/(m1*s^2)*(f - (k1+c1*s)*(x1 - x2))
    x2 = 1/(m2*s^2)*((k1+c1*s)*(x1 - x2) - (k2+c2*s)*(x2 - x3))
    x3 = 1/(m3*s^2)*((k2+c2*s)*(x2 - x3) - (k3+c3*s)*(x3 - x4))
    x4 = 1/(m4*s^2)*((k3+c3*s)*(x3 - x4) - (k4+c4*s)*(x4 - x5))
    x5 = 1/(m5*s^2)*((k4+c4*s)*(x4 - x5) - (k5+c5*s)*(x5 - x6))
    x6 = 1/(m6*s^2)*((k5+c5*s)*(x5 - x6) - (k6+c6*s)*(x6 - x7))
    x7 = 1/(m7*s^2)*((k6+c6*s)*(x6 - x7) - (k7+c7*s)*x7)

**The right answer** is a handout in seconds. The program gives this system's multiplied-out `x7/f`
in 2 s if the blocks are named, with `values: P1 = 1/(m1*s^2), Z1 = k1 + c1*s` and so on.

**What it did:** it had printed nothing when I stopped it after 9 minutes. With six masses it takes
37 s and 550 MB, against 0.2 s and 7 MB for the very same formula through `values:`. The steps are
multiplied out too, but that whole handout is only 274 KB.

A motor with three nested controllers and a flexible shaft does the same. It takes 75 s, and the
same four formulas take 0.1 s through `values:`.

    input: r, TL
    output: th
    keep: i
    wr = Kp3*(1 + 1/(Ti3*s) + Td3*s/(1 + Tf3*s))*(r - 1/(t3*s + 1)*th)
    ir = Kp2*(1 + 1/(Ti2*s))*(wr - 1/(t2*s + 1)*w)
    v = Kp1*(1 + 1/(Ti1*s))*(ir - 1/(t1*s + 1)*i)
    va = Ka/(Ta*s + 1)*v
    i = (va - Ke*w)/(L*s + R)
    w = (Kt*i - ts)/(J*s + b)
    ts = (k/s + c)*(w - wl)
    wl = (ts - TL)/(Jl*s + bl)
    th = wl/s

So do four nested loops, none of them interlocked. Write the last two lines below for 1 to 4, with
`r` in place of `u5`. It passed 4 GB in 4 minutes, and another run was killed after 7, with no
output. Through `values:` it takes 4 s and 150 MB.

    input: r, d
    output: y4
    y0 = A*u1 + d
    u1 = Kp1*(1 + 1/(Ti1*s) + Td1*s/(1 + Td1*s/N))*(u2 - 1/(tau1*s + 1)*y1)
    y1 = K1*w1^2/(s^2 + 2*z1*w1*s + w1^2)*y0

README.md warns that "many interlocked loops with many symbols get slow", but its slow examples have
10 to 16 signals and take under a minute.

### Bug 2: keeping a signal, or swapping two lines, gets a solvable system refused
This is minor, since it needs an inner loop with a gain of exactly 1.

    input: r
    output: y
    keep: e
    e = r + u
    u = e + y
    y = u

**The right answer** is `y/r = -1` and `e/r = 0`, the only solution. NOTES.md allows a loop with a
gain of 1 if an outer loop changes its gain, and without `keep: e`, or with `keep: u`, the program
gives `y/r = -1`.

**What it did:** it exited with 1, and "the loop through e has a gain of exactly 1, so closing it
would divide by zero".

With nothing kept, the order of the lines can decide it. This is refused in the same way, but gives
the right `y/r = 1` if the equations for `e` and `u` are swapped:

    input: r
    output: y
    e = r + u
    u = e - y
    y = u - H*e + y

### For the owner to decide
NOTES.md or README.md names each of these gaps. I tried them, and they could hurt a user.
- **Values can leave the equations with no solution, and still get an answer.** With `x = G*x + r`,
  `y = (1 - G)*x` and `values: G = 1`, the first equation says `r = 0`. The handout gives `y/r = 1`
  with no warning. With `keep: x`, the same file is refused. This is like the second open question
  in NOTES.md.
- **A pipe can lose the equations.** `cat eq.txt | blockdiagram -o eq.txt` replaces them with the
  SVG, and exits with 0.
- **Nothing limits a formula's size.** `(a + b + c + d)^1000`, and `G^1000` with
  `G = (s + 1)^1000`, were each still running with no message when I stopped them after 30 s.

## 2027-01-09, a second look at the same code
I looked where the review above didn't, and found no wrong formula, lost data or panic. There are two
more bugs: the wrong route drawn as the forward path, and a slow system with only two symbols. The
code hasn't changed, so bugs 1 and 2 are still open.

### What I tried
- 8,000 random files with no `values:` line, against the program as it was before values (722848e).
  The text, the SVG and the refusals were the same, byte for byte.
- In the 37,556 steps of those that were accepted, the captions name every signal that comes or goes,
  and as many blocks are colored as are made. I also compared each first picture's forward path with
  a search of every route. Five were too short, which led to bug 3.
- 104 handouts measured in Chromium, with long names, several scripts, nested fractions and titles
  in capitals. No text overlapped other text or ran off the page. I looked at some 20 pictures,
  including an observer, internal model control and a disturbance observer.
- Times for both text and SVG, on digital filters, canonical forms, dense state space, plants with
  Padé delays and a heated rod. Besides bug 4, three with many symbols passed 40 s, much as in bug 1.
- Notation from elsewhere, such as `1e-3`, `z^-1`, `s**2`, `s²`, `0,5` and an en dash. Each was
  refused, and not misread. Also `-` as a file, `-o /dev/stdout >> eq.txt`, a named pipe and closed
  standard streams.

### Bug 3: the feedforward is drawn as the forward path, and the controller as feedback
    input: r
    output: y
    e = r - H*v
    u = C*e + F*r
    v = P*u
    y = v + D*e

**The right answer** has `r`, `e`, `u`, `v` and `y` on the straight line, through `C` and `P`, with
`H` beneath. NOTES.md says that the forward path is "the route with the most signals, avoiding terms
that are subtracted from others". That route has the most, and none of its terms is subtracted. With
`y = v` as the last line, the program draws it so.

**What it did:** the first picture's straight line is `r`, `u`, `v`, `y`, through `F` and `P`. The
error's circle and `C` are beneath it, running right to left, and `r` crosses another wire to reach
them. The wiring and the Result are right, but it isn't the textbook diagram. Swapping the first two
equations, or the terms of the last, doesn't help.

More signals don't help either. Here the line skips `e`, `a` and `b`, and goes through `F`:

    input: r
    output: y
    e = r - w
    a = G1*e
    b = G2*a
    c = b + F*r
    w = G3*c
    y = G4*w + G5*e

### Bug 4: a long rod with only two symbols takes minutes
This is minor, since few handouts would have so many signals. It's like bug 1, but README.md's
warning about "many symbols" doesn't cover it. It's heat flow along a rod in 80 slices. Write the
`x1` line for 1 to 79, and run it with `--text`.

    input: x0
    output: x80
    x1 = k/s*(x0 - 2*x1 + x2)
    x80 = k/s*(x79 - x80)

**The right answer** is a handout in seconds. With `A` in place of `k/s`, and `values: A = k/s`, the
program gives the very same formula in 1.4 s, in a handout of about the same size.

**What it did:** it took 209 s. With 50 slices it takes 7 to 10 s against 0.2 s. With 100 it hadn't
finished after 8 minutes, against 4 s.

### For the owner to decide
- **Without a Times font, signs can be hidden.** README.md says that other fonts aren't measured. The
  SVG falls back to the viewer's `serif`, so I showed examples/servo.txt in DejaVu Serif. The minus
  in `error = target − measurement` is drawn over the letters, `motor·sensor` runs together, and a
  caption is cut off at the page's edge.
- **A comment on the title's line is printed.** `title: Servo  # week 4` puts `# week 4` in the
  handout's title, though `#` starts a comment on every other line. A test wants `Lab #2` to be a
  title, so it looks deliberate, but neither README.md nor NOTES.md says so.
