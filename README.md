# Control loop block diagrams

This program makes handouts for a course on control systems. You write a system's signal equations,
and it draws them as a textbook feedback diagram. It then reduces the diagram to one block, a step
at a time, and shows each stage with its formulas.

## Making a handout

The file examples/servo.txt describes a servo:

    title: A position servo

    error equals target minus measurement
    output equals motor times error
    measurement equals sensor times output

These commands build the program, and ask it for the steps as plain text:

    stet build -o tmp/blockdiagram
    tmp/blockdiagram examples/servo.txt --text

The second one prints this:

    A position servo

    The equations
    The input is `target`, and the output is `output`.
      error = target - measurement
      output = motor*error
      measurement = sensor*output

    Step 1: Close a feedback loop
    The loop from `output` back to `error` becomes its forward gain over one minus its loop gain. The name `measurement` only labels a wire, so it is left out.
      T1 = motor/(1 + motor*sensor)
      output = T1*target

    Result
    The whole diagram is one block.
      output/target = motor/(1 + motor*sensor)

Without `--text`, the handout is an SVG page that also has a picture of each stage. This saves one,
which you can open in a browser:

    tmp/blockdiagram examples/servo.txt -o tmp/servo.svg

If you name no file, the program reads standard input. It exits with 1 if the equations are refused,
2 if the command line is wrong or the file can't be read, and 3 if the handout can't be written.

## Writing the equations

Symbols work as well as words, and a coefficient can be any ratio of polynomials:

    title: Speed control
    input: r
    output: ω
    keep: i  # never eliminated

    e = r - K_s*ω
    i = (K_p + K_i/s) * e / (L*s + R)
    ω = K_t / (J*s + b) * i

- The signals are the inputs and each name on the left of an equation. Any other name is a symbol.
- Each term is one signal, perhaps times a coefficient, and any other term is refused. A product
  needs its `*` or `times`, so write `G` and not `G(s)`. You can also use `/` or `over`, `^` with a
  whole number, decimals and brackets.
- A `#` starts a comment, except on the `title:` line, where it's part of the title.
- Names such as `G1` and `K_p` are drawn with subscripts.
- Without `input:`, the input is the first name that has no equation and is a term by itself, as
  `target` is in the servo. Without `output:`, the output is the signal called `output`.
- A `keep:` line lists signals, with commas between them. The reduction then stops at a diagram with
  no loops, whose only signals are the input, the output and those, and gives a formula for each.

Each step combines two blocks in series, combines two in parallel or closes a loop. When none of
those fits, it eliminates an inner signal.

In each picture, the straight forward path has at least as many signals as any route with nothing
subtracted. The search for that route stops after 6,000 partial routes, and takes the best so far.
That's always enough for 12 signals, counting the input and each sum in brackets, and for far more
unless many loops with plus signs interlock.

## Disturbances and noise

An `input:` line can list several names. This loop has a disturbance, `d`, and sensor noise, `n`:

    input: r, d, n
    output: y

    e = r - m
    u = C*e
    y = P*(u + d)
    m = H*(y + n)

The first stage draws the whole system, with its forward path from the first input listed. Then each
input gets a part, "Response to d", which sets the others to zero and reduces what remains. One
Result gives the output and each kept signal over each input, with a picture of each one's total.
Every input needs a path to the output, and every signal needs a path from some input. You can try
this with examples/disturbance.txt, which also keeps `u`.

## Putting in values

A `values:` line gives values to symbols. There may be several such lines, anywhere in the file:

    output: y
    values: G = 10/(s + 1), H = 0.5

    e = r - H*y
    y = G*e

The pictures, the steps and the Result still use the names. A last section, "With the values", lists
the values, and gives each formula of the Result with them put in, in lowest terms. Here that's
`y/r = 10/(s + 6)`. There's a larger example in examples/values.txt.

A value is written like any coefficient, and may bring in new symbols, but it can't use a signal or
a name that has a value itself. Only a symbol in the equations can have a value, and only one. The
file is also refused if a value divides by zero, or makes a formula of the Result do so.

Values are refused too if they make a coefficient that you wrote divide by zero, or leave your
equations with no single solution. A step's new block may divide by zero. A value for `s` is left
out of this rule, so `s = 0` gives a steady-state gain even if there's an integrator.

## Speed

A chain of seven masses, springs and dampers, each with its own symbols, takes two or three seconds,
as text or SVG. So does a motor with three controllers. A heated rod in 80 slices takes under a
second, and so do a chain of 400 blocks and a ladder of 16 interlocked loops. Each input is reduced
by itself, so the times add, and a sum of 1,000 inputs takes a second or two.

These are still slow:
- **Very large formulas,** since each is multiplied out. Eight masses take about 15 seconds, and
  each further one makes the answer four times as long. Four nested PID loops around second-order
  plants take half a minute, and five state equations with a symbol for every entry take longer.
  Nothing limits a formula's size, so `(a + b + c + d)^1000` is accepted, though it's far too large
  to multiply out.
- **Keeping a signal early in a long chain of loops,** which makes the steps' blocks much larger
  than the answer. Seven masses take half a minute with `keep: x2`, and longer with `keep: x1`.
- **High powers of three or more symbols that don't just come as one product or ratio.** A rod of 30
  slices with the block `k/(s + h)` takes about 10 seconds, and 13 equal masses about 20. Ten
  tangled signals with second-order blocks can take as long. Naming the blocks, and giving them as
  `values:`, usually helps.
- **Values that bring in many symbols or high powers.** With `K1/(s + a1)` and so on for each
  forward block of a ladder of 12, the answer is over 4 MB of text, and takes about five seconds.
  Refusing values that leave no single solution takes about as long as it would with them typed in.

## How sure it is

The steps are proved to keep the meaning of your equations. The Result isn't proved, but it's
checked on every run. Reading the file, drawing the pictures and writing out the formulas are only
tested.

### What's proved

The first diagram says what your equations say. Each term has the sign from its equation, even
inside brackets, and a minus on the signal itself, as in `G*-x`, flips that sign. Each block has the
exact value of its formula, and adding, subtracting, multiplying and dividing such values is exact.

No step changes how the input, the output and the kept signals are related, and none removes the
output or a kept signal. With several inputs, that's true within each input's part. A part opens
with the whole system, with the other inputs and the signals that its input doesn't reach set to
zero.

Each fraction that's worked out for "With the values" equals its formula in the Result, with your
values put in.

No file is written unless the equations were accepted, and the stages that go to be drawn or printed
are the ones that these proofs are about.

The proofs have limits. They don't say that any file is accepted, that the reduction ends or that
the checks below pass. Where they say that two things are equal, that's for any 64-bit whole numbers
as the symbols, except for numbers that make a block, a value or a signal's response divide by zero,
or that give a loop a gain of exactly 1 when it's closed. To read the claims themselves, start at
`lesson.of` and `responses.of`. Their terms are defined in src/meaning.stet.

### What's checked on every run

Before the Result's fractions are written out, they're put back, symbolically, into every equation
of every stage. That check is only tested, though both of the ways in which it adds up an equation's
terms are proved. The proof of the quicker way also leaves out numbers that make a response zero
when it isn't always zero.

With several inputs, each response is also put back into the whole system. From that check, it's
proved that the responses add up: when all the inputs act together, the sum of each input times its
response solves your equations.

The proofs rely on some smaller checks too. A canceled factor has to multiply back, no denominator
may be zero, and a primed name has to be new. In the first diagram, the output and the kept signals
must have equations, and the inputs must have none.

If any of these checks failed, the program would stop without writing a handout.

### What's only tested

The tests use examples, generated formulas and generated systems, which a separate numeric solver
also solves. Some of those systems have six signals, up to three inputs and up to two sums in
brackets, and use every spelling. Others have four signals that may all read each other.

- **Reading and accepting.** The equations are read as they're written, and the right input is found
  if none is named. Well-formed equations are refused just when they have no single solution, in any
  order and whatever is kept. Otherwise the reduction ends, at one block if nothing is kept.
- **The formulas.** Every printed formula is true, and fractions are in lowest terms. The tests read
  both the plain text and the letters, bars and brackets of the SVG.
- **Several inputs.** Each step is under the right heading, and the numbers of steps and blocks run
  on. A part is reduced as its equations would be alone. It names just the signals that its input
  doesn't reach, which do have to be zero, and shows the kept ones as zero. The sum of the responses
  is the only solution.
- **Values.** Each formula with values is the only solution of your equations with them, and is
  written as if you had typed them into the equations. Well-formed values are refused just when
  they'd be refused there. None of that covers a value for `s`. The text before that section is as
  it is without values.
- **What the pictures say.** Each picture has its stage's signs, blocks, wires and kept signals. A
  block is outlined if the next step uses it, and not if it's left alone. The tests trace the shapes
  that can be seen in the SVG, and solve what they find.
- **How they're arranged.** The forward path is straight, with every loop beneath it, and wires hop
  where they cross. A further input that's read once, on the forward path, comes down into its
  circle. No route with nothing subtracted has more signals than the forward path, which is also
  tried on tangles of 12 signals.
- **The page.** Nothing overlaps or runs off the page, except that a dashed outline crosses its
  block's wires. That's so in any font whose letters are about as tall as those of Times, since the
  SVG fits each text to its width in Times. Latin, Greek and Cyrillic widths are checked against
  Liberation Serif, without its kerning, and the examples are also set in DejaVu Serif.

Some things have only a few examples: the wording of the captions, the refusals of inputs and of
names in values, the names that new blocks and sums avoid, and which blocks are colored. A script
tests that the equations' own file isn't overwritten, unless they come through a pipe.

NOTES.md has the rules that must always hold, and the smaller ones.
