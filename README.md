# Control loop block diagrams

Turns signal equations into a textbook feedback diagram, and then reduces it to one block, a step at
a time. The result is an SVG handout with each stage's picture and formulas.

    stet build -o tmp/blockdiagram
    tmp/blockdiagram examples/servo.txt -o tmp/servo.svg
    tmp/blockdiagram examples/interlocked.txt --text

With no file it reads standard input, and with no `-o` it prints. `--text` gives the steps without
the pictures. It exits with 1 if the equations are refused, 2 if the command line is wrong or the
file can't be read, and 3 if the handout can't be written.

## Writing the equations

    error equals target minus measurement
    output equals motor times error
    measurement equals sensor times output

Symbols work as well as words, and a coefficient can be any ratio of polynomials:

    title: Speed control
    input: r
    output: ω
    keep: i  # never eliminated

    e = r - K_s*ω
    i = (K_p + K_i/s) * e / (L*s + R)
    ω = K_t / (J*s + b) * i

- The signals are the inputs and each name on the left of an equation. Any other name is a symbol.
- Each term is one signal, perhaps times a coefficient, and any other term is refused. A product
  needs its `*` or `times`, so write `G` and not `G(s)`. There are also `/` or `over`, `^` with a
  whole number, decimals and brackets.
- `G1` and `K_p` are drawn with subscripts.
- Without `input:`, the input is the first name that has no equation and is a term by itself, as
  `target` is above. Without `output:`, the output is the signal called `output`.
- `keep:` lists signals, with commas between them. The reduction then stops at a diagram with no
  loops, whose only signals are the input, the output and those, and gives a formula for each.

Each step combines two blocks in series, combines two in parallel or closes a loop. When none of
those fits, it eliminates an inner signal.

In each picture, the straight forward path has at least as many signals as any route with nothing
subtracted. The search for that route stops after 6,000 partial routes, and takes the best so far.
That's always enough for 12 signals, counting the input and each sum in brackets, and for far more
unless many loops with plus signs interlock.

## Disturbances and noise

`input:` can list several names, as in examples/disturbance.txt:

    input: r, d, n
    output: y

    e = r - m
    u = C*e
    y = P*(u + d)
    m = H*(y + n)

The first stage draws the whole system, with its forward path from the first input listed. Then each
input gets a part, "Response to d", which sets the others to zero and reduces what remains. One
Result gives the output and each kept signal over each input, with a picture of each one's total.
Every input needs a path to the output, and every signal needs a path from some input.

## Putting in values

`values:` lines give values to symbols, as in examples/values.txt. There may be several, anywhere in
the file:

    output: y
    values: G = 10/(s + 1), H = 0.5

    e = r - H*y
    y = G*e

The pictures, the steps and the Result still use the names. A last section, "With the values", lists
the values, and gives each formula of the Result with them put in, in lowest terms. Here that's
`y/r = 10/(s + 6)`.

A value is written like any coefficient, and may bring in new symbols, but it can't use a signal or
a name that has a value itself. Only a symbol in the equations can have a value, and only one. The
file is also refused if a value divides by zero, or makes a formula of the Result do so.

Values are refused too if they make a coefficient that you wrote divide by zero, or leave your
equations with no single solution. A step's new block may divide by zero. A value for `s` is left
out of this rule, so `s = 0` gives a steady-state gain even if there's an integrator.

## Speed

A chain of seven masses, springs and dampers, each with its own symbols, takes two or three seconds,
as text or SVG. So does a motor with three controllers. A heated rod in 80 slices takes under a
second, and so do a chain of 400 blocks and a ladder of 16 interlocked loops. Each input is reduced
by itself, so the times add, and a sum of 1,000 inputs takes a second or two.

These are still slow:
- **Very large formulas,** since each is multiplied out. Eight masses take about 15 seconds, and
  each further one makes the answer four times as long. Four nested PID loops around second-order
  plants take half a minute, and five state equations with a symbol for every entry take longer.
  Nothing limits a formula's size, so `(a + b + c + d)^1000` is accepted, though it's far too large
  to multiply out.
- **Keeping a signal early in a long chain of loops,** which makes the steps' blocks much larger
  than the answer. Seven masses take half a minute with `keep: x2`, and longer with `keep: x1`.
- **High powers of three or more symbols that don't just come as one product or ratio.** A rod of 30
  slices with the block `k/(s + h)` takes about 10 seconds, and 13 equal masses about 20. Ten
  tangled signals with second-order blocks can take as long. Naming the blocks, and giving them as
  `values:`, usually helps.
- **Values that bring in many symbols or high powers.** With `K1/(s + a1)` and so on for each
  forward block of a ladder of 12, the answer is over 4 MB of text, and takes about five seconds.
  Refusing values that leave no single solution takes about as long as it would with them typed in.

## How sure it is

The proofs cover each stage's diagram (its signals, signs and blocks), and putting your values into
the Result. The Result itself isn't proved, but is checked on every run. Reading the file, drawing
the pictures and writing out the formulas are only tested.

Where a proof says that two things are equal, that's for any 64-bit whole numbers as the symbols. It
leaves out numbers that make a block, a value or a signal's response divide by zero, or that give a
loop a gain of exactly 1 when it's closed. The proofs don't say that any file is accepted, that the
reduction ends or that the checks below pass.

**Proved**
- In the first diagram, each term has the sign from its equation, even inside brackets. A minus on
  the signal itself, as in `G*-x`, flips that sign.
- The first diagram says what your equations say, and each block has the exact value of its formula.
- No step changes how the input, the output and the kept signals are related. With several inputs,
  each step is compared with the diagram that opens its part. Putting it under the right heading is
  only tested.
- An input's part opens with the whole system, with the other inputs and the signals that its input
  doesn't reach set to zero. That those signals have to be zero is only tested.
- Every stage has the output, and each signal on a `keep:` line that isn't an input.
- For each formula of the Result, the fraction that's worked out for "With the values" equals that
  formula with your values put in. That it's the only solution of your equations with those values
  is only tested. So is refusing a name that has two values, or values that are impossible.
- Adding, subtracting, multiplying and dividing coefficients is exact.
- No file is written unless the equations were accepted. The stages that go to be drawn or printed
  are the ones that these proofs are about.

`lesson.of` and `responses.of` have the main claims, and `src/meaning.stet` defines their terms.

**Checked on every run.** If one of these failed, the program would stop without writing a handout.
- Before they're written out, the Result's fractions are put back, symbolically, into every equation
  of every stage.
- With several inputs, each response is also put back into every equation of the whole system. From
  that check, it's proved that the responses add up: with all the inputs acting together, the sum of
  each input times its response solves your equations. That there's no other solution is only
  tested.
- The proofs rely on these checks too: a canceled factor multiplies back, no denominator is zero,
  and a primed name is new. In the first diagram, the output and the kept signals have equations,
  and the inputs have none.

**Only tested**, on examples, on generated formulas, and on generated systems that a separate
numeric solver also solves. Those have six signals, up to three inputs and up to two sums in
brackets, and use every spelling. Others have four signals that may all read each other.
- The equations are read as they're written, and the right input is found if none is named.
- Every printed formula is true, including each new block's rule and the result. The tests read the
  plain text, and read the SVG's letters, bars and brackets by their positions.
- A part names just the signals that its input doesn't reach, shows the kept ones as zero, and is
  reduced as its equations would be alone. The numbers of steps and blocks run on.
- Each picture has its stage's signs, blocks, wires and kept signals. The tests trace the shapes
  that can be seen in the SVG, and solve what they find.
- The forward path is straight, and every loop leads back beneath it. Wires hop where they cross.
  A further input that's read once, on the forward path, comes down into its circle.
- No route with nothing subtracted has more signals than the forward path. That's also tried on
  tangles of 12 signals.
- A block is outlined if the next step uses it, and not if it's left alone.
- Nothing overlaps or runs off the page, except that a dashed outline crosses its block's wires.
  That's in any font, since the SVG fits each text to its width in Times. The tests take the
  letters' heights to be about those of Times. Latin, Greek and Cyrillic widths are checked against
  Liberation Serif, without its kerning, and the examples are also set in DejaVu Serif.
- Fractions are in lowest terms.
- The formulas under "With the values" are written just as the Result would be if the values were in
  the equations, and the text before them is as it is without values. Well-formed values, apart from
  one for `s`, are refused just when they would be if they were typed into the equations.
- The reduction ends, at one block if nothing is kept. Well-formed equations are refused just when
  they have no single solution, in any order and whatever is kept.

The wording of the captions, the refusals of inputs and of names in values, the names that new
blocks and sums avoid, and which blocks are colored have only a few examples. A script tests that
the equations' own file is never overwritten.

NOTES.md has the rules that must always hold, and the smaller ones.
