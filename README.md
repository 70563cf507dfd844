# Control loop block diagrams

Turns signal equations into a textbook feedback diagram, and then reduces it to one block, a step at
a time. The result is an SVG handout with each stage's picture and formulas.

    stet build -o tmp/blockdiagram
    tmp/blockdiagram examples/servo.txt -o tmp/servo.svg
    tmp/blockdiagram examples/interlocked.txt --text

With no file it reads standard input, and with no `-o` it prints. `--text` gives the steps without
the pictures. It exits with 1 if the equations are refused, 2 if the command line is wrong or the
file can't be read, and 3 if the handout can't be written.

## Writing the equations

    error equals target minus measurement
    output equals motor times error
    measurement equals sensor times output

Symbols work as well as words, and a coefficient can be any ratio of polynomials:

    title: Speed control
    input: r
    output: ω
    keep: i  # never eliminated

    e = r - K_s*ω
    i = (K_p + K_i/s) * e / (L*s + R)
    ω = K_t / (J*s + b) * i

- The signals are the input and each name on the left of an equation. Any other name is a symbol.
- Each term is one signal, perhaps times a coefficient. A product needs its `*` or `times`, so write
  `G` and not `G(s)`. There are also `/` or `over`, `^` with a whole number, decimals and brackets.
- `G1` and `K_p` are drawn with subscripts.
- Without `input:`, the input is the first name that has no equation and is a term by itself, as
  `target` is above. Without `output:`, the output is the signal called `output`.
- `keep:` lists signals, with commas between them. The reduction then stops at a diagram with no
  loops that still has them, and gives a formula for each.

Each step combines two blocks in series, combines two in parallel or closes a loop. When none of
those fits, it eliminates an inner signal.

Formulas are multiplied out, so many interlocked loops with many symbols get slow. A ladder of 12
such stages takes under a second, and one of 16, whose answer has 1,597 terms, takes most of a
minute. Ten tangled signals with second-order blocks can take half a minute. A chain of 400 blocks
takes under a second.

## How sure it is

**Proved**
- No step eliminates the output or a signal on a `keep:` line. Reading that line and drawing the
  signal's label are only tested.
- Adding, subtracting, multiplying and dividing coefficients is exact, for any polynomials. That
  rests on two checks on every call: a canceled factor multiplies back, and no denominator is zero.
  That a fraction is in lowest terms, and how it's read and printed, are only tested.

**Checked on every run**
- The final answer is put back, symbolically, into every equation of every stage, including the
  first. If one didn't hold, the program would stop without writing a handout.

**Only tested**, on examples and on generated systems that a separate numeric solver also solves
- The equations are read as they're written, and every printed formula is true.
- The picture says what the equations say. The tests trace its wires, blocks and signs by their
  positions, and solve what they find.
- Each summing input has its equation's sign, nothing overlaps, and a loop on the forward path lies
  beneath it.
- The reduction ends, and equations that can't be reduced are refused with nothing written.

NOTES.md has the open questions and the smaller rules.
