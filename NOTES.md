# Notes

## Rules that must always hold
1. Every stage has the same relationship between input and output as the equations that I wrote.
   With several inputs, every stage of a part relates its input to the output and the kept signals
   just as my equations do when the other inputs are zero.
2. Coefficients are exact. Nothing is rounded, and nothing overflows.
3. A signal that I mark for keeping is in every stage, and still means the same. In a part whose
   input doesn't reach it, it's shown as zero. An input is only in the first stage and its own part.
4. Every input of a summing circle carries the sign from its equation.
5. The picture says what the equations say: each wire joins the right things, and nothing is drawn
   over anything else. No text overlaps or is cut off, whichever serif font the browser uses.
6. The forward path is one straight line, with its feedback loops nested beneath it. Within the
   limit in README.md, it never has fewer signals than a route with nothing subtracted.
7. Well-formed equations are accepted just if they have a single solution, whatever their order and
   whichever signals I keep. Any others are refused with a reason, and no handout is written, even
   if just one input's part can't be reduced.
8. The responses add up. For any values of all the inputs together, each input times its formula in
   the Result, summed, is exactly what my equations give for that signal.
9. Each formula under "With the values" is exactly its formula in the Result, with my values in
   place of their names. Unless `s` has a value, it's also the only solution of my equations with
   those values.

## Other rules

### The file
- Symbols commute, so blocks can't be matrices. Until it's given a value, `s` is only special in how
  a formula is arranged.
- `G_1` and `G1` are the same name. `equals`, `plus`, `minus`, `times` and `over` can't be names.
- A term that's a lone name, with or without a minus, is refused with the advice to give it an
  equation or list it after `input:`. So the spec's two sample equations need
  `input: target, measurement`, or a third equation.
- An input is refused by name if it's listed twice, has an equation or has no path to the output.
  Paths that cancel are fine, and give 0.
- Keeping an input changes nothing. It isn't shown as zero in the other inputs' parts.
- A power can't be above 1,000, with nested powers multiplied. Each value is a formula of its own,
  so its powers aren't multiplied by those of its name. Brackets can't nest about 200 deep, and nor
  can divisions, as in `a/b/c`.
- The handout is never saved over the file of equations, whether that's named or comes by `<`.
  Through a pipe, the program can't tell which file they came from, so
  `cat loop.txt | blockdiagram -o loop.txt` does overwrite them.

### The steps
- A sum of signals in brackets gets a circle of its own, and its signal is called Σ1, Σ2 and so on.
  New blocks are called T1, T2 and so on. Both avoid the names in the equations and the values: a
  sum skips a number, and the blocks take another letter.
- When a loop is closed, what's left of its sum gets a prime, as in e′, since it's a new signal.
- A name that only labels a wire is left out along with a neighboring step, whose caption says so.
- A signal that nothing reads is drawn, and then dropped unless it's kept.
- A loop with a gain of exactly 1 isn't closed until an outer loop has changed its gain. If each
  signal on that outer loop has such a loop of its own, branch points are moved until it does.
- An input's part is drawn and reduced just as its opening equations would be with that one input,
  but steps and new blocks are numbered through the whole handout. The terms keep their order and
  signs, and a sum in brackets keeps its Σ name, even with one term left.
- A signal that a part's input doesn't reach is named in the caption, and goes, with the terms that
  read it. If it's kept, the opening lists `f = 0`, and so does a mark beneath each of the pictures.

### The Result and the values
- The Result gives the output over each input, and then each kept signal, zeros included.
- "With the values" has no picture. It lists my values in the file's order, and then the Result's
  formulas in theirs. A value is listed unsimplified, with its decimals, but spelled as the
  equations are, so `G_1 equals 1*K over (s+1)` is listed as `G1 = K/(s + 1)`.
- Values all go in at once, so 0/0 is a division by zero. They're judged against all of my
  equations, even one that the output doesn't need, and against each coefficient as I wrote it, so
  `a/a` can't have `a = 0`. If `s` has a value, the others are still judged, with `s` as a symbol. A
  value for a symbol that the Result lacks is fine.
- A refusal of values names the ones at fault, and gives the first of these reasons that applies: a
  name or a value is wrong in itself, the Result divides by zero, a coefficient does, or there's no
  single solution.
- A kept signal's formula is part of the Result. So a value for `s` that makes only that one divide
  by zero, as `s = 0` does to a kept integral, is refused with the `keep:` and accepted without it.

### The pictures
- The forward path avoids terms that are subtracted from others. A lone negative term isn't one, and
  nor is the first in a sum that has only minus signs.
- Feedforward paths go above the forward path, unless branches connect them to feedback or to a dead
  end beneath it. No wire crosses the forward path. Where other wires have to cross, the level one
  hops.
- Each input after the first is a single arrow, which branches if it's read more than once. If it's
  read just once, by a circle on the forward path, it comes down into that circle from above, after
  its block. Otherwise it takes its side of the forward path as a feedforward path does.
- A sum of more than two terms is a row of circles. Each passes its total to the next with a plus.
- An equation with a single, negative term has no circle, so its block shows the minus sign.
- A block in the picture of a total is named by its ratio, such as y/d. It shows just its name if
  its formula is too wide, and so does a step's new block.
- A block has a dashed outline if the next step combines, moves or drops it. A picture that no step
  follows directly has none.
- Every text is squeezed or stretched to the width that it has in Times. For a script other than
  Latin, Greek or Cyrillic, that's a guess: half the font size a letter, or all of it for Chinese,
  Japanese and Korean.
- A formula, a title or a name that has nowhere to break widens the page.
