# Notes

## Open questions
- **What does "one block" mean when signals are kept?** The two can't both hold, so keeping wins.
  The reduction then ends at a diagram with no loops, whose only signals are the input, the output
  and the kept ones. The handout still ends with the single formula from input to output.
- **Can there be a second input, such as a disturbance?** The spec speaks of one input and one
  output, so a second is refused. That includes the spec's two sample equations on their own, where
  `measurement` has no equation.
- **Should equations be rearranged when every remaining loop has a gain of exactly 1?** `a = a + b - r`
  with `b = b + a - 2*r` has one solution, but no step of a block diagram reaches it, so it's refused.
  The alternative is a new kind of step that solves an equation for another of its signals.
- **Should a formula that's too large be refused?** The spec gives no limit, so there's none, and the
  program works on until it's stopped. A limit on terms would also refuse some answers that it can give.

## Rules that must always hold
1. Every stage has the same relationship between input and output as the equations that I wrote.
2. Coefficients are exact. Nothing is rounded, and nothing overflows.
3. A signal that I mark for keeping is in every stage, and still means the same.
4. Every input of a summing circle carries the sign from its equation.
5. The picture says what the equations say: each wire joins the right things, and nothing is drawn
   over anything else.
6. The forward path is one straight line, with its feedback loops nested beneath it.
7. Equations that can't be drawn or reduced are refused with a reason, and no handout is written.

## Other rules
- A sum of more than two terms is a row of circles. Each passes its total to the next with a plus.
- An equation with a single, negative term has no circle, so its block shows the minus sign.
- A sum of signals in brackets gets a circle of its own, and its signal is called Σ1, Σ2 and so on.
- New blocks are called T1, T2 and so on, or by another letter if the equations use T. A block whose
  formula is too wide shows just that name.
- When a loop is closed, what's left of its sum gets a prime, as in e′, since it's a new signal.
- A name that only labels a wire is left out along with a neighboring step, whose caption says so.
- A block has a dashed outline if the next step combines, moves or drops it.
- A signal that nothing reads is drawn, and then dropped unless it's kept.
- The forward path is the route with the most signals, avoiding terms that are subtracted from
  others. Feedforward paths go above it, unless branches connect them to feedback or to a dead end
  beneath it. No wire crosses the forward path. Where other wires have to cross, the level one hops.
- Symbols commute, so blocks can't be matrices. `s` is only special in how a formula is arranged.
- `G_1` and `G1` are the same name. `equals`, `plus`, `minus`, `times` and `over` can't be names.
- A loop with a gain of exactly 1 is refused, unless an outer loop changes its gain. So equations
  that could only be solved by rearranging them, and not by substitution, are refused too.
- A signal that the input doesn't reach is refused, and so is a term that isn't linear in the signals.
- A power can't be above 1,000, with nested powers multiplied. Brackets can't nest about 200 deep,
  and nor can divisions, as in `a/b/c`.
- A formula, a title or a name that has nowhere to break widens the page.
- The handout is never saved over the file of equations, whether that's named or comes by `<`. Through
  a pipe, the program can't tell which file they came from.
