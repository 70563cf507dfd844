# Notes

## Open questions
- **What does "one block" mean when signals are kept?** The two can't both hold, so keeping wins.
  The reduction then ends at a diagram with no loops, whose only signals are the input, the output
  and the kept ones. The handout still ends with the single formula from input to output.
- **Can there be a second input, such as a disturbance?** The spec speaks of one input and one
  output, so a second is refused. That includes the spec's two sample equations on their own, where
  `measurement` has no equation.

## Rules that must always hold
1. Every stage has the same relationship between input and output as the equations that I wrote.
2. Coefficients are exact. Nothing is rounded, and nothing overflows.
3. A signal that I mark for keeping is in every stage, and still means the same.
4. Every input of a summing circle carries the sign from its equation.
5. The picture says what the equations say: each wire joins the right things, and nothing is drawn
   over anything else.
6. The forward path is one straight line, with its feedback loops nested beneath it.
7. Equations that can't be drawn or reduced are refused with a reason, and no handout is written.
