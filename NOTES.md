# Notes

## Open questions
- The spec has one arc for "the next step", but she can step several ways. So a step presses where she pushes off, and not where she lands, and the arc is the same whichever key comes next.
- The spec doesn't say how her weight could widen a pot. Here she can cross the rim, and steps on the inside push the wall out.
- The spec has one limit for thickness, wetness and overhang. Here they make one number, the strain: overhang × wetness ÷ thickness.

## Rules that must always hold
1. No clay is ever made or lost.
2. A step presses the arc that was shown, and its clay goes no further than the neighboring cells.
3. While the clock runs, I can see what my next step will press.
4. A wall slumps only where its strain is over the limit on the screen.
5. A fast wheel shapes a whole ring, and a slow one leaves a dent.
6. She can only kick the wheel or fetch water once she has climbed down.
7. Every order can be made before the clay dries.
