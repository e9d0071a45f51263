# Footsteps on the Clay

A terminal game. The potter has gone home, and a studio sprite tries to finish his pot by walking on it as the wheel coasts down. Match one of six orders before the clay dries.

    stet build
    tmp/main

It needs a UTF-8 terminal of at least 80 by 24, and looks best in color.

```
surface, unrolled                        profile        need over wet thk strain
                                     ▌            ▐     raise
─~───~─────────────~────────────   ▐  ███      ███  ▌   out 5   0  80  12     0
───────────~─────────────~──────   ▌  ███      ███  ▐   out 6   0  80  12     0
───────────~─────────────~──────   ▐  ███      ███  ▌   out 5   0  80  12     0
═══════════════════@════════════    ▐ ███▌    ▐███@▌    out 3   1  80  13     7
───────~─────────────~──────────      ▌██▌    ▐██▌      out 1   0  80  12     0
───~─────────────~─────────────~      ▐▌█▌    ▐█▌▌      in 2    0  80  11     0
                                 ▀▀▀▀▀▀▀▀▀▀▜▛▀▀▀▀▀▀▀▀▀▀
                                           ▐▌           slumps if strain > 50
```

She's the `@`, and `═` is the arc that her next step will press: a whole ring on a fast wheel, and a dent on a slow one. Steps on the outside narrow the pot, and steps on the inside widen it. A wall slumps where its strain, overhang × wetness ÷ thickness, is over 50.

| Key | What she does |
|-|-|
| Arrows | Walks, and squeezes clay the way that she goes. ↑ at the rim crosses to the other side. |
| Space | Steps on the spot, and squeezes clay up. At the rim, that raises a new ring. |
| x | Steps on the spot, and squeezes clay down. |
| k | Kicks the wheel, from the floor beside it. |
| w | Pours her thimble, which she fills by walking left along the floor to the bowl. |
| Enter | Finishes, once the match is 80%. There are more stars at 90% and 97%. |
| p, Esc | Pauses, with help and a way to start again. |
| q | Quits. While she's working, press it twice. |

## What's proved
- No clay is ever made or lost, and the wall never has a hole or clay in the air.
- A step presses nothing outside the arc that the game gives as the next one. Each unit that it moves goes to a neighboring cell.
- That arc is a whole ring on a fast wheel, and one cell on a slow one.
- Time moves no wall that's within the limit, and a ring's strain reading never hides a cell that's over it.
- The wheel gains speed only when she's on the floor beside it, and her thimble fills only at the bowl.

## What's only tested
- The screen and the keys, including that the arc and the limit are always drawn, and that the drawn arc is the one that's pressed.
- How far the wall gives, drying, watering, her footing and the score.
- That every order can be made: a simple player who presses three keys a second earns three stars on all six.

Indexes and the ranges of numbers are checked as the game runs.
