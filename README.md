# Footsteps on the Clay

A terminal game. The potter has gone home, and a studio sprite tries to finish his pot by walking on it as the wheel coasts down. Match one of nine orders before the clay dries.

    stet build
    tmp/main

It needs a UTF-8 terminal of at least 80 by 24, and looks best in color.

```
surface, unrolled                        profile        need over wet thk strain
                                     ▌            ▐     raise
─~───~─────────────~────────────   ▐  ███      ███  ▌   out 5   0  80  12     0
───────────~─────────────~──────   ▌  ███      ███  ▐   out 6   0  80  12     0
───────────~─────────────~──────   ▐  ███      ███  ▌   out 5   0  80  12     0
═══════════════════@════════════    ▐ ███▌    ▐███@▌    out 3   1  80  13     7
───────~─────────────~──────────      ▌██▌    ▐██▌      out 1   0  80  12     0
───~─────────────~─────────────~      ▐▌█▌    ▐█▐▌      in 2    0  80  11     0
                                 ▀▀▀▀▀▀▀▀▀▀▜▛▀▀▀▀▀▀▀▀▀▀
                                           ▐▌           slumps if strain > 50
```

She's the `@`, and `═` is the arc that her next step will press: a whole ring on a fast wheel, and a dent on a slow one. While she's on the floor, `^` shows where she'd climb on. Steps on the outside narrow the pot, and steps on the inside widen it. A cell of the wall slumps once its strain, overhang × wetness ÷ thickness, has been over 50 for a second, so a `!` leaves that long to save it.

| Key | What she does |
|-|-|
| Arrows | Walks, and squeezes clay the way that she goes. ↑ at the rim crosses to the other side. |
| Space | Steps on the spot, and squeezes clay up. At the rim, that raises a new ring, if there's clay to spare. |
| x | Steps on the spot, and squeezes clay down. |
| z | Takes back her last step, once, if she began it on the wall. It gives back no time, speed or water, and is refused if a slump has since left the step's cells holding a different total of clay. |
| k | Kicks the wheel, from the floor beside it. |
| b | Brakes the wheel to half its speed, from anywhere on the pot or from the floor beside it. |
| w | Pours her thimble, which she fills by walking left along the floor to the bowl. |
| Enter | Finishes, once the match is 80%. There are more stars at 90% and 97%. |
| p, Esc | Pauses, with help. p carries on. |
| r, o | In the pause, starts again or goes to the orders. |
| q | Quits. |

If a pot is under way, r, o and q ask first. Only y throws it away, and any other key returns to the pause. q asks even while the terminal is too small to play in. Ctrl-C always quits at once. A capital does what its small letter does.

## Marks
The mug wants a thumb rest, the jug a spout, and the planter four flutes. Shape the pot on a fast wheel, and then brake to tread its marks. Make them last, since fast steps wear them away.

On the surface, a marked cell shows how far it has to go: `-4` is in by four, and `+2` is out by two. Once it's right, it looks like any dent or bump. When she stands on one, the "Next step" line says what it needs. The marks may face any way, so they follow her around a round pot, and settle where she begins them.

These orders have two scores, and the match is the lower. *Marks* is how near each marked cell is to its depth or height, measured from its ring's median radius. *Shape* is how near the other cells are to the order's radii.

## Limits
If the terminal stops taking output, as it may over a stalled connection, the clock runs on behind the frozen screen. The clay dries, and a wall may use up its second and slump unseen.

## What's proved
The proofs cover the game's state, from `App.act` and `App.tick` down, and the rules below about scores and which cells to show. They stop short of the terminal. A *tick* is one beat of the clock, a twentieth of a second. An *action* is a step, z, a kick, the brake or a pour. Clay is *soft* until it's completely dry.

**The clay and her steps**
- No clay is ever made or lost, and the wall never has a hole or clay in the air.
- A step on the wall presses all of the arc that the game gives as the next one, once, and nothing outside it. Each unit that it moves goes to a neighboring cell.
- The wall moves away from her foot, by two units at most, and only where it's soft. On a fast wheel, a soft round ring moves by one unit all the way around. On a slow one, the cell under her feet sinks by two, and no other is pressed. Both stop at the narrowest and the widest radius.
- A kick, the brake or a pour never changes the wall's shape.
- She walks one cell of the wall or one tile of the floor the way that she's told, and drops only where there's no clay. She never stands on air, and reaches the floor only from the outside of the bottom ring.

**Slumps**
- A cell slumps on the 21st tick in a row that finds it over the limit. The count starts again when a tick finds it within the limit, and when it slumps. No action or pause changes the count.
- A cell that slumps sags halfway to where the cell below it was, and drops a third of its clay on that cell. Time moves the wall in no other way.
- The cell that's picked for the numbers beside a ring is its most strained. Strain is overhang × wetness ÷ thickness, rounded up.

**The wheel and the water**
- The wheel gains speed only when she's on the floor beside it, and a kick there works until it's at its fastest.
- The brake halves the wheel's speed, rounded down, anywhere on the pot and on the floor beside the wheel. Elsewhere it leaves the speed alone.
- Each step on the wall costs the wheel the same speed, until it stops. A pour or a step on the floor costs none.
- Her thimble fills only at the bowl, and does fill there until the bowl is empty.
- Each cell dries by 1% in every 20 ticks. It gets wetter only when she empties her thimble, which wets the arc and the wall below it. But a cell that z brings back may be wetter than it was. The wet meter can rise without a pour too, since clay takes the wetness of the cell that it joins.

**Taking a step back**
- If z follows a step on the wall before any tick or other action, the pot and her place are just as they were.
- Later, z gives the cells that the step changed their old radius and thickness, leaves the others alone, and puts her back where she pushed off.
- A cell that was worn away comes back as wet as the one below it. But if the pot is still just as the step left it, the cell is as wet as it was.
- z works once, and only if her last step began on the wall. No tick, kick, brake, pour or pause makes her forget that step.
- If she has a step to take back, z is refused only when it would make or lose clay, which can happen only after a slump. When z doesn't work, the pot and her place stay as they are.
- z never changes the wheel, her thimble, the bowl, when the clay next dries, or the wetness of a cell that has clay both before and after it.

**Scores**
- Which way the pot faces, and where she stands, never change its scores.
- A round pot earns no star for the mug, the jug or the planter.
- Of the 16 ways that the marks could face, the game picks one that it ranks highest. The ranking itself is only tested: most points for marks, then most for shape, then the first going left from her column.

**The game as a whole**
- The cells that are picked to be drawn as the arc are just those of the arc.
- These rules hold even for an action that arrives together with a tick. Any slump that was due comes first, and the first such action finds the arc that she had before the tick.
- If an action leaves a notice that refuses something, it changed neither the pot, the wheel, her thimble nor her place. The exception is a step to the bowl, which may tell her that the bowl is empty.
- Pausing, asking a question, finishing and choosing an order leave her work as it is. Starting again leaves nothing of the old pot.
- No action or tick changes the order, or ends the game while any clay is soft.
- No action or tick can panic.

## What's only tested
- The keys and the clock: which key is which action, that capitals work too, that 20 ticks take a second, that no time passes in a pause or a question, and that the terminal library gives a key and a tick the same time when they arrive together.
- Which notice an action gives when it doesn't work, and how long a notice lasts. src/take_back_model.tests also compares z with a plain model, all through random games.
- That in play, in the pause and in a terminal that's too small, no single keystroke but Ctrl-C loses her pot, and that only y answers yes to a question. src/leaving.tests tries each ASCII key and some of every other kind.
- What's drawn. src/screen.tests reads the screen back after each event of scripted and random games. It checks that the limit is there, that the arc's marks are on the cells that a step then presses, that each ring's four numbers are those of its most strained cell, that a ring was flagged whenever a cell of it slumps, and that the marks' numbers and the `^` are true.
- That with 16 colors, 256, full color or none, and at every wetness, nothing on the surface but its faint grooves is the color of its background, and the profile's wall isn't the color of its hollow. src/visibility.tests reads the colors that each kind of terminal is sent.
- That each screen of play is sent to the terminal before the next key acts, however closely the keys come.
- The profile's edges, each ring's need, that the pots on the shelf show their marks and are solid without colors, the meters, and that the hint line's advice works.
- How many units a pressed cell passes on, the arc's length between a dent and a whole ring, and the scores themselves, which are compared with the plain judge in src/model.tests.
- That every order can be made: a simple player who presses three keys a second earns three stars on all nine, and no cell of its pots is more than one unit off. For the three with marks, it knows the keys by heart.

In the drawing and the menus, indexes and the ranges of numbers are checked as the game runs.
