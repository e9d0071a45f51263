# Footsteps on the Clay

Footsteps on the Clay is a game that you play in a terminal. The potter has gone home, and a studio sprite tries to finish his pot by walking on it as the wheel coasts down. You guide her, and try to match one of nine orders before the clay dries.

## Running it
You need Stet, and a UTF-8 terminal of at least 80 by 24. The game looks best in color. Build it and start it from this folder:

    stet build
    tmp/main

## Your first cup
The potter has left a cylinder that's too wide for a cup. While the wheel is fast, each step on the outside narrows the ring that she pushes off from by one unit. These keys work even at one a second. The wheel is always slowing, so if you need longer, press `p` to pause and `p` again to carry on.

1. Press `Enter` to begin the cup, which is the first order in the list.
2. Press `k` `k` to kick the wheel up to speed.
3. Press `↑` to climb onto the bottom ring. Beside it, "in 5" says that it's five units too wide.
4. Press `←` `←` `←` `←` `↑`. The step up is the fifth, so that ring now says "ok".
5. The second ring needs four steps, so press `←` `←` `←` `↑`.
6. The other four rings need three each, so press `←` `←` `↑` four times over. The last `↑` takes her across the rim.
7. Press `Enter`. The screen says "The cup is done.  ★★★  100% match".

## How to play
The screen shows the pot's surface unrolled, then its profile against the order's outline, and then each ring's numbers.

```
surface, unrolled                        profile        need over wet thk strain
                                     ▌            ▐     raise
─~───~─────────────~────────────   ▐  ███      ███  ▌   out 5   0  80  12     0
───────────~─────────────~──────   ▌  ███      ███  ▐   out 6   0  80  12     0
───────────~─────────────~──────   ▐  ███      ███  ▌   out 5   0  80  12     0
═══════════════════@════════════    ▐ ███▌    ▐███@▌    out 3   1  80  13     7
───────~─────────────~──────────      ▌██▌    ▐██▌      out 1   0  80  12     0
───~─────────────~─────────────~      ▐▌█▌    ▐█▐▌      in 2    0  80  11     0
                                 ▀▀▀▀▀▀▀▀▀▀▜▛▀▀▀▀▀▀▀▀▀▀
                                           ▐▌           slumps if strain > 50
```

She's the `@`, and `═` is the arc that her next step will press. That's a whole ring on a fast wheel, and a dent on a slow one. While she's on the floor, `^` shows where she'd climb on. Steps on the outside narrow the pot, and steps on the inside widen it.

A cell's overhang is how far it stands out, or in, from the cell below. Its strain is overhang × wetness ÷ thickness, rounded up. It slumps once that has been over 50 for a second, so a `!` leaves you that long to save it.

The clay dries as she works, and a dry cell doesn't give until she waters it. Once every cell is dry, the pot is judged as it stands.

| Key | What it does |
|-|-|
| Arrows | She walks, and squeezes clay the way that she goes. At the rim, ↑ crosses to the other side. |
| Space | She steps on the spot, and squeezes clay up. At the rim, that raises a new ring, if there's clay to spare. |
| x | She steps on the spot, and squeezes clay down. |
| z | She takes back her last step, once, if she began it on the wall. If a slump has since changed the total of clay in that step's cells, a notice says so and nothing else changes. |
| k | She kicks the wheel, from the floor beside it. |
| b | She brakes the wheel to half its speed, from anywhere on the pot or from the floor beside it. |
| w | She pours her thimble on the arc and the wall below it. She fills it by walking left along the floor to the bowl. |
| Enter | This finishes the pot, once the match is 80%. There are more stars at 90% and 97%. |
| p, Esc | These pause the game and show the help. Press p to carry on. |
| r, o | In the pause, r starts again and o goes to the orders. |
| q | This quits. |

If a pot is under way, r, o and q ask first, and q does so even while the terminal is too small to play in. Only y throws the pot away, and any other key returns to the pause. Ctrl-C always quits at once. A capital does what its small letter does.

## Marks
The mug wants a thumb rest, the jug a spout, and the planter four flutes. Shape the pot on a fast wheel, and then brake to tread its marks. Make them last, since fast steps wear them away.

On the surface, a marked cell shows how far it has to go: `-4` is in by four, and `+2` is out by two. Once it's right, it looks like any dent or bump. When she stands on one, the "Next step" line says what it needs. The marks may face any way, so they follow her around a round pot, and settle where she begins them.

These orders have two scores, and the match is the lower. *Marks* is how near each marked cell is to its depth or height, measured from its ring's median radius. *Shape* is how near the other cells are to the order's radii.

## Limits
If the terminal stops taking output, as it may over a stalled connection, the clock runs on behind the frozen screen. The clay dries, and a wall may use up its second and slump unseen.

## What's proved
`stet prove` shows that these promises hold in every possible game.

- **No clay is ever made or lost.** The wall never has a hole, and neither she nor any clay is ever left in the air.
- **A step presses the arc that the game gave as the next one, and nothing outside it.** The clay that it moves goes only to neighboring cells.
- **On a fast wheel a step moves a round ring all the way around, and on a slow one it dents just the cell under her feet,** unless the clay is dry or is already as narrow or as wide as it can be.
- **A wall never slumps early.** A cell slumps on the 21st tick of the clock in a row that finds it over the limit, which is a second at 20 ticks a second.
- **She has to climb down** to kick the wheel or to fill her thimble, and the only way down is from the outside of the bottom ring.
- **A step on the wall that's taken back at once leaves the pot and her place just as they were.** Taking one back never gains her speed or water.
- **Which way the pot faces, and where she stands, never change its scores.** A round pot earns no star for the mug, the jug or the planter.

The proofs cover the game's state, and stop short of the keyboard, the real clock and the screen. They also cover these smaller rules, and `stet prove --list-claims` gives all of them exactly. An *action* is a step, z, a kick, the brake or a pour.

- She walks one cell or one tile the way that she's told, and drops only where there's no clay. The kick, the brake, the thimble and z do what the table above says to her, the wheel and the clay.
- Each cell dries by 1% in every 20 ticks, and time moves the wall only by slumping it.
- A slump changes the wall just as NOTES.md says. So does z, however late it comes, and it leaves alone the cells that the step didn't change.
- The cells that are picked to be drawn as the arc are just those of the arc, and the cell that's picked for a ring's numbers is its most strained.
- An action that's shown as refused changed neither the pot, the wheel, her thimble nor her place. A step to an empty bowl is still taken, since it's the water that's refused.
- Pausing and asking a question leave her work as it is, and starting again leaves nothing of the old pot.
- No action or tick can panic, or end the game before all of the clay is dry.

## What's only tested
`stet test --scripts` tries the rest on scripted and random games.

- **Every order can be made.** A simple player who presses three keys a second earns three stars on all nine, and no cell of its pots is more than one unit off. For the three with marks, it knows the keys by heart. The first cup above is tested too.
- **The screen tells the truth.** The tests read back the arc, the limit, each ring's numbers and need, the `!` before a slump, the marks' numbers, the `^`, the meters, the profile and the pots on the shelf. Each screen of play is sent to the terminal before the next key acts.
- **No single keystroke but Ctrl-C loses her pot,** in play, in the pause or in a terminal that's too small. The tests try each ASCII key and some of every other kind.
- **The keys and the clock work as described.** Each key gives its action, 20 ticks take a second, and no time passes in a pause or a question. A key that arrives together with a tick presses the arc that was on the screen.
- **The pot can be seen with 16 colors, 256, full color or none,** at every wetness. Nothing on the surface but its faint grooves is the color of its background, and the profile's wall isn't the color of its hollow.
- **The hints give advice that works,** and each notice comes when it should and lasts as long as it should.
- **The scores are right.** They, and the way that the marks are taken to face, are compared with a plain judge.
- **The finer amounts are right,** such as how many units a pressed cell passes on, and the arc's length between a dent and a whole ring.

The drawing and the menus aren't proved to be free of panics. Their indexes and the ranges of their numbers are checked as the game runs.
