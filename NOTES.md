# Notes

## Open questions
None.

## Rules that must always hold
1. No clay is ever made or lost.
2. While the clock runs and the terminal takes output, I can see the arc that my next step will press. The step presses that arc, and its clay goes no further than the neighboring cells.
3. A cell slumps only after its strain has been over the limit on the screen for a full second of play, and one that stays over the limit does slump then.
4. A fast wheel shapes a whole ring, and a slow one leaves a dent.
5. She can only kick the wheel or fetch water once she has climbed down.
6. All nine orders can be made for three stars before the clay dries, at three keys a second.
7. While a pot is under way, no single keystroke but Ctrl-C throws it away, with Alt or without, at any size of terminal.
8. Which way the pot faces, and where she stands, never change its scores.
9. A round pot earns no star for an order with marks.
10. A step that's taken back at once leaves the pot and her place just as they were before it. Taking one back never gives her back time, speed or water.
11. Whatever colors my terminal has, I can see her, the arc, and the surface's dents, bumps, numbers and `!`.
12. An action that works is never shown as refused.

## Other rules

### The clock and the keys
- The game runs in real time, and waits while it's paused or the terminal is too small. A pause starts the current tick afresh, so pausing more often than every 50 ms stops the clock.
- A key that arrives together with a tick acts after that tick's slump, and before the wheel slows or the clay dries. So the slump and the arc are both the ones that the screen gave.
- Keys that arrive together each get a frame, though it may be too brief to see, and none is dropped. So on a terminal that can't keep up, she lags behind a held key.
- Esc pauses even if another key follows at once, and only p carries on. So Alt and a letter is Esc and then that letter: in play, Alt-r asks whether to start again, and in a question, Alt-y means no. The exception is an Esc whose next keys spell the start of a terminal's sequence, as Esc [ does.
- In a question, even Ctrl-Z and Ctrl-L mean no, and don't suspend or redraw. A question stays open across a resize, but a terminal that's too small shows only the one about quitting, where a no returns to the notice about size and leaves the game paused. The other two wait behind that notice and can't be answered, though q replaces them.
- Ctrl-J counts as Enter, and whatever is typed after the key that quits is left for the shell.

### The wheel and the clay
- The wall has 16 columns and up to 12 rings, and its radius stays between 4 and 22.
- The wheel loses speed with time and with each step on the clay. Four kicks take it from still to its fastest, and the brake rounds its speed down.
- A step presses where she pushes off, and not where she lands, so the arc is the same whichever key comes next. Climbing on from the floor presses nothing. Crossing the rim is a step, which smears clay along the rim.
- A step sinks one unit of radius, or two if its arc is three cells or fewer. It's measured from the arc's most prominent clay, so deeper dents are left alone.
- A pressed cell passes on one unit of clay, and about a third of any more that it has than its neighbor does. It keeps its last unit, unless it's the rim and is pressed downward. No clay moves if it would go into the wheel, above the top ring or over a gap, though the wall still gives.
- Clay starts 80% wet and loses 1% a second. The bowl holds four thimbles, and each adds 40%, up to 100%.
- Clay takes the wetness of the cell that it joins. The wet meter is the average over all of the clay, so steps can raise or lower it.
- A tick counts the cells that are over the limit before it slumps or dries anything, and those that are due slump together. Each loses half of its overhang, rounded up, and drops a third of its clay, rounded down, on the cell below. A cell's count starts again only when it slumps or a tick finds it within the limit. So one that's mended, by z or by a step, and overloaded again between two ticks keeps its count.
- z puts her back where she pushed off, and gives each cell whose radius or thickness her last step changed its old radius and thickness, even if it has slumped since. A cell that the step made is gone. One that it wore away comes back as wet as the cell below it, or as wet as it was if the pot is still just as the step left it. On the floor, any arrow, space or x is a step, even if she goes nowhere, and leaves nothing to take back.

### Scores
- Only the outer radius and the height are judged, and not the thickness. A cell earns 10, 8, 5 or 2 points if it's 0, 1, 2 or 3 units off, and none if it's further off or has no clay. Each score is the percent of full points, rounded down.
- A cell's relief is its radius less the median radius of its ring's clay. Of two middle radii, the median is the larger.
- The marks are tried at all 16 turns. The turn with the most points for marks counts, and among those the one with the most for shape. If turns still tie, it's the first whose leftmost mark is found going left from her column, starting with her own. On the floor, her column is where she'd climb on.
- Stars last until the program ends. Nothing is saved.

### The screen
- A notice lasts three seconds, unless another replaces it. One that refuses something also goes at her next step, z, kick, brake or pour. All of them refuse something but those of a slump, a full thimble and a pour. Walking to an empty bowl with an empty thimble gives "The bowl is empty.", which refuses her the water, and not the step.
- While shape is at least 80% and marks is lower than shape, the hint says how to make the marks. If every marked cell that's wrong has gone too far, it says that instead, and how to tread them back. Only a notice, three stars, dry clay under her feet and the call to fetch water come before it.
- A marked cell's number stops at 9 on the surface, and is given in full in the "Next step" line. She, the arc and `!` are drawn over the numbers.
- A ring's need leaves out its marked cells, even those that have no clay. At a marked cell, the profile's outline is the order's radius plus the mark.
- On the shelf, a pot for an order with marks is turned so that its boldest mark is on its right edge, and its left edge has none. In color, the marks on its face are shaded too. Without colors, no pot there is shaded, and each row is solid from edge to edge.
- With 16 colors, dents, bumps, flecks and the profile's hollow are black.
