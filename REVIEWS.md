# Reviews

## 2027-01-08, after z was added
U, D, L and R are the arrows, and _ is space. Rings count from 1. Keys are typed quickly, unless a wait is named.

I read the rules and the drawing, and played the built program on a terminal:
- z twice, after slumps, on a worn rim, and on a finished mug and jug.
- Suspending, resizing from 1 by 1 to 400 by 150, a stalled terminal, a hangup, no terminal, NO_COLOR, a paste, and Ctrl and Alt keys.
- About 128,000 random keys over all nine orders, which gave no panic.

### Bugs
I found one, and it's small.

1. **A z that works can be shown as refused.**
   - Input: in a new cup, `UzUz`, all within three seconds.
   - Right answer: the last z takes back the step to ring 2, so the screen shouldn't then say that there's nothing to take back. The ticket gives that notice only to a z that changes nothing.
   - What it did: it took the step back, and the screen said "There's nothing to take back." It said so before that z too, when there was a step to take back. A player who believes it won't press z, and loses the chance with her next step.
   - A double tap is enough. In a mug, after `kULLULULUUULDDDbbbRULDRULD` and `Lzz`, another `L` shows marks 87% with that notice, though z does mend it.
   - The other refusal does the same. In a cup, type `kkUUULLLLLLLL`, wait for the slump, and type `zUz`. The last z works, and the screen says "That step can't be taken back, since a slump has moved its clay."

### For the owner to decide
1. **On a finished jug, z often can't mend a stray step after one second.** That's the job that z was asked for, and the ticket says that it "still works after time has passed". It's the first open question in NOTES.md.
   - `kkU_U_U_U_U_U_U_UUDDDDDDDLULLULLLULLLULLUUULUDDDDDDDDkkUUUUUUUUUbbbRDURL` makes a jug of 100%, whose spout has a strain of 48.
   - Each of the six steps that she can take from there slumps the wall a second later, and leaves 95% and two stars.
   - After the slump, z gives back 100% if the step was `x` or `D`. It's refused if it was `L`, `R`, `U` or `_`.
2. **A z that works after a slump can put the wall back over the limit.** In a cup, type `UUUUUUUUUUUU__LLLL`, and wait for the slump. As much clay falls into ring 6 as out of it, so z works. It takes that ring's radius from 9 to 7, and its strain from 27 to 53. That follows the ticket's rule for radii. README.md said that such a z is refused, and I've corrected it.
3. **While the terminal is too small, q throws the pot away without asking.** Type `UUU`, shrink the terminal to 80 by 23, and press q. The notice says "Press q to quit", and not that the pot will be lost. NOTES.md gives this, but its rule 8 has no such exception.
4. **A stalled terminal can cost the whole pot.** When I read no output for 90 seconds, the clay dried and was judged unseen. README.md gives this limit, and you've accepted it before.

### What's called proved
README.md said that the marks' turn is proved to have the most points for marks, and then for shape. The claim uses the code's own ranking. In a copy that preferred the *fewest* points for shape, the claims on the turn, on facing, on her place and on round pots were all still proved. README.md now calls the ranking only tested.

## 2027-01-08, a second look
Keys are spelled as above. I played the built program where the first review didn't:
- Terminals with 16 and 256 colors, reading the colors of the clay as it dried from 80% to nothing.
- Function keys, other terminals' arrows, mouse and color reports, text that isn't ASCII, and an arrow that arrives in two parts.
- The real clock. The clay dries in 80 seconds. A `!` stands for its second with a key held, under a flood of keys, and across SIGSTOP.
- Doing what the hints say, the verdict's pictures, and keeping stars after starting again.

### Bugs
I found one.

1. **On a terminal with 16 colors, dents are invisible.**
   - Input: run `env -u COLORTERM TERM=xterm tmp/main`, begin a cup, and type `kUUUbbbLLL`, which makes three dents. It's the same with `TERM` as `screen`, `tmux` or `linux`.
   - Right answer: the surface shows `()()()`, as it does with 256 colors, with full color and with none. SPEC.md has the screen show the surface that she dents, the help tells the player to look for `()`, and README.md asks only for UTF-8 and 80 by 24.
   - What it did: it drew the dents red on the same red (`ESC[0;31;41m`), and the clay around them too, so the wall is a flat red block. The `~` flecks that show it turning vanish in the same way, and the profile's hollow is the same red as its wall. That lasts until the clay is down to 24% wet, which is 56 of its 80 seconds if it isn't watered.
   - A finished thumb rest can't be seen either: in a mug, type `kULLULULUUULDDDbbbRULDRULD`. She, the arc and the spout's bumps do show.

### For the owner to decide
1. **The hint for flutes spoils the planter if it's followed to the letter.** It says "kick, climb on as one passes ^, brake with b, and tread up and down", without the "to one cell" that the other two hints have. `kkUUUUUUUDDDDDLULLULLLULLLLULLLLULLLLLUDDDDDD` makes shape 100%. `kUbUUUDDDD` then leaves shape 74%, or 80% at three keys a second, and marks no higher. One brake isn't enough, though the "Next step" line does give the true arc.
2. **The hint doesn't say how to mend a mark that has gone too far.** After the mug above and `L`, the only number is `+2`, which needs a step from inside. The hint still says "tread each - from outside". A spout that needs `-2` likewise gets "tread each + from inside".
3. **On a slow wheel, she's never told to pour.** In a cup, type `LLLLRRRRUUUUUU` and wait. She's on the rim with a full thimble, and the hint is "The wheel is slow. Climb down and kick it." from 71% wet until the pot is judged. On a slow wheel, the warning that the clay is drying comes only if her thimble is empty.
4. **The verdict can draw a flawed pot as perfect.** In a cup, `ULLLLURRRULLURRULLURRUbbbLLLLLLDRRRRRRD` leaves 14 bumps. Enter gives 92% and two stars, but "her pot" and "the order" are the same picture.
5. **On a connection that stutters, ↓ can brake the wheel.** After `kkUUU`, I sent ↓ as `ESC [` and then, 80 ms later, `B`. She stayed where she was and the speed was halved, as for a capital B. With a gap of 40 ms, she steps down.
