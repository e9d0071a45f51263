# Reviews

## 2027-01-08, after z was added
U, D, L and R are the arrows, and _ is space. Rings count from 1. Keys are typed quickly, unless a wait is named.

I read the rules and the drawing, and played the built program on a terminal:
- z twice, after slumps, on a worn rim, and on a finished mug and jug.
- Suspending, resizing from 1 by 1 to 400 by 150, a stalled terminal, a hangup, no terminal, NO_COLOR, a paste, and Ctrl and Alt keys.
- About 128,000 random keys over all nine orders, which gave no panic.

### Bugs
I found one, and it's small.

1. **A z that works can be shown as refused.**
   - Input: in a new cup, `UzUz`, all within three seconds.
   - Right answer: the last z takes back the step to ring 2, so the screen shouldn't then say that there's nothing to take back. The ticket gives that notice only to a z that changes nothing.
   - What it did: it took the step back, and the screen said "There's nothing to take back." It said so before that z too, when there was a step to take back. A player who believes it won't press z, and loses the chance with her next step.
   - A double tap is enough. In a mug, after `kULLULULUUULDDDbbbRULDRULD` and `Lzz`, another `L` shows marks 87% with that notice, though z does mend it.
   - The other refusal does the same. In a cup, type `kkUUULLLLLLLL`, wait for the slump, and type `zUz`. The last z works, and the screen says "That step can't be taken back, since a slump has moved its clay."

### For the owner to decide
1. **On a finished jug, z often can't mend a stray step after one second.** That's the job that z was asked for, and the ticket says that it "still works after time has passed". It's the first open question in NOTES.md.
   - `kkU_U_U_U_U_U_U_UUDDDDDDDLULLULLLULLLULLUUULUDDDDDDDDkkUUUUUUUUUbbbRDURL` makes a jug of 100%, whose spout has a strain of 48.
   - Each of the six steps that she can take from there slumps the wall a second later, and leaves 95% and two stars.
   - After the slump, z gives back 100% if the step was `x` or `D`. It's refused if it was `L`, `R`, `U` or `_`.
2. **A z that works after a slump can put the wall back over the limit.** In a cup, type `UUUUUUUUUUUU__LLLL`, and wait for the slump. As much clay falls into ring 6 as out of it, so z works. It takes that ring's radius from 9 to 7, and its strain from 27 to 53. That follows the ticket's rule for radii. README.md said that such a z is refused, and I've corrected it.
3. **While the terminal is too small, q throws the pot away without asking.** Type `UUU`, shrink the terminal to 80 by 23, and press q. The notice says "Press q to quit", and not that the pot will be lost. NOTES.md gives this, but its rule 8 has no such exception.
4. **A stalled terminal can cost the whole pot.** When I read no output for 90 seconds, the clay dried and was judged unseen. README.md gives this limit, and you've accepted it before.

### What's called proved
README.md said that the marks' turn is proved to have the most points for marks, and then for shape. The claim uses the code's own ranking. In a copy that preferred the *fewest* points for shape, the claims on the turn, on facing, on her place and on round pots were all still proved. README.md now calls the ranking only tested.
