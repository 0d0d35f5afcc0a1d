# Reviews

## 2027-01-08, at e51e23b
**No bug found.** A square is (column, row), from (0, 0) at the top left.

### What was tried
- In the built program: raking cases 1, 6 and 7, a month that's watched against one that's undone, redone and skipped, job keys while drawing, quitting over the help while shrinking to 1 by 1, Ctrl-Z and `fg`, other control keys, a paste, and pipes in place of the terminal.
- Every view and the season's report with 16, 256 and true colors, searched for hidden marks.
- Thirty games of 4,000 random keys with resizes, the least and greatest seeds, 100 seasons with no work (20 s, 12 MB), and 3,000 pegged lines in one month (5 s, 142 MB). Nothing panicked or hung.
- Through a caller: slopes 0 to 99, wild and not, after one and three seasons with no work. On each of their 23,970 gullies, raking moved the amount that NOTES.md gives, as worked out separately. Every one of those slopes starts with a line to the top at 40%.

### For the owner to decide
Each of these was seen. None breaks a rule in SPEC.md, README.md or NOTES.md, but a player could mind.

1. **Should raking take soil from below the gully?** This is the open question in NOTES.md, and it comes up often. Of the 6,637 gullies after one season above, 179 are refused where the ticket would rake them, and 1,365 more get less than it says. On slope 1 after seven months with no work, `r` at (15, 15) is refused, where the ticket would take 5 units from (16, 16), a meter lower.
2. **If not, should it choose the neighbor that can really give the most?** On slope 2 after 21 months with no work, `r` at (8, 16) spends an hour on 1 unit, from a heap at (9, 17) that's only 2 cm higher. (9, 16) could have given all 30, and a second hour takes 29. Nothing on the screen warns of that. A different neighbor would have given more at 64 of the 6,637 gullies.
3. **Should `q` answer its own question?** A doubled or held `q` ends a game that isn't saved, though the question offers only `y` and `n`. `q` also closes the season's report, so `qqq` there ends the game. Enter is guarded against being held, and `q` isn't.
4. **Should the tallies be compared partway through a month?** The two slopes' storms come at different times. On wild slope 1, press `p`, Up 19 times, `p`, `g` and Enter, and quit as the rain starts. What stays on the terminal says 0 units lost, against 38 with no crew, and doesn't say that only one slope has had its storm. That month ends at 48 against 38. The sidebar does the same for a few seconds.
5. **Should the report mention the 50 units that are always allowed?** On slope 1 with no work ever, season 18 shows 24 units lost on both sides, and "At most a quarter as much soil is lost: met".

## 2027-01-08, at 333b8ba
**One bug found,** in the colors. This review looked where the one above didn't, and its five questions still stand.

### Bug: with 16 colors on a white background, the cursor can't be seen
- **Input:** in a terminal with black text on white, run `env -i TERM=xterm tmp/main 1`, and press `p` and then Up 19 times. `TERM=screen` gives the same colors. It was seen in tmux, with `window-style` set to `fg=black,bg=brightwhite`, by reading each cell's colors.
- **Right answer:** the cursor, the trailhead and the line can be seen. Every job is done at the cursor, and the ticket for lines says that every view shows the line. The program supports 16 colors, and neither README.md nor NOTES.md asks for a dark background.
- **What it did:** the cursor's `[]`, the trailhead's `P` and every `◆◆` are bright white on bright white, while the text below says "25 squares, 25% at the steepest". The streams in "Where rain runs" are drawn in that white too. With `NO_COLOR=1` the map takes the terminal's own colors, which is a way around it.

### What was tried
- In the built program: 48 encodings of keys (number pads, Home and End, function keys, Alt, the mouse), 15 odd command lines, and eight settings of `TERM` and the color variables.
- SIGHUP, SIGINT, SIGQUIT and SIGTERM in the middle of a month. Each put the terminal back, and left the tally. Closing the terminal ends the program.
- The month stands still under the help and the question about quitting, and an idle game uses no processor time. Watching 95 walkers over the likely routes, while moving the cursor, took a quarter of one core.
- How well a gully stands out in true color, over 12 seasons on four slopes.
- Through a caller: slopes 0 to 59, wild and not, for three seasons under seven ways of working, such as raking every gully and walling in the trailhead with brush. Nothing panicked or hung, and no gully formed under a pine or a boulder, where it couldn't be seen or mended.
- README.md's opening advice holds. Putting drains where streams run along the old trail, and mending what's flagged, cut the first season's mean loss from 452 units to 246, and made none of the 60 slopes worse.

### For the owner to decide
Each of these was seen, and could be meant.

6. **Should a refused job become the one that's repeated?** On slope 1, press `t`, Space, and then `b`, which is refused at the trailhead. `hhh7` then replaces four squares of trail with brush, for 8 hours. Rule 5 says that a refused job changes nothing. But the sidebar does move "repeat" to brush, and `u` takes each square back.
7. **Should repeating `t` replace steps?** On slope 1, press `hslt`, Space and `h`. The new steps, which took 6 hours, become plain trail with no message. NOTES.md says that building replaces what's there, but this is also how a player would mend a whole trail.
8. **Should there be a way back to the season's report?** On slope 1, after six months with no work, press `d` and hold Enter. The report closes as soon as it opens. So does one Enter straight after `f`. No key brings it back, and nothing else on the screen, or left on quitting, says whether the goals were met.
9. **Should an overgrown gully still show?** In true color, on slope 2 after eight seasons with no work, the `\/` at (15, 6) is #6f9350 on #728b51, so it looks like a meadow. It still counts against the goal for gullies. This is rare: the other 230 that are marked there stand out more.
