# Reviews

## 2027-01-08, at e51e23b
**No bug found.** A square is (column, row), from (0, 0) at the top left.

### What was tried
- In the built program: raking cases 1, 6 and 7, a month that's watched against one that's undone, redone and skipped, job keys while drawing, quitting over the help while shrinking to 1 by 1, Ctrl-Z and `fg`, other control keys, a paste, and pipes in place of the terminal.
- Every view and the season's report with 16, 256 and true colors, searched for hidden marks.
- Thirty games of 4,000 random keys with resizes, the least and greatest seeds, 100 seasons with no work (20 s, 12 MB), and 3,000 pegged lines in one month (5 s, 142 MB). Nothing panicked or hung.
- Through a caller: slopes 0 to 99, wild and not, after one and three seasons with no work. On each of their 23,970 gullies, raking moved the amount that NOTES.md gives, as worked out separately. Every one of those slopes starts with a line to the top at 40%.

### For the owner to decide
Each of these was seen. None breaks a rule in SPEC.md, README.md or NOTES.md, but a player could mind.

1. **Should raking take soil from below the gully?** This is the open question in NOTES.md, and it comes up often. Of the 6,637 gullies after one season above, 179 are refused where the ticket would rake them, and 1,365 more get less than it says. On slope 1 after seven months with no work, `r` at (15, 15) is refused, where the ticket would take 5 units from (16, 16), a meter lower.
2. **If not, should it choose the neighbor that can really give the most?** On slope 2 after 21 months with no work, `r` at (8, 16) spends an hour on 1 unit, from a heap at (9, 17) that's only 2 cm higher. (9, 16) could have given all 30, and a second hour takes 29. Nothing on the screen warns of that. A different neighbor would have given more at 64 of the 6,637 gullies.
3. **Should `q` answer its own question?** A doubled or held `q` ends a game that isn't saved, though the question offers only `y` and `n`. `q` also closes the season's report, so `qqq` there ends the game. Enter is guarded against being held, and `q` isn't.
4. **Should the tallies be compared partway through a month?** The two slopes' storms come at different times. On wild slope 1, press `p`, Up 19 times, `p`, `g` and Enter, and quit as the rain starts. What stays on the terminal says 0 units lost, against 38 with no crew, and doesn't say that only one slope has had its storm. That month ends at 48 against 38. The sidebar does the same for a few seconds.
5. **Should the report mention the 50 units that are always allowed?** On slope 1 with no work ever, season 18 shows 24 units lost on both sides, and "At most a quarter as much soil is lost: met".
