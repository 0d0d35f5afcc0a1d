# Notes

## Rules that must always hold
1. **No soil appears or vanishes.** Each whole unit that leaves a spot lands on another, or is counted as lost off the map.
2. **Soil only moves downhill,** even when it's raked.
3. **Walkers please themselves.** Each takes the route that's cheapest by their own costs for distance, steepness and rough ground, whether or not it's a trail.
4. **Every walker is counted once,** and as reaching the top only if they stood there.
5. **The crew can't work more hours than the month has,** and a job that's refused costs nothing and changes nothing, except that it becomes the job that Space repeats.
6. **Shortcuts become channels.** Boots kill plants, bare ground sheds more water than green ground, and a gully drives walkers onto fresh ground.
7. **The same seed and the same work give the same result,** whether a month is watched or skipped, and however often the player is asked and goes back.
8. **Nothing is thrown away unasked.** Short of Ctrl-C, only `y`, in answer to the question, ends a game that has begun. No key gives up a whole month's workdays until the player has been asked and has agreed.
9. **Moving while a building job repeats never destroys steps, a drain or brush, or puts brush over trail.**
10. **A raked gully gains just what its neighbor loses,** and no other square changes. Raking never makes a new gully, or fills one above where it began.
11. **A line keeps to its limit and clear of obstacles, and no such line is shorter.** "No line" means that none exists.
12. **Pegs are only a plan.** Walkers, rain and the tally are the same with or without them, and `g` leaves just the slope and hours that pressing `t` on those squares would.
13. **The two tallies that stay on the terminal always cover the same whole months,** however the game ends.
14. **With 256 colors, no mark is hidden by its own background.** One that would be is drawn a shade lighter or darker. On the season's report, a worn square that would match the unworn one in its character takes the color that its wear has in the legend.
15. **With 16 colors, nothing is drawn in white, light gray or black.** What would be takes the terminal's own text color. Dark gray is allowed.

## Other rules
### The slope
- A unit of soil is a layer 1 cm deep on one 3 m square.
- A square is a gully once it's 8 cm below where it began, even under a trail or new plants. A gully stops at bedrock, and can fill with silt from above, which brush catches.
- Walkers mind a gully from that depth on, though a tread smooths it over for as long as the tread is sound.
- Nothing is impassable. Brush, pines and boulders are just very rough, and brush that's walked on is soon flattened.
- The old trail leads from the trailhead to the viewpoint on every new slope. On a wild one, its squares have nothing built and 100% plants of the shortest turf, and the slope with no crew is wild too.
- Each month has one storm, after its walkers have left. Nothing happens in winter. Crowds grow each season, until they've doubled in the sixth.

### Jobs
- Mending takes half as long as building, rounded up. Trail, steps and drains take an hour more for each 15 cm of gully.
- Nothing can be built on a pine or a boulder, and brush can't be laid on the trailhead or the viewpoint.
- Structures decay with time, boots and scouring, and drains silt up. One is flagged with `!` below 35%, and is gone at 0.
- When a move leaves a structure alone, there's nothing to take back, and any peg stays. The screen names the two structures, even if the job would also have been refused for another reason.
- A gully can be raked even if it's built on, from any of the eight squares around it, and half the difference in heights is rounded down. A refusal gives the first reason that applies: a pine or a boulder, no gully, no soil to be had, or no hour left.

### Lines and pegs
- A stride's grade is the ground's rise or fall today over its length (300 cm, or 424 on a diagonal), in whole percent, rounded down. A line never passes diagonally between two obstacles, and lines that are equally short and gentle are always chosen between in the same way.
- `p` is refused on a pine or a boulder, and then changes nothing. Otherwise it stops any repeating. With no line to the cursor, only the start is marked, a second `p` is refused, and drawing goes on.
- While a line is being drawn, the job keys, Space, `u`, `g` and Enter do nothing. Its limit is kept for the next line, even after Esc or `u`.
- A line's hours are for its unpaved squares, which are those with no trail, steps or drain. They're pegged in order from its start, after any earlier pegs, and one that already has a peg keeps its place. Brush leaves a peg, and a repeated `x` only pulls it.
- `g` doesn't skip ahead to a peg that would fit, and is refused if it can lay none. It changes neither the cursor nor the job that Space repeats.
- Pegging a line is a step for `u` even if it needed no new pegs. Taking anything back restores the pegs, in their order.
- Pegs are marked only in the view of the land, where they hide neither a landmark nor a `!`. The season's report and the map that's left on quitting show no pegs.

### Dialogs and quitting
- The month stands still while a dialog is open or the terminal is too small.
- Enter, Esc or `q` closes the help. Only Esc or `q` closes the season's report, which says "Press Esc to go on."
- The question about opening the trail says how many hours would be lost. Pegs aren't work, and nor are jobs that were refused or undone. `n`, Esc or `q` goes back with nothing changed, and keys that aren't answers do nothing there, Enter included.
- A game has begun once the trail has been opened, or while it has pegs or hours worked. Until then, `q` quits at once. At the question, keys that aren't answers do nothing, `q` included, and staying leaves everything as it was, even an open dialog. The question stays open through a resize, and in a terminal that's too small it reads "Quit? y/n. The game isn't saved.", wrapped, with as much shown as fits.
- The map that's left on quitting shows the month so far, as the sidebar does during play, and says "Wild slope" if it is one. If the trail was open or the rain was falling, the last line is, for example, "April isn't counted, since it wasn't over."
- The program touches no files.
