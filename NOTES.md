# Notes

## Rules that must always hold
1. **No soil appears or vanishes.** Each whole unit that leaves a spot lands on another, or is counted as lost off the map.
2. **Soil only moves downhill,** even when it's raked.
3. **Walkers please themselves.** Each takes the route that's cheapest by their own costs for distance, steepness and rough ground, whether or not it's a trail.
4. **Every walker is counted once,** and as reaching the top only if they stood there.
5. **The crew can't work more hours than the month has,** and a job that's refused costs nothing and changes nothing, except that it becomes the job that Space repeats.
6. **Shortcuts become channels.** Boots kill plants, bare ground sheds more water than green ground, and a gully drives walkers onto fresh ground.
7. **The same seed and the same work give the same result,** whether a month is watched or skipped, and however often the player is asked and goes back.
8. **Nothing is thrown away unasked.** Short of Ctrl-C, only `y`, in answer to the question, ends a game that has begun. No key gives up a whole month's workdays until the player has been asked and has agreed.
9. **With 256 colors, no mark is hidden by its own background,** whatever state its square is in. On the season's report, a worn square differs in color from an unworn one that shares its character, though two worn ones may match.
10. **A line keeps to its limit and clear of obstacles, and no such line is shorter.** "No line" means that none exists.
11. **Pegs are only a plan.** Walkers, rain and the tally are the same with or without them.
12. **`g` leaves just the slope and hours that pressing `t` on those squares would.**
13. **A raked gully gains just what its neighbor loses,** and no other square changes.
14. **Raking never makes a new gully,** or fills one above where it began.
15. **With 16 colors, nothing is drawn in white, light gray or black.** What would be takes the terminal's own text color. Other colors stay, dark gray included.
16. **Moving while a building job repeats never destroys steps, a drain or brush, or puts brush over trail.**
17. **The two tallies that stay on the terminal always cover the same whole months,** however the game ends.

## Other rules
- A unit of soil is a layer 1 cm deep on one 3 m square. Soil leaves only by the bottom edge, and a gully stops at bedrock.
- A gully is filled by silt from above, which brush catches, or by raking.
- `r` takes 1 hour, and rakes soil into a gully, even one that's built on, from one of the eight squares around it. Plants, structures and pegs stay as they are.
- A neighbor can spare its soil down to 5 cm below where it began, or none if it has a pine, a boulder or anything built. Of those that are at least 2 cm higher than the gully, the one with the most to spare gives, and a tie goes to the first in reading order. It gives the least of what it can spare, what the gully has lost, and half the difference in their heights, rounded down.
- `r` is refused, with the first reason that applies: a pine or a boulder, no gully, no soil to be had, or no hour left.
- A square is a gully once it's 8 cm below where it began, even under a trail or new plants. Walkers mind it from that depth on, though a tread smooths it over for as long as the tread is sound.
- A walker chooses the whole way up on setting out, and the whole way down on turning around. Steepness counts for less going down, so more corners are cut then.
- Nothing is impassable. Brush, pines and boulders are just very rough, and brush that's walked on is soon flattened.
- No pine or boulder hinders the old trail, which leads from the trailhead to the viewpoint on every new slope.
- On a wild slope, the old trail's squares have nothing built, and 100% plants of the shortest turf. All else is the same, and the slope with no crew is wild too. The map that's left on quitting says "Wild slope".
- A workday is 8 hours, and a month has two to four. Unused hours are lost.
- Mending takes half as long as building, rounded up. Trail, steps and drains take an hour more for each 15 cm of gully. A job's key replaces whatever was built there.
- When a move leaves a structure alone, there's nothing to take back, and any peg stays. The screen names the two structures, even if the job would also have been refused for another reason.
- Nothing can be built on a pine or a boulder, and brush can't be laid on the trailhead or the viewpoint.
- A stride's grade is the ground's rise or fall today over its length (300 cm, or 424 on a diagonal), in whole percent, rounded down. A line never touches a pine or a boulder, or passes diagonally between two. Of equally short lines, it has the least sum of squared grades, and any further tie always goes the same way.
- `p` is refused on a pine or a boulder, and then changes nothing. Otherwise it starts a line and stops any repeating. With no line to the cursor, only the start is marked, a second `p` is refused, and drawing goes on.
- While a line is being drawn, the job keys, Space, `u`, `g` and Enter do nothing. Its limit is kept for the next line, even after Esc or `u`.
- A square is paved if it has trail, steps or a drain. A line's hours are for its unpaved squares. Each of those gets a peg, in order from the line's start, after any earlier pegs, and one that already has a peg keeps its place.
- Pegs last through months and seasons. Paving a square removes its peg, and brush leaves it. On a pegged square, `x` only pulls the peg, for free, even when it's being repeated.
- Pegs are marked only in the view of the land, where they hide neither a landmark nor a `!`. The season's report and the map that's left on quitting show wear, and no pegs.
- `g` stops at the first peg that it hasn't time for, even if a later one would fit, and is refused if it can lay none. It leaves the cursor, and the job that Space repeats, as they were.
- One `u` takes back a whole `g`, a pulled peg or a pegged line, even a line that needed no new pegs. Taking anything back restores the pegs, in their order.
- Structures decay with time, boots and scouring, and drains silt up. One is flagged with `!` below 35%, and is gone at 0.
- Each month has one storm, after its walkers have left. Nothing happens in winter. Crowds grow each season, until they've doubled in the sixth.
- The game goes on for as many seasons as the player likes, each judged by its three goals.
- If the game ends while the trail is open or the rain is falling, the last line on the terminal is, for example, "April isn't counted, since it wasn't over." The map above it, and the sidebar during play, show the month so far.
- The game isn't saved, and the program touches no files.
- A season's goals are that nine walkers in ten reach the top, that at most a quarter as much soil is lost as with no crew (50 units are always allowed), and that at most half as many squares are gullies.
- Only Esc or `q` closes the season's report, which says "Press Esc to go on." Enter does nothing there. Enter, Esc or `q` closes the help.
- The month stands still while a dialog is open or the terminal is too small.
- A game has begun once the trail has been opened, or while it has pegs or hours worked. Until then, `q` quits at once.
- When asked about quitting, only `y` quits, and `n` or Esc stays, with everything as it was, including any open dialog. Other keys do nothing there, `q` included. The question stays open through a resize. In a terminal that's too small it reads "Quit? y/n. The game isn't saved.", wrapped, with as much shown as fits.
- In any month with no hours worked, Enter asks before it opens the trail, and says how many hours would be lost. Pegs aren't work, and nor are jobs that were refused or undone. `y` opens the trail, and `n`, Esc or `q` goes back with nothing changed. Other keys do nothing there, Enter included.
- With 256 colors, a mark that would match its background is drawn a shade lighter or darker. On the season's report, a worn square that would match its meadow takes the color that its wear has in the legend.
