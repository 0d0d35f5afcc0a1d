# Notes

## Open questions
None.

## Rules that must always hold
1. **No soil appears or vanishes.** Each whole unit that leaves a spot lands on another, or is counted as lost off the map.
2. **Soil only moves downhill.**
3. **Walkers please themselves.** Each takes the route that's cheapest by their own costs for distance, steepness and rough ground, whether or not it's a trail.
4. **Every walker is counted once,** and as reaching the top only if they stood there.
5. **The crew can't work more hours than the month has,** and a job that's refused costs nothing and changes nothing.
6. **Shortcuts become channels.** Boots kill plants, bare ground sheds more water than green ground, and a gully drives walkers onto fresh ground.
7. **The same seed and the same work give the same result,** whether a month is watched or skipped, and however often the player is asked and goes back.
8. **Nothing is thrown away unasked.** Short of Ctrl-C, no key ends a game that has begun, or gives up a whole month's workdays, until the player has been asked and has agreed.
9. **With 256 colors, no mark is hidden by its own background,** whatever state its square is in. On the season's report, a worn square differs in color from an unworn one that shares its character, though two worn ones may match.

## Other rules
- A unit of soil is a layer 1 cm deep on one 3 m square. Soil leaves only by the bottom edge, and a gully stops at bedrock.
- The crew never carries soil, so only silt from above can fill a gully. Brush catches it.
- A square is a gully once it's 8 cm below where it began, even under a trail or new plants. Walkers mind it from that depth on, though a tread smooths it over for as long as the tread is sound.
- A walker chooses the whole way up on setting out, and the whole way down on turning around. Steepness counts for less going down, so more corners are cut then.
- Nothing is impassable. Brush, pines and boulders are just very rough, and brush that's walked on is soon flattened.
- No pine or boulder hinders the old trail, which leads from the trailhead to the viewpoint on every new slope.
- A workday is 8 hours, and a month has two to four. Unused hours are lost.
- Mending takes half as long as building, rounded up. Trail, steps and drains take an hour more for each 15 cm of gully. Building replaces whatever was built there.
- Nothing can be built on a pine or a boulder, and brush can't be laid on the trailhead or the viewpoint.
- Structures decay with time, boots and scouring, and drains silt up. One is flagged with `!` below 35%, and is gone at 0.
- Each month has one storm, after its walkers have left. Nothing happens in winter. Crowds grow each season, until they've doubled in the sixth.
- The game goes on for as many seasons as the player likes, each judged by its three goals.
- The game isn't saved, and the program touches no files.
- A season's goals are that nine walkers in ten reach the top, that at most a quarter as much soil is lost as with no crew (50 units are always allowed), and that at most half as many squares are gullies.
- The month stands still while a dialog is open or the terminal is too small.
- A game has begun once the trail has been opened, or while there's a job that hasn't been taken back. Until then, `q` quits at once.
- When asked about quitting, `y` or `q` quits, and `n` or Esc stays, with everything as it was, including any open dialog. The question stays open through a resize. In a terminal that's too small it reads "Quit? y/n. The game isn't saved.", wrapped, with as much shown as fits.
- In any month with no hours worked, Enter asks before it opens the trail, and says how many hours would be lost. Jobs that were refused or undone aren't work. `y` opens the trail, and `n`, Esc or `q` goes back with nothing changed. Other keys do nothing there, Enter included.
- With 256 colors, a mark that would match its background is drawn a shade lighter or darker. On the season's report, a worn square that would match its meadow takes the color that its wear has in the legend.
