# Notes

## Open questions
- SPEC.md gives the game no end and no way to win. For now it goes on for as many seasons as the player likes, and the tally is set beside that of the same slope with no crew.
- SPEC.md doesn't ask for saved games, so there are none, and the program touches no files.

## Rules that must always hold
1. **No soil appears or vanishes.** Each whole unit that leaves a spot lands on another, or is counted as lost off the map.
2. **Soil only moves downhill.**
3. **Walkers please themselves.** Each takes the route that's cheapest by their own costs for distance, steepness and rough ground, whether or not it's a trail.
4. **Every walker is counted once,** and as reaching the top only if they stood there.
5. **The crew can't work more hours than the month has,** and a job that's refused costs nothing and changes nothing.
6. **Shortcuts become channels.** Boots kill plants, bare ground sheds more water than green ground, and a gully drives walkers onto fresh ground.
7. **The same seed and the same work give the same result,** whether a month is watched or skipped.
