# Switchbacks and Shortcuts

A terminal game about keeping a mountain path that walkers and rainwater both want to straighten.

Your volunteer crew has a few workdays each month, from April to October. When you open the trail, runners, hikers, families and elders each take the way that suits them, and then a storm finds whatever they've trampled. After each season, your map of wear and your tally are set beside those of the same slope with no crew.

    stet build
    tmp/main        # a new slope
    tmp/main 42     # slope 42, which always has the same walkers and weather

It needs a terminal of at least 80 by 24, and looks best in true color. The game isn't saved, but the map and the tally stay on the terminal when you quit.

| Key | What it does |
|-|-|
| Arrows, `hjkl` | Move. `7`, `9`, `1` and `3` go diagonally, as on a number pad |
| `t` `s` `d` `b` | Lay or mend trail, steps, a drain or brush |
| `x` | Clear what's built |
| Space | Start or stop repeating the last job as you move |
| `u` | Take back one of this month's jobs |
| Tab, `v` | See likely routes, where rain runs, footfalls or moved soil |
| Enter | Open the trail for the month |
| `f` | Skip to the end of the month |
| `?`, `q` | Help, quit |

To begin, press Tab twice, and put drains where the streams run along the trail. The views change as you build.

## What's proved
- No soil appears or vanishes: what's on the map, plus what's counted as lost, is what there was at the start.
- Soil only moves downhill: as a month goes on, no altitude ever has more soil above it than it had. The crew's work moves none.
- Everyone who has set out is counted once, as still climbing, as reaching the top or as turning back. Just those who stand at the viewpoint are counted as reaching it.
- The crew never works more hours than its month has. A job takes the time that's quoted for it and changes only its own square, and one that's refused changes nothing.
- Trampling a square kills some of its plants, if it has any, and ground with fewer plants never sheds less of the rain that falls on it.

## What's only tested
- Each walker takes the cheapest route by their own costs, which is compared with a slow, plain search, and turns back just when their patience runs out.
- Shortcuts become gullies, gullies drive walkers onto fresh ground, and steps, drains and brush do their jobs.
- A month comes out the same whether it's watched or skipped, and the goals can be met.
- The screen, the keys and undo, and so that the numbers shown are the ones that were counted.

That soil moves only between neighboring squares, and leaves only by the bottom edge, is checked at run time.
