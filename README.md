# Switchbacks and Shortcuts

A terminal game about keeping a mountain path that walkers and rainwater both want to straighten.

Your volunteer crew has a few workdays each month, from April to October. When you open the trail, runners, hikers, families and elders each take the way that suits them, and then a storm finds whatever they've trampled. After each season, your map of wear and your tally are set beside those of the same slope with no crew.

    stet build
    tmp/main            # a new slope
    tmp/main 42         # slope 42, which always has the same walkers and weather
    tmp/main --wild     # a slope whose old trail has grown over, with or without a seed

It needs a terminal of at least 80 by 24, and looks best in true color. The game isn't saved, but the map and the tally stay on the terminal when you quit.

| Key | What it does |
|-|-|
| Arrows, `hjkl` | Move. `7`, `9`, `1` and `3` go diagonally, as on a number pad |
| `t` `s` `d` `b` | Lay or mend trail, steps, a drain or brush |
| `x` | Clear what's built. On a pegged square it only pulls the peg, for free |
| `r` | Rake soil into the gully at the cursor, from a higher square beside it. It takes 1 hour |
| Space | Start or stop repeating the last job as you move |
| `p` | Start a line at the cursor. Move to its other end, and press `p` again to peg it, or Esc to cancel |
| `+`, `-` | While drawing, change the line's limit by 5, from 10% to 40%. It starts at 25% |
| `g` | Lay trail on the pegs in order, up to the first that there's no time for |
| `u` | Take back one of this month's jobs, a whole `g`, a pegged line or a pulled peg |
| Tab, `v` | See likely routes, where rain runs, footfalls or moved soil |
| Enter | Open the trail for the month. With no work done it asks first: `y` opens it, and `n` goes back |
| `f` | Skip to the end of the month |
| `?`, `q` | Help, quit |

To begin, press Tab twice, and put drains where the streams run along the trail. The views change as you build.

To cut a new trail, press `p` and move. The line (`◆◆`) is the shortest way that keeps clear of pines and boulders with no stride steeper than the limit, so it zigzags where it has to. Below the map are its squares, its steepest grade and the hours that it would take. Pegging it puts a peg (`┬`) on each square that has no trail, steps or drain. Pegs take no hours, and stay until you pave or pull them, so you can build a long line with `g` over several months.

To fill a gully, press `r` on it. The soil comes from whichever higher neighbor has the most to spare, so a heap of silt goes first. A square can spare its soil down to 5 cm below where it began, unless it has a pine, a boulder or something built. Soil only moves downhill, so a heap below the gully is no use.

## What's proved
Each item ends with where its proof stops.

- **No soil appears or vanishes.** What's on the map, plus what's counted as lost, is what there was at the start. Splitting that loss into months and seasons is only tested.
- **Each unit of soil only moves downhill.** The ground only changes by moves that put soil lower down on a neighboring square, or off the bottom edge, and no altitude ever has more soil above it than it had. Water only runs to a lower neighbor or off that edge. Raking keeps to the same rule, and the crew's other jobs and the walkers move no soil. That a storm moves any, and how much, is only tested.
- **Walkers please themselves.** On setting out, and again on turning around, a walker chooses an unbroken route that no other route beats by their own costs, and then keeps to it, without vanishing partway. A stride costs the sum of its distance, steepness and roughness, each by the walker's own weight. Between squares that are otherwise alike, going down never costs more than going up, and it costs less if they differ by a meter. How high and how rough each square seems to a walker is only tested, but for the rule on gullies below.
- **Every walker is counted once.** Each month's tally has as many walkers as were forecast, as reaching the top or as turning back. Just those who stand at the viewpoint are counted as reaching it. Nobody is on the slope while the crew works or the rain falls. That the rest turn back just when their patience runs out is only tested.
- **The view of likely routes says "giving up"** just when a climb takes more than that kind of walker's usual patience. Adding up the climb is only tested.
- **The crew never works more hours than its month has,** which is two to four workdays. A job takes the time that's quoted for it and, raking aside, changes only its own square, and one that's refused changes nothing. But for raking, the quotes themselves, and which jobs make no sense, are only tested.
- **A raked gully gains just what its neighbor loses,** and no other square, plant, structure or peg changes. Raking never makes a new gully, or fills one above where it began. Of the neighbors that are at least 2 cm higher, the one with the most to spare gives, or the first in reading order if they tie. It gives the least of what it can spare, what the gully has lost, and half the difference in their heights. That takes 1 hour, and is refused just when there's a pine or a boulder, no gully, no soil to be had or no hour left. The key, what the screen says, repeating and `u` are only tested.
- **A line keeps to its limit and clear of obstacles, and no such line is shorter.** Among equally short ones it has the least sum of squared grades, and the search finds none only if none exists. That the screen shows that line, with its steepest grade and its hours, is only tested.
- **Pegs are only a plan.** Pegging and pulling change nothing but the pegs. Each step of a month goes the same way with or without them, and leaves them as they were. A square has at most one, and only if it's unpaved and has no obstacle. That a line's new pegs are in its order, and that `u` restores them, is only tested.
- **`g` leaves just the slope and hours that `t` would** on the first pegs, and the other pegs stay in order. It stops only when there's no peg left or no time for the next, and if it's refused it changes nothing. That the keys call for those jobs is only tested.
- **Boots kill plants, bare ground sheds water and gullies are rough.**
  - Each square that a walker steps on loses plants, if it has any.
  - Ground with fewer plants never sheds less of the rain that falls on it, and bare ground sheds more than twice as much as a meadow. Where neither has a drain, it also sheds more in all when the same water runs onto both. Adding that up down the slope is only tested.
  - A gully is rougher than the same square without one, unless a tread covers it. That this is enough to drive walkers onto fresh ground is only tested.
- **With 256 colors, no mark has its background's color,** whichever two colors it was meant to have. Only a mark that would be hidden changes color for that. On the season's report, a worn square differs in color from an unworn one that shares its character. That the views, the legends, the help, the report and the farewell are drawn in those colors is only tested.

The claims share some definitions with the code, and those are only tested: which squares touch and how far apart they are, which are on the bottom edge, what a diagonal stride has to push past, what counts as bare, a meadow, a gully or paved, and which of the 256 colors stands for a true one.

The proofs are about calls that return. That the search finds a route, that the search for a line ends, that a month ends and that nothing panics are only tested, and indexes and overflow are checked at run time wherever the compiler can't rule them out.

## What's only tested
- Shortcuts become gullies, and steps, drains and brush do their jobs. Plants grow back, structures decay and drains silt up.
- The same seed and the same jobs give the same game, however much is watched, skipped or undone, and however often you're asked and go back. Generated keys are compared with a replay that has no interface.
- Short of Ctrl-C, no key ends a game that has begun, or gives up a whole month's workdays, until you've been asked and have agreed. After generated keys and resizes, every key that the screen listens for is tried.
- Generated lines, jobs, `g`s and `u`s are compared with a crew that keeps its pegs on paper and builds square by square.
- Raking every square of six worn slopes, until it's refused, is compared with raking a unit at a time.
- No pine or boulder hinders the old trail, and a wild slope differs only in that trail, on generated slopes.
- Crowds grow with the seasons, and the goals are judged rightly. That they can be met is tested on two slopes.
- The screen and the keys. Over two seasons on one slope, the tallies in the sidebar, the news, the season's report and the farewell are compared with ones that are counted afresh. The maps are checked by their marks, and the report's by their colors too. With 256 colors, whole screens on four slopes are searched for hidden marks. Other colors are hardly tested.
