# Switchbacks and Shortcuts

A terminal game about keeping a mountain path that walkers and rainwater both want to straighten.

Your volunteer crew has a few workdays each month, from April to October. When you open the trail, runners, hikers, families and elders each take the way that suits them, and then a storm finds whatever they've trampled. After each season, your map of wear and your tally are set beside those of the same slope with no crew.

    stet build
    tmp/main            # a new slope
    tmp/main 42         # slope 42, which always has the same walkers and weather
    tmp/main --wild     # a slope whose old trail has grown over, with or without a seed

It needs a terminal of at least 80 by 24, and looks best in true color. With only 16 colors, pale ones may still be faint on a light background, and `NO_COLOR=1` helps. The game isn't saved, but the map and the tally stay on the terminal when you quit. That tally counts only the months that are over, with your crew and without.

| Key | What it does |
|-|-|
| Arrows, `hjkl` | Move. `7`, `9`, `1` and `3` go diagonally, as on a number pad |
| `t` `s` `d` `b` | Lay or mend trail, steps, a drain or brush |
| `x` | Clear what's built. On a pegged square it only pulls the peg, for free |
| `r` | Rake soil into the gully at the cursor, from a higher square beside it. It takes 1 hour |
| Space | Start or stop repeating the last job as you move |
| `p` | Start a line at the cursor. Move to its other end, and press `p` again to peg it, or Esc to cancel |
| `+`, `-` | While drawing, change the line's limit by 5, from 10% to 40%. It starts at 25% |
| `g` | Lay trail on the pegs in order, up to the first that there's no time for |
| `u` | Take back one of this month's jobs, a whole `g`, a pegged line or a pulled peg |
| Tab, `v` | See likely routes, where rain runs, footfalls or moved soil |
| Enter | Open the trail for the month. With no work done it asks first: `y` opens it, and `n` goes back |
| `f` | Skip to the end of the month |
| Esc | Close the season's report, which Enter leaves open |
| `?` | Help |
| `q` | Quit. Once a game has begun it asks first: `y` quits, and `n` or Esc stays |

To begin, press Tab twice, and put drains where the streams run along the trail. The views change as you build.

To mend a whole trail, press `t` and Space, and move along it. A repeated job builds on empty squares and mends its own kind, and steps or a drain may replace plain trail. Any other structure is left alone, at no cost, and repeating goes on. A job's own key still replaces anything, even while you repeat, and a repeated `x` still clears anything.

To cut a new trail, press `p` and move. The line (`◆◆`) is the shortest way that keeps clear of pines and boulders with no stride steeper than the limit, so it zigzags where it has to. Below the map are its squares, its steepest grade and the hours that it would take. Pegging it puts a peg (`┬`) on each square that has no trail, steps or drain. Pegs take no hours, and stay until you pave or pull them, so you can build a long line with `g` over several months.

To fill a gully, press `r` on it. The soil comes from whichever higher neighbor has the most to spare, so a heap of silt goes first. A square can spare its soil down to 5 cm below where it began, unless it has a pine, a boulder or something built. Soil only moves downhill, so a heap below the gully is no use.

## What's proved
The proofs cover the game's rules. For all of them, it's only tested that the keys ask for the right job, that Space repeats it and `u` takes it back, and that the screen shows the right words, figures and colors.

- **No soil appears or vanishes.** What's on the map, plus what's counted as lost, is what there was at the start. Splitting that loss into months and seasons is only tested.
- **Soil only moves downhill,** to a neighboring square or off the bottom edge, and so does water. Raking keeps to that rule, and the crew's other jobs and the walkers move no soil. That a storm moves any, and how much, is only tested.
- **Walkers please themselves.** On setting out, and again on turning around, a walker chooses the route that's cheapest just then by their own costs for distance, steepness and roughness. They keep to it until they arrive or turn back. Between squares that are otherwise alike, going down never costs more than going up, and it costs less on a drop of a meter or more. How high and how rough each square seems to a walker is only tested, except for the rule on gullies below.
- **Every walker is counted once.** Each month, those who reach the top and those who turn back add up to the number that was forecast. Just those who stand at the viewpoint count as reaching the top. Nobody is on the slope while the crew works or the rain falls. That walkers turn back just when their patience runs out is only tested, and so are a season's totals.
- **A climb is rated "giving up"** just when it takes more than that kind of walker's usual patience. Picking the climb for the view of likely routes, and adding up its effort, are only tested.
- **The crew never works more hours than its month has,** which is two to four workdays. A job takes the hours that are quoted for it, and one that's refused changes nothing, though it becomes the job that Space repeats. No job but raking changes another square. The hours for raking and for new trail are proved. The other jobs' hours, and when those jobs are refused, are only tested.
- **Moving while you repeat a building job never destroys steps, a drain or brush,** or replaces trail with anything but steps or a drain. That it still builds and mends elsewhere, and that a square that's left alone costs nothing, is only tested.
- **A raked gully gains just what its neighbor loses,** and no other square, plant, structure or peg changes.
  - Raking never makes a new gully, or fills one above where it began.
  - The soil comes from a neighbor that's at least 2 cm higher: the one with the most to spare, or the first in reading order if they tie.
  - The amount is the least of what that neighbor can spare, what the gully has lost, and half the difference in their heights.
  - It takes 1 hour. It's refused just when the square has a pine or a boulder or isn't a gully, or when there's no soil to be had or no hour left.
- **A line keeps to its limit and clear of pines and boulders, and no such line is shorter.** Of equally short ones it's the gentlest, by the sum of its squared grades. If none is found, none exists. The steepest grade and the hours that are given for a line are only tested.
- **Pegs are only a plan.** Pegging and pulling change nothing but the pegs. A month goes the same way with or without them, and leaves them as they were. A square has at most one peg, and none if it has trail, steps, a drain, a pine or a boulder. That a line's new pegs are in its order is only tested.
- **`g` leaves just the slope and hours that `t` would** on the first pegs, and the other pegs stay in order. It stops only when there's no peg left or no time for the next, and if it's refused it changes nothing.
- **Boots kill plants, bare ground sheds water and gullies are rough.**
  - Each square that a walker steps on loses plants, if it has any.
  - Ground with fewer plants never sheds less of the rain that falls on it, and bare ground sheds more than twice as much as a meadow. It still sheds more when the same water runs onto both, if neither has a drain. That a storm's streams are added up from those amounts is only tested.
  - A gully is rougher than the same square without one, unless it's under trail, steps or a drain. That this is enough to drive walkers onto fresh ground is only tested.
- **With 256 colors, the color chosen for a mark is never its background's.** Only a mark that would be hidden changes color for that. On the season's report, where two squares share a character, a worn one differs in color from an unworn one, but two worn ones may match.

The proofs take some definitions from the code, and those are only tested:
- which squares touch, how far apart they are, and which are on the bottom edge
- a square's height, a gully's depth, and what a walker's diagonal stride has to push past
- what counts as bare, a meadow, a gully or paved
- the hours in a workday, and how many are left
- which of the 256 colors stands for a true one

It's only tested that nothing panics, and that every month, and every search for a route or a line, comes to an end. Indexes and overflow are checked as the game runs, wherever the compiler can't rule out a mistake.

## What's only tested
- Shortcuts become gullies, and steps, drains and brush do their jobs. Plants grow back, structures decay and drains silt up.
- The same seed and the same jobs give the same game, however much is watched, skipped or undone, and however often you're asked and go back. Generated keys are compared with a replay that has no interface.
- Short of Ctrl-C, no key ends a game that has begun, or gives up a whole month's workdays, until you've been asked and have pressed `y`. After generated keys and resizes, every key that the screen listens for is tried.
- Generated lines, jobs, `g`s and `u`s are compared with a crew that keeps its pegs on paper and builds square by square.
- Raking every square of six worn slopes, until it's refused, is compared with raking a unit at a time.
- No pine or boulder hinders the old trail, and a wild slope differs only in that trail, on generated slopes.
- Crowds grow with the seasons, and the goals are judged rightly. That they can be met is tested on two slopes.
- The two tallies that stay on the terminal cover the same whole months. They're read after every stride and downpour of two months on generated slopes, and after `y`, Ctrl-C and SIGTERM on one.
- With 16 colors, nothing is white, light gray or black. Whole screens on four slopes are read back from a terminal, and tiles are tried in generated colors and in every shade of gray.
- The screen and the keys. Over two seasons on one slope, the tallies in the sidebar, the news, the season's report and the farewell are compared with ones that are counted afresh. The maps are checked by their marks, and the report's by their colors too. With 256 colors, whole screens on four slopes are searched for hidden marks. Other colors are hardly tested.
