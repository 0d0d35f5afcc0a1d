# Switchbacks and Shortcuts

This is a terminal game about keeping a mountain path that walkers and rainwater both want to straighten. You lead a volunteer crew, and your aim is to get people to the top while you keep the soil on the mountain.

Each month from April to October, your crew has two to four workdays of 8 hours. Then you open the trail. Runners, hikers, families and elders each take the way that suits them, and a storm washes out whatever they've trampled. The same walkers and weather also come to a copy of your slope that has no crew, so you can always see what difference you've made.

## Starting a game

    stet build
    tmp/main            # a new slope
    tmp/main 42         # slope 42, which always has the same walkers and weather
    tmp/main --wild     # a slope whose old trail has grown over, with or without a seed

The game needs a terminal of at least 80 by 24, and looks best in true color. With only 16 colors, pale ones may still be faint on a light background, and `NO_COLOR=1` helps.

The game isn't saved, but the map and the tally stay on the terminal when you quit. That tally counts only the months that are over, with your crew and without.

## Your first month
Run `tmp/main 1`. The cursor (`[]`) starts on the trailhead, at the bottom of the map, and the old trail (`░░`) zigzags up to the viewpoint (`★`). The sidebar says that you have 32 hours, and what each job would take at the cursor.

1. Press Tab twice to see where the rain runs. Streams run down the trail just to your left.
2. Press Left three times, and then `d` to build a drain. The view changes as you build.
3. Press `7` to move up and to the left, and `d` for a second drain.
4. Press `9` to move up and to the right, and `d` for a third. You have 23 hours left.
5. Press Enter to open the trail. Watch the walkers and the storm, or press `f` to skip ahead.

It's now May, and the line below the map says:

    Last month: 11 reached the top, 1 turned back, 12 units of soil lost.

The sidebar shows that the slope with no crew lost 17 units. Hours that you don't use are lost, so spend more of them next month.

## The season's goals
After October, a report sets your map of wear beside that of the slope with no crew, and judges the season by three goals:

1. At least nine walkers in ten reach the top.
2. You lose at most a quarter as much soil as the slope with no crew. A loss of up to 50 units is always allowed.
3. You have at most half as many gullies as the slope with no crew.

The game then goes on, for as many seasons as you like.

## Keys
| Key | What it does |
|-|-|
| Arrows, `hjkl` | Move. `7`, `9`, `1` and `3` go diagonally, as on a number pad |
| `t` `s` `d` `b` | Lay or mend trail, steps, a drain or brush |
| `x` | Clear what's built. On a pegged square it only pulls the peg, for free |
| `r` | Rake soil into the gully at the cursor, from a higher square beside it. It takes 1 hour |
| Space | Start or stop repeating the last job as you move |
| `p` | Start a line at the cursor. Move to its other end, and press `p` again to peg it, or Esc to cancel |
| `+`, `-` | While drawing, change the line's limit by 5, from 10% to 40%. It starts at 25% |
| `g` | Lay trail on the pegs in order, up to the first that there's no time for |
| `u` | Take back one of this month's jobs, a whole `g`, a pegged line or a pulled peg |
| Tab, `v` | See likely routes, where rain runs, footfalls or moved soil |
| Enter | Open the trail for the month. With no work done it asks first: `y` opens it, and `n` goes back |
| `f` | Skip to the end of the month |
| Esc | Close the season's report, which Enter leaves open |
| `?` | Help |
| `q` | Quit. Once a game has begun it asks first: `y` quits, and `n` or Esc stays |

**To mend a whole trail,** press `t` and Space, and move along it. A repeated job builds on empty squares and mends its own kind, and steps or a drain may replace plain trail. Any other structure is left alone, at no cost, and repeating goes on. A job's own key still replaces anything, even while you repeat, and a repeated `x` still clears anything.

**To cut a new trail,** press `p` and move. The line (`◆◆`) is the shortest way that keeps clear of pines and boulders with no stride steeper than the limit, so it zigzags where it has to. Below the map are its squares, its steepest grade and the hours that it would take. Pegging it puts a peg (`┬`) on each square that has no trail, steps or drain. Pegs take no hours, and stay until you pave or pull them, so you can build a long line with `g` over several months.

**To fill a gully,** press `r` on it. The soil comes from a neighbor that's at least 2 cm higher, so a heap below the gully is no use. A square can spare its soil down to 5 cm below where it began, unless it has a pine, a boulder or something built. The neighbor with the most to spare gives, or the first in reading order if they tie. The amount is the least of what it can spare, what the gully has lost, and half the difference in their heights.

## What's proved
The compiler proves these rules for every slope and every state of the game. The proofs are about the rules behind the screen, and the next section says where they stop.

**Soil and water**
- No soil appears or vanishes. What's on the map, plus what's counted as lost, is what there was at the start.
- Soil and water only move downhill, to a neighboring square or off the bottom edge. The walkers move no soil, and nor does any job but raking.
- Ground with fewer plants never sheds less of its rain, and bare ground sheds more than twice as much as a meadow. It still sheds more when the same water runs onto both, if neither has a drain.

**Walkers**
- On setting out, and again on turning around, a walker chooses the route that's cheapest just then by their own costs, and keeps to it until they arrive or turn back.
- Between squares that are otherwise alike, going down never costs more than going up, and it costs less on a drop of a meter or more.
- A gully is rougher than the same square without one, unless it's under trail, steps or a drain.
- Each square that a walker steps on loses plants, if it has any.
- Each month, those who reach the top and those who turn back add up to the number that was forecast. Just those who stand at the viewpoint count as reaching the top.
- Nobody is on the slope while the crew works or the rain falls.
- A climb is rated "giving up" just when its effort is more than that kind of walker's usual patience.

**The crew**
- The crew never works more hours than its month has, which is two to four workdays.
- A job takes the hours that are quoted for it, and one that's refused changes neither the slope, the pegs nor the hours. No job but raking changes another square.
- Moving while you repeat a building job never destroys steps, a drain or brush, or replaces trail with anything but steps or a drain.

**Raking**
- Raking takes the amount that's given above, from the neighbor that's given above. The gully gains just what that neighbor loses, and no other square, plant, structure or peg changes.
- It never makes a new gully, or fills one above where it began.
- It takes 1 hour. It's refused just when the square has a pine or a boulder or isn't a gully, or when there's no soil to be had or no hour left.

**Lines and pegs**
- A line keeps to its limit and clear of pines and boulders, and no such line is shorter. Of equally short ones it's the gentlest, by the sum of its squared grades. If none is found, none exists.
- Pegging and pulling change nothing but the pegs. A month goes the same way with or without them, and leaves them as they were.
- A square has at most one peg, and none if it has trail, steps, a drain, a pine or a boulder.
- `g` leaves just the slope and hours that `t` would on the first pegs, and the other pegs stay in order. It stops only when there's no peg left or no time for the next, and if it's refused it changes nothing.

**With 256 colors**
- The color that's chosen for a mark is never its background's. Only a mark that would be hidden changes color for that.
- On the season's report, a worn square differs in color from an unworn one that shares its character. Two worn ones may match.

## What's only tested
Everything else is only tested. That includes some definitions that the proofs take from the code:
- which squares touch, how far apart they are, and which are on the bottom edge
- a square's height, a gully's depth, and what counts as bare, a meadow, a gully or paved
- how high and how rough a square seems to a walker, and what a diagonal stride has to push past
- the hours in a workday, and how many are left
- which of the 256 colors stands for a true one

These are the main things that rest on tests:
- **Storms.** Tests check how streams add up and how much soil they move, that shortcuts become gullies, and that gullies drive walkers onto fresh ground.
- **Walkers.** Tests check that they turn back when their patience runs out, that crowds grow, and that the view of likely routes picks each climb and adds up its effort.
- **Jobs.** Apart from raking and new trail, each job's hours and refusals are tested. So are what steps, drains and brush do, how they decay, and how plants grow back.
- **Lines.** Tests check the grade and the hours that are given for a line, and the order of its new pegs.
- **Tallies and goals.** Tests check how the lost soil is split into months, a season's totals, and how the goals are judged. The two tallies that stay on the terminal are checked to cover the same whole months. A crew meets all three goals on two slopes.
- **New slopes.** On generated slopes, no pine or boulder hinders the old trail, and a wild slope differs only in that trail.
- **The keys.** Tests check that each key asks for the right job, that Space repeats it where it may, and that `u` takes it back. Generated keys are compared with a replay that has no interface, so the same seed and jobs give the same game.
- **The questions.** Short of Ctrl-C, no key ends a game that has begun, or gives up a whole month's workdays, until you've been asked and have pressed `y`. Every key is tried on generated screens.
- **The screen.** Its words, figures and marks are read back. Whole screens on four slopes are searched for hidden marks with 256 colors, and for white, light gray or black with 16. Few other colors are tested.
- **Crashes and hangs.** It isn't proved that nothing panics, or that every month and every search comes to an end. Indexes and overflow are checked as the game runs, wherever the compiler can't rule out a mistake.
