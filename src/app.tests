// Lines, pegs, raking and repeating, by the keys. Slope 1 climbs from (13, 19) to (13, 0).
import ./controls
import ./helpers { figures }
import ./player { Player, after_idle_season, escape, skip_month }
import ./screens { mark_at, marked_with, shows }
import ./slope { Work }

fn squares(places: [(Int, Int)]) -> List<Spot> { places.map(((x, y)) => grid.at(x, y)) }

test "the screen gives the line at each limit, and Esc drops it but keeps the limit" {
  var player = Player(is_wild: true)
  player.press("p")
  expect player.go_to(13, 0)
    .contains("Limit 25%: 25 squares, 25% at the steepest, 25 hours to lay.")
  expect player.press("-").contains("Limit 20%: 43 squares, 20% at the steepest, 43 hours to lay.")
  expect player.press("-").contains("No line at 15%")
  expect player.press("p").contains("No line at 15%, so there's nothing to peg.")

  screen = player.press("+++")
  expect screen.contains("Limit 30%: 23 squares, 30% at the steepest, 23 hours to lay.")
  expect screen.contains("+/- limit  p peg the line  Esc cancel") and not screen.contains("…")
  expect player.press("tg\r") == screen

  after = player.press(escape)
  expect after.contains("32 h left") and not after.contains("◆") and not after.contains("Limit")
  expect player.app.game == Game(1, is_wild: true)
  expect player.press("p").contains("Limit 30%: 1 square")
}

test "the limit goes from 10 to 40, only while drawing, and outlasts an undo and a month" {
  var player = Player()
  expect player.press("++p").contains("Limit 25%")
  expect player.press("+".repeat(9)).contains("Limit 40%")
  expect player.press("-".repeat(9)).contains("Limit 10%")
  expect player.press("+pu\ryfp").contains("Limit 15%")
}

test "a line may be one square, can't end on an obstacle, and goes around a pair of them" {
  var player = Player()
  player.go_to(14, 17)
  expect player.press("p").contains("1 square, 0% at the steepest, 1 hour to lay")
  blocked = player.go_to(14, 18)
  expect blocked.contains("No line at 25%") and marked_with(blocked, "◆") == squares([(14, 17)])
  expect player.go_to(13, 18).contains("4 squares, 25% at the steepest, 4 hours to lay")
  expect player.app.line() == squares([(14, 17), (15, 18), (14, 19), (13, 18)])
}

test "p stops any repeating, unless it's refused on an obstacle" {
  var player = Player()
  player.go_to(14, 18)
  expect player.press(" p").contains("A line can't start on a pine or a boulder.")
  expect player.app.line_start is none and player.app.is_repeating

  player.press("j")
  before = player.app.game
  expect not player.press("pll{escape}").contains("<>")
  player.press("k")
  expect player.app.game == before
}

test "while drawing, the keys for work do nothing, and the help and q leave the line as it was" {
  var player = Player()
  screen = player.press("dlpppl")
  expect screen.contains("2 squares") and player.app.game.pegs == squares([(14, 19)])
  before = player.app
  player.press(each("t", "s", "d", "b", "x", "r", " ", "u", "g", "\r", "?{escape}", "q{escape}"))
  expect player.press("") == screen and player.app == before
}

test "every view shows the line, and still shows the trailhead" {
  var player = Player(is_wild: true)
  player.press("p")
  player.go_to(13, 0)
  line = player.app.line() else panic("there's no line")
  for _ in Lens.all {
    screen = player.press("\t")
    expect marked_with(screen, "◆") == line[..24].sorted() and mark_at(screen, line[0]) == "P◆"
  }
}

test "a pegged line begins the game, but isn't work, and changes no tally" {
  var player = Player(is_wild: true)
  player.peg_to_the_top()
  pegs = player.app.game.pegs
  expect pegs.size == 25 and pegs[..4] == squares([(13, 19), (14, 19), (15, 18), (14, 17)])
  expect player.press("").contains("32 h left")
  expect player.press("q").contains("Leave the slope?")
  expect player.press("n\r").contains("Open the trail with no work done?")

  player.press("yp")
  expect player.app.line_start is none
  player.press("f")
  expect figures(player.app.game) == (7, 5, 38, 2) and player.app.game.pegs == pegs
}

test "one u takes back a pegged line, even one that needed no pegs" {
  var player = Player()
  player.press("d")
  before = player.app.game
  if each(true, false) { player.peg_to_the_top() } else { player.press("pp") }
  player.press("u")
  expect player.app.game == before
}

test "pegs are marked on the land alone, beside a landmark, and named at the cursor" {
  var player = Player(is_wild: true)
  player.peg_to_the_top()
  expect player.press("").contains("[] viewpoint · meadow, 100% plants · pegged · soil")

  screen = player.go_to(0, 0)
  expect marked_with(screen, "┬") == player.app.game.pegs.sorted() and not screen.contains("pegged")
  expect mark_at(screen, grid.at(13, 19)) == "P┬" and mark_at(screen, grid.at(13, 0)) == "★┬"
  for _ in 1..Lens.all.size { expect marked_with(player.press("\t"), "┬").is_empty() }
}

test "brush shows beside a peg, and so does its flag when it needs mending" {
  set_time_limit(120s)
  var player = Player(), spot = grid.at(0, 0)
  player.go_to(0, 0)
  expect mark_at(player.press("ppbl"), spot) == "┬#"
  while player.app.game.slope.plots[spot].work is some(work) and work.condition >= 35 {
    player.app.game.finish_month()
  }

  expect mark_at(player.press(""), spot) == "┬!"
}

test "x pulls pegs for free, even as it repeats, and u puts each back in its place" {
  var player = Player(is_wild: true)
  player.peg_to_the_top()
  pegged = player.app.game
  expect player.go_to(14, 19).contains("x ┬  pull 0 h")
  expect player.press("x 9").contains("32 h left")
  expect player.app.game.pegs == pegged.pegs[..1] + pegged.pegs[3..]

  player.press("u")
  expect player.app.game.pegs == pegged.pegs[..1] + pegged.pegs[2..]
  player.press("utu")
  expect player.app.game == pegged
}

test "g builds as far as the month's hours go, and says what's left" {
  var player = Player(is_wild: true)
  player.peg_to_the_top()
  var screen = player.press(skip_month)
  expect screen.contains("g ┬  build 25 pegs") and screen.contains("g build  p peg")
  expect not screen.contains("…")

  cursor = player.app.cursor
  screen = player.press("g")
  expect screen.contains("Laid 24 squares of trail, with 1 peg left.")
    and screen.contains(" 0 h left")
  expect player.app.game.pegs == squares([(13, 0)]) and player.app.cursor == cursor
}

test "one u takes back a whole g, and a trail that's built gets walkers to the top" {
  set_time_limit(120s)
  var player = Player(is_wild: true)
  player.peg_to_the_top()
  pegged = player.app.game
  screen = player.press("g")
  expect screen.contains("Laid 25 squares of trail, with 0 pegs left.")
    and screen.contains(" 7 h left")
  expect player.press("u").contains("32 h left") and player.app.game == pegged
  expect player.press("ug").contains("There are no pegs")
  expect player.app.game == Game(1, is_wild: true)

  player.peg_to_the_top()
  player.press("g\rf")
  expect figures(player.app.game) == (12, 0, 48, 0)
    and figures(player.app.untended) == (7, 5, 38, 2)
  player.press(skip_month.repeat(6))
  expect figures(player.app.game) == (182, 16, 431, 20)
  expect figures(player.app.untended) == (113, 85, 593, 28)
}

test "g skips what's been paved or pulled, and builds over brush" {
  var player = Player()
  player.press("p")
  expect player.go_to(13, 0).contains("25 squares, 25% at the steepest, 15 hours")
  expect player.press("p").contains("15 pegs")
  for (x, y, key) in [(14, 19, "d"), (15, 18, "x"), (14, 17, "b")] {
    player.go_to(x, y)
    player.press(key)
  }

  expect player.app.game.crew.hours_left() == 27 and player.app.game.pegs.size == 13
  expect player.press("g").contains("Laid 13 squares") and player.app.game.crew.hours_left() == 14
  plots = player.app.game.slope.plots
  expect plots[grid.at(14, 19)].has(:drain) and plots[grid.at(15, 18)].work is none
  expect plots[grid.at(14, 17)].has(:trail)
}

test "g stops at a gully that it hasn't time for, though a later peg would fit" {
  set_time_limit(120s)
  var player = after_idle_season()
  player.go_to(15, 8)
  player.press("p")
  expect player.go_to(13, 11).contains("5 squares, 23% at the steepest, 9 hours")
  player.press("p")
  expect player.app.game.pegs == squares([(15, 8), (14, 9), (13, 10), (14, 10), (13, 11)])

  player.go_to(1, 5)
  expect player.press("slslslslt").contains(" 7 h left")
  expect player.press("g").contains("Laid 3 squares of trail, with 2 pegs left.")
  built = player.app.game
  expect built.crew.hours_left() == 2 and built.pegs == squares([(14, 10), (13, 11)])

  screen = player.press("g")
  expect screen.contains("The next peg takes 3 h") and not screen.contains("…")
  expect player.app.game == built
}

test "Space repeats the job before g, and never g" {
  var player = Player(is_wild: true)
  player.press("ppgu ")
  player.press(each("l", "gul"))
  expect player.app.game.pegs == squares([(13, 19)]) and player.app.game.crew.hours_worked == 1
}

test "once the trail is open, g does nothing" {
  var player = Player(is_wild: true)
  player.press("pp\ry")
  opened = player.app.game
  player.press("g")
  expect player.app.game == opened
}

// May on a wild slope, after an April with no work, with the cursor on one of its two gullies.
fn wild_may() -> Player {
  var player = Player(is_wild: true)
  player.press(skip_month)
  player.go_to(15, 16)
  player
}

// The soil that the cursor would describe at a square.
fn soil_at(take player: Player, x: Int, y: Int) -> Text {
  player.app.cursor = grid.at(x, y)
  player.press("").lines()[21].cut_text("soil ").1 else panic("no soil is described")
}

test "r rakes a heap into a gully, and u takes it back" {
  var player = wild_may()
  before = player.app.game
  expect soil_at(player, 15, 16) == "38 cm (-11)" and soil_at(player, 16, 15) == "61 cm (+14)"

  var screen = player.press("r")
  expect screen.contains("Raked in 11 units of soil.") and screen.contains("23 h left")
  expect screen.contains(" 7% plants · soil 49 cm (+0)") and shows(screen, "Gullies 1 2")
  expect player.press("r").contains("That isn't a gully.")
  expect player.go_to(16, 15).contains("42% plants · soil 50 cm (+3)")

  screen = player.press("u")
  expect player.app.game == before and screen.contains("24 h left") and shows(screen, "Gullies 2 2")
  expect player.press("\r").contains("Open the trail with no work done?")
}

test "raking is work, and changes how the month goes" {
  var player = wild_may()
  player.press("r")
  player.go_to(14, 19)
  screen = player.press("r")
  expect screen.contains("Raked in 8 units") and soil_at(player, 15, 18) == "56 cm (-1)"
  expect screen.contains("22 h left") and shows(screen, "Gullies 0 2")

  player.press("\rf")
  expect figures(player.app.game) == (21, 12, 114, 9)
  expect figures(player.app.untended) == (20, 13, 114, 8)
}

test "a heap under brush isn't raked" {
  var player = wild_may()
  screen = player.press("9b1r")
  expect screen.contains("Raked in 5 units") and soil_at(player, 14, 15) == "45 cm (-5)"
  expect screen.contains("[] bare, 7% plants · soil 43 cm (-6)") and screen.contains("21 h left")
}

test "pegs make no difference to raking, and stay" {
  var pegged = wild_may(), plain = copy pegged
  plain.press("r")
  expect pegged.press("9pp1ppr").contains("Raked in 11 units")
  expect pegged.app.game.slope == plain.app.game.slope and pegged.app.game.crew.hours_left() == 23
  expect pegged.app.game.pegs == squares([(16, 15), (15, 16)])
}

test "r is refused with no hour left" {
  var player = wild_may()
  player.go_to(1, 5)
  expect player.press("slslsls").contains(" 0 h left")
  player.go_to(15, 16)
  screen = player.press("r")
  expect screen.contains("That takes 1 h") and screen.contains("soil 38 cm (-11)")
}

test "a gully under a trail is raked from each neighbor in turn, and is then quicker to mend" {
  set_time_limit(120s)
  var player = after_idle_season(), screen = player.go_to(11, 6)
  expect screen.contains("trail, 8% sound · soil 21 cm (-26)") and screen.contains("trail 2 h")
  for source in squares([(10, 5), (11, 5), (12, 5)]) {
    soil = player.app.game.slope.ground.soil(source)
    screen = player.press("r")
    expect screen.contains("Raked in 5 units")
    expect player.app.game.slope.ground.soil(source) == soil - 5
  }

  expect screen.contains("trail, 8% sound · soil 36 cm (-11)") and screen.contains("trail 1 h")
  expect screen.contains("29 h left") and shows(screen, "Gullies 37 37")
}

test "r is refused with no soil to be had, where there's no gully, and on a pine" {
  set_time_limit(120s)
  var player = after_idle_season()
  before = player.app.game
  for (x, y, reason) in [
    (18, 3, "No higher square beside this gully has soil to spare."),
    (13, 19, "That isn't a gully."),
    (14, 18, "The crew can't shift that."),
  ] {
    player.go_to(x, y)
    screen = player.press("r")
    expect screen.contains(reason) and screen.contains("32 h left") and player.app.game == before
  }
}

test "once the trail is open, r does nothing" {
  var player = wild_may()
  player.press("\ry")
  opened = player.app
  player.press("r")
  expect player.app == opened
}

test "Space repeats raking, and the view of moved soil follows at once" {
  var player = wild_may()
  gullies = squares([(15, 16), (14, 19)])
  expect marked_with(player.press("Vk"), "--") == gullies
  expect player.press("jr ").contains("rake 1 h repeat")
  expect player.go_to(14, 19).contains("Raked in 8 units")

  screen = player.press("l")
  expect marked_with(screen, "--").is_empty() and screen.contains("22 h left")
}

fn work_at(player: Player, x: Int, y: Int) -> Work? {
  player.app.game.slope.plots[grid.at(x, y)].work
}

test "repeated trail leaves steps alone and goes on mending, but t still replaces them" {
  var player = Player()
  screen = player.press("hslt h")
  expect work_at(player, 12, 19) == Work { structure: :steps } and screen.contains("25 h left")
  expect screen.contains("Repeating won't replace steps with trail.")

  expect player.press("h").contains("24 h left")
  expect work_at(player, 11, 19) == Work { structure: :trail }
  expect player.press("lt").contains("23 h left")
  expect work_at(player, 12, 19) == Work { structure: :trail }
  expect player.press("u").contains("24 h left")
  expect work_at(player, 12, 19) == Work { structure: :steps }

  // Passing over the steps left nothing to take back, so this is the mending.
  expect player.press("u").contains("25 h left") and player.app.cursor == grid.at(11, 19)
}

test "brush that was refused is still repeated, but not over trail" {
  var player = Player()
  screen = player.press("t bhhh7")
  for (x, y) in [(12, 19), (11, 19), (10, 19), (9, 18)] {
    expect work_at(player, x, y)?.structure == :trail
  }

  expect screen.contains("31 h left")
    and screen.contains("Repeating won't replace trail with brush.")
  expect player.press("k").contains("29 h left")
  expect work_at(player, 9, 17) == Work { structure: :brush }
}

test "a repeated drain replaces trail, repeated steps leave a drain, and repeated x clears both" {
  var player = Player()
  expect player.press("d h").contains("26 h left")
  expect work_at(player, 12, 19) == Work { structure: :drain }
  expect player.press("s").contains("20 h left")
  expect work_at(player, 12, 19) == Work { structure: :steps }

  screen = player.press("l")
  expect work_at(player, 13, 19) == Work { structure: :drain } and screen.contains("20 h left")
  expect screen.contains("Repeating won't replace a drain with steps.")
  expect player.press("xh").contains("18 h left")
  expect work_at(player, 13, 19) is none and work_at(player, 12, 19) is none
}

// The jobs that a move may repeat on a square, by the key that built what's there.
const repeatable: List<(Text, Text)> = [
  ("", "tsdbxr"),
  ("t", "tsdxr"),
  ("s", "sxr"),
  ("d", "dxr"),
  ("b", "bxr"),
]

test "a move does just what the job's key would, or else leaves the square alone and says why" {
  set_time_limit(120s)
  (built, allowed) = each(repeatable)
  var start = Player()
  start.go_to(1, 5)
  start.press(built + each("", "pp"))
  if each(true, false) { start.press(skip_month) }  // This wears it, so that it can be mended.
  start.press("h")

  for (key, job) in controls.job_keys {
    var moved = copy start, pressed = copy start
    (moved.app.job, pressed.app.job) = (job, job)
    screen = moved.press(" l")
    pressed.press(if allowed.contains("{key}") { "l{key} " } else { "l " })
    if not allowed.contains("{key}") {
      expect screen.contains("Repeating won't replace")
      moved.app.notice = none
    }

    expect moved.app == pressed.app
  }
}

// A crew that keeps its pegs on paper, so that its game never has any. It builds square by square.
data Model { game: Game, pegs: List<Spot> = [] }

fn Model.is_paved(self, spot: Spot) -> Bool {
  @game.slope.plots[spot].work is some(work) and work.structure is :trail | :steps | :drain
}

fn Model.work(edit self, spot: Spot, job: Job) -> Bool {
  if not (job is :clear and @pegs.has(spot)) {
    @game.work(spot, job) catch _ { return false }
    if not @is_paved(spot) { return true }
  }

  @pegs = @pegs.filter(peg => peg != spot)
  true
}

// The actions keep to a few squares near the trailhead, so that they meet each other's pegs.
type Near = Int where 0 <= it < 12
type JobKey = Int where 0 <= it < 6
type Action = peg(Near, Near) | work(Near, JobKey) | peg_far | build | undo | end_month
type Actions = List<Action> where it.size <= 16

fn go_near(edit player: Player, near: Near) { player.go_to(12 + near % 4, 19 - near / 4) }

// Draws a line from the cursor, and returns false if it can't be pegged.
fn peg_both(edit player: Player, edit model: Model, x: Int, y: Int) -> Bool {
  line = lines.shortest(model.game.slope, 25, player.app.cursor, grid.at(x, y))
  player.press("p")
  player.go_to(x, y)
  player.press(if line is none { escape } else { "p" })
  for spot in line else return false {
    if not model.is_paved(spot) and not model.pegs.has(spot) { model.pegs.push(spot) }
  }

  true
}

test "pegs, g and u agree with a crew that keeps its pegs on paper and presses t" (
  is_wild: Bool,
  actions: Actions,
) {
  set_time_limit(120s)
  var player = Player(1, is_wild), model = Model { game: Game(1, is_wild) }, past = List<Model>()
  for action in actions {
    before = model
    can_be_undone = match action {
      :peg(from, to) => {
        go_near(edit player, from)
        peg_both(edit player, edit model, 12 + to % 4, 19 - to / 4)
      }
      :peg_far => peg_both(edit player, edit model, 13, 0)
      :work(near, number) => {
        (key, job) = controls.job_keys[number]
        go_near(edit player, near)
        player.press("{key}")
        model.work(player.app.cursor, job)
      }
      :build => {
        player.press("g")
        for peg in before.pegs {
          if not model.work(peg, :build(:trail)) { break }
        }

        model != before
      }
      :undo => {
        player.press("u")
        if past.pop() is some(earlier) { model = earlier }
        false
      }
      :end_month => {
        player.press(skip_month + escape)
        model.game.finish_month()
        past.clear()
        false
      }
    }

    if can_be_undone { past.push(before) }
    game = player.app.game
    expect game.pegs == model.pegs and game.slope == model.game.slope
    expect game.crew == model.game.crew and game.crowd == model.game.crowd
  }
}
