// Pegging, pulling pegs and building on them, by the keys. Slope 1 climbs from (13, 19) to (13, 0).
import extra/tui { Style }
import ../controls
import ../crew { Job }
import ../game { Game }
import ../grid { Spot }
import ../helpers { figures, squares }
import ../lenses { Lens }
import ../lines
import ../player { Player, after_idle_season, escape, skip_month }
import ../screens { legend, mark_at, marked_with, styles_of }

test "a pegged line begins the game, but isn't work, and changes no tally" {
  var player = Player(is_wild: true)
  player.peg_to_the_top()
  pegs = player.app.game.pegs
  expect pegs.size == 25 and pegs[..4] == squares([(13, 19), (14, 19), (15, 18), (14, 17)])
  expect player.press("").contains("32 h left")
  expect player.press("q").contains("Leave the slope?")
  expect player.press("n\r").contains("Open the trail with no work done?")

  player.press("yp")
  expect player.app.line_start is none
  player.press("f")
  expect figures(player.app.game) == (7, 5, 38, 2) and player.app.game.pegs == pegs
}

test "one u takes back a pegged line, even one that needed no pegs" {
  var player = Player()
  player.press("d")
  before = player.app.game
  if each(true, false) { player.peg_to_the_top() } else { player.press("pp") }
  player.press("u")
  expect player.app.game == before
}

test "pegs are marked on the land alone, beside a landmark, and named at the cursor" {
  var player = Player(is_wild: true)
  player.peg_to_the_top()
  expect player.press("").contains("[] viewpoint · meadow, 100% plants · pegged · soil")

  screen = player.go_to(0, 0)
  expect marked_with(screen, "┬") == player.app.game.pegs.sorted() and not screen.contains("pegged")
  expect mark_at(screen, grid.at(13, 19)) == "P┬" and mark_at(screen, grid.at(13, 0)) == "★┬"
  for _ in 1..Lens.all.size { expect marked_with(player.press("\t"), "┬").is_empty() }
}

test "brush shows beside a peg, and so does its flag when it needs mending" {
  set_time_limit(120s)
  var player = Player(), spot = grid.at(0, 0)
  player.go_to(0, 0)
  expect mark_at(player.press("ppbl"), spot) == "┬#"
  while player.app.game.slope.plots[spot].work is some(work) and work.condition >= 35 {
    player.app.game.finish_month()
  }

  expect mark_at(player.press(""), spot) == "┬!"
}

test "x pulls pegs for free, even as it repeats, and u puts each back in its place" {
  var player = Player(is_wild: true)
  player.peg_to_the_top()
  pegged = player.app.game
  expect player.go_to(14, 19).contains("x ┬  pull 0 h")
  expect player.press("x 9").contains("32 h left")
  expect player.app.game.pegs == pegged.pegs[..1] + pegged.pegs[3..]

  player.press("u")
  expect player.app.game.pegs == pegged.pegs[..1] + pegged.pegs[2..]
  player.press("utu")
  expect player.app.game == pegged
}

test "g builds as far as the month's hours go, and says what's left" {
  var player = Player(is_wild: true)
  player.peg_to_the_top()
  var screen = player.press(skip_month)
  expect screen.contains("g ┬  build 25 pegs") and screen.contains("g build  p peg")
  expect not screen.contains("…")

  cursor = player.app.cursor
  screen = player.press("g")
  expect screen.contains("Laid 24 squares of trail, with 1 peg left.")
    and screen.contains(" 0 h left")
  expect player.app.game.pegs == squares([(13, 0)]) and player.app.cursor == cursor
}

test "one u takes back a whole g, and a trail that's built gets walkers to the top" {
  set_time_limit(120s)
  var player = Player(is_wild: true)
  player.peg_to_the_top()
  pegged = player.app.game
  screen = player.press("g")
  expect screen.contains("Laid 25 squares of trail, with 0 pegs left.")
    and screen.contains(" 7 h left")
  expect player.press("u").contains("32 h left") and player.app.game == pegged
  expect player.press("ug").contains("There are no pegs")
  expect player.app.game == Game(1, is_wild: true)

  player.peg_to_the_top()
  player.press("g\rf")
  expect figures(player.app.game) == (12, 0, 48, 0)
    and figures(player.app.untended) == (7, 5, 38, 2)
  player.press(skip_month.repeat(6))
  expect figures(player.app.game) == (182, 16, 431, 20)
  expect figures(player.app.untended) == (113, 85, 593, 28)
}

test "g answers in bold green, and its trail eases each kind of walker's climb" {
  var player = Player(is_wild: true)
  expect legend(player.press("v"))[..5]
    == ["Likely routes", "runner puffing", "hiker puffing", "family giving up", "elder giving up"]

  player.press("V")
  player.peg_to_the_top()
  player.press("g")
  expect styles_of(player.frame(), "Laid 25 squares of trail, with 0 pegs left.")
    == [Style { color: :green, bold: true }]
  expect legend(player.press("v"))[1..5]
    == ["runner at ease", "hiker at ease", "family at ease", "elder puffing"]
}

test "g skips what's been paved or pulled, and builds over brush" {
  var player = Player()
  player.press("p")
  expect player.go_to(13, 0).contains("25 squares, 25% at the steepest, 15 hours")
  expect player.press("p").contains("15 pegs")
  for (x, y, key) in [(14, 19, "d"), (15, 18, "x"), (14, 17, "b")] {
    player.go_to(x, y)
    player.press(key)
  }

  expect player.app.game.crew.hours_left() == 27 and player.app.game.pegs.size == 13
  expect player.press("g").contains("Laid 13 squares") and player.app.game.crew.hours_left() == 14
  plots = player.app.game.slope.plots
  expect plots[grid.at(14, 19)].has(:drain) and plots[grid.at(15, 18)].work is none
  expect plots[grid.at(14, 17)].has(:trail)
}

test "g stops at a gully that it hasn't time for, though a later peg would fit" {
  set_time_limit(120s)
  var player = after_idle_season()
  player.go_to(15, 8)
  player.press("p")
  expect player.go_to(13, 11).contains("5 squares, 23% at the steepest, 9 hours")
  player.press("p")
  expect player.app.game.pegs == squares([(15, 8), (14, 9), (13, 10), (14, 10), (13, 11)])

  player.go_to(1, 5)
  expect player.press("slslslslt").contains(" 7 h left")
  expect player.press("g").contains("Laid 3 squares of trail, with 2 pegs left.")
  built = player.app.game
  expect built.crew.hours_left() == 2 and built.pegs == squares([(14, 10), (13, 11)])

  screen = player.press("g")
  expect screen.contains("The next peg takes 3 h") and not screen.contains("…")
  expect player.app.game == built
}

test "Space repeats the job before g, and never g" {
  var player = Player(is_wild: true)
  player.press("ppgu ")
  player.press(each("l", "gul"))
  expect player.app.game.pegs == squares([(13, 19)]) and player.app.game.crew.hours_worked == 1
}

test "once the trail is open, g does nothing" {
  var player = Player(is_wild: true)
  player.press("pp\ry")
  opened = player.app.game
  player.press("g")
  expect player.app.game == opened
}

// A crew that keeps its pegs on paper, so that its game never has any. It builds square by square.
data Model { game: Game, pegs: List<Spot> = [] }

fn Model.is_paved(self, spot: Spot) -> Bool {
  @game.slope.plots[spot].work is some(work) and work.structure is :trail | :steps | :drain
}

fn Model.work(edit self, spot: Spot, job: Job) -> Bool {
  if not (job is :clear and @pegs.has(spot)) {
    @game.work(spot, job) catch _ { return false }
    if not @is_paved(spot) { return true }
  }

  @pegs = @pegs.filter(peg => peg != spot)
  true
}

// The actions keep to a few squares near the trailhead, so that they meet each other's pegs.
type Near = Int where 0 <= it < 12
type JobKey = Int where 0 <= it < 6
type Action = peg(Near, Near) | work(Near, JobKey) | peg_far | build | undo | end_month
type Actions = List<Action> where it.size <= 16

fn go_near(edit player: Player, near: Near) { player.go_to(12 + near % 4, 19 - near / 4) }

// Draws a line from the cursor, and returns false if it can't be pegged.
fn peg_both(edit player: Player, edit model: Model, x: Int, y: Int) -> Bool {
  line = lines.shortest(model.game.slope, 25, player.app.cursor, grid.at(x, y))
  player.press("p")
  player.go_to(x, y)
  player.press(if line is none { escape } else { "p" })
  for spot in line else return false {
    if not model.is_paved(spot) and not model.pegs.has(spot) { model.pegs.push(spot) }
  }

  true
}

test "pegs, g and u agree with a crew that keeps its pegs on paper and presses t" (
  is_wild: Bool,
  actions: Actions,
) {
  set_time_limit(120s)
  var player = Player(1, is_wild), model = Model { game: Game(1, is_wild) }, past = List<Model>()
  for action in actions {
    before = model
    can_be_undone = match action {
      :peg(from, to) => {
        go_near(edit player, from)
        peg_both(edit player, edit model, 12 + to % 4, 19 - to / 4)
      }
      :peg_far => peg_both(edit player, edit model, 13, 0)
      :work(near, number) => {
        (key, job) = controls.job_keys[number]
        go_near(edit player, near)
        player.press("{key}")
        model.work(player.app.cursor, job)
      }
      :build => {
        player.press("g")
        for peg in before.pegs {
          if not model.work(peg, :build(:trail)) { break }
        }

        model != before
      }
      :undo => {
        player.press("u")
        if past.pop() is some(earlier) { model = earlier }
        false
      }
      :end_month => {
        player.press(skip_month + escape)
        model.game.finish_month()
        past.clear()
        false
      }
    }

    if can_be_undone { past.push(before) }
    game = player.app.game
    expect game.pegs == model.pegs and game.slope == model.game.slope
    expect game.crew == model.game.crew and game.crowd == model.game.crowd
  }
}
