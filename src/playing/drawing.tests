// Drawing a line, by the keys. Slope 1 climbs from (13, 19) to (13, 0).
import ../game { Game }
import ../helpers { squares }
import ../lenses { Lens }
import ../player { Player, escape }
import ../screens { mark_at, marked_with }

test "the screen gives the line at each limit, and Esc drops it but keeps the limit" {
  var player = Player(is_wild: true)
  player.press("p")
  expect player.go_to(13, 0)
    .contains("Limit 25%: 25 squares, 25% at the steepest, 25 hours to lay.")
  expect player.press("-").contains("Limit 20%: 43 squares, 20% at the steepest, 43 hours to lay.")
  expect player.press("-").contains("No line at 15%")
  expect player.press("p").contains("No line at 15%, so there's nothing to peg.")

  screen = player.press("+++")
  expect screen.contains("Limit 30%: 23 squares, 30% at the steepest, 23 hours to lay.")
  expect screen.contains("+/- limit  p peg the line  Esc cancel") and not screen.contains("…")
  expect player.press("tg\r") == screen

  after = player.press(escape)
  expect after.contains("32 h left") and not after.contains("◆") and not after.contains("Limit")
  expect player.app.game == Game(1, is_wild: true)
  expect player.press("p").contains("Limit 30%: 1 square")
}

test "the limit goes from 10 to 40, only while drawing, and outlasts an undo and a month" {
  var player = Player()
  expect player.press("++p").contains("Limit 25%")
  expect player.press("+".repeat(9)).contains("Limit 40%")
  expect player.press("-".repeat(9)).contains("Limit 10%")
  expect player.press("+pu\ryfp").contains("Limit 15%")
}

test "a line may be one square, can't end on an obstacle, and goes around a pair of them" {
  var player = Player()
  player.go_to(14, 17)
  expect player.press("p").contains("1 square, 0% at the steepest, 1 hour to lay")
  blocked = player.go_to(14, 18)
  expect blocked.contains("No line at 25%") and marked_with(blocked, "◆") == squares([(14, 17)])
  expect player.go_to(13, 18).contains("4 squares, 25% at the steepest, 4 hours to lay")
  expect player.app.line() == squares([(14, 17), (15, 18), (14, 19), (13, 18)])
}

test "p stops any repeating, unless it's refused on an obstacle" {
  var player = Player()
  player.go_to(14, 18)
  expect player.press(" p").contains("A line can't start on a pine or a boulder.")
  expect player.app.line_start is none and player.app.is_repeating

  player.press("j")
  before = player.app.game
  expect not player.press("pll{escape}").contains("<>")
  player.press("k")
  expect player.app.game == before
}

test "while drawing, the keys for work do nothing, and the help and q leave the line as it was" {
  var player = Player()
  screen = player.press("dlpppl")
  expect screen.contains("2 squares") and player.app.game.pegs == squares([(14, 19)])
  before = player.app
  player.press(each("t", "s", "d", "b", "x", "r", " ", "u", "g", "\r", "?{escape}", "q{escape}"))
  expect player.press("") == screen and player.app == before
}

test "every view shows the line, and still shows the trailhead" {
  var player = Player(is_wild: true)
  player.press("p")
  player.go_to(13, 0)
  line = player.app.line() else panic("there's no line")
  for _ in Lens.all {
    screen = player.press("\t")
    expect marked_with(screen, "◆") == line[..24].sorted() and mark_at(screen, line[0]) == "P◆"
  }
}
