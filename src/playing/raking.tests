// Raking, by the keys.
import ../grid
import ../helpers { figures, squares }
import ../player { Player, after_idle_season, skip_month }
import ../screens { marked_with, shows }

// May on a wild slope, after an April with no work, with the cursor on one of its two gullies.
fn wild_may() -> Player {
  var player = Player(is_wild: true)
  player.press(skip_month)
  player.go_to(15, 16)
  player
}

// The soil that the cursor would describe at a square.
fn soil_at(take player: Player, x: Int, y: Int) -> Text {
  player.app.cursor = grid.at(x, y)
  player.press("").lines()[21].cut_text("soil ").1 else panic("no soil is described")
}

test "r rakes a heap into a gully, and u takes it back" {
  var player = wild_may()
  before = player.app.game
  expect soil_at(player, 15, 16) == "38 cm (-11)" and soil_at(player, 16, 15) == "61 cm (+14)"

  var screen = player.press("r")
  expect screen.contains("Raked in 11 units of soil.") and screen.contains("23 h left")
  expect screen.contains(" 7% plants · soil 49 cm (+0)") and shows(screen, "Gullies 1 2")
  expect player.press("r").contains("That isn't a gully.")
  expect player.go_to(16, 15).contains("42% plants · soil 50 cm (+3)")

  screen = player.press("u")
  expect player.app.game == before and screen.contains("24 h left") and shows(screen, "Gullies 2 2")
  expect player.press("\r").contains("Open the trail with no work done?")
}

test "raking is work, and changes how the month goes" {
  var player = wild_may()
  player.press("r")
  player.go_to(14, 19)
  screen = player.press("r")
  expect screen.contains("Raked in 8 units") and soil_at(player, 15, 18) == "56 cm (-1)"
  expect screen.contains("22 h left") and shows(screen, "Gullies 0 2")

  player.press("\rf")
  expect figures(player.app.game) == (21, 12, 114, 9)
  expect figures(player.app.untended) == (20, 13, 114, 8)
}

test "a heap under brush isn't raked" {
  var player = wild_may()
  screen = player.press("9b1r")
  expect screen.contains("Raked in 5 units") and soil_at(player, 14, 15) == "45 cm (-5)"
  expect screen.contains("[] bare, 7% plants · soil 43 cm (-6)") and screen.contains("21 h left")
}

test "pegs make no difference to raking, and stay" {
  var pegged = wild_may(), plain = copy pegged
  plain.press("r")
  expect pegged.press("9pp1ppr").contains("Raked in 11 units")
  expect pegged.app.game.slope == plain.app.game.slope and pegged.app.game.crew.hours_left() == 23
  expect pegged.app.game.pegs == squares([(16, 15), (15, 16)])
}

test "r is refused with no hour left" {
  var player = wild_may()
  player.go_to(1, 5)
  expect player.press("slslsls").contains(" 0 h left")
  player.go_to(15, 16)
  screen = player.press("r")
  expect screen.contains("That takes 1 h") and screen.contains("soil 38 cm (-11)")
}

test "a gully under a trail is raked from each neighbor in turn, and is then quicker to mend" {
  set_time_limit(120s)
  var player = after_idle_season(), screen = player.go_to(11, 6)
  expect screen.contains("trail, 8% sound · soil 21 cm (-26)") and screen.contains("trail 2 h")
  for source in squares([(10, 5), (11, 5), (12, 5)]) {
    soil = player.app.game.slope.ground.soil(source)
    screen = player.press("r")
    expect screen.contains("Raked in 5 units")
    expect player.app.game.slope.ground.soil(source) == soil - 5
  }

  expect screen.contains("trail, 8% sound · soil 36 cm (-11)") and screen.contains("trail 1 h")
  expect screen.contains("29 h left") and shows(screen, "Gullies 37 37")
}

test "r is refused with no soil to be had, where there's no gully, and on a pine" {
  set_time_limit(120s)
  var player = after_idle_season()
  before = player.app.game
  for (x, y, reason) in [
    (18, 3, "No higher square beside this gully has soil to spare."),
    (13, 19, "That isn't a gully."),
    (14, 18, "The crew can't shift that."),
  ] {
    player.go_to(x, y)
    screen = player.press("r")
    expect screen.contains(reason) and screen.contains("32 h left") and player.app.game == before
  }
}

test "once the trail is open, r does nothing" {
  var player = wild_may()
  player.press("\ry")
  opened = player.app
  player.press("r")
  expect player.app == opened
}

test "Space repeats raking, and the view of moved soil follows at once" {
  var player = wild_may()
  gullies = squares([(15, 16), (14, 19)])
  expect marked_with(player.press("Vk"), "--") == gullies
  expect player.press("jr ").contains("rake 1 h repeat")
  expect player.go_to(14, 19).contains("Raked in 8 units")

  screen = player.press("l")
  expect marked_with(screen, "--").is_empty() and screen.contains("22 h left")
}
