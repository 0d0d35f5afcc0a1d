// Repeating a job as the cursor moves, by the keys. On slope 1, the cursor starts at (13, 19).
import ../controls
import ../grid
import ../player { Player, escape, skip_month }
import ../screens { mark_at }
import ../slope { Work }

fn work_at(player: Player, x: Int, y: Int) -> Work? {
  player.app.game.slope.plots[grid.at(x, y)].work
}

test "the cursor shows that a job is repeating, until Esc stops it" {
  var player = Player()
  expect mark_at(player.press("d "), grid.at(13, 19)) == "<>"
  expect mark_at(player.press("h{escape}"), grid.at(12, 19)) == "[]"
  expect player.press("h").contains("26 h left")
  expect work_at(player, 11, 19) == Work { structure: :trail, condition: 86 }
}

test "repeated trail leaves steps alone and goes on mending, but t still replaces them" {
  var player = Player()
  screen = player.press("hslt h")
  expect work_at(player, 12, 19) == Work { structure: :steps } and screen.contains("25 h left")
  expect screen.contains("Repeating won't replace steps with trail.")

  expect player.press("h").contains("24 h left")
  expect work_at(player, 11, 19) == Work { structure: :trail }
  expect player.press("lt").contains("23 h left")
  expect work_at(player, 12, 19) == Work { structure: :trail }
  expect player.press("u").contains("24 h left")
  expect work_at(player, 12, 19) == Work { structure: :steps }

  // Passing over the steps left nothing to take back, so this is the mending.
  expect player.press("u").contains("25 h left") and player.app.cursor == grid.at(11, 19)
}

test "brush that was refused is still repeated, but not over trail" {
  var player = Player()
  screen = player.press("t bhhh7")
  for (x, y) in [(12, 19), (11, 19), (10, 19), (9, 18)] {
    expect work_at(player, x, y)?.structure == :trail
  }

  expect screen.contains("31 h left")
    and screen.contains("Repeating won't replace trail with brush.")
  expect player.press("k").contains("29 h left")
  expect work_at(player, 9, 17) == Work { structure: :brush }
}

test "a repeated drain replaces trail, repeated steps leave a drain, and repeated x clears both" {
  var player = Player()
  expect player.press("d h").contains("26 h left")
  expect work_at(player, 12, 19) == Work { structure: :drain }
  expect player.press("s").contains("20 h left")
  expect work_at(player, 12, 19) == Work { structure: :steps }

  screen = player.press("l")
  expect work_at(player, 13, 19) == Work { structure: :drain } and screen.contains("20 h left")
  expect screen.contains("Repeating won't replace a drain with steps.")
  expect player.press("xh").contains("18 h left")
  expect work_at(player, 13, 19) is none and work_at(player, 12, 19) is none
}

// The jobs that a move may repeat on a square, by the key that built what's there.
const repeatable: List<(Text, Text)> = [
  ("", "tsdbxr"),
  ("t", "tsdxr"),
  ("s", "sxr"),
  ("d", "dxr"),
  ("b", "bxr"),
]

test "a move does just what the job's key would, or else leaves the square alone and says why" {
  set_time_limit(120s)
  (built, allowed) = each(repeatable)
  var start = Player()
  start.go_to(1, 5)
  start.press(built + each("", "pp"))
  if each(true, false) { start.press(skip_month) }  // This wears it, so that it can be mended.
  start.press("h")

  for (key, job) in controls.job_keys {
    var moved = copy start, pressed = copy start
    (moved.app.job, pressed.app.job) = (job, job)
    screen = moved.press(" l")
    pressed.press(if allowed.contains("{key}") { "l{key} " } else { "l " })
    if not allowed.contains("{key}") {
      expect screen.contains("Repeating won't replace")
      moved.app.answer = none
    }

    expect moved.app == pressed.app
  }
}
