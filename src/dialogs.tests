import ./player { Player }

const full = (80, 24)
const small = (60, 20)

const short_question = "Quit? y/n. The game isn't saved."

fn asks_to_quit(screen: Str) -> Bool {
  screen.contains("Leave the slope?") or screen.contains(short_question)
}

test "q asks in a terminal that's too small, and goes on asking once it has grown" {
  var player = Player(3)
  player.press("d")
  player.resize(small)
  expect player.press("q").contains(short_question) and not player.session.has_quit()

  player.press("n")
  screen = player.resize(full)
  expect not asks_to_quit(screen)
  expect screen.contains("drain, 100% sound") and screen.contains("29 h left")

  player.resize(small)
  player.press("q")
  expect player.resize(full).contains("Leave the slope?") and not player.session.has_quit()
  player.press("y")
  expect player.session.has_quit()
}

test "before a game has begun, q quits at once at any size" {
  var player = Player(3)
  player.resize(each(small, full))
  player.press("q")
  expect player.session.has_quit()
}
