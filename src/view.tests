// A Session runs the view with no terminal.

const up = "\x1b[A"

type Player { app: App, session: ui.Session }

fn Player.new() -> Player {
  Player { app: App.new(1), session: ui.Session.new((80, 24)) }
}

// Types the keys, and returns the text on the screen.
fn Player.press(edit self, keys: Str) -> ignorable Text {
  @session.send_keys(keys)
  @session.render((edit provider) => with ui.View = edit provider { show(edit @app) }).text()
}

test "the first screen has the trail and the view, with the cursor at the trailhead" {
  var player = Player()
  text = player.press("")
  expect text.contains("░░") and text.contains("★") and text.contains("[] trailhead")
}

test "arrows, letters and the number pad move the cursor, which stops at the edge" {
  var player = Player()
  start = player.app.cursor
  player.press("{up}k9h")
  expect player.app.cursor == grid.offset(start, 0, -3)
  player.press("kh".repeat(30))
  expect player.app.cursor == grid.at(0, 0)
}

test "a terminal of any size shows the game or says that it's too small" (columns: u8, rows: u8) {
  var player = Player()
  player.session.resize((Int(columns), Int(rows)))
  text = player.press("")
  expect text.contains("★") == (columns >= 80 and rows >= 24)
  if 20 <= columns < 80 and rows >= 4 { expect text.contains("Make the terminal") }
}
