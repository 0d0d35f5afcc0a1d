// Plays the game with no terminal, for the tests of the interface.
import extra/term_ui as ui
import extra/tui
import ./app { App }
import ./grid
import ./view

pub data Player { app: App, session: ui.Session }

pub fn Player.new(seed: Int = 1, is_wild: Bool = false) -> Player {
  Player { app: App.new(seed, is_wild), session: ui.Session.new((80, 24)) }
}

// Types the keys, and returns the text on the screen.
pub fn Player.press(edit self, keys: Str) -> ignorable Text {
  @session.send_keys(keys)
  @frame().text()
}

// Moves the cursor to a square by its keys, and returns the text on the screen.
pub fn Player.go_to(edit self, x: Int, y: Int) -> ignorable Text {
  (right, down) = (x - grid.column(@app.cursor), y - grid.row(@app.cursor))
  across = if right > 0 { "l" } else { "h" }
  along = if down > 0 { "j" } else { "k" }
  @press(across.repeat(right.abs()) + along.repeat(down.abs()))
}

// The screen, with its colors.
pub fn Player.frame(edit self) -> tui.Frame {
  @session.render((edit provider) => with ui.View = edit provider { view.show(edit @app) })
}

// Lets time pass, with no key pressed.
pub fn Player.watch(edit self, time: Duration) {
  @session.advance(time)
  @press("")
}

// Resizes the terminal, and returns the text on the screen.
pub fn Player.resize(edit self, size: (Int, Int)) -> ignorable Text {
  @session.resize(size)
  @press("")
}
