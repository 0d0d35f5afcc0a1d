// Plays the game with no terminal, for the tests of the interface.
import colors { ColorSupport }
import extra/term_ui as ui
import extra/tui
import ./app { App }
import ./grid
import ./view

// Among other keys this has to come last, since before a letter it means Alt.
pub const escape = "\x1b"

// Opens the trail, agrees if that's questioned, and skips to the end of the month.
pub const skip_month = "\ryf"

// From April, this ends at the season's report.
pub const skip_season: Text = skip_month.repeat(7)

pub data Player { app: App, session: ui.Session }

pub fn Player.new(
  seed: Int = 1,
  is_wild: Bool = false,
  palette: ColorSupport = :true_color,
) -> Player {
  Player { app: App { ..App.new(seed, is_wild), palette }, session: ui.Session.new((80, 24)) }
}

// The second April on slope 1, after a season with no work, with the report closed.
pub fn after_idle_season(palette: ColorSupport = :true_color) -> Player {
  var player = Player(palette: palette)
  player.press(skip_season + escape)
  player
}

// Types the keys, and returns the text on the screen.
pub fn Player.press(edit self, keys: Str) -> ignorable Text {
  @session.send_keys(keys)
  @frame().text()
}

// Moves the cursor to a square by its keys, and returns the text on the screen.
pub fn Player.go_to(edit self, x: Int, y: Int) -> ignorable Text {
  (right, down) = (x - grid.column(@app.cursor), y - grid.row(@app.cursor))
  across = if right > 0 { "l" } else { "h" }
  along = if down > 0 { "j" } else { "k" }
  @press(across.repeat(right.abs()) + along.repeat(down.abs()))
}

// Pegs a line from the trailhead to the viewpoint, and leaves the cursor there.
pub fn Player.peg_to_the_top(edit self) {
  (foot, top) = (@app.game.slope.trailhead, @app.game.slope.viewpoint)
  @go_to(grid.column(foot), grid.row(foot))
  @press("p")
  @go_to(grid.column(top), grid.row(top))
  @press("p")
}

// The screen, with its colors.
pub fn Player.frame(edit self) -> tui.Frame {
  @session.render((edit provider) => with ui.View = edit provider { view.show(edit @app) })
}

// Lets time pass, with no key pressed.
pub fn Player.watch(edit self, time: Duration) {
  @session.advance(time)
  @press("")
}

// Resizes the terminal, and returns the text on the screen.
pub fn Player.resize(edit self, size: (Int, Int)) -> ignorable Text {
  @session.resize(size)
  @press("")
}
