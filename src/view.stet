// What the screen shows, and what each key does.
import extra/term_ui as ui
import extra/tui { Frame, Key, Style }
import ./app { App }
import ./grid { Spot, spot_count }
import ./slope { Slope }
import ./tiles { Tile }

const screen_columns = 80
const screen_rows = 24

// The digits are laid out as on a number pad.
const moves: List<(List<Key>, Int, Int)> = [
  ([:left, :char('h'), :char('4')], -1, 0),
  ([:right, :char('l'), :char('6')], 1, 0),
  ([:up, :char('k'), :char('8')], 0, -1),
  ([:down, :char('j'), :char('2')], 0, 1),
  ([:home, :char('7')], -1, -1),
  ([:page_up, :char('9')], 1, -1),
  ([:end, :char('1')], -1, 1),
  ([:page_down, :char('3')], 1, 1),
]

// This runs again after every key or timer, so it changes the state only inside a handler.
pub fn show(edit app: App) {
  ui.with_size((columns, rows) => {
    if columns < screen_columns or rows < screen_rows {
      ui.text("Make the terminal at least {screen_columns} by {screen_rows}, or press q to quit.")
      if ui.is_pressed(:char('q')) { ui.quit() }
      return
    }

    handle_keys(edit app)
    margins = ((columns - screen_columns) / 2, (rows - screen_rows) / 2)
    ui.column(padding: margins, () => screen(app))
  })
}

fn handle_keys(edit app: App) {
  for (keys, right, down) in moves {
    for key in keys {
      if ui.is_pressed(key) { app.move_cursor(right, down) }
    }
  }

  if ui.is_pressed(:char('q')) { ui.quit() }
}

fn screen(app: App) {
  ui.label("Switchbacks and Shortcuts", style: Style { bold: true })
  ui.canvas(:fixed(grid.columns * 2), :fixed(grid.rows), (edit frame) => draw_map(edit frame, app))
  ui.label(describe(app.slope, app.cursor))
}

fn draw_map(edit frame: Frame, app: App) {
  for spot in 0..spot_count {
    var tile = tiles.landmark(app.slope, spot) else tiles.land(app.slope, spot)
    if spot == app.cursor { tile = Tile { mark: "[]", ink: 0x000000, paper: 0xffffff } }
    frame.put(grid.column(spot) * 2, grid.row(spot), tile.mark, tile.style())
  }
}

fn describe(slope: Slope, spot: Spot) -> Text {
  plot = slope.plots[spot]
  var facts = List<Text>()
  if spot == slope.trailhead { facts.push("trailhead") }
  if spot == slope.viewpoint { facts.push("viewpoint") }
  if plot.work is some(work) {
    facts.push("{work.structure.name}, {work.condition}% sound")
  } else if plot.obstacle is some(obstacle) {
    facts.push(obstacle.name)
  } else {
    facts.push("{slope.wear(spot).name}, {plot.plants}% plants")
  }

  gain = slope.ground.gain(spot)
  facts.push("soil {slope.ground.soil(spot)} cm ({if gain < 0 { "" } else { "+" }}{gain})")
  "[] {facts.join(" · ")}"
}
