// Draws the map, with the walkers, the rain or the crew's plans that are on it.
import splitmix
import extra/term_ui as ui
import extra/tui { Style }
import ./app { App }
import ./game { Game }
import ./grid { spot_count }
import ./tiles { Tile }
import ./walkers { Crowd }

const raindrop_time = 90ms

pub fn show(app: App) {
  slope = app.game.slope
  is_raining = app.game.phase is :raining(_)
  if is_raining { _ = ui.every("raindrops", raindrop_time) }
  beat = ui.elapsed().ms() / raindrop_time.ms()

  ui.canvas(:fixed(grid.columns * 2), :fixed(grid.rows), (edit frame) => {
    var squares = app.shown_lens().map(slope)
    if app.shown_lens() is :land { add_pegs(edit squares, app.game) }
    add_line(edit squares, app)
    if is_raining { add_raindrops(edit squares, beat) }
    add_walkers(edit squares, app.game.crowd)
    squares[app.cursor] = if app.is_repeating { tiles.repeating_cursor } else { tiles.cursor }
    for spot, tile in squares {
      // The cursor is drawn in reverse, which shows even with no color.
      style = Style { ..tile.style(app.palette), reverse: spot == app.cursor }
      frame.put(grid.column(spot) * 2, grid.row(spot), tile.mark, style)
    }
  })
}

fn add_pegs(edit squares: [Tile], game: Game) {
  for spot in game.pegs {
    squares[spot] = if game.slope.is_landmark(spot) {
      squares[spot].with_sign(tiles.peg_sign)
    } else {
      tiles.pegged(squares[spot], game.slope.plots[spot])
    }
  }
}

// With no line to the cursor, this still shows where it would start.
fn add_line(edit squares: [Tile], app: App) {
  start = app.line_start else return
  for spot in app.line() else [start] {
    squares[spot] = if app.game.slope.is_landmark(spot) {
      squares[spot].with_sign(tiles.line_sign)
    } else {
      tiles.line
    }
  }
}

fn add_walkers(edit squares: [Tile], crowd: Crowd) {
  for walker in crowd.descending {
    squares[walker.spot] = tiles.walker(walker.visitor.kind, '↓')
  }

  for walker in crowd.climbing {
    squares[walker.spot] = tiles.walker(walker.visitor.kind, '↑')
  }
}

// The drops fall by a row with each beat.
fn add_raindrops(edit squares: [Tile], beat: Int) {
  for spot in 0..spot_count {
    if splitmix.mix(u64.wrap(spot - beat * grid.columns)) % 17 == 0 {
      squares[spot] = Tile { ..tiles.raindrop, paper: squares[spot].paper }
    }
  }
}
