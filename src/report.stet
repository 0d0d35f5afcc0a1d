// Shows how the crew has done, in the season's report and in the farewell.
import colors { ColorSupport }
import extra/term_ui as ui
import extra/tui { Run, Style }
import ./app { App }
import ./game { Game }
import ./goals { Goal, last_season }
import ./grid { Spot }
import ./lenses { Lens }
import ./palettes
import ./slope { Slope, Wear }
import ./tiles { Tile }
import ./wording

// The contents of the dialog at the end of a season.
pub fn show_season(app: App) {
  ui.row(gap: 2, () => {
    show_outcome("With your crew", app.game, app.palette)
    show_outcome("With no crew", app.untended, app.palette)
  })

  ui.label("")
  for goal in Goal.all {
    if goal.is_met(last_season(app.game), last_season(app.untended)) {
      ui.label("★ {goal.title}: met", style: Style { color: :yellow, bold: true })
    } else {
      ui.label("☆ {goal.title}: missed")
    }
  }
}

fn show_outcome(title: Str, game: Game, palette: ColorSupport) {
  outcome = last_season(game)
  ui.column(width: :fixed(grid.columns), () => {
    ui.label(title, style: Style { bold: true })
    ui.canvas(height: :fixed(grid.rows / 2), (edit frame) => {
      for y in 0..grid.rows / 2 {
        for x in 0..grid.columns {
          run = half_size(game.slope, grid.at(x, y * 2), grid.at(x, y * 2 + 1), palette)
          frame.put(x, y, run.text, run.style)
        }
      }
    })

    for (name, count) in wording.counts(outcome.tally, outcome.gullies) {
      ui.label(name + "{count}".pad_start(grid.columns - name.size))
    }
  })
}

// Two squares in one character. Only worn ones are inked, so that the wear shows without color. If
// both are worn, the lower one is drawn by the paper, provided that the terminal shows it.
fn half_size(slope: Slope, upper: Spot, lower: Spot, palette: ColorSupport) -> Run {
  // With 256 colors, a worn square differs from an unworn one that shares its character.
  claim if palette is :ansi256
      and (slope.wear(upper) is :meadow) != (slope.wear(lower) is :meadow) {
    palettes.shows_mark(result.style)
      and result.text == if slope.wear(upper) is :meadow { "▄" } else { "▀" }
  }

  above = tiles.land(slope, upper).paper
  below = tiles.land(slope, lower).paper
  match (slope.wear(upper), slope.wear(lower)) {
    (:meadow, :meadow) =>
      Tile { mark: " ", ink: above, paper: palettes.blend(above, below, 50) }.run(palette)
    (:meadow, wear) => on_meadow(Tile { mark: "▄", ink: below, paper: above }, wear, palette)
    (wear, :meadow) => on_meadow(Tile { mark: "▀", ink: above, paper: below }, wear, palette)
    else => match palettes.patch_style(above, below, palette) {
      some(style) => Run { text: "▀", style }
      none => Tile { mark: "█", ink: above, paper: below }.run(palette)
    }
  }
}

// A worn square that would be lost in its meadow's green takes its color from the legend instead,
// since another shade of green would still look like a meadow.
fn on_meadow(take tile: Tile, wear: Wear, palette: ColorSupport) -> Run {
  tile.ink = palettes.distinct_ink(tile.ink, tile.paper, tiles.of_wear(wear).paper, palette)
  tile.run(palette)
}

// The map of wear and the tally that stay on the terminal after the game.
pub fn farewell(app: App) -> Text {
  game = app.game
  name = if game.is_wild { "Wild slope" } else { "Slope" }
  var lines: List<Text> = ["{name} {game.seed} in {wording.date(game.date)}"]
  squares = Lens.land.map(game.slope)
  for row in squares.chunks(grid.columns) {
    lines.push(tui.format_runs(row.map(tile => tile.run(app.palette)), app.palette))
  }

  // Both go by the crew's date, since the untended slope may have finished this month already.
  lines.push("Your crew: {wording.tally(game.tally_of_whole_months_before(game.date))}")
  lines.push("No crew:   {wording.tally(app.untended.tally_of_whole_months_before(game.date))}")
  if game.phase is not :working {
    lines.push("{game.date.month().title} isn't counted, since it wasn't over.")
  }

  lines.join("\n")
}
