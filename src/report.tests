import ./helpers { tend }
import ./player { Player, escape, skip_season }
import ./screens { shows }

// What the screen ought to show. This is counted afresh, without the game's tallies.
data Figures { top: Int, back: Int, soil: Int, gullies: Int }

fn figures_between(earlier: Game, now: Game) -> Figures {
  ground = now.slope.ground
  Figures {
    top: now.crowd.reached_top - earlier.crowd.reached_top,
    back: now.crowd.turned_back - earlier.crowd.turned_back,
    soil: grid.spots.sum(spot => earlier.slope.ground.soil(spot) - ground.soil(spot)),
    gullies: grid.spots.count(spot => ground.original[spot].soil - ground.soil(spot) >= 8),
  }
}

fn Figures.rows(self) -> List<(Text, Text)> {
  [
    ("Reached top", "{@top}"),
    ("Turned back", "{@back}"),
    ("Soil lost", "{@soil}"),
    ("Gullies", "{@gullies}"),
  ]
}

fn Figures.sentence(self) -> Text {
  units = if @soil == 1 { "unit" } else { "units" }
  "{@top} reached the top, {@back} turned back, {@soil.with_commas()} {units} of soil lost."
}

// The lines that are left on the terminal, below the map.
fn below_the_map(app: App) -> List<Text> {
  farewell(app).lines()[1 + grid.rows..].map(line => "{line}")
}

// `month_start` is how things stood before the trail was opened this month.
fn expect_whole_months(app: App, month_start: App) {
  fresh = Game(app.game.seed, app.game.is_wild)
  var expected: List<Text> = [
    "Your crew: {figures_between(fresh, month_start.game).sentence()}",
    "No crew:   {figures_between(fresh, month_start.untended).sentence()}",
  ]

  if app.game.phase is not :working {
    expected.push("{month_start.game.date.month().title} isn't counted, since it wasn't over.")
  }

  expect below_the_map(app) == expected
}

fn expect_totals(edit player: Player, month_start: App) {
  screen = player.press("")
  ours = figures_between(Game(1), player.app.game)
  theirs = figures_between(Game(1), player.app.untended)
  for row, (name, count) in ours.rows() {
    expect shows(screen, "{name} {count} {theirs.rows()[row].1}")
  }

  expect_whole_months(player.app, month_start)
}

// Plays a month, and looks at the screen in each of its phases.
fn play_and_read_month(edit player: Player) {
  tend(edit player.app.game)
  start = player.app
  opening = player.press("\r")
  while player.app.game.crowd.descending.size < 3 { player.app.advance() }
  crowd = player.app.game.crowd
  expect shows(
    player.press(""),
    "{crowd.climbing.size} on the way up, {crowd.descending.size} on the way down.",
  )

  expect_totals(edit player, start)
  while player.app.game.phase is not :raining(1) { player.app.advance() }
  expect_totals(edit player, start)

  screen = player.press("f")
  month = figures_between(start.game, player.app.game)
  expect shows(opening, "{month.top + month.back} walkers,")
  if start.game.date.month() is not :october {
    expect shows(screen, "Last month: {month.sentence()}")
  }
}

fn verdict(is_met: Bool) -> Str {
  if is_met { "met" } else { "missed" }
}

test "the sidebar, the news, the season's report and the farewell show what happened" {
  set_time_limit(120s)
  var player = Player()
  for season in 1..=2 {
    april = player.app
    for _ in 0..7 { play_and_read_month(edit player) }

    screen = player.press("")
    ours = figures_between(april.game, player.app.game)
    theirs = figures_between(april.untended, player.app.untended)
    expect shows(screen, "Season {season} is over") and shows(screen, "With your crew With no crew")
    for row, (name, count) in ours.rows() {
      expect shows(screen, "{name} {count} {name} {theirs.rows()[row].1}")
      expect count != theirs.rows()[row].1  // Otherwise the columns could be swapped unseen.
    }

    expect shows(screen, "the top: {verdict(ours.top * 10 >= (ours.top + ours.back) * 9)}")
    expect shows(screen, "is lost: {verdict(ours.soil * 4 <= theirs.soil or ours.soil <= 50)}")
    expect shows(screen, "are gullied: {verdict(ours.gullies * 2 <= theirs.gullies)}")

    player.press(escape)
    expect_totals(edit player, player.app)
  }
}

test "quitting as the rain starts counts that month on neither slope" {
  var player = Player(is_wild: true)
  player.peg_to_the_top()
  player.press("g\r")
  while player.app.game.phase is :walking { player.app.advance() }
  expect shows(player.press(""), "Soil lost 0 38")
  player.press("qy")
  expect player.session.has_quit()
  expect below_the_map(player.app) == [
    "Your crew: 0 reached the top, 0 turned back, 0 units of soil lost.",
    "No crew:   0 reached the top, 0 turned back, 0 units of soil lost.",
    "April isn't counted, since it wasn't over.",
  ]
}

// Looks at the farewell after every stride and downpour. Returns whether the slope with no crew
// was ever in the next month already.
fn quit_throughout_month(edit app: App) -> ignorable Bool {
  start = app
  var was_ahead = false
  app.open_trail()
  while app.game.phase is not :working {
    was_ahead = was_ahead or app.untended.date != app.game.date
    expect_whole_months(app, start)
    app.advance()
  }

  expect app.untended.date == app.game.date and app.untended.phase is :working
  expect_whole_months(app, app)
  was_ahead
}

test "whenever a game is left, both tallies count just the months that are over" (
  seed: Int,
  is_wild: Bool,
  is_tended: [Bool; 2],
) {
  set_time_limit(120s)
  var app = App.new(seed, is_wild)
  for is_worked in is_tended {
    if is_worked { tend(edit app.game) }
    expect_whole_months(app, app)
    quit_throughout_month(edit app)
  }
}

test "a month that's over only on the slope with no crew isn't counted" {
  var player = Player(is_wild: true)
  player.peg_to_the_top()
  player.press("g")
  expect quit_throughout_month(edit player.app)
}

test "with no color, the report inks half a character for each worn square" {
  set_time_limit(120s)
  var player = Player(palette: :no_color)
  screen = player.press(skip_season)
  maps = screen.lines().filter_map(line => line.split_text("│").get(1)).join("")
  slope = player.app.game.slope
  worn = grid.spots.count(spot => slope.wear(spot) is not :meadow)

  // The crew has done nothing, so the two maps are alike.
  expect maps.count("▀") + maps.count("▄") + 2 * maps.count("█") == 2 * worn
}

// The report's two maps, a line at a time, as the mark and the style of each character.
fn report_maps(take app: App) -> List<List<(Char, Style)>> {
  var session = ui.Session.new((80, 24))
  frame = session.render((edit provider) => with ui.View = edit provider { show_season(app) })
  frame.runs()[1..1 + grid.rows / 2].map(line => {
    line.flat_map(run => run.text.char_list().map(mark => (mark, run.style)))
  })
}

// Says whether a mark's upper and lower halves are inked.
fn inked_halves(mark: Char) -> (Bool, Bool) { (mark is '▀' | '█', mark is '▄' | '█') }

// The color that a square has in a map that starts at the column `margin`.
fn color_at(lines: [List<(Char, Style)>], margin: Int, spot: Spot) -> tui.Color {
  (mark, style) = lines[grid.row(spot) / 2][margin + grid.column(spot)]
  (upper, lower) = inked_halves(mark)
  is_inked = if grid.row(spot) % 2 == 0 { upper } else { lower }
  if is_inked { style.color } else { style.background }
}

test "with 256 colors, the report tells trampled squares from the meadows that share their place" {
  set_time_limit(120s)
  var player = Player(3, palette: :ansi256)
  player.press(skip_season)
  lines = report_maps(player.app)
  slope = player.app.game.slope
  for (worn, green) in [(grid.at(17, 14), grid.at(17, 15)), (grid.at(10, 17), grid.at(10, 16))] {
    expect slope.wear(worn) is :trampled and slope.wear(green) is :meadow
    for margin in [0, grid.columns + 2] {
      expect color_at(lines, margin, worn) != color_at(lines, margin, green)
      expect color_at(lines, margin, worn) == tiles.of_wear(:trampled).style(:ansi256).background
    }
  }
}

// A square has its color on the land, unless it's worn and that would lose it in a meadow.
fn expected_color(slope: Slope, spot: Spot, palette: ColorSupport) -> tui.Color {
  other = grid.at(grid.column(spot), grid.row(spot) ^ 1)
  usual = tiles.land(slope, spot).style(palette).background
  is_lost = palette is :ansi256
    and slope.wear(spot) is not :meadow
    and slope.wear(other) is :meadow
    and usual == tiles.land(slope, other).style(palette).background

  if is_lost { tiles.of_wear(slope.wear(spot)).style(palette).background } else { usual }
}

fn tended_season() -> Player {
  var player = Player()
  for _ in 0..7 {
    tend(edit player.app.game)
    player.press("\rf")
  }

  player
}

test "each slope's own wear can be read off the report, whatever colors the terminal has" {
  set_time_limit(120s)
  var app = tended_season().app
  for palette in ColorSupport.all {
    app.palette = palette
    lines = report_maps(app)
    for (margin, slope) in [(0, app.game.slope), (grid.columns + 2, app.untended.slope)] {
      for spot in grid.spots {
        (mark, style) =
          lines[grid.row(spot) / 2].get(margin + grid.column(spot)) else (' ', Style {})
        (upper, lower) = inked_halves(mark)
        is_inked = if grid.row(spot) % 2 == 0 { upper } else { lower }
        if palette is :plain | :no_color | :ansi16 {
          expect is_inked == (slope.wear(spot) is not :meadow)
        } else if mark == ' ' {
          expect slope.wear(spot) is :meadow
        } else {
          expect color_at(lines, margin, spot) == expected_color(slope, spot, palette)
        }
      }
    }
  }
}

test "the screen and the farewell have the crew's map" {
  set_time_limit(120s)
  var player = tended_season()
  player.app.palette = :no_color
  app = player.app
  screen = player.press(escape)
  for y, row in Lens.land.map(app.game.slope).chunks(grid.columns).list() {
    line = row.map(tile => tile.mark).join("")
    expect farewell(app).lines()[y + 1].replace("\x1b[0m", "") == line
    expect y == grid.row(app.cursor) or screen.lines()[y + 1].starts_with(line.trim_end())
  }
}
