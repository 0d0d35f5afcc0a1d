import ./lenses { Lens }
import ./player { Player }
import ./report

fn with_256_colors(seed: Int) -> Player {
  var player = Player(seed)
  player.app.palette = :ansi256
  player
}

fn is_hidden(style: Style) -> Bool {
  style.color == style.background and style.color is not :usual
}

// What can be seen of a square's mark.
fn seen_at(frame: tui.Frame, x: Int, y: Int) -> Text {
  line = frame.runs()[y + 1].flat_map(run => {
    run.text.char_list().map(mark => "{if is_hidden(run.style) { ' ' } else { mark }}")
  })

  line[x * 2..x * 2 + 2].join("")
}

fn hidden_marks(frame: tui.Frame) -> Text {
  frame.runs()
    .flat_map(line => line.filter(run => is_hidden(run.style)))
    .map(run => run.text.trim())
    .join("")
}

test "with 256 colors, bare ground and a faded trail can be seen after a season with no work" {
  set_time_limit(120s)
  var player = with_256_colors(1)
  player.press("\ryf".repeat(7) + "\r")
  land = player.frame()
  expect seen_at(land, 14, 13) == "::" and seen_at(land, 17, 2) == "::"
  expect seen_at(land, 16, 13) == "░░"
  for lens in Lens.all {
    expect player.press("").contains(lens.title) and hidden_marks(player.frame()) == ""
    player.press("\t")
  }
}

fn expect_every_mark_to_show(edit player: Player) {
  for _ in Lens.all {
    player.press("\t")
    expect hidden_marks(player.frame()) == ""
  }
}

test "with 256 colors, nothing that's drawn in a month or on quitting is hidden" {
  set_time_limit(120s)
  var player = with_256_colors(each(0..4))
  player.press("dkbks\rf".repeat(each(0, 3, 5)) + "?")
  expect hidden_marks(player.frame()) == ""
  player.press("\r")
  expect_every_mark_to_show(edit player)

  slope = player.app.game.slope
  player.app.cursor = slope.trailhead
  player.press("p+++")
  player.app.cursor = slope.viewpoint
  screen = player.press("ppj")
  expect screen.contains("┬") and screen.contains("◆")
  expect_every_mark_to_show(edit player)

  player.press("\x1b")
  player.press("\ry")
  while player.app.game.crowd.descending.is_empty() { player.app.advance() }
  expect_every_mark_to_show(edit player)
  while player.app.game.phase is not :raining(1) { player.app.advance() }
  expect_every_mark_to_show(edit player)

  farewell = on_terminal(report.farewell(player.app))
  expect farewell.text().contains("★") and hidden_marks(farewell) == ""
}

fn with_16_colors(seed: Int) -> Player {
  var player = Player(seed)
  player.app.palette = :ansi16
  player
}

// What a terminal with 16 colors shows of the screen, once each color has been rounded.
fn in_16_colors(take frame: tui.Frame) -> tui.Frame {
  var display = tui.Display.new(tui.Modes { palette: :ansi16 })
  on_terminal(display.draw(frame))
}

fn on_terminal(output: Str) -> tui.Frame {
  var terminal = tui.Pane.new(80, 24, 0)
  _ = terminal.push(output.replace("\n", "\r\n"))
  terminal.frame(0)
}

// The styles of all the text that has this mark in it.
fn styles_of(frame: tui.Frame, mark: Str) -> List<Style> {
  var styles = List<Style>()
  for line in frame.runs() {
    for run in line.filter(each => each.text.contains(mark)) { styles.push_unique(run.style) }
  }

  styles
}

test "with 16 colors, the cursor, the trailhead, a line and boulders have the text's own color" {
  var player = with_16_colors(1)
  player.press("p" + "k".repeat(19))
  var map = tui.Frame.new((grid.columns * 2, grid.rows + 1))
  map.put_frame(0, 0, in_16_colors(player.frame()))
  expect styles_of(map, "[]") == [Style { reverse: true }]
  for mark in ["P◆", "◆◆", "▟▙"] { expect styles_of(map, mark) == [Style {}] }
  expect styles_of(map, "\"") == [Style { color: :green }]
}
