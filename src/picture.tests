import ./lenses { Lens }
import ./player { Player, after_idle_season, escape, skip_month }
import ./screens { styles_of }
import ./report

fn is_hidden(style: Style) -> Bool {
  style.color == style.background and style.color is not :usual
}

// What can be seen of a square's mark.
fn seen_at(frame: tui.Frame, x: Int, y: Int) -> Text {
  line = frame.runs()[y + 1].flat_map(run => {
    run.text.char_list().map(mark => "{if is_hidden(run.style) { ' ' } else { mark }}")
  })

  line[x * 2..x * 2 + 2].join("")
}

fn hidden_marks(frame: tui.Frame) -> Text {
  frame.runs()
    .flat_map(line => line.filter(run => is_hidden(run.style)))
    .map(run => run.text.trim())
    .join("")
}

test "with 256 colors, bare ground and a faded trail can be seen after a season with no work" {
  set_time_limit(120s)
  var player = after_idle_season(:ansi256)
  land = player.frame()
  expect seen_at(land, 14, 13) == "::" and seen_at(land, 17, 2) == "::"
  expect seen_at(land, 16, 13) == "░░"
  for lens in Lens.all {
    expect player.press("").contains(lens.title) and hidden_marks(player.frame()) == ""
    player.press("\t")
  }
}

fn for_each_view(edit player: Player, check: fn(tui.Frame)) {
  for _ in Lens.all {
    player.press("\t")
    check(player.frame())
  }
}

// After some months of work, passes on the help, each view of a month's phases, and the farewell.
fn for_each_screen(edit player: Player, months: Size, check: fn(tui.Frame)) {
  player.press("dkbks\rf".repeat(months) + "?")
  check(player.frame())
  player.press("\r")
  for_each_view(edit player, check)

  slope = player.app.game.slope
  player.app.cursor = slope.trailhead
  player.press("p+++")
  player.app.cursor = slope.viewpoint
  screen = player.press("ppj")
  expect screen.contains("┬") and screen.contains("◆")
  for_each_view(edit player, check)

  player.press(escape)
  player.press("\ry")
  while player.app.game.crowd.descending.is_empty() { player.app.advance() }
  for_each_view(edit player, check)
  while player.app.game.phase is not :raining(1) { player.app.advance() }
  for_each_view(edit player, check)

  farewell = on_terminal(report.farewell(player.app))
  expect farewell.text().contains("★")
  check(farewell)
}

test "with 256 colors, nothing that's drawn in a month or on quitting is hidden" {
  set_time_limit(120s)
  var player = Player(each(0..4), palette: :ansi256)
  for_each_screen(edit player, each(0, 3, 5), frame => { expect hidden_marks(frame) == "" })
}

// What a terminal with 16 colors shows of the screen, once each color has been rounded.
fn in_16_colors(take frame: tui.Frame) -> tui.Frame {
  var display = tui.Display.new(tui.Modes { palette: :ansi16 })
  on_terminal(display.draw(frame))
}

fn on_terminal(output: Str) -> tui.Frame {
  var terminal = tui.Pane.new(80, 24, 0)
  _ = terminal.push(output.replace("\n", "\r\n"))
  terminal.frame(0)
}

test "with 16 colors, the cursor, the trailhead, a line and boulders have the text's own color" {
  var player = Player(palette: :ansi16)
  player.press("p" + "k".repeat(19))
  var map = tui.Frame.new((grid.columns * 2, grid.rows + 1))
  map.put_frame(0, 0, in_16_colors(player.frame()))
  expect styles_of(map, "[]") == [Style { reverse: true }]
  for mark in ["P◆", "◆◆", "▟▙"] { expect styles_of(map, mark) == [Style {}] }
  expect styles_of(map, "\"") == [Style { color: :green }]
}

// White, light gray and black, by their names and by their numbers.
fn is_white_or_black(color: tui.Color) -> Bool { color is :white | :black | :numbered(0 | 7 | 15) }

fn expect_no_white_or_black(frame: tui.Frame) {
  for line in in_16_colors(frame).runs() {
    for run in line {
      expect not is_white_or_black(run.style.color) and run.style.background is :usual
    }
  }
}

test "with 16 colors, nothing that's drawn in a month or on quitting is white or black" {
  set_time_limit(120s)
  var player = Player(each(0..4), palette: :ansi16)
  for_each_screen(edit player, each(0, 3, 5), frame => expect_no_white_or_black(frame))
}

test "with 16 colors, nothing is white or black while repeating, at a question or in the report" {
  set_time_limit(120s)
  var player = Player(palette: :ansi16)
  player.press(each("s h", "dq", "\r", skip_month.repeat(6) + "hsk\rf"))
  expect_no_white_or_black(player.frame())
}

// The color that a terminal with 16 colors is told to use for a style.
fn rounded(style: Style) -> tui.Color {
  output = tui.format_runs([tui.Run { text: "x", style }], :ansi16)
  Style {}.after_codes(output.cut('m').0.trim_prefix("\x1b[")).color
}

fn expect_own_color_unless_white_or_black(red: Int, green: Int, blue: Int) {
  own = rounded(Style { color: :rgb(u8(red), u8(green), u8(blue)) })
  rgb = red * 0x10000 + green * 0x100 + blue
  for (ink, paper) in [(rgb, 0), (0, rgb)] {
    expect rounded(Tile { mark: "::", ink, paper }.style(:ansi16))
      == if is_white_or_black(own) { :usual } else { own }
  }
}

test "with 16 colors, any tile keeps its color, unless that's white or black" (color: [u8; 3]) {
  expect_own_color_unless_white_or_black(Int(color[0]), Int(color[1]), Int(color[2]))
}

test "with 16 colors, so does every gray, however it's tinted" {
  set_time_limit(120s)
  (red, green, blue) = (each(0, 1), each(0, 1), each(0, 1))
  for tint in 0..40 {
    for gray in 0..256 - tint {
      expect_own_color_unless_white_or_black(
        gray + red * tint,
        gray + green * tint,
        gray + blue * tint,
      )
    }
  }
}
