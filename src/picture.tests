import ./lenses { Lens }
import ./player { Player }

fn with_256_colors(seed: Int) -> Player {
  var player = Player(seed)
  player.app.palette = :ansi256
  player
}

fn is_hidden(style: Style) -> Bool {
  style.color == style.background and style.color is not :usual
}

// What can be seen of a square's mark.
fn seen_at(frame: tui.Frame, x: Int, y: Int) -> Text {
  line = frame.runs()[y + 1].flat_map(run => {
    run.text.char_list().map(mark => "{if is_hidden(run.style) { ' ' } else { mark }}")
  })

  line[x * 2..x * 2 + 2].join("")
}

fn hidden_marks(frame: tui.Frame) -> Text {
  frame.runs()
    .flat_map(line => line.filter(run => is_hidden(run.style)))
    .map(run => run.text.trim())
    .join("")
}

test "with 256 colors, bare ground and a faded trail can be seen after a season with no work" {
  set_time_limit(120s)
  var player = with_256_colors(1)
  player.press("\ryf".repeat(7) + "\r")
  land = player.frame()
  expect seen_at(land, 14, 13) == "::" and seen_at(land, 17, 2) == "::"
  expect seen_at(land, 16, 13) == "░░"
  for lens in Lens.all {
    expect player.press("").contains(lens.title) and hidden_marks(player.frame()) == ""
    player.press("\t")
  }
}
