import ./crew { Job }
import ./game { Game }
import ./grid { Spot }
import ./helpers { figures }
import ./lenses { Lens }
import ./player { Player, escape, skip_month }
import ./report
import ./screens { legend, shows, styles_of }

const up = "\x1b[A"
const left = "\x1b[D"
const home = "\x1b[H"
const end = "\x1b[F"
const page_up = "\x1b[5~"
const page_down = "\x1b[6~"

test "the first screen has the trail and the view, with the cursor at the trailhead" {
  var player = Player()
  text = player.press("")
  expect text.contains("░░") and text.contains("★") and text.contains("[] trailhead")
}

test "the first month in README.md goes as it says" {
  var player = Player(1)
  expect player.press("\t\t").contains("Where rain runs")
  expect player.press("{left.repeat(3)}d7d9d").contains("23 h left")

  may = player.press("\rf")
  expect may.contains("May, season 1") and shows(may, "Soil lost 12 17")
  expect may.contains("Last month: 11 reached the top, 1 turned back, 12 units of soil lost.")
}

test "the top line names the storm that's coming" {
  var player = Player()
  (downpours, name) = each((3, "a storm"), (4, "a heavy storm"))
  var seed = 0
  while Game(seed).forecast.downpours != downpours { seed += 1 }
  player.app = App.new(seed)
  expect player.press("").contains("walkers, then {name} ")
}

test "slope 4's forecasts go from a shower to a cloudburst" {
  set_time_limit(120s)
  var player = Player(4)
  for (months_later, month, storm) in [
    (0, "April", "a storm"),
    (1, "May", "a shower"),
    (2, "July", "a heavy storm"),
    (3, "October", "a cloudburst"),
  ] {
    top_line = player.press(skip_month.repeat(months_later)).lines()[0]
    expect top_line.starts_with(month) and top_line.contains("then {storm} ")
  }
}

test "arrows, letters and the number pad move the cursor, which stops at the edge" {
  var player = Player()
  start = player.app.cursor
  player.press("{up}k9h")
  expect player.app.cursor == grid.offset(start, 0, -3)
  player.press("kh".repeat(30))
  expect player.app.cursor == grid.at(0, 0)
}

test "Home, End, Page Up and Page Down move diagonally, and stop at the edge" {
  var player = Player()
  for (key, presses, x, y) in [
    (home, 2, 11, 17),
    (page_up, 3, 14, 14),
    (end, 1, 13, 15),
    (page_down, 4, 17, 19),
    (page_down, 1, 17, 19),
  ] {
    player.press(key.repeat(presses))
    expect player.app.cursor == grid.at(x, y)
  }
}

test "the game is centered in a larger terminal" {
  var player = Player()
  rows = player.resize((100, 30)).lines()
  expect rows[3].starts_with(" ".repeat(10) + "April, season 1")
  expect rows[26].contains("? help  q quit")
}

test "a terminal of any size shows the game or says that it's too small" (columns: u8, rows: u8) {
  var player = Player()
  player.session.resize((Int(columns), Int(rows)))
  text = player.press("")
  expect text.contains("★") == (columns >= 80 and rows >= 24)
  if 20 <= columns < 80 and rows >= 4 { expect text.contains("Make the terminal") }
}

test "a job's key does it at the cursor, and u takes it back" {
  var player = Player()
  expect player.press("d").contains("drain, 100% sound")
  expect player.press("s").contains("23 h left")
  expect player.press("").contains("████ ████ ███▌ ····")
  expect player.press("kku").contains("drain, 100% sound")
  player.press("uu")
  expect player.app.game == App.new(1).game
}

test "the screen gives the state of the square at the cursor, and what each job would take there" {
  set_time_limit(120s)
  var player = Player()
  player.press(skip_month.repeat(6))
  slope = player.app.game.slope
  spot = grid.spots
      .filter(each => slope.plots[each].work is none)
      .min_by(each => slope.ground.gain(each))
    else panic("the whole slope is built on")

  player.app.cursor = spot
  soil = slope.ground.layers[spot].soil
  depth = slope.ground.original[spot].soil - soil
  text = player.press("")
  expect depth >= 15
  expect text.contains("[] gully, {slope.plots[spot].plants}% plants · soil {soil} cm (-{depth})")
  expect text.contains("steps {6 + depth / 15} h") and text.contains("3 workdays, 24 h left")
  expect player.press("s").contains("3 workdays, {18 - depth / 15} h left")
}

test "the trail at the trailhead is flagged when it needs mending" {
  set_time_limit(120s)
  var player = Player(0)
  expect player.press(skip_month.repeat(5)).contains("[] trailhead · trail, 23% sound")
  expect player.press("k").contains("P!")
}

test "the screen says why a job was refused, until the cursor moves" {
  var player = Player()
  expect player.press("b").contains("have to stay open")
  expect not player.press("k").contains("have to stay open")
  expect player.press("j" + "sx".repeat(4) + "s").contains("That takes 6 h")
}

fn dimmed_jobs(edit player: Player) -> Text {
  frame = player.frame()
  ["trail", "steps", "drain", "brush", "clear", "rake"]
    .filter(
      name => frame.runs()[3..9]
        .any(row => row.any(run => run.style.dim and run.text.contains(name)))
    )
    .join(" ")
}

test "a refusal is in bold red, and the sidebar dims the jobs that make no sense at the cursor" {
  var player = Player()
  expect player.press("xx").contains("31 h left")
  expect styles_of(player.frame(), "Nothing is built there.") == [Style { color: :red, bold: true }]
  expect dimmed_jobs(edit player) == "brush clear rake"

  screen = player.press("tt")
  expect screen.contains("That needs no mending.") and screen.contains("30 h left")
  expect dimmed_jobs(edit player) == "trail brush rake"
}

test "Space repeats the last job wherever the cursor goes, until it's pressed again" {
  var player = Player()
  expect player.press("d hh").contains("3 h repeat")
  player.press(" hh")
  expect player.app.game.slope.plots.count(plot => plot.has(:drain)) == 3
}

test "once the trail is open, nothing can be built or taken back" {
  var player = Player()
  player.press("d \r")
  opened = player.app.game
  player.press("utsxhb h\r")
  expect player.app.game == opened
  expect player.press("fu").contains("May, season 1")
}

test "a month comes out the same whether it's watched or skipped" {
  set_time_limit(120s)
  var watcher = Player(), skipper = Player(), seen = ""
  watcher.press("d\r")
  while watcher.app.game.phase is not :working {
    watcher.session.advance(watcher.session.next_timeout() else panic("the month has stalled"))
    seen.add(watcher.press(""))
  }

  expect seen.contains("h↑") and seen.contains("h↓") and seen.contains("¦")
  expect skipper.press("d\rff").contains("Last month: ")
  expect watcher.app.game == skipper.app.game and watcher.app.untended == skipper.app.untended
}

test "Tab goes around the views, and looking changes nothing" {
  var player = Player()
  player.press(skip_month)
  game = player.app.game
  for title in ["Likely routes", "Where rain runs", "All footfalls", "Soil moved", "The land"] {
    text = player.press("\t")
    expect text.contains(title) and not text.contains("…")
  }

  expect player.press("\x1b[Z").contains("Soil moved") and player.app.game == game
}

test "the sidebar lists raking, and leaves room for each view's legend and the lines below the map" {
  var player = Player(is_wild: true)
  player.press(each("", "pp"))
  for _ in Lens.all {
    rows = player.press("\t").lines()
    expect rows[8].ends_with("r    rake 1 h")
    expect rows[21].starts_with("[] trailhead") and rows[23].contains("q quit")
    for i, entry in player.app.lens.legend(player.app.game.slope) {
      expect rows[16 + i].ends_with(entry.meaning)
    }
  }
}

test "the legend follows the walkers and the rain, and then goes back to the land" {
  set_time_limit(120s)
  var player = Player()
  expect legend(player.press("d\r")) == ["The land", "runner", "hiker", "family", "elder"]

  while player.app.game.phase is :walking { player.app.advance() }
  screen = player.press("")
  expect legend(screen) == ["Where rain runs", "trickle", "stream", "torrent"]
  expect screen.contains("The rain finds the bare ground.")

  may = player.press("f")
  expect may.contains("May, season 1") and legend(may)[..2] == ["The land", "meadow"]
}

test "another view keeps its legend through the walkers and the rain" {
  set_time_limit(120s)
  var player = Player()
  player.press("vvvd\r")
  while player.app.game.phase is not :working {
    expect legend(player.press(""))
      == ["All footfalls", "1 or more", "20 or more", "100 or more", "400 or more"]
    player.app.advance()
  }
}

test "the likely routes change as soon as brush is laid across a shortcut" {
  var player = Player()
  before = player.press("\t")
  squares = player.app.lens.map(player.app.game.slope)
  shortcut = squares.find_where(tile => tile.mark == "r ") else panic("no shortcut")
  player.app.cursor = shortcut
  player.press("b")
  expect before.contains("runner ")
  expect player.app.lens.map(player.app.game.slope)[shortcut].mark == "##"
}

test "a crew that does nothing ends the season level with no crew" {
  set_time_limit(120s)
  var player = Player()
  expect not player.press(skip_month.repeat(6)).contains("is over")
  text = player.press(skip_month)
  expect text.contains("Season 1 is over") and text.count("missed") == 3 and not text.contains("…")
  expect player.app.game == player.app.untended

  // Keys don't reach the slope behind the report, and closing it doesn't open the trail.
  expect not player.press("d\r{escape}").contains("is over")
  expect player.app.game == player.app.untended and player.app.game.phase is :working
}

test "a wild slope suggests pegging, and is just as wild with no crew" {
  set_time_limit(120s)
  var player = Player(is_wild: true)
  text = player.press("")
  expect text.contains("Press p to peg") and not text.contains("…")
  expect text.count("░░") == 1  // That's the sidebar's sample.

  player.press(skip_month)
  expect figures(player.app.game) == (7, 5, 38, 2) and player.app.untended == player.app.game
  player.press(skip_month.repeat(6))
  expect figures(player.app.game) == (113, 85, 593, 28) and player.app.untended == player.app.game
  expect report.farewell(player.app).starts_with("Wild slope 1 in April, season 2\n")
}

test "the crew's work never reaches the slope with no crew, which keeps to the same month" {
  set_time_limit(120s)
  var player = Player(), alone = App.new(1).game
  player.press(each("kb hhjj", "s kkkk"))
  for _ in 0..2 {
    player.press(skip_month)
    alone.finish_month()
    expect player.app.untended == alone and player.app.game != alone
    expect player.app.game.forecast == alone.forecast
  }
}

test "the help fits on the screen, and holds up the month while it's open" {
  var player = Player()
  text = player.press("\ry?")
  expect text.contains("Boots kill plants")
    and text.contains("With no work done, it asks first.")
    and text.contains("--wild")
    and text.contains("r             Rake spare soil into a gully from a higher neighbor.")
    and text.contains("x pulls a peg for free.")
    and text.contains("Lay trail on the pegs")
    and text.contains("Press Enter")
    and not text.contains("…")

  paused = player.app.game
  player.session.advance(10s)
  expect not player.press("f\r").contains("Boots kill plants")
  expect player.app.game == paused
}

test "the month stands still while the terminal is too small, or it asks about quitting" {
  var player = Player()
  player.press("\ry")
  paused = player.app.game
  if each(true, false) { player.session.resize((79, 24)) } else { player.press("q") }
  player.press("")
  player.watch(10s)
  expect player.app.game == paused

  player.session.resize((80, 24))
  player.press("n")
  player.watch(1s)
  expect player.app.game != paused
}

test "q asks first if there's anything to lose" {
  var player = Player()
  expect player.press("{each("d", "\ry", skip_month)}q").contains("Leave the slope?")
  expect not player.press("n").contains("Leave the slope?") and not player.session.has_quit()
  player.press("qy")
  expect player.session.has_quit()
}

type Choices = List<u8> where it.size <= 60

test "whatever keys are pressed, the two slopes keep to one month" (choices: Choices) {
  set_time_limit(120s)
  var player = Player()
  player.press("")
  for choice in choices {
    events = player.session.active_events()
    player.session.send_event(events[choice % events.size])
    player.press("")
    if player.session.has_quit() { return }
    expect player.app.game.date == player.app.untended.date
    expect player.app.game.phase is :working or player.app.undo_stack.is_empty()
  }
}

type Action = move(u8) | work(Job) | undo | look | hesitate
type Actions = List<Action> where it.size <= 20

// What a player does in a month, and how many of its strides they watch before they skip the rest.
data Turn { actions: Actions, watched: u8 }

fn key_for(job: Job) -> Str {
  match job {
    :build(structure) => structure.name.first_bytes(1)
    :clear => "x"
    :rake => "r"
  }
}

fn after_jobs(take game: Game, jobs: [(Spot, Job)]) -> Game? {
  for (spot, job) in jobs {
    game.work(spot, job) catch _ { return none }
  }

  game
}

test "a game depends only on its seed, and the jobs that weren't refused or undone" (
  turns: [Turn; 2],
) {
  set_time_limit(120s)
  var player = Player(), replay = Game(1), alone = Game(1)
  for turn in turns {
    var kept = List<(Spot, Job)>()
    for action in turn.actions {
      match action {
        :move(digit) => player.press("{digit % 9 + 1}")
        :look => player.press("\t")
        :hesitate => if kept.is_empty() { player.press("\rn") } else { player.press("qn") }
        :undo => {
          _ = kept.pop()
          player.press("u")
        }
        :work(job) => {
          kept.push((player.app.cursor, job))
          if after_jobs(replay, kept) is none { _ = kept.pop() }
          player.press(key_for(job))
        }
      }

      expect after_jobs(replay, kept) == player.app.game
    }

    player.press(if kept.is_empty() { "\ry" } else { "\r" })
    for _ in 0..turn.watched % 16 { player.watch(50ms) }
    player.press("f")

    replay = after_jobs(replay, kept) else panic("none of these jobs was refused")
    replay.finish_month()
    alone.finish_month()
    expect player.app.game == replay and player.app.untended == alone
  }
}
