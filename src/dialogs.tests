import ./game { Game, Tally }
import ./player { Player, after_idle_season, escape, skip_month, skip_season }
import ./screens { shows }

const full = (80, 24)
const small = (60, 20)

const short_question = "Quit? y/n. The game isn't saved."
const trail_question = "Open the trail with no work done?"

fn asks_to_quit(screen: Str) -> Bool {
  screen.contains("Leave the slope?") or screen.contains(short_question)
}

test "q asks in a terminal that's too small, and goes on asking once it has grown" {
  var player = Player(3)
  player.press("d")
  player.resize(small)
  expect player.press("q").contains(short_question) and not player.session.has_quit()

  player.press("n")
  screen = player.resize(full)
  expect not asks_to_quit(screen)
  expect screen.contains("drain, 100% sound") and screen.contains("29 h left")

  player.resize(small)
  player.press("q")
  expect player.resize(full).contains("Leave the slope?") and not player.session.has_quit()
  player.press("y")
  expect player.session.has_quit()
}

test "q does nothing at the question about quitting, at any size" {
  var player = Player()
  player.press("d")
  expect asks_to_quit(player.press("qqq")) and not player.session.has_quit()

  screen = player.press("n")
  expect screen.contains("drain, 100% sound") and screen.contains("29 h left")

  player.resize(small)
  expect asks_to_quit(player.press("qqq")) and not player.session.has_quit()
  player.press("y")
  expect player.session.has_quit()
}

test "before a game has begun, q quits at once at any size" {
  var player = Player(3)
  player.resize(each(small, full))
  player.press("q")
  expect player.session.has_quit()
}

test "the question about quitting stays open as the terminal shrinks, and can be answered there" {
  var player = Player()
  player.press("dq")
  expect player.resize(small).contains(short_question)
  player.resize(each(small, (1, 1), (0, 0)))
  player.press("nqq")
  expect not player.session.has_quit()
  player.press("y")
  expect player.session.has_quit()
}

test "a small terminal shows as much of the question as it has room for" {
  (size, shown) = each(
    ((32, 1), "Quit? y/n. The game isn't saved."),
    ((20, 2), "Quit? y/n. The game|isn't saved."),
    ((6, 6), "Quit?|y/n.|The|game|isn't|saved."),
    ((12, 2), "Quit? y/n.|The game"),
    ((10, 1), "Quit? y/n."),
    ((5, 1), "Quit?"),
    ((1, 1), "Q"),
  )

  var player = Player()
  player.press("d")
  player.resize(size)
  expect player.press("q").lines().join("|") == shown
}

test "after staying, everything is as it was, with whatever was open" {
  set_time_limit(120s)
  var player = Player()
  screen = player.press(each("d ", "db", "dp-l", "d?", "d\r", "\ryf\r", skip_season))
  before = player.app
  player.resize(small)
  player.press("qd\r?f")
  if each(true, false) { player.resize(full) }
  player.watch(10s)
  expect asks_to_quit(player.press("d\r?f"))

  player.press(each("n", escape))
  expect player.resize(full) == screen and player.app == before
}

test "Enter asks before it opens the trail with no work done, however long it's held" {
  var player = Player()
  var screen = player.press("\r")
  expect screen.contains(trail_question) and screen.contains("32 hours")
  expect screen.contains("y open the trail") and screen.contains("n back to work")
  expect player.press("\r\r\r\r\rd") == screen

  screen = player.press("n")
  expect screen.contains("April, season 1") and screen.contains("32 h left")
  expect not screen.contains(trail_question) and player.app.game == Game(1)

  expect player.press(skip_month).contains("May, season 1")
  expect player.app.game.tally_including_this_month()
    == Tally { reached_top: 11, turned_back: 1, soil_lost: 17 }
  expect player.app.game.slope.gully_count() == 0
}

test "a job that was refused or undone isn't work, but one hour is" {
  var player = Player()
  expect player.press("bdu\r").contains(trail_question)
  player.press(escape)
  expect not player.press("x\r").contains(trail_question)
  expect player.app.game.crew.hours_worked == 1 and player.app.game.phase is :walking
}

test "Enter too many times neither closes the season's report nor gives up April" {
  set_time_limit(120s)
  var player = Player()
  player.press(skip_month.repeat(6))
  season_report = player.press(each(skip_month, "d\rf") + "\r".repeat(5))
  expect season_report.contains("Season 1 is over")
    and season_report.contains("Press Esc to go on.")
  for row in ["Reached top 175", "Turned back 23", "Soil lost 386", "Gullies 37"] {
    expect shows(season_report, "{row} {row}")
  }

  player.resize(small)
  player.press("qn")
  expect player.resize(full) == season_report

  april = player.press("\r\r\r" + each(escape, "q"))
  expect april.contains("April, season 2") and april.contains("32 h left")
  expect not april.contains("is over") and not asks_to_quit(april)
  expect player.press("\r\r\rn") == april
  expect player.app.game.phase is :working and player.app.game.crowd.has_left()
}

test "Enter, Esc or q closes the help" {
  set_time_limit(120s)
  var player = after_idle_season()
  screen = player.press("")
  expect player.press("?").contains("Press Enter to go on.")
  expect player.press(each("\r", escape, "q")) == screen
}

test "the question is asked in every month, and names that month's hours" {
  set_time_limit(120s)
  var player = Player()
  for hours in [32, 24, 24, 16, 16, 24, 24] {
    expect player.press("\r").contains("This month's {hours} hours would be lost.")
    player.press("yf")
  }
}

test "other keys do nothing at that question, and going back to work changes nothing" {
  var player = Player()
  screen = player.press("b ")
  before = player.app
  question = player.press("\r")
  expect player.press("\rtsdbxrupg+- hjkl7913\tvV?fY") == question
  expect player.press(each("n", escape, "q")) == screen
  expect player.app == before and not player.session.has_quit()
}

// The steps that lead from one kind of screen to another.
table Step | keys: Str | size: (Int, Int)? {
  work     | "d"       | none
  refused  | "b"       | none
  undo     | "u"       | none
  draw     | "p"       | none
  peg      | "klllpp"  | none
  build    | "g"       | none
  clear    | "x"       | none
  enter    | "\r"      | none
  skip     | "f"       | none
  help     | "?"       | none
  quit     | "q"       | none
  yes      | "y"       | none
  no       | "n"       | none
  cancel   | escape    | none
  narrow   | ""        | (79, 24)
  shorten  | ""        | (80, 23)
  grow     | ""        | full
}

type Steps = List<Step> where it.size <= 20

fn Player.take_step(edit self, step: Step) {
  if step.size is some(size) { @resize(size) } else { @press(step.keys) }
}

// Takes the steps, and stops short of one that would quit.
fn after_steps(steps: [Step]) -> Player {
  var player = Player()
  for step in steps {
    var next = copy player
    next.take_step(step)
    if next.session.has_quit() { break }
    player = next
  }

  player
}

// Tries each key that the screen listens for, and passes on the player that it leaves.
fn for_each_key(player: Player, check: fn(tui.Key, Player)) {
  for event in player.session.active_events() {
    :key(key, _) = event else continue
    var next = copy player
    next.session.send_event(event)
    next.press("")
    check(key, next)
  }
}

test "on any screen, a game that has begun ends just when the player is asked and agrees" (
  steps: Steps,
) {
  set_time_limit(120s)
  opening: List<Step> = match each(0..3) {
    0 => [:work]
    1 => [:enter, :yes]
    else => [:peg]
  }

  var player = after_steps(opening + steps)
  if player.app.game == Game(1) { return }

  // Few steps end at the question by chance, so q goes on to close any dialog, and then to ask.
  for typed in ["", "q", "q"] {
    was_asked = asks_to_quit(player.press(typed))
    for_each_key(player, (key, next) => {
      expect next.session.has_quit() == (was_asked and key is :char('y'))
      if was_asked {
        expect next.app == App { ..player.app, is_asking_to_quit: key is not :char('n') | :escape }
      }
    })
  }

  expect asks_to_quit(player.press(""))
}

test "on any screen, a whole month is given up just when the player is asked and agrees" (
  steps: Steps,
) {
  set_time_limit(120s)
  opening: List<Step> = if each(true, false) { [] } else { [:work, :enter, :skip] }
  var player = after_steps(opening + steps)
  game = player.app.game
  if game.phase is not :working or game.crew.hours_worked > 0 { return }

  was_asked = player.press("").contains(trail_question)
  for_each_key(player, (key, next) => {
    is_given_up = next.app.game.phase is not :working or next.app.game.date != game.date
    expect is_given_up == (was_asked and key is :char('y'))
  })
}

test "the season's report goes just when it's showing, and the player presses Esc or q" {
  set_time_limit(120s)
  var player = Player()
  player.press(skip_season)

  // The report is showing, then hidden by a small terminal and by the question, and then back.
  steps: List<Step> = [:grow, :narrow, :quit, :grow, :no]
  for step in steps {
    player.take_step(step)
    player.watch(10s)
    was_showing = player.press("").contains("Season 1 is over")
    expect player.app.dialog == :season_report
    for_each_key(player, (key, next) => {
      expect (next.app.dialog != :season_report) == (was_showing and key is :escape | :char('q'))
    })
  }
}
