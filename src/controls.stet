// What each key does, on the map and in the dialogs, and the timers that move the month on.
import extra/term_ui as ui
import extra/tui { Key, Keystroke }
import ./app { App }
import ./crew { Job }

const stride_time = 45ms
const downpour_time = 500ms
const limit_step = 5

// The digits are laid out as on a number pad.
const moves: List<(List<Key>, Int, Int)> = [
  ([:left, :char('h'), :char('4')], -1, 0),
  ([:right, :char('l'), :char('6')], 1, 0),
  ([:up, :char('k'), :char('8')], 0, -1),
  ([:down, :char('j'), :char('2')], 0, 1),
  ([:home, :char('7')], -1, -1),
  ([:page_up, :char('9')], 1, -1),
  ([:end, :char('1')], -1, 1),
  ([:page_down, :char('3')], 1, 1),
]

pub const job_keys: List<(Char, Job)> = [
  ('t', :build(:trail)),
  ('s', :build(:steps)),
  ('d', :build(:drain)),
  ('b', :build(:brush)),
  ('x', :clear),
  ('r', :rake),
]

pub fn handle(edit app: App) {
  for (keys, right, down) in moves {
    for key in keys {
      if ui.is_pressed(key) { app.move_cursor(right, down) }
    }
  }

  if ui.is_pressed(:tab) or ui.is_pressed(:char('v')) { app.lens = app.lens.turned(1) }
  if ui.is_pressed(:tab, mods: :shift) or ui.is_pressed(:char('V')) {
    app.lens = app.lens.turned(-1)
  }

  if ui.is_pressed(:char('?')) { app.dialog = :help }
  handle_quit(edit app)

  match app.game.phase {
    :working if app.line_start is not none => handle_drawing(edit app)
    :working => handle_work(edit app)
    :walking => if ui.every("stride", stride_time) { app.advance() }
    :raining(_) => if ui.every("downpour", downpour_time) { app.advance() }
  }

  // This isn't Enter, or a press that came a moment late would offer to skip next month's work.
  if app.game.phase is not :working and ui.is_pressed(:char('f')) { app.finish_month() }
}

pub fn handle_quit(edit app: App) {
  if ui.is_pressed(:char('q')) {
    if app.has_begun() { app.is_asking_to_quit = true } else { ui.quit() }
  }
}

fn handle_work(edit app: App) {
  for (key, job) in job_keys {
    if ui.is_pressed(:char(key)) { app.work(job) }
  }

  if ui.is_pressed(:char(' ')) { app.is_repeating = not app.is_repeating }
  if ui.is_pressed(:escape) { app.is_repeating = false }
  if ui.is_pressed(:char('u')) { app.undo() }
  if ui.is_pressed(:char('p')) { app.start_line() }
  if ui.is_pressed(:char('g')) { app.build_on_pegs() }
  if ui.is_pressed(:enter) { app.finish_work() }
}

fn handle_drawing(edit app: App) {
  if ui.is_pressed(:char('+')) { app.change_limit(limit_step) }
  if ui.is_pressed(:char('-')) { app.change_limit(-limit_step) }
  if ui.is_pressed(:char('p')) { app.peg_line() }
  if ui.is_pressed(:escape) { app.stop_drawing() }
}

// The ways out of a dialog. The screen offers each by its first key.
//
// A key that's held or doubled mustn't answer the dialog that it opened. So Enter neither gives up
// a month nor closes the report that ends one, and q doesn't quit.
pub table Choice | meaning: Str     | keys: List<Key> {
  close_help     | "go on"          | [:enter, :escape, :char('q')]
  close_report   | "go on"          | [:escape, :char('q')]
  open_trail     | "open the trail" | [:char('y')]
  back_to_work   | "back to work"   | [:char('n'), :escape, :char('q')]
  quit           | "quit"           | [:char('y')]
  stay           | "stay"           | [:char('n'), :escape]
}

pub fn Choice.key_name(self) -> Text {
  match @keys[0] {
    :enter => "Enter"
    :escape => "Esc"
    key => "{Keystroke { key }}"
  }
}

// Call this inside the dialog, which takes all keys while it's open.
pub fn handle_choices(edit app: App, choices: [Choice]) {
  for choice in choices {
    for i, key in choice.keys {
      if ui.is_pressed(key, help: if i == 0 { choice.meaning } else { "" }) {
        choose(edit app, choice)
      }
    }
  }
}

fn choose(edit app: App, choice: Choice) {
  match choice {
    :close_help | :close_report | :back_to_work => app.dialog = none
    :open_trail => app.open_trail()
    :quit => ui.quit()
    :stay => app.is_asking_to_quit = false
  }
}

// The keys that are worth a reminder just now, and what each does.
pub fn hints(app: App) -> List<(Str, Str)> {
  for_phase: List<(Str, Str)> = if app.game.phase is not :working {
    [("f", "finish the month")]
  } else if app.line_start is not none {
    [("←↑↓→", "move"), ("+/-", "limit"), ("p", "peg the line"), ("Esc", "cancel")]
  } else {
    // There's no room for both, and whoever has pegged a line knows how to move.
    first = if app.game.pegs.is_empty() { ("←↑↓→", "move") } else { ("g", "build") }
    [first, ("p", "peg"), ("Space", "repeat"), ("u", "undo"), ("Enter", "open")]
  }

  for_phase + [("Tab", "view"), ("?", "help"), ("q", "quit")]
}
