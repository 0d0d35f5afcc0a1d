// The boxes that open over the map.
import extra/term_ui as ui
import extra/tui { Run, Style }
import ./app { App, Dialog }
import ./controls
import ./report
import ./slope { Structure }
import ./tiles

pub fn show(edit app: App, dialog: Dialog) {
  match dialog {
    :help => ui.dialog("help", "Switchbacks and Shortcuts", :fixed(76), () => {
      show_help(app)
      offer_to_close(edit app, "Enter")
      if ui.is_pressed(:enter) { app.dialog = none }
    })
    :season_report => {
      ui.dialog("report", "Season {app.game.date.season() - 1} is over", :fixed(62), () => {
        report.show_season(app)

        // This opens by itself, so the Enter that opened the trail mustn't close it if it's held.
        offer_to_close(edit app, "Esc")
      })
    }
    :confirm_no_work => ui.dialog("no work", "Open the trail with no work done?", () => {
      ui.label("This month's {app.game.crew.hours_left()} hours would be lost.")

      // Enter isn't an answer, so that holding it down can't spend a month.
      if ui.is_pressed(:char('y'), help: "open the trail") { app.open_trail() }
      if ui.is_pressed(:char('n'), help: "back to work")
          or ui.is_pressed(:escape)
          or ui.is_pressed(:char('q')) {
        app.dialog = none
      }

      ui.key_help()
    })
  }
}

pub fn ask_to_quit(edit app: App) {
  ui.dialog("quit", "Leave the slope?", () => {
    ui.label("The game isn't saved.")
    quit_or_stay(edit app)
    ui.key_help()
  })
}

// For a terminal that's too small. `ui.text` would give up some of the room to an ellipsis.
pub fn ask_to_quit_briefly(edit app: App) {
  ui.canvas((edit frame) => {
    for y, row in tui.wrap([Run { text: "Quit? y/n. The game isn't saved." }], frame.columns) {
      frame.put_row(0, y, row)
    }
  })

  quit_or_stay(edit app)
}

fn quit_or_stay(edit app: App) {
  // q isn't an answer, so that pressing it twice can't end the game.
  if ui.is_pressed(:char('y'), help: "quit") { ui.quit() }
  if ui.is_pressed(:char('n'), help: "stay") or ui.is_pressed(:escape) {
    app.is_asking_to_quit = false
  }
}

fn offer_to_close(edit app: App, suggested_key: Str) {
  ui.label("Press {suggested_key} to go on.", style: Style { dim: true }, align: :right)
  if ui.is_pressed(:escape) or ui.is_pressed(:char('q')) { app.dialog = none }
}

const story = """
  Walkers climb from P to ★ by whatever way suits them, and turn back if
  it's too hard. Boots kill plants, bare ground sheds rain, rain digs
  gullies, and gullies drive walkers onto fresh ground. Get people to the
  top, and keep the soil on the mountain. --wild starts with no trail.
  """

table advice(structure: Structure) -> Str {
  :trail => "Smooth. Lay it across the slope, in zigzags, to be gentle."
  :steps => "Ease a steep climb and hold the soil, but shed the rain."
  :drain => "A piece of trail that soaks up water and turns it aside."
  :brush => "Deters walkers, catches soil and shelters new plants."
}

const keys = """
  Everything wears out. Build it again to mend it, or press x to clear it.

  Arrows, hjkl  Move. 7, 9, 1 and 3 go diagonally, as on a number pad.
  r             Rake spare soil into a gully from a higher neighbor.
  Space         Start or stop repeating the last job as you move.
  p             Start a line, and again to peg it, or Esc to cancel.
                + and - set its steepest grade. x pulls a peg for free.
  g             Lay trail on the pegs in order, as far as time allows.
  u             Take back a job, a whole g, a line or a pulled peg.
  Tab           See the routes, the water, the footfalls or the soil.
  Enter         Open the trail for the month. Unused hours are lost.
                With no work done, it asks first.
  f             Skip to the end of the month.
  """

fn show_help(app: App) {
  ui.text(story)
  for (key, job) in controls.job_keys {
    :build(structure) = job else continue
    ui.styled_text([
      Run { text: "{key} ", style: Style { bold: true } },
      tiles.of_structure(structure).run(app.palette),
      Run { text: " {structure.name}    {advice(structure)}" },
    ])
  }

  ui.text(keys)
}
