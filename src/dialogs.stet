// The boxes that open over the map. Each names its choices, and `controls` has their keys.
import extra/term_ui as ui
import extra/tui { Run, Style }
import ./app { App, Dialog }
import ./controls { Choice }
import ./report
import ./slope { Structure }
import ./tiles

pub fn show(edit app: App, dialog: Dialog) {
  match dialog {
    :help => show_help(edit app)
    :season_report => show_report(edit app)
    :confirm_no_work => ask_about_no_work(edit app)
  }
}

fn show_help(edit app: App) {
  ui.dialog("help", "Switchbacks and Shortcuts", :fixed(76), () => {
    show_instructions(app)
    offer_to_close(edit app, :close_help)
  })
}

fn show_report(edit app: App) {
  ui.dialog("report", "Season {app.game.date.season() - 1} is over", :fixed(62), () => {
    report.show_season(app)
    offer_to_close(edit app, :close_report)
  })
}

fn ask_about_no_work(edit app: App) {
  ui.dialog("no work", "Open the trail with no work done?", () => {
    ui.label("This month's {app.game.crew.hours_left()} hours would be lost.")
    controls.handle_choices(edit app, [:open_trail, :back_to_work])
    ui.key_help()
  })
}

pub fn ask_to_quit(edit app: App) {
  ui.dialog("quit", "Leave the slope?", () => {
    ui.label("The game isn't saved.")
    controls.handle_choices(edit app, [:quit, :stay])
    ui.key_help()
  })
}

// For a terminal that's too small. `ui.text` would give up some of the room to an ellipsis.
pub fn ask_to_quit_briefly(edit app: App) {
  ui.canvas((edit frame) => {
    for y, row in tui.wrap([Run { text: "Quit? y/n. The game isn't saved." }], frame.columns) {
      frame.put_row(0, y, row)
    }
  })

  controls.handle_choices(edit app, [:quit, :stay])
}

fn offer_to_close(edit app: App, choice: Choice) {
  ui.label(
    "Press {choice.key_name()} to {choice.meaning}.",
    style: Style { dim: true },
    align: :right,
  )
  controls.handle_choices(edit app, [choice])
}

const story = """
  Walkers climb from P to ★ by whatever way suits them, and turn back if
  it's too hard. Boots kill plants, bare ground sheds rain, rain digs
  gullies, and gullies drive walkers onto fresh ground. Get people to the
  top, and keep the soil on the mountain. --wild starts with no trail.
  """

table advice(structure: Structure) -> Str {
  :trail => "Smooth. Lay it across the slope, in zigzags, to be gentle."
  :steps => "Ease a steep climb and hold the soil, but shed the rain."
  :drain => "A piece of trail that soaks up water and turns it aside."
  :brush => "Deters walkers, catches soil and shelters new plants."
}

const keys = """
  Everything wears out. Build it again to mend it, or press x to clear it.

  Arrows, hjkl  Move. 7, 9, 1 and 3 go diagonally, as on a number pad.
  r             Rake spare soil into a gully from a higher neighbor.
  Space         Start or stop repeating the last job as you move.
  p             Start a line, and again to peg it, or Esc to cancel.
                + and - set its steepest grade. x pulls a peg for free.
  g             Lay trail on the pegs in order, as far as time allows.
  u             Take back a job, a whole g, a line or a pulled peg.
  Tab           See the routes, the water, the footfalls or the soil.
  Enter         Open the trail for the month. Unused hours are lost.
                With no work done, it asks first.
  f             Skip to the end of the month.
  """

fn show_instructions(app: App) {
  ui.text(story)
  for (key, job) in controls.job_keys {
    :build(structure) = job else continue
    ui.styled_text([
      Run { text: "{key} ", style: Style { bold: true } },
      tiles.of_structure(structure).run(app.palette),
      Run { text: " {structure.name}    {advice(structure)}" },
    ])
  }

  ui.text(keys)
}
