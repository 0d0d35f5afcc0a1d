// The layout of the screen.
import extra/term_ui as ui
import extra/tui { Run, Style }
import ./answers { Answer }
import ./app { App }
import ./controls
import ./dialogs
import ./picture
import ./sidebar
import ./wording

const screen_columns = 80
const screen_rows = 24

const bold = Style { bold: true }
const dim = Style { dim: true }

// This runs again after every key or timer, so it changes the state only inside a handler.
pub fn show(edit app: App) {
  ui.with_size((columns, rows) => {
    if columns < screen_columns or rows < screen_rows {
      too_small(edit app)
      return
    }

    // The month stands still while a dialog is open.
    if app.dialog is none and not app.is_asking_to_quit { controls.handle(edit app) }

    margins = ((columns - screen_columns) / 2, (rows - screen_rows) / 2)
    ui.column(padding: margins, () => screen(app))
    if app.is_asking_to_quit {
      dialogs.ask_to_quit(edit app)
    } else if app.dialog is some(dialog) {
      dialogs.show(edit app, dialog)
    }
  })
}

fn too_small(edit app: App) {
  if app.is_asking_to_quit {
    dialogs.ask_to_quit_briefly(edit app)
  } else {
    ui.text("Make the terminal at least {screen_columns} by {screen_rows}, or press q to quit.")
    controls.handle_quit(edit app)
  }
}

fn screen(app: App) {
  game = app.game
  ui.row(gap: 2, () => {
    ui.label(wording.date(game.date), style: bold)
    ui.label(wording.forecast(game), width: :fill)
    ui.label("Switchbacks", style: dim)
  })

  ui.row(gap: 1, () => {
    picture.show(app)
    sidebar.show(app)
  })

  ui.label(wording.square(game, app.cursor))
  if app.answer is some(answer) {
    show_answer(answer)
  } else if app.line_start is not none {
    ui.label(wording.line(game.slope, app.limit, app.line()), style: bold)
  } else {
    ui.label(wording.news(game), style: Style { color: :yellow })
  }

  var hints = List<Run>()
  for (key, action) in controls.hints(app) {
    hints.push(Run { text: key, style: bold })
    hints.push(Run { text: " {action}  ", style: dim })
  }

  ui.styled_text(hints, wraps: false)
}

fn show_answer(answer: Answer) {
  match answer {
    :done(success) => ui.label(wording.success(success), style: Style { ..bold, color: :green })
    :refused(reason) => ui.label(wording.refusal(reason), style: Style { ..bold, color: :red })
  }
}
