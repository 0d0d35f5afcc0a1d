// switchbacks [--wild] [SEED]
//
// A game about keeping a mountain path from washing away.
import cli
import io
import screen_io { ScreenIo }
import terminal
import extra/term_ui as ui
import ./app { App }
import ./report
import ./view

// Maintain a mountain path that walkers and rainwater both want to straighten.
data Options {
  seed: Int?,  // chooses the slope, its weather and its walkers (random by default)
  wild: Bool,  // start with the old trail grown over
}

Options is cli.Cli { seed as "SEED" }

// A random seed is below this, so that it's easy to type again.
const random_seeds = 100_000

// How long the program has to finish after a signal such as SIGTERM.
const time_to_stop = 5s

const keys_only = ui.Options { uses_mouse: false, uses_alt: false }

// Takes over the terminal, runs the view until it ends, and then puts the terminal back.
fn run_on_screen(edit app: App) -> ui.Ending {
  (ending, received) = terminal.full_screen(time_to_stop, screen => with ScreenIo = screen.io() {
    ui.run(edit app, keys_only, (edit draft, edit provider) => with ui.View = edit provider {
      view.show(edit draft)
    })
  })

  // If a signal stopped the program, it exits by that signal once main has returned.
  if received is some(signal) { Signals.exit_with_signal(signal) }
  ending
}

fn main() -> u8 {
  options = cli.read<Options>("switchbacks") catch e { return cli.report(e) }
  var app = App.new(options.seed else Random.below(random_seeds), options.wild)
  app.palette = terminal.palette(:output)
  ending = run_on_screen(edit app) catch e {
    return io.report(1, "switchbacks: can't use the terminal: {e}")
  }

  Console.print(report.farewell(app))
  match ending {
    :quit => 0
    :interrupted => 130  // as a shell reports Ctrl-C
  }
}
