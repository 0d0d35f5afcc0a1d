// The column beside the map: the crew's time, its jobs and the tally.
import extra/term_ui as ui
import extra/tui { Run, Style }
import ./app { App }
import ./controls
import ./crew { Crew, Job, hours_per_workday }
import ./game { Game }
import ./lenses { LegendEntry }
import ./tiles
import ./walkers { Kind }
import ./wording

const heading = Style { bold: true, color: :cyan }

pub fn show(app: App) {
  ui.column(width: :fill, () => {
    show_time(app.game.crew)
    for (key, job) in controls.job_keys { show_job(app, key, job) }
    show_pegs(app)
    show_tally(app)
    show_legend(app)
  })
}

// Each workday is a bar, with a block for every two hours.
fn show_time(crew: Crew) {
  ui.label("{crew.workdays} workdays, {crew.hours_left()} h left", style: heading)
  var bars = ""
  for hour in 0..crew.workdays * hours_per_workday by 2 {
    if hour > 0 and hour % hours_per_workday == 0 { bars.add(" ") }
    left = crew.hours_left() - hour
    bars.add(if left >= 2 { "█" } else if left == 1 { "▌" } else { "·" })
  }

  ui.label(bars, style: Style { color: :yellow })
}

// Shows what a job would take at the cursor. If it can't be done there, its usual time is dimmed.
fn show_job(app: App, key: Char, job: Job) {
  task = app.game.task_at(app.cursor, job)
  (sample, name) = match task {
    :job(:build(structure)) => (tiles.of_structure(structure).run(app.palette), structure.name)
    :job(:clear) => (Run { text: "  " }, "clear")
    :job(:rake) => (Run { text: "  " }, "rake")
    :pull_peg => (tiles.peg.run(app.palette), "pull")
  }

  hours: Size? = app.game.quote(app.cursor, task) catch _ { none }
  is_repeating = app.is_repeating and job == app.job
  runs: List<Run> = [
    Run { text: "{key} ", style: Style { bold: true } },
    sample,
    Run { text: " {name} {hours else task.usual_hours()} h ", style: Style { dim: hours is none } },
    Run { text: if is_repeating { "repeat" } else { "" }, style: Style { reverse: true } },
  ]

  ui.styled_text(runs, wraps: false)
}

// This row is also the pegs' legend, and is blank when there are none.
fn show_pegs(app: App) {
  if app.game.pegs.is_empty() {
    ui.label("")
    return
  }

  runs: List<Run> = [
    Run { text: "g ", style: Style { bold: true } },
    tiles.peg.run(app.palette),
    Run { text: " build {app.game.pegs.size.with_noun("peg", "pegs")}" },
  ]

  ui.styled_text(runs, wraps: false)
}

fn counts_so_far(game: Game) -> List<(Text, Size)> {
  wording.counts(game.tally_including_this_month(), game.slope.gully_count())
}

fn show_tally(app: App) {
  (tended, untended) = (counts_so_far(app.game), counts_so_far(app.untended))
  dim = Style { dim: true }
  ui.row(() => {
    ui.label("Your tally", style: heading, width: :fill)
    ui.label("no crew", style: dim)
  })

  for row, (name, count) in tended {
    ui.row(gap: 1, () => {
      ui.label(name, width: :fill)
      ui.label("{count}")
      ui.label("{untended[row].1}".pad_start(5), style: dim)
    })
  }
}

fn show_legend(app: App) {
  lens = app.shown_lens()
  entries = if lens is :land and app.game.phase is :walking {
    Kind.all.map(kind => LegendEntry { sample: tiles.walker(kind, '↑'), meaning: kind.name })
  } else {
    lens.legend(app.game.slope)
  }

  ui.label(lens.title, style: heading)
  for entry in entries {
    ui.styled_text([entry.sample.run(app.palette), Run { text: " {entry.meaning}" }], wraps: false)
  }
}
