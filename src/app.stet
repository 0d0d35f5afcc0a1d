// The state of the interface, and what the player can do to it.
import colors { ColorSupport }
import ./answers { Answer, Refusal, Success }
import ./crew { Job }
import ./game { Game }
import ./grid { Spot }
import ./lenses { Lens }
import ./lines { Limit }
import ./slope { Plot, Structure }

pub type Dialog = help | season_report | confirm_no_work

pub data App {
  game: Game,
  // The same slope, walkers and weather, with no work ever done.
  untended: Game,
  dialog: Dialog? = none,
  // This question hides `dialog`, which comes back if the player stays.
  is_asking_to_quit: Bool = false,
  cursor: Spot,
  lens: Lens = :land,
  palette: ColorSupport = :true_color,
  // The last job that was asked for. While `is_repeating`, it's done wherever the cursor goes.
  job: Job = :build(:trail),
  is_repeating: Bool = false,
  // While a line is being drawn, it runs from here to the cursor.
  line_start: Spot? = none,
  limit: Limit = 25,
  // The answer to the last key, which is shown in place of the news.
  answer: Answer? = none,
  // Where the cursor was for each of this month's changes, and the game as it was before.
  undo_stack: List<(Spot, Frozen<Game>)> = [],
}

pub fn App.new(seed: Int, is_wild: Bool = false) -> App {
  game = Game(seed, is_wild)
  App { cursor: game.slope.trailhead, untended: game, game }
}

// Says that what was built is still there, or was plain trail and is now steps or a drain.
spec fn has_kept_work(before: Plot, after: Plot) -> Bool {
  before.work is none
    or after.work?.structure == before.work?.structure
    or (before.has(:trail) and (after.has(:steps) or after.has(:drain)))
}

pub fn App.move_cursor(edit self, right: Int, down: Int) {
  // Unless it repeats clearing, a move never destroys steps, a drain or brush, or buries trail.
  claim if not (old @is_repeating and old @job == :clear) {
    every spot: Spot {
      has_kept_work((old @game).slope.plots[spot], @game.slope.plots[spot])
    }
  }

  @cursor = grid.offset(@cursor, right, down) else return
  @answer = none
  if @is_repeating { @repeat_job() }
}

// A repeated job may mend its own kind or improve plain trail, but it replaces nothing else.
table may_repeat_over(built: Structure, wanted: Structure) -> Bool {
  :trail | :trail or :steps or :drain => true
  :steps | :steps                     => true
  :drain | :drain                     => true
  :brush | :brush                     => true
  _      | _                          => false
}

fn App.repeat_job(edit self) {
  if @job is :build(wanted)
      and @game.slope.plots[@cursor].work is some(built)
      and not may_repeat_over(built.structure, wanted) {
    @answer = :refused(:left_alone(built.structure, wanted))
  } else {
    @work(@job)
  }
}

pub fn App.work(edit self, job: Job) {
  @job = job
  spot = @cursor
  @attempt((edit game) => game.work(spot, job))
}

pub fn App.start_line(edit self) {
  if @game.slope.plots[@cursor].obstacle is not none {
    @answer = :refused(:blocked_start)
    return
  }

  @answer = none
  @is_repeating = false
  @line_start = @cursor
}

// The line that's being drawn, if there's one within the limit.
pub fn App.line(self) -> List<Spot>? {
  lines.shortest(@game.slope, @limit, try @line_start, @cursor)
}

pub fn App.change_limit(edit self, change: Int) {
  @limit = Limit.of(@limit + change) else return
  @answer = none
}

pub fn App.peg_line(edit self) {
  line = @line() else {
    @answer = :refused(:no_line(@limit))
    return
  }

  @stop_drawing()
  @attempt((edit game) => {
    game.peg(line)
    none
  })
}

pub fn App.stop_drawing(edit self) {
  @answer = none
  @line_start = none
}

pub fn App.build_on_pegs(edit self) {
  @attempt((edit game) => {
    squares = game.build_on_pegs()
    :laid(squares, game.pegs.size)
  })
}

// Makes a change to the game, and gives its answer. Unless it's refused, `undo` can take it back.
fn App.attempt(edit self, change: fn(edit Game) -> Success? fails Refusal) {
  before = Frozen.of(@game)
  success = change(edit @game) catch refusal {
    @answer = :refused(refusal)
    return
  }

  @answer = success.map(done => Answer.done(done))
  @undo_stack.push((@cursor, before))
}

pub fn App.undo(edit self) {
  @answer = none
  (spot, before) = @undo_stack.pop() else return
  @cursor = spot
  @game = before.value
}

// Opens the trail, or asks first if that would give up all of the month's workdays.
pub fn App.finish_work(edit self) {
  if @game.crew.hours_worked == 0 { @dialog = :confirm_no_work } else { @open_trail() }
}

// Sends the crew home, and lets the walkers come.
pub fn App.open_trail(edit self) {
  @dialog = none
  @undo_stack.clear()
  @is_repeating = false
  @answer = none
  @advance()
}

// Moves both slopes on. Their months differ in length, so the untended one waits or catches up.
pub fn App.advance(edit self) {
  date = @game.date
  if @untended.date == date { @untended.advance() }
  @game.advance()
  if @game.date == date { return }

  if @untended.date == date { @untended.finish_month() }
  if @game.date.season() > date.season() { @dialog = :season_report }
}

pub fn App.finish_month(edit self) {
  while @game.phase is not :working { @advance() }
}

// During a storm, the plain view of the land shows the water too.
pub fn App.shown_lens(self) -> Lens {
  if @lens is :land and @game.phase is :raining(_) { :water } else { @lens }
}

pub fn App.has_begun(self) -> Bool {
  @game.date.index > 0
    or @game.phase is not :working
    or @game.crew.hours_worked > 0
    or not @game.pegs.is_empty()
}
