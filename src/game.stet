// One slope through the months. In each, the crew works, the walkers come, and then a storm does.
part proofs/game

import ./answers { Refusal, Success }
import ./calendar { Date, Forecast }
import ./crew { Crew, Job, hours_for }
import ./grid { Spot }
import ./ground { Ground }
import ./slope { Plot, Slope, Work }
import ./storm
import ./terrain
import ./walkers { Crowd }

const strides_between_arrivals = 2

pub type Phase = working | walking | raining(downpours_done: Size)

pub data Tally { reached_top: Size = 0, turned_back: Size = 0, soil_lost: Size = 0 }

spec fn Tally.walkers(self) -> Int { @reached_top + @turned_back }

pub fn Tally.since(self, earlier: Tally) -> Tally {
  Tally {
    reached_top: @reached_top - earlier.reached_top,
    turned_back: @turned_back - earlier.turned_back,
    soil_lost: @soil_lost - earlier.soil_lost,
  }
}

pub type Game {
  pub readonly seed: Int,
  pub readonly is_wild: Bool,
  pub readonly slope: Slope,
  pub readonly date: Date,
  pub readonly forecast: Forecast,
  pub readonly crew: Crew,
  pub readonly phase: Phase = :working,
  pub readonly crowd: Crowd = Crowd(),
  // Where trail is to be laid, in order. They're only a plan, so they aren't part of the slope.
  pub readonly pegs: List<Spot> = [],
  // How long this month's walking has lasted.
  strides: Size = 0,
  // The tally at the start of each month, including this one.
  tallies: List<Tally> = [Tally {}],
}
  claim @crew.workdays == @date.month().workdays

  // Nobody is on the slope while the crew works or the rain falls.
  claim @phase is :walking or (@crowd.climbing.is_empty() and @crowd.descending.is_empty())

  // A square has at most one peg, and only if it's unpaved and has no obstacle.
  claim every peg in @pegs {
    @pegs.count(each => each == peg) == 1 and can_pave(@slope.plots[peg])
  }

  // Each month begins with a record of the tally, and its visitors set out once each.
  claim @tallies.size == @date.index + 1
  claim @tallies.last() is some(start) and match @phase {
    :working => @strides == 0
      and (start.reached_top, start.turned_back) == (@crowd.reached_top, @crowd.turned_back)
      and start.soil_lost == @slope.ground.lost
    :walking => @crowd.set_out
      == start.walkers() + min(@strides.ceil_div(strides_between_arrivals), @forecast.visitors.size)
    :raining(_) => @crowd.set_out == start.walkers() + @forecast.visitors.size
  }

spec fn can_pave(plot: Plot) -> Bool { plot.obstacle is none and not plot.is_tread() }

pub fn Game.new(seed: Int, is_wild: Bool = false) -> Game {
  date = Date { index: 0 }
  Game {
    seed,
    is_wild,
    slope: terrain.generate(seed, is_wild),
    date,
    forecast: calendar.forecast(seed, date),
    crew: Crew(date.month().workdays),
  }
}

// Two slopes' months go at different speeds, so partway through one this isn't a fair comparison.
pub fn Game.tally_including_this_month(self) -> Tally {
  Tally {
    reached_top: @crowd.reached_top,
    turned_back: @crowd.turned_back,
    soil_lost: @slope.ground.lost,
  }
}

pub fn Game.tally_of_whole_months_before(self, date: Date) -> Tally {
  require date.index <= @date.index

  @tallies[date.index]
}

pub fn Game.tally_of_last_whole_months(self, months: Size) -> Tally {
  require months <= @date.index

  @tallies[@date.index].since(@tallies[@date.index - months])
}

// Says that trail has been laid on these squares, and that the slope is otherwise as it was.
spec fn has_laid_trail(before: Slope, after: Slope, squares: [Spot]) -> Bool {
  after == Slope { ..before, plots: after.plots } and every spot: Spot {
    after.plots[spot]
      == if squares.has(spot) {
        Plot { ..before.plots[spot], plants: 0, work: Work { structure: :trail } }
      } else {
        before.plots[spot]
      }
  }
}

// The hours that trail takes on an unpaved square.
spec fn trail_hours(ground: Ground, spot: Spot) -> Int { 1 + ground.gully_depth(spot) / 15 }

// What asking for a job comes to, on a given square.
pub type Task = job(Job) | pull_peg

pub fn Game.task_at(self, spot: Spot, job: Job) -> Task {
  if job is :clear and @pegs.has(spot) { :pull_peg } else { :job(job) }
}

const hours_to_pull_peg = 0

// Returns how long a task would take, or fails if it can't be done at that spot.
pub fn Game.quote(self, spot: Spot, task: Task) -> Size {
  match task {
    :job(job) => hours_for(@slope, spot, job)
    :pull_peg => hours_to_pull_peg
  }
}

// How long a task takes with no mending or digging.
pub fn Task.usual_hours(self) -> Size {
  match self {
    :job(job) => job.usual_hours()
    :pull_peg => hours_to_pull_peg
  }
}

pub fn Game.work(edit self, spot: Spot, job: Job) -> ignorable Success? {
  require @phase is :working

  // A task that's refused changes nothing, and one that's done takes the time that was quoted.
  spec task = (old self).task_at(spot, job)
  claim if fails { self == old self }
  claim if succeeds {
    @crew.hours_worked == (old @crew).hours_worked + (old self).quote(spot, task)
  }

  // A peg goes just when it's pulled or paved, and the others keep their order. Pulling one is
  // free, and leaves whatever is built there.
  spec other_pegs = (old @pegs).filter(peg => peg != spot)
  claim match task {
    :job(_) => @pegs == if @slope.plots[spot].is_tread() { other_pegs } else { old @pegs }
    :pull_peg => succeeds and self == Game { ..old self, pegs: other_pegs }
  }

  // Only raking moves soil, and only downhill. It leaves the pegs, and reports just what it moved.
  claim job is :rake or @slope.ground == (old @slope).ground
  claim @slope.ground.has_only_sunk_since((old @slope).ground)
  claim if job is :rake { @pegs == old @pegs }
  claim if job is :rake and succeeds {
    result == :raked(@slope.ground.soil(spot) - (old @slope).ground.soil(spot))
  }

  // What `t` does on an unpaved square, in the same terms as `build_on_pegs`.
  claim if job == :build(:trail) and can_pave((old @slope).plots[spot]) {
    spec hours = trail_hours((old @slope).ground, spot)
    succeeds == (hours <= (old @crew).hours_left())
      and if succeeds {
        has_laid_trail(old @slope, @slope, [spot])
          and @crew.hours_worked == (old @crew).hours_worked + hours
      }
  }

  match @task_at(spot, job) {
    :job(_) => {
      success = @crew.work(edit @slope, spot, job)
      if @slope.plots[spot].is_tread() { @pegs.retain(peg => peg != spot) }
      success
    }
    :pull_peg => {
      @pegs.retain(peg => peg != spot)
      none
    }
  }
}

// Pegs each unpaved square of a line that has no peg yet.
pub fn Game.peg(edit self, line: [Spot]) {
  require @phase is :working
  require line.all(spot => @slope.plots[spot].obstacle is none)

  // Pegs take no hours and change nothing else, and earlier ones keep their places.
  claim self == Game { ..old self, pegs: @pegs }, (old @pegs).is_prefix_of(@pegs)
  claim every spot: Spot {
    @pegs.has(spot)
      == ((old @pegs).has(spot) or (line.has(spot) and not @slope.plots[spot].is_tread()))
  }

  for spot in line {
    if not @slope.plots[spot].is_tread() { @pegs.push_unique(spot) }
  }
}

// Lays trail on the pegs in order, up to the first that there's no time for, and returns how many
// squares it laid. It's refused if it can lay none.
pub fn Game.build_on_pegs(edit self) -> Size {
  require @phase is :working

  claim if fails { self == old self }
  claim self == Game { ..old self, slope: @slope, crew: @crew, pegs: @pegs }

  // It leaves the slope and the hours that `t` would on the first pegs, and the rest stay.
  claim if succeeds {
    1 <= result <= (old @pegs).size
      and @pegs == (old @pegs)[result..]
      and has_laid_trail(old @slope, @slope, (old @pegs)[..result])
      and @crew.hours_worked
        == (old @crew).hours_worked
          + (old @pegs)[..result].sum(peg => trail_hours((old @slope).ground, peg))
  }

  // It only stops, or is refused, when there's no peg left or no time for the next.
  claim if @pegs.first() is some(next) { trail_hours(@slope.ground, next) > @crew.hours_left() }

  if @pegs.is_empty() { fail Refusal.no_pegs }

  var laid: Size = 0
  while @pegs.first() is some(peg) {
    // Nothing changes until a square is laid, which is why a refusal changes nothing.
    invariant laid > 0 or self == old self
    invariant laid <= (old @pegs).size, @pegs == (old @pegs)[laid..]

    // The slope has trail on just the pegs that have gone.
    invariant has_laid_trail(old @slope, @slope, (old @pegs)[..laid])

    proof only_the_first_goes(@pegs, peg)
    @work(peg, :build(:trail)) catch :out_of_time(needed) {
      if laid == 0 { fail Refusal.no_time_for_peg(needed) }
      break
    }

    laid += 1
  }

  laid
}

// Moves the month on by one stride of the walkers, or one downpour. The first call sends the crew
// home, and the last begins the next month.
pub fn Game.advance(edit self) {
  // Soil only moves downhill.
  claim @slope.ground.has_only_sunk_since((old @slope).ground)

  // Pegs last.
  claim @pegs == old @pegs

  // The crew gets no more time until the month is over.
  claim @crew == old @crew or @date == (old @date).next()

  // A month's tally has each of its visitors once, as reaching the top or as turning back.
  claim if @date != old @date {
    @tally_of_last_whole_months(1).walkers() == (old @forecast).visitors.size
  }

  match @phase {
    :working => @phase = :walking
    :walking => @walk()
    :raining(done) if done < @forecast.downpours => {
      storm.downpour(edit @slope)
      @phase = :raining(done + 1)
    }
    :raining(_) => @begin_next_month()
  }
}

pub fn Game.finish_month(edit self) {
  claim @slope.ground.has_only_sunk_since((old @slope).ground)

  @advance()
  while @phase is not :working { @advance() }
}

fn Game.walk(edit self) {
  proved require @phase is :walking

  @crowd.step(edit @slope)
  if @forecast.visitors.get(@strides / strides_between_arrivals) is some(visitor) {
    if @strides % strides_between_arrivals == 0 { @crowd.admit(visitor, @slope) }
  } else if @crowd.has_left() {
    @phase = :raining(0)
  }

  @strides += 1
}

fn Game.begin_next_month(edit self) {
  proved require @phase is :raining(_)

  @slope.age(@date.month().growth)
  @tallies.push(@tally_including_this_month())
  date = @date.next()
  @date = date
  @forecast = calendar.forecast(@seed, date)
  @crew = Crew(date.month().workdays)
  @strides = 0
  @phase = :working
}
