// The volunteers: what they can do in a month, and how long each job takes.
import ./answers { Refusal, Success }
import ./grid { Spot, spot_count }
import ./raking
import ./slope { Plot, Slope, Structure, Work }

pub const hours_per_workday = 8

pub type Job = build(Structure) | clear | rake

table hours_to_build(structure: Structure) -> Size {
  :trail => 1
  :steps => 6
  :drain => 3
  :brush => 2
}

const hours_to_clear = 1
const hours_to_rake = 1

// How long a job takes with no mending or digging.
pub fn Job.usual_hours(self) -> Size {
  match self {
    :build(structure) => hours_to_build(structure)
    :clear => hours_to_clear
    :rake => hours_to_rake
  }
}

// A tread takes an hour longer for each this many centimeters that its spot is gullied.
const gully_cm_per_hour = 15

// Returns how long a job would take, or fails if it can't be done at that spot.
pub fn hours_for(slope: Slope, spot: Spot, job: Job) -> Size {
  claim if succeeds { result >= 1 }

  plot = slope.plots[spot]
  if plot.obstacle is not none { fail Refusal.obstructed }
  match job {
    :build(structure) => hours_for_structure(slope, spot, structure)
    :clear if plot.work is none => fail Refusal.nothing_to_clear
    :clear => hours_to_clear
    :rake => {
      raking.check(slope, spot)
      hours_to_rake
    }
  }
}

// Mending a structure takes half as long as building it.
fn hours_for_structure(slope: Slope, spot: Spot, structure: Structure) -> Size {
  plot = slope.plots[spot]
  if structure is :brush and slope.is_landmark(spot) { fail Refusal.landmark }
  if plot.work == (Work { structure }) { fail Refusal.already_sound }

  hours = hours_to_build(structure)
  digging = if structure.is_tread { slope.ground.gully_depth(spot) / gully_cm_per_hour } else { 0 }
  digging + if plot.has(structure) { hours.ceil_div(2) } else { hours }
}

// One month's time.
pub type Crew { pub readonly workdays: Size, pub readonly hours_worked: Size = 0 }
  // The crew can't work more hours than the month has.
  claim @hours_worked <= @workdays * hours_per_workday

pub fn Crew.new(workdays: Size) -> Crew { Crew { workdays } }

pub fn Crew.hours_left(self) -> Size { @workdays * hours_per_workday - @hours_worked }

spec fn is_open_ground(slope: Slope, spot: Spot) -> Bool {
  slope.plots[spot].obstacle is none
    and slope.plots[spot].work is none
    and slope.ground.gain(spot) >= 0
    and spot != slope.trailhead
    and spot != slope.viewpoint
}

// The claims write out a workday's 8 hours and raking's 1, so they don't share a slip in a
// constant.
pub fn Crew.work(edit self, edit slope: Slope, spot: Spot, job: Job) -> ignorable Success? {
  // A job that's refused costs nothing and changes nothing.
  claim if fails { self == old self and slope == old slope }

  // With a workday in hand, anything can be built on open ground.
  claim if job is :build(_) and is_open_ground(old slope, spot) and (old self).hours_left() >= 8 {
    succeeds
  }

  // A job that's done takes the time that was quoted, and leaves what was asked for.
  claim if succeeds {
    @hours_worked == old @hours_worked + hours_for(old slope, spot, job)
  }

  claim if succeeds {
    match job {
      :build(structure) => slope.plots[spot].work == Work { structure, condition: 100 }
      :clear => slope.plots[spot].work is none
      :rake => raking.has_raked(old slope, slope, spot)
    }
  }

  // Only raking moves soil, and no job touches another plot or lengthens the month.
  claim job is :rake or slope.ground == (old slope).ground, @workdays == old @workdays
  claim every other in 0..spot_count {
    other == spot or slope.plots[other] == (old slope).plots[other]
  }

  // Soil only moves downhill, and no job makes a new gully or overfills an old one.
  claim slope.ground.has_only_sunk_since((old slope).ground)
  claim raking.has_done_no_harm(old slope, slope)

  // A gully can be raked just when there's soil to be had and an hour left, which it takes.
  claim if job is :rake {
    succeeds == (raking.can_rake(old slope, spot) and (old self).hours_left() >= 1)
      and if succeeds { @hours_worked == old @hours_worked + 1 }
  }

  needed = hours_for(slope, spot, job)
  if needed > @hours_left() { fail Refusal.out_of_time(needed) }

  @hours_worked += needed
  edit plot = slope.plots[spot]
  match job {
    :build(structure) => {
      plot.work = Work { structure }
      if structure.is_tread { plot.plants = 0 }
    }
    :clear => plot.work = none
    :rake => return :raked(raking.rake(edit slope, spot))
  }

  none
}
