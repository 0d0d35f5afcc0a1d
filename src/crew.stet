// The volunteers: what they can do in a month, and how long each job takes.
import ./answers { Refusal }
import ./grid { Spot, spot_count }
import ./slope { Plot, Slope, Structure, Work }

pub const hours_per_workday = 8

pub type Job = build(Structure) | clear | rake

pub table hours_to_build(structure: Structure) -> Size {
  :trail => 1
  :steps => 6
  :drain => 3
  :brush => 2
}

pub const hours_to_clear = 1
pub const hours_to_rake = 1

// A tread takes an hour longer for each this many centimeters that its spot is gullied.
const gully_cm_per_hour = 15

// Raking can take a spot down to this many centimeters below where it began.
const deepest_scrape = 5

spec fn can_spare(slope: Slope, spot: Spot) -> Int {
  kept = max(slope.ground.original[spot].soil - 5, 0)
  is_open = slope.plots[spot].obstacle is none and slope.plots[spot].work is none
  if is_open { max(slope.ground.layers[spot].soil - kept, 0) } else { 0 }
}

spec fn can_give(slope: Slope, from: Spot, gully: Spot) -> Bool {
  grid.are_neighbors(gully, from)
    and can_spare(slope, from) >= 1
    and slope.ground.height(from) - 1 >= slope.ground.height(gully) + 1
}

spec fn is_first_to_give(slope: Slope, source: Spot, gully: Spot) -> Bool {
  can_give(slope, source, gully) and every other: Spot {
    if can_give(slope, other, gully) {
      can_spare(slope, other) < can_spare(slope, source)
        or (can_spare(slope, other) == can_spare(slope, source) and other >= source)
    }
  }
}

// Says that the gully has gained just what `source` has lost, and nothing else has changed.
spec fn has_raked(before: Slope, after: Slope, source: Spot, gully: Spot) -> Bool {
  until_level = (before.ground.height(source) - before.ground.height(gully)) / 2
  units = min(min(can_spare(before, source), -before.ground.gain(gully)), until_level)
  after == Slope { ..before, ground: after.ground } and every spot: Spot {
    change = if spot == gully { units } else if spot == source { -units } else { 0 }
    after.ground.soil(spot) == before.ground.soil(spot) + change
      and after.ground.height(spot) == before.ground.height(spot) + change
  }
}

fn spare_soil(slope: Slope, spot: Spot) -> Size {
  plot = slope.plots[spot]
  if plot.obstacle is not none or plot.work is not none { return 0 }
  min(max(slope.ground.gain(spot) + deepest_scrape, 0), slope.ground.soil(spot))
}

// The neighbor with the most soil to spare. Soil only moves downhill, even when it's raked, so this
// passes over any that would be lower than the gully after giving it one unit.
fn rake_source(slope: Slope, gully: Spot) -> Spot? {
  claim if result is some(source) {
    is_first_to_give(slope, source, gully)
  } else {
    every other: Spot { not can_give(slope, other, gully) }
  }

  grid.neighbors(gully)
    .filter(next => slope.ground.height(next) - slope.ground.height(gully) >= 2)
    .filter(next => spare_soil(slope, next) > 0)
    .min_by(next => (-spare_soil(slope, next), next))
}

// Returns how long a job would take, or fails if it can't be done at that spot. Mending a structure
// takes half as long as building it.
pub fn hours_for(slope: Slope, spot: Spot, job: Job) -> Size {
  claim if succeeds { result >= 1 }

  plot = slope.plots[spot]
  if plot.obstacle is not none { fail Refusal.obstructed }
  if job is :rake {
    if slope.wear(spot) is not :gully { fail Refusal.not_a_gully }
    if rake_source(slope, spot) is none { fail Refusal.no_soil_to_rake }
    return hours_to_rake
  }

  :build(structure) = job else {
    if plot.work is none { fail Refusal.nothing_to_clear }
    return hours_to_clear
  }

  if structure is :brush and slope.is_landmark(spot) { fail Refusal.landmark }
  if plot.work == (Work { structure }) { fail Refusal.already_sound }

  hours = hours_to_build(structure)
  digging = if structure.is_tread { slope.ground.gully_depth(spot) / gully_cm_per_hour } else { 0 }
  digging + if plot.has(structure) { hours.ceil_div(2) } else { hours }
}

// One month's time.
pub type Crew { pub readonly workdays: Size, pub readonly hours_worked: Size = 0 }
  // The crew can't work more hours than the month has.
  claim @hours_worked <= @workdays * hours_per_workday

pub fn Crew.new(workdays: Size) -> Crew { Crew { workdays } }

pub fn Crew.hours_left(self) -> Size { @workdays * hours_per_workday - @hours_worked }

spec fn is_open_ground(slope: Slope, spot: Spot) -> Bool {
  slope.plots[spot].obstacle is none
    and slope.plots[spot].work is none
    and slope.ground.gain(spot) >= 0
    and spot != slope.trailhead
    and spot != slope.viewpoint
}

pub fn Crew.work(edit self, edit slope: Slope, spot: Spot, job: Job) {
  // A job that's refused costs nothing and changes nothing.
  claim if fails { self == old self and slope == old slope }

  // With a workday in hand, anything can be built on open ground.
  claim if job is :build(_) and is_open_ground(old slope, spot) and (old self).hours_left() >= 8 {
    succeeds
  }

  // A job that's done takes the time that was quoted, and leaves what was asked for.
  claim if succeeds {
    @hours_worked == old @hours_worked + hours_for(old slope, spot, job)
  }

  claim if succeeds {
    match job {
      :build(structure) => slope.plots[spot].work == Work { structure, condition: 100 }
      :clear => slope.plots[spot].work is none
      :rake => slope.ground.soil(spot) > (old slope).ground.soil(spot)
    }
  }

  // A gully can be raked just when there's soil to be had and an hour left, which it takes.
  claim if job is :rake {
    succeeds
      == ((old slope).plots[spot].obstacle is none
        and (old slope).ground.gain(spot) <= -8
        and rake_source(old slope, spot) is not none
        and (old self).hours_left() >= 1)
  }

  claim if job is :rake and succeeds {
    @hours_worked == old @hours_worked + 1
      and rake_source(old slope, spot) is some(source)
      and has_raked(old slope, slope, source, spot)
  }

  // No job makes a new gully, fills a spot above where it began or moves soil uphill.
  claim every other: Spot {
    if slope.wear(other) is :gully { (old slope).wear(other) is :gully }
  }

  claim every other: Spot {
    slope.ground.gain(other) <= max((old slope).ground.gain(other), 0)
  }

  claim slope.ground.has_only_sunk_since((old slope).ground)

  // Only raking moves soil, and no job touches another plot or lengthens the month.
  claim job is :rake or slope.ground == (old slope).ground, @workdays == old @workdays
  claim every other in 0..spot_count {
    other == spot or slope.plots[other] == (old slope).plots[other]
  }

  needed = hours_for(slope, spot, job)
  if needed > @hours_left() { fail Refusal.out_of_time(needed) }

  @hours_worked += needed
  edit plot = slope.plots[spot]
  match job {
    :build(structure) => {
      plot.work = Work { structure }
      if structure.is_tread { plot.plants = 0 }
    }
    :clear => plot.work = none
    :rake => rake(edit slope, spot)
  }
}

fn rake(edit slope: Slope, gully: Spot) {
  source = rake_source(slope, gully) else panic("hours_for found soil to rake")
  wanted = min(spare_soil(slope, source), slope.ground.gully_depth(gully))
  _ = slope.ground.slide(source, gully, wanted)
}
