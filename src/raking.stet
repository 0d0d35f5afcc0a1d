// Raking soil into a gully from a higher square beside it. The code comes first, and then its spec.
import ./answers { Refusal }
import ./grid { Spot }
import ./slope { Slope }

// Raking can take a spot down to this many centimeters below where it began.
const deepest_scrape = 5

// Fails unless the spot is a gully, with soil to be had.
pub fn check(slope: Slope, spot: Spot) {
  if slope.wear(spot) is not :gully { fail Refusal.not_a_gully }
  if find_source(slope, spot) is none { fail Refusal.no_soil_to_rake }
}

// Rakes into a gully that has passed `check`, and returns how many units it moved.
pub fn rake(edit slope: Slope, gully: Spot) -> Size {
  source = find_source(slope, gully) else panic("check found soil to rake")
  wanted = min(spare_soil(slope, source), slope.ground.gully_depth(gully))
  slope.ground.slide(source, gully, wanted)
}

// The neighbor with the most soil to spare. Soil only moves downhill, even when it's raked, so this
// passes over any that would be lower than the gully after giving it one unit.
fn find_source(slope: Slope, gully: Spot) -> Spot? {
  claim if result is some(source) {
    is_first_to_give(slope, source, gully)
  } else {
    every other: Spot { not can_give(slope, other, gully) }
  }

  grid.neighbors(gully)
    .filter(next => slope.ground.height(next) - slope.ground.height(gully) >= 2)
    .filter(next => spare_soil(slope, next) > 0)
    .min_by(next => (-spare_soil(slope, next), next))
}

fn spare_soil(slope: Slope, spot: Spot) -> Size {
  plot = slope.plots[spot]
  if plot.obstacle is not none or plot.work is not none { return 0 }
  min(max(slope.ground.gain(spot) + deepest_scrape, 0), slope.ground.soil(spot))
}

// The spec writes out its own numbers: a gully has gained -8 cm or less, and a square can spare its
// soil down to 5 cm below where it began. If it used `gully_threshold` and `deepest_scrape`, a slip
// in either would change the code and the spec alike, and the proofs would still pass.

pub spec fn can_rake(slope: Slope, spot: Spot) -> Bool {
  slope.plots[spot].obstacle is none
    and slope.ground.gain(spot) <= -8
    and find_source(slope, spot) is not none
}

pub spec fn has_raked(before: Slope, after: Slope, gully: Spot) -> Bool {
  find_source(before, gully) is some(source) and has_moved_soil(before, after, source, gully)
}

// Says that there's no new gully, and that no spot has been filled above where it began.
pub spec fn has_done_no_harm(before: Slope, after: Slope) -> Bool {
  every spot: Spot {
    (after.wear(spot) is not :gully or before.wear(spot) is :gully)
      and after.ground.gain(spot) <= max(before.ground.gain(spot), 0)
  }
}

spec fn can_spare(slope: Slope, spot: Spot) -> Int {
  kept = max(slope.ground.original[spot].soil - 5, 0)
  is_open = slope.plots[spot].obstacle is none and slope.plots[spot].work is none
  if is_open { max(slope.ground.layers[spot].soil - kept, 0) } else { 0 }
}

spec fn can_give(slope: Slope, from: Spot, gully: Spot) -> Bool {
  grid.are_neighbors(gully, from)
    and can_spare(slope, from) >= 1
    and slope.ground.height(from) - 1 >= slope.ground.height(gully) + 1
}

spec fn is_first_to_give(slope: Slope, source: Spot, gully: Spot) -> Bool {
  can_give(slope, source, gully) and every other: Spot {
    if can_give(slope, other, gully) {
      can_spare(slope, other) < can_spare(slope, source)
        or (can_spare(slope, other) == can_spare(slope, source) and other >= source)
    }
  }
}

// Says that the gully has gained just what `source` has lost, and nothing else has changed.
spec fn has_moved_soil(before: Slope, after: Slope, source: Spot, gully: Spot) -> Bool {
  until_level = (before.ground.height(source) - before.ground.height(gully)) / 2
  units = min(min(can_spare(before, source), -before.ground.gain(gully)), until_level)
  after == Slope { ..before, ground: after.ground } and every spot: Spot {
    change = if spot == gully { units } else if spot == source { -units } else { 0 }
    after.ground.soil(spot) == before.ground.soil(spot) + change
      and after.ground.height(spot) == before.ground.height(spot) + change
  }
}
