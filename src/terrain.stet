// Makes a slope from a seed, with the worn zigzag trail that the crew inherits.
import random { Rng }
import shading
import ./grid { Spot, spot_count }
import ./ground { Ground, Layers }
import ./slope { Obstacle, Plot, Slope, Work }

const rise_per_row = 100

// A smooth random pattern over the map, whose bumps are about `scale` squares apart.
type Pattern { origin: shading.Vec2, scale: F32 }

fn Pattern.new(edit rng: Rng, scale: F32) -> Pattern {
  Pattern { origin: shading.vec2(F32(rng.below(1000)), F32(rng.below(1000))), scale }
}

// Returns a number from 0 to `highest`.
fn Pattern.at(self, spot: Spot, highest: Size) -> Size {
  place = shading.vec2(F32(grid.column(spot)), F32(grid.row(spot)))
  (shading.noise(@origin + place / @scale) * F32(highest)).to_int_clamped(0, highest)
}

fn make_ground(edit rng: Rng) -> Ground {
  ridges = Pattern(edit rng, 6.5)
  bumps = Pattern(edit rng, 2.3)
  depths = Pattern(edit rng, 5.0)
  Ground.new(List.filled_by(spot_count, spot => {
    rise = (grid.rows - 1 - grid.row(spot)) * rise_per_row
    Layers {
      bedrock: rise + ridges.at(spot, 220) + bumps.at(spot, 35),
      soil: 40 + depths.at(spot, 30),
    }
  }))
}

// Returns a line from the bottom row to the top one, which crosses the slope and doubles back.
fn zigzag(edit rng: Rng) -> List<Spot> {
  var x = rng.between(10, 17), heading = if rng.chance(0.5) { 1 } else { -1 }
  var line = List<Spot>()
  for y in reverse 0..grid.rows {
    line.push(grid.at(x, y))
    room = if heading > 0 { grid.columns - 1 - x } else { x }
    if room <= rng.between(4, 9) {
      heading = -heading
    } else {
      for _ in 0..rng.between(1, 3) {
        x += heading
        line.push(grid.at(x, y))
      }
    }

    x += heading
  }

  line
}

fn pick_obstacle(edit rng: Rng, is_wooded: Bool) -> Obstacle? {
  if rng.chance(if is_wooded { 0.3 } else { 0.015 }) { return :pine }
  if rng.chance(0.03) { :boulder } else { none }
}

// A diagonal stride passes between two squares. If both had an obstacle, they'd bar the way for
// good, since the crew can't shift either.
fn leave_gap(edit plots: [Plot; spot_count], from: Spot, to: Spot) {
  beside_from = grid.at(grid.column(to), grid.row(from))
  beside_to = grid.at(grid.column(from), grid.row(to))
  if plots[beside_to].obstacle is not none { plots[beside_from].obstacle = none }
}

// On a wild slope, the old trail has grown over with short turf.
pub fn generate(seed: Int, is_wild: Bool = false) -> Slope {
  var rng = random.new(seed)
  ground = make_ground(edit rng)
  woods = Pattern(edit rng, 4.0)
  heather = Pattern(edit rng, 1.7)
  var plots = [Plot { plants: 100 }; spot_count]
  for spot in 0..spot_count {
    plots[spot].scrub = heather.at(spot, 100)
    plots[spot].obstacle = pick_obstacle(edit rng, woods.at(spot, 100) > 66)
  }

  trail = zigzag(edit rng)
  for spot in trail {
    work = Work { structure: :trail, condition: rng.between(60, 90) }
    plots[spot] = if is_wild { Plot { plants: 100 } } else { Plot { plants: 0, work } }
  }

  for i in 1..trail.size { leave_gap(edit plots, trail[i - 1], trail[i]) }

  Slope { ground, plots, trailhead: trail[0], viewpoint: trail[trail.size - 1] }
}
