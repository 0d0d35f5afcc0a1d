import ./helpers { meadow, middle, place }
import ./slope { Structure, Work }
import ./terrain

// A meadow with a bare line straight down it.
fn shortcut() -> Slope {
  var slope = meadow()
  for y in 0..grid.rows { slope.plots[grid.at(middle, y)].plants = 0 }
  slope
}

fn after_rain(take slope: Slope) -> Slope {
  for _ in 0..12 { downpour(edit slope) }
  slope
}

test "rain takes nothing from an unbroken meadow" { expect after_rain(meadow()) == meadow() }

// The water that leaves the top two squares of a column, on a slope that's all like this plot.
fn water_near_top(plot: Plot) -> (Int, Int) {
  var slope = meadow()
  for spot in grid.spots { slope.plots[spot] = plot }
  flow = streams(slope)
  (flow[grid.at(middle, 0)].water, flow[grid.at(middle, 1)].water)
}

test water_near_top {
  Plot { plants: 100 }                                 => (10, 16)
  Plot { plants: 50 }                                  => (55, 98)
  Plot { plants: 0 }                                   => (100, 198)
  Plot { plants: 0, work: Work { structure: :steps } } => (100, 198)
  Plot { plants: 0, work: Work { structure: :drain } } => (100, 145)
  Plot { plants: 0, work: Work { structure: :drain, condition: 20 } } => (100, 185)
}

test "a shortcut gathers water, becomes a gully and sends its soil off the map" {
  flow = streams(shortcut())
  expect flow[grid.at(middle, 15)].water > 20 * flow[grid.at(3, 15)].water

  slope = after_rain(shortcut())
  gullies = grid.spots.filter(spot => slope.wear(spot) is :gully)
  expect gullies.size >= 10 and gullies.all(spot => grid.column(spot) == middle)
  expect slope.ground.lost > 100
}

test "a drain turns water off a trail, and saves soil" {
  var slope = meadow()
  for y in 0..grid.rows { place(edit slope, grid.at(middle, y), :trail) }
  undrained = slope
  for y in [4, 9, 14] { place(edit slope, grid.at(middle, y), :drain) }

  expect streams(undrained)[grid.at(middle, 9)].outlet == :neighbor(grid.at(middle, 10))
  expect streams(slope)[grid.at(middle, 9)].outlet is :neighbor(next)
    and grid.column(next) != middle
  expect after_rain(slope).ground.lost * 2 < after_rain(undrained).ground.lost
}

test "steps hold their soil" {
  var slope = meadow()
  for y in 0..grid.rows { place(edit slope, grid.at(middle, y), :steps) }
  expect after_rain(slope).ground.lost * 2 < after_rain(shortcut()).ground.lost
}

test "brush in a channel catches the soil from above" {
  var slope = shortcut()
  dam = grid.at(middle, 12)
  place(edit slope, dam, :brush)
  expect after_rain(slope).ground.gain(dam) > 0 and after_rain(shortcut()).ground.gain(dam) < 0
}

test "silt chokes a drain, and does no harm to anything else" {
  var slope = shortcut()
  (spot, structure) = (grid.at(middle, 12), each(Structure.all))
  slope.ground = with_hollows(slope.ground, [spot])
  place(edit slope, spot, structure)
  downpour(edit slope)
  silt = slope.ground.gain(spot)
  condition = if structure is :drain { 100 - 2 * silt } else { 100 }
  expect silt > 0 and slope.plots[spot].work == Work { structure, condition }
}

test "a drain below a shortcut silts up, and one in a meadow stays clear" {
  var slope = shortcut()
  (wet, dry) = (grid.at(middle, 12), grid.at(3, 12))
  for spot in [wet, dry] { place(edit slope, spot, :drain) }
  slope = after_rain(slope)
  expect slope.ground.gain(wet) > 0 and slope.plots[wet].work is some(work) and work.condition < 80
  expect slope.plots[dry].work == Work { structure: :drain }
}

test "scouring uproots plants and undermines what's built" {
  var slope = meadow()
  for y in 0..grid.rows { place(edit slope, grid.at(middle, y), :steps) }
  foot = slope.trailhead
  slope.plots[foot] = Plot { plants: 20, work: Work { structure: :trail, condition: 20 } }
  downpour(edit slope)
  scoured = slope.ground.gully_depth(foot)
  expect scoured > 0 and slope.plots[foot].plants == max(20 - 6 * scoured, 0)
  expect slope.plots[foot].work?.condition == 20 - 2 * scoured
}

// Raises the rest of the ground by three meters.
fn with_hollows(ground: Ground, hollows: [Spot]) -> Ground {
  var layers = ground.layers
  for spot in grid.spots.filter(each => not hollows.has(each)) { layers[spot].bedrock += 300 }
  Ground.new(layers)
}

test "water stops in a hollow, and leaves its soil there" {
  var slope = shortcut()
  hollow = grid.at(middle, 10)
  slope.ground = with_hollows(slope.ground, [hollow])
  expect downpour(edit slope)[hollow].outlet is :puddle
  expect slope.ground.gain(hollow) > 0
}

test "soil only ends up downstream of where it was, and all of it is accounted for" (
  seed: Int,
  stripped_columns: List<u8>,
  built: List<(Spot, Structure)>,
  hollows: List<Spot>,
) {
  var slope = terrain.generate(seed)
  slope.ground = with_hollows(slope.ground, hollows)
  for x in stripped_columns {
    for y in 0..grid.rows { slope.plots[grid.at(x % grid.columns, y)].plants = 0 }
  }

  for (spot, structure) in built { place(edit slope, spot, structure) }

  for _ in 0..6 {
    before = slope.ground
    flow = downpour(edit slope)

    // What left a spot is what came from upstream, less what it gained.
    var received = [0; spot_count], gone = 0
    for spot in highest_first(before) {
      left = received[spot] - (slope.ground.soil(spot) - before.soil(spot))
      expect left >= 0
      match flow[spot].outlet {
        :neighbor(next) => {
          expect before.height(next) < before.height(spot)
          received[next] += left
        }
        :off_map => gone += left
        :puddle => expect left == 0
      }
    }

    expect gone == slope.ground.lost - before.lost
  }
}
