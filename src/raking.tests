import ./crew { Crew, hours_for }
import ./game { Game }
import ./ground { Ground, Layers }
import ./helpers { meadow }
import ./slope { Obstacle, Structure, Work }

const spot = grid.at(5, 5)

// Washes soil from a spot all the way down its column and off the map, so that it leaves no heap.
fn scour(edit slope: Slope, from: Spot, units: Size) {
  var here = from
  while grid.offset(here, 0, 1) is some(below) {
    expect slope.ground.slide(here, below, units) == units
    here = below
  }

  _ = slope.ground.wash_away(here, units)
}

fn with_gully(depth: Size) -> Slope {
  var slope = meadow()
  scour(edit slope, spot, depth)
  slope
}

// Rakes once at `spot`, and returns each square whose soil changed, as (column, row, change).
fn raked(edit slope: Slope) -> List<(Int, Int, Int)> {
  before = slope
  var crew = Crew(1)
  crew.work(edit slope, spot, :rake)
  expect crew.hours_worked == 1 and slope.plots == before.plots
  grid.spots.filter_map(each => {
    change = slope.ground.soil(each) - before.ground.soil(each)
    if change == 0 { none } else { (grid.column(each), grid.row(each), change) }
  })
}

fn block_row_above(edit slope: Slope) {
  for x in 4..=6 { slope.plots[grid.at(x, 4)].obstacle = :boulder }
}

test "raking takes from the neighbor with the most to spare, and no more than the gully has lost" {
  (depth, units) = each((8, 8), (12, 12), (13, 12))
  var slope = with_gully(depth)
  _ = slope.ground.slide(grid.at(6, 3), grid.at(6, 4), 7)
  expect raked(edit slope) == [(6, 4, -units), (5, 5, units)]
}

test "neighbors that tie give in reading order, each down to 5 cm below where it began" {
  var slope = with_gully(45)
  for (x, y) in [(4, 4), (5, 4), (6, 4), (4, 5)] {
    expect raked(edit slope) == [(x, y, -5), (5, 5, 5)]
  }

  expect raked(edit slope) == [(5, 5, 5), (6, 5, -5)]
}

test "a neighbor with an obstacle or anything built spares nothing, but a built-on gully is raked" {
  var slope = with_gully(8)
  work = Work { structure: each(Structure.all), condition: 1 }
  slope.plots[grid.at(4, 4)].obstacle = each(Obstacle.all)
  slope.plots[grid.at(5, 4)].work = work
  slope.plots[spot].work = work
  expect raked(edit slope) == [(6, 4, -5), (5, 5, 5)]
}

test "a heap below a gully isn't raked uphill, even if there's no other soil" {
  var slope = meadow()
  _ = slope.ground.slide(spot, grid.at(5, 6), 20)
  expect raked(edit slope) == [(4, 4, -5), (5, 5, 5)]

  block_row_above(edit slope)
  for x in [4, 6] { slope.plots[grid.at(x, 5)].obstacle = :pine }
  expect hours_for(slope, spot, :rake) fails :no_soil_to_rake
}

test "raking stops before the gully would be higher than its neighbor" {
  (drop, units) = each((0, 0), (1, 0), (2, 1), (9, 4), (10, 5))
  var slope = meadow(), layers = copy slope.ground.layers
  layers[grid.at(4, 5)].bedrock -= 10 - drop
  slope.ground = Ground.new(layers)
  scour(edit slope, spot, 10)
  block_row_above(edit slope)
  expect raked(edit slope)
    == if units > 0 { [(4, 5, -units), (5, 5, units)] } else { [(5, 5, 5), (6, 5, -5)] }
}

test "a neighbor can't spare its bedrock" {
  var slope = meadow(), layers = copy slope.ground.layers
  layers[grid.at(4, 4)].soil = 4
  slope.ground = Ground.new(layers)
  scour(edit slope, spot, 10)
  expect raked(edit slope) == [(5, 4, -5), (5, 5, 5)]
}

test "only a gully can be raked, and not under a pine or a boulder" {
  expect hours_for(with_gully(each(0, 7)), spot, :rake) fails :not_a_gully

  var slope = with_gully(8)
  slope.plots[spot].obstacle = each(Obstacle.all)
  expect hours_for(slope, spot, :rake) fails :obstructed
}

// Rakes one unit at a time, and returns the layers that are left, or none if it's refused.
fn rake_by_hand(slope: Slope, gully: Spot) -> List<Layers>? {
  began = slope.ground.original
  var layers = copy slope.ground.layers, best: Spot? = none, most = 0
  if slope.plots[gully].obstacle is not none or layers[gully].soil > began[gully].soil - 8 {
    return none
  }

  for down in -1..=1 {
    for right in -1..=1 {
      next = grid.offset(gully, right, down) else continue
      if slope.plots[next].obstacle is not none or slope.plots[next].work is not none { continue }
      spare = layers[next].soil - (began[next].soil - 5)
      if spare > most and can_fall(layers[next], layers[gully]) {
        best = next
        most = spare
      }
    }
  }

  source = try best
  for _ in 0..most {
    if layers[gully] == began[gully] or not can_fall(layers[source], layers[gully]) { break }
    layers[source].soil -= 1
    layers[gully].soil += 1
  }

  layers
}

// Whether the top unit of one spot would be lower on top of the other.
fn can_fall(from: Layers, to: Layers) -> Bool {
  from.bedrock + from.soil > to.bedrock + to.soil + 1
}

test "raking every square of a worn slope until it's refused agrees with raking by hand" {
  set_time_limit(120s)
  var game = Game(each(1..=3), is_wild: each(true, false)), jobs = 0
  for _ in 0..7 { game.finish_month() }

  var slope = copy game.slope
  for square in grid.spots {
    loop {
      expected = rake_by_hand(slope, square)
      var crew = Crew(1)
      crew.work(edit slope, square, :rake) catch _ {
        expect expected is none
        break
      }

      expect expected == slope.ground.layers
      jobs += 1
    }
  }

  expect jobs >= 20 and slope.plots == game.slope.plots
}
