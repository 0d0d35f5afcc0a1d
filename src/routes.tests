import ./helpers { meadow, middle, place }
import ./slope { Structure, Work }
import ./terrain

const hasty = Costs { distance: 200, steepness: 10, roughness: 30 }
const careful = Costs { distance: 40, steepness: 100, roughness: 100 }

fn climb(slope: Slope, costs: Costs) -> List<Spot> {
  Survey(slope).cheapest_route(costs, slope.trailhead, slope.viewpoint).map(stride => stride.to)
}

// The least effort to reach each spot, found by trying every stride until none helps.
fn least_efforts(survey: Survey, costs: Costs, from: Spot) -> List<Int?> {
  var least = List<Int?>.filled(spot_count, none), has_improved = true
  least[from] = 0
  while has_improved {
    has_improved = false
    for spot in 0..spot_count {
      so_far = least[spot] else continue
      for next in grid.neighbors(spot) {
        total = so_far + survey.effort(costs, spot, next)
        if least[next] is some(best) and best <= total { continue }
        least[next] = total
        has_improved = true
      }
    }
  }

  least
}

test "no route is cheaper than the chosen one" (
  seed: Int,
  built: List<(Spot, Structure)>,
  costs: Costs,
  from: Spot,
  to: Spot,
) {
  var slope = terrain.generate(seed)
  for (spot, structure) in built { place(edit slope, spot, structure) }
  survey = Survey(slope)

  var here = from, total = 0
  for stride in survey.cheapest_route(costs, from, to) {
    expect grid.are_neighbors(here, stride.to)
    expect stride.effort == survey.effort(costs, here, stride.to)
    here = stride.to
    total += stride.effort
  }

  expect here == to and least_efforts(survey, costs, from)[to] == total
}

test "a careful walker keeps to the zigzags, and a hasty one cuts across them" {
  slope = terrain.generate(each(1..5))
  expect climb(slope, careful).all(spot => slope.plots[spot].is_tread())
  expect climb(slope, hasty).count(spot => not slope.plots[spot].is_tread()) >= 10
}

test "a bare strip draws walkers, until it becomes a gully" {
  var slope = meadow()
  strip = List.filled_by(grid.rows, y => grid.at(middle + 1, y))
  expect not climb(slope, hasty).has(strip[10])

  for spot in strip { slope.plots[spot].plants = 0 }
  expect climb(slope, hasty).has(strip[10])

  for y in 0..grid.rows - 1 {
    _ = slope.ground.slide(strip[y], grid.at(middle + 2, y + 1), 20)
  }

  expect climb(slope, hasty).all(spot => slope.wear(spot) is :meadow)
}

test "walkers go around a short barrier, and through one that leaves no way around" {
  var slope = meadow()
  for x in middle - 2..=middle + 2 { place(edit slope, grid.at(x, 10), :brush) }
  expect not climb(slope, hasty).any(spot => slope.plots[spot].has(:brush))

  for x in 0..grid.columns { place(edit slope, grid.at(x, 10), :brush) }
  expect climb(slope, hasty).count(spot => slope.plots[spot].has(:brush)) == 1
}

test "nobody slips between two piles of brush that touch at a corner" {
  var slope = meadow()
  (from, to) = (grid.at(5, 5), grid.at(6, 4))
  in_the_open = Survey(slope).effort(hasty, from, to)
  place(edit slope, grid.at(5, 4), :brush)
  expect Survey(slope).effort(hasty, from, to) == in_the_open
  place(edit slope, grid.at(6, 5), :brush)
  expect Survey(slope).effort(hasty, from, to) > in_the_open * 3
}

test "steps make a steep trail easier" {
  var slope = meadow()
  for y in 3..9 { place(edit slope, grid.at(5, y), :trail) }
  without_steps = Survey(slope).effort(careful, grid.at(5, 6), grid.at(5, 5))
  place(edit slope, grid.at(5, 5), :steps)
  expect Survey(slope).effort(careful, grid.at(5, 6), grid.at(5, 5)) < without_steps * 6 / 10
}

// With these, a straight stride costs 300, and 3 for each point of steepness and 30 for each of
// roughness. Steepness is the square of the grade, which on the meadow is 33 percent.
const even = Costs { distance: 100, steepness: 100, roughness: 100 }
const target = grid.at(5, 5)

fn effort_on_meadow(costs: Costs, right: Int, down: Int) -> Int {
  Survey(meadow()).effort(costs, grid.at(5 - right, 5 - down), target)
}

test "steepness counts by its square going up, and for two thirds of that going down" {
  expect effort_on_meadow(even, 1, 0) == 300 + 30 * 22
  expect effort_on_meadow(even, 0, -1) == 300 + 3 * 33 * 33 + 30 * 22
  expect effort_on_meadow(even, 0, 1) == 300 + 2 * 33 * 33 + 30 * 22
  expect effort_on_meadow(even, 1, -1) == (300 + 3 * 23 * 23 + 30 * 22) * 424 / 300
}

test "each of a walker's weights counts for its own part of the effort" {
  expect effort_on_meadow(Costs { ..even, distance: 200 }, 0, -1) == 600 + 3 * 33 * 33 + 30 * 22
  expect effort_on_meadow(Costs { ..even, steepness: 200 }, 0, -1) == 300 + 6 * 33 * 33 + 30 * 22
  expect effort_on_meadow(Costs { ..even, roughness: 200 }, 0, -1) == 300 + 3 * 33 * 33 + 60 * 22
}

// The points of roughness that a walker pays for on a level stride onto this plot.
fn felt_roughness(plot: Plot) -> Int {
  var slope = meadow()
  slope.plots[target] = plot
  (Survey(slope).effort(even, target - 1, target) - 300) / 30
}

test felt_roughness {
  Plot { plants: 0, work: Work { structure: :trail } } => 0
  Plot { plants: 0, work: Work { structure: :steps } } => 0
  Plot { plants: 0, work: Work { structure: :drain } } => 0
  Plot { plants: 0, work: Work { structure: :trail, condition: 50 } } => 6
  Plot { plants: 0 }                                   => 12
  Plot { plants: 100 }                                 => 22
  Plot { plants: 100, scrub: 100 }                     => 57
  Plot { plants: 0, work: Work { structure: :brush, condition: 50 } } => 212
  Plot { plants: 0, work: Work { structure: :brush } } => 412
  Plot { plants: 0, obstacle: :pine }                  => 2012
  Plot { plants: 0, obstacle: :boulder }               => 2012
}

test "more corners are cut on the way down" {
  middling = Costs { distance: 100, steepness: 35, roughness: 60 }
  var going_up = 0, going_down = 0
  for seed in 0..20 {
    slope = terrain.generate(seed)
    descent = Survey(slope).cheapest_route(middling, slope.viewpoint, slope.trailhead)
    going_up += climb(slope, middling).count(spot => not slope.plots[spot].is_tread())
    going_down += descent.count(stride => not slope.plots[stride.to].is_tread())
  }

  expect going_down > going_up
}

test "a wall of boulders can be crossed" {
  var slope = meadow()
  for x in 0..grid.columns { slope.plots[grid.at(x, 10)].obstacle = :boulder }
  expect climb(slope, careful).last() == slope.viewpoint
}

test "walkers mind a rut just when it's deep enough to be called a gully" {
  var slope = meadow()
  depth = each(0..=12)
  _ = slope.ground.slide(target, grid.at(5, 6), depth)
  expect (slope.wear(target) is :gully) == (depth >= 8)
  expect (roughness(slope, target) > roughness(meadow(), target)) == (depth >= 8)
}

test "a gully under a tread is still a gully, and is felt as the tread decays" {
  var slope = meadow()
  _ = slope.ground.slide(target, grid.at(5, 6), 17)
  (condition, felt) = each((100, 0), (50, (12 + 3 * 10) / 2))
  slope.plots[target] = Plot { plants: 0, work: Work { structure: :trail, condition } }
  expect slope.gully_count() == 1 and roughness(slope, target) == felt
}
