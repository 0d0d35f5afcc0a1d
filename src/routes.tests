import ./helpers { meadow, middle, place }
import ./slope { Structure }
import ./terrain

const hasty = Costs { distance: 200, steepness: 10, roughness: 30 }
const careful = Costs { distance: 40, steepness: 100, roughness: 100 }

fn climb(slope: Slope, costs: Costs) -> List<Spot> {
  Survey(slope).cheapest_route(costs, slope.trailhead, slope.viewpoint).map(stride => stride.to)
}

// The least effort to reach each spot, found by trying every stride until none helps.
fn least_efforts(survey: Survey, costs: Costs, from: Spot) -> List<Int?> {
  var least = List<Int?>.filled(spot_count, none), has_improved = true
  least[from] = 0
  while has_improved {
    has_improved = false
    for spot in 0..spot_count {
      so_far = least[spot] else continue
      for next in grid.neighbors(spot) {
        total = so_far + survey.effort(costs, spot, next)
        if least[next] is some(best) and best <= total { continue }
        least[next] = total
        has_improved = true
      }
    }
  }

  least
}

test "no route is cheaper than the chosen one" (
  seed: Int,
  built: List<(Spot, Structure)>,
  costs: Costs,
  from: Spot,
  to: Spot,
) {
  var slope = terrain.generate(seed)
  for (spot, structure) in built { place(edit slope, spot, structure) }
  survey = Survey(slope)

  var here = from, total = 0
  for stride in survey.cheapest_route(costs, from, to) {
    expect grid.are_neighbors(here, stride.to)
    expect stride.effort == survey.effort(costs, here, stride.to)
    here = stride.to
    total += stride.effort
  }

  expect here == to and least_efforts(survey, costs, from)[to] == total
}

test "a careful walker keeps to the zigzags, and a hasty one cuts across them" {
  slope = terrain.generate(each(1..5))
  expect climb(slope, careful).all(spot => slope.plots[spot].is_tread())
  expect climb(slope, hasty).count(spot => not slope.plots[spot].is_tread()) >= 10
}

test "a bare strip draws walkers, until it becomes a gully" {
  var slope = meadow()
  strip = List.filled_by(grid.rows, y => grid.at(middle + 1, y))
  expect not climb(slope, hasty).has(strip[10])

  for spot in strip { slope.plots[spot].plants = 0 }
  expect climb(slope, hasty).has(strip[10])

  for y in 0..grid.rows - 1 {
    _ = slope.ground.slide(strip[y], grid.at(middle + 2, y + 1), 20)
  }

  expect climb(slope, hasty).all(spot => slope.wear(spot) is :meadow)
}

test "walkers go around a short barrier, and through one that leaves no way around" {
  var slope = meadow()
  for x in middle - 2..=middle + 2 { place(edit slope, grid.at(x, 10), :brush) }
  expect not climb(slope, hasty).any(spot => slope.plots[spot].has(:brush))

  for x in 0..grid.columns { place(edit slope, grid.at(x, 10), :brush) }
  expect climb(slope, hasty).count(spot => slope.plots[spot].has(:brush)) == 1
}

test "nobody slips between two piles of brush that touch at a corner" {
  var slope = meadow()
  (from, to) = (grid.at(5, 5), grid.at(6, 4))
  in_the_open = Survey(slope).effort(hasty, from, to)
  place(edit slope, grid.at(5, 4), :brush)
  expect Survey(slope).effort(hasty, from, to) == in_the_open
  place(edit slope, grid.at(6, 5), :brush)
  expect Survey(slope).effort(hasty, from, to) > in_the_open * 3
}

test "steps make a steep trail easier" {
  var slope = meadow()
  for y in 3..9 { place(edit slope, grid.at(5, y), :trail) }
  without_steps = Survey(slope).effort(careful, grid.at(5, 6), grid.at(5, 5))
  place(edit slope, grid.at(5, 5), :steps)
  expect Survey(slope).effort(careful, grid.at(5, 6), grid.at(5, 5)) < without_steps * 6 / 10
}
