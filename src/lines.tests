import ./ground { Ground, Layers }
import ./helpers { meadow, place }
import ./slope { Obstacle, Structure }
import ./terrain

// Level ground, but for some squares that stand this many centimeters higher.
fn level_but_for(bumps: [(Spot, Size)]) -> Slope {
  var layers = List.filled(spot_count, Layers { bedrock: 0, soil: 50 })
  for (spot, rise) in bumps { layers[spot].bedrock = rise }
  Slope { ..meadow(), ground: Ground.new(layers) }
}

test "a stride's grade is rounded down, and counts the same going up or down" {
  start = grid.at(5, 5)
  (end, rise, is_allowed) = each(
    (grid.at(6, 5), 77, true),
    (grid.at(6, 5), 78, false),
    (grid.at(6, 6), 110, true),
    (grid.at(6, 6), 111, false),
  )

  slope = level_but_for([(end, rise)])
  (from, to) = each((start, end), (end, start))
  expect (shortest(slope, 25, from, to) is some([_, _])) == is_allowed
  expect steepest_grade(slope, [from, to]) == if is_allowed { 25 } else { 26 }
}

test "a line passes one obstacle diagonally, but not between two, and never touches one" {
  var slope = level_but_for([])
  (corner, inside) = (grid.at(0, 0), grid.at(1, 1))
  slope.plots[grid.at(1, 0)].obstacle = each(Obstacle.all)
  expect shortest(slope, 10, corner, inside) == [corner, inside]
  expect shortest(slope, 10, corner, grid.at(2, 0)) == [corner, inside, grid.at(2, 0)]
  for other in [corner, grid.at(1, 0)] {
    expect shortest(slope, 40, other, grid.at(1, 0)) is none
    expect shortest(slope, 40, grid.at(1, 0), other) is none
  }

  slope.plots[grid.at(0, 1)].obstacle = :boulder
  expect shortest(slope, 40, corner, inside) is none
  expect shortest(slope, 40, corner, corner) == [corner]
}

test "the gentler of two equal lines wins, but never a longer one" {
  (from, to) = (grid.at(5, 5), grid.at(7, 6))
  (steep, gentle) = each((grid.at(6, 5), grid.at(6, 6)), (grid.at(6, 6), grid.at(6, 5)))
  slope = level_but_for([(steep, 60), (gentle, 50)])
  expect shortest(slope, 40, from, to) == [from, gentle, to]
}

test "a line's hours leave out what's paved, and count the digging in a gully" {
  var slope = meadow()
  line: List<Spot> = [grid.at(5, 5), grid.at(6, 5)]
  _ = slope.ground.slide(line[0], grid.at(5, 6), 30)
  structure = each(Structure.all)
  place(edit slope, line[1], structure)
  expect hours_to_pave(slope, line) == if structure is :brush { 4 } else { 3 }
}

// The rest is a slow model, from the rules' own words. This is a stride's length and squared grade.
fn stride_cost(slope: Slope, limit: Int, from: Spot, to: Spot) -> (Int, Int)? {
  (right, down) = (to % 28 - from % 28, to / 28 - from / 28)
  if max(right.abs(), down.abs()) != 1 { return none }
  if [from, to].any(spot => slope.plots[spot].obstacle is not none) { return none }
  if [from + right, to - right].all(spot => slope.plots[spot].obstacle is not none) { return none }

  length = if right == 0 or down == 0 { 300 } else { 424 }
  percent = (100 * (slope.ground.height(from) - slope.ground.height(to)) / length).abs()
  if percent <= limit { (length, percent * percent) } else { none }
}

fn least_costs(slope: Slope, limit: Int, from: Spot) -> List<(Int, Int)?> {
  var least = List<(Int, Int)?>.filled(spot_count, none)
  if slope.plots[from].obstacle is none { least[from] = (0, 0) }
  loop {
    before = least
    for spot in grid.spots {
      (distance, strain) = least[spot] else continue
      for next in grid.neighbors(spot) {
        (length, squared) = stride_cost(slope, limit, spot, next) else continue
        total = (distance + length, strain + squared)
        if least[next] is some(known) and known <= total { continue }
        least[next] = total
      }
    }

    if least == before { return least }
  }
}

test "a line is as good as the model's best, and is missing just when the model has none" (
  seed: Int,
  limit: Limit,
  from: Spot,
  ends: [Spot; 6],
  gullies: List<(Spot, u8)>,
) {
  set_time_limit(120s)
  var slope = terrain.generate(seed)
  for (spot, depth) in gullies {
    if grid.offset(spot, 0, 1) is some(below) { _ = slope.ground.slide(spot, below, depth) }
  }

  least = least_costs(slope, limit, from)
  for to in ends {
    line = shortest(slope, limit, from, to) else {
      expect least[to] is none
      continue
    }

    costs = List.filled_by(line.size - 1, i => {
      stride_cost(slope, limit, line[i], line[i + 1]) else panic("a stride isn't allowed")
    })

    expect line[0] == from and line.last() == to
    expect least[to] == (costs.sum(cost => cost.0), costs.sum(cost => cost.1))
    expect steepest_grade(slope, line).pow(2) == (costs.map(cost => cost.1).max() else 0)
  }
}
