import graph
import ./routes { Costs, Survey }

test "the old trail leads from the foot of the slope to the top" (seed: Int) {
  slope = generate(seed)
  expect grid.is_at_foot(slope.trailhead) and grid.row(slope.viewpoint) == 0

  joined = graph.reachable([slope.trailhead], spot => {
    grid.neighbors(spot).filter(next => slope.plots[next].is_tread())
  })

  expect joined.has(slope.viewpoint)
  expect joined.all(spot => slope.plots[spot].obstacle is none)
}

test "nothing that the crew can't shift makes the old trail harder to walk" (
  seed: Int,
  costs: Costs,
) {
  slope = generate(seed)
  var cleared = copy slope
  for spot in grid.spots { cleared.plots[spot].obstacle = none }

  (as_it_is, in_the_open) = (Survey(slope), Survey(cleared))
  trail = grid.spots.filter(spot => slope.plots[spot].is_tread())
  for from in trail {
    for to in trail.filter(spot => grid.are_neighbors(from, spot)) {
      expect as_it_is.effort(costs, from, to) == in_the_open.effort(costs, from, to)
    }
  }
}

test "a new slope has no hollows for water to stop in" (seed: Int) {
  ground = generate(seed).ground
  for spot in 0..spot_count {
    below = grid.offset(spot, 0, 1) else continue
    expect ground.height(below) < ground.height(spot)
  }
}

test "each seed has a slope of its own" {
  expect generate(1) == generate(1) and generate(1) != generate(2)
}

test "a wild slope differs only in that its old trail has grown over" (seed: Int) {
  var expected = generate(seed)
  for edit plot in expected.plots {
    if plot.has(:trail) { plot = Plot { plants: 100, scrub: 0, work: none } }
  }

  expect generate(seed, is_wild: true) == expected
}
