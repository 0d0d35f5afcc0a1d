import graph

test "the old trail leads from the foot of the slope to the top" (seed: Int) {
  slope = generate(seed)
  expect grid.is_at_foot(slope.trailhead) and grid.row(slope.viewpoint) == 0

  joined = graph.reachable([slope.trailhead], spot => {
    grid.neighbors(spot).filter(next => slope.plots[next].is_tread())
  })

  expect joined.has(slope.viewpoint)
  expect joined.all(spot => slope.plots[spot].obstacle is none)
}

test "a new slope has no hollows for water to stop in" (seed: Int) {
  ground = generate(seed).ground
  for spot in 0..spot_count {
    below = grid.offset(spot, 0, 1) else continue
    expect ground.height(below) < ground.height(spot)
  }
}

test "each seed has a slope of its own" {
  expect generate(1) == generate(1) and generate(1) != generate(2)
}
