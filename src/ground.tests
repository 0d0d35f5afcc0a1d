const upper = grid.at(3, 3)
const lower = grid.at(3, 4)

// Ground with 20 units of soil everywhere, which falls by `drop` from each row to the next.
fn ramp(drop: Size) -> Ground {
  Ground.new(List.filled_by(spot_count, spot => {
    Layers { bedrock: (grid.rows - grid.row(spot)) * drop, soil: 20 }
  }))
}

test "soil that slides leaves a gully above and a heap below" {
  var ground = ramp(100)
  expect ground.slide(upper, lower, 7) == 7
  expect ground.gully_depth(upper) == 7 and ground.gain(lower) == 7
  expect ground.gully_depth(lower) == 0 and ground.lost == 0
}

test "soil doesn't slide uphill or along the level" {
  var ground = ramp(100)
  expect ground.slide(lower, upper, 5) == 0
  expect ground.slide(upper, grid.at(4, 3), 5) == 0
  expect ground == ramp(100)
}

test "a slide stops at bedrock, or when the two spots are level" {
  var steep = ramp(100), gentle = ramp(10)
  expect steep.slide(upper, lower, 99) == 20
  expect gentle.slide(upper, lower, 99) == 5
}

test "soil that leaves the foot of the map is counted" {
  var ground = ramp(100)
  foot = grid.at(3, grid.rows - 1)
  expect ground.wash_away(foot, 15) == 15 and ground.wash_away(foot, 15) == 5
  expect ground.lost == 20
}
