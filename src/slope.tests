import ./helpers { meadow, place }

test "a trail that crosses the slope climbs evenly" {
  var slope = meadow()
  leg = List.filled_by(10, i => grid.at(5 + i, 10 - i / 2))
  for spot in leg { place(edit slope, spot, :trail) }
  for i in 1..8 {
    expect slope.walking_height(leg[i + 1]) - slope.walking_height(leg[i]) == 50
  }
}

test "open ground and a lone piece of trail are walked at the height of the ground" {
  var slope = meadow()
  place(edit slope, grid.at(5, 5), :trail)
  spot = each(grid.at(5, 5), grid.at(5, 6))
  expect slope.walking_height(spot) == slope.ground.height(spot)
}

test "boots soon flatten brush, and only slowly wear a trail" {
  var brush = Plot { plants: 100, work: Work { structure: :brush } }
  var trail = Plot { plants: 0, work: Work { structure: :trail } }
  for _ in 0..13 { brush.trample() }
  for _ in 0..120 { trail.trample() }
  expect brush == Plot { plants: 48, footfalls: 13 }
  expect trail.work == Work { structure: :trail, condition: 98 }
}

test "plants come back fastest under brush, and not at all on a tread or on bedrock" {
  var slope = meadow()
  spots = List.filled_by(5, x => grid.at(x, 5))
  for spot in spots { slope.plots[spot].plants = 0 }
  place(edit slope, spots[0], :brush)
  _ = slope.ground.slide(spots[2], grid.at(2, 6), 20)
  _ = slope.ground.slide(spots[3], grid.at(3, 6), 50)
  place(edit slope, spots[4], :trail)

  slope.age(10)
  expect spots.map(spot => slope.plots[spot].plants) == [20, 10, 5, 0, 0]
}

test "brush that nobody mends rots away" {
  var slope = meadow()
  place(edit slope, 0, :brush)
  for _ in 0..19 { slope.age(10) }
  expect slope.plots[0].has(:brush)
  slope.age(10)
  expect slope == meadow()
}

test "every structure decays with time" {
  var slope = meadow()
  for spot, structure in Structure.all { place(edit slope, spot, structure) }
  slope.age(0)
  expect slope.plots[..4].map(plot => plot.work?.condition else 0) == [99, 99, 95, 95]
}

test "ground is bare below 30% plants, and a meadow from 75%" {
  var slope = meadow()
  for spot, plants in [29, 30, 74, 75] { slope.plots[spot].plants = plants }
  expect grid.spots[..4].map(spot => slope.wear(spot)) == [:bare, :trampled, :trampled, :meadow]
}
