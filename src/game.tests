import ./slope { Structure }
import ./walkers { Visitor }

test "a month brings its walkers and then its storm, and gives the crew new time" {
  var game = Game(1), downpours = 0
  forecast = game.forecast
  game.work(game.slope.trailhead, :build(:steps))
  game.advance()
  while game.phase is not :working {
    if game.phase is :walking { expect game.slope.ground == Game(1).slope.ground }
    if game.phase is :raining(done) {
      expect game.crowd.has_left()
      downpours = done
    }

    game.advance()
  }

  expect downpours == forecast.downpours and game.crowd.set_out == forecast.visitors.size
  expect game.date.month() is :may and game.crew.hours_left() == 24
}

test "most of April's walkers reach the top, even where the old trail runs through a wood" {
  var game = Game(each(55, 82))
  game.finish_month()
  expect game.tally_including_this_month().reached_top
    > game.tally_including_this_month().turned_back
}

test "the visitors who set out are the ones who were forecast" {
  var game = Game(1), arrivals = List<Visitor>()
  while game.phase is not :raining(_) {
    game.advance()
    if game.crowd.set_out > arrivals.size and game.crowd.climbing.last() is some(newest) {
      arrivals.push(newest.visitor)
    }
  }

  expect arrivals == game.forecast.visitors
}

test "after its walkers, a month has just its downpours, and then its growth and decay" {
  set_time_limit(120s)
  seed = each(1, 2)
  var game = Game(seed)

  // This goes on into the next season, since nothing should happen in winter.
  for growth in [14, 16, 12, 7, 5, 7, 4, 14] {
    expect game.forecast == calendar.forecast(seed, game.date)
    while game.phase is not :raining(_) { game.advance() }
    var expected = copy game.slope
    for _ in 0..game.forecast.downpours { storm.downpour(edit expected) }
    expected.age(growth)
    game.finish_month()
    expect game.slope == expected
  }
}

test "each month's tally has all of its walkers, and the soil that's gone from the slope" (
  seed: Int,
  jobs: [List<(Spot, Job)>; 2],
) {
  set_time_limit(120s)
  var game = Game(seed)
  for month in jobs {
    for (spot, job) in month {
      game.work(spot, job) catch _ {}
    }

    visitors = game.forecast.visitors.size
    soil = game.slope.ground.layers.sum(each => each.soil)
    game.finish_month()
    tally = game.tally_of_last_whole_months(1)
    expect tally.reached_top + tally.turned_back == visitors
    expect tally.soil_lost == soil - game.slope.ground.layers.sum(each => each.soil)
  }

  expect game.tally_of_last_whole_months(2) == game.tally_including_this_month()
}

test "with no crew, April's shortcuts become gullies, and walkers move to fresh ground" {
  set_time_limit(120s)
  var game = Game(each(1, 2))
  off_trail = grid.spots.filter(spot => not game.slope.plots[spot].is_tread())
  game.finish_month()
  early = off_trail.filter(spot => game.slope.plots[spot].footfalls > 0)

  for _ in 0..6 { game.finish_month() }
  expect early.count(spot => game.slope.wear(spot) is :gully) >= 10

  // The gullies only get deep in the autumn, so it's the next season's walkers who avoid them.
  for _ in 0..7 { game.finish_month() }
  expect off_trail.count(spot => not early.has(spot) and game.slope.plots[spot].footfalls >= 10)
    >= 10
}

// Squares of the bottom row. On slope 1, the trailhead is in column 13.
fn at_foot(columns: [Int]) -> List<Spot> { columns.map(x => grid.at(x, grid.rows - 1)) }

test "pegs go on unpaved squares in order, after earlier ones, and take no hours" {
  var game = Game(1, is_wild: true)
  game.work(grid.at(13, 19), :build(each(Structure.trail, :steps, :drain)))
  game.work(grid.at(14, 19), :build(:brush))
  before = game
  game.peg(at_foot([15]))
  game.peg(at_foot([16, 15, 14, 13, 12]))
  expect game == Game { ..before, pegs: at_foot([15, 16, 14, 12]) }
}

test "paving a square removes its peg, and brush or a refusal leaves it" {
  var game = Game(1, is_wild: true)
  game.peg(at_foot([16, 15, 14, 13]))
  structure = each(Structure.all)
  game.work(grid.at(15, 19), :build(structure))
  expect game.work(grid.at(13, 19), :build(:brush)) fails :landmark
  expect game.pegs
    == if structure is :brush { at_foot([16, 15, 14, 13]) } else { at_foot([16, 14, 13]) }
}

test "clearing a pegged square only pulls the peg, even with no hours left" {
  var game = Game(1, is_wild: true)
  game.peg(at_foot([16, 15, 14]))
  for _ in 0..4 {
    for structure in [Structure.steps, :brush] { game.work(grid.at(15, 19), :build(structure)) }
  }

  game.peg(at_foot([15]))
  before = game
  game.work(grid.at(15, 19), :clear)
  expect game.crew.hours_left() == 0 and game == Game { ..before, pegs: at_foot([16, 14]) }
  expect game.work(grid.at(15, 19), :clear) fails :out_of_time(1)
}

test "pegs last into the next season, and change nothing else" {
  set_time_limit(120s)
  var plain = Game(2, is_wild: each(true, false)), pegged = copy plain
  pegged.peg(grid.spots.filter(spot => plain.slope.plots[spot].obstacle is none))
  pegs = pegged.pegs
  for _ in 0..8 {
    plain.finish_month()
    pegged.finish_month()
    expect pegs.size > 400 and pegged == Game { ..plain, pegs }
  }
}
