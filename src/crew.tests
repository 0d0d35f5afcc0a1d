import ./helpers { meadow }
import ./slope { Obstacle }

const spot = grid.at(5, 5)

test "the crew can use its last hour, and no more" {
  var slope = meadow(), crew = Crew(1)
  crew.work(edit slope, spot, :build(:steps))
  expect crew.work(edit slope, spot + 1, :build(:drain)) fails :out_of_time(3)
  crew.work(edit slope, spot + 1, :build(:brush))
  expect crew.hours_left() == 0
  expect crew.work(edit slope, spot, :clear) fails :out_of_time(1)
}

test "a tread strips the plants, and brush leaves them" {
  var slope = meadow(), crew = Crew(1)
  structure = each(Structure.all)
  crew.work(edit slope, spot, :build(structure))
  crew.work(edit slope, spot, :clear)
  expect slope.plots[spot] == Plot { plants: if structure is :brush { 100 } else { 0 } }
}

test "mending is quicker than building, and slower in a gully" {
  var slope = meadow()
  slope.plots[spot].work = Work { structure: :steps, condition: 10 }
  expect hours_for(slope, spot, :build(:steps)) == 3

  _ = slope.ground.slide(spot, grid.at(5, 6), 30)
  expect hours_for(slope, spot, :build(:steps)) == 5
  expect hours_for(slope, spot, :build(:brush)) == 2
}

test "mending takes half as long, and a tread an hour more for each 15 cm of gully" {
  (structure, building, mending) = each(
    (Structure.trail, 1, 1),
    (Structure.steps, 6, 3),
    (Structure.drain, 3, 2),
    (Structure.brush, 2, 1),
  )

  (depth, extra) = each((0, 0), (14, 0), (15, 1), (45, 3))
  digging = if structure is :brush { 0 } else { extra }
  var slope = meadow()
  _ = slope.ground.slide(spot, grid.at(5, 6), depth)
  expect hours_for(slope, spot, :build(structure)) == building + digging

  for standing in Structure.all {
    slope.plots[spot].work = Work { structure: standing, condition: 99 }
    hours = if standing == structure { mending } else { building }
    expect hours_for(slope, spot, :build(structure)) == hours + digging
    expect hours_for(slope, spot, :clear) == 1
  }
}

test "nothing can be built on a pine or a boulder" {
  var slope = meadow()
  slope.plots[spot].obstacle = each(Obstacle.all)
  expect hours_for(slope, spot, :build(each(Structure.all))) fails :obstructed
}

test "a job that makes no sense is refused" {
  var slope = meadow()
  expect hours_for(slope, spot, :clear) fails :nothing_to_clear
  expect hours_for(slope, each(slope.trailhead, slope.viewpoint), :build(:brush)) fails :landmark

  slope.plots[spot].work = Work { structure: :drain }
  expect hours_for(slope, spot, :build(:drain)) fails :already_sound

  slope.plots[spot] = Plot { plants: 100, obstacle: :pine }
  expect hours_for(slope, spot, :build(:trail)) fails :obstructed
}
