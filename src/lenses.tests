import ./helpers { meadow }
import ./slope { Plot, Work }
import ./terrain

const spot = grid.at(5, 5)
const below = grid.at(5, 6)

test "a structure is flagged just when it's below 35%" {
  var slope = meadow()
  condition = each(1, 34, 35, 100)
  slope.plots[spot].work = Work { structure: :drain, condition }
  expect Lens.land.map(slope)[spot].mark == if condition < 35 { "/!" } else { "//" }
}

test "the land flags every structure that needs mending, and nothing else" (
  seed: Int,
  built: [Work; 3],
  anywhere: Spot,
) {
  var slope = terrain.generate(seed)
  for i, here in [slope.trailhead, slope.viewpoint, anywhere] { slope.plots[here].work = built[i] }
  for here, tile in Lens.land.map(slope) {
    needs_mending = slope.plots[here].work is some(work) and work.condition < 35
    expect tile.mark.ends_with("!") == needs_mending
  }
}

test "the land, the footfalls and the moved soil are each marked where they belong" {
  var slope = meadow()
  slope.plots[below].footfalls = 20
  slope.plots[below].plants = 50
  _ = slope.ground.slide(spot, below, 8)
  (lens, upper, lower) =
    each((Lens.land, `\/`, ".."), (Lens.boots, `\/`, "oo"), (Lens.soil, "--", "++"))

  expect lens.map(slope)[spot].mark == upper and lens.map(slope)[below].mark == lower
}

test "bare ground that nobody has walked on isn't marked like a busy square" {
  var slope = meadow()
  slope.plots[spot].plants = 0
  slope.plots[below].footfalls = 20
  expect Lens.boots.map(slope)[spot].mark != Lens.boots.map(slope)[below].mark
}

test "no mark in a view's legend, or of a peg or a line, is also a mark of the land" (
  plot: Plot,
  depth: u8,
) {
  var slope = meadow()
  slope.plots[spot] = plot
  _ = slope.ground.slide(spot, below, depth % 16)
  mark = Lens.land.map(slope)[spot].mark
  for lens in Lens.all.filter(each => each is not :land) {
    expect not lens.legend(slope).any(entry => entry.sample.mark == mark)
  }

  expect not mark.contains("{tiles.peg_sign}") and not mark.contains("{tiles.line_sign}")
}

test "the likely routes are each kind's own, going up and coming down" {
  slope = terrain.generate(each(1..4))
  kind = each(Kind.all)
  strides = Survey(slope).cheapest_route(kind.costs, slope.trailhead, slope.viewpoint)
    + Survey(slope).cheapest_route(kind.costs, slope.viewpoint, slope.trailhead)

  for here, users in likely_users(slope) {
    expect users.has(kind) == strides.any(stride => stride.to == here)
  }
}

test "the legend says that a kind is giving up just when its own climb is too much for it" {
  // On the last of these, an elder's climb is too much by less than one percent.
  slope = each(meadow(), terrain.generate(1), terrain.generate(29665))
  for row, kind in Kind.all {
    climb = Survey(slope).cheapest_route(kind.costs, slope.trailhead, slope.viewpoint)
    meaning = Lens.routes.legend(slope)[row].meaning
    expect meaning.starts_with(kind.name)
    expect meaning.ends_with("giving up") == (climb.sum(stride => stride.effort) > kind.patience)
  }
}

test "the water's arrow points to the square that it runs onto" {
  var slope = meadow()
  (x, mark) = each((4, "↙ "), (5, "↓ "), (6, "↘ "))
  for bare in [spot, grid.at(x, 6)] { slope.plots[bare].plants = 0 }
  expect Lens.water.map(slope)[spot].mark == mark
}
