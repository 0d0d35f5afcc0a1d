// How walkers weigh the ground, and the routes that they choose. Nobody is drawn to a trail because
// it's marked, but only because it's smoother or gentler than the ground beside it.
part proofs/routes

import ./grid { Spot, spot_count }
import ./slope { Plot, Slope, gully_threshold }

pub type Weight = Int where 1 <= it <= 1000

// How much a walker minds each thing.
pub data Costs { distance: Weight, steepness: Weight, roughness: Weight }

// A trail in perfect condition has no roughness.
const earth_roughness = 12
const turf_roughness = 10
const heather_roughness = 45
const roughness_per_gully_cm = 3
const brush_roughness = 400
const obstacle_roughness = 2000

// The roughness of whatever stands in a walker's way on a plot.
fn obstruction(plot: Plot) -> Int {
  if plot.obstacle is not none { return obstacle_roughness }
  if plot.work is some(work) and work.structure is :brush {
    return brush_roughness * work.condition / 100
  }

  0
}

fn roughness(slope: Slope, spot: Spot) -> Int {
  plot = slope.plots[spot]
  growth = turf_roughness + (heather_roughness - turf_roughness) * plot.scrub / 100

  // A shallow rut is no trouble, so a shortcut stays in use until it's a real gully.
  depth = max(slope.ground.gully_depth(spot) - gully_threshold + 1, 0)
  natural = earth_roughness + growth * plot.plants / 100 + roughness_per_gully_cm * depth

  if plot.work is some(work) and work.structure.is_tread {
    return natural * (100 - work.condition) / 100
  }

  natural + obstruction(plot)
}

// Walkers see a gully as rougher than the same plot with no gully, unless a tread covers it.
pub proof fn a_gully_is_rougher(gullied: Slope, whole: Slope, spot: Spot) {
  require gullied.wear(spot) is :gully, whole.wear(spot) is not :gully
  require gullied.plots[spot] == whole.plots[spot], not whole.plots[spot].is_tread()

  claim if Survey(gullied) returns with_gully {
    if Survey(whole) returns without {
      with_gully.footings[spot].roughness > without.footings[spot].roughness
    }
  }
}

data Footing { height: Int, roughness: Size, obstruction: Size, has_steps: Bool }

// What a walker sees of each spot at one moment.
pub type Survey { footings: List<Footing> } where footings.size == spot_count

pub fn Survey.new(slope: Slope) -> Survey {
  footings = List.filled_by(spot_count, spot => Footing {
    height: slope.walking_height(spot),
    roughness: roughness(slope, spot),
    obstruction: obstruction(slope.plots[spot]),
    has_steps: slope.plots[spot].has(:steps),
  })

  Survey { footings }
}

// A diagonal stride passes between two squares, and has to push past the easier one. So a barrier
// that's laid on a diagonal has no gaps.
fn Survey.squeeze(self, from: Spot, to: Spot) -> Int {
  if not grid.is_diagonal(from, to) { return 0 }
  min(
    @footings[grid.at(grid.column(from), grid.row(to))].obstruction,
    @footings[grid.at(grid.column(to), grid.row(from))].obstruction,
  )
}

// What a stride costs a walker: its distance, steepness and roughness, each by their own weight.
spec fn Survey.price(self, costs: Costs, from: Spot, to: Spot) -> Int {
  opaque

  claim result >= 0

  (start, end) = (@footings[from], @footings[to])
  grade = (end.height - start.height) * 100 / grid.length(from, to)
  felt = if grade < 0 { grade * grade * 2 / 3 } else { grade * grade }
  rate = costs.distance * 100
    + costs.steepness * (if end.has_steps { felt / 2 } else { felt })
    + costs.roughness * (end.roughness + @squeeze(from, to)) * 10

  grid.length(from, to) * rate / 10_000
}

// The effort of a stride to a neighbor. Steepness counts by its square, or no zigzag would pay.
pub fn Survey.effort(self, costs: Costs, from: Spot, to: Spot) -> Size {
  claim result == @price(costs, from, to)

  length = grid.length(from, to)
  grade = (@footings[to].height - @footings[from].height) * 100 / length
  var steepness = grade * grade
  if grade < 0 { steepness = steepness * 2 / 3 }
  if @footings[to].has_steps { steepness /= 2 }

  rough = @footings[to].roughness + @squeeze(from, to)
  rate = costs.distance * 100 + costs.steepness * steepness + costs.roughness * rough * 10
  length * rate / 10_000
}

// Steepness counts for less going down. Rounding can hide that on a drop of less than a meter.
pub proof fn going_down_is_easier(
  survey: Survey,
  costs: Costs,
  upper: Spot,
  lower: Spot,
  drop: Size,
) {
  require survey.footings[upper].height == survey.footings[lower].height + drop
  require survey.footings[upper].roughness == survey.footings[lower].roughness
  require survey.footings[upper].has_steps == survey.footings[lower].has_steps

  claim survey.price(costs, upper, lower) <= survey.price(costs, lower, upper)
  claim if drop >= 100 {
    survey.price(costs, upper, lower) < survey.price(costs, lower, upper)
  }
}

pub data Stride { to: Spot, effort: Size }

// Says that the strides join the two spots with no jumps, and that each has this walker's effort.
pub spec fn Survey.is_route(self, costs: Costs, from: Spot, to: Spot, strides: [Stride]) -> Bool {
  first = strides.first() else return from == to
  grid.are_neighbors(from, first.to)
    and first.effort == @price(costs, from, first.to)
    and @is_route(costs, first.to, to, strides[1..])
}

spec fn total_effort(strides: [Stride]) -> Int { strides.sum(stride => stride.effort) }

pub spec fn Survey.is_cheapest(
  self,
  costs: Costs,
  from: Spot,
  to: Spot,
  strides: [Stride],
) -> Bool {
  @is_route(costs, from, to, strides) and every other: List<Stride> {
    if @is_route(costs, from, to, other) { total_effort(strides) <= total_effort(other) }
  }
}

// Returns the strides that take the least effort in all. Nothing is impassable, so there always is
// a way.
pub fn Survey.cheapest_route(self, costs: Costs, from: Spot, to: Spot) -> List<Stride> {
  claim @is_cheapest(costs, from, to, result)

  (least, previous) = @search(costs, from, to)
  var route = List<Stride>(), here = to
  while here != from {
    invariant @is_route(costs, here, to, route)
    invariant least[here] + total_effort(route) <= least[to], least[here] < unreached

    route.insert(0, Stride { to: here, effort: @effort(costs, previous[here], here) })
    here = previous[here]
  }

  prove every other: List<Stride> {
    if @is_route(costs, from, to, other) { least[to] <= total_effort(other) }
  } by {
    no_route_is_cheaper(self, costs, least, from, to, other)
  }

  route
}

// For each spot, the least effort that's known to reach it, and the spot before it on that way.
type Efforts = [Int; spot_count]
type Previous = [Spot; spot_count]

const unreached = Int.max_value()

// Dijkstra's search, as far as `to`. It's written out because the claims of graph.Search don't say
// that it finds the least costs.
fn Survey.search(self, costs: Costs, from: Spot, to: Spot) -> (Efforts, Previous) {
  claim result.0[from] == 0, result.0[to] < unreached
  claim @leads_back(costs, from, result.0, result.1)
  claim @is_explored_below(costs, result.0, result.0[to])

  var least: Efforts = [unreached; spot_count], previous: Previous = [from; spot_count]
  var queue = Heap<(Size, Spot)>()
  least[from] = 0
  queue.push((0, from), is_nearer)
  loop {
    invariant least[from] == 0, is_heap(queue.items(), is_nearer)
    invariant @leads_back(costs, from, least, previous)
    invariant every each in 0..spot_count {
      @is_explored(costs, least, each) or is_queued(queue.items(), least, each)
    }

    (so_far, spot) = queue.pop(is_nearer) else panic("every spot can be reached")
    if so_far != least[spot] { continue }  // A cheaper way here was found after this was queued.
    if spot == to { return (least, previous) }

    for done, next in grid.neighbors(spot) {
      invariant least[from] == 0, least[spot] == so_far, is_heap(queue.items(), is_nearer)
      invariant @leads_back(costs, from, least, previous)
      invariant every each in 0..spot_count {
        each == spot or @is_explored(costs, least, each) or is_queued(queue.items(), least, each)
      }

      invariant every each in grid.neighbors(spot)[..done] {
        least[each] <= so_far + @price(costs, spot, each)
      }

      total = so_far + @effort(costs, spot, next)
      if total < least[next] {
        least[next] = total
        previous[next] = spot
        queue.push((total, next), is_nearer)
      }
    }
  }
}

fn is_nearer(a: (Size, Spot), b: (Size, Spot)) -> Bool { a < b }
