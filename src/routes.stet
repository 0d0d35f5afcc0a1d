// How walkers weigh the ground, and the routes that they choose. Nobody is drawn to a trail because
// it's marked, but only because it's smoother or gentler than the ground beside it.
import graph
import ./grid { Spot, spot_count }
import ./slope { Plot, Slope, gully_threshold }

pub type Weight = Int where 1 <= it <= 1000

// How much a walker minds each thing.
pub data Costs { distance: Weight, steepness: Weight, roughness: Weight }

// A trail in perfect condition has no roughness.
const earth_roughness = 12
const turf_roughness = 10
const heather_roughness = 45
const roughness_per_gully_cm = 3
const brush_roughness = 400
const obstacle_roughness = 2000

// The roughness of whatever stands in a walker's way on a plot.
fn obstruction(plot: Plot) -> Int {
  if plot.obstacle is not none { return obstacle_roughness }
  if plot.work is some(work) and work.structure is :brush {
    return brush_roughness * work.condition / 100
  }

  0
}

fn roughness(slope: Slope, spot: Spot) -> Int {
  plot = slope.plots[spot]
  growth = turf_roughness + (heather_roughness - turf_roughness) * plot.scrub / 100

  // A shallow rut is no trouble, so a shortcut stays in use until it's a real gully.
  depth = max(slope.ground.gully_depth(spot) - gully_threshold, 0)
  natural = earth_roughness + growth * plot.plants / 100 + roughness_per_gully_cm * depth

  if plot.work is some(work) and work.structure.is_tread {
    return natural * (100 - work.condition) / 100
  }

  natural + obstruction(plot)
}

data Footing { height: Int, roughness: Int, obstruction: Int, has_steps: Bool }

// What a walker sees of each spot at one moment.
pub type Survey { footings: List<Footing> } where footings.size == spot_count

pub fn Survey.new(slope: Slope) -> Survey {
  footings = List.filled_by(spot_count, spot => Footing {
    height: slope.walking_height(spot),
    roughness: roughness(slope, spot),
    obstruction: obstruction(slope.plots[spot]),
    has_steps: slope.plots[spot].has(:steps),
  })

  Survey { footings }
}

// A diagonal stride passes between two squares, and has to push past the easier one. So a barrier
// that's laid on a diagonal has no gaps.
fn Survey.squeeze(self, from: Spot, to: Spot) -> Int {
  if not grid.is_diagonal(from, to) { return 0 }
  min(
    @footings[grid.at(grid.column(from), grid.row(to))].obstruction,
    @footings[grid.at(grid.column(to), grid.row(from))].obstruction,
  )
}

// The effort of a stride to a neighbor. Steepness counts by its square, or no zigzag would pay.
pub fn Survey.effort(self, costs: Costs, from: Spot, to: Spot) -> Size {
  length = grid.length(from, to)
  grade = (@footings[to].height - @footings[from].height) * 100 / length
  var steepness = grade * grade
  if grade < 0 { steepness = steepness * 2 / 3 }
  if @footings[to].has_steps { steepness /= 2 }

  rough = @footings[to].roughness + @squeeze(from, to)
  rate = costs.distance * 100 + costs.steepness * steepness + costs.roughness * rough * 10
  length * rate / 10_000
}

pub data Stride { to: Spot, effort: Size }

// Returns the strides that take the least effort in all. Nothing is impassable, so there always is
// a way.
pub fn Survey.cheapest_route(self, costs: Costs, from: Spot, to: Spot) -> List<Stride> {
  var search = graph.Search.new(spot_count)
  search.start([graph.Step { to: from, cost: 0 }])
  while search.next() is some((spot, _)) and spot != to {
    for next in grid.neighbors(spot) {
      _ = search.relax(graph.Step { to: next, cost: u32(@effort(costs, spot, next)) })
    }
  }

  path = search.paths.path(to) else panic("every spot can be reached")
  List.filled_by(path.nodes.size - 1, i => {
    Stride { to: path.nodes[i + 1], effort: @effort(costs, path.nodes[i], path.nodes[i + 1]) }
  })
}
