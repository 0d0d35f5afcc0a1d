// Simple slopes, readings and a diligent crew, for other modules' tests.
import ./game { Game }
import ./grid { Spot, spot_count }
import ./ground { Ground, Layers }
import ./routes { Survey }
import ./slope { Plot, Slope, Structure, Work }
import ./storm
import ./walkers { Kind }

pub const middle = 14

// The squares at these columns and rows.
pub fn squares(places: [(Int, Int)]) -> List<Spot> { places.map(((x, y)) => grid.at(x, y)) }

// An even slope of one in three that's all in plants, with the view straight above the trailhead.
pub fn meadow() -> Slope {
  layers = List.filled_by(spot_count, spot => {
    Layers { bedrock: (grid.rows - grid.row(spot)) * 100, soil: 50 }
  })

  Slope {
    ground: Ground.new(layers),
    plots: [Plot { plants: 100 }; spot_count],
    trailhead: grid.at(middle, grid.rows - 1),
    viewpoint: grid.at(middle, 0),
  }
}

pub fn place(edit slope: Slope, spot: Spot, structure: Structure) {
  slope.plots[spot].work = Work { structure }
  if structure.is_tread { slope.plots[spot].plants = 0 }
}

// Those who reached the top, those who turned back, the soil that's lost and the gullies.
pub fn figures(game: Game) -> (Int, Int, Int, Int) {
  tally = game.tally_including_this_month()
  (tally.reached_top, tally.turned_back, tally.soil_lost, game.slope.gully_count())
}

fn build_if_possible(edit game: Game, spot: Spot, structure: Structure) {
  game.work(spot, :build(structure)) catch _ {}
}

// Drains the wettest ground, mends what's worn, and puts steps where the runners go.
pub fn tend(edit game: Game) {
  for _ in 0..3 {
    streams = storm.streams(game.slope)
    bare = grid.spots.filter(spot => {
      plot = game.slope.plots[spot]
      plot.has(:trail) or (plot.work is none and plot.plants < 20)
    })

    build_if_possible(edit game, bare.max_by(spot => streams[spot].water) else break, :drain)
  }

  for spot in grid.spots {
    if game.slope.plots[spot].work is some(work) and work.condition < 55 {
      build_if_possible(edit game, spot, work.structure)
    }
  }

  slope = game.slope
  for stride in Survey(slope).cheapest_route(Kind.runner.costs, slope.trailhead, slope.viewpoint) {
    if slope.plots[stride.to].work is none { build_if_possible(edit game, stride.to, :steps) }
  }
}
