// Simple slopes and readings for other modules' tests.
import ./game { Game }
import ./grid { Spot, spot_count }
import ./ground { Ground, Layers }
import ./slope { Plot, Slope, Structure, Work }

pub const middle = 14

// The squares at these columns and rows.
pub fn squares(places: [(Int, Int)]) -> List<Spot> { places.map(((x, y)) => grid.at(x, y)) }

// An even slope of one in three that's all in plants, with the view straight above the trailhead.
pub fn meadow() -> Slope {
  layers = List.filled_by(spot_count, spot => {
    Layers { bedrock: (grid.rows - grid.row(spot)) * 100, soil: 50 }
  })

  Slope {
    ground: Ground.new(layers),
    plots: [Plot { plants: 100 }; spot_count],
    trailhead: grid.at(middle, grid.rows - 1),
    viewpoint: grid.at(middle, 0),
  }
}

pub fn place(edit slope: Slope, spot: Spot, structure: Structure) {
  slope.plots[spot].work = Work { structure }
  if structure.is_tread { slope.plots[spot].plants = 0 }
}

// Those who reached the top, those who turned back, the soil that's lost and the gullies.
pub fn figures(game: Game) -> (Int, Int, Int, Int) {
  tally = game.tally()
  (tally.reached_top, tally.turned_back, tally.soil_lost, game.slope.gully_count())
}
