// The state of the interface, and what the player can do to it.
import ./grid { Spot }
import ./slope { Slope }
import ./terrain

pub data App { seed: Int, slope: Slope, cursor: Spot }

pub fn App.new(seed: Int) -> App {
  slope = terrain.generate(seed)
  App { seed, cursor: slope.trailhead, slope }
}

pub fn App.move_cursor(edit self, right: Int, down: Int) {
  @cursor = grid.offset(@cursor, right, down) else return
}
