// The mountainside: its ground, and what grows or is built on each spot.
import ./grid { Spot, spot_count }
import ./ground { Ground }

pub type Percent = Int where 0 <= it <= 100

pub type Obstacle = pine | boulder

// What the crew can build. A tread is a surface that's made to be walked on.
pub table Structure | is_tread: Bool {
  trail             | true
  steps             | true
  drain             | true
  brush             | false
}

pub data Work { structure: Structure, condition: Percent = 100 }

pub data Plot { plants: Percent, obstacle: Obstacle? = none, work: Work? = none }

pub fn Plot.has(self, structure: Structure) -> Bool { @work?.structure == structure }

pub fn Plot.is_tread(self) -> Bool { @work is some(work) and work.structure.is_tread }

pub data Slope { ground: Ground, plots: [Plot; spot_count], trailhead: Spot, viewpoint: Spot }

// The height of a walker's boots. A tread runs through the high or the low side of its square to
// meet the treads beside it, which spreads a zigzag's climb along its whole length.
pub fn Slope.walking_height(self, spot: Spot) -> Int {
  height = @ground.height(spot)
  if not @plots[spot].is_tread() { return height }

  joined = grid.neighbors(spot).filter(next => @plots[next].is_tread())
  if joined.is_empty() { return height }
  (height + joined.sum(next => @ground.height(next)) / joined.size) / 2
}

pub type Wear = meadow | trampled | bare | gully

// The depth, in centimeters, at which scoured ground is called a gully.
const gully_threshold = 8

pub fn Slope.wear(self, spot: Spot) -> Wear {
  if @ground.gully_depth(spot) >= gully_threshold { return :gully }
  match @plots[spot].plants {
    0..=29 => :bare
    30..=74 => :trampled
    else => :meadow
  }
}
