// The mountainside: its ground, and what grows or is built on each spot.
import ./grid { Spot, spot_count }
import ./ground { Ground }

pub type Percent = Int where 0 <= it <= 100

pub type Obstacle = pine | boulder

// What the crew can build. A tread is a surface that's made to be walked on, and armor is how much
// scouring a structure prevents while it's sound.
pub table Structure | is_tread: Bool | armor: Percent | monthly_decay: Size {
  trail             | true           | 70             | 1
  steps             | true           | 95             | 1
  drain             | true           | 90             | 5
  brush             | false          | 80             | 5
}

pub data Work { structure: Structure, condition: Percent = 100 }

pub data Plot {
  plants: Percent,
  // How coarse the plants are, from short turf to thick heather.
  scrub: Percent = 0,
  obstacle: Obstacle? = none,
  work: Work? = none,
  footfalls: Size = 0,
}

pub fn Plot.has(self, structure: Structure) -> Bool { @work?.structure == structure }

pub fn Plot.is_tread(self) -> Bool { @work is some(work) and work.structure.is_tread }

// Takes points off the condition of what's built here. When none are left, it's gone.
pub fn Plot.damage_work(edit self, points: Size) {
  work = @work else return
  left = work.condition - points
  @work = if left > 0 { Work { ..work, condition: left } } else { none }
}

pub fn Plot.kill_plants(edit self, points: Size) { @plants = max(@plants - points, 0) }

const plants_killed_per_footfall = 4
const brush_damage_per_footfall = 8
const footfalls_per_tread_damage = 60

pub fn Plot.trample(edit self) {
  // Boots kill plants.
  claim @plants < old @plants or @plants == 0

  @footfalls += 1
  @kill_plants(plants_killed_per_footfall)
  if @has(:brush) {
    @damage_work(brush_damage_per_footfall)
  } else if @footfalls % footfalls_per_tread_damage == 0 {
    @damage_work(1)
  }
}

pub data Slope { ground: Ground, plots: [Plot; spot_count], trailhead: Spot, viewpoint: Spot }

pub fn Slope.is_landmark(self, spot: Spot) -> Bool { spot == @trailhead or spot == @viewpoint }

// The height of a walker's boots. A tread runs through the high or the low side of its square to
// meet the treads beside it, which spreads a zigzag's climb along its whole length.
pub fn Slope.walking_height(self, spot: Spot) -> Int {
  height = @ground.height(spot)
  if not @plots[spot].is_tread() { return height }

  joined = grid.neighbors(spot).filter(next => @plots[next].is_tread())
  if joined.is_empty() { return height }
  (height + joined.sum(next => @ground.height(next)) / joined.size) / 2
}

pub type Wear = meadow | trampled | bare | gully

// The depth, in centimeters, at which scoured ground is called a gully.
pub const gully_threshold = 8

pub fn Slope.wear(self, spot: Spot) -> Wear {
  if @ground.gully_depth(spot) >= gully_threshold { return :gully }
  match @plots[spot].plants {
    0..=29 => :bare
    30..=74 => :trampled
    else => :meadow
  }
}

pub fn Slope.gully_count(self) -> Size { grid.spots.count(spot => @wear(spot) is :gully) }

// A month passes. Structures decay, and plants come back wherever there's soil and no tread: twice
// as fast in the shelter of brush, and half as fast in an open gully.
pub fn Slope.age(edit self, growth: Size) {
  for spot in 0..spot_count {
    is_gully = @wear(spot) is :gully
    edit plot = @plots[spot]
    if not plot.is_tread() and @ground.soil(spot) > 0 {
      grown = if plot.has(:brush) { growth * 2 } else if is_gully { growth / 2 } else { growth }
      plot.plants = min(plot.plants + grown, 100)
    }

    if plot.work is some(work) { plot.damage_work(work.structure.monthly_decay) }
  }
}
