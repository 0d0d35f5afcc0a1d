// Rain: where it runs, and the soil that it takes along.
import ./grid { Spot, spot_count }
import ./ground { Ground }
import ./slope { Percent, Plot, Slope }

// The water that one downpour drops on each spot.
const rain = 100

// How much of its own rain a plot sheds.
fn runoff(plants: Percent) -> Size { rain * (100 - plants * 9 / 10) / 100 }

// Losing plants never makes ground shed less.
claim every fewer: Percent {
  every more: Percent {
    if fewer < more { runoff(fewer) >= runoff(more) }
  }
}

// The percentage of the water from above that soaks in, and doesn't run on.
fn soaking(plot: Plot) -> Int {
  if plot.work is some(work) and work.structure is :drain { return 5 + work.condition / 2 }
  2 + plot.plants * 38 / 100
}

// The water that leaves a plot, when this much runs onto it from above.
fn outflow(plot: Plot, inflow: Size) -> Size {
  runoff(plot.plants) + inflow * (100 - soaking(plot)) / 100
}

// Ground that's shown as bare sheds more than twice as much of its rain as a meadow does. Unless it
// has a drain, it also sheds more in all, however much runs onto the two of them.
pub proof fn bare_ground_sheds_more(slope: Slope, bare: Spot, green: Spot, inflow: u32) {
  require slope.wear(bare) is :bare, slope.wear(green) is :meadow

  claim outflow(slope.plots[bare], 0) > 2 * outflow(slope.plots[green], 0)
  claim if not slope.plots[bare].has(:drain) and not slope.plots[green].has(:drain) {
    outflow(slope.plots[bare], inflow) > outflow(slope.plots[green], inflow)
  }
}

// How strongly water is drawn to a neighbor. It likes a steep way, and one that's worn smooth, so
// it follows a trail until a drain turns it off. It's never drawn to ground that isn't lower.
fn pull(slope: Slope, from: Spot, to: Spot) -> Int {
  fall = (slope.ground.height(from) - slope.ground.height(to)) * 1000 / grid.length(from, to)
  if slope.plots[from].has(:drain) {
    return if slope.plots[to].is_tread() { fall } else { fall * 100 }
  }

  fall * (100 + 8 * (100 - slope.plots[to].plants))
}

pub type Outlet = neighbor(Spot) | off_map | puddle

// Water only runs to a lower neighbor, and only leaves the map by its foot.
spec fn Outlet.is_downhill_of(self, spot: Spot, ground: Ground) -> Bool {
  match self {
    :neighbor(next) => grid.are_neighbors(spot, next) and ground.height(next) < ground.height(spot)
    :off_map => grid.row(spot) == grid.rows - 1
    :puddle => true
  }
}

fn outlet(slope: Slope, spot: Spot) -> Outlet {
  claim result.is_downhill_of(spot, slope.ground)

  if grid.is_at_foot(spot) { return :off_map }
  next = grid.neighbors(spot).max_by(each => pull(slope, spot, each)) else panic("no neighbors")
  if pull(slope, spot, next) > 0 { :neighbor(next) } else { :puddle }
}

// The water that leaves a spot in one downpour.
pub data Stream { water: Size, outlet: Outlet }

fn highest_first(ground: Ground) -> List<Spot> {
  grid.spots.sorted_by(spot => -ground.height(spot))
}

// Works out where a downpour would run, without changing anything.
pub fn streams(slope: Slope) -> [Stream; spot_count] {
  claim every spot in 0..spot_count { result[spot].outlet.is_downhill_of(spot, slope.ground) }

  var found = [Stream { water: 0, outlet: :puddle }; spot_count], inflow = [0; spot_count]
  for spot in highest_first(slope.ground) {
    water = outflow(slope.plots[spot], inflow[spot])
    found[spot] = Stream { water, outlet: outlet(slope, spot) }
    if found[spot].outlet is :neighbor(next) { inflow[next] += water }
  }

  found
}

// The grade, in percent, of the ground below the map.
const grade_off_map = 25

// It takes this much water, times the grade in percent, to carry one unit of soil.
const force_per_unit = 3200

// The units of soil that a stream can carry out of its spot. Plants and brush strain some out.
fn capacity(slope: Slope, spot: Spot, stream: Stream) -> Size {
  grade = match stream.outlet {
    :neighbor(next) => {
      (slope.ground.height(spot) - slope.ground.height(next)) * 100 / grid.length(spot, next)
    }
    :off_map => grade_off_map
    :puddle => 0
  }

  plot = slope.plots[spot]
  passed = if plot.has(:brush) { 20 } else { 100 - plot.plants / 3 }
  stream.water * grade * passed / 100 / force_per_unit
}

// The percentage of a stream's spare capacity that it can tear from a plot.
fn looseness(plot: Plot) -> Int {
  armor = if plot.work is some(work) { work.structure.armor * work.condition / 100 } else { 0 }
  (100 - plot.plants) * (100 - armor) / 200
}

const damage_per_unit_scoured = 2
const plants_killed_per_unit_scoured = 6
const drain_damage_per_unit_of_silt = 2

// Rains once on the whole slope, and returns where the water ran. Each stream picks up soil while
// it can carry more, and drops what it can't.
pub fn downpour(edit slope: Slope) -> ignorable [Stream; spot_count] {
  claim slope.ground.has_only_sunk_since((old slope).ground)

  flow = streams(slope)
  capacities = List.filled_by(spot_count, spot => capacity(slope, spot, flow[spot]))
  var arrived = [0; spot_count]
  for spot in highest_first(slope.ground) {
    carried = min(arrived[spot], capacities[spot])
    load = carried + ((capacities[spot] - carried) * looseness(slope.plots[spot]) + 60) / 100
    left = match flow[spot].outlet {
      :neighbor(next) => {
        moved = slope.ground.slide(spot, next, load)
        arrived[next] += moved
        moved
      }
      :off_map => slope.ground.wash_away(spot, load)
      :puddle => 0
    }

    weather_plot(edit slope.plots[spot], left - arrived[spot])
  }

  flow
}

// Scouring uproots plants and undermines what's built. If `scoured` is negative, silt has settled,
// which chokes a drain.
fn weather_plot(edit plot: Plot, scoured: Int) {
  if scoured > 0 {
    plot.kill_plants(scoured * plants_killed_per_unit_scoured)
    plot.damage_work(scoured * damage_per_unit_scoured)
  } else if plot.has(:drain) {
    plot.damage_work(-scoured * drain_damage_per_unit_of_silt)
  }
}
