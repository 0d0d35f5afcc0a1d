// The ways of looking at the slope, each with its legend.
import ./grid { Spot, spot_count }
import ./palettes { Rgb }
import ./routes { Survey }
import ./slope { Slope, Wear }
import ./storm
import ./tiles { Flow, Tile }
import ./walkers { Kind }

pub table Lens | title: Str {
  land         | "The land"
  routes       | "Likely routes"
  water        | "Where rain runs"
  boots        | "All footfalls"
  soil         | "Soil moved, in cm"
}

// Returns the lens that's this many places on, going around at the ends.
pub fn Lens.turned(self, places: Int) -> Lens {
  Lens.all[(Int(self) + places).floor_mod(Lens.all.size)]
}

// Returns a tile for each spot.
pub fn Lens.map(self, slope: Slope) -> List<Tile> {
  var squares = match self {
    :land => List.filled_by(spot_count, spot => tiles.land(slope, spot))
    :routes => {
      users = likely_users(slope)
      over_land(slope, spot => route_tile(users[spot]))
    }
    :water => {
      streams = storm.streams(slope)
      over_land(slope, spot => {
        if slope.plots[spot].has(:drain) { return tiles.land(slope, spot) }
        tiles.stream(spot, streams[spot])
      })
    }
    :boots => over_land(slope, spot => footfall_tile(slope.plots[spot].footfalls))
    :soil => over_land(slope, spot => soil_tile(slope.ground.gain(spot)))
  }

  squares[slope.trailhead] = tiles.landmark(tiles.trailhead, slope.plots[slope.trailhead])
  squares[slope.viewpoint] = tiles.landmark(tiles.viewpoint, slope.plots[slope.viewpoint])
  squares
}

fn over_land(slope: Slope, highlight: fn(Spot) -> Tile?) -> List<Tile> {
  List.filled_by(spot_count, spot => highlight(spot) else tiles.land(slope, spot).dimmed())
}

pub data LegendEntry { sample: Tile, meaning: Text }

pub fn Lens.legend(self, slope: Slope) -> List<LegendEntry> {
  match self {
    :land => {
      Wear.all.map(wear => LegendEntry { sample: tiles.of_wear(wear), meaning: wear.name })
        + [LegendEntry { sample: tiles.of_structure(:trail).failing(), meaning: "needs mending" }]
    }
    :routes => {
      survey = Survey(slope)
      Kind.all.map(kind => {
        route = survey.cheapest_route(kind.costs, slope.trailhead, slope.viewpoint)
        effort = route.sum(stride => stride.effort)
        LegendEntry {
          sample: tiles.walker(kind, ' '),
          meaning: "{kind.name.pad_end(6)} {outlook(kind, effort)}",
        }
      }) + [LegendEntry { sample: shared_route, meaning: "most walkers" }]
    }
    :water =>
      Flow.all.map(flow => LegendEntry { sample: tiles.of_flow(flow, '↓'), meaning: flow.name })
    :boots => footfall_bands.map(band => band.legend_entry("or more"))
    :soil => {
      scour_bands.map(band => band.legend_entry("or more gone"))
        + silt_bands.map(band => band.legend_entry("or more added"))
    }
  }
}

// How a kind of walker finds a climb that takes this much effort.
fn outlook(kind: Kind, effort: Size) -> Str {
  claim (result == "giving up") == (effort > kind.patience)

  mood((effort * 100).ceil_div(kind.patience))
}

// `strain` is the percentage of their usual patience that the climb takes.
table mood(strain: Int) -> Str {
  0..=69   => "at ease"
  70..=84  => "puffing"
  85..=100 => "struggling"
  else     => "giving up"
}

// For each spot, the kinds of walker who would usually cross it, going up or coming down.
fn likely_users(slope: Slope) -> List<List<Kind>> {
  survey = Survey(slope)
  var users = List.filled(spot_count, List<Kind>())
  for kind in Kind.all {
    for (from, to) in [(slope.trailhead, slope.viewpoint), (slope.viewpoint, slope.trailhead)] {
      for stride in survey.cheapest_route(kind.costs, from, to) {
        users[stride.to].push_unique(kind)
      }
    }
  }

  users
}

const shared_route = Tile { mark: "••", ink: 0x404040, paper: 0xd8d8d0 }

fn route_tile(users: [Kind]) -> Tile? {
  match users {
    [] => none
    [only] => tiles.walker(only, ' ')
    [first, second] => tiles.walker(first, Char(second.name[0]))
    else => shared_route
  }
}

// The look of amounts from `least` up to the next band's.
data Band { least: Int, tile: Tile }

fn band(least: Int, mark: Str, paper: Rgb) -> Band {
  Band { least, tile: Tile { mark, ink: 0x1c1014, paper } }
}

fn Band.legend_entry(self, words: Str) -> LegendEntry {
  LegendEntry { sample: @tile, meaning: "{@least} {words}" }
}

const footfall_bands = [
  band(1, ". ", 0x7a5aa0),
  band(20, "oo", 0xc85a8c),
  band(100, "**", 0xff8c50),
  band(400, "@@", 0xffe680),
]

const scour_bands = [band(1, "- ", 0xd8a878), band(8, "--", 0xf07838), band(25, "==", 0xe02828)]
const silt_bands = [band(1, "+ ", 0x78b8b0), band(8, "++", 0x40e0d0)]

fn banded(bands: [Band], amount: Int) -> Tile? {
  (try bands.last_where(each => amount >= each.least)).tile
}

fn footfall_tile(footfalls: Size) -> Tile? { banded(footfall_bands, footfalls) }

fn soil_tile(gain: Int) -> Tile? { banded(silt_bands, gain) else banded(scour_bands, -gain) }

test "the soil map tells what's gone from what's added" {
  marks = [-25, -24, -1, 0, 7, 8].map(gain => soil_tile(gain)?.mark else "")
  expect marks.join("|") == "==|--|- ||+ |++"
}
