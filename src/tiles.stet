// How each square of the map looks. Each state has its own mark, so the map reads without color.
import colors { ColorSupport }
import extra/tui { Run, Style }
import ./grid { Spot }
import ./palettes { Rgb, blend }
import ./slope { Percent, Plot, Slope, Structure, Wear }
import ./storm { Stream }
import ./walkers { Kind }

// A square is two columns of the terminal wide, and so is a `mark`.
pub data Tile { mark: Text, ink: Rgb, paper: Rgb }

pub fn Tile.style(self, palette: ColorSupport) -> Style {
  claim palettes.draws_mark(result, @ink, @paper, palette)

  palettes.mark_style(@ink, @paper, palette)
}

pub fn Tile.run(self, palette: ColorSupport) -> Run { Run { text: @mark, style: @style(palette) } }

pub fn Tile.dimmed(self) -> Tile {
  Tile { mark: @mark, ink: blend(@ink, night, 40), paper: blend(@paper, night, 45) }
}

// Puts a sign in place of the right half of the mark.
pub fn Tile.with_sign(self, sign: Char) -> Tile {
  Tile { ..self, mark: "{@mark.char_list()[0]}{sign}" }
}

pub fn Tile.failing(self) -> Tile { Tile { ..@with_sign('!'), ink: 0xff3020 } }

const grass = 0x3f7a3a
const high_grass = 0x6f9350
const earth = 0x8a6238
const night = 0x08141c
const scar = 0x3c150d

pub const trailhead = Tile { mark: "P ", ink: 0xffffff, paper: 0x2456b0 }
pub const viewpoint = Tile { mark: "★ ", ink: 0x402800, paper: 0xffd23e }
pub const cursor = Tile { mark: "[]", ink: 0xffffff, paper: 0x000000 }
pub const repeating_cursor = Tile { mark: "<>", ink: 0xffa030, paper: 0x000000 }
pub const line_sign: Char = '◆'
pub const line = Tile { mark: "{line_sign}{line_sign}", ink: 0xffffff, paper: 0xb02878 }
pub const peg_sign: Char = '┬'
pub const peg = Tile { mark: "{peg_sign} ", ink: 0xffc0f0, paper: grass }
pub const raindrop = Tile { mark: "¦ ", ink: 0xd8ecff, paper: grass }
pub const pine = Tile { mark: "◢◣", ink: 0x0e2f1c, paper: grass }
pub const boulder = Tile { mark: "▟▙", ink: 0xa4a8a6, paper: grass }

pub table of_structure(structure: Structure) -> Tile {
  :trail => Tile { mark: "░░", ink: 0xb89f6c, paper: 0xdcc796 }
  :steps => Tile { mark: "≡≡", ink: 0x33363b, paper: 0xc4c7cc }
  :drain => Tile { mark: "//", ink: 0x0b4f9c, paper: 0xb5d3dc }
  :brush => Tile { mark: "##", ink: 0xe0b56a, paper: 0x45391c }
}

pub table of_wear(wear: Wear) -> Tile {
  :meadow   => Tile { mark: "\" ", ink: 0x8cbf6a, paper: grass }
  :trampled => Tile { mark: "..", ink: 0xb9b070, paper: blend(earth, grass, 50) }
  :bare     => Tile { mark: "::", ink: 0x5f4020, paper: earth }
  :gully    => Tile { mark: `\/`, ink: 0xff9560, paper: blend(earth, scar, 60) }
}

// The mark of unworn ground, which is busier where the plants are coarser.
table tufts(scrub: Percent) -> Str {
  0..=44  => "  "
  45..=57 => " ,"
  58..=72 => "\" "
  else    => "\","
}

// Lights the ground from the left, so that its ridges and hollows show.
fn lit(slope: Slope, spot: Spot, paper: Rgb) -> Rgb {
  left = grid.offset(spot, -1, 0) else spot
  right = grid.offset(spot, 1, 0) else spot
  tilt = slope.ground.height(right) - slope.ground.height(left)
  if tilt > 0 { blend(paper, 0xf4f0b0, tilt / 6) } else { blend(paper, night, -tilt / 3) }
}

fn ground_color(slope: Slope, spot: Spot) -> Rgb {
  green = blend(high_grass, grass, grid.row(spot) * 100 / grid.rows)
  depth = slope.ground.gully_depth(spot)
  exposed = blend(earth, scar, depth * 2)
  lit(slope, spot, blend(exposed, blend(green, scar, depth), slope.plots[spot].plants))
}

const failing_condition = 35

fn needs_mending(plot: Plot) -> Bool {
  plot.work is some(work) and work.condition < failing_condition
}

// A landmark hides what's built on its square, but not that it's failing.
pub fn landmark(tile: Tile, plot: Plot) -> Tile {
  if needs_mending(plot) { tile.failing() } else { tile }
}

// A peg takes the left half of a square, so that wear, brush or a flag still shows beside it.
pub fn pegged(tile: Tile, plot: Plot) -> Tile {
  shared = Tile { ..peg, paper: tile.paper }.with_sign(tile.mark.char_list()[1])
  if needs_mending(plot) { shared.failing() } else { shared }
}

// The square as someone on the slope would see it. A structure fades into the ground as it decays,
// until it's flagged as failing.
pub fn land(slope: Slope, spot: Spot) -> Tile {
  plot = slope.plots[spot]
  paper = ground_color(slope, spot)
  if plot.work is some(work) {
    tile = of_structure(work.structure)
    if needs_mending(plot) { return tile.failing() }
    return Tile { ..tile, paper: blend(paper, tile.paper, 30 + work.condition * 7 / 10) }
  }

  match (plot.obstacle, slope.wear(spot)) {
    (some(:pine), _) => Tile { ..pine, paper }
    (some(:boulder), _) => Tile { ..boulder, paper }
    (none, :meadow) => Tile { ..of_wear(:meadow), mark: tufts(plot.scrub), paper }
    (none, :gully) => Tile {
      ..of_wear(:gully),
      ink: blend(of_wear(:gully).ink, high_grass, plot.plants),
      paper,
    }
    (none, wear) => Tile { ..of_wear(wear), paper }
  }
}

table walker_color(kind: Kind) -> Rgb {
  :runner => 0xff5a4d
  :hiker  => 0xffe14d
  :family => 0xf08cff
  :elder  => 0x6ee7f0
}

pub fn walker(kind: Kind, sign: Char) -> Tile {
  Tile { mark: "{kind.name.first_bytes(1)}{sign}", ink: night, paper: walker_color(kind) }
}

// The arrow that points from a spot to its neighbor.
fn arrow(from: Spot, to: Spot) -> Char {
  arrows: [[Char; 3]; 3] = [['↖', '↑', '↗'], ['←', '·', '→'], ['↙', '↓', '↘']]
  arrows[grid.row(to) - grid.row(from) + 1][grid.column(to) - grid.column(from) + 1]
}

pub table Flow | least_water: Size | paper: Rgb {
  trickle      | 90                | 0x24507c
  stream       | 250               | 0x1f6fd0
  torrent      | 600               | 0x4aa8ff
}

pub fn of_flow(flow: Flow, sign: Char) -> Tile {
  second: Char = match flow {
    :trickle => ' '
    :stream => '~'
    :torrent => sign
  }

  Tile { mark: "{sign}{second}", ink: 0xe8f4ff, paper: flow.paper }
}

// Returns none if there's too little water to see.
pub fn stream(spot: Spot, running: Stream) -> Tile? {
  flow = try Flow.all.last_where(each => running.water >= each.least_water)
  of_flow(flow, match running.outlet {
    :neighbor(next) => arrow(spot, next)
    :off_map => '↓'
    :puddle => '~'
  })
}

test "with fewer colors, shaded grass stays green and a pine stays in sight" {
  expect palettes.color(blend(grass, night, each(15, 30)), :ansi256) == :numbered(22)
  expect pine.style(:ansi16).background == :usual
}
