// Colors, and how they're shown on a terminal that has only 256 or 16 of them.
import colors { ColorSupport }
import extra/tui { Color, Style }

// Red, green and blue, as in 0xff8000.
pub type Rgb = Int where 0 <= it <= 0xffffff

fn channels(rgb: Rgb) -> (Int, Int, Int) { (rgb >> 16, (rgb >> 8) & 255, rgb & 255) }

fn brightness(rgb: Rgb) -> Int {
  (red, green, blue) = channels(rgb)
  red + green + blue
}

// Returns the color that's `percent` of the way to `to`, stopping at either end.
pub fn blend(from: Rgb, to: Rgb, percent: Int) -> Rgb {
  share = percent.clamp(0, 100)
  [0, 8, 16].sum(shift => {
    ((((from >> shift) & 255) * (100 - share) + ((to >> shift) & 255) * share) / 100) << shift
  })
}

pub fn color(rgb: Rgb, palette: ColorSupport) -> Color {
  if palette is :ansi256 { return cube_color(cube_levels(rgb)) }
  if palette is :ansi16 and rounds_to_white_or_black(rgb) { return :usual }

  (red, green, blue) = channels(rgb)
  :rgb(u8(red), u8(green), u8(blue))
}

// The style of a mark on its paper, which keeps the mark in sight.
pub fn mark_style(ink: Rgb, paper: Rgb, palette: ColorSupport) -> Style {
  // With 16 colors, the ink and the paper may come out the same, so only one is used.
  if palette is :ansi16 {
    brighter = if brightness(ink) > brightness(paper) { ink } else { paper }
    return Style { color: color(brighter, palette) }
  }

  var style = Style { color: color(ink, palette), background: color(paper, palette) }
  if palette is :ansi256 and style.color == style.background {
    style.color = cube_color(next_shade(cube_levels(ink), brightness(ink) > brightness(paper)))
  }

  style
}

// The style of two patches of color that share a character, and that may match. Returns none if the
// terminal wouldn't show the paper.
pub fn patch_style(ink: Rgb, paper: Rgb, palette: ColorSupport) -> Style? {
  if palette is not :ansi256 | :true_color { return none }
  Style { color: color(ink, palette), background: color(paper, palette) }
}

// Returns `ink`, or else `substitute` if with 256 colors `ink` would round to the paper's color.
pub fn distinct_ink(ink: Rgb, paper: Rgb, substitute: Rgb, palette: ColorSupport) -> Rgb {
  if palette is :ansi256 and color(ink, palette) == color(paper, palette) {
    substitute
  } else {
    ink
  }
}

// Most of the 256 colors make up a cube, with six levels each of red, green and blue.
type Level = Int where 0 <= it <= 5
type Levels = (Level, Level, Level)

// Terminals show the six levels as 0, 95, 135, 175, 215 and 255. These are the points halfway
// between them, so a channel goes to the nearest.
const level_starts = [48, 115, 155, 195, 235]

fn cube_level(channel: Int) -> Level { level_starts.count(least => channel >= least) }

// Of 256 colors, the nearest to a dull green or brown is often a gray. So this keeps to the color
// cube, leaves out a weak blue, and doesn't let a green round to olive.
fn cube_levels(rgb: Rgb) -> Levels {
  (red, green, blue) = channels(rgb)
  green_level = cube_level(green)
  is_green = green_level > 0 and green > red + 15
  red_level = if is_green { min(cube_level(red), green_level - 1) } else { cube_level(red) }
  blue_level = if blue < level_starts[1] { 0 } else { cube_level(blue) }
  (red_level, green_level, blue_level)
}

fn cube_color(levels: Levels) -> Color {
  (red, green, blue) = levels
  :numbered(u8(16 + 36 * red + 6 * green + blue))
}

// A shade lighter or darker. Black can only get lighter, and white darker.
fn next_shade(levels: Levels, prefers_lighter: Bool) -> Levels {
  (red, green, blue) = levels
  lighter: Levels = (min(red + 1, 5), min(green + 1, 5), min(blue + 1, 5))
  darker: Levels = (max(red - 1, 0), max(green - 1, 0), max(blue - 1, 0))
  if darker == levels or (prefers_lighter and lighter != levels) { lighter } else { darker }
}

// Says whether tui rounds a color to white, light gray or black, when there are only 16. Any of
// those could be the terminal's background. The grays in between round to dark gray.
fn rounds_to_white_or_black(rgb: Rgb) -> Bool {
  (red, green, blue) = channels(rgb)
  strongest = max(red, max(green, blue))
  is_gray = strongest - min(red, min(green, blue)) < 24
  is_gray and (strongest < 64 or strongest >= 160)
}

// No two of the cube's colors are alike, though the other 40 repeat some of them.
spec fn is_in_cube(shade: Color) -> Bool { shade is :numbered(16..=231) }

pub spec fn shows_mark(style: Style) -> Bool {
  is_in_cube(style.color) and is_in_cube(style.background) and style.color != style.background
}

// With 256 colors, no mark is hidden by its own background. Only a mark that would be hidden
// changes its color for that, and a background never does.
pub spec fn draws_mark(style: Style, ink: Rgb, paper: Rgb, palette: ColorSupport) -> Bool {
  keeps_paper = style.background == color(paper, palette)
  keeps_ink = style.color == color(ink, palette)
  match palette {
    :ansi16 => true
    :ansi256 =>
      shows_mark(style) and keeps_paper and (keeps_ink or color(ink, palette) == style.background)
    else => keeps_paper and keeps_ink
  }
}

test blend {
  0x000000, 0xff8040, 50  => 0x7f4020
  0x102030, 0xffffff, -5  => 0x102030
  0x102030, 0xffffff, 140 => 0xffffff
}

test "with 256 colors, a mark that would be hidden stays lighter or darker, if there's room" {
  (ink, paper, mark_color, background) = each(
    (0x5f4020, 0x705030, 16, 58),
    (0x705030, 0x5f4020, 101, 58),
    (0x000000, 0x101010, 59, 16),
    (0xffffff, 0xf0f0f0, 188, 231),
  )

  expect mark_style(ink, paper, :ansi256)
    == Style { color: :numbered(u8(mark_color)), background: :numbered(u8(background)) }
}
