// The map's squares, and which of them touch. Row 0 is the top of the slope.

pub const columns = 28
pub const rows = 20
pub const spot_count = columns * rows

// The distances between the middles of squares that touch, in centimeters.
const straight_length = 300
const diagonal_length = 424

// A square of the map, numbered in reading order.
pub type Spot = Int where 0 <= it < spot_count

pub const spots: List<Spot> = List.filled_by(spot_count, spot => spot)

pub fn column(spot: Spot) -> Int { spot % columns }

pub fn row(spot: Spot) -> Int { spot / columns }

pub fn at(x: Int, y: Int) -> Spot {
  require 0 <= x < columns, 0 <= y < rows

  y * columns + x
}

// Returns the spot that's this far to the right and down, or none if that's off the map.
pub fn offset(spot: Spot, right: Int, down: Int) -> Spot? {
  x = column(spot) + right
  y = row(spot) + down
  if 0 <= x < columns and 0 <= y < rows { at(x, y) } else { none }
}

// The foot of the slope is the only edge that water and soil can leave by.
pub fn is_at_foot(spot: Spot) -> Bool { row(spot) == rows - 1 }

pub fn are_neighbors(a: Spot, b: Spot) -> Bool {
  a != b and (column(a) - column(b)).abs() <= 1 and (row(a) - row(b)).abs() <= 1
}

const directions = [(0, 1), (-1, 1), (1, 1), (-1, 0), (1, 0), (0, -1), (-1, -1), (1, -1)]

fn find_neighbors(spot: Spot) -> List<Spot> {
  claim every other: Spot { result.has(other) == are_neighbors(spot, other) }

  var found = List<Spot>()
  for done, (right, down) in directions {
    invariant every other: Spot {
      found.has(other)
        == directions[..done].has((column(other) - column(spot), row(other) - row(spot)))
    }

    if offset(spot, right, down) is some(next) { found.push(next) }
  }

  found
}

// The table is too large for the prover to go through, so its type says what it holds.
type NeighborTable { lists: List<List<Spot>> } where lists.size == spot_count
  claim every spot in 0..spot_count {
    every other: Spot { @lists[spot].has(other) == are_neighbors(spot, other) }
  }

fn NeighborTable.new() -> NeighborTable {
  NeighborTable { lists: List.filled_by(spot_count, spot => find_neighbors(spot)) }
}

const neighbor_table: NeighborTable = NeighborTable()

pub fn neighbors(spot: Spot) -> [Spot] {
  claim every other: Spot { result.has(other) == are_neighbors(spot, other) }

  neighbor_table.lists[spot]
}

pub fn is_diagonal(from: Spot, to: Spot) -> Bool {
  column(from) != column(to) and row(from) != row(to)
}

// The distance between two neighbors on the level, in centimeters.
pub fn length(from: Spot, to: Spot) -> Int {
  if is_diagonal(from, to) { diagonal_length } else { straight_length }
}

test "the map doesn't wrap around at its edges" {
  expect offset(at(0, 5), -1, 0) is none and offset(at(columns - 1, 5), 1, 0) is none
  expect offset(at(5, 0), 0, -1) is none and offset(at(5, rows - 1), 0, 1) is none
  expect offset(at(5, 5), 1, -1) == at(6, 4)
}

test "a spot's neighbors are just the squares that touch it" {
  for spot in 0..spot_count {
    for other in 0..spot_count {
      expect neighbors(spot).has(other) == are_neighbors(spot, other)
    }
  }
}
