// The line that a crew would peg out between two squares: the shortest that keeps to a grade.
part proofs/lines

import ./crew { hours_for }
import ./grid { Spot, spot_count }
import ./slope { Slope }

// The steepest grade that a line may have, in percent.
pub type Limit = Int where 10 <= it <= 40

// The ground's rise or fall over a stride, in whole percent. Unlike a walker, it ignores treads.
fn grade(slope: Slope, from: Spot, to: Spot) -> Size {
  (slope.ground.height(to) - slope.ground.height(from)).abs() * 100 / grid.length(from, to)
}

fn is_blocked(slope: Slope, spot: Spot) -> Bool { slope.plots[spot].obstacle is not none }

// A diagonal stride passes between two squares, and needs one of them to be clear.
fn is_barred(slope: Slope, from: Spot, to: Spot) -> Bool {
  is_blocked(slope, to)
    or (grid.is_diagonal(from, to)
      and is_blocked(slope, grid.at(grid.column(from), grid.row(to)))
      and is_blocked(slope, grid.at(grid.column(to), grid.row(from))))
}

spec fn is_clear(slope: Slope, spot: Spot) -> Bool { slope.plots[spot].obstacle is none }

// A stride joins two clear squares, doesn't pass between two obstacles, and has a grade that rounds
// down to no more than the limit. On a straight stride, the squares "beside" it are its own ends.
spec fn is_allowed(slope: Slope, limit: Int, from: Spot, to: Spot) -> Bool {
  opaque

  rise = slope.ground.height(to) - slope.ground.height(from)
  grid.are_neighbors(from, to)
    and is_clear(slope, from)
    and is_clear(slope, to)
    and (is_clear(slope, grid.at(grid.column(from), grid.row(to)))
      or is_clear(slope, grid.at(grid.column(to), grid.row(from))))
    and max(rise, -rise) * 100 < (limit + 1) * grid.length(from, to)
}

spec fn squared_grade(slope: Slope, from: Spot, to: Spot) -> Int {
  opaque

  rise = slope.ground.height(to) - slope.ground.height(from)
  percent = max(rise, -rise) * 100 / grid.length(from, to)
  percent * percent
}

spec fn is_line(slope: Slope, limit: Int, from: Spot, to: Spot, line: [Spot]) -> Bool {
  if line.first() != from { return false }
  second = line.get(1) else return from == to and is_clear(slope, to)
  is_allowed(slope, limit, from, second) and is_line(slope, limit, second, to, line[1..])
}

spec fn distance(line: [Spot]) -> Int {
  if line.size < 2 { 0 } else { grid.length(line[0], line[1]) + distance(line[1..]) }
}

spec fn strain(slope: Slope, line: [Spot]) -> Int {
  if line.size < 2 {
    0
  } else {
    squared_grade(slope, line[0], line[1]) + strain(slope, line[1..])
  }
}

// Returns the line's squares, with both of its ends, or none if there's no such line.
pub fn shortest(slope: Slope, limit: Limit, from: Spot, to: Spot) -> List<Spot>? {
  // A line keeps to its limit and clear of obstacles.
  claim if result is some(line) {
    is_line(slope, limit, from, to, line) and every spot in line { is_clear(slope, spot) }
  }

  // If there's any such line, one is found. None is shorter, or as short with less strain.
  claim every other: List<Spot> {
    if is_line(slope, limit, from, to, other) {
      result is some(line)
        and distance(line) <= distance(other)
        and (distance(line) < distance(other) or strain(slope, line) <= strain(slope, other))
    }
  }

  if is_blocked(slope, from) { return none }

  ways = search(slope, limit, from)
  prove every other: List<Spot> {
    if is_line(slope, limit, from, to, other) {
      is_reached_within(ways[to], distance(other), strain(slope, other))
    }
  } by {
    no_line_is_better(slope, limit, ways, from, to, other, 0, 0)
  }

  best = try ways[to]
  var line: List<Spot> = [to], way = best
  while line[0] != from {
    invariant line.size > 0, ways[line[0]] == way, is_line(slope, limit, line[0], to, line)
    invariant is_no_worse(
      way.distance + distance(line),
      way.strain + strain(slope, line),
      best.distance,
      best.strain,
    )

    line.insert(0, way.previous)
    way = ways[way.previous] else panic("a way leads back to the start")
  }

  line
}

// The best line that's known to a spot. Its strain is the sum of its squared grades.
data Way { distance: Size, strain: Size, previous: Spot }

fn Way.beats(self, other: Way) -> Bool { (@distance, @strain) < (other.distance, other.strain) }

type Ways = [Way?; spot_count]

// Spreads out from a spot, and goes on from each one whose way improves, until none does.
fn search(slope: Slope, limit: Limit, from: Spot) -> Ways {
  proved require is_clear(slope, from)

  claim leads_back(slope, limit, from, result)
  claim every spot in 0..spot_count { is_explored(slope, limit, result, spot) }

  var ways: Ways = [none; spot_count], pending: List<Spot> = [from]
  ways[from] = Way { distance: 0, strain: 0, previous: from }
  while not pending.is_empty() {
    // Every way is a real line, and only a pending spot could lead to a better one.
    invariant leads_back(slope, limit, from, ways)
    invariant every each in 0..spot_count {
      pending.has(each) or is_explored(slope, limit, ways, each)
    }

    spot = pending.remove(0)
    so_far = ways[spot] else panic("a pending spot has been reached")
    for done, next in grid.neighbors(spot) {
      invariant ways[spot] == so_far, leads_back(slope, limit, from, ways)
      invariant every each in 0..spot_count {
        each == spot or pending.has(each) or is_explored(slope, limit, ways, each)
      }

      invariant every each in grid.neighbors(spot)[..done] {
        is_tried(slope, limit, ways, spot, each)
      }

      steepness = grade(slope, spot, next)
      proof stride_is_judged_rightly(slope, limit, spot, next)
      if steepness > limit or is_barred(slope, spot, next) { continue }

      way = Way {
        distance: so_far.distance + grid.length(spot, next),
        strain: so_far.strain + steepness * steepness,
        previous: spot,
      }

      if ways[next] is some(known) and not way.beats(known) { continue }
      ways[next] = way
      pending.push_unique(next)
    }
  }

  ways
}

pub fn steepest_grade(slope: Slope, line: [Spot]) -> Size {
  var steepest: Size = 0
  for i in 1..line.size { steepest = max(steepest, grade(slope, line[i - 1], line[i])) }
  steepest
}

// How long it would take to lay trail on the line's unpaved squares.
pub fn hours_to_pave(slope: Slope, line: [Spot]) -> Size {
  line.filter(spot => not slope.plots[spot].is_tread()).sum(spot => {
    hours_for(slope, spot, :build(:trail)) catch _ { panic("a line keeps clear of obstacles") }
  })
}
