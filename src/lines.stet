// The line that a crew would peg out between two squares: the shortest that keeps to a grade.
import ./crew { hours_for }
import ./grid { Spot, spot_count }
import ./slope { Slope }

// The steepest grade that a line may have, in percent.
pub type Limit = Int where 10 <= it <= 40

// The ground's rise or fall over a stride, in whole percent. Unlike a walker, it ignores treads.
fn grade(slope: Slope, from: Spot, to: Spot) -> Size {
  (slope.ground.height(to) - slope.ground.height(from)).abs() * 100 / grid.length(from, to)
}

fn is_blocked(slope: Slope, spot: Spot) -> Bool { slope.plots[spot].obstacle is not none }

// A diagonal stride passes between two squares, and needs one of them to be clear.
fn is_barred(slope: Slope, from: Spot, to: Spot) -> Bool {
  is_blocked(slope, to)
    or (grid.is_diagonal(from, to)
      and is_blocked(slope, grid.at(grid.column(from), grid.row(to)))
      and is_blocked(slope, grid.at(grid.column(to), grid.row(from))))
}

// Returns the line's squares, with both of its ends, or none if there's no such line.
pub fn shortest(slope: Slope, limit: Limit, from: Spot, to: Spot) -> List<Spot>? {
  if is_blocked(slope, from) { return none }

  ways = search(slope, limit, from)
  var line: List<Spot> = [to]
  while line[0] != from { line.insert(0, (try ways[line[0]]).previous) }
  line
}

// The best line that's known to a spot. Its strain is the sum of its squared grades.
data Way { distance: Size, strain: Size, previous: Spot }

fn Way.beats(self, other: Way) -> Bool { (@distance, @strain) < (other.distance, other.strain) }

type Ways = [Way?; spot_count]

// Spreads out from a spot, and goes on from each one whose way improves, until none does.
fn search(slope: Slope, limit: Limit, from: Spot) -> Ways {
  var ways: Ways = [none; spot_count], pending: List<Spot> = [from]
  ways[from] = Way { distance: 0, strain: 0, previous: from }
  while not pending.is_empty() {
    spot = pending.remove(0)
    so_far = ways[spot] else panic("a pending spot has been reached")
    for next in grid.neighbors(spot) {
      steepness = grade(slope, spot, next)
      if steepness > limit or is_barred(slope, spot, next) { continue }

      way = Way {
        distance: so_far.distance + grid.length(spot, next),
        strain: so_far.strain + steepness * steepness,
        previous: spot,
      }

      if ways[next] is some(known) and not way.beats(known) { continue }
      ways[next] = way
      pending.push_unique(next)
    }
  }

  ways
}

pub fn steepest_grade(slope: Slope, line: [Spot]) -> Size {
  var steepest: Size = 0
  for i in 1..line.size { steepest = max(steepest, grade(slope, line[i - 1], line[i])) }
  steepest
}

// How long it would take to lay trail on the line's unpaved squares.
pub fn hours_to_pave(slope: Slope, line: [Spot]) -> Size {
  line.filter(spot => not slope.plots[spot].is_tread()).sum(spot => {
    hours_for(slope, spot, :build(:trail)) catch _ { panic("a line keeps clear of obstacles") }
  })
}
