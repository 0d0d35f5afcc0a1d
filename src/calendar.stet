// The months of the walking season, and the walkers and weather that each one brings.
import random
import ./walkers { Visitor }

// `growth` is the points of plant cover that come back in the month.
pub table Month | title: Str  | workdays: Size | walkers: Size | downpours: Size | growth: Size {
  april         | "April"     | 4              | 14            | 3               | 14
  may           | "May"       | 3              | 22            | 2               | 16
  june          | "June"      | 3              | 30            | 1               | 12
  july          | "July"      | 2              | 40            | 2               | 7
  august        | "August"    | 2              | 44            | 3               | 5
  september     | "September" | 3              | 30            | 3               | 7
  october       | "October"   | 3              | 18            | 4               | 4
}

claim every month: Month { 2 <= month.workdays <= 4 }

// A count of the months of walking since the game began. Winters are left out.
pub data Date { index: Size }

pub fn Date.month(self) -> Month { Month.all[@index % Month.all.size] }

pub fn Date.season(self) -> Size { @index / Month.all.size + 1 }

pub fn Date.next(self) -> Date { Date { index: @index + 1 } }

// Word of the view spreads for a few seasons. This is a percentage of the first season's crowds.
fn popularity(season: Size) -> Size { min(80 + 20 * season, 200) }

pub data Forecast { visitors: List<Visitor>, downpours: Size }

// A forecast doesn't depend on what the crew does, so two games on one seed can be compared.
pub fn forecast(seed: Int, date: Date) -> Forecast {
  var rng = random.stream(seed, date.index + 1)  // Stream 0 makes the terrain.
  usual = date.month().walkers * popularity(date.season()) / 100
  count = usual * rng.between(80, 120) / 100
  visitors = List.filled_by(count, _ => Visitor.random(edit rng))
  Forecast { visitors, downpours: date.month().downpours + rng.below(3) }
}

test "April follows October, in a new season" {
  october = Date { index: 6 }
  expect (october.month(), october.season()) == (:october, 1)
  expect (october.next().month(), october.next().season()) == (:april, 2)
}

test "crowds double by the sixth season, and then stay as they are" {
  expect [1, 2, 6, 500].map(season => popularity(season)) == [100, 120, 200, 200]
}

test "July's crowd grows with the seasons, and its rain doesn't" (seed: Int) {
  for (season, fewest, most) in [(1, 32, 48), (2, 38, 57), (6, 64, 96), (500, 64, 96)] {
    july = forecast(seed, Date { index: (season - 1) * 7 + 3 })
    expect fewest <= july.visitors.size <= most and 2 <= july.downpours <= 4
  }
}

test "each seed and each season has walkers of its own" {
  (april, next_april) = (Date { index: 70 }, Date { index: 77 })
  expect forecast(1, april) != forecast(2, april) and forecast(1, april) != forecast(1, next_april)
}
