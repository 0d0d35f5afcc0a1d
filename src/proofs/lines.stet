// Why the search finds the best line, if there is one.
part of lines

spec fn is_no_worse(length: Int, squares: Int, other_length: Int, other_squares: Int) -> Bool {
  length < other_length or (length == other_length and squares <= other_squares)
}

spec fn is_reached_within(way: Way?, length: Int, squares: Int) -> Bool {
  way is some(known) and is_no_worse(known.distance, known.strain, length, squares)
}

// Each spot that's been reached is one stride on from its previous spot, for no more than its way.
spec fn leads_back(slope: Slope, limit: Int, from: Spot, ways: Ways) -> Bool {
  is_reached_within(ways[from], 0, 0) and is_clear(slope, from) and every spot in 0..spot_count {
    if ways[spot] is some(way) and spot != from {
      is_clear(slope, spot)
        and is_allowed(slope, limit, way.previous, spot)
        and is_reached_within(
          ways[way.previous],
          way.distance - grid.length(way.previous, spot),
          way.strain - squared_grade(slope, way.previous, spot),
        )
    }
  }
}

// This stride wouldn't improve on `ways`.
spec fn is_tried(slope: Slope, limit: Int, ways: Ways, spot: Spot, next: Spot) -> Bool {
  way = ways[spot] else return true
  not is_allowed(slope, limit, spot, next)
    or is_reached_within(
      ways[next],
      way.distance + grid.length(spot, next),
      way.strain + squared_grade(slope, spot, next),
    )
}

spec fn is_explored(slope: Slope, limit: Int, ways: Ways, spot: Spot) -> Bool {
  every next in 0..spot_count { is_tried(slope, limit, ways, spot, next) }
}

proof fn stride_is_judged_rightly(slope: Slope, limit: Limit, from: Spot, to: Spot) {
  require grid.are_neighbors(from, to), is_clear(slope, from)

  claim is_allowed(slope, limit, from, to)
    == (grade(slope, from, to) <= limit and not is_barred(slope, from, to))
  claim squared_grade(slope, from, to) == grade(slope, from, to) * grade(slope, from, to)
}

// Once every spot is explored, no stride of a line can gain on `ways`.
proof fn no_line_is_better(
  slope: Slope,
  limit: Int,
  ways: Ways,
  from: Spot,
  to: Spot,
  line: [Spot],
  length: Int,
  squares: Int,
) {
  require every spot in 0..spot_count { is_explored(slope, limit, ways, spot) }
  require is_line(slope, limit, from, to, line), is_reached_within(ways[from], length, squares)
  claim is_reached_within(ways[to], length + distance(line), squares + strain(slope, line))

  if line.get(1) is some(next) {
    further = length + grid.length(from, next)
    steeper = squares + squared_grade(slope, from, next)
    no_line_is_better(slope, limit, ways, next, to, line[1..], further, steeper)
  }
}
