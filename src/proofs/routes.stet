// Why the search finds the cheapest route.
part of routes

// Each spot that's been reached is one stride on from its previous spot, for no more than `least`.
spec fn Survey.leads_back(
  self,
  costs: Costs,
  from: Spot,
  least: Efforts,
  previous: Previous,
) -> Bool {
  every spot in 0..spot_count {
    if spot != from and least[spot] < unreached {
      grid.are_neighbors(previous[spot], spot)
        and least[previous[spot]] + @price(costs, previous[spot], spot) <= least[spot]
    }
  }
}

// No stride from this spot would improve on `least`.
spec fn Survey.is_explored(self, costs: Costs, least: Efforts, spot: Spot) -> Bool {
  every next in 0..spot_count {
    if grid.are_neighbors(spot, next) { least[next] <= least[spot] + @price(costs, spot, next) }
  }
}

spec fn Survey.is_explored_below(self, costs: Costs, least: Efforts, limit: Int) -> Bool {
  every spot in 0..spot_count { least[spot] >= limit or @is_explored(costs, least, spot) }
}

spec fn is_queued(queue: [(Size, Spot)], least: Efforts, spot: Spot) -> Bool {
  any entry in queue { entry.0 == least[spot] and entry.1 == spot }
}

// While a route is among explored spots it can't gain on `least`, and once it leaves them it has
// already cost as much as the goal did.
proof fn no_route_is_cheaper(
  survey: Survey,
  costs: Costs,
  least: Efforts,
  from: Spot,
  to: Spot,
  route: [Stride],
) {
  require survey.is_explored_below(costs, least, least[to]), survey.is_route(costs, from, to, route)
  claim least[to] <= least[from] + total_effort(route)

  if route.first() is some(first) {
    no_route_is_cheaper(survey, costs, least, first.to, to, route[1..])
  }
}
