import ./helpers { meadow, middle }
import ./terrain

const runner = Visitor { kind: :runner, costs: Kind.runner.costs, patience: Kind.runner.patience }

// Sends the visitors up together, and waits until they've all left.
fn visit(edit slope: Slope, visitors: [Visitor]) -> ignorable Crowd {
  var crowd = Crowd()
  for visitor in visitors { crowd.admit(visitor, slope) }
  while not crowd.has_left() { crowd.step(edit slope) }
  crowd
}

fn route(slope: Slope, visitor: Visitor, from: Spot, to: Spot) -> List<Stride> {
  Survey(slope).cheapest_route(visitor.costs, from, to)
}

fn effort_to_climb(slope: Slope, visitor: Visitor) -> Int {
  route(slope, visitor, slope.trailhead, slope.viewpoint).sum(stride => stride.effort)
}

test "a walker with just enough patience reaches the top, and one with less turns back" {
  var slope = meadow()
  needed = effort_to_climb(slope, runner)
  crowd = visit(edit slope, [needed, needed - 1, 0].map(patience => Visitor { ..runner, patience }))
  expect (crowd.reached_top, crowd.turned_back) == (1, 2)
  expect slope.plots[slope.viewpoint].footfalls == 1
  expect slope.plots[grid.at(middle, 1)].footfalls == 3
}

test "runners wear a bare line straight up a meadow, and leave the rest green" {
  var slope = meadow()
  visit(edit slope, [runner; 10])
  for y in 1..grid.rows - 1 {
    for x in 0..grid.columns {
      expect slope.wear(grid.at(x, y)) == if x == middle { :bare } else { :meadow }
    }
  }
}

// A plain account of one visit. Each way is chosen once, on the slope as it is at that moment.
fn after_lone_visit(take slope: Slope, visitor: Visitor) -> Slope {
  var here = slope.trailhead, spent = 0
  for stride in route(slope, visitor, here, slope.viewpoint) {
    spent += stride.effort
    if spent > visitor.patience { break }
    here = stride.to
    slope.plots[here].trample()
  }

  for stride in route(slope, visitor, here, slope.trailhead) { slope.plots[stride.to].trample() }
  slope
}

test "a walker treads their own cheapest way up, and their own cheapest way down" (
  seed: Int,
  visitor: Visitor,
  quarters: u8,
) {
  var slope = terrain.generate(seed)

  // They can manage from none of the climb to five quarters of it.
  walker = Visitor { ..visitor, patience: effort_to_climb(slope, visitor) * (quarters % 6) / 4 }
  expected = after_lone_visit(slope, walker)
  visit(edit slope, [walker])
  expect slope == expected
}

test "an elder keeps to the zigzags both ways, where a runner cuts the corners" {
  var slope = terrain.generate(each(1..5))
  kind = each(Kind.elder, Kind.runner)
  crowd = visit(edit slope, [Visitor { kind, costs: kind.costs, patience: 1_000_000 }])
  expect crowd.reached_top == 1
  expect slope.plots.any(plot => plot.footfalls > 0 and not plot.is_tread()) == (kind is :runner)
}

test "visitors differ, but each is within a quarter of their kind" {
  var rng = random.new(1)
  kind = each(Kind.all)
  visitors = List.filled_by(200, _ => Visitor.random(edit rng)).filter(each => each.kind == kind)
  for (usual, drawn) in [
    (Int(kind.costs.distance), visitors.map(each => Int(each.costs.distance))),
    (Int(kind.costs.steepness), visitors.map(each => Int(each.costs.steepness))),
    (Int(kind.costs.roughness), visitors.map(each => Int(each.costs.roughness))),
    (Int(kind.patience), visitors.map(each => Int(each.patience))),
  ] {
    expect drawn.all(value => usual * 3 / 4 <= value <= usual * 5 / 4)
    expect drawn.any(value => value < usual) and drawn.any(value => value > usual)
  }
}

test "in a crowd, those with the patience reach the top, and the rest turn back" (seed: Int) {
  var slope = terrain.generate(seed), rng = random.new(seed)
  visitors = List.filled_by(12, _ => Visitor.random(edit rng))
  patient = visitors.count(visitor => effort_to_climb(slope, visitor) <= visitor.patience)
  crowd = visit(edit slope, visitors)
  expect crowd.reached_top == patient and crowd.turned_back == 12 - patient
  expect slope.plots[slope.trailhead].footfalls == 12
}
