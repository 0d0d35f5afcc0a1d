import ./helpers { meadow, middle }
import ./terrain

const runner = Visitor { kind: :runner, costs: Kind.runner.costs, patience: Kind.runner.patience }

// Sends the visitors up together, and waits until they've all left.
fn visit(edit slope: Slope, visitors: [Visitor]) -> ignorable Crowd {
  var crowd = Crowd()
  for visitor in visitors { crowd.admit(visitor, slope) }
  while not crowd.has_left() { crowd.step(edit slope) }
  crowd
}

fn effort_to_climb(slope: Slope, visitor: Visitor) -> Int {
  route = Survey(slope).cheapest_route(visitor.costs, slope.trailhead, slope.viewpoint)
  route.sum(stride => stride.effort)
}

test "a walker with just enough patience reaches the top, and one with less turns back" {
  var slope = meadow()
  needed = effort_to_climb(slope, runner)
  crowd = visit(edit slope, [needed, needed - 1, 0].map(patience => Visitor { ..runner, patience }))
  expect (crowd.reached_top, crowd.turned_back) == (1, 2)
  expect slope.plots[slope.viewpoint].footfalls == 1
  expect slope.plots[grid.at(middle, 1)].footfalls == 3
}

test "runners wear a bare line straight up a meadow, and leave the rest green" {
  var slope = meadow()
  visit(edit slope, [runner; 10])
  for y in 1..grid.rows - 1 {
    for x in 0..grid.columns {
      expect slope.wear(grid.at(x, y)) == if x == middle { :bare } else { :meadow }
    }
  }
}

test "in a crowd, those with the patience reach the top, and the rest turn back" (seed: Int) {
  var slope = terrain.generate(seed), rng = random.new(seed)
  visitors = List.filled_by(12, _ => Visitor.random(edit rng))
  patient = visitors.count(visitor => effort_to_climb(slope, visitor) <= visitor.patience)
  crowd = visit(edit slope, visitors)
  expect crowd.reached_top == patient and crowd.turned_back == 12 - patient
  expect slope.plots[slope.trailhead].footfalls == 12
}
