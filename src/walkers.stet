// The people on the slope, and the count of how they got on.
import random { Rng }
import ./grid { Spot }
import ./routes { Costs, Stride, Survey }
import ./slope { Slope }

// Patience is the effort that someone will spend on the climb before they turn back.
pub table Kind | costs: Costs | patience: Size                                   | share: F64 {
  runner       | Costs { distance: 200, steepness: 10, roughness: 30 } | 34_000  | 0.15
  hiker        | Costs { distance: 100, steepness: 35, roughness: 60 } | 45_000  | 0.35
  family       | Costs { distance: 70, steepness: 60, roughness: 100 } | 42_000  | 0.3
  elder        | Costs { distance: 40, steepness: 100, roughness: 100 } | 48_000 | 0.2
}

pub data Visitor { kind: Kind, costs: Costs, patience: Size }

fn vary(edit rng: Rng, usual: Int) -> Int { usual * rng.between(75, 125) / 100 }

// No two people of a kind are quite alike.
pub fn Visitor.random(edit rng: Rng) -> Visitor {
  kind = Kind.all[rng.weighted(Kind.all.map(each => each.share)) else panic("shares are positive")]
  costs = Costs {
    distance: vary(edit rng, kind.costs.distance),
    steepness: vary(edit rng, kind.costs.steepness),
    roughness: vary(edit rng, kind.costs.roughness),
  }

  Visitor { kind, costs, patience: vary(edit rng, kind.patience) }
}

// `ahead` has the strides that are left, with the next one last.
pub type Walker {
  pub readonly visitor: Visitor,
  pub readonly spot: Spot,
  ahead: List<Stride>,
  spent: Size = 0,
}

fn Walker.new(visitor: Visitor, slope: Slope, from: Spot, to: Spot) -> Walker {
  route = Survey(slope).cheapest_route(visitor.costs, from, to)
  Walker { visitor, spot: from, ahead: route.reversed() }
}

fn Walker.has_patience(self) -> Bool {
  @ahead.last() is some(next) and @spent + next.effort <= @visitor.patience
}

fn Walker.stride(edit self, edit slope: Slope) {
  stride = @ahead.pop() else return
  @spot = stride.to
  @spent += stride.effort
  slope.plots[@spot].trample()
}

pub type Crowd {
  pub readonly climbing: List<Walker> = [],
  pub readonly descending: List<Walker> = [],
  pub readonly set_out: Size = 0,
  pub readonly reached_top: Size = 0,
  pub readonly turned_back: Size = 0,
}
  // Every walker is counted once.
  claim @set_out == @climbing.size + @reached_top + @turned_back

pub fn Crowd.new() -> Crowd { Crowd {} }

pub fn Crowd.has_left(self) -> Bool { @climbing.is_empty() and @descending.is_empty() }

pub fn Crowd.admit(edit self, visitor: Visitor, slope: Slope) {
  claim @set_out == old @set_out + 1
  claim @reached_top == old @reached_top, @turned_back == old @turned_back

  @climbing.push(Walker(visitor, slope, slope.trailhead, slope.viewpoint))
  @set_out += 1
}

// Counts those whose climb is over, and has each choose a way down.
fn Crowd.turn_around(edit self, slope: Slope) {
  claim @reached_top
    == old @reached_top + (old @climbing).count(walker => walker.spot == slope.viewpoint)
  claim @set_out == old @set_out

  climbers = replace(edit @climbing, [])
  for done, walker in climbers {
    invariant @set_out == @climbing.size + @reached_top + @turned_back + climbers.size - done

    if walker.spot == slope.viewpoint {
      @reached_top += 1
    } else if walker.has_patience() {
      @climbing.push(walker)
      continue
    } else {
      @turned_back += 1
    }

    @descending.push(Walker(walker.visitor, slope, walker.spot, slope.trailhead))
  }
}

// Moves everyone by one stride.
pub fn Crowd.step(edit self, edit slope: Slope) {
  // Just those who stand at the top are counted as reaching it.
  claim @reached_top
    == old @reached_top + (old @climbing).count(walker => walker.spot == (old slope).viewpoint)
  claim @set_out == old @set_out

  @turn_around(slope)
  @descending.retain(walker => not walker.ahead.is_empty())
  for edit walker in @climbing { walker.stride(edit slope) }
  for edit walker in @descending { walker.stride(edit slope) }
}
