// The people on the slope, and the count of how they got on.
import random { Rng }
import ./grid { Spot }
import ./routes { Costs, Stride, Survey }
import ./slope { Slope }

// Patience is the effort that someone will spend on the climb before they turn back.
pub table Kind | costs: Costs | patience: Size                                   | share: F64 {
  runner       | Costs { distance: 200, steepness: 10, roughness: 30 } | 34_000  | 0.15
  hiker        | Costs { distance: 100, steepness: 35, roughness: 60 } | 45_000  | 0.35
  family       | Costs { distance: 70, steepness: 60, roughness: 100 } | 42_000  | 0.3
  elder        | Costs { distance: 40, steepness: 100, roughness: 100 } | 48_000 | 0.2
}

pub data Visitor { kind: Kind, costs: Costs, patience: Size }

fn vary(edit rng: Rng, usual: Int) -> Int { usual * rng.between(75, 125) / 100 }

// No two people of a kind are quite alike.
pub fn Visitor.random(edit rng: Rng) -> Visitor {
  kind = Kind.all[rng.weighted(Kind.all.map(each => each.share)) else panic("shares are positive")]
  costs = Costs {
    distance: vary(edit rng, kind.costs.distance),
    steepness: vary(edit rng, kind.costs.steepness),
    roughness: vary(edit rng, kind.costs.roughness),
  }

  Visitor { kind, costs, patience: vary(edit rng, kind.patience) }
}

// `ahead` has the strides that are left, with the next one last.
pub type Walker {
  pub readonly visitor: Visitor,
  pub readonly spot: Spot,
  ahead: List<Stride>,
  spent: Size = 0,
}

// The walker is at the start of the way to `goal` that's cheapest by their own costs.
spec fn Walker.has_just_chosen(self, survey: Survey, goal: Spot) -> Bool {
  @spent == 0 and survey.is_cheapest(@visitor.costs, @spot, goal, @ahead.reversed())
}

// This is the same person, one stride further along the way that they had chosen.
spec fn Walker.is_a_stride_past(self, earlier: Walker) -> Bool {
  stride = earlier.ahead.last() else return false
  @visitor == earlier.visitor
    and @spot == stride.to
    and @spent == earlier.spent + stride.effort
    and @ahead == earlier.ahead[..earlier.ahead.size - 1]
}

// This is one of the climbers, who has just chosen their cheapest way down from where they stood.
spec fn Walker.has_just_turned(self, climbers: [Walker], survey: Survey, trailhead: Spot) -> Bool {
  @has_just_chosen(survey, trailhead)
    and any climber in climbers { @visitor == climber.visitor and @spot == climber.spot }
}

fn Walker.new(visitor: Visitor, slope: Slope, from: Spot, to: Spot) -> Walker {
  claim result.visitor == visitor, result.spot == from, result.has_just_chosen(Survey(slope), to)

  route = Survey(slope).cheapest_route(visitor.costs, from, to)
  Walker { visitor, spot: from, ahead: route.reversed() }
}

fn Walker.has_patience(self) -> Bool {
  @ahead.last() is some(next) and @spent + next.effort <= @visitor.patience
}

// The spot has fewer plants than it had, unless it had none.
spec fn has_lost_plants(before: Slope, after: Slope, spot: Spot) -> Bool {
  after.plots[spot].plants < before.plots[spot].plants or after.plots[spot].plants == 0
}

fn Walker.stride(edit self, edit slope: Slope) {
  claim (old @ahead).is_empty() or @is_a_stride_past(old self)

  stride = @ahead.pop() else return
  @spot = stride.to
  @spent += stride.effort
  slope.plots[@spot].trample()
}

fn stride_all(edit walkers: [Walker], edit slope: Slope) {
  proved require every walker in walkers { not walker.ahead.is_empty() }

  claim every i in 0..walkers.size { walkers[i].is_a_stride_past((old walkers)[i]) }
  claim every walker in walkers { has_lost_plants(old slope, slope, walker.spot) }
  claim every spot: Spot { slope.plots[spot].plants <= (old slope).plots[spot].plants }

  for edit walker in walkers {
    invariant every spot: Spot { slope.plots[spot].plants <= (old slope).plots[spot].plants }

    walker.stride(edit slope)
  }
}

pub type Crowd {
  pub readonly climbing: List<Walker> = [],
  pub readonly descending: List<Walker> = [],
  pub readonly set_out: Size = 0,
  pub readonly reached_top: Size = 0,
  pub readonly turned_back: Size = 0,
}
  // Every walker is counted once.
  claim @set_out == @climbing.size + @reached_top + @turned_back

pub fn Crowd.new() -> Crowd { Crowd {} }

pub fn Crowd.has_left(self) -> Bool { @climbing.is_empty() and @descending.is_empty() }

pub fn Crowd.admit(edit self, visitor: Visitor, slope: Slope) {
  claim @set_out == old @set_out + 1
  claim @reached_top == old @reached_top, @turned_back == old @turned_back

  // They set out by their own cheapest way to the top.
  claim (old @climbing).is_prefix_of(@climbing), @descending == old @descending
  claim @climbing.last() is some(walker)
    and walker.visitor == visitor
    and walker.spot == slope.trailhead
    and walker.has_just_chosen(Survey(slope), slope.viewpoint)

  @climbing.push(Walker(visitor, slope, slope.trailhead, slope.viewpoint))
  @set_out += 1
}

// Counts those whose climb is over, and has each choose a way down.
fn Crowd.turn_around(edit self, slope: Slope) {
  claim @reached_top
    == old @reached_top + (old @climbing).count(walker => walker.spot == slope.viewpoint)
  claim @set_out == old @set_out
  claim (old @descending).is_prefix_of(@descending)
  claim every earlier in old @climbing {
    @climbing.has(earlier) or earlier.spot == slope.trailhead or any walker in @descending {
      walker.visitor == earlier.visitor and not walker.ahead.is_empty()
    }
  }

  claim every walker in @climbing { (old @climbing).has(walker) and not walker.ahead.is_empty() }
  claim if Survey(slope) returns survey {
    every walker in @descending {
      (old @descending).has(walker)
        or walker.has_just_turned(old @climbing, survey, slope.trailhead)
    }
  }

  climbers = replace(edit @climbing, [])
  for done, walker in climbers {
    invariant @set_out == @climbing.size + @reached_top + @turned_back + climbers.size - done

    if walker.spot == slope.viewpoint {
      @reached_top += 1
    } else if walker.has_patience() {
      @climbing.push(walker)
      continue
    } else {
      @turned_back += 1
    }

    @descending.push(Walker(walker.visitor, slope, walker.spot, slope.trailhead))
  }
}

// Moves everyone by one stride.
pub fn Crowd.step(edit self, edit slope: Slope) {
  // Just those who stand at the top are counted as reaching it.
  claim @reached_top
    == old @reached_top + (old @climbing).count(walker => walker.spot == (old slope).viewpoint)
  claim @set_out == old @set_out

  // Everyone keeps to the way that they chose, and a way down is chosen by the walker's own costs.
  claim every walker in @climbing {
    any earlier in old @climbing { walker.is_a_stride_past(earlier) }
  }

  claim if Survey(old slope) returns survey {
    every walker in @descending {
      any earlier: Walker {
        walker.is_a_stride_past(earlier)
          and ((old @descending).has(earlier)
            or earlier.has_just_turned(old @climbing, survey, (old slope).trailhead))
      }
    }
  }

  // Nobody vanishes on turning around, or on the way down.
  claim every earlier in old @climbing {
    earlier.spot == (old slope).trailhead
      or any walker in @climbing + @descending { walker.visitor == earlier.visitor }
  }

  claim every earlier in old @descending {
    earlier.ahead.is_empty() or any walker in @descending { walker.is_a_stride_past(earlier) }
  }

  // Boots kill plants wherever they land, and move no soil.
  claim every walker in @climbing { has_lost_plants(old slope, slope, walker.spot) }
  claim every walker in @descending { has_lost_plants(old slope, slope, walker.spot) }
  claim slope.ground == (old slope).ground

  @turn_around(slope)
  @descending.retain(walker => not walker.ahead.is_empty())
  stride_all(edit @climbing, edit slope)
  stride_all(edit @descending, edit slope)
}
