// The bedrock and the soil on it. Only this module can move soil, so its claims cover the whole
// game. Heights are in centimeters, and a unit of soil is a layer one centimeter deep on one spot.
part proofs/ground

import ./grid { Spot, spot_count }

pub data Layers { bedrock: Size, soil: Size }

// Some units go from the top of one spot to the top of another, or off the map if `to` is none.
spec data Move { before: List<Layers>, from: Spot, to: Spot?, units: Size }

// Says that this move, and nothing else, makes the ground into `after`.
spec fn Move.leads_to(self, after: [Layers]) -> Bool {
  @before.size == spot_count and after.size == spot_count and every spot in 0..spot_count {
    after[spot].bedrock == @before[spot].bedrock
      and after[spot].soil
        == @before[spot].soil
          - (if @from == spot { @units } else { 0 })
          + (if @to == spot { @units } else { 0 })
  }
}

// Even the lowest unit that's taken was above where the highest one lands.
spec fn Move.is_downhill(self) -> Bool {
  to = @to else return grid.is_at_foot(@from)
  source = @before.get(@from) else return false
  target = @before.get(to) else return false
  grid.are_neighbors(@from, to)
    and source.bedrock + source.soil - @units >= target.bedrock + target.soil + @units
}

spec fn lead_downhill(moves: [Move], start: [Layers], end: [Layers]) -> Bool {
  last = moves.last() else return end == start
  last.leads_to(end)
    and last.is_downhill()
    and lead_downhill(moves[..moves.size - 1], start, last.before)
}

spec data History { moves: List<Move> }

spec fn can_slide_into(start: [Layers], end: [Layers]) -> Bool {
  opaque

  any history: History { lead_downhill(history.moves, start, end) }
}

pub type Ground {
  pub readonly layers: List<Layers>,
  pub readonly original: List<Layers>,
  pub readonly lost: Size,
} where layers.size == spot_count, original.size == spot_count
  // No soil appears or vanishes.
  claim @layers.sum(each => each.soil) + @lost == @original.sum(each => each.soil)

  // Each unit has only ever moved downhill, and the ground has changed in no other way.
  claim can_slide_into(@original, @layers)

pub fn Ground.new(layers: List<Layers>) -> Ground {
  require layers.size == spot_count
  claim result.layers == layers, result.original == layers, result.lost == 0

  Ground { layers, original: layers, lost: 0 }
}

pub fn Ground.soil(self, spot: Spot) -> Size { @layers[spot].soil }

pub fn Ground.height(self, spot: Spot) -> Int { @layers[spot].bedrock + @layers[spot].soil }

// The soil that a spot has gained since the game began, which is negative if it has lost some.
pub fn Ground.gain(self, spot: Spot) -> Int { @layers[spot].soil - @original[spot].soil }

pub fn Ground.gully_depth(self, spot: Spot) -> Size { max(-@gain(spot), 0) }

spec fn units_above(layers: Layers, level: Int) -> Int {
  min(max(layers.bedrock + layers.soil - level, 0), layers.soil)
}

pub spec fn Ground.soil_above(self, level: Int) -> Int {
  @layers.sum(each => units_above(each, level))
}

// Says that soil has only gone downhill since `earlier`: this is that ground after more downhill
// moves, no altitude has more soil above it than it had, and nothing that was lost has come back.
pub spec fn Ground.has_only_sunk_since(self, earlier: Ground) -> Bool {
  @original == earlier.original
    and can_slide_into(earlier.layers, @layers)
    and @lost >= earlier.lost
    and every level: Int { @soil_above(level) <= earlier.soil_above(level) }
}

// Moves up to `wanted` units to a neighbor, and returns how many moved. It stops at bedrock, and
// before the neighbor would become the higher of the two.
pub fn Ground.slide(edit self, from: Spot, to: Spot, wanted: Size) -> Size {
  require grid.are_neighbors(from, to)
  proved require grid.are_neighbors(from, to)

  claim result <= wanted
  claim @soil(from) == (old self).soil(from) - result, @soil(to) == (old self).soil(to) + result
  claim result == 0 or @height(from) >= @height(to)
  claim result == wanted or @soil(from) == 0 or @height(from) <= @height(to) + 1
  claim @lost == old @lost
  claim @has_only_sunk_since(old self)

  drop = @height(from) - @height(to)
  if drop <= 0 { return 0 }

  units = min(min(wanted, @soil(from)), drop / 2)
  spec move = Move { before: @layers, from, to, units }
  @layers[from].soil -= units
  @layers[to].soil += units
  proof one_move(move, @layers)
  units
}

// Takes up to `wanted` units off the foot of the map, and returns how many went.
pub fn Ground.wash_away(edit self, from: Spot, wanted: Size) -> Size {
  require grid.is_at_foot(from)
  proved require grid.is_at_foot(from)

  claim result == min(wanted, (old self).soil(from))
  claim @soil(from) == (old self).soil(from) - result, @lost == old @lost + result
  claim @has_only_sunk_since(old self)

  units = min(wanted, @soil(from))
  spec move = Move { before: @layers, from, to: none, units }
  @layers[from].soil -= units
  @lost += units
  proof one_move(move, @layers)
  units
}
