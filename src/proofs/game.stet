// Facts about pegs.
part of game

proof fn only_the_first_goes(pegs: [Spot], first: Spot) {
  require pegs.first() == first, pegs.count(peg => peg == first) == 1
  claim pegs.filter(peg => peg != first) == pegs[1..]
}

// Whatever the pegs, a month goes on in the same way. A claim can't edit two games to compare them,
// so this is a function, which nothing calls.
pub fn pegs_are_only_a_plan(take pegged: Game) -> Bool {
  claim result

  var plain = Game { ..pegged, pegs: [] }
  pegged.advance()
  plain.advance()
  plain == Game { ..pegged, pegs: [] }
}
