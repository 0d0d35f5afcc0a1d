// The three goals that each season is judged by, beside the same slope with no crew.
import ./calendar { Month }
import ./game { Game, Tally }

pub data Outcome { tally: Tally, gullies: Size }

// This is for the moment when a season has just ended, since the gullies are counted as they are
// now.
pub fn last_season(game: Game) -> Outcome {
  Outcome {
    tally: game.tally_of_last_whole_months(Month.all.size),
    gullies: game.slope.gully_count(),
  }
}

// After many seasons the untended slope has no soil left to lose, so this much is always allowed.
const soil_allowance = 50

pub table Goal | title: Str {
  walkers      | "Nine walkers in ten reach the top"
  soil         | "At most a quarter as much soil is lost"
  gullies      | "At most half as many squares are gullied"
}

pub fn Goal.is_met(self, tended: Outcome, untended: Outcome) -> Bool {
  match self {
    :walkers => tended.tally.reached_top >= 9 * tended.tally.turned_back
    :soil => tended.tally.soil_lost <= max(untended.tally.soil_lost / 4, soil_allowance)
    :gullies => tended.gullies * 2 <= untended.gullies
  }
}
