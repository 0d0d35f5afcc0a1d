// The sentences that tell the player what's going on.
import ./answers { Refusal, Success }
import ./calendar { Date }
import ./game { Game, Tally }
import ./grid { Spot }
import ./lines { Limit }
import ./slope { Slope, Structure }

pub fn success(done: Success) -> Text {
  match done {
    :laid(squares, pegs_left) => {
      pegs = pegs_left.with_noun("peg", "pegs")
      "Laid {squares.with_noun("square", "squares")} of trail, with {pegs} left."
    }
    :raked(units) => "Raked in {units.with_noun("unit", "units")} of soil."
  }
}

fn noun(structure: Structure) -> Str {
  if structure is :drain { "a drain" } else { structure.name }
}

pub fn refusal(reason: Refusal) -> Text {
  match reason {
    :obstructed => "The crew can't shift that."
    :landmark => "The trailhead and the viewpoint have to stay open."
    :already_sound => "That needs no mending."
    :nothing_to_clear => "Nothing is built there."
    :not_a_gully => "That isn't a gully."
    :no_soil_to_rake => "No higher square beside this gully has soil to spare."
    :out_of_time(needed) => {
      "That takes {needed} h, which the crew doesn't have. Enter opens the trail."
    }
    :left_alone(built, wanted) => "Repeating won't replace {noun(built)} with {noun(wanted)}."
    :blocked_start => "A line can't start on a pine or a boulder."
    :no_line(limit) => "No line at {limit}%, so there's nothing to peg."
    :no_pegs => "There are no pegs to build on. Press p to peg out a line."
    :no_time_for_peg(needed) => {
      "The next peg takes {needed} h, which the crew doesn't have. Enter opens the trail."
    }
  }
}

table storm_name(downpours: Size) -> Str {
  0..=2 => "a shower"
  3     => "a storm"
  4..=5 => "a heavy storm"
  else  => "a cloudburst"
}

pub fn date(when: Date) -> Text { "{when.month().title}, season {when.season()}" }

pub fn forecast(game: Game) -> Text {
  "{game.forecast.visitors.size} walkers, then {storm_name(game.forecast.downpours)}"
}

pub fn tally(totals: Tally) -> Text {
  soil = totals.soil_lost.with_noun("unit", "units")
  "{totals.reached_top} reached the top, {totals.turned_back} turned back, {soil} of soil lost."
}

// The rows of a table of results.
pub fn counts(totals: Tally, gullies: Size) -> List<(Text, Size)> {
  [
    ("Reached top", totals.reached_top),
    ("Turned back", totals.turned_back),
    ("Soil lost", totals.soil_lost),
    ("Gullies", gullies),
  ]
}

pub fn news(game: Game) -> Text {
  match game.phase {
    :working if game.date.index == 0 and game.is_wild =>
      "The old trail has grown over. Press p to peg out a new one, or ? for help."
    :working if game.date.index == 0 =>
      "The old trail has no drains, and its bends invite shortcuts. Press ? for help."
    :working => "Last month: {tally(game.tally_of_last_whole_months(1))}"
    :walking =>
      "{game.crowd.climbing.size} on the way up, {game.crowd.descending.size} on the way down."
    :raining(_) => "The rain finds the bare ground."
  }
}

pub fn line(slope: Slope, limit: Limit, found: List<Spot>?) -> Text {
  spots = found else return "No line at {limit}%"
  squares = spots.size.with_noun("square", "squares")
  hours = lines.hours_to_pave(slope, spots).with_noun("hour", "hours")
  "Limit {limit}%: {squares}, {lines.steepest_grade(slope, spots)}% at the steepest, {hours} to lay."
}

pub fn square(game: Game, spot: Spot) -> Text {
  slope = game.slope
  plot = slope.plots[spot]
  var facts = List<Text>()
  if spot == slope.trailhead { facts.push("trailhead") }
  if spot == slope.viewpoint { facts.push("viewpoint") }
  if plot.work is some(work) {
    facts.push("{work.structure.name}, {work.condition}% sound")
  } else if plot.obstacle is some(obstacle) {
    facts.push(obstacle.name)
  } else {
    facts.push("{slope.wear(spot).name}, {plot.plants}% plants")
  }

  if game.pegs.has(spot) { facts.push("pegged") }

  gain = slope.ground.gain(spot)
  facts.push("soil {slope.ground.soil(spot)} cm ({if gain < 0 { "" } else { "+" }}{gain})")
  "[] {facts.join(" · ")}"
}
