import ./app { App }
import ./helpers { tend }

test "a goal is met exactly at its limit" {
  untended = Outcome { tally: Tally { soil_lost: 400 }, gullies: 30 }
  just = Outcome { tally: Tally { reached_top: 90, turned_back: 10, soil_lost: 100 }, gullies: 15 }
  short = Outcome { tally: Tally { reached_top: 89, turned_back: 10, soil_lost: 101 }, gullies: 16 }
  goal = each(Goal.all)
  expect goal.is_met(just, untended) and not goal.is_met(short, untended)
}

test "the soil goal can still be met once the untended slope is bare rock" {
  stripped = Outcome { tally: Tally {}, gullies: 400 }
  lost = each(50, 51)
  tended = Outcome { tally: Tally { soil_lost: lost }, gullies: 20 }
  expect Goal.soil.is_met(tended, stripped) == (lost == 50)
}

test "a diligent crew can meet every goal by its second season" {
  set_time_limit(120s)
  var app = App.new(each(1, 2))
  for _ in 0..2 * Month.all.size {
    tend(edit app.game)
    app.open_trail()
    app.finish_month()
  }

  expect Goal.all.all(goal => goal.is_met(last_season(app.game), last_season(app.untended)))
}
