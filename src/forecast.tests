import ./model
import ./starting

test "the example fills up in summer and delivers in winter" {
  plan = Forecast.new(starting.example(model.monday)).outcome.plan() else panic("it has a plan")
  expect plan.moves[30].opening == 1000 and plan.moves[51].closing == 100
  expect plan.profit > 0
}

test "a blank season pumps nothing" {
  forecast = Forecast.new(starting.blank(model.monday))
  for week in 0..52 { expect forecast.move(week)?.flow() == 0 }
}

test "one promise too many leaves no plan for any week" {
  var season = starting.example(model.monday)
  season.weeks[48].promise = 91
  forecast = Forecast.new(season)
  expect forecast.outcome is :blocked(:promise(48, _))
  for week in 0..52 { expect forecast.move(week) is none }
}

test "every season gets a plan or an obstacle" (seed: model.Seed) {
  season = model.small_season(seed)
  has_plan = not model.all_plans(season, 0, season.opening_stock).is_empty()
  expect (Forecast.new(season).outcome is :planned(_)) == has_plan
}
