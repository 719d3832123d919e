import ./model
import ./starting

test "the example fills up in summer and delivers in winter" {
  plan = Forecast.new(starting.example(model.monday)).outcome.plan() else panic("it has a plan")
  expect plan.moves[30].opening == 1000 and plan.moves[51].closing == 100
  expect plan.profit > 0
}

test "a blank season pumps nothing" {
  forecast = Forecast.new(starting.blank(model.monday))
  for week in 0..52 { expect forecast.move(week)?.flow() == 0 }
}

test "one promise too many leaves no plan for any week" {
  var season = starting.example(model.monday)
  season.weeks[48].promise = 91
  forecast = Forecast.new(season)
  expect forecast.outcome is :blocked(:promise(48, _))
  for week in 0..52 { expect forecast.move(week) is none }
}

test "every season gets a plan or an obstacle" (seed: model.Seed) {
  season = model.small_season(seed, has_records: each(false, true))
  has_plan = not model.all_plans(season, 0, season.opening_stock).is_empty()
  expect (Forecast.new(season).outcome is :planned(_)) == has_plan
}

test "the weeks after the records are planned as a season that opens with what those leave" (
  seed: model.Seed,
) {
  season = model.small_season(seed, has_records: true)
  flows = model.recorded_flows(season)
  (count, stock) = (flows.size, season.opening_stock + flows.sum())
  whole = Forecast.new(season)
  if count == season.weeks.size {
    expect (whole.outcome == :blocked(:final_stock(stock))) == (stock < season.final_stock)
    expect (whole.outcome is :planned(_)) == (stock >= season.final_stock)
    return
  }

  rest = Forecast.new(Season { ..season, opening_stock: stock, weeks: season.weeks[count..] })
  expect whole.safe[count..] == rest.safe and whole.workable_trials[count..] == rest.workable_trials
  match rest.outcome {
    :planned(later) => {
      plan = whole.outcome.plan() else panic("the rest has a plan")
      expect plan.moves[..count].map(move => Int(move.flow())) == flows
      expect plan.moves[count..] == later.moves
      expect plan.profit.units == model.cents_earned(season, flows) + later.profit.units
    }
    :blocked(:promise(week, most)) => expect whole.outcome == :blocked(:promise(count + week, most))
    :blocked(:trial(week, needs)) => expect whole.outcome == :blocked(:trial(count + week, needs))
    :blocked(:final_stock(_)) => expect whole.outcome == rest.outcome
  }
}
