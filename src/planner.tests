import ./model

fn flows(season: Season) -> List<Int>? {
  (try best_plan(season)).moves.map(move => Int(move.flow()))
}

test "it buys when gas is cheap and sells when it's dear" {
  season = model.two_bands([Week { price: 20 }, Week { price: 30.50 }, Week { price: 25 }])
  expect flows(season) == [10, -5, -5]
  expect best_plan(season)?.profit == 77.50
}

test "limits follow the opening stock, even if the week crosses into another band" {
  expect flows(model.two_bands([Week { price: -1 }], opening_stock: 49)) == [10]
  expect flows(model.two_bands([Week { price: 1 }], opening_stock: 50)) == [-10]
}

test "it holds back to stay in the faster band, if that pays" {
  weeks = [Week { price: -1 }, Week { price: -1 }]
  expect flows(model.two_bands(weeks, opening_stock: 40)) == [9, 10]
  expect flows(model.two_bands(weeks, opening_stock: 45)) == [10, 5]
}

test "a promise is kept at a loss" {
  weeks = [Week { price: 90 }, Week { price: 1, promise: 6 }]
  expect flows(model.two_bands(weeks, opening_stock: 42)) == [8, -10]
}

test "there's no plan if a promise falls in a closure, or a trial breaks one" {
  expect flows(model.two_bands([Week { promise: 1, closure: each(:withdrawal, :both) }], 80))
    is none
  expect flows(model.two_bands([Week { promise: 2, trial: -1 }], 80)) is none
}

test "gas isn't pumped for nothing" {
  expect flows(model.two_bands(List.filled(4, Week { price: each(0, 20) }))) == [0, 0, 0, 0]
}

test "gas is only added for a gain that's above the fee" {
  weeks = [Week { price: 20 }, Week { price: 30.50 }, Week { price: 25 }]
  (fee, planned, cents) =
    each((499, [10, -5, -5], 2760), (500, [5, -5, 0], 2750), (1050, [0, 0, 0], 0))
  season = Season { ..model.two_bands(weeks), injection_fee: Euros.units(fee) }
  expect flows(season) == planned and best_plan(season)?.profit.units == cents
}

test "the fee is paid in planned, locked and recorded weeks, but not on the opening stock" {
  first = each(Week {}, Week { trial: 8 }, Week { actual: 8 })
  season = Season { ..model.two_bands([first, Week { promise: 6 }], 42), injection_fee: 0.25 }
  expect flows(season) == [8, -6] and best_plan(season)?.profit == -2
}

test "it picks the plan that trying them all picks" (seed: model.Seed) {
  season = model.small_season(seed, has_records: each(false, true))
  plans = model.all_plans(season, 0, season.opening_stock)
  best =
    plans.min_by(plan => (-model.cents_earned(season, plan), plan.map(flow => (flow.abs(), flow))))
  expect flows(season) == best
  expect best_plan(season)?.profit.units == best.map(plan => model.cents_earned(season, plan))
}

test "the small seasons are a fair mix of those with a plan and those without" {
  has_records = each(false, true)
  var with_plan = 0
  for seed in 0..300 {
    if best_plan(model.small_season(u32(seed), has_records)) is not none { with_plan += 1 }
  }

  expect 75 <= with_plan <= 225
}
