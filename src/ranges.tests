import ./model

fn first_range(season: Season) -> List<(Int, Int)> {
  safe_stocks(season)[0].parts.map(part => (part.low, part.high))
}

test "a promise needs a stock that can deliver it in one week" {
  expect first_range(model.two_bands([Week { promise: 5 }])) == [(5, 100)]
  expect first_range(model.two_bands([Week { promise: 6 }])) == [(50, 100)]
  expect first_range(model.two_bands([Week { promise: 11 }])) == []
}

test "an earlier week can fill up for a promise, unless it's closed" {
  expect first_range(model.two_bands([Week {}, Week { promise: 6 }])) == [(40, 100)]
  closed = Week { closure: :injection }
  expect first_range(model.two_bands([closed, Week { promise: 6 }])) == [(50, 100)]
}

test "a fuller cavern can be worse off, which leaves a gap" {
  expect first_range(model.two_bands([Week {}], final_stock: 58)) == [(48, 49), (53, 100)]
}

test "a trial doesn't change the ranges" {
  expect first_range(model.two_bands([Week { trial: -10 }])) == [(0, 100)]
}

test "a stock is in range exactly when some plan works from it" (seed: model.Seed) {
  season = model.small_season(seed, has_records: each(false, true))
  for week, safe in safe_stocks(season) {
    for stock in 0..=season.cavern.capacity {
      plans = model.all_plans(model.without_trials(season), week, stock)
      expect safe.has(stock) == not plans.is_empty()
    }
  }
}
