import ./model
import ./ranges

fn obstacle_in(season: Season) -> Obstacle? { obstacle(season, ranges.safe_stocks(season)) }

fn has_plan(season: Season) -> Bool {
  not model.all_plans(season, 0, season.opening_stock).is_empty()
}

// Returns the season with only the trials before this week, and this trial in it.
fn with_trials_until(season: Season, last: Size, trial: Int?) -> Season {
  var changed = model.without_trials(season)
  for at in 0..last { changed.weeks[at].trial = season.weeks[at].trial }
  changed.weeks[last].trial = trial
  changed
}

// Returns the season up to this week, with no trials or final stock, and this promise in it.
fn ending_with_promise(season: Season, last: Size, promise: Int) -> Season {
  var weeks = copy model.without_trials(season).weeks[..last + 1]
  weeks[last].promise = promise
  Season { ..season, final_stock: 0, weeks }
}

test "the first promise that can't be kept is named, with the most that could be delivered" {
  weeks = [Week {}, Week { promise: 8 }, Week { promise: 99 }]
  expect obstacle_in(model.two_bands(weeks, opening_stock: 39)) == :promise(1, 5)
  expect obstacle_in(model.two_bands(weeks, opening_stock: 40)) == :promise(2, 5)
}

test "a final stock that's out of reach is named" {
  expect obstacle_in(model.two_bands([Week {}, Week {}], final_stock: 21)) == :final_stock(20)
}

test "a trial that leaves too little for a later promise is blamed" {
  season = model.two_bands([Week { trial: 2 }, Week { promise: 8 }], opening_stock: 45)
  expect obstacle_in(season) == :trial(0, Spans.of(Span { low: 5, high: 10 }))
}

test "each explanation is true" (seed: model.Seed) {
  season = model.small_season(seed, has_records: each(false, true))
  found = obstacle_in(season)
  expect (found is none) == has_plan(season)
  match found else return {
    :promise(week, most) => {
      expect most < season.weeks[week].promise
      expect has_plan(ending_with_promise(season, week, most))
      expect not has_plan(ending_with_promise(season, week, most + 1))
    }
    :final_stock(most) => {
      free = model.without_trials(season)
      expect has_plan(Season { ..free, final_stock: most })
      expect not has_plan(Season { ..free, final_stock: most + 1 })
    }
    :trial(week, workable) => {
      expect season.weeks[week].trial is some(trial) and not workable.has(trial)
      expect not workable.is_empty()
      for flow in -6..=6 {
        expect workable.has(flow) == has_plan(with_trials_until(season, week, flow))
      }
    }
  }
}

test "a trial is called workable exactly when it leaves a plan" (seed: model.Seed) {
  season = model.small_season(seed, has_records: each(false, true))
  for week, workable in workable_trials(season) {
    if season.weeks[week].actual is not none { continue }
    for flow in -6..=6 {
      var tried = copy season
      tried.weeks[week].trial = flow
      expect workable.has(flow) == has_plan(tried)
    }
  }
}
