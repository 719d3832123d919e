// Why a trial can be judged without planning the season again, and what a fee does to a profit.
part of forecast

proof fn a_workable_trial_can_finish(before: Season, after: Season, week: Size, trial: Flow) {
  require is_with_trial(before, after, week, trial) and before.weeks[week].actual is none
  claim rules.is_workable_trial(before, week, trial)
    == rules.can_finish(after, 0, after.opening_stock)

  // A trial changes neither what can come before its week nor what can follow it.
  the_past_is_the_same(before, after, week, trial, week)
  the_future_is_the_same(before, after, week, trial, week + 1)
  a_plan_passes_through(after, week)
}

proof fn the_past_is_the_same(before: Season, after: Season, tried: Size, trial: Flow, week: Int) {
  require is_with_trial(before, after, tried, trial) and 0 <= week <= tried
  decreases week
  claim every stock: Int {
    rules.can_reach(before, week, stock, true) == rules.can_reach(after, week, stock, true)
  }

  if week > 0 { the_past_is_the_same(before, after, tried, trial, week - 1) }
}

proof fn the_future_is_the_same(
  before: Season,
  after: Season,
  tried: Size,
  trial: Flow,
  week: Int,
) {
  require is_with_trial(before, after, tried, trial) and tried < week <= before.weeks.size
  decreases before.weeks.size - week
  claim every stock: Int {
    rules.can_finish(before, week, stock) == rules.can_finish(after, week, stock)
  }

  if week < before.weeks.size {
    the_future_is_the_same(before, after, tried, trial, week + 1)
  }
}

proof fn a_plan_passes_through(season: Season, week: Int) {
  require 0 <= week <= season.weeks.size
  decreases week
  claim rules.can_finish(season, 0, season.opening_stock)
    == any stock in 0..=season.cavern.capacity {
      rules.can_reach(season, week, stock, true) and rules.can_finish(season, week, stock)
    }

  if week > 0 { a_plan_passes_through(season, week - 1) }
}

proof fn profit_is_takings(season: Season, moves: [Move], week: Int) {
  require 0 <= week <= moves.size == season.weeks.size
  decreases moves.size - week
  claim rules.profit_from(season, moves, week) == takings(season, moves, week)

  if week < moves.size { profit_is_takings(season, moves, week + 1) }
}

proof fn a_fee_changes_only_profit(before: Season, after: Season, moves: [Move], week: Int) {
  require differ_only_in_fee(before, after) and 0 <= week <= moves.size == before.weeks.size
  decreases moves.size - week
  claim rules.is_plan(before, moves) == rules.is_plan(after, moves)
  claim rules.profit_from(before, moves, week) - rules.profit_from(after, moves, week)
    == (after.injection_fee.units - before.injection_fee.units)
      * moves[week..].sum(move => move.added)

  if week < moves.size { a_fee_changes_only_profit(before, after, moves, week + 1) }
}
