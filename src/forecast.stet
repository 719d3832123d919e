// A season together with all that's worked out from it. The screen and the saved file only get
// plans from here, so neither can have one that's out of date.
part proofs/forecast

import ./advice { Obstacle }
import ./planner
import ./ranges
import ./records
import ./rules
import ./season { Flow, Move, Plan, Season, Week }
import ./spans { Spans }

pub type Outcome = planned(Plan) | blocked(Obstacle)

pub fn Outcome.plan(self) -> Plan? {
  match self {
    :planned(plan) => plan
    :blocked(_) => none
  }
}

pub type Forecast {
  pub readonly season: Season,
  pub readonly outcome: Outcome,
  // What each recorded week did. A plan starts with these, but they're known without one too.
  pub readonly recorded: List<Move>,
  // The safe opening stocks for each week, and then for the season's end.
  pub readonly safe: List<Spans>,
  pub readonly workable_trials: List<Spans>,
}
  claim rules.has_sound_records(@season) and records.are_moves_of(@recorded, @season)
  claim rules.is_best(@season, @outcome.plan())
  claim (@outcome is :planned(_)) == rules.can_finish(@season, 0, @season.opening_stock)
  claim advice.are_workable_trials(@season, @workable_trials, @season.weeks.size)
  claim if @outcome is :blocked(obstacle) { advice.is_true_of(obstacle, @season) }
  claim @safe.size == @season.weeks.size + 1
  claim every week, stocks in @safe {
    every stock: Int {
      stocks.has(stock) == rules.can_keep_promises(@season, week, stock)
    }
  }

pub fn Forecast.new(take season: Season) -> Forecast {
  proved require rules.has_sound_records(season)
  claim result.season == season

  // So no sum overflows, and a season that has no plan always has an obstacle.
  claim never panics
  claim terminates

  safe = ranges.safe_stocks(season)
  outcome: Outcome = if planner.best_plan(season) is some(plan) {
    :planned(plan)
  } else {
    :blocked(advice.obstacle(season, safe) else panic("a season with no plan has an obstacle"))
  }

  recorded = records.moves(season)
  Forecast { outcome, recorded, safe, workable_trials: advice.workable_trials(season), season }
}

// Returns what the plan does in this week. With no plan, only a recorded week has a move.
pub fn Forecast.move(self, week: Size) -> Move? {
  require week < @season.weeks.size
  claim never panics

  if @outcome is :planned(plan) { plan.moves[week] } else { @recorded.get(week) }
}

// The claims below are about the harm that a plan could do, whatever rules.stet says.

pub proof fn no_customer_goes_short(forecast: Forecast, week: Size) {
  require week < forecast.season.weeks.size
  claim if forecast.move(week) is some(move) {
    move.withdrawn <= move.opening
      and (forecast.season.weeks[week].promise <= move.withdrawn
        or forecast.season.weeks[week].actual is not none)
  }
}

pub proof fn planning_never_changes_a_record(forecast: Forecast, week: Size) {
  require week < forecast.season.weeks.size
  claim if forecast.outcome is :planned(plan)
      and forecast.season.weeks[week].actual is some(actual) {
    plan.moves[week].added == max(actual, 0) and plan.moves[week].withdrawn == max(-actual, 0)
  }
}

pub proof fn only_a_record_falls_short(forecast: Forecast) {
  claim if forecast.outcome is :planned(plan) {
    every at, week in forecast.season.weeks {
      rules.short_by(week) == max(week.promise - plan.moves[at].withdrawn, 0)
    }
  }
}

pub proof fn the_plan_goes_on_from_the_records(forecast: Forecast, week: Size) {
  require week < forecast.season.weeks.size
  require every earlier in 0..week { forecast.season.weeks[earlier].actual is not none }
  decreases week
  claim if forecast.outcome is :planned(plan) {
    plan.moves[week].opening == rules.recorded_stock(forecast.season, week)
  }

  if week > 0 { the_plan_goes_on_from_the_records(forecast, week - 1) }
}

pub proof fn no_gas_appears_or_vanishes(forecast: Forecast, week: Size) {
  require week < forecast.season.weeks.size
  claim if forecast.outcome is :planned(plan) {
    plan.moves[week].closing
      == forecast.season.opening_stock
        + plan.moves[..week + 1].sum(move => move.added - move.withdrawn)
  }
}

pub proof fn a_plan_never_leaves_the_ranges(forecast: Forecast, week: Size) {
  require week < forecast.season.weeks.size
  decreases forecast.season.weeks.size - week
  claim if forecast.outcome is :planned(_) and forecast.move(week) is some(move) {
    forecast.safe[week].has(move.opening) and forecast.safe[week + 1].has(move.closing)
  }

  if week + 1 < forecast.season.weeks.size { a_plan_never_leaves_the_ranges(forecast, week + 1) }
}

pub proof fn no_cent_appears_or_vanishes(forecast: Forecast) {
  claim if forecast.outcome is :planned(plan) {
    plan.profit.units == takings(forecast.season, plan.moves, 0)
  }

  if forecast.outcome is :planned(plan) { profit_is_takings(forecast.season, plan.moves, 0) }
}

// Sales, less purchases, less the fee on all that's added, in cents from this week on.
pub spec fn takings(season: Season, moves: [Move], week: Int) -> Int {
  require 0 <= week <= moves.size == season.weeks.size

  weeks = range_list(week, moves.size)
  sales = weeks.sum(at => season.weeks[at].price.units * moves[at].withdrawn)
  purchases = weeks.sum(at => season.weeks[at].price.units * moves[at].added)
  sales - purchases - season.injection_fee.units * moves[week..].sum(move => move.added)
}

// A higher fee never takes the plan away or raises the profit. Nor does it cost more than paying it
// on the plan that I had.
pub proof fn a_fee_costs_only_what_it_must(before: Forecast, after: Forecast) {
  require differ_only_in_fee(before.season, after.season)
  require before.season.injection_fee <= after.season.injection_fee
  claim match (before.outcome, after.outcome) {
    (:planned(had), :planned(plan)) => {
      rise = after.season.injection_fee.units - before.season.injection_fee.units
      had.profit.units - rise * had.moves.sum(move => move.added)
        <= plan.profit.units
        <= had.profit.units
    }
    (:blocked(_), :blocked(_)) => true
    else => false
  }

  if before.outcome is :planned(had) {
    a_fee_changes_only_profit(before.season, after.season, had.moves, 0)
  }

  if after.outcome is :planned(plan) {
    a_fee_changes_only_profit(before.season, after.season, plan.moves, 0)
  }
}

pub spec fn differ_only_in_fee(before: Season, after: Season) -> Bool {
  after.cavern == before.cavern
    and after.opening_stock == before.opening_stock
    and after.final_stock == before.final_stock
    and after.weeks == before.weeks
}

// The planner who enters a trial that was said to work gets a plan, and any other gets none.
pub proof fn a_trial_works_as_foretold(before: Forecast, after: Forecast, week: Size, trial: Flow) {
  require week < before.season.weeks.size and before.season.weeks[week].actual is none
  require is_with_trial(before.season, after.season, week, trial)
  claim before.workable_trials[week].has(trial) == (after.outcome is :planned(_))

  a_workable_trial_can_finish(before.season, after.season, week, trial)
}

// Whether `after` is `before` with this trial in this week.
pub spec fn is_with_trial(before: Season, after: Season, week: Size, trial: Flow) -> Bool {
  week < before.weeks.size
    and after.cavern == before.cavern
    and after.opening_stock == before.opening_stock
    and after.final_stock == before.final_stock
    and after.weeks == before.weeks.with_item_at(week, Week { ..before.weeks[week], trial })
}
