// A season together with all that's worked out from it. The screen and the saved file only get
// plans from here, so neither can have one that's out of date.
import ./advice { Obstacle }
import ./planner
import ./ranges
import ./rules
import ./season { Move, Plan, Season }
import ./spans { Spans }

pub type Outcome = planned(Plan) | blocked(Obstacle)

pub fn Outcome.plan(self) -> Plan? {
  match self {
    :planned(plan) => plan
    :blocked(_) => none
  }
}

pub type Forecast {
  pub readonly season: Season,
  pub readonly outcome: Outcome,
  // The safe opening stocks for each week, and then for the season's end.
  pub readonly safe: List<Spans>,
  pub readonly workable_trials: List<Spans>,
}
  claim rules.is_best(@season, @outcome.plan())
  claim if @outcome is :blocked(obstacle) { advice.is_true_of(obstacle, @season) }
  claim @safe.size == @season.weeks.size + 1
  claim every week, stocks in @safe {
    every stock: Int {
      stocks.has(stock) == rules.can_keep_promises(@season, week, stock)
    }
  }

pub fn Forecast.new(take season: Season) -> Forecast {
  claim result.season == season

  // So a season that has no plan always has an obstacle. These may still overflow.
  claim never panics except [
    planner.worth_before,
    planner.best_closing,
    planner.less_cost,
    spans.Span.negated,
    spans.Spans.plus,
    spans.Spans.add,
  ]

  safe = ranges.safe_stocks(season)
  outcome: Outcome = if planner.best_plan(season) is some(plan) {
    :planned(plan)
  } else {
    :blocked(advice.obstacle(season, safe) else panic("a season with no plan has an obstacle"))
  }

  Forecast { outcome, safe, workable_trials: advice.workable_trials(season), season }
}

// Returns what the plan does in this week, if there's a plan.
pub fn Forecast.move(self, week: Size) -> Move? {
  if @outcome is :planned(plan) { plan.moves[week] } else { none }
}

// The claims below are about the harm that a plan could do, whatever rules.stet says.

pub proof fn no_customer_goes_short(forecast: Forecast, week: Size) {
  require week < forecast.season.weeks.size
  claim if forecast.move(week) is some(move) {
    forecast.season.weeks[week].promise <= move.withdrawn <= move.opening
  }
}

pub proof fn no_gas_appears_or_vanishes(forecast: Forecast, week: Size) {
  require week < forecast.season.weeks.size
  claim if forecast.outcome is :planned(plan) {
    plan.moves[week].closing
      == forecast.season.opening_stock
        + plan.moves[..week + 1].sum(move => move.added - move.withdrawn)
  }
}

pub proof fn a_plan_never_leaves_the_ranges(forecast: Forecast, week: Size) {
  require week < forecast.season.weeks.size
  decreases forecast.season.weeks.size - week
  claim if forecast.move(week) is some(move) {
    forecast.safe[week].has(move.opening) and forecast.safe[week + 1].has(move.closing)
  }

  if week + 1 < forecast.season.weeks.size { a_plan_never_leaves_the_ranges(forecast, week + 1) }
}
