// The rules, in the spec's words. Claims elsewhere compare the code with these, so nothing here
// calls the code that plans.
import ./season { Cavern, Fee, Move, Plan, Season, Week }

pub spec fn is_in_band(cavern: Cavern, band: Int, stock: Int) -> Bool {
  0 <= band < cavern.bands.size
    and cavern.bands[band].from <= stock
    and (band + 1 == cavern.bands.size or stock < cavern.bands[band + 1].from)
}

// Pumping limits follow the week's opening stock.
pub spec fn is_within_limits(cavern: Cavern, opening: Int, flow: Int) -> Bool {
  any at, band in cavern.bands {
    is_in_band(cavern, at, opening) and -band.max_withdrawn <= flow <= band.max_added
  }
}

pub spec fn respects_closure(week: Week, flow: Int) -> Bool {
  match week.closure {
    :open => true
    :injection => flow <= 0
    :withdrawal => flow >= 0
    :both => flow == 0
  }
}

pub spec fn keeps_promise(week: Week, flow: Int) -> Bool { max(-flow, 0) >= week.promise }

// A recorded week's trial is ignored.
pub spec fn follows_trial(week: Week, flow: Int) -> Bool {
  week.actual is not none or week.trial is none or week.trial == flow
}

// The stock that the records before this week leave.
pub spec fn recorded_stock(season: Season, week: Int) -> Int {
  require 0 <= week <= season.weeks.size

  season.opening_stock + season.weeks[..week].sum(earlier => earlier.actual else 0)
}

// Whether, of the weeks before `end`, just the first `count` are recorded.
pub spec fn is_recorded_until(season: Season, count: Int, end: Int) -> Bool {
  0 <= count <= end <= season.weeks.size
    and every week in 0..end { (season.weeks[week].actual is not none) == (week < count) }
}

// A record leaves no gap before it, and doesn't close below empty or above full.
pub spec fn is_sound_record(season: Season, week: Int) -> Bool {
  require 0 <= week < season.weeks.size

  season.weeks[week].actual is none
    or ((every earlier in 0..week { season.weeks[earlier].actual is not none })
      and 0 <= recorded_stock(season, week + 1) <= season.cavern.capacity)
}

pub spec fn has_sound_records(season: Season) -> Bool {
  every week in 0..season.weeks.size { is_sound_record(season, week) }
}

// A recorded week is short by its promise less what it withdrew, if that's above 0.
pub spec fn short_by(week: Week) -> Int {
  actual = week.actual else return 0
  max(week.promise - max(-actual, 0), 0)
}

// A recorded week is over if it broke a closure, or the limits for its opening stock.
pub spec fn is_over(cavern: Cavern, week: Week, opening: Int) -> Bool {
  week.actual is some(actual)
    and not (respects_closure(week, actual) and is_within_limits(cavern, opening, actual))
}

// What a week's record earned, in cents.
pub spec fn earned_by(week: Week, fee: Fee) -> Int {
  actual = week.actual else 0
  if actual > 0 { -(week.price.units + fee.units) * actual } else { -week.price.units * actual }
}

// Whether a week can take the stock from `opening` to `closing`, and keep its promise. A recorded
// week pumps what it did, whatever that breaks, so the promises that are left to keep here and
// below are the unrecorded weeks'.
pub spec fn is_allowed(cavern: Cavern, week: Week, opening: Int, closing: Int) -> Bool {
  0 <= opening <= cavern.capacity
    and 0 <= closing <= cavern.capacity
    and if week.actual is some(actual) {
      closing - opening == actual
    } else {
      is_within_limits(cavern, opening, closing - opening)
        and respects_closure(week, closing - opening)
        and keeps_promise(week, closing - opening)
    }
}

// The same, if it has to follow its trial too.
pub spec fn can_close(cavern: Cavern, week: Week, opening: Int, closing: Int) -> Bool {
  is_allowed(cavern, week, opening, closing) and follows_trial(week, closing - opening)
}

// That's `can_close` if trials count, and `is_allowed` if they don't.
pub spec fn can_step(
  cavern: Cavern,
  week: Week,
  opening: Int,
  closing: Int,
  with_trials: Bool,
) -> Bool {
  if with_trials {
    can_close(cavern, week, opening, closing)
  } else {
    is_allowed(cavern, week, opening, closing)
  }
}

// Whether every promise from this week on can be kept, if the week opens with this stock.
pub spec fn can_keep_promises(season: Season, week: Int, stock: Int) -> Bool {
  require 0 <= week <= season.weeks.size
  decreases season.weeks.size - week

  if week == season.weeks.size { return season.final_stock <= stock <= season.cavern.capacity }
  any closing in 0..=season.cavern.capacity {
    is_allowed(season.cavern, season.weeks[week], stock, closing)
      and can_keep_promises(season, week + 1, closing)
  }
}

// The same, if every trial from this week on has to be followed too.
pub spec fn can_finish(season: Season, week: Int, stock: Int) -> Bool {
  require 0 <= week <= season.weeks.size
  decreases season.weeks.size - week

  if week == season.weeks.size { return season.final_stock <= stock <= season.cavern.capacity }
  any closing in 0..=season.cavern.capacity {
    can_close(season.cavern, season.weeks[week], stock, closing)
      and can_finish(season, week + 1, closing)
  }
}

// Whether this week can open with this stock, once the earlier weeks have kept their promises and,
// if `with_trials` is set, followed their trials.
pub spec fn can_reach(season: Season, week: Int, stock: Int, with_trials: Bool) -> Bool {
  require 0 <= week <= season.weeks.size
  decreases week

  if week == 0 { return stock == season.opening_stock }
  any opening in 0..=season.cavern.capacity {
    can_reach(season, week - 1, opening, with_trials)
      and is_allowed(season.cavern, season.weeks[week - 1], opening, stock)
      and (not with_trials or follows_trial(season.weeks[week - 1], stock - opening))
  }
}

// Whether this week can withdraw this much, once the earlier promises are kept. Trials play no
// part.
pub spec fn can_deliver(season: Season, week: Int, units: Int) -> Bool {
  require 0 <= week < season.weeks.size

  any opening in 0..=season.cavern.capacity {
    can_reach(season, week, opening, false)
      and can_withdraw(season.cavern, season.weeks[week], opening, units)
  }
}

pub spec fn can_withdraw(cavern: Cavern, week: Week, opening: Int, units: Int) -> Bool {
  0 <= units <= opening <= cavern.capacity
    and is_within_limits(cavern, opening, -units)
    and respects_closure(week, -units)
}

// Whether this week can pump this flow after the earlier trials, and leave every promise in reach.
pub spec fn is_safe_flow(season: Season, week: Int, flow: Int) -> Bool {
  require 0 <= week < season.weeks.size

  any opening in 0..=season.cavern.capacity {
    can_reach(season, week, opening, true)
      and is_allowed(season.cavern, season.weeks[week], opening, opening + flow)
      and can_keep_promises(season, week + 1, opening + flow)
  }
}

// Whether this week can pump this flow in a plan that follows all the other weeks' trials.
pub spec fn is_workable_trial(season: Season, week: Int, flow: Int) -> Bool {
  require 0 <= week < season.weeks.size

  any opening in 0..=season.cavern.capacity {
    can_reach(season, week, opening, true)
      and is_allowed(season.cavern, season.weeks[week], opening, opening + flow)
      and can_finish(season, week + 1, opening + flow)
  }
}

// The stock that these moves leave for a week, or for the season's end.
pub spec fn stock_before(season: Season, moves: [Move], week: Int) -> Int {
  if 0 < week <= moves.size { moves[week - 1].closing } else { season.opening_stock }
}

pub spec fn is_move(cavern: Cavern, week: Week, move: Move) -> Bool {
  move.closing == move.opening + move.added - move.withdrawn
    and (move.added == 0 or move.withdrawn == 0)
    and is_allowed(cavern, week, move.opening, move.closing)
    and follows_trial(week, move.added - move.withdrawn)
}

// Whether these moves follow the records, and then keep every rule, promise and trial.
pub spec fn is_plan(season: Season, moves: [Move]) -> Bool {
  moves.size == season.weeks.size
    and stock_before(season, moves, moves.size) >= season.final_stock
    and every week, move in moves {
      move.opening == stock_before(season, moves, week)
        and is_move(season.cavern, season.weeks[week], move)
    }
}

// What the moves from this week on earn, in cents: sales, less purchases, less the fee on every
// unit added.
pub spec fn profit_from(season: Season, moves: [Move], week: Int) -> Int {
  decreases moves.size - week

  if week < 0 or week >= moves.size or week >= season.weeks.size { return 0 }
  season.weeks[week].price.units * (moves[week].withdrawn - moves[week].added)
    - season.injection_fee.units * moves[week].added
    + profit_from(season, moves, week + 1)
}

// Whether this is a most profitable plan, or is none because there's no plan at all.
pub spec fn is_best(season: Season, answer: Plan?) -> Bool {
  plan = answer else return every moves: List<Move> { not is_plan(season, moves) }
  is_plan(season, plan.moves)
    and plan.profit.units == profit_from(season, plan.moves, 0)
    and every moves: List<Move> {
      if is_plan(season, moves) { profit_from(season, moves, 0) <= plan.profit.units }
    }
}
