// Explains why a season has no plan, and says which trials would work. None of this decides whether
// a plan is offered.
part proofs/advice

import ./pumping
import ./ranges
import ./rules
import ./season { Cavern, Season, Week }
import ./spans { Span, Spans }

// The first thing that rules out every plan. That's never a recorded week.
pub type Obstacle =
  // With the earlier promises kept, this is the most that the week can deliver.
  | promise(week: Size, most: Int)
  // With every promise kept, this is the most that can be left.
  | final_stock(most: Int)
  // The promises can be kept, but after the earlier trials only by these flows in this week.
  | trial(week: Size, workable: Spans)

// Whether all that the obstacle says of the season is so.
pub spec fn is_true_of(obstacle: Obstacle, season: Season) -> Bool {
  match obstacle {
    :promise(week, most) => week < season.weeks.size
      and season.weeks[week].actual is none
      and most < season.weeks[week].promise
      and rules.can_deliver(season, week, most)
      and every units: Int {
        if rules.can_deliver(season, week, units) { units <= most }
      }
    :final_stock(most) => most < season.final_stock
      and rules.can_reach(season, season.weeks.size, most, false)
      and every stock: Int {
        if rules.can_reach(season, season.weeks.size, stock, false) { stock <= most }
      }
    :trial(week, workable) => week < season.weeks.size
      and season.weeks[week].actual is none
      and rules.can_keep_promises(season, 0, season.opening_stock)
      and season.weeks[week].trial is some(trial)
      and not workable.has(trial)
      and (any flow: Int { workable.has(flow) })
      and every flow: Int { workable.has(flow) == rules.is_safe_flow(season, week, flow) }
  }
}

// `safe` has the season's ranges. Returns none if there's a plan. A trial is only blamed if the
// promises could be kept without any.
pub fn obstacle(season: Season, safe: [Spans]) -> Obstacle? {
  proved require rules.has_sound_records(season) and are_ranges(season, safe)
  claim if result is none { rules.can_finish(season, 0, season.opening_stock) }
  claim if result is some(found) { is_true_of(found, season) }

  promise_obstacle(season) else trial_obstacle(season, safe)
}

pub spec fn are_ranges(season: Season, safe: [Spans]) -> Bool {
  safe.size == season.weeks.size + 1 and every week, stocks in safe {
    every stock: Int {
      stocks.has(stock) == rules.can_keep_promises(season, week, stock)
    }
  }
}

fn promise_obstacle(season: Season) -> Obstacle? {
  proved require rules.has_sound_records(season)
  claim if result is none { rules.can_keep_promises(season, 0, season.opening_stock) }
  claim if result is some(found) { is_true_of(found, season) }

  var stocks = opening_stock(season)
  for at, week in season.weeks {
    invariant every stock: Int {
      stocks.has(stock) == rules.can_reach(season, at, stock, false)
    }

    invariant not stocks.is_empty()

    closings = stocks_after(season.cavern, week, stocks, with_trials: false)
    if closings.is_empty() {
      // A recorded week always has a closing.
      prove week.actual is none by { records_are_in_reach(season, at) }

      most = most_delivered(season.cavern, week, stocks)

      // A week that could withdraw as much as it promised would have had a closing.
      prove every opening: Int {
        if stocks.has(opening) and rules.can_withdraw(season.cavern, week, opening, most) {
          most < week.promise
        }
      } by {
        prove not closings.has(opening - most)
      }

      return :promise(at, most)
    }

    stocks = closings
  }

  most = stocks.highest() else panic("the last week has closings")
  proof safe_from_the_start(season, season.weeks.size)
  if most < season.final_stock { :final_stock(most) } else { none }
}

// From a safe stock, a free week can always reach another. So the first week that can't is locked.
fn trial_obstacle(season: Season, safe: [Spans]) -> Obstacle? {
  proved require are_ranges(season, safe)
  proved require rules.can_keep_promises(season, 0, season.opening_stock)
  claim if result is none { rules.can_finish(season, 0, season.opening_stock) }
  claim if result is some(found) { is_true_of(found, season) }

  var stocks = opening_stock(season)
  for at, week in season.weeks {
    invariant every stock: Int {
      stocks.has(stock)
        == (rules.can_reach(season, at, stock, true) and rules.can_keep_promises(season, at, stock))
    }

    invariant not stocks.is_empty()

    closings = stocks_after(season.cavern, week, stocks, with_trials: true).overlap(safe[at + 1])
    if closings.is_empty() {
      workable = flows_between(season.cavern, week, stocks, safe[at + 1])

      // Each of these stocks has a safe closing, so it's the trial that rules that out.
      prove every opening: Int {
        every closing: Int {
          if stocks.has(opening)
              and rules.is_allowed(season.cavern, week, opening, closing)
              and rules.can_keep_promises(season, at + 1, closing) {
            is_step(season.cavern, week, stocks, safe[at + 1], opening, closing - opening)
              and workable.has(closing - opening)
              and not closings.has(closing)
              and not rules.follows_trial(week, closing - opening)
          }
        }
      }

      return :trial(at, workable)
    }

    stocks = closings
  }

  proof finishes_from_the_start(season, season.weeks.size)
  none
}

pub spec fn are_workable_trials(season: Season, trials: [Spans], count: Int) -> Bool {
  trials.size == count <= season.weeks.size and every week, flows in trials {
    every flow: Int {
      flows.has(flow) == rules.is_workable_trial(season, week, flow)
    }
  }
}

// For each week, returns the trials that leave a plan, if the other weeks' trials stay as they are.
pub fn workable_trials(season: Season) -> List<Spans> {
  claim are_workable_trials(season, result, season.weeks.size)

  needed = ranges.needed_stocks(season, with_trials: true)
  var stocks = opening_stock(season), trials = List<Spans>()
  for at, week in season.weeks {
    invariant every stock: Int {
      stocks.has(stock) == rules.can_reach(season, at, stock, true)
    }

    // A week's flow works if it leads from a stock that's in reach to one that's needed.
    invariant are_workable_trials(season, trials, at)

    trials.push(flows_between(season.cavern, week, stocks, needed[at + 1]))
    stocks = stocks_after(season.cavern, week, stocks, with_trials: true)
  }

  trials
}

fn opening_stock(season: Season) -> Spans {
  Spans.of(Span { low: season.opening_stock, high: season.opening_stock })
}

// Returns those of the stocks that this band's limits apply to.
fn in_band(cavern: Cavern, band: Size, stocks: Spans) -> Spans {
  require band < cavern.bands.size
  claim every stock: Int {
    result.has(stock)
      == (stocks.has(stock) and rules.is_in_band(cavern, band, stock) and stock <= cavern.capacity)
  }

  stocks.overlap(Spans.of(pumping.stocks_in(cavern, band)))
}

fn stocks_after(cavern: Cavern, week: Week, openings: Spans, with_trials: Bool) -> Spans {
  claim every closing: Int {
    result.has(closing) == any opening: Int {
      openings.has(opening) and rules.can_step(cavern, week, opening, closing, with_trials)
    }
  }

  var closings = Spans.new()
  for at, band in cavern.bands {
    invariant every closing: Int {
      closings.has(closing) == any opening: Int {
        openings.has(opening)
          and rules.can_step(cavern, week, opening, closing, with_trials)
          and is_below_band(cavern, at, opening)
      }
    }

    flows = pumping.flows(band, week, with_trials)
    closings.add_sums(in_band(cavern, at, openings), flows, Span { low: 0, high: cavern.capacity })
  }

  closings
}

// Returns the flows that lead from one of `openings` to one of `closings`, whatever the trial is.
fn flows_between(cavern: Cavern, week: Week, openings: Spans, closings: Spans) -> Spans {
  proved require are_stocks(cavern, closings)
  claim every flow: Int {
    result.has(flow)
      == any opening: Int { is_step(cavern, week, openings, closings, opening, flow) }
  }

  var flows = Spans.new()
  for at, band in cavern.bands {
    invariant every flow: Int {
      flows.has(flow) == any opening: Int {
        is_step(cavern, week, openings, closings, opening, flow)
          and is_below_band(cavern, at, opening)
      }
    }

    allowed = pumping.flows(band, week, with_trials: false)
    flows.add_differences(closings, in_band(cavern, at, openings), allowed)
  }

  flows
}

fn most_delivered(cavern: Cavern, week: Week, openings: Spans) -> Int {
  proved require are_stocks(cavern, openings) and any stock: Int { openings.has(stock) }
  claim any opening: Int {
    openings.has(opening) and rules.can_withdraw(cavern, week, opening, result)
  }

  claim every opening: Int {
    every units: Int {
      if openings.has(opening) and rules.can_withdraw(cavern, week, opening, units) {
        units <= result
      }
    }
  }

  var most = 0
  for at, band in cavern.bands {
    invariant every opening: Int {
      every units: Int {
        if openings.has(opening)
            and rules.can_withdraw(cavern, week, opening, units)
            and is_below_band(cavern, at, opening) {
          units <= most
        }
      }
    }

    fullest = in_band(cavern, at, openings).highest() else continue
    most = max(most, min(fullest, -pumping.limits(band, week).low))
  }

  most
}
