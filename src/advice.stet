// Explains why a season has no plan, and says which trials would work. None of this decides whether
// a plan is offered.
part proofs/advice

import ./pumping
import ./rules
import ./season { Cavern, Season, Week }
import ./spans { Span, Spans }

// The first thing that rules out every plan.
pub type Obstacle =
  // With the earlier promises kept, this is the most that the week can deliver.
  | promise(week: Size, most: Int)
  // With every promise kept, this is the most that can be left.
  | final_stock(most: Int)
  // The promises can be kept, but after the earlier trials only by these flows in this week.
  | trial(week: Size, workable: Spans)

// `safe` has the season's ranges. Returns none if there's a plan. A trial is only blamed if the
// promises could be kept without any.
pub fn obstacle(season: Season, safe: [Spans]) -> Obstacle? {
  proved require are_ranges(season, safe)
  claim if result is none { rules.can_finish(season, 0, season.opening_stock) }

  promise_obstacle(season) else trial_obstacle(season, safe)
}

pub spec fn are_ranges(season: Season, safe: [Spans]) -> Bool {
  safe.size == season.weeks.size + 1 and every week, stocks in safe {
    every stock: Int {
      stocks.has(stock) == rules.can_keep_promises(season, week, stock)
    }
  }
}

fn promise_obstacle(season: Season) -> Obstacle? {
  claim if result is none { rules.can_keep_promises(season, 0, season.opening_stock) }

  var stocks = opening_stock(season)
  for at, week in season.weeks {
    invariant every stock: Int {
      stocks.has(stock) == rules.can_reach(season, at, stock, false)
    }

    invariant not stocks.is_empty()

    closings = stocks_after(season.cavern, Week { ..week, trial: none }, stocks)
    if closings.is_empty() {
      return :promise(at, most_delivered(season.cavern, week, stocks))
    }

    stocks = closings
  }

  most = stocks.highest() else panic("the last week has closings")
  proof safe_from_the_start(season, season.weeks.size)
  if most < season.final_stock { :final_stock(most) } else { none }
}

// From a safe stock, a free week can always reach another. So the first week that can't is locked.
fn trial_obstacle(season: Season, safe: [Spans]) -> Obstacle? {
  proved require are_ranges(season, safe)
  proved require rules.can_keep_promises(season, 0, season.opening_stock)
  claim if result is none { rules.can_finish(season, 0, season.opening_stock) }

  var stocks = opening_stock(season)
  for at, week in season.weeks {
    invariant every stock: Int {
      stocks.has(stock)
        == (rules.can_reach(season, at, stock, true) and rules.can_keep_promises(season, at, stock))
    }

    invariant not stocks.is_empty()

    closings = stocks_after(season.cavern, week, stocks).overlap(safe[at + 1])
    if closings.is_empty() {
      return :trial(at, flows_between(season.cavern, week, stocks, safe[at + 1]))
    }

    stocks = closings
  }

  proof finishes_from_the_start(season, season.weeks.size)
  none
}

// For each week, returns the trials that leave a plan, if the other weeks' trials stay as they are.
pub fn workable_trials(season: Season) -> List<Spans> {
  ending = Spans.of(Span { low: season.final_stock, high: season.cavern.capacity })
  var needed = List.filled(season.weeks.size + 1, ending)
  for at, week in reverse season.weeks {
    needed[at] = stocks_before(season.cavern, week, needed[at + 1])
  }

  var stocks = opening_stock(season), trials = List<Spans>()
  for at, week in season.weeks {
    trials.push(flows_between(season.cavern, week, stocks, needed[at + 1]))
    stocks = stocks_after(season.cavern, week, stocks)
  }

  trials
}

fn opening_stock(season: Season) -> Spans {
  Spans.of(Span { low: season.opening_stock, high: season.opening_stock })
}

// Returns those of the stocks that this band's limits apply to.
fn in_band(cavern: Cavern, band: Size, stocks: Spans) -> Spans {
  require band < cavern.bands.size
  claim every stock: Int {
    result.has(stock)
      == (stocks.has(stock) and rules.is_in_band(cavern, band, stock) and stock <= cavern.capacity)
  }

  stocks.overlap(Spans.of(pumping.stocks_in(cavern, band)))
}

fn stocks_after(cavern: Cavern, week: Week, openings: Spans) -> Spans {
  claim every closing: Int {
    result.has(closing) == any opening: Int {
      openings.has(opening) and rules.can_close(cavern, week, opening, closing)
    }
  }

  var closings = Spans.new()
  for at, band in cavern.bands {
    invariant every closing: Int {
      closings.has(closing) == any opening: Int {
        openings.has(opening)
          and rules.can_close(cavern, week, opening, closing)
          and is_below_band(cavern, at, opening)
      }
    }

    reached = in_band(cavern, at, openings).plus(pumping.flows_with_trial(band, week))
    closings.add_within(reached, Span { low: 0, high: cavern.capacity })
  }

  closings
}

fn stocks_before(cavern: Cavern, week: Week, closings: Spans) -> Spans {
  var openings = Spans.new()
  for at, band in cavern.bands {
    sources = closings.plus(pumping.flows_with_trial(band, week).negated())
    openings.add_within(sources, pumping.stocks_in(cavern, at))
  }

  openings
}

// Returns the flows that lead from one of `openings` to one of `closings`, whatever the trial is.
fn flows_between(cavern: Cavern, week: Week, openings: Spans, closings: Spans) -> Spans {
  var flows = Spans.new()
  for at, band in cavern.bands {
    for part in in_band(cavern, at, openings).parts {
      flows.add_within(closings.plus(part.negated()), pumping.flows(band, week))
    }
  }

  flows
}

fn most_delivered(cavern: Cavern, week: Week, openings: Spans) -> Int {
  var most = 0
  for at, band in cavern.bands {
    fullest = in_band(cavern, at, openings).highest() else continue
    most = max(most, min(fullest, -pumping.limits(band, week).low))
  }

  most
}
