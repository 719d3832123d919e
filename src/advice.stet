// Explains why a season has no plan, and says which trials would work. None of this decides whether
// a plan is offered.
import ./pumping
import ./season { Band, Cavern, Season, Week }
import ./spans { Span, Spans }

// The first thing that rules out every plan.
pub type Obstacle =
  // With the earlier promises kept, this is the most that the week can deliver.
  | promise(week: Size, most: Int)
  // With every promise kept, this is the most that can be left.
  | final_stock(most: Int)
  // The promises can be kept, but after the earlier trials only by these flows in this week.
  | trial(week: Size, workable: Spans)

// `safe` has the season's ranges. Returns none if there's a plan. A trial is only blamed if the
// promises could be kept without any.
pub fn obstacle(season: Season, safe: [Spans]) -> Obstacle? {
  promise_obstacle(season) else trial_obstacle(season, safe)
}

fn promise_obstacle(season: Season) -> Obstacle? {
  var stocks = opening_stock(season)
  for at, week in season.weeks {
    closings = stocks_after(season.cavern, Week { ..week, trial: none }, stocks)
    if closings.is_empty() {
      return :promise(at, most_delivered(season.cavern, week, stocks))
    }

    stocks = closings
  }

  most = stocks.highest() else panic("the last week has closings")
  if most < season.final_stock { :final_stock(most) } else { none }
}

// From a safe stock, a free week can always reach another. So the first week that can't is locked.
fn trial_obstacle(season: Season, safe: [Spans]) -> Obstacle? {
  var stocks = opening_stock(season)
  for at, week in season.weeks {
    closings = stocks_after(season.cavern, week, stocks).overlap(safe[at + 1])
    if closings.is_empty() {
      return :trial(at, flows_between(season.cavern, week, stocks, safe[at + 1]))
    }

    stocks = closings
  }

  none
}

// For each week, returns the trials that leave a plan, if the other weeks' trials stay as they are.
pub fn workable_trials(season: Season) -> List<Spans> {
  ending = Spans.of(Span { low: season.final_stock, high: season.cavern.capacity })
  var needed = List.filled(season.weeks.size + 1, ending)
  for at, week in reverse season.weeks {
    needed[at] = stocks_before(season.cavern, week, needed[at + 1])
  }

  var stocks = opening_stock(season), trials = List<Spans>()
  for at, week in season.weeks {
    trials.push(flows_between(season.cavern, week, stocks, needed[at + 1]))
    stocks = stocks_after(season.cavern, week, stocks)
  }

  trials
}

fn opening_stock(season: Season) -> Spans {
  Spans.of(Span { low: season.opening_stock, high: season.opening_stock })
}

// Splits these stocks among the bands whose limits apply to them.
fn by_band(cavern: Cavern, stocks: Spans) -> List<(Band, Spans)> {
  List.filled_by(cavern.bands.size, at => {
    (cavern.bands[at], stocks.overlap(Spans.of(pumping.stocks_in(cavern, at))))
  })
}

fn stocks_after(cavern: Cavern, week: Week, openings: Spans) -> Spans {
  var closings = Spans.new()
  for (band, stocks) in by_band(cavern, openings) {
    reached = stocks.plus(pumping.flows_with_trial(band, week))
    closings.add_within(reached, Span { low: 0, high: cavern.capacity })
  }

  closings
}

fn stocks_before(cavern: Cavern, week: Week, closings: Spans) -> Spans {
  var openings = Spans.new()
  for at, band in cavern.bands {
    sources = closings.plus(pumping.flows_with_trial(band, week).negated())
    openings.add_within(sources, pumping.stocks_in(cavern, at))
  }

  openings
}

// Returns the flows that lead from one of `openings` to one of `closings`, whatever the trial is.
fn flows_between(cavern: Cavern, week: Week, openings: Spans, closings: Spans) -> Spans {
  var flows = Spans.new()
  for (band, stocks) in by_band(cavern, openings) {
    for part in stocks.parts {
      flows.add_within(closings.plus(part.negated()), pumping.flows(band, week))
    }
  }

  flows
}

fn most_delivered(cavern: Cavern, week: Week, openings: Spans) -> Int {
  by_band(cavern, openings)
      .filter_map(((band, stocks)) => min(try stocks.highest(), -pumping.limits(band, week).low))
      .max()
    else panic("every opening stock is in a band")
}
