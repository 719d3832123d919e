// The stocks from which the remaining promises can still be kept, worked out backward from the
// season's end.
import ./pumping
import ./rules
import ./season { Cavern, Season, Week }
import ./spans { Span, Spans }

// Returns the safe opening stocks for each week, and then the stocks that the season may end with.
// Trials play no part, so that they can be judged against these.
pub fn safe_stocks(season: Season) -> List<Spans> {
  claim result.size == season.weeks.size + 1
  claim every week, safe in result {
    every stock: Int {
      safe.has(stock) == rules.can_keep_promises(season, week, stock)
    }
  }

  needed_stocks(season, with_trials: false)
}

// Steps back through the weeks, for the stocks from which each can keep the remaining promises. If
// `with_trials` is set, it has to follow the remaining trials too.
pub fn needed_stocks(season: Season, with_trials: Bool) -> List<Spans> {
  claim result.size == season.weeks.size + 1
  claim every week, needed in result {
    every stock: Int {
      needed.has(stock) == can_go_on(season, week, stock, with_trials)
    }
  }

  ending = Spans.of(Span { low: season.final_stock, high: season.cavern.capacity })
  var needed = List.filled(season.weeks.size + 1, ending)
  for at, week in reverse season.weeks {
    invariant every later in at..needed.size {
      every stock: Int {
        needed[later].has(stock) == can_go_on(season, later, stock, with_trials)
      }
    }

    needed[at] = stocks_before(season.cavern, week, needed[at + 1], with_trials)
  }

  needed
}

// Returns the stocks from which this week can keep its promise and close on one of `closings`.
fn stocks_before(cavern: Cavern, week: Week, closings: Spans, with_trials: Bool) -> Spans {
  proved require every stock: Int {
    if closings.has(stock) { 0 <= stock <= cavern.capacity }
  }

  claim every opening: Int {
    result.has(opening) == leads_to(cavern, week, opening, closings, with_trials)
  }

  var openings = Spans.new()
  for at, band in cavern.bands {
    invariant every opening: Int {
      openings.has(opening)
        == (leads_to(cavern, week, opening, closings, with_trials)
          and any done in 0..at { rules.is_in_band(cavern, done, opening) })
    }

    flows = pumping.flows(band, week, with_trials)
    openings.add_sums(closings, flows.negated(), pumping.stocks_in(cavern, at))
  }

  openings
}

pub spec fn can_go_on(season: Season, week: Int, stock: Int, with_trials: Bool) -> Bool {
  require 0 <= week <= season.weeks.size

  if with_trials {
    rules.can_finish(season, week, stock)
  } else {
    rules.can_keep_promises(season, week, stock)
  }
}

spec fn leads_to(
  cavern: Cavern,
  week: Week,
  opening: Int,
  closings: Spans,
  with_trials: Bool,
) -> Bool {
  any closing in 0..=cavern.capacity {
    rules.can_step(cavern, week, opening, closing, with_trials) and closings.has(closing)
  }
}
