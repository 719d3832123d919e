// The stocks from which the remaining promises can still be kept, worked out backward from the
// season's end.
import ./pumping
import ./rules
import ./season { Cavern, Season, Week }
import ./spans { Span, Spans }

// Returns the safe opening stocks for each week, and then the stocks that the season may end with.
// Trials play no part, so that they can be judged against these.
pub fn safe_stocks(season: Season) -> List<Spans> {
  claim result.size == season.weeks.size + 1
  claim every week, safe in result {
    every stock: Int {
      safe.has(stock) == rules.can_keep_promises(season, week, stock)
    }
  }

  ending = Spans.of(Span { low: season.final_stock, high: season.cavern.capacity })
  var ranges = List.filled(season.weeks.size + 1, ending)
  for week in reverse 0..season.weeks.size {
    ranges[week] = openings(season.cavern, season.weeks[week], ranges[week + 1])
  }

  ranges
}

// Returns the stocks from which this week can keep its promise and close on one of `closings`.
fn openings(cavern: Cavern, week: Week, closings: Spans) -> Spans {
  proved require every stock: Int {
    if closings.has(stock) { 0 <= stock <= cavern.capacity }
  }

  claim every opening: Int {
    result.has(opening) == leads_to(cavern, week, opening, closings)
  }

  var found = Spans.new()
  for at, band in cavern.bands {
    invariant every opening: Int {
      found.has(opening)
        == (leads_to(cavern, week, opening, closings)
          and any done in 0..at { rules.is_in_band(cavern, done, opening) })
    }

    found.add_sums(closings, pumping.flows(band, week).negated(), pumping.stocks_in(cavern, at))
  }

  found
}

spec fn leads_to(cavern: Cavern, week: Week, opening: Int, closings: Spans) -> Bool {
  any closing in 0..=cavern.capacity {
    rules.is_allowed(cavern, week, opening, closing) and closings.has(closing)
  }
}
