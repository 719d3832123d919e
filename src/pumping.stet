// What one week may pump.
import ./rules
import ./season { Band, Cavern, Units, Week }
import ./spans { Span }

// Returns the stocks that this band's limits apply to. There are none if it's above the capacity.
pub fn stocks_in(cavern: Cavern, band: Size) -> Span {
  require band < cavern.bands.size
  claim every stock: Int {
    result.has(stock) == (rules.is_in_band(cavern, band, stock) and stock <= cavern.capacity)
  }

  top = if cavern.bands.get(band + 1) is some(next) { next.from - 1 } else { cavern.capacity }
  Span { low: cavern.bands[band].from, high: min(top, cavern.capacity) }
}

// Returns the flows that the band and the week's closure allow, whatever was promised.
pub fn limits(band: Band, week: Week) -> Span {
  Span {
    low: if week.closure.stops_withdrawing { 0 } else { -band.max_withdrawn },
    high: if week.closure.stops_adding { 0 } else { band.max_added },
  }
}

// Returns the flows that also keep the week's promise. A recorded week has only the one that it
// pumped, so everything that's planned goes on from the records.
fn free_flows(band: Band, week: Week) -> Span {
  if week.actual is some(actual) { return Span { low: actual, high: actual } }
  possible = limits(band, week)
  if week.promise == 0 { possible } else { Span { ..possible, high: -week.promise } }
}

// Returns the flows that also follow the week's trial, if trials count and it isn't recorded.
pub fn flows(band: Band, week: Week, with_trials: Bool) -> Span {
  if not with_trials or week.actual is not none { return free_flows(band, week) }
  trial = week.trial else return free_flows(band, week)
  free_flows(band, week).overlap(Span { low: trial, high: trial })
}

// Returns the stocks that a week can close on, keeping its promise and following its trial.
pub fn closings(cavern: Cavern, week: Week, opening: Units) -> Span {
  require opening <= cavern.capacity
  claim every closing: Int {
    result.has(closing)
      == (rules.is_allowed(cavern, week, opening, closing)
        and rules.follows_trial(week, closing - opening))
  }

  steps = flows(cavern.band_at(opening), week, with_trials: true)
  Span { low: max(opening + steps.low, 0), high: min(opening + steps.high, cavern.capacity) }
}
