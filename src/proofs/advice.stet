// Why going forward from the opening stock agrees with going backward from the season's end.
part of advice

// Whether this stock is in one of the bands before this one.
spec fn is_below_band(cavern: Cavern, band: Int, stock: Int) -> Bool {
  any done in 0..band { rules.is_in_band(cavern, done, stock) }
}

spec fn are_stocks(cavern: Cavern, stocks: Spans) -> Bool {
  every stock: Int {
    if stocks.has(stock) { 0 <= stock <= cavern.capacity }
  }
}

// Whether this flow leads from this one of `openings` to one of `closings`.
spec fn is_step(
  cavern: Cavern,
  week: Week,
  openings: Spans,
  closings: Spans,
  opening: Int,
  flow: Int,
) -> Bool {
  openings.has(opening)
    and rules.is_allowed(cavern, week, opening, opening + flow)
    and closings.has(opening + flow)
}

proof fn safe_from_the_start(season: Season, week: Int) {
  require 0 <= week <= season.weeks.size
  decreases week
  claim every stock: Int {
    if rules.can_reach(season, week, stock, false)
        and rules.can_keep_promises(season, week, stock) {
      rules.can_keep_promises(season, 0, season.opening_stock)
    }
  }

  if week > 0 { safe_from_the_start(season, week - 1) }
}

proof fn finishes_from_the_start(season: Season, week: Int) {
  require 0 <= week <= season.weeks.size
  decreases week
  claim every stock: Int {
    if rules.can_reach(season, week, stock, true) and rules.can_finish(season, week, stock) {
      rules.can_finish(season, 0, season.opening_stock)
    }
  }

  if week > 0 { finishes_from_the_start(season, week - 1) }
}

proof fn records_are_in_reach(season: Season, week: Int) {
  require rules.has_sound_records(season) and 0 <= week < season.weeks.size
  decreases week
  claim if season.weeks[week].actual is not none {
    opening = rules.recorded_stock(season, week)
    rules.can_reach(season, week, opening, false)
      and rules.is_allowed(
        season.cavern,
        season.weeks[week],
        opening,
        rules.recorded_stock(season, week + 1),
      )
  }

  if week > 0 { records_are_in_reach(season, week - 1) }
}
