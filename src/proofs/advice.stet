// Why going forward from the opening stock agrees with going backward from the season's end.
part of advice

// Whether this stock is in one of the bands before this one.
spec fn is_below_band(cavern: Cavern, band: Int, stock: Int) -> Bool {
  any done in 0..band { rules.is_in_band(cavern, done, stock) }
}

proof fn safe_from_the_start(season: Season, week: Int) {
  require 0 <= week <= season.weeks.size
  decreases week
  claim every stock: Int {
    if rules.can_reach(season, week, stock, false)
        and rules.can_keep_promises(season, week, stock) {
      rules.can_keep_promises(season, 0, season.opening_stock)
    }
  }

  if week > 0 { safe_from_the_start(season, week - 1) }
}

proof fn finishes_from_the_start(season: Season, week: Int) {
  require 0 <= week <= season.weeks.size
  decreases week
  claim every stock: Int {
    if rules.can_reach(season, week, stock, true) and rules.can_finish(season, week, stock) {
      rules.can_finish(season, 0, season.opening_stock)
    }
  }

  if week > 0 { finishes_from_the_start(season, week - 1) }
}
