// Why following the worths gives a most profitable plan.
part of planner

// What a week and those after it earn, if it closes on this stock.
spec fn worth_via(week: Week, fee: Fee, opening: Int, closing: Int, later: [Int?]) -> Int? {
  if closing < 0 or closing >= later.size { return none }
  rest = try later[closing]
  rest + week.price.units * (opening - closing) - fee.units * max(closing - opening, 0)
}

// No closing that these flows lead to earns more than `best`, and some closing earns that much.
spec fn is_worth_of(
  cavern: Cavern,
  week: Week,
  fee: Fee,
  flows: Span,
  opening: Int,
  best: Int?,
  later: [Int?],
) -> Bool {
  (every closing in 0..=cavern.capacity {
    if rules.can_close(cavern, week, opening, closing) and flows.has(closing - opening) {
      peaks.is_at_most(worth_via(week, fee, opening, closing, later), best)
    }
  })
    and (best is none or any closing in 0..=cavern.capacity {
      rules.can_close(cavern, week, opening, closing)
        and best == worth_via(week, fee, opening, closing, later)
    })
}

spec fn is_worth(
  cavern: Cavern,
  week: Week,
  fee: Fee,
  flows: Span,
  worth: [Int?],
  later: [Int?],
) -> Bool {
  worth.size == cavern.capacity + 1
    and later.size == worth.size
    and every opening, best in worth { is_worth_of(cavern, week, fee, flows, opening, best, later) }
}

spec fn are_worths_from(season: Season, worths: [Worth], first: Int) -> Bool {
  0 <= first <= season.weeks.size
    and worths.size == season.weeks.size + 1
    and worths[season.weeks.size].size == season.cavern.capacity + 1
    and (every stock, best in worths[season.weeks.size] {
      if stock >= season.final_stock { best == 0 } else { best is none }
    })
    and every week in first..season.weeks.size {
      is_worth(
        season.cavern,
        season.weeks[week],
        season.injection_fee,
        any_flow,
        worths[week],
        worths[week + 1],
      )
    }
}

// The worth of the stock that these moves leave for a week.
spec fn worth_at(season: Season, worths: [Worth], moves: [Move], week: Int) -> Int? {
  try (try worths.get(week)).get(rules.stock_before(season, moves, week))
}

spec fn is_no_better(season: Season, worths: [Worth], moves: [Move], week: Int) -> Bool {
  worth_at(season, worths, moves, week) is some(best)
    and rules.profit_from(season, moves, week) <= best
}

proof fn no_plan_does_better(season: Season, worths: [Worth], moves: [Move], week: Int) {
  require are_worths_from(season, worths, 0) and rules.is_plan(season, moves)
  require 0 <= week <= moves.size
  decreases moves.size - week
  claim is_no_better(season, worths, moves, week)

  if week < moves.size { no_plan_does_better(season, worths, moves, week + 1) }
}

spec fn is_best_move(season: Season, worths: [Worth], moves: [Move], week: Int) -> Bool {
  0 <= week < moves.size <= season.weeks.size < worths.size
    and moves[week].opening == rules.stock_before(season, moves, week)
    and rules.is_move(season.cavern, season.weeks[week], moves[week])
    and worth_at(season, worths, moves, week) is not none
    and worth_at(season, worths, moves, week) == worth_via(
      season.weeks[week],
      season.injection_fee,
      moves[week].opening,
      moves[week].closing,
      worths[week + 1],
    )
}

proof fn best_moves_earn_the_worth(season: Season, worths: [Worth], moves: [Move], week: Int) {
  require are_worths_from(season, worths, 0) and moves.size == season.weeks.size
  require every at in 0..moves.size { is_best_move(season, worths, moves, at) }
  require 0 <= week <= moves.size
  decreases moves.size - week
  claim worth_at(season, worths, moves, week) is some(best)
    and best == rules.profit_from(season, moves, week)

  if week < moves.size { best_moves_earn_the_worth(season, worths, moves, week + 1) }
}

proof fn only_a_finish_has_worth(season: Season, worths: [Worth], week: Int) {
  require are_worths_from(season, worths, 0) and 0 <= week <= season.weeks.size
  decreases season.weeks.size - week
  claim every stock, best in worths[week] {
    (best is not none) == rules.can_finish(season, week, stock)
  }

  if week < season.weeks.size { only_a_finish_has_worth(season, worths, week + 1) }
}

// Whether each worth is within what this many weeks could earn or cost, at the highest price and
// fee.
spec fn is_earned_in(worth: [Int?], weeks: Int) -> Bool {
  most = weeks * season.max_units * 2 * 99_999_999
  every best in worth {
    if best is some(cents) { -most <= cents <= most }
  }
}

proof fn worths_are_small(season: Season, worths: [Worth], week: Int) {
  require are_worths_from(season, worths, week)
  decreases season.weeks.size - week
  claim is_earned_in(worths[week], season.weeks.size - week)

  if week < season.weeks.size { worths_are_small(season, worths, week + 1) }
}
