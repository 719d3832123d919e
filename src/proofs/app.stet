// Why recording a plan's flows is never refused.
part of app

// Whether `after` has the same cavern, and records just the first `count` of these moves.
spec fn records_moves(before: Season, after: Season, moves: [Move], count: Int) -> Bool {
  after.cavern == before.cavern
    and after.opening_stock == before.opening_stock
    and 0 <= count <= after.weeks.size == moves.size
    and every at, week in after.weeks {
      if at < count {
        week.actual == moves[at].added - moves[at].withdrawn
      } else {
        week.actual is none
      }
    }
}

proof fn a_plan_can_be_recorded(
  before: Season,
  after: Season,
  moves: [Move],
  count: Int,
  week: Int,
) {
  require rules.is_plan(before, moves) and records_moves(before, after, moves, count)
  require 0 <= week <= count
  decreases week
  claim rules.recorded_stock(after, week) == rules.stock_before(before, moves, week)
  claim every earlier in 0..week { rules.is_sound_record(after, earlier) }

  if week > 0 {
    a_plan_can_be_recorded(before, after, moves, count, week - 1)
  }
}
