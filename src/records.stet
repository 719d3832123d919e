// What really flowed. A record is a fact, so it stands whatever limit, promise or trial it breaks.
import system
import ./pumping
import ./rules
import ./season { Cavern, Euros, Move, Season, Units, Week }

// Why a season's records can't all be true.
pub type Fault =
  // This week is recorded, but an earlier one isn't.
  | gap(week: Size, missing: Size)
  // This week closes below empty or above full.
  | stock(week: Size, closing: Int)

pub Fault is Shown {
  fn text(self) -> LogLine {
    system.unquoted_line(match self {
      :gap(week, missing) => "week {missing + 1} needs a record before week {week + 1} can have one"
      :stock(week, closing) => {
        side = if closing < 0 { "below empty" } else { "above full" }
        "week {week + 1} would close at {closing}, which is {side}"
      }
    })
  }
}

// Returns the fault in the earliest week that has one.
pub fn first_fault(season: Season) -> Fault? {
  claim (result is none) == rules.has_sound_records(season)
  claim if result is some(fault) { is_first_fault(fault, season) }

  var stock: Int = season.opening_stock, count = 0
  for at, week in season.weeks {
    // So if `count` has fallen behind, it's the first week that has no record.
    invariant count <= at and rules.is_recorded_until(season, count, at)
    invariant stock == rules.recorded_stock(season, at)

    flow = week.actual else continue
    if count < at { return :gap(at, count) }
    stock += flow
    if not 0 <= stock <= season.cavern.capacity { return :stock(at, stock) }
    count += 1
  }

  none
}

pub spec fn is_first_fault(fault: Fault, season: Season) -> Bool {
  :gap(week, _) | :stock(week, _) = fault
  week < season.weeks.size
    and not rules.is_sound_record(season, week)
    and (every earlier in 0..week { rules.is_sound_record(season, earlier) })
    and match fault {
      :gap(_, missing) => missing < week and rules.is_recorded_until(season, missing, week)
      :stock(_, closing) => closing == rules.recorded_stock(season, week + 1)
        and not 0 <= closing <= season.cavern.capacity
    }
}

// Returns what each recorded week did.
pub fn moves(season: Season) -> List<Move> {
  proved require rules.has_sound_records(season)
  claim are_moves_of(result, season)

  var done = List<Move>(), opening = season.opening_stock
  for at, week in season.weeks {
    invariant opening == rules.recorded_stock(season, at)

    flow = week.actual else break
    done.push(Move {
      opening,
      added: max(flow, 0),
      withdrawn: max(-flow, 0),
      closing: opening + flow,
    })

    opening += flow
  }

  done
}

pub spec fn are_moves_of(moves: [Move], season: Season) -> Bool {
  rules.is_recorded_until(season, moves.size, season.weeks.size)
    and every week, move in moves { is_move_of(move, season, week) }
}

pub spec fn is_move_of(move: Move, season: Season, week: Int) -> Bool {
  0 <= week < season.weeks.size
    and season.weeks[week].actual == move.added - move.withdrawn
    and (move.added == 0 or move.withdrawn == 0)
    and move.opening == rules.recorded_stock(season, week)
    and move.closing == rules.recorded_stock(season, week + 1)
}

pub fn is_over(cavern: Cavern, week: Week, opening: Units) -> Bool {
  claim result == rules.is_over(cavern, week, opening)

  week.actual is some(actual) and not pumping.limits(cavern.band_at(opening), week).has(actual)
}

// Returns how much of its promise a recorded week didn't deliver.
pub fn shortfall(week: Week) -> Units {
  claim result == rules.short_by(week)

  actual = week.actual else return 0
  max(week.promise + min(actual, 0), 0)
}

// What the recorded weeks come to.
pub data Tally { earned: Euros, short: Int, first_short: Size? }

// Returns none if no week is recorded.
pub fn tally(season: Season) -> Tally? {
  claim (result is none) == every week in season.weeks { week.actual is none }
  claim if result is some(found) { is_tally_of(found, season) }

  if season.weeks.all(week => week.actual is none) { return none }
  Tally {
    earned: Euros.units(
      season.weeks.sum(week => week.earnings(week.actual else 0, season.injection_fee))
    ),
    short: season.weeks.sum(week => Int(shortfall(week))),
    first_short: season.weeks.find_where(week => shortfall(week) > 0),
  }
}

pub spec fn is_tally_of(tally: Tally, season: Season) -> Bool {
  tally.earned.units == season.weeks.sum(week => rules.earned_by(week, season.injection_fee))
    and tally.short == season.weeks.sum(week => rules.short_by(week))
    and tally.first_short == season.weeks.find_where(week => rules.short_by(week) > 0)
}

pub fn has_fallen_short(season: Season) -> Bool {
  claim result == any week in season.weeks { rules.short_by(week) > 0 }

  season.weeks.any(week => shortfall(week) > 0)
}
