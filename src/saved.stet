// The file's format: the planner's figures, and the schedule that was worked out from them. They
// share one file, so that no crash can leave a schedule beside figures that it doesn't fit.
import json { Json }
import system
import time { Date }
import ./forecast { Forecast }
import ./records
import ./rules
import ./season { Euros, Move, Plan, Season, Units }
import ./words
import ./work { Work }

// The schedule is for others to read. It's worked out again when the file is opened, so a file
// that's written by hand can leave it out.
data Saved { season: Season, schedule: Schedule? = none }
Saved is Json { is_saved = true }

// A file whose schedule has been changed into something that this program wouldn't write.
data Edited { season: Season, schedule: json.RawJson? = none }
Edited is Json { is_saved = true }

type Schedule = planned(Planned) | no_plan(NoPlan)
Schedule is Json { tag = :member("status") }

// `earned` and `short` are only written if a week is recorded, and `recorded` only if it's true.
data Planned { profit: Euros, earned: Euros? = none, short: Int? = none, weeks: List<Row> }
data NoPlan { reason: Text, earned: Euros? = none, short: Int? = none }

data Row {
  week: Int,
  starts: Date,
  opening: Units,
  added: Units,
  withdrawn: Units,
  closing: Units,
  recorded: Bool? = none,
}

// The whole file, as it's saved. Figures that are still being planned have no schedule.
pub fn encode_file(work: Work) -> Text {
  claim match work.forecast {
    some(forecast) => any file: Saved {
      json.means_as_saved(result, file)
        and file.season == work.season
        and file.schedule is some(written)
        and is_schedule_of(written, forecast)
    }
    none => json.means_as_saved(result, Saved { season: work.season })
  }

  claim decode(result) == work.season

  contents = Saved {
    season: work.season,
    schedule: work.forecast.map(forecast => schedule(forecast)),
  }

  json.pretty(json.encode(contents)) + "\n"
}

// Just the figures, to be printed when the file can't be written. `decode` reads this too.
pub fn encode_one_line(season: Season) -> Text {
  claim if rules.has_sound_records(season) { decode(result) == season }

  json.encode(Saved { season })
}

// Only a fault in the figures, or in the JSON itself, stops a file from being read.
pub fn decode(contents: [u8]) -> Season {
  claim if succeeds { rules.has_sound_records(result) }

  season = json.decode_saved<Saved>(contents).season catch _ {
    json.decode_saved<Edited>(contents).season catch error {
      if unknown_name(error) is some(unknown) { fail unknown }
      fail error
    }
  }

  if records.first_fault(season) is some(fault) { fail fault }
  season
}

// The name is as it's written in the file, and the place is a path such as season.weeks[2].
pub data UnknownName { name: Text, place: Text }

pub UnknownName is Shown {
  fn text(self) -> LogLine {
    place = if @place.is_empty() { "at the top level" } else { "in {@place}" }
    system.unquoted_line("the name \"{@name}\" {place} is unknown, and may be misspelled")
  }
}

// json's own message is meant for a log, so it has a * in place of the name. Only its wording tells
// this fault from the others.
fn unknown_name(error: json.Error) -> UnknownName? {
  if not error.reason.starts_with("isn't known") { return none }
  before_name = error.logged_path().cut('*').0
  UnknownName { name: error.path.trim_prefix(before_name), place: before_name.trim_suffix(".") }
}

fn schedule(forecast: Forecast) -> Schedule {
  claim is_schedule_of(result, forecast)
  claim if result is :no_plan(written) { written.reason == words.outlook(forecast) }

  tally = records.tally(forecast.season)
  (earned, short) = (tally?.earned, tally?.short)
  :planned(plan) =
    forecast.outcome else return :no_plan(NoPlan { reason: words.outlook(forecast), earned, short })

  weeks = List.filled_by(plan.moves.size, at => {
    Move { opening, added, withdrawn, closing } = plan.moves[at]
    starts = forecast.season.start_of(at)
    recorded = forecast.season.weeks[at].actual.map(_ => true)
    Row { week: at + 1, starts, opening, added, withdrawn, closing, recorded }
  })

  :planned(Planned { profit: plan.profit, earned, short, weeks })
}

spec fn is_schedule_of(schedule: Schedule, forecast: Forecast) -> Bool {
  match (schedule, forecast.outcome) {
    (:planned(written), :planned(plan)) => written.profit == plan.profit
      and are_totals_of(written.earned, written.short, forecast.season)
      and written.weeks.map(move_in) == plan.moves
      and every at, row in written.weeks {
        row.week == at + 1
          and row.starts.day_number() == forecast.season.first_day.day_number() + 7 * at
          and if forecast.season.weeks.get(at)?.actual is none {
            row.recorded is none
          } else {
            row.recorded == true
          }
      }
    (:no_plan(written), :blocked(_)) =>
      are_totals_of(written.earned, written.short, forecast.season)
    else => false
  }
}

spec fn are_totals_of(earned: Euros?, short: Int?, season: Season) -> Bool {
  if every week in season.weeks { week.actual is none } { return earned is none and short is none }
  earned is some(euros)
    and euros.units == season.weeks.sum(week => rules.earned_by(week, season.injection_fee))
    and short is some(units)
    and units == season.weeks.sum(week => rules.short_by(week))
}

spec fn move_in(row: Row) -> Move {
  Move { opening: row.opening, added: row.added, withdrawn: row.withdrawn, closing: row.closing }
}
