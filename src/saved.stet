// The file's format: the planner's figures, and the schedule that was worked out from them. They
// share one file, so that no crash can leave a schedule beside figures that it doesn't fit.
import json { Json }
import time { Date }
import ./forecast { Forecast }
import ./season { Euros, Move, Plan, Season, Units }
import ./words

// The schedule is for others to read. It's worked out again when the file is opened, so a file
// that's written by hand can leave it out.
data Saved { season: Season, schedule: Schedule? = none }
Saved is Json { is_saved = true }

// A file whose schedule has been changed into something that this program wouldn't write.
data Edited { season: Season, schedule: json.RawJson? = none }
Edited is Json { is_saved = true }

type Schedule = planned(Planned) | no_plan(NoPlan)
Schedule is Json { tag = :member("status") }

data Planned { profit: Euros, weeks: List<Row> }
data NoPlan { reason: Text }
data Row { week: Int, starts: Date, opening: Units, added: Units, withdrawn: Units, closing: Units }

pub fn encode(forecast: Forecast) -> Text {
  json.pretty(json.encode(Saved { season: forecast.season, schedule: schedule(forecast) })) + "\n"
}

// One line that `decode` reads, for when the file can't be written.
pub fn encode_figures(season: Season) -> Text { json.encode(Saved { season }) }

// Only a fault in the figures, or in the JSON itself, stops a file from being read.
pub fn decode(contents: [u8]) -> Season {
  json.decode_saved<Saved>(contents).season catch _ { json.decode_saved<Edited>(contents).season }
}

fn schedule(forecast: Forecast) -> Schedule {
  claim match (result, forecast.outcome) {
    (:planned(written), :planned(plan)) =>
      written.profit == plan.profit and written.weeks.map(move_in) == plan.moves
    (:no_plan(_), :blocked(_)) => true
    else => false
  }

  :planned(plan) = forecast.outcome else return :no_plan(NoPlan { reason: words.verdict(forecast) })
  weeks = List.filled_by(plan.moves.size, at => {
    Move { opening, added, withdrawn, closing } = plan.moves[at]
    Row { week: at + 1, starts: forecast.season.start_of(at), opening, added, withdrawn, closing }
  })

  :planned(Planned { profit: plan.profit, weeks })
}

spec fn move_in(row: Row) -> Move {
  Move { opening: row.opening, added: row.added, withdrawn: row.withdrawn, closing: row.closing }
}
