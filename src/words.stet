// How figures and findings are put to the planner.
import zone
import ./advice { Obstacle }
import ./entries { Cell }
import ./forecast { Forecast, only_a_record_falls_short }
import ./pumping
import ./records { Tally }
import ./rules
import ./season { Closure, Euros, Season }
import ./spans { Span, Spans }

const ranges_in_verdict = 6

pub fn signed(flow: Int) -> Text {
  claim parsed_int(result) == flow

  if flow > 0 { "+{flow}" } else { "{flow}" }
}

pub fn euros(amount: Euros) -> Text {
  claim result.starts_with("-") == (amount < 0)

  "{if amount < 0 { "-" } else { "" }}€{amount.abs().text().with_commas()}"
}

// A closure is named after the direction that's closed.
pub table closure(closed: Closure) -> Str {
  :open       => ""
  :injection  => "in"
  :withdrawal => "out"
  :both       => "both"
}

pub fn day(season: Season, week: Size) -> Text {
  zone.format("%-d %b", season.start_of(week).start_of_day())
}

fn week_name(season: Season, week: Size) -> Text { "week {week + 1} ({day(season, week)})" }

pub fn stock_range(span: Span) -> Text {
  if span.low == span.high { "{span.low}" } else { "{span.low}–{span.high}" }
}

fn flow_range(span: Span) -> Text {
  if span.low == span.high { signed(span.low) } else { "{signed(span.low)} to {signed(span.high)}" }
}

fn stocks(spans: Spans, focus: Int, most: Size) -> Text { listed(spans, focus, most, stock_range) }

fn flows(spans: Spans, focus: Int, most: Size) -> Text { listed(spans, focus, most, flow_range) }

// There can be thousands of parts. So this lists at most `most`, around `focus`, and counts the
// rest.
fn listed(spans: Spans, focus: Int, most: Size, spell: fn(Span) -> Text) -> Text {
  if spans.is_empty() { return "none" }
  nearest = spans.parts.partition_point(part => part.high < focus)
  first = max(min(nearest - most / 2, spans.parts.size - most), 0)
  var items = spans.parts[first..].first_items(most).map(spell)
  higher = spans.parts.size - first - items.size
  if first > 0 { items.insert(0, "({first.with_noun("lower range")})") }
  if higher > 0 { items.push("({higher.with_noun("higher range")})") }
  items.join(", ")
}

pub fn verdict(forecast: Forecast) -> Text {
  claim match records.tally(forecast.season) {
    some(tally) => result == "{outlook(forecast)}\n{so_far(tally)}"
    none => result == outlook(forecast)
  }

  // The planner is only told this if every week, recorded or not, delivers what it promised.
  claim if result.starts_with("Every promise") {
    forecast.outcome is :planned(plan)
      and every at, week in forecast.season.weeks { plan.moves[at].withdrawn >= week.promise }
  }

  proof only_a_record_falls_short(forecast)
  tally = records.tally(forecast.season) else return outlook(forecast)
  "{outlook(forecast)}\n{so_far(tally)}"
}

fn so_far(tally: Tally) -> Text {
  earned = "Earned so far: {euros(tally.earned)}."
  week = tally.first_short else return earned
  "{earned} In all, {tally.short} is short, first in week {week + 1}."
}

// Gives the season's profit, or the reason that there's no plan.
pub fn outlook(forecast: Forecast) -> Text {
  claim match forecast.outcome {
    :planned(plan) => if any week in forecast.season.weeks { rules.short_by(week) > 0 } {
      result == "Every remaining promise is kept. Best profit: {euros(plan.profit)}"
    } else {
      result == "Every promise is kept. Best profit: {euros(plan.profit)}"
    }
    :blocked(_) => result.starts_with("No plan: ")
  }

  match forecast.outcome {
    :planned(plan) =>
      "Every {kept_promise(forecast.season)} is kept. Best profit: {euros(plan.profit)}"
    :blocked(obstacle) => no_plan(forecast.season, obstacle)
  }
}

// After a short week, only the remaining promises can be called kept.
fn kept_promise(season: Season) -> Str {
  if records.has_fallen_short(season) { "remaining promise" } else { "promise" }
}

fn no_plan(season: Season, obstacle: Obstacle) -> Text {
  claim result.starts_with("No plan: ")

  match obstacle {
    :promise(week, most) => {
      "No plan: the promises can't all be met. In {week_name(season, week)}, "
        + "{season.weeks[week].promise} is promised, but at most {most} can be delivered."
    }
    :final_stock(most) => {
      "No plan: the season has to end with {season.final_stock} in stock, "
        + "but at most {most} can be left once the {kept_promise(season)}s are kept."
    }
    :trial(week, workable) => {
      trial = season.weeks[week].trial else panic("only a week with a trial is blamed for one")
      "No plan: the trial in {week_name(season, week)} breaks a limit or a promise. "
        + "After the earlier trials, that week needs {flows(workable, trial, ranges_in_verdict)}."
    }
  }
}

// Says all that applies to a recorded week, the worst first.
pub fn remarks(forecast: Forecast, at: Size) -> List<Text> {
  require at < forecast.recorded.size
  claim result.size > 0 and is_worst_remark(result[0], forecast.season, at)

  week = forecast.season.weeks[at]
  short = records.shortfall(week)
  var found = List<Text>()
  if short > 0 { found.push("short {short}") }
  if records.is_over(forecast.season.cavern, week, forecast.recorded[at].opening) {
    found.push("over")
  }

  if found.is_empty() { found.push("done") }
  found
}

pub spec fn is_worst_remark(text: [u8], season: Season, at: Size) -> Bool {
  if at >= season.weeks.size { return false }
  short = rules.short_by(season.weeks[at])
  if short > 0 { return text == "short {short}".bytes }
  is_over = rules.is_over(season.cavern, season.weeks[at], rules.recorded_stock(season, at))
  if is_over { text == "over".bytes } else { text == "done".bytes }
}

// The most that its opening stock and its closure let this week add and withdraw.
pub fn limits(forecast: Forecast, week: Size) -> Text? {
  require week < forecast.season.weeks.size
  claim match forecast.move(week) {
    some(move) => result is some(text) and shows_limits(text, forecast.season, week, move.opening)
    none => result is none
  }

  band = forecast.season.cavern.band_at(try forecast.move(week)?.opening)
  flows = pumping.limits(band, forecast.season.weeks[week])
  "{signed(flows.high)}/{flows.low}"
}

// Whether the text gives the limits of this stock's band, with 0 for a direction that's closed.
pub spec fn shows_limits(text: [u8], season: Season, week: Size, opening: Int) -> Bool {
  week < season.weeks.size and any at, band in season.cavern.bands {
    added = if rules.respects_closure(season.weeks[week], 1) { band.max_added } else { 0 }
    withdrawn = if rules.respects_closure(season.weeks[week], -1) { band.max_withdrawn } else { 0 }
    rules.is_in_band(season.cavern, at, opening)
      and text == "{if added > 0 { "+" } else { "" }}{added}/{-withdrawn}".bytes
  }
}

// What the lines below the table say of a week. Each list has at most `most` parts.
pub fn week_details(forecast: Forecast, week: Size, most: Size) -> Text {
  limits_note = if limits(forecast, week) is some(text) { " Limits: {text}." } else { "" }
  if week < forecast.recorded.size {
    how = remarks(forecast, week).join(", ")
    return "Recorded for {week_name(forecast.season, week)}: {how}.{limits_note}"
  }

  last_known = forecast.recorded.last()?.closing else forecast.season.opening_stock
  stock = forecast.move(week)?.opening else last_known
  flow = forecast.move(week)?.flow() else forecast.season.weeks[week].trial else 0
  "Safe opening stock for {week_name(forecast.season, week)}: "
    + "{stocks(forecast.safe[week], stock, most)}.{limits_note}\n"
    + "Trials that work here: {flows(forecast.workable_trials[week], flow, most)}."
}

// Asks whether to keep just this many weeks.
pub fn shortening_question(season: Season, count: Size) -> Text {
  going = season.weeks[count..]
  weeks = if going.size == 1 {
    "week {count + 1}"
  } else {
    "weeks {count + 1} to {season.weeks.size}"
  }

  promises = counted(going.count(week => week.promise > 0), "promise")
  locked = counted(going.count(week => week.trial is not none), "locked week")
  recorded = going.count(week => week.actual is not none)
  if recorded == 0 { return "Drop {weeks}, with {promises} and {locked}?" }
  "Drop {weeks}, with {promises}, {locked} and {recorded.with_noun("recorded week")}?"
}

fn counted(count: Int, noun: Str) -> Text {
  if count == 0 { "no {noun}" } else { count.with_noun(noun) }
}

// Says what belongs in a cell.
pub table prompt(cell: Cell) -> Str {
  :week(_, :price)         => "Price, in euros for each unit"
  :week(_, :closure)       => "Closed for maintenance (press c for in, out or both)"
  :week(_, :promise)       => "Units promised for delivery"
  :week(_, :trial)         => "Trial that locks the week (+ adds, - withdraws)"
  :week(_, :actual)        => "Record of what really flowed (+ adds, - withdraws)"
  :setting(:first_day)     => "First day of week 1, as YYYY-MM-DD"
  :setting(:week_count)    => "Weeks in the season"
  :setting(:capacity)      => "Units that the cavern holds when it's full"
  :setting(:opening_stock) => "Units in stock when week 1 opens"
  :setting(:final_stock)   => "Units that have to be left after the last week"
  :setting(:injection_fee) => "Fee, in euros for each unit added"
  :band(_, :from)          => "Lowest opening stock that these limits apply to"
  :band(_, :max_added)     => "Most units that one week can add"
  :band(_, :max_withdrawn) => "Most units that one week can withdraw"
}
