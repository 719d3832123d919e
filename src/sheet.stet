// The storage table: what each cell says, and which columns fit the screen.
import extra/tui { Run, Style }
import ./entries { Cell, WeekField }
import ./forecast { Forecast, a_plan_never_leaves_the_ranges, the_plan_goes_on_from_the_records }
import ./pumping
import ./records
import ./rules
import ./season { Season }
import ./spans { Span, a_part_is_a_whole_run }
import ./words
import ./work { Work }

// A cell that's left empty shows a dot. Flow is only empty for want of a plan, so it shows none.
pub table Column | title: Str  | blank: Str {
  week           | "Wk"        | ""
  day            | "Starts"    | ""
  price          | "Price"     | "·"
  closure        | "Closed"    | "·"
  promise        | "Promise"   | "·"
  trial          | "Trial"     | "·"
  safe           | "Safe open" | ""
  opening        | "Open"      | ""
  limits         | "Limits"    | ""
  flow           | "Flow"      | ""
  closing        | "Close"     | ""
}

// The columns that can be edited.
table field_in(column: Column) -> WeekField? {
  :price   => :price
  :closure => :closure
  :promise => :promise
  :trial   => :trial
  :flow    => :actual
  else     => none
}

// A stretch of a row. If it has a cell, a click on it puts the cursor there.
pub data Piece { run: Run, cell: Cell? = none }

// On a narrow screen these are left out, in this order.
const spare_columns: [Column] = [:limits, :day, :closing, :opening]

const min_gauge_width = 6
const max_gauge_width = 40

pub data Layout { columns: List<(Column, Size)>, gauge_width: Size }

// `widths` has one for each column, from `column_widths`.
pub fn Layout.new(season: Season, widths: [Size], screen_width: Int) -> Layout {
  var columns = Column.all.map(column => (column, widths[Int(column)]))
  for spare in spare_columns {
    if total_width(columns) > screen_width { columns.retain(((column, _)) => column != spare) }
  }

  room = screen_width - total_width(columns) - 1

  // Each of the gauge's marks needs a stock of its own to stand for.
  most_marks = min(season.cavern.capacity + 1, max_gauge_width)
  Layout { columns, gauge_width: if room < min_gauge_width { 0 } else { min(room, most_marks) } }
}

// Until there's a plan, no column is narrower than it was `earlier`, so that the table holds still.
pub fn column_widths(work: Work, earlier: [Size] = []) -> List<Size> {
  Column.all.map(column => {
    least = if work.is_planned() { 0 } else { earlier.get(Int(column)) else 0 }
    max(width_of(work, column), least)
  })
}

fn width_of(work: Work, column: Column) -> Size {
  var width = column.title.size
  for week in 0..work.season.weeks.size {
    width = max(width, cell_text(work, week, column).char_count())
  }

  width
}

fn total_width(columns: [(Column, Size)]) -> Int { columns.sum(((_, width)) => width + 1) - 1 }

// Without the gauge. This is above the screen's width if even the fewest columns don't fit.
pub fn Layout.width(self) -> Int { total_width(@columns) }

pub fn Layout.header(self) -> Text {
  titles = @columns.map(((column, width)) => column.title.pad_start(width)).join(" ")
  if @gauge_width == 0 { titles } else { "{titles} Stock" }
}

pub fn Layout.row(self, work: Work, week: Size, cursor: Cell) -> List<Piece> {
  require week < work.season.weeks.size
  claim 2 * @columns.size - 1 <= result.size
  claim every at, placed in @columns {
    result[2 * at].run.text == cell_text(work, week, placed.0).pad_start(placed.1)
  }

  var pieces = List<Piece>()
  for at, (column, width) in @columns {
    invariant pieces.size == max(2 * at - 1, 0)

    if at > 0 { pieces.push(Piece { run: Run { text: " " } }) }
    editable = field_in(column).map(field => Cell.week(week, field))
    style = Style { ..cell_style(work, week, column), reverse: editable == cursor }
    text = cell_text(work, week, column).pad_start(width)
    pieces.push(Piece { run: Run { text, style }, cell: editable })
  }

  if @gauge_width > 0 and work.forecast is some(forecast) {
    text = " {gauge(forecast, week, @gauge_width)}"
    pieces.push(Piece { run: Run { text, style: Style { color: :cyan } } })
  }

  pieces
}

// Until there's a forecast, a row has just the planner's own figures.
pub fn cell_text(work: Work, at: Size, column: Column) -> Text {
  require at < work.season.weeks.size
  claim if work.forecast is none {
    match (column, work.season.weeks[at].actual) {
      (:flow, some(actual)) => parsed_int(result) == actual
      (:safe | :opening | :limits | :flow | :closing, _) => result.is_empty()
      else => true
    }
  }

  claim if work.forecast is some(forecast)
      and column is :safe
      and work.season.weeks[at].actual is none {
    shows_safe_range(result, forecast, at)
  }

  claim match (work.forecast?.outcome, column) {
    (some(:planned(plan)), :opening) => parsed_int(result) == plan.moves[at].opening
    (some(:planned(plan)), :limits) =>
      words.shows_limits(result, work.season, at, plan.moves[at].opening)
    (some(:planned(plan)), :flow) =>
      parsed_int(result) == plan.moves[at].added - plan.moves[at].withdrawn
    (some(:planned(plan)), :closing) => parsed_int(result) == plan.moves[at].closing
    (some(:blocked(_)), :opening | :limits | :flow | :closing) =>
      result.is_empty() == (work.season.weeks[at].actual is none)
    else => true
  }

  claim if work.is_planned() and work.season.weeks[at].actual is some(actual) {
    match column {
      :safe => words.is_worst_remark(result, work.season, at)
      :opening => parsed_int(result) == rules.recorded_stock(work.season, at)
      :limits => words.shows_limits(result, work.season, at, rules.recorded_stock(work.season, at))
      :flow => parsed_int(result) == actual
      :closing => parsed_int(result) == rules.recorded_stock(work.season, at + 1)
      else => true
    }
  }

  prove if work.forecast is some(forecast) and at < forecast.recorded.size {
    forecast.move(at)?.opening == forecast.recorded[at].opening
  } by {
    if work.forecast is some(forecast) { the_plan_goes_on_from_the_records(forecast, at) }
  }

  week = work.season.weeks[at]
  move = work.forecast?.move(at)
  shown: Text? = match column {
    :week => "{if is_blamed(work, at) { "!" } else { "" }}{at + 1}"
    :day => words.day(work.season, at)
    :price => "{week.price}"
    :closure => if week.closure is :open { none } else { words.closure(week.closure) }
    :promise => if week.promise == 0 { none } else { "{week.promise}" }
    :trial => week.trial.map(trial => words.signed(trial))
    :safe => work.forecast.map(forecast => {
      if week.actual is none { safe_range(forecast, at) } else { words.remarks(forecast, at)[0] }
    })
    :opening => move.map(planned => "{planned.opening}")
    :limits => if work.forecast is some(forecast) { words.limits(forecast, at) } else { none }
    :flow => (move?.flow() else week.actual).map(flow => words.signed(flow))
    :closing => move.map(planned => "{planned.closing}")
  }

  shown else column.blank
}

// Whether the text gives a whole run of safe stocks, which has the plan's in it, with a star if
// there are others. It says "none" only if no stock is safe.
pub spec fn shows_safe_range(text: [u8], forecast: Forecast, week: Size) -> Bool {
  if week >= forecast.season.weeks.size { return false }
  if every stock: Int { not rules.can_keep_promises(forecast.season, week, stock) } {
    return text == "none".bytes
  }

  any run: Span {
    has_others = any stock: Int {
      rules.can_keep_promises(forecast.season, week, stock) and not run.has(stock)
    }

    ends = if run.low == run.high { "{run.low}" } else { "{run.low}–{run.high}" }
    is_safe_run(forecast.season, week, run)
      and (if forecast.outcome is :planned(plan) { run.has(plan.moves[week].opening) })
      and text == "{if has_others { "*" } else { "" }}{ends}".bytes
  }
}

// Whether all these stocks are safe, and those just outside aren't.
pub spec fn is_safe_run(season: Season, week: Size, run: Span) -> Bool {
  week < season.weeks.size and run.low <= run.high and every stock in run.low - 1..=run.high + 1 {
    rules.can_keep_promises(season, week, stock) == (run.low <= stock <= run.high)
  }
}

// Spanning a gap would call unsafe stocks safe. So a range with gaps shows one of its parts, marked
// with a star: the one that the plan is in, or else the widest.
fn safe_range(forecast: Forecast, week: Size) -> Text {
  require week < forecast.season.weeks.size
  claim shows_safe_range(result, forecast, week)

  proof a_plan_never_leaves_the_ranges(forecast, week)
  parts = forecast.safe[week].parts
  opening = forecast.move(week)?.opening
  shown = parts.max_by(part => (opening is some(stock) and part.has(stock), part.high - part.low))
    else return "none"
  proof a_part_is_a_whole_run(forecast.safe[week], shown)
  prove rules.can_keep_promises(forecast.season, week, shown.low)

  "{if parts.size > 1 { "*" } else { "" }}{words.stock_range(shown)}"
}

// Runs from empty to full. It's shaded where some stock is safe, and solid at the opening stock. A
// recorded week has no range to shade.
fn gauge(forecast: Forecast, week: Size, width: Size) -> Text {
  position = forecast.move(week).map(move => gauge_position(forecast, move.opening, width))
  marks = List.filled_by(width, at => {
    is_safe = week >= forecast.recorded.size and forecast.safe[week].parts.any(part => {
      gauge_position(forecast, part.low, width) <= at <= gauge_position(forecast, part.high, width)
    })

    if position == at { "█" } else if is_safe { "░" } else { "·" }
  })

  marks.join("")
}

fn gauge_position(forecast: Forecast, stock: Int, width: Size) -> Int {
  stock * width / (forecast.season.cavern.capacity + 1)
}

fn is_blamed(work: Work, week: Size) -> Bool {
  work.forecast?.outcome is some(:blocked(:promise(blamed, _) | :trial(blamed, _)))
    and blamed == week
}

fn cell_style(work: Work, week: Size, column: Column) -> Style {
  forecast = work.forecast else return Style { dim: column is :week | :day }
  if is_blamed(work, week) { return Style { color: :red, bold: true } }
  is_recorded = week < forecast.recorded.size
  match column {
    :week | :day | :limits => Style { dim: true }
    :trial if is_recorded => Style { dim: true }
    :safe if is_recorded => Style { color: remark_color(forecast, week) }
    :flow if is_recorded => Style { color: :green }
    :safe => Style { color: if forecast.safe[week].is_empty() { :red } else { :cyan } }
    :trial | :flow if forecast.season.weeks[week].trial is not none => Style { color: :yellow }
    else => Style {}
  }
}

fn remark_color(forecast: Forecast, at: Size) -> tui.Color {
  week = forecast.season.weeks[at]
  if records.shortfall(week) > 0 { return :red }
  if records.is_over(forecast.season.cavern, week, forecast.recorded[at].opening) {
    :yellow
  } else {
    :green
  }
}
