// The storage table: what each cell says, and which columns fit the screen.
import extra/tui { Run, Style }
import ./forecast { Forecast }
import ./pumping
import ./words

pub table Column | title: Str  | is_entered: Bool {
  week           | "Wk"        | false
  day            | "Starts"    | false
  price          | "Price"     | true
  closure        | "Closed"    | true
  promise        | "Promise"   | true
  trial          | "Trial"     | true
  safe           | "Safe open" | false
  opening        | "Open"      | false
  limits         | "Limits"    | false
  flow           | "Flow"      | false
  closing        | "Close"     | false
}

// On a narrow screen these are left out, in this order.
const spare_columns: [Column] = [:limits, :day]

const min_gauge_width = 6
const max_gauge_width = 40

pub data Layout { columns: List<(Column, Size)>, gauge_width: Size }

pub fn Layout.new(forecast: Forecast, screen_width: Int) -> Layout {
  var columns = Column.all.map(column => (column, width_of(forecast, column)))
  for spare in spare_columns {
    if total_width(columns) > screen_width { columns.retain(((column, _)) => column != spare) }
  }

  room = screen_width - total_width(columns) - 1
  Layout {
    columns,
    gauge_width: if room < min_gauge_width { 0 } else { min(room, max_gauge_width) },
  }
}

fn width_of(forecast: Forecast, column: Column) -> Size {
  var width = column.title.size
  for week in 0..forecast.season.weeks.size {
    width = max(width, cell(forecast, week, column).char_count())
  }

  width
}

fn total_width(columns: [(Column, Size)]) -> Int { columns.sum(((_, width)) => width + 1) - 1 }

pub fn Layout.header(self) -> Text {
  titles = @columns.map(((column, width)) => column.title.pad_start(width)).join(" ")
  if @gauge_width == 0 { titles } else { "{titles} Stock" }
}

// `cursor` is the column to highlight, if the cursor is in this row.
pub fn Layout.row(self, forecast: Forecast, week: Size, cursor: Column?) -> List<Run> {
  var runs = List<Run>()
  for at, (column, width) in @columns {
    if at > 0 { runs.push(Run { text: " " }) }
    style = Style { ..cell_style(forecast, week, column), reverse: cursor == column }
    runs.push(Run { text: cell(forecast, week, column).pad_start(width), style })
  }

  if @gauge_width > 0 {
    runs.push(Run { text: " {gauge(forecast, week, @gauge_width)}", style: Style { color: :cyan } })
  }

  runs
}

pub fn cell(forecast: Forecast, at: Size, column: Column) -> Text {
  week = forecast.season.weeks[at]
  move = forecast.move(at)
  shown: Text? = match column {
    :week => "{if is_blamed(forecast, at) { "!" } else { "" }}{at + 1}"
    :day => words.day(forecast.season, at)
    :price => "{week.price}"
    :closure => if week.closure is :open { none } else { words.closure(week.closure) }
    :promise => if week.promise == 0 { none } else { "{week.promise}" }
    :trial => week.trial.map(trial => words.signed(trial))
    :safe => safe_range(forecast, at)
    :opening => move.map(planned => "{planned.opening}")
    :limits => limits(forecast, at)
    :flow => move.map(planned => words.signed(planned.flow()))
    :closing => move.map(planned => "{planned.closing}")
  }

  shown else if column.is_entered { "·" } else { "" }
}

// Spanning a gap would call unsafe stocks safe. So a range with gaps shows one of its parts, marked
// with a star: the one that the plan is in, or else the widest.
fn safe_range(forecast: Forecast, week: Size) -> Text {
  parts = forecast.safe[week].parts
  opening = forecast.move(week)?.opening
  shown = parts.max_by(part => (opening is some(stock) and part.has(stock), part.high - part.low))
    else return "none"
  "{if parts.size > 1 { "*" } else { "" }}{words.stock_range(shown)}"
}

// The most that the plan's opening stock and the closure let this week add and withdraw.
pub fn limits(forecast: Forecast, week: Size) -> Text? {
  band = forecast.season.cavern.band_at(try forecast.move(week)?.opening)
  flows = pumping.limits(band, forecast.season.weeks[week])
  "{words.signed(flows.high)}/{flows.low}"
}

// Runs from empty to full. It's shaded where some stock is safe, and solid at the plan's stock.
fn gauge(forecast: Forecast, week: Size, width: Size) -> Text {
  position = forecast.move(week).map(move => gauge_position(forecast, move.opening, width))
  marks = List.filled_by(width, at => {
    is_safe = forecast.safe[week].parts.any(part => {
      gauge_position(forecast, part.low, width) <= at <= gauge_position(forecast, part.high, width)
    })

    if position == at { "█" } else if is_safe { "░" } else { "·" }
  })

  marks.join("")
}

fn gauge_position(forecast: Forecast, stock: Int, width: Size) -> Int {
  stock * width / (forecast.season.cavern.capacity + 1)
}

fn is_blamed(forecast: Forecast, week: Size) -> Bool {
  forecast.outcome is :blocked(:promise(blamed, _) | :trial(blamed, _)) and blamed == week
}

fn cell_style(forecast: Forecast, week: Size, column: Column) -> Style {
  if is_blamed(forecast, week) { return Style { color: :red, bold: true } }
  match column {
    :week | :day | :limits => Style { dim: true }
    :safe => Style { color: if forecast.safe[week].is_empty() { :red } else { :cyan } }
    :trial | :flow if forecast.season.weeks[week].trial is not none => Style { color: :yellow }
    else => Style {}
  }
}
