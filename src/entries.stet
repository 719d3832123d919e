// Turns what the planner types into changes to the season. What doesn't fit is refused, and never
// rounded or cut down to size.
import time { Date }
import ./season { Band, Cavern, Closure, Fee, FirstDay, Flow, Price, Euros, Season, Units, Week }

pub data Refusal { message: Text }

pub table Setting | title: Str {
  first_day       | "First day"
  week_count      | "Weeks"
  capacity        | "Capacity"
  opening_stock   | "Opening stock"
  final_stock     | "Final stock"
  injection_fee   | "Injection fee"
}

pub table BandField | title: Str {
  from              | "From stock"
  max_added         | "Most added"
  max_withdrawn     | "Most withdrawn"
}

pub type WeekField = price | closure | promise | trial | actual

// A place that the planner can type into.
pub type Cell = week(Size, WeekField) | setting(Setting) | band(Size, BandField)

// Returns what would be typed to give this cell its value.
pub fn text_in(season: Season, cell: Cell) -> Text {
  match cell {
    :week(at, :price) => "{season.weeks[at].price}"
    :week(at, :closure) => season.weeks[at].closure.name
    :week(at, :promise) => "{season.weeks[at].promise}"
    :week(at, :trial) => if season.weeks[at].trial is some(trial) { "{trial}" } else { "" }
    :week(at, :actual) => if season.weeks[at].actual is some(actual) { "{actual}" } else { "" }
    :setting(:first_day) => "{season.first_day}"
    :setting(:week_count) => "{season.weeks.size}"
    :setting(:capacity) => "{season.cavern.capacity}"
    :setting(:opening_stock) => "{season.opening_stock}"
    :setting(:final_stock) => "{season.final_stock}"
    :setting(:injection_fee) => "{season.injection_fee}"
    :band(at, :from) => "{season.cavern.bands[at].from}"
    :band(at, :max_added) => "{season.cavern.bands[at].max_added}"
    :band(at, :max_withdrawn) => "{season.cavern.bands[at].max_withdrawn}"
  }
}

pub spec fn holds_quantity(cell: Cell) -> Bool {
  cell is not :week(_, :price | :closure) | :setting(:first_day | :injection_fee)
}

pub spec fn quantity_in(season: Season, cell: Cell) -> Int? {
  match cell {
    :week(_, :price | :closure) | :setting(:first_day | :injection_fee) => none
    :week(at, :promise) => (try season.weeks.get(at)).promise
    :week(at, :trial) => (try season.weeks.get(at)).trial
    :week(at, :actual) => (try season.weeks.get(at)).actual
    :setting(:week_count) => season.weeks.size
    :setting(:capacity) => season.cavern.capacity
    :setting(:opening_stock) => season.opening_stock
    :setting(:final_stock) => season.final_stock
    :band(at, :from) => (try season.cavern.bands.get(at)).from
    :band(at, :max_added) => (try season.cavern.bands.get(at)).max_added
    :band(at, :max_withdrawn) => (try season.cavern.bands.get(at)).max_withdrawn
  }
}

// Returns the season with this text in the cell. An empty text clears one of a week's cells.
pub fn with_entry(season: Season, cell: Cell, text: Str) -> Season {
  claim if succeeds and not text.is_empty() and holds_quantity(cell) {
    quantity_in(result, cell) is some(quantity) and parsed_int(text) == quantity
  }

  match cell {
    :week(at, field) => {
      var changed = copy season
      changed.weeks[at] = week_with(season.weeks[at], field, text)
      changed
    }
    :setting(setting) => with_setting(season, setting, text)
    :band(at, field) => {
      var bands = copy season.cavern.bands
      match field {
        :from => bands[at].from = read_units(text)
        :max_added => bands[at].max_added = read_units(text)
        :max_withdrawn => bands[at].max_withdrawn = read_units(text)
      }

      with_bands(season, bands)
    }
  }
}

// Enters one line in each week from this cell down. If any line is refused, they all are.
pub fn with_pasted(season: Season, cell: Cell, pasted: Str) -> Season {
  claim if succeeds {
    every at, week in result.weeks { at < season.weeks.size or week == Week {} }
  }

  // A spreadsheet puts a tab between its columns, even beside an empty cell.
  claim if succeeds { not pasted.has('\t') }

  if pasted.find('\t') is some(tab) {
    line = with_line_feeds(pasted[..tab]).count("\n")
    fail refusal_of_line(line, "It has a tab. Paste one column at a time.")
  }

  lines = with_line_feeds(pasted).lines().map(line => Text(line.trim()))
  :week(first, field) = cell else {
    [line] = lines else fail Refusal { message: "Only one line can be pasted here." }
    return with_entry(season, cell, line)
  }

  if first + lines.size > season.weeks.size {
    fail Refusal { message: "{lines.size} lines from here would run past the last week." }
  }

  var changed = copy season
  for at, line in lines {
    changed.weeks[first + at] = week_with(season.weeks[first + at], field, line) catch refusal {
      fail refusal_of_line(at, refusal.message)
    }
  }

  changed
}

fn with_line_feeds(text: Str) -> Text { text.replace("\r\n", "\n").replace("\r", "\n") }

fn refusal_of_line(at: Size, reason: Str) -> Refusal {
  Refusal { message: "Nothing was pasted, because of line {at + 1}. {reason}" }
}

fn week_with(week: Week, field: WeekField, text: Str) -> Week {
  match field {
    :price => Week { ..week, price: if text.is_empty() { 0 } else { read_price(text) } }
    :closure => Week { ..week, closure: if text.is_empty() { :open } else { read_closure(text) } }
    :promise => Week { ..week, promise: if text.is_empty() { 0 } else { read_units(text) } }
    :trial => Week { ..week, trial: if text.is_empty() { none } else { read_flow(text) } }
    :actual => Week { ..week, actual: if text.is_empty() { none } else { read_flow(text) } }
  }
}

fn with_setting(current: Season, setting: Setting, text: Str) -> Season {
  match setting {
    :first_day => Season { ..current, first_day: read_first_day(text) }
    :week_count => {
      count = read_week_count(text)
      Season { ..current, weeks: List.filled_by(count, at => current.weeks.get(at) else Week {}) }
    }
    :capacity => {
      capacity = read_units(text)
      if capacity < max(current.opening_stock, current.final_stock) {
        fail Refusal { message: "The capacity can't be below the opening or the final stock." }
      }

      Season { ..current, cavern: Cavern { ..current.cavern, capacity } }
    }
    :opening_stock => Season { ..current, opening_stock: read_stock(current.cavern, text) }
    :final_stock => Season { ..current, final_stock: read_stock(current.cavern, text) }
    :injection_fee => Season { ..current, injection_fee: read_fee(text) }
  }
}

// Adds a band with the same limits as this one, which starts halfway up it.
pub fn with_band_split(current: Season, at: Size) -> Season {
  var bands = copy current.cavern.bands
  end = bands.get(at + 1)?.from else current.cavern.capacity + 1
  from = (bands[at].from + end) / 2
  if from <= bands[at].from {
    fail Refusal { message: "This band is too narrow to split." }
  }

  bands.insert(at + 1, Band { ..bands[at], from })
  with_bands(current, bands)
}

pub fn without_band(current: Season, at: Size) -> Season {
  var bands = copy current.cavern.bands
  _ = bands.remove(at)
  with_bands(current, bands)
}

fn with_bands(current: Season, take bands: List<Band>) -> Season {
  if bands.first()?.from != 0 {
    fail Refusal { message: "The first band has to start at 0." }
  }

  if not season.is_rising(bands) {
    fail Refusal { message: "Each band has to start above the one before it." }
  }

  Season { ..current, cavern: Cavern { ..current.cavern, bands } }
}

// A comma is a decimal mark, as it is in Germany. Three digits after either mark could be meant as
// thousands, so even "1.000" is refused. So is an exponent, since "1e3" may be a slip for 13.
fn read_euros(text: Str) -> Euros? {
  dotted = text.replace(",", ".")
  places = dotted.cut('.').1?.size else 0
  is_plain = places <= 2 and not dotted.lower_ascii().has('e')
  if is_plain { Euros.read(dotted) } else { none }
}

fn read_price(text: Str) -> Price {
  if read_euros(text) is some(amount) and Price.of(amount) is some(price) { return price }
  fail Refusal { message: "A price is from -999999.99 to 999999.99, with at most two decimals." }
}

fn read_fee(text: Str) -> Fee {
  if read_euros(text) is some(amount) and Fee.of(amount) is some(fee) { return fee }
  fail Refusal { message: "A fee is from 0 to 999999.99, with at most two decimals." }
}

fn read_closure(text: Str) -> Closure {
  Closure.from_name(text) else fail Refusal { message: "Press c to change a closure." }
}

fn read_units(text: Str) -> Units {
  if text.to_int() is some(number) and Units.of(number) is some(units) { return units }
  fail Refusal { message: "Enter whole units, from 0 to {season.max_units}." }
}

fn read_flow(text: Str) -> Flow {
  if text.to_int() is some(number) and Flow.of(number) is some(flow) { return flow }
  fail Refusal { message: "Enter up to {season.max_units} whole units, with - to withdraw." }
}

fn read_stock(cavern: Cavern, text: Str) -> Units {
  stock = read_units(text)
  if stock > cavern.capacity {
    fail Refusal { message: "The cavern only holds {cavern.capacity}." }
  }

  stock
}

fn read_week_count(text: Str) -> Size {
  if text.to_int() is some(count) and 1 <= count <= season.max_weeks { return count }
  fail Refusal { message: "A season has from 1 to {season.max_weeks} weeks." }
}

fn read_first_day(text: Str) -> FirstDay {
  if Date.parse(text) is some(date) and FirstDay.of(date) is some(first_day) { return first_day }
  fail Refusal { message: "Enter a date such as 2027-03-29, in a year from 1900 to 9000." }
}
