// Reads the screen as a planner would, and compares it with what it should say. The claims in sheet
// and words stop at each cell's text, so these cover its way from there to the screen. Nothing here
// calls sheet or words.
import random
import ./driver { Driver, typing }
import ./forecast { Forecast }
import ./keystrokes {
  delete, escape, left, to_fee, to_flow, to_price, to_promise, to_trial, to_week,
}
import ./model
import ./season { Band, Cavern, Closure, Euros, Season, Week }

// What should be shown for a season. The lists have an item for each week.
data Expected { season: Season, flows: List<Int>?, safe: List<List<Int>>, trials: List<List<Int>> }

fn by_trying_every_plan(season: Season) -> Expected {
  best = model.all_plans(season, 0, season.opening_stock).min_by(plan => {
    (-model.cents_earned(season, plan), plan.map(flow => (flow.abs(), flow)))
  })

  free = model.without_trials(season)
  safe = List.filled_by(season.weeks.size, week => {
    up_to(0, season.cavern.capacity)
      .filter(stock => not model.all_plans(free, week, stock).is_empty())
  })

  trials = List.filled_by(season.weeks.size, week => {
    var freed = copy season
    freed.weeks[week].trial = none
    Set.of(model.all_plans(freed, 0, season.opening_stock).map(plan => plan[week])).keys().sorted()
  })

  Expected { season, flows: best, safe, trials }
}

// A large season has too many plans to try, but its forecast is proved.
fn by_forecast(forecast: Forecast) -> Expected {
  capacity = forecast.season.cavern.capacity
  Expected {
    season: forecast.season,
    flows: forecast.outcome.plan().map(plan => plan.moves.map(move => move.closing - move.opening)),
    safe: forecast.safe.map(safe => up_to(0, capacity).filter(stock => safe.has(stock))),
    trials: forecast.workable_trials.map(trials => {
      up_to(-capacity, capacity).filter(flow => trials.has(flow))
    }),
  }
}

fn up_to(first: Int, last: Int) -> List<Int> { List.filled_by(last - first + 1, at => first + at) }

// Returns the first and last number of each unbroken run.
fn runs_in(rising: [Int]) -> List<(Int, Int)> {
  var runs = List<(Int, Int)>()
  for n in rising {
    if runs.last()?.1 == n - 1 { runs[runs.size - 1].1 = n } else { runs.push((n, n)) }
  }

  runs
}

fn signed(n: Int) -> Text {
  if n > 0 { "+{n}" } else { "{n}" }
}

fn stock_run(run: (Int, Int)) -> Text {
  if run.0 == run.1 { "{run.0}" } else { "{run.0}–{run.1}" }
}

fn flow_run(run: (Int, Int)) -> Text {
  if run.0 == run.1 { signed(run.0) } else { "{signed(run.0)} to {signed(run.1)}" }
}

fn listed(items: [Text]) -> Text {
  if items.is_empty() { "none" } else { items.join(", ") }
}

// With no plan, only the recorded weeks have flows and stocks.
fn Expected.known_flows(self) -> List<Int> { @flows else model.recorded_flows(@season) }

fn Expected.flow(self, week: Size) -> Int? { @known_flows().get(week) }

fn Expected.opening(self, week: Size) -> Int? {
  if week >= @known_flows().size { return none }
  @season.opening_stock + @known_flows()[..week].sum()
}

fn Expected.closing(self, week: Size) -> Int? { (try @opening(week)) + (try @flow(week)) }

fn short_by(week: Week) -> Int {
  actual = week.actual else return 0
  withdrew = if actual < 0 { -actual } else { 0 }
  if week.promise > withdrew { week.promise - withdrew } else { 0 }
}

// Returns none if the week isn't recorded.
fn Expected.remarks(self, at: Size) -> List<Text>? {
  week = @season.weeks[at]
  (actual, opening) = (try week.actual, try @opening(at))
  band = try @season.cavern.bands.last_where(band => band.from <= opening)
  is_over = actual > band.max_added
    or -actual > band.max_withdrawn
    or (actual > 0 and week.closure is :injection | :both)
    or (actual < 0 and week.closure is :withdrawal | :both)
  match (short_by(week), is_over) {
    (0, false) => ["done"]
    (0, true) => ["over"]
    (short, false) => ["short {short}"]
    (short, true) => ["short {short}", "over"]
  }
}

fn Expected.limits(self, week: Size) -> Text? {
  opening = try @opening(week)
  band = try @season.cavern.bands.last_where(band => band.from <= opening)
  closure = @season.weeks[week].closure
  added = if closure is :injection | :both { 0 } else { band.max_added }
  withdrawn = if closure is :withdrawal | :both { 0 } else { band.max_withdrawn }
  "{signed(added)}/{-withdrawn}"
}

fn Expected.safe_cell(self, week: Size) -> Text {
  if @remarks(week) is some(remarks) { return remarks[0] }
  runs = runs_in(@safe[week])
  widest = runs.max_by(run => run.1 - run.0) else return "none"
  shown =
    runs.first_where(run => @opening(week) is some(stock) and run.0 <= stock <= run.1) else widest
  "{if runs.size > 1 { "*" } else { "" }}{stock_run(shown)}"
}

const months = ["Jan", "Feb", "Mar", "Apr", "May", "Jun", "Jul", "Aug", "Sep", "Oct", "Nov", "Dec"]

fn Expected.day(self, week: Size) -> Text {
  date = @season.first_day.plus_days(7 * week) else panic("it's a date")
  "{date.day} {months[date.month - 1]}"
}

fn Expected.cell(self, at: Size, title: Str) -> Text {
  week = @season.weeks[at]
  match title {
    "Starts" => @day(at)
    "Price" => "{week.price}"
    "Closed" => ["·", "in", "out", "both"][Int(week.closure)]
    "Promise" => if week.promise == 0 { "·" } else { "{week.promise}" }
    "Trial" => week.trial.map(trial => signed(trial)) else "·"
    "Safe open" => @safe_cell(at)
    "Open" => @opening(at).map(stock => "{stock}") else ""
    "Limits" => @limits(at) else ""
    "Flow" => @flow(at).map(flow => signed(flow)) else ""
    "Close" => @closing(at).map(stock => "{stock}") else ""
    else => panic("there's no column {title}")
  }
}

const titles = [
  "Starts", "Price", "Closed", "Promise", "Trial", "Safe open", "Open", "Limits", "Flow", "Close",
]

// Each figure is aligned with the right end of its column's title. Only the `spare` columns may be
// missing.
fn check_table(
  screen: Str,
  expected: Expected,
  selected: Size,
  spare: [Str] = ["Limits", "Starts"],
) {
  lines = screen.lines()
  top = lines.find_where(line => line.trim().starts_with("Wk ")) else panic("there's no header")
  header = lines[top]
  var weeks = List<Int>()
  for line in lines[top + 1..] {
    chars = line.pad_end(header.size).char_list()
    var start = (header.find_bytes("Wk") else 0) + 2
    week = (text_of(chars[..start]).trim_prefix("!").to_int() else break) - 1
    weeks.push(week)
    is_blamed = lines[..top].join(" ").contains("week {week + 1} (")
    expect line.trim().starts_with("!") == is_blamed
    for title in titles {
      found = header[start..].find_bytes(title)
      expect found is not none or spare.has(title)
      end = start + (found else continue) + title.size
      expect text_of(chars[start..end]) == expected.cell(week, title)
      start = end
    }
  }

  expect weeks.has(selected) and weeks == up_to(weeks[0], weeks[0] + weeks.size - 1)
  expect weeks.size >= min(expected.season.weeks.size, 10)
}

fn text_of(chars: [Char]) -> Text { chars.map(char => "{char}").join("").trim() }

fn earnings(season: Season, flows: [Int]) -> Text {
  cents = model.cents_earned(season, flows)
  digits = "{(cents.abs() / 100).with_commas()}.{(cents.abs() % 100).zero_pad(2)}"
  "{if cents < 0 { "-" } else { "" }}€{digits}"
}

fn check_so_far(screen: Str, season: Season) {
  flows = model.recorded_flows(season)
  if flows.is_empty() {
    expect not screen.contains("so far") and not screen.contains("short")
    return
  }

  var line = "Earned so far: {earnings(season, flows)}."
  if season.weeks.find_where(week => short_by(week) > 0) is some(first) {
    line += " In all, {season.weeks.sum(short_by)} is short, first in week {first + 1}."
  }

  expect screen.lines().has(line)
}

fn check_screen(screen: Str, expected: Expected, week: Size) {
  check_table(screen, expected, week)
  check_so_far(screen, expected.season)
  is_short = expected.season.weeks.any(each_week => short_by(each_week) > 0)
  if is_short { expect not screen.contains("Every promise") }
  if expected.flows is some(flows) {
    promise = if is_short { "remaining promise" } else { "promise" }
    expect screen.lines()[0]
      == "Every {promise} is kept. Best profit: {earnings(expected.season, flows)}"
    expect not screen.contains("No plan")
  } else {
    expect screen.starts_with("No plan: ") and not screen.contains("profit")
  }

  if expected.remarks(week) is some(remarks) {
    expect screen.lines().has(
      "Recorded for week {week + 1} ({expected.day(week)}): {remarks.join(", ")}. Limits: {expected.limits(week) else "?"}."
    )
    expect not screen.contains("Safe opening stock") and not screen.contains("Trials that work")
    return
  }

  // The details may wrap.
  details = "Safe opening stock for week {week + 1} ({expected.day(week)}): "
    + "{listed(runs_in(expected.safe[week]).map(stock_run))}. "
    + (expected.limits(week).map(limits => "Limits: {limits}. ") else "")
    + "Trials that work here: {listed(runs_in(expected.trials[week]).map(flow_run))}."
  expect screen.words().list().join("").contains(details.replace(" ", ""))
}

type Few = Int where -4 <= it <= 4

type Edit =
  | price(Few)
  | fee(Few)
  | promise(Few)
  | trial(Few)
  | actual(Few)
  | unrecord
  | record
  | closure
  | lock
  | free_all
  | undo

type Edits = List<(u8, Edit)> where it.size <= 8

// Returns the keys that make this edit, from a cursor in the price column, and lead back there. Esc
// drops an entry that's refused.
table keys_for(change: Edit) -> Text {
  :price(euros)   => "{euros}{left}"
  :fee(halves)    => "{to_fee}{Euros.units(50 * halves)}\r{escape}\t"
  :promise(units) => "{to_promise}{units.abs()}{left.repeat(2)}"
  :trial(flow)    => "{to_trial}{flow}{left.repeat(3)}"
  :actual(flow)   => "{to_flow}{flow}\r{escape}{to_price}"
  :unrecord       => "{to_flow}{delete}{to_price}"
  :record         => "r"
  :closure        => "c"
  :lock           => "l"
  :free_all       => "x"
  :undo           => "u{to_price}"
}

test "after each edit, the screen says what trying every plan does" (
  seed: model.Seed,
  edits: Edits,
) {
  first = model.small_season(seed, has_records: each(false, true))
  var expected = by_trying_every_plan(first), earlier = List<Season>()
  var driver = typing("", first)
  check_screen(driver.below_title(), expected, 0)
  for (choice, change) in edits {
    var season = copy expected.season
    at = choice % season.weeks.size
    match change {
      :price(euros) => season.weeks[at].price = Euros.units(100 * euros)
      :fee(halves) => if halves >= 0 { season.injection_fee = Euros.units(50 * halves) }
      :promise(units) => season.weeks[at].promise = units.abs()
      :trial(flow) => season.weeks[at].trial = flow
      :actual(flow) => season.weeks[at].actual = flow
      :record => if expected.flows is some(flows) {
        for week in 0..=at {
          season.weeks[week].actual = season.weeks[week].actual else flows[week]
        }
      }
      :unrecord => season.weeks[at].actual = none
      :closure => season.weeks[at].closure = Closure.all[(Int(season.weeks[at].closure) + 1) % 4]
      :lock => season.weeks[at].trial = if season.weeks[at].trial is none {
        expected.flow(at)
      } else {
        none
      }
      :free_all => season = model.without_trials(season)
      :undo => season = earlier.pop() else season
    }

    if not model.could_be_true(season) { season = copy expected.season }
    undoes_fee = change is :undo and season.injection_fee != expected.season.injection_fee
    if change is not :undo and season != expected.season { earlier.push(expected.season) }
    expected = by_trying_every_plan(season)
    driver.press(to_week(at + 1) + keys_for(change))

    // Undoing a fee goes back to the cavern's page.
    to_table = if undoes_fee { "\t" } else { "" }
    driver.press(to_table + to_week(at + 1))
    check_screen(driver.below_title(), expected, at)
  }
}

// These have wide figures, or more weeks than the screen has rows.
fn large_season(seed: model.Seed) -> Season {
  var rng = random.new(seed)
  (capacity, count) = [(100_000, 1), (12_000, 4), (1000, 30), (150, 156)][rng.below(4)]
  var bands = List<Band>()
  for at in 0..1 + rng.below(5) {
    (max_added, max_withdrawn) = (rng.below(capacity / 4), capacity / 50 + rng.below(capacity / 4))
    bands.push(Band { from: at * capacity / 5, max_added, max_withdrawn })
  }

  weeks = List.filled_by(count, _ => Week {
    price: Euros.units(rng.below(199_999_999) - 99_999_999),
    closure: if rng.below(8) == 0 { :injection } else { :open },
    promise: if rng.below(8) == 0 { rng.below(capacity / 20) } else { 0 },
    trial: if rng.below(2 * count) == 0 { rng.below(capacity / 10) - capacity / 20 } else { none },
  })

  Season {
    first_day: model.monday,
    cavern: Cavern { capacity, bands },
    opening_stock: rng.below(capacity + 1),
    final_stock: rng.below(capacity / 2),
    injection_fee: Euros.units(rng.below(2) * rng.below(100_000_000)),
    weeks,
  }
}

type Width = Int where 76 <= it <= 160

test "a large season is shown as it's forecast" (
  seed: model.Seed,
  choice: u8,
  width: Width,
  has_records: Bool,
) {
  var season = large_season(seed), rng = random.new(seed)
  if has_records { model.record_some_weeks(edit season, edit rng) }
  var driver = Driver.new(season, (width, 24))
  week = choice % season.weeks.size
  driver.app().click(:cell(:week(week, :price)))
  driver.press("")
  check_screen(driver.below_title(), by_forecast(driver.forecast()), week)
}

// Returns the screen at this width, if it doesn't ask for a wider one. It may only ask if it's
// narrower than `enough`.
fn page_at(edit driver: Driver, width: Size, enough: Size) -> Text? {
  driver.resize((width, 60))
  screen = driver.below_title()
  if not driver.says("wider window") { return screen }
  expect width < enough and not screen.contains("Wk") and not screen.contains("Capacity")
  none
}

// Returns the width of the columns that are never left out, with the scrollbar.
fn Expected.least_width(self) -> Size {
  weeks = up_to(0, @season.weeks.size - 1)
  widths = ["Price", "Closed", "Promise", "Trial", "Safe open", "Flow"].map(title => {
    max(title.size, weeks.map(week => @cell(week, title).char_count()).max() else 0)
  })

  "!{weeks.size}".size + widths.sum(width => 1 + width) + 1
}

test "at any width, the table's figures are whole, and its columns go in their order" (
  seed: model.Seed,
  has_records: Bool,
) {
  var season = large_season(seed), rng = random.new(seed)
  if has_records { model.record_some_weeks(edit season, edit rng) }
  var driver = Driver.new(season)
  expected = by_forecast(driver.forecast())
  spare = ["Limits", "Starts", "Close", "Open"]
  for width in 36 + rng.below(3)..80 by 3 {
    screen = page_at(edit driver, width, expected.least_width()) else continue
    header = screen.lines().first_where(line => line.contains("Wk ")) else panic("there's none")
    missing = spare.count(title => not header.words().has(title))
    check_table(screen, expected, 0, spare[..missing])
    expect not screen.lines().any(line => line.contains("…") and not line.starts_with("Price,"))
  }
}

type Narrow = Int where 20 <= it <= 80

test "at any width, the cavern's figures and notes are whole" (seed: model.Seed, width: Narrow) {
  season = large_season(seed)
  var driver = Driver.new(season)
  driver.app().switch_page()
  screen = page_at(edit driver, width, enough: 40) else return
  lines = screen.lines().map(line => line.words().list().join(" "))
  top = lines.find("First day {season.first_day}") else panic("there's no first day")
  expect lines[top + 1..top + 6] == [
    "Weeks {season.weeks.size}",
    "Capacity {season.cavern.capacity}",
    "Opening stock {season.opening_stock}",
    "Final stock {season.final_stock}",
    "Injection fee {season.injection_fee}",
  ]

  header = lines.find("From stock Most added Most withdrawn") else panic("there's no header")
  has_notes = lines[header + 1].contains("for")
  expect has_notes or width < 69
  for at, band in season.cavern.bands {
    last = (season.cavern.bands.get(at + 1)?.from else season.cavern.capacity + 1) - 1
    note = if has_notes { " for {band.from}–{last}" } else { "" }
    expect lines[header + 1 + at] == "{band.from} {band.max_added} {band.max_withdrawn}{note}"
  }
}

test "the large seasons are a fair mix of those with a plan and those without" {
  with_plan =
    up_to(0, 39).count(seed => Forecast.new(large_season(u32(seed))).outcome is :planned(_))
  expect 10 <= with_plan <= 35
}

// Narrow bands that can't withdraw, and promises that take all that the others can. Each week then
// adds gaps to the ranges of the weeks before it.
fn season_with_gaps(seed: model.Seed) -> Season {
  var rng = random.new(seed)
  (capacity, promise) = (1500, 2 + rng.below(8))
  var bands: List<Band> = [Band { from: 0, max_added: capacity, max_withdrawn: promise }]
  for at in 1..=1 + rng.below(6) {
    from = 200 * at + rng.below(100)
    bands.push(Band { from, max_added: capacity, max_withdrawn: 0 })
    bands.push(Band { from: from + 1, max_added: capacity, max_withdrawn: promise })
  }

  first = Week { trial: if rng.below(2) == 0 { rng.below(capacity) } else { none } }
  weeks = [first] + List.filled(1 + rng.below(40), Week { promise })
  Season { first_day: model.monday, cavern: Cavern { capacity, bands }, weeks }
}

// Checks the list that follows `opener`, in a text with no spaces. It may leave out runs at either
// end if it says how many, but not the one that has `wanted` in it.
fn check_list(text: Str, opener: Str, numbers: [Int], wanted: Int?, spell: fn((Int, Int)) -> Text) {
  list = (text.cut_text(opener).1 else panic("{opener} is missing")).cut('.').0
  runs = runs_in(numbers)
  lower = list.strip_prefix("(")?.cut('l').0.to_int() else 0
  higher = list.cut_text(",(").1?.cut('h').0.to_int() else 0
  shown = runs[lower..runs.size - higher]
  items = left_out(lower, "lower") + shown.map(spell) + left_out(higher, "higher")
  expect list == listed(items).replace(" ", "") and shown.is_empty() == runs.is_empty()
  if wanted is some(n) and numbers.has(n) { expect shown.any(run => run.0 <= n <= run.1) }
}

fn left_out(count: Int, side: Str) -> List<Text> {
  if count == 0 { [] } else { ["({count} {side} range{if count > 1 { "s" } else { "" }})"] }
}

type Height = Int where 24 <= it <= 50

test "however many gaps there are, the table stays and each list is true" (
  seed: model.Seed,
  is_second_week: Bool,
  width: Width,
  height: Height,
) {
  var driver = Driver.new(season_with_gaps(seed), (width, height))
  (at, expected) = (if is_second_week { 1 } else { 0 }, by_forecast(driver.forecast()))
  driver.press(to_week(at + 1))
  screen = driver.below_title()
  check_table(screen, expected, at)

  text = screen.words().list().join("")
  check_list(text, "):", expected.safe[at], expected.opening(at), stock_run)
  flow = expected.flows.map(flows => flows[at])
  check_list(text, "workhere:", expected.trials[at], flow, flow_run)

  // Only the first week has a trial, so it needs one of the trials that work there.
  if flow is none {
    check_list(text, "needs", expected.trials[0], none, flow_run)
  }
}
