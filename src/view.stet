// What the screen shows, and what each key does.
import extra/term_ui as ui
import extra/tui { Run, Style }
import ./app { App, Input, Spot }
import ./document { Document }
import ./entries { BandField, Cell, Setting, WeekField }
import ./forecast { Forecast }
import ./help
import ./pumping
import ./records
import ./season { Cavern }
import ./sheet { Column, Layout }
import ./words
import ./work { Work }
import ./keys
import ./shortening

// The cursor is one cell in reverse video, so its row is only bold.
pub const theme = ui.Theme { selection: Style { bold: true } }

// The widths of the cavern's columns. A setting's title and value are in the first two.
const roomy_widths: [Size; 3] = [16, 16, 16]
const closed_up_widths: [Size; 3] = [13, 11, 15]

const scrollbar_width = 1

// The lists below the table are shortened to leave it this many rows.
const min_weeks_shown = 10

pub fn title_bar(file: Document, work: Work) {
  status = if file.is_saved(work) { "saved" } else { "not saved yet" }
  ui.row(gap: 2, () => {
    ui.label("Filling the Gas Cavern", style: Style { bold: true })
    ui.label(file.path.display(), style: Style { dim: true }, align: :right, width: :fill)
    ui.label(status)
  })

  if file.problem is some(problem) {
    remedy = if problem is :changed_elsewhere {
      "Press Shift-O to overwrite it"
    } else {
      "Still trying"
    }

    ui.text("NOT SAVED: {problem}. {remedy}.", style: Style { color: :red, bold: true })
  }
}

pub fn show(edit state: App) {
  verdict(state.work)
  match state.cursor {
    :week(week, field) => weeks_page(edit state, week, field)
    :setting(setting) => cavern_page(edit state, Int(setting))
    :band(band, _) => cavern_page(edit state, Setting.all.size + band)
  }

  if state.shortening_to is some(count) { return shortening.ask(edit state, count) }

  if not state.held.is_empty() { return hold_keys(edit state) }

  keys.entry_line(state)
  ui.key_help()

  if keys.is_command(state, 'u', "undo") { state.undo() }
  if ui.is_pressed(:char('?'), help: "help") { state.shows_help = true }
  if keys.is_command(state, 'q', "quit") { ui.quit() }
  keys.enter_before_moving(edit state)
  keys.handle_entry(edit state)
  if state.shows_help and help.show() { state.shows_help = false }
}

// If the plan for these figures isn't ready, the command is held until it is.
fn is_plan_command(edit state: App, letter: Char, description: Str) -> Bool {
  claim if result { state.typed is none and state.work.is_planned() }

  if not keys.is_command(state, letter, description) { return false }
  if not state.work.is_planned() { state.held.push(:event(:key(:char(letter), :plain))) }
  state.work.is_planned()
}

// What any key does may depend on the command that's waiting, so each has to wait its turn. Only
// Ctrl-C and Ctrl-Z don't.
fn hold_keys(edit state: App) {
  ui.label("Waiting for the plan. Later keys will follow.", style: Style { color: :yellow })
  ui.label("")
  ui.intercept_keys(event => {
    if event is :key(:char('c' | 'z'), :ctrl) { return false }
    state.held.push(:event(event))
    true
  })

  ui.on_event(event => {
    if event is :unknown(_) { state.held.push(:event(event)) }
    event is :unknown(_)
  })
}

// Acts on a click or a move from row to row, unless it has to wait its turn.
pub fn follow(edit state: App, take input: Input) {
  match input {
    :click(spot) if state.held.is_empty() => state.click(spot)
    :scroll(rows) if state.held.is_empty() => state.step(rows, 0)
    else => state.held.push(input)
  }
}

fn verdict(work: Work) {
  forecast = work.forecast else return steady_lines("Working out the plan.", Style { bold: true })
  color: tui.Color = match forecast.outcome {
    :planned(_) => if records.has_fallen_short(forecast.season) { :yellow } else { :green }
    :blocked(_) => :red
  }

  steady_lines(words.verdict(forecast), Style { color, bold: true })
}

// Takes at least two rows, so that the table seldom moves as the text changes.
fn steady_lines(text: Str, style: Style) {
  ui.row(() => {
    ui.column(width: :fixed(0), height: :fixed(2), () => {})
    ui.text(text, style: style, width: :fill)
  })
}

table column_of(field: WeekField) -> Column {
  :price   => :price
  :closure => :closure
  :promise => :promise
  :trial   => :trial
  :actual  => :flow
}

fn weeks_page(edit state: App, week: Size, field: WeekField) {
  ui.with_size((columns, rows) => {
    state.column_widths = sheet.column_widths(state.work, state.column_widths)
    layout = Layout.new(state.season(), state.column_widths, columns - scrollbar_width)
    fits = layout.width() <= columns - scrollbar_width
    if fits {
      ui.label(layout.header(), style: Style { bold: true, underline: true })
    }

    selected = page_rows("weeks", state.season().weeks.size, week, fits, at => {
      cursor: Column? = if at == week { column_of(field) } else { none }
      clicked = clickable_row(layout.row(state.work, at, cursor), :week(at), run => {
        column = try layout.column_of_run(run)
        :week(at, try WeekField.all.first_where(editable => column_of(editable) == column))
      })

      if clicked is some(spot) { follow(edit state, :click(spot)) }
    })

    if selected != week { follow(edit state, :scroll(selected - week)) }
    if not fits { return }

    spare_rows = rows - 1 - min(state.season().weeks.size, min_weeks_shown)
    forecast = state.work.forecast else return steady_lines("", Style {})
    details = details_that_fit(forecast, week, columns, max(spare_rows, 2))
    steady_lines(details, Style { color: :cyan })
  })

  if keys.is_command(state, 'c', "closure") { state.cycle_closure() }
  if is_plan_command(edit state, 'l', "lock") { state.toggle_lock() }
  if is_plan_command(edit state, 'r', "record") { state.record_as_planned() }
  if keys.is_command(state, 'd', "copy down") { state.copy_down() }
  if keys.is_command(state, 'x') { state.unlock_all() }
  if ui.is_pressed(:tab, help: "cavern") { state.switch_page() }
}

// Returns the selected row. Rows that don't fit would have their figures cut, so they aren't shown,
// but their list still takes the keys that move.
inline fn page_rows(name: Str, count: Size, selected: Size, fits: Bool, row: fn(Size)) -> Size {
  if not fits {
    ui.text("This page needs a wider window.", style: Style { bold: true })
  }

  ui.list(name, count, selected, height: if fits { :fill } else { :fixed(0) }, row)
}

// Draws a row whose runs may be cells that can be edited, and returns where it was clicked, if it
// was. A handler for all events would cost a pass of the view for each row, at every key.
fn clickable_row(runs: [Run], elsewhere: Spot, cell_of: fn(Size) -> Cell?) -> Spot? {
  var clicked: Spot? = none, drawn = 0
  ui.row(() => {
    for at in 0..runs.size {
      cell = cell_of(at) else continue
      ui.styled_text(copy runs[drawn..at], wraps: false)
      ui.row(() => {
        ui.styled_text([runs[at]], wraps: false)
        if ui.is_clicked() { clicked = :cell(cell) }
      })

      drawn = at + 1
    }

    ui.styled_text(runs[drawn..], wraps: false)
    if ui.is_clicked() { clicked = elsewhere }
  })

  clicked
}

// Lists every part of the week's ranges if there's room, and otherwise fewer, but always one.
fn details_that_fit(forecast: Forecast, week: Size, columns: Size, rows: Size) -> Text {
  longest = max(forecast.safe[week].parts.size, forecast.workable_trials[week].parts.size)
  var most = max(min(longest, columns * rows), 1)
  loop {
    text = words.week_details(forecast, week, most)
    if most == 1 or tui.wrap([Run { text }], columns).size <= rows { return text }
    most = most * 3 / 4
  }
}

fn cavern_page(edit state: App, row: Size) {
  ui.with_size((columns, _) => {
    room = columns - scrollbar_width
    widths = if roomy_widths.sum() <= room { roomy_widths } else { closed_up_widths }
    has_notes = roomy_widths.sum() + widest_note(state.season().cavern) <= room
    count = Setting.all.size + state.season().cavern.bands.size
    selected = page_rows("cavern", count, row, widths.sum() <= room, at => {
      if at == Setting.all.size { bands_header(widths) }
      if cavern_row(state, at, widths, has_notes) is some(spot) { follow(edit state, :click(spot)) }
    })

    if selected != row { follow(edit state, :scroll(selected - row)) }
  })

  if keys.is_command(state, 'a', "add a band") { state.add_band() }
  removal = if state.typed is none { "remove it" } else { "remove the band" }
  if state.cursor is :band(_, _) and ui.is_pressed(:delete, help: removal) { state.delete() }
  if ui.is_pressed(:tab, help: "weeks") { state.switch_page() }
}

fn bands_header(widths: [Size; 3]) {
  ui.label("")
  ui.text("Weekly pumping limits, by the stock that the week opens with")
  titles = BandField.all.map(field => field.title.pad_start(widths[Int(field)])).join("")
  ui.label(titles, style: Style { bold: true, underline: true })
}

// Returns where the row was clicked, if it was.
fn cavern_row(state: App, row: Size, widths: [Size; 3], has_notes: Bool) -> Spot? {
  if Setting.all.get(row) is some(setting) {
    title = Run { text: setting.title.pad_start(widths[0]) }
    runs = [title, cavern_value(state, :setting(setting), widths[1])]
    return clickable_row(runs, :cell(:setting(setting)), _ => none)
  }

  band = row - Setting.all.size
  var runs = BandField.all.map(field => cavern_value(state, :band(band, field), widths[Int(field)]))
  if has_notes {
    runs.push(Run { text: band_note(state.season().cavern, band), style: Style { dim: true } })
  }

  clickable_row(runs, :band(band), run => :band(band, try BandField.all.get(run)))
}

fn cavern_value(state: App, cell: Cell, width: Size) -> Run {
  text = entries.text_in(state.season(), cell).pad_start(width)
  Run { text, style: Style { reverse: cell == state.cursor } }
}

fn band_note(cavern: Cavern, band: Size) -> Text {
  stocks = pumping.stocks_in(cavern, band)
  if stocks.is_empty() { "   above the capacity" } else { "   for {words.stock_range(stocks)}" }
}

fn widest_note(cavern: Cavern) -> Size {
  var width = 0
  for band in 0..cavern.bands.size { width = max(width, band_note(cavern, band).char_count()) }
  width
}
