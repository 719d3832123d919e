// What the screen shows, and what each key does.
import extra/term_ui as ui
import extra/tui { Style }
import ./app { App }
import ./entries { WeekField }
import ./forecast { Forecast }
import ./sheet { Column, Layout }
import ./words

// The cursor is one cell in reverse video, so its row is only bold.
pub const theme = ui.Theme { selection: Style { bold: true } }

const entry_chars = "0123456789+-.,"

pub fn show(edit state: App) {
  ui.label("Filling the Gas Cavern", style: Style { bold: true })
  verdict(state.forecast)
  if state.cursor is :week(week, field) { weeks_page(edit state, week, field) }
  entry_line(state)
  ui.key_help()

  entry_keys(edit state)
  if ui.is_pressed(:char('u'), help: "undo") { state.undo() }
  if ui.is_pressed(:char('q'), help: "quit") and state.finish_entry() { ui.quit() }
}

fn verdict(forecast: Forecast) {
  style = Style { color: if forecast.outcome is :planned(_) { :green } else { :red }, bold: true }
  steady_lines(words.verdict(forecast), style)
}

// Takes at least two rows, so that the table seldom moves as the text changes.
fn steady_lines(text: Str, style: Style) {
  ui.row(() => {
    ui.column(width: :fixed(0), height: :fixed(2), () => {})
    ui.text(text, style: style, width: :fill)
  })
}

table column_of(field: WeekField) -> Column {
  :price   => :price
  :closure => :closure
  :promise => :promise
  :trial   => :trial
}

fn weeks_page(edit state: App, week: Size, field: WeekField) {
  ui.with_size((columns, _) => {
    layout = Layout.new(state.forecast, columns - 1)  // The last column is the scrollbar's.
    ui.label(layout.header(), style: Style { bold: true, underline: true })
    selected = ui.list("weeks", state.season().weeks.size, week, at => {
      cursor: Column? = if at == week { column_of(field) } else { none }
      ui.styled_text(layout.row(state.forecast, at, cursor), wraps: false)
    })

    if selected != week { state.go_to(:week(selected, field)) }
  })

  steady_lines(week_details(state.forecast, week), Style { color: :cyan })
  if ui.is_pressed(:char('c'), help: "closure") { state.cycle_closure() }
  if ui.is_pressed(:char('l'), help: "lock") { state.toggle_lock() }
  if ui.is_pressed(:char('d'), help: "copy down") { state.copy_down() }
  if ui.is_pressed(:char('x')) { state.unlock_all() }
}

fn week_details(forecast: Forecast, week: Size) -> Text {
  limits = if sheet.limits(forecast, week) is some(text) { " Limits: {text}." } else { "" }
  "Safe opening stock for {words.week_name(forecast.season, week)}: "
    + "{words.stocks(forecast.safe[week])}.{limits}\n"
    + "Trials that work here: {words.flows(forecast.workable_trials[week])}."
}

fn entry_line(state: App) {
  if not state.notice.is_empty() {
    ui.text(state.notice, style: Style { color: :red, bold: true })
  }

  prompt = words.prompt(state.cursor)
  if state.typed is some(text) {
    ui.label("{prompt}: {text}_", style: Style { color: :yellow, bold: true })
  } else {
    ui.label(prompt, style: Style { dim: true })
  }
}

fn entry_keys(edit state: App) {
  for char in entry_chars.chars {
    if ui.is_pressed(:char(char)) { state.type_char(char) }
  }

  if ui.is_pressed(:backspace) { state.erase_char() }
  if ui.is_pressed(:escape) { state.cancel() }
  if ui.is_pressed(:delete) { state.clear_cell() }
  if ui.is_pressed(:enter) { state.step(1, 0) }
  if ui.is_pressed(:left) { state.step(0, -1) }
  if ui.is_pressed(:right) { state.step(0, 1) }
}
