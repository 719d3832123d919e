// The page with the table of weeks, and its commands. sheet.stet lays the table out.
import extra/term_ui as ui
import extra/tui { Run, Style }
import ./app { App }
import ./entries { WeekField }
import ./forecast { Forecast }
import ./keys
import ./page
import ./sheet { Column, Layout }
import ./waiting
import ./words

// The lists below the table are shortened to leave it this many rows.
const min_weeks_shown = 10

pub fn show(edit state: App, week: Size, field: WeekField) {
  ui.with_size((columns, rows) => {
    state.column_widths = sheet.column_widths(state.work, state.column_widths)
    layout = Layout.new(state.season(), state.column_widths, columns - page.scrollbar_width)
    fits = layout.width() <= columns - page.scrollbar_width
    if fits {
      ui.label(layout.header(), style: Style { bold: true, underline: true })
    }

    selected = page.rows("weeks", state.season().weeks.size, week, fits, at => {
      cursor: Column? = if at == week { column_of(field) } else { none }
      clicked = page.clickable_row(layout.row(state.work, at, cursor), :week(at), run => {
        column = try layout.column_of_run(run)
        :week(at, try WeekField.all.first_where(editable => column_of(editable) == column))
      })

      if clicked is some(spot) { waiting.follow(edit state, :click(spot)) }
    })

    if selected != week { waiting.follow(edit state, :scroll(selected - week)) }
    if not fits { return }

    spare_rows = rows - 1 - min(state.season().weeks.size, min_weeks_shown)
    forecast = state.work.forecast else return page.steady_lines("", Style {})
    details = details_that_fit(forecast, week, columns, max(spare_rows, 2))
    page.steady_lines(details, Style { color: :cyan })
  })

  if keys.is_command(state, 'c', "closure") { state.cycle_closure() }
  if waiting.is_plan_command(edit state, 'l', "lock") { state.toggle_lock() }
  if waiting.is_plan_command(edit state, 'r', "record") { state.record_as_planned() }
  if keys.is_command(state, 'd', "copy down") { state.copy_down() }
  if keys.is_command(state, 'x') { state.unlock_all() }
  if ui.is_pressed(:tab, help: "cavern") { state.switch_page() }
}

table column_of(field: WeekField) -> Column {
  :price   => :price
  :closure => :closure
  :promise => :promise
  :trial   => :trial
  :actual  => :flow
}

// Lists every part of the week's ranges if there's room, and otherwise fewer, but always one.
fn details_that_fit(forecast: Forecast, week: Size, columns: Size, rows: Size) -> Text {
  longest = max(forecast.safe[week].parts.size, forecast.workable_trials[week].parts.size)
  var most = max(min(longest, columns * rows), 1)
  loop {
    text = words.week_details(forecast, week, most)
    if most == 1 or tui.wrap([Run { text }], columns).size <= rows { return text }
    most = most * 3 / 4
  }
}
