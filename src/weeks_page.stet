// The page with the table of weeks, and its commands. sheet.stet lays the table out.
import extra/term_ui as ui
import extra/tui { Run, Style }
import ./app { App }
import ./forecast { Forecast }
import ./keys
import ./page
import ./sheet { Layout }
import ./waiting { Queue }
import ./words

// The lists below the table are shortened to leave it this many rows.
const min_weeks_shown = 10

// `widths` has the columns' widths from one drawing to the next.
pub fn show(edit app: App, edit queue: Queue, edit widths: List<Size>, week: Size) {
  ui.with_size((columns, rows) => {
    widths = sheet.column_widths(app.work, widths)
    layout = Layout.new(app.season(), widths, columns - page.scrollbar_width)
    fits = layout.width() <= columns - page.scrollbar_width
    if fits {
      ui.label(layout.header(), style: Style { bold: true, underline: true })
    }

    selected = page.rows("weeks", app.season().weeks.size, week, fits, at => {
      clicked = page.clickable_row(layout.row(app.work, at, app.cursor), elsewhere: :week(at))
      if clicked is some(spot) { queue.follow(edit app, :click(spot)) }
    })

    if selected != week { queue.follow(edit app, :scroll(selected - week)) }
    if not fits { return }

    spare_rows = rows - 1 - min(app.season().weeks.size, min_weeks_shown)
    forecast = app.work.forecast else return page.steady_lines("", Style {})
    details = details_that_fit(forecast, week, columns, max(spare_rows, 2))
    page.steady_lines(details, Style { color: :cyan })
  })

  if keys.is_command(app, 'c', "closure") { app.cycle_closure() }
  if queue.is_plan_command(app, 'l', "lock") { app.toggle_lock() }
  if queue.is_plan_command(app, 'r', "record") { app.record_as_planned() }
  if keys.is_command(app, 'd', "copy down") { app.copy_down() }
  if keys.is_command(app, 'x') { app.unlock_all() }
  if ui.is_pressed(:tab, help: "cavern") { app.switch_page() }
}

// Lists every part of the week's ranges if there's room, and otherwise fewer, but always one.
fn details_that_fit(forecast: Forecast, week: Size, columns: Size, rows: Size) -> Text {
  longest = max(forecast.safe[week].parts.size, forecast.workable_trials[week].parts.size)
  var most = max(min(longest, columns * rows), 1)
  loop {
    text = words.week_details(forecast, week, most)
    if most == 1 or tui.wrap([Run { text }], columns).size <= rows { return text }
    most = most * 3 / 4
  }
}
