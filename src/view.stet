// What the screen shows, and what each key does.
import extra/term_ui as ui
import extra/tui { Style }
import ./app { App }
import ./cavern_page
import ./document { Document }
import ./entries { Setting }
import ./help
import ./keys
import ./page
import ./records
import ./shortening
import ./waiting
import ./weeks_page
import ./words
import ./work { Work }

// The cursor is one cell in reverse video, so its row is only bold.
pub const theme = ui.Theme { selection: Style { bold: true } }

pub fn title_bar(file: Document, work: Work) {
  status = if file.is_saved(work) { "saved" } else { "not saved yet" }
  ui.row(gap: 2, () => {
    ui.label("Filling the Gas Cavern", style: Style { bold: true })
    ui.label(file.path.display(), style: Style { dim: true }, align: :right, width: :fill)
    ui.label(status)
  })

  if file.problem is some(problem) {
    remedy = if problem is :changed_elsewhere {
      "Press Shift-O to overwrite it"
    } else {
      "Still trying"
    }

    ui.text("NOT SAVED: {problem}. {remedy}.", style: Style { color: :red, bold: true })
  }
}

pub fn show(edit state: App) {
  verdict(state.work)
  match state.cursor {
    :week(week, field) => weeks_page.show(edit state, week, field)
    :setting(setting) => cavern_page.show(edit state, Int(setting))
    :band(band, _) => cavern_page.show(edit state, Setting.all.size + band)
  }

  if state.shortening_to is some(count) { return shortening.ask(edit state, count) }
  if not state.held.is_empty() { return waiting.hold_keys(edit state) }

  keys.entry_line(state)
  ui.key_help()

  if keys.is_command(state, 'u', "undo") { state.undo() }
  if ui.is_pressed(:char('?'), help: "help") { state.shows_help = true }
  if keys.is_command(state, 'q', "quit") { ui.quit() }
  keys.enter_before_moving(edit state)
  keys.handle_entry(edit state)
  if state.shows_help and help.show() { state.shows_help = false }
}

fn verdict(work: Work) {
  forecast =
    work.forecast else return page.steady_lines("Working out the plan.", Style { bold: true })
  color: tui.Color = match forecast.outcome {
    :planned(_) => if records.has_fallen_short(forecast.season) { :yellow } else { :green }
    :blocked(_) => :red
  }

  page.steady_lines(words.verdict(forecast), Style { color, bold: true })
}
