// The whole screen: which parts it has, and the order in which they get each key.
import extra/term_ui as ui
import extra/tui { Style }
import ./app { App }
import ./cavern_page
import ./document { Document }
import ./entries { Setting }
import ./help
import ./keys
import ./page
import ./records
import ./saving
import ./shortening
import ./waiting { Queue }
import ./weeks_page
import ./words
import ./work { Work }

// The cursor is one cell in reverse video, so its row is only bold.
pub const theme = ui.Theme { selection: Style { bold: true } }

pub data State {
  app: App,
  document: Document,
  queue: Queue = Queue.new(),
  size: (Int, Int) = (0, 0),
}

pub fn State.new(take work: Work, take document: Document) -> State {
  State { app: App.new(work), document }
}

pub fn show(edit state: State) {
  ui.with_size((columns, rows) => {
    state.size = (columns, rows)
    saving.title_bar(state.document, state.app.work)
    saving.overwrite_key(edit state.document, state.app)
    below_title(edit state)
  })
}

fn below_title(edit state: State) {
  verdict(state.app.work)
  match state.app.cursor {
    :week(week, field) => weeks_page.show(edit state.app, edit state.queue, week, field)
    :setting(setting) => cavern_page.show(edit state.app, edit state.queue, Int(setting))
    :band(band, _) => cavern_page.show(edit state.app, edit state.queue, Setting.all.size + band)
  }

  if state.app.shortening_to is some(count) { return shortening.ask(edit state.app, count) }
  if not state.queue.is_empty() { return state.queue.hold_keys() }

  keys.entry_line(state.app)
  ui.key_help()

  if keys.is_command(state.app, 'u', "undo") { state.app.undo() }
  if ui.is_pressed(:char('?'), help: "help") { state.app.shows_help = true }
  if keys.is_command(state.app, 'q', "quit") { ui.quit() }
  keys.enter_before_moving(edit state.app)
  keys.handle_entry(edit state.app)
  if state.app.shows_help and help.show() { state.app.shows_help = false }
}

fn verdict(work: Work) {
  forecast =
    work.forecast else return page.steady_lines("Working out the plan.", Style { bold: true })
  color: tui.Color = match forecast.outcome {
    :planned(_) => if records.has_fallen_short(forecast.season) { :yellow } else { :green }
    :blocked(_) => :red
  }

  page.steady_lines(words.verdict(forecast), Style { color, bold: true })
}
