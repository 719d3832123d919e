// The whole screen: which parts it has, and the order in which they get each key.
import extra/term_ui as ui
import extra/tui { Style }
import ./app { App }
import ./cavern_page
import ./document { Document }
import ./help
import ./keys
import ./page
import ./records
import ./saving
import ./shortening
import ./waiting { Queue }
import ./weeks_page
import ./words
import ./work { Work }

// The cursor is one cell in reverse video, so its row is only bold.
pub const theme = ui.Theme { selection: Style { bold: true } }

// The planner's work and its file, and what only the screen has to remember.
pub type State {
  pub app: App,
  pub document: Document,
  pub queue: Queue = Queue.new(),
  // The screen's columns and rows, when it was last drawn.
  pub readonly size: (Int, Int) = (0, 0),
  shows_help: Bool = false,
  // How long the program had been running at the last Enter.
  last_enter: Duration? = none,
  // How wide each of the table's columns was last drawn.
  column_widths: List<Size> = [],
}

pub fn State.new(take work: Work, take document: Document) -> State {
  State { app: App.new(work), document }
}

pub fn show(edit state: State) {
  ui.with_size((columns, rows) => {
    state.size = (columns, rows)
    saving.title_bar(state.document, state.app.work)
    saving.overwrite_key(edit state.document, state.app)
    below_title(edit state)
  })
}

fn below_title(edit state: State) {
  edit app = state.app
  edit queue = state.queue
  verdict(app.work)
  match app.cursor {
    :week(week, _) => weeks_page.show(edit app, edit queue, edit state.column_widths, week)
    :setting(_) | :band(_, _) => cavern_page.show(edit app, edit queue)
  }

  if app.shortening_to is some(count) { return shortening.ask(edit app, count, state.last_enter) }
  if not queue.is_empty() { return queue.hold_keys() }

  keys.entry_line(app)
  ui.key_help()

  if keys.is_command(app, 'u', "undo") { app.undo() }
  if ui.is_pressed(:char('?'), help: "help") { state.shows_help = true }
  if keys.is_command(app, 'q', "quit") { ui.quit() }
  keys.enter_before_moving(edit app, edit state.last_enter, state.shows_help)
  keys.handle_entry(edit app)
  if state.shows_help and help.show() { state.shows_help = false }
}

fn verdict(work: Work) {
  forecast =
    work.forecast else return page.steady_lines("Working out the plan.", Style { bold: true })
  color: tui.Color = match forecast.outcome {
    :planned(_) => if records.has_fallen_short(forecast.season) { :yellow } else { :green }
    :blocked(_) => :red
  }

  page.steady_lines(words.verdict(forecast), Style { color, bold: true })
}
