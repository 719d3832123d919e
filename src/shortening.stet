// The question that's asked before weeks are dropped from the season.
import extra/term_ui as ui
import extra/tui { Style }
import ./app { App }
import ./words

// Some terminals send a line feed after Enter. One that comes this soon isn't a key of its own.
const line_feed_delay = 50ms

// Takes every key but Ctrl-C, before the page or the title bar's Shift-O can act on it.
pub fn ask(edit app: App, count: Size, last_enter: Duration?) {
  question = words.shortening_question(app.season(), count)
  ui.text(question, style: Style { color: :yellow, bold: true })
  ui.text("Press y to drop, or any other key to keep the season as it is.")

  is_just_after_enter = last_enter is some(at) and ui.elapsed() - at < line_feed_delay
  ui.intercept_keys(event => {
    match event {
      :key(:char('c'), :ctrl) => return false
      :key(:char('j'), :ctrl) if is_just_after_enter => {}
      :key(:char('y'), :plain) => app.drop_weeks()
      :key(_, _) | :paste(_) => app.keep_weeks()
      else => return false
    }

    true
  })

  // A key that the terminal library has no name for can't be intercepted.
  ui.on_event(event => {
    if event is :unknown(_) { app.keep_weeks() }
    event is :unknown(_)
  })
}
