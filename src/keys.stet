// The keys that type an entry or move the cursor, on either page, and the line that shows the
// entry.
import extra/term_ui as ui
import extra/tui { Style }
import ./app { App }
import ./words

// While an entry is unfinished, a letter is part of it. The line of keys then leaves it out too.
pub fn is_command(app: App, letter: Char, description: Str = "") -> Bool {
  app.typed is none and ui.is_pressed(:char(letter), help: description)
}

pub fn entry_line(app: App) {
  if not app.notice.is_empty() {
    ui.text(app.notice, style: Style { color: :red, bold: true })
  }

  prompt = words.prompt(app.cursor)
  text = app.typed else return ui.label(prompt, style: Style { dim: true })
  ui.with_size(height: :fixed(1), (columns, _) => {
    // The prompt gives way to the entry, and then the entry's start gives way to its end.
    entry = "{text}_"
    room = columns - tui.display_width(entry)
    line = if room > 2 { "{tui.truncate(prompt, room - 2)}: {entry}" } else { entry }
    ui.label(line, style: Style { color: :yellow, bold: true }, first_column: max(-room, 0))
  })
}

// A key that moves enters what was typed even if it has nowhere to go, or the next digit would join
// the same entry. It goes no further if the entry is refused. This also notes when Enter was last
// pressed, which shortening.stet needs.
pub fn enter_before_moving(edit app: App, edit last_enter: Duration?, shows_help: Bool) {
  ui.intercept_keys(event => {
    :key(key, _) = event else return false
    if key is :enter { last_enter = ui.elapsed() }
    is_move =
      key is :enter | :tab | :up | :down | :left | :right | :home | :end | :page_up | :page_down
    is_move and not shows_help and not app.finish_entry()
  })
}

// Every character that isn't a command goes into the entry, even if no number has it. Dropping the
// k of "5k" would enter 5. So this has to come after all the commands.
pub fn handle_entry(edit app: App) {
  is_typing = app.typed is not none
  if ui.is_pressed(:backspace) or ui.is_pressed(:char('h'), mods: :ctrl) { app.erase_char() }
  if ui.is_pressed(:enter, help: if is_typing { "accept" } else { "" }) { app.step(1, 0) }
  if ui.is_pressed(:escape, help: if is_typing { "drop it" } else { "" }) { app.cancel() }
  if ui.is_pressed(:delete) { app.delete() }

  // An Enter that's typed before the screen appears comes as a line feed, which is Ctrl-J. One that
  // follows a carriage return mustn't skip a row.
  if is_typing and ui.is_pressed(:char('j'), mods: :ctrl) { app.step(1, 0) }
  if ui.is_pressed(:left) { app.step(0, -1) }
  if ui.is_pressed(:right) { app.step(0, 1) }
  ui.on_event(event => {
    match event {
      :key(:char(char), :plain | :shift) => app.type_char(char)
      // A terminal that doesn't use UTF-8 sends these for a character such as ½.
      :unknown(bytes) if not bytes.is_ascii() => app.type_char('\u{fffd}')
      :paste(text) => app.paste(text)
      else => return false
    }

    true
  })
}
