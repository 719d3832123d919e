// The screen as a whole. Each page and each subject, such as pasting, has a file of its own.
import ./driver { Driver, three_weeks, typing, weeks_after }
import ./keystrokes { backspace, delete, down, end, escape }
import ./entries

test "the screen has the verdict, the table and the selected week's details" {
  typed = typing(down)
  expect typed.screen.contains("Every promise is kept. Best profit: €230.00")
  expect typed.screen.contains(
    " 2 12 Apr 25.00      ·       ·     ·    40–100   55 +5/-10   -5    50"
  )
  expect typed.screen.contains("Safe opening stock for week 2 (12 Apr): 40–100. Limits: +5/-10.")
  expect typed.screen.contains("Trials that work here: -5 to +10.")
  expect typed.highlighted == "25.00"
}

fn key_line(keys: Str) -> Text { typing(keys).screen.lines().last() else panic("it's empty") }

test "the line of keys offers Enter and Esc in place of the letters" {
  expect key_line("")
    == "c closure  l lock  r record  d copy down  tab cavern  u undo  ? help  q quit"
  expect key_line("3") == "tab cavern  ? help  enter accept  escape drop it"
  expect key_line("3{escape}") == key_line("")
  expect key_line("\t{end}{backspace}")
    == "delete remove the band  tab weeks  ? help  enter accept  escape drop it"
}

test "u takes back each change" {
  expect weeks_after("1\r2\ru").map(week => week.price) == [1, 25, 30.50]
  typed = typing("1\r2\ruuu")
  expect typed.season() == three_weeks() and typed.app().cursor == :week(0, :price)
  expect typed.screen.contains("There's nothing to undo.")
}

test "whatever is pressed, the cursor is on a cell and undo leads back" (choices: List<u8>) {
  var typed = typing("")
  for choice in choices {
    events = typed.session.active_events().filter(event => event is not :key(:char('q'), _))
      + "0123456789+-.,ky".char_list().map(char => tui.Event.key(:char(char), :plain))
    typed.send(events[choice % events.size])
    _ = entries.text_in(typed.season(), typed.app().cursor)  // This panics if there's no such cell.
  }

  edit state = typed.app()
  state.cancel()
  state.keep_weeks()
  for _ in 0..=2 * choices.size { state.undo() }
  expect state.season() == three_weeks()
}

test "a screen of any size can be drawn" (columns: u8, rows: u8, shows_cavern: Bool) {
  var driver = Driver.new(three_weeks(), (Int(columns), Int(rows)))
  if shows_cavern { driver.app().switch_page() }
  driver.press("")
}

test "? shows all of the help, which takes the keys until it's closed" {
  typed = typing("?5{delete}c")
  expect typed.screen.contains("Maintenance stops") and typed.screen.contains("saved as it's made")
  expect typed.screen.contains("what really flowed") and typed.screen.contains("Record every week")
  expect typed.season() == three_weeks() and typed.app().typed is none
  closed = typing("?{each(escape, "q")}")
  expect not closed.screen.contains("Maintenance stops") and not closed.has_quit()
}
