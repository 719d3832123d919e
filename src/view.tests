// A Session runs the view with no terminal.
import ./driver { Driver, every_kind_of_cell, example, in_use, three_weeks, typing, weeks_after }
import ./keystrokes {
  Keys, backspace, delete, down, end, escape, left, moving_keys, printable_chars, right,
  to_capacity, to_fee, to_flow, to_last_band, to_promise, to_trial, up,
}
import ./model
import ./season { Band, Cavern, Season, Week }

test "the screen has the verdict, the table and the selected week's details" {
  typed = typing(down)
  expect typed.screen.contains("Every promise is kept. Best profit: €230.00")
  expect typed.screen.contains(
    " 2 12 Apr 25.00      ·       ·     ·    40–100   55 +5/-10   -5    50"
  )
  expect typed.screen.contains("Safe opening stock for week 2 (12 Apr): 40–100. Limits: +5/-10.")
  expect typed.screen.contains("Trials that work here: -5 to +10.")
  expect typed.highlighted == "25.00"
}

test "Enter goes down a column, and an arrow enters what was typed too" {
  expect weeks_after("1\r2,5\r3{up}").map(week => "{week.price}") == ["1.00", "2.50", "3.00"]
  expect weeks_after("7{right}")[0].price == 7
}

test "Backspace works on a terminal that sends it as Ctrl-H" {
  expect weeks_after("12\x083\r")[0].price == 13
}

test "Enter works if it was typed while the program was starting, and so came as a line feed" {
  expect weeks_after("1\n2\n").map(week => "{week.price}") == ["1.00", "2.00", "30.50"]
}

test "an arrow enters what was typed even if it has nowhere to go" {
  expect weeks_after("{end}5{down}")[2].price == 5
}

test "every key that moves enters what was typed, from any edge and with any modifier" {
  (to_cell, entry) = each(
    ("", "7.00"),
    (down + to_promise, "7"),
    (end + to_trial, "7"),
    (to_flow, "7"),
    ("\t", "2028-01-03"),
    (to_fee, "7.00"),
    (to_last_band + right + right, "7"),
  )
  before = typing(to_cell + entry)
  for key in moving_keys {
    for mods in [tui.Mods.plain, :shift, :ctrl, :alt] {
      var moved = copy before
      moved.send(:key(key, mods))
      expect moved.app().typed is none
      expect entries.text_in(moved.season(), before.app().cursor) == entry
    }
  }
}

test "keys mean the same however a terminal sends Enter and Backspace" (keys: Keys) {
  // This makes entries of two digits, and corrects some of them.
  spelled = keys.map(key => "{key % 10}{if key % 3 == 0 { "9<" } else { "" }}{key / 26}>").join("")
  usual = typing(spelled.replace(">", "\r").replace("<", backspace)).app()
  other = typing(spelled.replace(">", each("\n", "\r\n")).replace("<", "\x08")).app()
  expect other.season() == usual.season() and other.cursor == usual.cursor
}

test "the cursor stops at the table's edges" {
  expect typing("{left}{up}").app().cursor == :week(0, :price)
  expect typing("{to_flow}{right}\r\r\r").app().cursor == :week(2, :actual)
}

test "Backspace corrects an entry or a cell, Esc drops the entry, and Delete clears the cell" {
  expect weeks_after("12{backspace}3\r")[0].price == 13
  expect weeks_after("{backspace}5\r")[0].price == 20.05
  expect weeks_after("99{escape}\r") == three_weeks().weeks
  expect weeks_after("{end}{to_promise}{delete}")[2].promise == 0
}

test "Delete drops an unfinished entry, and also clears the cell or removes the band" {
  cleared = typing("35{delete}").app()
  expect cleared.typed is none and cleared.season().weeks[0].price == 0

  removed = typing("{to_last_band}3{delete}").app()
  expect removed.typed is none and removed.season().cavern.bands.size == 1
}

test "a refused entry stays, to be corrected" {
  typed = typing("{to_promise}1.5{each("\r", down, left, "\t")}")
  expect typed.season() == three_weeks() and typed.app().cursor == :week(0, :promise)
  expect typed.screen.contains("Enter whole units") and typed.screen.contains("delivery: 1.5_")
  expect not typed.has_quit()
}

test "a key that no number has is shown, and the entry is refused" {
  (to_cell, entry) = each(
    ("", "1e3"),
    ("", "31€"),
    (to_promise, "5k"),
    (to_promise, "1 000"),
    (to_promise, "1O0"),
    (to_trial, "−20"),
    (to_capacity, "1x000"),
  )
  typed = typing("{to_cell}{entry}\r")
  expect typed.season() == three_weeks() and not typed.app().notice.is_empty()
  expect typed.screen.contains(": {entry}_") and typed.screen.contains(typed.app().notice)
}

test "an x in the middle of a price doesn't free the locked weeks" {
  keys = "l{down}l{down}l{down}1x000\r"
  refused = typing(keys, example())
  expect refused.screen.contains("A price is from") and refused.screen.contains(": 1x000_")

  dropped = typing(keys + escape, example())
  weeks = dropped.season().weeks
  expect weeks[3].price == 29.40 and weeks[..3].map(week => week.trial) == [-35, -35, 29]
  expect dropped.screen.contains("€12,417.30")
}

test "a q in the middle of a price doesn't quit, and can be corrected" {
  slipped = typing("3q", example())
  expect not slipped.has_quit() and slipped.screen.contains(": 3q_")

  corrected = typing("3q{backspace}1\r", example())
  expect corrected.season().weeks[0].price == 31 and corrected.screen.contains("€12,410.30")

  ended = typing("3q{backspace}1\ruq", example())
  expect ended.season().weeks[0].price == 31.20 and ended.has_quit()
}

test "an entry with a command's letter in it is refused" {
  (to_cell, entry) = each(
    ("", "3u5"),
    ("", "30ct"),
    (to_promise, "3d0"),
    (to_trial, "40l"),
    (to_flow, "40l"),
    (to_flow, "4r0"),
    (to_capacity, "15a0"),
  )
  typed = typing("{to_cell}{entry}\r", example())
  expect typed.season() == example() and not typed.app().notice.is_empty()
  expect typed.screen.contains(": {entry}_")
}

test "in an unfinished entry, every character but ? is added to it and does nothing else" {
  var before = in_use(each(every_kind_of_cell()))

  // The entry is begun, begun by Backspace, erased, refused, or left open behind the help.
  before.press(each("3", backspace, "3{backspace}", "3k\r", "3?{escape}"))
  entry = before.app().typed else panic("the entry is unfinished")
  for char in printable_chars().filter(char => char != '?') {
    var typed = copy before
    typed.press("{char}")
    expect typed.app().typed == "{entry}{char}" and not typed.has_quit()
    expect typed.season() == before.season() and typed.app().cursor == before.app().cursor
  }
}

test "every character that isn't a command of its page begins an entry" {
  (to_page, commands) = each(("", "clrdxuq?"), ("\t", "auq?"))
  for char in printable_chars() {
    expect (typing("{to_page}{char}").app().typed == "{char}") == not commands.char_list().has(char)
  }
}

fn key_line(keys: Str) -> Text { typing(keys).screen.lines().last() else panic("it's empty") }

test "the line of keys offers Enter and Esc in place of the letters" {
  expect key_line("")
    == "c closure  l lock  r record  d copy down  tab cavern  u undo  ? help  q quit"
  expect key_line("3") == "tab cavern  ? help  enter accept  escape drop it"
  expect key_line("3{escape}") == key_line("")
  expect key_line("\t{end}{backspace}")
    == "delete remove the band  tab weeks  ? help  enter accept  escape drop it"
}

// Reads a sign and digits, with one mark and at most `places` digits after it if that isn't 0. The
// result counts in the last of those places.
fn plain_number(chars: [Char], places: Int) -> Int? {
  var number = 0, has_digit = false, decimals: Int? = none
  for at, char in chars {
    if char.to_digit(10) is some(digit) {
      (number, has_digit, decimals) = (10 * number + digit, true, decimals.map(count => count + 1))
    } else if char is '.' | ',' and decimals is none and places > 0 {
      decimals = 0
    } else if at > 0 or char is not '+' | '-' {
      return none
    }
  }

  if not has_digit or (decimals else 0) > places { return none }
  number * Int(10).pow(places - (decimals else 0)) * if chars[0] == '-' { -1 } else { 1 }
}

test "keys enter just the number that they spell, or are refused with a notice" (keys: Keys) {
  alphabet = "0123456789012345--+.,eEk −'".char_list()
  chars = keys.map(key => alphabet[key % alphabet.size])
  (to_cell, places, low, high) = each(
    ("", 2, -99_999_999, 99_999_999),
    (to_promise, 0, 0, 100_000),
    (to_trial, 0, -100_000, 100_000),
    (to_fee, 2, 0, 99_999_999),
  )
  state = typing(to_cell + chars.map(char => "{char}").join("") + "\r").app()
  week = state.season().weeks[0]
  if plain_number(chars, places) is some(number) and low <= number <= high {
    held: Int? = if to_cell == to_fee {
      state.season().injection_fee.units
    } else if places == 2 {
      week.price.units
    } else if low == 0 {
      week.promise
    } else {
      week.trial
    }

    expect held == number and state.notice.is_empty()
  } else {
    expect state.season() == three_weeks() and not state.notice.is_empty()
  }
}

test "Backspace takes back a whole character" {
  expect weeks_after("{to_trial}−{backspace}-2\r")[0].trial == -2
}

test "a trial locks its week, and the others are filled around it" {
  forecast = typing("{to_trial}3\r").forecast()
  expect List.filled_by(3, week => forecast.move(week)?.flow() else 99) == [3, 2, -10]
}

test "a promise that can't be kept takes the plan away at once" {
  screen = typing("{end}{to_promise}11\r").screen
  expect screen.contains("No plan: the promises can't all be met. In week 3 (19 Apr), 11 is")
  expect screen.contains("!3 19 Apr") and not screen.contains("profit")
}

test "c goes through the closures" {
  closures = ["c", "cc", "ccc", "cccc"].map(keys => weeks_after(keys)[0].closure)
  expect closures == [:injection, :withdrawal, :both, :open]
}

test "l locks a week at the plan's flow or frees it, and x frees them all" {
  expect weeks_after("l")[0].trial == 10 and weeks_after("ll")[0].trial is none
  expect weeks_after("l{down}lx") == three_weeks().weeks
  expect typing("{end}cc{up}l").screen.contains("There's no plan to lock this week at.")
  expect typing("{end}cc{up}ll").app().notice == "There's no plan to lock this week at."
}

test "d copies a cell down, as far as the last week" {
  expect weeks_after("{to_promise}2\r{up}ddd").all(week => week.promise == 2)
  expect weeks_after("{right}cd")[1].closure == :injection
}

test "u takes back each change" {
  expect weeks_after("1\r2\ru").map(week => week.price) == [1, 25, 30.50]
  typed = typing("1\r2\ruuu")
  expect typed.season() == three_weeks() and typed.app().cursor == :week(0, :price)
  expect typed.screen.contains("There's nothing to undo.")
}

test "the table scrolls to the last week" {
  typed = typing(end, example())
  expect typed.screen.contains("52 27 Mar") and typed.highlighted == "32.95"
}

test "a range with many gaps leaves room for the table" {
  // Nothing can be withdrawn from a stock of 500, so each later promise makes one more gap.
  bands: List<Band> = [
    Band { from: 0, max_added: 2000, max_withdrawn: 7 },
    Band { from: 500, max_added: 2000, max_withdrawn: 0 },
    Band { from: 501, max_added: 2000, max_withdrawn: 7 },
  ]

  first = Week { trial: each(none, 1200) }
  season = Season {
    first_day: model.monday,
    cavern: Cavern { capacity: 2000, bands },
    weeks: [first] + List.filled(155, Week { promise: 7 }),
  }

  screen = typing("", season).screen
  expect screen.contains("Wk Starts") and screen.contains("10  7 Jun")
}

test "Tab goes to the cavern's page, and back to the same cell" {
  typed = typing("{down}{right}\t")
  expect typed.screen.contains("Opening stock              45")
    and typed.highlighted == "2027-04-05"
  expect typed.screen.contains("50               5              10   for 50–100")
  expect typing("{down}{right}\t\t").app().cursor == :week(1, :closure)
}

test "the settings are entered like any other cell" {
  season = typing("\t2028-01-03\r5\r200\r60\r70\r").season()
  expect "{season.first_day}" == "2028-01-03" and season.weeks.size == 5
  expect season.cavern.capacity == 200 and season.opening_stock == 60 and season.final_stock == 70
}

test "a changed limit changes the verdict" {
  expect typing("{to_last_band}{right}{right}7\r").screen.contains("at most 7 can be delivered")
}

test "bands are added and removed, but the first one stays" {
  expect typing("\ta").app().cursor == :band(2, :from)
  expect typing("\ta{delete}").season() == three_weeks()
  typed = typing("{to_last_band}{delete}{delete}")
  expect typed.season().cavern.bands.size == 1
  expect typed.screen.contains("The first band has to start at 0.")
}

test "whatever is pressed, the cursor is on a cell and undo leads back" (choices: List<u8>) {
  var typed = typing("")
  for choice in choices {
    events = typed.session.active_events().filter(event => event is not :key(:char('q'), _))
      + "0123456789+-.,ky".char_list().map(char => tui.Event.key(:char(char), :plain))
    typed.send(events[choice % events.size])
    _ = entries.text_in(typed.season(), typed.app().cursor)  // This panics if there's no such cell.
  }

  edit state = typed.app()
  state.cancel()
  state.keep_weeks()
  for _ in 0..=2 * choices.size { state.undo() }
  expect state.season() == three_weeks()
}

test "a screen of any size can be drawn" (columns: u8, rows: u8, shows_cavern: Bool) {
  var driver = Driver.new(three_weeks(), (Int(columns), Int(rows)))
  if shows_cavern { driver.app().switch_page() }
  driver.press("")
}

test "? shows all of the help, which takes the keys until it's closed" {
  typed = typing("?5{delete}c")
  expect typed.screen.contains("Maintenance stops") and typed.screen.contains("saved as it's made")
  expect typed.screen.contains("what really flowed") and typed.screen.contains("Record every week")
  expect typed.season() == three_weeks() and typed.app().typed is none
  closed = typing("?{each(escape, "q")}")
  expect not closed.screen.contains("Maintenance stops") and not closed.has_quit()
}

test "until there's a plan, the table has just my own figures, in the columns where they were" {
  planned = typing("{to_flow}-30\r{left}0\r", example())
  var waiting = typing("{to_flow}-30\r{left}", example())
  waiting.plans_at_once = false
  waiting.press("0\r")
  lines = waiting.screen.lines().map(line => Text(line.trim_suffix("┃").trim_end()))
  expect lines[..6] == [
    "Working out the plan.",
    "",
    planned.screen.lines()[2],
    " 1  5 Apr 31.20      ·       ·     ·                         -30",
    " 2 12 Apr 30.65      ·       ·     0",
    " 3 19 Apr 29.90      ·       ·     ·",
  ]

  expect not lines.any(line => line.contains("Safe opening") or line.contains("Trials"))
}
