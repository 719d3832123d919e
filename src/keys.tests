// Typing an entry, and moving from cell to cell.
import extra/tui
import ./driver { every_kind_of_cell, example, in_use, three_weeks, typing, weeks_after }
import ./entries
import ./keystrokes {
  Keys, backspace, delete, down, end, escape, left, moving_keys, printable_chars, right,
  to_capacity, to_fee, to_flow, to_last_band, to_promise, to_trial, up,
}

test "Enter goes down a column, and an arrow enters what was typed too" {
  expect weeks_after("1\r2,5\r3{up}").map(week => "{week.price}") == ["1.00", "2.50", "3.00"]
  expect weeks_after("7{right}")[0].price == 7
}

test "an arrow enters what was typed even if it has nowhere to go" {
  expect weeks_after("{end}5{down}")[2].price == 5
}

test "every key that moves enters what was typed, from any edge and with any modifier" {
  (to_cell, entry) = each(
    ("", "7.00"),
    (down + to_promise, "7"),
    (end + to_trial, "7"),
    (to_flow, "7"),
    ("\t", "2028-01-03"),
    (to_fee, "7.00"),
    (to_last_band + right + right, "7"),
  )
  before = typing(to_cell + entry)
  for key in moving_keys {
    for mods in [tui.Mods.plain, :shift, :ctrl, :alt] {
      var moved = copy before
      moved.send(:key(key, mods))
      expect moved.app().typed is none
      expect entries.text_in(moved.season(), before.app().cursor) == entry
    }
  }
}

test "the cursor stops at the table's edges" {
  expect typing("{left}{up}").app().cursor == :week(0, :price)
  expect typing("{to_flow}{right}\r\r\r").app().cursor == :week(2, :actual)
}

test "Backspace corrects an entry or a cell, Esc drops the entry, and Delete clears the cell" {
  expect weeks_after("12{backspace}3\r")[0].price == 13
  expect weeks_after("{backspace}5\r")[0].price == 20.05
  expect weeks_after("99{escape}\r") == three_weeks().weeks
  expect weeks_after("{end}{to_promise}{delete}")[2].promise == 0
}

test "Backspace takes back a whole character" {
  expect weeks_after("{to_trial}−{backspace}-2\r")[0].trial == -2
}

test "Delete drops an unfinished entry, and also clears the cell or removes the band" {
  cleared = typing("35{delete}").app()
  expect cleared.typed is none and cleared.season().weeks[0].price == 0

  removed = typing("{to_last_band}3{delete}").app()
  expect removed.typed is none and removed.season().cavern.bands.size == 1
}

test "Backspace works on a terminal that sends it as Ctrl-H" {
  expect weeks_after("12\x083\r")[0].price == 13
}

test "Enter works if it was typed while the program was starting, and so came as a line feed" {
  expect weeks_after("1\n2\n").map(week => "{week.price}") == ["1.00", "2.00", "30.50"]
}

test "keys mean the same however a terminal sends Enter and Backspace" (keys: Keys) {
  // This makes entries of two digits, and corrects some of them.
  spelled = keys.map(key => "{key % 10}{if key % 3 == 0 { "9<" } else { "" }}{key / 26}>").join("")
  usual = typing(spelled.replace(">", "\r").replace("<", backspace)).app()
  other = typing(spelled.replace(">", each("\n", "\r\n")).replace("<", "\x08")).app()
  expect other.season() == usual.season() and other.cursor == usual.cursor
}

test "a refused entry stays, to be corrected" {
  typed = typing("{to_promise}1.5{each("\r", down, left, "\t")}")
  expect typed.season() == three_weeks() and typed.app().cursor == :week(0, :promise)
  expect typed.screen.contains("Enter whole units") and typed.screen.contains("delivery: 1.5_")
  expect not typed.has_quit()
}

test "a key that no number has is shown, and the entry is refused" {
  (to_cell, entry) = each(
    ("", "1e3"),
    ("", "31€"),
    (to_promise, "5k"),
    (to_promise, "1 000"),
    (to_promise, "1O0"),
    (to_trial, "−20"),
    (to_capacity, "1x000"),
  )
  typed = typing("{to_cell}{entry}\r")
  expect typed.season() == three_weeks() and not typed.app().notice.is_empty()
  expect typed.screen.contains(": {entry}_") and typed.screen.contains(typed.app().notice)
}

// Reads a sign and digits, with one mark and at most `places` digits after it if that isn't 0. The
// result counts in the last of those places.
fn plain_number(chars: [Char], places: Int) -> Int? {
  var number = 0, has_digit = false, decimals: Int? = none
  for at, char in chars {
    if char.to_digit(10) is some(digit) {
      (number, has_digit, decimals) = (10 * number + digit, true, decimals.map(count => count + 1))
    } else if char is '.' | ',' and decimals is none and places > 0 {
      decimals = 0
    } else if at > 0 or char is not '+' | '-' {
      return none
    }
  }

  if not has_digit or (decimals else 0) > places { return none }
  number * Int(10).pow(places - (decimals else 0)) * if chars[0] == '-' { -1 } else { 1 }
}

test "keys enter just the number that they spell, or are refused with a notice" (keys: Keys) {
  alphabet = "0123456789012345--+.,eEk −'".char_list()
  chars = keys.map(key => alphabet[key % alphabet.size])
  (to_cell, places, low, high) = each(
    ("", 2, -99_999_999, 99_999_999),
    (to_promise, 0, 0, 100_000),
    (to_trial, 0, -100_000, 100_000),
    (to_fee, 2, 0, 99_999_999),
  )
  state = typing(to_cell + chars.map(char => "{char}").join("") + "\r").app()
  week = state.season().weeks[0]
  if plain_number(chars, places) is some(number) and low <= number <= high {
    held: Int? = if to_cell == to_fee {
      state.season().injection_fee.units
    } else if places == 2 {
      week.price.units
    } else if low == 0 {
      week.promise
    } else {
      week.trial
    }

    expect held == number and state.notice.is_empty()
  } else {
    expect state.season() == three_weeks() and not state.notice.is_empty()
  }
}

test "an x in the middle of a price doesn't free the locked weeks" {
  keys = "l{down}l{down}l{down}1x000\r"
  refused = typing(keys, example())
  expect refused.screen.contains("A price is from") and refused.screen.contains(": 1x000_")

  dropped = typing(keys + escape, example())
  weeks = dropped.season().weeks
  expect weeks[3].price == 29.40 and weeks[..3].map(week => week.trial) == [-35, -35, 29]
  expect dropped.screen.contains("€12,417.30")
}

test "a q in the middle of a price doesn't quit, and can be corrected" {
  slipped = typing("3q", example())
  expect not slipped.has_quit() and slipped.screen.contains(": 3q_")

  corrected = typing("3q{backspace}1\r", example())
  expect corrected.season().weeks[0].price == 31 and corrected.screen.contains("€12,410.30")

  ended = typing("3q{backspace}1\ruq", example())
  expect ended.season().weeks[0].price == 31.20 and ended.has_quit()
}

test "an entry with a command's letter in it is refused" {
  (to_cell, entry) = each(
    ("", "3u5"),
    ("", "30ct"),
    (to_promise, "3d0"),
    (to_trial, "40l"),
    (to_flow, "40l"),
    (to_flow, "4r0"),
    (to_capacity, "15a0"),
  )
  typed = typing("{to_cell}{entry}\r", example())
  expect typed.season() == example() and not typed.app().notice.is_empty()
  expect typed.screen.contains(": {entry}_")
}

test "in an unfinished entry, every character but ? is added to it and does nothing else" {
  var before = in_use(each(every_kind_of_cell()))

  // The entry is begun, begun by Backspace, erased, refused, or left open behind the help.
  before.press(each("3", backspace, "3{backspace}", "3k\r", "3?{escape}"))
  entry = before.app().typed else panic("the entry is unfinished")
  for char in printable_chars().filter(char => char != '?') {
    var typed = copy before
    typed.press("{char}")
    expect typed.app().typed == "{entry}{char}" and not typed.has_quit()
    expect typed.season() == before.season() and typed.app().cursor == before.app().cursor
  }
}

test "every character that isn't a command of its page begins an entry" {
  (to_page, commands) = each(("", "clrdxuq?"), ("\t", "auq?"))
  for char in printable_chars() {
    expect (typing("{to_page}{char}").app().typed == "{char}") == not commands.char_list().has(char)
  }
}
