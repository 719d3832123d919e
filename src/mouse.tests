// Clicks and the wheel.
import ./driver { Driver, example, typing }
import ./entries { BandField, Cell, WeekField }
import ./keystrokes {
  click, click_on_capacity, end, right, to_last_band, to_weeks, wheel_down, wheel_on_capacity,
}
import ./model
import ./season { Week }
import ./starting
import ./waiting { after_turns }

// Returns a click under this title, in the row that starts with this word.
fn Driver.click_on(self, first_word: Str, title: Str) -> Text {
  lines = @screen.lines()
  top = lines.find_where(line => line.contains(title)) else panic("there's no {title}")
  row = lines[top..].find_where(line => line.words().first() == first_word)
    else panic("it's hidden")
  click(lines[top].find_bytes(title) else 0, top + row)
}

test "a click chooses the column too, or keeps it if that can't be edited" {
  shown = typing("", example())
  keys = shown.click_on("5", "Promise") + "40\r"
  typed = typing(keys, example())
  expect typed.season().weeks[4] == Week { price: 28.75, promise: 40 }
  expect typed.says("€12,193.40")
  expect typing(keys + shown.click_on("2", "Safe open"), example()).app().cursor
    == :week(1, :promise)
}

test "a click chooses one of a band's figures" {
  on_band = typing("\t", example()).click_on("250", "Most withdrawn")
  expect typing("\t{on_band}60\r", example()).says("€12,593.55")
}

test "a click on a setting's title chooses that setting" {
  on_title = typing("\t", example()).click_on("Final", "Final stock")
  typed = typing("\t{on_title}300\r", example())
  expect typed.season().final_stock == 300 and typed.says("Best profit: €5,396.30")
}

test "a click in the same row enters what was typed, and goes nowhere if that's refused" {
  on_trial = typing("", example()).click_on("1", "Trial")
  typed = typing("35{on_trial}10\r", example())
  expect typed.season().weeks[0] == Week { price: 35, trial: 10 } and typed.says("€12,323.80")

  refused = typing("3q{on_trial}", example())
  expect refused.says("A price is from") and refused.app().cursor == :week(0, :price)
}

// Returns the title that this column of the screen is under, going by the right end of each. The
// space that parts two of the table's columns is under neither.
fn title_over(header: Str, titles: [Str], column: Int, gap: Int) -> Size? {
  var start = 0
  for at, title in titles {
    after = start + (header[start..].find_bytes(title) else continue) + title.size
    if start + gap <= column < after { return at }
    start = after
  }

  none
}

// Clicks in the row that starts with this word, and checks that an unfinished entry stays in its
// own cell, and that the next would go to `wanted`.
fn check_click(shown: Driver, place: (Text, Int), wanted: Cell, is_on_cursor: Bool) {
  (first_word, column) = place
  before = shown.app()
  for entry in ["", "70", "7k"] {
    var typed = copy shown
    typed.press(entry)
    row = typed.screen.lines().find_where(line => line.words().first() == first_word)
      else panic("it's hidden")
    typed.press(click(column, row))
    state = typed.app()
    if not entry.is_empty() and (is_on_cursor or entry == "7k") {
      expect state.typed == entry and state.cursor == before.cursor
      expect state.season() == before.season() and state.notice.is_empty() == is_on_cursor
      continue
    }

    entered = if entry.is_empty() {
      before.season()
    } else {
      entries.with_entry(before.season(), before.cursor, entry)
    }

    expect state.season() == entered and state.cursor == wanted and state.typed is none
  }
}

type Wide = Int where 48 <= it <= 100

test "a click anywhere in a week's row goes to the cell under it, or keeps the column" (
  columns: Wide,
  column_choice: u8,
  row_choice: u8,
  has_promise: Bool,
) {
  start = if has_promise { WeekField.promise } else { :price }
  before = typing(end + right.repeat(Int(start)), starting.blank(model.monday), columns)
  lines = before.screen.lines()
  top = lines.find_where(line => line.starts_with("Wk ")) else panic("there's no header")
  titles = [
    "Wk", "Starts", "Price", "Closed", "Promise", "Trial", "Safe open", "Open", "Limits", "Flow",
  ]

  for column in Int(column_choice % 4)..columns - 1 by 4 {
    field: WeekField? = match title_over(lines[top], titles, column, gap: 1).map(at => titles[at]) {
      some("Price") => :price
      some("Closed") => :closure
      some("Promise") => :promise
      some("Trial") => :trial
      some("Flow") => :actual
      else => none
    }

    for above in [0, 1 + row_choice % 9] {
      wanted = Cell.week(51 - above, field else start)
      is_on_cursor = above == 0 and field == start
      check_click(before, ("{52 - above}", column), wanted, is_on_cursor)
    }
  }
}

test "a click anywhere in a band's row goes to the figure under it, or keeps the column" {
  columns = each(40, 45, 50, 80)
  before = typing(to_last_band + right, columns: columns)
  lines = before.screen.lines()
  top = lines.find_where(line => line.contains("From stock")) else panic("there's no header")
  titles = BandField.all.map(field => field.title)
  for column in 0..columns - 1 {
    field = title_over(lines[top], titles, column, gap: 0).map(at => BandField.all[at])
    for band in 0..2 {
      wanted = Cell.band(band, field else :max_added)
      is_on_cursor = band == 1 and field == :max_added
      check_click(before, ("{50 * band}", column), wanted, is_on_cursor)
    }
  }
}

test "the mouse neither answers the question nor moves the cursor" {
  typed = typing("{to_weeks}2\r{each(click_on_capacity, wheel_on_capacity)}")
  expect typed.screen.contains("Drop week 3") and typed.highlighted == "3"
}

test "the mouse waits its turn behind a command that needs the plan" {
  (on_promise, beside_it, wheel) = (click(25, 8), click(0, 11), wheel_down(0, 8))
  keys: List<Text> = ["50\r", "l", on_promise, "40", beside_it, "5", wheel, "6\r"]
  (late, _) = after_turns(keys.map(key => (key, 0)))
  weeks = late.season().weeks
  expect weeks[1].trial == -35 and weeks[4].promise == 40 and weeks[7].promise == 5
  expect late.season() == after_turns(keys.map(key => (key, 1))).0.season()
}
