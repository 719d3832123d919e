// The question before weeks are dropped. main.tests has what is saved meanwhile.
import extra/tui
import ./driver { example, three_weeks, typing }
import ./keystrokes {
  click_on_capacity, ctrl_down, down, end, home, left, moving_keys, page_down, page_up, pasted,
  printable_chars, recorded_until, right, shift_tab, to_weeks, up, wheel_on_capacity,
}
import ./model
import ./season { Season, Week }
import ./starting

test "shortening the season asks before it drops promises" {
  asked = typing("{to_weeks}5\r", example())
  expect asked.season() == example() and asked.screen.contains("€12,417.30")
  expect asked.screen.contains("Drop weeks 6 to 52, with 16 promises and no locked week?")

  kept = typing("{to_weeks}5\r\r", example())
  expect kept.season() == example() and not kept.screen.contains("Drop weeks")

  dropped = typing("{to_weeks}5\r\r5\ry", example())
  expect dropped.season().weeks.size == 5 and dropped.screen.contains("€160.75")

  undone = typing("{to_weeks}5\r\r5\ryu", example())
  expect undone.season() == example() and undone.screen.contains("€12,417.30")
}

test "shortening the season moves the cursor, and can be undone" {
  expect typing("{end}\t{down}1\ty\t").app().cursor == :week(0, :price)
  expect typing("{end}\t{down}1\ty\tu").season() == three_weeks()
}

test "it asks about weeks that hold only prices, but not about empty ones" {
  asked = typing("{to_weeks}49{down}", example())
  expect asked.screen.contains("Drop weeks 50 to 52, with no promise and no locked week?")

  dropped = typing("{to_weeks}49{down}y", example())
  expect dropped.season().weeks.size == 49 and dropped.screen.contains("€12,294.05")

  blank = typing("{to_weeks}40\r", starting.blank(model.monday))
  expect blank.season().weeks.size == 40 and not blank.screen.contains("Drop weeks")
}

test "it asks about weeks that hold only records, and says how many" {
  blank = starting.blank(model.monday)
  (count, question) = each(
    (6, "Drop weeks 7 to 52, with no promise, no locked week and 4 recorded weeks?"),
    (9, "Drop weeks 10 to 52, with no promise, no locked week and 1 recorded week?"),
  )
  keys = "{recorded_until(10)}{to_weeks}{count}\r"
  expect typing(keys, blank).says(question) and typing(keys + "n", blank).records().size == 10
  expect typing(keys + "y", blank).records().size == count
  expect typing(keys + "yu", blank).records().size == 10
  expect typing("{recorded_until(10)}{to_weeks}10\r", blank).season().weeks.size == 10
}

// Each of these finishes an entry.
const ways_to_enter = [
  "\r",
  "\n",
  "\r\n",
  "\t",
  shift_tab,
  up,
  down,
  left,
  right,
  home,
  end,
  page_up,
  page_down,
  ctrl_down,
  click_on_capacity,
  wheel_on_capacity,
]

test "every way to enter it asks, and leaves the cursor on Weeks" {
  keys = "{to_weeks}2{each(ways_to_enter)}"
  expect typing(keys).screen.contains("Drop week 3, with 1 promise and no locked week?")
  expect typing(keys + each("y", "n")).app().cursor == :setting(:week_count)
}

type Content = empty | price | negative_price | closure | promise | trial | trial_of_zero
type Contents = List<Content> where 1 <= it.size <= 6

table week_holding(content: Content) -> Week {
  :empty          => Week {}
  :price          => Week { price: 0.01 }
  :negative_price => Week { price: -0.01 }
  :closure        => Week { closure: :withdrawal }
  :promise        => Week { promise: 1 }
  :trial          => Week { trial: -1 }
  :trial_of_zero  => Week { trial: 0 }
}

fn how_many(count: Int, noun: Str) -> Text {
  ["no {noun}", "1 {noun}", "{count} {noun}s"][min(count, 2)]
}

test "however Weeks is changed, it asks exactly when a week that would go holds something" (
  contents: Contents,
  choice: u8,
  way: u8,
) {
  season = model.two_bands(contents.map(week_holding), opening_stock: 45)
  count = 1 + choice % (contents.size + 1)
  ways = ways_to_enter.map(key => "{count}{key}") + [pasted("{count}"), pasted("{count}\n")]
  keys = to_weeks + ways[way % ways.size]
  wanted = Season { ..season, weeks: (season.weeks + [Week {}]).first_items(count) }

  typed = typing(keys, season)
  going = contents[min(count, contents.size)..]
  if going.all(content => content is :empty) {
    expect typed.season() == wanted and not typed.screen.contains("Drop week")
    return
  }

  promises = going.count(content => content is :promise)
  locked = going.count(content => content is :trial | :trial_of_zero)
  weeks = if going.size == 1 { "week {count + 1}" } else { "weeks {count + 1} to {contents.size}" }
  question =
    "Drop {weeks}, with {how_many(promises, "promise")} and {how_many(locked, "locked week")}?"
  expect typed.season() == season and typed.screen.contains(question)

  agreed = typing(keys + "y", season).app()
  expect agreed.season() == wanted and agreed.cursor == :setting(:week_count)
  expect agreed.typed is none and typing(keys + "yu", season).season() == season
}

test "any key but y, or a paste, keeps the weeks and does nothing else" {
  // There's a change for u to undo.
  before = typing("7\r{to_weeks}")
  keys = moving_keys
    + [:backspace, :escape, :insert, :delete, :function(1)]
    + printable_chars().map(char => tui.Key.char(char))
  events = keys.flat_map(key => [tui.Event.key(key, :plain), :key(key, :ctrl)])
    + [:paste("y"), :paste("1"), :unknown([0xbd]), :unknown(copy "\x1b[E".bytes)]
  for event in events {
    if event is :key(:char('y'), :plain) | :key(:char('c'), :ctrl) { continue }
    var asked = copy before
    asked.press("2\r")
    expect asked.screen.contains("Drop week 3")
    asked.session.advance(1s)
    asked.send(event)
    expect asked.screen == before.screen and not asked.has_quit()
    expect asked.season() == before.season() and asked.app().cursor == before.app().cursor
  }
}
