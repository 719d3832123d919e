// The cavern's settings and bands. The fee is in fee.tests, and Weeks in shortening.tests.
import ./driver { example, three_weeks, typing }
import ./keystrokes { delete, down, end, right, to_capacity, to_last_band, up }

test "Tab goes to the cavern's page, and back to the same cell" {
  typed = typing("{down}{right}\t")
  expect typed.screen.contains("Opening stock              45")
    and typed.highlighted == "2027-04-05"
  expect typed.screen.contains("50               5              10   for 50–100")
  expect typing("{down}{right}\t\t").app().cursor == :week(1, :closure)
}

test "the settings are entered like any other cell" {
  season = typing("\t2028-01-03\r5\r200\r60\r70\r").season()
  expect "{season.first_day}" == "2028-01-03" and season.weeks.size == 5
  expect season.cavern.capacity == 200 and season.opening_stock == 60 and season.final_stock == 70
}

test "a changed limit changes the verdict" {
  expect typing("{to_last_band}{right}{right}7\r").screen.contains("at most 7 can be delivered")
}

test "bands are added and removed, but the first one stays" {
  expect typing("\ta").app().cursor == :band(2, :from)
  expect typing("\ta{delete}").season() == three_weeks()
  typed = typing("{to_last_band}{delete}{delete}")
  expect typed.season().cavern.bands.size == 1
  expect typed.screen.contains("The first band has to start at 0.")
}

test "a band above the capacity stays and can't be split, and a setting can't be deleted" {
  keys = "{to_capacity}700\r"
  smaller = typing(keys, example())
  expect smaller.says("Best profit: €9,704.95")
  expect smaller.has_line("500 40 75 for 500–700")
  expect smaller.has_line("800 25 90 above the capacity")

  (attempt, notice) = each(
    (end + "a", "This band is too narrow to split."),
    (up + delete, "Type a new value to replace this one."),
  )
  refused = typing(keys + attempt, example())
  expect refused.has_line(notice) and refused.season() == smaller.season()
}
