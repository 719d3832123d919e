// The weeks' table and its commands. Those that record are in recording.tests.
import ./driver { example, three_weeks, typing, weeks_after }
import ./keystrokes { down, end, right, to_promise, to_trial, up }
import ./model
import ./season { Band, Cavern, Season, Week }

test "the table scrolls to the last week" {
  typed = typing(end, example())
  expect typed.screen.contains("52 27 Mar") and typed.highlighted == "32.95"
}

test "a range with many gaps leaves room for the table" {
  // Nothing can be withdrawn from a stock of 500, so each later promise makes one more gap.
  bands: List<Band> = [
    Band { from: 0, max_added: 2000, max_withdrawn: 7 },
    Band { from: 500, max_added: 2000, max_withdrawn: 0 },
    Band { from: 501, max_added: 2000, max_withdrawn: 7 },
  ]

  first = Week { trial: each(none, 1200) }
  season = Season {
    first_day: model.monday,
    cavern: Cavern { capacity: 2000, bands },
    weeks: [first] + List.filled(155, Week { promise: 7 }),
  }

  screen = typing("", season).screen
  expect screen.contains("Wk Starts") and screen.contains("10  7 Jun")
}

test "a trial locks its week, and the others are filled around it" {
  forecast = typing("{to_trial}3\r").forecast()
  expect List.filled_by(3, week => forecast.move(week)?.flow() else 99) == [3, 2, -10]
}

test "a promise that can't be kept takes the plan away at once" {
  screen = typing("{end}{to_promise}11\r").screen
  expect screen.contains("No plan: the promises can't all be met. In week 3 (19 Apr), 11 is")
  expect screen.contains("!3 19 Apr") and not screen.contains("profit")
}

test "c goes through the closures" {
  closures = ["c", "cc", "ccc", "cccc"].map(keys => weeks_after(keys)[0].closure)
  expect closures == [:injection, :withdrawal, :both, :open]
}

test "l locks a week at the plan's flow or frees it, and x frees them all" {
  expect weeks_after("l")[0].trial == 10 and weeks_after("ll")[0].trial is none
  expect weeks_after("l{down}lx") == three_weeks().weeks
  expect typing("{end}cc{up}l").screen.contains("There's no plan to lock this week at.")
  expect typing("{end}cc{up}ll").app().notice == "There's no plan to lock this week at."
}

test "d copies a cell down, as far as the last week" {
  expect weeks_after("{to_promise}2\r{up}ddd").all(week => week.promise == 2)
  expect weeks_after("{right}cd")[1].closure == :injection
}
