// The steps under "Try the example" in README.md. If one changes, change the other.
import time { Date }
import ./driver { typing }
import ./keystrokes { down, home, right }
import ./starting

test "the example runs as README.md shows it, whatever the day is" {
  today = each(Date { year: 2027, month: 1, day: 9 }, Date { year: 2031, month: 7, day: 1 })
  first_day = starting.next_first_day(today) else panic("it's a usual date")
  var example = typing("\t2027-03-29\t", starting.example(first_day))
  expect example.below_title().lines()[..5].map(line => Text(line.trim_suffix("┃"))) == [
    "Every promise is kept. Best profit: €12,417.30",
    "",
    "Wk Starts Price Closed Promise Trial Safe open Open  Limits Flow Close Stock",
    " 1 29 Mar 31.20      ·       ·     ·    0–1000  100 +60/-35  -35    65 █░░░░░░░",
    " 2  5 Apr 30.65      ·       ·     ·    0–1000   65 +60/-35  -35    30 █░░░░░░░",
  ]

  example.press(down.repeat(36))
  expect example.screen.contains(
    "37  6 Dec 40.10      ·      30     ·  590–1000  800 +25/-90  -90   710 ····░░█░"
  )

  example.press("{right}{right}100\r")
  expect example.says("No plan") and example.says("at most 90 can be delivered")

  example.press("u{right}-40\r")
  expect example.season().weeks[36].trial == -40 and example.says("Best profit: €12,353.30")

  example.press("x{home}{down}r")
  expect example.says("Best profit: €12,417.30 Earned so far: €2,164.75.")

  example.press("q")
  expect example.has_quit()
}
