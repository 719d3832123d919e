// What the screen and the keys do until there is a plan.
import ./driver { example, typing }
import ./keystrokes { left, to_flow }

test "until there's a plan, the table has just my own figures, in the columns where they were" {
  planned = typing("{to_flow}-30\r{left}0\r", example())
  var waiting = typing("{to_flow}-30\r{left}", example())
  waiting.plans_at_once = false
  waiting.press("0\r")
  lines = waiting.below_title().lines().map(line => Text(line.trim_suffix("┃").trim_end()))
  expect lines[..6] == [
    "Working out the plan.",
    "",
    planned.below_title().lines()[2],
    " 1  5 Apr 31.20      ·       ·     ·                         -30",
    " 2 12 Apr 30.65      ·       ·     0",
    " 3 19 Apr 29.90      ·       ·     ·",
  ]

  expect not lines.any(line => line.contains("Safe opening") or line.contains("Trials"))
}
