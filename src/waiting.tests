// What the screen and the keys do until there is a plan.
import ./driver { Driver, example, typing }
import ./keystrokes {
  backspace, changes, delete, down, end, escape, left, page_down, to_flow, to_weeks,
}

test "until there's a plan, the table has just my own figures, in the columns where they were" {
  planned = typing("{to_flow}-30\r{left}0\r", example())
  var unplanned = typing("{to_flow}-30\r{left}", example())
  unplanned.plans_at_once = false
  unplanned.press("0\r")
  lines = unplanned.below_title().lines().map(line => Text(line.trim_suffix("┃").trim_end()))
  expect lines[..6] == [
    "Working out the plan.",
    "",
    planned.below_title().lines()[2],
    " 1  5 Apr 31.20      ·       ·     ·                         -30",
    " 2 12 Apr 30.65      ·       ·     0",
    " 3 19 Apr 29.90      ·       ·     ·",
  ]

  expect not lines.any(line => line.contains("Safe opening") or line.contains("Trials"))
}

// Types into the example, whose changes get no plan until `plan_arrives`.
fn with_late_plans(columns: Size) -> Driver {
  Driver { ..Driver.new(example(), (columns, 24)), plans_at_once: false }
}

// Returns true if the planner has quit.
fn plan_arrives(edit state: State) -> Bool {
  state.app.accept_plan(state.app.work.planned())
  replay_held(edit state)
}

test "l waits for the plan and says so, and later keys wait behind it" {
  var driver = with_late_plans(80)
  driver.press("50\rl{down}35\r")
  expect driver.says("Working out the plan.") and not driver.says("q quit")
  expect driver.says("Waiting for the plan. Later keys will follow.")
  expect driver.screen.contains(" 3 19 Apr 29.90") and driver.season().weeks[2].price == 29.90

  while not driver.app().work.is_planned() { _ = plan_arrives(edit driver.state) }
  expect driver.season().weeks[1].trial == -35 and driver.season().weeks[2].price == 35
  driver.press("")
  expect driver.says("Best profit: €13,193.95")
}

// Presses each of the keys, and then lets that many plans arrive. Also returns whether the planner
// has quit.
pub fn after_turns(turns: [(Text, Int)]) -> (App, Bool) {
  var driver = with_late_plans(120)
  for (keys, plans) in turns {
    driver.press(keys)
    if driver.has_quit() { return (driver.app(), true) }
    for _ in 0..plans {
      if not driver.app().work.is_planned() and plan_arrives(edit driver.state) {
        return (driver.app(), true)
      }
    }
  }

  while not driver.state.queue.is_empty() {
    if plan_arrives(edit driver.state) { return (driver.app(), true) }
  }

  (driver.app(), false)
}

// Keys of every kind, with more of those that need a plan.
const inputs: List<Text> = changes + [
  "l",
  "r",
  "l{down}",
  "3",
  "-2",
  "\r",
  backspace,
  delete,
  escape,
  "\t",
  "a",
  "?",
  "q",
  "y",
  "½",
  "{to_weeks}2\r",
  page_down,
  end,
]

type Turns = List<(u8, u8)> where it.size <= 30

test "however late each plan comes, keys do what they would if it came at once" (turns: Turns) {
  keys = turns.map(((choice, _)) => Text(inputs[choice % inputs.size]))
  (wanted, has_quit) = after_turns(keys.map(key => (key, 1)))
  (late, has_quit_late) =
    after_turns(List.filled_by(keys.size, at => (keys[at], turns[at].1 % 8 / 7)))
  expect late.season() == wanted.season() and late.cursor == wanted.cursor
  expect late.typed == wanted.typed and late.shortening_to == wanted.shortening_to
  expect late.notice == wanted.notice and has_quit_late == has_quit
}
