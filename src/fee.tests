// The injection fee, as the screen shows it.
import ./driver { example, typing }
import ./keystrokes { pasted, recorded_until, to_fee, to_trial }
import ./model
import ./starting

test "the fee is below Final stock, comes off the profit, and is undone like any setting" {
  lines = typing(to_fee, example()).screen.lines().map(line => line.words().list().join(" "))
  at = lines.find("Final stock 100") else panic("there's no final stock")
  expect lines[at + 1] == "Injection fee 0.00"

  keys = "{to_fee}0.4\r"
  typed = typing(keys, example())
  expect typed.says("Injection fee 0.40")
  expect typed.says("Every promise is kept. Best profit: €12,005.30")
  expect typed.forecast().outcome.plan()?.moves.sum(move => Int(move.added)) == 1030
  expect typing(keys + "\t", example()).highlighted == "31.20"

  undone = typing(keys + "u", example())
  expect undone.says("Injection fee 0.00") and undone.says("€12,417.30")
}

test "a fee that doesn't fit is refused, with the range" {
  fee = each("-0.01", "0.125", "1000000", "1e3")
  typed = typing(to_fee + each("{fee}\r", pasted(fee)), example())
  expect typed.season() == example() and typed.says("A fee is from 0 to 999999.99")
}

test "the fee is paid at a negative price, and in a locked week" {
  blank = starting.blank(model.monday)
  typed = typing("-1\r", blank)
  expect typed.row(1).ends_with("+60 60") and typed.says("Best profit: €60.00")

  keys = "-1\r{to_fee}0.25\t"
  expect typing(keys, blank).says("Best profit: €45.00")
  expect typing("{keys}{to_trial}10\r", blank).says("Best profit: €42.50")
}

test "at a fee that no sale repays, the example adds only what it has promised" {
  plan = typing("{to_fee}20\r", example()).forecast().outcome.plan() else panic("it has one")
  expect plan.moves.sum(move => Int(move.added)) == 605 and plan.profit == -3032.60
}

test "the fee comes off the earnings so far once a record adds gas" {
  keys = "{to_fee}0,40\t{recorded_until(2)}"
  expect typing(keys, example()).says("Earned so far: €2,164.75.")
  expect typing(keys + recorded_until(7), example()).says("Earned so far: -€5,658.95.")
  expect typing("{keys}{recorded_until(7)}52\r", example())
    .says("Best profit: €12,004.40 Earned so far: -€7,096.75.")
}

test "a season that's all recorded pays the fee, however large it is" {
  (fee, loss) = each(("20", "-€8,182.70"), ("999999.99", "-€1,029,987,572.40"))
  expect typing("{recorded_until(52)}{to_fee}{fee}\r", example())
    .says("Best profit: {loss} Earned so far: {loss}.")
}

test "with no plan, a pasted fee changes the earnings so far, and not the reason" {
  keys = recorded_until(40) + "-200\r"
  reason = "No plan: the promises can't all be met. In week 45 (7 Feb), 55 is promised, "
    + "but at most 35 can be delivered."
  expect typing(keys, example()).says("{reason} Earned so far: €550.80.")
  expect typing(keys + to_fee + pasted("0.40"), example()).says("{reason} Earned so far: €162.80.")
}
