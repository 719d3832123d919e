import ./model
import ./season { Week }

// The cavern holds 100, and opens with 45.
fn recorded(flows: [Int?]) -> Season {
  model.two_bands(flows.map(actual => Week { actual }), opening_stock: 45)
}

test "records may take the stock to empty or to full, but no further" {
  expect first_fault(recorded([-45, 100, 0, none])) is none
  expect first_fault(recorded([-45, -1, 1])) == :stock(1, -1)
  expect first_fault(recorded([56, -200])) == :stock(0, 101)
}

test "records run from week 1, and a record of 0 counts" {
  expect first_fault(recorded([none, none])) is none
  expect first_fault(recorded([none, none, 0])) == :gap(2, 0)
  expect first_fault(recorded([0, none, 1, none, 1])) == :gap(2, 1)
}

test "of a gap and an impossible stock, the earlier is named" {
  expect first_fault(recorded([99, none, 1])) == :stock(0, 144)
  expect first_fault(recorded([1, none, 99])) == :gap(2, 1)
}

test "a fault names its week" {
  expect "{Fault.gap(4, 3)}" == "week 4 needs a record before week 5 can have one"
  expect "{Fault.stock(2, -1)}" == "week 3 would close at -1, which is below empty"
  expect "{Fault.stock(28, 1000)}" == "week 29 would close at 1000, which is above full"
}

test "a week is short by its promise less what it withdrew, and adding withdraws nothing" {
  (actual, short) = each((-31, 0), (-30, 0), (-25, 5), (0, 30), (10, 30))
  expect shortfall(Week { promise: 30, actual }) == short
  expect shortfall(Week { promise: 30 }) == 0 and shortfall(Week { actual }) == 0
}

test "delivering more in one week doesn't make up for another" {
  weeks = [
    Week { price: 2, promise: 1, actual: -20 },
    Week { price: 1.50, promise: 4, actual: -1 },
    Week { price: 0.25, promise: 2, actual: 6 },
    Week { price: 9, promise: 7 },
  ]

  expect tally(model.two_bands(weeks, 45)) == Tally { earned: 40, short: 5, first_short: 1 }
  expect tally(recorded([0])) == Tally { earned: 0, short: 0, first_short: none }
  expect tally(recorded([none])) is none
}

test "the fee comes off what's earned for each unit that a record adds, and for no other" {
  season = Season { ..recorded([10, -30, 0, 4, none]), injection_fee: 0.25 }
  expect tally(season)?.earned == -3.50
}
