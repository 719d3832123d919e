import ./model
import ./season { Week }

fn verdict_on(season: Season) -> Text { verdict(Forecast.new(season)) }

test "a plan is announced with its profit, or its loss" {
  expect verdict_on(model.two_bands([Week { price: 1234.50 }], 80))
    == "Every promise is kept. Best profit: €12,345.00"
  expect verdict_on(model.two_bands([Week { price: 0.25, trial: 2 }]))
    == "Every promise is kept. Best profit: -€0.50"
}

test "each obstacle is explained" {
  expect verdict_on(model.two_bands([Week {}, Week { promise: 8 }]))
    == "No plan: the promises can't all be met. In week 2 (12 Apr), 8 is promised, "
      + "but at most 5 can be delivered."
  expect verdict_on(model.two_bands([Week {}], final_stock: 11))
    == "No plan: the season has to end with 11 in stock, "
      + "but at most 10 can be left once the promises are kept."
  expect verdict_on(model.two_bands([Week { trial: 11 }], 3))
    == "No plan: the trial in week 1 (5 Apr) breaks a limit or a promise. "
      + "After the earlier trials, that week needs -3 to +10."
}

test "after a short week, only the remaining promises are called kept" {
  weeks = [
    Week { price: 2, actual: 1 },
    Week { price: 3, promise: 9, actual: -4 },
    Week { price: 1 },
  ]
  so_far = "\nEarned so far: €10.00. In all, 5 is short, first in week 2."
  expect verdict_on(model.two_bands(weeks, 5))
    == "Every remaining promise is kept. Best profit: €12.00{so_far}"
  expect verdict_on(model.two_bands(weeks, 5, final_stock: 13))
    == "No plan: the season has to end with 13 in stock, "
      + "but at most 12 can be left once the remaining promises are kept.{so_far}"
}

test "a record that only broke a limit leaves every promise kept" {
  expect verdict_on(model.two_bands([Week { price: 2, actual: 50 }, Week { price: 3 }]))
    == "Every promise is kept. Best profit: -€70.00\nEarned so far: -€100.00."
}

test "every part of a range with gaps is listed" {
  var spans = Spans.of(Span { low: 4, high: 4 })
  spans.add(Span { low: 6, high: 9 })
  expect stocks(spans, 0, 2) == "4, 6–9" and flows(spans, 0, 2) == "+4, +6 to +9"
  expect stocks(Spans.new(), 0, 2) == "none"
}

test "a list that's too long keeps the parts around its focus, and counts the rest" {
  var spans = Spans.new()
  for low in 0..60 by 10 { spans.add(Span { low, high: low + 5 }) }
  expect stocks(spans, 17, 2) == "(1 lower range), 10–15, 20–25, (3 higher ranges)"
  expect stocks(spans, -1, 1) == "0–5, (5 higher ranges)"
  expect stocks(spans, 99, 1) == "(5 lower ranges), 50–55"
}
