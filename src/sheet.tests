import ./model
import ./season { Band, Cavern, Season, Week }

fn lines(season: Season, width: Int) -> List<Text> {
  work = Work.new(season).planned()
  layout = Layout.new(season, column_widths(work), width)
  [layout.header()] + List.filled_by(season.weeks.size, week => {
    layout.row(work, week, cursor: :week(0, :price)).map(piece => piece.run.text).join("")
  })
}

fn three_weeks() -> Season {
  weeks = [
    Week { price: 20, trial: 9 },
    Week { price: 25, closure: :injection },
    Week { price: 30.50, promise: 8 },
  ]

  model.two_bands(weeks, opening_stock: 45)
}

test "a row has the week's figures, its range and the plan" {
  expect lines(three_weeks(), 80) == [
    "Wk Starts Price Closed Promise Trial Safe open Open Limits Flow Close Stock",
    " 1  5 Apr 20.00      ·       ·    +9    40–100   45 +10/-5   +9    54 ···░█░░░░░",
    " 2 12 Apr 25.00     in       ·     ·    50–100   54  0/-10   -4    50 ····░█░░░░",
    " 3 19 Apr 30.50      ·       8     ·    50–100   50 +5/-10  -10    40 ····█░░░░░",
  ]
}

test "a narrow screen loses the gauge, then the limits, then the dates" {
  expect lines(three_weeks(), 69)[0].ends_with("Open Limits Flow Close")
  expect lines(three_weeks(), 68)[0]
    == "Wk Starts Price Closed Promise Trial Safe open Open Flow Close"
  expect lines(three_weeks(), 61)[0] == "Wk Price Closed Promise Trial Safe open Open Flow Close"
}

test "with no plan, the week to blame is marked, and only the ranges are left" {
  var season = three_weeks()
  season.weeks[0].trial = 4
  expect lines(season, 55)[1].trim_end() == "!1 20.00      ·       ·    +4    40–100"
}

test "a recorded row says how it went, and keeps its quantities with no plan" {
  var season = three_weeks()
  season.weeks[0].actual = -5
  season.weeks[1].actual = 1
  expect lines(season, 80)[1..] == [
    " 1  5 Apr 20.00      ·       ·    +9      done   45 +10/-5   -5    40 ····█·····",
    " 2 12 Apr 25.00     in       ·     ·      over   40   0/-5   +1    41 ···█······",
    "!3 19 Apr 30.50      ·       8     ·    50–100                        ····░░░░░░",
  ]
}

test "a range never spans a gap" {
  for (opening_stock, shown) in [(48, "*48–49"), (60, "*53–100"), (51, "*53–100")] {
    work = Work.new(model.two_bands([Week {}], opening_stock, final_stock: 58)).planned()
    expect cell_text(work, 0, :safe) == shown
  }
}

test "a small cavern that's full is at the end of its gauge" {
  season = Season {
    first_day: model.monday,
    cavern: Cavern { capacity: 10, bands: [Band { from: 0, max_added: 5, max_withdrawn: 5 }] },
    opening_stock: 10,
    weeks: [Week {}],
  }

  expect lines(season, 120)[1].ends_with("░█")
}

type Width = Int where 80 <= it <= 140

test "each mark of a gauge stands for some stocks, and says what's true of them" (
  seed: model.Seed,
  width: Width,
) {
  var season = model.small_season(seed, has_records: each(false, true))
  season.cavern.capacity *= each(1, 9)
  forecast = Forecast.new(season)
  stocks = List.filled_by(season.cavern.capacity + 1, stock => stock)
  layout = Layout.new(season, column_widths(Work.new(season).planned()), width)
  for week, line in lines(season, width)[1..] {
    marks = line.char_list().last_items(layout.gauge_width)
    for at, mark in marks {
      share =
        stocks.filter(stock => at * stocks.size <= stock * marks.size < (at + 1) * stocks.size)
      expect not share.is_empty()
      expect (mark == '█') == share.any(stock => forecast.move(week)?.opening == stock)
      if season.weeks[week].actual is none {
        expect (mark == '·') == not share.any(stock => forecast.safe[week].has(stock))
      } else {
        expect mark != '░'
      }
    }
  }
}
