import ./model

pub fn two_weeks() -> Season {
  model.two_bands([Week { promise: 3 }, Week { trial: 4 }], 20, 30)
}

// Returns what the cell holds once this is entered, or none if it's refused.
fn entered(cell: Cell, text: Str) -> Text? {
  text_in(with_entry(two_weeks(), cell, text) catch _ { return none }, cell)
}

test "a price takes a point or a comma, and may be negative" {
  expect entered(:week(0, :price), each("31.5", "31,50", "+31.50")) == "31.50"
  expect entered(:week(0, :price), "-999999.99") == "-999999.99"
  expect entered(:week(0, :price), each("1.000", "1,000", "0.125", "1000000", "-", "1.2.3")) is none
  expect entered(:week(0, :price), each("1e3", "1E2", "1e-2", "1,e1")) is none
}

test "a fee is read like a price, but can't be negative or blank" {
  cell = Cell.setting(:injection_fee)
  expect entered(cell, each("0.4", "0,40", "+0.40")) == "0.40"
  expect entered(cell, "0") == "0.00" and entered(cell, "999999.99") == "999999.99"
  expect entered(cell, each("-0.01", "1.000", "1,000", "0.125", "1000000", "1e3", "")) is none
}

test "quantities are whole units" {
  expect entered(:week(0, :promise), "100000") == "100000"
  expect entered(:week(0, :promise), each("-1", "1.5", "1.000", "100001")) is none
  expect entered(:week(0, :trial), "+7") == "7" and entered(:week(0, :trial), "-7") == "-7"
  expect entered(:week(0, :trial), each("-100001", "2,5", "99999999999999999999")) is none
}

test "a trial of 0 locks a week, and an empty one frees it" {
  expect with_entry(two_weeks(), :week(1, :trial), "0").weeks[1].trial == 0
  expect with_entry(two_weeks(), :week(1, :trial), "").weeks[1].trial is none
}

test "the stocks have to fit the cavern" {
  expect entered(:setting(:capacity), "30") == "30" and entered(:setting(:capacity), "29") is none
  cell = Cell.setting(each(:opening_stock, :final_stock))
  expect entered(cell, "100") == "100" and entered(cell, "101") is none
}

test "a season grows and shrinks at its end" {
  expect with_entry(two_weeks(), :setting(:week_count), "3").weeks == two_weeks().weeks + [Week {}]
  expect with_entry(two_weeks(), :setting(:week_count), "1").weeks == [Week { promise: 3 }]
  expect entered(:setting(:week_count), each("0", "157", "")) is none
}

test "the first day is a real date" {
  expect entered(:setting(:first_day), "2028-02-29") == "2028-02-29"
  expect entered(:setting(:first_day), each("2027-02-29", "9999-12-31", "1.4.2027")) is none
}

test "bands start at 0 and rise" {
  expect entered(:band(1, :from), "1") == "1"
  expect entered(:band(1, :from), "0") is none and entered(:band(0, :from), "1") is none
  expect without_band(two_weeks(), 0) fails Refusal { .. }
  expect without_band(two_weeks(), 1).cavern.bands.size == 1
}

test "a band is split in the middle, if it has one" {
  expect with_band_split(two_weeks(), 0).cavern.bands.map(band => Int(band.from)) == [0, 25, 50]
  expect with_band_split(two_weeks(), 1).cavern.bands.map(band => Int(band.from)) == [0, 50, 75]
  expect with_band_split(
    with_entry(two_weeks(), :band(1, :from), each("100", "900")),
    1,
  ) fails Refusal { .. }
}

pub fn all_cells() -> List<Cell> {
  Setting.all.map(setting => Cell.setting(setting))
    + WeekField.all.flat_map(field => [Cell.week(0, field), Cell.week(1, field)])
    + BandField.all.flat_map(field => [Cell.band(0, field), Cell.band(1, field)])
}

test "entering what a cell holds changes nothing" {
  cell = each(all_cells())
  expect with_entry(two_weeks(), cell, text_in(two_weeks(), cell)) == two_weeks()
}

test "an entry is refused, or changes only its own cell" (text: Text, number: i8) {
  for cell in all_cells().filter(cell => cell != :setting(:week_count)) {
    for entry in [text, "{number}"] {
      changed = with_entry(two_weeks(), cell, entry) catch _ { continue }
      for other in all_cells() {
        if other != cell {
          expect text_in(changed, other) == text_in(two_weeks(), other)
        }
      }
    }
  }
}
