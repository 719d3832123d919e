import ./model
import ./season { Week }

test "going down the cavern's page visits each setting and then each band, and stops" {
  season = model.two_bands([Week {}])
  cells = Setting.all.map(setting => Cell.setting(setting)) + [:band(0, :from), :band(1, :from)]
  expect cavern_row_count(season) == cells.size
  for row, cell in cells {
    expect row_of(cell) == row
    expect moved(season, cell, 1, 0) == cells[min(row + 1, cells.size - 1)]
    expect moved(season, cell, -1, 0) == cells[max(row - 1, 0)]
  }
}
