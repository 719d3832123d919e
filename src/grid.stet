// Which row of its page each cell is in, and so where the cursor goes from it.
import ./entries { BandField, Cell, Setting, WeekField }
import ./season { Season }

// The cavern's page has a row for each setting, and then one for each band.
pub type CavernRow = setting(Setting) | band(Size)

pub fn cavern_row_count(season: Season) -> Size { Setting.all.size + season.cavern.bands.size }

pub fn cavern_row(row: Size) -> CavernRow {
  if Setting.all.get(row) is some(setting) {
    :setting(setting)
  } else {
    :band(row - Setting.all.size)
  }
}

pub fn row_of(cell: Cell) -> Size {
  match cell {
    :week(week, _) => week
    :setting(setting) => Int(setting)
    :band(band, _) => Setting.all.size + band
  }
}

// Moves by rows and columns, and stops at the edges.
pub fn moved(season: Season, cell: Cell, down: Int, right: Int) -> Cell {
  row = row_of(cell) + down
  match cell {
    :week(_, field) =>
      :week(row.clamp(0, season.weeks.size - 1), WeekField.all.get(Int(field) + right) else field)
    :setting(_) => cavern_cell(season, row, :from)
    :band(_, field) => cavern_cell(season, row, BandField.all.get(Int(field) + right) else field)
  }
}

fn cavern_cell(season: Season, row: Int, field: BandField) -> Cell {
  match cavern_row(row.clamp(0, cavern_row_count(season) - 1)) {
    :setting(setting) => :setting(setting)
    :band(band) => :band(band, field)
  }
}
