// The cavern's settings and bands as a table: what each row says, and how it fits the screen.
import extra/tui { Run, Style }
import ./entries { BandField, Cell, Setting }
import ./pumping
import ./season { Cavern, Season }
import ./sheet { Piece }
import ./words

// The widths of the columns. A setting's title and value are in the first two.
const roomy_widths: [Size; 3] = [16, 16, 16]
const closed_up_widths: [Size; 3] = [13, 11, 15]

pub type Layout { widths: [Size; 3], has_notes: Bool }

// On a narrow screen the bands' notes are left out, and then the columns close up.
pub fn Layout.new(cavern: Cavern, screen_width: Int) -> Layout {
  Layout {
    widths: if roomy_widths.sum() <= screen_width { roomy_widths } else { closed_up_widths },
    has_notes: roomy_widths.sum() + widest_note(cavern) <= screen_width,
  }
}

// Without the notes. This is above the screen's width if even the closed-up columns don't fit.
pub fn Layout.width(self) -> Int { @widths.sum() }

pub fn Layout.bands_header(self) -> Text {
  BandField.all.map(field => field.title.pad_start(@widths[Int(field)])).join("")
}

// No piece has a cell, since the whole row counts as the setting's.
pub fn Layout.setting_row(self, season: Season, setting: Setting, cursor: Cell) -> List<Piece> {
  [
    Piece { run: Run { text: setting.title.pad_start(@widths[0]) } },
    Piece { run: value(season, :setting(setting), @widths[1], cursor) },
  ]
}

pub fn Layout.band_row(self, season: Season, band: Size, cursor: Cell) -> List<Piece> {
  var pieces = BandField.all.map(field => {
    cell = Cell.band(band, field)
    Piece { run: value(season, cell, @widths[Int(field)], cursor), cell }
  })

  if @has_notes {
    pieces.push(Piece { run: Run { text: note(season.cavern, band), style: Style { dim: true } } })
  }

  pieces
}

fn value(season: Season, cell: Cell, width: Size, cursor: Cell) -> Run {
  Run {
    text: entries.text_in(season, cell).pad_start(width),
    style: Style { reverse: cell == cursor },
  }
}

fn note(cavern: Cavern, band: Size) -> Text {
  stocks = pumping.stocks_in(cavern, band)
  if stocks.is_empty() { "   above the capacity" } else { "   for {words.stock_range(stocks)}" }
}

fn widest_note(cavern: Cavern) -> Size {
  var width = 0
  for band in 0..cavern.bands.size { width = max(width, note(cavern, band).char_count()) }
  width
}
