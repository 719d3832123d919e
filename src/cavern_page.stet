// The page with the cavern's settings and bands, and its commands.
import extra/term_ui as ui
import extra/tui { Run, Style }
import ./app { App, Spot }
import ./entries { BandField, Cell }
import ./grid
import ./keys
import ./page
import ./pumping
import ./season { Cavern }
import ./sheet { Piece }
import ./waiting { Queue }
import ./words

// The widths of the cavern's columns. A setting's title and value are in the first two.
const roomy_widths: [Size; 3] = [16, 16, 16]
const closed_up_widths: [Size; 3] = [13, 11, 15]

pub fn show(edit app: App, edit queue: Queue) {
  row = grid.row_of(app.cursor)
  ui.with_size((columns, _) => {
    room = columns - page.scrollbar_width
    widths = if roomy_widths.sum() <= room { roomy_widths } else { closed_up_widths }
    has_notes = roomy_widths.sum() + widest_note(app.season().cavern) <= room
    count = grid.cavern_row_count(app.season())
    selected = page.rows("cavern", count, row, widths.sum() <= room, at => {
      kind = grid.cavern_row(at)
      if kind is :band(0) { bands_header(widths) }
      if cavern_row(app, kind, widths, has_notes) is some(spot) {
        queue.follow(edit app, :click(spot))
      }
    })

    if selected != row { queue.follow(edit app, :scroll(selected - row)) }
  })

  if keys.is_command(app, 'a', "add a band") { app.add_band() }
  removal = if app.typed is none { "remove it" } else { "remove the band" }
  if app.cursor is :band(_, _) and ui.is_pressed(:delete, help: removal) { app.delete() }
  if ui.is_pressed(:tab, help: "weeks") { app.switch_page() }
}

fn bands_header(widths: [Size; 3]) {
  ui.label("")
  ui.text("Weekly pumping limits, by the stock that the week opens with")
  titles = BandField.all.map(field => field.title.pad_start(widths[Int(field)])).join("")
  ui.label(titles, style: Style { bold: true, underline: true })
}

// Returns where the row was clicked, if it was.
fn cavern_row(app: App, row: grid.CavernRow, widths: [Size; 3], has_notes: Bool) -> Spot? {
  if row is :setting(setting) {
    title = Run { text: setting.title.pad_start(widths[0]) }
    value = cavern_value(app, :setting(setting), widths[1])
    return page.clickable_row(
      [Piece { run: title }, Piece { run: value }],
      :cell(:setting(setting)),
    )
  }

  :band(band) = row else return none
  var pieces = BandField.all.map(field => {
    Piece {
      run: cavern_value(app, :band(band, field), widths[Int(field)]),
      cell: :band(band, field),
    }
  })

  if has_notes {
    note = Run { text: band_note(app.season().cavern, band), style: Style { dim: true } }
    pieces.push(Piece { run: note })
  }

  page.clickable_row(pieces, :band(band))
}

fn cavern_value(app: App, cell: Cell, width: Size) -> Run {
  text = entries.text_in(app.season(), cell).pad_start(width)
  Run { text, style: Style { reverse: cell == app.cursor } }
}

fn band_note(cavern: Cavern, band: Size) -> Text {
  stocks = pumping.stocks_in(cavern, band)
  if stocks.is_empty() { "   above the capacity" } else { "   for {words.stock_range(stocks)}" }
}

fn widest_note(cavern: Cavern) -> Size {
  var width = 0
  for band in 0..cavern.bands.size { width = max(width, band_note(cavern, band).char_count()) }
  width
}
