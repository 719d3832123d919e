// The page with the cavern's settings and bands, and its commands.
import extra/term_ui as ui
import extra/tui { Run, Style }
import ./app { App, Spot }
import ./entries { BandField, Cell, Setting }
import ./keys
import ./page
import ./pumping
import ./season { Cavern }
import ./waiting
import ./words

// The widths of the cavern's columns. A setting's title and value are in the first two.
const roomy_widths: [Size; 3] = [16, 16, 16]
const closed_up_widths: [Size; 3] = [13, 11, 15]

pub fn show(edit state: App, row: Size) {
  ui.with_size((columns, _) => {
    room = columns - page.scrollbar_width
    widths = if roomy_widths.sum() <= room { roomy_widths } else { closed_up_widths }
    has_notes = roomy_widths.sum() + widest_note(state.season().cavern) <= room
    count = Setting.all.size + state.season().cavern.bands.size
    selected = page.rows("cavern", count, row, widths.sum() <= room, at => {
      if at == Setting.all.size { bands_header(widths) }
      if cavern_row(state, at, widths, has_notes) is some(spot) {
        waiting.follow(edit state, :click(spot))
      }
    })

    if selected != row { waiting.follow(edit state, :scroll(selected - row)) }
  })

  if keys.is_command(state, 'a', "add a band") { state.add_band() }
  removal = if state.typed is none { "remove it" } else { "remove the band" }
  if state.cursor is :band(_, _) and ui.is_pressed(:delete, help: removal) { state.delete() }
  if ui.is_pressed(:tab, help: "weeks") { state.switch_page() }
}

fn bands_header(widths: [Size; 3]) {
  ui.label("")
  ui.text("Weekly pumping limits, by the stock that the week opens with")
  titles = BandField.all.map(field => field.title.pad_start(widths[Int(field)])).join("")
  ui.label(titles, style: Style { bold: true, underline: true })
}

// Returns where the row was clicked, if it was.
fn cavern_row(state: App, row: Size, widths: [Size; 3], has_notes: Bool) -> Spot? {
  if Setting.all.get(row) is some(setting) {
    title = Run { text: setting.title.pad_start(widths[0]) }
    runs = [title, cavern_value(state, :setting(setting), widths[1])]
    return page.clickable_row(runs, :cell(:setting(setting)), _ => none)
  }

  band = row - Setting.all.size
  var runs = BandField.all.map(field => cavern_value(state, :band(band, field), widths[Int(field)]))
  if has_notes {
    runs.push(Run { text: band_note(state.season().cavern, band), style: Style { dim: true } })
  }

  page.clickable_row(runs, :band(band), run => :band(band, try BandField.all.get(run)))
}

fn cavern_value(state: App, cell: Cell, width: Size) -> Run {
  text = entries.text_in(state.season(), cell).pad_start(width)
  Run { text, style: Style { reverse: cell == state.cursor } }
}

fn band_note(cavern: Cavern, band: Size) -> Text {
  stocks = pumping.stocks_in(cavern, band)
  if stocks.is_empty() { "   above the capacity" } else { "   for {words.stock_range(stocks)}" }
}

fn widest_note(cavern: Cavern) -> Size {
  var width = 0
  for band in 0..cavern.bands.size { width = max(width, band_note(cavern, band).char_count()) }
  width
}
