// The page with the cavern's settings and bands, and its commands. cavern_sheet.stet lays it out.
import extra/term_ui as ui
import extra/tui { Style }
import ./app { App, Spot }
import ./cavern_sheet { Layout }
import ./grid { CavernRow }
import ./keys
import ./page
import ./waiting { Queue }

pub fn show(edit app: App, edit queue: Queue) {
  row = grid.row_of(app.cursor)
  ui.with_size((columns, _) => {
    room = columns - page.scrollbar_width
    layout = Layout.new(app.season().cavern, room)
    count = grid.cavern_row_count(app.season())
    selected = page.rows("cavern", count, row, layout.width() <= room, at => {
      clicked = show_row(app, layout, grid.cavern_row(at))
      if clicked is some(spot) { queue.follow(edit app, :click(spot)) }
    })

    if selected != row { queue.follow(edit app, :scroll(selected - row)) }
  })

  if keys.is_command(app, 'a', "add a band") { app.add_band() }
  removal = if app.typed is none { "remove it" } else { "remove the band" }
  if app.cursor is :band(_, _) and ui.is_pressed(:delete, help: removal) { app.delete() }
  if ui.is_pressed(:tab, help: "weeks") { app.switch_page() }
}

// Returns where the row was clicked, if it was.
fn show_row(app: App, layout: Layout, row: CavernRow) -> Spot? {
  match row {
    :setting(setting) => {
      pieces = layout.setting_row(app.season(), setting, app.cursor)
      page.clickable_row(pieces, elsewhere: :cell(:setting(setting)))
    }
    :band(band) => {
      if band == 0 { bands_header(layout) }
      page.clickable_row(layout.band_row(app.season(), band, app.cursor), elsewhere: :band(band))
    }
  }
}

fn bands_header(layout: Layout) {
  ui.label("")
  ui.text("Weekly pumping limits, by the stock that the week opens with")
  ui.label(layout.bands_header(), style: Style { bold: true, underline: true })
}
