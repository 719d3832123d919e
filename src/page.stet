// What both pages are made of: a list of rows that can be clicked, and the text around it.
import extra/term_ui as ui
import extra/tui { Run, Style }
import ./app { Spot }
import ./entries { Cell }

pub const scrollbar_width = 1

// Returns the selected row. Rows that don't fit would have their figures cut, so they aren't shown,
// but their list still takes the keys that move.
pub inline fn rows(name: Str, count: Size, selected: Size, fits: Bool, row: fn(Size)) -> Size {
  if not fits {
    ui.text("This page needs a wider window.", style: Style { bold: true })
  }

  ui.list(name, count, selected, height: if fits { :fill } else { :fixed(0) }, row)
}

// Draws a row whose runs may be cells that can be edited, and returns where it was clicked, if it
// was. A handler for all events would cost a pass of the view for each row, at every key.
pub fn clickable_row(runs: [Run], elsewhere: Spot, cell_of: fn(Size) -> Cell?) -> Spot? {
  var clicked: Spot? = none, drawn = 0
  ui.row(() => {
    for at in 0..runs.size {
      cell = cell_of(at) else continue
      ui.styled_text(copy runs[drawn..at], wraps: false)
      ui.row(() => {
        ui.styled_text([runs[at]], wraps: false)
        if ui.is_clicked() { clicked = :cell(cell) }
      })

      drawn = at + 1
    }

    ui.styled_text(runs[drawn..], wraps: false)
    if ui.is_clicked() { clicked = elsewhere }
  })

  clicked
}

// Takes at least two rows, so that the table seldom moves as the text changes.
pub fn steady_lines(text: Str, style: Style) {
  ui.row(() => {
    ui.column(width: :fixed(0), height: :fixed(2), () => {})
    ui.text(text, style: style, width: :fill)
  })
}
