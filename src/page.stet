// What both pages are made of: a list of rows that can be clicked, and the text around it.
import extra/term_ui as ui
import extra/tui { Run, Style }
import ./app { Spot }
import ./sheet { Piece }

pub const scrollbar_width = 1

// Returns the selected row. Rows that don't fit would have their figures cut, so they aren't shown,
// but their list still takes the keys that move.
pub inline fn rows(name: Str, count: Size, selected: Size, fits: Bool, row: fn(Size)) -> Size {
  if not fits {
    ui.text("This page needs a wider window.", style: Style { bold: true })
  }

  ui.list(name, count, selected, height: if fits { :fill } else { :fixed(0) }, row)
}

// Draws a row, and returns where it was clicked, if it was. A handler for all events would cost a
// pass of the view for each row, at every key.
pub fn clickable_row(take pieces: List<Piece>, elsewhere: Spot) -> Spot? {
  var clicked: Spot? = none
  ui.row(() => {
    var between_cells = List<Run>()
    for piece in take replace(edit pieces, []) {
      cell = piece.cell else {
        between_cells.push(piece.run)
        continue
      }

      ui.styled_text(replace(edit between_cells, []), wraps: false)
      ui.row(() => {
        ui.styled_text([piece.run], wraps: false)
        if ui.is_clicked() { clicked = :cell(cell) }
      })
    }

    ui.styled_text(between_cells, wraps: false)
    if ui.is_clicked() { clicked = elsewhere }
  })

  clicked
}

// Takes at least two rows, so that the table seldom moves as the text changes.
pub fn steady_lines(text: Str, style: Style) {
  ui.row(() => {
    ui.column(width: :fixed(0), height: :fixed(2), () => {})
    ui.text(text, style: style, width: :fill)
  })
}
