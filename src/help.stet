// The page that explains the table and lists every key.
import extra/term_ui as ui
import extra/tui { Style }

const columns = [
  ("Closed", "Maintenance stops gas going in, coming out, or both"),
  ("Promise", "The least that has to be withdrawn that week"),
  ("Trial", "Locks the week; the rest are filled for the best profit"),
  ("Safe open", "Opening stocks from which the remaining promises can be kept"),
  ("", "A * means that it has gaps, and is listed below the table"),
  ("", "A recorded week is short of its promise, over a limit, or done"),
  ("Limits", "The most that can go in and out, at the week's opening stock"),
  ("Flow", "The plan's flow; type or paste what really flowed to record it"),
  ("", "Records run from week 1, and the rest is planned from there"),
  ("Stock", "From empty to full: ░ is safe, and █ is the plan"),
]

const keys = [
  ("Arrows", "Move, as do Page Up, Page Down, Home and End"),
  ("0-9 + -", "Type into a cell; Enter accepts it, and Esc drops it"),
  ("", "Until then, a letter is part of the entry, and not a command"),
  ("Delete", "Clear a cell, or remove a record or a band"),
  ("c", "Change the week's closure"),
  ("l, x", "Lock or free the week at the plan's flow; free every week"),
  ("r", "Record every week up to this one at the plan's flows"),
  ("d", "Copy the cell down; you can paste a whole column too"),
  ("Tab, a", "Go to the cavern's size and limits, or back; add a band there"),
  ("u, q", "Undo; quit. Every change is saved as it's made"),
]

// Returns true when it's dismissed.
pub fn show() -> Bool {
  var is_dismissed = false
  ui.dialog("help", "Help (Esc closes it)", width: :at_most(78), () => {
    explain(columns)
    ui.separator()
    explain(keys)
    for key in [tui.Key.escape, :enter, :char('?'), :char('q')] {
      if ui.is_pressed(key) { is_dismissed = true }
    }
  })

  is_dismissed
}

fn explain(topics: [(Str, Str)]) {
  for (name, meaning) in topics {
    ui.row(() => {
      ui.label(name, style: Style { bold: true }, width: :fixed(11))
      ui.text(meaning, width: :fill)
    })
  }
}
