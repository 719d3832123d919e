// Saving while the screen is open, and what the title says of it. main.stet has the last save.
import extra/term_ui as ui
import extra/tui { Style }
import ./app { App }
import ./document { Document }
import ./keys
import ./work { Work }

const save_delay = 250ms
const check_delay = 3s

// Saves soon after a change, and every few seconds otherwise. That tries a failed save again, and
// notices if another program has replaced or removed the file.
pub fn autosave(edit file: Document, work: Work) {
  has_change = file.problem is none and not file.is_up_to_date(work)
  is_due = if has_change { ui.every("save", save_delay) } else { ui.every("check", check_delay) }
  if is_due { file.save(work) }
}

pub fn title_bar(file: Document, work: Work) {
  status = if file.is_saved(work) { "saved" } else { "not saved yet" }
  ui.row(gap: 2, () => {
    ui.label("Filling the Gas Cavern", style: Style { bold: true })
    ui.label(file.path.display(), style: Style { dim: true }, align: :right, width: :fill)
    ui.label(status)
  })

  if file.problem is some(problem) {
    remedy = if problem is :changed_elsewhere {
      "Press Shift-O to overwrite it"
    } else {
      "Still trying"
    }

    ui.text("NOT SAVED: {problem}. {remedy}.", style: Style { color: :red, bold: true })
  }
}

// This has to come before the keys of an entry, which would type the O into a cell.
pub fn overwrite_key(edit file: Document, app: App) {
  if file.problem is :changed_elsewhere and keys.is_command(app, 'O') {
    file.save(app.work, overwrites: true)
  }
}
