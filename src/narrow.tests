// Narrow windows. screen.tests checks every figure at any width.
import ./driver { every_kind_of_cell, example, in_use, typing }
import ./keystrokes { Keys, down, to_trial }

test "a narrow table leaves out Close and then Open, and cuts no figure" {
  (columns, titles, figures) = each(
    (56, "Open Flow Close", "970 -80 890"),
    (55, "Open Flow", "970 -80"),
    (50, "Open Flow", "970 -80"),
    (45, "Flow", "-80"),
  )
  typed = typing(down.repeat(34), example(), columns)
  expect typed.has_line("Wk Price Closed Promise Trial Safe open {titles}")
  expect typed.has_line("35 39.50 · 30 · 650–1000 {figures}")
}

test "a window that's too narrow for the table says so, and the keys still work" {
  typed = typing("35{down}{down}36\rq", example(), columns: 40)
  expect typed.says("wider") and not typed.says("Wk") and typed.has_quit()
  expect typed.season().weeks[..3].map(week => week.price) == [35, 30.65, 36]
}

test "a narrow window shows what's being typed, and the bands with no notes" {
  columns = each(50, 45)
  expect typing("{down.repeat(40)}{to_trial}-4", example(), columns).says(": -4_")

  typed = typing("\t{down.repeat(7)}30", example(), columns)
  expect typed.has_line("250 50 55") and typed.says(": 30_")
}

type Narrow = Int where 12 <= it <= 80

test "at any width, an entry can be seen in every kind of cell" (columns: Narrow, keys: Keys) {
  entry = keys.map(key => "{key % 10}".repeat(1 + key / 32)).join("")
  for cell in every_kind_of_cell() {
    var typed = in_use(cell)
    typed.resize((columns, 24))
    typed.press(entry)

    // If it's longer than the screen is wide, its end is shown.
    in_sight = if entry.size < columns { entry } else { entry.last_bytes(columns - 2) }
    expect typed.screen.contains("{in_sight}_")
  }
}
