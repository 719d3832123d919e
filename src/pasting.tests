// Pasting a column. Dropping weeks by a paste is in shortening.tests.
import ./driver { example, three_weeks, typing, weeks_after }
import ./entries { Cell, Refusal, all_cells, two_weeks, with_entry, with_pasted }
import ./keystrokes {
  delete, down, emptied, flow_of, pasted, to_fee, to_flow, to_promise, to_trial, to_week,
}
import ./season { Season }

test "a pasted column fills the weeks from the cursor down, as one change" {
  keys = down + pasted(each("1,5\n2", "1.5\r2\r", " 1.5\r\n2 \r\n"))
  expect weeks_after(keys).map(week => "{week.price}") == ["20.00", "1.50", "2.00"]
  expect weeks_after(keys + "u") == three_weeks().weeks
  expect typing("\t{down}{pasted("9\n")}").season().weeks.size == 9
}

test "spaces around a pasted number are accepted" {
  expect typing(pasted(" 31.5 \n32 "), example()).says("€12,475.05")
}

test "a blank line in a pasted column clears its cell" {
  typed = typing(to_week(34) + to_promise + pasted("20\n\n25"), example())
  expect typed.season().weeks[33..37].map(week => Int(week.promise)) == [20, 0, 25, 30]
  expect typed.says("Best profit: €12,425.80")
}

test "a paste that doesn't fit changes nothing" {
  (keys, notice) = each(
    (pasted("1\nq\n3"), "because of line 2"),
    (pasted("1\t2"), "because of line 1"),
    (pasted("1\n2\n3\n4"), "past the last week"),
    ("\t" + pasted("1\n2"), "Only one line"),
  )
  typed = typing(keys)
  expect typed.season() == three_weeks() and typed.screen.contains(notice)
}

test "a paste with a tab is refused, even if each line fills just one of its columns" {
  (to_cell, text, line) =
    each((to_flow, "\t35\n\t35\n29\t", 1), ("", "31.5\n32\t", 2), (to_fee, "\t0.40", 1))
  typed = typing(to_cell + pasted(text), example())
  expect typed.season() == example()
  expect typed.says("because of line {line}.") and typed.says("Paste one column at a time.")
}

test "a paste doesn't drop what was typed before it" {
  typed = typing("{to_trial}-{pasted("20")}")
  expect typed.season() == three_weeks() and typed.app().typed == "-"
  expect typed.screen.contains("Nothing was pasted")
}

test "a pasted column of flows records those weeks, as one change" {
  typed = typing(emptied, example())
  expect typed.row(3) == "· done 30 +60/-35 -30 0" and typed.says("€12,382.95")
  expect typed.highlighted == "-35"
  expect typing(emptied + "u", example()).season() == example()
}

test "a paste is judged by its result, and Delete removes the last record" {
  keys = emptied + pasted("-40\n-35\n-25")
  expect typing(keys, example()).records() == [-40, -35, -25]
  expect typing(keys + flow_of(3) + delete, example()).records() == [-40, -35]
  expect typing(keys + pasted("\n\n\n"), example()).season() == example()
}

type Row = List<u8> where 1 <= it.size <= 3
type Rows = List<Row> where 1 <= it.size <= 4

test "cells from a spreadsheet are entered as if typed, and only if they're one column" (
  rows: Rows,
) {
  contents = rows.map(row => row.map(choice => ["", "7", " 60 ", "x"][choice % 4]))
  line_end = each("\n", "\r", "\r\n")
  pasted = contents.map(row => row.join("\t") + line_end).join("")
  for cell in all_cells() {
    if contents.find_where(row => row.size > 1) is some(at) {
      message = "Nothing was pasted, because of line {at + 1}. It has a tab. "
        + "Paste one column at a time."
      expect with_pasted(two_weeks(), cell, pasted) fails Refusal { message }
    } else {
      expect (with_pasted(two_weeks(), cell, pasted) catch _ { none })
        == typed_down(cell, contents.map(row => Text(row[0].trim())))
    }
  }
}

// Enters each text in turn, going down a column of weeks. Returns none if any is refused.
fn typed_down(first: Cell, texts: [Text]) -> Season? {
  var season = two_weeks(), cell: Cell? = first
  for text in texts {
    season = with_entry(season, try cell, text) catch _ { return none }
    cell = if cell is some(:week(0, field)) { :week(1, field) } else { none }
  }

  season
}
