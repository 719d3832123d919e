// Recording what really flowed, by typing into Flow or by r.
import ./driver { example, three_weeks, typing }
import ./keystrokes {
  backspace, delete, down, emptied, escape, flow_of, left, pasted, recorded_until, to_capacity,
  to_flow, to_opening_stock, to_trial, up,
}
import ./model
import ./season { Week }
import ./sheet

test "r records the plan so far, and a reading that's over the limit is planned from" {
  planned = typing(recorded_until(7), example())
  expect planned.records() == [-35, -35, 29, 60, 60, 60, 60]
  for week in 1..=7 { expect planned.row(week).contains(" done ") }
  expect planned.says("Best profit: €12,417.30 Earned so far: -€5,551.35.")

  keys = recorded_until(7) + "52\r"
  metered = typing(keys, example())
  expect metered.row(8) == "· over 299 +50/-55 +52 351" and metered.row(9).ends_with("+48 399")
  expect metered.says("Every promise is kept. Best profit: €12,416.40 Earned so far: -€6,968.35.")
  expect typing(keys + "uu", example()).season() == example()
}

test "r leaves earlier records alone, and has nothing to undo in a recorded week" {
  keys = "{to_flow}12\rr{up}r"
  expect typing(keys).records() == [12, -7]
  expect typing(keys + "u").records() == [12]
}

test "Backspace and d start from a record, and never from the plan's flow" {
  expect typing("{to_flow}{backspace}").app().typed == ""
  expect typing("{to_flow}dd").season() == three_weeks()
  expect typing("{to_flow}-12\r{up}{backspace}3\r{up}dd").records() == [-13, -13, -13]
}

test "a recorded week's trial is ignored until the record goes, and x leaves the record" {
  tried = "{to_trial}60\r"
  expect typing(tried, example()).says("€12,296.80")

  recorded = tried + flow_of(1) + "0\r"
  typed = typing(recorded, example())
  expect typed.row(1) == "+60 done 100 +60/-35 0 100" and typed.says("€12,374.80")

  deleted = recorded + up + delete
  expect typing(deleted, example()).says("€12,296.80")

  freed = typing(deleted + "0\rx", example())
  expect freed.season().weeks[0].trial is none and freed.records() == [0]
}

test "l in a recorded week sets its trial to the record, which locks it once the record goes" {
  keys = "{to_flow}-20\r{up}l"
  recorded = typing(keys, example())
  expect recorded.row(1) == "-20 done 100 +60/-35 -20 80"
  expect recorded.says("Best profit: €12,397.80 Earned so far: €624.00.")

  deleted = typing(keys + delete, example())
  expect deleted.records() == [] and not deleted.says("Earned so far")
  expect deleted.season().weeks[0].trial == -20 and deleted.row(1).ends_with("-20 80")
  expect deleted.says("Best profit: €12,397.80")
}

test "a week that fell short is reported until its promise is corrected" {
  keys = recorded_until(33) + "-25\r"
  short = typing(keys, example())
  expect short.row(34).starts_with("· short 5 ")
  expect short.row(35) == "· 650–1000 975 +25/-90 -85 890"
  expect short.says("Every remaining promise is kept. Best profit: €12,421.55")
  expect short.says("5 is short, first in week 34") and not short.says("Every promise")

  corrected = typing("{keys}{up}{left}{left}25\r", example())
  expect corrected.row(34).starts_with("· done ") and corrected.says("Every promise is kept")
}

test "what's short is added up, and the capacity has to hold what was recorded" {
  keys = recorded_until(33) + pasted("-25\n10")
  typed = typing(keys + down, example())
  expect typed.row(35).starts_with("· short 30 ")
  expect typed.says("35 is short, first in week 34") and typed.says("€12,284.80")

  refused = typing("{keys}{to_capacity}999\r", example())
  expect refused.season() == typed.season() and refused.says("week 29 would close")
}

test "a record that leaves no plan is accepted, and r is then refused" {
  keys = recorded_until(40) + "-200\r"
  typed = typing(keys + "r", example())
  expect typed.says("In week 45 (7 Feb), 55 is promised, but at most 35 can be delivered.")
  expect typed.says("Earned so far: €550.80.") and typed.says("There's no plan to record")
  expect typed.row(41) == "· over 575 +40/-75 -200 375" and typed.records().size == 41
  expect typed.row(42).words().count() == 2  // These are its trial and its range.
  expect typing("{keys}{up}-160\r", example()).says("Best profit: €12,858.05")
}

test "the final stock still counts when every week is recorded" {
  all_done = typing(recorded_until(52), example())
  for week in 0..52 {
    expect sheet.cell_text(all_done.app().work, week, :safe) == "done"
  }

  expect all_done.says("Best profit: €12,417.30 Earned so far: €12,417.30.")

  corrected = typing(recorded_until(52) + "59\r", example())
  expect corrected.says("No plan: the season has to end with 100 in stock, but at most 99 can be")
  expect corrected.says("Earned so far: €12,450.25.")
}

test "a change that leaves a gap or an impossible stock is refused, with the first week at fault" {
  (keys, fault) = each(
    ("-36\r", "week 3 would close at -1, which is below empty"),
    (to_opening_stock + "99\r", "week 3 would close at -1, which is below empty"),
    (flow_of(5) + "10\r", "week 4 needs a record before week 5 can have one"),
    (flow_of(2) + delete, "week 2 needs a record before week 3 can have one"),
    (pasted("-35\n\n-30"), "week 2 needs a record before week 3 can have one"),
    (pasted("901\n-2000"), "week 1 would close at 1001, which is above full"),
    (flow_of(3) + "d", "week 4 would close at -30, which is below empty"),
  )
  typed = typing(emptied + keys, example())
  expect typed.records() == [-35, -35, -30] and typed.says("Nothing was changed: {fault}.")
  expect typing(emptied + keys + escape + "u", example()).season() == example()
}

test "an opening stock or a capacity that a record doesn't fit is refused" {
  season = model.two_bands([Week { actual: -5 }, Week { actual: 10 }], opening_stock: 5)
  (keys, fault) = each(
    ("{down}{down}9\r", "week 2 would close at 10, which is above full"),
    ("{down}{down}{down}4\r", "week 1 would close at -1, which is below empty"),
    ("{down}{down}{down}{pasted("96")}", "week 2 would close at 101, which is above full"),
  )
  typed = typing("\t{keys}", season)
  expect typed.season() == season and typed.screen.contains("Nothing was changed: {fault}.")
}

test "the example keeps every column and its gauge, with the widest records" {
  typed = typing(recorded_until(40) + "-575\r0\r1000\r-1000\r", example())
  expect typed.screen.contains("Starts") and typed.row(44) == "· over 1000 +25/-90 -1000 0"
  expect typed.screen.contains("!45") and typed.screen.contains("q quit")
}
