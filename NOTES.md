# Notes

## Open questions about the spec
None.

## Rules that must always hold
1. No gas appears or vanishes. A week closes with its opening stock plus gas added, less gas
   withdrawn, and the next week opens with that.
2. I'm never told to pump more than the week's opening stock allows, to pump through a closure, or
   to take the stock below empty or above full. A record isn't advice, and may break a limit.
3. I'm never offered a plan that misses a promise or changes a trial in an unrecorded week. If
   there's no plan I'm told so, and I'm only told so if there really is none.
4. No other plan in whole units for the unrecorded weeks earns more than the one that I'm offered,
   once the injection fee is taken off each.
5. A stock is in an unrecorded row's range exactly when the remaining promises can be kept from it.
6. The saved schedule is the one for the figures that are saved with it, and my work isn't lost
   without my being told.
7. While I'm typing an entry, no letter changes my figures, overwrites the file or ends the program.
8. Shortening a season never drops a week that holds something of mine unless I've said yes.
9. Planning never changes what I recorded, and the plan goes on from exactly the stock that my
   records leave.
10. I'm never told that every promise is kept when a recorded week fell short.
11. The recorded weeks run from week 1 without a gap, and none closes below empty or above full.
12. The profit is exactly my sales, less my purchases, less the fee on every unit added, to the
    cent.
13. With a fee of 0, every plan and every amount is what it would be if there were no such setting.
14. No row shows part of a figure.
15. What I type after clicking a cell that I can edit goes into that cell, unless an earlier entry
    was refused.
16. Closing the window or a signal never loses a change that I finished, unless the file couldn't be
    saved.

## Decided by the owner
- Pumping limits change in steps: the planner enters bands of stock, each with its own limits. Steps
  can leave gaps in a week's range, so gaps are shown.
- A promise is a minimum. It has to come out of the cavern in its own week, and can't be bought in.
  All gas that's withdrawn, promised or not, earns that week's price.
- Ranges ignore trials. A range says where the promises can still be kept from, if the later weeks
  are free to do whatever that takes.
- Gas that's left when the season ends is worth nothing. The planner can ask for a final stock,
  which then counts as one more promise. It's 0 unless they do.
- A cavern holds at most 100,000 units, of whatever size the planner picks, and a season has at most
  156 weeks. A price is within €999,999.99 of zero.
- Any bands are accepted, however many and whatever their limits. The time to plan grows with them,
  so README.md has to say how slow the worst seasons are.
- Every entry, paste and command that's finished before a close or a signal takes effect, in order,
  and is in the file, however long planning takes. `l` and `r` use the plan for the figures at that
  moment. Figures may be saved with no schedule, but never with one for other figures. The title
  doesn't say "saved" while a change is being planned and isn't in the file.
- Under "NOT SAVED" the file is left alone, and the figures that are printed at the end include
  every such change. Closing the window then keeps no copy.
- An entry is unfinished from its first character or Backspace until it's entered or dropped.
  Meanwhile every character but `?` becomes part of it, so "5k" and "5d" are refused, and the line
  of keys offers Enter and Esc in place of the letters. `?` leaves the entry as it is. Delete drops it,
  and also clears the cell or removes the band.
- A shorter season is asked about, whether it was typed or pasted, if a week that would go has a
  price other than 0, a closure, a promise, any trial or any record. The question gives the first
  and last of the weeks that would go, how many have a promise or are locked, and how many are
  recorded, if any are. Nothing changes until `y` drops them, as one change. Any other key, even
  `Y`, or a paste keeps them and does nothing else. Either way the entry is gone, and the cursor
  stays on Weeks.
- A record is accepted whatever it breaks, apart from rule 11. A change or a file that would break
  that is refused whole, with the first week at fault. For a gap, that names both the first week
  that has no record and the first recorded week after it. A paste is judged by its result.
- A recorded week's trial is kept, and ignored until the record is removed. What a week is short is
  never carried into later weeks. The final stock counts even if every week is recorded.
- With no plan, the saved schedule has no rows, even for recorded weeks.
- The injection fee is one figure for the season, from €0 to €999,999.99 for each unit added,
  whether the week is planned, locked or recorded. It comes off the earnings so far too. Withdrawing
  and the opening stock cost nothing, and the Price column doesn't include it. A file without it has
  a fee of 0, and one whose fee is out of range or has a fraction of a cent is refused.
- A fee changes the plan, which is the best one after the fee.
- A paste that holds a tab is refused, in every cell on both pages. The notice names the first such
  line, and says to paste one column at a time. Spaces around a number are accepted.
- A narrow screen leaves out the gauge, then the limits, the dates, Close and Open. The cavern's page
  leaves out its notes, and then closes up its columns. A page that still doesn't fit asks for a
  wider window in its place. The prompt is shortened to keep the entry in sight.
- A click anywhere in the width of Price, Closed, Promise, Trial, Flow or one of a band's figures
  puts the cursor on that cell. Elsewhere in a row, it chooses the row and keeps the column. A click
  on another cell first enters an unfinished entry where it was typed, even in the same row. If
  that's refused, the cursor stays.

## Other rules
- A week either adds gas or withdraws it, and never both.
- The fee is a setting, so Delete doesn't clear it and a blank one is refused. It's saved even if
  it's 0, so a file without it gains it on being opened.
- Of plans that earn the same, the one that pumps least in the first week where they differ is
  offered. If that's a tie too, it withdraws rather than adds.
- If there's no plan, only recorded weeks show flows or stocks, and not even locked weeks do. The
  earliest remaining promise that can't be kept is blamed. A trial is blamed only if the promises
  could be kept without trials.
- A recorded row's gauge marks its opening stock, and shades no range.
- An unrecorded week's Flow shows the plan's but holds nothing, so Backspace starts an empty entry
  there and `d` copies no record. If the record that `d` copies is refused, the cursor stays.
- `l` in a recorded week sets its trial to the recorded flow, or removes the trial. `r` there
  changes nothing.
- An entry that wouldn't fit even with no records, such as a capacity below the opening stock, is
  refused for that reason, and no week is named.
- The cavern's notes are left out all together, if any of them doesn't fit. While a page asks for a
  wider window, the verdict and the entry are still shown, and every key still works.
- The lists below the table are shortened if they'd leave it fewer than ten weeks. With no plan,
  they keep the parts around the last recorded closing stock, or else the season's opening stock,
  and the week's trial. The verdict on a trial lists the six parts around it, in the file too.
- An entry that doesn't fit is refused, and never rounded. A price or a fee may use a comma as its
  decimal mark. "1.000" and "1,000" are refused, since they could mean a thousand. So is "1e3".
- Any character that isn't one of the page's commands begins an entry. Alt and a key count as Esc
  and that key.
- A key that moves enters what was typed, even at the table's edge or with Shift or Ctrl held.
  Ctrl-H is Backspace, and Ctrl-J is Enter at the end of an entry.
- The space between two of the table's columns belongs to neither. A click there, or on a cell that
  can't be edited, enters an unfinished entry even if the cursor stays. A setting's whole row counts
  as its cell.
- A paste is refused while an entry is unfinished. Otherwise a tab in it is reported before any other
  fault.
- During the question about dropping weeks, Ctrl-C and signals end the program as usual, with the
  whole season saved. The mouse does nothing, and nor does a line feed that's sent along with Enter.
- A band that starts above the capacity is kept, and never applies.
- The schedule in a file is never trusted. It's worked out again when the file is opened, and saved
  again if it differs, so it can be any JSON. A file with an unknown name anywhere else is refused,
  as it may be a misspelled promise. The message gives the first such name as it's written, up to
  100 bytes, and its place, where `weeks[2]` is the third week. Control characters in it are escaped
  or replaced.
- The file is checked every few seconds, and once more at the end. If it's gone, or the last save
  failed, it's saved again. If another program has changed it, the screen says "NOT SAVED", even if
  nothing was edited here, and only Shift-O overwrites it.
- The title says "not saved yet" until the schedule is in the file too. A file that already has the
  figures isn't written to until there's a plan.
- While a plan is worked out, no column gets narrower. A new change starts the planning again.
- `l` and `r` always wait for the plan, and so does every later key but Ctrl-C and Ctrl-Z. A click
  that waits goes to the cell that was under it, and does nothing if that week has gone by then.
- A file opens on a blank screen until its first plan is ready, or until a key is pressed.
- After `q` or Ctrl-C, the program puts the terminal back and waits for the schedule. A signal, such
  as a second Ctrl-C, ends that wait, but not the wait of an `l` or `r`.
- Figures that aren't in the file at the end are printed, and the exit code is 1, or the signal's if
  one ended the program. Ctrl-C saves too, apart from an unfinished entry.
- A blank line in a pasted column clears its cell, so a blank price is 0, and a blank flow removes
  a record.
