# Notes

## Open questions about the spec
None.

## Rules that must always hold
1. No gas appears or vanishes. A week closes with its opening stock plus gas added, less gas
   withdrawn, and the next week opens with that.
2. I'm never told to pump more than the week's opening stock allows, to pump through a closure, or
   to take the stock below empty or above full. A record isn't advice, and may break a limit.
3. I'm never offered a plan that misses a promise or changes a trial in an unrecorded week. If
   there's no plan I'm told so, and I'm only told so if there really is none.
4. The profit is exactly my sales, less my purchases, less the fee on every unit added, to the cent.
   No other plan in whole units for the unrecorded weeks has a higher one.
5. A stock is in an unrecorded row's range exactly when the remaining promises can be kept from it.
6. Planning never changes what I recorded, and the plan goes on from exactly the stock that my
   records leave.
7. The recorded weeks run from week 1 without a gap, and none closes below empty or above full.
8. I'm never told that every promise is kept when a recorded week fell short.
9. The saved schedule is the one for the figures that are saved with it.
10. My work isn't lost without my being told. Closing the window or a signal never loses a change
    that I finished, unless the file couldn't be saved.
11. While I'm typing an entry, no letter changes my figures, overwrites the file or ends the
    program.
12. Shortening a season never drops a week that holds something of mine unless I've said yes.
13. What I type after clicking a cell that I can edit goes into that cell, unless an earlier entry
    was refused.
14. No row shows part of a figure.

## Other rules
These are the ones that neither SPEC.md nor README.md gives.

### The plan
- A week either adds gas or withdraws it, and never both.
- Of plans that earn the same, the one that pumps least in the first week where they differ is
  offered. If that's a tie too, it withdraws rather than adds.
- If there's no plan, the earliest remaining promise that can't be kept is blamed. A trial is blamed
  only if the promises could be kept without trials.
- A band that starts above the capacity is kept, and never applies.

### Records
- A change or a file that would break rule 7 is refused whole, with the first week at fault. For a
  gap, that names both the first week that has no record and the first recorded week after it. An
  entry that wouldn't fit even with no records, such as a capacity below the opening stock, is
  refused for that reason, and no week is named.
- A recorded week's trial is kept, and ignored until the record is removed. `l` there sets the trial
  to the recorded flow, or removes it, and `r` there changes nothing.
- What a week is short is never carried into later weeks. The final stock counts even if every week
  is recorded.
- An unrecorded week's Flow shows the plan's but holds nothing, so Backspace starts an empty entry
  there and `d` copies no record. If the record that `d` copies is refused, the cursor stays.

### Entering figures
- An entry is unfinished from its first character or Backspace until it's entered or dropped. Any
  character that isn't one of the page's commands begins one. After that every character but `?`
  becomes part of it, and the line of keys offers Enter and Esc in place of the letters. `?` leaves
  the entry as it is. Delete drops it, and also clears the cell or removes the band.
- An entry that doesn't fit is refused, and never rounded. A price is within €999,999.99 of zero. An
  amount in euros may use a comma as its decimal mark. "1.000" and "1,000" are refused, since they
  could mean a thousand. So is "1e3".
- Delete doesn't clear a setting on the cavern's page, and a blank one is refused. The final stock
  is 0 unless another is entered.
- A key that moves enters what was typed, even at the table's edge or with Shift or Ctrl held.
- Ctrl-H is Backspace, and Ctrl-J is Enter at the end of an entry. Alt and a key count as Esc and
  that key.
- A paste is refused while an entry is unfinished. Otherwise a tab in it is reported before any
  other fault, in every cell on both pages: the notice names the first such line, and says to paste
  one column at a time. Spaces around a number are accepted. A blank line clears its cell, so a
  blank price is 0 and a blank flow removes a record. Pasted records are judged by their result.
- A click anywhere in the width of Price, Closed, Promise, Trial, Flow or one of a band's figures
  goes to that cell, and a setting's whole row counts as its cell. Elsewhere in a row, including the
  space between two columns, it chooses the row and keeps the column. Unless it's on the cursor's
  own cell, it first enters an unfinished entry where that was typed, and the cursor stays if that's
  refused. A click that has to wait for a plan goes to the cell that was under it, and does nothing
  if that week has gone by then.

### Shortening the season
- It's asked about, whether it was typed or pasted, if a week that would go has a price other than
  0, a closure, a promise, any trial or any record. The question gives the first and last of the
  weeks that would go, how many have a promise or are locked, and how many are recorded, if any are.
- `y` drops them, as one change. Any other key, even `Y`, or a paste keeps them and does nothing
  else. Either way the entry is gone, and the cursor stays on Weeks. The mouse does nothing, and nor
  does a line feed that's sent along with Enter. Ctrl-C and signals end the program, with the whole
  season saved.

### The screen
- A recorded row's gauge marks its opening stock, and shades no range.
- The lists below the table are shortened if they'd leave it fewer than ten weeks. With no plan,
  they keep the parts around the last recorded closing stock, or else the season's opening stock,
  and the week's trial. The verdict on a trial lists the six parts around it, in the file too.
- In a narrow window, the cavern's page leaves out all its notes if any doesn't fit, and then closes
  up its columns. The prompt is shortened to keep the entry in sight. While either page asks for a
  wider window in its place, the verdict and the entry are still shown, and every key still works.
- A file opens on a blank screen until its first plan is ready, or until a key is pressed.
- While a plan is worked out, no column gets narrower, and a new change starts the planning again.
  Ctrl-C and Ctrl-Z are the only keys that don't wait behind an `l` or `r`.

### The file
- The title says "not saved yet" until both the figures and their schedule are in the file. A file
  that already has the figures isn't written to until there's a plan.
- The file is checked every few seconds, and once more at the end. If it's gone, or the last save
  failed, it's saved again. If another program has changed it, the screen says "NOT SAVED", even if
  nothing was edited here, and only Shift-O overwrites it.
- The schedule in a file is never trusted. It's worked out again when the file is opened, and saved
  again if it differs, so it can be any JSON. With no plan it has no rows, even for recorded weeks.
- A file with an unknown name anywhere but in its schedule is refused, as it may be a misspelled
  promise. The message gives the first such name as it's written, up to 100 bytes, and its place,
  where `weeks[2]` is the third week. Control characters in it are escaped or replaced.
