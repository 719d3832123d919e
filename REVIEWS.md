# Reviews

## 2027-01-09, at 51ae755
One bug was found. No plan or amount was found wrong.

### Bug: closing the window while it's planning loses work
It happens when the window is closed, or SIGTERM comes, with more than about 5 s of planning to go.

**Right answer.** Every entered change is in the file, or else the figures are printed. NOTES.md says
so in rule 6, and in "Figures that aren't in the file at the end are printed", which covers signals.
README.md says that the work is saved after a signal, or if the terminal is closed. Ctrl-C does
save it all: in place of the close in 1 and 3, it took 8 or 9 s and lost nothing.

1. **One paste, with the title saying "saved".** Open this season, which takes about 9 s to plan:

       python3 -c 'import json; print(json.dumps({"season": {"first_day": "2027-03-29",
         "weeks": [{}] * 156, "cavern": {"capacity": 100000, "bands": [{"from": 100 * i,
         "max_added": 60000 - 59 * i, "max_withdrawn": 3000 + 60 * i} for i in range(1000)]}}}))' > slow.json

   Paste 156 prices into week 1's Price (`20 + i * 7 % 30` for line i, from 0). A second later, close
   the window or send SIGTERM. The title says "saved" throughout. The program ends 5 s later, with
   none of the prices in the file, and prints no figures. After SIGTERM it only says "stopped: the
   grace period after a signal ran out", and exits with 143.
2. **Figures that were already on the screen.** In a new blank year, with its four bands, set Weeks
   to 156 and Capacity to 100000. Add a blank line to the file from outside, and paste those prices.
   They're shown, with "NOT SAVED". Hold `d` for 2 s (60 presses), wait 2 s, and send SIGTERM. The
   prices are neither saved nor printed, and the message is the one above. With no `d`, they're
   printed. Seen 3 times in 3 with that wait; with no wait, they were printed.
3. **A held key.** In that blank year, with the file left alone, enter `30` in week 1's Price, and go
   back up. Hold `d` for 2 s, wait 2 s, and close the window. The file has the price in 9 or 10
   weeks, where it should have 61. The title said "not saved yet". Seen 4 times in 4.

### For the owner to decide
Each of these was seen, and may be what you want.
- **Should closing the window under "NOT SAVED" keep a copy somewhere?** The figures are printed to
  a window that's gone, so they're lost, even in the example.
- **Should a blank line in pasted prices be refused, or pointed out?** It's a price of 0, with no
  notice, and the plan takes that as real. A blank for the example's week 44 makes the profit
  €9,881.80.
- **Should Delete during an entry only drop the entry?** That's all that NOTES.md says, but it clears
  the cell too. `35` and Delete turns week 1's price from 31.20 into 0.00, and `3` and Delete in a
  band removes the band. `u` brings either back.
- **Should opening a file say so when it replaces an edited schedule?** A reading and a note that
  were written into a row of `schedule` were gone as soon as the file was opened, with no notice.
- **Should the screen say that ranges ignore trials?** With a trial of `0` in the example's week 41,
  there's no plan from any stock, but week 38 still calls 560–1000 safe. The verdict is right.
- **Is this speed acceptable?** README.md says "Thousands of bands take seconds". With limits that
  change smoothly, as in slow.json, 1,000 bands took 9 to 11 s for each change, 5,000 took 56 s, and
  10,000 took 103 s.

### What was tried, and held
All of it was on the built program, in a terminal.
- 600 random small seasons with fees, records, trials, closures, negative prices and many ties,
  against a separate model: the plan, its tie-break, the profit, `earned`, `short`, and whether a
  trial is blamed.
- 32 spellings of a typed fee. Pastes with CR LF, blank lines, two columns or a byte-order mark. Keys
  and pastes under the help, the mouse during an entry, growing and shortening with undo, and
  screens down to 40 columns or 6 rows.
- About 50 edited files: odd numbers, dates and names, cut short, doubled, UTF-16, and a file or very
  deep JSON as the schedule. Each was read rightly, or refused and left untouched.
- Symbolic and dangling links, odd paths, pipes, two copies at once, and a file that's removed or cut
  short while open. A save parts a hard link from its twin, as any whole-file replacement does.
- The largest season with 4 to 10,000 bands, and up to 5,000 with a fee.

### What's called proved
The claims about plans, ranges, records and amounts say what README.md does. In a scratch copy, each
of these slips still let its function's claims be proved, so README.md now calls those parts tested:
- `run` saves before the screen opens, and not at the end.
- `Document.save` writes an empty file.
- Entering Weeks blanks every week that stays.
- `App.finish_entry` adds a 0 to what was typed.
