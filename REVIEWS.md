# Reviews

## 2027-01-09, at 51ae755
One bug was found. No plan or amount was found wrong.

### Bug: closing the window while it's planning loses work
It happens when the window is closed, or SIGTERM comes, with more than about 5 s of planning to go.

**Right answer.** Every entered change is in the file, or else the figures are printed. NOTES.md says
so in rule 6, and in "Figures that aren't in the file at the end are printed", which covers signals.
README.md says that the work is saved after a signal, or if the terminal is closed. Ctrl-C does
save it all: in place of the close in 1 and 3, it took 8 or 9 s and lost nothing.

1. **One paste, with the title saying "saved".** Open this season, which takes about 9 s to plan:

       python3 -c 'import json; print(json.dumps({"season": {"first_day": "2027-03-29",
         "weeks": [{}] * 156, "cavern": {"capacity": 100000, "bands": [{"from": 100 * i,
         "max_added": 60000 - 59 * i, "max_withdrawn": 3000 + 60 * i} for i in range(1000)]}}}))' > slow.json

   Paste 156 prices into week 1's Price (`20 + i * 7 % 30` for line i, from 0). A second later, close
   the window or send SIGTERM. The title says "saved" throughout. The program ends 5 s later, with
   none of the prices in the file, and prints no figures. After SIGTERM it only says "stopped: the
   grace period after a signal ran out", and exits with 143.
2. **Figures that were already on the screen.** In a new blank year, with its four bands, set Weeks
   to 156 and Capacity to 100000. Add a blank line to the file from outside, and paste those prices.
   They're shown, with "NOT SAVED". Hold `d` for 2 s (60 presses), wait 2 s, and send SIGTERM. The
   prices are neither saved nor printed, and the message is the one above. With no `d`, they're
   printed. Seen 3 times in 3 with that wait; with no wait, they were printed.
3. **A held key.** In that blank year, with the file left alone, enter `30` in week 1's Price, and go
   back up. Hold `d` for 2 s, wait 2 s, and close the window. The file has the price in 9 or 10
   weeks, where it should have 61. The title said "not saved yet". Seen 4 times in 4.

### For the owner to decide
Each of these was seen, and may be what you want.
- **Should closing the window under "NOT SAVED" keep a copy somewhere?** The figures are printed to
  a window that's gone, so they're lost, even in the example.
- **Should a blank line in pasted prices be refused, or pointed out?** It's a price of 0, with no
  notice, and the plan takes that as real. A blank for the example's week 44 makes the profit
  €9,881.80.
- **Should Delete during an entry only drop the entry?** That's all that NOTES.md says, but it clears
  the cell too. `35` and Delete turns week 1's price from 31.20 into 0.00, and `3` and Delete in a
  band removes the band. `u` brings either back.
- **Should opening a file say so when it replaces an edited schedule?** A reading and a note that
  were written into a row of `schedule` were gone as soon as the file was opened, with no notice.
- **Should the screen say that ranges ignore trials?** With a trial of `0` in the example's week 41,
  there's no plan from any stock, but week 38 still calls 560–1000 safe. The verdict is right.
- **Is this speed acceptable?** README.md says "Thousands of bands take seconds". With limits that
  change smoothly, as in slow.json, 1,000 bands took 9 to 11 s for each change, 5,000 took 56 s, and
  10,000 took 103 s.

### What was tried, and held
All of it was on the built program, in a terminal.
- 600 random small seasons with fees, records, trials, closures, negative prices and many ties,
  against a separate model: the plan, its tie-break, the profit, `earned`, `short`, and whether a
  trial is blamed.
- 32 spellings of a typed fee. Pastes with CR LF, blank lines, two columns or a byte-order mark. Keys
  and pastes under the help, the mouse during an entry, growing and shortening with undo, and
  screens down to 40 columns or 6 rows.
- About 50 edited files: odd numbers, dates and names, cut short, doubled, UTF-16, and a file or very
  deep JSON as the schedule. Each was read rightly, or refused and left untouched.
- Symbolic and dangling links, odd paths, pipes, two copies at once, and a file that's removed or cut
  short while open. A save parts a hard link from its twin, as any whole-file replacement does.
- The largest season with 4 to 10,000 bands, and up to 5,000 with a fee.

### What's called proved
The claims about plans, ranges, records and amounts say what README.md does. In a scratch copy, each
of these slips still let its function's claims be proved, so README.md now calls those parts tested:
- `run` saves before the screen opens, and not at the end.
- `Document.save` writes an empty file.
- Entering Weeks blanks every week that stays.
- `App.finish_entry` adds a 0 to what was typed.

## 2027-01-09, a second review, at d8fc0e9
One bug was found, which is close to the first review's. That one is still open, as the code hasn't
changed. No plan or amount was found wrong.

### Bug: closing the window drops entries made during planning, even a second of it
The first review's bug needs about 5 s of planning, and README.md warns only of that. This one needs
no long wait. The program ends within a second, as if all were well, and prints nothing at all.

**Right answer.** An entry that was finished before the close or SIGTERM is in the file, or else the
planner is told. NOTES.md says so in rule 6, and README.md says that the work is saved after a
signal or a closed terminal unless more than 5 s of planning is left. Ctrl-C in their place saved
everything in both cases below, in about 2 s. Each was seen 5 times in 5, for each way of ending.

1. **A corrected price.** Open this season, which takes 1.2 s to plan:

       python3 -c 'import json; print(json.dumps({"season": {"first_day": "2027-03-29",
         "weeks": [{}] * 156, "cavern": {"capacity": 100000, "bands": [{"from": 1000 * i,
         "max_added": 60000 - 590 * i, "max_withdrawn": 3000 + 600 * i} for i in range(100)]}}}))' > s.json

   Paste 156 prices into week 1's Price (`20 + i * 7 % 30` for line i, from 0). Then type `3`, `5`
   and Enter, and close the window or send SIGTERM, with 0.1 s before each. The program ends 0.8 s
   later. The file has the pasted prices, but week 1's is 20.00, where it should be 35.00.
2. **Half a second of a held key.** Take a blank year with its four bands, 156 weeks and a capacity
   of 100000. Enter `30` in week 1's Price, go back up, and let it save. Hold `d` for 0.5 s (15
   presses), wait 0.3 s, and close the window or send SIGTERM. The program ends 0.6 s later. The
   file has the price in 8 weeks, where it should have 16.

At the default size, 52 weeks and 1,000 units, the keys in 2 lost nothing.

### For the owner to decide
Each of these was seen, and may be what you want.
- **Should a paste of two columns always be refused?** It's accepted if each line fills just one of
  them, as columns for gas in and gas out would. Pasting `⇥35`, `⇥35` and `29⇥` (⇥ is a tab) into the
  example's first Flow records the two withdrawals as +35 each, with no notice. It says that
  -€3,031.85 is earned so far, where those weeks earned €1,297.65. `40⇥35` is refused.
- **Should a click choose the column too?** It only chooses the row. Clicking week 5's Promise and
  entering `40` makes its price 40.00, and promises nothing. The highlight and the prompt do stay on
  Price.
- **Should there be a way to take back `u`?** One press too many removes a pasted column from the
  screen and from the file, and nothing brings it back.
- **Should First day be asked about once weeks are recorded?** Changing it to 2028-04-03 moves the
  records to next year's dates, still marked as recorded, with no notice.
- **Should Closed accept the words that it shows?** A pasted column of `in` and `out` is refused,
  with "Press c to change a closure", and so is a file with `"closure": "in"`.

### What was tried, and held
All of it was on the built program, in a terminal.
- 1,000 random sessions of 300 keys and pastes, against a separate model of the keys and the
  planner. They mixed entries, commands, bands, undo, the help and the question about weeks, on four
  sizes of screen, and most were sent in one burst. The saved figures, flows and profit all matched.
- Ctrl-Z straight after an entry, and then `fg`, `bg`, `kill`, `exit` or closing the window. The entry
  was saved each time, though not until the program went on or ended.
- A terminal that stops taking output, a paste that stalls for 12 s, pastes of 1 and 2 MB or with
  control characters, shrinking the window to one cell and back, and odd TERM, locale and time zones.
- A folder that's missing and then made, a folder in the file's place, a 255-byte name, and a dozen
  more edited files. Printed figures opened again. A private file stays private when it's saved, but
  not if it's removed and then saved anew. A named pipe put in the file's place freezes the program,
  which no planner is likely to do.
- 4,000 edits and 4,000 undos in one session (17 MB), and 90 edits at the largest size (146 MB).
- About 400 seasons of the largest size with 4 to 100 bands, with and without a fee, many of them
  built to have gaps. The slowest took 4 s. None came near the half minute that README.md reports.

README.md's "What's proved" wasn't checked again, as the issue asked.
