# Filling the Gas Cavern

This is a terminal program for planning a season of gas storage. You buy gas in summer and deliver
it in winter, but a fuller cavern fills more slowly and an emptier one delivers more slowly, so it's
hard to see which plans still keep the winter's promises.

You enter each week's price, maintenance closure and promised delivery. The program shows, for every
week, the stocks from which the remaining promises can still be kept, and fills the weeks with the
most profitable plan in whole units. If the promises can't all be met, it says what's in the way and
offers no plan.

## Try the example
Run these in the project's folder, in a window that's 80 columns wide. They build the program, and
start a new file with made-up figures.

    stet build
    tmp/main --example winter.json

A new season starts in the week of the next 1 April, so its dates depend on the day that you run it.
The other figures don't. Step 1 gives you the dates that are shown here.

1. Press Tab, type `2027-03-29`, and press Tab again. That sets the first day on the cavern's page,
   and comes back to the weeks. Below the title, the screen begins like this, apart from its
   scrollbar:

   ```
   Every promise is kept. Best profit: €12,417.30

   Wk Starts Price Closed Promise Trial Safe open Open  Limits Flow Close Stock
    1 29 Mar 31.20      ·       ·     ·    0–1000  100 +60/-35  -35    65 █░░░░░░░
    2  5 Apr 30.65      ·       ·     ·    0–1000   65 +60/-35  -35    30 █░░░░░░░
   ```

2. Press Down 36 times, to reach week 37. It promises 30 units, and has to open with at least 590
   for the rest of the winter. The plan opens it with 800, and withdraws 90:

   ```
   37  6 Dec 40.10      ·      30     ·  590–1000  800 +25/-90  -90   710 ····░░█░
   ```

3. Press Right twice to reach Promise, type `100`, and press Enter. The screen says "No plan",
   because at most 90 can be delivered that week. Press `u` to undo it.
4. Press Right to reach Trial, type `-40`, and press Enter. The week is now locked at a withdrawal
   of 40, the others are planned around it, and the profit is €12,353.30. Press `x` to free it.
5. Press Home, Down and `r`. That records weeks 1 and 2 as having gone to plan, and the screen adds
   "Earned so far: €2,164.75."
6. Press `q` to quit. Everything is saved in winter.json, and `tmp/main winter.json` opens it again.

## Plan your own season
1. **Start a file.** Run `tmp/main season.json`. If the file is missing, you get a blank year.
2. **Describe the cavern.** Press Tab, and enter the first day, the number of weeks, the capacity
   and the opening stock. A unit is of any size you like. Gas that's left at the end is worth
   nothing, so enter a final stock if you need some, and it counts as one more promise.
3. **Enter the pumping limits,** on the same page. They change in steps. Each band of stock has the
   most that a week can add and withdraw, if it opens in that band. `a` adds a band.
4. **Enter the injection fee,** if you pay one. It's what each unit costs to add on top of its
   price, from €0 to €999,999.99. It comes off the profit and the earnings so far for every unit
   that's added, whether the week is planned, locked or recorded. Withdrawing and the opening stock
   cost nothing, and Price doesn't include it. The plan is the most profitable one after the fee, so
   a new fee can change it.
5. **Enter the weeks.** Press Tab again, and type or paste the prices and the promises. Press `c`
   where a week is closed. A promise is a minimum, which has to come out of the cavern in its own
   week and can't be bought in. All gas that's withdrawn earns its week's price, promised or not.
6. **Read the verdict** above the table. After each change it gives the best profit, or else names
   the promise, the trial or the final stock that rules out a plan.
7. **Try your own quantities.** A number in Trial locks its week, and the others are planned around
   it. The lines below the table list the trials that would work in the cursor's week.
8. **Record what really flowed,** once the season runs. Type or paste it into Flow, or press `r` if
   it went to plan. The rest is planned from there. A record is accepted whatever limit, closure,
   promise or trial it breaks, so long as the records run from week 1 without a gap, and none closes
   below empty or above full. The profit is still the whole season's, and the verdict adds what the
   records have earned so far, and how much is short.
9. **Take the schedule from the file.** Every change is saved as you make it.

## Reading the table
Open, Flow and Close are the plan's opening stock, flow and closing stock. Limits gives the most
that the week can add and withdraw. The gauge under Stock runs from empty to full, and is shaded
where a stock is safe and solid at the plan's.

Safe open is the range of opening stocks from which the remaining promises can be kept. It ignores
trials, and assumes that the later weeks are free to do whatever that takes. Since limits change in
steps, a range can have gaps. The row then shows one part with a `*`, and the lines below the table
list the parts. If they don't all fit, you see those around the plan's, and how many more there are.

A recorded row has no range. It says "short 5" if it delivered 5 less than it promised, else "over"
if it broke a limit or a closure, else "done".

A narrow window leaves out whole columns: the gauge, Limits, Starts, Close and then Open. If the
rest still doesn't fit, it asks for a wider window.

## The keys
| Key | What it does |
|-|-|
| Arrows, Page Up, Page Down, Home, End, a click | These move the cursor. |
| A number, then Enter | This enters it, and Esc drops it. In Trial or Flow, `40` adds gas and `-40` withdraws it. |
| Delete | This clears the cell, or removes a record or a band. |
| `c` | This closes the week for gas going in, coming out or both. |
| `l`, `x` | `l` locks the week at the plan's flow or frees it, and `x` frees every week. |
| `r` | This records every unrecorded week up to this one, at the plan's flows. |
| `d`, a paste | `d` copies the cell down. A paste fills the column from one column of a spreadsheet. |
| Tab, `a` | Tab switches between the weeks and the cavern's page, where `a` adds a band. |
| `u`, `?`, `q` | These undo a change, show the help and quit. |

The letters are commands only between entries. In the middle of one, a letter is part of it, so a
slip such as `3q` is refused. If shortening the season would drop a week that holds anything, you're
asked first, and only `y` drops it.

## The file
The file is JSON. Your figures are under `season`, and `schedule` has either each week's quantities
or the reason that there's no plan. A recorded week has `actual` among its figures and
`"recorded": true` in its row, and the schedule then has `earned` and `short`.

The fee is `injection_fee`. If it's left out it's 0, and it's always saved, even then. A file whose
fee is out of range, or has a fraction of a cent, is refused.

## What's proved
These hold for every season, under the rules in src/rules.stet. Planning is proved to finish without
a crash or an overflow, unless memory runs out. Elsewhere, overflow is checked as the program runs.

### The plan and the ranges
- Each week closes with its opening stock plus gas added, less gas withdrawn, and the next week
  opens with that.
- A plan has each recorded week's flow as it was recorded, and goes on from exactly the stock that
  the records leave.
- In every unrecorded week, it keeps to the limits for the opening stock, the closure, the promise
  and the trial. It keeps to the capacity and the final stock.
- Its profit is exactly the sales, less the purchases, less the fee on every unit added, records
  included. No other plan in whole units for the unrecorded weeks earns more.
- Raising the fee never changes whether there's a plan, and never raises the profit. The profit
  falls by at most the rise, times the units that your old plan added.
- The answer is "no plan" only if there is none. A true reason is then always found: a promise or a
  trial in an unrecorded week, or the final stock. Its figures are exact, such as the most that
  could be delivered.
- A stock is in an unrecorded week's range exactly when the remaining promises and the final stock
  can be met from it. Ranges ignore trials, so a locked week can still rule out a stock in range.
- A trial is said to work in an unrecorded week exactly when entering it leaves a plan.
- The plan and the ranges, once there are any, are always the ones for your current figures.

### The screen
These are about the text to be shown. Drawing it in its place is only tested.
- The verdict starts with "Every promise is kept" only if there's a plan and every week, recorded or
  not, delivers its promise. With a plan and a short week it says "Every remaining promise is kept",
  and with no plan it says "No plan".
- What's earned so far, after the fee, the total short and the first short week are exact. Putting
  them into words is only tested.
- A row's Open, Flow and Close are the plan's, and its Limits are those for that opening stock and
  the week's closure. With no plan, all four are blank unless the week is recorded.
- A recorded row has those four from the records, with or without a plan. It says "short" and by how
  much if it missed its promise, else "over" if it broke a limit or a closure, else "done".
- In other rows, Safe open is one whole part of the range: the part with the plan's stock, if
  there's a plan. It has a `*` exactly when other stocks are safe too, and says "none" only if no
  stock is.
- While a plan is being worked out, a row has no range, stock or limits, and no flow but a record.

### Your figures
That each key does the right thing is only tested.
- A typed entry that's accepted as a number of units or weeks is read as exactly the number that it
  spells. That the entry holds just the keys that you pressed is only tested.
- A paste that holds a tab is refused.
- Unless you say yes to the question, no entry, paste, command or undo cuts a week off the season if
  it has a price, a closure, a promise, a trial or a record. A yes leaves the earlier weeks as they
  were. That other edits leave the rest of your figures alone is only tested.
- The records never have a gap, or close below empty or above full. Every change and every file is
  checked for that, and the check finds the first week at fault. A change that fails it leaves the
  season as it was.
- `l` and `r` never act until the current figures have been planned.
- With a plan, `r` records the weeks up to the cursor's at the plan's flows, and changes no other
  figure. With none, it changes nothing. `x` changes no record.

### What's saved
These are mostly about the text to be saved. It's only tested that this text is what gets written,
and that a save follows each change and comes last when you quit.
- The text has your figures, and reads back as the same ones.
- Until they've been planned, it has no schedule. After that it has the plan for those figures, with
  its profit and each week's number, date and quantities, or else says that there's no plan. Only
  the recorded rows are marked as recorded.
- A schedule has `earned` and `short` exactly when a week is recorded, and both are exact.
- A save counts as done only if a write to the file succeeded, or the file already had that text,
  or it already had the figures while they're still being planned.
- If the save at the end fails, your figures are printed, in a form that can be opened again.

## What's only tested
### Planning
- A model that tries every plan for small seasons checks which of several equally good plans is
  picked, with a fee and with none.
- A few large seasons check how long planning takes.

### The screen
- Tests check that each row is drawn in its place under the right headings. They also check the
  other columns, the profit's digits, and the ranges, trials or remarks below the table. Those are
  compared with that model after generated edits, and with the proved results for large seasons.
  Each mark of the gauge is compared with the proved ranges.
- The wording of an obstacle or of a refused record, the help and the cavern's page are only checked
  on examples. The steps under "Try the example" are one of them.
- A narrow window shows each figure in a row whole or not at all, and keeps the entry in sight.
- A long list of ranges leaves room for the table, and counts the parts that it leaves out.

### The keys and the mouse
- Tests cover the keys, undo and pasting, and the reading of prices, fees and dates. They check that
  a good entry is accepted. Generated keys have to enter just the number that they spell, or be
  refused with a notice.
- No letter acts as a command during an entry. Each is tried in every kind of cell.
- The question is shown before weeks are dropped, it describes them rightly, and only `y` means yes.
- A click goes to the cell under it, anywhere in a row, and first enters what was typed.
- Keys do the same however late each plan comes, and the title says "not saved yet" meanwhile.

### Saving and closing
- The text reaches the disk. That's also tried on a full disk, with a missing folder, in a power cut
  and with two copies running.
- Files that were edited by hand are read or refused. One with no fee opens with a fee of 0, and one
  with a bad fee is refused. An unknown name is shown with its place, and with no control character.
- Another program's changes to the file are noticed, and are only overwritten on request.
- The terminal is put back and the work is saved after `q`, Ctrl-C or a signal, and the work is
  saved if the window is closed. The built program is run for those, idle and while it's planning.
  slow/closing.sh repeats the latter with 1,000 bands, and isn't part of `stet test`.

## How long a plan takes
A cavern can hold up to 100,000 units, over up to 156 weeks, and can have any number of bands with
any limits. These times are for a season of that size.

- With up to 100 bands, a plan usually takes under a second and about 150 MB, even if its ranges
  have thousands of gaps. The slowest such season that's been found takes half a minute. It has 155
  locked weeks, and 50 evenly spaced bands that can't withdraw.
- More bands take longer. With limits that change smoothly, a plan with 1,000 bands has taken from 8
  to 19 s, and one with 5,000 has taken 37 s.
- With a fee, a plan usually takes up to twice as long. One season with 1,000 bands took eight times
  as long with a fee, which came to 4 s.

You can go on typing while it plans. The table then shows just your own figures, and the file has
them with no `schedule` until the plan is ready. `l` and `r` need the plan for the figures at that
moment, so they wait for it, and what you type next waits behind them.

## Closing the program
After `q` or Ctrl-C, the program puts the terminal back and waits for the schedule. A signal, such
as a second Ctrl-C, ends that wait. Closing the window or sending a signal saves at once, and any
missing schedule is worked out when the file is next opened.

However it ends, every entry, paste and command that you've finished takes effect, in order, and an
unfinished entry is dropped. If an `l` or `r` is waiting, the program goes on until that's done,
even after a signal or a close, so let it end before you open the file again.

If the screen says "NOT SAVED", the file is left alone, and your figures are printed at the end
instead, with every change. The exit code is then 1, or the signal's if one ended the program.
Closing the window then does lose them, since no copy is kept.
