# Filling the Gas Cavern

A storage table for the terminal. Enter each week's price, maintenance closure and promised
delivery. Every row shows the opening stocks from which the remaining promises can still be kept,
and the weeks are filled with the most profitable plan in whole units. Enter a trial quantity to
lock a week, and the others are planned around it. If the promises can't all be met, it says what's
in the way and offers no plan. Once the season runs, record what really flowed, and the rest is
planned from there.

    stet build
    tmp/main --example winter.json    # a new file, with made-up figures to try
    tmp/main winter.json              # open it again; a missing file starts as a blank year

```
Every promise is kept. Best profit: €12,417.30

Wk Starts Price Closed Promise Trial Safe open Open  Limits Flow Close Stock
37  6 Dec 40.10      ·      30     ·  590–1000  800 +25/-90  -90   710 ····░░█░
38 13 Dec 37.20      ·      30     ·  560–1000  710 +40/-75  -30   680 ····░█░░
```

| Key | What it does |
|-|-|
| Arrows, Page Up, Page Down, Home, End, a click | Move |
| A number, then Enter | Enter it. In Trial or Flow, `40` adds gas and `-40` withdraws it. Esc drops it |
| Delete | Clear the cell, or remove a record or a band |
| `c` | Close the week for gas going in, coming out or both |
| `l`, `x` | Lock the week at the plan's flow or free it; free every week |
| `r` | Record every unrecorded week up to this one, at the plan's flows |
| `d`, or a paste | Copy the cell down; fill the column from one column of a spreadsheet |
| Tab | Switch to the cavern's capacity, stocks, injection fee and pumping limits, where `a` adds a band |
| `u`, `?`, `q` | Undo, help, quit |

The letters are commands only between entries. In the middle of one, a letter is part of it, so a
slip such as `3q` is refused. If shortening the season would drop a week that holds anything, you're
asked first, and only `y` drops it.

A number that's typed or pasted into Flow records what really flowed that week. It's accepted
whatever limit, closure, promise or trial it breaks, so long as the records run from week 1 without
a gap, and none closes below empty or above full. In place of its range, a recorded row says
"short 5" if it delivered 5 less than it promised, else "over" if it broke a limit or a closure,
else "done". The profit is the whole season's, and the verdict adds what the records have earned so
far, and how much is short.

The injection fee, on the cavern's page, is what each unit costs to add on top of its price. It
comes off the profit for every unit that's added, whether the week is planned, locked or recorded,
and off the earnings so far. The plan is the most profitable one after the fee, so a new fee can
change it.

Limits change in steps, so a range can have gaps. The row then shows one part with a `*`, and the
line below the table lists the parts, along with the trials that would work in that week. If they
don't all fit, it lists those around the plan's, and says how many more there are.

A narrow window leaves out whole columns: the gauge, Limits, Starts, Close and then Open. If the rest
still doesn't fit, it asks for a wider window.

Every change is saved in the file, as JSON: your figures under `season`, and under `schedule` either
each week's quantities or the reason that there's no plan. A recorded week has `actual` among its
figures and `"recorded": true` in its row, and the schedule then has `earned` and `short`. The fee
is `injection_fee`, which is 0 if it's left out.

A cavern can hold up to 100,000 units, of any size you like, over up to 156 weeks. At that size,
with up to 100 bands, a plan usually takes under a second and about 150 MB, even if its ranges have
thousands of gaps. More bands take longer: with limits that change smoothly, 1,000 have taken 8 s
for each plan, and 5,000 have taken 37 s. The slowest season with 100 that's been found takes half a
minute. It has 155 locked weeks, and 50 evenly spaced bands that can't withdraw. With a fee, a plan
takes up to about twice as long, and a season with a thousand bands has taken eight times as long,
at four seconds.

You can go on typing while it plans. The table then shows just your own figures, and the file has
them with no `schedule` until the plan is ready. `l` and `r` need the plan, so they wait for it, and
what you type next waits behind them.

Closing the window or a signal loses nothing that you've finished. If an `l` or `r` is waiting, the
program goes on until it's done, so let it end before you open the file again. Otherwise it saves at
once, and any missing schedule is worked out when the file is next opened. `q` and Ctrl-C wait for
the schedule. If the screen says "NOT SAVED", your figures are printed at the end instead, so
closing the window then does lose them.

## What's proved
These hold for every season, under the rules in src/rules.stet. Planning is proved to finish without
a crash or an overflow, unless memory runs out. Elsewhere, overflow is checked as the program runs.

**The plan and the ranges**
- Each week closes with its opening stock plus gas added, less gas withdrawn, and the next week
  opens with that.
- A plan has each recorded week's flow as it was recorded, and goes on from exactly the stock that
  the records leave.
- In every unrecorded week, it keeps to the limits for the opening stock, the closure, the promise
  and the trial. It keeps to the capacity and the final stock.
- Its profit is exactly the sales, less the purchases, less the fee on every unit added, records
  included. No other plan in whole units for the unrecorded weeks earns more.
- Raising the fee never changes whether there's a plan, and never raises the profit. The profit
  falls by at most the rise, times the units that your old plan added.
- The answer is "no plan" only if there is none. A true reason is then always found: a promise or a
  trial in an unrecorded week, or the final stock. Its figures are exact, such as the most that
  could be delivered.
- A stock is in an unrecorded week's range exactly when the remaining promises and the final stock
  can be met from it. Ranges ignore trials, so a locked week can still rule out a stock in range.
- A trial is said to work in an unrecorded week exactly when entering it leaves a plan.
- The plan and the ranges, once there are any, are always the ones for your current figures.

**The screen.** These are about the text to be shown. Drawing it in its place is only tested.
- The verdict starts with "Every promise is kept" only if there's a plan and every week, recorded or
  not, delivers its promise. With a plan and a short week it says "Every remaining promise is kept",
  and with no plan it says "No plan".
- What's earned so far, after the fee, the total short and the first short week are exact. Putting
  them into words is only tested.
- A row's Open, Flow and Close are the plan's, and its Limits are those for that opening stock and
  the week's closure. With no plan, all four are blank unless the week is recorded.
- A recorded row has those four from the records, with or without a plan. It says "short" and by how
  much if it missed its promise, else "over" if it broke a limit or a closure, else "done".
- In other rows, Safe open is one whole part of the range: the part with the plan's stock, if
  there's a plan. It has a `*` exactly when other stocks are safe too, and says "none" only if no
  stock is.
- While a plan is being worked out, a row has no range, stock or limits, and no flow but a record.

**Your figures.** That each key does the right thing is only tested.
- A typed entry that's accepted as a number of units or weeks is read as exactly the number that it
  spells. That the entry holds just the keys that you pressed is only tested.
- A paste that holds a tab is refused.
- Unless you say yes to the question, no entry, paste, command or undo cuts a week off the season if
  it has a price, a closure, a promise, a trial or a record. A yes leaves the earlier weeks as they
  were. That other edits leave the rest of your figures alone is only tested.
- The records never have a gap, or close below empty or above full. Every change and every file is
  checked for that, and the check finds the first week at fault. A change that fails it leaves the
  season as it was.
- `l` and `r` never act until the current figures have been planned.
- With a plan, `r` records the weeks up to the cursor's at the plan's flows, and changes no other
  figure. With none, it changes nothing. `x` changes no record.

**The file.** These are mostly about the text to be saved. It's only tested that this text is what
gets written, and that a save follows each change and comes last when you quit.
- The text has your figures, and reads back as the same ones.
- Until they've been planned, it has no schedule. After that it has the plan for those figures, with
  its profit and each week's number, date and quantities, or else says that there's no plan. Only
  the recorded rows are marked as recorded.
- A schedule has `earned` and `short` exactly when a week is recorded, and both are exact.
- A save counts as done only if a write to the file succeeded, or the file already had that text,
  or it already had the figures while they're still being planned.
- If the save at the end fails, your figures are printed, in a form that can be opened again.

## What's only tested
- Which of several equally good plans is picked. That's compared with a model that tries every plan
  for small seasons, with a fee and with none.
- The rest of the screen: that each row is drawn in its place under the right headings, the other
  columns, the profit's digits, and the ranges, trials or remarks below the table. Those are
  compared with that model after generated edits, and with the proved results for large seasons.
  Each mark of the gauge is compared with the proved ranges. The wording of an obstacle or of a
  refused record, the help and the cavern's page are only checked on examples.
- The question before weeks are dropped: that it's shown, what it says, and that only `y` means yes.
- That a narrow window shows each figure in a row whole or not at all, and keeps the entry in sight.
- That a long list of ranges leaves room for the table, and counts the parts that it leaves out.
- The keys, undo and pasting, the reading of prices, fees and dates, and that a good entry is
  accepted. Generated keys have to enter just the number that they spell, or be refused with a
  notice.
- That a click goes to the cell under it, anywhere in a row, and first enters what was typed.
- That no letter acts as a command during an entry. Each is tried in every kind of cell.
- How long planning takes, on a few large seasons.
- Files that were edited by hand, and that the text reaches the disk, including on a full disk, in a
  power cut and with two copies running.
- That a file with no fee opens with a fee of 0, and that one with a bad fee is refused.
- That an unknown name in a file is shown with its place, and with no control character.
- That another program's changes to the file are noticed, and are only overwritten on request.
- That keys do the same however late each plan comes, and what the title says meanwhile.
- That the terminal is put back and the work is saved after `q`, Ctrl-C or a signal, and that the
  work is saved if the terminal is closed. The built program is run for those, idle and while it's
  planning. slow/closing.sh does it with 1,000 bands, and isn't part of `stet test`.
