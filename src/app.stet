// The state of the interface, and what the planner can do to it. This knows nothing about what keys
// mean, or about the screen.
part proofs/app

import ./entries { Cell, Refusal, WeekField }
import ./grid
import ./records
import ./rules
import ./season { Closure, Move, Season, Week }
import ./work { Work }

// Where a click landed: on a cell that can be edited, or elsewhere in a week's or a band's row.
pub type Spot = cell(Cell) | week(Size) | band(Size)

pub type App {
  pub readonly work: Work,
  pub readonly cursor: Cell = :week(0, :price),
  // An entry for the cursor's cell that isn't finished yet.
  pub readonly typed: Text? = none,
  // The number of weeks that was entered, while the planner is asked whether to drop the rest.
  pub readonly shortening_to: Size? = none,
  // Why the last thing that was tried was refused.
  pub readonly notice: Text = "",
  // The week that the cursor goes back to when it leaves the cavern's page.
  last_week: Size = 0,
  last_field: WeekField = :price,
  // The season and the cursor before each change, the latest last.
  history: List<Frozen<(Season, Cell)>> = [],
}
  claim every pub method except [drop_weeks] {
    only_drops_empty_weeks(old @work.season, @work.season)
  }
  // A season only grows by empty weeks, so undo drops no others.
  claim every at, earlier in @history {
    only_drops_empty_weeks(@history.get(at + 1)?.0 else @work.season, earlier.0)
  }
  claim every earlier in @history { rules.has_sound_records(earlier.0) }

spec fn only_drops_empty_weeks(before: Season, after: Season) -> Bool {
  every at, week in before.weeks {
    at < after.weeks.size
      or (week.price == 0
        and week.closure is :open
        and week.promise == 0
        and week.trial is none
        and week.actual is none)
  }
}

pub fn App.new(take work: Work) -> App { App { work } }

pub fn App.season(self) -> read Season { @work.season }

// A plan for figures that have changed since is of no use.
pub fn App.accept_plan(edit self, take planned: Work) {
  claim @season() == old @season()

  if planned.season == @season() { @work = planned }
}

// Every change to the season comes through here, so each needs a new plan and can be undone.
// Returns false if it's refused, because the records couldn't all be true after it.
fn App.change(edit self, take changed: Season) -> Bool {
  proved require only_drops_empty_weeks(changed, @season())  // when it's undone
  claim result == rules.has_sound_records(changed)
  claim @season() == if result { changed } else { old @season() }

  @notice.clear()
  if changed == @season() { return true }
  if records.first_fault(changed) is some(fault) {
    @notice = "Nothing was changed: {fault}."
    return false
  }

  @history.push(Frozen.of((@season(), @cursor)))
  @work = Work.new(changed)
  true
}

// Returns false if the change is refused, or has to wait for an answer.
fn App.attempt(edit self, change: fn(Season) -> Season fails Refusal) -> Bool {
  changed = change(@season()) catch refusal {
    @notice = refusal.message
    return false
  }

  last_used = @season().weeks.find_last_where(week => week != Week {})
  if last_used is some(week) and week >= changed.weeks.size {
    @cancel()
    @shortening_to = changed.weeks.size
    return false
  }

  @change(changed)
}

// Answers yes. Only the weeks that were asked about go.
pub fn App.drop_weeks(edit self) {
  claim @season().weeks
    == (old @season()).weeks.first_items(old @shortening_to else season.max_weeks)

  count = @shortening_to.take() else return
  _ = @change(Season { ..@season(), weeks: @season().weeks.first_items(count) })
}

pub fn App.keep_weeks(edit self) { @shortening_to = none }

fn App.enter(edit self, cell: Cell, text: Str) -> Bool {
  @attempt(current => entries.with_entry(current, cell, text))
}

pub fn App.type_char(edit self, char: Char) {
  @notice.clear()
  @typed = "{@typed else ""}{char}"
}

// Dropping an unfinished entry would turn "-" and a pasted "20" into +20.
pub fn App.paste(edit self, text: Str) {
  if @typed is not none {
    @notice = "Nothing was pasted. First finish this entry with Enter, or drop it with Esc."
    return
  }

  cell = @cursor
  _ = @attempt(current => entries.with_pasted(current, cell, text))
}

// If nothing has been typed, this starts from what the cell holds.
pub fn App.erase_char(edit self) {
  @notice.clear()
  var text = @typed else entries.text_in(@season(), @cursor)
  _ = text.pop()
  @typed = text
}

pub fn App.cancel(edit self) {
  @notice.clear()
  @typed = none
}

// Enters whatever has been typed. Returns false if it's refused, and keeps it to be corrected. Also
// returns false while there's a question to answer, so that the cursor stays where it is.
pub fn App.finish_entry(edit self) -> Bool {
  if @shortening_to is not none { return false }
  if @typed is some(text) and not @enter(@cursor, text) { return false }
  @cancel()
  true
}

// Away from a cell that can be edited, this keeps the column. It enters what was typed even if the
// cursor then stays, or the next digit would join the same entry.
pub fn App.click(edit self, spot: Spot) {
  if spot == :cell(@cursor) or not @finish_entry() { return }

  // While the click was held, earlier keys may have shortened the season.
  if spot is :cell(:week(week, _)) | :week(week) and week >= @season().weeks.size { return }
  @cursor = match spot {
    :cell(cell) => cell
    :week(week) => :week(week, if @cursor is :week(_, field) { field } else { @last_field })
    :band(band) => :band(band, if @cursor is :band(_, field) { field } else { :from })
  }
}

// Moves by rows and columns, and stops at the edges.
pub fn App.step(edit self, down: Int, right: Int) {
  if not @finish_entry() { return }
  @cursor = grid.moved(@season(), @cursor, down, right)
}

pub fn App.switch_page(edit self) {
  if not @finish_entry() { return }
  if @cursor is :week(week, field) {
    (@last_week, @last_field) = (week, field)
    @cursor = :setting(:first_day)
  } else {
    @cursor = :week(min(@last_week, @season().weeks.size - 1), @last_field)
  }
}

// Splits the cursor's band in two, or the last band if the cursor is on a setting.
pub fn App.add_band(edit self) {
  proved require @typed is none

  band = if @cursor is :band(at, _) { at } else { @season().cavern.bands.size - 1 }
  if @attempt(current => entries.with_band_split(current, band)) {
    @cursor = :band(band + 1, :from)
  }
}

// Clears a week's cell, or removes a band. A setting can't be empty.
pub fn App.delete(edit self) {
  @cancel()
  match @cursor {
    :week(_, _) => _ = @enter(@cursor, "")
    :setting(_) => @notice.add("Type a new value to replace this one.")
    :band(band, field) => if @attempt(current => entries.without_band(current, band)) {
      @cursor = :band(band - 1, field)
    }
  }
}

// Copies the cell to the next week, and moves there unless that's refused.
pub fn App.copy_down(edit self) {
  proved require @typed is none

  @notice.clear()
  :week(week, field) = @cursor else return
  if week + 1 == @season().weeks.size { return }
  if @enter(:week(week + 1, field), entries.text_in(@season(), @cursor)) { @step(1, 0) }
}

pub fn App.cycle_closure(edit self) {
  proved require @typed is none

  :week(week, _) = @cursor else return
  var changed = copy @season()
  changed.weeks[week].closure = Closure.all.get(Int(changed.weeks[week].closure) + 1) else :open
  _ = @change(changed)
}

// Locks the week at what the plan pumps, or frees it if it's locked.
pub fn App.toggle_lock(edit self) {
  proved require @typed is none and @work.is_planned()

  @notice.clear()
  :week(week, _) = @cursor else return
  var changed = copy @season()
  if changed.weeks[week].trial is none {
    move =
      @work.forecast?.move(week) else return @notice.add("There's no plan to lock this week at.")
    changed.weeks[week].trial = move.flow()
  } else {
    changed.weeks[week].trial = none
  }

  _ = @change(changed)
}

// Records the unrecorded weeks up to the cursor's, at what the plan pumps.
pub fn App.record_as_planned(edit self) {
  proved require @typed is none and @work.is_planned()
  claim @season() == Season { ..old @season(), weeks: @season().weeks }
  claim if old @cursor is :week(last, _) and old @work.forecast?.outcome is some(:planned(plan)) {
    @season().weeks.size == plan.moves.size and every at, week in (old @season()).weeks {
      @season().weeks[at]
        == if at <= last { Week { ..week, actual: plan.moves[at].flow() } } else { week }
    }
  } else {
    @season() == old @season()
  }

  @notice.clear()
  :week(last, _) = @cursor else return
  forecast = @work.forecast else panic("r waits for the plan")
  :planned(plan) = forecast.outcome else return @notice.add("There's no plan to record flows from.")
  var changed = copy @season()
  for at in forecast.recorded.size..last + 1 { changed.weeks[at].actual = plan.moves[at].flow() }
  spec count = max(forecast.recorded.size, last + 1)
  proof a_plan_can_be_recorded(@season(), changed, plan.moves, count, count)
  _ = @change(changed)
}

pub fn App.unlock_all(edit self) {
  proved require @typed is none
  claim @season().weeks.map(week => week.actual) == (old @season()).weeks.map(week => week.actual)

  _ = @change(Season {
    ..@season(),
    weeks: @season().weeks.map(week => Week { ..week, trial: none }),
  })
}

pub fn App.undo(edit self) {
  proved require @typed is none

  @notice.clear()
  earlier = @history.pop() else return @notice.add("There's nothing to undo.")
  @work = Work.new(earlier.0)
  @cursor = earlier.1
}
