// Waiting for a plan. Plans are made on another thread, but `l` and `r` need the one for the
// figures as they stand. This is what happens to an `l` that comes too soon:
//
// 1. `Queue.is_plan_command` holds it.
// 2. `Queue.hold_keys` and `Queue.follow` hold later keys and the mouse behind it.
// 3. `keep_planned` takes up the plan, or `finish_held` does if the screen has ended by then.
// 4. `replay_held` hands it all to the view again, where the `l` now acts.
import tasks
import extra/term_ui as ui
import extra/tui { Style }
import ./app { App, Spot }
import ./background { Requests }
import ./keyboard
import ./keys
import ./view { State }

// A plan that takes no longer than this is drawn along with its change, so the table doesn't
// flicker.
const quick_plan = 25ms

// What the planner does with the mouse is kept as what it meant on the screen that they saw.
pub type Input = event(tui.Event) | click(Spot) | scroll(Int)

// A command that's waiting for the plan, and all that has come after it.
pub type Queue { held: List<Input> = [] }

pub fn Queue.new() -> Queue { Queue {} }

pub fn Queue.is_empty(self) -> Bool { @held.is_empty() }

// If the plan for these figures isn't ready, the command is held until it is.
pub fn Queue.is_plan_command(edit self, app: App, letter: Char, description: Str) -> Bool {
  claim if result { app.typed is none and app.work.is_planned() }

  if not keys.is_command(app, letter, description) { return false }
  if not app.work.is_planned() { @held.push(:event(:key(:char(letter), :plain))) }
  app.work.is_planned()
}

// What any key does may depend on the command that's waiting, so each has to wait its turn. Only
// Ctrl-C and Ctrl-Z don't.
pub fn Queue.hold_keys(edit self) {
  ui.label("Waiting for the plan. Later keys will follow.", style: Style { color: :yellow })
  ui.label("")
  ui.intercept_keys(event => {
    if event is :key(:char('c' | 'z'), :ctrl) { return false }
    @held.push(:event(event))
    true
  })

  ui.on_event(event => {
    if event is :unknown(_) { @held.push(:event(event)) }
    event is :unknown(_)
  })
}

// Acts on a click or a move from row to row, unless it has to wait its turn.
pub fn Queue.follow(edit self, edit app: App, take input: Input) {
  match input {
    :click(spot) if @is_empty() => app.click(spot)
    :scroll(rows) if @is_empty() => app.step(rows, 0)
    else => @held.push(input)
  }
}

// The screen opens with its first plan, unless there's input to see to before that.
pub fn wait_to_open(edit app: App) {
  _ = tasks.race(() => background.wait_for(app.work, forever), () => keyboard.wait_for_input())
  app.accept_plan(Requests.work())
}

// Has each change planned, and takes up the plan once it's ready. Call it in each pass of the view.
pub fn keep_planned(edit state: State) {
  if state.app.work.is_planned() { return }

  // The screen stands still for a moment, in case the plan is quick. It doesn't after a restart,
  // which shows that changes are coming faster than plans: it would stall at each, and fall behind
  // a key that's held down. Nor does it while a command waits, as that has to be replayed below.
  if Requests.ask(state.app.work) is :started and state.queue.is_empty() {
    return state.app.accept_plan(background.wait_for(state.app.work, quick_plan))
  }

  // The timer makes a late plan an event of its own, so the screen can't change under a key.
  if Requests.is_ready() and ui.every("plan", 1ms) {
    state.app.accept_plan(Requests.work())
    if replay_held(edit state) { ui.quit() }
  }
}

// Carries out all that's still held once the screen has ended, however many plans that takes.
pub fn finish_held(edit state: State) {
  while not state.queue.is_empty() {
    save_and_plan(edit state)
    _ = replay_held(edit state)
  }
}

// Waits for the plan, but saves the figures first, in case the program is killed meanwhile.
pub fn save_and_plan(edit state: State) {
  state.document.save(state.app.work)
  state.app.accept_plan(background.wait_for(state.app.work, forever))
}

// Handles what was held for the plan, on a screen that nobody sees. If a later command needs a new
// plan, it's held again with all that follows it. Returns true if the planner has quit.
fn replay_held(edit state: State) -> Bool {
  var session = ui.Session.new(state.size, view.theme)
  for input in replace(edit state.queue.held, []) {
    if input is :event(event) and state.queue.is_empty() {
      session.send_event(event)
      _ = session.render((edit provider) => with ui.View = edit provider { view.show(edit state) })
      if session.has_quit() { return true }
    } else {
      state.queue.follow(edit state.app, input)
    }
  }

  false
}
