// Input that has to wait for a plan.
import extra/term_ui as ui
import extra/tui { Style }
import ./app { App, Input }
import ./keys

// If the plan for these figures isn't ready, the command is held until it is.
pub fn is_plan_command(edit state: App, letter: Char, description: Str) -> Bool {
  claim if result { state.typed is none and state.work.is_planned() }

  if not keys.is_command(state, letter, description) { return false }
  if not state.work.is_planned() { state.held.push(:event(:key(:char(letter), :plain))) }
  state.work.is_planned()
}

// What any key does may depend on the command that's waiting, so each has to wait its turn. Only
// Ctrl-C and Ctrl-Z don't.
pub fn hold_keys(edit state: App) {
  ui.label("Waiting for the plan. Later keys will follow.", style: Style { color: :yellow })
  ui.label("")
  ui.intercept_keys(event => {
    if event is :key(:char('c' | 'z'), :ctrl) { return false }
    state.held.push(:event(event))
    true
  })

  ui.on_event(event => {
    if event is :unknown(_) { state.held.push(:event(event)) }
    event is :unknown(_)
  })
}

// Acts on a click or a move from row to row, unless it has to wait its turn.
pub fn follow(edit state: App, take input: Input) {
  match input {
    :click(spot) if state.held.is_empty() => state.click(spot)
    :scroll(rows) if state.held.is_empty() => state.step(rows, 0)
    else => state.held.push(input)
  }
}
