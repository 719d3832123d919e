// cavern [--example] FILE
//
// Plans a gas cavern's season on the terminal, and saves it in FILE as it changes.
import cli
import io
import screen_io { ScreenIo }
import sockets
import tasks
import terminal
import time
import unix
import extra/term_ui as ui
import ./background { Requests }
import ./document { Document }
import ./keyboard
import ./saved
import ./saving
import ./starting
import ./view { State }
import ./waiting
import ./work { Work }

// Plans a gas cavern's season. The figures and the schedule are kept in FILE, which is created if
// it's missing.
data Options {
  file: cli.File,
  example: Bool,  // start a new FILE with made-up prices, closures and promises
}

Options is cli.Cli { file as "FILE" }

// A plan that takes no longer than this is drawn along with its change, so the table doesn't
// flicker.
const quick_plan = 25ms

const stop_signals: [unix.SignalKind] = [:term, :int, :hup, :quit]

// Nothing else touches the file, so what Document knows of it is all that this program has done.
claim never uses files except [Document.load, Document.save]

type Failure { message: LogLine }

fn first_work(edit file: Document, wants_example: Bool) -> Work {
  loaded = file.load() catch e { fail Failure { message: "can't open {file.path}: {e}" } }
  if loaded is some(work) {
    if wants_example {
      fail Failure { message: "{file.path} exists, and --example needs a new file" }
    }

    return work
  }

  first_day = starting.next_first_day(time.date(Clock.now()))
    else fail Failure { message: "this computer's clock is centuries off" }
  Work.new(if wants_example { starting.example(first_day) } else { starting.blank(first_day) })
}

// Handles what was held for the plan, on a screen that nobody sees. If a later command needs a new
// plan, it's held again with all that follows it. Returns true if the planner has quit.
fn replay_held(edit state: State) -> Bool {
  var session = ui.Session.new(state.size, view.theme)
  for input in replace(edit state.app.held, []) {
    if input is :event(event) and state.app.held.is_empty() {
      session.send_event(event)
      _ = session.render((edit provider) => with ui.View = edit provider { view.show(edit state) })
      if session.has_quit() { return true }
    } else {
      waiting.follow(edit state.app, input)
    }
  }

  false
}

// Has each change planned, and takes up the plan once it's ready.
fn keep_planned(edit state: State) {
  if state.app.work.is_planned() { return }

  // The screen stands still for a moment, in case the plan is quick. It doesn't after a restart,
  // which shows that changes are coming faster than plans: it would stall at each, and fall behind
  // a key that's held down. Nor does it while input is held, which only a late plan replays.
  if Requests.ask(state.app.work) is :started and state.app.held.is_empty() {
    return state.app.accept_plan(background.wait_for(state.app.work, quick_plan))
  }

  // The timer makes a late plan an event of its own, so the screen can't change under a key.
  if Requests.is_ready() and ui.every("plan", 1ms) {
    state.app.accept_plan(Requests.work())
    if replay_held(edit state) { ui.quit() }
  }
}

fn run_view(edit state: State) -> ui.Ending {
  // The screen opens with its first plan, unless there's input to see to before that.
  _ = tasks.race(
    () => background.wait_for(state.app.work, forever),
    () => keyboard.wait_for_input(),
  )
  state.app.accept_plan(Requests.work())

  // After an edit by hand the schedule may be out of date. If it's not, this only reads the file.
  state.document.save(state.app.work)

  // With uses_alt, Esc and a quick 5 would be read as Alt-5, and both keys would be lost.
  options = ui.Options { theme: view.theme, uses_alt: false, redraw_on: background.answered }
  ui.run(edit state, options, (edit draft, edit provider) => with ui.View = edit provider {
    view.show(edit draft)
    keep_planned(edit draft)
    saving.autosave(edit draft.document, draft.app.work)
  })
}

// Takes over the terminal, runs the view until it ends, and then puts the terminal back. A signal
// sets no time limit, since all that was typed before it has to take effect.
fn run_on_screen(edit state: State) -> (ui.Ending, unix.SignalKind?) {
  terminal.full_screen(forever, screen => {
    with ScreenIo = screen.io(), keyboard.Unread = keyboard.Buffer.new() {
      keyboard.read_ahead(() => with ScreenIo = keyboard.Buffered {} { run_view(edit state) })
    }
  })
}

// Waits for the plan, but saves the figures first, in case the program is killed meanwhile.
fn save_and_plan(edit state: State) {
  state.document.save(state.app.work)
  state.app.accept_plan(background.wait_for(state.app.work, forever))
}

fn save_or_print(edit state: State) {
  claim state.app.season() == old state.app.season()
  claim if succeeds { state.document.is_up_to_date(state.app.work) }

  // An earlier save won't do, since another program may have replaced the file after it.
  claim if succeeds { document.was_just_saved(state.document.path, state.app.work) }

  claim if fails {
    any Console.print(line) returned _ { line == saved.encode_figures(state.app.season()) }
  }

  state.document.save(state.app.work)
  if state.document.problem is some(problem) {
    Console.print(saved.encode_figures(state.app.season()))
    fail Failure { message: "not saved: {problem}. Put the line above in a file to open it again" }
  }
}

fn edit_and_save(edit state: State) -> ui.Ending {
  claim if succeeds { save_or_print returned _ }

  (ending, received) = run_on_screen(edit state) catch e {
    fail Failure { message: "can't use the terminal: {e}" }
  }

  // If a signal stopped the program, it exits by that signal once main has returned.
  if received is some(signal) { Signals.exit_with_signal(signal) }

  while not state.app.held.is_empty() {
    save_and_plan(edit state)
    _ = replay_held(edit state)
  }

  // Only the schedule is left to wait for, and a signal does without it.
  if received is none and not state.app.work.is_planned() {
    (_, later) = sockets.until_signal(stop_signals, forever, () => save_and_plan(edit state))
    if later is some(signal) { Signals.exit_with_signal(signal) }
  }

  save_or_print(edit state)
  ending
}

fn run(options: Options) -> ui.Ending {
  claim if succeeds { save_or_print returned _ }

  var file = Document.new(options.file.path())
  work = first_work(edit file, options.example)
  var state = State.new(work, file)

  // A signal may end the screen or the last wait for a plan, but nothing that comes between them.
  with Requests = background.Latest.new(work) {
    sockets.ignore_signals(stop_signals, () => {
      tasks.cancel_when(() => edit_and_save(edit state), background.plan_when_asked)
    })
  }
}

fn main() -> u8 {
  options = cli.read<Options>("cavern") catch e { return cli.report(e) }
  ending = run(options) catch failure { return io.report(1, "cavern: {failure.message}") }
  match ending {
    :quit => 0
    :interrupted => 130  // as a shell reports Ctrl-C
  }
}
