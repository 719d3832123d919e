// cavern [--example] FILE
//
// Plans a gas cavern's season on the terminal, and saves it in FILE as it changes.
import cli
import io
import screen_io { ScreenIo }
import sockets
import tasks
import terminal
import time
import unix
import extra/term_ui as ui
import ./background { Requests }
import ./document { Document }
import ./keyboard
import ./saved
import ./saving
import ./starting
import ./view { State }
import ./waiting
import ./work { Work }

// Plans a gas cavern's season. The figures and the schedule are kept in FILE, which is created if
// it's missing.
data Options {
  file: cli.File,
  example: Bool,  // start a new FILE with made-up prices, closures and promises
}

Options is cli.Cli { file as "FILE" }

const stop_signals: [unix.SignalKind] = [:term, :int, :hup, :quit]

// Nothing else touches the file, so what Document knows of it is all that this program has done.
claim never uses files except [Document.load, Document.save]

type Failure { message: LogLine }

fn first_work(edit file: Document, wants_example: Bool) -> Work {
  loaded = file.load() catch e { fail Failure { message: "can't open {file.path}: {e}" } }
  if loaded is some(work) {
    if wants_example {
      fail Failure { message: "{file.path} exists, and --example needs a new file" }
    }

    return work
  }

  first_day = starting.next_first_day(time.date(Clock.now()))
    else fail Failure { message: "this computer's clock is centuries off" }
  Work.new(if wants_example { starting.example(first_day) } else { starting.blank(first_day) })
}

fn run_view(edit state: State) -> ui.Ending {
  waiting.wait_to_open(edit state.app)

  // After an edit by hand the schedule may be out of date. If it's not, this only reads the file.
  state.document.save(state.app.work)

  // With uses_alt, Esc and a quick 5 would be read as Alt-5, and both keys would be lost.
  options = ui.Options { theme: view.theme, uses_alt: false, redraw_on: background.answered }
  ui.run(edit state, options, (edit draft, edit provider) => with ui.View = edit provider {
    view.show(edit draft)
    waiting.keep_planned(edit draft)
    saving.autosave(edit draft.document, draft.app.work)
  })
}

// Takes over the terminal, runs the view until it ends, and then puts the terminal back. A signal
// sets no time limit, since all that was typed before it has to take effect.
fn run_on_screen(edit state: State) -> (ui.Ending, unix.SignalKind?) {
  terminal.full_screen(forever, screen => {
    with ScreenIo = screen.io(), keyboard.Unread = keyboard.Buffer.new() {
      keyboard.read_ahead(() => with ScreenIo = keyboard.Buffered {} { run_view(edit state) })
    }
  })
}

fn save_or_print(edit state: State) {
  claim state.app.season() == old state.app.season()
  claim if succeeds { state.document.is_up_to_date(state.app.work) }

  // An earlier save won't do, since another program may have replaced the file after it.
  claim if succeeds { document.was_just_saved(state.document.path, state.app.work) }

  claim if fails {
    any Console.print(line) returned _ { line == saved.encode_one_line(state.app.season()) }
  }

  state.document.save(state.app.work)
  if state.document.problem is some(problem) {
    Console.print(saved.encode_one_line(state.app.season()))
    fail Failure { message: "not saved: {problem}. Put the line above in a file to open it again" }
  }
}

fn edit_and_save(edit state: State) -> ui.Ending {
  claim if succeeds { save_or_print returned _ }

  (ending, received) = run_on_screen(edit state) catch e {
    fail Failure { message: "can't use the terminal: {e}" }
  }

  // If a signal stopped the program, it exits by that signal once main has returned.
  if received is some(signal) { Signals.exit_with_signal(signal) }

  waiting.finish_held(edit state)

  // Only the schedule is left to wait for, and a signal does without it.
  if received is none and not state.app.work.is_planned() {
    (_, later) =
      sockets.until_signal(stop_signals, forever, () => waiting.save_and_plan(edit state))
    if later is some(signal) { Signals.exit_with_signal(signal) }
  }

  save_or_print(edit state)
  ending
}

fn run(options: Options) -> ui.Ending {
  claim if succeeds { save_or_print returned _ }

  var file = Document.new(options.file.path())
  work = first_work(edit file, options.example)
  var state = State.new(work, file)

  // A signal may end the screen or the last wait for a plan, but nothing that comes between them.
  with Requests = background.Latest.new(work) {
    sockets.ignore_signals(stop_signals, () => {
      tasks.cancel_when(() => edit_and_save(edit state), background.plan_when_asked)
    })
  }
}

fn main() -> u8 {
  options = cli.read<Options>("cavern") catch e { return cli.report(e) }
  ending = run(options) catch failure { return io.report(1, "cavern: {failure.message}") }
  match ending {
    :quit => 0
    :interrupted => 130  // as a shell reports Ctrl-C
  }
}
