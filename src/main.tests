// These tests run the real main on a simulated machine, where waiting takes no time.
import json
import extra/tui
import server/scenarios {
  HostProcess, becomes_true, main_host, read_file, read_file_bytes, remove_file, run_command,
  start_command, write_file,
}
import ./keystrokes {
  backspace, changes, ctrl_c, escape, flow_of, pasted, recorded_until, to_fee, to_week, to_weeks,
  up,
}
import ./model
import ./season

fn screen(program: HostProcess) -> Text {
  var pane = tui.Pane.new(80, 24, 0)
  _ = pane.push(program.terminal_output().bytes)
  pane.frame(0).text()
}

fn wait_to_see(program: HostProcess, text: Str) {
  expect becomes_true(5s, () => screen(program).contains(text))
}

fn type_and_see(program: HostProcess, keys: Str, text: Str) {
  program.type_text(keys)
  wait_to_see(program, text)
}

const all_saved = "plan.json  saved"

fn open(arguments: Str = "plan.json") -> HostProcess {
  program = start_command(arguments, has_terminal: true)
  wait_to_see(program, all_saved)
  program
}

fn saved_weeks() -> List<season.Week> {
  saved.decode(read_file("plan.json") else panic("there's no file")).weeks
}

fn first_price() -> Text { "{saved_weeks()[0].price}" }

test "a change is saved without asking, and is there after a kill" with scenarios {
  scenarios.run(main, autostart: false, () => {
    first = open("--example plan.json")
    first.type_text("12.34\r")
    scenarios.wait(100ms)
    expect screen(first).contains("not saved yet")
    wait_to_see(first, all_saved)
    first.signal(:kill)
    expect screen(open()).contains("12.34")
  })
}

test "records are saved with the schedule, and are there when the file is opened again"
    with scenarios {
  scenarios.run(main, autostart: false, () => {
    first = open("--example plan.json")
    type_and_see(first, "{recorded_until(33)}-25\r", "short 5")
    shown = screen(first).lines()[1..]
    first.type_text("q")
    expect first.wait_for_exit(5s) == 0 and saved_weeks()[33].actual == -25

    file = json.parse(read_file("plan.json") else panic("there's no file"))
    schedule = file.at("schedule")
    expect schedule.at("earned").json() == "-24208.45" and schedule.at("short").int() == 5
    marks = schedule.at("weeks").items().map(row => row.at("recorded").as_bool() == true)
    expect marks == List.filled_by(52, week => week < 34)

    second = open()
    type_and_see(second, flow_of(35), "for week 35")
    expect screen(second).lines()[1..] == shown
  })
}

test "the fee is saved, and comes off the file's profit and earnings" with scenarios {
  scenarios.run(main, autostart: false, () => {
    first = open("--example plan.json")
    type_and_see(first, "{to_fee}0,40\t{recorded_until(7)}52\r", "Earned so far: -€7,096.75.")
    first.type_text("q")
    expect first.wait_for_exit(5s) == 0

    file = json.parse(read_file("plan.json") else panic("there's no file"))
    expect file.at("season").at("injection_fee").json() == "0.40"
    expect file.at("schedule").at("profit").json() == "12004.40"
    expect file.at("schedule").at("earned").json() == "-7096.75"

    second = open()
    type_and_see(second, "\t", "Injection fee            0.40")
    expect screen(second).contains("Best profit: €12,004.40\nEarned so far: -€7,096.75.")
  })
}

test "with no plan, the fee still comes off the file's earnings" with scenarios {
  scenarios.run(main, autostart: false, () => {
    program = open("--example plan.json")
    program.type_text("{recorded_until(40)}-200\r{to_fee}{pasted("0.40")}q")
    expect program.wait_for_exit(5s) == 0

    file = json.parse(read_file("plan.json") else panic("there's no file"))
    expect file.at("schedule").at("status").json() == `"no_plan"`
    expect file.at("schedule").at("earned").json() == "162.80"
  })
}

test "a key right after Esc starts a new entry" with scenarios {
  scenarios.run(main, autostart: false, () => {
    program = open()
    program.type_text("99{escape}50\rq")
    expect program.wait_for_exit(5s) == 0 and first_price() == "50.00"
  })
}

test "a character that isn't sent as UTF-8 is refused like any other" with scenarios {
  scenarios.run(main, autostart: false, () => {
    program = open()
    program.type_bytes(['5', 0xbd])  // This is 5½ in Latin-1.
    type_and_see(program, "\r", "A price is from")
  })
}

test "O is an ordinary character unless there's a file to overwrite" with scenarios {
  scenarios.run(main, autostart: false, () => type_and_see(open(), "1O0\r", "A price is from"))
}

// Opens the example, and has another program replace its file.
fn open_in_conflict() -> HostProcess {
  program = open("--example plan.json")
  write_file("plan.json", "someone else's")
  wait_to_see(program, "NOT SAVED")
  program
}

test "an O in the middle of a price doesn't overwrite another program's work" with scenarios {
  scenarios.run(main, autostart: false, () => {
    program = open_in_conflict()
    type_and_see(program, "3O", ": 3O_")
    expect read_file("plan.json") == "someone else's"

    program.type_text(escape)
    scenarios.wait(1s)
    type_and_see(program, "O", all_saved)
    expect first_price() == "31.20"
  })
}

test "no letter in an entry overwrites the file or ends the program" with scenarios {
  scenarios.run(main, autostart: false, () => {
    program = open_in_conflict()
    program.type_text(each("", "\t") + each("3", backspace))
    for letter in "abcdefghijklmnopqrstuvwxyzABCDEFGHIJKLMNOPQRSTUVWXYZ".chars {
      type_and_see(program, "{backspace}{letter}", "{letter}_")
      expect read_file("plan.json") == "someone else's"
    }
  })
}

test "however it's ended, the last change is saved" with scenarios {
  scenarios.run(main, autostart: false, () => {
    program = open()
    type_and_see(program, "7\r", "7.00")
    code = each(0, 130, 143)
    match code {
      0 => program.type_text("q")
      130 => program.type_text(ctrl_c)
      else => program.signal(:term)
    }

    expect program.wait_for_exit(5s) == code and first_price() == "7.00"
  })
}

type Changes = List<u8> where it.size <= 8

test "what's typed just before a close or a signal is saved as it would be by Ctrl-C" (
  choices: Changes,
  way: u8,
) with scenarios {
  scenarios.run(main, autostart: false, () => {
    keys = choices.map(choice => changes[choice % changes.size]).join("")
    patient = open("--example plan.json")
    patient.type_text("1\r{keys}{ctrl_c}")
    expect patient.wait_for_exit(5s) == 130
    (wanted_file, wanted_weeks) = (read_file("plan.json"), saved_weeks())
    remove_file("plan.json")

    // Planning takes no time here, so a slow save of the first entry keeps the program busy
    // instead.
    hasty = open("--example plan.json")
    scenarios.set_disk_fault(:slow(6s))
    hasty.type_text("1\r")
    scenarios.wait(each(0s, 1s, 7s))
    hasty.type_text(keys)
    match way % 5 {
      0 => hasty.close_input()
      1 => hasty.signal(:term)
      2 => hasty.signal(:hup)
      3 => hasty.signal(:int)
      else => hasty.signal(:quit)
    }

    expect hasty.wait_for_exit(2m) is not none and saved_weeks() == wanted_weeks
    file = read_file("plan.json") else panic("there's no file")
    expect file == wanted_file or not file.contains("schedule")
  })
}

test "ending the program at the question about weeks saves the whole season" with scenarios {
  scenarios.run(main, autostart: false, () => {
    program = open("--example plan.json")
    keys = to_week(45) + "l" + to_weeks + pasted("40")
    type_and_see(program, keys, "Drop weeks 41 to 52, with 9 promises and 1 locked week?")
    code = each(130, 143)
    if code == 130 { program.type_text(ctrl_c) } else { program.signal(:term) }
    expect program.wait_for_exit(5s) == code
    expect saved_weeks().size == 52 and saved_weeks()[44].trial == -55
  })
}

test "the file keeps its weeks until the answer is y" with scenarios {
  scenarios.run(main, autostart: false, () => {
    program = open("--example plan.json")
    type_and_see(program, "{to_weeks}5\r\n", "Drop weeks 6 to 52")
    scenarios.wait(10s)
    expect saved_weeks().size == 52
    program.type_text("yq")
    expect program.wait_for_exit(5s) == 0 and saved_weeks().size == 5
  })
}

test "a key that answers the question doesn't overwrite, suspend or start an entry" with scenarios {
  scenarios.run(main, autostart: false, () => {
    program = open_in_conflict()
    type_and_see(program, "{to_weeks}5\r", "Drop weeks 6 to 52")
    program.type_bytes([each('O', 'q', 0x1a, 0x0c, 0xbd)])
    wait_to_see(program, "q quit")
    expect read_file("plan.json") == "someone else's"
  })
}

test "two copies on one file don't lose each other's work unasked" with scenarios {
  scenarios.run(main, autostart: false, () => {
    (first, second) = (open(), open())
    first.type_text("1\r")
    second.type_text("2\r")
    warning = "NOT SAVED: another program has changed the file"
    expect becomes_true(
      5s,
      () => screen(first).contains(warning) or screen(second).contains(warning),
    )
    (loser, lost, kept) = if screen(first).contains(warning) {
      (first, "1.00", "2.00")
    } else {
      (second, "2.00", "1.00")
    }

    expect first_price() == kept
    type_and_see(loser, "O", all_saved)
    expect first_price() == lost
  })
}

test "work that another program has overwritten isn't called saved" with scenarios {
  scenarios.run(main, autostart: false, () => {
    program = open()
    type_and_see(program, "7\r", "7.00")
    wait_to_see(program, all_saved)
    write_file("plan.json", "someone else's")
    if each(true, false) {
      wait_to_see(program, "NOT SAVED: another program has changed the file")
    }

    program.type_text("q")
    expect program.wait_for_exit(5s) == 1 and read_file("plan.json") == "someone else's"
    expect program.terminal_output().contains(`"weeks":[{"price":7.00`)
  })
}

// What the planner and other programs may do while the file is open.
type Step = enter_price | insist | replace_file | remove_file | pause(u8)
type Steps = List<Step> where it.size <= 6
type Ending = quit | interrupt | terminate

test "whatever else touches the file, the work ends up in it or printed" (
  steps: Steps,
  ending: Ending,
) with scenarios {
  scenarios.run(main, autostart: false, () => {
    program = open()
    theirs = "someone else's"
    var price = 0, is_theirs = false
    for step in steps {
      match step {
        :enter_price => {
          price += 1
          type_and_see(program, "{price}\r{up}", " {price}.00")
        }
        :insist => if screen(program).contains("Shift-O") {
          type_and_see(program, "O", all_saved)
          is_theirs = false
        }
        :replace_file => {
          write_file("plan.json", theirs)
          is_theirs = true
        }
        :remove_file => {
          remove_file("plan.json")
          is_theirs = false
        }
        :pause(tenths) => {
          scenarios.wait(100ms * Int(tenths))
          if tenths >= 40 { expect screen(program).contains(all_saved) == not is_theirs }
        }
      }
    }

    match ending {
      :quit => program.type_text("q")
      :interrupt => program.type_text(ctrl_c)
      :terminate => program.signal(:term)
    }

    code = if ending is :terminate { 143 } else if is_theirs { 1 } else { [0, 130][Int(ending)] }
    expect program.wait_for_exit(5s) == code
    expect program.terminal_output().contains(`"weeks":[{"price":` + "{price}.00") == is_theirs
    if is_theirs {
      expect read_file("plan.json") == theirs
    } else {
      expect first_price() == "{price}.00"
    }
  })
}

test "a full disk is reported, and the save is tried again" with scenarios {
  scenarios.run(main, autostart: false, () => {
    program = open()
    main_host().edit_disk(disk => disk.free_bytes = 0)
    type_and_see(program, "7\r", "NOT SAVED")
    main_host().edit_disk(disk => disk.free_bytes = 1_000_000)
    wait_to_see(program, all_saved)
    expect first_price() == "7.00" and not screen(program).contains("NOT SAVED")
  })
}

test "a missing folder is reported, and the file is saved once it's made" with scenarios {
  scenarios.run(main, autostart: false, () => {
    program = start_command("--example new/plan.json", has_terminal: true)
    wait_to_see(program, "Best profit: €12,417.30")
    lines = screen(program).lines().map(line => Text(line))
    expect lines[0].ends_with("not saved yet") and lines[1].starts_with("NOT SAVED")
    expect lines[1].ends_with("no such file or folder. Still trying.")

    main_host().edit_disk(disk => disk.folders["new"] = true)
    wait_to_see(program, all_saved)
    expect not screen(program).contains("NOT SAVED") and read_file("new/plan.json") is not none
  })
}

test "figures that can't be saved are printed at the end" with scenarios {
  scenarios.run(main, autostart: false, () => {
    program = open()
    main_host().edit_disk(disk => disk.free_bytes = 0)
    program.type_text("7\rq")
    expect program.wait_for_exit(5s) == 1 and first_price() == "0.00"
    expect program.terminal_output().contains(`"weeks":[{"price":7.00`)
  })
}

test "a file that isn't a season is left alone" with scenarios {
  scenarios.run(main, autostart: false, () => {
    write_file("plan.json", "shopping list")
    result = run_command("plan.json")
    expect result.exit_code == 1 and result.stderr.contains("can't open")
    expect read_file("plan.json") == "shopping list"
  })
}

// Returns what's said about a file that has to be refused and left as it is.
fn refusal_of(contents: [u8]) -> Text {
  write_file("plan.json", contents)
  result = run_command("plan.json")
  expect result.exit_code == 1 and read_file_bytes("plan.json") == contents
  result.stderr
}

fn example_figures() -> Text { saved.encode_one_line(starting.example(model.monday)) }

// Returns the example's file, with this in place of its fee's line.
fn example_file(fee_line: Str) -> Text {
  file = saved.encode_file(Work.new(starting.example(model.monday)).planned())
  (before, some(after)) =
    file.cut_text("    \"injection_fee\": 0.00,\n") else panic("it has no fee")
  expect before.ends_with("\"final_stock\": 100,\n")
  "{before}{fee_line}{after}"
}

test "a file from before there was a fee opens with a fee of 0" with scenarios {
  scenarios.run(main, autostart: false, () => {
    write_file("plan.json", example_file(""))
    program = open()
    type_and_see(program, "\t", "Injection fee            0.00")
    expect screen(program).contains("Best profit: €12,417.30")
  })
}

test "a file whose fee is out of range, or has a fraction of a cent, is refused" with scenarios {
  scenarios.run(main, autostart: false, () => {
    fee = each("-1", "0.125", "1000000")
    expect refusal_of(example_file("\"injection_fee\": {fee},\n")).contains("season.injection_fee")
  })
}

test "a misspelled name is shown, with its place" with scenarios {
  scenarios.run(main, autostart: false, () => {
    (beside, name, place) = each(
      (`"price":29.90`, "promis", "season.weeks[2]"),
      (`"from":250`, "max_aded", "season.cavern.bands[1]"),
    )
    expect refusal_of(example_figures().replace(beside, "{beside}, \"{name}\": 3"))
      == "cavern: can't open plan.json: the name \"{name}\" in {place} is unknown, and may be misspelled\n"
  })
}

test "a file whose records can't all be true is refused, with the week" with scenarios {
  scenarios.run(main, autostart: false, () => {
    (beside, actual, fault) = each(
      (`"price":29.90`, 5, "week 1 needs a record before week 3 can have one"),
      (`"price":31.20`, -101, "week 1 would close at -1, which is below empty"),
      (`"price":31.20`, 901, "week 1 would close at 1001, which is above full"),
    )
    figures = example_figures().replace(beside, "{beside}, \"actual\": {actual}")
    file = figures.trim_suffix("}") + each("}", `, "schedule": "see mail"}`)
    expect refusal_of(file) == "cavern: can't open plan.json: {fault}\n"
  })
}

// A member of each kind of object in a file, and where that object is.
const places = [
  (`"season"`, "at the top level"),
  (`"first_day"`, "in season"),
  (`"capacity"`, "in season.cavern"),
  (`"from":800`, "in season.cavern.bands[3]"),
  (`"price":31.20`, "in season.weeks[0]"),
  (`"price":32.95`, "in season.weeks[51]"),
]

// What a name may be written with. The last four are allowed in JSON, but a terminal acts on them.
const name_parts = [
  "z",
  "P",
  "ö",
  "😀",
  " ",
  ".",
  "*",
  "[0]",
  `\"`,
  `\\`,
  `\n`,
  `\u001b[2J`,
  "\x7f",
  "\u{9b}",
  "\u{202e}",
  "\u{2028}",
]

type Choices = List<u8> where it.size <= 6

test "any unknown name is shown as it's written, at any depth, and is safe to print" (
  choices: Choices,
  place_choice: u8,
  has_lines: Bool,
) with scenarios {
  scenarios.run(main, autostart: false, () => {
    (beside, place) = places[place_choice % places.size]
    name = choices.map(choice => name_parts[choice % name_parts.size]).join("")
    line_end = if has_lines { "\n" } else { "" }
    message = refusal_of(example_figures().replace(beside, "{line_end}\"{name}\": 3, {beside}"))

    rest = message.strip_prefix("cavern: can't open plan.json: the name \"")
    shown = rest?.strip_suffix("\" {place} is unknown, and may be misspelled\n")
    expect shown is some(text) and not text.char_list().any(char => char.is_unsafe_to_print())
    expect shown == name or name.char_list().any(char => char.is_unsafe_to_print())
  })
}

test "the example doesn't replace a file" with scenarios {
  scenarios.run(main, autostart: false, () => {
    open().signal(:kill)
    result = run_command("--example plan.json")
    expect result.exit_code == 1 and result.stderr.contains("needs a new file")
    expect first_price() == "0.00"
  })
}

test "it says so if there's no terminal" with scenarios {
  scenarios.run(main, autostart: false, () => {
    result = run_command("plan.json")
    expect result.exit_code == 1 and result.stderr.contains("can't use the terminal")
    expect read_file("plan.json") is none
  })
}
