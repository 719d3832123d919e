import system { FakeDisk }
import ./model
import ./season { Week }

with Fs, Disk, FileInfo, FileControl = FakeDisk.new()

fn unplanned(units: Int) -> Work { Work.new(model.two_bands([Week { promise: units }], 80)) }

fn promising(units: Int) -> Work { unplanned(units).planned() }

fn opened() -> Document {
  var document = Document.new("plan.json")
  _ = document.load()
  document
}

fn promise_on_disk() -> Int { saved.decode(io.read("plan.json")).weeks[0].promise }

test "what's saved is there when the file is opened again" {
  var document = Document.new("plan.json")
  expect document.load() is none
  document.save(promising(3))
  expect document.is_up_to_date(promising(3)) and not document.is_up_to_date(promising(4))
  expect document.load()?.season == promising(3).season
}

test "figures that are still being planned are saved with no schedule, and then with theirs" {
  var document = opened()
  document.save(promising(3))
  document.save(unplanned(4))
  expect promise_on_disk() == 4 and not io.read("plan.json").contains("schedule")
  expect document.is_up_to_date(unplanned(4)) and not document.is_up_to_date(promising(4))
  expect not document.is_saved(unplanned(4))
  document.save(promising(4))
  expect io.read("plan.json") == saved.encode_file(promising(4)) and document.is_saved(promising(4))
}

test "a file that's opened again isn't written to, before or after it's planned" {
  var first = opened()
  first.save(promising(3))
  changes = Fs.changes_tried
  var second = opened()
  for work in [unplanned(3), promising(3)] {
    second.save(work)
    expect second.is_up_to_date(work) and Fs.changes_tried == changes
  }
}

test "another program's change is noticed during planning, even if the figures are the same" {
  var document = opened()
  document.save(unplanned(3))
  theirs = io.read_text("plan.json") + "\n"
  io.save("plan.json", theirs)
  document.save(unplanned(3))
  expect document.problem == :changed_elsewhere and io.read("plan.json") == theirs
}

test "a file that's still as it was saved isn't written to" {
  var document = opened()
  document.save(promising(3))
  changes = Fs.changes_tried
  document.save(promising(3))
  expect document.is_up_to_date(promising(3)) and Fs.changes_tried == changes
}

test "a file whose figures were edited by hand needs its schedule saved again" {
  io.save("plan.json", saved.encode_file(promising(3)).replace(`"promise": 3`, `"promise": 11`))
  var document = opened()
  expect not document.is_up_to_date(promising(11))
  document.save(promising(11))
  expect io.read("plan.json").contains("no_plan")
}

test "a schedule that was tampered with is replaced by the right one" {
  right = saved.encode_file(promising(3))
  (before, after) = each(
    (`"added": 0`, `"added": -1`),
    (`"withdrawn": 3`, `"withdrawn": 4`),
    (`"planned"`, `"approved"`),
  )
  io.save("plan.json", right.replace(before, after))
  var document = opened()
  expect not document.is_up_to_date(promising(3))
  document.save(promising(3))
  expect io.read("plan.json") == right
}

test "another copy's work is only overwritten on request" {
  var first = opened(), second = opened()
  first.save(promising(1))
  second.save(promising(2))
  expect second.problem == :changed_elsewhere and not second.is_up_to_date(promising(2))
  expect promise_on_disk() == 1

  second.save(promising(2), overwrites: true)
  expect second.problem is none and promise_on_disk() == 2
}

test "two copies that save the same figures aren't in each other's way" {
  var first = opened(), second = opened()
  first.save(promising(1))
  second.save(promising(1))
  expect second.problem is none and second.is_up_to_date(promising(1))
}

type Few = Int where 0 <= it <= 2
data Save { copy_number: Few, promise: Few, overwrites: Bool }
type Saves = List<Save> where it.size <= 12

test "a save is refused exactly when it would lose figures that its copy hasn't had" (
  saves: Saves,
) {
  var copies = List.filled_by(3, _ => opened()), last_saved = List<Int?>.filled(3, none)
  var on_disk: Int? = none
  for step in saves {
    at = step.copy_number
    loses_work = on_disk is not none and on_disk != last_saved[at] and on_disk != step.promise
    is_refused = loses_work and not step.overwrites
    copies[at].save(promising(step.promise), step.overwrites)
    expect copies[at].problem == if is_refused { :changed_elsewhere } else { none }
    if not is_refused { (on_disk, last_saved[at]) = (step.promise, step.promise) }
    expect on_disk == promise_on_disk()
  }
}

test "wherever a save fails, the file is whole and the next save works" {
  var document = opened()
  document.save(promising(1))
  Fs.failing_changes = [each(0..30)]
  document.save(promising(2))
  expect promise_on_disk() is 1 | 2
  expect document.is_up_to_date(promising(2)) == (document.problem is none)
  if document.problem is none { expect promise_on_disk() == 2 }

  Fs.failing_changes = []
  document.save(promising(3))
  expect document.problem is none and promise_on_disk() == 3
}

test "a power cut leaves the old file or the new one" {
  var document = opened()
  document.save(promising(1))
  Disk.power_loss_after = each(0..30)
  document.save(promising(2))
  Disk.restart(each(0..10))
  contents = io.read("plan.json")
  expect contents == saved.encode_file(promising(2))
    or (contents == saved.encode_file(promising(1)) and not document.is_up_to_date(promising(2)))
}
