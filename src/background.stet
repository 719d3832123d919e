// Plans on another thread, so that keys are read and figures are saved meanwhile.
import cores
import tasks
import ./work { Work }

const asked = tasks.Notify.new()

// Woken when a plan is ready.
pub const answered = tasks.Notify.new()

pub shared port Requests = Latest { ask, answer, is_ready, unplanned, work }

// The work that was last asked about. Nobody needs a plan for earlier figures.
pub type Latest { work: Work }

pub fn Latest.new(take work: Work) -> Latest { Latest { work } }

// What came of asking for a plan.
pub type Asked =
  // These figures had been asked about before.
  | already_asked
  // They're new, and the last ones had got their plan.
  | started
  // They're new, and the planning of the last ones is given up for them.
  | restarted

fn Latest.ask(edit self, work: Work) -> Asked {
  if work.season == @work.season { return :already_asked }
  earlier = replace(edit @work, work)
  asked.wake_all()
  if earlier.is_planned() { :started } else { :restarted }
}

fn Latest.answer(edit self, take planned: Work) {
  if planned.season == @work.season { @work = planned }
  answered.wake_all()
}

fn Latest.is_ready(self) -> Bool { @work.is_planned() }

fn Latest.unplanned(self) -> Work? {
  if @work.is_planned() { none } else { @work }
}

fn Latest.work(self) -> Work { @work }

// Runs until it's canceled. New figures interrupt the planning of the ones before.
pub fn plan_when_asked() {
  while asked.wait_for_item(() => Requests.unplanned()) is :ok(work) {
    planned = tasks.cancel_on_wake(asked, () => cores.compute(() => work.planned()))
    if planned is some(found) { Requests.answer(found) }
  }
}

// Returns the work with its plan, or as it was if that takes too long.
pub fn wait_for(work: Work, patience: Duration) -> Work {
  _ = Requests.ask(work)
  _ = answered.wait_until(patience, () => Requests.is_ready())
  Requests.work()
}
