// The season's file on disk, and whether it holds what's on the screen.
import io
import ./saved
import ./season { Season }
import ./work { Work }

// How long a save waits for another copy of this program to finish its own.
const turn_wait = 1s

pub type Problem = changed_elsewhere | disk(io.Error)

pub Problem is Shown {
  fn text(self) -> LogLine {
    match self {
      :changed_elsewhere => "another program has changed the file"
      :disk(error) => "{error}"
    }
  }
}

// The work that a save was for. If it hadn't been planned, its schedule is still to be saved.
data SavedWork { season: Season, was_planned: Bool }

fn SavedWork.of(work: Work) -> SavedWork {
  SavedWork { season: work.season, was_planned: work.is_planned() }
}

pub type Document {
  pub readonly path: Path,
  // Why the last save failed, if it did.
  pub readonly problem: Problem? = none,
  // What the file held after the last save, if that succeeded.
  holds: SavedWork? = none,
  // The contents that a save may replace. A save that failed may still have taken effect, so there
  // can be several.
  ours: List<List<u8>> = [],
}

pub fn Document.new(take path: Path) -> Document { Document { path } }

// Returns none if there's no file yet.
pub fn Document.load(edit self) -> Work? {
  contents = io.read(@path) catch io.Error { reason: :missing, .. } { return none }
  work = Work.new(saved.decode(contents))
  @ours = [contents]
  work
}

// Whether the file has all of this work that there is so far. Until there's a plan, that's just the
// figures.
pub fn Document.is_up_to_date(self, work: Work) -> Bool { @holds == SavedWork.of(work) }

// Whether the file has the figures and their schedule. This is what the title calls saved.
pub fn Document.is_saved(self, work: Work) -> Bool { work.is_planned() and @is_up_to_date(work) }

// Whether this call has written the file, or has read this work from it: the forecast's exact text,
// or the figures if there's none yet.
pub spec fn was_just_saved(path: Path, work: Work) -> Bool {
  (any io.update(to, _, _, _) returned _ { to == path }) or any io.read(from, _) returned found {
    from == path
      and (found == saved.encode_file(work).bytes
        or (work.forecast is none and ((saved.decode(found) == work.season) catch _ { false })))
  }
}

// Until there's a plan, a file that has the figures is left as it is. Otherwise just opening one
// could cost it its schedule.
fn is_enough_for(work: Work, contents: [u8]) -> Bool {
  not work.is_planned() and ((saved.decode(contents) == work.season) catch _ { false })
}

// Replaces the file whole or not at all. What another program has written there is left alone,
// unless `overwrites` is set. A file that's still as it was saved is only read, so it may be one
// that can't be written.
pub fn Document.save(edit self, work: Work, overwrites: Bool = false) {
  claim @is_up_to_date(work) == (@problem is none)
  claim if @problem is none { was_just_saved(@path, work) } else { @holds is none }

  contents = saved.encode_file(work).into_bytes()
  if @problem is none and (io.read(@path) catch _ { none }) is some(found) {
    if @ours == [found] and (found == contents or is_enough_for(work, found)) {
      @holds = SavedWork.of(work)
      return
    }
  }

  @holds = none
  io.update(@path, wait: turn_wait, found => {
    would_lose_work =
      found is some(current) and current != contents and not @ours.any(known => known == current)
    if would_lose_work and not overwrites { fail Problem.changed_elsewhere }

    contents
  }) catch e {
    match e {
      Problem(problem) => @problem = problem
      io.Error(error) => {
        @problem = :disk(error)
        @ours.push_unique(contents)
      }
    }

    return
  }

  (@holds, @ours, @problem) = (SavedWork.of(work), [contents], none)
}
