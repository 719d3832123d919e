// The season's file on disk, and whether it holds what's on the screen.
import io
import ./forecast { Forecast }
import ./saved
import ./season { Season }

// How long a save waits for another copy of this program to finish its own.
const turn_wait = 1s

pub type Problem = changed_elsewhere | disk(io.Error)

pub Problem is Shown {
  fn text(self) -> LogLine {
    match self {
      :changed_elsewhere => "another program has changed the file"
      :disk(error) => "{error}"
    }
  }
}

pub type Document {
  pub readonly path: Path,
  // Why the last save failed, if it did.
  pub readonly problem: Problem? = none,
  // The season that the file held when it was last looked at, along with its schedule.
  holds: Season? = none,
  // The contents that a save may replace. A save that failed may still have taken effect, so there
  // can be several.
  ours: List<List<u8>> = [],
}

pub fn Document.new(take path: Path) -> Document { Document { path } }

// Returns none if there's no file yet.
pub fn Document.load(edit self) -> Forecast? {
  contents = io.read(@path) catch io.Error { reason: :missing, .. } { return none }
  forecast = Forecast.new(saved.decode(contents))

  // After an edit by hand the schedule may be out of date, and then the file has to be saved again.
  if contents == saved.encode(forecast) { @holds = forecast.season }
  @ours = [contents]
  forecast
}

pub fn Document.is_saved(self, forecast: Forecast) -> Bool { @holds == forecast.season }

// Whether this call has written the file, or has read this forecast's text from it.
pub spec fn was_just_saved(path: Path, forecast: Forecast) -> Bool {
  (any io.update(to, _, _, _) returned _ { to == path }) or any io.read(from, _) returned found {
    from == path and found == saved.encode(forecast).bytes
  }
}

// Replaces the file whole or not at all. What another program has written there is left alone,
// unless `overwrites` is set. A file that's still as it was saved is only read, so it may be one
// that can't be written.
pub fn Document.save(edit self, forecast: Forecast, overwrites: Bool = false) {
  claim @is_saved(forecast) == (@problem is none)
  claim if @problem is none { was_just_saved(@path, forecast) } else { @holds is none }

  contents = saved.encode(forecast).into_bytes()
  is_intact =
    @problem is none and @is_saved(forecast) and ((io.read(@path) == contents) catch _ { false })
  if is_intact { return }

  @holds = none
  io.update(@path, wait: turn_wait, found => {
    would_lose_work =
      found is some(current) and current != contents and not @ours.any(known => known == current)
    if would_lose_work and not overwrites { fail Problem.changed_elsewhere }

    contents
  }) catch e {
    match e {
      Problem(problem) => @problem = problem
      io.Error(error) => {
        @problem = :disk(error)
        @ours.push_unique(contents)
      }
    }

    return
  }

  (@holds, @ours, @problem) = (forecast.season, [contents], none)
}
