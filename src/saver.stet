// Saves each version of the decision in a task beside the view's, so that keys needn't wait for a
// save that's being tried again.
import io
import tasks
import ./analysis { Analysis }
import ./app { App }
import ./storage { Storage }

const time_between_retries = 2s

// Woken at each new version, and after each try at saving one.
pub const news = tasks.Notify.new()

// Versions are counted here, since the app's revision goes back if a panic undoes a change.
pub data Version { number: Int = 0, revision: Int = 0, analysis: Frozen<Analysis> }

// The only record of what has been saved, and of why the file is behind. The view offers it
// versions, and `save_latest` records each try. The screen and the end of the run ask it for the
// problem.
pub type Board { latest: Version, saved_number: Int = 0, problem: Text? = none }

pub shared port Saves = Board { offer, latest, is_saved, record_success, record_failure, problem }

pub fn Board.new(app: App) -> Board { Board { latest: Version { analysis: app.analysis } } }

fn Board.offer(edit self, revision: Int, analysis: Frozen<Analysis>) {
  // Each revision is a version that has yet to be saved.
  claim if revision != old @latest.revision {
    @latest.number > old @latest.number and @latest.analysis == analysis
  }

  claim @saved_number == old @saved_number and @problem == old @problem

  if revision == @latest.revision { return }
  @latest = Version { number: @latest.number + 1, revision, analysis }
  news.wake_all()
}

fn Board.latest(self) -> Version {
  claim result == @latest

  @latest
}

fn Board.is_saved(self) -> Bool {
  claim result == (@saved_number == @latest.number)

  @saved_number == @latest.number
}

fn Board.record_success(edit self, number: Int) {
  claim @saved_number == number and @latest == old @latest

  (@saved_number, @problem) = (number, none)
  news.wake_all()
}

fn Board.record_failure(edit self, problem: Str) {
  claim @problem is some(kept) and kept == problem
  claim @saved_number == old @saved_number and @latest == old @latest

  @problem = problem
  news.wake_all()
}

// Set for as long as the file is behind, from the first try that failed.
fn Board.problem(self) -> Text? {
  claim result == @problem

  @problem
}

// Has the app's decision saved, if it has changed.
pub fn offer(app: App) { Saves.offer(app.revision, app.analysis) }

// Waits until that's done or has failed. It doesn't wait while "Not saved" is being shown.
pub fn wait() {
  _ = news.wait_until(() => Saves.is_saved() or Saves.problem() is not none)
}

// Has one try at saving the latest version, unless it's saved already. Returns its number.
pub fn save_latest(edit storage: Storage, path: Path) -> Int {
  // Either this version is saved, or there's a problem to tell the user of.
  claim Saves.is_saved returned true
    or Saves.record_success(result) called
    or Saves.record_failure called

  // It only counts as saved once this very decision has been written.
  claim before Saves.record_success(number) {
    any Saves.latest() returned version {
      version.number == number
        and Storage.save(path: path, decision: version.analysis.value.decision()) returned _
    }
  }

  version = Saves.latest()
  if Saves.is_saved() { return version.number }
  storage.save(path, version.analysis.value.decision()) catch e {
    Saves.record_failure(
      if e is io.Error { reason: :changed, .. } {
        "something else has changed the file. Quit to save your version as a copy."
      } else {
        "{e}"
      }
    )

    return version.number
  }

  Saves.record_success(version.number)
  version.number
}

// Saves each version that's offered until it's canceled, and returns the storage for a last try.
pub fn keep_saving(take storage: Storage, path: Path) -> Storage {
  while not tasks.is_canceled() {
    tried = save_latest(edit storage, path)
    pause = if Saves.problem() is none { forever } else { time_between_retries }
    _ = news.wait_until(pause, () => Saves.latest().number != tried)
  }

  storage
}
