// Saves each version of the decision in a task beside the view's, so that keys needn't wait for a
// save that's being tried again.
import io
import tasks
import ./analysis { Analysis }
import ./app { App }
import ./storage { Storage }

const time_between_retries = 2s

// Woken at each new version, and after each try at saving one.
pub const news = tasks.Notify.new()

// Versions are counted here, since the app's revision goes back if a panic undoes a change.
pub data Version { number: Int = 0, revision: Int = 0, analysis: Frozen<Analysis> }

// What the view and the saver tell each other.
pub type Board { latest: Version, saved_number: Int = 0, problem: Text? = none }

pub shared port Saves = Board { offer, latest, report, problem, is_settled }

pub fn Board.new(app: App) -> Board { Board { latest: Version { analysis: app.analysis } } }

fn Board.offer(edit self, revision: Int, analysis: Frozen<Analysis>) {
  // Each revision is a version that has yet to be saved.
  claim if revision != old @latest.revision {
    @latest.number > old @latest.number and @latest.analysis == analysis
  }

  if revision == @latest.revision { return }
  @latest = Version { number: @latest.number + 1, revision, analysis }
  news.wake_all()
}

fn Board.latest(self) -> Version { @latest }

fn Board.report(edit self, saved_number: Int, problem: Text?) {
  (@saved_number, @problem) = (saved_number, problem)
  news.wake_all()
}

fn Board.problem(self) -> Text? { @problem }

fn Board.is_settled(self) -> Bool { @saved_number == @latest.number or @problem is not none }

// Has the app's decision saved, if it has changed.
pub fn offer(app: App) { Saves.offer(app.revision, app.analysis) }

// Waits until that's done or has failed. It doesn't wait while "Not saved" is being shown.
pub fn wait() { _ = news.wait_until(() => Saves.is_settled()) }

pub type Saver { storage: Storage, saved_number: Int = 0, pub readonly problem: Text? = none }

pub fn Saver.new(take storage: Storage) -> Saver { Saver { storage } }

pub fn Saver.save(edit self, path: Path, version: Version) {
  // Either this version is saved, or there's a problem to tell the user of.
  claim @saved_number == version.number or @problem is not none

  // It only counts as saved once this very decision has been written.
  claim if @saved_number != old @saved_number {
    Storage.save(path: path, decision: version.analysis.value.decision()) returned _
  }

  if @saved_number == version.number { return }
  @storage.save(path, version.analysis.value.decision()) catch e {
    @problem = if e is io.Error { reason: :changed, .. } {
      "something else has changed the file. Quit to save your version as a copy."
    } else {
      "{e}"
    }

    return
  }

  @saved_number = version.number
  @problem = none
}

// Saves each version that's offered until it's canceled, and returns the saver for a last try.
pub fn keep_saving(take saver: Saver, path: Path) -> Saver {
  while not tasks.is_canceled() {
    version = Saves.latest()
    saver.save(path, version)
    Saves.report(saver.saved_number, saver.problem)
    pause = if saver.problem is none { forever } else { time_between_retries }
    _ = news.wait_until(pause, () => Saves.latest().number != version.number)
  }

  saver
}
