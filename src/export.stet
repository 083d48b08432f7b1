// Writes the report to a file in the working folder, and keeps it up to date.
import io
import tasks
import ./analysis { Analysis }
import ./app { App }
import ./disk
import ./report
import ./saver { Saves }

// The export that's being kept up to date, as this run last wrote it.
pub type Kept { name: Text, text: Frozen<Text>, revision: Int }

// The name that's offered for the report of a decision that's kept in `file`.
pub fn usual_name(file: Str) -> Text {
  (start, after_slash) = file.cut_last('/')
  "{(after_slash else start).trim_suffix(".json")}.md"
}

// Carries out the export that the user has just asked for, if there is one. Once it's written, it's
// the one that's kept.
pub fn write_if_asked(edit app: App, edit kept: Kept?, decision_path: Path) {
  // Only an export that was written takes the place of the last, or ends its warning.
  claim (kept == old kept and app.stale_export == old app.stale_export)
    or create_or_replace returned _

  request = app.export.take() else return
  name = request.name
  if name.has('/') {
    return app.tell("Not exported: give a name with no folder in it.")
  }

  text = report.markdown(app.analysis.value)
  tasks.uncanceled(
    disk.patience,
    () => create_or_replace(name, text, request.may_replace, decision_path),
  ) catch e {
    match e {
      io.Error { reason: :exists, .. } => app.replacing = name
      io.Error(error) => app.tell("Not exported: {error}")
      disk.Stalled(stall) => app.tell("Not exported: {stall}")
      IsTheDecision(_) => app.tell("Not exported: that's the file that the decision is kept in.")
    }

    return
  }

  kept = Kept { name, text: Frozen.of(text), revision: app.revision }
  app.stale_export = none
  app.tell("Exported to {name}. It's kept up to date until you quit.")
}

// Writes the kept export again if the decision has changed, or else gives it up with a warning.
pub fn update_if_behind(edit app: App, edit kept: Kept?, decision_path: Path) {
  claim if old kept is some(was) and was.revision != old app.revision {
    if kept is some(now) {
      now.name == was.name
        and write_fresh_report(last: was, analysis: (old app).analysis.value) returned _
    } else {
      app.stale_export == was.name
    }
  } else {
    write_fresh_report never called and kept == old kept
  }

  // Whatever comes of it, the change stands, and so does what the user is being told or asked.
  claim app.analysis == old app.analysis and app.revision == old app.revision
  claim app.notice == old app.notice and app.prompt == old app.prompt
  claim never uses Saves

  last = kept else return
  if last.revision == app.revision { return }

  text = write_fresh_report(last, app.analysis.value, decision_path) catch _ {
    app.stale_export = last.name
    kept = none
    return
  }

  kept = Kept { name: last.name, text: Frozen.of(text), revision: app.revision }
}

// Returns what it wrote. A panic is made a failure, since the view would take back the change, and
// a signal doesn't cut it short, since nobody may be left to read a warning.
fn write_fresh_report(last: Kept, analysis: Analysis, decision_path: Path) -> Text {
  claim if succeeds { replace_unless_edited(last: last) returned _ }
  claim before replace_unless_edited(replaced, written, _) {
    replaced == last and written == report.markdown(analysis)
  }

  tasks.isolated(() => {
    text = report.markdown(analysis)
    tasks.uncanceled(disk.patience, () => replace_unless_edited(last, text, decision_path))
    text
  })
}

type IsTheDecision {}
type IsEdited {}

fn create_or_replace(name: Str, text: Str, may_replace: Bool, decision_path: Path) {
  // Only a file that was just made here is removed.
  claim if not may_replace { disk.replace_if_unchanged never called }
  claim before disk.remove(removed) {
    removed == :named(name) and disk.save_new(file: removed) returned _
  }

  // Even with leave to replace a file, it first makes sure that it isn't the decision's.
  claim before disk.replace_if_unchanged(_, replaced, _) {
    replaced == :named(name) and disk.is_the_decision(replaced, decision_path) returned false
  }

  file = disk.File.named(name)
  if disk.is_the_decision(file, decision_path) { fail IsTheDecision {} }

  // This takes turns with other runs, so that it can't land on a colleague's newer export.
  if may_replace {
    return disk.replace_if_unchanged(disk.snapshot(file, decision_path), file, text)
  }

  disk.save_new(file, text)

  // A new decision has no file yet, and only paths that lead to one can be compared.
  if disk.is_the_decision(file, decision_path) {
    disk.remove(file, decision_path)
    fail IsTheDecision {}
  }
}

// Nobody is asked about this, so it leaves alone a file that something else has written.
fn replace_unless_edited(last: Kept, text: Str, decision_path: Path) {
  claim disk.save_new never called and disk.remove never called
  claim if succeeds { disk.replace_if_unchanged returned _ }
  claim before disk.replace_if_unchanged(seen, replaced, written) {
    replaced == :named(last.name)
      and written == text
      and (if seen.bytes is some(bytes) { bytes == last.text.value.bytes })
      and disk.is_the_decision(replaced, decision_path) returned false
  }

  file = disk.File.named(last.name)
  if disk.is_the_decision(file, decision_path) { fail IsTheDecision {} }
  found = disk.snapshot(file, decision_path, max_bytes: last.text.value.size)
  if found.bytes is some(bytes) and bytes != last.text.value.bytes { fail IsEdited {} }
  disk.replace_if_unchanged(found, file, text)
}
