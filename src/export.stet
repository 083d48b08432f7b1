// Writes the report to a file in the working folder, and keeps it up to date.
import io
import tasks
import ./analysis { Analysis }
import ./app { App, Written }
import ./disk
import ./report
import ./saver { Saves }

// The name that's offered for the report of a decision that's kept in `file`.
pub fn usual_name(file: Str) -> Text {
  (start, after_slash) = file.cut_last('/')
  "{(after_slash else start).trim_suffix(".json")}.md"
}

// Writes the export that the user has just asked for, if there is one. It's then the one that's
// kept up.
pub fn write_if_asked(edit app: App, decision_path: Path) {
  // Only an export that was written takes the place of the last, or ends its warning.
  claim app.export.latest == old app.export.latest or create_or_replace returned _

  some(:ready(may_replace)) = app.export.request else return
  app.export.request = none
  name = app.export.name
  if name.has('/') {
    return app.tell("Not exported: give a name with no folder in it.")
  }

  text = report.markdown(app.analysis.value)
  tasks.uncanceled(
    disk.patience,
    () => create_or_replace(name, text, may_replace, decision_path),
  ) catch e {
    match e {
      io.Error { reason: :exists, .. } => app.export.request = :needs_leave
      io.Error(error) => app.tell("Not exported: {error}")
      disk.Stalled(stall) => app.tell("Not exported: {stall}")
      IsTheDecision(_) => app.tell("Not exported: that's the file that the decision is kept in.")
    }

    return
  }

  app.export.latest = :kept_up(Written { name, text: Frozen.of(text), revision: app.revision })
  app.tell("Exported to {name}. It's kept up to date until you quit.")
}

// Writes the kept export again if the decision has changed, or else gives it up with a warning.
pub fn update_if_behind(edit app: App, decision_path: Path) {
  claim if old app.export.latest is some(:kept_up(was)) and was.revision != old app.revision {
    if app.export.latest is some(:kept_up(now)) {
      now.name == was.name
        and write_fresh_report(last: was, analysis: (old app).analysis.value) returned _
    } else {
      app.export.latest == :stale(was.name)
    }
  } else {
    write_fresh_report never called and app.export.latest == old app.export.latest
  }

  // Whatever comes of it, the change stands, and so does what the user is being told or asked.
  claim app.analysis == old app.analysis and app.revision == old app.revision
  claim app.notice == old app.notice and app.prompt == old app.prompt
  claim never uses Saves

  some(:kept_up(last)) = app.export.latest else return
  if last.revision == app.revision { return }

  text = write_fresh_report(last, app.analysis.value, decision_path) catch _ {
    app.export.latest = :stale(last.name)
    return
  }

  app.export.latest = :kept_up(Written { ..last, text: Frozen.of(text), revision: app.revision })
}

// Returns what it wrote. A panic is made a failure, since the view would take back the change, and
// a signal doesn't cut it short, since nobody may be left to read a warning.
fn write_fresh_report(last: Written, analysis: Analysis, decision_path: Path) -> Text {
  claim if succeeds { replace_unless_edited(last: last) returned _ }
  claim before replace_unless_edited(replaced, written, _) {
    replaced == last and written == report.markdown(analysis)
  }

  tasks.isolated(() => {
    text = report.markdown(analysis)
    tasks.uncanceled(disk.patience, () => replace_unless_edited(last, text, decision_path))
    text
  })
}

type IsTheDecision {}
type IsEdited {}

// For an export by `e`.
fn create_or_replace(name: Str, text: Str, may_replace: Bool, decision_path: Path) {
  // Only a file that was just made here is removed.
  claim if not may_replace { disk.replace_if_unchanged never called }
  claim before disk.remove(removed) {
    removed == :named(name) and disk.save_new(file: removed) returned _
  }

  // Even with leave to replace a file, it first makes sure that it isn't the decision's.
  claim before disk.replace_if_unchanged(_, replaced, _) {
    replaced == :named(name) and disk.is_the_decision(replaced, decision_path) returned false
  }

  file = disk.File.named(name)
  if disk.is_the_decision(file, decision_path) { fail IsTheDecision {} }

  // This takes turns with other runs, so that it can't land on a colleague's newer export.
  if may_replace {
    return disk.replace_if_unchanged(disk.snapshot(file, decision_path), file, text)
  }

  disk.save_new(file, text)

  // A new decision has no file yet, and only paths that lead to one can be compared.
  if disk.is_the_decision(file, decision_path) {
    disk.remove(file, decision_path)
    fail IsTheDecision {}
  }
}

// For an update. Nobody is asked about that, so it leaves alone a file that something else has
// written.
fn replace_unless_edited(last: Written, text: Str, decision_path: Path) {
  claim disk.save_new never called and disk.remove never called
  claim if succeeds { disk.replace_if_unchanged returned _ }
  claim before disk.replace_if_unchanged(seen, replaced, written) {
    replaced == :named(last.name)
      and written == text
      and (if seen.bytes is some(bytes) { bytes == last.text.value.bytes })
      and disk.is_the_decision(replaced, decision_path) returned false
  }

  file = disk.File.named(last.name)
  if disk.is_the_decision(file, decision_path) { fail IsTheDecision {} }
  found = disk.snapshot(file, decision_path, max_bytes: last.text.value.size)
  if found.bytes is some(bytes) and bytes != last.text.value.bytes { fail IsEdited {} }
  disk.replace_if_unchanged(found, file, text)
}
