// Keeps a decision in its file. A team may share that file, so a save never replaces what somebody
// else has written there.
import file_changes { Snapshot }
import io
import json
import tasks
import ./decision { Decision }
import ./disk

pub type Storage {
  expected: Frozen<Snapshot>,  // what this run last read from the file or wrote to it
  // A save that failed may still have reached the file, and mustn't be taken for somebody else's.
  attempt: Frozen<Snapshot>? = none,
}

// A file that's missing or empty is a new decision.
pub fn open(path: Path) -> (Storage, Decision) {
  claim never uses files except [files.read]

  found = file_changes.snapshot(path)
  decision = if found.bytes is some(bytes) and not bytes.is_empty() {
    json.decode_saved<Decision>(bytes)
  } else {
    Decision.new()
  }

  (Storage { expected: Frozen.of(found) }, decision)
}

pub fn contents(decision: Decision) -> Text { json.pretty(json.encode(decision)) + "\n" }

pub fn Storage.save(edit self, path: Path, decision: Decision) {
  claim disk.save_new never called and disk.remove never called
  claim if succeeds { disk.replace_if_unchanged returned _ }
  claim before disk.replace_if_unchanged(seen, file, written) {
    file is :decision
      and written == contents(decision)
      and (seen.bytes == (old @expected).value.bytes
        or (old @attempt is some(own) and seen.bytes == own.value.bytes))
  }

  // Nor does the next save take anything else for this run's own.
  claim @expected.value.bytes == (old @expected).value.bytes
    or (old @attempt is some(own) and @expected.value.bytes == own.value.bytes)
    or (@expected.value.bytes is some(bytes) and bytes == contents(decision).bytes)
  claim if @attempt is some(kept) {
    (old @attempt is some(own) and kept.value.bytes == own.value.bytes)
      or (kept.value.bytes is some(bytes) and bytes == contents(decision).bytes)
  }

  text = contents(decision)
  written = Frozen.of(Snapshot { bytes: copy text.bytes })
  tasks.limit_waits(disk.patience, () => {
    // If the disk has already stopped answering, this is as far as it gets, with no lock taken.
    found = disk.snapshot(:decision, path)
    if @attempt is some(attempt) and found.bytes == attempt.bytes { @expected = attempt }
    @attempt = written
    disk.replace_if_unchanged(@expected.value, :decision, text)
  })

  @expected = written
  @attempt = none
}

// Saves a decision under a name that's free in the working folder, and returns that name.
pub fn save_copy(decision: Decision, patience: Duration) -> Text {
  claim disk.replace_if_unchanged never called and disk.remove never called
  claim if succeeds { disk.save_new returned _ }
  claim before disk.save_new(file, written) { file is :named(_) and written == contents(decision) }

  text = contents(decision)
  var number = 0
  tasks.limit_waits(
    patience,
    () => loop {
      number += 1
      name = "unsaved-decision-{number}.json"
      disk.save_new(:named(name), text) catch io.Error { reason: :exists, .. } { continue }
      return name
    },
  )
}
