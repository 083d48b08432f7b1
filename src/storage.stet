// Keeps a decision in its file. A team may share that file, so a save never replaces what somebody
// else has written there.
import file_changes { Snapshot }
import io
import json
import ./decision { Decision }

pub type Storage {
  expected: Frozen<Snapshot>,  // what this run last read from the file or wrote to it
  // A save that failed may still have reached the file, and mustn't be taken for somebody else's.
  attempt: Frozen<Snapshot>? = none,
}

// A file that's missing or empty is a new decision.
pub fn open(path: Path) -> (Storage, Decision) {
  found = file_changes.snapshot(path)
  decision = if found.bytes is some(bytes) and not bytes.is_empty() {
    json.decode_saved<Decision>(bytes)
  } else {
    Decision.new()
  }

  (Storage { expected: Frozen.of(found) }, decision)
}

pub fn contents(decision: Decision) -> Text { json.pretty(json.encode(decision)) + "\n" }

pub fn Storage.save(edit self, path: Path, decision: Decision) {
  claim never uses files except [files.read, Snapshot.replace_if_unchanged]
  claim if succeeds { Snapshot.replace_if_unchanged(path: path) returned _ }
  claim before Snapshot.replace_if_unchanged(seen, _, written) {
    written == contents(decision).bytes
      and (seen.bytes == (old @expected).value.bytes
        or (old @attempt is some(own) and seen.bytes == own.value.bytes))
  }

  // Nor does the next save take anything else for this run's own.
  claim @expected.value.bytes == (old @expected).value.bytes
    or (old @attempt is some(own) and @expected.value.bytes == own.value.bytes)
    or (@expected.value.bytes is some(bytes) and bytes == contents(decision).bytes)
  claim if @attempt is some(kept) {
    (old @attempt is some(own) and kept.value.bytes == own.value.bytes)
      or (kept.value.bytes is some(bytes) and bytes == contents(decision).bytes)
  }

  if @attempt is some(attempt) and file_changes.snapshot(path).bytes == attempt.bytes {
    @expected = attempt
  }

  text = contents(decision)
  written = Frozen.of(Snapshot { bytes: copy text.bytes })
  @attempt = written
  @expected.value.replace_if_unchanged(path, text)
  @expected = written
  @attempt = none
}

// Saves a decision under a name that's free in the working folder, and returns that name.
pub fn save_copy(decision: Decision) -> Text {
  claim never uses files except [io.save_new]
  claim if succeeds { io.save_new returned _ }
  claim before io.save_new(_, written, _) { written == contents(decision).bytes }

  var number = 0
  loop {
    number += 1
    name = "unsaved-decision-{number}.json"
    io.save_new("./{name}", contents(decision)) catch io.Error { reason: :exists, .. } { continue }
    return name
  }
}
