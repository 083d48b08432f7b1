// Calls on files that give up when the disk doesn't answer. Each fails with `Stalled` at its task's
// deadline, or if that task is canceled.
//
// `cores.without_blocking` will do for a read. But under the limits in package.stet it can't give
// up on a rename, and a write that it abandons in a `close` keeps its lock for good. So each write
// has a thread of its own. Past its deadline it stops, unless it had made its last check before the
// rename. As that one lands late, the next call on the same file waits for it to end.
import cores
import file_changes { Snapshot }
import io
import system
import tasks

// How long a save, a copy, an export or an update may wait.
pub const patience = 3s

pub data Stalled {}

pub Stalled is Shown {
  fn text(self) -> LogLine { "the disk isn't answering." }
}

// The decision's own file, or one in the working folder. Every call here takes one of these, since
// a Path can't be sent to another thread. The writes' threads get the decision's path from
// `with_threads`, and the other calls from their callers.
pub type File = decision | named(Text)

fn File.path(self, decision_path: Path) -> Path {
  match self {
    :decision => decision_path
    :named(name) => "./{name}"
  }
}

// Numbers a write, so that its outcome goes to the task that asked for it and no other.
type Ticket = Int

type Write {
  file: File,
  text: Text,
  replaces: Snapshot?,  // none if the name has to be free
  deadline: MonotonicTime,
  ticket: Ticket,
}

type Outcome = written | failed(io.Error)

// What the threads and the tasks that wait for them tell each other.
type Ledger {
  last_ticket: Ticket = 0,
  under_way: Set<File> = Set(),
  outcomes: Map<Ticket, Outcome> = Map(),
}

locked port Threads = cores.Crew<Write>
locked port Writes = Ledger { new_ticket, begin, end, is_under_way, take_outcome }
default Threads = cores.Crew<Write>.new()
default Writes = Ledger {}

const write_ended = tasks.Notify.new()

fn Ledger.new_ticket(edit self) -> Ticket {
  claim result == @last_ticket and result > old @last_ticket

  @last_ticket += 1
  @last_ticket
}

// Returns false if the file is still being written.
fn Ledger.begin(edit self, file: File) -> Bool {
  claim result == not (old @under_way).has(file) and @under_way.has(file)

  @under_way.add(file)
}

// There's no outcome if the write was given up on.
fn Ledger.end(edit self, file: File, ticket: Ticket, outcome: Outcome?) {
  claim if outcome is some(known) { @outcomes.get(ticket) == known }
  claim every other: Ticket {
    if other != ticket or outcome is none { @outcomes.get(other) == (old @outcomes).get(other) }
  }

  _ = @under_way.swap_remove(file)
  if outcome is some(known) { @outcomes[ticket] = known }
  write_ended.wake_all()
}

fn Ledger.is_under_way(self, file: File) -> Bool { @under_way.has(file) }

fn Ledger.take_outcome(edit self, ticket: Ticket) -> Outcome? {
  claim result == (old @outcomes).get(ticket)

  @outcomes.swap_remove(ticket)
}

// Runs `body`, in which files can be written. A signal cancels neither it nor its writes. This
// doesn't return while a rename is stalled, so to end the program, quit from inside it.
pub fn with_threads(decision_path: Path, body: concurrent fn()) {
  claim before write_and_record(_, path) { path == decision_path }

  tasks.uncanceled(forever, () => {
    cores.with_threads(Threads, body, write => write_and_record(write, decision_path))
  })
}

// Whether this is the decision's file, under any name.
pub fn is_the_decision(file: File, decision_path: Path) -> Bool {
  claim never uses files except [files.read]
  claim if succeeds and not result { io.is_same_file(second: decision_path) returned false }

  promptly(file, () => io.is_same_file(file.path(decision_path), decision_path))
}

pub fn snapshot(file: File, decision_path: Path, max_bytes: Int = system.no_limit) -> Snapshot {
  claim never uses files except [files.read]

  promptly(file, () => file_changes.snapshot(file.path(decision_path), max_bytes))
}

pub fn remove(file: File, decision_path: Path) {
  promptly(file, () => io.remove(file.path(decision_path)))
}

fn promptly<R: Owned>(file: File, call: concurrent fn() -> R fails io.Error) -> R {
  if not write_ended.wait_until(() => not Writes.is_under_way(file)) { fail Stalled {} }
  cores.without_blocking(call) catch cores.Interrupted(_) { fail Stalled {} }
}

pub fn replace_if_unchanged(seen: Snapshot, file: File, text: Str) {
  claim if succeeds { write_on_thread returned _ }
  claim before write_on_thread(target, written, replaces) {
    target == file and written == text and replaces is some(checked) and checked.bytes == seen.bytes
  }

  write_on_thread(file, text, copy seen)
}

pub fn save_new(file: File, text: Str) {
  claim if succeeds { write_on_thread returned _ }
  claim before write_on_thread(target, written, replaces) {
    target == file and written == text and replaces is none
  }

  write_on_thread(file, text, none)
}

fn write_on_thread(file: File, text: Str, take replaces: Snapshot?) {
  // The thread is asked for this very write.
  claim before Threads.start(write) {
    write.file == file
      and write.text == text
      and write.replaces.map(seen => seen.bytes) == replaces.map(seen => seen.bytes)
      and Writes.new_ticket returned write.ticket
  }

  // It only succeeds if that thread says so.
  claim if succeeds {
    any Threads.start(write) returned _ {
      Writes.take_outcome(write.ticket) returned some(:written)
    }
  }

  if not write_ended.wait_until(() => Writes.begin(file)) { fail Stalled {} }
  ticket = Writes.new_ticket()
  deadline = Clock.monotonic() + tasks.deadline_left()
  if not Threads.start(Write { file, text, replaces, deadline, ticket }) {
    Writes.end(file, ticket, none)
  }

  _ = write_ended.wait_until(() => not Writes.is_under_way(file))
  outcome = Writes.take_outcome(ticket) else fail Stalled {}
  if outcome is :failed(error) { fail error }
}

fn write_and_record(write: Write, decision_path: Path) {
  // A save goes to the decision's file.
  claim before outcome_of(made, path) {
    made == write and if write.file is :decision { path == decision_path }
  }

  claim before Writes.end(_, ticket, outcome) {
    ticket == write.ticket and if outcome is some(:written) { outcome_of returned :written }
  }

  outcome = tasks.limit_waits(write.deadline - Clock.monotonic(), () => {
    found = outcome_of(write, write.file.path(decision_path))
    if tasks.is_canceled() { none } else { some(found) }
  })

  Writes.end(write.file, write.ticket, outcome)
}

fn outcome_of(write: Write, path: Path) -> Outcome {
  claim never uses files except [Snapshot.replace_if_unchanged, io.save_new]
  claim if result is :written {
    Snapshot.replace_if_unchanged returned _ or io.save_new returned _
  }

  claim before io.save_new(target, written, _) { target == path and written == write.text.bytes }

  // It only replaces what its caller has seen.
  claim before Snapshot.replace_if_unchanged(seen, target, written) {
    target == path
      and written == write.text.bytes
      and write.replaces is some(checked)
      and checked.bytes == seen.bytes
  }

  {
    match write.replaces {
      some(seen) => seen.replace_if_unchanged(path, write.text)
      none => io.save_new(path, write.text)
    }
  } catch error {
    return :failed(error)
  }

  :written
}
