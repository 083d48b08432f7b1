// The end of a run, however it comes. The terminal is put back, the work is kept somewhere, and the
// program exits.
import cli
import io
import tasks
import unix { SignalKind }
import ./app { App }
import ./decision { Decision }
import ./disk
import ./saver { Saves }
import ./storage { Storage }

const wrap_long_lines = "\x1b[?7h"
const show_cursor = "\x1b[?25h"
const leave_alternate_screen = "\x1b[?1049l"
const go_below_last_row = "\x1b[999B\r\n"

// Does what `terminal.full_screen` would do if it returned. The input mode goes last, since that
// prints any lines that were logged meanwhile.
pub fn restore_terminal() {
  Stdout.write("{wrap_long_lines}{show_cursor}{leave_alternate_screen}")
  _ = Stdout.flush()

  // After Ctrl-Z the screen had already been left. Leaving it again has put the cursor back up,
  // over the shell's output.
  was_suspended = Terminal.set_input_mode(:normal) is :done(:normal)
  if was_suspended { Stdout.write(go_below_last_row) }
  _ = Stdout.flush()
}

// Has a last try at saving, and tells the user of each file that's left behind. Returns an exit
// code if the decision's own file is one of them.
pub fn keep_work(app: App, take last_storage: Storage, file: cli.File, path: Path) -> u8? {
  // The last save's problem isn't passed over.
  claim before Saves.problem { saver.save_latest returned _ }
  claim before rescue(decision, _) { decision == app.decision() }
  claim rescue called or last Saves.problem returned none

  saver.offer(app)
  _ = saver.save_latest(edit last_storage, path)

  // The screen may have closed before its warning could be read.
  if app.export.latest is some(:stale(name)) {
    io.print_error("howclose: {name} is no longer kept up to date.")
  }

  if Saves.problem() is none { return none }
  rescue(app.decision(), file)
}

// Puts work that its own file wouldn't take in a copy, or else prints it, and says which.
fn rescue(decision: Decision, file: cli.File) -> u8 {
  name = storage.save_copy(decision, disk.patience) catch e {
    text = storage.contents(decision)
    if try_to_print(text) { return report_printed(file, "{e}") }

    // Most likely the window has been closed, so nobody is kept waiting for the disk.
    storage.save_copy(decision, forever) catch last {
      print_as_last_resort(text)
      return report_printed(file, "{last}")
    }
  }

  io.report(1, "howclose: couldn't save {file}, so your version is in {name}")
}

// This way of printing says whether it worked, so that there can be another try at a copy.
fn try_to_print(text: Str) -> Bool {
  io.write_stdout(text) catch _ { return false }
  true
}

// This way doesn't. But nothing else is left to try, and the runtime reports output that it loses.
fn print_as_last_resort(text: Str) { Console.print(text) }

fn report_printed(file: cli.File, reason: LogLine) -> u8 {
  io.report(1, "howclose: couldn't save {file} or a copy, so it's printed above: {reason}")
}

pub fn exit(code: u8, signal: SignalKind?) -> never {
  if signal is some(received) { Signals.exit_with_signal(received) }
  tasks.quit(code)
}
