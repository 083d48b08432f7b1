// howclose FILE
//
// Shows the decision in FILE on the terminal, and saves each change to it.
import cli
import io
import screen_io { ScreenIo }
import sockets { SignalQueue }
import tasks
import terminal
import extra/term_ui as ui
import ./app { App }
import ./disk
import ./export
import ./keyboard { Keyboard }
import ./saver { Saver, Saves }
import ./storage { Storage }
import ./view

// Ranks options, and shows how far each weight is from changing the winner. The decision is kept in
// FILE, which is created if it's missing.
data Options { file: cli.File }

Options is cli.Cli { file as "FILE" }

// Once the decision has been opened, every call on a file is one that gives up on a stalled disk.
claim never uses files except [
  storage.open,
  disk.is_the_decision,
  disk.snapshot,
  disk.remove,
  disk.with_threads,
]

// These are the only ways to change a file, and each one says what it may replace.
claim never uses disk.replace_if_unchanged except [Storage.save, export.write, export.rewrite]
claim never uses disk.save_new except [storage.save_copy, export.write]
claim never uses disk.remove except [export.write]

type State { app: App, kept_export: export.Kept? = none }

// The save goes on beside the update, so that a stalled disk only holds up the keys once.
fn show(edit state: State, path: Path) {
  state.app.save_problem = Saves.problem()
  view.show(edit state.app)
  saver.offer(state.app)
  export.carry_out(edit state.app, edit state.kept_export, path)
  export.keep_up(edit state.app, edit state.kept_export, path)
  saver.wait()
}

// Runs the view until it ends or is canceled, and returns the exit code.
fn run_view(edit state: State, path: Path, screen: terminal.Screen) -> u8 {
  // With the mouse left alone, text on the screen can be selected and copied as usual.
  options = ui.Options { uses_mouse: false, redraw_on: saver.news }
  ending = with ScreenIo = screen.io(), ScreenIo = Keyboard {} {
    ui.run(edit state, options, (edit draft, edit provider) => with ui.View = edit provider {
      show(edit draft, path)
    })
  }

  match ending {
    :quit => 0
    :interrupted => 130  // as a shell reports Ctrl-C
  }
}

fn is_printed(text: Str) -> Bool {
  io.write_stdout(text) catch _ { return false }
  true
}

// Puts work that its own file wouldn't take somewhere else, and says where.
fn rescue(app: App, file: cli.File) -> u8 {
  name = storage.save_copy(app.decision(), disk.patience) catch e {
    text = storage.contents(app.decision())
    if is_printed(text) { return report_printed(file, "{e}") }

    // Most likely the window has been closed, so nobody is kept waiting for the disk.
    storage.save_copy(app.decision(), forever) catch last {
      Console.print(text)
      return report_printed(file, "{last}")
    }
  }

  io.report(1, "howclose: couldn't save {file}, so your version is in {name}")
}

fn report_printed(file: cli.File, reason: LogLine) -> u8 {
  io.report(1, "howclose: couldn't save {file} or a copy, so it's printed above: {reason}")
}

// What `terminal.full_screen` would do if it returned. The mode goes last, since that prints any
// lines that were logged meanwhile.
fn leave_screen() {
  Stdout.write("\x1b[?7h\x1b[?25h\x1b[?1049l")
  _ = Stdout.flush()

  // After Ctrl-Z it had already been left, so the cursor has gone back up over the shell's output.
  if Terminal.set_input_mode(:normal) is :done(:normal) { Stdout.write("\x1b[999B\r\n") }
  _ = Stdout.flush()
}

// Everything from the first frame to the end of the program.
fn work(
  take app: App,
  opened: Storage,
  file: cli.File,
  path: Path,
  screen: terminal.Screen,
  signals: SignalQueue,
) -> never {
  var state = State { app }
  with Saves = saver.Board.new(state.app) {
    var (code, last_saver, signal) = tasks.race(
      () => run_view(edit state, path, screen),
      () => saver.keep_saving(Saver.new(opened), path),
      () => signals.next(),
    )

    leave_screen()
    saver.offer(state.app)
    last_saver.save(path, Saves.latest())

    // The screen may have closed before its warning could be read.
    if state.app.stale_export is some(name) {
      io.print_error("howclose: {name} is no longer kept up to date.")
    }

    if last_saver.problem is not none { code = rescue(state.app, file) }
    if (signal else signals.next(wait: 0s)) is some(received) { Signals.exit_with_signal(received) }
    tasks.quit(code)
  }
}

fn main() -> u8 {
  options = cli.read<Options>("howclose") catch e { return cli.report(e) }
  path = options.file.path()
  (opened, decision) = storage.open(path) catch e {
    return io.report(1, "howclose: can't read a decision from {options.file}: {e}")
  }

  var app = App.new(decision)
  app.export_name = export.usual_name(options.file.text())

  // A signal only asks the program to end, since a change can take minutes to work out. So there's
  // no time limit, and a repeated SIGINT is kept from the screen, which would end it at once.
  _ = terminal.full_screen(forever, screen => sockets.ignore_signals([:int], () => {
    sockets.receive_signals([:term, :int, :hup, :quit], signals => {
      disk.with_threads(path, () => work(app, opened, options.file, path, screen, signals))
    })
  })) catch e {
    return io.report(1, "howclose: can't use the terminal: {e}")
  }

  panic("the work ends the program")
}
