// howclose FILE
//
// Shows the decision in FILE on the terminal, and saves each change to it.
import cli
import io
import screen_io { ScreenIo }
import sockets { SignalQueue }
import tasks
import terminal
import extra/term_ui as ui
import ./app { App }
import ./disk
import ./ending
import ./export
import ./keyboard { Keyboard }
import ./saver { Saves }
import ./storage { Storage }
import ./view

// Ranks options, and shows how far each weight is from changing the winner. The decision is kept in
// FILE, which is created if it's missing.
data Options { file: cli.File }

Options is cli.Cli { file as "FILE" }

// Once the decision has been opened, every call on a file is one that gives up on a stalled disk.
claim never uses files except [
  storage.open,
  disk.is_the_decision,
  disk.snapshot,
  disk.remove,
  disk.with_threads,
]

// These are the only ways to change a file, and each one says what it may replace.
claim never uses disk.replace_if_unchanged except [
  Storage.save,
  export.create_or_replace,
  export.replace_unless_edited,
]

claim never uses disk.save_new except [storage.save_copy, export.create_or_replace]
claim never uses disk.remove except [export.create_or_replace]

// The save goes on beside the update, so that a stalled disk only holds up the keys once.
fn show(edit app: App, path: Path) {
  // The view is told of whatever problem the latest save had.
  claim view.show called
  claim before view.show(_, problem) { last Saves.problem returned problem }

  view.show(edit app, Saves.problem())
  saver.offer(app)
  export.write_if_asked(edit app, path)
  export.update_if_behind(edit app, path)
  saver.wait()
}

// Runs the view until it ends or is canceled, and returns the exit code.
fn run_view(edit app: App, path: Path, screen: terminal.Screen) -> u8 {
  // With the mouse left alone, text on the screen can be selected and copied as usual.
  options = ui.Options { uses_mouse: false, redraw_on: saver.news }
  how_it_ended = with ScreenIo = screen.io(), ScreenIo = Keyboard {} {
    ui.run(edit app, options, (edit draft, edit provider) => with ui.View = edit provider {
      show(edit draft, path)
    })
  }

  match how_it_ended {
    :quit => 0
    :interrupted => 130  // as a shell reports Ctrl-C
  }
}

// Runs the view beside the saver, until the user quits or a signal comes. It ends the program
// itself, since a thread may still be stuck in a write.
fn run_to_end(
  take app: App,
  opened: Storage,
  file: cli.File,
  path: Path,
  screen: terminal.Screen,
  signals: SignalQueue,
) -> never {
  with Saves = saver.Board.new(app) {
    (view_code, last_storage, signal) = tasks.race(
      () => run_view(edit app, path, screen),
      () => saver.keep_saving(opened, path),
      () => signals.next(),
    )

    ending.restore_terminal()
    code = ending.keep_work(app, last_storage, file, path) else view_code
    ending.exit(code, signal else signals.next(wait: 0s))
  }
}

fn main() -> u8 {
  // Saves go to the file that was named and opened.
  claim before disk.with_threads(path, _) {
    storage.open(path) returned _
      and any cli.read<Options>(_, _, _, _, _) returned options { path == options.file.path() }
  }

  options = cli.read<Options>("howclose") catch e { return cli.report(e) }
  path = options.file.path()
  (opened, decision) = storage.open(path) catch e {
    return io.report(1, "howclose: can't read a decision from {options.file}: {e}")
  }

  var app = App.new(decision)
  app.export.name = export.usual_name(options.file.text())

  // A signal only asks the program to end, since a change can take minutes to work out. So there's
  // no time limit, and a repeated SIGINT is kept from the screen, which would end it at once.
  _ = terminal.full_screen(forever, screen => sockets.ignore_signals([:int], () => {
    sockets.receive_signals([:term, :int, :hup, :quit], signals => {
      disk.with_threads(path, () => run_to_end(app, opened, options.file, path, screen, signals))
    })
  })) catch e {
    return io.report(1, "howclose: can't use the terminal: {e}")
  }

  panic("`run_to_end` ends the program")
}
