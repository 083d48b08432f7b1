// howclose FILE
//
// Shows the decision in FILE on the terminal, and saves each change to it.
import cli
import io
import screen_io { ScreenIo }
import terminal
import extra/term_ui as ui
import ./app { App }
import ./export
import ./keyboard { Keyboard }
import ./storage { Storage }
import ./view

// Ranks options, and shows how far each weight is from changing the winner. The decision is kept in
// FILE, which is created if it's missing.
data Options { file: cli.File }

Options is cli.Cli { file as "FILE" }

// How long the program has to finish after a signal such as SIGTERM.
const time_to_stop = 5s
const time_between_retries = 2s

// These are the only ways to change a file, and each one says what it may replace.
claim never uses files except [
  files.read,
  Storage.save,
  storage.save_copy,
  export.write,
  export.rewrite,
]

type State { app: App, storage: Storage, saved_revision: Int = 0, kept_export: export.Kept? = none }

fn State.save(edit self, path: Path) {
  // Either this revision is saved, or the user is told that it isn't.
  claim @saved_revision == @app.revision or @app.save_problem is not none
  claim @app.revision == old @app.revision and @app.decision() == (old self).app.decision()

  // It only counts as saved once this very decision has been written.
  claim if @saved_revision != old @saved_revision {
    Storage.save(path: path, decision: (old self).app.decision()) returned _
  }

  if @saved_revision == @app.revision { return }
  @storage.save(path, @app.decision()) catch e {
    @app.save_problem = if e.reason is :changed {
      "something else has changed the file. Quit to save your version as a copy."
    } else {
      "{e}"
    }

    return
  }

  @saved_revision = @app.revision
  @app.save_problem = none
}

fn show(edit state: State, path: Path) {
  view.show(edit state.app)
  export.carry_out(edit state.app, edit state.kept_export, path)
  is_retry_due = state.app.save_problem is not none and ui.every("retry", time_between_retries)
  if ui.has_changed("revision", "{state.app.revision}") or is_retry_due { state.save(path) }
  export.keep_up(edit state.app, edit state.kept_export, path)
}

// Takes over the terminal, runs the view until it ends, and then puts the terminal back. Returns
// the exit code.
fn run_on_screen(edit state: State, path: Path) -> u8 {
  // With the mouse left alone, text on the screen can be selected and copied as usual.
  options = ui.Options { uses_mouse: false }
  (ending, received) = terminal.full_screen(time_to_stop, screen => with ScreenIo = screen.io() {
    with ScreenIo = Keyboard {} {
      ui.run(edit state, options, (edit draft, edit provider) => with ui.View = edit provider {
        show(edit draft, path)
      })
    }
  })

  // If a signal stopped the program, it exits by that signal once main has returned.
  if received is some(signal) { Signals.exit_with_signal(signal) }
  match ending {
    :quit => 0
    :interrupted => 130  // as a shell reports Ctrl-C
  }
}

// Puts work that its own file wouldn't take somewhere else, and says where.
fn rescue(app: App, file: cli.File) -> u8 {
  name = storage.save_copy(app.decision()) catch e {
    Console.print(storage.contents(app.decision()))
    return io.report(1, "howclose: couldn't save {file} or a copy, so it's printed above: {e}")
  }

  io.report(1, "howclose: couldn't save {file}, so your version is in {name}")
}

fn main() -> u8 {
  options = cli.read<Options>("howclose") catch e { return cli.report(e) }
  path = options.file.path()
  (opened, decision) = storage.open(path) catch e {
    return io.report(1, "howclose: can't read a decision from {options.file}: {e}")
  }

  var state = State { app: App.new(decision), storage: opened }
  state.app.export_name = export.usual_name(options.file.text())
  code = run_on_screen(edit state, path) catch e {
    io.report(1, "howclose: can't use the terminal: {e}")
  }

  state.save(path)

  // The screen may have closed before its warning could be read.
  if state.app.stale_export is some(name) {
    io.print_error("howclose: {name} is no longer kept up to date.")
  }

  if state.app.save_problem is none { code } else { rescue(state.app, options.file) }
}
