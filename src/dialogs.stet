// The help, and the question before an export replaces a file. Each takes all keys while it's open.
import extra/term_ui as ui
import ./app { App, Export }

const help_text = """
  Arrows, hjkl  move            o  add an option    s  sort by rank
  Enter, 0-9    edit a cell     c  add a concern    u  undo
  Delete        blank a cell    x  remove one       r  redo
  [ ]           weight -1, +1   e  export           q  quit

  A value earns none of its concern's weight at Worst and all of it at
  Best. Scores are out of 100. A blank (?) makes a score a range, and
  so does an estimate, typed as 35 to 50. ★ is the winner, and ? by a
  rank is still in the running. ✗ fails a limit, which puts its option
  out, and ? by an estimate might fail one, so its option can't win.

  A strip shows who would win as that weight goes from nothing, at the
  left, to all that matters, at the right. ▼ is where it is now, and
  dots mean no winner. Beneath it, +5 → B means that option B wins if
  you add 5 to the weight. +5 → ? means that the win is lost there, to
  a tie or an overlap, and that nobody else wins by going further.

  Go to a cell to see who would win at each value of it. The closest
  value is the smallest change to one cell that loses the win, as a
  share of the distance from Worst to Best.

  Your latest export is kept up to date until you quit.
  """

pub fn show(edit app: App) {
  if app.is_helping { help(edit app) }
  if app.export.request is some(:needs_leave) { replace_dialog(edit app.export) }
}

fn help(edit app: App) {
  ui.dialog("help", "Help (Esc to close)", width: :fixed(74), () => {
    ui.text(help_text)
    if ui.is_pressed(:escape) or ui.is_pressed(:char('?')) or ui.is_pressed(:char('q')) {
      app.is_helping = false
    }
  })
}

fn replace_dialog(edit export: Export) {
  ui.dialog("replace", "Replace the file?", () => {
    ui.text("{export.name} is already there.")
    if ui.is_pressed(:char('y'), help: "replace it") { export.request = :ready(may_replace: true) }
    if ui.is_pressed(:char('n'), help: "keep it") or ui.is_pressed(:escape) {
      export.request = none
    }

    ui.key_help()
  })
}
