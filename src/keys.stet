// What each key does on the table. An entry's keys are in prompt_view.stet.
import unicode
import extra/term_ui as ui
import extra/tui { Key }
import ./app { App }
import ./cursor { Direction }

pub const reminder = "Enter edit  o add option  c add concern  [ ] weight  e export  ? help  q quit"

const page_rows = 10

const arrows: [(Key, Char, Direction); 4] = [
  (:up, 'k', :up),
  (:down, 'j', :down),
  (:left, 'h', :left),
  (:right, 'l', :right),
]

pub fn handle(edit app: App) {
  movement_keys(edit app)
  editing_keys(edit app)
  if ui.is_pressed(:char('e')) { app.ask(:export_name, app.export.name) }
  if ui.is_pressed(:char('?')) { app.is_helping = true }
  if ui.is_pressed(:char('q')) { ui.quit() }
  number_keys(edit app)
}

fn movement_keys(edit app: App) {
  for (arrow, letter, direction) in arrows {
    if ui.is_pressed(arrow) or ui.is_pressed(:char(letter)) { app.move(direction) }
  }

  if ui.is_pressed(:page_up) {
    for _ in 0..page_rows { app.move(:up) }
  }

  if ui.is_pressed(:page_down) {
    for _ in 0..page_rows { app.move(:down) }
  }
}

fn editing_keys(edit app: App) {
  if ui.is_pressed(:enter) { app.edit_field() }
  if ui.is_pressed(:delete) or ui.is_pressed(:backspace) { app.clear_field() }
  if ui.is_pressed(:char('o')) { app.ask(:new_option) }
  if ui.is_pressed(:char('c')) { app.ask(:new_concern) }
  if ui.is_pressed(:char('x')) { app.remove() }
  if ui.is_pressed(:char('u')) { app.undo() }
  if ui.is_pressed(:char('r')) { app.redo() }
  if ui.is_pressed(:char('s')) { app.sort_by_rank() }
  if ui.is_pressed(:char('[')) { app.nudge_weight(-1) }
  if ui.is_pressed(:char(']')) { app.nudge_weight(1) }
}

// As in a spreadsheet, typing a number replaces what's in the cell. Any sign begins one, even a
// sign that will be refused, since the digits alone would be taken for another number. Call this
// after the commands, so that they keep their keys.
fn number_keys(edit app: App) {
  ui.on_event(event => {
    :key(:char(first), :plain) = event else return false
    if unicode.is_letter(first) or first == ' ' { return false }
    app.ask(:edit_field, "{first}")
    true
  })
}
