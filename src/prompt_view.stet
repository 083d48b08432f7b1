// The line at the bottom of the screen on which an entry is typed.
import printf
import unicode
import extra/term_ui as ui
import extra/tui { Style }
import ./app { App, Question }
import ./decision { Decision }
import ./fields { Field }
import ./notation { number }

const max_name_width = 20
const min_entry_width = 13  // 12 digits and the cursor

pub fn show(edit app: App, question: Question) {
  (label, hint) = wording(app, question)
  kept = if question is :fill_in(_) { fields.text(app.decision(), app.field) } else { "" }
  if app.notice.is_empty() { ui.label(hint, style: Style { dim: true }) }

  ui.with_size(height: :fixed(1), (columns, _) => ui.row(gap: 1, () => {
    fitted = unicode.truncate(label, columns - ": ".size - min_entry_width)
    ui.label("{fitted}:", style: Style { color: :cyan, bold: true })
    edit prompt = app.prompt else return
    if ui.text_input("entry", edit prompt.draft, placeholder: kept) { app.answer(:down) }
  }))

  if ui.is_pressed(:tab) { app.answer(:right) }
  if ui.is_pressed(:escape) { app.prompt = none }
  ui.label(keys(question), style: Style { dim: true })
}

table keys(question: Question) -> Str {
  :edit_field => "Enter accept and go down   Tab accept and go right   Esc cancel"
  :fill_in(_) => "Enter next (leave empty to skip)   Esc stop here"
  else        => "Enter accept   Esc cancel"
}

// Returns a label and a hint.
fn wording(app: App, question: Question) -> (Text, Text) {
  match question {
    :edit_field | :fill_in(_) => field_wording(app.decision(), app.field)
    :new_option => ("New option", "One of the things that you're choosing among.")
    :new_concern => ("New concern", "Something that you judge the options by, such as Rent.")
    :export_name =>
      ("Export to", "A Markdown file in the working folder, with the table and an explanation.")
  }
}

fn field_wording(decision: Decision, field: Field) -> (Text, Text) {
  match field {
    :title => ("Title", "What's being decided.")
    :option_name(_) => ("Name", "What this option is called.")
    :setting(column, setting) =>
      ("{short(decision.concerns[column].name)}, {setting.label.lower_ascii()}", setting.hint)
    :value(row, column) => {
      concern = decision.concerns[column]
      range = "{number(concern.useful.worst)} (worst) to {number(concern.useful.best)} (best)"
      unit = if concern.unit.is_empty() { "" } else { " ({short(concern.unit)})" }
      label = "{short(decision.options[row].name)}, {short(concern.name)}{unit}"
      (label, "Scored from {range}. Estimate as 35 to 50, or leave blank.")
    }
  }
}

// Keeps one long name from crowding the others out of a label.
fn short(name: Str) -> Text {
  unicode.truncate(printf.replace_control_chars(name), max_name_width)
}
