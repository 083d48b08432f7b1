// What the screen shows, from the top down.
import printf
import extra/term_ui as ui
import extra/tui { Style }
import ./analysis { Analysis }
import ./app { App }
import ./dialogs
import ./explain
import ./grid
import ./keys
import ./paragraphs { Paragraph, paragraph, total_height }
import ./prompt_view

// This runs again after every key or timer, so the state only changes inside a handler.
pub fn show(edit app: App, save_problem: Text?) {
  ui.label(
    printf.replace_control_chars(app.decision().title),
    style: Style { bold: true, reverse: app.field is :title },
    width: :fit,
  )
  ui.with_size((columns, rows) => table_and_sentences(app, save_problem, columns, rows))

  // A notice lasts until the next key.
  ui.intercept_keys(_ => {
    app.notice.clear()
    false
  })

  if app.prompt is some(prompt) { return prompt_view.show(edit app, prompt.question) }
  keys.handle(edit app)
  ui.label(keys.reminder, style: Style { dim: true })
  dialogs.show(edit app)
}

fn warning(text: Str) -> Paragraph { paragraph(text, Style { color: :red, bold: true }) }

fn warnings(app: App, save_problem: Text?) -> List<Paragraph> {
  var said = List<Paragraph>()
  if save_problem is some(problem) { said.push(warning("Not saved: {problem}")) }
  if app.export.latest is some(:stale(name)) {
    said.push(warning("{name} is no longer kept up to date. Press e to export again."))
  }

  said
}

fn table_and_sentences(app: App, save_problem: Text?, columns: Size, rows: Size) {
  analysis = app.analysis.value
  above = warnings(app, save_problem)
  details = detail(app)
  wanted = summary(analysis) + details

  // If there's nothing to say of the cursor, a row is held empty, so that the summary doesn't jump
  // as the cursor moves. A sentence that would be cut may still take that row.
  held_rows = if details.is_empty() and app.prompt is none { 1 } else { 0 }
  room = rows - total_height(above, columns) - held_rows
  below = paragraphs.fitted(wanted, columns, room - grid.min_height_with_strips)
  table_rows = max(room - total_height(below, columns), 0)
  empty_rows = held_rows + table_rows - grid.used_height(analysis, app.field, columns, table_rows)
  (heights, still_empty) = paragraphs.grown_heights(above + below, columns, empty_rows)

  ui.column(height: :fill, () => {
    for at, shown in above { shown.draw(heights[at]) }
    ui.column(height: :fill, () => {
      ui.canvas((edit frame) => {
        grid.draw(
          edit frame,
          analysis,
          app.field,
          table_rows,
          lacks_sentences: below.size < wanted.size,
        )
      })

      for at, shown in below { shown.draw(heights[above.size + at]) }
      if min(held_rows, still_empty) > 0 { ui.label("") }
    })
  })
}

fn summary(analysis: Analysis) -> List<Paragraph> {
  color: tui.Color = if analysis.winner is none { :yellow } else { :green }
  explain.summary(analysis).map(sentence => match sentence.topic {
    :verdict => paragraph(sentence.text, Style { color, bold: true })
    :early_loss | :closest_call => paragraph(sentence.text)
    :closest_value => paragraph(sentence.text, gives_way: true)
  })
}

// A notice, or more about where the cursor is: what holds its option back, and what its value or
// its weight could do.
fn detail(app: App) -> List<Paragraph> {
  if not app.notice.is_empty() {
    return [paragraph(app.notice, Style { color: :magenta, bold: true })]
  }

  if app.prompt is not none { return [] }
  analysis = app.analysis.value
  if analysis.concerns().is_empty() {
    return [paragraph("Press c to add a concern, such as rent or travel time.")]
  }

  if analysis.options().is_empty() {
    return [paragraph("Press o to add an option, or c for another concern.")]
  }

  match app.field {
    :title => []
    :setting(column, _) => [paragraph(explain.sensitivity(analysis, column))]
    :option_name(row) => [paragraph(explain.obstacle(analysis, row) else return [])]
    :value(row, column) => {
      sentence = paragraph(explain.value_sensitivity(analysis, row, column), gives_way: true)
      obstacle = explain.obstacle(analysis, row) else return [sentence]
      [paragraph(obstacle), sentence]
    }
  }
}
