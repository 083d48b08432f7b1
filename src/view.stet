// What the screen shows, from the top down.
import printf
import extra/term_ui as ui
import extra/tui { Run, Style }
import ./analysis { Analysis }
import ./app { App }
import ./dialogs
import ./explain
import ./grid
import ./keys
import ./prompt_view

// This runs again after every key or timer, so the state only changes inside a handler.
pub fn show(edit app: App, save_problem: Text?) {
  ui.label(
    printf.replace_control_chars(app.decision().title),
    style: Style { bold: true, reverse: app.field is :title },
    width: :fit,
  )
  ui.with_size((columns, rows) => table_and_sentences(app, save_problem, columns, rows))

  // A notice lasts until the next key.
  ui.intercept_keys(_ => {
    app.notice.clear()
    false
  })

  if app.prompt is some(prompt) { return prompt_view.show(edit app, prompt.question) }
  keys.handle(edit app)
  ui.label(keys.reminder, style: Style { dim: true })
  dialogs.show(edit app)
}

const usual_paragraph_rows = 2

// Long names mustn't push the table off the screen, so a paragraph is cut at a few rows, unless
// there are empty ones. One that `gives_way` is left out before the strips would be.
data Paragraph { run: Run, gives_way: Bool }

// A name in a file may have line breaks.
fn paragraph(text: Str, style: Style = Style {}, gives_way: Bool = false) -> Paragraph {
  Paragraph { run: Run { text: printf.replace_control_chars(text), style }, gives_way }
}

fn Paragraph.full_height(self, columns: Size) -> Size {
  max(tui.wrap([copy @run], columns).size, 1)
}

fn Paragraph.height(self, columns: Size) -> Size {
  min(@full_height(columns), usual_paragraph_rows)
}

fn total_height(paragraphs: [Paragraph], columns: Size) -> Int {
  paragraphs.sum(each_paragraph => each_paragraph.height(columns))
}

fn draw(shown: Paragraph, height: Size) {
  ui.column(height: :at_most(height), () => ui.text(shown.run.text, style: shown.run.style))
}

fn warning(text: Str) -> Paragraph { paragraph(text, Style { color: :red, bold: true }) }

fn warnings(app: App, save_problem: Text?) -> List<Paragraph> {
  var said = List<Paragraph>()
  if save_problem is some(problem) { said.push(warning("Not saved: {problem}")) }
  if app.export.latest is some(:stale(name)) {
    said.push(warning("{name} is no longer kept up to date. Press e to export again."))
  }

  said
}

fn table_and_sentences(app: App, save_problem: Text?, columns: Size, rows: Size) {
  analysis = app.analysis.value
  above = warnings(app, save_problem)
  room = rows - total_height(above, columns)
  wanted = summary(analysis) + detail(app)
  below = fitted(wanted, columns, room - grid.min_height_with_strips)
  table_rows = max(room - total_height(below, columns), 0)
  empty_rows = table_rows - grid.used_height(analysis, app.field, columns, table_rows)
  heights = grown_heights(above + below, columns, empty_rows)

  ui.column(height: :fill, () => {
    for at, shown in above { draw(shown, heights[at]) }
    ui.column(height: :fill, () => {
      ui.canvas((edit frame) => {
        grid.draw(
          edit frame,
          analysis,
          app.field,
          table_rows,
          lacks_sentences: below.size < wanted.size,
        )
      })

      for at, shown in below { draw(shown, heights[above.size + at]) }
    })
  })
}

// Shares the empty rows among the paragraphs that are cut, from the top down. A blank paragraph
// only keeps the others from moving, so its row is empty too.
fn grown_heights(paragraphs: [Paragraph], columns: Size, empty_rows: Size) -> List<Size> {
  var spare = empty_rows + paragraphs.count(shown => shown.run.text.is_empty())
  var heights = List<Size>()
  for shown in paragraphs {
    least = if shown.run.text.is_empty() { 0 } else { shown.height(columns) }
    more = min(shown.full_height(columns) - least, spare)
    heights.push(least + more)
    spare -= more
  }

  heights
}

// Leaves out the paragraphs that give way, from the top down, until the rest fit in `rows`.
fn fitted(take paragraphs: List<Paragraph>, columns: Size, rows: Int) -> List<Paragraph> {
  var kept = paragraphs
  while total_height(kept, columns) > rows {
    _ = kept.remove(kept.find_where(each_paragraph => each_paragraph.gives_way) else break)
  }

  kept
}

fn summary(analysis: Analysis) -> List<Paragraph> {
  color: tui.Color = if analysis.winner is none { :yellow } else { :green }
  explain.summary(analysis).map(sentence => match sentence.topic {
    :verdict => paragraph(sentence.text, Style { color, bold: true })
    :early_loss | :closest_call => paragraph(sentence.text)
    :closest_value => paragraph(sentence.text, gives_way: true)
  })
}

// A notice, or more about where the cursor is: what holds its option back, and what its value or
// its weight could do.
fn detail(app: App) -> List<Paragraph> {
  if not app.notice.is_empty() {
    return [paragraph(app.notice, Style { color: :magenta, bold: true })]
  }

  if app.prompt is not none { return [] }
  analysis = app.analysis.value
  if analysis.concerns().is_empty() {
    return [paragraph("Press c to add a concern, such as rent or travel time.")]
  }

  if analysis.options().is_empty() {
    return [paragraph("Press o to add an option, or c for another concern.")]
  }

  match app.field {
    :title => [paragraph("")]
    :setting(column, _) => [paragraph(explain.sensitivity(analysis, column))]
    :option_name(row) => [paragraph(explain.obstacle(analysis, row) else "")]
    :value(row, column) => {
      sentence = paragraph(explain.value_sensitivity(analysis, row, column), gives_way: true)
      obstacle = explain.obstacle(analysis, row) else return [sentence]
      [paragraph(obstacle), sentence]
    }
  }
}
