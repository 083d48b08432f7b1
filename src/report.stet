// The table and a short explanation, in Markdown, for people who weren't in the room.
import printf
import unicode
import ./analysis { Analysis }
import ./explain
import ./fields { Setting }

const method = "Scores are out of 100. A value earns none of its concern's weight at the worst "
  + "useful value, and all of it at the best. A blank (?) makes a score a range, and a value that "
  + "fails a limit (✗) puts its option out. Each weight is moved with the others left as they are."

pub fn markdown(analysis: Analysis) -> Text {
  order = analysis.ranking.order()
  var blocks: List<Text> = ["# {escaped(analysis.decision().title)}"]
  for sentence in explain.summary(analysis) {
    text = escaped(sentence.text)
    blocks.push(if sentence.topic is :verdict { "**{text}**" } else { text })
  }

  blocks.push(table_text(table_rows(analysis, order)))

  obstacles = order.filter_map(row => explain.obstacle(analysis, row))
  if not obstacles.is_empty() { blocks.append(["## Limits", bullets(obstacles)]) }

  weights =
    List.filled_by(analysis.concerns().size, column => explain.sensitivity(analysis, column))
  if not weights.is_empty() { blocks.append(["## How close it was", bullets(weights)]) }

  cells = order.flat_map(row => {
    List
      .filled_by(analysis.concerns().size, column => Size(column))
      .filter_map(column => explain.value_that_matters(analysis, row, column))
  })

  if not cells.is_empty() {
    blocks.append(["## How close the values were", bullets(cells)])
  }

  blocks.push(method)
  blocks.join("\n\n") + "\n"
}

fn table_rows(analysis: Analysis, order: [Size]) -> List<List<Text>> {
  concerns = analysis.concerns()
  var rows = List<List<Text>>()
  rows.push(table_row(["Option", "Rank", "Score"], concerns.map(concern => escaped(concern.name))))
  for row in order {
    start: List<Text> = [
      escaped(analysis.options()[row].name),
      explain.place(analysis, row),
      explain.score(analysis, row),
    ]
    rows.push(start + List.filled_by(concerns.size, column => explain.value(analysis, row, column)))
  }

  for setting in Setting.all {
    if setting is :heading { continue }
    cells =
      List.filled_by(concerns.size, column => escaped(explain.setting(analysis, column, setting)))
    rows.push(table_row(["*{setting.label}*", "", ""], cells))
  }

  rows
}

fn table_row(start: [Text], cells: [Text]) -> List<Text> { start + cells }

// The columns are padded, so that the file also reads well as plain text.
fn table_text(rows: [List<Text>]) -> Text {
  widths = List.filled_by(rows[0].size, column => {
    rows.map(row => unicode.display_width(row[column])).max() else panic("there's a heading")
  })

  var lines = rows.map(row => table_line(List.filled_by(row.size, column => {
    if column == 0 {
      unicode.pad_end(row[0], widths[0])
    } else {
      unicode.pad_start(row[column], widths[column])
    }
  })))

  lines.insert(1, table_line(List.filled_by(widths.size, column => {
    dashes = "-".repeat(max(widths[column] - 1, 1))
    if column == 0 { ":{dashes}" } else { "{dashes}:" }
  })))

  lines.join("\n")
}

fn table_line(cells: [Text]) -> Text { "| {cells.join(" | ")} |" }

fn bullets(sentences: [Text]) -> Text {
  sentences.map(sentence => "- {without_list_marker(escaped(sentence))}").join("\n")
}

// Escapes a first word such as + or 2., which would begin a list inside the bullet.
fn without_list_marker(take text: Text) -> Text {
  word = text.cut(' ').0
  sign_at = word.skip(0, digits)
  is_marker = if sign_at == 0 { word is "-" | "+" } else { word[sign_at..] is "." | ")" }
  if is_marker { "{text[..sign_at]}\\{text[sign_at..]}" } else { text }
}

const digits = ascii_set("0123456789")

// Keeps a name from ending its cell or its line, or being read as markup.
fn escaped(text: Str) -> Text {
  var safe = ""
  for char in printf.replace_control_chars(unicode.trim(text)).chars {
    if char is '\\' | '|' | '*' | '_' | '`' | '[' | ']' | '<' | '>' | '&' | '#' | '~' | '$' {
      safe.push('\\')
    }

    safe.push_char(char)
  }

  safe
}
