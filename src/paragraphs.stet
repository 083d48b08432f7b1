// The sentences above and beneath the table, and how many rows each one gets.
import printf
import extra/term_ui as ui
import extra/tui { Run, Style }

const usual_paragraph_rows = 2

// Long names mustn't push the table off the screen, so a paragraph is cut at a few rows, unless
// there are empty ones. One that `gives_way` is left out before the strips would be.
pub data Paragraph { run: Run, gives_way: Bool }

// A name in a file may have line breaks.
pub fn paragraph(text: Str, style: Style = Style {}, gives_way: Bool = false) -> Paragraph {
  Paragraph { run: Run { text: printf.replace_control_chars(text), style }, gives_way }
}

fn Paragraph.full_height(self, columns: Size) -> Size {
  max(tui.wrap([copy @run], columns).size, 1)
}

fn Paragraph.height(self, columns: Size) -> Size {
  min(@full_height(columns), usual_paragraph_rows)
}

pub fn total_height(paragraphs: [Paragraph], columns: Size) -> Int {
  paragraphs.sum(each_paragraph => each_paragraph.height(columns))
}

// Leaves out the paragraphs that give way, from the top down, until the rest fit in `rows`.
pub fn fitted(take paragraphs: List<Paragraph>, columns: Size, rows: Int) -> List<Paragraph> {
  var kept = paragraphs
  while total_height(kept, columns) > rows {
    _ = kept.remove(kept.find_where(each_paragraph => each_paragraph.gives_way) else break)
  }

  kept
}

// Shares the empty rows among the paragraphs that are cut, from the top down. Returns each one's
// height, and how many rows are still empty.
pub fn grown_heights(
  paragraphs: [Paragraph],
  columns: Size,
  empty_rows: Size,
) -> (List<Size>, Size) {
  var heights = List<Size>(), spare = empty_rows
  for shown in paragraphs {
    usual = shown.height(columns)
    more = min(shown.full_height(columns) - usual, spare)
    heights.push(usual + more)
    spare -= more
  }

  (heights, spare)
}

pub fn Paragraph.draw(self, height: Size) {
  ui.column(height: :at_most(height), () => ui.text(@run.text, style: @run.style))
}
