// Draws the table. The ranking stays at the left and the settings at the top, while the options and
// the concerns scroll to follow the cursor.
import printf
import unicode
import extra/tui { Frame, Style }
import ./analysis { Analysis }
import ./axis
import ./explain
import ./fields { Field, Setting }
import ./weight_changes { Side }

const min_place_width = 4
const score_width = 11
const gap = 2

const min_name_width = 8
const min_move_width = 7
const usual_cell_width = 24  // at most, unless a number needs more

const settings_height = 6
const options_top = settings_height + 1
const strips_height = 4

// With one option.
pub const min_height_with_strips = options_top + 1 + strips_height

const muted = Style { dim: true }
const colors: [tui.Color; 5] = [:cyan, :yellow, :magenta, :green, :blue]

// The part of a run of rows or columns that's on the screen.
data Window { first: Size, end: Size }

fn window(count: Size, room: Size, selected: Size?) -> Window {
  shown = min(count, room)
  first = ((selected else 0) - shown / 2).clamp(0, count - shown)
  Window { first, end: first + shown }
}

// The left of the table, which doesn't scroll: the ranks, letters, names and scores.
data Margin {
  place_width: Size,
  name_start: Int,  // The option's letter comes between.
  name_width: Size,
}

fn Margin.new(analysis: Analysis, width: Size) -> Margin {
  longest_name = analysis.options()
      .map(option => unicode.display_width(printf.replace_control_chars(option.name)))
      .max()
    else 0
  place_width = max("? {analysis.options().size}".size, min_place_width)
  Margin {
    place_width,
    name_start: place_width + letter(last_row(analysis)).size + 2,
    name_width: max(min(longest_name, width / 5), min_name_width),
  }
}

fn Margin.divider(self) -> Int { @name_start + @name_width + score_width + 1 }

fn last_row(analysis: Analysis) -> Size { max(analysis.options().size - 1, 0) }

data Layout { margin: Margin, rows: Window, columns: Window, cell_width: Size, has_strips: Bool }

// Returns none if there's no room for even one cell.
fn layout(analysis: Analysis, selected: Field, width: Size, height: Size) -> Layout? {
  // The strips give way before the last option does.
  has_strips = height >= min_height_with_strips
  rows = try fit_options(analysis, selected, height - options_top - foot_height(has_strips))
  margin = Margin.new(analysis, width)
  (columns, cell_width) = try fit_concerns(analysis, selected, rows, width - margin.divider() - 1)
  Layout { margin, rows, columns, cell_width, has_strips }
}

// Without the strips, the rule above them stays, for its notes.
fn foot_height(has_strips: Bool) -> Size {
  if has_strips { strips_height } else { 1 }
}

fn fit_options(analysis: Analysis, selected: Field, down: Int) -> Window? {
  if down < 1 { return none }
  window(analysis.options().size, down, selected.row())
}

// Returns the concerns to show, and the width of their cells. They give way until the numbers that
// are in sight are whole, or only one is left.
fn fit_concerns(analysis: Analysis, selected: Field, rows: Window, across: Int) -> (Window, Size)? {
  min_column_width = min_move_width + unicode.display_width(arrow_to(last_row(analysis))) + gap
  if across < min_column_width { return none }

  var count = min(max(analysis.concerns().size, 1), across / min_column_width)
  loop {
    columns = window(analysis.concerns().size, count, selected.column())
    needed = widest_number(analysis, rows, columns)
    room = across / count - gap
    if needed <= room or count == 1 {
      // The only concern may run to the very edge.
      return (columns, max(min(room, usual_cell_width), min(needed, room + 1)))
    }

    count -= 1
  }
}

const whole_settings: [Setting; 3] = [:worst, :best, :limit]

fn widest_number(analysis: Analysis, rows: Window, columns: Window) -> Size {
  var widest: Size = 0
  for column in columns.first..columns.end {
    for setting in whole_settings {
      widest = max(widest, unicode.display_width(explain.setting(analysis, column, setting)))
    }

    for row in rows.first..rows.end {
      widest = max(widest, unicode.display_width(explain.value(analysis, row, column)))
    }
  }

  widest
}

// How many rows are drawn on, of the `height` that the table may have.
pub fn used_height(analysis: Analysis, selected: Field, width: Size, height: Size) -> Int {
  sizes = layout(analysis, selected, width, height) else return min(height, 1)
  sizes.strips_top() + foot_height(sizes.has_strips)
}

fn Layout.divider(self) -> Int { @margin.divider() }

fn Layout.strips_top(self) -> Int { options_top + @rows.end - @rows.first }

fn Layout.left_of(self, column: Size) -> Int {
  @divider() + gap + (column - @columns.first) * (@cell_width + gap)
}

// The frame needn't have the rows of `height` that the table leaves empty.
pub fn draw(
  edit frame: Frame,
  analysis: Analysis,
  selected: Field,
  height: Size,
  lacks_sentences: Bool,
) {
  sizes = layout(analysis, selected, frame.columns, height)
    else return frame.put(0, 0, "The window is too small for the table.", Style {})

  draw_settings(edit frame, analysis, sizes, selected)
  draw_headings(edit frame, sizes)
  if lacks_sentences {
    frame.put(sizes.divider() + 1, settings_height, " some sentences don't fit ", Style {})
  }

  for row in sizes.rows.first..sizes.rows.end {
    draw_option(edit frame, analysis, sizes, selected, row)
  }

  draw_strips(edit frame, analysis, sizes)
  draw_positions(edit frame, analysis, sizes)
}

fn draw_settings(edit frame: Frame, analysis: Analysis, sizes: Layout, selected: Field) {
  for line, setting in Setting.all {
    draw_label(edit frame, sizes, line, setting.label)
    for column in sizes.columns.first..sizes.columns.end {
      text = printf.replace_control_chars(explain.setting(analysis, column, setting))
      style = Style {
        bold: setting is :heading | :weight,
        reverse: selected == :setting(column, setting),
      }

      draw_cell(edit frame, sizes, column, line, text, style)
    }
  }
}

fn draw_headings(edit frame: Frame, sizes: Layout) {
  line = settings_height
  draw_rule(edit frame, sizes, line)
  frame.put(0, line, "Rank ", Style {})
  frame.put(sizes.margin.name_start - 1, line, " Option ", Style {})
  frame.put(sizes.divider() - 7, line, " Score ", Style {})
}

// Says what's scrolled out of sight. The left of the table has room for that in any window.
fn draw_positions(edit frame: Frame, analysis: Analysis, sizes: Layout) {
  if position("concerns", sizes.columns, analysis.concerns().size) is some(text) {
    room = sizes.divider() - " {Setting.heading.label} ".size
    frame.put(0, 0, unicode.truncate(text, room), Style {})
  }

  if position("options", sizes.rows, analysis.options().size) is some(text) {
    frame.put(0, sizes.strips_top(), "{text} ", Style {})
  }
}

fn position(noun: Str, shown: Window, count: Size) -> Text? {
  if shown.end - shown.first == count { return none }
  "{noun} {shown.first + 1}–{shown.end} of {count}"
}

fn draw_option(edit frame: Frame, analysis: Analysis, sizes: Layout, selected: Field, row: Size) {
  line = options_top + row - sizes.rows.first
  Margin { place_width, name_start, name_width } = sizes.margin
  option = analysis.options()[row]
  style = Style { bold: analysis.winner == row, dim: analysis.places[row] is none }
  name = unicode.fit(printf.replace_control_chars(option.name), name_width)

  // The widest score takes the space before the divider, so that it can't run into a name.
  score = unicode.pad_start(" {explain.score(analysis, row)}", score_width)
  frame.put(0, line, right_aligned(explain.place(analysis, row), place_width), style)
  frame.put(place_width + 1, line, letter(row), option_style(row))
  frame.put(name_start, line, name, Style { ..style, reverse: selected == :option_name(row) })
  frame.put(name_start + name_width, line, score, style)
  frame.put(sizes.divider(), line, "│", muted)

  for column in sizes.columns.first..sizes.columns.end {
    text = explain.value(analysis, row, column)
    color: tui.Color = match analysis.concerns()[column].limit.check(option.values[column]) {
      :met => if option.values[column] is none { :yellow } else { :usual }
      :open => :yellow
      :failed => :red
    }

    draw_cell(edit frame, sizes, column, line, text, Style {
      color,
      reverse: selected == :value(row, column),
    })
  }
}

fn draw_strips(edit frame: Frame, analysis: Analysis, sizes: Layout) {
  top = sizes.strips_top()
  draw_rule(edit frame, sizes, top)
  if not sizes.has_strips {
    return frame.put(sizes.divider() + 1, top, " no room for strips ", Style {})
  }

  draw_label(edit frame, sizes, top + 1, "Winner by weight")
  draw_label(edit frame, sizes, top + 2, "Flips if lowered")
  draw_label(edit frame, sizes, top + 3, "Flips if raised")

  for column in sizes.columns.first..sizes.columns.end {
    picture = axis.picture(analysis, column, sizes.cell_width)
    frame.put(sizes.left_of(column) + picture.marker, top, "▼", Style { bold: true })
    draw_winners(edit frame, sizes.left_of(column), top + 1, picture.winners)
    draw_side(edit frame, analysis, sizes, column, top + 2, :lower)
    draw_side(edit frame, analysis, sizes, column, top + 3, :higher)
  }
}

// Each option's stretch begins with its letter, so that the strip can be read without color.
fn draw_winners(edit frame: Frame, left: Int, line: Int, winners: [Size?]) {
  var start = left
  for stretch in winners.chunks_by(winner => winner) {
    if stretch[0] is some(row) {
      frame.put(start, line, "━".repeat(stretch.size), option_style(row))
      frame.put(start, line, unicode.truncate(letter(row), stretch.size), option_style(row))
    } else {
      frame.put(start, line, "·".repeat(stretch.size), muted)
    }

    start += stretch.size
  }
}

fn draw_side(
  edit frame: Frame,
  analysis: Analysis,
  sizes: Layout,
  column: Size,
  line: Int,
  side: Side,
) {
  upset = weight_changes.upset(analysis, column, side)
    else return draw_cell(edit frame, sizes, column, line, "never", muted)
  winner = upset.winner.map(row => arrow_to(row)) else " → ?"
  style = upset.winner.map(row => option_style(row)) else Style { bold: true }
  room = sizes.cell_width - unicode.display_width(winner)
  frame.put(
    sizes.left_of(column),
    line,
    right_aligned(explain.move(analysis, column, upset.weight), room),
    Style {},
  )
  frame.put(sizes.left_of(column) + room, line, winner, style)
}

// An option's short name. After Z come A2, B2 and so on, since on a strip AB would be A and then B.
fn letter(row: Size) -> Text {
  initial = Char(u8('A' + row % 26))
  if row < 26 { "{initial}" } else { "{initial}{row / 26 + 1}" }
}

fn arrow_to(row: Size) -> Text { " → {letter(row)}" }

fn option_style(row: Size) -> Style { Style { color: colors[row % colors.size], bold: true } }

fn draw_label(edit frame: Frame, sizes: Layout, line: Int, label: Str) {
  frame.put(0, line, "{right_aligned(label, sizes.divider() - 1)} │", muted)
}

fn draw_cell(edit frame: Frame, sizes: Layout, column: Size, line: Int, text: Str, style: Style) {
  frame.put(sizes.left_of(column), line, right_aligned(text, sizes.cell_width), style)
}

fn draw_rule(edit frame: Frame, sizes: Layout, line: Int) {
  frame.put(0, line, "─".repeat(frame.columns), muted)
  frame.put(sizes.divider(), line, "┼", muted)
}

fn right_aligned(text: Str, width: Int) -> Text {
  unicode.pad_start(unicode.truncate(text, width), width)
}
