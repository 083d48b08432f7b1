// Reads the screen and the export back as a person would, on generated tables, and checks that they
// say the same, and that what they say comes true. Nothing here asks the analysis for an answer.
import ./decision { Amount, Concern, Decision, Hundredths, Limit, Useful, Value, Weight }
import ./fields { Setting }
import ./notation { number }
import ./report
import ./samples { decision_of }
import ./screens { Screen, open }

type Pick = Int where 0 <= it <= 4

type Column { weight: Pick, worst: Pick, best: Pick, limit: Int where 0 <= it <= 7 }
  where worst != best

type Third = Int where 0 <= it <= 2

// A cell with no pick is blank. A third of the rest are estimates, which run to `other_end`.
type Cell { pick: Pick?, other_end: Pick = 0, third: Third = 0 }

type Rows = List<[Cell; 3]> where 1 <= it.size <= 5
type FewRows = Rows where it.size <= 3  // for the tests that type into every cell

const amounts: [Amount; 5] = [-1.5, 0, 250, 1000, 4200.25]
const weights: [Weight; 5] = [0, 0.01, 12.5, 30, 1500]
const limits = [Limit { at_most: 1000 }, Limit { at_least: 0, at_most: 1000 }]
const option_names = ["Old Mill", "a|b", "*Loft*", "R&D <2>", `C:\_x_`]
const concern_names = ["Rent in $", "Size [net]", "#3 ~ walk to a station"]

fn Cell.value(self) -> Value? {
  pick = try @pick
  (a, b) = (amounts[pick], amounts[if @third == 2 { @other_end } else { pick }])
  Value { least: min(a, b), most: max(a, b) }
}

fn plain_row(picks: [Pick?; 3]) -> [Cell; 3] {
  [Cell { pick: picks[0] }, Cell { pick: picks[1] }, Cell { pick: picks[2] }]
}

// Plain values tie more often, and more often leave a winner.
fn without_estimates(rows: Rows) -> Rows {
  rows.map(row => plain_row([row[0].pick, row[1].pick, row[2].pick]))
}

fn table_of(columns: [Column; 3], rows: Rows) -> Decision {
  concerns = List.filled_by(3, at => Concern {
    name: concern_names[at],
    unit: ["EUR", "m²|*", ""][at],
    weight: weights[columns[at].weight],
    useful: Useful { worst: amounts[columns[at].worst], best: amounts[columns[at].best] },
    limit: limits.get(columns[at].limit) else Limit {},
  })

  var made = decision_of(concerns, [])
  for row, cells in rows {
    made.add_option(option_names[row])
    for column, cell in cells { made.set_value(row, column, cell.value()) }
  }

  made.set_title("Which *office*?")
  made
}

data OptionLine { name: Text, rank: Text, score: Text, values: List<Text> }
data SettingLine { label: Text, values: List<Text> }

// What the screen or the export says.
data Reading {
  title: Text,
  outcome: List<Text>,  // the verdict, and any lost win, closest call and closest value
  options: List<OptionLine>,
  settings: List<SettingLine>,
  obstacles: List<Text>,
  sensitivities: List<Text>,
  values: List<Text>,  // the sentences of the cells whose values matter
}

// Splits a line at each | that isn't escaped, and takes out the markup.
fn plain_parts(line: Str) -> List<Text> {
  var parts: List<Text> = [""], is_escaped = false
  for char in line.chars {
    match (is_escaped, char) {
      (false, '\\' | '*' | '#') => {}
      (false, '|') => parts.push("")
      else => parts[parts.size - 1].push_char(char)
    }

    is_escaped = not is_escaped and char == '\\'
  }

  parts.map(part => copy part.trim())
}

fn plain(line: Str) -> Text { plain_parts(line).join("|") }

fn bullets_under(heading: Str, blocks: [Text]) -> List<Text> {
  at = blocks.find_where(block => block == heading) else return []
  blocks[at + 1].lines().map(line => plain(line.trim_prefix("- ")))
}

// The export's heading and its settings have the same columns as its options.
fn exported_line(line: Str) -> OptionLine {
  [name, rank, score, a, b, c] =
    plain_parts(line.trim_chars("|")) else panic("{line} isn't in the table")
  OptionLine { name, rank, score, values: [a, b, c] }
}

fn read_export(screen: Screen) -> Reading {
  blocks = report.markdown(screen.app.analysis.value).split_text("\n\n").map(block => copy block)
  table_at = blocks.find_where(block => block.starts_with("|")) else panic("there's no table")
  rows = blocks[table_at].lines().map(line => exported_line(line))
  dashes_at = rows.find_where(row => row.name.starts_with(":-")) else panic("there's no heading")
  settings_at = rows.find_where(row => row.name == "Unit") else panic("there are no settings")
  heading = SettingLine { label: "Name", values: rows[0].values }
  Reading {
    title: plain(blocks[0]),
    outcome: blocks[1..table_at].map(block => plain(block)),
    options: copy rows[dashes_at + 1..settings_at],
    settings: [heading]
      + rows[settings_at..].map(row => SettingLine { label: row.name, values: row.values }),
    obstacles: bullets_under("## Limits", blocks),
    sensitivities: bullets_under("## How close it was", blocks),
    values: bullets_under("## How close the values were", blocks),
  }
}

// On a screen of this size nothing is scrolled or wrapped, and its columns have these widths.
const roomy = (250, 24)
const rank_width = 4
const letter_width = 3
const cell_width = 26

fn text_of(chars: [Char]) -> Text { chars.map(char => "{char}").join("").trim() }

fn label_of(line: Str) -> Text { line.cut_text("│").0.trim() }

fn cells_of(line: Str) -> List<Text> {
  cells = line.cut_text("│").1 else panic("{line} isn't in the table")
  chars = cells.pad_end(concern_names.size * cell_width).char_list()
  chars.chunks(cell_width).map(cell => text_of(cell))
}

fn lines_after(edit screen: Screen, keys: Str) -> List<Text> {
  screen.frame_after(keys).text().lines().map(line => copy line.trim_end())
}

fn option_on(line: Str) -> OptionLine {
  left = line.cut_text("│").0.char_list()
  (name, score) = text_of(left[rank_width + letter_width..]).cut_last(' ')
  OptionLine {
    name: name.trim(),
    rank: text_of(left[..rank_width]),
    score: score else "",
    values: cells_of(line),
  }
}

// A screen's lines, from the top down, but for the rules, the strips and the list of keys.
data Sections {
  title: Text,
  settings: List<Text>,
  options: List<Text>,
  sides: List<Text>,  // "Flips if lowered", and then "Flips if raised"
  sentences: List<Text>,
}

fn sections_after(edit screen: Screen, keys: Str) -> Sections {
  lines = lines_after(edit screen, keys)
  upper_rule = lines.find_where(line => line.contains("┼")) else panic("there's no table")
  lower_rule = lines.find_last_where(line => line.contains("┼")) else panic("there's no table")
  lowered = line_labeled("Flips if lowered", lines)
  raised = line_labeled("Flips if raised", lines)
  list_of_keys = lines.size - 1
  Sections {
    title: lines[0],
    settings: copy lines[1..upper_rule],
    options: copy lines[upper_rule + 1..lower_rule],
    sides: [lines[lowered], lines[raised]],
    sentences: copy lines[raised + 1..list_of_keys],
  }
}

fn line_labeled(label: Str, lines: [Text]) -> Size {
  lines.find_where(line => label_of(line) == label) else panic("there's no {label}")
}

// What's beneath a column's strip, for a lower weight and then a higher.
fn sides_of(edit screen: Screen, column: Size) -> List<Text> {
  sections_after(edit screen, "").sides.map(line => cells_of(line)[column])
}

// The last sentence, which is about where the cursor is.
fn detail_after(edit screen: Screen, keys: Str) -> Text {
  sections_after(edit screen, keys).sentences.last() else panic("there are no sentences")
}

const to_title = "\x1b[5~\x1b[5~"

// The keys that go to a line of the table, counting the settings and then the options.
fn keys_to(line: Int, column: Int) -> Text { to_title + "j".repeat(line + 1) + "l".repeat(column) }

fn keys_to_setting(setting: Setting, column: Int) -> Text { keys_to(Int(setting), column) }

fn keys_to_cell(row: Int, column: Int) -> Text { keys_to(Setting.all.size + row, column) }

fn read_screen(edit screen: Screen) -> Reading {
  sections = sections_after(edit screen, to_title)
  expect sections.options.size == screen.app.decision().options.size

  var obstacles = List<Text>(), sensitivities = List<Text>(), values = List<Text>()
  for column in 0..3 {
    sensitivities.push(detail_after(edit screen, keys_to_setting(:heading, column)))
  }

  for row in 0..sections.options.size {
    obstacles.push(detail_after(edit screen, keys_to_cell(row, 0) + "h"))
    for _ in 0..3 { values.push(detail_after(edit screen, "l")) }
  }

  Reading {
    title: sections.title,
    outcome: sections.sentences.filter(line => not line.is_empty()),
    options: sections.options.map(line => option_on(line)),
    settings: sections.settings.map(line => SettingLine {
      label: label_of(line),
      values: cells_of(line),
    }),
    obstacles: obstacles.filter(line => not line.is_empty()),
    sensitivities,
    values: values.filter(
      line => not line.contains("at any value") and not line.contains("No value")
    ),
  }
}

// The export goes by rank, and the screen leaves its rows where they are.
fn in_any_order(reading: Reading) -> Reading {
  Reading {
    ..reading,
    options: reading.options.sorted_by(option => option.name[..]),
    obstacles: reading.obstacles.sorted(),
    values: reading.values.sorted(),
  }
}

fn expect_same_reading(columns: [Column; 3], rows: Rows) {
  var screen = open(table_of(columns, rows), roomy)
  exported = read_export(screen)
  expect in_any_order(read_screen(edit screen)) == in_any_order(exported)

  _ = screen.press("s")
  sorted = read_export(screen)
  expect read_screen(edit screen) == sorted

  // Sorting may change which of two equals the verdict or the closest value names, but nothing
  // else.
  expect Reading { ..sorted, outcome: exported.outcome } == exported
  expect sorted.outcome.size == exported.outcome.size
  expect sorted.outcome[1..].filter(line => not line.starts_with("Closest value"))
    == exported.outcome[1..].filter(line => not line.starts_with("Closest value"))
}

test "the export says what the screen says" (columns: [Column; 3], rows: Rows) {
  expect_same_reading(columns, without_estimates(rows))
}

test "the export says what the screen says of estimates too" (columns: [Column; 3], rows: FewRows) {
  expect_same_reading(columns, rows)
}

test "the export says what the screen says when two rivals are equally near the winner" {
  column = Column { weight: 0, worst: 0, best: 1, limit: 0 }
  expect_same_reading(
    [column, Column { weight: 2, worst: 1, best: 0, limit: 0 }, Column { ..column, weight: 1 }],
    [plain_row([none, 1, none]), plain_row([none, 1, 1]), plain_row([0, 0, 0])],
  )
}

fn expect_cells_on_small_screen(columns: [Column; 3], rows: Rows) {
  var screen = open(table_of(columns, rows), (60, 20))
  _ = screen.press("s")
  exported = read_export(screen)
  lines =
    exported.settings.map(row => copy row.values) + exported.options.map(row => copy row.values)
  for line, cells in lines {
    for column, cell in cells {
      shown = screen.selection(if column == 0 { keys_to(line, 0) } else { "l" })
      expect shown == cell or (shown.strip_suffix("…") is some(start) and cell.starts_with(start))
    }
  }
}

test "on a small screen a cell is the export's, or shows that it's cut" (
  columns: [Column; 3],
  rows: Rows,
) {
  expect_cells_on_small_screen(columns, without_estimates(rows))
}

test "on a small screen a cell is the export's when a lost win adds to the sentences" {
  column = Column { weight: 0, worst: 0, best: 1, limit: 0 }
  expect_cells_on_small_screen(
    [Column { ..column, weight: 1 }, Column { weight: 2, worst: 1, best: 0, limit: 0 }, column],
    [plain_row([none, 1, none]), plain_row([0, 0, 0])],
  )
}

// The name that has the star.
fn winner_after(edit screen: Screen, keys: Str) -> Text? {
  line = try lines_after(edit screen, keys).first_where(line => line.trim().starts_with("★"))
  option_on(line).name
}

fn winner_at(edit screen: Screen, column: Size, weight: Str) -> Text? {
  winner_after(edit screen, keys_to_setting(:weight, column) + "{weight}\r")
}

fn hundredths(text: Str) -> Hundredths {
  Hundredths.read(text.replace(",", "").trim_prefix("+")) else panic("{text} isn't a number")
}

test "a flip beneath a column is in the export, and comes true" (
  columns: [Column; 3],
  rows: [[Pick; 3]; 4],
) {
  full: Rows = rows.map(row => plain_row([row[0], row[1], row[2]]))
  for column in 0..3 {
    var screen = open(table_of(columns, full), roomy)
    sentence = read_export(screen).sensitivities[column]
    winner = winner_after(edit screen, "")
    moves = sides_of(edit screen, column)
    expect sentence.count(" At ") == moves.count(cell => cell != "never")

    for cell in moves {
      (move, some(letter)) = cell.cut_text(" → ") else continue
      if letter == "?" { continue }  // `expect_sides_come_true` tries these.
      name = option_names[letter[0] - 'A']
      (start, some(_)) =
        sentence.cut_text(" ({move}), {name} wins.") else panic("{cell} isn't in {sentence}")
      weight = start.cut_last(' ').1 else ""
      expect hundredths(weight) == weights[columns[column].weight] + hundredths(move)
      expect name != winner and winner_at(edit screen, column, weight) == name

      nearer = hundredths(weight) + if move.starts_with("+") { -0.01 } else { 0.01 }
      short_of_it = winner_at(edit screen, column, "{nearer}")
      expect short_of_it is none or short_of_it == winner
    }
  }
}

// Types in the weights that a side of a strip speaks of. An option that wins at two weights wins at
// all between, so the farthest weight stands for the rest.
fn expect_sides_come_true(columns: [Column; 3], rows: Rows) {
  for column in 0..3 {
    var screen = open(table_of(columns, rows), roomy)
    winner = winner_after(edit screen, "") else return
    sentence = read_export(screen).sensitivities[column]
    sides = sides_of(edit screen, column)

    for side, farthest in ["0", "92233720368547758.07"] {
      expect (sides[side] == "never") == (winner_at(edit screen, column, farthest) == winner)

      move = sides[side].strip_suffix(" → ?") else continue
      weight = weights[columns[column].weight] + hundredths(move)
      expect sentence.contains(" At {number(weight)} ({move}), nobody wins.")
      expect winner_at(edit screen, column, "{weight}") is none
      expect winner_at(edit screen, column, farthest) is none

      nearer = weight + if side == 0 { 0.01 } else { -0.01 }
      expect winner_at(edit screen, column, "{nearer}") == winner
    }
  }
}

test "a side reads never just if the win lasts, and a loss on it comes true" (
  columns: [Column; 3],
  rows: Rows,
) {
  expect_sides_come_true(columns, without_estimates(rows))
}

// The (column, move) of a sentence that ends as in "if Size weighs 22, not 20 (+2)."
fn move_in(sentence: Str) -> (Size, Hundredths) {
  column = concern_names.find_where(name => sentence.contains(" if {name} weighs "))
    else panic("{sentence} names no concern")
  (column, hundredths((sentence.cut_last('(').1 else "").trim_suffix(").")))
}

// The summary's first move is how safe a reader takes the win to be. So every weight is moved both
// ways, to just short of that.
fn expect_win_as_safe_as_told(columns: [Column; 3], rows: Rows) {
  var screen = open(table_of(columns, rows), roomy)
  winner = winner_after(edit screen, "") else return
  told = read_export(screen).outcome.first_where(sentence => sentence.contains(" weighs "))
  var safe_move = Hundredths(1_000_000_000)
  if told is some(sentence) {
    (column, move) = move_in(sentence)
    is_loss = sentence.starts_with("{winner} stops winning if ")
    weight = number(weights[columns[column].weight] + move)
    expect sentence.contains(" weighs {weight}, not ")
    expect winner_at(edit screen, column, weight) != winner

    // A tie may come a hundredth before the closest call.
    safe_move = move.abs() - if is_loss { 0.01 } else { 0.02 }
  }

  if safe_move <= 0 { return }
  for column in 0..3 {
    var fresh = open(table_of(columns, rows), roomy)
    now = weights[columns[column].weight]
    expect winner_at(edit fresh, column, "{max(now - safe_move, 0)}") == winner
    expect winner_at(edit fresh, column, "{now + safe_move}") == winner
  }
}

test "a win is as safe as the summary makes it look" (columns: [Column; 3], rows: Rows) {
  expect_win_as_safe_as_told(columns, without_estimates(rows))
}

// Most generated tables have no winner, or no rival. In these, one blank keeps the race close.
fn with_one_blank(rows: [[Pick; 3]; 2]) -> Rows {
  [plain_row([rows[0][0], rows[0][1], rows[0][2]]), plain_row([rows[1][0], rows[1][1], none])]
}

test "the sides and the summary hold against a rival that has a blank" (
  columns: [Column; 3],
  rows: [[Pick; 3]; 2],
) {
  expect_sides_come_true(columns, with_one_blank(rows))
  expect_win_as_safe_as_told(columns, with_one_blank(rows))
}

// Types a value into a cell, sees who wins, and puts the cell back.
fn winner_with(edit screen: Screen, row: Size, column: Size, typed: Str) -> Text? {
  revision = screen.app.revision
  winner = winner_after(edit screen, keys_to_cell(row, column) + "{typed}\r")
  expect screen.app.prompt is none
  if screen.app.revision != revision { _ = screen.press("u") }
  winner
}

fn amount_in(text: Str) -> Amount {
  Amount.read(text.replace(",", "").trim_prefix("+")) else panic("{text} isn't a number")
}

// Tries each power of ten, in an Amount's smallest units.
fn step_of(concern: Concern) -> Amount {
  ends = [
    concern.useful.worst,
    concern.useful.best,
    concern.limit.at_least else 0,
    concern.limit.at_most else 0,
  ]
  var step = 1
  for power in 0..12 {
    fits = 1000 * 10.pow(power) <= width_of(concern)
    if fits and ends.all(end => end.units % 10.pow(power) == 0) { step = 10.pow(power) }
  }

  Amount.units(step)
}

fn width_of(concern: Concern) -> Int { (concern.useful.best - concern.useful.worst).abs().units }

type ColumnIndex = Int where 0 <= it <= 2

const far: Amount = 9_000_000_000_000

test "an option wins at each end of its stretch, and not a step beyond" (
  columns: [Column; 3],
  rows: FewRows,
  column: ColumnIndex,
) {
  var screen = open(table_of(columns, rows), roomy)
  step = step_of(screen.app.decision().concerns[column])
  for row in 0..rows.size {
    sentence = detail_after(edit screen, keys_to_cell(row, column))
    for part in (sentence.cut_text(": ").1 else "").trim_suffix(".").split_text(". ") {
      (name, some(stretch)) = part.cut_text(" wins ") else continue
      (from, to) = match stretch.words().list() {
        ["at", "any", "value"] => (-far, far)
        ["at", only] => (amount_in(only), amount_in(only))
        ["up", "to", most] => (-far, amount_in(most))
        ["from", least, "up"] => (amount_in(least), far)
        ["from", least, "to", most] => (amount_in(least), amount_in(most))
        else => panic("{stretch} isn't a stretch")
      }

      for (end, beyond) in [(from, from - step), (to, to + step)] {
        expect end.units % step.units == 0
          and winner_with(edit screen, row, column, "{end}") == name
        if end.abs() != far {
          expect winner_with(edit screen, row, column, "{beyond}") != name
        }
      }
    }
  }
}

// Each cell is moved both ways, to the last step that's short of the closest value's share.
test "the closest value loses the win, and no smaller change does" (
  columns: [Column; 3],
  rows: FewRows,
) {
  sample = table_of(columns, rows)
  var screen = open(sample, roomy)
  winner = winner_after(edit screen, "") else return
  var reach = [far.units / 2; 3]
  if read_export(screen).outcome.last() is some(told) and told.starts_with("Closest value") {
    column = concern_names.find_where(name => told.contains(" if {name} for ")) else panic("{told}")
    row = option_names.find_where(name => told.contains(" for {name} is ")) else panic("{told}")
    value = (told.cut_text(" is ").1 else "").cut_text(", not ").0
    expect winner_with(edit screen, row, column, value) != winner

    move = amount_in((told.cut_last('(').1 else "").trim_suffix(").")).abs()
    for at, concern in sample.concerns {
      reach[at] =
        Int((i128(move.units) * width_of(concern) - 1) / width_of(sample.concerns[column]))
    }
  }

  for row, option in sample.options {
    for column, cell in option.values {
      step = step_of(sample.concerns[column]).units
      value = cell else continue
      lowest = (value.least.units - reach[column]).ceil_div(step) * step
      highest = (value.most.units + reach[column]).floor_div(step) * step
      if lowest > highest { continue }
      for units in [lowest, highest] {
        expect winner_with(edit screen, row, column, "{Amount.units(units)}") == winner
      }
    }
  }
}

// The two ends of a score, as it's written.
fn score_range(text: Str) -> (Amount, Amount) {
  (low, high) = text.cut_text("–")
  (amount_in(low), amount_in(high else low))
}

type Tenth = Int where 0 <= it <= 10

test "narrowing the estimates keeps each score in its range, and keeps the winner" (
  columns: [Column; 3],
  rows: FewRows,
  a: Tenth,
  b: Tenth,
) {
  sample = table_of(columns, rows)
  var screen = open(sample, roomy)
  (before, winner) = (read_screen(edit screen), winner_after(edit screen, ""))
  for row, option in sample.options {
    for column, cell in option.values {
      value = cell else continue
      tenth = (value.most - value.least).div(10, :half_even)
      (least, most) = (value.least + tenth * min(a, b), value.least + tenth * max(a, b))
      _ = screen.press(keys_to_cell(row, column) + "{least} to {most}\r")
      expect winner is none or winner_after(edit screen, "") == winner
    }
  }

  for row, option in read_screen(edit screen).options {
    if option.score == "–" { continue }
    (was, now) = (score_range(before.options[row].score), score_range(option.score))
    expect was.0 <= now.0 <= now.1 <= was.1
  }
}
