// Compares the program's answers with a slow model that's written from the words of SPEC.md and
// NOTES.md. It knows nothing of sorting or straight lines: it tries the ways that the blanks and
// estimates could turn out, and each weight and each value in turn. The tables are tiny, so that
// ties and values on a limit are common.
import ./analysis { Analysis }
import ./decision { Amount, Concern, Decision, Limit, Useful, Value, Weight }
import ./explain
import ./flips
import ./report
import ./samples { decision_of }

type Small = Int where 0 <= it <= 4
type Cell = blank | plain(Small) | between(Small, Small)  // The ends may be in either order.
type Row = [Cell; 3]
type Rows = List<Row> where it.size <= 4

// Weights are in hundredths.
type Column { weight: Small, worst: Small, best: Small, at_least: Small?, at_most: Small? }
  where worst != best

// In twelfths, which every width of a useful range divides.
fn model_score(columns: [Column; 3], weights: [Int; 3], values: [Int]) -> Int {
  var total = 0
  for at, column in columns {
    share = (values[at] - column.worst) * 12 / (column.best - column.worst)
    total += weights[at] * share.clamp(0, 12)
  }

  total
}

fn breaks(column: Column, value: Int) -> Bool {
  value < (column.at_least else value) or value > (column.at_most else value)
}

// The whole numbers that a cell could be. A blank's go below and above every useful range and
// limit.
fn possible(cell: Cell) -> List<Int> {
  (least, most): (Int, Int) = match cell {
    :blank => (-1, 5)
    :plain(value) => (value, value)
    :between(a, b) => (min(a, b), max(a, b))
  }

  List.filled_by(most - least + 1, at => least + at)
}

fn is_broken(column: Column, cell: Cell) -> Bool {
  cell is not :blank and possible(cell).all(value => breaks(column, value))
}

fn is_open(column: Column, cell: Cell) -> Bool {
  not is_broken(column, cell) and possible(cell).any(value => breaks(column, value))
}

// Each cell is tried at both of its ends.
fn fillings(row: Row) -> List<List<Int>> {
  var all_ways: List<List<Int>> = [[]]
  for cell in row {
    values = possible(cell)
    choices = if values.size == 1 { values } else { [values[0], values[values.size - 1]] }
    all_ways = all_ways.flat_map(start => choices.map(choice => start + [choice]))
  }

  all_ways
}

fn is_out(columns: [Column; 3], row: Row) -> Bool {
  [0, 1, 2].any(at => is_broken(columns[at], row[at]))
}

fn model_winner(columns: [Column; 3], weights: [Int; 3], rows: Rows) -> Size? {
  for at, row in rows {
    var is_sure = true
    for own in fillings(row) {
      if [0, 1, 2].any(column => breaks(columns[column], own[column])) { is_sure = false }
      for other, rival in rows {
        if other == at or is_out(columns, rival) { continue }
        for theirs in fillings(rival) {
          if model_score(columns, weights, theirs) >= model_score(columns, weights, own) {
            is_sure = false
          }
        }
      }
    }

    if is_sure { return at }
  }

  none
}

fn weights_of(columns: [Column; 3]) -> [Int; 3] {
  [columns[0].weight, columns[1].weight, columns[2].weight]
}

// The least and the most that a row could score.
fn model_range(columns: [Column; 3], row: Row) -> (Int, Int) {
  scores = fillings(row).map(values => model_score(columns, weights_of(columns), values)).sorted()
  (scores[0], scores[scores.size - 1])
}

// Out of 100, to the nearest tenth. Of two that are as near, it's the higher.
fn model_percent(columns: [Column; 3], twelfths: Int) -> Text {
  most = 12 * weights_of(columns).sum()
  var nearest = 0
  for tenths in 0..=1000 {
    if (tenths * most - 1000 * twelfths).abs() <= (nearest * most - 1000 * twelfths).abs() {
      nearest = tenths
    }
  }

  "{nearest / 10}.{nearest % 10}"
}

fn model_score_text(columns: [Column; 3], row: Row) -> Text {
  if columns.all(column => column.weight == 0) { return "–" }
  (low, high) = model_range(columns, row)
  if low == high { return model_percent(columns, low) }
  "{model_percent(columns, low)}–{model_percent(columns, high)}"
}

fn model_place(columns: [Column; 3], rows: Rows, row: Row) -> Int? {
  if is_out(columns, row) { return none }
  (low, high) = model_range(columns, row)
  1 + rows.count(rival => {
    (rival_low, rival_high) = model_range(columns, rival)
    not is_out(columns, rival) and rival_low + rival_high > low + high
  })
}

fn is_sure_of_limits(columns: [Column; 3], row: Row) -> Bool {
  fillings(row).all(values => [0, 1, 2].all(at => not breaks(columns[at], values[at])))
}

// At its best, with each rival at its worst, and ruled out if it could be.
fn could_come_first(columns: [Column; 3], rows: Rows, row: Row) -> Bool {
  not is_out(columns, row) and rows.all(rival => {
    not is_sure_of_limits(columns, rival)
      or model_range(columns, rival).0 <= model_range(columns, row).1
  })
}

// Every row, by place and then from the top down.
fn model_order(columns: [Column; 3], rows: Rows) -> List<Size> {
  var order = List<Size>()
  for place in 1..=rows.size {
    for at, row in rows {
      if model_place(columns, rows, row) == place { order.push(at) }
    }
  }

  var out = List.filled_by(rows.size, at => Size(at)).filter(at => is_out(columns, rows[at]))
  out.sort_by(at => -model_range(columns, rows[at]).0 - model_range(columns, rows[at]).1)
  order + out
}

// No lead is over 8 × 12 twelfths, so every flip comes before this weight.
const past_every_flip = 100

// Tries ever larger moves of each weight, and returns the first (column, weight, new winner).
fn model_closest_call(columns: [Column; 3], rows: Rows) -> (Size, Int, Size)? {
  winner = model_winner(columns, weights_of(columns), rows)
  for distance in 1..past_every_flip {
    for at, column in columns {
      for weight in [column.weight - distance, column.weight + distance] {
        if weight < 0 { continue }
        var moved = weights_of(columns)
        moved[at] = weight
        if model_winner(columns, moved, rows) is some(row) and row != winner {
          return (at, weight, row)
        }
      }
    }
  }

  none
}

// The same, for the first (column, weight) at which the winner isn't the winner.
fn model_first_loss(columns: [Column; 3], rows: Rows, winner: Size) -> (Size, Int)? {
  for distance in 1..past_every_flip {
    for at, column in columns {
      for weight in [column.weight - distance, column.weight + distance] {
        if weight < 0 { continue }
        var moved = weights_of(columns)
        moved[at] = weight
        if model_winner(columns, moved, rows) != winner { return (at, weight) }
      }
    }
  }

  none
}

// How far the score moves over all that one cell could be.
fn model_spread(columns: [Column; 3], at: Size, cell: Cell) -> Int {
  var row: Row = [:plain(0); 3]
  row[at] = cell
  (low, high) = model_range(columns, row)
  high - low
}

// Looks among the leaders' cells for one that leaves a limit open, and then for any, from the
// widest spread down.
fn model_key_doubt(columns: [Column; 3], rows: Rows, leaders: [Size]) -> (Size, Size)? {
  for wants_open in [true, false] {
    for spread in reverse 0..=4 * 12 {
      if spread == 0 and not wants_open { continue }
      for row in leaders.sorted() {
        for at, cell in rows[row] {
          if is_open(columns[at], cell) == wants_open
              and model_spread(columns, at, cell) == spread {
            return (row, at)
          }
        }
      }
    }
  }

  none
}

fn amount(small: Small?) -> Amount? { small.map(number => Amount(number)) }

const option_names = ["Ash", "Birch", "Cedar", "Elm"]
const concern_names = ["Rent", "Light", "Noise"]

fn real_decision(columns: [Column; 3], rows: Rows) -> Decision {
  concerns = List.filled_by(3, at => {
    column = columns[at]
    Concern {
      name: concern_names[at],
      weight: Weight.units(column.weight),
      useful: Useful { worst: Amount(column.worst), best: Amount(column.best) },
      limit: Limit { at_least: amount(column.at_least), at_most: amount(column.at_most) },
    }
  })

  options = List.filled_by(rows.size, at => (option_names[at], List<Amount?>()))
  var made = decision_of(concerns, options)
  for at, row in rows {
    for column, cell in row {
      if cell is :blank { continue }
      values = possible(cell).map(value => Amount(value))
      made.set_value(at, column, Value { least: values[0], most: values[values.size - 1] })
    }
  }

  made
}

fn expect_agreement(columns: [Column; 3], rows: Rows) {
  real = Analysis.new(real_decision(columns, rows))
  expect_same_ranking(real, columns, rows)
  expect_same_verdict(real, columns, rows)
  expect_same_strip(real.strips[0], columns, rows)
  expect_same_sensitivity(real, columns, rows)
  expect_same_closest_call(real, columns, rows)
  expect_same_loss(real, columns, rows)
  expect_same_value_sentences(real, columns, rows)
  expect explain.closest_value(real) == model_closest_value(columns, rows)
  for at, row in rows { expect_same_limits(real, columns, at, row) }
}

fn cell_text(cell: Cell) -> Text {
  values = possible(cell)
  if values.size == 1 { "{values[0]}" } else { "{values[0]}–{values[values.size - 1]}" }
}

fn expect_same_limits(real: Analysis, columns: [Column; 3], at: Size, row: Row) {
  obstacle = explain.obstacle(real, at) else ""
  expect obstacle.contains("ruled out") == is_out(columns, row)
  expect obstacle.is_empty() == is_sure_of_limits(columns, row)

  for column, cell in row {
    (is_failed, is_unchecked) = (is_broken(columns[column], cell), is_open(columns[column], cell))
    mark = if is_failed { "✗ " } else if is_unchecked { "? " } else { "" }
    text = if cell is :blank { "?" } else { "{mark}{cell_text(cell)}" }
    expect explain.value(real, at, column) == text
    expect obstacle.contains(concern_names[column])
      == if is_out(columns, row) { is_failed } else { is_unchecked }
  }
}

fn model_leaders(columns: [Column; 3], rows: Rows) -> List<Size> {
  model_order(columns, rows).filter(at => could_come_first(columns, rows, rows[at]))
}

fn expect_same_ranking(real: Analysis, columns: [Column; 3], rows: Rows) {
  winner = model_winner(columns, weights_of(columns), rows)
  leaders = model_leaders(columns, rows)
  expect real.winner == winner and real.leaders == leaders
  expect real.ranking.order() == model_order(columns, rows)
  expect real.places == rows.map(row => model_place(columns, rows, row))

  for at, row in rows {
    expect explain.score(real, at) == model_score_text(columns, row)

    mark = if winner == at { "★ " } else if leaders.has(at) { "? " } else { "" }
    place = model_place(columns, rows, row).map(rank => "{mark}{rank}") else "out"
    expect explain.place(real, at) == place
  }
}

fn expect_same_verdict(real: Analysis, columns: [Column; 3], rows: Rows) {
  verdict = explain.verdict(real)
  winner = model_winner(columns, weights_of(columns), rows) else {
    expect verdict.starts_with(if rows.is_empty() { "There are no options" } else { "No winner" })
    leaders = model_leaders(columns, rows)
    if model_key_doubt(columns, rows, leaders) is some((row, column)) {
      expect verdict.starts_with("No winner yet: {option_names[leaders[0]]} (")
      task = if rows[row][column] is :blank { "Fill in" } else { "Narrow down" }
      expect verdict.ends_with("{task} {concern_names[column]} for {option_names[row]}.")
    } else {
      expect not verdict.contains("Fill in") and not verdict.contains("Narrow down")
    }

    return
  }

  rivals = List
    .filled_by(rows.size, at => Size(at))
    .filter(at => at != winner and not is_out(columns, rows[at]))
  rival = rivals.min_by(at => -model_range(columns, rows[at]).1) else {
    expect verdict.starts_with("{option_names[winner]} wins, as the only option")
    return
  }

  (low, high) = model_range(columns, rows[winner])
  (rival_low, rival_high) = model_range(columns, rows[rival])
  hedge = if low == high and rival_low == rival_high { "" } else { "at worst " }
  expect verdict
    == "{option_names[winner]} wins with {model_score_text(columns, rows[winner])}, "
      + "{hedge}{model_percent(columns, low - rival_high)} ahead of {option_names[rival]}."
}

fn expect_same_strip(strip: flips.Strip, columns: [Column; 3], rows: Rows) {
  present = weights_of(columns)
  winner = model_winner(columns, present, rows)
  var lower: flips.Flip? = none, higher: flips.Flip? = none
  for units in 0..past_every_flip {
    weight = Weight.units(units)
    there = model_winner(columns, [units, present[1], present[2]], rows)
    expect strip.winner_at(weight) == there
    if there is some(row) and there != winner {
      if units < present[0] { lower = flips.Flip { weight, row } }
      if units > present[0] and higher is none { higher = flips.Flip { weight, row } }
    }
  }

  expect strip.lower == lower and strip.higher == higher
}

// The model's weights are all under 1.
fn weight_text(hundredths: Int) -> Text {
  if hundredths == 0 { "0" } else { "0.{hundredths.zero_pad(2).trim_suffix("0")}" }
}

fn move_text(now: Int, weight: Int) -> Text {
  if weight > now { "+{weight_text(weight - now)}" } else { "-{weight_text(now - weight)}" }
}

// Moves the first weight a hundredth at a time, and says where it first gives a new winner. Failing
// that, it says where the present winner first isn't one.
fn model_side(columns: [Column; 3], rows: Rows, step: Int) -> Text {
  present = weights_of(columns)
  winner = model_winner(columns, present, rows)
  var loss = ""
  for distance in 1..past_every_flip {
    units = present[0] + step * distance
    if units < 0 { break }
    there = model_winner(columns, [units, present[1], present[2]], rows)
    if there == winner { continue }
    at = " At {weight_text(units)} ({move_text(present[0], units)})"
    if there is some(row) { return "{at}, {option_names[row]} wins." }
    if loss.is_empty() { loss = "{at}, nobody wins." }
  }

  loss
}

// Checks the weights at which the winner is said to stay the winner, and what's said of each side.
fn expect_same_sensitivity(real: Analysis, columns: [Column; 3], rows: Rows) {
  present = weights_of(columns)
  sides = model_side(columns, rows, -1) + model_side(columns, rows, 1)
  winner = model_winner(columns, present, rows) else {
    expect explain.sensitivity(real, 0)
      == if sides.is_empty() { "Rent: No weight gives a winner." } else { "Rent:{sides}" }
    return
  }

  kept = List
    .filled_by(past_every_flip, units => Int(units))
    .filter(units => model_winner(columns, [units, present[1], present[2]], rows) == winner)
  (from, to) = (kept[0], kept[kept.size - 1])
  weights = match (from == 0, to == past_every_flip - 1) {
    (true, true) => "any weight"
    (true, false) => "weights up to {weight_text(to)}"
    (false, true) => "weights from {weight_text(from)} up"
    (false, false) => "weights from {weight_text(from)} to {weight_text(to)}"
  }

  expect explain.sensitivity(real, 0) == "Rent: {option_names[winner]} wins at {weights}.{sides}"
}

fn expect_same_closest_call(real: Analysis, columns: [Column; 3], rows: Rows) {
  (at, weight, row) = model_closest_call(columns, rows) else {
    is_contested = model_winner(columns, weights_of(columns), rows) is not none
      and rows.count(row => not is_out(columns, row)) > 1
    expect (explain.closest_call(real) else "")
      == if is_contested {
        "No change to one weight makes another option the outright winner."
      } else {
        ""
      }

    return
  }

  now = columns[at].weight
  expect explain.closest_call(real)
    == "Closest call: {option_names[row]} wins if {concern_names[at]} weighs {weight_text(weight)}, "
      + "not {weight_text(now)} ({move_text(now, weight)})."
}

fn model_loss_text(columns: [Column; 3], rows: Rows) -> Text? {
  winner = try model_winner(columns, weights_of(columns), rows)
  (at, weight) = try model_first_loss(columns, rows, winner)
  now = columns[at].weight
  if model_closest_call(columns, rows) is some((flip_at, flip_weight, _)) {
    if (flip_weight - columns[flip_at].weight).abs() - (weight - now).abs() <= 1 { return none }
  }

  "{option_names[winner]} stops winning if {concern_names[at]} weighs {weight_text(weight)}, "
    + "not {weight_text(now)} ({move_text(now, weight)})."
}

fn expect_same_loss(real: Analysis, columns: [Column; 3], rows: Rows) {
  text = report.markdown(real)
  if model_loss_text(columns, rows) is some(loss) {
    expect text.contains("**\n\n{loss}\n\n")  // The verdict is in bold.
  } else {
    expect not text.lines()
      .any(line => line.contains("stops winning") and line.contains(" weighs "))
  }
}

// Every useful range here is from 1 to 4 wide, so a step is a thousandth. Past these two, which are
// in thousandths, nothing changes.
const least_tried = -2
const most_tried = 4002

// The same as `model_range`, but for a thousand times as many parts.
data Prospect { low: Int, high: Int, is_out: Bool, is_sure: Bool }

fn prospect(columns: [Column; 3], row: Row) -> Prospect {
  (low, high) = model_range(columns, row)
  Prospect {
    low: 1000 * low,
    high: 1000 * high,
    is_out: is_out(columns, row),
    is_sure: is_sure_of_limits(columns, row),
  }
}

fn winner_among(prospects: [Prospect]) -> Size? {
  for at, own in prospects {
    var is_ahead = own.is_sure
    for other, rival in prospects {
      if other != at and not rival.is_out and rival.high >= own.low { is_ahead = false }
    }

    if is_ahead { return at }
  }

  none
}

// Tries each step in one cell, and returns (thousandths, winner) for each.
fn model_winners(columns: [Column; 3], rows: Rows, row: Size, at: Size) -> List<(Int, Size?)> {
  column = columns[at]
  var others = columns
  others[at] = Column { ..column, weight: 0, at_least: none, at_most: none }
  rest = prospect(others, rows[row])

  var prospects = rows.map(each_row => prospect(columns, each_row)), winners = List<(Int, Size?)>()
  for value in least_tried..=most_tried {
    share = (value - 1000 * column.worst) * 12 / (column.best - column.worst)
    earned = column.weight * share.clamp(0, 12_000)
    is_outside = (column.at_least is some(least) and value < 1000 * least)
      or (column.at_most is some(most) and value > 1000 * most)
    prospects[row] = Prospect {
      low: rest.low + earned,
      high: rest.high + earned,
      is_out: rest.is_out or is_outside,
      is_sure: rest.is_sure and not is_outside,
    }

    winners.push((value, winner_among(prospects)))
  }

  winners
}

fn thousandths_text(value: Int) -> Text { Thousandths.units(value).text().without_trailing_zeros() }

type Thousandths = Decimal(3)

fn model_value_sentence(columns: [Column; 3], rows: Rows, row: Size, at: Size) -> Text {
  var said = ""
  for run in model_winners(columns, rows, row, at).chunks_by(tried => tried.1) {
    winner = run[0].1 else continue
    (from, to) = (run[0].0, run[run.size - 1].0)
    stretch = match (from == least_tried, to == most_tried) {
      (true, true) => "at any value"
      (true, false) => "up to {thousandths_text(to)}"
      (false, true) => "from {thousandths_text(from)} up"
      (false, false) if from == to => "at {thousandths_text(from)}"
      (false, false) => "from {thousandths_text(from)} to {thousandths_text(to)}"
    }

    said.add(" {option_names[winner]} wins {stretch}.")
  }

  if said.is_empty() { said = " No value gives a winner." }
  "{concern_names[at]} for {option_names[row]}:{said}"
}

fn expect_same_value_sentences(real: Analysis, columns: [Column; 3], rows: Rows) {
  var exported = ""
  for row in model_order(columns, rows) {
    for at in 0..3 {
      sentence = model_value_sentence(columns, rows, row, at)
      expect explain.value_sensitivity(real, row, at) == sentence
      if not sentence.contains("any value") and not sentence.contains("No value") {
        exported.add("- {sentence}\n")
      }
    }
  }

  section = report.markdown(real).cut_text("## How close the values were\n\n").1
  expect section.map(text => "{text.cut_text("\n\n").0}\n")
    == if exported.is_empty() { none } else { some(exported) }
}

// Goes through the cells as they're read, and each cell's steps from the lowest up, and keeps the
// first of the nearest.
fn model_closest_value(columns: [Column; 3], rows: Rows) -> Text? {
  winner = try model_winner(columns, weights_of(columns), rows)
  var sentence: Text? = none, least_share = Int.max_value()
  for row, cells in rows {
    for at, cell in cells {
      ends = possible(cell).map(value => 1000 * value)
      for (value, there) in model_winners(columns, rows, row, at) {
        if there == winner { continue }
        expect cell is not :blank and not (ends[0] <= value <= ends[ends.size - 1])
        move = value - if value < ends[0] { ends[0] } else { ends[ends.size - 1] }
        share = move.abs() * 12 / (columns[at].best - columns[at].worst).abs()
        if share >= least_share { continue }
        least_share = share
        sentence = "Closest value: {option_names[winner]} stops winning if {concern_names[at]} for "
          + "{option_names[row]} is {thousandths_text(value)}, not {cell_text(cell)} "
          + "({if move > 0 { "+" } else { "" }}{thousandths_text(move)})."
      }
    }
  }

  sentence
}

test "the answers are the model's" (columns: [Column; 3], rows: Rows) {
  expect_agreement(columns, rows)
}

fn without_limits(columns: [Column; 3]) -> [Column; 3] {
  var unlimited = columns
  for edit column in unlimited { column = Column { ..column, at_least: none, at_most: none } }
  unlimited
}

// Random limits rule most options out, which leaves few ranges to rank.
test "the answers are the model's with blanks, estimates and no limits" (
  columns: [Column; 3],
  rows: [Row; 4],
) {
  expect_agreement(without_limits(columns), copy rows[..])
}

// Random limits and blanks leave few tables with a flip, so this has neither.
test "the answers are the model's for full tables with no limits" (
  columns: [Column; 3],
  rows: [[Small; 3]; 4],
) {
  full: Rows = rows.map(row => [:plain(row[0]), :plain(row[1]), :plain(row[2])])
  expect_agreement(without_limits(columns), full)
}
