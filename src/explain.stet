// The analysis in words, for both the screen and the export.
import big { Integer }
import ./amounts
import ./analysis { Analysis }
import ./axis
import ./decision { Weight }
import ./doubts
import ./fields { Setting }
import ./flips
import ./notation { number, quantity, value_text }
import ./ranking
import ./rules
import ./score { Percent }
import ./value_changes { Change }
import ./values { Win }
import ./weight_changes { Side }

// Out of 100, as in "57.5", or "35.0–65.0" if the option has a blank or an estimate that counts.
pub fn score(analysis: Analysis, row: Size) -> Text {
  require row < analysis.options().size

  spec concerns = analysis.concerns()
  spec values = analysis.options()[row].values
  spec least = Percent.units(rules.shown(concerns, values, :low))
  spec most = Percent.units(rules.shown(concerns, values, :high))
  claim if rules.full_marks(concerns) == 0 {
    result == "–"
  } else if rules.points(concerns, values, :low) == rules.points(concerns, values, :high) {
    result == "{least}"
  } else {
    result == "{least}–{most}"
  }

  range = analysis.ranking.standings[row].score
  proof range.low.equals_by_value(range.high)
  proof rules.points_are_within_full_marks(concerns, values, :low)
  proof rules.points_are_within_full_marks(concerns, values, :high)
  low = analysis.ranking.scale.percent(range.low) else return "–"
  high = analysis.ranking.scale.percent(range.high) else return "–"
  if range.low == range.high { "{low}" } else { "{low}–{high}" }
}

// An option's score is written the same in any two decisions that have the same concerns, whatever
// other options they have.
pub proof fn other_options_change_no_shown_score(
  a: Analysis,
  row_in_a: Size,
  b: Analysis,
  row_in_b: Size,
) {
  require a.concerns() == b.concerns()
  require row_in_a < a.options().size and row_in_b < b.options().size
  require a.options()[row_in_a].values == b.options()[row_in_b].values

  claim score(a, row_in_a) == score(b, row_in_b)
}

// An option's place, with a star for the winner. Until there is one, each of the leaders has a
// question mark, so that first place isn't taken for a win.
pub fn place(analysis: Analysis, row: Size) -> Text {
  require row < analysis.options().size
  claim result.starts_with("★") == rules.wins(analysis.concerns(), analysis.options(), row)
  claim (result == "out")
    == rules.fails_a_limit(analysis.concerns(), analysis.options()[row].values)
  claim result.starts_with("?")
    == (ranking.is_in_the_running(analysis.ranking.standings, row)
      and not rules.wins(analysis.concerns(), analysis.options(), row))

  rank = analysis.places[row] else return "out"
  if analysis.winner == row { return "★ {rank}" }
  if analysis.leaders.has(row) { "? {rank}" } else { "{rank}" }
}

// A cell of the table, with a cross if it fails its limit, or a question mark if it might.
pub fn value(analysis: Analysis, row: Size, column: Size) -> Text {
  require row < analysis.options().size and column < analysis.concerns().size
  claim if analysis.options()[row].values[column] is some(entered) {
    result
      == if rules.is_wholly_outside(analysis.concerns()[column].limit, entered) {
        "✗ {value_text(entered)}"
      } else if rules.might_be_outside(analysis.concerns()[column].limit, entered) {
        "? {value_text(entered)}"
      } else {
        value_text(entered)
      }
  }

  known = analysis.options()[row].values[column] else return "?"
  match analysis.concerns()[column].limit.check(known) {
    :met => value_text(known)
    :open => "? {value_text(known)}"
    :failed => "✗ {value_text(known)}"
  }
}

// One of a concern's settings. A weight comes with its share of the total.
pub fn setting(analysis: Analysis, column: Size, which: Setting) -> Text {
  text = fields.setting_text(analysis.concerns()[column], which)
  if which is :weight and axis.share(analysis.concerns(), column) is some(percent) {
    return "{text} ({percent}%)"
  }

  text
}

// The signed move that takes a concern to `weight`, as in "+13.34".
pub fn move(analysis: Analysis, column: Size, weight: Weight) -> Text {
  distance = weight_changes.move_to(analysis, column, weight)
  if distance > 0 { "+{number(distance)}" } else { number(distance) }
}

pub type Topic = verdict | early_loss | closest_call | closest_value

pub data Sentence { topic: Topic, text: Text }

// What's said of the whole decision, in order. The verdict is always there.
pub fn summary(analysis: Analysis) -> List<Sentence> {
  Topic.all.filter_map(topic => {
    text = try match topic {
      :verdict => some(verdict(analysis))
      :early_loss => early_loss(analysis)
      :closest_call => closest_call(analysis)
      :closest_value => closest_value(analysis)
    }

    Sentence { topic, text }
  })
}

pub fn verdict(analysis: Analysis) -> Text {
  if analysis.winner is some(row) { return victory(analysis, row) }
  if analysis.options().is_empty() { return "There are no options yet." }
  if analysis.leaders.is_empty() { return "No winner: every option fails an absolute limit." }

  if doubts.key_cell(analysis) is some((row, column)) {
    leaders =
      list(analysis.leaders.map(leader => "{name(analysis, leader)} ({score(analysis, leader)})"))
    state = if analysis.leaders.size == 1 {
      "leads, but might fail a limit"
    } else {
      "are in the running"
    }

    task = if analysis.options()[row].values[column] is none { "Fill in" } else { "Narrow down" }
    return "No winner yet: {leaders} {state}. {task} {cell_name(analysis, row, column)}."
  }

  if analysis.ranking.scale.full_marks.is_zero() { return "No winner: no concern has any weight." }
  tied = list(analysis.leaders.map(leader => name(analysis, leader)))
  "No winner: {tied} tie at {score(analysis, analysis.leaders[0])}."
}

fn victory(analysis: Analysis, winner: Size) -> Text {
  rival = analysis.runner_up() else {
    others = if analysis.options().size > 1 { " within the limits" } else { "" }
    return "{name(analysis, winner)} wins, as the only option{others}."
  }

  own = analysis.ranking.standings[winner].score
  theirs = analysis.ranking.standings[rival].score
  is_exact = own.low == own.high and theirs.low == theirs.high
  lead = margin(analysis, own.low.sub(theirs.high), is_exact)
  "{name(analysis, winner)} wins with {score(analysis, winner)}, {lead} ahead of {name(analysis, rival)}."
}

fn margin(analysis: Analysis, points: Integer, is_exact: Bool) -> Text {
  lead = analysis.ranking.scale.percent(points) else panic("a lead takes some weight")
  if is_exact {
    if lead == 0 { "less than 0.1" } else { "{lead}" }
  } else {
    if lead == 0 { "at worst only just" } else { "at worst {lead}" }
  }
}

// Where the winner stops winning, if the closest call would make the win look safer than it is.
pub fn early_loss(analysis: Analysis) -> Text? {
  winner = try analysis.winner
  (column, weight) = try weight_changes.early_loss(analysis)
  "{name(analysis, winner)} stops winning if {change(analysis, column, weight)}."
}

// How close the choice was. It's none if there's no choice to speak of.
pub fn closest_call(analysis: Analysis) -> Text? {
  (column, flip) = weight_changes.closest_flip(analysis) else {
    if analysis.winner is none or analysis.runner_up() is none { return none }
    return "No change to one weight makes another option the outright winner."
  }

  "Closest call: {name(analysis, flip.row)} wins if {change(analysis, column, flip.weight)}."
}

// As in "Light weighs 22, not 20 (+2)".
fn change(analysis: Analysis, column: Size, weight: Weight) -> Text {
  concern = analysis.concerns()[column]
  distance = move(analysis, column, weight)
  "{concern.name} weighs {number(weight)}, not {number(concern.weight)} ({distance})"
}

// The smallest change to one cell that loses the win.
pub fn closest_value(analysis: Analysis) -> Text? {
  winner = try analysis.winner
  Change { row, column, amount } = try analysis.closest_value
  now = analysis.options()[row].values[column] else panic("no blank can lose the win")
  distance = notation.difference(amount.clamp(now.least, now.most), amount)
  "Closest value: {name(analysis, winner)} stops winning if {cell_name(analysis, row, column)} "
    + "is {number(amount)}, not {value_text(now)} ({distance})."
}

// What moving one concern's weight would do.
pub fn sensitivity(analysis: Analysis, column: Size) -> Text {
  var sentences = List<Text>()
  if analysis.winner is some(row) {
    stretch =
      analysis.strips[column].stretches[row] else panic("the winner wins at the present weight")
    sentences.push("{name(analysis, row)} wins at {weights(stretch)}.")
  }

  for side in Side.all {
    upset = weight_changes.upset(analysis, column, side) else continue
    at = "{number(upset.weight)} ({move(analysis, column, upset.weight)})"
    winner = upset.winner.map(row => name(analysis, row)) else "nobody"
    sentences.push("At {at}, {winner} wins.")
  }

  if sentences.is_empty() { sentences.push("No weight gives a winner.") }
  "{analysis.concerns()[column].name}: {sentences.join(" ")}"
}

fn weights(stretch: flips.Stretch) -> Text {
  match (stretch.from == 0, stretch.to == flips.heaviest) {
    (true, true) => "any weight"
    (true, false) => "weights up to {number(stretch.to)}"
    (false, true) => "weights from {number(stretch.from)} up"
    (false, false) => "weights from {number(stretch.from)} to {number(stretch.to)}"
  }
}

// Who would win at each value of one cell.
pub fn value_sensitivity(analysis: Analysis, row: Size, column: Size) -> Text {
  wins_text(analysis, row, column, values.wins(analysis.ranking, row, column))
}

// The same, unless the outcome is the same at every value.
pub fn value_that_matters(analysis: Analysis, row: Size, column: Size) -> Text? {
  wins = values.wins(analysis.ranking, row, column)
  if wins.all(win => win.stretch == amounts.everything) { return none }
  wins_text(analysis, row, column, wins)
}

fn wins_text(analysis: Analysis, row: Size, column: Size, wins: [Win]) -> Text {
  var sentences = wins.map(win => "{name(analysis, win.winner)} wins {stretch_text(win.stretch)}.")
  if sentences.is_empty() { sentences.push("No value gives a winner.") }
  "{cell_name(analysis, row, column)}: {sentences.join(" ")}"
}

fn stretch_text(stretch: amounts.Stretch) -> Text {
  if stretch.from == stretch.to { return "at {number(stretch.from)}" }
  match (stretch.from == amounts.lowest, stretch.to == amounts.highest) {
    (true, true) => "at any value"
    (true, false) => "up to {number(stretch.to)}"
    (false, true) => "from {number(stretch.from)} up"
    (false, false) => "from {number(stretch.from)} to {number(stretch.to)}"
  }
}

// Why an option can't win, if a limit stands in its way.
pub fn obstacle(analysis: Analysis, row: Size) -> Text? {
  var failures = List<Text>(), open = List<Text>()
  for column, concern in analysis.concerns() {
    cell = analysis.options()[row].values[column]
    check = concern.limit.check(cell)
    if check is :open { open.push(concern.name) }
    if check is :failed and cell is some(known) {
      limit = notation.limit_text(concern.limit)
      failures.push("{concern.name} is {quantity(known, concern.unit)} (limit {limit})")
    }
  }

  match analysis.ranking.standings[row].status {
    :qualified => none
    :unchecked =>
      "{name(analysis, row)} can't win until it's checked against the limit on {list(open)}."
    :ruled_out => "{name(analysis, row)} is ruled out: {list(failures)}."
  }
}

fn name(analysis: Analysis, row: Size) -> Text { analysis.options()[row].name }

fn cell_name(analysis: Analysis, row: Size, column: Size) -> Text {
  "{analysis.concerns()[column].name} for {name(analysis, row)}"
}

const max_listed = 3

fn list(items: [Text]) -> Text {
  if items.size > max_listed {
    return "{items[..max_listed - 1].join(", ")} and {items.size - (max_listed - 1)} others"
  }

  if items.size < 2 { return items.join("") }
  "{items[..items.size - 1].join(", ")} and {items[items.size - 1]}"
}
