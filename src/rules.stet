// What a score and a win mean, in exact arithmetic, and what follows from that. None of this is
// built into the program. The modules that do the work claim that they agree with it.
import ./decision { Amount, Concern, End, Limit, Option, Useful, Value, Weight }

// The width of the useful range, in an Amount's smallest units.
pub spec fn span(useful: Useful) -> Int {
  claim result >= 1

  max(useful.best.units - useful.worst.units, useful.worst.units - useful.best.units)
}

// How much of the useful range a cell covers, from nothing at the worst value to all of it at the
// best. A blank cell could hold either, and an estimate either of its ends.
pub spec fn progress(useful: Useful, cell: Value?, end: End) -> Int {
  claim 0 <= result <= span(useful)

  value = cell else return if end is :low { 0 } else { span(useful) }
  (a, b) = (covered(useful, value.least), covered(useful, value.most))
  if end is :low { min(a, b) } else { max(a, b) }
}

pub spec fn covered(useful: Useful, amount: Amount) -> Int {
  past_worst = amount.units - useful.worst.units
  min(max(if useful.best > useful.worst { past_worst } else { -past_worst }, 0), span(useful))
}

// A denominator that suits every concern's progress ÷ span.
pub spec fn common_span(concerns: [Concern]) -> Int {
  claim result >= 1

  last = concerns.last() else return 1
  common_span(concerns[..concerns.size - 1]) * span(last.useful)
}

// What one unit of a concern's progress is over that denominator. It's the product of the other
// concerns' spans.
pub spec fn other_spans(concerns: [Concern], column: Int) -> Int {
  claim result >= 1
  claim if 0 <= column < concerns.size {
    result * span(concerns[column].useful) == common_span(concerns)
  }

  last = concerns.last() else return 1
  earlier = concerns[..concerns.size - 1]
  if column == earlier.size {
    common_span(earlier)
  } else {
    other_spans(earlier, column) * span(last.useful)
  }
}

// The points that a cell earns for each hundredth of its concern's weight.
pub spec fn rate(concerns: [Concern], values: [Value?], column: Int, end: End) -> Int {
  claim result >= 0

  if not (0 <= column < min(concerns.size, values.size)) { return 0 }
  other_spans(concerns, column) * progress(concerns[column].useful, values[column], end)
}

pub spec fn term(concerns: [Concern], values: [Value?], column: Int, end: End) -> Int {
  concern = concerns.get(column) else return 0
  concern.weight.units * rate(concerns, values, column, end)
}

// One end of an option's score, out of `full_marks`. No other option has any part in it.
pub spec fn points(concerns: [Concern], values: [Value?], end: End) -> Int {
  range_list(0, concerns.size).sum(column => term(concerns, values, column, end))
}

pub spec fn full_marks(concerns: [Concern]) -> Int {
  concerns.sum(concern => concern.weight.units) * common_span(concerns)
}

// A number of points in tenths out of 100. It's the nearest, and a half goes up.
pub spec fn tenths(earned: Int, out_of: Int) -> Int {
  claim if out_of > 0 { -out_of < 2 * (result * out_of - 1000 * earned) <= out_of }

  if out_of <= 0 { return 0 }
  (2000 * earned + out_of).floor_div(2 * out_of)
}

// One end of an option's score as a user sees it, in tenths out of 100.
pub spec fn shown(concerns: [Concern], values: [Value?], end: End) -> Int {
  claim 0 <= result <= 1000

  proof points_are_within_full_marks(concerns, values, end)

  tenths(points(concerns, values, end), full_marks(concerns))
}

pub spec fn is_outside(limit: Limit, value: Amount) -> Bool {
  (limit.at_least is some(least) and value < least)
    or (limit.at_most is some(most) and value > most)
}

// Only a file can have a limit whose ends are backward, and nothing is within it.
pub spec fn is_wholly_outside(limit: Limit, cell: Value?) -> Bool {
  value = cell else return false
  (limit.at_least is some(least) and value.most < least)
    or (limit.at_most is some(most) and value.least > most)
    or (limit.at_least is some(least) and limit.at_most is some(most) and least > most)
}

pub spec fn might_be_outside(limit: Limit, cell: Value?) -> Bool {
  value = cell else return limit != Limit {}
  is_outside(limit, value.least) or is_outside(limit, value.most)
}

pub spec fn leaves_open(limit: Limit, cell: Value?) -> Bool {
  might_be_outside(limit, cell) and not is_wholly_outside(limit, cell)
}

pub spec fn fails_a_limit(concerns: [Concern], values: [Value?]) -> Bool {
  any column in 0..min(concerns.size, values.size) {
    is_wholly_outside(concerns[column].limit, values[column])
  }
}

pub spec fn might_fail_a_limit(concerns: [Concern], values: [Value?]) -> Bool {
  any column in 0..min(concerns.size, values.size) {
    might_be_outside(concerns[column].limit, values[column])
  }
}

// Whether `values` leave `rival` behind, however the blanks and estimates of both turn out.
pub spec fn beats(concerns: [Concern], values: [Value?], rival: [Value?]) -> Bool {
  fails_a_limit(concerns, rival) or points(concerns, rival, :high) < points(concerns, values, :low)
}

pub spec fn wins(concerns: [Concern], options: [Option], row: Int) -> Bool {
  option = options.get(row) else return false
  not fails_a_limit(concerns, option.values)
    and not might_fail_a_limit(concerns, option.values)
    and every other, rival in options {
      other == row or beats(concerns, option.values, rival.values)
    }
}

// The same concerns, with one of them given another weight.
pub spec fn reweighted(concerns: [Concern], column: Int, weight: Weight) -> [Concern] {
  concern = concerns.get(column) else return concerns
  concerns.with_item_at(column, Concern { ..concern, weight })
}

// The same values, with one of them made this plain value.
pub spec fn with_plain(values: [Value?], column: Int, amount: Amount) -> [Value?] {
  if not (0 <= column < values.size) { return values }
  values.with_item_at(column, Value { least: amount, most: amount })
}

pub spec fn revalued(options: [Option], row: Int, column: Int, amount: Amount) -> [Option] {
  option = options.get(row) else return options
  options.with_item_at(row, Option { ..option, values: with_plain(option.values, column, amount) })
}

// Whether `filled` is `values` with any of its blanks filled in, and any of its estimates narrowed.
pub spec fn is_filled_from(filled: [Value?], values: [Value?]) -> Bool {
  filled.size == values.size and every column, cell in values {
    if cell is some(was) {
      filled[column] is some(now) and was.least <= now.least and now.most <= was.most
    }
  }
}

pub proof fn filling_in_stays_in_range(concerns: [Concern], values: [Value?], filled: [Value?]) {
  require is_filled_from(filled, values)

  claim points(concerns, values, :low) <= points(concerns, filled, :low)
  claim points(concerns, filled, :low) <= points(concerns, filled, :high)
  claim points(concerns, filled, :high) <= points(concerns, values, :high)
}

pub proof fn filling_in_stays_in_shown_range(
  concerns: [Concern],
  values: [Value?],
  filled: [Value?],
) {
  require is_filled_from(filled, values)

  claim shown(concerns, values, :low) <= shown(concerns, filled, :low)
  claim shown(concerns, filled, :low) <= shown(concerns, filled, :high)
  claim shown(concerns, filled, :high) <= shown(concerns, values, :high)

  filling_in_stays_in_range(concerns, values, filled)
}

pub proof fn points_are_within_full_marks(concerns: [Concern], values: [Value?], end: End) {
  claim 0 <= points(concerns, values, end) <= full_marks(concerns)

  first_terms_are_within_their_weight(concerns, values, end, concerns.size)
}

proof fn first_terms_are_within_their_weight(
  concerns: [Concern],
  values: [Value?],
  end: End,
  count: Int,
) {
  require 0 <= count <= concerns.size

  claim 0
    <= range_list(0, count).sum(column => term(concerns, values, column, end))
    <= concerns[..count].sum(concern => concern.weight.units) * common_span(concerns)

  if count > 0 {
    first_terms_are_within_their_weight(concerns, values, end, count - 1)
    prove term(concerns, values, count - 1, end)
      <= concerns[count - 1].weight.units * common_span(concerns)
  }
}

// Nobody is marked down for a value that's nearer to the best, or past it.
pub proof fn a_better_value_never_lowers_a_score(
  concerns: [Concern],
  values: [Value?],
  column: Int,
  was: Value,
  better: Value,
  end: End,
) {
  require values.size == concerns.size and 0 <= column < values.size and values[column] == was

  spec useful = concerns[column].useful

  require if useful.best > useful.worst {
    better.least >= was.least and better.most >= was.most
  } else {
    better.least <= was.least and better.most <= was.most
  }

  spec improved = values.with_item_at(column, better)
  claim shown(concerns, values, end) <= shown(concerns, improved, end)

  prove points(concerns, values, end) <= points(concerns, improved, end)
}

pub proof fn plain_values_make_one_score(concerns: [Concern], values: [Value?]) {
  require every cell in values { cell is some(value) and value.least == value.most }

  claim points(concerns, values, :low) == points(concerns, values, :high)
}

pub proof fn filling_in_keeps_the_winner(
  concerns: [Concern],
  options: [Option],
  filled: [Option],
  winner: Int,
) {
  require filled.size == options.size
  require every row, option in options { is_filled_from(filled[row].values, option.values) }
  require wins(concerns, options, winner)

  claim wins(concerns, filled, winner)

  prove every row, option in options {
    row == winner or beats(concerns, filled[winner].values, filled[row].values)
  } by {
    filling_in_stays_in_range(concerns, option.values, filled[row].values)
    filling_in_stays_in_range(concerns, options[winner].values, filled[winner].values)
  }
}

// Filling in one blank, or settling on a value within one estimate, is a case of that.
pub proof fn a_value_within_keeps_the_winner(
  concerns: [Concern],
  options: [Option],
  row: Int,
  column: Int,
  amount: Amount,
  winner: Int,
) {
  require 0 <= row < options.size and 0 <= column < options[row].values.size
  require if options[row].values[column] is some(value) { value.least <= amount <= value.most }
  require wins(concerns, options, winner)

  claim wins(concerns, revalued(options, row, column, amount), winner)

  filling_in_keeps_the_winner(concerns, options, revalued(options, row, column, amount), winner)
}

pub proof fn range_is_in_order(concerns: [Concern], values: [Value?]) {
  claim points(concerns, values, :low) <= points(concerns, values, :high)

  filling_in_stays_in_range(concerns, values, values)
}

pub proof fn only_one_wins(concerns: [Concern], options: [Option], a: Int, b: Int) {
  require wins(concerns, options, a) and wins(concerns, options, b)

  claim a == b

  range_is_in_order(concerns, options[a].values)
  range_is_in_order(concerns, options[b].values)
}

proof fn other_spans_ignore_weights(a: [Concern], b: [Concern], column: Int) {
  require a.size == b.size, every at, concern in a { concern.useful == b[at].useful }

  claim common_span(a) == common_span(b) and other_spans(a, column) == other_spans(b, column)

  if a.size > 0 {
    other_spans_ignore_weights(a[..a.size - 1], b[..b.size - 1], column)
  }
}

// Points follow a straight line as one weight moves, and limits take no notice of it.
pub proof fn moving_a_weight(
  concerns: [Concern],
  column: Int,
  weight: Weight,
  values: [Value?],
  end: End,
) {
  require 0 <= column < concerns.size

  spec moved = reweighted(concerns, column, weight)
  claim points(moved, values, end)
    == points(concerns, values, end)
      + (weight.units - concerns[column].weight.units) * rate(concerns, values, column, end)
  claim fails_a_limit(moved, values) == fails_a_limit(concerns, values)
  claim might_fail_a_limit(moved, values) == might_fail_a_limit(concerns, values)

  prove every at in 0..concerns.size {
    rate(moved, values, at, end) == rate(concerns, values, at, end)
  } by {
    other_spans_ignore_weights(concerns, moved, at)
  }

  sum_differs_at(
    range_list(0, concerns.size),
    column,
    at => term(moved, values, at, end),
    at => term(concerns, values, at, end),
  )
}

// One value changes only its own term.
pub proof fn changing_a_value(
  concerns: [Concern],
  values: [Value?],
  column: Int,
  amount: Amount,
  end: End,
) {
  require values.size == concerns.size and 0 <= column < concerns.size

  spec changed = with_plain(values, column, amount)
  spec useful = concerns[column].useful
  spec rate_of_progress = concerns[column].weight.units * other_spans(concerns, column)
  claim points(concerns, changed, end) - rate_of_progress * covered(useful, amount)
    == points(concerns, values, end) - rate_of_progress * progress(useful, values[column], end)

  sum_differs_at(
    range_list(0, concerns.size),
    column,
    at => term(concerns, changed, at, end),
    at => term(concerns, values, at, end),
  )
}
