// The smallest change to one cell that loses the win.
import big { Integer }
import ./amounts { Step, Stretch, covers, is_multiple }
import ./decision { Amount, Value }
import ./ranking { Ranking }
import ./rules
import ./values

// A plain value for one cell.
pub data Change { row: Size, column: Size, amount: Amount }

// How far an amount is from the nearer end of a value, in an Amount's smallest units.
pub spec fn distance(value: Value, amount: Amount) -> Int {
  max(value.least.units - amount.units, amount.units - value.most.units)
}

// Whether this amount is a multiple of its concern's step at which `winner` no longer wins.
pub spec fn loses(ranking: Ranking, row: Int, column: Int, amount: Amount, winner: Int) -> Bool {
  concern = ranking.decision.concerns.get(column) else return false
  is_multiple(amount, amounts.step(concern))
    and not values.wins_at(ranking, row, column, amount, winner)
}

// A change as a share of its useful range, out of `rules.common_span`. It's 0 for a blank.
pub spec fn share(ranking: Ranking, row: Int, column: Int, amount: Amount) -> Int {
  option = ranking.decision.options.get(row) else return 0
  some(some(value)) = option.values.get(column) else return 0
  distance(value, amount) * rules.other_spans(ranking.decision.concerns, column)
}

pub spec fn share_of(change: Change, ranking: Ranking) -> Int {
  share(ranking, change.row, change.column, change.amount)
}

// Any change that's found is to a cell that isn't blank, and loses the win.
pub spec fn is_real(found: Change?, ranking: Ranking, winner: Int) -> Bool {
  change = found else return true
  ranking.decision.options.get(change.row) is some(option)
    and option.values.get(change.column) is some(some(_))
    and loses(ranking, change.row, change.column, change.amount, winner)
}

// No step of this cell loses the win by a smaller share, or at all if nothing was found.
pub spec fn has_none_closer(
  ranking: Ranking,
  row: Int,
  column: Int,
  found: Change?,
  winner: Int,
) -> Bool {
  every amount: Amount {
    if loses(ranking, row, column, amount, winner) {
      found is some(change) and share_of(change, ranking) <= share(ranking, row, column, amount)
    }
  }
}

pub spec fn is_closest(found: Change?, ranking: Ranking, winner: Int) -> Bool {
  opaque

  is_real(found, ranking, winner) and every row in 0..ranking.standings.size {
    every column in 0..ranking.decision.concerns.size {
      has_none_closer(ranking, row, column, found, winner)
    }
  }
}

proof fn no_loss_within(ranking: Ranking, row: Int, column: Int, winner: Int) {
  require 0 <= row < ranking.standings.size and 0 <= column < ranking.decision.concerns.size
  require rules.wins(ranking.decision.concerns, ranking.decision.options, winner)

  spec (concerns, options) = (ranking.decision.concerns, ranking.decision.options)
  claim every amount: Amount {
    if (if options[row].values[column] is some(value) { value.least <= amount <= value.most }) {
      values.wins_at(ranking, row, column, amount, winner)
    }
  } by {
    rules.a_value_within_keeps_the_winner(concerns, options, row, column, amount, winner)
  }
}

fn distance_to(value: Value, amount: Amount) -> i128 {
  claim result == distance(value, amount)

  max(i128(value.least.units) - amount.units, i128(amount.units) - value.most.units)
}

// The step that's nearest to `value`, in a stretch that's wholly on one side of it.
fn nearest_in(exact: Stretch?, value: Value, step: Step) -> Amount? {
  proved require every amount: Amount {
    if covers(exact, amount) { amount < value.least or amount > value.most }
  }

  claim if result is some(nearest) { is_multiple(nearest, step) and covers(exact, nearest) }
  claim every amount: Amount {
    if is_multiple(amount, step) and covers(exact, amount) {
      result is some(nearest) and distance(value, nearest) <= distance(value, amount)
    }
  }

  // So the stretch can't reach from one side of the value to the other.
  prove not covers(exact, value.least)
  stretch = try exact?.in_steps(step)
  if stretch.to < value.least { stretch.to } else { stretch.from }
}

// The step that's nearest to the cell's `value`, of those that lose the win. Down comes before up.
fn nearest_loss(ranking: Ranking, row: Size, column: Size, value: Value, winner: Size) -> Amount? {
  require row < ranking.standings.size and column < ranking.decision.concerns.size
  proved require ranking.decision.options[row].values[column] == value
  proved require rules.wins(ranking.decision.concerns, ranking.decision.options, winner)
  claim if result is some(nearest) { loses(ranking, row, column, nearest, winner) }
  claim every amount: Amount {
    if loses(ranking, row, column, amount, winner) {
      result is some(nearest) and distance(value, nearest) <= distance(value, amount)
    }
  }

  proof no_loss_within(ranking, row, column, winner)
  step = amounts.step(ranking.decision.concerns[column])
  if row != winner {
    return nearest_in(values.where_it_blocks(ranking, row, column, winner), value, step)
  }

  (below, above) = amounts.outside(values.where_it_wins(ranking, row, column))
  (down, up) = (nearest_in(below, value, step), nearest_in(above, value, step))
  (some(lower), some(higher)) = (down, up) else return down else up
  if distance_to(value, lower) <= distance_to(value, higher) { lower } else { higher }
}

// Of equal shares, it's the top row's, and then the leftmost.
pub fn closest(ranking: Ranking, winner: Size) -> Change? {
  proved require rules.wins(ranking.decision.concerns, ranking.decision.options, winner)
  claim is_closest(result, ranking, winner)

  var found: Change? = none, least = Integer.from_int(0)
  for row, option in ranking.decision.options {
    invariant is_real(found, ranking, winner)
    invariant if found is some(best) { share_of(best, ranking) == least.value() }
    invariant every done in 0..row {
      every at in 0..ranking.decision.concerns.size {
        has_none_closer(ranking, done, at, found, winner)
      }
    }

    for column, cell in option.values {
      invariant is_real(found, ranking, winner)
      invariant if found is some(best) { share_of(best, ranking) == least.value() }
      invariant every done in 0..row {
        every at in 0..ranking.decision.concerns.size {
          has_none_closer(ranking, done, at, found, winner)
        }
      }

      invariant every at in 0..column { has_none_closer(ranking, row, at, found, winner) }

      proof no_loss_within(ranking, row, column, winner)

      // However a blank is filled in, the winner still wins.
      value = cell else continue
      amount = nearest_loss(ranking, row, column, value, winner) else continue
      size = ranking.scale.share(column, distance_to(value, amount))
      if found is none or size.compare(least) < 0 {
        (found, least) = (Change { row, column, amount }, size)
      }
    }
  }

  found
}
