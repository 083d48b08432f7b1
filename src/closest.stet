// The smallest change to one cell that loses the win.
import big { Integer }
import ./amounts { Step, Stretch, covers, is_multiple }
import ./decision { Amount, Value }
import ./ranking { Ranking }
import ./rules
import ./values

// A plain value for one cell.
pub data Change { row: Size, column: Size, amount: Amount }

// How far an amount is from the nearer end of a value, in an Amount's smallest units.
pub spec fn distance(value: Value, amount: Amount) -> Int {
  max(value.least.units - amount.units, amount.units - value.most.units)
}

// Whether this amount is a multiple of its concern's step at which `winner` no longer wins.
pub spec fn loses(ranking: Ranking, row: Int, column: Int, amount: Amount, winner: Int) -> Bool {
  concern = ranking.decision.concerns.get(column) else return false
  is_multiple(amount, amounts.step(concern))
    and not values.wins_at(ranking, row, column, amount, winner)
}

// A change as a share of its useful range, out of `rules.common_span`. A blank has no such share.
pub spec fn share(ranking: Ranking, row: Int, column: Int, amount: Amount) -> Int? {
  option = try ranking.decision.options.get(row)
  value = try (try option.values.get(column))
  distance(value, amount) * rules.step(ranking.decision.concerns, column)
}

pub spec fn is_closest(found: Change?, ranking: Ranking, winner: Int) -> Bool {
  (if found is some(change) {
    change.row < ranking.standings.size
      and loses(ranking, change.row, change.column, change.amount, winner)
  })
    and every row in 0..ranking.standings.size {
      every column in 0..ranking.decision.concerns.size {
        every amount: Amount {
          if loses(ranking, row, column, amount, winner) {
            found is some(change)
              and share(ranking, change.row, change.column, change.amount) is some(least)
              and share(ranking, row, column, amount) is some(other)
              and least <= other
          }
        }
      }
    }
}

fn distance_to(value: Value, amount: Amount) -> i128 {
  claim result == distance(value, amount)

  max(i128(value.least.units) - amount.units, i128(amount.units) - value.most.units)
}

// The step that's nearest to `value`, in a stretch that's wholly on one side of it.
fn nearest_in(exact: Stretch?, value: Value, step: Step) -> Amount? {
  stretch = try exact?.in_steps(step)
  if stretch.to < value.least { stretch.to } else { stretch.from }
}

// The step that's nearest to the cell's `value`, of those that lose the win. Down comes before up.
fn nearest_loss(ranking: Ranking, row: Size, column: Size, value: Value, winner: Size) -> Amount? {
  require row < ranking.standings.size and column < ranking.decision.concerns.size

  step = amounts.step(ranking.decision.concerns[column])
  if row != winner {
    return nearest_in(values.where_it_blocks(ranking, row, column, winner), value, step)
  }

  (below, above) = amounts.outside(values.where_it_wins(ranking, row, column))
  (down, up) = (nearest_in(below, value, step), nearest_in(above, value, step))
  (some(lower), some(higher)) = (down, up) else return down else up
  if distance_to(value, lower) <= distance_to(value, higher) { lower } else { higher }
}

// Of equal shares, it's the top row's, and then the leftmost.
pub fn change(ranking: Ranking, winner: Size) -> Change? {
  proved require rules.wins(ranking.decision.concerns, ranking.decision.options, winner)
  claim is_closest(result, ranking, winner)

  var found: Change? = none, least = Integer.from_int(0)
  for row, option in ranking.decision.options {
    for column, cell in option.values {
      // However a blank is filled in, the winner still wins.
      value = cell else continue
      amount = nearest_loss(ranking, row, column, value, winner) else continue
      size = ranking.scale.share(column, distance_to(value, amount))
      if found is none or size.compare(least) < 0 {
        (found, least) = (Change { row, column, amount }, size)
      }
    }
  }

  found
}
