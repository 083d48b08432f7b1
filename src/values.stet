// Who would win at each plain value that one cell could be given, if all else stayed put.
//
// A better value never lowers a score, and a limit allows one stretch. So the cell's own option
// wins over one stretch. Only one other option could win, and it does outside the stretch in which
// the cell's option keeps up with it.
import big { Integer }
import ./amounts { Stretch, covers }
import ./decision { Amount, End, Useful }
import ./ranking { Ranking }
import ./rules
import ./score

// Whether `winner` would win if the cell at (row, column) held this plain value.
pub spec fn wins_at(ranking: Ranking, row: Int, column: Int, amount: Amount, winner: Int) -> Bool {
  opaque

  rules.wins(
    ranking.decision.concerns,
    rules.revalued(ranking.decision.options, row, column, amount),
    winner,
  )
}

// Returns the amounts that earn at least `needed` points, at `rate` for each unit of progress.
fn where_it_earns(useful: Useful, rate: Integer, needed: Integer) -> Stretch? {
  proved require rate.value() >= 0
  claim every amount: Amount {
    covers(result, amount) == (rate.value() * rules.covered(useful, amount) >= needed.value())
  }

  if needed.sign() <= 0 { return amounts.everything }
  if rate.mul(Integer.from_i128(score.span(useful))).compare(needed) < 0 { return none }

  division = needed.add_int(-1).div_rem_floor(rate) else panic("points are earned at some rate")
  progress = 1 + (division.quotient.to_i128() else panic("it's within the useful range"))
  if useful.worst < useful.best {
    Stretch { from: Amount.units(Int(useful.worst.units + progress)), to: amounts.highest }
  } else {
    Stretch { from: amounts.lowest, to: Amount.units(Int(useful.worst.units - progress)) }
  }
}

// Returns the values that meet the cell's limit, and take one end of its option's score to
// `target`.
fn where_it_reaches(
  ranking: Ranking,
  row: Size,
  column: Size,
  end: End,
  target: Integer,
) -> Stretch? {
  require row < ranking.standings.size and column < ranking.decision.concerns.size

  spec concerns = ranking.decision.concerns
  spec values = ranking.decision.options[row].values
  claim every amount: Amount {
    covers(result, amount)
      == (not rules.is_outside(concerns[column].limit, amount)
        and rules.points(concerns, rules.with_plain(values, column, amount), end) >= target.value())
  }

  spec useful = concerns[column].useful
  spec rate_of_progress = concerns[column].weight.units * rules.other_spans(concerns, column)
  prove every amount: Amount {
    rules.points(concerns, rules.with_plain(values, column, amount), end)
        - rate_of_progress * rules.covered(useful, amount)
      == rules.points(concerns, values, end)
        - rate_of_progress * rules.progress(useful, values[column], end)
  } by {
    rules.changing_a_value(concerns, values, column, amount, end)
  }

  concern = ranking.decision.concerns[column]
  cell = ranking.decision.options[row].values[column]
  rate = ranking.scale.rate_of_progress(column)
  earned = rate.mul(Integer.from_i128(score.progress(concern.useful, cell, end)))
  range = ranking.standings[row].score
  short_by = if end is :low { target.sub(range.low) } else { target.sub(range.high) }
  (try where_it_earns(concern.useful, rate, earned.add(short_by))).within(concern.limit)
}

// Returns the values at which the cell's own option is the winner.
pub fn where_it_wins(ranking: Ranking, row: Size, column: Size) -> Stretch? {
  require row < ranking.standings.size and column < ranking.decision.concerns.size
  claim every amount: Amount {
    covers(result, amount) == wins_at(ranking, row, column, amount, row)
  }

  if ranking.status_besides(row, column) is not :qualified { return none }
  target = if ranking.strongest_rivals(row).0 is some(rival) {
    ranking.standings[rival].score.high.add_int(1)
  } else {
    Integer.from_int(0)
  }

  where_it_reaches(ranking, row, column, :low, target)
}

// Returns the values at which the cell's option keeps `other` from winning, as it otherwise would.
pub fn where_it_blocks(ranking: Ranking, row: Size, column: Size, other: Size) -> Stretch? {
  require row < ranking.standings.size and column < ranking.decision.concerns.size
  proved require ranking.wins_without(row, other)
  claim every amount: Amount {
    covers(result, amount) == not wins_at(ranking, row, column, amount, other)
  }

  if ranking.status_besides(row, column) is :ruled_out { return none }
  where_it_reaches(ranking, row, column, :high, ranking.standings[other].score.low)
}

// Values of one cell, and the row that wins at all of them.
pub data Win { stretch: Stretch, winner: Size }

// Each unbroken stretch of the cell's values that has a winner, in steps, from the lowest up.
pub fn wins(ranking: Ranking, row: Size, column: Size) -> List<Win> {
  require row < ranking.standings.size and column < ranking.decision.concerns.size

  // That goes for the values between two steps too.
  claim every win in result {
    every amount: Amount {
      if covers(win.stretch, amount) { wins_at(ranking, row, column, amount, win.winner) }
    }
  }

  // No step that has a winner is left out.
  claim every winner in 0..ranking.standings.size {
    every amount: Amount {
      if amounts.is_multiple(amount, amounts.step(ranking.decision.concerns[column]))
          and wins_at(ranking, row, column, amount, winner) {
        any win in result { win.winner == winner and covers(win.stretch, amount) }
      }
    }
  }

  step = amounts.step(ranking.decision.concerns[column])
  own = win_in_steps(where_it_wins(ranking, row, column), row, step)
  other = ranking.winner_without(row) else return own
  (below, above) = amounts.outside(where_it_blocks(ranking, row, column, other))
  win_in_steps(below, other, step) + own + win_in_steps(above, other, step)
}

// The list is empty if the stretch has no step in it.
fn win_in_steps(exact: Stretch?, winner: Size, step: amounts.Step) -> List<Win> {
  stretch = exact?.in_steps(step) else return []
  [Win { stretch, winner }]
}
