// The smallest moves of one weight that give a new winner, or that lose the win. flips.stet has
// already found who wins at each weight.
import ./analysis { Analysis }
import ./decision { Hundredths, Weight }
import ./flips { Flip }
import ./rules

// How far a concern's weight has to move to reach `weight`. It's negative for a move down.
pub fn move_to(analysis: Analysis, column: Size, weight: Weight) -> Hundredths {
  weight - analysis.concerns()[column].weight
}

pub spec fn distance(a: Weight, b: Weight) -> Int { max(a.units - b.units, b.units - a.units) }

// The flip that takes the smallest move of any one weight, and its column. Of equal moves, it's the
// leftmost.
pub fn closest_flip(analysis: Analysis) -> (Size, Flip)? {
  spec concerns = analysis.ranking.decision.concerns
  claim if result is some((column, flip)) {
    column < concerns.size and flips.flips_at(analysis.ranking, column, flip.weight, flip.row)
  }

  // No smaller move of any weight, up or down, gives a new winner.
  claim every column, concern in concerns {
    every row in 0..analysis.ranking.standings.size {
      every weight: Weight {
        if flips.flips_at(analysis.ranking, column, weight, row) {
          result is some((chosen, flip))
            and distance(flip.weight, concerns[chosen].weight) <= distance(weight, concern.weight)
        }
      }
    }
  }

  var candidates = List<(Size, Flip)>()
  for column, strip in analysis.strips {
    invariant every candidate in candidates {
      candidate.0 < column
        and (analysis.strips[candidate.0].lower == candidate.1
          or analysis.strips[candidate.0].higher == candidate.1)
    }

    invariant every done in 0..column {
      (if analysis.strips[done].lower is some(flip) { candidates.has((done, flip)) })
        and (if analysis.strips[done].higher is some(flip) { candidates.has((done, flip)) })
    }

    if strip.lower is some(flip) { candidates.push((column, flip)) }
    if strip.higher is some(flip) { candidates.push((column, flip)) }
  }

  candidates.min_by(((column, flip)) => move_to(analysis, column, flip.weight).abs())
}

// The weights below a concern's present one, or those above it.
pub type Side = lower | higher

pub spec fn is_on(side: Side, weight: Weight, now: Weight) -> Bool {
  if side is :lower { weight < now } else { weight > now }
}

// Whether there's a winner that would no longer be one, if this concern had this weight.
pub spec fn is_lost_at(analysis: Analysis, column: Int, weight: Weight) -> Bool {
  analysis.winner is some(row) and not flips.wins_at(analysis.ranking, column, weight, row)
}

// The nearest weight on one side at which the winner stops winning.
fn loss(analysis: Analysis, column: Size, side: Side) -> Weight? {
  require column < analysis.concerns().size

  spec now = analysis.concerns()[column].weight
  claim if result is some(lost) {
    is_on(side, lost, now) and is_lost_at(analysis, column, lost)
  }

  claim every weight: Weight {
    if is_on(side, weight, now) and is_lost_at(analysis, column, weight) {
      result is some(lost) and distance(lost, now) <= distance(weight, now)
    }
  }

  row = try analysis.winner
  stretch =
    analysis.strips[column].stretches[row] else panic("the winner wins at the present weight")

  // The present weight is in that stretch.
  prove rules.reweighted(analysis.ranking.decision.concerns, column, now)
    == analysis.ranking.decision.concerns
  prove flips.wins_at(analysis.ranking, column, now, row)
  match side {
    :lower => if stretch.from > 0 { stretch.from - 0.01 } else { none }
    :higher => if stretch.to < flips.heaviest { stretch.to + 0.01 } else { none }
  }
}

// The smallest move of any one weight that loses the win, as a column and its new weight. Of equal
// moves, it's the leftmost, and down before up.
fn closest_loss(analysis: Analysis) -> (Size, Weight)? {
  spec concerns = analysis.ranking.decision.concerns
  claim if result is some((column, lost)) {
    column < concerns.size and is_lost_at(analysis, column, lost)
  }

  claim every column, concern in concerns {
    every weight: Weight {
      if weight != concern.weight and is_lost_at(analysis, column, weight) {
        result is some((chosen, lost))
          and distance(lost, concerns[chosen].weight) <= distance(weight, concern.weight)
      }
    }
  }

  var candidates = List<(Size, Weight)>()
  for column in 0..analysis.concerns().size {
    invariant every candidate in candidates {
      candidate.0 < column and is_lost_at(analysis, candidate.0, candidate.1)
    }

    invariant every done in 0..column {
      every weight: Weight {
        if weight != concerns[done].weight and is_lost_at(analysis, done, weight) {
          any candidate in candidates {
            candidate.0 == done
              and distance(candidate.1, concerns[done].weight)
                <= distance(weight, concerns[done].weight)
          }
        }
      }
    }

    if loss(analysis, column, :lower) is some(lost) { candidates.push((column, lost)) }
    if loss(analysis, column, :higher) is some(lost) { candidates.push((column, lost)) }
  }

  candidates.min_by(((column, lost)) => move_to(analysis, column, lost).abs())
}

// The closest loss, unless the closest call says as much. A tie just before a flip is to be
// expected.
pub fn early_loss(analysis: Analysis) -> (Size, Weight)? {
  spec concerns = analysis.ranking.decision.concerns
  claim if result is some((column, lost)) {
    column < concerns.size and is_lost_at(analysis, column, lost)
  }

  // No win is lost by a smaller move than this one. If there's none, no win is lost by a move
  // that's more than a hundredth short of the closest call.
  claim every column, concern in concerns {
    every weight: Weight {
      if weight != concern.weight and is_lost_at(analysis, column, weight) {
        if result is some((chosen, lost)) {
          distance(lost, concerns[chosen].weight) <= distance(weight, concern.weight)
        } else {
          closest_flip(analysis) is some((chosen, flip))
            and distance(flip.weight, concerns[chosen].weight)
              <= distance(weight, concern.weight) + 1
        }
      }
    }
  }

  (column, lost) = try closest_loss(analysis)
  if closest_flip(analysis) is some((flip_column, flip)) {
    if move_to(analysis, flip_column, flip.weight).abs() - move_to(analysis, column, lost).abs()
        <= 0.01 {
      return none
    }
  }

  (column, lost)
}

// A weight at which the outcome would be different, and the row that would win there, if any.
pub data Upset { weight: Weight, winner: Size? }

// What's reported for one side of a weight: its flip, or failing that, where the win is lost. None
// reads "never".
pub fn upset(analysis: Analysis, column: Size, side: Side) -> Upset? {
  require column < analysis.concerns().size

  spec now = analysis.concerns()[column].weight

  // After "never", the winner wins however far the weight goes.
  claim if result is none and analysis.winner is some(row) {
    every weight: Weight {
      if is_on(side, weight, now) { flips.wins_at(analysis.ranking, column, weight, row) }
    }
  }

  claim if result is some(found) {
    is_on(side, found.weight, now) and match found.winner {
      some(row) => flips.flips_at(analysis.ranking, column, found.weight, row)
      none => is_lost_at(analysis, column, found.weight)
        and every row in 0..analysis.ranking.standings.size {
          not flips.wins_at(analysis.ranking, column, found.weight, row)
        }
    }
  }

  // A side that has a flip shows the nearest, and one that shows a loss shows the nearest of those.
  claim every weight: Weight {
    every row in 0..analysis.ranking.standings.size {
      if is_on(side, weight, now) and flips.flips_at(analysis.ranking, column, weight, row) {
        result is some(found)
          and found.winner is not none
          and distance(found.weight, now) <= distance(weight, now)
      }
    }
  }

  claim if result is some(found) and found.winner is none {
    every weight: Weight {
      if is_on(side, weight, now) and is_lost_at(analysis, column, weight) {
        distance(found.weight, now) <= distance(weight, now)
      }
    }
  }

  nearest = if side is :lower {
    analysis.strips[column].lower
  } else {
    analysis.strips[column].higher
  }

  if nearest is some(flip) { return Upset { weight: flip.weight, winner: flip.row } }
  Upset { weight: try loss(analysis, column, side), winner: none }
}
