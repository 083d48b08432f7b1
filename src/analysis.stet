// All that's worked out from one version of a decision. The screen and the export both read it.
import big { Integer }
import ./closest { Change }
import ./decision { Concern, Decision, Hundredths, Option, Weight }
import ./flips { Flip, Strip }
import ./ranking { Ranking }
import ./rules
import ./score

pub type Analysis {
  pub readonly ranking: Ranking,
  pub readonly winner: Size?,
  pub readonly leaders: List<Size>,
  pub readonly places: List<Int?>,
  pub readonly strips: List<Strip>,  // one for each concern
  pub readonly closest_value: Change?,
}
  claim @winner == @ranking.winner()
  claim if @winner is some(row) {
    closest.is_closest(@closest_value, @ranking, row)
  } else {
    @closest_value is none
  }
  claim @places == @ranking.places()
  claim every row in @leaders { row < @ranking.standings.size }
  claim every row in 0..@ranking.standings.size {
    @leaders.has(row) == ranking.is_in_the_running(@ranking.standings, row)
  }
  claim @strips.size == @ranking.decision.concerns.size
  claim every column, strip in @strips { strip == flips.strip(@ranking, column) }
  claim every column, strip in @strips {
    flips.has_exact_stretches(strip, @ranking, column)
      and flips.has_real_flips(strip, @ranking, column)
      and flips.has_nearest_flips(strip, @ranking, column)
  }

pub fn Analysis.new(take decision: Decision) -> Analysis {
  claim result.ranking.decision == decision

  ranked = Ranking.new(decision)
  winner = ranked.winner()
  Analysis {
    winner,
    closest_value: if winner is some(row) { closest.change(ranked, row) } else { none },
    leaders: ranked.leaders(),
    places: ranked.places(),
    strips: List.filled_by(ranked.decision.concerns.size, column => flips.strip(ranked, column)),
    ranking: ranked,
  }
}

pub fn Analysis.decision(self) -> read Decision { @ranking.decision }
pub fn Analysis.concerns(self) -> [Concern] { @ranking.decision.concerns }
pub fn Analysis.options(self) -> [Option] { @ranking.decision.options }

// How far a concern's weight has to move to reach `weight`. It's negative for a move down.
pub fn Analysis.move_to(self, column: Size, weight: Weight) -> Hundredths {
  weight - @concerns()[column].weight
}

pub spec fn distance(a: Weight, b: Weight) -> Int { max(a.units - b.units, b.units - a.units) }

// The flip that takes the smallest move of any one weight, and its column. Of equal moves, it's the
// leftmost.
pub fn Analysis.closest_flip(self) -> (Size, Flip)? {
  spec concerns = @ranking.decision.concerns
  claim if result is some((column, flip)) {
    column < concerns.size and flips.flips_at(@ranking, column, flip.weight, flip.row)
  }

  // No smaller move of any weight, up or down, gives a new winner.
  claim every column, concern in concerns {
    every row in 0..@ranking.standings.size {
      every weight: Weight {
        if flips.flips_at(@ranking, column, weight, row) {
          result is some((chosen, flip))
            and distance(flip.weight, concerns[chosen].weight) <= distance(weight, concern.weight)
        }
      }
    }
  }

  var candidates = List<(Size, Flip)>()
  for column, strip in @strips {
    invariant every candidate in candidates {
      candidate.0 < column
        and (@strips[candidate.0].lower == candidate.1
          or @strips[candidate.0].higher == candidate.1)
    }

    invariant every done in 0..column {
      (if @strips[done].lower is some(flip) { candidates.has((done, flip)) })
        and (if @strips[done].higher is some(flip) { candidates.has((done, flip)) })
    }

    if strip.lower is some(flip) { candidates.push((column, flip)) }
    if strip.higher is some(flip) { candidates.push((column, flip)) }
  }

  candidates.min_by(((column, flip)) => @move_to(column, flip.weight).abs())
}

// The weights below a concern's present one, or those above it.
pub type Side = lower | higher

pub spec fn is_on(side: Side, weight: Weight, now: Weight) -> Bool {
  if side is :lower { weight < now } else { weight > now }
}

// Whether there's a winner that would no longer be one, if this concern had this weight.
pub spec fn Analysis.is_lost_at(self, column: Int, weight: Weight) -> Bool {
  @winner is some(row) and not flips.wins_at(@ranking, column, weight, row)
}

// The nearest weight on one side at which the winner stops winning.
fn Analysis.loss(self, column: Size, side: Side) -> Weight? {
  require column < @concerns().size

  spec now = @concerns()[column].weight
  claim if result is some(lost) { is_on(side, lost, now) and @is_lost_at(column, lost) }
  claim every weight: Weight {
    if is_on(side, weight, now) and @is_lost_at(column, weight) {
      result is some(lost) and distance(lost, now) <= distance(weight, now)
    }
  }

  row = try @winner
  stretch = @strips[column].stretches[row] else panic("the winner wins at the present weight")

  // The present weight is in that stretch.
  prove rules.reweighted(@ranking.decision.concerns, column, now) == @ranking.decision.concerns
  prove flips.wins_at(@ranking, column, now, row)
  match side {
    :lower => if stretch.from > 0 { stretch.from - 0.01 } else { none }
    :higher => if stretch.to < flips.heaviest { stretch.to + 0.01 } else { none }
  }
}

// The smallest move of any one weight that loses the win, as a column and its new weight. Of equal
// moves, it's the leftmost, and down before up.
fn Analysis.closest_loss(self) -> (Size, Weight)? {
  spec concerns = @ranking.decision.concerns
  claim if result is some((column, lost)) { column < concerns.size and @is_lost_at(column, lost) }
  claim every column, concern in concerns {
    every weight: Weight {
      if weight != concern.weight and @is_lost_at(column, weight) {
        result is some((chosen, lost))
          and distance(lost, concerns[chosen].weight) <= distance(weight, concern.weight)
      }
    }
  }

  var candidates = List<(Size, Weight)>()
  for column in 0..@concerns().size {
    invariant every candidate in candidates {
      candidate.0 < column and @is_lost_at(candidate.0, candidate.1)
    }

    invariant every done in 0..column {
      every weight: Weight {
        if weight != concerns[done].weight and @is_lost_at(done, weight) {
          any candidate in candidates {
            candidate.0 == done
              and distance(candidate.1, concerns[done].weight)
                <= distance(weight, concerns[done].weight)
          }
        }
      }
    }

    if @loss(column, :lower) is some(lost) { candidates.push((column, lost)) }
    if @loss(column, :higher) is some(lost) { candidates.push((column, lost)) }
  }

  candidates.min_by(((column, lost)) => @move_to(column, lost).abs())
}

// The closest loss, unless the closest call says as much. A tie just before a flip is to be
// expected.
pub fn Analysis.early_loss(self) -> (Size, Weight)? {
  spec concerns = @ranking.decision.concerns
  claim if result is some((column, lost)) { column < concerns.size and @is_lost_at(column, lost) }

  // No win is lost by a smaller move than this one. If there's none, no win is lost by a move
  // that's more than a hundredth short of the closest call.
  claim every column, concern in concerns {
    every weight: Weight {
      if weight != concern.weight and @is_lost_at(column, weight) {
        if result is some((chosen, lost)) {
          distance(lost, concerns[chosen].weight) <= distance(weight, concern.weight)
        } else {
          @closest_flip() is some((chosen, flip))
            and distance(flip.weight, concerns[chosen].weight)
              <= distance(weight, concern.weight) + 1
        }
      }
    }
  }

  (column, lost) = try @closest_loss()
  if @closest_flip() is some((flip_column, flip)) {
    if @move_to(flip_column, flip.weight).abs() - @move_to(column, lost).abs() <= 0.01 {
      return none
    }
  }

  (column, lost)
}

// A weight at which the outcome would be different, and the row that would win there, if any.
pub data Upset { weight: Weight, winner: Size? }

// What's reported for one side of a weight: its flip, or failing that, where the win is lost. None
// reads "never".
pub fn Analysis.upset(self, column: Size, side: Side) -> Upset? {
  require column < @concerns().size

  spec now = @concerns()[column].weight

  // After "never", the winner wins however far the weight goes.
  claim if result is none and @winner is some(row) {
    every weight: Weight {
      if is_on(side, weight, now) { flips.wins_at(@ranking, column, weight, row) }
    }
  }

  claim if result is some(found) {
    is_on(side, found.weight, now) and match found.winner {
      some(row) => flips.flips_at(@ranking, column, found.weight, row)
      none => @is_lost_at(column, found.weight) and every row in 0..@ranking.standings.size {
        not flips.wins_at(@ranking, column, found.weight, row)
      }
    }
  }

  // A side that has a flip shows the nearest, and one that shows a loss shows the nearest of those.
  claim every weight: Weight {
    every row in 0..@ranking.standings.size {
      if is_on(side, weight, now) and flips.flips_at(@ranking, column, weight, row) {
        result is some(found)
          and found.winner is not none
          and distance(found.weight, now) <= distance(weight, now)
      }
    }
  }

  claim if result is some(found) and found.winner is none {
    every weight: Weight {
      if is_on(side, weight, now) and @is_lost_at(column, weight) {
        distance(found.weight, now) <= distance(weight, now)
      }
    }
  }

  nearest = if side is :lower { @strips[column].lower } else { @strips[column].higher }
  if nearest is some(flip) { return Upset { weight: flip.weight, winner: flip.row } }
  Upset { weight: try @loss(column, side), winner: none }
}

// The option that comes nearest to the winner at its best. Those that are ruled out don't count.
pub fn Analysis.runner_up(self) -> Size? {
  claim ranking.is_strongest(result, @ranking.standings, @winner, none)

  @ranking.strongest_rivals(@winner).0
}

// How many points lie between a cell's two ends.
pub spec fn Analysis.spread(self, row: Int, column: Int) -> Int {
  concerns = @ranking.decision.concerns
  option = @ranking.decision.options.get(row) else return 0
  rules.term(concerns, option.values, column, :high)
    - rules.term(concerns, option.values, column, :low)
}

pub spec fn Analysis.leaves_limit_open(self, row: Int, column: Int) -> Bool {
  concern = @ranking.decision.concerns.get(column) else return false
  option = @ranking.decision.options.get(row) else return false
  rules.leaves_open(concern.limit, option.values[column])
}

// Whether this cell is a blank or an estimate that counts, of an option that's in the running.
pub spec fn Analysis.is_in_doubt(self, row: Int, column: Int) -> Bool {
  ranking.is_in_the_running(@ranking.standings, row)
    and (@leaves_limit_open(row, column) or @spread(row, column) > 0)
}

// Whether the cell at (row, column) matters no more than the one at `key`.
pub spec fn Analysis.yields_to(self, row: Int, column: Int, key: (Size, Size)) -> Bool {
  if @leaves_limit_open(row, column) == @leaves_limit_open(key.0, key.1) {
    @spread(row, column) <= @spread(key.0, key.1)
  } else {
    @leaves_limit_open(key.0, key.1)
  }
}

// What a cell leaves unsettled.
data Doubt { row: Size, column: Size, is_limit_open: Bool, spread: Integer }

fn Analysis.doubt(self, row: Size, column: Size) -> Doubt {
  require row < @options().size and column < @concerns().size
  claim result.row == row and result.column == column
  claim result.is_limit_open == @leaves_limit_open(row, column)
  claim result.spread.value() == @spread(row, column)

  (concern, cell) = (@concerns()[column], @options()[row].values[column])
  width = score.progress(concern.useful, cell, :high) - score.progress(concern.useful, cell, :low)
  Doubt {
    row,
    column,
    is_limit_open: concern.limit.check(cell) is :open,
    spread: @ranking.scale.rate_of_progress(column).mul(Integer.from_i128(width)),
  }
}

fn Doubt.matters_more_than(self, other: Doubt) -> Bool {
  if @is_limit_open != other.is_limit_open { return @is_limit_open }
  order = @spread.compare(other.spread)
  order > 0 or (order == 0 and (@row, @column) < (other.row, other.column))
}

// The (row, column) of the leaders' blank or estimate that matters most. Those that leave a limit
// open come first, then the one that spans most of the score, the top row and the leftmost.
pub fn Analysis.key_doubt(self) -> (Size, Size)? {
  claim if result is some((row, column)) { @is_in_doubt(row, column) }
  claim every row in 0..@ranking.standings.size {
    every column in 0..@ranking.decision.concerns.size {
      if @is_in_doubt(row, column) { result is some(key) and @yields_to(row, column, key) }
    }
  }

  var key: Doubt? = none
  for at, row in @leaders {
    for column, cell in @options()[row].values {
      invariant if key is some(best) {
        @is_in_doubt(best.row, best.column)
          and best.is_limit_open == @leaves_limit_open(best.row, best.column)
          and best.spread.value() == @spread(best.row, best.column)
      }

      invariant every done in @leaders[..at] {
        every other in 0..@ranking.decision.concerns.size {
          if @is_in_doubt(done, other) {
            key is some(best) and @yields_to(done, other, (best.row, best.column))
          }
        }
      }

      invariant every other in 0..column {
        if @is_in_doubt(row, other) {
          key is some(best) and @yields_to(row, other, (best.row, best.column))
        }
      }

      if cell is some(value) and value.is_plain() { continue }
      doubt = @doubt(row, column)
      if not doubt.is_limit_open and doubt.spread.sign() <= 0 { continue }
      if key is some(other) and not doubt.matters_more_than(other) { continue }
      key = doubt
    }
  }

  key.map(found => (found.row, found.column))
}
