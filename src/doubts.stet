// Which blank or estimate is most worth settling, while there's no winner.
import big { Integer }
import ./analysis { Analysis }
import ./ranking
import ./rules
import ./score

// How many points lie between a cell's two ends.
pub spec fn spread(analysis: Analysis, row: Int, column: Int) -> Int {
  concerns = analysis.ranking.decision.concerns
  option = analysis.ranking.decision.options.get(row) else return 0
  rules.term(concerns, option.values, column, :high)
    - rules.term(concerns, option.values, column, :low)
}

pub spec fn leaves_limit_open(analysis: Analysis, row: Int, column: Int) -> Bool {
  concern = analysis.ranking.decision.concerns.get(column) else return false
  option = analysis.ranking.decision.options.get(row) else return false
  rules.leaves_open(concern.limit, option.values[column])
}

// Whether this cell is a blank or an estimate that counts, of an option that's in the running.
pub spec fn is_in_doubt(analysis: Analysis, row: Int, column: Int) -> Bool {
  ranking.is_in_the_running(analysis.ranking.standings, row)
    and (leaves_limit_open(analysis, row, column) or spread(analysis, row, column) > 0)
}

// Whether the cell at (row, column) matters no more than the one at `key`.
pub spec fn yields_to(analysis: Analysis, row: Int, column: Int, key: (Size, Size)) -> Bool {
  if leaves_limit_open(analysis, row, column) == leaves_limit_open(analysis, key.0, key.1) {
    spread(analysis, row, column) <= spread(analysis, key.0, key.1)
  } else {
    leaves_limit_open(analysis, key.0, key.1)
  }
}

// What a cell leaves unsettled.
data Doubt { row: Size, column: Size, is_limit_open: Bool, spread: Integer }

fn doubt_at(analysis: Analysis, row: Size, column: Size) -> Doubt {
  require row < analysis.options().size and column < analysis.concerns().size
  claim result.row == row and result.column == column
  claim result.is_limit_open == leaves_limit_open(analysis, row, column)
  claim result.spread.value() == spread(analysis, row, column)

  (concern, cell) = (analysis.concerns()[column], analysis.options()[row].values[column])
  width = score.progress(concern.useful, cell, :high) - score.progress(concern.useful, cell, :low)
  Doubt {
    row,
    column,
    is_limit_open: concern.limit.check(cell) is :open,
    spread: analysis.ranking.scale.rate_of_progress(column).mul(Integer.from_i128(width)),
  }
}

fn Doubt.matters_more_than(self, other: Doubt) -> Bool {
  if @is_limit_open != other.is_limit_open { return @is_limit_open }
  order = @spread.compare(other.spread)
  order > 0 or (order == 0 and (@row, @column) < (other.row, other.column))
}

// The (row, column) of the leaders' blank or estimate that matters most. Those that leave a limit
// open come first, then the one that spans most of the score, the top row and the leftmost.
pub fn key_cell(analysis: Analysis) -> (Size, Size)? {
  claim if result is some((row, column)) { is_in_doubt(analysis, row, column) }
  claim every row in 0..analysis.ranking.standings.size {
    every column in 0..analysis.ranking.decision.concerns.size {
      if is_in_doubt(analysis, row, column) {
        result is some(key) and yields_to(analysis, row, column, key)
      }
    }
  }

  var key: Doubt? = none
  for at, row in analysis.leaders {
    for column, cell in analysis.options()[row].values {
      invariant if key is some(best) {
        is_in_doubt(analysis, best.row, best.column)
          and best.is_limit_open == leaves_limit_open(analysis, best.row, best.column)
          and best.spread.value() == spread(analysis, best.row, best.column)
      }

      invariant every done in analysis.leaders[..at] {
        every other in 0..analysis.ranking.decision.concerns.size {
          if is_in_doubt(analysis, done, other) {
            key is some(best) and yields_to(analysis, done, other, (best.row, best.column))
          }
        }
      }

      invariant every other in 0..column {
        if is_in_doubt(analysis, row, other) {
          key is some(best) and yields_to(analysis, row, other, (best.row, best.column))
        }
      }

      if cell is some(value) and value.is_plain() { continue }
      doubt = doubt_at(analysis, row, column)
      if not doubt.is_limit_open and doubt.spread.sign() <= 0 { continue }
      if key is some(other) and not doubt.matters_more_than(other) { continue }
      key = doubt
    }
  }

  key.map(found => (found.row, found.column))
}
