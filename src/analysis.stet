// All that's worked out from one version of a decision. The screen and the export both read it.
import ./decision { Concern, Decision, Hundredths, Option }
import ./flips { Flip, Strip }
import ./ranking { Ranking }

pub type Analysis {
  pub readonly ranking: Ranking,
  pub readonly winner: Size?,
  pub readonly leaders: List<Size>,
  pub readonly places: List<Int?>,
  pub readonly strips: List<Strip>,  // one for each concern
}
  claim @winner == @ranking.winner()
  claim @strips.size == @ranking.decision.concerns.size
  claim every column, strip in @strips { strip == flips.strip(@ranking, column) }

pub fn Analysis.new(take decision: Decision) -> Analysis {
  claim result.ranking.decision == decision

  ranked = Ranking.new(decision)
  Analysis {
    winner: ranked.winner(),
    leaders: ranked.leaders(),
    places: ranked.places(),
    strips: List.filled_by(ranked.decision.concerns.size, column => flips.strip(ranked, column)),
    ranking: ranked,
  }
}

pub fn Analysis.decision(self) -> read Decision { @ranking.decision }
pub fn Analysis.concerns(self) -> [Concern] { @ranking.decision.concerns }
pub fn Analysis.options(self) -> [Option] { @ranking.decision.options }

// How far a concern's weight has to move to reach a flip. It's negative for a move down.
pub fn Analysis.move_to(self, column: Size, flip: Flip) -> Hundredths {
  flip.weight - @concerns()[column].weight
}

// The flip that takes the smallest move of any one weight, and its column. Of equal moves, it's the
// leftmost.
pub fn Analysis.closest_flip(self) -> (Size, Flip)? {
  var candidates = List<(Size, Flip)>()
  for column, strip in @strips {
    if strip.lower is some(flip) { candidates.push((column, flip)) }
    if strip.higher is some(flip) { candidates.push((column, flip)) }
  }

  candidates.min_by(((column, flip)) => @move_to(column, flip).abs())
}

// The option that comes nearest to the winner at its best. Those that are ruled out don't count.
pub fn Analysis.runner_up(self) -> Size? {
  standings = @ranking.standings
  var nearest: Size? = none
  for row, standing in standings {
    if row == @winner or standing.status is :ruled_out { continue }
    if nearest is some(other) and standing.score.high.compare(standings[other].score.high) <= 0 {
      continue
    }

    nearest = row
  }

  nearest
}

// The (row, column) of the leaders' blank that matters most: one that has a limit, or else the
// heaviest. A blank with no weight and no limit doesn't matter at all.
pub fn Analysis.key_blank(self) -> (Size, Size)? {
  var blanks = List<(Size, Size)>()
  for row in @leaders {
    for column, concern in @concerns() {
      matters = concern.weight > 0 or concern.limit.is_set()
      if matters and @options()[row].values[column] is none { blanks.push((row, column)) }
    }
  }

  blanks.min_by(
    ((_, column)) => (not @concerns()[column].limit.is_set(), -@concerns()[column].weight)
  )
}
