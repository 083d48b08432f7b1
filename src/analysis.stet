// The results that are kept for one version of a decision. The screen and the export both read
// them, and weight_changes.stet and doubts.stet search them.
import ./decision { Concern, Decision, Option }
import ./flips { Strip }
import ./ranking { Ranking }
import ./value_changes { Change }

pub type Analysis {
  pub readonly ranking: Ranking,
  pub readonly winner: Size?,
  pub readonly leaders: List<Size>,
  pub readonly places: List<Int?>,
  pub readonly strips: List<Strip>,  // one for each concern
  pub readonly closest_value: Change?,
}
  claim @winner == @ranking.winner()
  claim if @winner is some(row) {
    value_changes.is_closest(@closest_value, @ranking, row)
  } else {
    @closest_value is none
  }
  claim @places == @ranking.places()
  claim every row in @leaders { row < @ranking.standings.size }
  claim every row in 0..@ranking.standings.size {
    @leaders.has(row) == ranking.is_in_the_running(@ranking.standings, row)
  }
  claim @strips.size == @ranking.decision.concerns.size
  claim every column, strip in @strips { strip == flips.strip(@ranking, column) }
  claim every column, strip in @strips {
    flips.has_exact_stretches(strip, @ranking, column)
      and flips.has_real_flips(strip, @ranking, column)
      and flips.has_nearest_flips(strip, @ranking, column)
  }

pub fn Analysis.new(take decision: Decision) -> Analysis {
  claim result.ranking.decision == decision

  ranked = Ranking.new(decision)
  winner = ranked.winner()
  Analysis {
    winner,
    closest_value: if winner is some(row) { value_changes.closest(ranked, row) } else { none },
    leaders: ranked.leaders(),
    places: ranked.places(),
    strips: List.filled_by(ranked.decision.concerns.size, column => flips.strip(ranked, column)),
    ranking: ranked,
  }
}

pub fn Analysis.decision(self) -> read Decision { @ranking.decision }
pub fn Analysis.concerns(self) -> [Concern] { @ranking.decision.concerns }
pub fn Analysis.options(self) -> [Option] { @ranking.decision.options }

// The option that comes nearest to the winner at its best. Those that are ruled out don't count.
pub fn Analysis.runner_up(self) -> Size? {
  claim ranking.is_strongest(result, @ranking.standings, @winner, none)

  @ranking.strongest_rivals(@winner).0
}
