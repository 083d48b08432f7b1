// Where each option stands, and which one wins, if any does.
import big { Integer }
import ./decision { Concern, Decision, Value }
import ./rules
import ./score { Scale, Score }

pub type Status =
  | qualified  // It meets every absolute limit.
  | unchecked  // It fails none so far, but a blank or an estimate leaves one open.
  | ruled_out

// `twice_middle` is the sum of the score's two ends, which is what options are ranked by.
pub data Standing { status: Status, score: Score, twice_middle: Integer }

pub type Ranking {
  pub readonly decision: Decision,
  pub readonly scale: Scale,
  pub readonly standings: List<Standing>,  // in the order of the decision's options
  podium: Podium,
}
  claim is_podium(@podium, @standings)
  claim @scale.concerns == @decision.concerns and @standings.size == @decision.options.size
  claim every row, standing in @standings {
    describes(standing, @decision.concerns, @decision.options[row].values)
  }

// The three rows that could score most, of those that aren't ruled out. They're kept so that any
// option's two strongest rivals are known without a search.
data Podium { first: Size?, second: Size?, third: Size? }

spec fn is_podium(podium: Podium, standings: [Standing]) -> Bool {
  opaque

  is_strongest(podium.first, standings, none, none)
    and is_strongest(podium.second, standings, podium.first, none)
    and is_strongest(podium.third, standings, podium.first, podium.second)
}

spec fn is_rival(standings: [Standing], row: Int, but: Size?, also_but: Size?) -> Bool {
  standings.get(row) is some(standing)
    and standing.status is not :ruled_out
    and not (but is some(left_out) and left_out == row)
    and not (also_but is some(left_out) and left_out == row)
}

pub spec fn is_strongest(
  chosen: Size?,
  standings: [Standing],
  but: Size?,
  also_but: Size?,
) -> Bool {
  (if chosen is some(row) { is_rival(standings, row, but, also_but) })
    and every row, standing in standings {
      if is_rival(standings, row, but, also_but) {
        chosen is some(best) and standing.score.high.value() <= standings[best].score.high.value()
      }
    }
}

// The row that could score most, but for two rows and any that are ruled out. Of equals, it's the
// top.
fn strongest(standings: [Standing], but: Size? = none, also_but: Size? = none) -> Size? {
  claim is_strongest(result, standings, but, also_but)

  var best: Size? = none
  for row, standing in standings {
    if row == but or row == also_but or standing.status is :ruled_out { continue }
    if best is some(other) and standing.score.high.compare(standings[other].score.high) <= 0 {
      continue
    }

    best = row
  }

  best
}

pub spec fn describes(standing: Standing, concerns: [Concern], values: [Value?]) -> Bool {
  standing.score.low.value() == rules.points(concerns, values, :low)
    and standing.score.high.value() == rules.points(concerns, values, :high)
    and standing.twice_middle.value() == standing.score.low.value() + standing.score.high.value()
    and is_status_of(standing.status, concerns, values)
}

pub spec fn is_status_of(status: Status, concerns: [Concern], values: [Value?]) -> Bool {
  if rules.fails_a_limit(concerns, values) { return status is :ruled_out }
  if rules.might_fail_a_limit(concerns, values) {
    status is :unchecked
  } else {
    status is :qualified
  }
}

// Ranges go by their middles, and the options that are ruled out come last.
pub spec fn ranks_above(a: Standing, b: Standing) -> Bool {
  match (a.status is :ruled_out, b.status is :ruled_out) {
    (false, true) => true
    (true, false) => false
    else => a.score.low.value() + a.score.high.value() > b.score.low.value() + b.score.high.value()
  }
}

pub spec fn row_ranks_above(standings: [Standing], a: Int, b: Int) -> Bool {
  standings.get(a) is some(first)
    and standings.get(b) is some(second)
    and ranks_above(first, second)
}

// Whether `order` has each row once, and none after a row that it ranks above.
pub spec fn is_in_rank_order(standings: [Standing], order: [Int]) -> Bool {
  is_permutation(order, range_list(0, standings.size))
    and order.sorted((a, b) => row_ranks_above(standings, a, b))
}

// One more than the number of options that rank above this one.
pub spec fn place_of(standings: [Standing], row: Int) -> Int {
  1 + range_list(0, standings.size).count(other => row_ranks_above(standings, other, row))
}

fn status_of(concerns: [Concern], values: [Value?]) -> Status {
  require values.size == concerns.size
  claim is_status_of(result, concerns, values)

  var is_open = false
  for column, concern in concerns {
    match concern.limit.check(values[column]) {
      :met => {}
      :open => is_open = true
      :failed => return :ruled_out
    }
  }

  if is_open { :unchecked } else { :qualified }
}

pub fn Ranking.new(take decision: Decision) -> Ranking {
  claim result.decision == decision

  scale = Scale.new(decision.concerns)
  standings = decision.options.map(option => {
    range = scale.score(option.values)
    Standing {
      status: status_of(decision.concerns, option.values),
      twice_middle: range.low.add(range.high),
      score: range,
    }
  })

  first = strongest(standings)
  second = strongest(standings, first)
  podium = Podium { first, second, third: strongest(standings, first, second) }
  Ranking { decision, scale, standings, podium }
}

// What an option's status would be without one of the concerns.
pub fn Ranking.status_besides(self, row: Size, column: Size) -> Status {
  require row < @standings.size and column < @decision.concerns.size

  spec cells = @decision.options[row].values
  claim (result is :ruled_out) == any other, concern in @decision.concerns {
    other != column and rules.is_wholly_outside(concern.limit, cells[other])
  }

  claim (result is :qualified) == every other, concern in @decision.concerns {
    other == column or not rules.might_be_outside(concern.limit, cells[other])
  }

  (concerns, values) = (@decision.concerns, @decision.options[row].values)
  if concerns[column].limit.check(values[column]) is :met { return @standings[row].status }
  before = status_of(concerns[..column], values[..column])
  after = status_of(concerns[column + 1..], values[column + 1..])
  if before is :qualified or after is :ruled_out { after } else { before }
}

// The two options that could score most, other than `row`.
pub fn Ranking.strongest_rivals(self, row: Size?) -> (Size?, Size?) {
  claim is_strongest(result.0, @standings, row, none)
  claim is_strongest(result.1, @standings, row, result.0)

  if row == @podium.first { return (@podium.second, @podium.third) }
  (@podium.first, if row == @podium.second { @podium.third } else { @podium.second })
}

// Whether `other` would win if the option in `row` weren't there.
pub spec fn Ranking.wins_without(self, row: Int, other: Int) -> Bool {
  own = @standings.get(other) else return false
  other != row and own.status is :qualified and every at, rival in @standings {
    at == row
      or at == other
      or rival.status is :ruled_out
      or rival.score.high.value() < own.score.low.value()
  }
}

pub fn Ranking.winner_without(self, row: Size) -> Size? {
  claim if result is some(other) { other < @standings.size }
  claim every other in 0..@standings.size { (result == other) == @wins_without(row, other) }

  (front, next) = @strongest_rivals(row)
  @clear_winner(front, next)
}

// Given the two options that could score most, only the first can win. It does if it's qualified,
// and the second can't reach it.
fn Ranking.clear_winner(self, front: Size?, next: Size?) -> Size? {
  own = @standings[try front]
  if own.status is not :qualified { return none }
  if next is some(rival) and @standings[rival].can_reach(own.score.low) { return none }
  front
}

// Whether this option could still win or tie against one that's sure of `points`.
fn Standing.can_reach(self, points: Integer) -> Bool {
  @status is not :ruled_out and @score.high.compare(points) >= 0
}

pub fn Ranking.winner(self) -> Size? {
  claim every row in 0..@standings.size {
    (result == row) == rules.wins(@decision.concerns, @decision.options, row)
  }

  claim if result is some(row) { row < @standings.size }

  // The winner has a value, or the whole of an estimate, within every absolute limit.
  claim if result is some(row) {
    every column, concern in @decision.concerns {
      cell = @decision.options[row].values[column]
      (if concern.limit.at_least is some(least) { cell is some(value) and value.least >= least })
        and (if concern.limit.at_most is some(most) { cell is some(value) and value.most <= most })
    }
  }

  prove every option in @decision.options {
    rules.points(@decision.concerns, option.values, :low)
      <= rules.points(@decision.concerns, option.values, :high)
  } by {
    // A winner's low end is above each rival's high end, so it's above that rival's low end too.
    rules.range_is_in_order(@decision.concerns, option.values)
  }

  @clear_winner(@podium.first, @podium.second)
}

// Every row, from first place to last. Ranges go by their middles, ties keep their order, and the
// options that are ruled out come last.
pub fn Ranking.order(self) -> List<Size> {
  claim every row in result { row < @standings.size }
  claim every row in 0..@standings.size { result.has(row) }
  claim is_in_rank_order(@standings, result)

  var rows = List.filled_by(@standings.size, row => Size(row))
  rows.sort_with((a, b) => @standings[a].is_ahead_of(@standings[b]))
  rows
}

fn Standing.is_ahead_of(self, other: Standing) -> Bool {
  if (@status is :ruled_out) != (other.status is :ruled_out) { return other.status is :ruled_out }
  @twice_middle.compare(other.twice_middle) > 0
}

// Each row's place, from 1. Options that tie share a place, and one that's ruled out has none.
pub fn Ranking.places(self) -> List<Int?> {
  claim result.size == @standings.size
  claim every row, standing in @standings {
    if standing.status is :ruled_out {
      result[row] is none
    } else {
      result[row] is some(place) and place == place_of(@standings, row)
    }
  }

  var places: List<Int?> = List.filled(@standings.size, none), place = 1
  order = @order()
  for at, row in order {
    invariant if at == 0 { place == 1 } else { place == place_of(@standings, order[at - 1]) }
    invariant every other, standing in @standings {
      if order[..at].has(other) and standing.status is not :ruled_out {
        places[other] is some(given) and given == place_of(@standings, other)
      } else {
        places[other] is none
      }
    }

    proof place_in_order(@standings, order, at)
    if at > 0 and @standings[order[at - 1]].is_ahead_of(@standings[row]) { place = at + 1 }
    if @standings[row].status is not :ruled_out { places[row] = place }
  }

  places
}

// An option is in the running unless it's ruled out, or one that's qualified is sure to beat it.
pub spec fn is_in_the_running(standings: [Standing], row: Int) -> Bool {
  own = standings.get(row) else return false
  own.status is not :ruled_out and every other in standings {
    if other.status is :qualified { other.score.low.value() <= own.score.high.value() }
  }
}

// The qualified option whose lowest possible score is the highest, which a leader has to reach.
fn Ranking.front_runner(self) -> Size? {
  claim if result is some(row) {
    row < @standings.size and @standings[row].status is :qualified
  }

  claim every standing in @standings {
    if standing.status is :qualified {
      result is some(row) and standing.score.low.value() <= @standings[row].score.low.value()
    }
  }

  var front: Size? = none
  for row, standing in @standings {
    if standing.status is not :qualified { continue }
    if front is some(ahead) and standing.score.low.compare(@standings[ahead].score.low) <= 0 {
      continue
    }

    front = row
  }

  front
}

// The rows that could still come first, or tie for it, from the best placed down.
pub fn Ranking.leaders(self) -> List<Size> {
  claim every row in result { row < @standings.size }
  claim every row in 0..@standings.size { result.has(row) == is_in_the_running(@standings, row) }

  to_reach = if @front_runner() is some(row) {
    @standings[row].score.low
  } else {
    Integer.from_int(0)
  }

  @order().filter(row => @standings[row].can_reach(to_reach))
}

// An option's standing is the same in any two decisions that have the same concerns, whatever other
// options they have.
pub proof fn other_options_change_no_score(a: Ranking, row_in_a: Size, b: Ranking, row_in_b: Size) {
  require a.decision.concerns == b.decision.concerns
  require row_in_a < a.decision.options.size and row_in_b < b.decision.options.size
  require a.decision.options[row_in_a] == b.decision.options[row_in_b]

  claim a.standings[row_in_a].score.low.value() == b.standings[row_in_b].score.low.value()
  claim a.standings[row_in_a].score.high.value() == b.standings[row_in_b].score.high.value()
  claim a.scale.full_marks.value() == b.scale.full_marks.value()
}

// In rank order, a row either ties with the one before it, or has all the earlier rows above it.
proof fn place_in_order(standings: [Standing], order: [Int], at: Int) {
  require is_in_rank_order(standings, order) and 0 <= at < order.size

  claim place_of(standings, order[at])
    == if at == 0 or row_ranks_above(standings, order[at - 1], order[at]) {
      at + 1
    } else {
      place_of(standings, order[at - 1])
    }

  prove every row in order { 0 <= row < standings.size }

  if at == 0 or row_ranks_above(standings, order[at - 1], order[at]) {
    // The rows before this one all rank above it, and none from here on does.
    prove every other in order[..at] { row_ranks_above(standings, other, order[at]) }
    prove order[at..].count(other => row_ranks_above(standings, other, order[at])) == 0
  }
}
