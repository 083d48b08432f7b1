// Who would win at each weight that one concern could be given, if the other weights stayed put.
//
// An option's lead over a rival follows a straight line as the weight moves. So the weights at
// which it leads that rival are one stretch, and so are the weights at which it leads them all.
import big { Integer }
import ./decision { Hundredths, Weight }
import ./ranking { Ranking }
import ./rules

pub const heaviest: Weight = Hundredths.units(Int.max_value())

// The weights from `from` to `to`, including both.
pub data Stretch { from: Weight, to: Weight } where from <= to

spec fn covers(stretch: Stretch?, weight: Weight) -> Bool {
  stretch is some(known) and known.from <= weight <= known.to
}

pub spec fn wins_at(ranking: Ranking, column: Int, weight: Weight, row: Int) -> Bool {
  rules.wins(
    rules.reweighted(ranking.decision.concerns, column, weight),
    ranking.decision.options,
    row,
  )
}

// Returns the part of the stretch in which a lead is above zero. It's `lead` at the weight `now`,
// and grows by `slope` with each hundredth of weight.
fn Stretch.where_ahead(self, now: Weight, lead: Integer, slope: Integer) -> Stretch? {
  claim every weight: Weight {
    covers(result, weight)
      == (covers(self, weight) and lead.value() + (weight.units - now.units) * slope.value() > 0)
  }

  zero = Integer.from_int(0)
  at_start = lead.add(slope.mul_int(@from.units - now.units))
  at_end = lead.add(slope.mul_int(@to.units - now.units))
  match (at_start.compare(zero) > 0, at_end.compare(zero) > 0) {
    (true, true) => self
    (false, false) => none
    (true, false) => Stretch { ..self, to: @from + distance_ahead(at_start, slope.neg()) }
    (false, true) => Stretch { ..self, from: @to - distance_ahead(at_end, slope) }
  }
}

// How far a lead that shrinks by `loss` with each hundredth can go, and still be above zero.
fn distance_ahead(lead: Integer, loss: Integer) -> Hundredths {
  claim result.units * loss.value() < lead.value() <= (result.units + 1) * loss.value()
    or loss.value() < 0

  division = lead.add_int(-1).div_rem_floor(loss) else panic("a lead that ends isn't level")
  Hundredths.units(division.quotient.to_int() else panic("the lead ends within its stretch"))
}

// Returns the part of `stretch` in which the option in `row` beats the one in `rival`.
fn where_it_beats(
  ranking: Ranking,
  column: Size,
  row: Size,
  rival: Size,
  stretch: Stretch,
) -> Stretch? {
  require column < ranking.decision.concerns.size
  require row < ranking.standings.size and rival < ranking.standings.size
  claim every weight: Weight {
    covers(result, weight)
      == (covers(stretch, weight) and beats_at(ranking, column, weight, row, rival))
  }

  concerns = ranking.decision.concerns
  options = ranking.decision.options
  prove every weight: Weight {
    beats_at(ranking, column, weight, row, rival)
      == (rival == row
        or ranking.standings[rival].status is :ruled_out
        or ranking.standings[row].score.low.value()
            - ranking.standings[rival].score.high.value()
            + (weight.units - concerns[column].weight.units) * (
              rules.rate(concerns, options[row].values, column, :low)
                - rules.rate(concerns, options[rival].values, column, :high)
            )
          > 0)
  } by {
    rules.moving_a_weight(concerns, column, weight, options[row].values, :low)
    rules.moving_a_weight(concerns, column, weight, options[rival].values, :high)
  }

  if rival == row or ranking.standings[rival].status is :ruled_out { return stretch }
  lead = ranking.standings[row].score.low.sub(ranking.standings[rival].score.high)
  own_rate = ranking.scale.rate(options[row].values, column, :low)
  rival_rate = ranking.scale.rate(options[rival].values, column, :high)
  stretch.where_ahead(concerns[column].weight, lead, own_rate.sub(rival_rate))
}

spec fn beats_at(ranking: Ranking, column: Int, weight: Weight, row: Int, rival: Int) -> Bool {
  options = ranking.decision.options
  if row == rival or not (0 <= row < options.size and 0 <= rival < options.size) { return true }
  moved = rules.reweighted(ranking.decision.concerns, column, weight)
  rules.beats(moved, options[row].values, options[rival].values)
}

// Returns the weights at which the option in `row` is the winner. `rivals` lists every row. With
// the strongest first, most options are out after a few.
fn where_it_wins(ranking: Ranking, column: Size, row: Size, rivals: [Size]) -> Stretch? {
  proved require column < ranking.decision.concerns.size and row < ranking.standings.size
  proved require every rival in rivals { rival < ranking.standings.size }
  proved require every rival in 0..ranking.standings.size { rivals.has(rival) }
  claim every weight: Weight {
    covers(result, weight) == wins_at(ranking, column, weight, row)
  }

  prove every weight: Weight {
    wins_at(ranking, column, weight, row)
      == (ranking.standings[row].status is :qualified
        and every rival in rivals { beats_at(ranking, column, weight, row, rival) })
  } by {
    // No weight changes whether an option is qualified.
    rules.moving_a_weight(
      ranking.decision.concerns,
      column,
      weight,
      ranking.decision.options[row].values,
      :low,
    )
  }

  if ranking.standings[row].status is not :qualified { return none }
  var stretch = Stretch { from: 0, to: heaviest }
  for at, rival in rivals {
    invariant every weight: Weight {
      covers(stretch, weight)
        == every done in rivals[..at] { beats_at(ranking, column, weight, row, done) }
    }

    stretch = try where_it_beats(ranking, column, row, rival, stretch)
  }

  stretch
}

// A weight at which an option that isn't the winner now would be.
pub data Flip { weight: Weight, row: Size }

// What moving one concern's weight would do.
pub data Strip {
  stretches: List<Stretch?>,  // for each row, the weights at which that option wins
  lower: Flip?,               // the nearest flip below the present weight
  higher: Flip?,              // and the nearest above it
}

pub spec fn flips_at(ranking: Ranking, column: Int, weight: Weight, row: Int) -> Bool {
  opaque

  wins_at(ranking, column, weight, row)
    and not rules.wins(ranking.decision.concerns, ranking.decision.options, row)
}

// Each option's stretch has just the weights at which it wins.
pub spec fn has_exact_stretches(found: Strip, ranking: Ranking, column: Int) -> Bool {
  found.stretches.size == ranking.standings.size and every row, stretch in found.stretches {
    every weight: Weight {
      covers(stretch, weight) == wins_at(ranking, column, weight, row)
    }
  }
}

// Each flip is on its own side of the present weight, and gives the winner that it names.
pub spec fn has_real_flips(found: Strip, ranking: Ranking, column: Int) -> Bool {
  concern = ranking.decision.concerns.get(column) else return false
  (if found.lower is some(flip) {
    flip.weight < concern.weight and flips_at(ranking, column, flip.weight, flip.row)
  })
    and (if found.higher is some(flip) {
      flip.weight > concern.weight and flips_at(ranking, column, flip.weight, flip.row)
    })
}

// None is nearer, and none is missed.
pub spec fn has_nearest_flips(found: Strip, ranking: Ranking, column: Int) -> Bool {
  every row in 0..ranking.standings.size {
    every weight: Weight {
      if flips_at(ranking, column, weight, row) {
        (found.lower is some(below) and weight <= below.weight)
          or (found.higher is some(above) and weight >= above.weight)
      }
    }
  }
}

pub fn strip(ranking: Ranking, column: Size) -> Strip {
  require column < ranking.decision.concerns.size
  claim has_exact_stretches(result, ranking, column)
  claim has_real_flips(result, ranking, column)
  claim has_nearest_flips(result, ranking, column)

  now = ranking.decision.concerns[column].weight
  rivals = ranking.order()
  stretches =
    List.filled_by(ranking.standings.size, row => where_it_wins(ranking, column, row, rivals))
  prove rules.reweighted(ranking.decision.concerns, column, now) == ranking.decision.concerns
  Strip { lower: nearest_below(stretches, now), higher: nearest_above(stretches, now), stretches }
}

fn nearest_below(stretches: [Stretch?], now: Weight) -> Flip? {
  claim if result is some(flip) {
    flip.weight < now
      and stretches.get(flip.row) is some(some(stretch))
      and stretch.to == flip.weight
  }

  claim every entry in stretches {
    if entry is some(stretch) and stretch.to < now {
      result is some(flip) and stretch.to <= flip.weight
    }
  }

  var nearest: Flip? = none
  for row, entry in stretches {
    stretch = entry else continue
    if stretch.to >= now or (nearest is some(flip) and stretch.to <= flip.weight) { continue }
    nearest = Flip { weight: stretch.to, row }
  }

  nearest
}

fn nearest_above(stretches: [Stretch?], now: Weight) -> Flip? {
  claim if result is some(flip) {
    flip.weight > now
      and stretches.get(flip.row) is some(some(stretch))
      and stretch.from == flip.weight
  }

  claim every entry in stretches {
    if entry is some(stretch) and stretch.from > now {
      result is some(flip) and stretch.from >= flip.weight
    }
  }

  var nearest: Flip? = none
  for row, entry in stretches {
    stretch = entry else continue
    if stretch.from <= now or (nearest is some(flip) and stretch.from >= flip.weight) { continue }
    nearest = Flip { weight: stretch.from, row }
  }

  nearest
}

pub fn Strip.winner_at(self, weight: Weight) -> Size? {
  @stretches.find_where(stretch => stretch is some(known) and known.from <= weight <= known.to)
}
