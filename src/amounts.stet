// Stretches of the amounts that a cell could hold, and the steps in which they're tried.
import ./decision { Amount, Concern, Limit }
import ./rules
import ./score

pub const lowest = Amount.units(Int.min_value())
pub const highest = Amount.units(Int.max_value())

// The amounts from `from` to `to`, including both. At `lowest` or `highest`, it has no end.
pub data Stretch { from: Amount, to: Amount } where from <= to

pub const everything = Stretch { from: lowest, to: highest }

pub spec fn covers(stretch: Stretch?, amount: Amount) -> Bool {
  stretch is some(known) and known.from <= amount <= known.to
}

pub fn Stretch.within(self, limit: Limit) -> Stretch? {
  claim every amount: Amount {
    covers(result, amount) == (covers(self, amount) and not rules.is_outside(limit, amount))
  }

  (from, to) = (max(@from, limit.at_least else lowest), min(@to, limit.at_most else highest))
  if from <= to { Stretch { from, to } } else { none }
}

// What's left below a stretch, and what's left above it.
pub fn outside(stretch: Stretch?) -> (Stretch?, Stretch?) {
  claim every amount: Amount {
    (covers(result.0, amount) or covers(result.1, amount)) == not covers(stretch, amount)
  }

  Stretch { from, to } = stretch else return (everything, none)
  (
    if from > lowest { Stretch { from: lowest, to: from - 0.000001 } } else { none },
    if to < highest { Stretch { from: to + 0.000001, to: highest } } else { none },
  )
}

// In an Amount's smallest units.
pub type Step = Int where it >= 1

pub spec fn is_multiple(amount: Amount, step: Step) -> Bool { amount.units.floor_mod(step) == 0 }

// The largest power of ten that's at most a thousandth of the useful range, and that the ends of
// that range and of the limit are all multiples of. Failing that, it's the smallest unit.
pub fn step(concern: Concern) -> Step {
  ends: [Amount; 4] = [
    concern.useful.worst,
    concern.useful.best,
    concern.limit.at_least else 0,
    concern.limit.at_most else 0,
  ]
  var found: Step = 1
  while found <= score.span(concern.useful) / 10_000
      and ends.all(end => end.units % (found * 10) == 0) {
    found *= 10
  }

  found
}

// Draws each end in to a multiple of the step. A side that has no end stays that way.
pub fn Stretch.in_steps(self, step: Step) -> Stretch? {
  claim if result is some(kept) {
    @from <= kept.from
      and kept.to <= @to
      and (kept.from == lowest or is_multiple(kept.from, step))
      and (kept.to == highest or is_multiple(kept.to, step))
  }

  claim every amount: Amount {
    if is_multiple(amount, step) and covers(self, amount) { covers(result, amount) }
  }

  (first, last) = (@from.units.ceil_div(step), @to.units.floor_div(step))
  if first > last { return none }
  Stretch {
    from: if @from == lowest { lowest } else { Amount.units(first * step) },
    to: if @to == highest { highest } else { Amount.units(last * step) },
  }
}
