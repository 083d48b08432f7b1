import ./samples { concern, offices }

fn step_of(worst: Amount, best: Amount, limit: Limit = Limit {}) -> Amount {
  Amount.units(step(Concern { ..concern("x", 1, worst, best), limit }))
}

test "a step is at most a thousandth of the useful range" {
  expect offices().concerns.map(each_concern => Amount.units(step(each_concern))) == [1, 0.01, 0.1]
  expect step_of(0, 1000) == 1 and step_of(0, 999) == 0.1 and step_of(300_000, -200_000) == 100
}

test "the ends of the useful range and of the limit are multiples of the step" {
  expect step_of(0.5, 5000) == 0.1 and step_of(0, -5000.25) == 0.01
  expect step_of(80, 180, Limit { at_least: 100, at_most: 150.25 }) == 0.01
  expect step_of(80, 180, Limit { at_least: -0.001 }) == 0.001
}

test "a step is never under a millionth, and the widest range has one" {
  expect step_of(0, 0.0001) == 0.000001 and step_of(lowest, highest) == 0.000001
  expect step_of(-9_000_000_000_000, 9_000_000_000_000) == 10_000_000_000
}

test "a stretch in steps is drawn in at each end that it has" {
  one = Amount(1).units
  expect Stretch { from: -2.5, to: 3.5 }.in_steps(one) == Stretch { from: -2, to: 3 }
  expect Stretch { from: lowest, to: -0.5 }.in_steps(one) == Stretch { from: lowest, to: -1 }
  expect Stretch { from: 0.1, to: 0.9 }.in_steps(one) is none
  expect Stretch { from: highest, to: highest }.in_steps(one) is none
  expect everything.in_steps(one) == everything
}
