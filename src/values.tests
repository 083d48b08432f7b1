import ./amounts { highest, lowest }
import ./decision { Concern, Decision, Limit }
import ./samples { concern, decision_of, estimate, near_miss, offices, offices_with }

fn found(take decision: Decision, row: Size, column: Size) -> List<(Amount, Amount, Size)> {
  wins(Ranking.new(decision), row, column)
    .map(win => (win.stretch.from, win.stretch.to, win.winner))
}

test "a tie between two stretches has no winner" {
  expect found(offices(), 0, 0) == [(lowest, 4159, 0), (4161, highest, 1)]
  expect found(offices(), 0, 1) == [(lowest, 30.33, 0), (30.34, highest, 1)]
  expect found(offices(), 0, 2) == [(lowest, 109.9, 1), (110.1, highest, 0)]
}

test "a limit ends a stretch, and another cell's limit still counts" {
  expect found(near_miss(), 0, 0) == [(lowest, 4000, 0), (4001, highest, 1)]
  expect found(near_miss(), 2, 0) == [(lowest, 4000, 2), (4001, highest, 0)]
  expect found(near_miss(), 2, 1) == [(lowest, highest, 0)]
}

test "an overlap elsewhere may leave no winner at any value" {
  expect found(offices_with(1, 1, estimate(35, 50)), 2, 2) == []
}

test "with no weight, only the limit decides" {
  limited = Concern { ..concern("x", 0, 0, 10), limit: Limit { at_least: 5 } }
  expect found(decision_of([limited], [("a", [7]), ("b", [7])]), 0, 0) == [(lowest, 4.99, 1)]
  expect found(decision_of([limited], [("a", [none])]), 0, 0) == [(5, highest, 0)]
}

test "the widest range doesn't overflow" {
  sample = decision_of([concern("x", 1, highest, lowest)], [("a", [highest]), ("b", [0])])
  expect found(sample, 0, 0) == [(lowest, -0.000001, 0), (0.000001, highest, 1)]
}
