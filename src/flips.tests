import ./samples { concern, decision_of, offices }

test "each option wins over one stretch of a weight, and a tie between two has no winner" {
  // Canal House has 32.5 + 0.5w points, Old Mill 13.5 + 0.8w and Station Loft 42 + 0.2w.
  rent = strip(Ranking.new(offices()), 0)
  expect rent.stretches == [
    Stretch { from: 31.67, to: 63.33 },
    Stretch { from: 63.34, to: heaviest },
    Stretch { from: 0, to: 31.66 },
    none,  // Glass Tower would win at a weight of 0, but for its limit.
  ]

  // Canal House has 35 + 0.75w, and Station Loft 22 + w.
  travel = strip(Ranking.new(offices()), 1)
  weights: List<Weight> = [51.99, 52, 52.01]
  expect weights.map(weight => travel.winner_at(weight)) == [0, none, 2]
}

test "a blank leaves a gap in which nobody wins" {
  // a has 10 points, and b from w to w + 5.
  sample = decision_of(
    [concern("x", 1, 0, 1), concern("y", 5, 0, 1), concern("z", 5, 0, 1)],
    [("a", [0, 1, 1]), ("b", [1, 0, none])],
  )
  expect strip(Ranking.new(sample), 0).stretches
    == [Stretch { from: 0, to: 4.99 }, Stretch { from: 10.01, to: heaviest }]
}

test "a lone option wins at any weight" {
  sample = decision_of([concern("x", 1, 0, 1)], [("a", [none])])
  expect strip(Ranking.new(sample), 0).stretches == [Stretch { from: 0, to: heaviest }]
}

test "a flip that's beyond any weight isn't offered" {
  sample = decision_of(
    [concern("x", 1, 0, 9_000_000_000_000), concern("y", 1000, 0, 1)],
    [("a", [0, 1]), ("b", [0.000001, 0])],
  )
  expect strip(Ranking.new(sample), 0).stretches == [Stretch { from: 0, to: heaviest }, none]
}

test "the nearest flip on each side is the first weight that gives another winner" {
  ranking = Ranking.new(offices())
  expect strip(ranking, 0).lower == Flip { weight: 31.66, row: 2 }
  expect strip(ranking, 0).higher == Flip { weight: 63.34, row: 1 }
  expect strip(ranking, 2).lower is none
}

test "with no winner now, any win is a flip" {
  tied = decision_of([concern("x", 1, 0, 1), concern("y", 1, 0, 1)], [("a", [1, 0]), ("b", [0, 1])])
  expect strip(Ranking.new(tied), 0).lower == Flip { weight: 0.99, row: 1 }
  expect strip(Ranking.new(tied), 0).higher == Flip { weight: 1.01, row: 0 }
}
