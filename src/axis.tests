import ./samples { concern, decision_of, offices }

test "each cell shows who wins at that share of the weight" {
  // Beside the other 50, Rent flips at 31.67 and 63.33, which are shares of 39% and 56%.
  expect picture(Analysis.new(offices()), 0, 10)
    == Picture { winners: [2, 2, 2, 2, 0, 0, 1, 1, 1, 1], marker: 5 }
}

test "the marker's cell shows the present winner, however narrow its stretch" {
  expect picture(Analysis.new(offices()), 0, 2) == Picture { winners: [2, 0], marker: 1 }
}

test "the marker's cell shows no winner during a tie" {
  tied = decision_of([concern("x", 1, 0, 1), concern("y", 1, 0, 1)], [("a", [1, 0]), ("b", [0, 1])])
  expect picture(Analysis.new(tied), 0, 4) == Picture { winners: [1, 1, none, 0], marker: 2 }
}

test "the only concern's strip shows its winner all the way along" {
  sample = decision_of([concern("x", 50, 0, 1)], [("a", [1]), ("b", [0])])
  expect picture(Analysis.new(sample), 0, 6) == Picture { winners: [0, 0, 0, 0, 0, 0], marker: 5 }
}

test "the marker is on the strip, whatever the weights" (a: decision.Weight, b: decision.Weight) {
  sample = decision_of([concern("x", a, 0, 1), concern("y", b, 0, 1)], [("a", [1, 0])])
  expect picture(Analysis.new(sample), 0, 24).marker < 24
}

expect share([concern("x", 1, 0, 1), concern("y", 2, 0, 1)], 1) == 67
expect share([concern("x", 0, 0, 1)], 0) is none
