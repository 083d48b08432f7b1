import ./decision { Amount, Weight }
import ./samples { concern, decision_of, offices }

test "each cell shows who wins at that share of the weight" {
  // Beside the other 50, Rent flips at 31.67 and 63.33, which are shares of 39% and 56%.
  expect picture(Analysis.new(offices()), 0, 10)
    == Picture { winners: [2, 2, 2, 2, 0, 0, 1, 1, 1, 1], marker: 5 }
}

test "the marker's cell shows the present winner, however narrow its stretch" {
  expect picture(Analysis.new(offices()), 0, 2) == Picture { winners: [2, 0], marker: 1 }
}

test "the marker's cell shows no winner during a tie" {
  tied = decision_of([concern("x", 1, 0, 1), concern("y", 1, 0, 1)], [("a", [1, 0]), ("b", [0, 1])])
  expect picture(Analysis.new(tied), 0, 4) == Picture { winners: [1, 1, none, 0], marker: 2 }
}

test "the only concern's strip shows its winner all the way along" {
  sample = decision_of([concern("x", 50, 0, 1)], [("a", [1]), ("b", [0])])
  expect picture(Analysis.new(sample), 0, 6) == Picture { winners: [0, 0, 0, 0, 0, 0], marker: 5 }
}

type Small = Int where 0 <= it <= 4
type Width = Int where 1 <= it <= 24

// The weights are in hundredths.
fn two_concerns(own: Int, other: Int, rows: [[Small; 2]; 3]) -> Analysis {
  concerns = [concern("x", Weight.units(own), 0, 4), concern("y", Weight.units(other), 0, 4)]
  options: List<(Str, List<Amount?>)> =
    rows.map(row => ("option", [some(Amount(row[0])), some(Amount(row[1]))]))
  Analysis.new(decision_of(concerns, options))
}

// The weights above 0 that are on either side of the one that has this share of the total.
fn weights_around(share: F64, other: Int) -> List<Int> {
  exact = F64(other) * share / (1.0 - share)
  List.filled_by(200, units => units + 1).filter(units => (F64(units) - exact).abs() <= 1.0)
}

test "a cell shows who would win if I typed a weight that has its share" (
  own: Small,
  other: Small,
  rows: [[Small; 2]; 3],
  width: Width,
) {
  shown = picture(two_concerns(own, other, rows), 0, width)
  for cell, winner in shown.winners {
    weights = if cell == shown.marker {
      [Int(own)]
    } else {
      weights_around((F64(cell) + 0.5) / F64(width), other)
    }

    expect weights.any(weight => two_concerns(weight, other, rows).winner == winner)
  }
}

test "the marker is on the strip, whatever the weights" (a: Weight, b: Weight) {
  sample = decision_of([concern("x", a, 0, 1), concern("y", b, 0, 1)], [("a", [1, 0])])
  expect picture(Analysis.new(sample), 0, 24).marker < 24
}

expect share([concern("x", 1, 0, 1), concern("y", 2, 0, 1)], 1) == 67
expect share([concern("x", 0, 0, 1)], 0) is none
