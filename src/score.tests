import ./decision { Amount }
import ./samples { concern, offices, plain }

fn percents(concerns: [Concern], values: [Amount?]) -> (Percent?, Percent?) {
  scale = Scale.new(concerns)
  score = scale.score(values.map(value => plain(value)))
  (scale.percent(score.low), scale.percent(score.high))
}

test "a score is the weighted share of each useful range" {
  expect percents(offices().concerns, [4000, 25, 130]) == (57.5, 57.5)
  expect percents(offices().concerns, [3400, 45, 110]) == (53.5, 53.5)
}

test "a value past either end of the useful range counts as that end" {
  expect percents(offices().concerns, [1, 0, 9000]) == (100, 100)
  expect percents(offices().concerns, [9000, 600, -1]) == (0, 0)
}

test "a blank cell could be worth anything from none to all of its weight" {
  expect percents(offices().concerns, [4000, none, 130]) == (35, 65)
  expect percents(offices().concerns, [none, none, none]) == (0, 100)
}

test "a score is rounded to the nearest tenth, and a half goes up" {
  hundred = [concern("a", 1, 0, 100)]
  expect percents(hundred, [0.049999]) == (0, 0) and percents(hundred, [0.05]) == (0.1, 0.1)
  expect percents(hundred, [99.949999]) == (99.9, 99.9) and percents(hundred, [99.95]) == (100, 100)
}

test "three thirds are exactly one whole" {
  scale = Scale.new([concern("a", 1, 0, 3), concern("b", 1, 0, 6), concern("c", 1, 9, 0)])
  expect scale.score([plain(1), plain(2), plain(6)]) == scale.score([plain(3), plain(0), plain(9)])
}

test "there's no percentage while nothing has any weight" {
  expect percents([concern("a", 0, 0, 10)], [5]) == (none, none)
  expect percents([], []) == (none, none)
}

test "the largest numbers don't overflow" {
  (least, most) = (Amount.units(Int.min_value()), Amount.units(Int.max_value()))
  widest = concern("a", decision.Weight.units(Int.max_value()), least, most)
  expect percents([widest, widest, widest, widest], [most, most, least, none]) == (50, 75)
}

test "a score is from 0 to 100" (cells: List<(Concern, Amount?)>) {
  if percents(cells.map(cell => cell.0), cells.map(cell => cell.1)) is (some(low), some(high)) {
    expect 0 <= low <= high <= 100
  }
}
