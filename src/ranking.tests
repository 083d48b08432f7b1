import ./decision { Limit }
import ./samples { concern, decision_of, estimate, near_miss, offices, offices_with, plain }

test "the highest score wins" {
  ranking = Ranking.new(offices())
  expect ranking.winner() == 0 and ranking.leaders() == [0]
  expect ranking.places() == [1, 2, 3, none]
}

test "an option that fails a limit doesn't win, even with the highest score" {
  // At this rent, Glass Tower scores about 55 and Old Mill 53.5.
  var changed = offices()
  changed.remove_option(0)
  changed.set_value(2, 0, plain(4800.000001))
  expect Ranking.new(changed).winner() == 0 and Ranking.new(changed).order() == [0, 1, 2]

  changed.set_value(2, 0, plain(4800))
  expect Ranking.new(changed).winner() == 2
}

test "a lower limit rules out what's below it" {
  size = Concern { ..concern("Size", 1, 10, 0), limit: Limit { at_least: 5 } }
  ranking = Ranking.new(decision_of([size], [("a", [4.999999]), ("b", [5]), ("c", [6])]))
  expect ranking.winner() == 1 and ranking.places() == [none, 1, 2]
}

test "there's no winner while the leading ranges overlap" {
  ranking = Ranking.new(offices_with(1, 1, none))  // Old Mill is now 46 to 76.
  expect ranking.winner() is none and ranking.leaders() == [1, 0]
}

test "ranges are ranked by their middles, and not by either end" {
  // a is 0 to 100, b is 45 to 95, c is 60 and d is 75.
  sample = decision_of(
    [concern("x", 1, 0, 10), concern("y", 1, 0, 10)],
    [("a", [none, none]), ("b", [9, none]), ("c", [6, 6]), ("d", [7.5, 7.5])],
  )
  expect Ranking.new(sample).order() == [3, 1, 2, 0]
  expect Ranking.new(sample).places() == [4, 2, 3, 1]
}

test "a blank that can't change the outcome doesn't hold it up" {
  sample = decision_of(
    [concern("x", 9, 0, 10), concern("y", 1, 0, 10)],
    [("a", [9, none]), ("b", [1, none]), ("c", [1, 5])],
  )
  expect Ranking.new(sample).winner() == 0
}

test "ranges that only touch have no winner" {
  sample = decision_of([concern("x", 1, 0, 10)], [("a", [10]), ("b", [none])])
  expect Ranking.new(sample).winner() is none
}

test "a tie has no winner, and shares its place" {
  ranking = Ranking.new(decision_of([concern("x", 1, 0, 3)], [("a", [1]), ("b", [2]), ("c", [2])]))
  expect ranking.winner() is none and ranking.places() == [3, 1, 1] and ranking.leaders() == [1, 2]
}

test "a leader that's blank under a limit doesn't win yet, and nor does anything behind it" {
  rent = Concern { ..concern("Rent", 0, 10, 0), limit: Limit { at_most: 5 } }
  sample = decision_of([rent, concern("y", 1, 0, 10)], [("a", [none, 9]), ("b", [1, 1])])
  expect Ranking.new(sample).winner() is none and Ranking.new(sample).leaders() == [0, 1]
}

test "an empty table has no winner" { expect Ranking.new(Decision.new()).winner() is none }

test "an outlier that comes and goes changes no other score" {
  before = Ranking.new(offices()).standings
  var changed = offices()
  changed.add_option("Palace")
  for column in 0..3 { changed.set_value(4, column, plain(1_000_000)) }
  expect Ranking.new(changed).standings[..4] == before

  changed.remove_option(0)
  expect Ranking.new(changed).standings[..3] == before[1..]
}

test "an estimate meets a limit, fails it or leaves it open" {
  (rent, status, winner) = each<(Value, Status, Size?)>(
    (estimate(3900, 4000), :qualified, 2),
    (estimate(3900, 4100), :unchecked, none),
    (estimate(4000, 4100), :unchecked, none),
    (estimate(4001, 4100), :ruled_out, 0),
  )
  var changed = near_miss()
  changed.set_value(2, 0, rent)
  ranking = Ranking.new(changed)
  expect ranking.standings[2].status == status and ranking.winner() == winner
}
