import ./decision { Amount, Concern, Decision, Limit }
import ./samples { concern, decision_of, estimate, near_miss, offices, offices_with, plain }

// Options a, b, c and so on, with one concern that's scored from 0 to 100.
fn verdict_on(values: [Amount?], limit: Limit = Limit {}) -> Text {
  options = List.filled_by(values.size, row => ("abcde"[row..row + 1], List.filled(1, values[row])))
  verdict(Analysis.new(decision_of([Concern { ..concern("x", 1, 0, 100), limit }], options)))
}

expect verdict_on([]) == "There are no options yet."
expect verdict_on([1]) == "a wins, as the only option."
expect verdict_on([1, 9], Limit { at_most: 5 }) == "a wins, as the only option within the limits."

expect verdict_on([8, 9], Limit { at_most: 5 })
  == "No winner: every option fails an absolute limit."

expect verdict_on([50, 50.01]) == "b wins with 50.0, less than 0.1 ahead of a."
expect verdict_on([50, 1, 50, 50]) == "No winner: a, c and d tie at 50.0."
expect verdict_on([5, 5, 5, 5, 5]) == "No winner: a, b and 3 others tie at 5.0."

expect verdict_on([none], Limit { at_most: 5 })
  == "No winner yet: a (0.0–100.0) leads, but might fail a limit. Fill in x for a."

test "a win is explained with its margin and its closest call" {
  sample = Analysis.new(offices())
  expect verdict(sample) == "Canal House wins with 57.5, 4.0 ahead of Old Mill."
  expect closest_call(sample)
    == "Closest call: Old Mill wins if Travel time weighs 21.99, not 30 (-8.01)."
}

test "the closest call may take a higher weight" {
  // a has 0.6y points and b has x + 0.5y, so y would have to drop by 10, but x only rise by 1.
  sample =
    decision_of([concern("x", 1, 0, 10), concern("y", 20, 0, 10)], [("a", [0, 6]), ("b", [10, 5])])
  expect closest_call(Analysis.new(sample))
    == "Closest call: b wins if x weighs 2.01, not 1 (+1.01)."
}

test "a loss that's two hundredths short of the closest call is reported" {
  sample = Analysis.new(
    decision_of(
      [concern("x", 10, 0, 1), concern("y", 9, 0, 1), concern("z", 0.01, 0, 1)],
      [("a", [1, 0, 0]), ("b", [0, 1, none])],
    )
  )
  expect early_loss(sample) == "a stops winning if x weighs 9.01, not 10 (-0.99)."
  expect closest_call(sample) == "Closest call: b wins if x weighs 8.99, not 10 (-1.01)."
}

test "of two equal moves that lose the win, the one down is reported" {
  // b and c catch up when x weighs 12, and d and e when it weighs 8.
  sample = decision_of(
    [concern("x", 10, 0, 10), concern("y", 20, 0, 10)],
    [("a", [5, 5]), ("b", [10, 2]), ("c", [10, 2]), ("d", [0, 7]), ("e", [0, 7])],
  )
  expect early_loss(Analysis.new(sample)) == "a stops winning if x weighs 8, not 10 (-2)."
}

test "a margin over a range is the least that it could be" {
  var changed = offices()
  changed.set_value(0, 0, plain(3000))
  changed.set_value(1, 2, none)
  expect verdict(Analysis.new(changed))
    == "Canal House wins with 82.5, at worst 15.0 ahead of Old Mill."
}

test "overlapping ranges are named, with the blank that matters most" {
  expect verdict(Analysis.new(offices_with(1, 1, none)))
    == "No winner yet: Old Mill (46.0–76.0) and Canal House (57.5) are in the running. "
      + "Fill in Travel time for Old Mill."
}

test "the blank to fill in is one under a limit, or else the heaviest" {
  light = concern("light", 1, 0, 10)
  heavy = concern("heavy", 9, 0, 10)
  options: List<(Str, List<Amount?>)> = [("a", [none, 5]), ("b", [5, none])]
  expect verdict(Analysis.new(decision_of([light, heavy], options)))
    .ends_with("Fill in heavy for b.")

  limited = Concern { ..light, limit: Limit { at_least: 1 } }
  expect verdict(Analysis.new(decision_of([limited, heavy], options)))
    .ends_with("Fill in light for a.")
}

test "an estimate is to be narrowed down, unless a blank spans more" {
  var unsure = offices_with(1, 1, estimate(35, 50))
  expect verdict(Analysis.new(unsure))
    == "No winner yet: Canal House (57.5) and Old Mill (49.8–61.0) are in the running. "
      + "Narrow down Travel time for Old Mill."

  unsure.set_value(1, 2, none)
  expect verdict(Analysis.new(unsure)).ends_with(" Fill in Room size for Old Mill.")

  unsure.set_value(1, 1, estimate(20, 50))
  expect verdict(Analysis.new(unsure)).ends_with(" Narrow down Travel time for Old Mill.")
}

test "the leaders are named by rank, even one that might fail a limit" {
  var unsure = near_miss()
  unsure.set_value(2, 0, none)
  expect verdict(Analysis.new(unsure)).contains(": Cedar (45.0–95.0) and Ash (55.0) are")

  unsure.set_value(2, 0, estimate(3900, 4100))
  unsure.set_value(1, 1, estimate(100, 180))
  expect verdict(Analysis.new(unsure))
    .contains(": Cedar (67.5–72.5), Birch (37.5–77.5) and Ash (55.0) are")
}

test "of two blanks that span as much, the top row's is to be filled in, even if the other leads" {
  options: List<(Str, List<Amount?>)> = [("a", [1, none]), ("b", [none, 9])]
  sample = decision_of([concern("x", 1, 0, 10), concern("y", 1, 0, 10)], options)
  expect verdict(Analysis.new(sample)).ends_with(" Fill in y for a.")
}

test "an estimate that spans nothing only counts if it leaves a limit open" {
  (most, ending) = each((300, " a and b tie at 100.0."), (250, " Narrow down x for b."))
  limited = Concern { ..concern("x", 1, 0, 100), limit: Limit { at_most: Amount(most) } }
  var tied = decision_of([limited], [("a", [100]), ("b", [100])])
  tied.set_value(1, 0, estimate(200, 300))
  expect verdict(Analysis.new(tied)).ends_with(ending)
}

test "with no weight there's no score" {
  sample = Analysis.new(decision_of([concern("x", 0, 0, 1)], [("a", [1]), ("b", [0])]))
  expect verdict(sample) == "No winner: no concern has any weight." and score(sample, 0) == "–"
}

test "an option that's better in every way can't be moved" {
  sample = Analysis.new(
    decision_of([concern("x", 1, 0, 1), concern("y", 1, 0, 1)], [("a", [1, 1]), ("b", [0, 0])])
  )
  expect closest_call(sample) == "No change to one weight makes another option the outright winner."
  expect sensitivity(sample, 0) == "x: a wins at any weight."
}

test "a weight is explained on both sides" {
  expect sensitivity(Analysis.new(offices()), 0)
    == "Rent: Canal House wins at weights from 31.67 to 63.33. At 31.66 (-18.34), Station Loft wins. "
      + "At 63.34 (+13.34), Old Mill wins."
}

test "a side with no flip says where the win is lost, even at a weight of 0" {
  expect sensitivity(Analysis.new(offices()), 2)
    == "Room size: Canal House wins at weights from 0.01 to 74.99. At 0 (-20), nobody wins. "
      + "At 75.01 (+55.01), Station Loft wins."
}

test "a limit that stands in an option's way is named" {
  sample = Analysis.new(offices_with(1, 0, none))
  expect obstacle(sample, 0) is none
  expect obstacle(sample, 1) == "Old Mill can't win until it's checked against the limit on Rent."
  expect obstacle(sample, 3) == "Glass Tower is ruled out: Rent is 5,200 EUR (limit ≤ 4,800)."
}

test "an estimate is marked if it fails its limit, or might" {
  (rent, cell, sentence) = each(
    (estimate(3900, 4000), "3,900–4,000", ""),
    (
      estimate(3900, 4100),
      "? 3,900–4,100",
      "Cedar can't win until it's checked against the limit on Rent.",
    ),
    (
      estimate(4001, 4100),
      "✗ 4,001–4,100",
      "Cedar is ruled out: Rent is 4,001–4,100 (limit ≤ 4,000).",
    ),
  )
  var changed = near_miss()
  changed.set_value(2, 0, rent)
  sample = Analysis.new(changed)
  expect value(sample, 2, 0) == cell and (obstacle(sample, 2) else "") == sentence
}

test "an estimate with both ends outside a limit may still meet it" {
  size = Concern { ..concern("Size", 10, 80, 180), limit: Limit { at_least: 100, at_most: 150 } }
  var made = decision_of([size], [("Ash", [120]), ("Birch", [none])])
  made.set_value(1, 0, estimate(90, 160))
  sample = Analysis.new(made)
  expect value(sample, 1, 0) == "? 90–160" and score(sample, 1) == "10.0–80.0"
  expect place(sample, 1) == "? 1"
}

test "an estimate's score runs from its worse end to its better" {
  expect score(Analysis.new(offices_with(1, 1, estimate(42, 50))), 1) == "49.8–55.8"
  expect score(Analysis.new(offices_with(1, 2, estimate(100, 200))), 1) == "51.5–67.5"
  expect score(Analysis.new(offices_with(2, 1, estimate(5, 15))), 2) == "52.0"
}

test "a cell's sentence has each stretch that has a winner, lowest first" {
  size = Concern { ..concern("Size", 10, 80, 180), limit: Limit { at_least: 100, at_most: 150 } }
  var made = decision_of([size], [("Ash", [120]), ("Birch", [none])])
  made.set_value(1, 0, estimate(90, 160))
  expect value_sensitivity(Analysis.new(made), 1, 0)
    == "Size for Birch: Ash wins up to 119.9. Birch wins from 120.1 to 150. Ash wins from 150.1 up."

  made.set_value(1, 0, plain(151))
  made.set_concern(0, Concern { ..size, limit: Limit { at_least: 100, at_most: 150.25 } })
  expect value_sensitivity(Analysis.new(made), 1, 0)
    == "Size for Birch: Ash wins up to 119.99. Birch wins from 120.01 to 150.25. "
      + "Ash wins from 150.26 up."

  made.set_concern(0, Concern { ..size, limit: Limit { at_least: 100, at_most: 120.1 } })
  expect value_sensitivity(Analysis.new(made), 1, 0).contains(" Birch wins at 120.1. ")
}

test "a cell's sentence may have no winner, or a gap where ranges overlap" {
  var unsure = offices_with(1, 1, estimate(35, 50))
  expect value_sensitivity(Analysis.new(unsure), 2, 2)
    == "Room size for Station Loft: No value gives a winner."

  unsure.set_value(1, 2, none)
  expect value_sensitivity(Analysis.new(unsure), 1, 2)
    == "Room size for Old Mill: Canal House wins up to 92.4. Old Mill wins from 148.8 up."
}

fn closest_in(take decision: Decision) -> Text? {
  closest_value(Analysis.new(decision)).map(text => copy text.trim_prefix("Closest value: "))
}

test "the closest value may be a limit's, and is measured from an estimate's nearer end" {
  var sample = near_miss()
  expect closest_in(sample) == "Ash stops winning if Rent for Cedar is 4,000, not 4,010 (-10)."

  sample.set_value(2, 0, estimate(3900, 4000))
  expect closest_in(sample)
    == "Cedar stops winning if Rent for Cedar is 4,001, not 3,900–4,000 (+1)."

  sample.set_value(2, 0, estimate(4000.5, 4100))
  expect closest_in(sample)
    == "Ash stops winning if Rent for Cedar is 4,000, not 4,000.5–4,100 (-0.5)."

  sample.set_value(2, 0, estimate(3900, 4100))
  expect closest_in(sample) is none
}

test "the closest value is in the concern's step, which a limit can make finer" {
  size = Concern { ..concern("Size", 10, 80, 180), limit: Limit { at_least: 100, at_most: 150.25 } }
  expect closest_in(decision_of([size], [("Ash", [120]), ("Birch", [151])]))
    == "Ash stops winning if Size for Birch is 150.25, not 151 (-0.75)."
}

test "an only option has a closest value just if it has a limit, and down comes before up" {
  free = concern("x", 1, 0, 10)
  expect closest_in(decision_of([free], [("a", [5])])) is none

  limited = Concern { ..free, limit: Limit { at_least: 4, at_most: 6 } }
  expect closest_in(decision_of([limited], [("a", [5])]))
    == "a stops winning if x for a is 3.99, not 5 (-1.01)."
}

test "the closest value may be further away than any value is large" {
  sample = decision_of([concern("x", 1, 0, 1)], [("a", [9_000_000_000_000])])
  var limited = sample
  limited.set_concern(0, Concern {
    ..sample.concerns[0],
    limit: Limit { at_least: -9_000_000_000_000 },
  })

  expect closest_in(limited) is some(text) and text.ends_with("(-18,000,000,000,000.001).")
}

test "any decision can be explained" (concerns: [Concern; 2], rows: List<[Amount?; 2]>) {
  sample = Analysis.new(decision_of(concerns, rows.map(row => ("option", copy row[..]))))
  expect verdict(sample).starts_with("option wins") == (sample.winner is not none)
  _ = (early_loss(sample), closest_call(sample), sensitivity(sample, 0), sensitivity(sample, 1))
  _ = closest_value(sample)
}
