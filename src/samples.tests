// Decisions that several modules' tests share.
import ./decision { Amount, Concern, Decision, Limit, Useful, Value, Weight }

pub fn concern(name: Str, weight: Weight, worst: Amount, best: Amount) -> Concern {
  Concern { name, weight, useful: Useful { worst, best } }
}

pub fn plain(amount: Amount?) -> Value? { amount.map(known => Value.plain(known)) }

pub fn estimate(least: Amount, most: Amount) -> Value {
  require least <= most

  Value { least, most }
}

pub fn decision_of(concerns: [Concern], options: [(Str, List<Amount?>)]) -> Decision {
  var made = Decision.new()
  for each_concern in concerns { made.add_concern(each_concern) }
  for row, (name, values) in options {
    made.add_option(name)
    for column, value in values { made.set_value(row, column, plain(value)) }
  }

  made
}

// The shares of the useful range that each option earns, and the scores that they make:
//
//                Rent 50   Travel 30   Size 20   Score
//   Canal House    50%        75%        50%     57.5
//   Old Mill       80%        25%        30%     53.5
//   Station Loft   20%       100%        60%     52
//   Glass Tower     0%       100%       100%     50, but its rent is over the limit
pub fn offices() -> Decision {
  concerns = [
    Concern { ..concern("Rent", 50, 5000, 3000), unit: "EUR", limit: Limit { at_most: 4800 } },
    Concern { ..concern("Travel time", 30, 55, 15), unit: "min" },
    Concern { ..concern("Room size", 20, 80, 180), unit: "m²" },
  ]
  var made = decision_of(concerns, [
    ("Canal House", [4000, 25, 130]),
    ("Old Mill", [3400, 45, 110]),
    ("Station Loft", [4600, 10, 140]),
    ("Glass Tower", [5200, 15, 200]),
  ])
  made.set_title("Which office?")
  made
}

pub fn offices_with(row: Size, column: Size, value: Value?) -> Decision {
  var changed = offices()
  changed.set_value(row, column, value)
  changed
}

// Ash has 55 points and Birch 37.5. Cedar would win by far, but its rent is 10 over the limit.
pub fn near_miss() -> Decision {
  rent = Concern { ..concern("Rent", 50, 5000, 3000), limit: Limit { at_most: 4000 } }
  decision_of(
    [rent, concern("Size", 50, 80, 180)],
    [("Ash", [3800, 130]), ("Birch", [3900, 100]), ("Cedar", [4010, 170])],
  )
}

// Ash has 67 points, and Birch from 46 to 66. Birch could catch up with a little more weight on
// Light, but only wins outright with a great deal more on Size.
pub fn narrow_win() -> Decision {
  decision_of(
    [concern("Price", 50, 0, 100), concern("Size", 30, 0, 100), concern("Light", 20, 0, 100)],
    [("Ash", [90, 40, 50]), ("Birch", [50, 70, none])],
  )
}
