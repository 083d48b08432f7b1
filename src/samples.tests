// Decisions that several modules' tests share.
import ./decision { Amount, Concern, Decision, Limit, Useful, Weight }

pub fn concern(name: Str, weight: Weight, worst: Amount, best: Amount) -> Concern {
  Concern { name, weight, useful: Useful { worst, best } }
}

pub fn decision_of(concerns: [Concern], options: [(Str, List<Amount?>)]) -> Decision {
  var made = Decision.new()
  for each_concern in concerns { made.add_concern(each_concern) }
  for row, (name, values) in options {
    made.add_option(name)
    for column, value in values { made.set_value(row, column, value) }
  }

  made
}

// The shares of the useful range that each option earns, and the scores that they make:
//
//                Rent 50   Travel 30   Size 20   Score
//   Canal House    50%        75%        50%     57.5
//   Old Mill       80%        25%        30%     53.5
//   Station Loft   20%       100%        60%     52
//   Glass Tower     0%       100%       100%     50, but its rent is over the limit
pub fn offices() -> Decision {
  concerns = [
    Concern { ..concern("Rent", 50, 5000, 3000), unit: "EUR", limit: Limit { at_most: 4800 } },
    Concern { ..concern("Travel time", 30, 55, 15), unit: "min" },
    Concern { ..concern("Room size", 20, 80, 180), unit: "m²" },
  ]
  var made = decision_of(concerns, [
    ("Canal House", [4000, 25, 130]),
    ("Old Mill", [3400, 45, 110]),
    ("Station Loft", [4600, 10, 140]),
    ("Glass Tower", [5200, 15, 200]),
  ])
  made.set_title("Which office?")
  made
}

// Ash has 67 points, and Birch from 46 to 66. Birch could catch up with a little more weight on
// Light, but only wins outright with a great deal more on Size.
pub fn narrow_win() -> Decision {
  decision_of(
    [concern("Price", 50, 0, 100), concern("Size", 30, 0, 100), concern("Light", 20, 0, 100)],
    [("Ash", [90, 40, 50]), ("Birch", [50, 70, none])],
  )
}
