import ./decision { Concern, Decision }
import ./samples { concern, decision_of, narrow_win, near_miss, offices, plain }
import ./screens { open }

test "the screen shows the table, the ranking and the verdict" {
  var screen = open(offices())
  text = screen.press("")
  expect text.contains("Name │ Rent Travel time Room size\nUnit │ EUR min m²")
  expect text.contains("★ 1 A Canal House 57.5 │ 4,000 25 130\n2 B Old Mill 53.5 │ 3,400 45 110")
  expect text.contains("out D Glass Tower 50.0 │ ✗ 5,200 15 200")
  expect text.contains("Canal House wins with 57.5, 4.0 ahead of Old Mill.")
}

test "a strip beneath each column shows where the winner flips" {
  var screen = open(offices())
  text = screen.press("")
  expect text.contains("Weight │ 50 (50%) 30 (30%) 20 (20%)")
  expect text.contains("Winner by weight │ C━━━━A━━B━━━━━ B━━A━━C━━━━━━━ A━━━━━━C━━━━━━")
  expect text.contains("Flips if lowered │ -18.34 → C -8.01 → B -20 → ?")
  expect text.contains("Flips if raised │ +13.34 → B +22.01 → C +55.01 → C")
}

test "a side on which the win is lost, with no flip, has a question mark" {
  var screen = open(narrow_win())
  text = screen.press("")
  expect text.contains("Flips if lowered │ -2.5 → ? never never\n")
  expect text.contains("Flips if raised │ never +70.01 → B +2 → ?\n")
  expect screen.press("k")
    .contains("Price: Ash wins at weights from 47.51 up. At 47.5 (-2.5), nobody wins.")
  expect screen.press("ll]]").contains("No winner yet")
}

test "a win that's lost long before the closest call says so, right after the verdict" {
  var screen = open(narrow_win())
  expect screen.press("").contains("""
    Ash wins with 67.0, at worst 1.0 ahead of Birch.
    Ash stops winning if Light weighs 22, not 20 (+2).
    Closest call: Birch wins if Size weighs 100.01, not 30 (+70.01).
    """)
}

const price_and_size = [concern("Price", 50, 0, 100), concern("Size", 49, 0, 100)]

test "the summary says where a win is lost to rivals that tie with each other" {
  var screen =
    open(decision_of(price_and_size, [("Ash", [90, 10]), ("Birch", [10, 90]), ("Cedar", [10, 90])]))
  text = screen.press("")
  expect text.contains("""
    ahead of Birch.
    Ash stops winning if Price weighs 49, not 50 (-1).
    No change to one weight makes another option the outright winner.
    """)
  expect text.contains("Flips if lowered │ -1 → ? never\nFlips if raised │ never +1 → ?\n")

  tied = screen.press("kkkk49\r")
  expect tied.contains("No winner") and not tied.contains("stops winning")
  expect tied.contains("Flips if lowered │ never -0.01 → A\nFlips if raised │ +0.01 → A never\n")
}

test "the summary tells of a win that's only lost at a weight of 0, but not one that's never lost" {
  var screen = open(decision_of(price_and_size, [("Ash", [90, 90]), ("Birch", [10, 10])]))
  safe = screen.press("")
  expect safe.count("never") == 4 and not safe.contains("\nAsh stops winning")

  text = screen.press("jl90\r")
  expect text.contains("Flips if lowered │ -50 → ? never\n")
  expect text.contains("Ash stops winning if Price weighs 0, not 50 (-50).")
}

test "a loss that's just a hundredth short of the closest call isn't news" {
  var screen = open(offices())
  text = screen.press("")
  expect text.contains("21.99, not 30 (-8.01)") and not text.contains("\nCanal House stops winning")
}

test "a blank shows as a range, and leaves gaps in the strips" {
  var unsure = offices()
  unsure.set_value(1, 1, none)
  var screen = open(unsure)
  text = screen.press("")
  expect text.contains("? 2 A Canal House") and text.contains("\n3 C Station Loft")
  expect text.contains("? 1 B Old Mill 46.0–76.0 │ 3,400 ? 110") and not text.contains("★")
  expect text.contains("No winner yet") and text.contains("····")
}

test "the widest score doesn't run into its option's name" {
  concerns = [concern("x", 0.01, 0, 1), concern("y", 30, 0, 1)]
  var screen = open(decision_of(concerns, [("Office 1", [none, 1])]))
  expect screen.press("").contains("Office 1 100.0–100.0│")
}

test "a line break in a name from a file doesn't hide the verdict" {
  var screen = open(decision_of([concern("x", 1, 0, 1)], [("Mill\n1 Quay\nLeeds", [1])]))
  expect screen.press("").contains("Mill�1 Quay�Leeds wins, as the only option.")
}

fn all_named(name: Str) -> Decision {
  var made = decision_of([Concern { name, unit: name }], [(name, [1]), (name, [0])])
  made.set_title(name)
  made
}

test "a control character in any name is drawn as the export writes it" {
  var odd = open(all_named("a{each("\n", "\t", "\x1b", "\u{202e}")}b"))
  var plain = open(all_named("a�b"))
  for keys in ["", "5", "\x1b", "x"] {
    expect odd.frame_after(keys).text() == plain.frame_after(keys).text()
  }
}

test "there's more about the cursor's column, or about an option that's ruled out" {
  var screen = open(offices())
  expect screen.press("lk")
    .contains("Travel time: Canal House wins at weights from 22.01 to 51.99.")
  expect screen.press("jjjj")
    .contains("Glass Tower is ruled out: Rent is 5,200 EUR (limit ≤ 4,800).")
}

test "a cell says who would win at each value, after what holds its option back" {
  var screen = open(near_miss())
  text = screen.press("")
  expect text.contains("\nRent for Ash: Ash wins up to 4,000. Birch wins from 4,001 up.\n")
  expect not text.contains("any weight")

  ruled_out = "\nCedar is ruled out: Rent is 4,010 (limit ≤ 4,000).\n"
  expect screen.press("jj")
    .contains("{ruled_out}Rent for Cedar: Cedar wins up to 4,000. Ash wins from 4,001 up.\n")
  expect screen.press("l").contains("{ruled_out}Size for Cedar: Ash wins at any value.\n")
  expect screen.press("hkkkkkk").contains("\nRent: Ash wins at any weight.\n")
}

test "the closest value comes after the closest call, or its stand-in" {
  var screen = open(near_miss())
  expect screen.press("").contains("""
    No change to one weight makes another option the outright winner.
    Closest value: Ash stops winning if Rent for Cedar is 4,000, not 4,010 (-10).
    """)
}
