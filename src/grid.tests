// Reads tables that are too large for the samples, as they're drawn.
import ./decision { Concern, Decision }
import ./samples { concern, decision_of, offices, plain }
import ./screens { open, words_beside }

type Count = Int where 2 <= it <= 300

// The options are named o0, o1 and so on. `winner` wins now, and `rival` once x weighs under 9.
// They tie at no weight, so the strips have no dots.
fn contest(count: Count, winner: Size, rival: Size) -> Decision {
  var made = decision_of([concern("x", 10, 0, 1), concern("y", 9, 0, 1)], [])
  for row in 0..count {
    made.add_option("o{row}")
    made.set_value(row, 0, plain(if row == winner { 1 } else { 0 }))
    made.set_value(row, 1, plain(if row == rival { 0.999999 } else { 0 }))
  }

  made
}

// The words at the left of the divider, on the line of each option.
fn option_lines(text: Str, count: Size) -> List<List<Text>> {
  text.lines()[8..8 + count].map(line => line.cut_text("│").0.words().map(word => copy word))
}

test "each option has a letter of its own, which is what the flips and strips call it" (
  count: Count,
  pick: u16,
) {
  (winner, rival) = (Int(pick) % (count - 1), count - 1)
  var screen = open(contest(count, winner, rival), (80, count + 24))
  text = screen.press("")
  letters = option_lines(text, count).map(words => words[words.size - 3])
  expect Set.of(letters).size == count

  expect words_beside("Flips if lowered", text) == ["-1.01", "→", letters[rival], "never"]
  expect words_beside("Winner by weight", text).map(strip => strip.replace("━", ""))
    == [letters[rival] + letters[winner], letters[winner] + letters[rival]]
}

test "a letter that's wider than its stretch is cut, and isn't taken for another" {
  var frame = Frame.new((7, 1))
  draw_winners(edit frame, 0, 0, [26, 1, 27, 27, none, 260, 260])
  expect frame.text().trim() == "…BB2·A…"
}

test "a flip to the 27th option doesn't name the first" {
  var many = decision_of([concern("x", 10, 0, 10), concern("y", 9, 0, 10)], [("First", [10, 0])])
  for _ in 0..26 { many.add_option("Other") }
  for row in 1..=26 {
    many.set_value(row, 0, plain(0))
    many.set_value(row, 1, plain(if row == 26 { 10 } else { 0 }))
  }

  var screen = open(many)
  text = screen.press("")
  expect text.contains("A First") and text.contains("-1.01 → ") and not text.contains("→ A ")
}

// Every option but the last ties for first place. The last has only blanks, so it could join them.
fn long_shot(count: Count) -> Decision {
  var made = decision_of([concern("x", 10, 0, 1)], [])
  for row in 0..count {
    made.add_option("o{row}")
    if row < count - 1 { made.set_value(row, 0, plain(1)) }
  }

  made
}

test "a leader in 100th place has its whole rank" {
  var screen = open(long_shot(100))
  expect screen.press("j".repeat(99)).contains("? 100 V4 o99")
}

test "every rank and score is whole, however many options there are" (count: Count) {
  var screen = open(long_shot(count), (80, count + 24))
  for row, words in option_lines(screen.press(""), count) {
    (rank, score) = if row < count - 1 { (1, "100.0") } else { (Int(count), "0.0–100.0") }
    expect words[..2] == ["?", "{rank}"] and words[3..] == ["o{row}", score]
  }
}

test "a large table scrolls to follow the cursor" {
  var large = offices()
  for extra in 0..30 { large.add_option("Extra {extra}") }
  for extra in 0..5 { large.add_concern(Concern { name: "More {extra}" }) }
  large.set_value(33, 7, plain(777))

  var screen = open(large)
  expect screen.press("").contains("concerns 1–3 of 8")
  expect screen.selection("j".repeat(40) + "l".repeat(9)) == "777"
  text = screen.press("")
  expect text.contains("–34 of 34 ") and text.contains("concerns 6–8 of 8")
}

type ConcernCount = Int where 1 <= it <= 40
type Width = Int where 50 <= it <= 120

// What has to be said about a run of rows or columns, which are named by a prefix and a number.
fn expect_position(text: Str, noun: Str, shown: [Text], count: Int) {
  numbers = shown.map(name => name[1..].to_int() else panic("{name} isn't a name"))
  if numbers.size == count {
    expect not text.contains("{noun} 1–")
  } else {
    expect text.contains("{noun} {numbers[0] + 1}–{numbers[numbers.size - 1] + 1} of {count} ")
  }
}

test "whatever is scrolled out of sight is counted in full" (
  options: Count,
  concerns: ConcernCount,
  width: Width,
  is_at_end: Bool,
) {
  var made = decision_of(List.filled_by(concerns, at => concern("c{at}", 1, 0, 1)), [])
  for row in 0..options { made.add_option("o{row}") }
  var screen = open(made, (width, 24))
  text = screen.press(if is_at_end { "\x1b[6~".repeat(30) + "l".repeat(concerns) } else { "" })

  rows = text.lines().filter(line => line.starts_with("? 1") and line.contains("│"))
  expect_position(text, "options", rows.map(line => copy line.words().list()[3]), options)
  headings = (text.lines()[1].cut_text("│").1 else "").words().map(word => copy word)
  expect_position(text, "concerns", headings, concerns)
}
