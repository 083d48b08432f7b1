// Reads tables that are too large for the samples, as they're drawn.
import ./decision { Amount, Concern, Decision, Limit }
import ./samples { concern, decision_of, estimate, narrow_win, offices, plain }
import ./screens { open }

type Count = Int where 2 <= it <= 300

// The options are named o0, o1 and so on. `winner` wins now, and `rival` once x weighs under 9.
// They tie at no weight, so the strips have no dots.
fn contest(count: Count, winner: Size, rival: Size) -> Decision {
  var made = decision_of([concern("x", 10, 0, 1), concern("y", 9, 0, 1)], [])
  for row in 0..count {
    made.add_option("o{row}")
    made.set_value(row, 0, plain(if row == winner { 1 } else { 0 }))
    made.set_value(row, 1, plain(if row == rival { 0.999999 } else { 0 }))
  }

  made
}

// The words at the left of the divider, on the line of each option.
fn option_lines(text: Str, count: Size) -> List<List<Text>> {
  text.lines()[8..8 + count].map(line => line.cut_text("│").0.words().map(word => copy word))
}

fn words_beside(label: Str, text: Str) -> List<Text> {
  line = text.lines().first_where(line => line.starts_with(label)) else panic("there's no {label}")
  (line.cut_text("│").1 else "").words().map(word => copy word)
}

test "each option has a letter of its own, which is what the flips and strips call it" (
  count: Count,
  pick: u16,
) {
  (winner, rival) = (Int(pick) % (count - 1), count - 1)
  var screen = open(contest(count, winner, rival), (80, count + 24))
  text = screen.press("")
  letters = option_lines(text, count).map(words => words[words.size - 3])
  expect Set.of(letters).size == count

  expect words_beside("Flips if lowered", text) == ["-1.01", "→", letters[rival], "never"]
  expect words_beside("Winner by weight", text).map(strip => strip.replace("━", ""))
    == [letters[rival] + letters[winner], letters[winner] + letters[rival]]
}

test "a letter that's wider than its stretch is cut, and isn't taken for another" {
  var frame = Frame.new((7, 1))
  draw_winners(edit frame, 0, 0, [26, 1, 27, 27, none, 260, 260])
  expect frame.text().trim() == "…BB2·A…"
}

// Every option but the last ties for first place. The last has only blanks, so it could join them.
fn long_shot(count: Count) -> Decision {
  var made = decision_of([concern("x", 10, 0, 1)], [])
  for row in 0..count {
    made.add_option("o{row}")
    if row < count - 1 { made.set_value(row, 0, plain(1)) }
  }

  made
}

test "a leader in 100th place has its whole rank" {
  var screen = open(long_shot(100))
  expect screen.press("j".repeat(99)).contains("? 100 V4 o99")
}

test "every rank and score is whole, however many options there are" (count: Count) {
  var screen = open(long_shot(count), (80, count + 24))
  for row, words in option_lines(screen.press(""), count) {
    (rank, score) = if row < count - 1 { (1, "100.0") } else { (Int(count), "0.0–100.0") }
    expect words[..2] == ["?", "{rank}"] and words[3..] == ["o{row}", score]
  }
}

test "a narrow window says that it hides concerns as well as options" {
  var screen = open(offices(), (50, 20))
  expect screen.press("").contains("concerns 1–1 of 3")
}

test "20 lines have room for the table, however long the sentences are" {
  var wordy = narrow_win()
  wordy.rename_option(0, "Ash".repeat(10))
  var screen = open(wordy, (each(50, 60, 80), 20))
  for keys in ["", "l", "5"] {
    text = screen.press(keys)
    expect text.contains("★ 1 A Ash")
      and text.replace("\n", " ").contains("stops winning if Light weighs")
    expect text.contains("Flips if raised") != text.contains("no room for strips")
  }
}

type Height = Int where 12 <= it <= 26

test "a short window leaves out the sentences about values before the strips, and says so" (
  height: Height,
  width: Width,
  is_ruled_out: Bool,
) {
  keys = if is_ruled_out { "jjj" } else { "" }
  var screen = open(offices(), (width, height)), roomy = open(offices(), (width, 40))
  text = screen.press(keys)
  has_closest = text.contains("Closest value")
  has_sentence = text.lines().any(line => line.starts_with("Rent for "))

  // The title, the keys, and the table with one option and the strips take 14 lines.
  said = roomy.press(keys).lines()[16..39].count(line => not line.is_empty())
  closest_lines = if width < 92 { 2 } else { 1 }
  expect has_closest == (height >= 14 + said)
  expect has_sentence == (height >= 14 + said - closest_lines)
  if has_sentence { expect text.contains("Flips if raised") }
  expect text.contains("some sentences") == (not has_closest and not text.contains("too small"))
}

type ConcernCount = Int where 1 <= it <= 40
type Width = Int where 50 <= it <= 120

// What has to be said about a run of rows or columns, which are named by a prefix and a number.
fn expect_position(text: Str, noun: Str, shown: [Text], count: Int) {
  numbers = shown.map(name => name[1..].to_int() else panic("{name} isn't a name"))
  if numbers.size == count {
    expect not text.contains("{noun} 1–")
  } else {
    expect text.contains("{noun} {numbers[0] + 1}–{numbers[numbers.size - 1] + 1} of {count} ")
  }
}

test "whatever is scrolled out of sight is counted in full" (
  options: Count,
  concerns: ConcernCount,
  width: Width,
  is_at_end: Bool,
) {
  var made = decision_of(List.filled_by(concerns, at => concern("c{at}", 1, 0, 1)), [])
  for row in 0..options { made.add_option("o{row}") }
  var screen = open(made, (width, 24))
  text = screen.press(if is_at_end { "\x1b[6~".repeat(30) + "l".repeat(concerns) } else { "" })

  rows = text.lines().filter(line => line.starts_with("? 1") and line.contains("│"))
  expect_position(text, "options", rows.map(line => copy line.words().list()[3]), options)
  headings = (text.lines()[1].cut_text("│").1 else "").words().map(word => copy word)
  expect_position(text, "concerns", headings, concerns)
}

test "an estimate is shown whole with its mark, though fewer concerns then fit" {
  var screen = open(offices())
  _ = screen.press("cYearly cost\rEUR\r10\r150000\r30000\r\r")
  _ = screen.press("100000 to 120000\r40000 to 55000\r90000\r80000\r")
  expect screen.selection("kkk") == "100,000–120,000"
  expect screen.selection("k<= 110000\r") == "? 100,000–120,000"
  expect screen.press("").contains("concerns 3–4 of 4")
}

type Digits = Int where 0 <= it <= 12
type Sizes = List<[Digits; 4]> where 1 <= it.size <= 7

// Each concern's Worst, limit and two estimates have as many digits as its sizes say.
fn table_of_sizes(sizes: Sizes) -> Decision {
  var made = decision_of([], [("o0", []), ("o1", [])])
  for column, digits in sizes {
    amounts = digits.map(count => Amount.read("1{"0".repeat(count)}.5") else panic("it fits"))
    made.add_concern(Concern {
      ..concern("c{column}", 1, amounts[0], 0),
      limit: if digits[1] == 0 { Limit {} } else { Limit { at_least: 2, at_most: amounts[1] } },
    })

    made.set_value(0, column, estimate(1.5, amounts[2]))
    made.set_value(1, column, estimate(-amounts[3], 1))
  }

  made
}

type AnyWidth = Int where 50 <= it <= 200

test "a number is only cut if it wouldn't fit as the only concern" (sizes: Sizes, width: AnyWidth) {
  var screen = open(table_of_sizes(sizes), (width, 30))
  analysis = screen.app.analysis.value
  for selected in 0..sizes.size {
    lines = screen.frame_after(if selected == 0 { "" } else { "l" }).text().lines()
    shown = words_beside("", lines[1]).map(name => name[1..].to_int() else panic("it's a name"))
    expect shown.has(selected)

    room = width - lines[1].cut_text("│").0.char_count() - "│ ".char_count()
    for column in shown {
      numbers = [
        (4, explain.setting(analysis, column, :worst)),
        (5, explain.setting(analysis, column, :best)),
        (6, explain.setting(analysis, column, :limit)),
        (8, explain.value(analysis, 0, column)),
        (9, explain.value(analysis, 1, column)),
      ]
      for (line, text) in numbers {
        is_whole = lines[line].contains(" {text}") and not lines[line].contains("…")
        expect is_whole or text.is_empty() or (shown.size == 1 and text.char_count() > room)
      }
    }
  }
}
