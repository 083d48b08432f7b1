// What's left out or cut when the window is short of room: sentences, then numbers, then entries.
import ./decision { Amount, Concern, Decision, Limit }
import ./explain
import ./samples { concern, decision_of, estimate, narrow_win, offices }
import ./screens { open, words_beside }

test "the screen can be drawn at any size" {
  var screen = open(offices(), (each(0, 1, 20, 44, 45, 300), each(0, 1, 10, 17, 90)))
  _ = screen.press("jlq")
  expect screen.session.has_quit()
}

test "a window that's too small for the table says so" {
  var screen = open(offices(), (80, 8))
  expect screen.press("").contains("too small")
}

test "the usual window has room for all five sentences, the strips and the four offices" {
  var screen = open(offices())
  text = screen.press("jl42 to 50\rk")
  expect text.contains("Old Mill 49.8–55.8 │ 3,400 42–50 110")
  expect text.contains("Canal House 57.5") and text.contains("Glass Tower 50.0")
  expect text.contains("Flips if raised")
  expect text.replace("\n", " ").contains(
    "Canal House wins with 57.5, at worst 1.8 ahead of Old Mill. "
      + "Canal House stops winning if Travel time weighs 25.88, not 30 (-4.12). "
      + "Closest call: Old Mill wins if Travel time weighs 17.59, not 30 (-12.41). "
      + "Closest value: Canal House stops winning if Rent for Canal House is 4,070, not 4,000 (+70). "
      + "Travel time for Old Mill: Old Mill wins up to 39.66. Canal House wins from 39.67 up. "
  )
}

test "20 lines have room for the table, however long the sentences are" {
  var wordy = narrow_win()
  wordy.rename_option(0, "Ash".repeat(10))
  var screen = open(wordy, (each(50, 60, 80), 20))
  for keys in ["", "l", "5"] {
    text = screen.press(keys)
    expect text.contains("★ 1 A Ash")
      and text.replace("\n", " ").contains("stops winning if Light weighs")
    expect text.contains("Flips if raised") != text.contains("no room for strips")
  }
}

type ShortHeight = Int where 12 <= it <= 26
type TableWidth = Int where 50 <= it <= 120

test "a short window leaves out the sentences about values before the strips, and says so" (
  height: ShortHeight,
  width: TableWidth,
  is_ruled_out: Bool,
) {
  keys = if is_ruled_out { "jjj" } else { "" }
  var screen = open(offices(), (width, height)), roomy = open(offices(), (width, 40))
  text = screen.press(keys)
  has_closest = text.contains("Closest value")
  has_sentence = text.lines().any(line => line.starts_with("Rent for "))

  // The title, the keys, and the table with one option and the strips take 14 lines.
  said = roomy.press(keys).lines()[16..39].count(line => not line.is_empty())
  closest_lines = if width < 92 { 2 } else { 1 }
  expect has_closest == (height >= 14 + said)
  expect has_sentence == (height >= 14 + said - closest_lines)
  if has_sentence { expect text.contains("Flips if raised") }
  expect text.contains("some sentences") == (not has_closest and not text.contains("too small"))
}

fn wordy_offices() -> Decision {
  var made = offices()
  made.rename_option(0, "Canal House, Prinsengracht 263, second floor")
  made.set_concern(0, Concern { ..made.concerns[0], name: "Rent including service charges" })
  made
}

test "long sentences take more than two rows if the window has empty ones" {
  var tall = open(wordy_offices(), (80, 40)), usual = open(wordy_offices())
  whole = tall.press("").replace("\n", " ")
  expect whole.contains("is 4,160, not 4,000 (+160). Rent including")
  expect whole.contains("Old Mill wins from 4,161 up. Enter edit")

  cut = usual.press("")
  expect cut.lines()[20].ends_with("…") and cut.lines()[22].ends_with("…")
  expect cut.contains("Glass Tower") and not cut.contains("options 1–")
}

test "the top sentence is the first to have more rows" {
  (height, is_first_whole, is_last_whole) =
    each((24, false, false), (25, true, false), (27, true, true))
  var screen = open(wordy_offices(), (80, height))
  text = screen.press("")
  expect text.contains("(+160).") == is_first_whole and text.contains("4,161 up.") == is_last_whole
}

type WordCount = Int where 1 <= it <= 40
type Width = Int where 20 <= it <= 100
type Height = Int where 14 <= it <= 50

test "no sentence is cut while the window has an empty row" (
  words: WordCount,
  is_warned: Bool,
  width: Width,
  height: Height,
  pick: u8,
) {
  var made = offices()
  made.set_concern(0, Concern { ..made.concerns[0], name: "Rent" + " due".repeat(words) })
  var screen = open(made, (width, height))
  if is_warned {
    screen.save_problem = "trouble ".repeat(words)
    screen.app.export.latest = :stale("a ".repeat(words))
  }

  rows = screen.press(["", "h", "k", "jjj", "kx", "xxxx", "\x1b[5~"][pick % 7]).lines()
  said = rows[1..rows.size - 1].filter(row => not row.contains("│"))
  expect not (said.any(row => row.ends_with("…")) and said.has(""))
}

test "a narrow window says that it hides concerns as well as options" {
  var screen = open(offices(), (50, 20))
  expect screen.press("").contains("concerns 1–1 of 3")
}

test "an estimate is shown whole with its mark, though fewer concerns then fit" {
  var screen = open(offices())
  _ = screen.press("cYearly cost\rEUR\r10\r150000\r30000\r\r")
  _ = screen.press("100000 to 120000\r40000 to 55000\r90000\r80000\r")
  expect screen.selection("kkk") == "100,000–120,000"
  expect screen.selection("k<= 110000\r") == "? 100,000–120,000"
  expect screen.press("").contains("concerns 3–4 of 4")
}

type Digits = Int where 0 <= it <= 12
type Sizes = List<[Digits; 4]> where 1 <= it.size <= 7

// Each concern's Worst, limit and two estimates have as many digits as its sizes say.
fn table_of_sizes(sizes: Sizes) -> Decision {
  var made = decision_of([], [("o0", []), ("o1", [])])
  for column, digits in sizes {
    amounts = digits.map(count => Amount.read("1{"0".repeat(count)}.5") else panic("it fits"))
    made.add_concern(Concern {
      ..concern("c{column}", 1, amounts[0], 0),
      limit: if digits[1] == 0 { Limit {} } else { Limit { at_least: 2, at_most: amounts[1] } },
    })

    made.set_value(0, column, estimate(1.5, amounts[2]))
    made.set_value(1, column, estimate(-amounts[3], 1))
  }

  made
}

type AnyTableWidth = Int where 50 <= it <= 200

test "a number is only cut if it wouldn't fit as the only concern" (
  sizes: Sizes,
  width: AnyTableWidth,
) {
  var screen = open(table_of_sizes(sizes), (width, 30))
  analysis = screen.app.analysis.value
  for selected in 0..sizes.size {
    lines = screen.frame_after(if selected == 0 { "" } else { "l" }).text().lines()
    shown = words_beside("", lines[1]).map(name => name[1..].to_int() else panic("it's a name"))
    expect shown.has(selected)

    room = width - lines[1].cut_text("│").0.char_count() - "│ ".char_count()
    for column in shown {
      numbers = [
        (4, explain.setting(analysis, column, :worst)),
        (5, explain.setting(analysis, column, :best)),
        (6, explain.setting(analysis, column, :limit)),
        (8, explain.value(analysis, 0, column)),
        (9, explain.value(analysis, 1, column)),
      ]
      for (line, text) in numbers {
        is_whole = lines[line].contains(" {text}") and not lines[line].contains("…")
        expect is_whole or text.is_empty() or (shown.size == 1 and text.char_count() > room)
      }
    }
  }
}

fn with_long_names(concern_name: Str, unit: Str, option_name: Str) -> Decision {
  decision_of([Concern { name: concern_name, unit }], [(option_name, [1])])
}

test "long names leave room to see what's typed" {
  sample =
    with_long_names("Monthly rent and service", "EUR per square metre", "Riverside Business Park")
  var screen = open(sample, (66, 24))
  expect screen.press("1234").contains("1234")
}

type NameLength = Int where 1 <= it <= 30

test "12 digits can be seen as they're typed into any field" (
  lengths: [NameLength; 3],
  width: Width,
) {
  sample = with_long_names("c".repeat(lengths[0]), "u".repeat(lengths[1]), "名".repeat(lengths[2]))
  var screen = open(sample, (width, 24))
  for way_there in ["", "h", "k", "k", "k", "k", "k", "k", "k"] {
    expect screen.press("{way_there}123456789012").contains(": 123456789012")
    _ = screen.press("\x1b")
  }
}
