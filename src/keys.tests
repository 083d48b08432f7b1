import unicode
import ./cursor
import ./decision { Decision }
import ./fields { Field, Setting }
import ./notation { number }
import ./report
import ./samples { estimate, near_miss, offices, plain }
import ./screens { open }

const up = "\x1b[A"
const down = "\x1b[B"
const right = "\x1b[C"
const left = "\x1b[D"

test "the arrows and hjkl move the cursor" {
  var screen = open(offices())
  expect screen.selection("") == "4,000"
  expect screen.selection(down + right) == "45"
  expect screen.selection(left + left + up) == "Canal House"
  expect screen.selection("jjlk") == "3,400" and screen.selection("\x1b[5~") == "Which office?"
}

test "the ranking changes with an entry" {
  var screen = open(offices())
  text = screen.press("j3000\r")
  expect text.contains("★ 1 B Old Mill 63.5 │ 3,000") and text.contains("2 A Canal House 57.5")
}

test "a limit that's typed as it's shown keeps its sign" {
  var screen = open(offices())
  expect screen.press("k≥ 3500\r").contains("Limit │ ≥ 3,500")
}

// Types in front of a number, on a value and on a limit, with and without pressing Enter first.
fn expect_nothing_dropped(first: Char) {
  for way_there in ["", "k"] {
    var direct = open(offices()), opened = open(offices())
    expect direct.press("{way_there}{first}5\r") == opened.press("{way_there}\r\x15{first}5\r")
    expect direct.app.decision() == opened.app.decision()
  }
}

// Letters and three signs are kept for commands, and a space means nothing.
fn could_be_part_of_a_number(char: Char) -> Bool {
  not (unicode.is_letter(char) or char is '[' | ']' | '?' | ' ' or char.is_unsafe_to_print())
}

test "typing straight onto a cell is the same as typing into its empty entry" (first: Char) {
  if could_be_part_of_a_number(first) { expect_nothing_dropped(first) }
}

test "no sign on a keyboard is dropped when it's typed straight onto a cell" {
  for first in `!"#$%&'()*+,-./0123456789:;<=>@\^_{|}~£€±–−≤≥½`.chars {
    expect_nothing_dropped(first)
  }
}

test "Enter goes down after an entry, and Tab goes right" {
  var screen = open(offices())
  expect screen.selection("1\r") == "3,400" and screen.selection("2\t") == "45"
  expect screen.app.decision().options[1].values[0] == plain(2)
}

test "Enter edits what's there, and Esc leaves it as it was" {
  var screen = open(offices())
  expect screen.press("h\r II").contains("Name: Canal House II")
  _ = screen.press("\x1b")
  expect screen.app.decision() == offices() and screen.app.prompt is none
}

test "an entry that's refused stays open to be mended" {
  var screen = open(offices())
  text = screen.press("4,5\r")
  expect text.contains("Type a number like") and text.contains("Canal House, Rent (EUR): 4,5")
  expect screen.app.decision() == offices()
  expect not screen.press("00").contains("Type a number like")
  expect screen.press("\r").contains("4,500")
}

test "an estimate that's typed across a limit leaves the choice open" {
  var screen = open(near_miss(), (120, 24))
  text = screen.press("jj3900 to 4100\r")
  expect text.contains("Cedar 67.5–72.5 │ ? 3,900–4,100 170")
  verdict = "No winner yet: Cedar (67.5–72.5) and Ash (55.0) are in the running. "
    + "Narrow down Rent for Cedar."
  expect text.contains(verdict) and report.markdown(screen.app.analysis.value).contains(verdict)
  expect text.contains("Cedar can't win until it's checked against the limit on Rent.")
  expect screen.press("3,900–4,000\r")
    .contains("Cedar wins with 70.0–72.5, at worst 15.0 ahead of Ash.")

  out = screen.press("4001 to 4100\r")
  expect out.contains("│ ✗ 4,001–4,100 170") and out.contains("Ash wins with 55.0")
  expect out.contains("Cedar is ruled out: Rent is 4,001–4,100 (limit ≤ 4,000).")
}

test "a win is decided by exact scores, and not by those that are shown" {
  var screen = open(offices())
  won = screen.press("j3241 to 3400\r")
  expect won.contains("Old Mill 53.5–57.5 │")
  expect won.contains("Canal House wins with 57.5, at worst only just ahead of Old Mill.")

  tied = screen.press("k3240 to 3400\r")
  expect tied.contains("Old Mill 53.5–57.5 │")
  expect tied.replace("\n", " ").contains(
    "No winner yet: Canal House (57.5) and Old Mill (53.5–57.5) are in the running. "
      + "Narrow down Rent for Old Mill."
  )
}

test "an estimate that's refused stays open, and changes nothing" {
  (typed, refusal) = each(
    ("50 to 35", "\nPut the smaller number first.\n"),
    ("35 to", "at each end of an estimate"),
    ("1 to 2 to 3", "at each end of an estimate"),
  )
  var screen = open(offices())
  text = screen.press("jjl{typed}\r")
  expect text.contains(refusal) and text.contains("Travel time (min): {typed}")
  expect screen.app.revision == 0
}

test "an estimate can be opened and accepted as it is, and undone" {
  var screen = open(offices())
  expect screen.press("jjl5 to 15\r").contains("Station Loft 52.0 │ 4,600 5–15 140")
  expect screen.selection("k45 to 45\rk") == "45"
  expect screen.selection("-5 to -2\rk") == "-5–-2"
  expect screen.selection("\r\rk") == "-5–-2" and screen.selection("u") == "45"
}

test "an estimate is taken among a new option's questions, whose hint tells of it" {
  var screen = open(offices())
  expect screen.press("oBarn\r").contains("(best). Estimate as 35 to 50, or leave blank.\n")
  _ = screen.press("3000 to 3500\r")
  expect screen.app.decision().options[4].values[0] == estimate(3000, 3500)
}

test "an estimate is refused as a weight, a Worst or a Best" {
  var screen = open(offices())
  _ = screen.press("{each("kk", "kkk", "kkkk")}{each("35 to 50", "35–50")}\r")
  expect screen.app.decision() == offices() and screen.app.prompt is not none
}

test "Delete blanks a cell, but not a name" {
  var screen = open(offices())
  expect screen.press("l\x1b[3~").contains("A Canal House 35.0–65.0 │ 4,000 ? 130")
  expect screen.press("hh\x7f").contains("A name can't be blank.")
}

test "a decision is built from nothing by answering questions" {
  var screen = open(Decision.new())
  expect screen.press("").contains("Press c to add a concern")
  _ = screen.press("\r\x15Which office?\r")
  _ = screen.press("cRent\rEUR\r50\r5000\r3000\r4800\r")
  _ = screen.press("cTravel time\rmin\r30\r55\r15\r\r")
  expect screen.press("").contains("Press o to add an option")
  _ = screen.press("oCanal House\r4000\r25\roOld Mill\r3400\r45\r")
  _ = screen.press("oStation Loft\r4600\r10\roGlass Tower\r5200\r15\r")
  _ = screen.press("cRoom size\rm²\r20\r80\r180\r\r130\r110\r140\r200\r")
  expect screen.app.decision() == offices() and screen.app.prompt is none
}

test "a letter that's typed into an entry isn't a command" {
  var screen = open(offices())
  expect screen.press("oquay\r").contains("E quay") and not screen.session.has_quit()
}

test "a name that another option or concern has is refused, and its entry stays open" {
  (keys, refusal) = each(
    ("o Canal House \r", "There's already an option called Canal House.\nNew option: Canal House"),
    ("jh\r\x15Canal House\r", "There's already an option called Canal House.\nName: Canal House"),
    ("cRent\r", "There's already a concern called Rent.\nNew concern: Rent"),
    ("llkkkkkk\r\x15Rent\r", "There's already a concern called Rent.\nRoom size, name: Rent"),
  )
  var screen = open(offices())
  expect screen.press(keys).contains(refusal)
  expect screen.app.decision() == offices() and screen.app.revision == 0
}

test "an option may be given its own name, another's in other capitals, or a concern's" {
  var screen = open(offices())
  expect not screen.press("jh\r\x15Old Mill\r").contains("already") and screen.app.prompt is none
  _ = screen.press("ocanal house\r\r\r\roRent\r\r\r\r")
  expect screen.app.decision().options[4..].map(option => option.name) == ["canal house", "Rent"]
}

test "a swap among a new concern's questions is told, until the next key" {
  var screen = open(offices())
  expect screen.press("cLight\r\r\r5\r5\r").contains(
    "Worst and Best can't be equal, so they swapped: Worst is 10, Best is 5.\nLight, limit:"
  )
  expect not screen.press("1").contains("swapped")
}

test "a swap of Worst and Best by an edit is told, and one undo takes it back" {
  var screen = open(offices())
  expect screen.press("kkk3000\r")
    .contains("Worst and Best can't be equal, so they swapped: Worst is 3,000, Best is 5,000.")
  expect not screen.press("u").contains("swapped") and screen.app.decision() == offices()

  text = screen.press("6000\r")
  expect text.contains("Worst │ 6,000") and not text.contains("swapped")
}

type Digit = Int where 0 <= it <= 3
type Entries = List<(Digit, Bool)> where it.size <= 12

// Each entry goes to the next field down, through a new concern's questions and then by editing.
test "there's a notice just when an entry changes a field that wasn't typed in" (entries: Entries) {
  var screen = open(Decision.new())
  _ = screen.press("cLight\r")
  for (digit, ends_with_tab) in entries {
    if screen.app.prompt is none and screen.app.field is :setting(_, :limit) {
      _ = screen.press("kk")
    }

    (field, before) = (screen.app.field, copy screen.app.decision())
    text = screen.press("{digit * 5}{if ends_with_tab { "\t" } else { "\r" }}")
    after = screen.app.decision()
    others = Setting.all.map(setting => Field.setting(0, setting)).filter(other => other != field)
    if others.all(other => fields.text(after, other) == fields.text(before, other)) {
      expect screen.app.notice == ""
    } else {
      was = before.concerns[0].useful
      ends = "Worst is {number(was.best)}, Best is {number(was.worst)}"
      expect text.contains("Worst and Best can't be equal, so they swapped: {ends}.\n")
    }
  }
}

test "a number is edited without its commas" {
  var screen = open(offices())
  expect screen.press("\r\x7f\r").contains("│ 400 25 130")
}

test "x removes an option, and the other scores stay as they were" {
  var screen = open(offices())
  text = screen.press("x")
  expect text.contains("Removed the option Canal House.")
  expect text.contains("★ 1 A Old Mill 53.5") and text.contains("2 B Station Loft 52.0")
}

test "x in a concern's settings removes that concern" {
  var screen = open(offices())
  expect screen.press("kx").contains("Name │ Travel time Room size")
  expect screen.press("xxjxxxx").contains("There are no options yet.")
}

test "x removes the row or the column that the cursor is in" {
  var screen = open(offices())
  expect screen.press("jlxkkx").contains("Name │ Rent Room size")
  expect screen.app.decision().options.map(option => option.name)
    == ["Canal House", "Station Loft", "Glass Tower"]
}

test "u undoes each change in turn, and r redoes it" {
  var screen = open(offices())
  _ = screen.press("1\rxkkx")
  changed = copy screen.app.decision()
  expect screen.selection("uuu") == "4,000" and screen.app.decision() == offices()
  expect screen.press("u").contains("nothing to undo")
  expect screen.press("rrrr").contains("nothing to redo") and screen.app.decision() == changed
}

test "a new change leaves nothing to redo, but an entry that changes nothing isn't one" {
  var screen = open(offices())
  expect screen.press("xu\r\rr").contains("A Old Mill")
  expect screen.press("u1\rr").contains("nothing to redo")
}

test "[ and ] move the weight of the cursor's column, and the winner flips where the strip said" {
  var screen = open(offices())
  expect screen.press("l").contains("-8.01 → B")
  expect screen.press("[".repeat(7)).contains("★ 1 A Canal House")
  expect screen.press("[").contains("No winner: Canal House and Old Mill tie")
  expect screen.press("[").contains("★ 1 B Old Mill")
  expect screen.press("[".repeat(30) + "]").contains("Weight │ 50 (70%) 1 (1%) 20 (28%)")
}

test "the largest weight can't be raised" {
  var screen = open(offices())
  expect screen.press("kkkk92233720368547758\rk]").contains("can't go any higher")
}

test "s sorts the rows by rank" {
  var screen = open(offices())
  _ = screen.press("jj3000\rs")
  expect screen.app.decision().options.map(option => option.name)
    == ["Station Loft", "Canal House", "Old Mill", "Glass Tower"]
}

const some_keys: List<Text> = [
  "h", "j", "k", "l", "oa\r", "cb\r", "x", "u", "r", "s", "[", "]", "\r", "\t", "\x1b", "\x7f",
  "0\r", "10\r", "-3", "<=5\r", "?",
]

test "any keys keep the cursor on the table, and can all be undone" (choices: List<u8>) {
  var screen = open(offices())
  for choice in choices.first_items(60) {
    _ = screen.press(some_keys[choice % some_keys.size])
    expect cursor.is_in(screen.app.decision(), screen.app.field)
  }

  for _ in 0..60 { screen.app.undo() }
  expect screen.app.decision() == offices()
}
