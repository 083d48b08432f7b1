// Keys that a terminal sends as several bytes: those with Alt, and pastes.
import extra/tui
import server/scenarios { read_file, write_file }
import ./main { scene }
import ./runs { decision_in, first_verdict, press, press_and_pause, quit, start_on_offices }
import ./samples { offices }

with scenarios

fn keys_in(typed: Str) -> List<tui.Event> {
  var parser = tui.InputParser.new(100), events = List<tui.Event>()
  parser.push(with_escapes_as_alt(typed))
  parser.flush()
  while parser.next() is some(event) { events.push(event) }
  events
}

expect keys_in("a\x1b") == [:key(:char('a'), :plain), :key(:escape, :plain)]
expect keys_in("\x1b[A") == [:key(:up, :plain)]

test "however many Escs come together, they're Alt for the last key" {
  escapes = "\x1b".repeat(each(1..5))
  (last, key) = each<(Str, tui.Key)>(("\x1b", :escape), ("x", :char('x')), ("\x1b[A", :up))
  expect keys_in(escapes + last) == [:key(key, :alt)]
}

test "Alt-Backspace, Alt-X and Alt-B neither close an entry nor change a rent" {
  scene(() => {
    program = start_on_offices()
    _ = press_and_pause(program, "oBarn Lofy")
    expect press_and_pause(program, "\x1b\x7f").contains("New option: Barn")
    expect not press_and_pause(program, "\x1b").contains("New option")
    expect press_and_pause(program, "\x1bx").contains(first_verdict)

    _ = press_and_pause(program, "\r")
    expect press_and_pause(program, "\x1bb").contains("Rent (EUR): 4000")
    expect not press_and_pause(program, "\x1b").contains("Rent (EUR)")
    expect quit(program) == 0 and decision_in("office.json") == offices()
  })
}

test "Alt-B, Alt-D and Alt-F move and rub out by words in an entry" {
  scene(() => {
    program = start_on_offices()
    press(program, "oBig Old Barn\x1bb\x1bb\x1bdRed\x1bfs\r", "Big Red Barns, Rent (EUR):")
  })
}

// The keys that lead to each thing that takes keys, and some words that it shows.
const places: [(Str, Str); 7] = [
  ("]]u", "Rent for Canal House: "),  // There's something to undo and something to redo.
  ("12", "Canal House, Rent (EUR):"),
  ("oBarn", "New option:"),
  ("cLight\r", "Light, unit:"),
  ("e", "Export to:"),
  ("e\r", "office.md is already there."),
  ("?", "A strip shows"),
]

// A terminal sends Alt as an Esc in front of the key, or as a 3 inside the key's sequence.
fn every_key_with_alt() -> List<Text> {
  var keys = List<Text>.filled_by(128, code => "\x1b{Char(u8(code))}")
  keys.extend(["\x1bé", "\x1b≤", "\x1b\x1b[Z"])
  for last in "ABCDFHPQRS".chars {
    keys.extend(["\x1b\x1bO{last}", "\x1b\x1b[{last}", "\x1b[1;3{last}"])
  }

  for number in 1..=6 { keys.extend(["\x1b\x1b[{number}~", "\x1b[{number};3~"]) }
  keys
}

test "no key with Alt does anything, anywhere, but edit an entry's text" {
  scene(() => {
    (way_there, words) = each(places)
    write_file("office.md", "minutes")
    program = start_on_offices()
    before = press_and_pause(program, way_there)
    saved = read_file("office.json")
    expect before.contains(words)

    for key in every_key_with_alt() {
      after = press_and_pause(program, key)
      expect after.contains(words) and program.exit_code() is none
      expect after.cut_text(words).0 == before.cut_text(words).0
      expect after == before or words.ends_with(":")
      expect read_file("office.json") == saved and read_file("office.md") == "minutes"
    }
  })
}

fn pasted(text: Str) -> Text { "\x1b[200~{text}\x1b[201~" }

test "a paste does nothing on the table, and its tab is a space in an entry" {
  scene(() => {
    program = start_on_offices()
    before = press_and_pause(program, "")
    expect press_and_pause(program, pasted("4200")) == before
    expect decision_in("office.json") == offices()

    press(program, "o{pasted("New\tBarn")}\r", "New Barn, Rent (EUR):")
    press(program, "3000\t35\t100\t", "New Barn wins with 69.0, 11.5 ahead of Canal House.")
  })
}
