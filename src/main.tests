// Starting the whole program. saver.tests, export.tests, keyboard.tests and ending.tests go on from
// there.
import json
import server/scenarios { read_file, run_command, write_file }
import ./decision { Concern }
import ./runs { decision_in, press, press_and_pause, quit, start, start_on_offices }
import ./samples { decision_of, offices, plain }

with scenarios

// Runs the steps on a simulated machine that has the real main, and where waiting takes no time.
pub fn scene(steps: fn()) { scenarios.run(main, autostart: false, steps) }

test "a file that has twins opens with a notice, and keeps its names" {
  scene(() => {
    var twins = decision_of(
      [Concern { name: "Rent" }, Concern { name: "Rent" }],
      [("Ash", [1, 2]), ("Birch", [3, 4]), ("Birch", [5, 6]), ("Ash", [7, 8])],
    )
    compact = json.encode(twins)  // A save would indent it.
    write_file("office.json", compact)
    first = start()
    press(first, "", "More than one option is called Birch.")
    expect read_file("office.json") == compact

    press(first, "9\r", "Rent for Birch: ")
    twins.set_value(0, 0, plain(9))
    expect decision_in("office.json") == twins
    press(first, "jh\r\x15Cedar\r\r\x15Elm\r", "Elm wins")
    expect quit(first) == 0

    press(start(), "", "More than one concern is called Rent.")
  })
}

test "a file that isn't a decision is left alone" {
  scene(() => {
    text = each(
      "shopping list",
      `{"name": "some package"}`,
      `{"options": [{"name": "a", "values": [1]}]}`,
      `{"concerns": [{"name": "x", "weight": -1}]}`,
      `{"concerns": [{"name": "x", "useful": {"worst": 1, "best": 1}}]}`,
      `{"concerns": [{"name": "x", "weight": 0.001}]}`,
      `{"concerns": [{"name": "x"}], "options": [{"name": "a", "values": [0.0000001]}]}`,
      `{"concerns": [{"name": "x", "limit": {"at_mots": 5}}]}`,
    )
    write_file("office.json", text)
    ran = run_command("office.json")
    expect ran.exit_code == 1 and ran.stderr.contains("can't read a decision")
    expect read_file("office.json") == text
  })
}

test "a run that has no terminal says so" {
  scene(() => {
    ran = run_command("office.json")
    expect ran.exit_code == 1 and ran.stderr.contains("can't use the terminal")
  })
}

test "a command that has nothing to act on says so, and changes nothing" {
  scene(() => {
    program = start_on_offices()
    press(program, "h]", "Go to a concern's column to move its weight.")
    press(program, "\x1b[5~x", "Go to an option's row or a concern's settings to remove it.")
    press(program, "u", "There's nothing to undo.")
    expect read_file("office.json") == storage.contents(offices())
  })
}

test "q and ? close the help, and only the next q quits" {
  scene(() => {
    program = start_on_offices()
    for closing_key in ["q", "?"] {
      expect press_and_pause(program, "?").contains("A strip shows")
      expect not press_and_pause(program, closing_key).contains("A strip shows")
      expect program.exit_code() is none
    }

    expect quit(program) == 0
  })
}
