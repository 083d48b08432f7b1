// These tests run the real main on a simulated machine, where waiting takes no time.
import json
import tasks
import extra/tui
import server/scenarios {
  HostProcess, becomes_true, main_host, read_file, run_command, start_command, write_file,
}
import ./decision { Concern, Decision }
import ./samples { decision_of, offices, plain }
import ./screens

// What the program shows, or last showed before it put the terminal back.
fn screen(program: HostProcess) -> Text {
  var pane = tui.Pane.new(100, 30, 0)
  _ = pane.push(program.terminal_output().cut_text("\x1b[?1049l").0.bytes)
  pane.frame(0).text()
}

// Types the keys, and waits for the screen to show the text.
fn press(program: HostProcess, keys: Str, expected: Str) {
  program.type_text(keys)
  expect becomes_true(5s, () => screen(program).contains(expected))
}

fn start() -> HostProcess {
  program = start_command("office.json", has_terminal: true)
  press(program, "", "q quit")
  program
}

fn start_on_offices() -> HostProcess {
  write_file("office.json", storage.contents(offices()))
  start()
}

fn quit(program: HostProcess) -> Int? {
  program.type_text("q")
  program.wait_for_exit(5s)
}

fn decision_in(path: Str) -> Decision {
  json.decode_saved<Decision>(read_file(path) else panic("{path} is missing"))
}

test "each change is saved at once, and is there the next time" with scenarios {
  scenarios.run(main, autostart: false, () => {
    first = start()
    press(first, "oBarn\r", "Barn wins")
    first.signal(:kill)

    second = start()
    press(second, "", "Barn wins")
    expect quit(second) == 0
  })
}

test "an estimate is there the next time, with all that was said of it" with scenarios {
  scenarios.run(main, autostart: false, () => {
    first = start_on_offices()
    press(first, "jl42 to 50\rk", "Travel time for Old Mill: Old Mill wins up to 39.66.")
    before = screen(first)
    expect before.contains("42–50") and quit(first) == 0

    second = start()
    press(second, "jl", before)
  })
}

test "an undo and a redo are saved at once too" with scenarios {
  scenarios.run(main, autostart: false, () => {
    program = start_on_offices()
    press(program, "x", "Old Mill wins with")
    press(program, "u", "Canal House wins with")
    expect decision_in("office.json") == offices()

    press(program, "r", "Old Mill wins with")
    expect decision_in("office.json").options == offices().options[1..]
  })
}

// Each of these leaves no prompt open, wherever the cursor is.
table Action  | keys: Str {
  go_up       | "kkk"
  go_down     | "jj"
  go_right    | "l"
  enter       | "7\r"
  blank       | "\x7f"
  add_option  | "oBarn\r\x1b"
  add_concern | "cLight\r\x1b"
  remove      | "x"
  raise       | "]"
  sort        | "s"
  undo        | "u"
  redo        | "r"
}

type Step = act(Action) | fill_disk | free_disk
type Steps = List<Step> where it.size <= 12

test "after any keys the file has what's shown, or the screen says that it hasn't" (steps: Steps)
    with scenarios {
  scenarios.run(main, autostart: false, () => {
    program = start_on_offices()
    var shown = screens.open(offices()), is_full = false
    for step in steps {
      match step {
        :act(action) => {
          program.type_text(action.keys)
          _ = shown.press(action.keys)
        }
        :fill_disk | :free_disk => {
          is_full = step is :fill_disk
          main_host().edit_disk(disk => disk.free_bytes = if is_full { 0 } else { 1 << 20 })
        }
      }

      _ = tasks.sleep(time_between_retries + 1s)
      is_warned = screen(program).contains("Not saved")
      expect is_full or not is_warned
      expect is_warned or decision_in("office.json") == shown.app.decision()
    }
  })
}

test "however it ends, work that its file wouldn't take is kept in a copy" with scenarios {
  scenarios.run(main, autostart: false, () => {
    program = start_on_offices()
    write_file("office.json", "theirs")
    press(program, "777\r", "Not saved")
    match each(0..4) {
      0 => program.type_text("q")
      1 => program.type_text("\x03")
      2 => program.signal(:term)
      else => program.signal(:hup)
    }

    expect program.wait_for_exit(10s) is some(code) and code != 0
    expect program.terminal_output().contains("your version is in unsaved-decision-1.json")
    expect decision_in("unsaved-decision-1.json").options[0].values[0] == plain(777)
    expect read_file("office.json") == "theirs"
  })
}

test "whatever fails, the file stays whole, and an exit says where the work is" with scenarios {
  scenarios.run(main, autostart: false, () => {
    var edited = offices()
    edited.set_value(0, 0, plain(777))
    program = start_on_offices()
    var code: Int? = none
    simulate(() => {
      program.type_text("777\rq")
      code = program.wait_for_exit(1m)
    })

    in_file = decision_in("office.json")
    expect in_file == offices() or in_file == edited
    output = program.terminal_output()
    match code {
      // After SIGTERM the code is 143, whether or not the save worked.
      some(1 | 143) if output.contains("your version is in unsaved-decision-1.json") =>
        expect decision_in("unsaved-decision-1.json") == edited
      some(1 | 143) if output.contains("printed above") => expect output.contains("777.000000")
      // A panic during the save puts the entry back in its prompt, where the q goes too.
      none | some(143) if screen(program).contains("Rent (EUR): 777q") => {}
      some(0 | 143) => expect in_file == edited
      else => expect code == 137  // It was killed, or the power failed.
    }
  })
}

test "a change that's typed just before q is saved" with scenarios {
  scenarios.run(main, autostart: false, () => {
    program = start_on_offices()
    program.type_text("1\r")
    expect quit(program) == 0 and decision_in("office.json").options[0].values[0] == plain(1)
  })
}

test "looking at a decision writes nothing" with scenarios {
  scenarios.run(main, autostart: false, () => {
    expect quit(start()) == 0 and read_file("office.json") is none
  })
}

test "a file that has twins opens with a notice, and keeps its names" with scenarios {
  scenarios.run(main, autostart: false, () => {
    var twins = decision_of(
      [Concern { name: "Rent" }, Concern { name: "Rent" }],
      [("Ash", [1, 2]), ("Birch", [3, 4]), ("Birch", [5, 6]), ("Ash", [7, 8])],
    )
    compact = json.encode(twins)  // A save would indent it.
    write_file("office.json", compact)
    first = start()
    press(first, "", "More than one option is called Birch.")
    expect read_file("office.json") == compact

    press(first, "9\r", "Rent for Birch: ")
    twins.set_value(0, 0, plain(9))
    expect decision_in("office.json") == twins
    press(first, "jh\r\x15Cedar\r\r\x15Elm\r", "Elm wins")
    expect quit(first) == 0

    press(start(), "", "More than one concern is called Rent.")
  })
}

test "of two people who edit one file at once, neither loses their work" with scenarios {
  scenarios.run(main, autostart: false, () => {
    (first, second) = (start_on_offices(), start())
    write_file("unsaved-decision-1.json", "from another day")
    first.type_text("1\r")
    second.type_text("2\r")
    expect becomes_true(5s, () => (screen(first) + screen(second)).contains("Not saved"))
    codes = (quit(first), quit(second))

    in_file = decision_in("office.json").options[0].values[0]
    in_copy = decision_in("unsaved-decision-2.json").options[0].values[0]
    expect (codes, in_file, in_copy) == ((0, 1), plain(1), plain(2))
      or (codes, in_file, in_copy) == ((1, 0), plain(2), plain(1))
    expect read_file("unsaved-decision-1.json") == "from another day"
  })
}

test "a save that fails is shown, and tried again" with scenarios {
  scenarios.run(main, autostart: false, () => {
    program = start_on_offices()
    main_host().edit_disk(disk => disk.free_bytes = 0)
    press(program, "1\r", "Not saved")

    main_host().edit_disk(disk => disk.free_bytes = 1 << 20)
    expect becomes_true(5s, () => not screen(program).contains("Not saved"))
    expect decision_in("office.json").options[0].values[0] == plain(1)
  })
}

test "a save that failed is tried once more at the end" with scenarios {
  scenarios.run(main, autostart: false, () => {
    program = start_on_offices()
    main_host().edit_disk(disk => disk.free_bytes = 0)
    press(program, "1\r", "Not saved")

    main_host().edit_disk(disk => disk.free_bytes = 1 << 20)
    expect quit(program) == 0 and decision_in("office.json").options[0].values[0] == plain(1)
  })
}

test "work that can't be saved anywhere is printed" with scenarios {
  scenarios.run(main, autostart: false, () => {
    program = start_on_offices()
    main_host().edit_disk(disk => disk.free_bytes = 0)
    press(program, "777\r", "Not saved")
    expect quit(program) == 1 and program.terminal_output().contains("777.000000")
    expect decision_in("office.json") == offices()
  })
}

test "a file that isn't a decision is left alone" with scenarios {
  scenarios.run(main, autostart: false, () => {
    text = each(
      "shopping list",
      `{"name": "some package"}`,
      `{"options": [{"name": "a", "values": [1]}]}`,
      `{"concerns": [{"name": "x", "weight": -1}]}`,
      `{"concerns": [{"name": "x", "useful": {"worst": 1, "best": 1}}]}`,
      `{"concerns": [{"name": "x", "weight": 0.001}]}`,
      `{"concerns": [{"name": "x"}], "options": [{"name": "a", "values": [0.0000001]}]}`,
      `{"concerns": [{"name": "x", "limit": {"at_mots": 5}}]}`,
    )
    write_file("office.json", text)
    ran = run_command("office.json")
    expect ran.exit_code == 1 and ran.stderr.contains("can't read a decision")
    expect read_file("office.json") == text
  })
}

test "Ctrl-C isn't a success" with scenarios {
  scenarios.run(main, autostart: false, () => {
    program = start()
    program.type_text("\x03")
    expect program.wait_for_exit(5s) == 130
  })
}

test "it says so if there's no terminal" with scenarios {
  scenarios.run(main, autostart: false, () => {
    ran = run_command("office.json")
    expect ran.exit_code == 1 and ran.stderr.contains("can't use the terminal")
  })
}

test "after SIGTERM the work is saved, and the terminal is put back" with scenarios {
  scenarios.run(main, autostart: false, () => {
    program = start()
    press(program, "oBarn\r", "Barn wins")
    program.signal(:term)
    expect program.wait_for_exit(10s) == 143 and program.terminal_output().contains("\x1b[?1049l")
    expect decision_in("office.json").options[0].name == "Barn"
  })
}

test "e exports the table as it's shown" with scenarios {
  scenarios.run(main, autostart: false, () => {
    program = start_on_offices()
    verdict = "Old Mill wins with 63.5, 6.0 ahead of Canal House."
    press(program, "j3000\r", verdict)
    press(program, "e\r", "Exported to office.md.")
    expect read_file("office.md") is some(text) and text.contains(verdict)
  })
}

test "an export asks before it replaces a file" with scenarios {
  scenarios.run(main, autostart: false, () => {
    write_file("office.md", "minutes")
    program = start_on_offices()
    press(program, "e\r", "office.md is already there.")
    press(program, "\rnl", "Travel time for Canal House: ")
    expect read_file("office.md") == "minutes"

    press(program, "e\ry", "Exported to office.md.")
    expect read_file("office.md") is some(text) and text.starts_with("# Which office?")
  })
}

test "only y lets an export replace a file" with scenarios {
  scenarios.run(main, autostart: false, () => {
    write_file("office.md", "minutes")
    program = start_on_offices()
    press(program, "e\r", "office.md is already there.")
    program.type_text(each("\x1b", "\r", " ", "\t", "e", "q", "\x03"))
    _ = tasks.sleep(1s)
    expect read_file("office.md") == "minutes"
  })
}

test "an export that can't be made says why" with scenarios {
  scenarios.run(main, autostart: false, () => {
    program = start_on_offices()
    press(program, "e\x15office.json\ry", "")
    press(program, "e\r", "that's the file that the decision is kept in")
    press(program, "e\x15../office.md\r", "give a name with no folder")
    main_host().edit_disk(disk => disk.free_bytes = 0)
    press(program, "e\x15full.md\r", "Not exported: \"./full.md\"")
    expect decision_in("office.json") == offices() and read_file("full.md") is none
  })
}

test "an export doesn't take the place of a FILE that has yet to be written" with scenarios {
  scenarios.run(main, autostart: false, () => {
    program = start()
    press(program, "e\x15office.json\r", "that's the file that the decision is kept in")
    press(program, "oBarn\r", "Barn wins")
    expect quit(program) == 0 and decision_in("office.json").options[0].name == "Barn"
  })
}
