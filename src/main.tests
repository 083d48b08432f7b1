import json
import sim
import tasks
import unix
import server/scenarios {
  HostProcess, becomes_true, main_host, read_file, remove_file, run_command, start_command,
  write_file,
}
import ./decision { Concern, Decision }
import ./runs {
  Steps, act_on_both, decision_in, file_has, file_names, first_verdict, fresh_export,
  offices_at_4200, press, press_and_pause, quit, screen, stale_warning, stalled_save, start,
  start_and_export, start_on_offices, verdict_at_4200,
}
import ./samples { decision_of, offices, offices_with, plain }
import ./screens

with scenarios

// Runs the steps on a simulated machine that has the real main, and where waiting takes no time.
pub fn scene(steps: fn()) { scenarios.run(main, autostart: false, steps) }

test "each change is saved at once, and is there the next time" {
  scene(() => {
    first = start()
    press(first, "oBarn\r", "Barn wins")
    first.signal(:kill)

    second = start()
    press(second, "", "Barn wins")
    expect quit(second) == 0
  })
}

test "an estimate is there the next time, with all that was said of it" {
  scene(() => {
    first = start_on_offices()
    press(first, "jl42 to 50\rk", "Travel time for Old Mill: Old Mill wins up to 39.66.")
    before = screen(first)
    expect before.contains("42–50") and quit(first) == 0

    second = start()
    press(second, "jl", before)
  })
}

test "an undo and a redo are saved at once too" {
  scene(() => {
    program = start_on_offices()
    press(program, "x", "Old Mill wins with")
    press(program, "u", "Canal House wins with")
    expect decision_in("office.json") == offices()

    press(program, "r", "Old Mill wins with")
    expect decision_in("office.json").options == offices().options[1..]
  })
}

type DiskEvent = fill_disk | free_disk

test "after any keys the file has what's shown, or the screen says that it hasn't" (
  steps: Steps<DiskEvent>,
) {
  scene(() => {
    program = start_on_offices()
    var shown = screens.open(offices()), is_full = false
    for step in steps {
      match step {
        :act(action) => _ = act_on_both(program, edit shown, action)
        :meet(event) => {
          is_full = event is :fill_disk
          main_host().edit_disk(disk => disk.free_bytes = if is_full { 0 } else { 1 << 20 })
        }
      }

      _ = tasks.sleep(3s)
      is_warned = screen(program).contains("Not saved")
      expect is_full or not is_warned
      expect is_warned or decision_in("office.json") == shown.app.decision()
    }
  })
}

type WayToEnd = q | ctrl_c | sigterm | hangup

// Ends a run that has unsaved work, which has to be in a copy afterward.
fn expect_copy_after(way: WayToEnd, program: HostProcess, work: Decision) {
  match way {
    :q => program.type_text("q")
    :ctrl_c => program.type_text("\x03")
    :sigterm => program.signal(:term)
    :hangup => program.signal(:hup)
  }

  expect program.wait_for_exit(10s) is some(code) and code != 0
  expect program.terminal_output().contains("your version is in unsaved-decision-1.json")
  expect decision_in("unsaved-decision-1.json") == work
}

test "however it ends, work that its file wouldn't take is kept in a copy" {
  scene(() => {
    program = start_on_offices()
    write_file("office.json", "theirs")
    press(program, "777\r", "Not saved")
    expect_copy_after(each(WayToEnd.all), program, offices_with(0, 0, plain(777)))
    expect read_file("office.json") == "theirs"
  })
}

test "whatever fails, the file stays whole, and an exit says where the work is" {
  scene(() => {
    var edited = offices()
    edited.set_value(0, 0, plain(777))
    program = start_on_offices()
    var code: Int? = none
    simulate(() => {
      program.type_text("777\rq")
      code = program.wait_for_exit(1m)
    })

    in_file = decision_in("office.json")
    expect in_file == offices() or in_file == edited
    output = program.terminal_output()
    match code {
      // After SIGTERM the code is 143, whether or not the save worked.
      some(1 | 143) if output.contains("your version is in unsaved-decision-1.json") =>
        expect decision_in("unsaved-decision-1.json") == edited
      some(1 | 143) if output.contains("printed above") => expect output.contains("777.000000")
      // A panic in the view puts the entry back in its prompt, where the q goes too.
      none | some(143) if screen(program).contains("Rent (EUR): 777q") => {}
      some(0 | 143) => expect in_file == edited
      else => expect code == 137  // It was killed, or the power failed.
    }
  })
}

test "a change that's typed just before q is saved" {
  scene(() => {
    program = start_on_offices()
    program.type_text("1\r")
    expect quit(program) == 0 and decision_in("office.json").options[0].values[0] == plain(1)
  })
}

test "looking at a decision writes nothing" {
  scene(() => {
    expect quit(start()) == 0 and read_file("office.json") is none
  })
}

test "a file that has twins opens with a notice, and keeps its names" {
  scene(() => {
    var twins = decision_of(
      [Concern { name: "Rent" }, Concern { name: "Rent" }],
      [("Ash", [1, 2]), ("Birch", [3, 4]), ("Birch", [5, 6]), ("Ash", [7, 8])],
    )
    compact = json.encode(twins)  // A save would indent it.
    write_file("office.json", compact)
    first = start()
    press(first, "", "More than one option is called Birch.")
    expect read_file("office.json") == compact

    press(first, "9\r", "Rent for Birch: ")
    twins.set_value(0, 0, plain(9))
    expect decision_in("office.json") == twins
    press(first, "jh\r\x15Cedar\r\r\x15Elm\r", "Elm wins")
    expect quit(first) == 0

    press(start(), "", "More than one concern is called Rent.")
  })
}

test "of two people who edit one file at once, neither loses their work" {
  scene(() => {
    (first, second) = (start_on_offices(), start())
    write_file("unsaved-decision-1.json", "from another day")
    first.type_text("1\r")
    second.type_text("2\r")
    expect becomes_true(5s, () => (screen(first) + screen(second)).contains("Not saved"))
    codes = (quit(first), quit(second))

    in_file = decision_in("office.json").options[0].values[0]
    in_copy = decision_in("unsaved-decision-2.json").options[0].values[0]
    expect (codes, in_file, in_copy) == ((0, 1), plain(1), plain(2))
      or (codes, in_file, in_copy) == ((1, 0), plain(2), plain(1))
    expect read_file("unsaved-decision-1.json") == "from another day"
  })
}

test "a save that fails is shown, and tried again" {
  scene(() => {
    program = start_on_offices()
    main_host().edit_disk(disk => disk.free_bytes = 0)
    press(program, "1\r", "Not saved")

    main_host().edit_disk(disk => disk.free_bytes = 1 << 20)
    expect becomes_true(5s, () => not screen(program).contains("Not saved"))
    expect decision_in("office.json").options[0].values[0] == plain(1)
  })
}

test "a save that failed is tried once more at the end" {
  scene(() => {
    program = start_on_offices()
    main_host().edit_disk(disk => disk.free_bytes = 0)
    press(program, "1\r", "Not saved")

    main_host().edit_disk(disk => disk.free_bytes = 1 << 20)
    expect quit(program) == 0 and decision_in("office.json").options[0].values[0] == plain(1)
  })
}

test "work that can't be saved anywhere is printed" {
  scene(() => {
    program = start_on_offices()
    main_host().edit_disk(disk => disk.free_bytes = 0)
    press(program, "777\r", "Not saved")
    expect quit(program) == 1 and program.terminal_output().contains("777.000000")
    expect decision_in("office.json") == offices()
  })
}

test "it is even if the first try at printing fails" {
  scene(() => {
    program = start_on_offices()
    main_host().edit_disk(disk => disk.free_bytes = 0)
    press(program, "777\r", "Not saved")
    simulate(replay: "error(Stdout.write_unbuffered, 1, failed(other))", () => {
      expect quit(program) == 1 and program.terminal_output().contains("777.000000")
    })
  })
}

test "a file that isn't a decision is left alone" {
  scene(() => {
    text = each(
      "shopping list",
      `{"name": "some package"}`,
      `{"options": [{"name": "a", "values": [1]}]}`,
      `{"concerns": [{"name": "x", "weight": -1}]}`,
      `{"concerns": [{"name": "x", "useful": {"worst": 1, "best": 1}}]}`,
      `{"concerns": [{"name": "x", "weight": 0.001}]}`,
      `{"concerns": [{"name": "x"}], "options": [{"name": "a", "values": [0.0000001]}]}`,
      `{"concerns": [{"name": "x", "limit": {"at_mots": 5}}]}`,
    )
    write_file("office.json", text)
    ran = run_command("office.json")
    expect ran.exit_code == 1 and ran.stderr.contains("can't read a decision")
    expect read_file("office.json") == text
  })
}

test "Ctrl-C isn't a success" {
  scene(() => {
    program = start()
    program.type_text("\x03")
    expect program.wait_for_exit(5s) == 130
  })
}

test "it says so if there's no terminal" {
  scene(() => {
    ran = run_command("office.json")
    expect ran.exit_code == 1 and ran.stderr.contains("can't use the terminal")
  })
}

test "after SIGTERM the work is saved, and the terminal is put back" {
  scene(() => {
    program = start()
    press(program, "oBarn\r", "Barn wins")
    program.signal(:term)
    expect program.wait_for_exit(10s) == 143 and program.terminal_output().contains("\x1b[?1049l")
    expect decision_in("office.json").options[0].name == "Barn"
  })
}

test "e exports the table as it's shown" {
  scene(() => {
    program = start_on_offices()
    verdict = "Old Mill wins with 63.5, 6.0 ahead of Canal House."
    press(program, "j3000\r", verdict)
    press(program, "e\r", "Exported to office.md.")
    expect read_file("office.md") is some(text) and text.contains(verdict)
  })
}

test "an export asks before it replaces a file" {
  scene(() => {
    write_file("office.md", "minutes")
    program = start_on_offices()
    press(program, "e\r", "office.md is already there.")
    press(program, "\rnl", "Travel time for Canal House: ")
    expect read_file("office.md") == "minutes"

    press(program, "e\ry", "Exported to office.md.")
    expect read_file("office.md") is some(text) and text.starts_with("# Which office?")
  })
}

test "only y lets an export replace a file" {
  scene(() => {
    write_file("office.md", "minutes")
    program = start_on_offices()
    press(program, "e\r", "office.md is already there.")
    program.type_text(each("\x1b", "\r", " ", "\t", "e", "q", "\x03"))
    _ = tasks.sleep(1s)
    expect read_file("office.md") == "minutes"
  })
}

test "an export that can't be made says why" {
  scene(() => {
    program = start_on_offices()
    press(program, "e\x15office.json\ry", "")
    press(program, "e\r", "that's the file that the decision is kept in")
    press(program, "e\x15../office.md\r", "give a name with no folder")
    main_host().edit_disk(disk => disk.free_bytes = 0)
    press(program, "e\x15full.md\r", "Not exported: \"./full.md\"")
    expect decision_in("office.json") == offices() and read_file("full.md") is none
  })
}

test "an export doesn't take the place of a FILE that has yet to be written" {
  scene(() => {
    program = start()
    press(program, "e\x15office.json\r", "that's the file that the decision is kept in")
    press(program, "oBarn\r", "Barn wins")
    expect quit(program) == 0 and decision_in("office.json").options[0].name == "Barn"
  })
}

test "an export follows a change, an undo and a redo, without a word" {
  scene(() => {
    program = start_and_export()
    first = read_file("office.md")
    press(program, "4200\r", verdict_at_4200)
    expect file_has("office.md", verdict_at_4200) and not screen(program).contains("office.md")

    press(program, "u", first_verdict)
    expect read_file("office.md") == first

    program.type_text("rq")
    expect program.wait_for_exit(5s) == 0 and file_has("office.md", verdict_at_4200)
  })
}

test "an update leaves a notice and a run of questions alone" {
  scene(() => {
    program = start_and_export()
    press(program, "x", "Removed the option Canal House. Press u to undo.")
    expect file_has("office.md", "Old Mill wins with 53.5, 1.5 ahead of Station Loft.")

    press(program, "uoBarn\r3000\r", "Barn, Travel time (min):")
    expect file_has(
      "office.md",
      "No winner yet: Barn (50.0–100.0) and Canal House (57.5) are in the running. "
        + "Fill in Travel time for Barn.",
    )

    press(program, "35\r100\r", "Barn wins with 69.0")
    expect file_has("office.md", "Barn wins with 69.0, 11.5 ahead of Canal House.")
  })
}

test "only the latest export that was written is kept up" {
  scene(() => {
    write_file("minutes.md", "minutes")
    program = start_on_offices()
    press(program, "e\x15before.md\r", "Exported to before.md.")
    press(program, "e\x15after.md\r", "Exported to after.md.")
    press(program, "e\x15third.md\x1b", "Rent for Canal House: ")
    press(program, "e\x15office.json\r", "that's the file that the decision is kept in")
    press(program, "e\x15minutes.md\rn", "Rent for Canal House: ")
    main_host().edit_disk(disk => disk.denied = ["denied.md"])
    press(program, "e\x15denied.md\r", "Not exported")

    press(program, "4200\r", verdict_at_4200)
    expect file_has("after.md", verdict_at_4200)
    expect read_file("before.md") == fresh_export(offices())
    expect read_file("third.md") is none and read_file("minutes.md") == "minutes"
  })
}

test "e asks its two questions of the export that's kept up too" {
  scene(() => {
    program = start_and_export()
    press(program, "e", "Export to: office.md")
    press(program, "\r", "office.md is already there.")
    press(program, "{each("y", "n")}4200\r", verdict_at_4200)
    expect file_has("office.md", verdict_at_4200)
  })
}

test "a change brings back an export that was deleted, but a move doesn't" {
  scene(() => {
    program = start_and_export()
    remove_file("office.md")
    press(program, "j", "Rent for Old Mill: ")
    expect read_file("office.md") is none

    verdict = "Canal House wins with 57.4, 3.7 ahead of Old Mill."
    press(program, "]", verdict)
    expect file_has("office.md", verdict)
  })
}

test "a new run keeps no export up" {
  scene(() => {
    expect quit(start_and_export()) == 0
    program = start()
    press(program, "4200\r", verdict_at_4200)
    expect not screen(program).contains("up to date")
    expect quit(program) == 0 and read_file("office.md") == fresh_export(offices())
  })
}

test "an update that fails is the last, and its warning stays until an export" {
  scene(() => {
    program = start_and_export()

    // The decision is small enough for this, and its report isn't.
    main_host().edit_disk(disk => disk.max_file_size = 1500)
    press(program, "4200\r", stale_warning)
    expect decision_in("office.json") == offices_at_4200()

    main_host().edit_disk(disk => disk.max_file_size = 1 << 20)
    press(program, "lu", first_verdict)
    expect screen(program).contains(stale_warning)
    press(program, "]e\x15office.json\r", "Not exported")
    expect screen(program).contains(stale_warning)
    expect read_file("office.md") == fresh_export(offices())

    press(program, "ue\x15second.md\r", "Exported to second.md.")
    expect not screen(program).contains("no longer")
    press(program, "4200\r", verdict_at_4200)
    expect file_has("second.md", verdict_at_4200)
  })
}

test "that warning goes beneath Not saved, outlasts it, and leaves the exit code" {
  scene(() => {
    program = start_and_export()
    main_host().edit_disk(disk => disk.free_bytes = 0)
    press(program, "4200\r", stale_warning)
    both = screen(program)
    expect both.lines()[1].starts_with("Not saved") and both.lines()[2] == stale_warning

    main_host().edit_disk(disk => disk.free_bytes = 1 << 20)
    expect becomes_true(5s, () => screen(program).lines()[1] == stale_warning)
    expect quit(program) == 0
  })
}

test "an export follows a change that couldn't be saved" {
  scene(() => {
    program = start_and_export()
    write_file("office.json", "theirs")
    press(program, "4200\r", "Not saved")
    expect read_file("office.md") == fresh_export(offices_at_4200())
  })
}

test "an update doesn't replace what somebody else has written" {
  scene(() => {
    program = start_and_export()
    ours = fresh_export(offices())
    theirs = each<Text>("", "minutes", ours + "Agreed.", ours.replace("Which", "Whose"))
    write_file("office.md", theirs)
    press(program, "4200\r", stale_warning)
    expect read_file("office.md") == theirs and decision_in("office.json") == offices_at_4200()

    press(program, "e\ryu", first_verdict)
    expect read_file("office.md") == ours and not screen(program).contains("no longer")
  })
}

test "of two runs that keep up one export at once, the one that loses it is told" {
  scene(() => {
    (first, second) = (start_and_export(), start())
    press(second, "e\ry", "Exported to office.md.")

    // A pause of seconds would rightly make an update give up, whoever else is writing.
    sim.set_max_delay(50ms)
    simulate(only: [], () => {
      first.type_text("1\r")
      press(second, "2\r", "wins with 82.5")
      press(first, "", "wins with 82.5")
    })

    is_first_told = screen(first).contains(stale_warning)
    expect screen(second).contains(stale_warning) != is_first_told
    rent = if is_first_told { plain(2) } else { plain(1) }
    expect read_file("office.md") == fresh_export(offices_with(0, 0, rent))
  })
}

test "an export on a disk that has hung holds up neither the save nor the keys" {
  scene(() => {
    program = start_and_export()
    scenarios.set_disk_fault(:stalled("office.md"))
    program.type_text("4200\r")
    expect becomes_true(1s, () => decision_in("office.json") == offices_at_4200())

    press(program, "", stale_warning)
    press(program, "u", first_verdict)
    expect quit(program) == 0 and decision_in("office.json") == offices()
  })
}

test "a warning that a quick exit would hide is printed too" {
  scene(() => {
    program = start_and_export()
    write_file("office.md", "minutes")
    (key, code) = each(("q", 0), ("\x03", 130))
    program.type_text("4200\r{key}")
    expect program.wait_for_exit(5s) == code and decision_in("office.json") == offices_at_4200()
    expect program.terminal_output().contains("howclose: office.md is no longer kept up to date.")
  })
}

test "a signal in the middle of a change leaves both files up to date" {
  scene(() => {
    program = start_and_export()
    scenarios.set_disk_fault(:slow(200ms))
    program.type_text("4200\r")
    _ = tasks.sleep(100ms * each(1..10))
    program.signal(:hup)
    expect program.wait_for_exit(10s) == 129 and decision_in("office.json") == offices_at_4200()
    expect read_file("office.md") == fresh_export(offices_at_4200())
  })
}

test "whatever fails, the export stays whole, and an exit says if it's behind" {
  scene(() => {
    program = start_and_export()
    var code: Int? = none
    simulate(() => {
      program.type_text("4200\rq")
      code = program.wait_for_exit(1m)
    })

    is_current = read_file("office.md") == fresh_export(offices_at_4200())
    expect is_current or read_file("office.md") == fresh_export(offices())
    if code == 137 { return }  // It was killed, or the power failed.

    // A panic during the update mustn't put the entry back in its prompt.
    expect not screen(program).contains("Rent (EUR): 4200q")

    // Standard error may fail too, so this looks at what was sent to it.
    sent = Stderr.write.calls.map(call => call.args.bytes.utf8_lossy()).join("")
    is_stopped_before_any_key = code == 143
      and screen(program).contains("Exported to")
      and decision_in("office.json") == offices()
      and not sent.contains("couldn't save")
    expect is_current or sent.contains("office.md is no longer kept") or is_stopped_before_any_key
  })
}

type ExportEvent = export_again | delete | overwrite | break_disk | mend_disk

test "after any change the export is as a fresh one, unless it met trouble" (
  steps: Steps<ExportEvent>,
) {
  scene(() => {
    program = start_and_export()
    var shown = screens.open(offices()), is_broken = false, is_kept = true
    var in_file: Text? = fresh_export(offices())
    for step in steps {
      match step {
        :act(action) => if act_on_both(program, edit shown, action) {
          if is_broken or in_file == "theirs" { is_kept = false }
          if is_kept { in_file = fresh_export(shown.app.decision()) }
        }
        :meet(:export_again) => {
          program.type_text("e\ry")
          if not is_broken {
            (is_kept, in_file) = (true, fresh_export(shown.app.decision()))
          }
        }
        :meet(:delete) => {
          if in_file is not none { remove_file("office.md") }
          in_file = none
        }
        :meet(:overwrite) => {
          write_file("office.md", "theirs")
          in_file = "theirs"
        }
        :meet(:break_disk | :mend_disk) => {
          is_broken = step is :meet(:break_disk)
          main_host().edit_disk(disk => disk.denied = if is_broken { ["office.md"] } else { [] })
        }
      }

      _ = tasks.sleep(1s)
      expect decision_in("office.json") == shown.app.decision()
      expect read_file("office.md") == in_file
      expect screen(program).contains(stale_warning) != is_kept
    }
  })
}

test "Alt-Backspace, Alt-X and Alt-B neither close an entry nor change a rent" {
  scene(() => {
    program = start_on_offices()
    _ = press_and_pause(program, "oBarn Lofy")
    expect press_and_pause(program, "\x1b\x7f").contains("New option: Barn")
    expect not press_and_pause(program, "\x1b").contains("New option")
    expect press_and_pause(program, "\x1bx").contains(first_verdict)

    _ = press_and_pause(program, "\r")
    expect press_and_pause(program, "\x1bb").contains("Rent (EUR): 4000")
    expect not press_and_pause(program, "\x1b").contains("Rent (EUR)")
    expect quit(program) == 0 and decision_in("office.json") == offices()
  })
}

// The keys that lead to each thing that takes keys, and some words that it shows.
const places: [(Str, Str); 7] = [
  ("]]u", "Rent for Canal House: "),  // There's something to undo and something to redo.
  ("12", "Canal House, Rent (EUR):"),
  ("oBarn", "New option:"),
  ("cLight\r", "Light, unit:"),
  ("e", "Export to:"),
  ("e\r", "office.md is already there."),
  ("?", "A strip shows"),
]

// A terminal sends Alt as an Esc in front of the key, or as a 3 inside the key's sequence.
fn every_key_with_alt() -> List<Text> {
  var keys = List<Text>.filled_by(128, code => "\x1b{Char(u8(code))}")
  keys.extend(["\x1bé", "\x1b≤", "\x1b\x1b[Z"])
  for last in "ABCDFHPQRS".chars {
    keys.extend(["\x1b\x1bO{last}", "\x1b\x1b[{last}", "\x1b[1;3{last}"])
  }

  for number in 1..=6 { keys.extend(["\x1b\x1b[{number}~", "\x1b[{number};3~"]) }
  keys
}

test "no key with Alt does anything, anywhere, but edit an entry's text" {
  scene(() => {
    (way_there, words) = each(places)
    write_file("office.md", "minutes")
    program = start_on_offices()
    before = press_and_pause(program, way_there)
    saved = read_file("office.json")
    expect before.contains(words)

    for key in every_key_with_alt() {
      after = press_and_pause(program, key)
      expect after.contains(words) and program.exit_code() is none
      expect after.cut_text(words).0 == before.cut_text(words).0
      expect after == before or words.ends_with(":")
      expect read_file("office.json") == saved and read_file("office.md") == "minutes"
    }
  })
}

const verdict_at_both = "Old Mill wins with 55.2, 2.7 ahead of Canal House."

fn offices_at_4200_and_3333() -> Decision {
  var changed = offices_at_4200()
  changed.set_value(1, 0, plain(3333))
  changed
}

test "a save that stalls is shown, holds up no more keys, and is made in the end" {
  scene(() => {
    program = start_on_offices()
    scenarios.set_disk_fault(:stalled("office.json"))
    program.type_text("4200\r")
    _ = tasks.sleep(2.9s)
    expect not screen(program).contains("Not saved")
    expect becomes_true(1s, () => screen(program).contains(stalled_save))
    expect screen(program).contains(verdict_at_4200)

    // These go on through several more tries.
    for _ in 0..40 {
      expect press_and_pause(program, "j").contains("Rent for Station Loft: ")
      expect press_and_pause(program, "k").contains("Rent for Old Mill: ")
    }

    expect press_and_pause(program, "3333\r").contains(verdict_at_both)
    expect screen(program).contains(stalled_save)

    scenarios.set_disk_fault(:ok)
    expect becomes_true(5s, () => not screen(program).contains("Not saved"))
    expect decision_in("office.json") == offices_at_4200_and_3333() and quit(program) == 0
  })
}

test "however and whenever it ends during a stalled save, the work goes to a copy" {
  scene(() => {
    program = start_on_offices()
    scenarios.set_disk_fault(:stalled("office.json"))
    program.type_text("4200\r")
    _ = tasks.sleep(each(1s, 4s, 6s))
    expect_copy_after(each(WayToEnd.all), program, offices_at_4200())
    scenarios.set_disk_fault(:ok)
  })
}

test "an export by e gives up on a stalled disk, and isn't made later or kept up" {
  scene(() => {
    write_file("office.md", "minutes")
    program = start_on_offices()
    press(program, "e\r", "office.md is already there.")
    scenarios.set_disk_fault(:stalled("office.md"))
    program.type_text("y")
    stalled_export = "Not exported: the disk isn't answering."
    expect becomes_true(4s, () => screen(program).contains(stalled_export))

    verdict = "Canal House wins with 74.2, 20.7 ahead of Old Mill."
    expect press_and_pause(program, "3333\r").contains(verdict)
    expect decision_in("office.json") == offices_with(0, 0, plain(3333))

    scenarios.set_disk_fault(:ok)
    press(program, "u", first_verdict)
    expect not screen(program).contains("up to date")
    expect quit(program) == 0 and read_file("office.md") == "minutes"
  })
}

test "if the save and the update both stall, both warnings come in 4 seconds" {
  scene(() => {
    program = start_and_export()
    scenarios.set_disk_fault(:stalled("."))
    program.type_text("4200\r")
    expect becomes_true(4s, () => screen(program).contains("{stalled_save}\n{stale_warning}"))
    scenarios.set_disk_fault(:ok)
    expect quit(program) == 0 and decision_in("office.json") == offices_at_4200()
  })
}

test "no signals cut short the last save and its copy" (picks: [u8; 4]) {
  scene(() => {
    program = start_on_offices()
    scenarios.set_disk_fault(:stalled("office.json"))
    press(program, "4200\r", stalled_save)
    program.type_text("q")
    signals: [unix.SignalKind; 4] = [:int, :term, :hup, :quit]
    for pick in picks {
      _ = tasks.sleep(500ms)
      program.signal(signals[pick % signals.size])
    }

    expect program.wait_for_exit(10s) is some(code) and code > 128
    expect decision_in("unsaved-decision-1.json") == offices_at_4200()
    scenarios.set_disk_fault(:ok)
  })
}

test "a command that has nothing to act on says so, and changes nothing" {
  scene(() => {
    program = start_on_offices()
    press(program, "h]", "Go to a concern's column to move its weight.")
    press(program, "\x1b[5~x", "Go to an option's row or a concern's settings to remove it.")
    press(program, "u", "There's nothing to undo.")
    expect read_file("office.json") == storage.contents(offices())
  })
}

test "q and ? close the help, and only the next q quits" {
  scene(() => {
    program = start_on_offices()
    for closing_key in ["q", "?"] {
      expect press_and_pause(program, "?").contains("A strip shows")
      expect not press_and_pause(program, closing_key).contains("A strip shows")
      expect program.exit_code() is none
    }

    expect quit(program) == 0
  })
}

fn pasted(text: Str) -> Text { "\x1b[200~{text}\x1b[201~" }

test "a paste does nothing on the table, and its tab is a space in an entry" {
  scene(() => {
    program = start_on_offices()
    before = press_and_pause(program, "")
    expect press_and_pause(program, pasted("4200")) == before
    expect decision_in("office.json") == offices()

    press(program, "o{pasted("New\tBarn")}\r", "New Barn, Rent (EUR):")
    press(program, "3000\t35\t100\t", "New Barn wins with 69.0, 11.5 ahead of Canal House.")
  })
}

test "an export with a blank name is refused, and nothing is written" {
  scene(() => {
    program = start_on_offices()
    press(program, "e\x15\r", "A name can't be blank.")
    expect screen(program).contains("Export to:")

    _ = press_and_pause(program, "\x1b")
    expect quit(program) == 0 and file_names() == ["office.json"]
  })
}

test "a FILE in another folder has its copy and its export in the working folder" {
  scene(() => {
    write_file("team/office.json", storage.contents(offices()))
    program = start_command("team/office.json", has_terminal: true)
    press(program, "", "q quit")
    press(program, "e\r", "Exported to office.md.")
    write_file("team/office.json", storage.contents(offices()) + "\n")
    press(program, "4200\r", "Not saved")
    expect screen(program)
      .replace("\n", " ")
      .contains(
        "Not saved: something else has changed the file. Quit to save your version as a copy."
      )

    expect quit(program) == 1
      and program.terminal_output().contains(
        "howclose: couldn't save team/office.json, so your version is in unsaved-decision-1.json"
      )
    expect decision_in("unsaved-decision-1.json") == offices_at_4200()
    expect file_has("office.md", verdict_at_4200)
    expect file_names() == ["office.md", "team/office.json", "unsaved-decision-1.json"]
  })
}

test "Alt-B, Alt-D and Alt-F move and rub out by words in an entry" {
  scene(() => {
    program = start_on_offices()
    press(program, "oBig Old Barn\x1bb\x1bb\x1bdRed\x1bfs\r", "Big Red Barns, Rent (EUR):")
  })
}
