// Exports by e, and then their updates, in the whole program. report.tests has what they say.
import sim
import tasks
import server/scenarios { becomes_true, main_host, read_file, remove_file, write_file }
import ./main { scene }
import ./runs {
  Steps, act_on_both, decision_in, file_has, file_names, first_verdict, fresh_export,
  offices_at_4200, press, press_and_pause, quit, screen, stale_warning, stalled_save, start,
  start_and_export, start_on_offices, verdict_at_4200,
}
import ./samples { offices, offices_with, plain }
import ./screens

with scenarios

expect usual_name("office.json") == "office.md" and usual_name("../team/office") == "office.md"

test "e exports the table as it's shown" {
  scene(() => {
    program = start_on_offices()
    verdict = "Old Mill wins with 63.5, 6.0 ahead of Canal House."
    press(program, "j3000\r", verdict)
    press(program, "e\r", "Exported to office.md.")
    expect read_file("office.md") is some(text) and text.contains(verdict)
  })
}

test "an export asks before it replaces a file" {
  scene(() => {
    write_file("office.md", "minutes")
    program = start_on_offices()
    press(program, "e\r", "office.md is already there.")
    press(program, "\rnl", "Travel time for Canal House: ")
    expect read_file("office.md") == "minutes"

    press(program, "e\ry", "Exported to office.md.")
    expect read_file("office.md") is some(text) and text.starts_with("# Which office?")
  })
}

test "only y lets an export replace a file" {
  scene(() => {
    write_file("office.md", "minutes")
    program = start_on_offices()
    press(program, "e\r", "office.md is already there.")
    program.type_text(each("\x1b", "\r", " ", "\t", "e", "q", "\x03"))
    _ = tasks.sleep(1s)
    expect read_file("office.md") == "minutes"
  })
}

test "an export with a blank name is refused, and nothing is written" {
  scene(() => {
    program = start_on_offices()
    press(program, "e\x15\r", "A name can't be blank.")
    expect screen(program).contains("Export to:")

    _ = press_and_pause(program, "\x1b")
    expect quit(program) == 0 and file_names() == ["office.json"]
  })
}

test "an export that can't be made says why" {
  scene(() => {
    program = start_on_offices()
    press(program, "e\x15office.json\ry", "")
    press(program, "e\r", "that's the file that the decision is kept in")
    press(program, "e\x15../office.md\r", "give a name with no folder")
    main_host().edit_disk(disk => disk.free_bytes = 0)
    press(program, "e\x15full.md\r", "Not exported: \"./full.md\"")
    expect decision_in("office.json") == offices() and read_file("full.md") is none
  })
}

test "an export doesn't take the place of a FILE that has yet to be written" {
  scene(() => {
    program = start()
    press(program, "e\x15office.json\r", "that's the file that the decision is kept in")
    press(program, "oBarn\r", "Barn wins")
    expect quit(program) == 0 and decision_in("office.json").options[0].name == "Barn"
  })
}

test "an export by e gives up on a stalled disk, and isn't made later or kept up" {
  scene(() => {
    write_file("office.md", "minutes")
    program = start_on_offices()
    press(program, "e\r", "office.md is already there.")
    scenarios.set_disk_fault(:stalled("office.md"))
    program.type_text("y")
    stalled_export = "Not exported: the disk isn't answering."
    expect becomes_true(4s, () => screen(program).contains(stalled_export))

    verdict = "Canal House wins with 74.2, 20.7 ahead of Old Mill."
    expect press_and_pause(program, "3333\r").contains(verdict)
    expect decision_in("office.json") == offices_with(0, 0, plain(3333))

    scenarios.set_disk_fault(:ok)
    press(program, "u", first_verdict)
    expect not screen(program).contains("up to date")
    expect quit(program) == 0 and read_file("office.md") == "minutes"
  })
}

test "an export follows a change, an undo and a redo, without a word" {
  scene(() => {
    program = start_and_export()
    first = read_file("office.md")
    press(program, "4200\r", verdict_at_4200)
    expect file_has("office.md", verdict_at_4200) and not screen(program).contains("office.md")

    press(program, "u", first_verdict)
    expect read_file("office.md") == first

    program.type_text("rq")
    expect program.wait_for_exit(5s) == 0 and file_has("office.md", verdict_at_4200)
  })
}

test "an update leaves a notice and a run of questions alone" {
  scene(() => {
    program = start_and_export()
    press(program, "x", "Removed the option Canal House. Press u to undo.")
    expect file_has("office.md", "Old Mill wins with 53.5, 1.5 ahead of Station Loft.")

    press(program, "uoBarn\r3000\r", "Barn, Travel time (min):")
    expect file_has(
      "office.md",
      "No winner yet: Barn (50.0–100.0) and Canal House (57.5) are in the running. "
        + "Fill in Travel time for Barn.",
    )

    press(program, "35\r100\r", "Barn wins with 69.0")
    expect file_has("office.md", "Barn wins with 69.0, 11.5 ahead of Canal House.")
  })
}

test "only the latest export that was written is kept up" {
  scene(() => {
    write_file("minutes.md", "minutes")
    program = start_on_offices()
    press(program, "e\x15before.md\r", "Exported to before.md.")
    press(program, "e\x15after.md\r", "Exported to after.md.")
    press(program, "e\x15third.md\x1b", "Rent for Canal House: ")
    press(program, "e\x15office.json\r", "that's the file that the decision is kept in")
    press(program, "e\x15minutes.md\rn", "Rent for Canal House: ")
    main_host().edit_disk(disk => disk.denied = ["denied.md"])
    press(program, "e\x15denied.md\r", "Not exported")

    press(program, "4200\r", verdict_at_4200)
    expect file_has("after.md", verdict_at_4200)
    expect read_file("before.md") == fresh_export(offices())
    expect read_file("third.md") is none and read_file("minutes.md") == "minutes"
  })
}

test "e asks its two questions of the export that's kept up too" {
  scene(() => {
    program = start_and_export()
    press(program, "e", "Export to: office.md")
    press(program, "\r", "office.md is already there.")
    press(program, "{each("y", "n")}4200\r", verdict_at_4200)
    expect file_has("office.md", verdict_at_4200)
  })
}

test "a change brings back an export that was deleted, but a move doesn't" {
  scene(() => {
    program = start_and_export()
    remove_file("office.md")
    press(program, "j", "Rent for Old Mill: ")
    expect read_file("office.md") is none

    verdict = "Canal House wins with 57.4, 3.7 ahead of Old Mill."
    press(program, "]", verdict)
    expect file_has("office.md", verdict)
  })
}

test "a new run keeps no export up" {
  scene(() => {
    expect quit(start_and_export()) == 0
    program = start()
    press(program, "4200\r", verdict_at_4200)
    expect not screen(program).contains("up to date")
    expect quit(program) == 0 and read_file("office.md") == fresh_export(offices())
  })
}

test "an export follows a change that couldn't be saved" {
  scene(() => {
    program = start_and_export()
    write_file("office.json", "theirs")
    press(program, "4200\r", "Not saved")
    expect read_file("office.md") == fresh_export(offices_at_4200())
  })
}

test "an update that fails is the last, and its warning stays until an export" {
  scene(() => {
    program = start_and_export()

    // The decision is small enough for this, and its report isn't.
    main_host().edit_disk(disk => disk.max_file_size = 1500)
    press(program, "4200\r", stale_warning)
    expect decision_in("office.json") == offices_at_4200()

    main_host().edit_disk(disk => disk.max_file_size = 1 << 20)
    press(program, "lu", first_verdict)
    expect screen(program).contains(stale_warning)
    press(program, "]e\x15office.json\r", "Not exported")
    expect screen(program).contains(stale_warning)
    expect read_file("office.md") == fresh_export(offices())

    press(program, "ue\x15second.md\r", "Exported to second.md.")
    expect not screen(program).contains("no longer")
    press(program, "4200\r", verdict_at_4200)
    expect file_has("second.md", verdict_at_4200)
  })
}

test "an update's warning goes beneath Not saved, outlasts it, and leaves the exit code" {
  scene(() => {
    program = start_and_export()
    main_host().edit_disk(disk => disk.free_bytes = 0)
    press(program, "4200\r", stale_warning)
    both = screen(program)
    expect both.lines()[1].starts_with("Not saved") and both.lines()[2] == stale_warning

    main_host().edit_disk(disk => disk.free_bytes = 1 << 20)
    expect becomes_true(5s, () => screen(program).lines()[1] == stale_warning)
    expect quit(program) == 0
  })
}

test "an update doesn't replace what somebody else has written" {
  scene(() => {
    program = start_and_export()
    ours = fresh_export(offices())
    theirs = each<Text>("", "minutes", ours + "Agreed.", ours.replace("Which", "Whose"))
    write_file("office.md", theirs)
    press(program, "4200\r", stale_warning)
    expect read_file("office.md") == theirs and decision_in("office.json") == offices_at_4200()

    press(program, "e\ryu", first_verdict)
    expect read_file("office.md") == ours and not screen(program).contains("no longer")
  })
}

test "of two runs that keep up one export at once, the one that loses it is told" {
  scene(() => {
    (first, second) = (start_and_export(), start())
    press(second, "e\ry", "Exported to office.md.")

    // A pause of seconds would rightly make an update give up, whoever else is writing.
    sim.set_max_delay(50ms)
    simulate(only: [], () => {
      first.type_text("1\r")
      press(second, "2\r", "wins with 82.5")
      press(first, "", "wins with 82.5")
    })

    is_first_told = screen(first).contains(stale_warning)
    expect screen(second).contains(stale_warning) != is_first_told
    rent = if is_first_told { plain(2) } else { plain(1) }
    expect read_file("office.md") == fresh_export(offices_with(0, 0, rent))
  })
}

test "an export on a disk that has hung holds up neither the save nor the keys" {
  scene(() => {
    program = start_and_export()
    scenarios.set_disk_fault(:stalled("office.md"))
    program.type_text("4200\r")
    expect becomes_true(1s, () => decision_in("office.json") == offices_at_4200())

    press(program, "", stale_warning)
    press(program, "u", first_verdict)
    expect quit(program) == 0 and decision_in("office.json") == offices()
  })
}

test "if the save and the update both stall, both warnings come in 4 seconds" {
  scene(() => {
    program = start_and_export()
    scenarios.set_disk_fault(:stalled("."))
    program.type_text("4200\r")
    expect becomes_true(4s, () => screen(program).contains("{stalled_save}\n{stale_warning}"))
    scenarios.set_disk_fault(:ok)
    expect quit(program) == 0 and decision_in("office.json") == offices_at_4200()
  })
}

type ExportEvent = export_again | delete | overwrite | break_disk | mend_disk

test "after any change the export is as a fresh one, unless it met trouble" (
  steps: Steps<ExportEvent>,
) {
  scene(() => {
    program = start_and_export()
    var shown = screens.open(offices()), is_broken = false, is_kept = true
    var in_file: Text? = fresh_export(offices())
    for step in steps {
      match step {
        :act(action) => if act_on_both(program, edit shown, action) {
          if is_broken or in_file == "theirs" { is_kept = false }
          if is_kept { in_file = fresh_export(shown.app.decision()) }
        }
        :meet(:export_again) => {
          program.type_text("e\ry")
          if not is_broken {
            (is_kept, in_file) = (true, fresh_export(shown.app.decision()))
          }
        }
        :meet(:delete) => {
          if in_file is not none { remove_file("office.md") }
          in_file = none
        }
        :meet(:overwrite) => {
          write_file("office.md", "theirs")
          in_file = "theirs"
        }
        :meet(:break_disk | :mend_disk) => {
          is_broken = step is :meet(:break_disk)
          main_host().edit_disk(disk => disk.denied = if is_broken { ["office.md"] } else { [] })
        }
      }

      _ = tasks.sleep(1s)
      expect decision_in("office.json") == shown.app.decision()
      expect read_file("office.md") == in_file
      expect screen(program).contains(stale_warning) != is_kept
    }
  })
}
