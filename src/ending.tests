// How a run of the whole program ends, and where its work is then.
import tasks
import unix
import server/scenarios { HostProcess, main_host, read_file, start_command, write_file }
import ./decision { Decision }
import ./main { scene }
import ./runs {
  decision_in, file_has, file_names, fresh_export, offices_at_4200, press, quit, screen,
  stalled_save, start, start_and_export, start_on_offices, verdict_at_4200,
}
import ./samples { offices, offices_with, plain }

with scenarios

test "Ctrl-C isn't a success" {
  scene(() => {
    program = start()
    program.type_text("\x03")
    expect program.wait_for_exit(5s) == 130
  })
}

test "after SIGTERM the work is saved, and the terminal is put back" {
  scene(() => {
    program = start()
    press(program, "oBarn\r", "Barn wins")
    program.signal(:term)
    expect program.wait_for_exit(10s) == 143 and program.terminal_output().contains("\x1b[?1049l")
    expect decision_in("office.json").options[0].name == "Barn"
  })
}

test "a save that failed is tried once more at the end" {
  scene(() => {
    program = start_on_offices()
    main_host().edit_disk(disk => disk.free_bytes = 0)
    press(program, "1\r", "Not saved")

    main_host().edit_disk(disk => disk.free_bytes = 1 << 20)
    expect quit(program) == 0 and decision_in("office.json").options[0].values[0] == plain(1)
  })
}

type WayToEnd = q | ctrl_c | sigterm | hangup

// Ends a run that has unsaved work, which has to be in a copy afterward.
fn expect_copy_after(way: WayToEnd, program: HostProcess, work: Decision) {
  match way {
    :q => program.type_text("q")
    :ctrl_c => program.type_text("\x03")
    :sigterm => program.signal(:term)
    :hangup => program.signal(:hup)
  }

  expect program.wait_for_exit(10s) is some(code) and code != 0
  expect program.terminal_output().contains("your version is in unsaved-decision-1.json")
  expect decision_in("unsaved-decision-1.json") == work
}

test "however a run ends, work that its file wouldn't take is kept in a copy" {
  scene(() => {
    program = start_on_offices()
    write_file("office.json", "theirs")
    press(program, "777\r", "Not saved")
    expect_copy_after(each(WayToEnd.all), program, offices_with(0, 0, plain(777)))
    expect read_file("office.json") == "theirs"
  })
}

test "however and whenever a run ends during a stalled save, the work goes to a copy" {
  scene(() => {
    program = start_on_offices()
    scenarios.set_disk_fault(:stalled("office.json"))
    program.type_text("4200\r")
    _ = tasks.sleep(each(1s, 4s, 6s))
    expect_copy_after(each(WayToEnd.all), program, offices_at_4200())
    scenarios.set_disk_fault(:ok)
  })
}

test "no signals cut short the last save and its copy" (picks: [u8; 4]) {
  scene(() => {
    program = start_on_offices()
    scenarios.set_disk_fault(:stalled("office.json"))
    press(program, "4200\r", stalled_save)
    program.type_text("q")
    signals: [unix.SignalKind; 4] = [:int, :term, :hup, :quit]
    for pick in picks {
      _ = tasks.sleep(500ms)
      program.signal(signals[pick % signals.size])
    }

    expect program.wait_for_exit(10s) is some(code) and code > 128
    expect decision_in("unsaved-decision-1.json") == offices_at_4200()
    scenarios.set_disk_fault(:ok)
  })
}

test "a FILE in another folder has its copy and its export in the working folder" {
  scene(() => {
    write_file("team/office.json", storage.contents(offices()))
    program = start_command("team/office.json", has_terminal: true)
    press(program, "", "q quit")
    press(program, "e\r", "Exported to office.md.")
    write_file("team/office.json", storage.contents(offices()) + "\n")
    press(program, "4200\r", "Not saved")
    expect screen(program)
      .replace("\n", " ")
      .contains(
        "Not saved: something else has changed the file. Quit to save your version as a copy."
      )

    expect quit(program) == 1
      and program.terminal_output().contains(
        "howclose: couldn't save team/office.json, so your version is in unsaved-decision-1.json"
      )
    expect decision_in("unsaved-decision-1.json") == offices_at_4200()
    expect file_has("office.md", verdict_at_4200)
    expect file_names() == ["office.md", "team/office.json", "unsaved-decision-1.json"]
  })
}

test "work that can't be saved anywhere is printed" {
  scene(() => {
    program = start_on_offices()
    main_host().edit_disk(disk => disk.free_bytes = 0)
    press(program, "777\r", "Not saved")
    expect quit(program) == 1 and program.terminal_output().contains("777.000000")
    expect decision_in("office.json") == offices()
  })
}

test "work that can't be saved is printed even if the first try at printing fails" {
  scene(() => {
    program = start_on_offices()
    main_host().edit_disk(disk => disk.free_bytes = 0)
    press(program, "777\r", "Not saved")
    simulate(replay: "error(Stdout.write_unbuffered, 1, failed(other))", () => {
      expect quit(program) == 1 and program.terminal_output().contains("777.000000")
    })
  })
}

test "a warning that a quick exit would hide is printed too" {
  scene(() => {
    program = start_and_export()
    write_file("office.md", "minutes")
    (key, code) = each(("q", 0), ("\x03", 130))
    program.type_text("4200\r{key}")
    expect program.wait_for_exit(5s) == code and decision_in("office.json") == offices_at_4200()
    expect program.terminal_output().contains("howclose: office.md is no longer kept up to date.")
  })
}

test "a signal in the middle of a change leaves both files up to date" {
  scene(() => {
    program = start_and_export()
    scenarios.set_disk_fault(:slow(200ms))
    program.type_text("4200\r")
    _ = tasks.sleep(100ms * each(1..10))
    program.signal(:hup)
    expect program.wait_for_exit(10s) == 129 and decision_in("office.json") == offices_at_4200()
    expect read_file("office.md") == fresh_export(offices_at_4200())
  })
}

test "whatever fails, the file stays whole, and an exit says where the work is" {
  scene(() => {
    var edited = offices()
    edited.set_value(0, 0, plain(777))
    program = start_on_offices()
    var code: Int? = none
    simulate(() => {
      program.type_text("777\rq")
      code = program.wait_for_exit(1m)
    })

    in_file = decision_in("office.json")
    expect in_file == offices() or in_file == edited
    output = program.terminal_output()
    match code {
      // After SIGTERM the code is 143, whether or not the save worked.
      some(1 | 143) if output.contains("your version is in unsaved-decision-1.json") =>
        expect decision_in("unsaved-decision-1.json") == edited
      some(1 | 143) if output.contains("printed above") => expect output.contains("777.000000")
      // A panic in the view puts the entry back in its prompt, where the q goes too.
      none | some(143) if screen(program).contains("Rent (EUR): 777q") => {}
      some(0 | 143) => expect in_file == edited
      else => expect code == 137  // It was killed, or the power failed.
    }
  })
}

test "whatever fails, the export stays whole, and an exit says if it's behind" {
  scene(() => {
    program = start_and_export()
    var code: Int? = none
    simulate(() => {
      program.type_text("4200\rq")
      code = program.wait_for_exit(1m)
    })

    is_current = read_file("office.md") == fresh_export(offices_at_4200())
    expect is_current or read_file("office.md") == fresh_export(offices())
    if code == 137 { return }  // It was killed, or the power failed.

    // A panic during the update mustn't put the entry back in its prompt.
    expect not screen(program).contains("Rent (EUR): 4200q")

    // Standard error may fail too, so this looks at what was sent to it.
    sent = Stderr.write.calls.map(call => call.args.bytes.utf8_lossy()).join("")
    is_stopped_before_any_key = code == 143
      and screen(program).contains("Exported to")
      and decision_in("office.json") == offices()
      and not sent.contains("couldn't save")
    expect is_current or sent.contains("office.md is no longer kept") or is_stopped_before_any_key
  })
}
