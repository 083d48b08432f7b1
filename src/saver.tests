// Saves, in the whole program. storage.tests has one save by itself.
import tasks
import server/scenarios { becomes_true, main_host, read_file, write_file }
import ./decision { Decision }
import ./main { scene }
import ./runs {
  Steps, act_on_both, decision_in, offices_at_4200, press, press_and_pause, quit, screen,
  stalled_save, start, start_on_offices, verdict_at_4200,
}
import ./samples { offices, plain }
import ./screens

with scenarios

test "each change is saved at once, and is there the next time" {
  scene(() => {
    first = start()
    press(first, "oBarn\r", "Barn wins")
    first.signal(:kill)

    second = start()
    press(second, "", "Barn wins")
    expect quit(second) == 0
  })
}

test "an estimate is there the next time, with all that was said of it" {
  scene(() => {
    first = start_on_offices()
    press(first, "jl42 to 50\rk", "Travel time for Old Mill: Old Mill wins up to 39.66.")
    before = screen(first)
    expect before.contains("42–50") and quit(first) == 0

    second = start()
    press(second, "jl", before)
  })
}

test "an undo and a redo are saved at once too" {
  scene(() => {
    program = start_on_offices()
    press(program, "x", "Old Mill wins with")
    press(program, "u", "Canal House wins with")
    expect decision_in("office.json") == offices()

    press(program, "r", "Old Mill wins with")
    expect decision_in("office.json").options == offices().options[1..]
  })
}

test "a change that's typed just before q is saved" {
  scene(() => {
    program = start_on_offices()
    program.type_text("1\r")
    expect quit(program) == 0 and decision_in("office.json").options[0].values[0] == plain(1)
  })
}

test "looking at a decision writes nothing" {
  scene(() => {
    expect quit(start()) == 0 and read_file("office.json") is none
  })
}

test "a save that fails is shown, and tried again" {
  scene(() => {
    program = start_on_offices()
    main_host().edit_disk(disk => disk.free_bytes = 0)
    press(program, "1\r", "Not saved")

    main_host().edit_disk(disk => disk.free_bytes = 1 << 20)
    expect becomes_true(5s, () => not screen(program).contains("Not saved"))
    expect decision_in("office.json").options[0].values[0] == plain(1)
  })
}

test "of two people who edit one file at once, neither loses their work" {
  scene(() => {
    (first, second) = (start_on_offices(), start())
    write_file("unsaved-decision-1.json", "from another day")
    first.type_text("1\r")
    second.type_text("2\r")
    expect becomes_true(5s, () => (screen(first) + screen(second)).contains("Not saved"))
    codes = (quit(first), quit(second))

    in_file = decision_in("office.json").options[0].values[0]
    in_copy = decision_in("unsaved-decision-2.json").options[0].values[0]
    expect (codes, in_file, in_copy) == ((0, 1), plain(1), plain(2))
      or (codes, in_file, in_copy) == ((1, 0), plain(2), plain(1))
    expect read_file("unsaved-decision-1.json") == "from another day"
  })
}

type DiskEvent = fill_disk | free_disk

test "after any keys the file has what's shown, or the screen says that it hasn't" (
  steps: Steps<DiskEvent>,
) {
  scene(() => {
    program = start_on_offices()
    var shown = screens.open(offices()), is_full = false
    for step in steps {
      match step {
        :act(action) => _ = act_on_both(program, edit shown, action)
        :meet(event) => {
          is_full = event is :fill_disk
          main_host().edit_disk(disk => disk.free_bytes = if is_full { 0 } else { 1 << 20 })
        }
      }

      _ = tasks.sleep(3s)
      is_warned = screen(program).contains("Not saved")
      expect is_full or not is_warned
      expect is_warned or decision_in("office.json") == shown.app.decision()
    }
  })
}

const verdict_at_both = "Old Mill wins with 55.2, 2.7 ahead of Canal House."

fn offices_at_4200_and_3333() -> Decision {
  var changed = offices_at_4200()
  changed.set_value(1, 0, plain(3333))
  changed
}

test "a save that stalls is shown, holds up no more keys, and is made in the end" {
  scene(() => {
    program = start_on_offices()
    scenarios.set_disk_fault(:stalled("office.json"))
    program.type_text("4200\r")
    _ = tasks.sleep(2.9s)
    expect not screen(program).contains("Not saved")
    expect becomes_true(1s, () => screen(program).contains(stalled_save))
    expect screen(program).contains(verdict_at_4200)

    // These go on through several more tries.
    for _ in 0..40 {
      expect press_and_pause(program, "j").contains("Rent for Station Loft: ")
      expect press_and_pause(program, "k").contains("Rent for Old Mill: ")
    }

    expect press_and_pause(program, "3333\r").contains(verdict_at_both)
    expect screen(program).contains(stalled_save)

    scenarios.set_disk_fault(:ok)
    expect becomes_true(5s, () => not screen(program).contains("Not saved"))
    expect decision_in("office.json") == offices_at_4200_and_3333() and quit(program) == 0
  })
}
