// Drives the real program on a simulated machine, for several modules' tests. Call these inside
// `main.scene`.
import json
import tasks
import extra/tui
import server/scenarios {
  HostProcess, becomes_true, main_host, read_file, start_command, write_file,
}
import ./analysis { Analysis }
import ./decision { Decision }
import ./report
import ./samples { offices, offices_with, plain }
import ./screens { Screen }
import ./storage

pub const first_verdict = "Canal House wins with 57.5, 4.0 ahead of Old Mill."
pub const verdict_at_4200 = "Old Mill wins with 53.5, 1.0 ahead of Canal House."
pub const stalled_save = "Not saved: the disk isn't answering."
pub const stale_warning = "office.md is no longer kept up to date. Press e to export again."

// What the program shows, or last showed before it put the terminal back.
pub fn screen(program: HostProcess) -> Text {
  var pane = tui.Pane.new(100, 30, 0)
  _ = pane.push(program.terminal_output().cut_text("\x1b[?1049l").0.bytes)
  pane.frame(0).text()
}

// Types the keys, and waits for the screen to show the text.
pub fn press(program: HostProcess, keys: Str, expected: Str) {
  program.type_text(keys)
  expect becomes_true(5s, () => screen(program).contains(expected))
}

// Leaves a pause after the keys, so that an Esc at their end is a key of its own.
pub fn press_and_pause(program: HostProcess, keys: Str) -> Text {
  program.type_text(keys)
  _ = tasks.sleep(200ms)
  screen(program)
}

pub fn start() -> HostProcess {
  program = start_command("office.json", has_terminal: true)
  press(program, "", "q quit")
  program
}

pub fn start_on_offices() -> HostProcess {
  write_file("office.json", storage.contents(offices()))
  start()
}

pub fn start_and_export() -> HostProcess {
  program = start_on_offices()
  press(program, "e\r", "Exported to office.md. It's kept up to date until you quit.")
  program
}

pub fn quit(program: HostProcess) -> Int? {
  program.type_text("q")
  program.wait_for_exit(5s)
}

pub fn decision_in(path: Str) -> Decision {
  json.decode_saved<Decision>(read_file(path) else panic("{path} is missing"))
}

pub fn file_has(path: Str, sentence: Str) -> Bool {
  read_file(path) is some(text) and text.contains(sentence)
}

pub fn file_names() -> List<Text> {
  var names = List<Text>()
  main_host().edit_disk(disk => names = disk.files.keys())
  names.sorted()
}

pub fn fresh_export(decision: Decision) -> Text { report.markdown(Analysis.new(decision)) }

pub fn offices_at_4200() -> Decision { offices_with(0, 0, plain(4200)) }

// Each of these leaves no prompt open, wherever the cursor is.
pub table Action | keys: Str {
  go_up          | "kkk"
  go_down        | "jj"
  go_right       | "l"
  enter          | "7\r"
  blank          | "\x7f"
  add_option     | "oBarn\r\x1b"
  add_concern    | "cLight\r\x1b"
  remove         | "x"
  raise          | "]"
  sort           | "s"
  undo           | "u"
  redo           | "r"
}

// A generated run: what the user does, among the events that one test is about.
pub type Step<Event> = act(Action) | meet(Event)
pub type Steps<Event> = List<Step<Event>> where it.size <= 12

// Types an action into the program, and into a screen that has no disk, which then has the decision
// that the program should have. Returns whether that has changed.
pub fn act_on_both(program: HostProcess, edit shown: Screen, action: Action) -> Bool {
  before = copy shown.app.decision()
  program.type_text(action.keys)
  _ = shown.press(action.keys)
  shown.app.decision() != before
}
