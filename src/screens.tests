// Runs the view with no terminal, for several modules' tests.
import extra/term_ui as ui
import extra/tui
import ./app { App }
import ./decision { Decision }
import ./view

pub data Screen { app: App, session: ui.Session, save_problem: Text? = none }

pub fn open(take decision: Decision, size: (Int, Int) = (80, 24)) -> Screen {
  Screen { app: App.new(decision), session: ui.Session.new(size) }
}

pub fn Screen.frame_after(edit self, keys: Str) -> tui.Frame {
  @session.send_keys(keys)
  @session.render((edit provider) => with ui.View = edit provider {
    view.show(edit @app, @save_problem)
  })
}

// Types the keys, and returns the screen's text with each run of spaces as one.
pub fn Screen.press(edit self, keys: Str) -> Text {
  @frame_after(keys).text().lines().map(line => line.words().list().join(" ")).join("\n")
}

pub fn Screen.selection(edit self, keys: Str) -> Text {
  ui.highlighted_text(@frame_after(keys)).trim()
}

// The words at the right of the divider, on the first line that begins with the label.
pub fn words_beside(label: Str, text: Str) -> List<Text> {
  line = text.lines().first_where(line => line.starts_with(label)) else panic("there's no {label}")
  (line.cut_text("│").1 else "").words().map(word => copy word)
}
