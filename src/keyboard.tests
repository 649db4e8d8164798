// Runs the whole interface with no terminal, for the screens' tests.
import extra/term_ui as ui
import extra/tui { Frame }
import ./app { App }

pub const up = "\x1b[A"
pub const down = "\x1b[B"
pub const right = "\x1b[C"
pub const left = "\x1b[D"
pub const back_tab = "\x1b[Z"
pub const page_down = "\x1b[6~"

pub fn frame_after(keys: Str, size: (Int, Int) = (80, 24)) -> Frame {
  var app = App.new(), session = ui.Session.new(size)
  session.send_keys(keys)
  session.render((edit provider) => with ui.View = edit provider { app.show() })
}

// The text on the screen after these keys.
pub fn after(keys: Str, size: (Int, Int) = (80, 24)) -> Text { frame_after(keys, size).text() }
