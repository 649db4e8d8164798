// Runs the whole interface with no terminal, for the screens' tests.
import extra/term_ui as ui
import extra/tui { Frame }
import ./app { App }

pub const up = "\x1b[A"
pub const down = "\x1b[B"
pub const right = "\x1b[C"
pub const left = "\x1b[D"
pub const back_tab = "\x1b[Z"
pub const page_down = "\x1b[6~"

// The program, from its start, on a screen of this size.
pub data Running { app: App, session: ui.Session }

pub fn Running.new(size: (Int, Int) = (80, 24)) -> Running {
  Running { app: App.new(), session: ui.Session.new(size) }
}

// Returns the screen after these keys.
pub fn Running.press(edit self, keys: Str) -> ignorable Frame {
  @session.send_keys(keys)
  @session.render((edit provider) => with ui.View = edit provider { @app.show() })
}

pub fn frame_after(keys: Str, size: (Int, Int) = (80, 24)) -> Frame {
  var running = Running(size)
  running.press(keys)
}

// The text on the screen after these keys.
pub fn after(keys: Str, size: (Int, Int) = (80, 24)) -> Text { frame_after(keys, size).text() }

// The numbers that are drawn in this colour, from the lowest.
pub fn pages_in(colour: tui.Color, frame: Frame) -> List<Int> {
  runs = frame.runs().flat_map(row => row.filter(run => run.style.color == colour))
  text = runs.map(run => run.text).join(" ")
  text.bytes.split_where(byte => not byte.is_digit()).filter_map(it => it.to_int()).sorted()
}

// The keys that go from the first screen to the findings for a copy, whose list is pasted.
pub fn to_findings(gatherings: Int, listed: Str) -> Text {
  "{up}{up}{gatherings}\t\t\t\x1b[200~{listed}\x1b[201~\r"
}

// Of 20 octavo gatherings, 3 and 11 are misfolded, and the last lacks a leaf.
pub const three_faults = "1-32 41-48 33-40 49-160 165-168 161-164 173-176 169-172 177-318"

// The keys that type an octavo's layout so that it folds into 9-16 1-8, and return to Sheet.
pub const misimposed = "\t\t15\r2\r3\r14\r10\r7\r6\r11\r13\r4\r1\r16\r12\r5\r8\r9\r\t\t\t\t"
