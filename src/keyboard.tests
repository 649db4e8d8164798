// Runs the whole interface with no terminal, for the screens' tests.
import extra/term_ui as ui
import extra/tui { Frame }
import ./app { App }
import ./shape { Format }

pub const up = "\x1b[A"
pub const down = "\x1b[B"
pub const right = "\x1b[C"
pub const left = "\x1b[D"
pub const back_tab = "\x1b[Z"
pub const page_up = "\x1b[5~"
pub const page_down = "\x1b[6~"
pub const home_key = "\x1b[H"
pub const end_key = "\x1b[F"
pub const escape = "\x1b"
pub const backspace = "\x7f"

// The program takes this all at once, and doesn't judge the list at each of its keys.
pub fn pasted(text: Str) -> Text { "\x1b[200~{text}\x1b[201~" }

// These go from Sheet, where the program starts, to another screen.
pub const to_folds = "\t"
pub const to_layout = "\t\t"
pub const to_copy = "\t\t\t"
pub const to_steps = back_tab
pub fn to_findings(listed: Str) -> Text { "{to_copy}{listed}\r" }

const sheet_lines: List<Text> = [
  "Format", "Leaves across", "Leaves down", "Cut off", "Sheets", "Gatherings", "First page",
]

fn position_of(line: Str) -> Int { sheet_lines.find(line) else panic("Sheet has no such line") }

// Goes from Sheet's first line to this one, by the shorter way round.
pub fn to_line(line: Str) -> Text {
  (below, above) = (position_of(line), sheet_lines.size - position_of(line))
  if below < above { down.repeat(below) } else { up.repeat(above) }
}

// The keys from here on set up a book. Each starts and ends on Sheet's first line, so they can be
// put one after another.
pub fn with_number(line: Str, number: Int) -> Text {
  "{to_line(line)}{number}\r{up.repeat(position_of(line) + 1)}"
}

// The format is reached from the usual octavo.
pub fn set_up(format: Format, gatherings: Int = 1) -> Text {
  steps = Int(format) - Int(Format.octavo)
  arrows = if steps < 0 { left.repeat(-steps) } else { right.repeat(steps) }
  if gatherings == 1 { arrows } else { arrows + with_number("Gatherings", gatherings) }
}

pub fn own_sheet(across: Int, deep: Int) -> Text {
  with_number("Leaves across", across) + with_number("Leaves down", deep)
}

pub const first_fold_behind = "{to_folds} {back_tab}"

// Types these pages over the start of the layout, in reading order.
pub fn with_layout(pages: Str) -> Text {
  "{to_layout}{pages.replace(" ", "\r")}\r{back_tab}{back_tab}"
}

// An octavo's layout that folds into 9-16 1-8.
pub const misimposed = with_layout("15 2 3 14 10 7 6 11 13 4 1 16 12 5 8 9")

// An octavo's layout starts with page 7, which then trades places with this one.
pub fn page_7_traded_with(page: Int) -> Text { with_layout("{page}") }

// The program, from its start, on a screen of this size.
pub data Running { app: App, session: ui.Session }

pub fn Running.new(size: (Int, Int) = (80, 24)) -> Running {
  Running { app: App.new(), session: ui.Session.new(size) }
}

// Returns the screen after these keys.
pub fn Running.press(edit self, keys: Str) -> ignorable Frame {
  @session.send_keys(keys)
  @session.render((edit provider) => with ui.View = edit provider { @app.show() })
}

pub fn frame_after(keys: Str, size: (Int, Int) = (80, 24)) -> Frame {
  var running = Running(size)
  running.press(keys)
}

// The text on the screen after these keys.
pub fn after(keys: Str, size: (Int, Int) = (80, 24)) -> Text { frame_after(keys, size).text() }

// A picture's lines, without the blanks at their ends.
pub fn lines_of(frame: Frame) -> List<Text> {
  frame.text().lines().map(line => Text(line.trim_end()))
}

pub fn numbers_in(text: Str) -> List<Int> {
  text.bytes.split_where(byte => not byte.is_digit()).filter_map(it => it.to_int())
}

// The numbers that are drawn in this colour, from the lowest.
pub fn pages_in(colour: tui.Color, frame: Frame) -> List<Int> {
  runs = frame.runs().flat_map(row => row.filter(run => run.style.color == colour))
  numbers_in(runs.map(run => run.text).join(" ")).sorted()
}

// Of 20 octavo gatherings, 3 and 11 are misfolded, and the last lacks a leaf.
pub const three_faults = "1-32 41-48 33-40 49-160 165-168 161-164 173-176 169-172 177-318"

pub const to_three_faults = set_up(:octavo, 20) + to_findings(three_faults)
