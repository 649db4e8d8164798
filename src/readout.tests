// Reads back what Findings says, as a bookseller would on a screen of 80 by 24.
import extra/term_ui as ui
import ./keyboard { Running, after, down }

// All that's highlighted in turn, on the way down Findings.
pub fn reached(keys: Str) -> Text {
  var running = Running(), stops = List<Text>()
  var frame = running.press(keys)
  loop {
    stop = ui.highlighted_text(frame).trim_prefix("Findings").words().list().join(" ")
    if stops.last() == stop { return stops.join(" ") }
    stops.push(stop)
    frame = running.press(down)
  }
}

// What's said of each fault, after its number.
pub fn faults_under(headline: Str, keys: Str) -> List<Text> {
  // It's on Findings, and in the status line.
  expect after(keys).count(headline) == 2

  said = reached(keys)
  expect not said.contains("copy")
  said.split_text("Fault ").filter_map(fault => Text((try fault.cut(':').1).trim()))
}

// What's said of an octavo gathering that has its second half first.
pub fn usual_two(number: Int) -> Text {
  name = "gathering {number} (pages {16 * number - 15}-{16 * number})"
  "{name} Any one of 2 mistakes would explain this gathering."
    + " Of 22 tried, this is what gives every page in its place and the same way up:"
    + " 1. In {name}, fold 3 of the sheet was reversed, taking the right half behind the left."
    + " 2. In {name}, fold 2 of the sheet was made from the wrong edge,"
    + " taking the bottom half over the top."
}
