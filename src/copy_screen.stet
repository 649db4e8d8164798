// The screen on which the user types the page numbers that she sees.
import extra/term_ui as ui
import extra/tui { Run }
import ./picture
import ./shape { Shape }

pub const help = "Type the pages   Ctrl-U clear   Enter see the findings"

const legend = [
  ("1 2 5-8", "single pages, and runs of them"),
  ("1 ... 16", "dots stand for pages that run on in order, anywhere in the list"),
  ("16-9v", "v marks pages that are upside down"),
  ("3-4s 5-6f", "s and f mark sideways pages: heads to the spine, or the fore-edge"),
]

// Returns true when the user has finished.
pub fn show(edit listed: Text, shape: Shape) -> Bool {
  ui.text(
    "Turn through the part of your copy that should have pages {shape.first_page}-{shape.last_page()}, and list both sides of every leaf as you meet them. "
      + "If a page has no number or a misprinted one, give the number that it should have."
  )
  ui.label("")
  var is_finished = false
  ui.panel("Pages seen", height: :fit, () => {
    is_finished = ui.text_input("pages", edit listed, max_rows: 6)
  })

  ui.label("")
  for (example, meaning) in legend {
    ui.styled_text([
      Run { text: example.pad_end(11), style: picture.strong },
      Run { text: meaning },
    ])
  }

  is_finished
}
