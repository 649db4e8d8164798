// Pictures are frames of their own size. This lays them out, and scrolls them if they don't fit.
import extra/term_ui as ui
import extra/tui { Frame, Style }

pub const plain = Style {}
pub const muted = Style { dim: true }
pub const strong = Style { bold: true }
pub const selected = Style { reverse: true }
pub const good = Style { color: :green, bold: true }
pub const alarm = Style { color: :red, bold: true }

pub const gap = 3

// A blank picture, whose first row is its title.
pub fn titled(title: Str, columns: Int, rows: Int) -> Frame {
  var frame = Frame.new((max(columns, tui.display_width(title)), rows + 1))
  frame.put(0, 0, title, strong)
  frame
}

// Sets pictures side by side, and starts a new band when the next wouldn't fit in `width`.
pub fn flow(pictures: [Frame], width: Int, spacing: Int = gap) -> Frame {
  var corners = List<(Int, Int)>(), column = 0, row = 0, right = 0, bottom = 0
  for picture in pictures {
    if column > 0 and column + picture.columns > width { (column, row) = (0, bottom + 1) }
    corners.push((column, row))
    (right, bottom) = (max(right, column + picture.columns), max(bottom, row + picture.rows))
    column += picture.columns + spacing
  }

  var whole = Frame.new((right, bottom))
  for at, (left, top) in corners { whole.put_frame(left, top, pictures[at]) }
  whole
}

pub fn beside(pictures: [Frame], spacing: Int = gap) -> Frame {
  flow(pictures, Int.max_value(), spacing)
}

// How far a picture has been scrolled.
pub data Viewport { column: Int = 0, row: Int = 0 }

// Fills the space that's left with these pictures.
pub fn Viewport.show(edit self, pictures: [Frame]) {
  ui.with_size((columns, rows) => {
    whole = flow(pictures, columns)
    fits = whole.columns <= columns and whole.rows <= rows
    height = if fits { rows } else { max(rows - 1, 1) }

    // The pictures or the terminal may have changed size since the last scroll.
    last = Viewport { column: max(whole.columns - columns, 0), row: max(whole.rows - height, 0) }
    now = Viewport { column: min(@column, last.column), row: min(@row, last.row) }
    ui.intercept_keys(event => {
      match event {
        :key(:page_down, _) => @row = min(now.row + max(height - 1, 1), last.row)
        :key(:page_up, _) => @row = max(now.row - max(height - 1, 1), 0)
        :key(:char('>'), _) => @column = min(now.column + columns / 2, last.column)
        :key(:char('<'), _) => @column = max(now.column - columns / 2, 0)
        else => return false
      }

      true
    })

    ui.canvas((edit frame) => draw_part(edit frame, whole, now))
    if not fits {
      ui.label(scroll_hint(now, last), style: Style { color: :magenta })
    }
  })
}

// Draws the part of a picture that starts at `corner`.
pub fn draw_part(edit frame: Frame, whole: Frame, corner: Viewport) {
  for row, runs in whole.runs() { frame.put_row(-corner.column, row - corner.row, runs) }
}

fn scroll_hint(now: Viewport, last: Viewport) -> Text {
  keys = [
    (now.row > 0, "PgUp"),
    (now.row < last.row, "PgDn"),
    (now.column > 0, "<"),
    (now.column < last.column, ">"),
  ]
  "More: " + keys.filter(((is_live, _)) => is_live).map(((_, key)) => Text(key)).join(" ")
}
