// Draws a packet's two faces, as grids of pages with an arrow towards each one's head.
import extra/tui { Frame, Style }
import ./paper { Edge, Forme, Packet, Strip }
import ./picture

pub type Face = above | beneath

// The line along which the paper is about to be folded or cut.
pub type Guide = crease(Strip) | cut(Strip)

pub table arrow(edge: Edge) -> Str {
  :left   => "←"
  :top    => "↑"
  :right  => "→"
  :bottom => "↓"
}

pub const crease_style = Style { color: :magenta, bold: true }

// Each forme has its own colour, so that the eye can follow it through the folds.
pub fn forme_style(forme: Forme) -> Style {
  Style { color: if forme is :inner { :cyan } else { :yellow } }
}

// The digits in the longest page number.
pub fn number_width(packet: Packet) -> Int {
  highest = packet.leaves.map(it => max(it.leaf.front_page, it.leaf.back_page)).max()
  "{highest else panic("a packet has leaves")}".size
}

// The room for a page number, its arrow and a space on each side.
pub fn cell_width(packet: Packet) -> Int { max(number_width(packet), 2) + 3 }

// Where a cell's text starts in the picture.
pub fn cell_corner(packet: Packet, column: Int, row: Int) -> (Int, Int) {
  (column * (cell_width(packet) + 1) + 1, 2 * row + 2)
}

// The face beneath is seen as if the packet had been turned over sideways.
fn Face.sees(self, edge: Edge) -> Edge {
  if self is :beneath and edge.is_side() { edge.opposite() } else { edge }
}

// The page that shows in one cell of a face, and its colour.
pub fn cell(packet: Packet, face: Face, column: Int, row: Int) -> (Text, Style) {
  pile = packet.pile(if face is :above { column } else { packet.extent.columns - 1 - column }, row)
  placed = if face is :above { pile[0] } else { pile[pile.size - 1] }
  page = if face is :above { placed.upper_page() } else { placed.lower_page() }
  head = face.sees(placed.place.facing(placed.leaf.head))
  text = "{page}{arrow(head)} ".pad_start(cell_width(packet))
  (text, forme_style(packet.forme(is_front: placed.place.is_front_up() == (face is :above))))
}

pub fn draw(title: Str, packet: Packet, face: Face, guide: Guide? = none) -> Frame {
  (columns, rows, width) = (packet.extent.columns, packet.extent.rows, cell_width(packet))
  var frame = picture.titled(title, columns * (width + 1) + 1, 2 * rows + 1)
  for row in 0..=rows {
    (left, middle, right) = if row == 0 {
      ("┌", "┬", "┐")
    } else if row == rows {
      ("└", "┴", "┘")
    } else {
      ("├", "┼", "┤")
    }

    rule = List.filled(columns, "─".repeat(width)).join(middle)
    frame.put(0, 2 * row + 1, "{left}{rule}{right}", picture.muted)
    if row == rows { break }

    frame.put(0, 2 * row + 2, "│{" ".repeat(width)}".repeat(columns) + "│", picture.muted)
    for column in 0..columns {
      (text, style) = cell(packet, face, column, row)
      (x, y) = cell_corner(packet, column, row)
      frame.put(x, y, text, style)
    }
  }

  if guide is some(line) { draw_guide(edit frame, packet, face, line) }
  frame
}

fn draw_guide(edit frame: Frame, packet: Packet, face: Face, guide: Guide) {
  (strip, upright, level, style) = match guide {
    :crease(flap) => (flap, "┇", "┅", crease_style)
    :cut(offcut) => (offcut, "╳", "╳", picture.alarm)
  }

  edge = face.sees(strip.edge)
  line = if edge is :left | :top { strip.width } else { packet.extent.across(edge) - strip.width }
  step = cell_width(packet) + 1
  if edge.is_side() {
    for row in 1..=2 * packet.extent.rows + 1 { frame.put(line * step, row, upright, style) }
  } else {
    frame.put(0, 2 * line + 1, level.repeat(packet.extent.columns * step + 1), style)
  }
}

// A flat sheet's two formes, with its front first.
pub fn formes(sheet: Packet, guide: Guide? = none) -> List<Frame> {
  Face.all.map(face => {
    title = if sheet.forme(is_front: face is :above) is :inner {
      "Inner forme"
    } else {
      "Outer forme"
    }

    draw(title, sheet, face, guide)
  })
}

pub fn both(packet: Packet, guide: Guide? = none) -> List<Frame> {
  [draw("From above", packet, :above, guide), draw("From beneath", packet, :beneath, guide)]
}
