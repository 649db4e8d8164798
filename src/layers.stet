// Draws every layer of a packet, one row at a time, as if it were seen from the edge.
import extra/tui { Frame }
import ./faces
import ./joins { Brackets }
import ./paper { Edge, Packet, Placed }
import ./picture

// For each layer from the top down, the leaf that it has at one spot on the table. A narrow flap
// leaves gaps.
type Spot = List<Placed?>

pub fn draw(packet: Packet) -> List<Frame> {
  levels = Set.of(packet.leaves.map(placed => placed.place.level)).keys().sorted().reversed()
  List.filled_by(packet.extent.rows, row => {
    spots = List.filled_by(packet.extent.columns, column => spot_at(packet, levels, column, row))
    title = if packet.extent.rows == 1 { "Layers" } else { "Layers of row {row + 1}" }
    draw_row(title, spots, packet)
  })
}

fn spot_at(packet: Packet, levels: [Int], column: Int, row: Int) -> Spot {
  pile = packet.pile(column, row)
  levels.map(level => pile.first_where(placed => placed.place.level == level))
}

// The layer of `spot` that has the leaf which is attached to this one, on the given side.
fn attached(placed: Placed?, side: Edge, spot: Spot) -> Int? {
  Placed { leaf, place } = try placed
  neighbour = leaf.beyond(place.facing(side))
  spot.find_where(
    other => other is some(found) and (found.leaf.column, found.leaf.row) == neighbour
  )
}

fn creases(spot: Spot, side: Edge) -> Brackets {
  Brackets { partners: spot.map(placed => attached(placed, side, spot)) }
}

fn draw_row(title: Str, spots: [Spot], packet: Packet) -> Frame {
  digits = faces.number_width(packet)

  // Two page numbers, a slash and an arrow, with a space on each side.
  leaf_width = 2 * digits + 4
  sides = spots.map(spot => (creases(spot, :left), creases(spot, :right)))
  width = sides.sum(((left, right)) => left.width() + leaf_width + right.width() + 1) - 1
  var frame = picture.titled(title, width, spots[0].size)

  // A layer's line is drawn from where its last leaf ended.
  var x = 0, last_end = 0
  for column, spot in spots {
    (left, right) = sides[column]
    start = x + left.width()
    left.draw(edit frame, x, 1, :left)
    right.draw(edit frame, start + leaf_width, 1, :right)
    for layer, placed in spot {
      if placed is some(found) {
        draw_leaf(edit frame, start + 1, layer + 1, found, digits, packet)
      }

      if column > 0 and attached(placed, :left, spots[column - 1]) is not none {
        frame.put(last_end, layer + 1, "─".repeat(start - last_end), picture.plain)
      }
    }

    last_end = start + leaf_width
    x = last_end + right.width() + 1
  }

  frame
}

// The upper page, the lower one and their heads, as in "3/4↑".
fn draw_leaf(edit frame: Frame, x: Int, y: Int, placed: Placed, digits: Int, packet: Packet) {
  is_front_up = placed.place.is_front_up()
  (upper, lower) = (packet.forme(is_front: is_front_up), packet.forme(is_front: not is_front_up))
  frame.put(x, y, "{placed.upper_page()}".pad_start(digits), faces.forme_style(upper))
  frame.append("/", picture.muted)
  frame.append("{placed.lower_page()}".pad_end(digits), faces.forme_style(lower))
  frame.append(faces.arrow(placed.place.facing(placed.leaf.head)), picture.plain)
}
