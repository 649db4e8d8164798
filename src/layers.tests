import ./keyboard { lines_of }
import ./paper { Extent }
import ./plan { Plan }
import ./samples { over, usual_plan }
import ./shape { Shape }

fn shown(packet: Packet) -> List<Text> { lines_of(picture.flow(draw(packet), 80)) }

test "an octavo's layers, after one fold and after two" {
  once = usual_plan(:octavo).sheet(0, 0).folded(over(:right, 2))
  expect shown(once) == [
    "Layers of row 1       Layers of row 2",
    "  5/6 ↓ ─ 12/11↓ ─╮     4/3 ↑ ─ 13/14↑ ─╮",
    "  7/8 ↓ ─ 10/9 ↓ ─╯     2/1 ↑ ─ 15/16↑ ─╯",
  ]
  expect shown(once.folded(over(:top, 1))) == [
    "Layers",
    "  8/7 ↑ ─  9/10↑ ─╮",
    "  6/5 ↑ ─ 11/12↑ ─╯",
    "  4/3 ↑ ─ 13/14↑ ─╮",
    "  2/1 ↑ ─ 15/16↑ ─╯",
  ]
}

test "a narrow flap is a short layer" {
  sheet = Plan.new(Shape { extent: Extent { columns: 3, rows: 1 } }).sheet(0, 0)
  expect shown(sheet.folded(over(:left, 1))) == ["Layers", "╭─ 1/2↑", "╰─ 5/6↑ ─ 4/3↑"]
}
