// Draws which leaves are joined, as nested brackets beside a list.
import extra/tui { Frame }
import ./bundle { BoundLeaf, Margin }
import ./picture
import ./wording

// For each line of a list, the line that it's joined to. Paper can't pass through paper, so the
// pairs nest.
pub data Brackets { partners: List<Int?> }

// How many pairs enclose each line.
fn Brackets.depths(self) -> List<Int> {
  var depths = List<Int>(), open = 0
  for at, partner in @partners {
    if partner is some(other) and other < at { open -= 1 }
    depths.push(open)
    if partner is some(other) and other > at { open += 1 }
  }

  depths
}

pub fn Brackets.width(self) -> Int {
  var width = 0
  for at, depth in @depths() {
    if @partners[at] is not none { width = max(width, depth + 2) }
  }

  width
}

// The side of the list that the brackets are on.
pub type Hand = left | right

// Fills `width` columns, of which (x, y) is the top left.
pub fn Brackets.draw(self, edit frame: Frame, x: Int, y: Int, hand: Hand) {
  width = @width()
  for at, depth in @depths() {
    walls = "│".repeat(depth)
    other = @partners[at] else {
      frame.put(if hand is :left { x } else { x + width - depth }, y + at, walls, picture.plain)
      continue
    }

    arm = "─".repeat(width - depth - 1)
    line = match hand {
      :left => "{walls}{if other > at { "╭" } else { "╰" }}{arm}"
      :right => "{arm}{if other > at { "╮" } else { "╯" }}{walls}"
    }

    frame.put(x, y + at, line, picture.plain)
  }
}

// The leaves in their bound order, each with the one that it's joined to. `missing` has positions.
pub fn draw(title: Str, leaves: [BoundLeaf], partners: [Int?], missing: [Int] = []) -> Frame {
  brackets = Brackets { partners: copy partners }
  names = leaves.map(leaf => wording.leaf_as_bound(leaf))
  name_width = names.map(name => name.size).max() else 0
  remarks = List.filled_by(leaves.size, at => match partners[at] {
    _ if missing.has(at) => "missing"
    some(other) => "with {wording.leaf(leaves[other])}"
    none => "single"
  })

  name_start = brackets.width() + 1
  remark_start = name_start + name_width + 2
  width = remark_start + (remarks.map(remark => remark.size).max() else 0)

  var frame = picture.titled(title, width, leaves.size)
  brackets.draw(edit frame, 0, 1, :left)
  for at, leaf in leaves {
    is_odd = missing.has(at) or leaf.recto().head is not :up
    frame.put(name_start, at + 1, names[at], if is_odd { picture.alarm } else { picture.plain })
    frame.put(
      remark_start,
      at + 1,
      remarks[at],
      if missing.has(at) { picture.alarm } else { picture.muted },
    )
  }

  frame
}

// The leaves before their edges are cut, with a column for each margin that has folds.
pub fn draw_unopened(leaves: [BoundLeaf]) -> Frame {
  names = leaves.map(leaf => wording.leaf_as_bound(leaf))
  var listing = picture.titled("Leaf", names.map(name => name.size).max() else 0, leaves.size)
  for at, name in names { listing.put(0, at + 1, name, picture.plain) }

  var columns: List<Frame> = [listing]
  for margin in Margin.all {
    brackets = Brackets { partners: bundle.joined_at(leaves, margin) }
    if brackets.width() == 0 { continue }
    var column = picture.titled(margin.title, brackets.width(), leaves.size)
    if margin is :spine {
      brackets.draw(edit column, column.columns - brackets.width(), 1, :left)
      columns.insert(0, column)
    } else {
      brackets.draw(edit column, 0, 1, :right)
      columns.push(column)
    }
  }

  picture.beside(columns, 2)
}
