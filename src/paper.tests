type Side = Int where 1 <= it <= 6
type Width = Int where 1 <= it <= 3
data AnyFold { edge: Edge, width: Width, sense: Sense }

fn AnyFold.fold(self) -> Fold {
  Fold { flap: Strip { edge: @edge, width: @width }, sense: @sense }
}

// Reading along the rows, the leaves have 1, 3, 5 and so on facing up, and 2, 4, 6 beneath.
fn numbered(columns: Int, rows: Int) -> Packet {
  leaves = List.filled_by(columns * rows, at => Leaf {
    sheet: 0,
    column: at % columns,
    row: at / columns,
    front_page: 2 * at + 1,
    back_page: 2 * at + 2,
    head: :top,
  })

  Packet.flat(Extent { columns, rows }, leaves)
}

// Every page at one spot, from the top down.
fn pages_at(packet: Packet, column: Int, row: Int) -> List<Int> {
  packet.pile(column, row).flat_map(placed => [placed.upper_page(), placed.lower_page()])
}

test "a fold brings two faces together" {
  flap = Strip { edge: :right, width: 1 }
  expect pages_at(numbered(2, 1).folded(Fold { flap }), 0, 0) == [4, 3, 1, 2]
  expect pages_at(numbered(2, 1).folded(Fold { flap, sense: :behind }), 0, 0) == [1, 2, 4, 3]
}

test "a narrow flap covers only part of the sheet, and its heads turn with it" {
  packet = numbered(1, 3).folded(Fold { flap: Strip { edge: :top, width: 1 } })
  expect pages_at(packet, 0, 0) == [2, 1, 3, 4] and pages_at(packet, 0, 1) == [5, 6]
  expect packet.pile(0, 0).map(it => it.place.facing(it.leaf.head)) == [:bottom, :top]
}

// The model is rows of piles of pages. It folds only its first row, and is rotated for other edges.
type Model = List<List<List<Int>>>

fn rotated_clockwise(model: Model) -> Model {
  List.filled_by(model[0].size, column => model.reversed().map(row => copy row[column]))
}

fn model_folded(take model: Model, fold: Fold) -> Model {
  turns = match fold.flap.edge {
    :top => 0
    :left => 1
    :bottom => 2
    :right => 3
  }

  var rest = model
  for _ in 0..turns { rest = rotated_clockwise(rest) }
  flap = rest[..fold.flap.width].reversed()
  rest.remove_range(0, fold.flap.width)
  for row, piles in flap {
    for column, pile in piles {
      edit under = rest[row][column]
      under = if fold.sense is :over { pile.reversed() + under } else { under + pile.reversed() }
    }
  }

  for _ in turns..4 { rest = rotated_clockwise(rest) }
  rest
}

fn piles(packet: Packet) -> Model {
  List.filled_by(packet.extent.rows, row => {
    List.filled_by(packet.extent.columns, column => pages_at(packet, column, row))
  })
}

test "folding agrees with piles of pages, and unfolds again" (
  columns: Side,
  rows: Side,
  folds: List<AnyFold>,
) {
  sheet = numbered(columns, rows)
  var packet = sheet, model = piles(sheet)
  for fold in folds.map(any => any.fold()) {
    if not packet.extent.can_fold(fold) { continue }
    packet = packet.folded(fold)
    model = model_folded(model, fold)
    expect piles(packet) == model
  }

  while not packet.folds.is_empty() { packet = packet.unfolded() }
  expect packet == sheet
}

test "a sheet can be laid wrongly in three ways" {
  sheet = numbered(2, 2)
  expect piles(sheet.turned(:over_sideways)) == [[[4, 3], [2, 1]], [[8, 7], [6, 5]]]
  expect piles(sheet.turned(:over_head_to_foot)) == [[[6, 5], [8, 7]], [[2, 1], [4, 3]]]
  expect piles(sheet.turned(:end_for_end)) == [[[7, 8], [5, 6]], [[3, 4], [1, 2]]]
  expect sheet.turned(:end_for_end).leaves.all(it => it.place.facing(it.leaf.head) is :bottom)
}

test "a strip is cut from the edge that lies there now" {
  (rest, strip) = numbered(3, 1).cut(Strip { edge: :left, width: 1 })
  expect piles(rest) == [[[3, 4], [5, 6]]] and piles(strip) == [[[1, 2]]]

  (upper, lower) = numbered(1, 3).turned(:end_for_end).cut(Strip { edge: :bottom, width: 2 })
  expect piles(upper) == [[[5, 6]]] and piles(lower) == [[[3, 4]], [[1, 2]]]
}
