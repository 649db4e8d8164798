import ./paper { Extent }
import ./samples { over }

// The inner forme of a quarto, as printers' manuals give it.
fn quarto() -> Packet {
  Packet.flat(Extent { columns: 2, rows: 2 }, [
    Leaf { sheet: 0, column: 0, row: 0, front_page: 3, back_page: 4, head: :bottom },
    Leaf { sheet: 0, column: 1, row: 0, front_page: 6, back_page: 5, head: :bottom },
    Leaf { sheet: 0, column: 0, row: 1, front_page: 2, back_page: 1, head: :top },
    Leaf { sheet: 0, column: 1, row: 1, front_page: 7, back_page: 8, head: :top },
  ])
}

fn folded_quarto(first: Edge, second: Edge) -> Bundle {
  Bundle.of(quarto().folded(over(first)).folded(over(second)), :main).heads_up()
}

// One row of leaves, with 1, 3, 5 and so on beneath them.
fn row_of(columns: Int, sheet: Int) -> Packet {
  Packet.flat(Extent { columns, rows: 1 }, List.filled_by(columns, column => {
    back_page = 10 * sheet + 2 * column + 1
    Leaf { sheet, column, row: 0, front_page: back_page + 1, back_page, head: :top }
  }))
}

fn folio(sheet: Int) -> Bundle { Bundle.of(row_of(2, sheet).folded(over(:left)), :main) }

fn Bundle.listed(self) -> Text { pages.format(@pages()) }

test "a quarto folds into order, with its outer and its inner leaves joined" {
  bundle = folded_quarto(:top, each(Edge.left, :right))
  expect bundle.listed() == "1-8"
  expect conjugates(bundle.leaves()) == [3, 2, 1, 0]
}

test "upside down, it reads backwards" {
  expect folded_quarto(:top, :right).upside_down().listed() == "8-1v"
}

test "with its folds in the wrong order, the heads are in the spine and other leaves are joined" {
  bundle = folded_quarto(:right, :top)
  expect bundle.listed() == "1-2s 7-8s 5-6s 3-4s"
  expect conjugates(bundle.leaves()) == [3, 2, 1, 0]
}

test "a bundle goes inside the last one that was added" {
  var book = Bundle {}
  book.add(folio(0), :after)
  book.add(folio(1), :after)
  book.add(folio(2), :inside)
  expect book.listed() == "1-2 4-3 11-12 21-22 24-23 14-13"
  expect conjugates(book.leaves()) == [1, 0, 5, 4, 3, 2]
}

test "a leaf that was folded in at the fore-edge comes loose when that's cut" {
  bundle = Bundle.of(row_of(3, 0).folded(over(:right)).folded(over(:left)), :main)
  expect bundle.listed() == "1-2 5-6 4-3"
  expect conjugates(bundle.leaves()) == [2, none, 0]
}
