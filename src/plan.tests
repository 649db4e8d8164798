import ./samples { AnyPlan, behind, over }
import ./shape { Format }

// A sheet's two formes as a printer would draw them: its front, and its back turned over sideways.
fn formes(plan: Plan, gathering: Int = 0, sheet: Int = 0) -> List<Text> {
  laid = plan.sheet(gathering, sheet)
  [laid, laid.turned(:over_sideways)].map(face => {
    rows = List.filled_by(
      face.extent.rows,
      row => List
        .filled_by(face.extent.columns, column => {
          placed = face.pile(column, row)[0]
          mark = match placed.place.facing(placed.leaf.head) {
            :top => ""
            :bottom => "v"
            else => "?"
          }

          "{placed.upper_page()}{mark}"
        })
        .join(" "),
    )
    rows.join(" / ")
  })
}

test "the usual folds give the layouts in the printers' manuals" {
  expect formes(Plan.new(Format.folio.shape())) == ["2 3", "4 1"]
  expect formes(Plan.new(Format.quarto.shape())) == ["3v 6v / 2 7", "5v 4v / 8 1"]
  expect formes(Plan.new(Format.octavo.shape()))
    == ["7v 10v 11v 6v / 2 15 14 3", "5v 12v 9v 8v / 4 13 16 1"]
}

test "nested sheets share a gathering's pages, and the next gathering carries on" {
  plan = Plan.new(Shape { ..Format.folio_in_sixes.shape(), gatherings: 2, first_page: 101 })
  expect formes(plan, 0, 0) == ["102 111", "112 101"]
  expect formes(plan, 0, 2) == ["106 107", "108 105"]
  expect formes(plan, 1, 1) == ["116 121", "122 115"]
}

test "a duodecimo's strip has its middle pages" {
  expect formes(Plan.new(Format.duodecimo.shape()))[0] == "10 15 14 11 / 7v 18v 19v 6v / 2 23 22 3"
}

test "a shape that's refused makes no plan" {
  expect Plan.new(Shape { extent: Extent { columns: 1, rows: 1 } }) fails shape.Refusal.lone_leaf
}

test "changing a fold keeps the later ones if it can" {
  var plan = Plan.new(Format.octavo.shape())
  plan.set_fold(:main, 2, over(:left, 1))
  plan.set_fold(:main, 0, behind(:left, 2))
  expect plan.folds(:main) == [behind(:left, 2), over(:top, 1), over(:left, 1)]

  plan.set_fold(:main, 0, over(:top, 1))
  expect plan.folds(:main) == [over(:top, 1), over(:right, 2), over(:right, 1)]
  expect plan.set_fold(
    :main,
    1,
    each(over(:top, 1), over(:left, 3), over(:left, 0)),
  ) fails EditError.fold_does_not_fit
}

test "the layout follows the folds until it's typed on" {
  var plan = Plan.new(Format.folio.shape())
  plan.set_fold(:main, 0, behind(:right, 1))
  expect formes(plan) == ["4 1", "2 3"]

  plan.set_page(Slot { sheet: 0, column: 0, row: 0, is_front: true }, 2)
  plan.set_fold(:main, 0, over(:right, 1))
  plan.reshape(Shape { ..plan.shape, first_page: 11 })
  expect formes(plan) == ["12 11", "14 13"]

  plan.impose()
  expect formes(plan) == ["12 13", "14 11"] and not plan.is_layout_typed
}

test "only the first gathering's pages can be typed" {
  var plan = Plan.new(Shape { ..Format.folio.shape(), gatherings: 2, first_page: 5 })
  expect plan.set_page(
    Slot { sheet: 0, column: 0, row: 0, is_front: true },
    each(4, 9),
  ) fails EditError.page_not_in_gathering
}

test "a head turns clockwise on the forme that's being looked at" {
  is_front = each(true, false)
  var plan = Plan.new(Format.folio.shape())
  plan.turn_head(Slot { sheet: 0, column: 0, row: 0, is_front })
  seen = if is_front { plan.sheet(0, 0) } else { plan.sheet(0, 0).turned(:over_sideways) }
  expect seen.leaves[0].place.facing(seen.leaves[0].leaf.head) == :right
}

test "after any edits, each page is printed once and each piece folds down to a leaf" (
  drawn: AnyPlan,
) {
  plan = drawn.typed()
  printed = plan.layout.flat_map(leaf => [leaf.front_page, leaf.back_page])
  expect printed.sorted() == List.filled_by(plan.shape.gathering_pages(), page => page)
  for piece in plan.shape.pieces() {
    expect extent_after(plan.shape.extent_of(piece), plan.folds(piece))
      == Extent { columns: 1, rows: 1 }
  }
}
