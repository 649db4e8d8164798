import ./shape { Format }

// A sheet's two formes as a printer would draw them, with the outer one turned over sideways.
fn formes(plan: Plan, gathering: Int = 0, sheet: Int = 0) -> List<Text> {
  inner = plan.sheet(gathering, sheet)
  [inner, inner.turned(:over_sideways)].map(face => {
    rows = List.filled_by(
      face.extent.rows,
      row => List
        .filled_by(face.extent.columns, column => {
          placed = face.pile(column, row)[0]
          mark = match placed.place.facing(placed.leaf.head) {
            :top => ""
            :bottom => "v"
            else => "?"
          }

          "{placed.upper_page()}{mark}"
        })
        .join(" "),
    )
    rows.join(" / ")
  })
}

test "the usual folds give the layouts in the printers' manuals" {
  expect formes(Plan.new(Format.folio.shape())) == ["2 3", "4 1"]
  expect formes(Plan.new(Format.quarto.shape())) == ["3v 6v / 2 7", "5v 4v / 8 1"]
  expect formes(Plan.new(Format.octavo.shape()))
    == ["7v 10v 11v 6v / 2 15 14 3", "5v 12v 9v 8v / 4 13 16 1"]
}

test "nested sheets share a gathering's pages, and the next gathering carries on" {
  plan = Plan.new(Shape { ..Format.folio_in_sixes.shape(), gatherings: 2, first_page: 101 })
  expect formes(plan, 0, 0) == ["102 111", "112 101"]
  expect formes(plan, 0, 2) == ["106 107", "108 105"]
  expect formes(plan, 1, 1) == ["116 121", "122 115"]
}

test "a duodecimo's strip has its middle pages" {
  expect formes(Plan.new(Format.duodecimo.shape()))[0] == "10 15 14 11 / 7v 18v 19v 6v / 2 23 22 3"
}

test "a shape that's refused makes no plan" {
  expect Plan.new(Shape { extent: Extent { columns: 1, rows: 1 } }) fails shape.Refusal.lone_leaf
}
