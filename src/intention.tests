import ./plan { Slot }
import ./samples { pages_of, usual_plan }

test "a layout is blamed only if it's faulty, and only for its own pages" {
  var made = usual_plan(:folio)
  expect not Intention.of(made).blames_layout(pages_of("1-4"))

  made.turn_head(Slot { sheet: 0, column: 1, row: 0, is_front: true })
  listed = each("1-2 3-4f", "1-4", "1-2", "3-4f 1-2")
  expect Intention.of(made).blames_layout(pages_of(listed)) == (listed == "1-2 3-4f")
}
