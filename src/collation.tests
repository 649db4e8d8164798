import ./plan { Slot }
import ./samples { pages_of, usual_plan }

// The stretches of three folio gatherings, whose layout has 3 and 4 sideways if it's faulty.
fn collated(is_faulty: Bool, listed: Str) -> Text {
  var made = usual_plan(:folio, 3)
  if is_faulty {
    made.turn_head(Slot { sheet: 0, column: 1, row: 0, is_front: true })
  }

  collate(made, Intention.of(made), pages_of(listed), Map())
    .map(it => "[{pages.format(it.seen)}]")
    .join(" ")
}

test collated {
  false, "1-12"                         => "[1-4] [5-8] [9-12]"
  false, "5-8 1-4 9-10"                 => "[5-8 1-4] [9-10]"
  true, "1-12"                          => "[1-4] [5-8] [9-12]"
  true, "1-2 3-4f 5-12"                 => "[1-2 3-4f] [5-8] [9-12]"
  true, "1-2 3-4f 5-6 7-8f 9-10 11-12f" => "[1-2 3-4f 5-6 7-8f 9-10 11-12f]"
}
