import ./mistake { suspects }
import ./samples { usual_plan }
import ./shape { Format }

fn said(format: Format, gatherings: Int, made: Mistake) -> Text {
  mistake(usual_plan(format, gatherings), made)
}

test said {
  :octavo, 1, :within(0, :fold_reversed(0, 1))             => "Fold 2 of the sheet was reversed, taking the top half behind the bottom."
  :duodecimo, 1, :within(0, :wrong_flap(1, 0))             => "Fold 1 of the strip was made from the wrong edge, taking the left half over the right."
  :quarto, 1, :within(0, :folds_swapped(0, 0))             => "Fold 2 of the sheet was made before fold 1."
  :folio_in_sixes, 2, :within(1, :misnested(:moved(2, 0))) => "In gathering 2 (pages 13-24), sheet 3 was wrapped round sheet 1."
  :folio, 3, :misgathered(:moved(0, 2))                    => "Gathering 1 (pages 1-4) was bound after gathering 3 (pages 9-12)."
  :folio, 2, :tucked(1, 0)                                 => "Gathering 2 (pages 5-8) was tucked inside gathering 1 (pages 1-4)."
}

test "no two mistakes are described alike" {
  made = Plan.new(Shape { ..Format.duodecimo.shape(), sheets: 2, gatherings: 3 })
  sentences = (suspects(made, 0, 0) + suspects(made, 0, 2)).map(it => mistake(made, it))
  expect Set.of(sentences).size == sentences.size
}
