import ./bindery { Stray }
import ./mistake { suspects }
import ./samples { usual_plan }
import ./shape { Format, Span }

fn said(format: Format, gatherings: Int, made: Mistake) -> Text {
  mistake(usual_plan(format, gatherings), made)
}

const first_strip = Stray { home: 0, section: 1, host: 1 }

test said {
  :octavo, 1, :within(0, :fold_reversed(0, 1))             => "Fold 2 of the sheet was reversed, taking the top half behind the bottom."
  :duodecimo, 1, :within(0, :wrong_flap(1, 0))             => "Fold 1 of the strip was made from the wrong edge, taking the left half over the right."
  :quarto, 1, :within(0, :folds_swapped(0, 0))             => "Fold 2 of the sheet was made before fold 1."
  :folio_in_sixes, 2, :within(1, :misnested(:moved(2, 0))) => "In gathering 2 (pages 13-24), sheet 3 was wrapped round sheet 1."
  :folio, 3, :misgathered(:moved(0, 2))                    => "Gathering 1 (pages 1-4) was bound after gathering 3 (pages 9-12)."
  :folio, 3, :misgathered(:moved(2, 0))                    => "Gathering 3 (pages 9-12) was bound before gathering 1 (pages 1-4)."
  :duodecimo, 2, :strayed(first_strip)                     => "The strip from gathering 1 (pages 1-24) was nested in the middle of gathering 2 (pages 25-48)."
  :folio, 2, :tucked(1, 0)                                 => "Gathering 2 (pages 5-8) was tucked inside gathering 1 (pages 1-4)."
}

// In a gathering of two duodecimo sheets, each with its strip.
fn said_of(what: Slip) -> Text {
  mistake(Plan.new(Shape { ..Format.duodecimo.shape(), sheets: 2 }), :within(0, what))
}

test said_of {
  :fold_reversed(2, 1)                 => "Fold 2 of sheet 2's main piece was reversed, taking the top half behind the bottom."
  :wrong_flap(3, 1)                    => "Fold 2 of sheet 2's strip was made from the wrong edge, taking the left half over the right."
  :folds_swapped(2, 1)                 => "Fold 3 of sheet 2's main piece was made before fold 2."
  :sheet_turned(1, :over_sideways)     => "Sheet 2 was turned over sideways when it was laid down."
  :sheet_turned(0, :end_for_end)       => "Sheet 1 was swung round end for end when it was laid down."
  :wrong_cut(1)                        => "The strip was cut from the wrong edge of sheet 2."
  :piece_turned(1, :over_head_to_foot) => "Sheet 1's strip was turned over top to bottom after the cut."
  :section_upside_down(3)              => "Sheet 2's strip was nested upside down."
  :misnested(:swapped(1, 3))           => "Sheet 1's strip and sheet 2's strip changed places."
  :misnested(:moved(0, 2))             => "Sheet 1's main piece was nested inside sheet 2's main piece."
  :left_in_front(1)                    => "Sheet 1's strip wasn't nested, but put in front of the rest."
  :left_behind(2)                      => "Sheet 2's main piece wasn't nested, but put after the rest."
  :not_nested                          => "Nothing was nested, and the folded pieces were put one after another."
  :inside_out                          => "The whole gathering was folded inside out after it was nested."
  :upside_down                         => "The whole gathering was bound upside down."
}

test "an explanation names the slip, and each piece that went in the other way up" {
  expect said(:octavo, 2, :upended(1, :folds_swapped(0, 1), :one(0)))
    == "In gathering 2 (pages 17-32), fold 3 of the sheet was made before fold 2, and the sheet went in the other way up."
  expect said(:duodecimo, 1, :upended(0, :sheet_turned(0, :end_for_end), :one(1)))
    == "The sheet was swung round end for end when it was laid down, and the strip went in the other way up."
  expect said(:duodecimo, 1, :upended(0, :wrong_cut(0), :both(0, 1)))
    == "The strip was cut from the wrong edge of the sheet, and the main piece and the strip went in the other way up."
}

test "no two mistakes are described alike" {
  made = Plan.new(Shape { ..Format.duodecimo.shape(), sheets: 2, gatherings: 3 })
  sentences = (
    suspects(made, Span(0, 0)) + suspects(made, Span(0, 1)) + suspects(made, Span(0, 2))
  ).map(it => mistake(made, it))
  expect Set.of(sentences).size == sentences.size
}
