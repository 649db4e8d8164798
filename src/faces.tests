import ./keyboard {
  after, first_fold_behind, frame_after, lines_of, pages_in, set_up, to_layout, to_steps,
}
import ./samples { over, usual_plan }
import ./shape

fn shown(pictures: [Frame], width: Int = 80) -> List<Text> {
  lines_of(picture.flow(pictures, width))
}

test "a quarto's formes are drawn as they'd be read, with the crease on both" {
  sheet = usual_plan(:quarto).sheet(0, 0)
  expect shown(formes(sheet, :crease(Strip { edge: :top, width: 1 }))) == [
    "Inner forme     Outer forme",
    "┌─────┬─────┐   ┌─────┬─────┐",
    "│  3↓ │  6↓ │   │  5↓ │  4↓ │",
    "┅┅┅┅┅┅┅┅┅┅┅┅┅   ┅┅┅┅┅┅┅┅┅┅┅┅┅",
    "│  2↑ │  7↑ │   │  8↑ │  1↑ │",
    "└─────┴─────┘   └─────┴─────┘",
  ]
}

test "a folded packet shows its outermost pages" {
  packet = usual_plan(:quarto).sheet(0, 0).folded(over(:top))
  expect shown(formes(packet))[2] == "│  4↑ │  5↑ │   │  8↑ │  1↑ │"
}

test "a cut near one side is near the other when seen from beneath" {
  pictures = formes(usual_plan(:octavo).sheet(0, 0), :cut(Strip { edge: :left, width: 1 }))
  expect shown(pictures)[4] == "│  2↑ ╳ 15↑ │ 14↑ │  3↑ │   │  4↑ │ 13↑ │ 16↑ ╳  1↑ │"
}

test "pictures that don't fit side by side go one below the other" {
  expect shown(formes(usual_plan(:quarto).sheet(0, 0)), 20)[7] == "Outer forme"
}

test "the outer forme has page 1, even if the first fold goes behind" {
  behind = first_fold_behind + each("", to_layout)
  expect after(behind).contains("Outer forme                 Inner forme")
  expect after(behind).contains("│  4↑ │ 13↑ │ 16↑ │  1↑ │   │  2↑ │ 15↑ │ 14↑ │  3↑ │")
  expect pages_in(:yellow, frame_after(behind)) == [1, 4, 5, 8, 9, 12, 13, 16]
  expect pages_in(:cyan, frame_after(behind)) == [2, 3, 6, 7, 10, 11, 14, 15]
}

test "a sheet whose first fold goes behind is laid with its outer forme up" {
  screen = after(first_fold_behind + to_steps)
  expect screen.contains("Step 1 of 6: Lay the sheet with its outer forme up.")
  expect screen.contains("From above                  From beneath")
  expect screen.contains("│  4↑ │ 13↑ ┇ 16↑ │  1↑ │   │  2↑ │ 15↑ ┇ 14↑ │  3↑ │")
}

test "each of a gathering's sheets has its own lowest page on its outer forme" {
  (next_sheet, outer) = each(("", [1, 8]), ("n", [3, 6]))
  keys = set_up(:folio_in_fours) + first_fold_behind + to_layout + next_sheet
  expect after(keys).contains("Outer forme     Inner forme")
  expect after(keys).contains("│  {outer[1]}↑ │  {outer[0]}↑ │   │")
  expect pages_in(:yellow, frame_after(keys)) == [outer[0], outer[1]]
}

test "with the usual folds, each format's sheets are laid with the inner forme up" {
  made = usual_plan(each(shape.Format.all))
  for sheet in 0..made.shape.sheets {
    expect formes(made.sheet(0, sheet))[0].text().starts_with("Inner forme")
  }
}
