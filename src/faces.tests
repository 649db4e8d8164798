import ./paper { Fold }
import ./samples { usual_plan }

fn shown(pictures: [Frame], width: Int = 80) -> List<Text> {
  picture.flow(pictures, width).text().lines().map(line => Text(line.trim_end()))
}

test "a quarto's formes are drawn as they'd be read, with the crease on both" {
  sheet = usual_plan(:quarto).sheet(0, 0)
  expect shown(formes(sheet, :crease(Strip { edge: :top, width: 1 }))) == [
    "Inner forme     Outer forme",
    "┌─────┬─────┐   ┌─────┬─────┐",
    "│  3↓ │  6↓ │   │  5↓ │  4↓ │",
    "┅┅┅┅┅┅┅┅┅┅┅┅┅   ┅┅┅┅┅┅┅┅┅┅┅┅┅",
    "│  2↑ │  7↑ │   │  8↑ │  1↑ │",
    "└─────┴─────┘   └─────┴─────┘",
  ]
}

test "a folded packet shows its outermost pages" {
  packet = usual_plan(:quarto).sheet(0, 0).folded(Fold { flap: Strip { edge: :top, width: 1 } })
  expect shown(formes(packet))[2] == "│  4↑ │  5↑ │   │  8↑ │  1↑ │"
}

test "a cut near one side is near the other when seen from beneath" {
  pictures = formes(usual_plan(:octavo).sheet(0, 0), :cut(Strip { edge: :left, width: 1 }))
  expect shown(pictures)[4] == "│  2↑ ╳ 15↑ │ 14↑ │  3↑ │   │  4↑ │ 13↑ │ 16↑ ╳  1↑ │"
}

test "pictures that don't fit side by side go one below the other" {
  expect shown(formes(usual_plan(:quarto).sheet(0, 0)), 20)[7] == "Outer forme"
}
