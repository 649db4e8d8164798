import ./keyboard {
  Running, after, back_tab, backspace, down, escape, first_fold_behind, left, misimposed, own_sheet,
  page_down, page_up, pasted, right, set_up, to_folds, to_layout, to_line, up, with_number,
}
import ./shape { Format }

const to_across = to_line("Leaves across")
const to_first_page = to_line("First page")

test "it starts with an octavo" {
  expect after("").contains("octavo")
  expect after("").contains("│  2↑ │ 15↑ │ 14↑ │  3↑ │   │  4↑ │ 13↑ │ 16↑ │  1↑ │")
}

test "the arrows choose a format, and a duodecimo shows its cut" {
  expect after(set_up(:quarto)).contains("│  2↑ │  7↑ │")
  screen = after(set_up(:duodecimo))
  expect screen.contains("the top row") and screen.contains("╳╳╳")
}

test "a size and a cut of her own" {
  screen = after(own_sheet(6, 2) + to_line("Cut off") + right.repeat(3))
  expect screen.contains("your own") and screen.contains("the left column")
}

test "a typed number is applied on leaving its line" {
  expect after("{to_first_page}1012{backspace}").contains("101_")
  expect after("{to_first_page}1012{backspace}{up}3\t").contains("101-148")
}

test "a number that's refused says why, and changes nothing" {
  screen = after("{to_across}17\r")
  expect screen.contains("from 1 to 16 leaves") and screen.contains("octavo")
  expect after(to_line("Gatherings") + "9999999\r").contains("over 2,048 leaves")
}

test "each limit has its own refusal, which leaves the plan as it was" {
  (format, line, number, refusal) = each(
    (Format.octavo, "Gatherings", 0, "There has to be at least one gathering."),
    (Format.octavo, "Sheets", 17, "A gathering has from 1 to 16 sheets."),
    (
      Format.folio,
      "Leaves across",
      1,
      "Each piece needs at least two leaves, to have a fold to sew through.",
    ),
  )
  start = set_up(format) + to_line(line)
  (before, refused) = (after(start), after("{start}{number}\r"))
  expect refused.contains(refusal) and refused.lines()[..22] == before.lines()[..22]
}

test "Esc drops a number that's half typed" {
  var running = Running()
  running.press(to_line("Gatherings") + "12" + escape)
  screen = running.press(down).text()
  expect screen.contains("Gatherings     1 ") and screen == after(to_first_page)
}

test "the formats go round, and a sheet of her own gives way to an octavo" {
  expect after(right.repeat(2)).contains("Format         sextodecimo")
  expect after(right.repeat(3)).contains("Format         folio  ")
  expect after(own_sheet(6, 2)).contains("Format         your own")
  expect after(own_sheet(6, 2) + left) == after("")
}

test "another number of sheets keeps the folds, and the layout still follows them" {
  screen = after(first_fold_behind + with_number("Sheets", 2) + to_folds)
  expect screen.contains("Fold 1: the right half behind the left")
  expect screen.contains("The layout follows these folds, until you type your own.")
}

test "a large sheet scrolls" {
  large = own_sheet(16, 8)
  expect after(large).contains("More: PgDn >") and not after(large).contains("Outer forme")
  expect after(large + page_down + page_down).contains("Outer forme")
  expect after(large + ">").contains("More: PgDn <")
  expect after("{large}{page_down}{page_up}><") == after(large)
}

test "the arrows step a number, as far as its limit" {
  expect after(to_line("Sheets") + right).contains("type pages 1-32")
  expect after(to_first_page + left).contains("Pages run from 1 to 99,999.")
}

test "an arrow after a refused number doesn't resize the sheet, and so keeps her folds" {
  expect after(first_fold_behind + "{to_across}17{right}{to_folds}")
    .contains("Fold 1: the right half behind the left")
}

test "a refused number can be typed again on the same line" {
  expect after("{to_across}17\r16\r").contains("Leaves across  16")
}

test "a change that would lose a typed layout is refused" {
  (line, change) = each(
    ("Format", right),
    ("Leaves across", right),
    ("Leaves down", right),
    ("Cut off", right),
    ("Sheets", right),
    ("Sheets", "2\r"),
  )
  start = misimposed + to_line(line)
  (before, refused) = (after(start), after(start + change))
  expect refused.contains("That would lose your typed layout. Press w on Layout first.")
  expect refused.lines()[..22] == before.lines()[..22]
  expect after(start + change + to_layout) == after(start + to_layout)
}

test "a typed layout lets her choose other gatherings, and w lets her change the rest" {
  expect after(misimposed + with_number("Gatherings", 3) + with_number("First page", 17))
    .contains("this layout gives 25-32 17-24 41-48 33-40 57-64")
  expect after(misimposed + "{to_layout}w{back_tab}{back_tab}{right}").contains("duodecimo")
}

test "a size that no sheet can have is refused as such, even with a typed layout" {
  expect after(misimposed + "{to_across}17\r").contains("from 1 to 16 leaves")
}

test "a pasted number is ignored" {
  expect after(to_line("Gatherings") + pasted("12") + "\r") == after(to_first_page)
}
