import ./keyboard { after, back_tab, down, left, misimposed, page_down, right, up }

test "it starts with an octavo" {
  expect after("").contains("octavo")
  expect after("").contains("│  2↑ │ 15↑ │ 14↑ │  3↑ │   │  4↑ │ 13↑ │ 16↑ │  1↑ │")
}

test "the arrows choose a format, and a duodecimo shows its cut" {
  expect after(left + left).contains("│  2↑ │  7↑ │")
  expect after(right).contains("the top row") and after(right).contains("╳╳╳")
}

test "a size and a cut of her own" {
  screen = after("{down}6\r{down}{right}{right}{right}")
  expect screen.contains("your own") and screen.contains("the left column")
}

test "a typed number is applied on leaving its line" {
  expect after("{up}1012\x7f").contains("101_")
  expect after("{up}1012\x7f{up}3\t").contains("101-148")
}

test "a number that's refused says why, and changes nothing" {
  screen = after("{down}17\r")
  expect screen.contains("from 1 to 16 leaves") and screen.contains("octavo")
  expect after("{up}{up}9999999\r").contains("over 2,048 leaves")
}

test "a large sheet scrolls" {
  large = "{down}16\r8\r"
  expect after(large).contains("More: PgDn >") and not after(large).contains("Outer forme")
  expect after(large + page_down + page_down).contains("Outer forme")
  expect after(large + ">").contains("More: PgDn <")
}

test "the arrows step a number, as far as its limit" {
  expect after("{up}{up}{up}{right}").contains("type pages 1-32")
  expect after("{up}{left}").contains("Pages run from 1 to 99,999.")
}

test "an arrow after a refused number doesn't resize the sheet, and so keeps her folds" {
  expect after("\t {back_tab}{down}17{right}\t").contains("Fold 1: the right half behind the left")
}

test "a refused number can be typed again on the same line" {
  expect after("{down}17\r16\r").contains("Leaves across  16")
}

test "a change that would lose a typed layout is refused" {
  (line, change) = each((0, right), (1, right), (2, right), (3, right), (4, right), (4, "2\r"))
  start = misimposed + down.repeat(line)
  (before, refused) = (after(start), after(start + change))
  expect refused.contains("That would lose your typed layout. Press w on Layout first.")
  expect refused.lines()[..22] == before.lines()[..22]
  expect after("{start}{change}\t\t") == after("{start}\t\t")
}

test "a typed layout lets her choose other gatherings, and w lets her change the rest" {
  expect after("{misimposed}{up}{up}3\r17\r")
    .contains("this layout gives 25-32 17-24 41-48 33-40 57-64")
  expect after("{misimposed}\t\tw{back_tab}{back_tab}{right}").contains("duodecimo")
}

test "a size that no sheet can have is refused as such, even with a typed layout" {
  expect after("{misimposed}{down}17\r").contains("from 1 to 16 leaves")
}
