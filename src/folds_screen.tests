import ./keyboard { after, back_tab, down, right }

test "the folds are listed, with the packet that the chosen one starts from" {
  screen = after("\t{down}")
  expect screen.contains("Fold 1: the right half over the left")
  expect screen.contains("Fold 3: the right half over the left, which makes the spine")
  expect screen.contains("│  5↓ │ 12↓ │")
}

test "keys change a fold's edge, sense and width" {
  expect after("\tl ").contains("Fold 1: the left half behind the right")
  expect after("\tb").contains("Fold 1: the bottom half over the top")
  expect after("\t-").contains("Fold 1: the right column over the rest")
  expect after("\t-").contains("Fold 4:")
}

test "a fold that can't be made is refused" {
  expect after(each("\t+", "\t{down}{down}t")).contains("no more than half")
}

test "a strip has folds of its own" {
  expect after("{right}\t{down}{down}{down} ")
    .contains("Strip, fold 1: the right half behind the left")
}

test "the layout follows a changed fold" {
  expect after("\t{down}{down} {back_tab}").contains("│ 10↑ │  7↑ │  6↑ │ 11↑ │")
}
