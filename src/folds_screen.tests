import ./keyboard { after, back_tab, down, set_up, to_folds }

test "the folds are listed, with the packet that the chosen one starts from" {
  screen = after("{to_folds}{down}")
  expect screen.contains("Fold 1: the right half over the left")
  expect screen.contains("Fold 3: the right half over the left, which makes the spine")
  expect screen.contains("│  5↓ │ 12↓ │")
}

test "keys change a fold's edge, sense and width" {
  expect after("{to_folds}l ").contains("Fold 1: the left half behind the right")
  expect after("{to_folds}b").contains("Fold 1: the bottom half over the top")
  expect after("{to_folds}-").contains("Fold 1: the right column over the rest")
  expect after("{to_folds}-").contains("Fold 4:")
}

test "a fold that can't be made is refused" {
  expect after(each("{to_folds}+", "{to_folds}{down}{down}t")).contains("no more than half")
}

test "a strip has folds of its own" {
  expect after("{set_up(:duodecimo)}{to_folds}{down}{down}{down} ")
    .contains("Strip, fold 1: the right half behind the left")
}

test "the layout follows a changed fold" {
  expect after("{to_folds}{down}{down} {back_tab}").contains("│ 10↑ │  7↑ │  6↑ │ 11↑ │")
}
