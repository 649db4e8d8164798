import ./keyboard { after, back_tab, left, page_7_traded_with, set_up, to_copy, with_number }

test "the verdict follows the typing" {
  (listed, verdict) = each(
    ("", "type pages 1-16"),
    ("1-16", "complete and in order"),
    ("1-12", "2 leaves are missing"),
    ("1-17", "aren't the ones that were printed"),
    ("9-16 1-8", "Any one of 2 mistakes would explain"),
    ("16-1v", "One mistake would explain"),
    ("3-4 1-2 5-16", "No single mistake"),
    ("1 3 2 4-16", "No folding can back"),
    ("1-4 q", `"q" isn't a page`),
    ("1...16", `"1...16" isn't a page or a run of pages.`),
    ("...v", `"...v" isn't a page or a run of pages.`),
    ("..", `".." isn't a page or a run of pages.`),
    ("1-9999", "more pages than any book"),
  )
  expect after(to_copy + listed).contains(verdict)
}

test "the verdict follows a change of plan" {
  expect after("{to_copy}1-8{back_tab.repeat(3)}{set_up(:quarto)}")
    .contains("complete and in order")
}

test "a layout that doesn't fold into order is pointed out" {
  expect after(page_7_traded_with(10))
    .contains("Folded as intended, this layout gives 1-6 10 8-9 7 11-16")
}

test "dots alone, or among pages that are in order, make a sound copy" {
  listed = each("...", "… ...", "1-5,...,20,...", "1-8 ... 9-32 ...")
  screen = after(set_up(:octavo, 2) + to_copy + listed)
  expect screen.contains(listed) and screen.contains("The copy is complete and in order.")
}

test "the whole legend fits under the longest list, with the highest page numbers" {
  screen = after(with_number("First page", 99_984) + to_copy + "... ".repeat(200))
  expect screen.contains("pages 99984-99999") and screen.contains("complete and in order")
  for (example, meaning) in legend { expect screen.contains(example.pad_end(11) + meaning) }
}

test "Ctrl-U clears only what's before the cursor" {
  expect after("{to_copy}1-8 9-16{left.repeat("9-16".size)}\x15") == after("{to_copy}9-16")
}
