import ./keyboard { after, back_tab, left }

const to_copy = "\t\t\t"

test "the verdict follows the typing" {
  (listed, verdict) = each(
    ("", "type pages 1-16"),
    ("1-16", "complete and in order"),
    ("1-12", "2 leaves are missing"),
    ("1-17", "aren't the ones that were printed"),
    ("9-16 1-8", "Any one of 2 mistakes would explain"),
    ("16-1v", "One mistake would explain"),
    ("3-4 1-2 5-16", "No single mistake"),
    ("1 3 2 4-16", "No folding can back"),
    ("1-4 q", `"q" isn't a page`),
    ("1-9999", "more pages than any book"),
  )
  expect after(to_copy + listed).contains(verdict)
}

test "the verdict follows a change of plan" {
  expect after("{to_copy}1-8{back_tab}{back_tab}{back_tab}{left}{left}")
    .contains("complete and in order")
}

test "a layout that doesn't fold into order is pointed out" {
  expect after("\t\t10\r").contains("Folded as intended, this layout gives 1-6 10 8-9 7 11-16")
}
